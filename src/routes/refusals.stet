// Refusals that several routes give.
import error
import json
import server/http { Response }
import /src/state { State }

// These hold still while any round is closing.
pub table Held  | message: error.Sentence {
  tables        | "the tables can't change while a round is closing"
  standing_plan | "a standing plan can't change while a round is closing"
}

pub fn while_closing(state: State, now: Moment, to_change: Held) {
  if state.is_closing_any(now) {
    fail error.conflict(to_change.message, code: "round_closing")
  }
}

// A refusal that quotes what someone typed, which an Error's message can't. Returning it gives up
// the change, as failing would.
pub fn quoting(status: u16, code: Str, message: Str) -> Response {
  http.json(status, json.object().put("error", code).put("message", message).finish())
}

// Refuses the first item that has an invisible character, if there is one. `field` is the list's
// name in the request.
pub fn for_invisible<T>(field: Str, items: [T], invisible_in: fn(T) -> Char?) -> Response? {
  for at, item in items {
    char = invisible_in(item) else continue
    code_point = "U+{Int(char).hex(4).upper_ascii()}"
    return quoting(
      422,
      "invisible_character",
      "{field}[{at}] has the invisible character {code_point}",
    )
  }

  none
}
