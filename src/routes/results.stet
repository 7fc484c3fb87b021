// The routes by which a laboratory learns of its overlaps, and agrees to introductions.
import error
import json { Json }
import server/http { Request, Response, SignedIn }
import server/verbs { Verbs }
import /src/access
import /src/closing_rules
import /src/entries { Entry }
import /src/rounds { Quarter }
import /src/skipping { NotCompared }
import /src/standing { Selection }
import /src/state { State, database }
import ./by_grade
import ./overlap_replies { Filter, OverlapReply, reply_for }
import ./paging { Wanted }

pub fn add_routes(edit router: http.Router<Text>) {
  router.read("GET /rounds/:quarter/overlaps", list)
  router.read("GET /overlaps/:id", show)
  router.write("PUT /overlaps/:id/agreement", agree)
  router.write("DELETE /overlaps/:id/agreement", withdraw_agreement)
}

// `sealed` is the laboratory's entry, and `own` its selection if it has current targets.
pub fn check_has_results(state: State, lab_id: Str, quarter: Str, sealed: Entry?, own: Selection?) {
  claim succeeds
    == ((state.entries.row((quarter, lab_id)) is not none or own is not none)
      and state.rounds.row(quarter)?.stage == :closed
      and closing_rules.counts_as_compared(state, quarter, lab_id))

  if not state.entries.has((quarter, lab_id)) and own is none {
    fail error.not_found("you have no entry in this round")
  }

  if not state.is_closed(quarter) {
    fail error.conflict("overlaps are shown once the round has closed", code: "not_closed")
  }

  // An empty list would say that nobody else plans the same.
  if skipping.why_not_compared(state, quarter, lab_id, sealed, own) is some(reason) {
    fail error.conflict(message_for(reason), code: "not_compared")
  }
}

table message_for(reason: NotCompared) -> error.Sentence {
  :entry_over_limit    => "your entry wasn't compared, since it's over the round's limit on territory, which was lowered"
  :entry_of_non_member => "your entry wasn't compared, since your laboratory wasn't a member when the round was closed"
  :plan_of_non_member  => "your plan wasn't compared, since your laboratory wasn't a member when the round was closed"
  :no_target_fits      => "your plan wasn't compared, since each current target is over the round's limit on territory"
}

// `left_out` counts the caller's standing targets that weren't compared.
data OverlapPage { items: List<OverlapReply>, next: Text?, left_out: Int }
OverlapPage is Json { writes_null = true }

fn list(
  caller: SignedIn<Text>,
  request: Request,
  quarter: Quarter,
  wanted: Wanted,
  filter: Filter,
) -> OverlapPage {
  database.read(request, state => {
    own = access.own_selection(state, caller, quarter)
    check_has_results(state, caller.id, quarter, access.own_entry(state, caller, quarter), own)
    page = if filter.order is none {
      rows = state.overlaps.all_with_key(it => it.lab_and_quarter, (caller.id, quarter))
      rows.page<OverlapReply>(wanted.from, wanted.limit, (id, overlap) => {
        if not filter.keeps(overlap, quarter) { return none }
        reply_for(state, caller, id, overlap)
      })
    } else {
      by_grade.page(state, caller, quarter, wanted, filter)
    }

    OverlapPage { items: page.items, next: page.next, left_out: own?.left_out.size else 0 }
  })
}

fn show(caller: SignedIn<Text>, id: Str) -> OverlapReply {
  state = database.state()
  reply_for(state, caller, id, error.found(state.overlaps.get(id)))
}

fn agree(caller: SignedIn<Text>, request: Request, id: Str) -> Response {
  database.write(request, caller, (state, tx) => {
    var overlap = error.found(state.overlaps.get(id))
    view = access.overlap_view(state, tx.user_id, overlap)
    access.permit_member(state, tx.user_id)
    if view.status is :undecided {
      overlap.set_agreement(tx.user_id, true)
      state.overlaps.put(id, overlap)
    }

    http.json_of(200, reply_for(state, caller, id, overlap))
  })
}

fn withdraw_agreement(caller: SignedIn<Text>, request: Request, id: Str) -> Response {
  database.write(request, caller, (state, tx) => {
    var overlap = error.found(state.overlaps.get(id))
    if access.overlap_view(state, tx.user_id, overlap).status is :introduced {
      fail error.conflict("you have both agreed, and have been introduced", code: "introduced")
    }

    tx.allow_when_full()
    overlap.set_agreement(tx.user_id, false)
    state.overlaps.put(id, overlap)
    http.empty(204)
  })
}
