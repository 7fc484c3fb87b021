// The routes by which a laboratory seals its entry for a round.
import error
import json { Json }
import server/http { Request, Response, SignedIn }
import server/private_rows { Private }
import server/verbs { Verbs }
import /src/access
import /src/catalog { Catalog, GeneName }
import /src/entries { Entry, Target, Targets }
import /src/rounds { Quarter, Round }
import /src/state { State, database }
import ./schedule
import ./targets

pub fn add_routes(edit router: http.Router<Text>) {
  router.read("GET /rounds/:quarter/entry", show)
  router.write("DELETE /rounds/:quarter/entry", withdraw)
  router.with(http.Options { max_body: targets.max_body }, group => {
    // allow(mass-assignment): a laboratory sets every field of its targets.
    group.write("PUT /rounds/:quarter/entry", put)
  })
}

data EntryReply is Json { targets: List<Target>, territory: Int, unlisted_genes: List<GeneName> }

fn reply_for(entry: Entry, tables: Catalog) -> EntryReply {
  EntryReply {
    targets: entry.targets,
    territory: entry.territory,
    unlisted_genes: targets.unlisted_genes(entry.targets, tables),
  }
}

fn show(caller: SignedIn<Text>, quarter: Quarter) -> EntryReply {
  state = database.state()
  reply_for(error.found(access.own_entry(state, caller, quarter)), state.catalog)
}

fn open_round(state: State, quarter: Str, now: Moment) -> Round {
  round = error.found(state.rounds.get(quarter))
  if not round.is_open(now) { fail schedule.round_closed() }
  round
}

data NewEntry is Json { targets: Targets }

// A laboratory has one entry for a round, so this replaces any earlier one.
fn put(caller: SignedIn<Text>, request: Request, quarter: Quarter, new: NewEntry) -> Response {
  database.write(request, caller, (state, tx) => {
    access.permit_member(state, tx.user_id)
    terms = open_round(state, quarter, tx.now).terms
    if targets.refusal_for(new.targets, state.catalog) is some(refusal) { return refusal }
    entry = entries.seal(new.targets, terms, state.catalog) catch over {
      fail error.new(
        422,
        "this entry covers {over.territory} positions, and the limit is {terms.territory_limit}",
        code: "too_much_territory",
      )
    }

    reply = reply_for(entry, state.catalog)
    state.entries.put((quarter, tx.user_id), Private(tx.user_id, entry))
    http.json_of(200, reply)
  })
}

fn withdraw(caller: SignedIn<Text>, request: Request, quarter: Quarter) -> Response {
  database.write(request, caller, (state, tx) => {
    if not state.entries.has((quarter, tx.user_id)) { fail error.not_found() }
    _ = open_round(state, quarter, tx.now)
    state.entries.remove((quarter, tx.user_id))
    http.empty(204)
  })
}
