// The routes by which a laboratory seals its entry for a round.
import error
import json { Json }
import server/http { Request, Response, SignedIn }
import server/private_rows { Private }
import server/verbs { Verbs }
import /src/access
import /src/catalog { Catalog, GeneName }
import /src/entries { Entry, Target, Targets }
import /src/rounds { Quarter, Round }
import /src/state { State, database }
import ./refusals
import ./schedule

pub const max_plan_bytes = 512 << 10

pub fn add_routes(edit router: http.Router<Text>) {
  router.read("GET /rounds/:quarter/entry", show)
  router.write("DELETE /rounds/:quarter/entry", withdraw)
  router.with(http.Options { max_body: max_plan_bytes }, group => {
    // allow(mass-assignment): a laboratory sets every field of its targets.
    group.write("PUT /rounds/:quarter/entry", put)
  })
}

data EntryReply is Json { targets: List<Target>, territory: Int, unlisted_genes: List<GeneName> }

fn reply_for(entry: Entry, tables: Catalog) -> EntryReply {
  EntryReply {
    targets: entry.targets,
    territory: entry.territory,
    unlisted_genes: unlisted_genes(entry.targets, tables),
  }
}

// A reply warns of names that the tables don't have yet, which may be misspelled. They aren't
// refused, since a laboratory would give its plan away by asking the curator to add one.
pub fn unlisted_genes(targets: [Target], tables: Catalog) -> List<GeneName> {
  var unlisted = List<GeneName>()
  for target in targets {
    if target.locus is :gene(name) and tables.find_gene(name) is none { unlisted.push(name) }
  }

  unlisted
}

fn show(caller: SignedIn<Text>, quarter: Quarter) -> EntryReply {
  state = database.state()
  reply_for(error.found(access.own_entry(state, caller, quarter)), state.catalog)
}

fn open_round(state: State, quarter: Str, now: Moment) -> Round {
  round = error.found(state.rounds.get(quarter))
  if not round.is_open(now) { fail schedule.round_closed() }
  round
}

data Plan is Json { targets: Targets }

// A laboratory has one entry for a round, so this replaces any earlier one.
fn put(caller: SignedIn<Text>, request: Request, quarter: Quarter, plan: Plan) -> Response {
  database.write(request, caller, (state, tx) => {
    access.permit_member(state, tx.user_id)
    terms = open_round(state, quarter, tx.now).terms
    invisible = refusals.for_invisible("targets", plan.targets, one => one.locus.invisible())
    if invisible is some(refusal) { return refusal }
    check_stretches(plan.targets, state.catalog)
    entry = entries.seal(plan.targets, terms, state.catalog) catch over {
      fail error.new(
        422,
        "this entry covers {over.territory} positions, and the limit is {terms.territory_limit}",
        code: "too_much_territory",
      )
    }

    reply = reply_for(entry, state.catalog)
    state.entries.put((quarter, tx.user_id), Private(tx.user_id, entry))
    http.json_of(200, reply)
  })
}

pub fn check_stretches(targets: [Target], tables: Catalog) {
  for at, target in targets {
    if target.locus is :stretch(stretch) and not tables.has_stretch(stretch) {
      fail error.new(422, "targets[{at}] isn't on a listed chromosome", code: "unlisted_stretch")
    }
  }
}

fn withdraw(caller: SignedIn<Text>, request: Request, quarter: Quarter) -> Response {
  database.write(request, caller, (state, tx) => {
    if not state.entries.has((quarter, tx.user_id)) { fail error.not_found() }
    _ = open_round(state, quarter, tx.now)
    state.entries.remove((quarter, tx.user_id))
    http.empty(204)
  })
}
