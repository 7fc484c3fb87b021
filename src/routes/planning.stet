// The routes by which a laboratory keeps its standing plan, and sees what a round takes from it.
import error
import json { Json }
import server/http { Request, Response, SignedIn }
import server/private_rows { Private }
import server/verbs { Verbs }
import /src/access
import /src/catalog { Catalog, GeneName }
import /src/rounds { Quarter }
import /src/standing { StandingPlan, StandingTarget }
import /src/state { State, database }
import ./refusals
import ./sealing

pub fn add_routes(edit router: http.Router<Text>) {
  router.read("GET /me/standing", show)
  router.read("GET /rounds/:quarter/standing", show_selection)
  router.write("DELETE /me/standing", remove)
  router.with(http.Options { max_body: sealing.max_plan_bytes }, group => {
    // allow(mass-assignment): a laboratory sets every field of its targets.
    group.write("PUT /me/standing", put)
  })
}

data PlanReply is Json { targets: List<StandingTarget>, unlisted_genes: List<GeneName> }

fn reply_for(plan: StandingPlan, tables: Catalog) -> PlanReply {
  unlisted_genes = sealing.unlisted_genes(plan.map(one => one.target()), tables)
  PlanReply { targets: plan, unlisted_genes }
}

fn show(caller: SignedIn<Text>) -> PlanReply {
  state = database.state()
  reply_for(error.found(access.own_standing_plan(state, caller)), state.catalog)
}

fn refuse_while_closing(state: State, now: Moment) {
  if state.is_closing_any(now) {
    fail error.conflict(
      "a standing plan can't change while a round is closing",
      code: "round_closing",
    )
  }
}

data NewPlan is Json { targets: StandingPlan }

// Territory isn't checked, since each round counts the plan for itself.
fn put(caller: SignedIn<Text>, request: Request, plan: NewPlan) -> Response {
  database.write(request, caller, (state, tx) => {
    access.permit_member(state, tx.user_id)
    refuse_while_closing(state, tx.now)
    invisible = refusals.for_invisible("targets", plan.targets, one => one.locus.invisible())
    if invisible is some(refusal) { return refusal }
    sealing.check_stretches(plan.targets.map(one => one.target()), state.catalog)
    state.standing.put(tx.user_id, Private(tx.user_id, plan.targets))
    http.json_of(200, reply_for(plan.targets, state.catalog))
  })
}

fn remove(caller: SignedIn<Text>, request: Request) -> Response {
  database.write(request, caller, (state, tx) => {
    if not state.standing.has(tx.user_id) { fail error.not_found() }
    refuse_while_closing(state, tx.now)
    state.standing.remove(tx.user_id)
    http.empty(204)
  })
}

data SelectionReply is Json {
  taken: List<StandingTarget>,
  left_out: List<StandingTarget>,
  territory: Int,
}

fn show_selection(caller: SignedIn<Text>, quarter: Quarter) -> SelectionReply {
  own = error.found(access.own_selection(database.state(), caller, quarter))
  SelectionReply { taken: own.taken, left_out: own.left_out, territory: own.territory }
}
