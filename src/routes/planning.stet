// The routes by which a laboratory keeps its standing plan, and sees what a round takes from it.
import error
import json { Json }
import server/http { Request, Response, SignedIn }
import server/private_rows { Private }
import server/verbs { Verbs }
import /src/access
import /src/catalog { Catalog, GeneName }
import /src/rounds { Quarter }
import /src/standing { StandingPlan, StandingTarget }
import /src/state { database }
import ./refusals
import ./targets

pub fn add_routes(edit router: http.Router<Text>) {
  router.read("GET /me/standing", show)
  router.read("GET /rounds/:quarter/standing", show_selection)
  router.write("DELETE /me/standing", remove)
  router.with(http.Options { max_body: targets.max_body }, group => {
    // allow(mass-assignment): a laboratory sets every field of its targets.
    group.write("PUT /me/standing", put)
  })
}

data StandingPlanReply is Json { targets: List<StandingTarget>, unlisted_genes: List<GeneName> }

fn reply_for(plan: StandingPlan, tables: Catalog) -> StandingPlanReply {
  unlisted_genes = targets.unlisted_genes(plan.map(one => one.target()), tables)
  StandingPlanReply { targets: plan, unlisted_genes }
}

fn show(caller: SignedIn<Text>) -> StandingPlanReply {
  state = database.state()
  reply_for(error.found(access.own_standing_plan(state, caller)), state.catalog)
}

data NewStandingPlan is Json { targets: StandingPlan }

// Territory isn't checked, since each round counts the plan for itself.
fn put(caller: SignedIn<Text>, request: Request, new: NewStandingPlan) -> Response {
  database.write(request, caller, (state, tx) => {
    access.permit_member(state, tx.user_id)
    refusals.while_closing(state, tx.now, :standing_plan)
    planned = new.targets.map(one => one.target())
    if targets.refusal_for(planned, state.catalog) is some(refusal) { return refusal }
    state.standing.put(tx.user_id, Private(tx.user_id, new.targets))
    http.json_of(200, reply_for(new.targets, state.catalog))
  })
}

fn remove(caller: SignedIn<Text>, request: Request) -> Response {
  database.write(request, caller, (state, tx) => {
    if not state.standing.has(tx.user_id) { fail error.not_found() }
    refusals.while_closing(state, tx.now, :standing_plan)
    state.standing.remove(tx.user_id)
    http.empty(204)
  })
}

data SelectionReply is Json {
  taken: List<StandingTarget>,
  left_out: List<StandingTarget>,
  territory: Int,
}

fn show_selection(caller: SignedIn<Text>, quarter: Quarter) -> SelectionReply {
  own = error.found(access.own_selection(database.state(), caller, quarter))
  SelectionReply { taken: own.taken, left_out: own.left_out, territory: own.territory }
}
