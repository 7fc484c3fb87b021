// The routes by which a laboratory learns of its overlaps.
import error
import json { Json }
import server/http { Request, SignedIn }
import server/verbs { Verbs }
import /src/access
import /src/entries { Target }
import /src/matching { Grade }
import /src/overlaps { Overlap }
import /src/rounds { Quarter }
import /src/state { State, database }
import ./paging { Listing, Wanted }

pub fn add_routes(edit router: http.Router<Text>) {
  router.read("GET /rounds/:quarter/overlaps", list)
  router.read("GET /overlaps/:id", show)
}

data OverlapReply is Json { id: Text, quarter: Text, grade: Grade, own_targets: List<Target> }

fn reply_for(state: State, caller: SignedIn<Text>, id: Str, overlap: Overlap) -> OverlapReply {
  view = access.overlap_view(state, caller.id, overlap)
  own_targets = access.own_entry(state, caller, overlap.quarter).targets_at(view.own_targets)
  OverlapReply { id, quarter: overlap.quarter, grade: view.grade, own_targets }
}

fn list(
  caller: SignedIn<Text>,
  request: Request,
  quarter: Quarter,
  wanted: Wanted,
) -> Listing<OverlapReply> {
  database.read(request, state => {
    if not state.entries.has((quarter, caller.id)) {
      fail error.not_found("you have no entry in this round")
    }

    if not state.is_closed(quarter) {
      fail error.conflict("overlaps are shown once the round has closed", code: "not_closed")
    }

    rows = state.overlaps.all_with_key(it => it.lab_and_quarter, (caller.id, quarter))
    page =
      rows.page(wanted.from, wanted.limit, (id, overlap) => reply_for(state, caller, id, overlap))
    Listing { items: page.items, next: page.next }
  })
}

fn show(caller: SignedIn<Text>, id: Str) -> OverlapReply {
  state = database.state()
  reply_for(state, caller, id, error.found(state.overlaps.get(id)))
}
