// The routes by which the curator decides which laboratories are members of the consortium.
import error
import server/http { Request, Response, Staff }
import server/verbs { Verbs }
import /src/access
import /src/closing_rules { keeps_counts }
import /src/overlaps { Overlap }
import /src/state { State, database }
import ./labs { LabReply }
import ./paging { Listing, Wanted }

pub fn add_routes(edit router: http.Router<Text>) {
  router.read("GET /labs", list)
  router.write("PUT /labs/:id/membership", admit)
  router.write("DELETE /labs/:id/membership", dismiss)
}

fn list(curator: Staff<Text>, request: Request, wanted: Wanted) -> Listing<LabReply> {
  database.read(request, state => {
    page = state.labs.all().page(wanted.from, wanted.limit, (id, stored) => {
      LabReply(id, access.lab_for_curator(curator, stored), state.members.has(id))
    })

    Listing { items: page.items, next: page.next }
  })
}

fn admit(curator: Staff<Text>, request: Request, id: Str) -> Response {
  database.write(request, curator, (state, tx) => {
    if not state.labs.has(id) { fail error.not_found() }
    if not state.members.has(id) { state.members.insert(id, tx.now) }
    http.empty(204)
  })
}

fn dismiss(curator: Staff<Text>, request: Request, id: Str) -> Response {
  database.write(request, curator, (state, tx) => {
    if not state.labs.has(id) { fail error.not_found() }
    tx.allow_when_full()
    state.members.remove(id)
    withdraw_pending_agreements(edit state, id)
    http.empty(204)
  })
}

// Otherwise a laboratory that was dismissed for fishing would go on being introduced.
fn withdraw_pending_agreements(edit state: State, lab_id: Str) {
  claim every id: Text {
    state.overlaps.row(id)?.has_pending_agreement(lab_id) != true
  }

  claim every id: Text {
    withdraws_only(lab_id, (old state).overlaps.row(id), state.overlaps.row(id))
  }

  claim keeps_counts(old state, state)

  ids = state.overlaps.all_with_key(it => it.lab, lab_id).keys()

  for done, id in ids {
    invariant every i in 0..done {
      state.overlaps.row(ids[i])?.has_pending_agreement(lab_id) != true
    }

    var overlap = state.overlaps.get(id) else panic("its key was just listed")
    if overlap.is_waiting_on_other(lab_id) {
      overlap.set_agreement(lab_id, false)
      state.overlaps.put(id, overlap)
    }
  }
}

// The overlap is as it was, unless it had this laboratory's pending agreement, which is now gone.
spec fn withdraws_only(lab_id: Text, was: Overlap?, now: Overlap?) -> Bool {
  now == was
    or (was is some(earlier)
      and earlier.has_pending_agreement(lab_id)
      and now is some(later)
      and later.has_same_finding(earlier)
      and later.continued_in == earlier.continued_in
      and later.has_no_agreement())
}
