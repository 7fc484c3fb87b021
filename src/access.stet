// Who may see what. Handlers look inside private rows only through these functions.
import error
import server/http { SignedIn, Staff }
import server/private_rows { Private }
import ./closing_rules { compared_row }
import ./entries { Entry, Target }
import ./overlaps { Overlap, View }
import ./standing { Selection, StandingPlan }
import ./state { Lab, State, curator_role }

pub fn permit_member(state: State, lab_id: Str) {
  if not state.members.has(lab_id) {
    fail error.forbidden(
      "only a laboratory that the curator has admitted may do this",
      code: "not_a_member",
    )
  }
}

pub fn permit_member_or_curator(state: State, caller: SignedIn<Text>) {
  if caller.role < curator_role { permit_member(state, caller.id) }
}

pub fn own_lab(state: State, caller: SignedIn<Text>) -> Lab {
  claim before private_rows.read_as(owner) { owner == caller.id }

  read_own(caller, error.found(state.labs.get(caller.id)))
}

// The curator has to know who a laboratory is in order to admit it.
pub fn lab_for_curator(_curator: Staff<Text>, stored: Private<Lab>) -> Lab {
  stored.read(private_rows.read_as(stored.owner)) else panic("an owner can read their row")
}

pub fn own_entry(state: State, caller: SignedIn<Text>, quarter: Str) -> Entry? {
  claim before private_rows.read_as(owner) { owner == caller.id }
  claim if result is some(entry) {
    state.entries.row((quarter, caller.id))?.read(private_rows.read_as(caller.id)) is some(sealed)
      and sealed.targets == entry.targets
  }

  read_own(caller, try state.entries.get((quarter, caller.id)))
}

pub fn own_compared_entry(state: State, caller: SignedIn<Text>, quarter: Str) -> Entry {
  claim before private_rows.read_as(owner) { owner == caller.id }
  claim if succeeds {
    compared_row(state, (quarter, caller.id))?.read(private_rows.read_as(caller.id))
        is some(compared)
      and compared.targets == result.targets
  }

  read_own(caller, error.found(state.compared_entry(quarter, caller.id)))
}

pub fn own_standing_plan(state: State, caller: SignedIn<Text>) -> StandingPlan? {
  claim before private_rows.read_as(owner) { owner == caller.id }

  read_own(caller, try state.standing.get(caller.id))
}

// What closing did with the caller's current targets, or else would do if its turn came now.
pub fn own_selection(state: State, caller: SignedIn<Text>, quarter: Str) -> Selection? {
  claim before private_rows.read_as(owner) { owner == caller.id }

  if state.selections.get((quarter, caller.id)) is some(stored) { return read_own(caller, stored) }

  round = try state.rounds.get(quarter)
  if round.stage is :closed { return none }
  plan = try own_standing_plan(state, caller)
  sealed = own_entry(state, caller, quarter)
  is_member = state.members.has(caller.id)
  standing.choose(plan, quarter, is_member, sealed, round.terms, state.catalog)?.selection
}

fn read_own<T>(caller: SignedIn<Text>, stored: Private<T>) -> read T {
  stored.read(private_rows.read_as(caller.id)) else panic("a laboratory owns its rows")
}

// package.stet lets only closing.stet call this.
pub fn unseal_for_closing<T>(stored: Private<T>) -> read T {
  stored.read(private_rows.read_as(stored.owner)) else panic("an owner can read their row")
}

// Anyone else's overlap gets 404, as if it didn't exist. So does one whose round is still closing.
pub fn overlap_view(state: State, lab_id: Str, overlap: Overlap) -> View {
  claim if succeeds { state.rounds.row(overlap.quarter)?.stage == :closed }
  claim if succeeds { overlap.view_for(lab_id) == result }

  if not state.is_closed(overlap.quarter) { fail error.not_found() }
  error.found(overlap.view_for(lab_id))
}

pub data Introduction { lab: Lab, targets: List<Target> }

// Returns the other laboratory's details and its overlapping targets, if both have agreed. It looks
// the overlap up itself, so that only agreements that are stored count.
pub fn introduction(state: State, caller: SignedIn<Text>, id: Str) -> Introduction? {
  claim before private_rows.read_as(owner) {
    state.overlaps.row(id)?.partner_of(caller.id)?.lab_id == owner
  }

  claim (result is not none) == (state.overlaps.row(id)?.partner_of(caller.id) is not none)
  claim if result is some(told)
      and state.overlaps.row(id) is some(row)
      and row.partner_of(caller.id) is some(other) {
    compared_row(state, (row.quarter, other.lab_id))?.read(private_rows.read_as(other.lab_id))
        is some(compared)
      and told.targets.size == other.targets.size
      and every i, at in other.targets { compared.targets.get(at) == told.targets[i] }
  }

  claim if result is some(told) and state.overlaps.row(id)?.partner_of(caller.id) is some(other) {
    state.labs.row(other.lab_id)?.read(private_rows.read_as(other.lab_id)) == told.lab
  }

  overlap = try state.overlaps.get(id)
  partner = try overlap.partner_of(caller.id)
  reader = private_rows.read_as(partner.lab_id)
  stored_lab = state.labs.get(partner.lab_id) else panic("a laboratory is never removed")
  stored_entry = state.compared_entry(overlap.quarter, partner.lab_id)
    else panic("an entry that was compared is kept")
  lab = stored_lab.read(reader) else panic("a laboratory owns its details")
  entry = stored_entry.read(reader) else panic("a laboratory owns its entry")
  Introduction { lab, targets: entry.targets_at(partner.targets) }
}
