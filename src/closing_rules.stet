// What every change has to do about closing. `State.rules` has these proved for each route and job.
// None of it runs, since checking a comparison would take as long as making it.
import server/private_rows { Private }
import ./catalog { Catalog }
import ./entries { Entry }
import ./matching { Finding, ResolvedPlan }
import ./overlaps { Overlap }
import ./state { State }

pub spec fn is_plan_of(
  plan: Private<ResolvedPlan>,
  entry: Private<Entry>,
  tables: Catalog,
) -> Bool {
  opaque
  plan.read(private_rows.read_as(plan.owner)) is some(resolved)
    and entry.read(private_rows.read_as(entry.owner)) is some(sealed)
    and matching.is_resolved_in_order(resolved, sealed, tables)
}

// A plan that's new is that of a member's own entry in the same round.
pub spec fn adds_only_sealed_plans(before: State, after: State) -> Bool {
  every quarter: Text, lab_id: Text {
    if after.resolved.row((quarter, lab_id)) is some(plan)
        and not identical(before.resolved.row((quarter, lab_id)), some(plan)) {
      before.members.row(lab_id) is not none
        and before.entries.row((quarter, lab_id)) is some(entry)
        and is_plan_of(plan, entry, before.catalog)
    }
  }
}

pub spec fn is_finding_of(
  found: Finding,
  first: Private<ResolvedPlan>,
  second: Private<ResolvedPlan>,
) -> Bool {
  opaque
  first.read(private_rows.read_as(first.owner)) is some(one)
    and second.read(private_rows.read_as(second.owner)) is some(other)
    and matching.plans_meet(one, other)
    and found.is_exact(one, other)
}

// The two plans meet, and each laboratory's side has the positions in its own.
pub spec fn is_exact(overlap: Overlap, state: State) -> Bool {
  state.resolved.row((overlap.quarter, overlap.first_lab())) is some(first)
    and state.resolved.row((overlap.quarter, overlap.second_lab())) is some(second)
    and is_finding_of(overlap.finding(), first, second)
}

pub spec fn adds_only_exact_overlaps(before: State, after: State) -> Bool {
  every id: Text {
    if after.overlaps.row(id) is some(overlap) and before.overlaps.row(id) is none {
      is_exact(overlap, before)
    }
  }
}
