// What every change has to do about closing. `State.rules` has this proved for each route and job.
// None of it runs, since checking a comparison would take as long as making it.
import server/private_rows { Private }
import ./catalog { Catalog }
import ./entries { Entry }
import ./matching { Finding, ResolvedPlan }
import ./overlaps { Overlap }
import ./rounds { Stage }
import ./state { State }

pub spec fn is_fair_change(before: State, after: State) -> Bool {
  adds_only_sealed_plans(before, after)
    and adds_only_exact_overlaps(before, after)
    and skips_no_member(before, after)
    and if is_on_track(before) {
      is_on_track(after)
        and keeps_plans_until_closed(before, after)
        and closes_with_each_overlap_once(before, after)
        and closes_with_skipped_entries_marked(before, after)
    }
}

// So a server is always on track, since each change keeps it so.
pub proof fn a_new_server_is_on_track() { claim is_on_track(State {}) }

// ## How far closing has got

pub spec fn stage_of(state: State, quarter: Text) -> Stage {
  state.rounds.row(quarter)?.stage else :sealing
}

spec fn has_reached(stage: Stage, lab_id: Text) -> Bool {
  match stage {
    :sealing => false
    :comparing(progress) => lab_id <= progress.lab_id
    :closed => true
  }
}

// Two laboratories are only ever compared with the later id first.
spec fn has_compared(stage: Stage, first: Text, second: Text) -> Bool {
  second < first and match stage {
    :sealing => false
    :comparing(progress) =>
      first < progress.lab_id or (first == progress.lab_id and second <= progress.compared_through)
    :closed => true
  }
}

pub spec fn is_past(stage: Stage, earlier: Stage) -> Bool {
  match earlier {
    :sealing => stage is not :sealing
    :comparing(was) => match stage {
      :sealing => false
      :comparing(now) => was.lab_id < now.lab_id
        or (was.lab_id == now.lab_id and was.compared_through < now.compared_through)
      :closed => true
    }
    :closed => false
  }
}

// ## Which plans are compared

pub spec fn takes_part(state: State, quarter: Text, lab_id: Text) -> Bool {
  state.members.row(lab_id) is not none and state.entries.row((quarter, lab_id)) is not none
}

pub spec fn compared_row(state: State, quarter: Text, lab_id: Text) -> Private<Entry>? {
  state.extended.row((quarter, lab_id)) else state.entries.row((quarter, lab_id))
}

spec fn is_plan_of(plan: Private<ResolvedPlan>, entry: Private<Entry>, tables: Catalog) -> Bool {
  opaque
  plan.read(private_rows.read_as(plan.owner)) is some(resolved)
    and entry.read(private_rows.read_as(entry.owner)) is some(sealed)
    and matching.is_resolved_in_order(resolved, sealed, tables)
}

// A plan that's new is that of a member's own entry in the same round, with any taken targets.
pub spec fn adds_only_sealed_plans(before: State, after: State) -> Bool {
  every quarter: Text, lab_id: Text {
    if after.resolved.row((quarter, lab_id)) is some(plan)
        and not identical(before.resolved.row((quarter, lab_id)), some(plan)) {
      before.members.row(lab_id) is not none
        and compared_row(after, quarter, lab_id) is some(entry)
        and is_plan_of(plan, entry, before.catalog)
    }
  }
}

// Closing never passes a member's entry without resolving it. No account's id is empty.
spec fn skips_no_member(before: State, after: State) -> Bool {
  every quarter: Text, lab_id: Text {
    if lab_id != ""
        and takes_part(before, quarter, lab_id)
        and not has_reached(stage_of(before, quarter), lab_id)
        and has_reached(stage_of(after, quarter), lab_id) {
      after.resolved.row((quarter, lab_id)) is not none
    }
  }
}

spec fn keeps_plans_until_closed(before: State, after: State) -> Bool {
  every quarter: Text, lab_id: Text {
    if before.resolved.row((quarter, lab_id)) is some(plan)
        and stage_of(after, quarter) is not :closed {
      identical(after.resolved.row((quarter, lab_id)), some(plan))
    }
  }
}

// ## What each overlap says

pub spec fn is_finding_of(
  found: Finding,
  first: Private<ResolvedPlan>,
  second: Private<ResolvedPlan>,
) -> Bool {
  opaque
  first.read(private_rows.read_as(first.owner)) is some(one)
    and second.read(private_rows.read_as(second.owner)) is some(other)
    and matching.plans_meet(one, other)
    and found.is_exact(one, other)
}

// The two plans meet, and each laboratory's side has the positions in its own.
spec fn is_exact(overlap: Overlap, state: State) -> Bool {
  state.resolved.row((overlap.quarter, overlap.first_lab())) is some(first)
    and state.resolved.row((overlap.quarter, overlap.second_lab())) is some(second)
    and is_finding_of(overlap.finding(), first, second)
}

pub spec fn adds_only_exact_overlaps(before: State, after: State) -> Bool {
  every id: Text {
    if after.overlaps.row(id) is some(overlap) and before.overlaps.row(id) is none {
      is_exact(overlap, before)
    }
  }
}

// ## Both are told, once

pub spec fn do_meet(first: Private<ResolvedPlan>, second: Private<ResolvedPlan>) -> Bool {
  opaque
  first.read(private_rows.read_as(first.owner)) is some(one)
    and second.read(private_rows.read_as(second.owner)) is some(other)
    and matching.plans_meet(one, other)
}

pub spec fn should_overlap(state: State, quarter: Text, first: Text, second: Text) -> Bool {
  state.resolved.row((quarter, first)) is some(one)
    and state.resolved.row((quarter, second)) is some(other)
    and do_meet(one, other)
}

pub spec fn overlap_count(state: State, quarter: Text, first: Text, second: Text) -> Int {
  state.overlaps.sum(overlap => {
    Int(
      overlap.quarter == quarter and overlap.first_lab() == first and overlap.second_lab() == second
    )
  })
}

// When a round closes, two laboratories have one overlap if their plans meet, and otherwise none.
spec fn closes_with_each_overlap_once(before: State, after: State) -> Bool {
  every quarter: Text, first: Text, second: Text {
    if stage_of(before, quarter) is not :closed and stage_of(after, quarter) is :closed {
      overlap_count(after, quarter, first, second)
        == Int(second < first and should_overlap(before, quarter, first, second))
    }
  }
}

// ## Those that weren't compared are told

pub spec fn is_marked(state: State, quarter: Text, lab_id: Text) -> Bool {
  state.skipped.row((quarter, lab_id)) is not none
}

// This is what lets a laboratory have a list of overlaps, once the round has closed.
pub spec fn counts_as_compared(state: State, quarter: Text, lab_id: Text) -> Bool {
  compared_row(state, quarter, lab_id) is not none and not is_marked(state, quarter, lab_id)
}

pub spec fn is_unresolved(state: State, quarter: Text, lab_id: Text) -> Bool {
  state.entries.row((quarter, lab_id)) is not none and state.resolved.row((quarter, lab_id)) is none
}

// When a round closes, each of its entries has either been compared or is marked, and never both.
spec fn closes_with_skipped_entries_marked(before: State, after: State) -> Bool {
  every quarter: Text, lab_id: Text {
    if stage_of(before, quarter) is not :closed and stage_of(after, quarter) is :closed {
      is_marked(after, quarter, lab_id) == is_unresolved(before, quarter, lab_id)
    }
  }
}

// ## Between steps

// What's true between any two steps of closing, and so after a crash too.
spec fn is_on_track(state: State) -> Bool {
  has_plans_so_far(state) and has_overlaps_so_far(state) and has_no_early_marks(state)
}

spec fn has_plans_so_far(state: State) -> Bool {
  every quarter: Text, lab_id: Text {
    if state.resolved.row((quarter, lab_id)) is not none {
      stage_of(state, quarter) is :comparing(progress) and "" < lab_id <= progress.lab_id
    }
  }
}

spec fn has_overlaps_so_far(state: State) -> Bool {
  every quarter: Text, first: Text, second: Text {
    if not has_compared(stage_of(state, quarter), first, second) {
      overlap_count(state, quarter, first, second) == 0
    } else if stage_of(state, quarter) is :closed {
      overlap_count(state, quarter, first, second) <= 1
    } else {
      overlap_count(state, quarter, first, second)
        == Int(should_overlap(state, quarter, first, second))
    }
  }
}

spec fn has_no_early_marks(state: State) -> Bool {
  every quarter: Text, lab_id: Text {
    if is_marked(state, quarter, lab_id) { stage_of(state, quarter) is :closed }
  }
}
