// What every change has to do about closing, which `State.rules` has proved for each route and job.
// The last section has the terms for the claims on closing's own steps. None of this runs, since
// checking a comparison would take as long as making it.
//
// A plan here is a laboratory's row in `State.resolved`, unless it's called a standing plan.
import server/private_rows { Private }
import ./catalog { Catalog }
import ./entries { Entry, Target }
import ./matching { Finding, ResolvedPlan }
import ./overlaps { Overlap }
import ./rounds { Progress, Stage, Terms }
import ./standing { Selection, StandingPlan }
import ./state { State }

pub spec fn is_fair_change(before: State, after: State) -> Bool {
  resolves_only_own_targets(before, after)
    and adds_only_exact_overlaps(before, after)
    and continues_only_the_same(before, after)
    and skips_no_member(before, after)
    and if is_on_track(before) {
      is_on_track(after)
        and chooses_at_each_turn(before, after)
        and keeps_plans_until_closed(before, after)
        and closes_with_each_overlap_once(before, after)
        and closes_with_skipped_entries_marked(before, after)
    }
}

// So a server is always on track, since each change keeps it so.
pub proof fn a_new_server_is_on_track() { claim is_on_track(State {}) }

// What a route does: it may change an entry before closing begins, or an overlap's agreements.
pub spec fn leaves_closing_alone(before: State, after: State) -> Bool {
  identical(after.resolved, before.resolved)
    and identical(after.skipped, before.skipped)
    and identical(after.selections, before.selections)
    and identical(after.extended, before.extended)
    and (every quarter: Text { stage_of(after, quarter) == stage_of(before, quarter) })
    and (every key: (Text, Text) {
      stage_of(before, key.0) is :sealing
        or identical(after.entries.row(key), before.entries.row(key))
    })
    and (every id: Text {
      after.overlaps.row(id)?.quarter == before.overlaps.row(id)?.quarter
        and after.overlaps.row(id)?.continued_in == before.overlaps.row(id)?.continued_in
    })
    and keeps_counts(before, after)
}

pub spec fn keeps_counts(before: State, after: State) -> Bool {
  every quarter: Text, first: Text, second: Text {
    overlap_count(after, quarter, first, second) == overlap_count(before, quarter, first, second)
  }
}

pub proof fn leaving_closing_alone_is_fair(before: State, after: State) {
  claim if leaves_closing_alone(before, after) { is_fair_change(before, after) }

  if leaves_closing_alone(before, after) {
    if is_on_track(before) { prove has_overlaps_so_far(after) }
  }
}

// A change stays fair if it then alters rounds and leaves their stages as they were.
pub proof fn only_stages_matter(before: State, after: State, later: State) {
  require is_fair_change(before, after)
  require identical(later, State { ..after, rounds: later.rounds })
  require every quarter: Text { stage_of(later, quarter) == stage_of(after, quarter) }
  claim is_fair_change(before, later)

  if is_on_track(before) {
    prove has_plans_so_far(later)
    prove has_overlaps_so_far(later)
    prove has_extended_so_far(later)
    prove chooses_at_each_turn(before, later)
  }
}

// ## How far closing has got

pub spec fn stage_of(state: State, quarter: Text) -> Stage {
  state.rounds.row(quarter)?.stage else :sealing
}

pub spec fn has_reached(stage: Stage, lab_id: Text) -> Bool {
  match stage {
    :sealing => false
    :comparing(progress) => lab_id <= progress.lab_id
    :closed => true
  }
}

// Two laboratories are only ever compared with the later id first.
spec fn has_compared(stage: Stage, first: Text, second: Text) -> Bool {
  second < first and match stage {
    :sealing => false
    :comparing(progress) =>
      first < progress.lab_id or (first == progress.lab_id and second <= progress.compared_through)
    :closed => true
  }
}

pub spec fn is_past(stage: Stage, earlier: Stage) -> Bool {
  match earlier {
    :sealing => stage is not :sealing
    :comparing(was) => match stage {
      :sealing => false
      :comparing(now) => was.lab_id < now.lab_id
        or (was.lab_id == now.lab_id and was.compared_through < now.compared_through)
      :closed => true
    }
    :closed => false
  }
}

// ## Which plans are compared

pub spec fn takes_part(state: State, quarter: Text, lab_id: Text) -> Bool {
  state.members.row(lab_id) is not none and state.entries.row((quarter, lab_id)) is not none
}

pub spec fn compared_row(state: State, key: (Text, Text)) -> Private<Entry>? {
  state.extended.row(key) else state.entries.row(key)
}

// The limit is the round's own, and not the one that the entry was sealed under.
pub spec fn is_within_limit(stored: Private<Entry>?, state: State, quarter: Text) -> Bool {
  opened(stored) is some(entry)
    and state.rounds.row(quarter) is some(round)
    and entry.territory <= round.terms.territory_limit
}

spec fn is_plan_of(plan: Private<ResolvedPlan>, entry: Private<Entry>, tables: Catalog) -> Bool {
  opaque
  plan.read(private_rows.read_as(plan.owner)) is some(resolved)
    and entry.read(private_rows.read_as(entry.owner)) is some(sealed)
    and matching.is_resolved_in_order(resolved, sealed, tables)
}

// A plan that's new is that of a member's own entry in the same round, with any taken targets, and
// is within the limit.
pub spec fn resolves_only_own_targets(before: State, after: State) -> Bool {
  every quarter: Text, lab_id: Text {
    if after.resolved.row((quarter, lab_id)) is some(plan)
        and not identical(before.resolved.row((quarter, lab_id)), some(plan)) {
      before.members.row(lab_id) is not none
        and compared_row(after, (quarter, lab_id)) is some(entry)
        and is_within_limit(entry, before, quarter)
        and is_plan_of(plan, entry, before.catalog)
    }
  }
}

// Closing never passes a member's entry that's within the limit without resolving it. One that it
// extends is always resolved, by `has_extended_so_far`. No account's id is empty.
pub spec fn skips_no_member(before: State, after: State) -> Bool {
  every quarter: Text, lab_id: Text {
    if lab_id != ""
        and takes_part(before, quarter, lab_id)
        and is_within_limit(compared_row(after, (quarter, lab_id)), before, quarter)
        and not has_reached(stage_of(before, quarter), lab_id)
        and has_reached(stage_of(after, quarter), lab_id) {
      after.resolved.row((quarter, lab_id)) is not none
    }
  }
}

spec fn keeps_plans_until_closed(before: State, after: State) -> Bool {
  every quarter: Text, lab_id: Text {
    if before.resolved.row((quarter, lab_id)) is some(plan)
        and stage_of(after, quarter) is not :closed {
      identical(after.resolved.row((quarter, lab_id)), some(plan))
    }
  }
}

// ## Which standing targets are taken

spec fn stands_in(stored: Private<StandingPlan>, quarter: Text) -> Bool {
  opaque
  stored.read(private_rows.read_as(stored.owner)) is some(plan)
    and any one in plan { quarter <= one.through }
}

pub spec fn has_current_target(state: State, quarter: Text, lab_id: Text) -> Bool {
  state.standing.row(lab_id) is some(plan) and stands_in(plan, quarter)
}

pub spec fn opened(stored: Private<Entry>?) -> Entry? {
  row = try stored
  row.read(private_rows.read_as(row.owner))
}

pub spec fn is_choice_of(
  recorded: Private<Selection>,
  extended: Private<Entry>?,
  stored: Private<StandingPlan>,
  quarter: Text,
  is_member: Bool,
  sealed: Private<Entry>?,
  terms: Terms,
  tables: Catalog,
) -> Bool {
  opaque
  recorded.read(private_rows.read_as(recorded.owner)) is some(selection)
    and stored.read(private_rows.read_as(stored.owner)) is some(plan)
    and (opened(sealed) is none or opened(sealed)?.terms.gene_territory == terms.gene_territory)
    and if standing.choose(plan, quarter, is_member, opened(sealed), terms, tables) returns chosen {
      chosen is some(choice)
        and choice.selection == selection
        and choice.compared == opened(extended)
    }
}

// The records are of the laboratory's own plan and entry, on the round's terms and today's tables.
pub spec fn records_choice(before: State, after: State, quarter: Text, lab_id: Text) -> Bool {
  after.selections.row((quarter, lab_id)) is some(selection)
    and before.standing.row(lab_id) is some(plan)
    and before.rounds.row(quarter) is some(round)
    and is_choice_of(
      selection,
      after.extended.row((quarter, lab_id)),
      plan,
      quarter,
      before.members.row(lab_id) is not none,
      before.entries.row((quarter, lab_id)),
      round.terms,
      before.catalog,
    )
}

pub spec fn keeps_records(before: State, after: State, quarter: Text, lab_id: Text) -> Bool {
  identical(after.selections.row((quarter, lab_id)), before.selections.row((quarter, lab_id)))
    and identical(after.extended.row((quarter, lab_id)), before.extended.row((quarter, lab_id)))
}

// Closing never passes a current target without choosing, and nothing else writes the records.
spec fn chooses_at_each_turn(before: State, after: State) -> Bool {
  every quarter: Text, lab_id: Text {
    if lab_id != ""
        and has_current_target(before, quarter, lab_id)
        and not has_reached(stage_of(before, quarter), lab_id)
        and has_reached(stage_of(after, quarter), lab_id) {
      records_choice(before, after, quarter, lab_id)
    } else {
      keeps_records(before, after, quarter, lab_id)
    }
  }
}

// ## What each overlap says

pub spec fn is_finding_of(
  found: Finding,
  first: Private<ResolvedPlan>,
  second: Private<ResolvedPlan>,
) -> Bool {
  opaque
  first.read(private_rows.read_as(first.owner)) is some(one)
    and second.read(private_rows.read_as(second.owner)) is some(other)
    and matching.plans_meet(one, other)
    and found.is_exact(one, other)
}

// The two plans meet, and each laboratory's side has the positions in its own.
spec fn is_exact(overlap: Overlap, state: State) -> Bool {
  state.resolved.row((overlap.quarter, overlap.first_lab())) is some(first)
    and state.resolved.row((overlap.quarter, overlap.second_lab())) is some(second)
    and is_finding_of(overlap.finding(), first, second)
}

pub spec fn adds_only_exact_overlaps(before: State, after: State) -> Bool {
  every id: Text {
    if after.overlaps.row(id) is some(overlap) and before.overlaps.row(id) is none {
      is_exact(overlap, before)
    }
  }
}

// ## Which overlaps continue

pub spec fn is_among(target: Target, stored: Private<Entry>?, positions: [u8]) -> Bool {
  opened(stored) is some(entry) and any at in positions { entry.targets.get(at) == target }
}

pub spec fn has_same_targets(
  one: Private<Entry>?,
  in_one: [u8],
  other: Private<Entry>?,
  in_other: [u8],
) -> Bool {
  opaque
  every target: Target {
    is_among(target, one, in_one) == is_among(target, other, in_other)
  }
}

// Whether an overlap is from a closed round, and says just what this round found between its two.
pub spec fn says_the_same(state: State, overlap: Overlap, quarter: Text, found: Finding) -> Bool {
  (first, second, earlier) = (overlap.first_lab(), overlap.second_lab(), overlap.finding())
  stage_of(state, overlap.quarter) is :closed
    and earlier.grade == found.grade
    and has_same_targets(
      compared_row(state, (overlap.quarter, first)),
      earlier.first,
      compared_row(state, (quarter, first)),
      found.first,
    )
    and has_same_targets(
      compared_row(state, (overlap.quarter, second)),
      earlier.second,
      compared_row(state, (quarter, second)),
      found.second,
    )
}

pub spec fn is_found_again(state: State, overlap: Overlap, quarter: Text) -> Bool {
  state.resolved.row((quarter, overlap.first_lab())) is some(first)
    and state.resolved.row((quarter, overlap.second_lab())) is some(second)
    and any found: Finding {
      is_finding_of(found, first, second) and says_the_same(state, overlap, quarter, found)
    }
}

// So an agreement is never carried into a round in which the two share anything else.
spec fn continues_only_the_same(before: State, after: State) -> Bool {
  every id: Text, quarter: Text {
    if before.overlaps.row(id) is some(earlier)
        and after.overlaps.row(id) is some(overlap)
        and overlap.is_listed_in(quarter)
        and not earlier.is_listed_in(quarter) {
      overlap.continues(earlier, quarter) and is_found_again(before, earlier, quarter)
    }
  }
}

// ## Both are told, once

spec fn do_meet(first: Private<ResolvedPlan>, second: Private<ResolvedPlan>) -> Bool {
  opaque
  first.read(private_rows.read_as(first.owner)) is some(one)
    and second.read(private_rows.read_as(second.owner)) is some(other)
    and matching.plans_meet(one, other)
}

pub spec fn should_overlap(state: State, quarter: Text, first: Text, second: Text) -> Bool {
  state.resolved.row((quarter, first)) is some(one)
    and state.resolved.row((quarter, second)) is some(other)
    and do_meet(one, other)
}

pub spec fn overlap_count(state: State, quarter: Text, first: Text, second: Text) -> Int {
  state.overlaps.sum(overlap => {
    Int(
      overlap.is_listed_in(quarter)
        and overlap.first_lab() == first
        and overlap.second_lab() == second
    )
  })
}

// When a round closes, two laboratories have one overlap if their plans meet, and otherwise none.
pub spec fn closes_with_each_overlap_once(before: State, after: State) -> Bool {
  every quarter: Text, first: Text, second: Text {
    if stage_of(before, quarter) is not :closed and stage_of(after, quarter) is :closed {
      overlap_count(after, quarter, first, second)
        == Int(second < first and should_overlap(before, quarter, first, second))
    }
  }
}

// ## Those that weren't compared are told

pub spec fn is_marked(state: State, quarter: Text, lab_id: Text) -> Bool {
  state.skipped.row((quarter, lab_id)) is not none
}

// This is what lets a laboratory have a list of overlaps, once the round has closed.
pub spec fn counts_as_compared(state: State, quarter: Text, lab_id: Text) -> Bool {
  compared_row(state, (quarter, lab_id)) is not none and not is_marked(state, quarter, lab_id)
}

pub spec fn is_unresolved(state: State, quarter: Text, lab_id: Text) -> Bool {
  state.entries.row((quarter, lab_id)) is not none and state.resolved.row((quarter, lab_id)) is none
}

// When a round closes, each of its entries has either been compared or is marked, and never both.
// Just the laboratories that were compared will get a list.
spec fn closes_with_skipped_entries_marked(before: State, after: State) -> Bool {
  every quarter: Text, lab_id: Text {
    if stage_of(before, quarter) is not :closed and stage_of(after, quarter) is :closed {
      is_marked(after, quarter, lab_id) == is_unresolved(before, quarter, lab_id)
        and counts_as_compared(after, quarter, lab_id)
          == (before.resolved.row((quarter, lab_id)) is not none)
    }
  }
}

// ## Between steps

// What's true between any two steps of closing, and so after a crash too.
pub spec fn is_on_track(state: State) -> Bool {
  has_plans_so_far(state)
    and has_overlaps_so_far(state)
    and has_no_early_marks(state)
    and has_extended_so_far(state)
}

pub spec fn has_plans_so_far(state: State) -> Bool {
  every quarter: Text, lab_id: Text {
    if state.resolved.row((quarter, lab_id)) is not none {
      stage_of(state, quarter) is :comparing(progress)
        and "" < lab_id <= progress.lab_id
        and compared_row(state, (quarter, lab_id)) is not none
    }
  }
}

pub spec fn has_extended_so_far(state: State) -> Bool {
  every quarter: Text, lab_id: Text {
    if state.extended.row((quarter, lab_id)) is not none {
      stage_of(state, quarter) is :closed or state.resolved.row((quarter, lab_id)) is not none
    }
  }
}

pub spec fn has_overlaps_so_far(state: State) -> Bool {
  every quarter: Text, first: Text, second: Text {
    if not has_compared(stage_of(state, quarter), first, second) {
      overlap_count(state, quarter, first, second) == 0
    } else if stage_of(state, quarter) is :closed {
      overlap_count(state, quarter, first, second) <= 1
    } else {
      overlap_count(state, quarter, first, second)
        == Int(should_overlap(state, quarter, first, second))
    }
  }
}

pub spec fn has_no_early_marks(state: State) -> Bool {
  every quarter: Text, lab_id: Text {
    if is_marked(state, quarter, lab_id) { stage_of(state, quarter) is :closed }
  }
}

// ## What one step of closing does

// What the rules in state_rules.stet need to know of a step, which only touches rounds that are
// closing.
pub spec fn is_step_of_closing(before: State, after: State, now: Moment) -> Bool {
  (every of: Text {
    after.rounds.row(of) == before.rounds.row(of)
      or (before.rounds.row(of) is some(earlier)
        and earlier.is_closing(now)
        and after.rounds.row(of) is some(round)
        and round.terms == earlier.terms
        and round.closes_at == earlier.closes_at
        and (round.stage is not :sealing or earlier.stage is :sealing))
  })
    and (every of: Text, lab: Text {
      is_marked(after, of, lab) == is_marked(before, of, lab)
        or (is_marked(after, of, lab)
          and stage_of(before, of) is not :closed
          and stage_of(after, of) is :closed)
    })
    and (identical(after, before) or any quarter: Text {
      before.rounds.row(quarter)?.is_closing(now) == true
        and lists_only_in(before, after, quarter)
        and adds_records_only_in(before, after, quarter)
    })
}

// Only this round's stage and steps change, and its entries are only marked as it closes.
pub spec fn moves_only(before: State, after: State, quarter: Text) -> Bool {
  after.rounds.differs_only_at(before.rounds, quarter)
    and before.rounds.row(quarter) is some(earlier)
    and after.rounds.row(quarter) is some(round)
    and round.terms == earlier.terms
    and round.closes_at == earlier.closes_at
    and every of: Text, lab: Text {
      is_marked(after, of, lab) == is_marked(before, of, lab)
        or (is_marked(after, of, lab) and of == quarter and round.stage is :closed)
    }
}

// Any record that changes is new, is this round's, and belongs to its laboratory.
pub spec fn adds_records_only_in(before: State, after: State, quarter: Text) -> Bool {
  (every key: (Text, Text) {
    identical(after.selections.row(key), before.selections.row(key))
      or (key.0 == quarter
        and before.selections.row(key) is none
        and after.selections.row(key)?.owner == key.1)
  })
    and every key: (Text, Text) {
      identical(after.extended.row(key), before.extended.row(key))
        or (key.0 == quarter
          and before.extended.row(key) is none
          and after.extended.row(key)?.read(private_rows.read_as(key.1)) is some(entry)
          and before.rounds.row(quarter)?.terms == entry.terms)
    }
}

pub spec fn has_turn(state: State, quarter: Text, lab_id: Text) -> Bool {
  takes_part(state, quarter, lab_id) or has_current_target(state, quarter, lab_id)
}

pub spec fn chooses_only_for(before: State, after: State, quarter: Text, lab_id: Text) -> Bool {
  key = (quarter, lab_id)
  after.selections.differs_only_at(before.selections, key)
    and after.extended.differs_only_at(before.extended, key)
    and if not has_current_target(before, quarter, lab_id) {
      keeps_records(before, after, quarter, lab_id)
    } else if before.extended.row(key) is none {
      records_choice(before, after, quarter, lab_id)
        and (after.extended.row(key) is none or before.members.row(lab_id) is not none)
    } else {
      identical(after.extended.row(key), before.extended.row(key))
    }
}

pub spec fn marks_unresolved(before: State, after: State, quarter: Text) -> Bool {
  every of: Text, lab: Text {
    is_marked(after, of, lab)
      == (is_marked(before, of, lab) or (of == quarter and is_unresolved(before, of, lab)))
  }
}

// There's one more overlap for each plan that meets the current one, from `progress` up to
// `through`.
pub spec fn adds_overlaps(
  before: State,
  after: State,
  quarter: Text,
  progress: Progress,
  through: Text,
) -> Bool {
  every of: Text, first: Text, second: Text {
    overlap_count(after, of, first, second)
      == overlap_count(before, of, first, second) + Int(
        of == quarter
          and first == progress.lab_id
          and progress.compared_through < second <= through
          and should_overlap(before, of, first, second)
      )
  }
}

// Each overlap is as it was, or is new in this round, or was found again in it.
pub spec fn lists_only_in(before: State, after: State, quarter: Text) -> Bool {
  every id: Text {
    match (before.overlaps.row(id), after.overlaps.row(id)) {
      (some(earlier), some(overlap)) => overlap == earlier
        or (overlap.continues(earlier, quarter) and is_found_again(before, earlier, quarter))
      (none, some(overlap)) => overlap.quarter == quarter
        and overlap.continued_in.is_empty()
        and overlap.has_no_agreement()
      (some(_), none) => false
      (none, none) => true
    }
  }
}

pub proof fn listings_add_up(start: State, middle: State, end: State, quarter: Text) {
  require identical(middle, State { ..start, overlaps: middle.overlaps })
  require lists_only_in(start, middle, quarter) and lists_only_in(middle, end, quarter)
  claim lists_only_in(start, end, quarter)
  claim if adds_only_exact_overlaps(start, middle) and adds_only_exact_overlaps(middle, end) {
    adds_only_exact_overlaps(start, end)
  }
}

pub spec fn can_continue(
  state: State,
  id: Text,
  quarter: Text,
  first_lab: Text,
  second_lab: Text,
  found: Finding,
) -> Bool {
  state.overlaps.row(id) is some(overlap)
    and overlap.first_lab() == first_lab
    and overlap.second_lab() == second_lab
    and says_the_same(state, overlap, quarter, found)
}
