// Closes a round once its deadline has passed. Each laboratory in turn has its standing targets
// added to its entry, which is resolved, and is then compared with those resolved before it.
//
// That's done in short steps, each of which saves its place along with what it found. So other
// writers get their turns, and a crash neither loses an overlap nor finds one twice.
// closing_rules.stet says what the steps are proved to do.
import codec
import server/http
import server/jobs
import server/private_rows { Private }
import ./access
import ./closing_rules {
  adds_only_exact_overlaps, adds_only_sealed_plans, do_meet, is_fair_change, is_finding_of,
  compared_row, has_current_target, has_same_targets, is_among, is_choice_of, is_found_again,
  keeps_records, records_choice, says_the_same, stands_in, is_marked, is_past, is_unresolved,
  is_within_limit, overlap_count, should_overlap, stage_of, takes_part,
}
import ./entries { Entry, Target }
import ./matching { Finding, ResolvedPlan }
import ./overlaps { Overlap }
import ./rounds { Progress, Stage }
import ./skipping
import ./standing
import ./state { State, database }

// Two of the largest entries take about 3 ms to compare, and a change may take about a second.
const pairs_per_step = 20

pub fn run_in_background(edit router: http.Router<Text>) {
  router.background(() => {
    jobs.when_due(
      database,
      state => state.rounds.times(it => it.next_step),
      (state, tx, quarter) => { take_due_step(edit state, quarter, tx.now) },
    )
  })
}

// Rounds close one at a time. If two took turns, as they would after an outage, only the pairs that
// were compared late could continue an overlap, which would also hint at who the other is.
fn take_due_step(edit state: State, due: Str, now: Moment) {
  claim is_fair_change(old state, state)
  claim is_step_of_closing(old state, state, now)

  var round = state.rounds.get(due) else panic("a round that's due is there")
  if not round.is_closing(now) { return }  // The clock has been set back, and it's tried again.

  first = first_to_close(state, now) else panic("this one is closing")
  take_step(edit state, first, now, pairs_per_step)
  if first != due {
    spec stepped = state
    round.steps_taken += 1  // A step has to give its round another time.
    state.rounds.put(due, round)
    proof closing_rules.only_stages_matter(old state, stepped, state)
  }
}

// Of the rounds that are closing, returns the one with the earliest deadline, and then quarter.
fn first_to_close(state: State, now: Moment) -> Text? {
  claim if result is some(first) { state.rounds.row(first)?.is_closing(now) == true }

  closing = state.rounds.all().to_list().filter(((_, round)) => round.is_closing(now))
  (quarter, _) = try closing.min_by(((quarter, round)) => (round.closes_at, quarter[..]))
  quarter
}

pub fn take_step(edit state: State, quarter: Str, now: Moment, max_pairs: Int) {
  require max_pairs >= 1
  claim is_fair_change(old state, state)

  claim moves_only(old state, state, quarter)
  claim lists_only_in(old state, state, quarter)
  claim adds_records_only_in(old state, state, quarter)

  // A round that's closing moves forward at every step.
  claim if (old state).rounds.row(quarter) is some(earlier) and earlier.is_closing(now) {
    is_past(stage_of(state, quarter), earlier.stage)
  }

  var round = state.rounds.get(quarter) else panic("a round is never removed")
  if round.is_open(now) { return }

  round.stage = match round.stage {
    :sealing => resolve_next(edit state, quarter, "")
    :comparing(progress) => match compare_next(edit state, quarter, progress, max_pairs) {
      some(next) => :comparing(next)
      none => resolve_next(edit state, quarter, progress.lab_id)
    }
    :closed => return
  }

  round.steps_taken += 1
  state.rounds.put(quarter, round)

  // The whole claim is too much for one search, so these take its harder parts in turn.
  prove adds_only_sealed_plans(old state, state)
  prove closing_rules.skips_no_member(old state, state)
  spec on_track = closing_rules.is_on_track(old state)
  prove if on_track { closing_rules.has_plans_so_far(state) }
  prove if on_track { closing_rules.has_overlaps_so_far(state) }
  prove if on_track { closing_rules.has_no_early_marks(state) }
  prove if on_track { closing_rules.has_extended_so_far(state) }

  prove every of: Text, lab: Text {
    if lab != ""
        and has_current_target(old state, of, lab)
        and not closing_rules.has_reached(stage_of(old state, of), lab)
        and closing_rules.has_reached(stage_of(state, of), lab) {
      of == quarter and stage_of(state, quarter) is :comparing(next) and next.lab_id == lab
    } else {
      keeps_records(old state, state, of, lab)
    }
  }

  prove if on_track {
    closing_rules.closes_with_each_overlap_once(old state, state)
  }
}

// Moves on to the laboratory that follows `last_lab`, or ends the closing if there's none.
fn resolve_next(edit state: State, quarter: Str, last_lab: Str) -> Stage {
  claim adds_only_sealed_plans(old state, state)
  claim adds_records_only_in(old state, state, quarter)
  claim every lab: Text {
    if last_lab < lab and has_turn(state, quarter, lab) {
      result is :comparing(next) and next.lab_id <= lab
    }
  }

  claim if result is :comparing(next) {
    chooses_only_for(old state, state, quarter, next.lab_id)
  } else {
    identical(state.selections, (old state).selections)
      and identical(state.extended, (old state).extended)
  }

  // It adds the next plan, if there's one to compare, and no other. Or else it clears away just
  // this round's.
  claim match result {
    :sealing => false
    :comparing(next) => last_lab < next.lab_id
      and if state.members.row(next.lab_id) is not none
          and is_within_limit(compared_row(state, (quarter, next.lab_id)), old state, quarter) {
            next.compared_through == ""
              and state.resolved.row((quarter, next.lab_id)) is not none
              and state.resolved.differs_only_at((old state).resolved, (quarter, next.lab_id))
          } else {
            next.compared_through == next.lab_id and identical(state.resolved, (old state).resolved)
          }
    :closed => every of: Text, lab: Text {
      identical(
        state.resolved.row((of, lab)),
        if of == quarter { none } else { (old state).resolved.row((of, lab)) },
      )
    }
  }

  claim if result is :closed {
    marks_unresolved(old state, state, quarter)
  } else {
    identical(state.skipped, (old state).skipped)
  }

  lab_id = next_turn(state, quarter, last_lab) else {
    mark_skipped(edit state, quarter)
    _ = state.resolved.remove_range(:under(quarter))
    return :closed
  }

  take_standing_targets(edit state, quarter, lab_id)
  nothing_to_compare = Progress { lab_id, compared_through: lab_id }
  stored = state.compared_entry(quarter, lab_id) else return :comparing(nothing_to_compare)
  entry = access.unseal_for_closing(stored)
  if skipping.is_skipped(state.members.has(lab_id), entry, state.terms_of(quarter)) {
    return :comparing(nothing_to_compare)
  }

  plan = matching.resolve(entry, state.catalog)
  state.resolved.put((quarter, lab_id), Private(lab_id, plan))
  :comparing(Progress { lab_id, compared_through: "" })
}

// Records what becomes of a laboratory's current targets, if it has any.
fn take_standing_targets(edit state: State, quarter: Str, lab_id: Str) {
  claim chooses_only_for(old state, state, quarter, lab_id)
  claim adds_records_only_in(old state, state, quarter)

  stored_plan = state.standing.get(lab_id) else return
  plan = access.unseal_for_closing(stored_plan)
  terms = state.terms_of(quarter)
  sealed = state.entries.get((quarter, lab_id)).map(stored => access.unseal_for_closing(stored))
  is_member = state.members.has(lab_id)
  choice = standing.choose(plan, quarter, is_member, sealed, terms, state.catalog) else return
  prove identical(closing_rules.opened(state.entries.row((quarter, lab_id))), sealed)
  prove is_choice_of(
    Private(lab_id, choice.selection),
    if choice.compared is some(entry) { Private(lab_id, entry) } else { none },
    stored_plan,
    quarter,
    is_member,
    state.entries.row((quarter, lab_id)),
    terms,
    state.catalog,
  )

  state.selections.insert((quarter, lab_id), Private(lab_id, choice.selection))
  if choice.compared is some(entry) {
    state.extended.insert((quarter, lab_id), Private(lab_id, entry))
  }
}

spec fn chooses_only_for(before: State, after: State, quarter: Text, lab_id: Text) -> Bool {
  key = (quarter, lab_id)
  after.selections.differs_only_at(before.selections, key)
    and after.extended.differs_only_at(before.extended, key)
    and if not has_current_target(before, quarter, lab_id) {
      keeps_records(before, after, quarter, lab_id)
    } else if before.extended.row(key) is none {
      records_choice(before, after, quarter, lab_id)
        and (after.extended.row(key) is none or before.members.row(lab_id) is not none)
    } else {
      identical(after.extended.row(key), before.extended.row(key))
    }
}

// An entry that has no plan by the end wasn't compared, whatever its membership is by then.
fn mark_skipped(edit state: State, quarter: Str) {
  claim marks_unresolved(old state, state, quarter)

  keys = state.entries.all().under(quarter).keys()
  prove every key in keys { key.0 == quarter and state.entries.row(key) is not none }
  prove every lab: Text {
    if state.entries.row((quarter, lab)) is not none { keys.has((quarter, lab)) }
  }

  for done, key in keys {
    invariant every of: Text, lab: Text {
      is_marked(state, of, lab)
        == (is_marked(old state, of, lab)
          or (keys[..done].has((of, lab)) and state.resolved.row((of, lab)) is none))
    }

    if not state.resolved.has(key) { state.skipped.put(key, ()) }
  }
}

spec fn marks_unresolved(before: State, after: State, quarter: Text) -> Bool {
  every of: Text, lab: Text {
    is_marked(after, of, lab)
      == (is_marked(before, of, lab) or (of == quarter and is_unresolved(before, of, lab)))
  }
}

// Returns the first laboratory after `last_lab` that has a current target, or is a member with an
// entry. One with current targets gets a turn even if it's skipped, since recording all of those
// in the last step could take more than one change may.
fn next_turn(state: State, quarter: Str, last_lab: Str) -> Text? {
  claim if result is some(next) { last_lab < next and has_turn(state, quarter, next) }
  claim every lab: Text {
    if last_lab < lab and has_turn(state, quarter, lab) { result is some(next) and next <= lab }
  }

  with_entry = next_member(state, quarter, last_lab)
  planners = state.standing.all().after(last_lab).before(with_entry).keys()
  planners.first_where(lab_id => is_standing(state, quarter, lab_id)) else with_entry
}

spec fn has_turn(state: State, quarter: Text, lab_id: Text) -> Bool {
  takes_part(state, quarter, lab_id) or has_current_target(state, quarter, lab_id)
}

fn is_standing(state: State, quarter: Str, lab_id: Str) -> Bool {
  claim result == has_current_target(state, quarter, lab_id)

  state.standing.get(lab_id) is some(stored)
    and access.unseal_for_closing(stored).any(one => one.is_current(quarter))
}

// Returns the first member after `last_lab` that has an entry.
fn next_member(state: State, quarter: Str, last_lab: Str) -> Text? {
  claim if result is some(next) { last_lab < next and takes_part(state, quarter, next) }

  claim every lab: Text {
    if last_lab < lab and takes_part(state, quarter, lab) { result is some(next) and next <= lab }
  }

  waiting = state.entries.all().under(quarter).after((quarter, last_lab)).keys()
  prove every key in waiting {
    key.0 == quarter and last_lab < key.1 and state.entries.row(key) is not none
  }

  prove every lab: Text {
    if last_lab < lab and state.entries.row((quarter, lab)) is not none {
      any key in waiting { key.1 == lab }
    }
  }

  (_, lab_id) = try waiting.first_where(((_, id)) => state.members.has(id))
  lab_id
}

// Compares one plan with the next few that were resolved before it. Returns none if none are left.
fn compare_next(edit state: State, quarter: Str, progress: Progress, max_pairs: Int) -> Progress? {
  require max_pairs >= 1
  claim adds_only_exact_overlaps(old state, state)
  claim lists_only_in(old state, state, quarter)
  claim if result is none { identical(state.overlaps, (old state).overlaps) }
  claim if result is some(next) {
    next.lab_id == progress.lab_id
      and progress.compared_through < next.compared_through < next.lab_id
  } else {
    every lab: Text {
      if progress.compared_through < lab < progress.lab_id {
        state.resolved.row((quarter, lab)) is none
      }
    }
  }

  claim adds_overlaps(old state, state, quarter, progress, (result else progress).compared_through)

  Progress { lab_id, compared_through } = progress
  earlier = next_plans(state, quarter, progress, max_pairs)
  ((_, last_compared), _) = try earlier.last()

  stored = state.resolved.get((quarter, lab_id)) else panic("the last step resolved it")
  plan = access.unseal_for_closing(stored)
  for at, ((_, other_id), other) in earlier {
    invariant adds_overlaps(
      old state,
      state,
      quarter,
      progress,
      if at == 0 { compared_through } else { earlier[at - 1].0.1 },
    )

    found = matching.compare(plan, access.unseal_for_closing(other)) else continue
    spec so_far = state
    list_overlap(edit state, quarter, lab_id, other_id, found)
    proof listings_add_up(old state, so_far, state, quarter)
  }

  Progress { lab_id, compared_through: last_compared }
}

// Lists what was found in this round, as an overlap that the two already have or else as a new one.
fn list_overlap(edit state: State, quarter: Str, first_lab: Str, second_lab: Str, found: Finding) {
  proved require state.resolved.row((quarter, first_lab)) is some(first)
    and state.resolved.row((quarter, second_lab)) is some(second)
    and is_finding_of(found, first, second)
  claim adds_only_exact_overlaps(old state, state)
  claim lists_only_in(old state, state, quarter)
  claim every of: Text, first: Text, second: Text {
    overlap_count(state, of, first, second)
      == overlap_count(old state, of, first, second)
        + Int(of == quarter and first == first_lab and second == second_lab)
  }

  // No overlap is made if one could continue.
  claim every id: Text, new_id: Text {
    if can_continue(old state, id, quarter, first_lab, second_lab, found)
        and (old state).overlaps.row(new_id) is none {
      state.overlaps.row(new_id) is none
    }
  }

  if earlier_overlap(state, quarter, first_lab, second_lab, found) is some(id) {
    var overlap = state.overlaps.get(id) else panic("it was just found")
    prove says_the_same(state, overlap, quarter, found)
    prove is_found_again(state, overlap, quarter)
    overlap.continue_in(quarter)
    state.overlaps.put(id, overlap)
    return
  }

  // An id from `tx.new_id()` would show the order of comparing, and so hint at who the other is.
  state.overlaps.insert(codec.hex(Random.bytes(16)), Overlap(quarter, first_lab, second_lab, found))
}

// Returns the id of the latest overlap, from a closed round, that says the same as `found`.
fn earlier_overlap(
  state: State,
  quarter: Str,
  first_lab: Str,
  second_lab: Str,
  found: Finding,
) -> Text? {
  claim if result is some(id) {
    can_continue(state, id, quarter, first_lab, second_lab, found)
  }

  claim every other: Text {
    if can_continue(state, other, quarter, first_lab, second_lab, found) {
      result is some(id)
        and state.overlaps.row(id) is some(latest)
        and state.overlaps.row(other) is some(overlap)
        and overlap.quarter <= latest.quarter
    }
  }

  theirs = state.overlaps.all_with_key(it => it.pair, (first_lab, second_lab)).to_list()
  prove every (id, overlap) in theirs {
    state.overlaps.row(id) == overlap
      and overlap.first_lab() == first_lab
      and overlap.second_lab() == second_lab
  }

  prove every id: Text {
    if state.overlaps.row(id) is some(overlap)
        and overlap.first_lab() == first_lab
        and overlap.second_lab() == second_lab {
      any row in theirs { row.1 == overlap }
    }
  }

  var latest: (Text, Text)? = none  // its id and its quarter
  for at, (id, overlap) in theirs {
    invariant if latest is some((best, of)) {
      can_continue(state, best, quarter, first_lab, second_lab, found)
        and state.overlaps.row(best)?.quarter == of
    }

    invariant every i in 0..at {
      if says_the_same(state, theirs[i].1, quarter, found) {
        latest is some((_, of)) and theirs[i].1.quarter <= of
      }
    }

    if latest is some((_, of)) and overlap.quarter <= of { continue }
    if fits(state, overlap, quarter, first_lab, second_lab, found) {
      latest = (id, overlap.quarter)
    }
  }

  (id, _) = try latest
  id
}

fn fits(
  state: State,
  overlap: Overlap,
  quarter: Str,
  first_lab: Str,
  second_lab: Str,
  found: Finding,
) -> Bool {
  claim if overlap.first_lab() == first_lab and overlap.second_lab() == second_lab {
    result == says_the_same(state, overlap, quarter, found)
  }

  earlier = overlap.finding_for_closing()
  state.is_closed(overlap.quarter)
    and earlier.grade == found.grade
    and are_written_alike(
      state.compared_entry(overlap.quarter, first_lab),
      earlier.first,
      state.compared_entry(quarter, first_lab),
      found.first,
    )
    and are_written_alike(
      state.compared_entry(overlap.quarter, second_lab),
      earlier.second,
      state.compared_entry(quarter, second_lab),
      found.second,
    )
}

fn are_written_alike(
  one: Private<Entry>?,
  in_one: [u8],
  other: Private<Entry>?,
  in_other: [u8],
) -> Bool {
  claim result == has_same_targets(one, in_one, other, in_other)

  written_targets(one, in_one) == written_targets(other, in_other)
}

fn written_targets(compared: Private<Entry>?, positions: [u8]) -> Set<Target> {
  claim every target: Target { result.has(target) == is_among(target, compared, positions) }

  stored = compared else panic("an entry that was compared is kept")
  Set.of(access.unseal_for_closing(stored).targets_at(positions))
}

spec fn can_continue(
  state: State,
  id: Text,
  quarter: Text,
  first_lab: Text,
  second_lab: Text,
  found: Finding,
) -> Bool {
  state.overlaps.row(id) is some(overlap)
    and overlap.first_lab() == first_lab
    and overlap.second_lab() == second_lab
    and says_the_same(state, overlap, quarter, found)
}

// Returns the first `limit` plans that the current one is still to be compared with, in order.
fn next_plans(
  state: State,
  quarter: Str,
  progress: Progress,
  limit: Int,
) -> List<((Text, Text), Private<ResolvedPlan>)> {
  require limit >= 1
  claim every (key, plan) in result {
    key.0 == quarter
      and progress.compared_through < key.1 < progress.lab_id
      and identical(state.resolved.row(key), some(plan))
  }

  claim every i in 0..result.size {
    every j in 0..i { result[j].0.1 < result[i].0.1 }
  }

  claim every lab: Text {
    if progress.compared_through < lab < progress.lab_id
        and state.resolved.row((quarter, lab)) is not none {
      result.size > 0
        and (result[result.size - 1].0.1 < lab or any row in result { row.0.1 == lab })
    }
  }

  rows = state.resolved.all()
    .after((quarter, progress.compared_through))
    .before((quarter, progress.lab_id))
    .limit(limit)
    .to_list()

  // The walk's own claims are about whole keys.
  spec keys = rows.map(row => row.0)
  prove every lab: Text {
    if progress.compared_through < lab < progress.lab_id
        and state.resolved.row((quarter, lab)) is not none {
      keys.size > 0 and (keys[keys.size - 1] < (quarter, lab) or keys.has((quarter, lab)))
    }
  }

  rows
}

// There's one more overlap for each plan that meets the current one, from `progress` up to
// `through`.
spec fn adds_overlaps(
  before: State,
  after: State,
  quarter: Text,
  progress: Progress,
  through: Text,
) -> Bool {
  every of: Text, first: Text, second: Text {
    overlap_count(after, of, first, second)
      == overlap_count(before, of, first, second) + Int(
        of == quarter
          and first == progress.lab_id
          and progress.compared_through < second <= through
          and should_overlap(before, of, first, second)
      )
  }
}

// Each overlap is as it was, or is new in this round, or was found again in it.
spec fn lists_only_in(before: State, after: State, quarter: Text) -> Bool {
  every id: Text {
    match (before.overlaps.row(id), after.overlaps.row(id)) {
      (some(earlier), some(overlap)) => overlap == earlier
        or (overlap.continues(earlier, quarter) and is_found_again(before, earlier, quarter))
      (none, some(overlap)) => overlap.quarter == quarter
        and overlap.continued_in.is_empty()
        and overlap.has_no_agreement()
      (some(_), none) => false
      (none, none) => true
    }
  }
}

proof fn listings_add_up(start: State, middle: State, end: State, quarter: Text) {
  require identical(middle, State { ..start, overlaps: middle.overlaps })
  require lists_only_in(start, middle, quarter) and lists_only_in(middle, end, quarter)
  claim lists_only_in(start, end, quarter)
  claim if adds_only_exact_overlaps(start, middle) and adds_only_exact_overlaps(middle, end) {
    adds_only_exact_overlaps(start, end)
  }
}

// What the rules in state.stet need to know of a step, which only touches rounds that are closing.
spec fn is_step_of_closing(before: State, after: State, now: Moment) -> Bool {
  (every of: Text {
    after.rounds.row(of) == before.rounds.row(of)
      or (before.rounds.row(of) is some(earlier)
        and earlier.is_closing(now)
        and after.rounds.row(of) is some(round)
        and round.terms == earlier.terms
        and round.closes_at == earlier.closes_at
        and (round.stage is not :sealing or earlier.stage is :sealing))
  })
    and (every of: Text, lab: Text {
      is_marked(after, of, lab) == is_marked(before, of, lab)
        or (is_marked(after, of, lab)
          and stage_of(before, of) is not :closed
          and stage_of(after, of) is :closed)
    })
    and (identical(after, before) or any quarter: Text {
      before.rounds.row(quarter)?.is_closing(now) == true
        and lists_only_in(before, after, quarter)
        and adds_records_only_in(before, after, quarter)
    })
}

// Only this round's stage and steps change, and its entries are only marked as it closes.
spec fn moves_only(before: State, after: State, quarter: Text) -> Bool {
  after.rounds.differs_only_at(before.rounds, quarter)
    and before.rounds.row(quarter) is some(earlier)
    and after.rounds.row(quarter) is some(round)
    and round.terms == earlier.terms
    and round.closes_at == earlier.closes_at
    and every of: Text, lab: Text {
      is_marked(after, of, lab) == is_marked(before, of, lab)
        or (is_marked(after, of, lab) and of == quarter and round.stage is :closed)
    }
}

// Any record that changes is new, is this round's, and belongs to its laboratory.
spec fn adds_records_only_in(before: State, after: State, quarter: Text) -> Bool {
  (every key: (Text, Text) {
    identical(after.selections.row(key), before.selections.row(key))
      or (key.0 == quarter
        and before.selections.row(key) is none
        and after.selections.row(key)?.owner == key.1)
  })
    and every key: (Text, Text) {
      identical(after.extended.row(key), before.extended.row(key))
        or (key.0 == quarter
          and before.extended.row(key) is none
          and after.extended.row(key)?.read(private_rows.read_as(key.1)) is some(entry)
          and before.rounds.row(quarter)?.terms == entry.terms)
    }
}
