// Closes a round once its deadline has passed. Each laboratory in turn has its standing targets
// added to its entry, which is resolved, and is then compared with those resolved before it.
//
// That's done in short steps, each of which saves its place along with what it found. So other
// writers get their turns, and a crash neither loses an overlap nor finds one twice.
// closing_rules.stet says what the steps are proved to do.
import codec
import server/http
import server/jobs
import server/private_rows { Private }
import ./access
import ./closing_rules {
  adds_only_exact_overlaps, adds_only_sealed_plans, do_meet, is_fair_change, is_finding_of,
  is_marked, is_past, is_unresolved, overlap_count, should_overlap, stage_of, takes_part,
}
import ./entries { Target }
import ./matching { Finding, ResolvedPlan }
import ./overlaps { Overlap }
import ./rounds { Progress, Stage }
import ./standing
import ./state { State, database }

// Two of the largest entries take about 3 ms to compare, and a change may take about a second.
const pairs_per_step = 20

pub fn run_in_background(edit router: http.Router<Text>) {
  router.background(() => {
    jobs.when_due(
      database,
      state => state.rounds.times(it => it.next_step),
      (state, tx, quarter) => { take_due_step(edit state, quarter, tx.now) },
    )
  })
}

// Rounds close one at a time. If two took turns, as they would after an outage, only the pairs that
// were compared late could continue an overlap, which would also hint at who the other is.
fn take_due_step(edit state: State, due: Str, now: Moment) {
  claim is_fair_change(old state, state)

  var round = state.rounds.get(due) else panic("a round that's due is there")
  if not round.is_closing(now) { return }  // The clock has been set back, and it's tried again.

  first = first_to_close(state, now) else panic("this one is closing")
  take_step(edit state, first, now, pairs_per_step)
  if first != due {
    round.steps_taken += 1  // A step has to give its round another time.
    state.rounds.put(due, round)
  }
}

// Of the rounds that are closing, returns the one with the earliest deadline, and then quarter.
fn first_to_close(state: State, now: Moment) -> Text? {
  closing = state.rounds.all().to_list().filter(((_, round)) => round.is_closing(now))
  (quarter, _) = try closing.min_by(((quarter, round)) => (round.closes_at, quarter[..]))
  quarter
}

pub fn take_step(edit state: State, quarter: Str, now: Moment, max_pairs: Int) {
  require max_pairs >= 1
  claim is_fair_change(old state, state)

  // A round that's closing moves forward at every step.
  claim if (old state).rounds.row(quarter) is some(earlier) and earlier.is_closing(now) {
    is_past(stage_of(state, quarter), earlier.stage)
  }

  var round = state.rounds.get(quarter) else panic("a round is never removed")
  if round.is_open(now) { return }

  round.stage = match round.stage {
    :sealing => resolve_next(edit state, quarter, "")
    :comparing(progress) => match compare_next(edit state, quarter, progress, max_pairs) {
      some(next) => :comparing(next)
      none => resolve_next(edit state, quarter, progress.lab_id)
    }
    :closed => return
  }

  round.steps_taken += 1
  state.rounds.put(quarter, round)
}

// Moves on to the laboratory that follows `last_lab`, or ends the closing if there's none.
fn resolve_next(edit state: State, quarter: Str, last_lab: Str) -> Stage {
  claim adds_only_sealed_plans(old state, state)
  claim every lab: Text {
    if last_lab < lab and takes_part(state, quarter, lab) {
      result is :comparing(next) and next.lab_id <= lab
    }
  }

  // It adds the next plan and no other, or else clears away just this round's.
  claim match result {
    :sealing => false
    :comparing(next) => last_lab < next.lab_id
      and next.compared_through == ""
      and state.resolved.row((quarter, next.lab_id)) is not none
      and state.resolved.differs_only_at((old state).resolved, (quarter, next.lab_id))
    :closed => every of: Text, lab: Text {
      identical(
        state.resolved.row((of, lab)),
        if of == quarter { none } else { (old state).resolved.row((of, lab)) },
      )
    }
  }

  claim if result is :closed {
    marks_unresolved(old state, state, quarter)
  } else {
    identical(state.skipped, (old state).skipped)
  }

  lab_id = next_turn(state, quarter, last_lab) else {
    mark_skipped(edit state, quarter)
    _ = state.resolved.remove_range(:under(quarter))
    return :closed
  }

  take_standing_targets(edit state, quarter, lab_id)
  nothing_to_compare = Progress { lab_id, compared_through: lab_id }
  if not state.members.has(lab_id) { return :comparing(nothing_to_compare) }
  stored = state.compared_entry(quarter, lab_id) else return :comparing(nothing_to_compare)
  plan = matching.resolve(access.unseal_for_closing(stored), state.catalog)
  state.resolved.put((quarter, lab_id), Private(lab_id, plan))
  :comparing(Progress { lab_id, compared_through: "" })
}

// Records what becomes of a laboratory's current targets, if it has any.
fn take_standing_targets(edit state: State, quarter: Str, lab_id: Str) {
  stored_plan = state.standing.get(lab_id) else return
  plan = access.unseal_for_closing(stored_plan)
  terms = state.rounds.get(quarter)?.terms else panic("a round that's closing is there")
  sealed = state.entries.get((quarter, lab_id)).map(stored => access.unseal_for_closing(stored))
  is_member = state.members.has(lab_id)
  choice = standing.choose(plan, quarter, is_member, sealed, terms, state.catalog) else return

  state.selections.insert((quarter, lab_id), Private(lab_id, choice.selection))
  if choice.compared is some(entry) {
    state.extended.insert((quarter, lab_id), Private(lab_id, entry))
  }
}

// An entry that has no plan by the end wasn't compared, whatever its membership is by then.
fn mark_skipped(edit state: State, quarter: Str) {
  claim marks_unresolved(old state, state, quarter)

  keys = state.entries.all().under(quarter).keys()
  prove every key in keys { key.0 == quarter and state.entries.row(key) is not none }
  prove every lab: Text {
    if state.entries.row((quarter, lab)) is not none { keys.has((quarter, lab)) }
  }

  for done, key in keys {
    invariant every of: Text, lab: Text {
      is_marked(state, of, lab)
        == (is_marked(old state, of, lab)
          or (keys[..done].has((of, lab)) and state.resolved.row((of, lab)) is none))
    }

    if not state.resolved.has(key) { state.skipped.put(key, ()) }
  }
}

spec fn marks_unresolved(before: State, after: State, quarter: Text) -> Bool {
  every of: Text, lab: Text {
    is_marked(after, of, lab)
      == (is_marked(before, of, lab) or (of == quarter and is_unresolved(before, of, lab)))
  }
}

// Returns the first laboratory after `last_lab` that has a current target, or is a member with an
// entry. One with current targets gets a turn even if it's skipped, since recording all of those
// in the last step could take more than one change may.
fn next_turn(state: State, quarter: Str, last_lab: Str) -> Text? {
  with_entry = next_member(state, quarter, last_lab)
  planners = state.standing.all().after(last_lab).before(with_entry).keys()
  planners.first_where(lab_id => is_standing(state, quarter, lab_id)) else with_entry
}

fn is_standing(state: State, quarter: Str, lab_id: Str) -> Bool {
  state.standing.get(lab_id) is some(stored)
    and access.unseal_for_closing(stored).any(one => one.is_current(quarter))
}

// Returns the first member after `last_lab` that has an entry.
fn next_member(state: State, quarter: Str, last_lab: Str) -> Text? {
  claim if result is some(next) { last_lab < next and takes_part(state, quarter, next) }

  claim every lab: Text {
    if last_lab < lab and takes_part(state, quarter, lab) { result is some(next) and next <= lab }
  }

  waiting = state.entries.all().under(quarter).after((quarter, last_lab)).keys()
  prove every key in waiting {
    key.0 == quarter and last_lab < key.1 and state.entries.row(key) is not none
  }

  prove every lab: Text {
    if last_lab < lab and state.entries.row((quarter, lab)) is not none {
      any key in waiting { key.1 == lab }
    }
  }

  (_, lab_id) = try waiting.first_where(((_, id)) => state.members.has(id))
  lab_id
}

// Compares one plan with the next few that were resolved before it. Returns none if none are left.
fn compare_next(edit state: State, quarter: Str, progress: Progress, max_pairs: Int) -> Progress? {
  require max_pairs >= 1
  claim adds_only_exact_overlaps(old state, state)
  claim if result is some(next) {
    next.lab_id == progress.lab_id
      and progress.compared_through < next.compared_through < next.lab_id
  } else {
    every lab: Text {
      if progress.compared_through < lab < progress.lab_id {
        state.resolved.row((quarter, lab)) is none
      }
    }
  }

  claim adds_overlaps(old state, state, quarter, progress, (result else progress).compared_through)

  Progress { lab_id, compared_through } = progress
  earlier = next_plans(state, quarter, progress, max_pairs)
  ((_, last_compared), _) = try earlier.last()

  stored = state.resolved.get((quarter, lab_id)) else panic("the last step resolved it")
  plan = access.unseal_for_closing(stored)
  for at, ((_, other_id), other) in earlier {
    invariant adds_overlaps(
      old state,
      state,
      quarter,
      progress,
      if at == 0 { compared_through } else { earlier[at - 1].0.1 },
    )

    found = matching.compare(plan, access.unseal_for_closing(other)) else continue
    list_overlap(edit state, quarter, lab_id, other_id, found)
  }

  Progress { lab_id, compared_through: last_compared }
}

// Lists what was found in this round, as an overlap that the two already have or else as a new one.
fn list_overlap(edit state: State, quarter: Str, first_lab: Str, second_lab: Str, found: Finding) {
  if earlier_overlap(state, quarter, first_lab, second_lab, found) is some(id) {
    _ = state.overlaps.update(id, overlap => overlap.continue_in(quarter))
    return
  }

  // An id from `tx.new_id()` would show the order of comparing, and so hint at who the other is.
  state.overlaps.insert(codec.hex(Random.bytes(16)), Overlap(quarter, first_lab, second_lab, found))
}

// Returns the id of the latest overlap, from a closed round, that says the same as `found`.
fn earlier_overlap(
  state: State,
  quarter: Str,
  first_lab: Str,
  second_lab: Str,
  found: Finding,
) -> Text? {
  theirs = state.overlaps.all_with_key(it => it.pair, (first_lab, second_lab)).to_list()
  if theirs.is_empty() { return none }

  first_targets = written_targets(state, quarter, first_lab, found.first)
  second_targets = written_targets(state, quarter, second_lab, found.second)
  alike = theirs.filter(((_, overlap)) => {
    earlier = overlap.finding_for_closing()
    state.is_closed(overlap.quarter)
      and earlier.grade == found.grade
      and written_targets(state, overlap.quarter, first_lab, earlier.first) == first_targets
      and written_targets(state, overlap.quarter, second_lab, earlier.second) == second_targets
  })

  (id, _) = try alike.max_by(((_, overlap)) => overlap.quarter[..])
  id
}

fn written_targets(state: State, quarter: Str, lab_id: Str, positions: [u8]) -> Set<Target> {
  stored = state.compared_entry(quarter, lab_id) else panic("an entry that was compared is kept")
  Set.of(access.unseal_for_closing(stored).targets_at(positions))
}

// Returns the first `limit` plans that the current one is still to be compared with, in order.
fn next_plans(
  state: State,
  quarter: Str,
  progress: Progress,
  limit: Int,
) -> List<((Text, Text), Private<ResolvedPlan>)> {
  require limit >= 1
  claim every (key, plan) in result {
    key.0 == quarter
      and progress.compared_through < key.1 < progress.lab_id
      and identical(state.resolved.row(key), some(plan))
  }

  claim every i in 0..result.size {
    every j in 0..i { result[j].0.1 < result[i].0.1 }
  }

  claim every lab: Text {
    if progress.compared_through < lab < progress.lab_id
        and state.resolved.row((quarter, lab)) is not none {
      result.size > 0
        and (result[result.size - 1].0.1 < lab or any row in result { row.0.1 == lab })
    }
  }

  rows = state.resolved.all()
    .after((quarter, progress.compared_through))
    .before((quarter, progress.lab_id))
    .limit(limit)
    .to_list()

  // The walk's own claims are about whole keys.
  spec keys = rows.map(row => row.0)
  prove every lab: Text {
    if progress.compared_through < lab < progress.lab_id
        and state.resolved.row((quarter, lab)) is not none {
      keys.size > 0 and (keys[keys.size - 1] < (quarter, lab) or keys.has((quarter, lab)))
    }
  }

  rows
}

// There's one more overlap for each plan that meets the current one, from `progress` up to
// `through`.
spec fn adds_overlaps(
  before: State,
  after: State,
  quarter: Text,
  progress: Progress,
  through: Text,
) -> Bool {
  every of: Text, first: Text, second: Text {
    overlap_count(after, of, first, second)
      == overlap_count(before, of, first, second) + Int(
        of == quarter
          and first == progress.lab_id
          and progress.compared_through < second <= through
          and should_overlap(before, of, first, second)
      )
  }
}
