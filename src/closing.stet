// Closes a round once its deadline has passed. Each laboratory in turn has its standing targets
// added to its entry. That's resolved into a plan, which is compared with the plans before it.
//
// That's done in short steps, each of which saves its place along with what it found. So other
// writers get their turns, and a crash neither loses an overlap nor finds one twice.
//
// This file schedules the steps, and its parts do their work. The terms that their claims use are
// defined in closing_rules.stet.
part closing/turns, closing/comparing, closing/continuing

import codec
import server/http
import server/jobs
import server/private_rows { Private }
import ./access
import ./closing_rules {
  adds_only_exact_overlaps, resolves_only_own_targets, adds_overlaps, adds_records_only_in,
  can_continue, chooses_only_for, compared_row, has_current_target, has_same_targets, has_turn,
  is_among, is_choice_of, is_fair_change, is_finding_of, is_found_again, is_marked, is_past,
  is_step_of_closing, is_within_limit, keeps_records, lists_only_in, marks_unresolved, moves_only,
  overlap_count, says_the_same, stage_of, takes_part,
}
import ./entries { Entry, Target }
import ./matching { Finding, ResolvedPlan }
import ./overlaps { Overlap }
import ./rounds { Progress, Stage }
import ./skipping
import ./standing
import ./state { State, database }

// Two of the largest entries take about 3 ms to compare, and a change may take about a second.
const pairs_per_step = 20

pub fn run_in_background(edit router: http.Router<Text>) {
  router.background(() => {
    jobs.when_due(
      database,
      state => state.rounds.times(it => it.next_step),
      (state, tx, quarter) => { take_due_step(edit state, quarter, tx.now) },
    )
  })
}

// Rounds close one at a time. If two took turns, as they would after an outage, only the pairs that
// were compared late could continue an overlap, which would also hint at who the other is.
fn take_due_step(edit state: State, due: Str, now: Moment) {
  claim is_fair_change(old state, state)
  claim is_step_of_closing(old state, state, now)

  var round = state.rounds.get(due) else panic("a round that's due is there")
  if not round.is_closing(now) { return }  // The clock has been set back, and it's tried again.

  first = first_to_close(state, now) else panic("this one is closing")
  take_step(edit state, first, now, pairs_per_step)
  if first != due {
    spec stepped = state
    round.steps_taken += 1  // A step has to give its round another time.
    state.rounds.put(due, round)
    proof closing_rules.only_stages_matter(old state, stepped, state)
  }
}

// Of the rounds that are closing, returns the one with the earliest deadline, and then quarter.
fn first_to_close(state: State, now: Moment) -> Text? {
  claim if result is some(first) { state.rounds.row(first)?.is_closing(now) == true }

  closing = state.rounds.all().to_list().filter(((_, round)) => round.is_closing(now))
  (quarter, _) = try closing.min_by(((quarter, round)) => (round.closes_at, quarter[..]))
  quarter
}

pub fn take_step(edit state: State, quarter: Str, now: Moment, max_pairs: Int) {
  require max_pairs >= 1
  claim is_fair_change(old state, state)

  claim moves_only(old state, state, quarter)
  claim lists_only_in(old state, state, quarter)
  claim adds_records_only_in(old state, state, quarter)

  // A round that's closing moves forward at every step.
  claim if (old state).rounds.row(quarter) is some(earlier) and earlier.is_closing(now) {
    is_past(stage_of(state, quarter), earlier.stage)
  }

  var round = state.rounds.get(quarter) else panic("a round is never removed")
  if round.is_open(now) { return }

  round.stage = match round.stage {
    :sealing => move_to_next_turn(edit state, quarter, "")
    :comparing(progress) => match compare_next(edit state, quarter, progress, max_pairs) {
      some(next) => :comparing(next)
      none => move_to_next_turn(edit state, quarter, progress.lab_id)
    }
    :closed => return
  }

  round.steps_taken += 1
  state.rounds.put(quarter, round)

  // The whole claim is too much for one search, so these take its harder parts in turn.
  prove resolves_only_own_targets(old state, state)
  prove closing_rules.skips_no_member(old state, state)
  spec on_track = closing_rules.is_on_track(old state)
  prove if on_track { closing_rules.has_plans_so_far(state) }
  prove if on_track { closing_rules.has_overlaps_so_far(state) }
  prove if on_track { closing_rules.has_no_early_marks(state) }
  prove if on_track { closing_rules.has_extended_so_far(state) }

  prove every of: Text, lab: Text {
    if lab != ""
        and has_current_target(old state, of, lab)
        and not closing_rules.has_reached(stage_of(old state, of), lab)
        and closing_rules.has_reached(stage_of(state, of), lab) {
      of == quarter and stage_of(state, quarter) is :comparing(next) and next.lab_id == lab
    } else {
      keeps_records(old state, state, of, lab)
    }
  }

  prove if on_track {
    closing_rules.closes_with_each_overlap_once(old state, state)
  }
}
