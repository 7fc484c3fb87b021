// Closes a round once its deadline has passed. Each member's entry in turn is resolved, and is then
// compared with those that were resolved before it.
//
// That's done in short steps, each of which saves its place along with what it found. So other
// writers get their turns, and a crash neither loses an overlap nor finds one twice.
import codec
import server/http
import server/jobs
import server/private_rows { Private }
import ./access
import ./closing_rules
import ./matching
import ./overlaps { Overlap }
import ./rounds { Progress, Stage }
import ./state { State, database }

// Two of the largest entries take about 3 ms to compare, and a change may take about a second.
const pairs_per_step = 20

pub fn run_in_background(edit router: http.Router<Text>) {
  router.background(() => {
    jobs.when_due(
      database,
      state => state.rounds.times(it => it.next_step),
      (state, tx, quarter) => { take_step(edit state, quarter, tx.now, pairs_per_step) },
    )
  })
}

pub fn take_step(edit state: State, quarter: Str, now: Moment, max_pairs: Int) {
  var round = state.rounds.get(quarter) else panic("a round that's due is there")
  if round.is_open(now) { return }  // The clock has been set back, and the step is tried again.

  round.stage = match round.stage {
    :sealing => resolve_next(edit state, quarter, "")
    :comparing(progress) => compare_next(edit state, quarter, progress, max_pairs)
    :closed => return
  }

  round.steps_taken += 1
  state.rounds.put(quarter, round)
}

// Moves on to the entry that follows `last_lab`'s, or ends the closing if there's none.
fn resolve_next(edit state: State, quarter: Str, last_lab: Str) -> Stage {
  claim closing_rules.adds_only_sealed_plans(old state, state)

  waiting = state.entries.all().under(quarter).after((quarter, last_lab)).keys()
  (_, lab_id) = waiting.first_where(((_, id)) => state.members.has(id)) else {
    _ = state.resolved.remove_range(:under(quarter))
    return :closed
  }

  stored = state.entries.get((quarter, lab_id)) else panic("its key was just listed")
  plan = matching.resolve(access.unseal_for_closing(stored), state.catalog)
  state.resolved.put((quarter, lab_id), Private(lab_id, plan))
  :comparing(Progress { lab_id, compared_through: "" })
}

fn compare_next(edit state: State, quarter: Str, progress: Progress, max_pairs: Int) -> Stage {
  claim closing_rules.adds_only_exact_overlaps(old state, state)

  Progress { lab_id, compared_through } = progress
  earlier = state.resolved.all()
    .after((quarter, compared_through))
    .before((quarter, lab_id))
    .limit(max_pairs)
    .to_list()
  ((_, last_compared), _) = earlier.last() else return resolve_next(edit state, quarter, lab_id)

  stored = state.resolved.get((quarter, lab_id)) else panic("the last step resolved it")
  plan = access.unseal_for_closing(stored)
  for ((_, other_id), other) in earlier {
    invariant closing_rules.adds_only_exact_overlaps(old state, state)

    found = matching.compare(plan, access.unseal_for_closing(other)) else continue

    prove closing_rules.is_finding_of(found, stored, other)
    prove identical(state.resolved.row((quarter, other_id)), some(other))

    // An id from `tx.new_id()` would show the order of comparing, and so hint at who the other is.
    state.overlaps.insert(codec.hex(Random.bytes(16)), Overlap(quarter, lab_id, other_id, found))
  }

  :comparing(Progress { lab_id, compared_through: last_compared })
}
