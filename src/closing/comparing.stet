// Compares the laboratory whose turn it is with those before it, and lists what they share.
part of closing

// Compares one plan with the next few that were resolved before it. Returns none if none are left.
fn compare_next(edit state: State, quarter: Str, progress: Progress, max_pairs: Int) -> Progress? {
  require max_pairs >= 1
  claim adds_only_exact_overlaps(old state, state)
  claim lists_only_in(old state, state, quarter)
  claim if result is none { identical(state.overlaps, (old state).overlaps) }
  claim if result is some(next) {
    next.lab_id == progress.lab_id
      and progress.compared_through < next.compared_through < next.lab_id
  } else {
    every lab: Text {
      if progress.compared_through < lab < progress.lab_id {
        state.resolved.row((quarter, lab)) is none
      }
    }
  }

  claim adds_overlaps(old state, state, quarter, progress, (result else progress).compared_through)

  Progress { lab_id, compared_through } = progress
  earlier = next_plans(state, quarter, progress, max_pairs)
  ((_, last_compared), _) = try earlier.last()

  stored = state.resolved.get((quarter, lab_id)) else panic("the last step resolved it")
  plan = access.unseal_for_closing(stored)
  for at, ((_, other_id), other) in earlier {
    invariant adds_overlaps(
      old state,
      state,
      quarter,
      progress,
      if at == 0 { compared_through } else { earlier[at - 1].0.1 },
    )

    found = matching.compare(plan, access.unseal_for_closing(other)) else continue
    spec so_far = state
    list_overlap(edit state, quarter, lab_id, other_id, found)
    proof closing_rules.listings_add_up(old state, so_far, state, quarter)
  }

  Progress { lab_id, compared_through: last_compared }
}

// Returns the first `limit` plans that the current one is still to be compared with, in order.
fn next_plans(
  state: State,
  quarter: Str,
  progress: Progress,
  limit: Int,
) -> List<((Text, Text), Private<ResolvedPlan>)> {
  require limit >= 1
  claim every (key, plan) in result {
    key.0 == quarter
      and progress.compared_through < key.1 < progress.lab_id
      and identical(state.resolved.row(key), some(plan))
  }

  claim every i in 0..result.size {
    every j in 0..i { result[j].0.1 < result[i].0.1 }
  }

  claim every lab: Text {
    if progress.compared_through < lab < progress.lab_id
        and state.resolved.row((quarter, lab)) is not none {
      result.size > 0
        and (result[result.size - 1].0.1 < lab or any row in result { row.0.1 == lab })
    }
  }

  rows = state.resolved.all()
    .after((quarter, progress.compared_through))
    .before((quarter, progress.lab_id))
    .limit(limit)
    .to_list()

  // The walk's own claims are about whole keys.
  spec keys = rows.map(row => row.0)
  prove every lab: Text {
    if progress.compared_through < lab < progress.lab_id
        and state.resolved.row((quarter, lab)) is not none {
      keys.size > 0 and (keys[keys.size - 1] < (quarter, lab) or keys.has((quarter, lab)))
    }
  }

  rows
}

// Lists what was found in this round, as an overlap that the two already have or else as a new one.
fn list_overlap(edit state: State, quarter: Str, first_lab: Str, second_lab: Str, found: Finding) {
  proved require state.resolved.row((quarter, first_lab)) is some(first)
    and state.resolved.row((quarter, second_lab)) is some(second)
    and is_finding_of(found, first, second)
  claim adds_only_exact_overlaps(old state, state)
  claim lists_only_in(old state, state, quarter)
  claim every of: Text, first: Text, second: Text {
    overlap_count(state, of, first, second)
      == overlap_count(old state, of, first, second)
        + Int(of == quarter and first == first_lab and second == second_lab)
  }

  // No overlap is made if one could continue.
  claim every id: Text, new_id: Text {
    if can_continue(old state, id, quarter, first_lab, second_lab, found)
        and (old state).overlaps.row(new_id) is none {
      state.overlaps.row(new_id) is none
    }
  }

  if earlier_overlap(state, quarter, first_lab, second_lab, found) is some(id) {
    var overlap = state.overlaps.get(id) else panic("it was just found")
    prove says_the_same(state, overlap, quarter, found)
    prove is_found_again(state, overlap, quarter)

    // allow(slow-guard): it reads one quarter for each round that lists the overlap, as the `put`
    // does. It stays a guard since the proofs don't cover data that an earlier build wrote.
    overlap.continue_in(quarter)
    state.overlaps.put(id, overlap)
    return
  }

  // An id from `tx.new_id()` would show the order of comparing, and so hint at who the other is.
  state.overlaps.insert(codec.hex(Random.bytes(16)), Overlap(quarter, first_lab, second_lab, found))
}
