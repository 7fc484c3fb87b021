// Searches two laboratories' earlier overlaps for one that this round has found again.
part of closing

// Returns the id of the latest overlap, from a closed round, that says the same as `found`.
fn earlier_overlap(
  state: State,
  quarter: Str,
  first_lab: Str,
  second_lab: Str,
  found: Finding,
) -> Text? {
  claim if result is some(id) {
    can_continue(state, id, quarter, first_lab, second_lab, found)
  }

  claim every other: Text {
    if can_continue(state, other, quarter, first_lab, second_lab, found) {
      result is some(id)
        and state.overlaps.row(id) is some(latest)
        and state.overlaps.row(other) is some(overlap)
        and overlap.quarter <= latest.quarter
    }
  }

  theirs = state.overlaps.all_with_key(it => it.pair, (first_lab, second_lab)).to_list()
  prove every (id, overlap) in theirs {
    state.overlaps.row(id) == overlap
      and overlap.first_lab() == first_lab
      and overlap.second_lab() == second_lab
  }

  prove every id: Text {
    if state.overlaps.row(id) is some(overlap)
        and overlap.first_lab() == first_lab
        and overlap.second_lab() == second_lab {
      any row in theirs { row.1 == overlap }
    }
  }

  var latest: (Text, Text)? = none  // its id and its quarter
  for at, (id, overlap) in theirs {
    invariant if latest is some((best, of)) {
      can_continue(state, best, quarter, first_lab, second_lab, found)
        and state.overlaps.row(best)?.quarter == of
    }

    invariant every i in 0..at {
      if says_the_same(state, theirs[i].1, quarter, found) {
        latest is some((_, of)) and theirs[i].1.quarter <= of
      }
    }

    if latest is some((_, of)) and overlap.quarter <= of { continue }
    if is_same_as_found(state, overlap, quarter, first_lab, second_lab, found) {
      latest = (id, overlap.quarter)
    }
  }

  (id, _) = try latest
  id
}

// Whether the overlap is from a closed round, and has the grade and the targets that this one
// found.
fn is_same_as_found(
  state: State,
  overlap: Overlap,
  quarter: Str,
  first_lab: Str,
  second_lab: Str,
  found: Finding,
) -> Bool {
  claim if overlap.first_lab() == first_lab and overlap.second_lab() == second_lab {
    result == says_the_same(state, overlap, quarter, found)
  }

  earlier = overlap.finding_for_closing()
  state.is_closed(overlap.quarter)
    and earlier.grade == found.grade
    and are_written_alike(
      state.compared_entry(overlap.quarter, first_lab),
      earlier.first,
      state.compared_entry(quarter, first_lab),
      found.first,
    )
    and are_written_alike(
      state.compared_entry(overlap.quarter, second_lab),
      earlier.second,
      state.compared_entry(quarter, second_lab),
      found.second,
    )
}

fn are_written_alike(
  one: Private<Entry>?,
  in_one: [u8],
  other: Private<Entry>?,
  in_other: [u8],
) -> Bool {
  claim result == has_same_targets(one, in_one, other, in_other)

  written_targets(one, in_one) == written_targets(other, in_other)
}

fn written_targets(compared: Private<Entry>?, positions: [u8]) -> Set<Target> {
  claim every target: Target { result.has(target) == is_among(target, compared, positions) }

  stored = compared else panic("an entry that was compared is kept")
  Set.of(access.unseal_for_closing(stored).targets_at(positions))
}
