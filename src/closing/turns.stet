// Gives each laboratory its turn, in the order of their ids, and ends the closing after the last.
part of closing

// Moves on to the laboratory that follows `last_lab`, or ends the closing if there's none.
fn move_to_next_turn(edit state: State, quarter: Str, last_lab: Str) -> Stage {
  claim resolves_only_own_targets(old state, state)
  claim adds_records_only_in(old state, state, quarter)
  claim every lab: Text {
    if last_lab < lab and has_turn(state, quarter, lab) {
      result is :comparing(next) and next.lab_id <= lab
    }
  }

  claim if result is :comparing(next) {
    chooses_only_for(old state, state, quarter, next.lab_id)
  } else {
    identical(state.selections, (old state).selections)
      and identical(state.extended, (old state).extended)
  }

  // It adds the next plan, if there's one to compare, and no other. Or else it clears away just
  // this round's.
  claim match result {
    :sealing => false
    :comparing(next) => last_lab < next.lab_id
      and if state.members.row(next.lab_id) is not none
          and is_within_limit(compared_row(state, (quarter, next.lab_id)), old state, quarter) {
            next.compared_through == ""
              and state.resolved.row((quarter, next.lab_id)) is not none
              and state.resolved.differs_only_at((old state).resolved, (quarter, next.lab_id))
          } else {
            next.compared_through == next.lab_id and identical(state.resolved, (old state).resolved)
          }
    :closed => every of: Text, lab: Text {
      identical(
        state.resolved.row((of, lab)),
        if of == quarter { none } else { (old state).resolved.row((of, lab)) },
      )
    }
  }

  claim if result is :closed {
    marks_unresolved(old state, state, quarter)
  } else {
    identical(state.skipped, (old state).skipped)
  }

  lab_id = next_turn(state, quarter, last_lab) else {
    end_closing(edit state, quarter)
    return :closed
  }

  take_standing_targets(edit state, quarter, lab_id)
  is_resolved = resolve_unless_skipped(edit state, quarter, lab_id)

  // With nothing to compare, the turn is over at once.
  :comparing(Progress { lab_id, compared_through: if is_resolved { "" } else { lab_id } })
}

// ## Whose turn is next

// Returns the first laboratory after `last_lab` that has a current target, or is a member with an
// entry. One with current targets gets a turn even if it's skipped, since recording all of those
// in the last step could take more than one change may.
fn next_turn(state: State, quarter: Str, last_lab: Str) -> Text? {
  claim if result is some(next) { last_lab < next and has_turn(state, quarter, next) }
  claim every lab: Text {
    if last_lab < lab and has_turn(state, quarter, lab) { result is some(next) and next <= lab }
  }

  with_entry = next_member(state, quarter, last_lab)
  planners = state.standing.all().after(last_lab).before(with_entry).keys()
  planners.first_where(lab_id => is_standing(state, quarter, lab_id)) else with_entry
}

// Returns the first member after `last_lab` that has an entry.
fn next_member(state: State, quarter: Str, last_lab: Str) -> Text? {
  claim if result is some(next) { last_lab < next and takes_part(state, quarter, next) }

  claim every lab: Text {
    if last_lab < lab and takes_part(state, quarter, lab) { result is some(next) and next <= lab }
  }

  waiting = state.entries.all().under(quarter).after((quarter, last_lab)).keys()
  prove every key in waiting {
    key.0 == quarter and last_lab < key.1 and state.entries.row(key) is not none
  }

  prove every lab: Text {
    if last_lab < lab and state.entries.row((quarter, lab)) is not none {
      any key in waiting { key.1 == lab }
    }
  }

  (_, lab_id) = try waiting.first_where(((_, id)) => state.members.has(id))
  lab_id
}

fn is_standing(state: State, quarter: Str, lab_id: Str) -> Bool {
  claim result == has_current_target(state, quarter, lab_id)

  state.standing.get(lab_id) is some(stored)
    and access.unseal_for_closing(stored).any(one => one.is_current(quarter))
}

// ## A turn

// Records what becomes of a laboratory's current targets, if it has any.
fn take_standing_targets(edit state: State, quarter: Str, lab_id: Str) {
  claim chooses_only_for(old state, state, quarter, lab_id)
  claim adds_records_only_in(old state, state, quarter)

  stored_plan = state.standing.get(lab_id) else return
  plan = access.unseal_for_closing(stored_plan)
  terms = state.terms_of(quarter)
  sealed = state.entries.get((quarter, lab_id)).map(stored => access.unseal_for_closing(stored))
  is_member = state.members.has(lab_id)
  choice = standing.choose(plan, quarter, is_member, sealed, terms, state.catalog) else return
  prove identical(closing_rules.opened(state.entries.row((quarter, lab_id))), sealed)
  prove is_choice_of(
    Private(lab_id, choice.selection),
    if choice.compared is some(entry) { Private(lab_id, entry) } else { none },
    stored_plan,
    quarter,
    is_member,
    state.entries.row((quarter, lab_id)),
    terms,
    state.catalog,
  )

  state.selections.insert((quarter, lab_id), Private(lab_id, choice.selection))
  if choice.compared is some(entry) {
    state.extended.insert((quarter, lab_id), Private(lab_id, entry))
  }
}

// Saves the laboratory's targets in the form that's compared. Returns false if it has none to
// compare, or is skipped.
fn resolve_unless_skipped(edit state: State, quarter: Str, lab_id: Str) -> Bool {
  stored = state.compared_entry(quarter, lab_id) else return false
  entry = access.unseal_for_closing(stored)
  if skipping.is_skipped(state.members.has(lab_id), entry, state.terms_of(quarter)) { return false }
  plan = matching.resolve(entry, state.catalog)
  state.resolved.put((quarter, lab_id), Private(lab_id, plan))
  true
}

// ## After the last turn

fn end_closing(edit state: State, quarter: Str) {
  mark_skipped(edit state, quarter)
  _ = state.resolved.remove_range(:under(quarter))
}

// An entry that hasn't been resolved by the end wasn't compared, whatever its membership is by
// then.
fn mark_skipped(edit state: State, quarter: Str) {
  claim marks_unresolved(old state, state, quarter)

  keys = state.entries.all().under(quarter).keys()
  prove every key in keys { key.0 == quarter and state.entries.row(key) is not none }
  prove every lab: Text {
    if state.entries.row((quarter, lab)) is not none { keys.has((quarter, lab)) }
  }

  for done, key in keys {
    invariant every of: Text, lab: Text {
      is_marked(state, of, lab)
        == (is_marked(old state, of, lab)
          or (keys[..done].has((of, lab)) and state.resolved.row((of, lab)) is none))
    }

    if not state.resolved.has(key) { state.skipped.put(key, ()) }
  }
}
