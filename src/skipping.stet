// Which laboratories closing skips, and why one wasn't compared.
import ./closing_rules
import ./entries { Entry, territory_in }
import ./rounds { Terms }
import ./standing { Selection }
import ./state { State }

// Whether closing skips a laboratory at its turn, with its entry and all of its standing targets.
pub fn is_skipped(is_member: Bool, entry: Entry?, terms: Terms) -> Bool {
  claim result == (not is_member or territory_in(entry) > terms.territory_limit)

  not is_member or is_over_limit(entry, terms)
}

// An entry is within the limit when it's sealed, but the limit may be lowered afterward.
fn is_over_limit(entry: Entry?, terms: Terms) -> Bool {
  entry is some(sealed) and not sealed.is_within(terms)
}

pub type NotCompared = entry_over_limit | entry_of_non_member | plan_of_non_member | no_target_fits

// Returns why nothing of a laboratory's was compared in a closed round that it had a part in, or
// none if something was. `sealed` is its entry, and `selection` is there if it had current targets.
//
// The reason isn't stored, and its membership may have changed since, so this goes by the three
// records that closing leaves:
// - `state.skipped` marks an entry that was skipped. If it's within the round's limit, which no
//   longer changes, then the laboratory wasn't a member.
// - `state.extended` has what was compared of a laboratory that had current targets, if anything
//   was.
// - `selection.is_skipped` says that the standing targets were skipped. Without an entry, the only
//   cause of that is not being a member.
pub fn why_not_compared(
  state: State,
  quarter: Str,
  lab_id: Str,
  sealed: Entry?,
  selection: Selection?,
) -> NotCompared? {
  claim (result is none) == closing_rules.counts_as_compared(state, quarter, lab_id)

  key = (quarter, lab_id)
  reason_from(
    is_entry_skipped: state.skipped.has(key),
    is_entry_over_limit: is_over_limit(sealed, state.terms_of(quarter)),
    has_targets: state.entries.has(key) or state.extended.has(key),
    is_plan_skipped: selection?.is_skipped == true,
  )
}

table reason_from(
  is_entry_skipped: Bool,
  is_entry_over_limit: Bool,
  has_targets: Bool,
  is_plan_skipped: Bool,
) -> NotCompared? {
  true  | true  | _     | _     => :entry_over_limit
  true  | false | _     | _     => :entry_of_non_member
  false | _     | true  | _     => none
  false | _     | false | true  => :plan_of_non_member
  false | _     | false | false => :no_target_fits
}
