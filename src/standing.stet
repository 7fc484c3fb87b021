// A laboratory's standing plan, whose targets each last for many quarters, and what a round takes
// from it.
import json { Json }
import ./catalog { Catalog }
import ./entries {
  Entry, Locus, Target, has_room_for, max_targets, targets_in, territory_in, territory_of,
}
import ./names { Name }
import ./rounds { Quarter, Terms }
import ./skipping

// `through` is the last quarter that it stands for.
pub data StandingTarget { locus: Locus, trait_name: Name, method: Name, through: Quarter }
pub StandingTarget is Json { trait_name as "trait" }

pub type StandingPlan = List<StandingTarget> where 1 <= it.size <= max_targets

pub fn StandingTarget.target(self) -> Target {
  claim result.locus == @locus and result.trait_name == @trait_name and result.method == @method

  Target { locus: @locus, trait_name: @trait_name, method: @method }
}

// Quarters sort as text does, since their years all have four digits.
pub fn StandingTarget.is_current(self, quarter: Str) -> Bool { quarter <= @through }

// What a round did with a laboratory's current targets. `territory` includes the entry's, and
// `is_skipped` says that the laboratory wasn't a member, or that its entry was over the limit.
pub data Selection {
  taken: List<StandingTarget>,
  left_out: List<StandingTarget>,
  territory: Int,
  is_skipped: Bool,
}

// `compared` is the sealed entry followed by the taken targets, or none if nothing is compared.
pub data Choice { selection: Selection, compared: Entry? }

// Returns none if the plan has no current target. Closing and the forecast both ask this.
pub fn choose(
  plan: StandingPlan,
  quarter: Str,
  is_member: Bool,
  sealed: Entry?,
  terms: Terms,
  tables: Catalog,
) -> Choice? {
  require sealed is none or sealed?.terms.gene_territory == terms.gene_territory
  claim (result is none) == every one in plan { one.through < quarter }
  claim if result is some(choice) {
    current = plan.filter(one => one.is_current(quarter))
    if is_member and territory_in(sealed) <= terms.territory_limit {
      choice.takes_what_fits(current, sealed, terms, tables)
    } else {
      choice.skips(current, sealed)
    }
  }

  claim if result?.compared is some(entry) { is_member and entry.terms == terms }

  current = plan.filter(one => one.is_current(quarter))
  if current.is_empty() { return none }
  if skipping.is_skipped(is_member, sealed, terms) {
    territory = sealed?.territory else 0
    selection = Selection { taken: [], left_out: current, territory, is_skipped: true }
    return Choice { selection, compared: none }
  }

  take_what_fits(current, sealed.map(entry => entry.under(terms)), terms, tables)
}

fn take_what_fits(
  current: [StandingTarget],
  sealed: Entry?,
  terms: Terms,
  tables: Catalog,
) -> Choice {
  require sealed is none or sealed?.terms == terms
  claim result.takes_what_fits(current, sealed, terms, tables)

  var compared = copy sealed, taken = List<StandingTarget>(), left_out = List<StandingTarget>()
  for at, one in current {
    invariant is_sorted_into(current[..at], taken, left_out)
    invariant adds_just(taken, sealed, compared)
    invariant is_counted(sealed, compared, terms, tables)
    invariant none_would_fit(left_out, compared, terms, tables)

    target = one.target()
    is_repeat = compared is some(entry) and entry.targets.has(target)
    if is_repeat or entries.try_add(edit compared, target, terms, tables) {
      taken.push(one)
    } else {
      left_out.push(one)
    }
  }

  territory = compared?.territory else 0
  Choice { selection: Selection { taken, left_out, territory, is_skipped: false }, compared }
}

// ## What a choice has to be

spec fn Choice.skips(self, current: [StandingTarget], sealed: Entry?) -> Bool {
  @compared is none
    and @selection.is_skipped
    and @selection.taken.size == 0
    and @selection.left_out == current
    and @selection.territory == territory_in(sealed)
}

spec fn Choice.takes_what_fits(
  self,
  current: [StandingTarget],
  sealed: Entry?,
  terms: Terms,
  tables: Catalog,
) -> Bool {
  not @selection.is_skipped
    and @selection.territory == territory_in(@compared)
    and is_sorted_into(current, @selection.taken, @selection.left_out)
    and adds_just(@selection.taken, sealed, @compared)
    and is_counted(sealed, @compared, terms, tables)
    and none_would_fit(@selection.left_out, @compared, terms, tables)
}

spec fn is_sorted_into(
  current: [StandingTarget],
  taken: [StandingTarget],
  left_out: [StandingTarget],
) -> Bool {
  taken.size + left_out.size == current.size
    and (every one in current { taken.has(one) or left_out.has(one) })
    and (every one in taken { current.has(one) })
    and every one in left_out { current.has(one) }
}

// The sealed targets come first. Each taken one is there, and nothing else is added, or added
// twice.
spec fn adds_just(taken: [StandingTarget], sealed: Entry?, compared: Entry?) -> Bool {
  (kept, whole) = (targets_in(sealed), targets_in(compared))
  kept.size <= whole.size
    and whole[..kept.size] == kept
    and (every one in taken { whole.has(one.target()) })
    and every at in kept.size..whole.size {
      (any one in taken { one.target() == whole[at] }) and not whole[..at].has(whole[at])
    }
}

// The entry counts as it did, and each added target as the tables have it now.
spec fn is_counted(sealed: Entry?, compared: Entry?, terms: Terms, tables: Catalog) -> Bool {
  (kept, whole) = (targets_in(sealed), targets_in(compared))
  kept.size <= whole.size <= 200
    and (compared is none or compared?.terms == terms)
    and territory_in(compared) <= terms.territory_limit
    and territory_in(compared)
      == territory_in(sealed)
        + whole[kept.size..].sum(target => territory_of(target, terms, tables))
}

// Nothing is left out that's compared all the same, or that there's still room for.
spec fn none_would_fit(
  left_out: [StandingTarget],
  compared: Entry?,
  terms: Terms,
  tables: Catalog,
) -> Bool {
  every one in left_out {
    not targets_in(compared).has(one.target())
      and not has_room_for(compared, one.target(), terms, tables)
  }
}
