// The stored data, and the rules that every change to it has to follow.
import server/private_rows { Private }
import server/saved_state { Tx }
import server/store
import ./catalog { Catalog }
import ./closing_rules
import ./entries { Entry, Locus }
import ./matching { ResolvedPlan }
import ./names { Name }
import ./overlaps { Overlap, OverlapIndexes }
import ./rounds { Round, RoundIndexes, Terms }
import ./standing { Selection, StandingPlan }

pub type Contact = Text
  where it.size <= 400 and names.is_one_line(it), "must be one line of 1 to 400 bytes"

// What an introduction says of a laboratory.
pub data Lab { name: Name, contact: Contact }

// A laboratory's id is that of its account. A `Private` row can only be read through access.stet.
pub type State {
  pub labs: store.Table<Text, Private<Lab>> = store.Table(),
  pub members: store.Table<Text, Moment> = store.Table(),  // when each member was admitted
  pub catalog: Catalog = Catalog(),
  pub rounds: store.Table<Text, Round, store.InMemory, RoundIndexes> = store.Table(),  // by quarter
  pub entries: store.Table<(Text, Text), Private<Entry>> = store.Table(),  // by quarter and lab
  pub standing: store.Table<Text, Private<StandingPlan>> = store.Table(),  // by lab
  // Closing adds these two for a laboratory that has current targets: what became of them, and its
  // entry with the taken ones added, unless nothing of its was compared.
  pub selections: store.Table<(Text, Text), Private<Selection>> = store.Table(),
  pub extended: store.Table<(Text, Text), Private<Entry>> = store.Table(),
  pub resolved: store.Table<(Text, Text), Private<ResolvedPlan>> = store.Table(),  // while closing
  pub skipped: store.Table<(Text, Text), ()> = store.Table(),  // entries that weren't compared
  pub overlaps: store.Table<Text, Overlap, store.InMemory, OverlapIndexes> = store.Table(),
}

pub State is store.Tables

pub fn State.is_closed(self, quarter: Str) -> Bool {
  @rounds.get(quarter) is some(round) and round.stage is :closed
}

pub fn State.terms_of(self, quarter: Str) -> Terms {
  @rounds.get(quarter)?.terms else panic("the caller has found this round, and none is removed")
}

// The targets that closing compares for a laboratory, which are those that its overlaps refer to.
pub fn State.compared_entry(self, quarter: Str, lab_id: Str) -> Private<Entry>? {
  claim identical(result, closing_rules.compared_row(self, (quarter, lab_id)))

  @extended.get((quarter, lab_id)) else @entries.get((quarter, lab_id))
}

// The tables hold still meanwhile, so that every entry is resolved from the same ones.
pub fn State.is_closing_any(self, now: Moment) -> Bool {
  // The routes and the rule on the tables both ask this, so a slip here would get past the rule.
  claim result == any quarter: Text {
    @rounds.row(quarter) is some(round) and round.is_closing(now)
  }

  @rounds.all().values().any(round => round.is_closing(now))
}

// A new round for such a quarter would compare standing targets that have since expired.
pub fn State.has_passed(self, quarter: Str, now: Moment) -> Bool {
  // The route and the rule on opening a round both ask this.
  claim result == any later: Text {
    quarter < later <= rounds.quarter_at(now)
      and @rounds.row(later) is some(round)
      and not round.is_open(now)
  }

  begun = @rounds.all().after(quarter).through(rounds.quarter_at(now))
  begun.values().any(round => not round.is_open(now))
}

pub const curator_role = 1

pub const database = saved_state.Database<State>.new()

pub State is saved_state.Stored {
  keeps_members = true

  fn rules(before: State, after: State, edit tx: Tx) {
    // A new table won't compile until it's listed here.
    State {
      labs,
      members,
      catalog,
      rounds,
      entries,
      standing,
      selections,
      extended,
      resolved,
      skipped,
      overlaps,
    } = after

    is_curator = tx.role >= curator_role

    only_own_details = labs.all_changes(before.labs, (id, _, lab) => {
      id == tx.user_id and lab is some(stored) and stored.owner == id
    })

    kept_only_own_details =
      tx.keeps_rule("only a laboratory can set its name and contact", only_own_details)
    proved require kept_only_own_details

    curator_admits = members.all_changes(before.members, (_, _, _) => is_curator)
    kept_curator_admits = tx.keeps_rule("only the curator decides who is a member", curator_admits)
    proved require kept_curator_admits

    same_tables = catalog.chromosomes.all_changes(before.catalog.chromosomes, (_, _, _) => false)
      and catalog.genes.all_changes(before.catalog.genes, (_, _, _) => false)
    curator_keeps_tables = same_tables or (is_curator and not before.is_closing_any(tx.now))
    kept_curator_keeps_tables = tx.keeps_rule(
      "only the curator changes the tables, and not during a closing",
      curator_keeps_tables,
    )
    proved require kept_curator_keeps_tables

    // Old data has invisible characters, and they stay.
    visible_chromosomes = catalog.chromosomes.all_changes(
      before.catalog.chromosomes,
      ((reference, name), was, _) => {
        is_listed = before.catalog.chromosomes.count_under(reference) > 0
        was is not none or (is_visible(name) and (is_listed or is_visible(reference)))
      },
    )

    visible_genes = catalog.genes.all_changes(before.catalog.genes, (_, was, now) => {
      gene = now else return true
      is_visible(gene.crop)
        and is_visible(gene.name)
        and (gene.synonyms == was?.synonyms or gene.synonyms.all(name => is_visible(name)))
        and (gene.group == was?.group or is_visible(gene.group else ""))
    })

    kept_visible_tables = tx.keeps_rule(
      "no name in the tables gains an invisible character",
      visible_chromosomes and visible_genes,
    )
    proved require kept_visible_tables

    visible_entries = entries.all_changes(before.entries, ((_, lab_id), _, now) => {
      entry = now?.read(private_rows.read_as(lab_id)) else return true
      entry.targets.all(target => is_named_visibly(target.locus))
    })

    visible_plans = standing.all_changes(before.standing, (lab_id, _, now) => {
      plan = now?.read(private_rows.read_as(lab_id)) else return true
      plan.all(one => is_named_visibly(one.locus))
    })

    kept_visible_targets = tx.keeps_rule(
      "no gene is planned under a name with an invisible character",
      visible_entries and visible_plans,
    )
    proved require kept_visible_targets

    curator_schedules = rounds.all_changes(before.rounds, (_, old_round, new_round) => {
      round = new_round else return false
      if old_round is some(earlier) and not earlier.is_open(tx.now) {
        is_step_of_closing = earlier.stage is not :closed
          and (round.stage is not :sealing or earlier.stage is :sealing)
        is_step_of_closing and round.terms == earlier.terms and round.closes_at == earlier.closes_at
      } else {
        is_curator and round.stage is :sealing
      }
    })

    kept_curator_schedules =
      tx.keeps_rule("only the curator sets a round's terms, until its deadline", curator_schedules)
    proved require kept_curator_schedules

    opened_in_time = rounds.all_changes(before.rounds, (quarter, old_round, _) => {
      old_round is not none or not before.has_passed(quarter, tx.now)
    })

    kept_opened_in_time =
      tx.keeps_rule("no round is opened for a quarter that has passed", opened_in_time)
    proved require kept_opened_in_time

    only_own_entry = entries.all_changes(before.entries, ((quarter, lab_id), _, entry) => {
      lab_id == tx.user_id
        and (entry is none or entry?.owner == lab_id)
        and before.rounds.get(quarter) is some(round)
        and round.is_open(tx.now)
    })

    kept_only_own_entry =
      tx.keeps_rule("only a laboratory can change its entry, until the deadline", only_own_entry)
    proved require kept_only_own_entry

    // An Entry is within the limit in its own terms, so those have to be the round's.
    on_rounds_terms = entries.all_changes(before.entries, ((quarter, lab_id), _, new_entry) => {
      stored = new_entry else return true
      entry = stored.read(private_rows.read_as(lab_id)) else return false
      members.has(lab_id) and rounds.get(quarter)?.terms == entry.terms
    })

    kept_on_rounds_terms =
      tx.keeps_rule("only a member can seal an entry, on its round's terms", on_rounds_terms)
    proved require kept_on_rounds_terms

    counted_from_tables = entries.all_changes(before.entries, ((_, lab_id), _, new_entry) => {
      stored = new_entry else return true
      stored.read(private_rows.read_as(lab_id))?.is_counted_from(catalog) == true
    })

    kept_counted_from_tables =
      tx.keeps_rule("an entry is counted from the tables when it's sealed", counted_from_tables)
    proved require kept_counted_from_tables

    terms_are_fixed = rounds.all_changes(before.rounds, (quarter, old_round, new_round) => {
      earlier = old_round?.terms else return true
      terms = new_round?.terms else return false
      is_no_looser = terms.territory_limit <= earlier.territory_limit
        and terms.gene_territory == earlier.gene_territory
      is_no_looser or entries.count_under(quarter) == 0
    })

    kept_terms_are_fixed =
      tx.keeps_rule("while a round has entries, its limit can only be lowered", terms_are_fixed)
    proved require kept_terms_are_fixed

    compared_within_limit = resolved.all_changes(before.resolved, ((quarter, lab_id), _, plan) => {
      if plan is none { return true }
      stored = after.compared_entry(quarter, lab_id) else return false
      entry = stored.read(private_rows.read_as(stored.owner)) else return false
      round = before.rounds.get(quarter) else return false
      entry.territory <= round.terms.territory_limit
    })

    kept_compared_within_limit =
      tx.keeps_rule("what's compared is within its round's limit", compared_within_limit)
    proved require kept_compared_within_limit

    only_own_standing_plan = standing.all_changes(before.standing, (lab_id, _, plan) => {
      lab_id == tx.user_id
        and (plan is none or (plan?.owner == lab_id and members.has(lab_id)))
        and not before.is_closing_any(tx.now)
    })

    kept_only_own_standing_plan = tx.keeps_rule(
      "only a laboratory can change its standing plan, and not during a closing",
      only_own_standing_plan,
    )
    proved require kept_only_own_standing_plan

    selected_at_closing = selections.all_changes(
      before.selections,
      ((quarter, lab_id), was, now) => {
        was is none
          and now?.owner == lab_id
          and before.rounds.get(quarter)?.is_closing(tx.now) == true
      },
    )

    kept_selected_at_closing = tx.keeps_rule(
      "what a round takes is recorded at closing, and then stays",
      selected_at_closing,
    )
    proved require kept_selected_at_closing

    extended_at_closing = extended.all_changes(before.extended, ((quarter, lab_id), was, now) => {
      entry = now?.read(private_rows.read_as(lab_id)) else return false
      round = before.rounds.get(quarter) else return false
      was is none and round.is_closing(tx.now) and entry.terms == round.terms
    })

    kept_extended_at_closing = tx.keeps_rule(
      "an entry is extended at closing, on its round's terms, and then stays",
      extended_at_closing,
    )
    proved require kept_extended_at_closing

    found_at_closing = overlaps.all_changes(before.overlaps, (_, old_overlap, new_overlap) => {
      overlap = new_overlap else return false
      if old_overlap is some(earlier) { return overlap.has_same_finding(earlier) }
      before.rounds.get(overlap.quarter)?.is_closing(tx.now) == true
    })

    kept_found_at_closing =
      tx.keeps_rule("an overlap is found at closing, and then stays", found_at_closing)
    proved require kept_found_at_closing

    continued_at_closing = overlaps.all_changes(before.overlaps, (_, old_overlap, new_overlap) => {
      overlap = new_overlap else return true
      earlier = old_overlap else return overlap.continued_in.is_empty()
      if overlap.continued_in == earlier.continued_in { return true }
      quarter = overlap.continued_in.last() else return false
      overlap.continued_in == earlier.continued_in + [quarter]
        and before.is_closed(overlap.quarter)
        and before.rounds.get(quarter)?.is_closing(tx.now) == true
    })

    kept_continued_at_closing = tx.keeps_rule(
      "an overlap continues from a closed round into one that's closing, and stays listed",
      continued_at_closing,
    )
    proved require kept_continued_at_closing

    skipped_at_closing = skipped.all_changes(before.skipped, ((quarter, _), _, mark) => {
      mark is not none and not before.is_closed(quarter) and after.is_closed(quarter)
    })

    kept_skipped_at_closing = tx.keeps_rule(
      "an entry is marked as skipped when its round closes, and stays so",
      skipped_at_closing,
    )
    proved require kept_skipped_at_closing

    only_own_agreement = overlaps.all_changes(before.overlaps, (_, old_overlap, new_overlap) => {
      overlap = new_overlap else return true
      earlier = old_overlap else return overlap.nobody_has_agreed()
      overlap.all_new_answers(earlier, (lab_id, has_agreed) => {
        is_own = lab_id == tx.user_id
        is_member = members.has(lab_id)
        if has_agreed { is_own and is_member } else { is_own or (is_curator and not is_member) }
      })
    })

    kept_only_own_agreement =
      tx.keeps_rule("only a member itself can agree to an introduction", only_own_agreement)
    proved require kept_only_own_agreement

    // Otherwise one could agree, read the other's name, and withdraw before the other had looked.
    introductions_last = overlaps.all_changes(before.overlaps, (_, old_overlap, new_overlap) => {
      old_overlap?.is_introduced() != true or new_overlap?.is_introduced() == true
    })

    kept_introductions_last = tx.keeps_rule("an introduction is final", introductions_last)
    proved require kept_introductions_last

    // The tests that break a rule on purpose skip these. package.stet lets no route do so.
    if not tx.skips_proof {
      // `leaving_closing_alone_is_fair` shows that the first implies the second.
      proved require closing_rules.leaves_closing_alone(before, after)
        or closing_rules.is_fair_change(before, after)
      proved require if before.only_members_are_waiting() {
        after.only_members_are_waiting() and introduces_only_members(before, after)
      }
    }
  }
}

fn is_visible(name: Str) -> Bool { names.invisible_in(name) is none }

fn is_named_visibly(locus: Locus) -> Bool {
  :gene(gene) = locus else return true
  is_visible(gene.crop) and is_visible(gene.name)
}

// A dismissed laboratory has no agreement left, in any round, that another could complete.
spec fn State.only_members_are_waiting(self) -> Bool {
  every id: Text, lab_id: Text {
    if @overlaps.row(id) is some(overlap) and overlap.has_pending_agreement(lab_id) {
      @members.row(lab_id) is not none
    }
  }
}

pub proof fn nobody_is_waiting_at_first() { claim State {}.only_members_are_waiting() }

spec fn introduces_only_members(before: State, after: State) -> Bool {
  every id: Text {
    if after.overlaps.row(id) is some(overlap)
        and overlap.is_introduced()
        and before.overlaps.row(id)?.is_introduced() != true {
      after.members.row(overlap.first_lab()) is not none
        and after.members.row(overlap.second_lab()) is not none
    }
  }
}
