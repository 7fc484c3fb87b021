// The rules that every change to the State has to follow, by the tables that they're about. Each
// tests only the rows that changed.
//
// Each rule ends with the same two lines, since it's both checked and proved:
// - `kept_… = tx.keeps_rule(…)` checks it at every change. One that breaks it saves nothing.
// - `proved require kept_…` never runs, but has `stet prove` show that no route or job can break
//   it. It can't make that call itself, so the call's result needs a name.
// A helper for the two would make all the rules one claim, where now each is reported by itself.
part of state

fn is_curator(tx: Tx) -> Bool { tx.role >= curator_role }

// ## Laboratories

fn keep_lab_rules(before: State, after: State, edit tx: Tx) {
  only_own_details = after.labs.all_changes(before.labs, (id, _, new_lab) => {
    id == tx.user_id and new_lab is some(stored) and stored.owner == id
  })

  kept_only_own_details =
    tx.keeps_rule("only a laboratory can set its name and contact", only_own_details)
  proved require kept_only_own_details

  curator_admits = after.members.all_changes(before.members, (_, _, _) => is_curator(tx))
  kept_curator_admits = tx.keeps_rule("only the curator decides who is a member", curator_admits)
  proved require kept_curator_admits
}

// ## The curator's tables

fn keep_catalog_rules(before: State, after: State, edit tx: Tx) {
  same_chromosomes =
    after.catalog.chromosomes.all_changes(before.catalog.chromosomes, (_, _, _) => false)
  same_genes = after.catalog.genes.all_changes(before.catalog.genes, (_, _, _) => false)
  curator_keeps_tables =
    (same_chromosomes and same_genes) or (is_curator(tx) and not before.is_closing_any(tx.now))
  kept_curator_keeps_tables = tx.keeps_rule(
    "only the curator changes the tables, and not during a closing",
    curator_keeps_tables,
  )
  proved require kept_curator_keeps_tables

  // Old data has invisible characters, and they stay.
  visible_chromosomes = after.catalog.chromosomes.all_changes(
    before.catalog.chromosomes,
    ((reference, name), old_length, _) => {
      is_listed = before.catalog.chromosomes.count_under(reference) > 0
      old_length is not none or (is_visible(name) and (is_listed or is_visible(reference)))
    },
  )

  visible_genes = after.catalog.genes.all_changes(before.catalog.genes, (_, old_gene, new_gene) => {
    gene = new_gene else return true
    is_visible(gene.crop)
      and is_visible(gene.name)
      and (gene.synonyms == old_gene?.synonyms or gene.synonyms.all(name => is_visible(name)))
      and (gene.group == old_gene?.group or is_visible(gene.group else ""))
  })

  visible_tables = visible_chromosomes and visible_genes
  kept_visible_tables =
    tx.keeps_rule("no name in the tables gains an invisible character", visible_tables)
  proved require kept_visible_tables
}

fn is_visible(name: Str) -> Bool { names.invisible_in(name) is none }

// ## Rounds

fn keep_round_rules(before: State, after: State, edit tx: Tx) {
  curator_schedules = after.rounds.all_changes(before.rounds, (_, old_round, new_round) => {
    round = new_round else return false
    if old_round is some(earlier) and not earlier.is_open(tx.now) {
      is_step_of_closing =
        earlier.stage is not :closed and (round.stage is not :sealing or earlier.stage is :sealing)
      is_step_of_closing and round.terms == earlier.terms and round.closes_at == earlier.closes_at
    } else {
      is_curator(tx) and round.stage is :sealing
    }
  })

  kept_curator_schedules =
    tx.keeps_rule("only the curator sets a round's terms, until its deadline", curator_schedules)
  proved require kept_curator_schedules

  opened_in_time = after.rounds.all_changes(before.rounds, (quarter, old_round, _) => {
    old_round is not none or not before.has_passed(quarter, tx.now)
  })

  kept_opened_in_time =
    tx.keeps_rule("no round is opened for a quarter that has passed", opened_in_time)
  proved require kept_opened_in_time

  only_lowered = after.rounds.all_changes(before.rounds, (quarter, old_round, new_round) => {
    earlier = old_round?.terms else return true
    terms = new_round?.terms else return false
    is_no_looser = terms.territory_limit <= earlier.territory_limit
      and terms.gene_territory == earlier.gene_territory
    is_no_looser or after.entries.count_under(quarter) == 0
  })

  kept_only_lowered =
    tx.keeps_rule("while a round has entries, its limit can only be lowered", only_lowered)
  proved require kept_only_lowered
}

// ## Entries and standing plans

fn keep_entry_rules(before: State, after: State, edit tx: Tx) {
  only_own_entry = after.entries.all_changes(before.entries, ((quarter, lab_id), _, new_entry) => {
    lab_id == tx.user_id
      and (new_entry is none or new_entry?.owner == lab_id)
      and before.rounds.get(quarter) is some(round)
      and round.is_open(tx.now)
  })

  kept_only_own_entry =
    tx.keeps_rule("only a laboratory can change its entry, until the deadline", only_own_entry)
  proved require kept_only_own_entry

  // An Entry is within the limit in its own terms, so those have to be the round's.
  on_rounds_terms = after.entries.all_changes(before.entries, ((quarter, lab_id), _, new_entry) => {
    stored = new_entry else return true
    entry = stored.read(private_rows.read_as(lab_id)) else return false
    after.members.has(lab_id) and after.rounds.get(quarter)?.terms == entry.terms
  })

  kept_on_rounds_terms =
    tx.keeps_rule("only a member can seal an entry, on its round's terms", on_rounds_terms)
  proved require kept_on_rounds_terms

  counted_from_tables = after.entries.all_changes(before.entries, ((_, lab_id), _, new_entry) => {
    stored = new_entry else return true
    stored.read(private_rows.read_as(lab_id))?.is_counted_from(after.catalog) == true
  })

  kept_counted_from_tables =
    tx.keeps_rule("an entry is counted from the tables when it's sealed", counted_from_tables)
  proved require kept_counted_from_tables
}

fn keep_standing_plan_rules(before: State, after: State, edit tx: Tx) {
  only_own_plan = after.standing.all_changes(before.standing, (lab_id, _, new_plan) => {
    lab_id == tx.user_id
      and (new_plan is none or (new_plan?.owner == lab_id and after.members.has(lab_id)))
      and not before.is_closing_any(tx.now)
  })

  kept_only_own_plan = tx.keeps_rule(
    "only a laboratory can change its standing plan, and not during a closing",
    only_own_plan,
  )
  proved require kept_only_own_plan
}

// This goes for sealed and standing targets alike.
fn keep_target_rules(before: State, after: State, edit tx: Tx) {
  visible_entries = after.entries.all_changes(before.entries, ((_, lab_id), _, new_entry) => {
    entry = new_entry?.read(private_rows.read_as(lab_id)) else return true
    entry.targets.all(target => is_named_visibly(target.locus))
  })

  visible_plans = after.standing.all_changes(before.standing, (lab_id, _, new_plan) => {
    plan = new_plan?.read(private_rows.read_as(lab_id)) else return true
    plan.all(one => is_named_visibly(one.locus))
  })

  visible_targets = visible_entries and visible_plans
  kept_visible_targets =
    tx.keeps_rule("no gene is planned under a name with an invisible character", visible_targets)
  proved require kept_visible_targets
}

fn is_named_visibly(locus: Locus) -> Bool {
  :gene(gene) = locus else return true
  is_visible(gene.crop) and is_visible(gene.name)
}

// ## What closing records of a laboratory

fn keep_closing_rules(before: State, after: State, edit tx: Tx) {
  selected_at_closing = after.selections.all_changes(
    before.selections,
    ((quarter, lab_id), old_selection, new_selection) => {
      old_selection is none
        and new_selection?.owner == lab_id
        and before.rounds.get(quarter)?.is_closing(tx.now) == true
    },
  )

  kept_selected_at_closing =
    tx.keeps_rule("what a round takes is recorded at closing, and then stays", selected_at_closing)
  proved require kept_selected_at_closing

  extended_at_closing = after.extended.all_changes(
    before.extended,
    ((quarter, lab_id), old_entry, new_entry) => {
      entry = new_entry?.read(private_rows.read_as(lab_id)) else return false
      round = before.rounds.get(quarter) else return false
      old_entry is none and round.is_closing(tx.now) and entry.terms == round.terms
    },
  )

  kept_extended_at_closing = tx.keeps_rule(
    "an entry is extended at closing, on its round's terms, and then stays",
    extended_at_closing,
  )
  proved require kept_extended_at_closing

  within_limit = after.resolved.all_changes(before.resolved, ((quarter, lab_id), _, new_plan) => {
    if new_plan is none { return true }
    stored = after.compared_entry(quarter, lab_id) else return false
    entry = stored.read(private_rows.read_as(stored.owner)) else return false
    round = before.rounds.get(quarter) else return false
    entry.territory <= round.terms.territory_limit
  })

  kept_within_limit = tx.keeps_rule("what's compared is within its round's limit", within_limit)
  proved require kept_within_limit

  marked_at_end = after.skipped.all_changes(before.skipped, ((quarter, _), _, new_mark) => {
    new_mark is not none and not before.is_closed(quarter) and after.is_closed(quarter)
  })

  kept_marked_at_end = tx.keeps_rule(
    "an entry is marked as skipped when its round closes, and stays so",
    marked_at_end,
  )
  proved require kept_marked_at_end
}

// ## Overlaps and agreements

fn keep_overlap_rules(before: State, after: State, edit tx: Tx) {
  found_at_closing = after.overlaps.all_changes(before.overlaps, (_, old_overlap, new_overlap) => {
    overlap = new_overlap else return false
    if old_overlap is some(earlier) { return overlap.has_same_finding(earlier) }
    before.rounds.get(overlap.quarter)?.is_closing(tx.now) == true
  })

  kept_found_at_closing =
    tx.keeps_rule("an overlap is found at closing, and then stays", found_at_closing)
  proved require kept_found_at_closing

  only_continued = after.overlaps.all_changes(before.overlaps, (_, old_overlap, new_overlap) => {
    overlap = new_overlap else return true
    earlier = old_overlap else return overlap.continued_in.is_empty()
    if overlap.continued_in == earlier.continued_in { return true }
    quarter = overlap.continued_in.last() else return false
    overlap.continued_in == earlier.continued_in + [quarter]
      and before.is_closed(overlap.quarter)
      and before.rounds.get(quarter)?.is_closing(tx.now) == true
  })

  kept_only_continued = tx.keeps_rule(
    "an overlap continues from a closed round into one that's closing, and stays listed",
    only_continued,
  )
  proved require kept_only_continued
}

fn keep_agreement_rules(before: State, after: State, edit tx: Tx) {
  only_own_answer = after.overlaps.all_changes(before.overlaps, (_, old_overlap, new_overlap) => {
    overlap = new_overlap else return true
    earlier = old_overlap else return overlap.nobody_has_agreed()
    overlap.all_new_answers(earlier, (lab_id, has_agreed) => {
      is_own = lab_id == tx.user_id
      is_member = after.members.has(lab_id)
      if has_agreed { is_own and is_member } else { is_own or (is_curator(tx) and not is_member) }
    })
  })

  kept_only_own_answer =
    tx.keeps_rule("only a member itself can agree to an introduction", only_own_answer)
  proved require kept_only_own_answer

  // Otherwise one could agree, read the other's name, and withdraw before the other had looked.
  stays_introduced = after.overlaps.all_changes(before.overlaps, (_, old_overlap, new_overlap) => {
    old_overlap?.is_introduced() != true or new_overlap?.is_introduced() == true
  })

  kept_stays_introduced = tx.keeps_rule("an introduction is final", stays_introduced)
  proved require kept_stays_introduced
}

// ## What `State.rules` only proves

// A dismissed laboratory has no agreement left, in any round, that another could complete.
spec fn State.only_members_are_waiting(self) -> Bool {
  every id: Text, lab_id: Text {
    if @overlaps.row(id) is some(overlap) and overlap.has_pending_agreement(lab_id) {
      @members.row(lab_id) is not none
    }
  }
}

pub proof fn nobody_is_waiting_at_first() { claim State {}.only_members_are_waiting() }

spec fn introduces_only_members(before: State, after: State) -> Bool {
  every id: Text {
    if after.overlaps.row(id) is some(overlap)
        and overlap.is_introduced()
        and before.overlaps.row(id)?.is_introduced() != true {
      after.members.row(overlap.first_lab()) is not none
        and after.members.row(overlap.second_lab()) is not none
    }
  }
}
