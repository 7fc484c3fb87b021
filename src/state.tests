// These tests break each rule in state_rules.stet on purpose. The routes never do, so nothing else
// would notice if a rule were weakened or removed.

import ./stretches

// Returns whether the rules let `user_id` make this edit to `before`.
fn is_allowed(before: State, user_id: Str, make_edit: fn(edit State)) -> Bool {
  role = if user_id == "curator" { curator_role } else { 0 }
  var after = copy before, tx = saved_state.fake_tx(user_id, Moment.epoch(), role)
  make_edit(edit after)
  saved_state.run_rules(before, after, edit tx)
  tx.broken_rule is none
}

test "only a laboratory can set its name and contact" {
  lab = Lab { name: "Ann's lab", contact: "ann@example.org" }
  expect is_allowed(State {}, "ann", state => state.labs.put("ann", Private("ann", lab)))
  expect not is_allowed(State {}, "bo", state => state.labs.put("ann", Private("ann", lab)))
  expect not is_allowed(State {}, "ann", state => state.labs.put("ann", Private("bo", lab)))
}

test "only the curator decides who is a member" {
  expect is_allowed(State {}, "curator", state => state.members.put("ann", Moment.epoch()))
  expect not is_allowed(State {}, "ann", state => state.members.put("ann", Moment.epoch()))
}

test "only the curator changes the tables, and not during a closing" {
  chromosome = catalog.Chromosome { reference: "IWGSC-2.1", name: "4B", length: 500 }
  expect is_allowed(State {}, "curator", state => state.catalog.put_chromosomes([chromosome]))
  expect not is_allowed(State {}, "ann", state => state.catalog.put_chromosomes([chromosome]))
  expect not is_allowed(with_round(0s), "curator", state => state.catalog.put_chromosomes([
    chromosome,
  ]))

  var listed = State {}
  gene = catalog.Gene { crop: "wheat", name: "Q" }
  listed.catalog.put_genes([catalog.GeneRow { crop: "wheat", name: "Q" }])
  expect not is_allowed(listed, "ann", state => state.catalog.remove_gene(gene))
}

const terms = rounds.Terms { territory_limit: 1_000, gene_territory: 100 }

// The tests' changes are made at the epoch.
fn with_round(time_left: Duration) -> State {
  var state = State {}
  state.rounds.put("2027-Q1", Round { closes_at: Moment.epoch() + time_left, terms })
  state
}

test "only the curator sets a round's terms, until its deadline" {
  later = Round { closes_at: Moment.epoch() + 2h, terms }
  expect is_allowed(with_round(1ms), "curator", state => state.rounds.put("2027-Q1", later))
  expect not is_allowed(with_round(1ms), "ann", state => state.rounds.put("2027-Q1", later))
  expect not is_allowed(with_round(0s), "curator", state => state.rounds.put("2027-Q1", later))
  expect not is_allowed(with_round(1ms), "curator", state => state.rounds.remove("2027-Q1"))
}

// The epoch is in 1970-Q1.
test "no round is opened for a quarter that has passed" {
  quarters: List<Text> = ["1968-Q4", "1969-Q4", "1970-Q1", "1970-Q2"]
  (listed, opened, time_left) = (each(0..4), each(0..4), each(0ms, 1ms))
  if listed == opened { return }
  var before = State {}
  before.rounds.put(quarters[listed], Round { closes_at: Moment.epoch() + time_left, terms })
  new = Round { closes_at: Moment.epoch() + 1h, terms }
  has_passed = opened < listed <= 2 and time_left == 0ms
  expect is_allowed(before, "curator", state => state.rounds.put(quarters[opened], new))
    != has_passed

  before.rounds.put(quarters[opened], Round { ..new, closes_at: Moment.epoch() + 1m })
  expect is_allowed(before, "curator", state => state.rounds.put(quarters[opened], new))
}

fn with_members(time_left: Duration) -> State {
  var state = with_round(time_left)
  for lab in ["ann", "bo"] { state.members.put(lab, Moment.epoch()) }
  state
}

fn entry_of(name: Name, on_terms: rounds.Terms, tables: Catalog) -> Entry {
  locus = entries.Locus.gene(catalog.GeneName { crop: "wheat", name })
  target = entries.Target { locus, trait_name: "height", method: "editing" }
  entries.seal([target], on_terms, tables) catch _ { panic("one gene fits") }
}

fn put_entry(edit state: State, lab: Str, owner: Str, on_terms: rounds.Terms = terms) {
  state.entries.put(("2027-Q1", lab), Private(owner, entry_of("Q", on_terms, state.catalog)))
}

test "only a laboratory can change its entry, until the deadline" {
  var (open, closed) = (with_members(1ms), with_members(0s))
  expect is_allowed(open, "ann", state => put_entry(edit state, "ann", "ann"))
  expect not is_allowed(
    open,
    each("bo", "curator", ""),
    state => put_entry(edit state, "ann", "ann"),
  )
  expect not is_allowed(open, "ann", state => put_entry(edit state, "ann", "bo"))
  expect not is_allowed(closed, "ann", state => put_entry(edit state, "ann", "ann"))

  put_entry(edit open, "ann", "ann")
  put_entry(edit closed, "ann", "ann")
  expect is_allowed(open, "ann", state => state.entries.remove(("2027-Q1", "ann")))
  expect not is_allowed(open, "bo", state => state.entries.remove(("2027-Q1", "ann")))
  expect not is_allowed(closed, "ann", state => state.entries.remove(("2027-Q1", "ann")))
}

const wider_terms = rounds.Terms { ..terms, territory_limit: 1_001 }

test "only a member can seal an entry, on its round's terms" {
  expect not is_allowed(with_members(1h), "cy", state => put_entry(edit state, "cy", "cy"))
  expect not is_allowed(
    with_members(1h),
    "bo",
    state => put_entry(edit state, "bo", "bo", wider_terms),
  )
}

test "an entry is counted from the tables when it's sealed, and no change to them is refused for it" {
  var before = with_members(1h)
  before.catalog.put_chromosomes([
    catalog.Chromosome { reference: "v1", name: "4B", length: 5_000 },
  ])
  whole = stretches.Stretch { reference: "v1", chromosome: "4B", start: 1, end: 5_000 }
  wide = catalog.GeneRow { crop: "wheat", name: "Q", locations: [whole] }
  put_entry(edit before, "ann", "ann")
  expect is_allowed(before, "curator", state => state.catalog.put_genes([wide]) catch _ {
    panic("it fits")
  })

  narrow = before.entries.get(("2027-Q1", "ann")) else panic("it was just sealed")
  before.entries.remove(("2027-Q1", "ann"))
  expect is_allowed(before, "ann", state => state.entries.put(("2027-Q1", "ann"), narrow))
  before.catalog.put_genes([wide])
  expect not is_allowed(before, "ann", state => state.entries.put(("2027-Q1", "ann"), narrow))
}

test "while a round has entries, its limit can only be lowered" {
  var before = with_members(1h)
  wider = Round { closes_at: Moment.epoch() + 1h, terms: wider_terms }
  expect is_allowed(before, "curator", state => state.rounds.put("2027-Q1", wider))
  put_entry(edit before, "ann", "ann")
  expect not is_allowed(before, "curator", state => state.rounds.put("2027-Q1", wider))

  gene_territory = each(99, 100, 101)
  lower = Round { ..wider, terms: rounds.Terms { territory_limit: 999, gene_territory } }
  expect is_allowed(before, "curator", state => state.rounds.put("2027-Q1", lower))
    == (gene_territory == 100)
}

test "what's compared is within its round's limit" {
  (territory_limit, lab) = (each(99, 100), each("ann", "bo"))
  var before = with_members(0s)
  put_entry(edit before, "ann", "ann")
  _ = before.rounds.update("2027-Q1", round => { round.terms.territory_limit = territory_limit })
  plan = matching.resolve(entry_of("Q", terms, before.catalog), before.catalog)
  expect is_allowed(before, "", state => state.resolved.put(("2027-Q1", lab), Private(lab, plan)))
    == (territory_limit == 100 and lab == "ann")
}

fn put_standing_plan(edit state: State, lab: Str, owner: Str, name: Name = "Q") {
  locus = entries.Locus.gene(catalog.GeneName { crop: "wheat", name })
  plan: StandingPlan = [
    standing.StandingTarget { locus, trait_name: "height", method: "editing", through: "2027-Q4" },
  ]

  state.standing.put(lab, Private(owner, plan))
}

test "only a laboratory can change its standing plan, and not during a closing" {
  var (open, closing) = (with_members(1ms), with_members(0s))
  other = each("bo", "curator", "")
  expect is_allowed(open, "ann", state => put_standing_plan(edit state, "ann", "ann"))
  expect not is_allowed(open, other, state => put_standing_plan(edit state, "ann", "ann"))
  expect not is_allowed(open, "ann", state => put_standing_plan(edit state, "ann", "bo"))
  expect not is_allowed(open, "cy", state => put_standing_plan(edit state, "cy", "cy"))
  expect not is_allowed(closing, "ann", state => put_standing_plan(edit state, "ann", "ann"))

  put_standing_plan(edit open, "cy", "cy")
  put_standing_plan(edit closing, "cy", "cy")
  expect is_allowed(open, "cy", state => state.standing.remove("cy"))
  expect not is_allowed(open, other, state => state.standing.remove("cy"))
  expect not is_allowed(closing, "cy", state => state.standing.remove("cy"))
}

test "no name in the tables gains an invisible character" {
  marked = each(0..7)
  sent: List<Name> = List.filled_by(6, i => if i == marked { "Q\u{200b}" } else { "Q" })
  chromosome = catalog.Chromosome { reference: sent[0], name: sent[1], length: 500 }
  gene = catalog.GeneRow { crop: sent[2], name: sent[3], synonyms: [sent[4]], group: sent[5] }
  is_accepted = is_allowed(State {}, "curator", state => {
    state.catalog.put_chromosomes([chromosome]) catch _ { panic("it's the first") }
    state.catalog.put_genes([gene]) catch _ { panic("it's the first") }
  })

  expect is_accepted == (marked == 6)
}

test "no gene is planned under a name with an invisible character" {
  (before, name) = (with_members(1h), "Q\u{200b}")
  sealed = Private("ann", entry_of(name, terms, before.catalog))
  expect not is_allowed(before, "ann", state => state.entries.put(("2027-Q1", "ann"), sealed))
  expect not is_allowed(before, "ann", state => put_standing_plan(edit state, "ann", "ann", name))
}

fn at_stage(take stage: rounds.Stage, time_left: Duration = 0s) -> State {
  var state = with_members(time_left)
  _ = state.rounds.update("2027-Q1", round => { round.stage = stage })
  state
}

test "closing begins at the deadline, and can't be undone even if the clock is set back" {
  expect is_allowed(with_round(0s), "", state => {
    _ = state.rounds.update("2027-Q1", round => { round.stage = :closed })
  })

  expect not is_allowed(with_round(1h), each("", "curator"), state => {
    _ = state.rounds.update("2027-Q1", round => { round.stage = :closed })
  })

  begun = rounds.Stage.comparing(rounds.Progress { lab_id: "ann", compared_through: "" })
  expect not is_allowed(at_stage(each(begun, :closed), 1h), "curator", state => {
    _ = state.rounds.update("2027-Q1", round => { round.stage = :sealing })
  })

  expect not is_allowed(at_stage(:closed, 1h), "ann", state => put_entry(edit state, "ann", "ann"))
}

fn put_selection(edit state: State, owner: Str, territory: Int) {
  selection = Selection { taken: [], left_out: [], territory, is_skipped: false }
  state.selections.put(("2027-Q1", "ann"), Private(owner, selection))
}

test "what a round takes is recorded at closing, and then stays" {
  var closing = with_members(0s)
  other_time = each(with_members(1ms), at_stage(:closed))
  expect is_allowed(closing, "", state => put_selection(edit state, "ann", 0))
  expect not is_allowed(closing, "", state => put_selection(edit state, "bo", 0))
  expect not is_allowed(other_time, "", state => put_selection(edit state, "ann", 0))

  put_selection(edit closing, "ann", 0)
  expect not is_allowed(closing, "", state => put_selection(edit state, "ann", 100))
  expect not is_allowed(closing, "", state => state.selections.remove(("2027-Q1", "ann")))
}

fn put_extended(edit state: State, owner: Str, name: Name, on_terms: rounds.Terms = terms) {
  state.extended.put(("2027-Q1", "ann"), Private(owner, entry_of(name, on_terms, state.catalog)))
}

test "an entry is extended at closing, on its round's terms, and then stays" {
  var closing = with_members(0s)
  other_time = each(with_members(1ms), at_stage(:closed))
  expect is_allowed(closing, "", state => put_extended(edit state, "ann", "Q"))
  expect not is_allowed(closing, "", state => put_extended(edit state, "bo", "Q"))
  expect not is_allowed(closing, "", state => put_extended(edit state, "ann", "Q", wider_terms))
  expect not is_allowed(other_time, "", state => put_extended(edit state, "ann", "Q"))

  put_extended(edit closing, "ann", "Q")
  expect not is_allowed(closing, "", state => put_extended(edit state, "ann", "Lr34"))
  expect not is_allowed(closing, "", state => state.extended.remove(("2027-Q1", "ann")))
}

fn put_overlap(edit state: State, other_lab: Str = "bo") {
  found = matching.Finding { grade: :high, first: [0], second: [0] }
  state.overlaps.put("1", Overlap("2027-Q1", "ann", other_lab, found))
}

test "an overlap is found at closing, and then stays" {
  var closing = with_members(0s)
  expect is_allowed(closing, "", state => put_overlap(edit state))
  expect not is_allowed(
    each(with_members(1ms), at_stage(:closed)),
    "",
    state => put_overlap(edit state),
  )

  put_overlap(edit closing)
  expect not is_allowed(closing, "", state => put_overlap(edit state, "cy"))
  expect not is_allowed(closing, "", state => state.overlaps.remove("1"))
}

fn continue_overlap(edit state: State) {
  _ = state.overlaps.update("1", overlap => overlap.continue_in("2027-Q2"))
}

fn with_next_round(take state: State, time_left: Duration) -> State {
  state.rounds.put("2027-Q2", Round { closes_at: Moment.epoch() + time_left, terms })
  state
}

test "an overlap continues from a closed round into one that's closing, and stays listed" {
  var closing = with_next_round(agreed_by([]), 0s)
  var both_closing = with_next_round(with_members(0s), 0s)
  expect is_allowed(closing, "", state => continue_overlap(edit state))
  expect is_allowed(
    with_next_round(agreed_by(["ann", "bo"]), 0s),
    "",
    state => continue_overlap(edit state),
  )
  expect not is_allowed(
    with_next_round(agreed_by([]), 1ms),
    "",
    state => continue_overlap(edit state),
  )
  expect not is_allowed(both_closing, "", state => {
    put_overlap(edit state)
    continue_overlap(edit state)
  })

  put_overlap(edit both_closing)
  expect not is_allowed(both_closing, "", state => continue_overlap(edit state))
  continue_overlap(edit closing)
  expect not is_allowed(closing, "", state => put_overlap(edit state))
}

fn close_and_mark(edit state: State) {
  _ = state.rounds.update("2027-Q1", round => { round.stage = :closed })
  state.skipped.put(("2027-Q1", "ann"), ())
}

test "an entry is marked as skipped when its round closes, and stays so" {
  var state = with_members(0s)
  expect is_allowed(state, "", after => close_and_mark(edit after))
  expect not is_allowed(state, "", after => after.skipped.put(("2027-Q1", "ann"), ()))

  close_and_mark(edit state)
  expect not is_allowed(state, "", after => after.skipped.put(("2027-Q1", "bo"), ()))
  expect not is_allowed(state, "curator", after => after.skipped.remove(("2027-Q1", "ann")))
}

fn answer(edit state: State, lab: Str, has_agreed: Bool) {
  _ = state.overlaps.update("1", overlap => overlap.set_agreement(lab, has_agreed))
}

fn agreed_by(labs: [Str]) -> State {
  var state = at_stage(:closed)
  put_overlap(edit state)
  for lab in labs { answer(edit state, lab, true) }
  state
}

test "only a member itself can agree to an introduction" {
  (lab, other) = each(("ann", "bo"), ("bo", "ann"))
  expect is_allowed(agreed_by([]), lab, state => answer(edit state, lab, true))
  expect not is_allowed(
    agreed_by([]),
    each(other, "curator", ""),
    state => answer(edit state, lab, true),
  )
  expect not is_allowed(agreed_by([lab]), other, state => answer(edit state, lab, false))
  expect not is_allowed(with_members(0s), "", state => {
    put_overlap(edit state)
    answer(edit state, lab, true)
  })

  var dismissed = agreed_by([])
  dismissed.members.remove(lab)
  expect not is_allowed(dismissed, lab, state => answer(edit state, lab, true))
}

test "an introduction is final" {
  expect is_allowed(agreed_by(["ann"]), "ann", state => answer(edit state, "ann", false))
  expect not is_allowed(agreed_by(["ann", "bo"]), "ann", state => answer(edit state, "ann", false))
}

test "the curator can withdraw only a dismissed laboratory's agreement" {
  var before = agreed_by(["ann"])
  expect not is_allowed(before, "curator", state => answer(edit state, "ann", false))
  before.members.remove("ann")
  expect is_allowed(before, "curator", state => answer(edit state, "ann", false))
  expect not is_allowed(before, "bo", state => answer(edit state, "ann", false))
}
