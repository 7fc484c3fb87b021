// These tests break each rule in `State.rules` on purpose. The routes never do, so nothing else
// would notice if a rule were weakened or removed.

// Returns whether the rules let `user_id` make this edit to `before`.
fn is_allowed(before: State, user_id: Str, make_edit: fn(edit State)) -> Bool {
  role = if user_id == "curator" { curator_role } else { 0 }
  var after = copy before, tx = saved_state.fake_tx(user_id, Moment.epoch(), role)
  make_edit(edit after)
  saved_state.run_rules(before, after, edit tx)
  tx.broken_rule is none
}

test "only a laboratory can set its name and contact" {
  lab = Lab { name: "Ann's lab", contact: "ann@example.org" }
  expect is_allowed(State {}, "ann", state => state.labs.put("ann", Private("ann", lab)))
  expect not is_allowed(State {}, "bo", state => state.labs.put("ann", Private("ann", lab)))
  expect not is_allowed(State {}, "ann", state => state.labs.put("ann", Private("bo", lab)))
}

test "only the curator decides who is a member" {
  expect is_allowed(State {}, "curator", state => state.members.put("ann", Moment.epoch()))
  expect not is_allowed(State {}, "ann", state => state.members.put("ann", Moment.epoch()))
}

test "only the curator changes the tables" {
  chromosome = catalog.Chromosome { reference: "IWGSC-2.1", name: "4B", length: 500 }
  expect is_allowed(State {}, "curator", state => state.catalog.put_chromosome(chromosome))
  expect not is_allowed(State {}, "ann", state => state.catalog.put_chromosome(chromosome))

  var listed = State {}
  gene = catalog.Gene { crop: "wheat", name: "Q" }
  listed.catalog.put_genes([gene])
  expect not is_allowed(listed, "ann", state => state.catalog.remove_gene(gene))
}

const terms = rounds.Terms { territory_limit: 1_000, gene_territory: 100 }

// The tests' changes are made at the epoch.
fn with_round(time_left: Duration) -> State {
  var state = State {}
  state.rounds.put("2027-Q1", Round { closes_at: Moment.epoch() + time_left, terms })
  state
}

test "only the curator sets a round's terms, until its deadline" {
  later = Round { closes_at: Moment.epoch() + 2h, terms }
  expect is_allowed(with_round(1ms), "curator", state => state.rounds.put("2027-Q1", later))
  expect not is_allowed(with_round(1ms), "ann", state => state.rounds.put("2027-Q1", later))
  expect not is_allowed(with_round(0s), "curator", state => state.rounds.put("2027-Q1", later))
  expect not is_allowed(with_round(1ms), "curator", state => state.rounds.remove("2027-Q1"))
}
