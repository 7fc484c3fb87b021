// Compares closing with a plain model of the spec, in a world so small that plans often collide.
import ./catalog { Chromosome, GeneName, GeneRow }
import ./entries { Locus, Target }
import ./matching { Grade }
import ./rounds { Round, Terms }
import ./routes/results
import ./standing { StandingTarget }
import ./stretches { Stretch }

type Two = one | two
type Three = one | two | three
type Small = Int where 1 <= it <= 4

data Span { reference: Two, chromosome: Two, first: Small, length: Small }

// A crop has three genes, each with a main name and a synonym.
data GeneId { crop: Two, number: Three }
data Listed { id: GeneId, group: Two?, location: Span? }

type Subject = by_name(GeneId) | by_synonym(GeneId) | span(Span)
data Aim { subject: Subject, trait_name: Two, method: Two }
type Aims = List<Aim> where 1 <= it.size <= 4
data Entrant { aims: Aims, is_dismissed: Bool }
type Entrants = List<Entrant> where it.size <= 7

// ## The model

fn Span.positions(self) -> List<(Two, Two, Int)> {
  List.filled_by(@length, i => (@reference, @chromosome, @first + i))
}

fn Span.shares_with(self, other: Span) -> Bool {
  @positions().any(position => other.positions().has(position))
}

fn listing(subject: Subject, tables: [Listed]) -> Listed? {
  match subject {
    :by_name(id) | :by_synonym(id) => tables.last_where(listed => listed.id == id)
    :span(_) => none
  }
}

fn is_same_place(a: Subject, b: Subject, tables: [Listed]) -> Bool {
  match (a, b) {
    (:span(one), :span(other)) => one.shares_with(other)
    (:span(span), _) => listing(b, tables)?.location is some(place) and place.shares_with(span)
    (_, :span(_)) => is_same_place(b, a, tables)
    else => a == b or (listing(a, tables) is not none and listing(a, tables) == listing(b, tables))
  }
}

// How many of the place, the trait and the method are the same, or none if they don't overlap.
fn points(a: Aim, b: Aim, tables: [Listed]) -> Int? {
  same_place = is_same_place(a.subject, b.subject, tables)
  group = listing(a.subject, tables)?.group
  if not same_place and (group is none or group != listing(b.subject, tables)?.group) {
    return none
  }

  Int(same_place) + Int(a.trait_name == b.trait_name) + Int(a.method == b.method)
}

fn model_view(own: Entrant, other: Entrant, tables: [Listed]) -> overlaps.View? {
  if own.is_dismissed or other.is_dismissed { return none }
  var own_targets = List<u8>(), best = 0
  for at, aim in own.aims {
    most = other.aims.filter_map(theirs => points(aim, theirs, tables)).max() else continue
    own_targets.push(u8(at))
    best = max(best, most)
  }

  if own_targets.is_empty() { return none }
  grade: Grade = match best {
    3 => :high
    2 => :medium
    else => :low
  }

  overlaps.View { grade, own_targets, status: :undecided }
}

// ## The same world, as the server stores it

fn Span.stretch(self) -> Stretch {
  Stretch {
    reference: @reference.name,
    chromosome: @chromosome.name,
    start: @first,
    end: @first + @length - 1,
  }
}

fn Aim.target(self) -> Target {
  locus: Locus = match @subject {
    :by_name(id) => :gene(GeneName { crop: id.crop.name, name: "GENE {id.number}" })
    :by_synonym(id) => :gene(GeneName { crop: id.crop.name, name: "ALIAS {id.number}" })
    :span(span) => :stretch(span.stretch())
  }

  Target { locus, trait_name: @trait_name.name, method: @method.name }
}

fn Listed.gene(self) -> GeneRow {
  GeneRow {
    crop: @id.crop.name,
    name: "gene {@id.number}",
    synonyms: ["alias {@id.number}"],
    group: some(if @group is some(group) { group.name } else { none }),
    locations: if @location is some(span) { [span.stretch()] } else { [] },
  }
}

// Every entrant seals the same plan in each of these, and the rounds close at the same time.
const quarters: List<Text> = ["2027-Q1", "2027-Q2"]

fn state_with(tables: [Listed]) -> State {
  var state = State {}
  for reference in Two.all {
    for chromosome in Two.all {
      state.catalog.put_chromosomes([
        Chromosome { reference: reference.name, name: chromosome.name, length: 9 },
      ])
    }
  }

  for listed in tables { state.catalog.put_genes([listed.gene()]) }
  state
}

fn sealed_state(tables: [Listed], entrants: [Entrant]) -> State {
  var state = state_with(tables)
  terms = Terms { territory_limit: 100, gene_territory: 1 }
  for quarter in quarters {
    state.rounds.put(quarter, Round { closes_at: Moment.epoch(), terms })
    for i, entrant in entrants {
      if not entrant.is_dismissed { state.members.put("lab {i}", Moment.epoch()) }
      entry = entries.seal(entrant.aims.map(aim => aim.target()), terms, state.catalog)
      state.entries.put((quarter, "lab {i}"), Private("lab {i}", entry))
    }
  }

  state
}

test "closing finds just the overlaps that the model does, each once" (
  tables: List<Listed>,
  entrants: Entrants,
  max_pairs: Small,
) {
  var state = sealed_state(tables, entrants)
  while not quarters.all(quarter => state.is_closed(quarter)) {
    for quarter in quarters { take_step(edit state, quarter, Moment.epoch(), max_pairs) }
  }

  expect state.resolved.size() == 0
  for quarter in quarters { expect_models_overlaps(state, quarter, tables, entrants) }
}

fn overlaps_of(state: State, lab: Int, quarter: Str) -> List<Overlap> {
  state.overlaps.all_with_key(it => it.lab_and_quarter, ("lab {lab}", quarter)).values()
}

// The code that a laboratory is given in place of its list, or else "".
fn refusal_for(state: State, lab: Int, quarter: Str) -> Text {
  own = state.selections.get((quarter, "lab {lab}"))
    .map(stored => access.unseal_for_closing(stored))
  sealed =
    state.entries.get((quarter, "lab {lab}")).map(stored => access.unseal_for_closing(stored))
  results.check_has_results(state, "lab {lab}", quarter, sealed, own) catch refusal {
    return if refusal.status == 404 { "not_found" } else { refusal.client_code() }
  }

  ""
}

fn expect_models_overlaps(state: State, quarter: Str, tables: [Listed], entrants: [Entrant]) {
  for i, own in entrants {
    expect refusal_for(state, i, quarter) == if own.is_dismissed { "not_compared" } else { "" }
    own_rows = overlaps_of(state, i, quarter)
    for j, other in entrants {
      if i == j { continue }
      shared = own_rows.filter(overlap => overlap.view_for("lab {j}") is not none)
      views = shared.filter_map(overlap => overlap.view_for("lab {i}"))
      expect views.size <= 1 and views.first() == model_view(own, other, tables)
    }
  }
}

// After some steps of closing, or once it's over, the curator dismisses a member or admits a
// dismissed laboratory.
data Reversal { steps_before: Small, lab: u8 }

// Takes a step. Each entrant whose turn it reaches joins `counted`, with its membership just then.
fn step_and_count(
  edit state: State,
  edit counted: List<Entrant>,
  entrants: [Entrant],
  max_pairs: Small,
) {
  take_step(edit state, quarters[0], Moment.epoch(), max_pairs)
  stage = state.rounds.get(quarters[0])?.stage else panic("the round is there")
  for i in counted.size..entrants.size {
    if stage is :comparing(progress) and progress.lab_id < "lab {i}" { break }
    counted.push(Entrant { aims: entrants[i].aims, is_dismissed: not state.members.has("lab {i}") })
  }
}

test "a laboratory gets all its overlaps if it's a member at its turn, and else is told that it wasn't" (
  tables: List<Listed>,
  entrants: Entrants,
  reversals: List<Reversal>,
  max_pairs: Small,
) {
  if entrants.is_empty() { return }
  var state = sealed_state(tables, entrants), counted = List<Entrant>()
  for reversal in reversals {
    for _ in 0..reversal.steps_before {
      step_and_count(edit state, edit counted, entrants, max_pairs)
    }

    lab = Int(reversal.lab) % entrants.size
    if state.members.has("lab {lab}") {
      state.members.remove("lab {lab}")
    } else {
      state.members.put("lab {lab}", Moment.epoch())
    }
  }

  while not state.is_closed(quarters[0]) {
    step_and_count(edit state, edit counted, entrants, max_pairs)
  }

  expect_models_overlaps(state, quarters[0], tables, counted)
}

// ## Standing plans, over several rounds

// Everyone picks from the same few aims, so that they repeat within a plan and between rounds.
type Picks = List<Small> where it.size <= 2
data Stand { pick: Small, through: Three }
type Stands = List<Stand> where it.size <= 4
data Planner { sealed: [Picks; 3], standing: Stands, dismissed_in: Three? }

// Entries are sealed on these terms, and the limit may then be lowered.
const tight_terms = Terms { territory_limit: 8, gene_territory: 2 }
type Lowering = Int where 0 <= it <= 6

fn quarter_of(round: Three) -> rounds.Quarter { "2027-Q{Int(round) + 1}" }

fn model_cost(aim: Aim, tables: [Listed]) -> Int {
  length = if aim.subject is :span(span) {
    span.length
  } else {
    listing(aim.subject, tables)?.location?.length else 0
  }

  max(length, 2)
}

data Share { compared: List<Aim>, left_out: Int, territory: Int }

fn Planner.model_share(self, round: Three, limit: Int, pool: [Aim], tables: [Listed]) -> Share {
  current = @standing.filter(stand => Int(stand.through) >= Int(round))
  compared = @sealed[Int(round)].map(pick => pool[pick - 1])
  var share = Share {
    compared,
    left_out: 0,
    territory: compared.sum(aim => model_cost(aim, tables)),
  }

  if @dismissed_in == round or share.territory > limit {
    return Share { ..share, compared: [], left_out: current.size }
  }

  for stand in current {
    aim = pool[stand.pick - 1]
    if share.compared.has(aim) { continue }
    if share.territory + model_cost(aim, tables) > limit {
      share.left_out += 1
    } else {
      share.compared.push(aim)
      share.territory += model_cost(aim, tables)
    }
  }

  share
}

// What two laboratories share in a round, whatever the order and the repeats.
data Common { best: Int, own: Set<Target>, other: Set<Target> }

fn model_common(own: [Aim], other: [Aim], tables: [Listed]) -> Common? {
  var common = Common { best: 1, own: Set(), other: Set() }
  for a in own {
    for b in other {
      common.best = max(common.best, points(a, b, tables) else continue)
      _ = common.own.add(a.target())
      _ = common.other.add(b.target())
    }
  }

  if common.own.is_empty() { none } else { common }
}

fn play_round(
  edit state: State,
  round: Three,
  terms: Terms,
  planners: [Planner],
  pool: [Aim],
  max_pairs: Int,
) {
  quarter = quarter_of(round)
  state.rounds.put(quarter, Round { closes_at: Moment.epoch(), terms })
  for i, planner in planners {
    lab = "lab {i}"
    state.members.put(lab, Moment.epoch())
    if planner.dismissed_in == round { state.members.remove(lab) }
    sealed = planner.sealed[Int(round)].map(pick => pool[pick - 1].target())
    if not sealed.is_empty() {
      state.entries.put(
        (quarter, lab),
        Private(lab, entries.seal(sealed, tight_terms, state.catalog)),
      )
    }

    plan = planner.standing.map(stand => {
      Target { locus, trait_name, method } = pool[stand.pick - 1].target()
      StandingTarget { locus, trait_name, method, through: quarter_of(stand.through) }
    })

    if standing.StandingPlan.of(plan) is some(valid) {
      state.standing.put(lab, Private(lab, valid))
    }
  }

  while not state.is_closed(quarter) { take_step(edit state, quarter, Moment.epoch(), max_pairs) }
}

fn shown_targets(state: State, overlap: Overlap, lab: Int) -> Set<Target> {
  view = overlap.view_for("lab {lab}") else panic("it's one of the two")
  stored = state.compared_entry(overlap.quarter, "lab {lab}") else panic("it was compared")
  Set.of(access.unseal_for_closing(stored).targets_at(view.own_targets))
}

test "over three rounds, closing takes, finds and continues just what the model does" (
  tables: List<Listed>,
  pool: [Aim; 4],
  planners: [Planner; 4],
  max_pairs: Small,
  lowering: Lowering?,
) {
  var state = state_with(tables)
  limit = tight_terms.territory_limit - (lowering else 0)
  terms = Terms { ..tight_terms, territory_limit: limit }
  for round in Three.all {
    play_round(edit state, round, terms, planners, pool, max_pairs)
  }

  for i, own in planners {
    for round in Three.all {
      (quarter, share) = (quarter_of(round), own.model_share(round, limit, pool, tables))
      is_standing = own.standing.any(stand => Int(stand.through) >= Int(round))
      expect state.selections.has((quarter, "lab {i}")) == is_standing
      if state.selections.get((quarter, "lab {i}")) is some(stored) {
        selection = access.unseal_for_closing(stored)
        expect selection.left_out.size == share.left_out and selection.territory == share.territory
      }

      has_part = is_standing or not own.sealed[Int(round)].is_empty()
      expect refusal_for(state, i, quarter)
        == if not has_part {
          "not_found"
        } else if share.compared.is_empty() {
          "not_compared"
        } else {
          ""
        }
    }

    for j, other in planners {
      if i == j { continue }
      commons = Three.all.map(round => {
        model_common(
          own.model_share(round, limit, pool, tables).compared,
          other.model_share(round, limit, pool, tables).compared,
          tables,
        )
      })

      for round in Three.all {
        shared = overlaps_of(state, i, quarter_of(round))
          .filter(one => one.view_for("lab {j}") is not none)
        expect shared.size == Int(commons[Int(round)] is not none)
        common = commons[Int(round)] else continue
        first = Three.all.first_where(earlier => commons[Int(earlier)] == common)
          else panic("this one is")
        expect shared[0].quarter == quarter_of(first)
        expect shared[0].view_for("lab {i}")?.grade == Grade.all[common.best - 1]
        expect shown_targets(state, shared[0], i) == common.own
      }
    }
  }
}
