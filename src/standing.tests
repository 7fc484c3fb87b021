import ./catalog { Chromosome, GeneName, GeneRow }
import ./stretches { Stretch }

const terms = Terms { territory_limit: 1_000, gene_territory: 2 }

fn gene(name: Name, trait_name: Name = "height") -> StandingTarget {
  locus = Locus.gene(GeneName { crop: "wheat", name })
  StandingTarget { locus, trait_name, method: "editing", through: "2027-Q2" }
}

fn on_4b(end: stretches.Position) -> Stretch {
  Stretch { reference: "v1", chromosome: "4B", start: 1, end }
}

fn tables() -> Catalog {
  var tables = Catalog()
  tables.put_chromosomes([Chromosome { reference: "v1", name: "4B", length: 999 }])
  tables.put_genes([GeneRow { crop: "wheat", name: "Wide", locations: [on_4b(300)] }])
  tables
}

// The entry is sealed before the tables list anything.
fn chosen(plan: StandingPlan, sealed: [StandingTarget]) -> Choice? {
  var entry: Entry? = none
  if not sealed.is_empty() {
    entry = entries.seal(sealed.map(one => one.target()), terms, Catalog())
  }

  choose(plan, "2027-Q2", true, entry, terms, tables())
}

test "a target is current up to its last quarter, across years" {
  expect gene("Q").is_current(each("0999-Q4", "2026-Q4", "2027-Q1", "2027-Q2"))
  expect not gene("Q").is_current(each("2027-Q3", "2028-Q1", "9999-Q4"))
}

test "a full entry still takes a repeat, and only one that's written exactly alike" {
  sealed = List.filled_by(max_targets, i => gene("Gene{i}"))
  others = [gene("gene7"), gene("Gene7 "), gene("Gene7", "Height")]
  choice = chosen([gene("Gene7")] + others, sealed) else panic("they're current")
  expect choice.selection.taken == [gene("Gene7")] and choice.selection.left_out == others
  expect choice.selection.territory == 400 and choice.compared?.targets.size == max_targets
}

type Kind = narrow | wide | short | long | longest
data Aim { kind: Kind, is_for_yield: Bool, has_expired: Bool }
type Aims = List<Aim> where 1 <= it.size <= 12
type FewAims = List<Aim> where it.size <= 2

table length_of(kind: Kind) -> stretches.Position {
  :narrow  => 2
  :wide    => 300
  :short   => 1
  :long    => 398
  :longest => 500
}

fn Aim.standing(self) -> StandingTarget {
  var one =
    gene(if @kind is :wide { "Wide" } else { "Q" }, if @is_for_yield { "yield" } else { "height" })
  if @kind is :short | :long | :longest { one.locus = :stretch(on_4b(length_of(@kind))) }
  if @has_expired { one.through = "2027-Q1" }
  one
}

test "a round takes just what a plain reading of the rule does" (plan: Aims, sealed: FewAims) {
  var there = sealed.map(aim => (aim.kind, aim.is_for_yield))
  var territory = sealed.sum(aim => if aim.kind is :wide { 2 } else { max(length_of(aim.kind), 2) })
  var compared = sealed.map(aim => aim.standing().target())
  var taken = List<StandingTarget>(), left_out = List<StandingTarget>()
  for aim in plan.filter(aim => not aim.has_expired) {
    cost = max(length_of(aim.kind), 2)
    if there.has((aim.kind, aim.is_for_yield)) {
      taken.push(aim.standing())
    } else if territory + cost <= 1_000 {
      taken.push(aim.standing())
      there.push((aim.kind, aim.is_for_yield))
      compared.push(aim.standing().target())
      territory += cost
    } else {
      left_out.push(aim.standing())
    }
  }

  choice = chosen(plan.map(aim => aim.standing()), sealed.map(aim => aim.standing())) else {
    expect plan.all(aim => aim.has_expired)
    return
  }

  expect choice.selection == Selection { taken, left_out, territory, is_skipped: false }
  expect choice.compared is some(entry)
    and entry.targets == compared
    and entry.territory == territory
}
