// Resolves an entry's names from the curator's tables, and finds and grades what two entries share.
import json { Json }
import unicode
import ./catalog { Catalog, Gene, GeneKey, GeneName }
import ./entries { Entry, Target, max_targets }
import ./stretches { Stretch }

// ## Resolving

// `key` is that of the gene's main name, whichever synonym the laboratory used.
pub data KnownGene { key: GeneKey, group: Text?, locations: List<Stretch> }

pub type Place = gene(KnownGene) | stretch(Stretch)

// A target in the form that's compared.
pub data Resolved { place: Place, trait_key: Text, method_key: Text }

// In the order of the entry's targets.
pub type ResolvedPlan = List<Resolved> where it.size <= max_targets

pub fn resolve(entry: Entry, tables: Catalog) -> ResolvedPlan {
  // An overlap lists positions in the plan, and an introduction reads them from the entry.
  claim is_resolved_in_order(result, entry, tables)

  entry.targets.map(target => resolve_target(target, tables))
}

pub spec fn is_resolved_in_order(plan: ResolvedPlan, entry: Entry, tables: Catalog) -> Bool {
  opaque
  plan.size == entry.targets.size and every at, target in entry.targets {
    if resolve_target(target, tables) returns resolved { plan[at] == resolved }
  }
}

fn resolve_target(target: Target, tables: Catalog) -> Resolved {
  // A stretch is never widened to the genes in it, which could make two meet that share nothing.
  claim if target.locus is :stretch(stretch) { result.place == :stretch(stretch) }
  claim if target.locus is :gene(name) { result.place == :gene(resolve_gene(name, tables)) }
  claim result.trait_key == unicode.name_key(target.trait_name)
  claim result.method_key == unicode.name_key(target.method)

  place: Place = match target.locus {
    :gene(name) => :gene(resolve_gene(name, tables))
    :stretch(stretch) => :stretch(stretch)
  }

  Resolved {
    place,
    trait_key: unicode.name_key(target.trait_name),
    method_key: unicode.name_key(target.method),
  }
}

// A gene that isn't in the tables still meets another of the same crop and name.
fn resolve_gene(name: GeneName, tables: Catalog) -> KnownGene {
  gene = tables.find_gene(name)
    else return KnownGene { key: name.key(), group: none, locations: [] }
  group = gene.group.map(label => unicode.name_key(label))
  KnownGene { key: gene.key(), group, locations: gene.locations }
}

// ## Two targets

pub type Relation = direct | equivalent | apart

pub fn relation(a: Place, b: Place) -> Relation {
  claim if a is :stretch(one) and b is :stretch(other) {
    result == if one.overlaps(other) { Relation.direct } else { Relation.apart }
  }

  match (a, b) {
    (:gene(one), :gene(other)) if one.key == other.key => :direct
    (:gene(one), :gene(other)) if one.group is not none and one.group == other.group => :equivalent
    (:stretch(one), :stretch(other)) if one.overlaps(other) => :direct
    (:gene(gene), :stretch(stretch)) if gene.lies_in(stretch) => :direct
    (:stretch(stretch), :gene(gene)) if gene.lies_in(stretch) => :direct
    else => :apart
  }
}

fn KnownGene.lies_in(self, stretch: Stretch) -> Bool {
  @locations.any(location => location.overlaps(stretch))
}

pub fn meet(a: Resolved, b: Resolved) -> Bool {
  claim if a.place is :stretch(one) and b.place is :stretch(other) { result == one.overlaps(other) }
  claim result == (relation(a.place, b.place) is :direct | :equivalent)

  relation(a.place, b.place) != :apart
}

// It makes no difference which of two laboratories is compared with the other.
pub proof fn meeting_is_mutual(a: Resolved, b: Resolved) {
  claim meet(a, b) == meet(b, a)
  claim grade_of(a, b) == grade_of(b, a)
}

// ## Which targets meet, in terms of the curator's tables

// Whether the target is this listed gene, by its name or by any of its synonyms.
spec fn names_gene(target: Target, gene: Gene, tables: Catalog) -> Bool {
  tables.lists(gene)
    and target.locus is :gene(name)
    and (name.key() == gene.key() or gene.has_synonym(name.key()))
}

spec fn are_equivalent(one: Gene, other: Gene) -> Bool {
  one.group is some(group)
    and other.group is some(other_group)
    and unicode.name_key(group) == unicode.name_key(other_group)
}

pub proof fn genes_meet_if_same_or_equivalent(
  a: Target,
  b: Target,
  one: Gene,
  other: Gene,
  tables: Catalog,
) {
  require names_gene(a, one, tables) and names_gene(b, other, tables)
  claim relation(resolve_target(a, tables).place, resolve_target(b, tables).place)
    == if one == other {
      Relation.direct
    } else if are_equivalent(one, other) {
      Relation.equivalent
    } else {
      Relation.apart
    }
}

pub proof fn a_gene_meets_a_stretch_that_it_lies_in(
  a: Target,
  b: Target,
  gene: Gene,
  stretch: Stretch,
  tables: Catalog,
) {
  require names_gene(a, gene, tables) and b.locus == :stretch(stretch)
  claim relation(resolve_target(a, tables).place, resolve_target(b, tables).place)
    == if gene.locations.any(location => location.overlaps(stretch)) {
      Relation.direct
    } else {
      Relation.apart
    }
}

// Whatever the tables hold, two laboratories that write the same name never miss each other.
pub proof fn the_same_name_always_meets(a: Target, b: Target, tables: Catalog) {
  require a.locus is :gene(one) and b.locus is :gene(other) and one.key() == other.key()
  claim relation(resolve_target(a, tables).place, resolve_target(b, tables).place) == :direct
}

pub proof fn an_unlisted_gene_meets_only_its_own_name(
  a: Target,
  b: Target,
  name: GeneName,
  tables: Catalog,
) {
  require a.locus == :gene(name) and tables.find_gene(name) is none
  require every key: GeneKey {
    if tables.genes.row(key) is some(gene) { tables.lists(gene) }
  }

  claim meet(resolve_target(a, tables), resolve_target(b, tables))
    == (b.locus is :gene(other) and other.key() == name.key())
}

// ## Grades

// There are only three, so that a grade says little about the other laboratory's plan.
pub type Grade = low | medium | high
pub Grade is Json

table grade_for(is_direct: Bool, same_trait: Bool, same_method: Bool) -> Grade {
  true  | true  | true  => :high
  true  | true  | false => :medium
  true  | false | true  => :medium
  false | true  | true  => :medium
  _     | _     | _     => :low
}

spec fn things_in_common(a: Resolved, b: Resolved) -> Int {
  Int(relation(a.place, b.place) == :direct)
    + Int(a.trait_key == b.trait_key)
    + Int(a.method_key == b.method_key)
}

// The grade of two targets that meet.
fn grade_of(a: Resolved, b: Resolved) -> Grade {
  claim Int(result) == max(things_in_common(a, b) - 1, 0)

  is_direct = relation(a.place, b.place) == :direct
  grade_for(is_direct, a.trait_key == b.trait_key, a.method_key == b.method_key)
}

// ## Two plans

// The positions, in each plan, of the targets that overlap, and the best grade of any two.
pub data Finding { grade: Grade, first: List<u8>, second: List<u8> }

pub fn compare(first: ResolvedPlan, second: ResolvedPlan) -> Finding? {
  claim (result is not none) == plans_meet(first, second)
  claim if result is some(found) { found.is_exact(first, second) }

  in_first = those_that_meet(first, second)
  if in_first.is_empty() { return none }
  Finding {
    grade: best_grade(first, second),
    first: in_first,
    second: those_that_meet(second, first),
  }
}

pub spec fn plans_meet(first: ResolvedPlan, second: ResolvedPlan) -> Bool {
  opaque
  first.any(a => second.any(b => meet(a, b)))
}

// Each list has just that plan's targets that meet one of the other's, and the grade is that of the
// two targets that have the most in common.
pub spec fn Finding.is_exact(self, first: ResolvedPlan, second: ResolvedPlan) -> Bool {
  opaque
  lists_those_that_meet(@first, first, second)
    and lists_those_that_meet(@second, second, first)
    and is_best_grade(@grade, first, second)
}

spec fn lists_those_that_meet(positions: [u8], own: [Resolved], other: [Resolved]) -> Bool {
  (every at in positions { at < own.size }) and every at in 0..own.size {
    positions.any(listed => listed == at) == other.any(theirs => meet(own[at], theirs))
  }
}

fn those_that_meet(own: ResolvedPlan, other: ResolvedPlan) -> List<u8> {
  claim lists_those_that_meet(result, own, other)

  var positions = List<u8>()
  for at, target in own {
    if other.any(theirs => meet(target, theirs)) { positions.push(u8(at)) }
  }

  positions
}

spec fn is_best_grade(grade: Grade, first: [Resolved], second: [Resolved]) -> Bool {
  (every a in first {
    every b in second {
      if meet(a, b) { Int(grade_of(a, b)) <= Int(grade) }
    }
  })
    and (grade == :low or any a in first {
      any b in second { meet(a, b) and grade_of(a, b) == grade }
    })
}

fn best_grade(first: [Resolved], second: [Resolved]) -> Grade {
  claim is_best_grade(result, first, second)

  var best = Grade.low
  for a in first {
    for b in second {
      if meet(a, b) and Int(grade_of(a, b)) > Int(best) { best = grade_of(a, b) }
    }
  }

  best
}
