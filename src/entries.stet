// A laboratory's entry for one round, and the limit on how much it may cover.
import json { Json }
import server/store
import ./catalog { Catalog, Extent, GeneName }
import ./names { Name }
import ./rounds { Terms }
import ./stretches { Stretch }

pub type Locus = gene(GeneName) | stretch(Stretch)
pub Locus is Json { tag = :member("type") }

// Returns an invisible character in a gene's crop or name. A stretch needs no such check, since it
// has to be spelled as a listed chromosome is.
pub fn Locus.invisible(self) -> Char? {
  if self is :gene(name) { name.invisible() } else { none }
}

pub data Target { locus: Locus, trait_name: Name, method: Name }
pub Target is Json { trait_name as "trait" }

pub const max_targets = 200
pub type Targets = List<Target> where 1 <= it.size <= max_targets

// A laboratory's targets for a round: those that it sealed or, in `State.extended`, those with the
// standing targets that closing added. Only this module makes one. The rules in state_rules.stet
// see that it's stored on its round's terms, though their limit may be lowered later.
//
// `territory` counts each target from the tables as they were when it came in, which is at sealing
// or at closing. No target is counted again, whatever becomes of the tables.
pub type Entry {
  pub readonly targets: Targets,
  pub readonly terms: Terms,
  pub readonly territory: Int,
}
  claim @targets.sum(target => least_territory_of(target, @terms)) <= @territory
  claim @territory <= @terms.territory_limit

pub Entry is store.Row {
  version = 2
  fn upgrade(take old: EntryV1) -> Entry {
    territory = old.targets.sum(target => least_territory_of(target, old.terms))
    Entry { targets: old.targets, terms: old.terms, territory }
  }
}

// These were counted without the tables.
type EntryV1 { targets: Targets, terms: Terms }
  claim @targets.sum(target => least_territory_of(target, @terms)) <= @terms.territory_limit

pub EntryV1 is store.Row

// Nothing counts for less than `gene_territory`, or single positions could probe the genome almost
// for free.
fn least_territory_of(target: Target, terms: Terms) -> rounds.Territory {
  claim result >= terms.gene_territory
  claim match target.locus {
    :gene(_) => result == terms.gene_territory
    :stretch(stretch) => result == max(stretch.end - stretch.start + 1, terms.gene_territory)
  }

  match target.locus {
    :stretch(stretch) if stretch.length() > terms.gene_territory => stretch.length()
    else => terms.gene_territory
  }
}

// A gene meets every stretch that touches its locations, so a wide one counts as its extent.
pub fn territory_of(target: Target, terms: Terms, tables: Catalog) -> Extent {
  claim result
    == if target.locus is :gene(name) and tables.find_gene(name) is some(gene) {
      max(gene.extent(), terms.gene_territory)
    } else {
      least_territory_of(target, terms)
    }

  least = least_territory_of(target, terms)
  :gene(name) = target.locus else return least
  gene = tables.find_gene(name) else return least
  max(gene.extent(), least)
}

pub fn Entry.is_counted_from(self, tables: Catalog) -> Bool {
  @territory == @targets.sum(target => territory_of(target, @terms, tables))
}

pub fn Entry.is_within(self, terms: Terms) -> Bool { @territory <= terms.territory_limit }

// Returns the same entry under the limit that its round has now.
pub fn Entry.under(self, terms: Terms) -> Entry {
  require terms.gene_territory == @terms.gene_territory and @is_within(terms)
  claim result.targets == @targets and result.territory == @territory and result.terms == terms

  Entry { targets: @targets, terms, territory: @territory }
}

pub fn Entry.targets_at(self, positions: [u8]) -> List<Target> { positions.map(at => @targets[at]) }

pub data OverLimit { territory: Int }

pub fn seal(take targets: Targets, terms: Terms, tables: Catalog) -> Entry {
  claim fails
    == (targets.sum(target => territory_of(target, terms, tables)) > terms.territory_limit)
  claim if succeeds { result.targets == targets and result.terms == terms }
  claim if succeeds {
    result.territory == targets.sum(target => territory_of(target, terms, tables))
  }

  // However its targets are named, they probe no more of any reference than the limit allows.
  claim if succeeds {
    every reference: Text {
      targets.sum(target => reach(target, reference, tables)) <= terms.territory_limit
    }
  }

  territory = targets.sum(target => territory_of(target, terms, tables))
  if territory > terms.territory_limit { fail OverLimit { territory } }
  Entry { targets, terms, territory }
}

// No entry is like one that has no targets.
pub spec fn targets_in(entry: Entry?) -> [Target] {
  if entry is some(one) { one.targets } else { [] }
}

pub spec fn territory_in(entry: Entry?) -> Int { entry?.territory else 0 }

pub spec fn has_room_for(entry: Entry?, target: Target, terms: Terms, tables: Catalog) -> Bool {
  targets_in(entry).size < 200
    and territory_in(entry) + territory_of(target, terms, tables) <= terms.territory_limit
}

// Adds a target to an entry, or starts one with it. Returns false if there's no room. The targets
// that were there aren't counted again.
pub fn try_add(edit entry: Entry?, target: Target, terms: Terms, tables: Catalog) -> Bool {
  require entry is none or entry?.terms == terms
  claim result == has_room_for(old entry, target, terms, tables)
  claim if result {
    entry?.terms == terms
      and targets_in(entry) == targets_in(old entry) + [target]
      and territory_in(entry) == territory_in(old entry) + territory_of(target, terms, tables)
  } else {
    entry == old entry
  }

  territory = (entry?.territory else 0) + territory_of(target, terms, tables)
  if territory > terms.territory_limit { return false }
  if edit entry is some(growing) {
    if growing.targets.size == max_targets { return false }
    growing.targets.push(target)
    growing.territory = territory
  } else {
    entry = Entry { targets: [target], terms, territory }
  }

  true
}

spec fn stretch_length(target: Target) -> Int {
  if target.locus is :stretch(stretch) { stretch.end - stretch.start + 1 } else { 0 }
}

// Nobody can fish, either with a few long stretches or with many small targets.
pub proof fn no_entry_can_fish(entry: Entry) {
  claim entry.targets.sum(target => stretch_length(target)) <= entry.terms.territory_limit
  claim entry.targets.size * entry.terms.gene_territory <= entry.terms.territory_limit
}

// How many positions of a reference a target probes for other laboratories' stretches.
spec fn reach(target: Target, reference: Text, tables: Catalog) -> Int {
  match target.locus {
    :stretch(stretch) => stretches.length_on(reference, stretch)
    :gene(name) => match tables.find_gene(name) {
      some(gene) => gene.locations.sum(location => stretches.length_on(reference, location))
      none => 0
    }
  }
}
