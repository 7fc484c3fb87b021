// A laboratory's plan for one round, and the limit on how much it may cover.
import json { Json }
import server/store
import ./catalog { GeneName }
import ./names { Name }
import ./rounds { Terms }
import ./stretches { Stretch }

pub type Locus = gene(GeneName) | stretch(Stretch)
pub Locus is Json { tag = :member("type") }

pub data Target { locus: Locus, trait_name: Name, method: Name }
pub Target is Json { trait_name as "trait" }

pub const max_targets = 200
pub type Targets = List<Target> where 1 <= it.size <= max_targets

// Only `seal` makes one. The rules in state.stet see that its terms are those of its round.
pub type Entry { pub readonly targets: Targets, pub readonly terms: Terms }
  claim @targets.sum(target => territory_of(target, @terms)) <= @terms.territory_limit

pub Entry is store.Row

// Nothing counts for less than a gene, or single positions could probe the genome almost for free.
fn territory_of(target: Target, terms: Terms) -> rounds.Territory {
  claim result >= terms.gene_territory
  claim match target.locus {
    :gene(_) => result == terms.gene_territory
    :stretch(stretch) => result == max(stretch.end - stretch.start + 1, terms.gene_territory)
  }

  match target.locus {
    :stretch(stretch) if stretch.length() > terms.gene_territory => stretch.length()
    else => terms.gene_territory
  }
}

pub fn Entry.territory(self) -> Int { @targets.sum(target => territory_of(target, @terms)) }

pub fn Entry.targets_at(self, positions: [u8]) -> List<Target> { positions.map(at => @targets[at]) }

pub data OverLimit { territory: Int }

pub fn seal(take targets: Targets, terms: Terms) -> Entry {
  claim fails == (targets.sum(target => territory_of(target, terms)) > terms.territory_limit)
  claim if succeeds { result.targets == targets and result.terms == terms }

  territory = targets.sum(target => territory_of(target, terms))
  if territory > terms.territory_limit { fail OverLimit { territory } }
  Entry { targets, terms }
}

spec fn stretch_length(target: Target) -> Int {
  if target.locus is :stretch(stretch) { stretch.end - stretch.start + 1 } else { 0 }
}

// Nobody can fish, either with a few long stretches or with many small targets.
pub proof fn no_entry_can_fish(entry: Entry) {
  claim entry.targets.sum(target => stretch_length(target)) <= entry.terms.territory_limit
  claim entry.targets.size * entry.terms.gene_territory <= entry.terms.territory_limit
}
