// The curator's tables.
import json { Json }
import server/store
import ./names { Name }
import ./stretches { Position, Stretch }

pub data Chromosome is Json { reference: Name, name: Name, length: Position }

pub type Catalog {
  // Each chromosome's length, by its reference and its name.
  pub readonly chromosomes: store.Table<(Text, Text), Position> = store.Table(),
}

pub Catalog is store.Tables

pub fn Catalog.new() -> Catalog { Catalog {} }

// A chromosome is never removed, since sealed entries may name it.
pub fn Catalog.put_chromosome(edit self, chromosome: Chromosome) {
  @chromosomes.put((chromosome.reference, chromosome.name), chromosome.length)
}

// Only stretches that pass this are accepted. Otherwise "chr4B" would quietly miss "4B".
pub fn Catalog.has_stretch(self, stretch: Stretch) -> Bool {
  @chromosomes.get((stretch.reference, stretch.chromosome)) is some(length)
    and stretch.end <= length
}
