// Stretches of a chromosome, and when two of them overlap.
import json { Json }
import ./names { Name }

// Positions count from 1. The longest known chromosomes have about 10^10.
pub type Position = Int where 1 <= it <= 1_000_000_000_000

// Both ends are part of the stretch. The two names are spelled just as the curator lists them.
pub data Stretch { reference: Name, chromosome: Name, start: Position, end: Position }
  where start <= end, "its start can't be after its end"

pub Stretch is Json

pub fn Stretch.length(self) -> Position { @end - @start + 1 }

pub spec fn length_on(reference: Text, stretch: Stretch) -> Int {
  if stretch.reference == reference { stretch.end - stretch.start + 1 } else { 0 }
}

pub spec fn Stretch.covers(self, reference: Str, chromosome: Str, position: Int) -> Bool {
  @reference == reference and @chromosome == chromosome and @start <= position <= @end
}

pub fn Stretch.overlaps(self, other: Stretch) -> Bool {
  claim result == any position: Int {
    @covers(@reference, @chromosome, position) and other.covers(@reference, @chromosome, position)
  }

  does_overlap = @start <= other.end
    and other.start <= @end
    and @chromosome == other.chromosome
    and @reference == other.reference

  // The later start is a position that they share.
  spec shared = max(@start, other.start)
  prove if does_overlap {
    @covers(@reference, @chromosome, shared) and other.covers(@reference, @chromosome, shared)
  }

  does_overlap
}
