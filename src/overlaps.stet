// What closing found between two laboratories. The fields that say who they are are private, and
// this module only gives out what each may see.
import server/store
import ./matching { Finding, Grade }

// `targets` has the positions in that laboratory's entry of the targets that overlap.
data Side { lab_id: Text, targets: List<u8> }

pub type Overlap { pub readonly quarter: Text, grade: Grade, first: Side, second: Side }
  where first.lab_id != second.lab_id

pub Overlap is store.Row

pub fn Overlap.new(quarter: Str, first_lab: Str, second_lab: Str, found: Finding) -> Overlap {
  require first_lab != second_lab

  Overlap {
    quarter,
    grade: found.grade,
    first: Side { lab_id: first_lab, targets: found.first },
    second: Side { lab_id: second_lab, targets: found.second },
  }
}

pub data OverlapIndexes { lab_and_quarter: store.Index<(Text, Text)> }

pub OverlapIndexes is store.Indexes<Text, Overlap> {
  fn add_keys(edit self, _id: Text, overlap: Overlap) {
    @lab_and_quarter.add((overlap.first.lab_id, overlap.quarter))
    @lab_and_quarter.add((overlap.second.lab_id, overlap.quarter))
  }
}

// All that a laboratory learns of an overlap.
pub data View { grade: Grade, own_targets: List<u8> }

// Returns none for a laboratory that isn't one of the two.
pub fn Overlap.view_for(self, lab_id: Str) -> View? {
  own = if @first.lab_id == lab_id {
    @first
  } else if @second.lab_id == lab_id {
    @second
  } else {
    return none
  }

  View { grade: @grade, own_targets: own.targets }
}
