// What closing found between two laboratories, and whether each has agreed to an introduction. The
// fields are private, and this module only gives out what each laboratory may see.
import json { Json }
import server/store
import ./matching { Finding, Grade }

// `targets` has the positions of the targets that overlap, among those that were compared for that
// laboratory in the overlap's first round.
data Side { lab_id: Text, targets: List<u8>, has_agreed: Bool = false }

// `quarter` is the round that first found it, and `continued_in` has those that found it again.
pub type Overlap {
  pub readonly quarter: Text,
  grade: Grade,
  first: Side,
  second: Side,
  pub readonly continued_in: List<Text> = [],
} where first.lab_id != second.lab_id

pub Overlap is store.Row

pub fn Overlap.new(quarter: Str, first_lab: Str, second_lab: Str, found: Finding) -> Overlap {
  require first_lab != second_lab
  claim result.quarter == quarter
    and result.first_lab() == first_lab
    and result.second_lab() == second_lab
  claim result.finding() == found and result.continued_in.is_empty()

  Overlap {
    quarter,
    grade: found.grade,
    first: Side { lab_id: first_lab, targets: found.first },
    second: Side { lab_id: second_lab, targets: found.second },
  }
}

// Only claims can call these four, so they give nothing away.
pub spec fn Overlap.first_lab(self) -> Text { @first.lab_id }
pub spec fn Overlap.second_lab(self) -> Text { @second.lab_id }

spec fn Overlap.involves(self, lab_id: Text) -> Bool {
  lab_id == @first.lab_id or lab_id == @second.lab_id
}

pub spec fn Overlap.finding(self) -> Finding {
  Finding { grade: @grade, first: @first.targets, second: @second.targets }
}

// package.stet lets only closing.stet call this.
pub fn Overlap.finding_for_closing(self) -> Finding {
  claim result == @finding()

  Finding { grade: @grade, first: @first.targets, second: @second.targets }
}

pub spec fn Overlap.is_listed_in(self, quarter: Text) -> Bool {
  @quarter == quarter or @continued_in.has(quarter)
}

// It's listed in one more round, and has the same laboratories, targets and agreements.
pub spec fn Overlap.continues(self, earlier: Overlap, quarter: Text) -> Bool {
  not earlier.is_listed_in(quarter)
    and @continued_in == earlier.continued_in + [quarter]
    and @quarter == earlier.quarter
    and @grade == earlier.grade
    and @first == earlier.first
    and @second == earlier.second
}

pub fn Overlap.continue_in(edit self, quarter: Str) {
  require @quarter != quarter and not @continued_in.has(quarter)
  claim @continues(old self, quarter)

  @continued_in.push(quarter)
}

pub data OverlapIndexes {
  lab: store.Index<Text>,
  pair: store.Index<(Text, Text)>,             // the first laboratory and the second
  lab_and_quarter: store.Index<(Text, Text)>,  // for each round that lists it
}

pub OverlapIndexes is store.Indexes<Text, Overlap> {
  fn add_keys(edit self, _id: Text, overlap: Overlap) {
    claim every lab_id: Text {
      @lab.has(lab_id) == ((old @lab).has(lab_id) or overlap.involves(lab_id))
    }

    claim every key: (Text, Text) {
      @pair.has(key) == ((old @pair).has(key) or key == (overlap.first_lab(), overlap.second_lab()))
    }

    // Both laboratories have it in their lists, in just the rounds that found it.
    claim every key: (Text, Text) {
      @lab_and_quarter.has(key)
        == ((old @lab_and_quarter).has(key)
          or (overlap.involves(key.0) and overlap.is_listed_in(key.1)))
    }

    (first, second) = (overlap.first.lab_id, overlap.second.lab_id)
    @lab.add(first)
    @lab.add(second)
    @pair.add((first, second))
    @lab_and_quarter.add((first, overlap.quarter))
    @lab_and_quarter.add((second, overlap.quarter))
    for at, quarter in overlap.continued_in {
      invariant every key: (Text, Text) {
        @lab_and_quarter.has(key)
          == ((old @lab_and_quarter).has(key)
            or (overlap.involves(key.0)
              and (key.1 == overlap.quarter or overlap.continued_in[..at].has(key.1))))
      }

      @lab_and_quarter.add((first, quarter))
      @lab_and_quarter.add((second, quarter))
    }
  }
}

// ## What each may see

fn Overlap.side_of(self, lab_id: Str) -> read Side? {
  claim if result is some(side) {
    side.lab_id == lab_id and (side == @first or side == @second)
  }

  if @first.lab_id == lab_id { @first } else if @second.lab_id == lab_id { @second } else { none }
}

pub fn Overlap.is_introduced(self) -> Bool { @first.has_agreed and @second.has_agreed }

pub type Status = undecided | agreed | introduced
pub Status is Json

// All that a laboratory learns of an overlap without an introduction.
pub data View { grade: Grade, own_targets: List<u8>, status: Status }

// Returns none for a laboratory that isn't one of the two.
pub fn Overlap.view_for(self, lab_id: Str) -> View? {
  claim (result is not none) == (lab_id == @first.lab_id or lab_id == @second.lab_id)
  claim if result is some(view) {
    view.grade == @finding().grade
      and view.own_targets
        == if lab_id == @first_lab() { @finding().first } else { @finding().second }
  }

  own = try @side_of(lab_id)
  status: Status = if @is_introduced() {
    :introduced
  } else if own.has_agreed {
    :agreed
  } else {
    :undecided
  }

  View { grade: @grade, own_targets: own.targets, status }
}

// Until a laboratory agrees, it can't tell who the other is, which of its targets overlap, or
// whether it has agreed.
pub proof fn view_hides_the_other(
  overlap: Overlap,
  lab_id: Text,
  targets: List<u8>,
  has_agreed: Bool,
) {
  require lab_id != overlap.first.lab_id and lab_id != overlap.second.lab_id
  claim if not (overlap.first.has_agreed and (has_agreed or overlap.second.has_agreed)) {
    Overlap { ..overlap, second: Side { lab_id, targets, has_agreed } }.view_for(
      overlap.first.lab_id
    ) == overlap.view_for(overlap.first.lab_id)
  }

  claim if not (overlap.second.has_agreed and (has_agreed or overlap.first.has_agreed)) {
    Overlap { ..overlap, first: Side { lab_id, targets, has_agreed } }.view_for(
      overlap.second.lab_id
    ) == overlap.view_for(overlap.second.lab_id)
  }
}

// Whether a laboratory has the same part in both, whichever side it's on, or has no part in either.
pub spec fn Overlap.has_same_own_side(self, other: Overlap, lab_id: Text) -> Bool {
  own = if @first.lab_id == lab_id { @first } else { @second }
  other_own = if other.first.lab_id == lab_id { other.first } else { other.second }
  if own.lab_id == lab_id {
    own == other_own and @grade == other.grade
  } else {
    other_own.lab_id != lab_id
  }
}

pub data Partner { lab_id: Text, targets: List<u8> }

// This is the only way to learn who is on the other side.
pub fn Overlap.partner_of(self, lab_id: Str) -> Partner? {
  claim (result is not none)
    == (@first.has_agreed
      and @second.has_agreed
      and (lab_id == @first.lab_id or lab_id == @second.lab_id))
  claim if result is some(partner) {
    partner.lab_id != lab_id and @side_of(partner.lab_id)?.targets == partner.targets
  }

  claim if result is some(partner) {
    partner.targets == if lab_id == @first_lab() { @finding().second } else { @finding().first }
  }

  if @side_of(lab_id) is none or not @is_introduced() { return none }
  other = if @first.lab_id == lab_id { @second } else { @first }
  Partner { lab_id: other.lab_id, targets: other.targets }
}

// ## Agreeing

pub fn Overlap.set_agreement(edit self, lab_id: Str, has_agreed: Bool) {
  if @first.lab_id == lab_id { @first.has_agreed = has_agreed }
  if @second.lab_id == lab_id { @second.has_agreed = has_agreed }
}

pub fn Overlap.is_waiting_on_other(self, lab_id: Str) -> Bool {
  claim result == @has_pending_agreement(lab_id)

  @view_for(lab_id)?.status == :agreed
}

// The same, for claims. It doesn't call `view_for`, or a slip there would change the claims too.
pub spec fn Overlap.has_pending_agreement(self, lab_id: Text) -> Bool {
  (@first.lab_id == lab_id and @first.has_agreed and not @second.has_agreed)
    or (@second.lab_id == lab_id and @second.has_agreed and not @first.has_agreed)
}

pub spec fn Overlap.has_no_agreement(self) -> Bool {
  not @first.has_agreed and not @second.has_agreed
}

// The next three are for the rules in state_rules.stet.

pub fn Overlap.nobody_has_agreed(self) -> Bool { not @first.has_agreed and not @second.has_agreed }

pub fn Overlap.has_same_finding(self, other: Overlap) -> Bool {
  claim result
    == (@quarter == other.quarter
      and @finding() == other.finding()
      and @first_lab() == other.first_lab()
      and @second_lab() == other.second_lab())

  @quarter == other.quarter
    and @grade == other.grade
    and @first.lab_id == other.first.lab_id
    and @first.targets == other.first.targets
    and @second.lab_id == other.second.lab_id
    and @second.targets == other.second.targets
}

// Asks `is_allowed` about each laboratory whose answer differs from `earlier`, and its new answer.
pub fn Overlap.all_new_answers(self, earlier: Overlap, is_allowed: fn(Str, Bool) -> Bool) -> Bool {
  (@first.has_agreed == earlier.first.has_agreed or is_allowed(@first.lab_id, @first.has_agreed))
    and (@second.has_agreed == earlier.second.has_agreed
      or is_allowed(@second.lab_id, @second.has_agreed))
}
