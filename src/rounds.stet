// A round is one quarter's sealing and comparing of plans.
import time
import server/store

pub type Quarter = Text where is_quarter(it), "must look like 2027-Q1"

fn is_quarter(text: Str) -> Bool {
  text.bytes is [_, _, _, _, '-', 'Q', '1'..='4'] and text.bytes[..4].all(byte => byte.is_digit())
}

expect is_quarter(each("2027-Q1", "2027-Q4"))
expect not is_quarter(each("", "2027-Q0", "2027-Q5", "2027-q1", "27-Q1", "+027-Q1", "2027-Q11"))

// The quarter that a time is in, by the calendar in UTC.
pub fn quarter_at(now: Moment) -> Text {
  today = time.date(now)
  "{today.year.zero_pad(4)}-Q{today.month.ceil_div(3)}"
}

// A number of positions.
pub type Territory = Int where 1 <= it <= 1_000_000_000_000

// What's compared for a laboratory may cover `territory_limit` in all. `gene_territory` is the
// least that any target counts as, and a longer stretch or a wider gene counts as more.
pub data Terms { territory_limit: Territory, gene_territory: Territory }

// Once a round has entries, all that can change is for its limit to be lowered.
pub fn Terms.may_become(self, new: Terms) -> Bool {
  new.gene_territory == @gene_territory and new.territory_limit <= @territory_limit
}

// It's `lab_id`'s turn, and its targets have been compared with those of the ids up to
// `compared_through`.
pub data Progress { lab_id: Text, compared_through: Text }

pub type Stage = sealing | comparing(Progress) | closed

pub data Round { closes_at: Moment, terms: Terms, stage: Stage = :sealing, steps_taken: Size = 0 }

// The deadline counts even if closing is late, and closing counts even if the clock is set back.
pub fn Round.is_open(self, now: Moment) -> Bool {
  claim result == (now < @closes_at and @stage is :sealing)

  @stage is :sealing and now < @closes_at
}

pub fn Round.is_closing(self, now: Moment) -> Bool {
  claim result == (@stage is :comparing(_) or (@stage is :sealing and now >= @closes_at))

  not @is_open(now) and @stage is not :closed
}

pub data RoundIndexes { next_step: store.Due }

pub RoundIndexes is store.Indexes<Text, Round> {
  // Each step of closing has to give the round another time.
  fn add_keys(edit self, _quarter: Text, round: Round) {
    if round.stage is not :closed { @next_step.add(round.closes_at + 1ms * round.steps_taken) }
  }
}
