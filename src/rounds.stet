// A round is one quarter's sealing and comparing of plans.

pub type Quarter = Text where is_quarter(it), "must look like 2027-Q1"

fn is_quarter(text: Str) -> Bool {
  text.bytes is [_, _, _, _, '-', 'Q', '1'..='4'] and text.bytes[..4].all(byte => byte.is_digit())
}

expect is_quarter(each("2027-Q1", "2027-Q4"))
expect not is_quarter(each("", "2027-Q0", "2027-Q5", "2027-q1", "27-Q1", "+027-Q1", "2027-Q11"))

// A number of positions.
pub type Territory = Int where 1 <= it <= 1_000_000_000_000

// An entry may cover `territory_limit` in all, and a gene counts as `gene_territory`.
pub data Terms { territory_limit: Territory, gene_territory: Territory }

pub data Round { closes_at: Moment, terms: Terms }

pub fn Round.is_open(self, now: Moment) -> Bool {
  claim if result { now < @closes_at }

  now < @closes_at
}
