const terms = Terms { territory_limit: 1_000, gene_territory: 100 }

fn target(take locus: Locus) -> Target { Target { locus, trait_name: "height", method: "editing" } }

fn stretch(start: stretches.Position, end: stretches.Position) -> Target {
  target(:stretch(Stretch { reference: "IWGSC-2.1", chromosome: "4B", start, end }))
}

fn gene() -> Target { target(:gene(GeneName { crop: "wheat", name: "Q" })) }

test "an entry may reach the limit, and not pass it by one position" {
  expect seal([gene(), stretch(101, 1_000)], terms, Catalog()).territory() == 1_000
  expect seal([gene(), stretch(100, 1_000)], terms, Catalog()) fails OverLimit { territory: 1_001 }
}

test "a single position counts as much as a gene" {
  expect seal(List.filled_by(10, _ => stretch(5, 5)), terms, Catalog()).territory() == 1_000
  expect seal(List.filled_by(11, _ => stretch(5, 5)), terms, Catalog()) fails OverLimit {
    territory: 1_100,
  }
}

test "the longest stretches add up without overflow" {
  longest = List.filled_by(max_targets, _ => stretch(1, 1_000_000_000_000))
  expect seal(longest, terms, Catalog()) fails OverLimit { territory: 200_000_000_000_000 }
}
