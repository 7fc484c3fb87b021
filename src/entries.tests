const terms = Terms { territory_limit: 1_000, gene_territory: 100 }

fn target(take locus: Locus) -> Target { Target { locus, trait_name: "height", method: "editing" } }

fn stretch(start: stretches.Position, end: stretches.Position) -> Target {
  target(:stretch(Stretch { reference: "IWGSC-2.1", chromosome: "4B", start, end }))
}

fn gene() -> Target { target(:gene(GeneName { crop: "wheat", name: "Q" })) }

test "an entry may reach the limit, and not pass it by one position" {
  expect seal([gene(), stretch(101, 1_000)], terms, Catalog()).territory == 1_000
  expect seal([gene(), stretch(100, 1_000)], terms, Catalog()) fails OverLimit { territory: 1_001 }
}

test "a single position counts as much as a gene" {
  expect seal(List.filled_by(10, _ => stretch(5, 5)), terms, Catalog()).territory == 1_000
  expect seal(List.filled_by(11, _ => stretch(5, 5)), terms, Catalog()) fails OverLimit {
    territory: 1_100,
  }
}

test "the longest stretches add up without overflow" {
  longest = List.filled_by(max_targets, _ => stretch(1, 1_000_000_000_000))
  expect seal(longest, terms, Catalog()) fails OverLimit { territory: 200_000_000_000_000 }
}

data Span { reference: u8, start: u8, length: u8 }
type Spans = List<Span> where it.size <= 20

test "a gene counts as the larger of gene_territory and its extent" (spans: Spans, copies: u8) {
  references: [names.Name; 3] = ["one", "two", "three"]
  var tables = Catalog(), locations = List<Stretch>(), totals = [0; 3]
  for reference in references {
    tables.put_chromosomes([catalog.Chromosome { reference, name: "4B", length: 999 }])
  }

  for span in spans {
    (at, start) = (span.reference % 3, Int(span.start) + 1)
    end = start + span.length
    locations.push(Stretch { reference: references[at], chromosome: "4B", start, end })
    for _ in start..=end { totals[at] += 1 }
  }

  tables.put_genes([catalog.GeneRow { crop: "wheat", name: "AP2L5", synonyms: ["q"], locations }])
  targets = List.filled_by(copies % 3 + 1, _ => gene())
  territory = targets.size * max(max(totals[0], totals[1]), max(totals[2], 100))
  if territory <= 1_000 {
    expect seal(targets, terms, tables).territory == territory
  } else {
    expect seal(targets, terms, tables) fails OverLimit(over) and over.territory == territory
  }
}

test "the widest genes add up without overflow" {
  var tables = Catalog()
  length = 1_000_000_000_000
  tables.put_chromosomes([catalog.Chromosome { reference: "IWGSC-2.1", name: "4B", length }])
  whole = Stretch { reference: "IWGSC-2.1", chromosome: "4B", start: 1, end: length }
  tables.put_genes([
    catalog.GeneRow { crop: "wheat", name: "Q", locations: List.filled(20, whole) },
  ])
  widest = List.filled_by(max_targets, _ => gene())
  expect seal(widest, terms, tables) fails OverLimit { territory: 4_000_000_000_000_000 }
}
