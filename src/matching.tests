import ./catalog { GeneRow }
import ./names { Name }
import ./stretches { Position }
import ./rounds

fn on_4b(start: Position, end: Position) -> Stretch {
  Stretch { reference: "IWGSC-2.1", chromosome: "4B", start, end }
}

fn tables() -> Catalog {
  var tables = Catalog()
  tables.put_chromosomes([catalog.Chromosome { reference: "IWGSC-2.1", name: "4B", length: 9_000 }])
  tables.put_genes([
    GeneRow {
      crop: "wheat",
      name: "Rht-B1",
      synonyms: ["Rht1"],
      group: "DELLA",
      locations: [on_4b(100, 200)],
    },
    GeneRow { crop: "rice", name: "SLR1", synonyms: ["OsGAI"], group: "della" },
    GeneRow { crop: "wheat", name: "Antisense", locations: [on_4b(150, 250)] },
    GeneRow { crop: "wheat", name: "Q" },
  ])
  tables
}

fn gene(crop: Name, name: Name, trait_name: Name = "height", method: Name = "editing") -> Target {
  Target { locus: :gene(GeneName { crop, name }), trait_name, method }
}

fn stretch(start: Position, end: Position) -> Target {
  Target { locus: :stretch(on_4b(start, end)), trait_name: "height", method: "editing" }
}

fn finding(first: entries.Targets, second: entries.Targets) -> Finding? {
  terms = rounds.Terms { territory_limit: 9_000, gene_territory: 1 }
  compare(
    resolve(entries.seal(first, terms, tables()), tables()),
    resolve(entries.seal(second, terms, tables()), tables()),
  )
}

fn grade(a: Target, b: Target) -> Grade? { finding([a], [b])?.grade }

test "synonyms are one gene, and the trait and the method set the grade" {
  rht = gene("wheat", "Rht-B1")
  expect grade(rht, gene("Wheat", "rht1", "Height ", "EDITING")) == :high
  expect grade(rht, gene("wheat", "Rht1", method: "mapping")) == :medium
  expect grade(rht, gene("wheat", "Rht1", "yield")) == :medium
  expect grade(rht, gene("wheat", "Rht1", "yield", "mapping")) == :low
}

test "an equivalent gene in another crop is graded lower" {
  expect grade(gene("wheat", "Rht1"), gene("rice", "OsGAI")) == :medium
  expect grade(gene("wheat", "Rht1"), gene("rice", "OsGAI", "yield")) == :low
  expect grade(gene("wheat", "Rht1"), gene("rice", "OsGAI", method: "mapping")) == :low
}

test "different genes don't meet, even if neither has a group or they share positions" {
  expect grade(gene("wheat", "Antisense"), each(gene("wheat", "Q"), gene("wheat", "Rht1"))) is none
}

test "an unlisted gene meets only the same name in the same crop" {
  expect grade(gene("oat", "Dw6"), gene("OAT", "dw6")) == :high
  expect grade(gene("oat", "Dw6"), each(gene("rye", "Dw6"), gene("oat", "Dw7"))) is none
}

test "a stretch meets a gene that it touches, and not that gene's equivalents" {
  expect grade(stretch(200, 300), gene("wheat", "Rht1")) == :high
  expect grade(stretch(201, 300), gene("wheat", "Rht1")) is none
  expect grade(stretch(100, 200), gene("rice", "SLR1")) is none
}

test "two stretches in one gene don't meet unless they share a position" {
  expect grade(stretch(100, 150), stretch(151, 200)) is none
  expect grade(stretch(100, 150), stretch(150, 200)) == :high
}

test "a finding has just the targets that overlap, and the best grade" {
  first = [gene("wheat", "Q"), gene("rice", "SLR1", "yield"), stretch(500, 600)]
  second = [stretch(600, 700), stretch(1, 2), stretch(3, 4), gene("wheat", "Rht1")]
  expect finding(first, second) == Finding { grade: :high, first: [1, 2], second: [0, 3] }
}
