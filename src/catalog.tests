test "a stretch has to lie on a listed chromosome" {
  var catalog = Catalog {}
  catalog.put_chromosomes([Chromosome { reference: "IWGSC-2.1", name: "4B", length: 500 }])
  whole = Stretch { reference: "IWGSC-2.1", chromosome: "4B", start: 1, end: 500 }
  expect catalog.has_stretch(whole)
  expect not catalog.has_stretch(Stretch { ..whole, end: 501 })
  expect not catalog.has_stretch(Stretch { ..whole, chromosome: "chr4B" })
  expect not catalog.has_stretch(Stretch { ..whole, reference: "IWGSC-1.0" })
}

fn wheat(name: Name, take synonyms: Synonyms) -> GeneRow {
  GeneRow { crop: "wheat", name, synonyms }
}

fn Catalog.found_name(self, crop: Name, name: Name) -> Text {
  @find_gene(GeneName { crop, name })?.name else "nothing"
}

test "a gene is found by any of its names, in any case, but only in its own crop" {
  var catalog = Catalog()
  catalog.put_genes([wheat("Rht-B1", ["Rht1", "RHT1", "rht-b1"])])
  expect catalog.found_name("Wheat", each("Rht-B1", "RHT-B1", " rht1 ")) == "Rht-B1"
  expect catalog.found_name("rice", "Rht1") == "nothing"
  expect catalog.found_name("wheat", "Rht") == "nothing"
}

test "a name means one gene in a crop" {
  var catalog = Catalog()
  catalog.put_genes([wheat("Rht-B1", ["Rht1"]), GeneRow { crop: "rice", name: "Rht1" }])
  rival = each(wheat("rht1", []), wheat("Rht-D1", ["RHT1"]), wheat("Rht-D1", ["Rht-B1"]))
  expect catalog.put_genes([rival]) fails :name_taken(0)
  expect catalog.put_genes([wheat("Q", []), wheat("q", [])]) fails :listed_twice(1)
}

test "one batch can move a synonym to another gene" {
  var catalog = Catalog()
  catalog.put_genes([wheat("Rht-B1", ["Rht2"])])
  catalog.put_genes([wheat("Rht-D1", ["Rht2"]), wheat("Rht-B1", [])])
  expect catalog.found_name("wheat", "Rht2") == "Rht-D1"
}

// Spellings 0 to 2 are of one word, and 3 to 5 of another.
const spellings: [Name; 6] = ["4B", "4b", " 4B\u{a0}", "Ünt", "üNT", "Ünt "]

type Spelling = Int where 0 <= it < 6
data Spelled { reference: Spelling, name: Spelling }
type Rows = List<Spelled> where it.size <= 6

// Returns the spellings among `listed` that `wanted` would be a second one of.
fn rivals(wanted: Spelling, listed: [Spelling]) -> List<Name> {
  if listed.has(wanted) { return [] }
  listed.filter(one => one / 3 == wanted / 3).map(one => spellings[one])
}

test "a batch is refused at its first second spelling, whatever old data has" (
  old_rows: Rows,
  batch: Rows,
) {
  var catalog = Catalog(), listed: List<Spelled> = copy old_rows
  for row in old_rows {
    catalog.chromosomes.put((spellings[row.reference], spellings[row.name]), 1)
  }

  chromosomes = batch.map(row => Chromosome {
    reference: spellings[row.reference],
    name: spellings[row.name],
    length: 2,
  })

  for at, row in batch {
    siblings = listed.filter(one => one.reference == row.reference)
    firsts = rivals(row.reference, listed.map(one => one.reference))
      + rivals(row.name, siblings.map(one => one.name))
    if not firsts.is_empty() {
      expect catalog.put_chromosomes(chromosomes) fails SecondSpelling(second)
        and second.at == at
        and firsts.any(first => first == second.first)
      return
    }

    listed = listed + [row]
  }

  catalog.put_chromosomes(chromosomes)
  for one in chromosomes {
    expect catalog.chromosomes.get((one.reference, one.name)) == 2
  }
}
