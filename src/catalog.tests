test "a stretch has to lie on a listed chromosome" {
  var catalog = Catalog {}
  catalog.put_chromosome(Chromosome { reference: "IWGSC-2.1", name: "4B", length: 500 })
  whole = Stretch { reference: "IWGSC-2.1", chromosome: "4B", start: 1, end: 500 }
  expect catalog.has_stretch(whole)
  expect not catalog.has_stretch(Stretch { ..whole, end: 501 })
  expect not catalog.has_stretch(Stretch { ..whole, chromosome: "chr4B" })
  expect not catalog.has_stretch(Stretch { ..whole, reference: "IWGSC-1.0" })
}

fn wheat(name: Name, take synonyms: Synonyms) -> Gene { Gene { crop: "wheat", name, synonyms } }

fn Catalog.found_name(self, crop: Name, name: Name) -> Text {
  @find_gene(GeneName { crop, name })?.name else "nothing"
}

test "a gene is found by any of its names, in any case, but only in its own crop" {
  var catalog = Catalog()
  catalog.put_genes([wheat("Rht-B1", ["Rht1", "RHT1", "rht-b1"])])
  expect catalog.found_name("Wheat", each("Rht-B1", "RHT-B1", " rht1 ")) == "Rht-B1"
  expect catalog.found_name("rice", "Rht1") == "nothing"
  expect catalog.found_name("wheat", "Rht") == "nothing"
}

test "a name means one gene in a crop" {
  var catalog = Catalog()
  catalog.put_genes([wheat("Rht-B1", ["Rht1"]), Gene { crop: "rice", name: "Rht1" }])
  rival = each(wheat("rht1", []), wheat("Rht-D1", ["RHT1"]), wheat("Rht-D1", ["Rht-B1"]))
  expect catalog.put_genes([rival]) fails :name_taken(0)
  expect catalog.put_genes([wheat("Q", []), wheat("q", [])]) fails :listed_twice(1)
}

test "one batch can move a synonym to another gene" {
  var catalog = Catalog()
  catalog.put_genes([wheat("Rht-B1", ["Rht2"])])
  catalog.put_genes([wheat("Rht-D1", ["Rht2"]), wheat("Rht-B1", [])])
  expect catalog.found_name("wheat", "Rht2") == "Rht-D1"
}
