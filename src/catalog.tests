test "a stretch has to lie on a listed chromosome" {
  var catalog = Catalog {}
  catalog.put_chromosome(Chromosome { reference: "IWGSC-2.1", name: "4B", length: 500 })
  whole = Stretch { reference: "IWGSC-2.1", chromosome: "4B", start: 1, end: 500 }
  expect catalog.has_stretch(whole)
  expect not catalog.has_stretch(Stretch { ..whole, end: 501 })
  expect not catalog.has_stretch(Stretch { ..whole, chromosome: "chr4B" })
  expect not catalog.has_stretch(Stretch { ..whole, reference: "IWGSC-1.0" })
}
