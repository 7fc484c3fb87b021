fn on_4b(start: Position, end: Position) -> Stretch {
  Stretch { reference: "IWGSC-2.1", chromosome: "4B", start, end }
}

test "one shared position is enough, and lying side by side isn't" {
  expect on_4b(100, 200)
    .overlaps(each(on_4b(200, 300), on_4b(1, 100), on_4b(150, 150), on_4b(1, 999)))
  expect not on_4b(100, 200).overlaps(each(on_4b(201, 300), on_4b(1, 99)))
}

test "the same positions on another chromosome or another reference don't overlap" {
  stretch = on_4b(100, 200)
  expect not stretch.overlaps(Stretch { ..stretch, chromosome: "4D" })
  expect not stretch.overlaps(Stretch { ..stretch, reference: "IWGSC-1.0" })
}
