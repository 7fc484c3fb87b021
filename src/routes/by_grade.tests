fn compare(one: Str, other: Str) -> Str {
  (first, second) = (SortKey(:high, one, "id"), SortKey(:high, other, "id"))
  if first < second { "before" } else if first == second { "tie" } else { "after" }
}

test compare {
  "barley lab", "Oat Lab"       => "before"
  "Lab 10", "Lab 9"             => "before"
  "Oat", "Oat Lab"              => "before"
  "Oat  Lab", "Oat Lab"         => "before"
  "_Lab", "Avena"               => "before"
  "Zea", "Épeautre"             => "before"
  "E\u{301}peautre", "Festuca"  => "before"
  "\u{ff5a}ea", "\u{1f33e} Lab" => "before"
  " Zea", "Avena"               => "after"
  "\u{a0} OAT LAB ", "oat lab"  => "tie"
  "ÉPEAUTRE", "épeautre"        => "tie"
  "WEISS", "Weiß"               => "tie"
}

expect SortKey(:high, "Zea", "z") < SortKey(:medium, none, "a")
expect SortKey(:medium, none, "z") < SortKey(:medium, "!", "a")
