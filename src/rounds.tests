test "a quarter begins at midnight in UTC, on the first day of its first month" {
  (start, earlier, later) = each(
    ("2027-01-01T00:00:00Z", "2026-Q4", "2027-Q1"),
    ("2027-04-01T00:00:00Z", "2027-Q1", "2027-Q2"),
    ("2027-07-01T00:00:00Z", "2027-Q2", "2027-Q3"),
    ("2027-10-01T00:00:00Z", "2027-Q3", "2027-Q4"),
  )
  midnight = time.parse(start) else panic("it's a time")
  expect quarter_at(midnight - 1ms) == earlier and quarter_at(midnight) == later
}
