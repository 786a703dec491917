import ./helpers { office_worker, utc }

test "soon means within an hour" {
  (time_of_day, expected) = each(
    ("07:59", Status.off),
    ("08:00", Status.starting(60)),
    ("15:59", Status.working),
    ("16:00", Status.leaving(60)),
    ("16:59", Status.leaving(1)),
  )
  expect status(office_worker("UTC"), utc("2027-01-06 {time_of_day}")) == expected
}

expect names(["A", "B", "C", "D"]) == "A, B, C, D"
expect names(["A", "B", "C", "D", "E"]) == "A, B, C and 2 others"
