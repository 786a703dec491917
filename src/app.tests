import ./helpers { app_at, example_team, utc }

// João, Oliver and Amara have stepped on to Monday 11 January 2027 at 14:00 UTC.
fn stepped_twice() -> App {
  var state = app_at("2027-01-11 00:00")
  for _ in 0..3 {
    state.move_cursor(1)
    state.toggle()
  }

  expect state.step_forward() and state.step_forward()
  state
}

test "a step lasts until the present reaches it" {
  (now, offered, before) = each(
    ("12:20", "11 14:00", "11 13:00"),
    ("13:05", "11 14:00", "11 13:15"),
    ("14:00", "11 14:00", "11 14:00"),
    ("14:01", "12 12:00", "12 12:00"),
  )
  var state = stepped_twice()
  state.set_time(clocks.moment_of(utc("2027-01-11 {now}")))
  expect state.offer().slot?.start == utc("2027-01-{offered}")
  state.step_back()
  expect state.offer().slot?.start == utc("2027-01-{before}")
}

test "the number of weeks outlasts an edit, and the passing of time" {
  var state = stepped_twice()
  state.weeks = 4
  state.replace_team(team_file.parse(example_team.replace("60 minutes", "30 minutes")))
  state.set_time(clocks.moment_of(utc("2027-01-12 00:00")))
  expect state.offer().weeks == 4
}

test "an edit keeps the steps, unless it changes the search or leaves nothing there" {
  (from, to, offered) = each(
    ("Maya", "Maia", "14:00"),
    ("Amara", "Amina", "12:00"),
    ("60 minutes", "30 minutes", "12:00"),
    (
      "2027-02-15 to 2027-02-26",
      "2027-01-12 to 2028-02-01\nbooking 2027-01-11 14:00 UTC 600 minutes with Oliver",
      "12:00",
    ),
  )
  var state = stepped_twice()
  state.replace_team(team_file.parse(example_team.replace(from, to)))
  expect state.offer().slot?.start == utc("2027-01-11 {offered}")
}
