import ./helpers { app_at, example_team }
import ./team_file

test "an offer that went and came back isn't trusted, since the other may have been shown" {
  var state = app_at("2027-01-11 00:00")
  var sight = Sight()
  state.toggle()
  for contents in [example_team.replace("60 minutes", "30 minutes"), Text(example_team)] {
    sight.fall_behind(state)
    state.replace_team(team_file.parse(contents))
    sight.end_pause()
    expect not sight.has_seen(state)
  }

  sight.end_pause()
  expect sight.has_seen(state)
}
