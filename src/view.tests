test "the screen shows the time and the keys" {
  var app = App.new(Moment.from_seconds(90)), session = ui.Session.new((80, 24))
  frame = session.render((edit provider) => with ui.View = edit provider { show(edit app) })
  expect frame.text().contains("Thu 1 Jan 1970  00:01:30 UTC") and frame.text().contains("quit")
}
