import random
import ./drawn_places { day_of, draw_clocks, draw_period, time_text, weekday_names }
import ./drawn_teams { draw_team }
import ./helpers { daily, example_team, utc }

const valid = """
  place São Paulo  # a comment
    clock UTC-3
    holiday Jan 25
  person Ana Lima
    in são  paulo
    work Mon-Fri 09:00-17:00
    sleep 23:00-07:00
    holiday 2027-01-07
  """

fn problem(text: Str) -> Text {
  _ = parse(text) catch e { return "{e}" }
  "no problem"
}

test "a person has their own hours and holidays, and their place's clock and holidays" {
  text = each(Text(valid), "\u{feff}{valid.replace("\n", "\r\n")}")
  [ana] = parse(text).people else panic("expected one person")
  expect ana.name == "Ana Lima" and ana.place.name == "São Paulo"
  expect ana.work == daily(5, 9, 8) and ana.sleep == daily(7, 23, 8)
  expect ana.is_working(utc("2027-01-06 12:00")) and not ana.is_working(utc("2027-01-06 11:59"))
  expect ana.activity(utc("2027-01-07 12:00")) == :on_holiday
  expect ana.activity(utc("2027-01-25 12:00")) == :on_holiday
}

test "a place may come after its people, and its changes affect only them" {
  team = parse("""
    {valid}
    person Bo
      in Rio
      work 9-17
      sleep 23-7
    place Rio
      clock UTC-3
      change 2027-02-01 00:00 to UTC-2
    """)
  expect team.people.map(each => each.local(utc("2027-02-01 02:59")).minute) == [1439, 1439]
  expect team.people.map(each => each.local(utc("2027-02-01 03:00")).minute) == [0, 60]
}

test "a mistake is reported with its line" {
  (from, to, message) = each(
    ("place", "city", `line 1: expected place or person, but found "city"`),
    ("clock UTC-3", "", "line 1: São Paulo needs a line that begins with `clock`"),
    ("clock", "change", "line 2: a `clock` line has to come first"),
    ("holiday Jan 25", "clock UTC", "line 3: use `change` for a place's later rules"),
    ("holiday Jan 25", "change soon", `line 3: expected DATE TIME to CLOCK, but found "soon"`),
    (
      "holiday Jan 25",
      "change 2027-02-01 24:00 to UTC",
      `line 3: expected a time before 24:00, but found "24:00"`,
    ),
    (
      "UTC-3",
      "Europe/Berlin\nchange 2027-03-28 02:30 to UTC",
      "line 3: the clocks there skip that time",
    ),
    ("Jan 25", "Jan 32", "line 3: there's no Jan 32"),
    ("Ana Lima", "", "line 4: this person needs a name"),
    ("in são  paulo", "", "line 4: Ana Lima needs a line that begins with `in`"),
    ("work", "#", "line 4: Ana Lima needs a line that begins with `work`"),
    ("sleep", "#", "line 4: Ana Lima needs a line that begins with `sleep`"),
    ("são  paulo", "Rio", `line 5: there's no place called "Rio"`),
    ("work", "wrok", `line 6: expected in, work, sleep or holiday, but found "wrok"`),
    ("07:00", "09:01", "line 7: working hours and sleeping hours overlap"),
    ("holiday 2027-01-07", "work Mon 6-8", "line 8: working hours and sleeping hours overlap"),
    ("holiday 2027-01-07", "in São Paulo", "line 8: a person can only be in one place"),
    ("holiday 2027-01-07", "person ANA LIMA", "line 8: ANA LIMA is listed twice"),
  )
  expect problem(valid.replace(from, to)) == message
}

test "nobody may go more than 30 hours without sleep" {
  too_long = "line 29: Maya goes more than 30 hours without sleep,"
  (sleep, message) = each(
    ("Mon-Fri 23:00-06:30", "{too_long} from Sat 06:30 to Mon 23:00"),
    ("Sun-Thu 23:00-06:30\nsleep Sat, Sun 01:00-08:30", "no problem"),
    ("Mon-Sat 23:00-06:30\nsleep Sun 16:00-17:00", "no problem"),
    ("Mon-Sat 23:00-06:30\nsleep Sun 16:00-16:59", "{too_long} from Sun 16:59 to Mon 23:00"),
  )
  expect problem(example_team.replace("23:00-06:30", sleep)) == message
}

// Such as "Sat 06:30".
fn week_time(minute: Int) -> Text {
  "{weekday_names[minute / 1440 % 7]} {time_text(minute % 1440).pad_start(5, '0')}"
}

// Draws `sleep` lines that may overlap, leave nights out or run on into Monday. Checks the reader's
// answer by counting minutes, and returns the longest count.
fn expect_sleep_is_judged(seed: Int) -> Int {
  var rng = random.new(seed)
  grain = [180, 60, 1][rng.below(3)]
  bedtime = rng.below(1440)
  var starts = List.filled_by(7, night => night * 1440 + bedtime + rng.below(360))
  starts.retain(_ => rng.below(10) > 0)
  for _ in 0..rng.between(1, 4) { starts.push(rng.below(10_080)) }
  rng.shuffle(edit starts)

  var lines = "", is_asleep = List.filled(10_080, false)
  for drawn in starts {
    (start, length) = (drawn / grain * grain, rng.between(1, 720).round_up(grain))
    lines += "sleep {week_time(start)}-{time_text((start + length) % 1440)}\n"
    for at in start..start + length { is_asleep[at % 10_080] = true }
  }

  var from = 0, longest = 0
  for waking in 0..10_080 {
    if not is_asleep[(waking + 10_079) % 10_080] { continue }
    var minutes = 0
    while not is_asleep[(waking + minutes) % 10_080] { minutes += 1 }
    if minutes > longest { (from, longest) = (waking, minutes) }
  }

  work = "work {week_time(from)}-{time_text((from + 1) % 1440)}"
  stretch = "from {week_time(from)} to {week_time(from + longest)}"
  refusal = "line 3: Al goes more than 30 hours without sleep, {stretch}"
  expect problem("place P\nclock UTC\nperson Al\nin P\n{work}\n{lines}")
    == if longest > 1800 { refusal } else { "no problem" }
  longest
}

test "sleep is refused just when it leaves too long a stretch, which is named" (seed: u32) {
  _ = expect_sleep_is_judged(seed)
}

test "drawn stretches are under the limit, on it and over it" {
  longest = List.filled_by(200, seed => expect_sleep_is_judged(seed))
  expect longest.count(minutes => minutes < 1800) >= 20 and longest.has(1800)
  expect longest.count(minutes => minutes > 1800) >= 20
}

test "a person's last call is the latest, whatever order they're written in" {
  team = parse("""
    call 2027-01-05 21:00 UTC late for ana lima
    {valid}
    call 2026-12-01 10:00 UTC early for Ana Lima
    """)
  (ana, latest) = (team.people[0], utc("2027-01-05 21:00"))
  expect ana.last_turn_before(latest + 1) == latest and ana.turn_at(latest)?.side == :late
  expect ana.last_turn_before(latest) == utc("2026-12-01 10:00")
}

test "a call has to name somebody in the team" {
  expect problem("{valid}\ncall 2027-01-05 21:00 UTC late for Anna")
    == `line 9: there's no person called "Anna"`
  expect problem("{valid}\ncall 2027-01-05 21:00 late for Ana Lima").contains("expected DATE TIME")
}

test "a booking keeps its people's names as they spell them, wherever it's written" {
  team = parse("booking 2027-01-11 12:30 UTC 120 minutes with priya,AMARA # plans\n{example_team}")
  slot = Slot { start: utc("2027-01-11 12:30"), length: 120 }
  expect team.bookings == [Booking { slot, names: ["Priya", "Amara"] }]
  expect team.people.map(member => member.diary.slots.size) == [0, 0, 0, 1, 1, 0]
}

test "a booking is refused for a bad name or length, with its line" {
  length = "line 60: expected a length from 1 to 1440 minutes, such as 45 minutes, but found"
  (rest, message) = each(
    ("1 minutes with Maya", "no problem"),
    ("1440 minutes with Maya", "no problem"),
    ("0 minutes with Maya", "{length} \"0 minutes\""),
    ("1441 minutes with Maya", "{length} \"1441 minutes\""),
    ("60 minutes with Maya, Zed", `line 60: there's no person called "Zed"`),
    ("60 minutes with Maya,", `line 60: there's no person called ""`),
    ("60 minutes with Maya, maya", "line 60: maya is listed twice"),
  )
  expect problem("{example_team}booking 2027-01-11 12:00 UTC {rest}") == message
}

expect problem("{valid}\nbooking 2027-01-11 12:00 UTC 60 minutes with").contains("expected DATE")

test "a booking can't run off the end of the calendar" {
  line = "{valid}\nbooking 9999-12-30 23:00 UTC"
  expect problem("{line} 60 minutes with Ana Lima") == "no problem"
  expect problem("{line} 61 minutes with Ana Lima")
    == "line 9: a booking has to end by 9999-12-31 00:00 UTC"
}

test "a comma in a booked name is written twice" {
  team = example_team.replace("Maya", "Maya, Jr").replace("Priya", ",Priya,")
  line = "booking 2027-01-11 12:00 UTC 60 minutes with Maya,, Jr, ,,Priya,,, Amara"
  expect parse(team + line).bookings[0].names == ["Maya, Jr", ",Priya,", "Amara"]
}

test "a meeting lasts an hour unless the file says otherwise" {
  expect parse(valid).meeting == 60 and parse("meeting 45 minutes\n{valid}").meeting == 45
  expect problem("meeting {each("0 minutes", "1441 minutes", "1")}\n{valid}").contains("1 to 1440")
  expect problem("meeting 5 minutes\nmeeting 6 minutes\n{valid}").starts_with("line 2: there can")
}

expect problem("# nobody yet") == "it has no `person` line"

test "damage never makes the reader panic" (at: u8, removed: u8, inserted: Text) {
  text = valid.first_bytes(at) + inserted + valid.last_bytes(max(valid.size - at - removed % 8, 0))
  _ = problem(text)
}

test "each place's clocks follow its own rules, whatever the others' do" (seed: u32) {
  set_time_limit(120s)
  var rng = random.new(seed)
  period = draw_period(edit rng, days: 10)
  places = [draw_clocks(edit rng, period), draw_clocks(edit rng, period)]
  var text = ""
  for index, place in places {
    text += "place P{index}\n{place.lines}person {index}\nin P{index}\nwork 9-17\nsleep 23-7\n"
  }

  for index, member in parse(text).people {
    for minute, wall in places[index].wall {
      (local, day) = (member.local(period.start + minute), day_of(wall))
      expect (local.date.year, local.date.month, local.date.day) == (day.year, day.month, day.day)
      expect local.minute_of_week() == day.weekday * 1440 + wall % 1440
    }
  }
}

test "in every minute, everyone is doing what their file says" (seed: u32) {
  set_time_limit(120s)
  var rng = random.new(seed)
  period = draw_period(edit rng, days: 10)
  drawn = draw_team(edit rng, period)
  people = parse(drawn.text).people
  expect people.map(member => (member.name, member.turns.map(turn => turn.start)))
    == drawn.people.map(member => (member.name, member.calls))
  for index, member in people {
    for minute, doing in drawn.people[index].doing {
      expect member.activity(period.start + minute).name == doing.name
      expect member.is_booked(period.start + minute) == drawn.people[index].is_booked[minute]
    }
  }
}
