import random
import ./drawn_places { Period, day_of, draw_period, offset_text, time_text }
import ./drawn_teams { Doing, DrawnPerson, draw_team }
import ./helpers { date, example_team, office_worker, utc }
import ./team_file

test "a distant window comes with a suggestion for this week" {
  pair = [office_worker("Europe/London"), office_worker("America/Los_Angeles")]
  offered = make(pair, utc("2027-01-06 08:00"), 60)
  expect offered.window?.start == utc("2027-03-15 16:00")

  // One stops as the other starts, and with no history they each give half an hour.
  expect offered.call?.start == utc("2027-01-06 16:30")
}

test "nothing is suggested if a window follows straight after a holiday" {
  var pair = [office_worker("Europe/London"), office_worker("America/New_York")]
  pair[0].holidays.push(:dates(date("2027-01-01"), date("2027-01-31")))
  offered = make(pair, utc("2027-01-06 08:00"), 60)
  expect offered.window?.start == utc("2027-02-01 14:00") and offered.call is none
}

test "if no call is possible, it says who could sit out" {
  people = ["UTC", "Etc/GMT+8", "Etc/GMT-8", "Africa/Abidjan"].map(name => office_worker(name))
  expect make(people, utc("2027-01-06 08:00"), 60)
    == Plan { could_sit_out: ["Etc/GMT+8", "Etc/GMT-8"] }
}

expect make([], 0, 60) == Plan {}

test "somebody who is selected alone isn't asked to take a call" {
  oliver = team_file.parse(example_team).people.filter(member => member.name == "Oliver")
  before_his_holiday = make(oliver, utc("2027-02-12 08:00"), 60)
  expect before_his_holiday.window?.start == utc("2027-03-01 08:30")
  expect before_his_holiday.call is none
}

test "neither of two people is named to sit out" {
  pair = [office_worker("UTC"), office_worker("Etc/GMT-12")]
  expect make(pair, utc("2027-01-06 08:00"), 300) == Plan {}
}

// The plan for these people of the example team, as Monday 11 January 2027 begins.
fn example_plan(names: [Str], lines: [Str], length: Length = 60) -> Plan {
  team = team_file.parse(example_team + lines.join("\n"))
  make(team.people.filter(member => names.has(member.name)), utc("2027-01-11 00:00"), length)
}

fn example_call(names: [Str], lines: [Str]) -> Minute? { example_plan(names, lines).call?.start }

test "a window avoids the bookings of those selected, whoever they're with" {
  booking = "booking 2027-01-11 12:30 UTC 120 minutes with Amara, Priya"
  (count, length, start, minutes) = each(
    (3, 60, "2027-01-12 12:00", 180),
    (3, 30, "2027-01-11 12:00", 30),
    (2, 60, "2027-01-11 12:00", 180),
  )
  expect example_plan(["João", "Oliver", "Amara"][..count], [booking], length).window
    == Interval { start: utc(start), end: utc(start) + minutes }
}

test "a call can end as a booking starts, but no later" {
  (booked, start) = each(("05:29", "2027-01-13 04:30"), ("05:30", "2027-01-12 04:30"))
  booking = "booking 2027-01-12 {booked} UTC 15 minutes with Priya"
  expect example_call(["Maya", "Priya"], [booking]) == utc(start)
}

test "a booking isn't a turn, and a turn blocks no time" {
  booking = "booking 2027-01-05 04:30 UTC 60 minutes with Maya, Priya"
  call = "call 2027-01-12 04:30 UTC early for Priya"
  expect example_call(["Maya", "Priya"], [each(booking, call)]) == utc("2027-01-12 04:30")
}

test "somebody who is booked all week can't make up the rest of a call" {
  everyone = ["Maya", "João", "Oliver", "Amara", "Priya", "Lachlan"]
  week_away =
    List.filled_by(8, nth => "booking 2027-01-{11 + nth} 00:00 UTC 1440 minutes with Maya")
  expect example_plan(everyone, []).could_sit_out == ["Maya", "Priya", "Lachlan"]
  expect example_plan(everyone, [week_away.join("\n")]).could_sit_out == ["Maya"]
}

test "sharing the last turn doesn't give either person a worse call" {
  calls = ["call 2027-01-04 14:30 UTC early for Maya", "call 2027-01-04 14:30 UTC late for Priya"]
  expect example_call(["Maya", "Oliver", "Priya"], []) == utc("2027-01-11 14:30")
  expect example_call(["Maya", "Oliver", "Priya"], calls) == utc("2027-01-11 14:30")
  expect example_call(["Maya", "João", "Oliver", "Priya"], calls) == utc("2027-01-11 16:00")
}

test "sharing the last turn doesn't turn a late call into a worse early one" {
  calls = ["call 2027-01-04 14:30 UTC late for Priya", "call 2027-01-04 14:30 UTC late for Lachlan"]
  expect example_call(["João", "Priya", "Lachlan"], calls) == utc("2027-01-11 10:00")
}

test "whoever took the call before isn't spared at the cost of whoever took the last" {
  calls = ["call 2027-01-04 14:30 UTC late for João", "call 2026-12-28 14:30 UTC late for Amara"]
  expect example_call(["Maya", "João", "Amara"], []) == utc("2027-01-11 17:00")
  expect example_call(["Maya", "João", "Amara"], calls) == utc("2027-01-11 16:00")
}

test "the turn still passes to somebody else" {
  calls = ["call 2027-01-05 04:30 UTC late for Maya"]
  expect example_call(["Maya", "Priya"], calls) == utc("2027-01-11 17:00")
}

// What follows is a slow model, written from the spec, README.md and NOTES.md. It shares no code
// with the program, and is compared with it by way of a team file.

// A Colleague is simpler than a drawn team's people, so that a failure shrinks to a small example.
// Their time starts on Monday 5 January 1970.
const monday = 4 * 1440
const model_horizon = 9 * 1440

data Colleague {
  offset_quarters: Int where -40 <= it <= 48,
  // The clocks move by this many half hours, at 02:00 on `change_day`.
  change: Int where -2 <= it <= 2,
  change_day: Int where 0 <= it <= 8,
  first_weekday: Int where 0 <= it <= 6,
  days_off: Int where 0 <= it <= 6,
  start: Int where 0 <= it < 1440,
  work_minutes: Int where 1 <= it <= 720,
  evening_minutes: Int where 0 <= it <= 240,
  sleep_minutes: Int where 1 <= it <= 480,
  holiday: Int where 0 <= it <= 20,
  last_call_hour: Int where 0 <= it <= 3,  // 0 is never.
  // They may also have agreed to a call, at the start of this day.
  agreed_day: Int where 0 <= it <= 14,     // 0 is never.
}

fn Colleague.bedtime(self) -> Int { @start + @work_minutes + @evening_minutes }

fn Colleague.file_text(self, name: Str) -> Text {
  days = ["Mon", "Tue", "Wed", "Thu", "Fri", "Sat", "Sun"]
  work_days = "{days[@first_weekday]}-{days[(@first_weekday + 6 - @days_off) % 7]}"
  call = if @last_call_hour > 0 {
    "call 1970-01-01 {@last_call_hour}:00 UTC late for {name}"
  } else {
    ""
  }

  agreed_call = if @agreed_day > 0 {
    "call 1970-01-{(5 + @agreed_day).zero_pad(2)} 00:00 UTC late for {name}"
  } else {
    ""
  }

  """
    place {name}
    clock {offset_text(@offset_quarters * 15)}
    change 1970-01-{(5 + @change_day).zero_pad(2)} 02:00 to {offset_text(@offset_quarters * 15 + @change * 30)}
    person {name}
    in {name}
    work {work_days} {time_text(@start)}-{time_text((@start + @work_minutes) % 1440)}
    sleep {time_text(@bedtime() % 1440)}-{time_text((@bedtime() + @sleep_minutes) % 1440)}
    holiday 1970-01-{(5 + @holiday).zero_pad(2)}
    {call}
    {agreed_call}
    """
}

fn Colleague.drawn(self, take name: Text) -> DrawnPerson {
  var is_work = List.filled(10_080, false)
  for nth in 0..7 - @days_off {
    for minute in 0..@work_minutes {
      is_work[((@first_weekday + nth) * 1440 + @start + minute) % 10_080] = true
    }
  }

  walls = List.filled_by(model_horizon, at => {
    standard = at + @offset_quarters * 15
    if standard >= @change_day * 1440 + 120 { standard + @change * 30 } else { standard }
  })

  doing = walls.map(wall => {
    if (wall - @bedtime()).floor_mod(1440) < @sleep_minutes { return Doing.asleep }
    if wall.floor_div(1440) == @holiday { return Doing.on_holiday }
    if is_work[wall.floor_mod(10_080)] { Doing.working } else { Doing.off }
  })

  var calls = List<Int>()
  if @last_call_hour > 0 { calls.push(@last_call_hour * 60) }
  if @agreed_day > 0 { calls.push(monday + @agreed_day * 1440) }
  minute_of_week = walls.map(wall => wall.floor_mod(10_080))
  is_booked = List.filled(model_horizon, false)
  DrawnPerson { name, doing, is_booked, minute_of_week, is_work, calls }
}

// For each minute of the week, how far it is to work, going forward if `direction` is 1 or else
// back.
fn DrawnPerson.distances(self, direction: Int) -> List<Int> {
  var distance = @is_work.map(is_work => if is_work { 0 } else { 10_080 })
  for lap in 0..2 * 10_080 {
    at = (-direction * lap).floor_mod(10_080)
    distance[at] = min(distance[at], distance[(at + direction).floor_mod(10_080)] + 1)
  }

  distance
}

// How awkward each minute is: 0 at work, and none while asleep, on holiday or booked.
fn DrawnPerson.awkward_minutes(self) -> List<Int?> {
  (until_work, since_work) = (@distances(1), @distances(-1))
  List.filled_by(@doing.size, at => match @doing[at] {
    _ if @is_booked[at] => none
    :working => 0
    :off => 60 + min(until_work[@minute_of_week[at]], since_work[@minute_of_week[at]])
    :asleep | :on_holiday => none
  })
}

// One possible call. `own` has each person's score, before any weighting.
data ModelCall { start: Int, own: List<Int> }

// `calls` are in order of time, and `min_by` keeps the first of a tie.
fn model_choice(team: [DrawnPerson], calls: [ModelCall]) -> ModelCall? {
  plain = try calls.min_by(call => call.own.sum())

  // Somebody's turn is their latest call that starts before the searched week ends.
  last_calls = team.map(member => member.calls.filter(at => at < calls[0].start + 10_080).max())
  var totals = List<(Int, ModelCall)>()
  for call in calls {
    var total = 0, keeps_promise = true
    for index, last_call in last_calls {
      later_calls = last_call.map(own => {
        Set.of(last_calls.filter_map(other => other).filter(at => at > own)).size
      })

      weight = if later_calls == 0 { 4 } else if later_calls == 1 { 2 } else { 1 }
      total += weight * call.own[index]
      if later_calls == 0 and call.own[index] > plain.own[index] { keeps_promise = false }
    }

    if keeps_promise { totals.push((total, call)) }
  }

  totals.min_by(entry => entry.0)?.1
}

// Leaves each person out in turn, and sees whether the rest could talk within a week.
fn model_could_sit_out(team: [DrawnPerson], period: Period, now: Int, length: Int) -> List<Text> {
  var names = List<Text>()
  for absent in team {
    rest = team.filter(member => member.name != absent.name)
    could_talk = any start in now + 1..now + 10_080 {
      (period.start + start) % 15 == 0 and rest.all(member => {
        member.doing[start..start + length].all(doing => doing is :working | :off)
          and not member.is_booked[start..start + length].has(true)
      })
    }

    if could_talk and rest.size >= 2 { names.push(absent.name) }
  }

  names
}

// `now` counts from the start of the period, whose end is the horizon.
fn model(
  team: [DrawnPerson],
  period: Period,
  now: Int,
  length: Int,
  is_step: Bool = false,
) -> Plan {
  everyone = team.map(member => member.awkward_minutes())
  is_shared_at = List.filled_by(period.minutes, at => everyone.all(minutes => minutes[at] == 0))
  var expected = Plan {}, calls = List<ModelCall>()
  for start in now..=period.minutes - length {
    at = period.start + start
    if expected.window is none and not is_shared_at[start..start + length].has(false) {
      lasts = is_shared_at[start..].find(false) else period.minutes - start
      expected.window = Interval { start: at, end: at + lasts }
    }

    is_in_first_week = calls.is_empty() or at < calls[0].start + 10_080
    if (start == now and not is_step) or at % 15 != 0 or not is_in_first_week { continue }
    if everyone.any(minutes => minutes[start..start + length].has(none)) { continue }
    own = everyone.map(minutes => minutes[start..start + length].sum(score => score else 0))
    calls.push(ModelCall { start: at, own })
  }

  if team.size == 1 { return expected }
  if expected.window is none and calls.is_empty() {
    return Plan { could_sit_out: model_could_sit_out(team, period, now, length) }
  }

  best = model_choice(team, calls)?.start else return expected
  if expected.window is some(found) and found.start < calls[0].start + 10_080 { return expected }
  Plan { ..expected, call: Slot { start: best, length } }
}

test "the plan for any team is the model's" (
  first: Colleague,
  second: Colleague,
  third: Colleague?,
  now: u8,
  extra: u8,
) {
  set_time_limit(120s)
  var team: List<Colleague> = [first, second]
  if third is some(member) { team.push(member) }
  text = List.filled_by(team.size, index => team[index].file_text("p{index}")).join("\n")
  length = 1 + Int(extra)
  actual = make(team_file.parse(text).people, monday + now, length, model_horizon - now)
  drawn = List.filled_by(team.size, index => team[index].drawn("p{index}"))
  expected = model(drawn, Period { start: monday, minutes: model_horizon }, now, length)
  expect actual == expected
}

// Compares the plan for a drawn team with the model's, and returns it.
fn expect_models_plan(seed: Int) -> Plan {
  var rng = random.new(seed)
  period = draw_period(edit rng, days: 15)
  drawn = draw_team(edit rng, period)
  length = [15, 30, 60, rng.between(1, 120), rng.between(120, 480)][rng.below(5)]
  people = team_file.parse(drawn.text).people
  actual = make(people, period.start, length, period.minutes)
  expect actual == model(drawn.people, period, 0, length)
  if actual.call is some(call) { expect_models_takers(people, drawn.people, period, call) }

  // So is the one that's found after stepping past its offer.
  step = actual.offer(period.start, length)?.end() else return actual
  if step + week + length <= period.end() {
    later = make(people, step, length, period.end() - step, has_begun: false)
    expected = model(drawn.people, period, step - period.start, length, is_step: true)
    expect (later.window, later.call) == (expected.window, expected.call)
  }

  actual
}

// A call is taken by all those whom it's hardest on, and a suggested one is hard on somebody.
fn expect_models_takers(people: [Person], team: [DrawnPerson], period: Period, call: Slot) {
  (from, to) = (call.start - period.start, call.end() - period.start)
  scores = team.map(member => member.awkward_minutes()[from..to].sum(score => score else 0))
  var hardest_hit = List<DrawnPerson>()
  for index, member in team {
    if scores[index] == scores.max() { hardest_hit.push(member) }
  }

  takers = turns.takers(people, call.start, to - from)
  expect takers.map(taker => taker.name) == hardest_hit.map(member => member.name)
  for index, member in hardest_hit {
    (until_work, since_work) = (member.distances(1), member.distances(-1))
    furthest = member.minute_of_week[from..to].max_by(at => min(until_work[at], since_work[at]))
      else panic("a call takes some time")
    expect takers[index].turn.start == call.start
    expect (takers[index].turn.side == :early) == (until_work[furthest] < since_work[furthest])
  }
}

test "the plan for a team with every kind of line is the model's" (seed: u32) {
  set_time_limit(120s)
  _ = expect_models_plan(seed)
}

// The test above would show little if nearly every team had a window.
test "drawn teams get windows, calls and neither" {
  set_time_limit(120s)
  plans = List.filled_by(30, seed => expect_models_plan(seed))
  expect plans.count(each => each.window is not none) >= 5
  expect plans.count(each => each.call is not none) >= 5
  expect plans.any(each => not each.could_sit_out.is_empty())
}

test "calls after the searched week never change the plan" (seed: u32) {
  set_time_limit(120s)
  var rng = random.new(seed)
  period = draw_period(edit rng, days: 15)
  var text = draw_team(edit rng, period).text
  people = team_file.parse(text).people
  first = suggestion.first_possible(people, period.start + 1, period.end(), 30) else return
  for member in people {
    if rng.below(2) == 0 { continue }
    at = first + week + [0, 1, rng.below(100 * day)][rng.below(3)]
    text += "call {day_of(at).text()} {time_text(at % day)} UTC early for {member.name}\n"
  }

  expect make(team_file.parse(text).people, period.start, 30, period.minutes)
    == make(people, period.start, 30, period.minutes)
}

// Plans for these people with their turns and without, and compares the two for each last taker.
fn expect_no_turn_backfires(people: [Person], now: Minute, length: Length) {
  without_turns = people.map(member => Person { ..member, turns: [] })
  plain = make(without_turns, now, length, model_horizon).call else return
  call = make(people, now, length, model_horizon).call else panic("the call has gone")
  first = suggestion.first_possible(people, now + 1, now + model_horizon, length)
    else panic("there was a call")
  starts = people.flat_map(member => member.turns.map(turn => turn.start))
  last = starts.filter(start => start < first + week).max() else return
  for member in people.filter(member => member.turns.any(turn => turn.start == last)) {
    expect awkwardness(member, call.start, length) <= awkwardness(member, plain.start, length)
  }
}

test "taking the last call never makes somebody's next one worse" (
  first: Colleague,
  second: Colleague,
  third: Colleague,
) {
  set_time_limit(120s)
  text = [first.file_text("a"), second.file_text("b"), third.file_text("c")].join("\n")
  var people = team_file.parse(text).people
  expect_no_turn_backfires(people, monday, 30)

  // Nor does it if they're the only one who has ever taken a call.
  for edit member in people { member.turns.clear() }
  people[0].turns.push(person.Turn { start: 0, side: :late })
  expect_no_turn_backfires(people, monday, 30)
}
