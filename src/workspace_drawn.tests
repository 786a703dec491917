// Bookings for drawn teams, which are judged by the slow model in drawn_teams.tests.
import io
import random { Rng }
import system { FakeDisk }
import ./clocks
import ./drawn_places { Period, draw_period, utc_text }
import ./drawn_teams { DrawnPerson, draw_team }
import ./helpers { utc }
import ./workspace { Workspace, press_r, team_text }

with Fs, Disk, FileInfo, FileControl = FakeDisk.new()

// Two copies of the program on one drawn team, and the slow model of its people. Neither copy reads
// the file between its own presses of `r`.
data Trial { period: Period, people: List<DrawnPerson>, copies: List<Workspace> }

// Each copy selects the first person, and the second or else a drawn one. It's none for a team of
// one.
fn draw_trial(edit rng: Rng, days: Int, draws_partner: Bool) -> Trial? {
  period = draw_period(edit rng, days)
  drawn = draw_team(edit rng, period)
  if drawn.people.size < 2 { return none }
  io.save("team.txt", drawn.text)
  var copies = List.filled_by(2, _ => Workspace.open("team.txt", clocks.moment_of(period.start)))
  for edit opened in copies {
    opened.state.toggle()
    opened.state.move_cursor(if draws_partner { 1 + rng.below(drawn.people.size - 1) } else { 1 })
    opened.state.toggle()
  }

  Trial { period, people: drawn.people, copies }
}

// Draws which copy books next, and sometimes has it step on first.
fn draw_booker(edit rng: Rng, edit copies: [Workspace]) -> Int {
  index = rng.below(copies.size)
  if rng.below(3) == 0 { _ = copies[index].state.step_forward() }
  index
}

data BookingCounts { saved: Int = 0, already_booked: Int = 0 }

// The slow model judges each line that's added.
fn expect_nobody_is_overbooked(seed: Int) -> BookingCounts {
  var rng = random.new(seed), counts = BookingCounts {}
  var trial = draw_trial(edit rng, days: 15, draws_partner: true) else return counts
  period = trial.period
  for _ in 0..5 {
    booker = draw_booker(edit rng, edit trial.copies)
    edit opened = trial.copies[booker]
    (before, notice) = (team_text(), press_r(edit opened))
    if notice.contains("already booked") { counts.already_booked += 1 }
    row = (team_text().strip_prefix(before) else panic("the file was changed")).lines().first()
      else continue
    start = utc(row[8..24]) - period.start
    expect start >= 0
    counts.saved += 1
    for edit member in trial.people {
      if not row.contains(member.name) { continue }
      for at in start..min(start + 60, period.minutes) {
        expect member.doing[at] is :working | :off and not member.is_booked[at]
        member.is_booked[at] = true
      }
    }
  }

  counts
}

test "nobody is booked twice for a minute, or into their sleep or holiday" (seed: u32) {
  set_time_limit(120s)
  _ = expect_nobody_is_overbooked(seed)
}

test "drawn bookings are saved, and clash" {
  run_as_written()  // Shorter tests run the same code on damaged files.
  set_time_limit(120s)
  counts = List.filled_by(8, seed => expect_nobody_is_overbooked(seed))
  expect counts.sum(each => each.saved) >= 10
  expect counts.sum(each => each.already_booked) >= 2
}

data SeriesCounts { saved: Int = 0, refused_for_later_week: Int = 0, outside_hours: Int = 0 }

// The copies book drawn numbers of weeks. By the slow model, `r` has to add every week if all are
// free, and else nothing. It has to name the first later week that's outside somebody's hours.
fn expect_all_weeks_or_none(seed: Int) -> SeriesCounts {
  var rng = random.new(seed), counts = SeriesCounts {}
  var trial = draw_trial(edit rng, days: 70, draws_partner: false) else return counts
  period = trial.period
  for _ in 0..4 {
    booker = draw_booker(edit rng, edit trial.copies)
    edit opened = trial.copies[booker]
    opened.state.weeks = rng.between(2, 9)
    first = opened.state.offer().slot?.start else continue
    times = if opened.state.plan.call is none { opened.state.weeks } else { 1 }
    starts = List.filled_by(times, nth => first + nth * 7 * 1440)
    minutes = starts.flat_map(start => List.filled_by(60, nth => start + nth - period.start))
    if minutes.any(at => at >= period.minutes) { continue }  // The model ends there.
    blocked = minutes.find_where(at => trial.people[..2].any(member => {
      member.doing[at] is :asleep | :on_holiday or member.is_booked[at]
    }))

    (before, notice) = (team_text(), press_r(edit opened))
    if blocked is some(position) {
      expect notice.starts_with("Couldn't book") and team_text() == before
      expect times == 1 or notice.contains(" in week {position / 60 + 1}, ")
      if position >= 60 { counts.refused_for_later_week += 1 }
      continue
    }

    added = team_text().strip_prefix(before) else panic("the file was changed")
    expect added.lines().filter(row => not row.starts_with("call ")).map(row => Text(row))
      == starts.map(start => "booking {utc_text(start)} 60 minutes with Person 0, Person 1")

    var outside = List<Text>()
    for nth in 1..times {
      for member in trial.people[..2] {
        if minutes[nth * 60..nth * 60 + 60].any(at => member.doing[at] != :working) {
          outside.push("Week {nth + 1} is the first outside {member.name}'s hours")
        }
      }
    }

    if outside.first() is some(sentence) {
      expect notice == "Booked {times} weeks. {sentence}. Press u to undo."
      counts.outside_hours += 1
    } else {
      expect notice.starts_with("Booked") and not notice.contains("outside")
    }

    if times > 1 { counts.saved += 1 }
    for edit member in trial.people[..2] {
      for at in minutes { member.is_booked[at] = true }
    }
  }

  counts
}

test "every week is booked if all of them are free, and otherwise none is" (seed: u32) {
  set_time_limit(120s)
  _ = expect_all_weeks_or_none(seed)
}

test "drawn weeks are saved, and refused" {
  run_as_written()  // Shorter tests run the same code on damaged files.
  set_time_limit(120s)
  counts = List.filled_by(12, seed => expect_all_weeks_or_none(seed))
  expect counts.sum(each => each.saved) >= 5
  expect counts.sum(each => each.refused_for_later_week) >= 2
  expect counts.sum(each => each.outside_hours) >= 1
}
