import ./clocks { day }
import ./helpers { daily, date, office_worker, utc }

fn team(zone_names: [Str]) -> List<Person> { zone_names.map(name => office_worker(name)) }

fn best_hour(people: [Person], weights: [Int], from: Str) -> Minute? {
  calls = possible_calls(people, utc(from), utc(from) + week, 60)
  least_awkward(calls, weights, took_last: people.map(_ => false))?.start
}

test "a call is more awkward the further it is from working hours" {
  ada = office_worker("UTC")
  costs = ["06 16:00", "06 16:30", "06 17:00", "06 21:00", "09 12:00"].map(
    start => awkwardness(ada, utc("2027-01-{start}"), 60)
  )
  expect costs[0] == 0 and costs.is_sorted() and Set.of(costs).size == costs.size
  expect awkwardness(ada, utc("2027-01-06 08:00"), 60) == costs[2]
}

test "just after midnight is late for an evening worker" {
  owl = Person { ..office_worker("UTC"), work: daily(5, 15, 8), sleep: daily(7, 2, 8) }
  expect distance_from_work(owl, utc("2027-01-07 00:29")) == Distance { side: :late, minutes: 90 }
}

test "the middle of a break is late, whichever `work` line comes first" {
  morning = Span { start: 9 * hour, length: 3 * hour }
  afternoon = Span { start: 12 * hour + 45, length: 4 * hour }
  work: List<Span> = if each(true, false) { [morning, afternoon] } else { [afternoon, morning] }
  expect furthest_from_work(Person { ..office_worker("UTC"), work }, utc("2027-01-04 12:00"), 45)
    == Distance { side: :late, minutes: 23 }
}

test "the call moves away from whoever counts for more" {
  pair = team(["Europe/Berlin", "America/Los_Angeles"])
  expect best_hour(pair, [2, 1], "2027-01-06 08:00") == utc("2027-01-06 15:00")  // 07:00 in LA
  expect best_hour(pair, [1, 2], "2027-01-06 08:00") == utc("2027-01-06 17:00")  // 18:00 in Berlin
}

test "no weight pushes a call into somebody's sleep" {
  pair = team(["Europe/Helsinki", "America/Los_Angeles"])
  expect best_hour(pair, [1000, 1], "2027-01-06 08:00") == utc("2027-01-06 15:00")  // 07:00 in LA
}

test "a call waits for the weekend to pass" {
  pair = team(["Europe/Berlin", "America/Los_Angeles"])
  expect best_hour(pair, [1, 2], "2027-01-09 08:00") == utc("2027-01-11 17:00")
}

test "the first possible call is after a holiday" {
  var ada = office_worker("UTC")
  ada.holidays.push(:dates(date("2027-01-01"), date("2027-01-31")))
  from = utc("2027-01-06 08:01")
  expect first_possible([ada], from, from + 366 * day, 60) == utc("2027-02-01 07:00")
}

test "there's no call if somebody is always asleep" {
  people = team(["UTC", "Etc/GMT+8", "Etc/GMT-8"])
  expect best_hour(people, [1, 1, 1], "2027-01-06 08:00") is none
  expect first_possible(people, 0, 366 * day, 15) is none
}
