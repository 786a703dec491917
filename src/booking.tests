import ./helpers { example_team, utc }
import ./team_file

test "a booking clashes with a single minute of an attendee's sleep, holiday or other booking" {
  people =
    team_file.parse("{example_team}booking 2027-02-11 12:00 UTC 30 minutes with Oliver").people
  (start, obstacle) = each(
    ("11 06:59", some(Obstacle.asleep)),
    ("11 07:00", none),
    ("11 11:00", none),
    ("11 11:01", some(Obstacle.booked)),
    ("11 12:29", some(Obstacle.booked)),
    ("11 12:30", none),
    ("15 12:00", some(Obstacle.on_holiday)),
  )
  slot = Slot { start: utc("2027-02-{start}"), length: 60 }
  expect Booking { slot, names: ["Amara", "OLIVER"] }.clash(people)
    == obstacle.map(found => Clash { name: "Oliver", obstacle: found })
  expect Booking { slot, names: ["Amara", "Priya"] }.clash(people) is none
}
