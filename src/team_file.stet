// Reads the file in which a team describes itself. README.md has its format.
import unicode
import ./booking { Booking }
import ./clocks { Clocks }
import ./diary { Diary, Slot }
import ./notation { Mistake, expected }
import ./person { Holiday, Person, Place, Span }
import ./plan { Length }

// A longer stretch without sleep means that a night has been left out.
const most_hours_awake = 30

pub type Team {
  pub readonly people: List<Person> where not it.is_empty(),
  pub readonly meeting: Length,
  // These are in the order of the file. Each is in its attendees' diaries too.
  pub readonly bookings: List<Booking>,
}
  // Nobody goes more than 30 hours without protected sleep.
  claim every member in @people { person.sleeps_within(member.sleep, 30 * 60) }

pub data Invalid { line_number: Int?, message: Text }

pub Invalid is Shown {
  fn text(self) -> Text {
    if @line_number is some(number) { "line {number}: {@message}" } else { @message }
  }
}

type Line { number: Int, keyword: Text, value: Text }

fn Line.invalid(self, message: Str) -> Invalid { Invalid { line_number: @number, message } }

// Runs `read`, and blames this line for any mistake that it finds.
fn Line.blame<T: Owned>(self, read: fn() -> T fails Mistake) -> T {
  read() catch mistake { fail @invalid(mistake.message) }
}

// A `place` or a `person` line, and the lines that follow it.
type Section { heading: Line, body: List<Line> = [] }

type Outline {
  places: List<Section> = [],
  people: List<Section> = [],
  calls: List<Line> = [],
  bookings: List<Line> = [],
  meetings: List<Line> = [],
}

pub fn parse(text: Str) -> Team {
  outline = read_outline(text)
  var places = Map<Text, Frozen<Place>>()
  for section in outline.places { places[section.key()] = Frozen.of(read_place(section)) }

  var people = Map<Text, Person>()
  for section in outline.people { people[section.key()] = read_person(section, places) }
  for line in outline.calls { read_call(line, edit people) }
  bookings = outline.bookings.map(line => read_booking(line, people))
  fill_diaries(edit people, bookings)

  if people.is_empty() {
    fail Invalid { line_number: none, message: "it has no `person` line" }
  }

  Team { people: people.values(), meeting: read_meeting(outline.meetings), bookings }
}

fn read_meeting(lines: [Line]) -> Length {
  match lines {
    [] => clocks.hour
    [line] => line.blame(() => notation.meeting_length(line.value))
    [_, second, ..] => fail second.invalid("there can only be one `meeting` line")
  }
}

fn Section.key(self) -> Text { unicode.name_key(@heading.value) }

// Leaves out blank lines and comments, and puts one space between words.
fn read_lines(text: Str) -> List<Line> {
  var lines = List<Line>()
  for index, line in text.trim_prefix("\u{feff}").lines() {
    words = line.cut('#').0.words().list()
    if words.is_empty() { continue }
    lines.push(Line { number: index + 1, keyword: words[0], value: words[1..].join(" ") })
  }

  lines
}

fn read_outline(text: Str) -> Outline {
  var outline = Outline {}, is_in_place = false
  for line in read_lines(text) {
    match line.keyword {
      "call" => outline.calls.push(line)
      "booking" => outline.bookings.push(line)
      "meeting" => outline.meetings.push(line)
      "place" | "person" => {
        is_in_place = line.keyword == "place"
        edit sections = if is_in_place { outline.places } else { outline.people }
        sections.push(Section { heading: line })
      }
      else => {
        edit sections = if is_in_place { outline.places } else { outline.people }
        edit section = sections.last() else fail line.unexpected("place or person")
        section.body.push(line)
      }
    }
  }

  check_names(outline.places)
  check_names(outline.people)
  outline
}

fn Line.unexpected(self, keywords: Str) -> Invalid {
  @invalid(expected(keywords, @keyword).message)
}

fn check_names(sections: [Section]) {
  var seen = Set<Text>()
  for section in sections {
    heading = section.heading
    if heading.value.is_empty() { fail heading.invalid("this {heading.keyword} needs a name") }
    if not seen.add(section.key()) { fail heading.invalid("{heading.value} is listed twice") }
  }
}

fn read_place(section: Section) -> Place {
  var rules: Clocks? = none, holidays = List<Holiday>()
  for line in section.body {
    match line.keyword {
      "clock" => {
        if rules is not none { fail line.invalid("use `change` for a place's later rules") }
        rules = Clocks(line.blame(() => notation.clock_rules(line.value)))
      }
      "change" => {
        edit current = rules else fail line.invalid("a `clock` line has to come first")
        line.blame(() => read_change(edit current, line.value))
      }
      "holiday" => holidays.push(line.blame(() => notation.holiday(line.value)))
      else => fail line.unexpected("clock, change or holiday")
    }
  }

  Place { name: section.heading.value, clocks: rules else fail section.lacks("clock"), holidays }
}

fn Section.lacks(self, keyword: Str) -> Invalid {
  @heading.invalid("{@heading.value} needs a line that begins with `{keyword}`")
}

// Reads "2027-11-07 02:00 to UTC-7".
fn read_change(edit place_clocks: Clocks, text: Str) {
  words = text.words().list()
  [date, time, "to", _, ..] = words else fail expected("DATE TIME to CLOCK", text)
  minute = clocks.MinuteOfDay.of(notation.time_of_day(time))
    else fail expected("a time before 24:00", time)
  (on, rules) = (notation.date(date), notation.clock_rules(words[3..].join(" ")))
  place_clocks.change(on, minute, rules) catch problem { fail Mistake { message: problem.message } }
}

fn read_person(section: Section, places: Map<Text, Frozen<Place>>) -> Person {
  claim if succeeds { person.sleeps_within(result.sleep, 30 * 60) }

  var place: Frozen<Place>? = none
  var work = List<Span>(), sleep = List<Span>(), holidays = List<Holiday>()
  for line in section.body {
    match line.keyword {
      "in" => {
        if place is not none { fail line.invalid("a person can only be in one place") }
        place = places.get(unicode.name_key(line.value))
          else fail line.invalid("there's no place called \"{line.value}\"")
      }
      "work" => work.append(read_spans(line, apart_from: sleep))
      "sleep" => sleep.append(read_spans(line, apart_from: work))
      "holiday" => holidays.push(line.blame(() => notation.holiday(line.value)))
      else => fail line.unexpected("in, work, sleep or holiday")
    }
  }

  if work.is_empty() { fail section.lacks("work") }

  // A default could protect the wrong hours for somebody who never noticed it.
  waking = person.longest_waking(sleep) else fail section.lacks("sleep")
  home = place else fail section.lacks("in")
  if waking.length > most_hours_awake * clocks.hour { fail section.lacks_sleep(waking) }
  Person { name: section.heading.value, place: home, work, sleep, holidays }
}

fn Section.lacks_sleep(self, waking: person.Waking) -> Invalid {
  (from, to) = (notation.week_time(waking.start), notation.week_time(waking.start + waking.length))
  problem = "goes more than {most_hours_awake} hours without sleep"
  @heading.invalid("{@heading.value} {problem}, from {from} to {to}")
}

fn read_spans(line: Line, apart_from: [Span]) -> List<Span> {
  spans = line.blame(() => notation.spans(line.value))
  if spans.any(span => apart_from.any(other => span.overlaps(other))) {
    fail line.invalid("working hours and sleeping hours overlap")
  }

  spans
}

fn read_call(line: Line, edit people: Map<Text, Person>) {
  (name, turn) = line.blame(() => notation.turn(line.value))
  edit member = people.get(unicode.name_key(name)) else fail line.unknown_person(name)
  member.turns.push(turn)
}

fn Line.unknown_person(self, name: Str) -> Invalid {
  @invalid("there's no person called \"{name}\"")
}

fn read_booking(line: Line, people: Map<Text, Person>) -> Booking {
  (written, slot) = line.blame(() => notation.booking(line.value))
  var names = Set<Text>()
  for name in written {
    member = people.get(unicode.name_key(name)) else fail line.unknown_person(name)
    if not names.add(member.name) { fail line.invalid("{name} is listed twice") }
  }

  Booking { slot, names: names.keys() }
}

fn fill_diaries(edit people: Map<Text, Person>, bookings: [Booking]) {
  var slots = Map<Text, List<Slot>>()
  for each in bookings {
    for name in each.names { slots.get_or_insert(name, []).push(each.slot) }
  }

  for _, edit member in people {
    if slots.get(member.name) is some(own) { member.diary = Diary(own) }
  }
}
