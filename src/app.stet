// What the user is looking at. This module knows nothing about the screen or the disk.
import time
import ./clocks { Minute, quarter_hour }
import ./offer { Offer, Weeks }
import ./person { Person }
import ./plan { Length, Plan }
import ./team_file { Team }

// Dates run from the year 0 to 9999, which leaves a year for the strips on either side of these.
const earliest_look = start_of_year(1)
const latest_look = start_of_year(9999)

// A search looks a year past its step.
const latest_step = start_of_year(9998)

fn start_of_year(year: time.Year) -> Minute {
  time.Date { year, month: 1, day: 1 }.day_number() * clocks.day
}

pub type App {
  pub readonly team: Frozen<Team>,
  pub readonly now: Moment,
  // The position of the person that the keys act on.
  pub readonly cursor: Size = 0,
  // How many minutes past the present the strips are turned to.
  pub readonly ahead: Int = 0,
  pub readonly is_selected: List<Bool>,
  pub readonly length: Length,
  // The end of each offer that the user has stepped past. The plan is searched for from the last.
  pub readonly steps: List<Minute> = [],
  pub readonly plan: Plan,
  // How many weeks running the user wants a window to be booked for. The plan doesn't depend on it.
  pub weeks: Weeks = 1,
  // What came of the last key that used the file, or that couldn't do its job.
  pub notice: Text? = none,
  pub shows_help: Bool = false,
}
  claim @cursor < @team.people.size and @is_selected.size == @team.people.size

  // The plan is always the one for the present minute or the last step, and the people who are
  // selected now.
  claim @plan == plan_for(@team, @is_selected, clocks.minute_of(@now), @steps.last(), @length)
  claim every step in @steps { clocks.minute_of(@now) < step }
  claim if @plan.next() is some(next) { clocks.minute_of(@now) <= next.start }

fn plan_for(team: Team, is_selected: [Bool], now: Minute, step: Minute?, length: Length) -> Plan {
  // It looks a whole year ahead, even a leap year.
  claim result == plan.make(
    selected_people(team, is_selected),
    step else now,
    length,
    horizon: 366 * 24 * 60,
    has_begun: step is none,
  )

  plan.make(selected_people(team, is_selected), step else now, length, has_begun: step is none)
}

fn selected_people(team: Team, is_selected: [Bool]) -> List<Person> {
  require is_selected.size == team.people.size

  claim result == range_list(0, team.people.size)
    .filter(index => is_selected[index])
    .map(index => team.people[index])

  var people = List<Person>()
  for index, member in team.people {
    if is_selected[index] { people.push(member) }
  }

  people
}

pub fn App.new(take team: Team, now: Moment) -> App {
  claim result.length == team.meeting and not result.is_selected.has(true)

  is_selected = List.filled(team.people.size, false)
  length = team.meeting
  first_plan = plan_for(team, is_selected, clocks.minute_of(now), none, length)
  App { team: Frozen.of(team), now, is_selected, length, plan: first_plan }
}

// What the plan is searched for, apart from the steps.
data Search { team: Frozen<Team>, is_selected: List<Bool>, length: Length, now: Moment }

fn App.search(self) -> Search {
  Search { team: @team, is_selected: @is_selected, length: @length, now: @now }
}

// This is the only way to change the search, the steps or the plan, so they always agree. It goes
// back to the first offer unless it's given steps, and forgets any that the present has reached.
fn App.replan(edit self, take search: Search, take steps: List<Minute> = []) {
  require @cursor < search.team.people.size == search.is_selected.size

  Search { team, is_selected, length, now } = take search
  minute = clocks.minute_of(now)
  to_come = steps.filter(step => minute < step)
  found = plan_for(team, is_selected, minute, to_come.last(), length)
  self = App { ..self, team, is_selected, length, now, steps: to_come, plan: found }
}

// Keeps the selection and the cursor on the same people, by name.
pub fn App.replace_team(edit self, take team: Team) {
  claim identical(@team.value, team)
  claim every index, member in team.people {
    @is_selected[index] == any before in (old self).selected() { before.name == member.name }
  }

  // A length that was set with the keys lasts until the file's own is changed.
  claim @length == if team.meeting == old @team.meeting { old @length } else { team.meeting }

  names = Set.of(@selected().map(member => member.name))
  is_selected = team.people.map(member => names.has(member.name))
  cursor = team.people.find_where(member => member.name == @team.people[@cursor].name) else 0
  length = if team.meeting == @team.meeting { @length } else { team.meeting }
  is_same_search = length == @length and is_selected.count(is_in => is_in) == names.size
  steps = if is_same_search { copy @steps } else { [] }
  @cursor = 0  // Until the team has changed, it has to be a position that both teams have.
  @replan(Search { team: Frozen.of(team), is_selected, length, now: @now }, steps)
  @cursor = cursor
  if @plan.next() is none { @return_to_first_offer() }
}

pub fn App.minute(self) -> Minute { clocks.minute_of(@now) }

pub fn App.selected(self) -> List<Person> { selected_people(@team, @is_selected) }

pub fn App.offer(self) -> Offer {
  // It never starts before the present minute.
  claim if result.slot is some(slot) { @minute() <= slot.start }
  claim result.names == @selected().map(member => member.name)

  // This runs for every frame, so it doesn't copy whole people as `selected` does.
  var names = List<Text>()
  for index, member in @team.people {
    invariant names
      == range_list(0, index)
        .filter(at => @is_selected[at])
        .map(at => @team.people[at])
        .map(each => each.name)

    if @is_selected[index] { names.push(member.name) }
  }

  // Awkward calls go by turns, so a suggested call is never repeated.
  is_suggested_call = @plan.call is not none
  weeks = if is_suggested_call { 1 } else { @weeks }
  Offer {
    slot: @plan.offer(@steps.last() else @minute(), @length),
    names,
    weeks,
    is_suggested_call,
  }
}

// Searches again from the end of the offer. Returns false if that finds nothing.
pub fn App.step_forward(edit self) -> Bool {
  claim if result {
    (old self).offer().slot is some(passed)
      and @steps == old @steps + [passed.end()]
      and @plan.next() is not none
  } else {
    identical(self, old self)
  }

  step = @offer().slot?.end() else return false
  if step > latest_step { return false }
  prove (@steps + [step]).all(each => @minute() < each)  // So none of them is forgotten.
  var later = self
  later.replan(@search(), @steps + [step])
  if later.plan.next() is none { return false }
  self = later
  true
}

pub fn App.step_back(edit self) {
  if not @steps.is_empty() { @replan(@search(), @steps[..@steps.size - 1]) }
}

pub fn App.return_to_first_offer(edit self) {
  claim @steps.is_empty()
  claim identical(self, App { ..old self, steps: @steps, plan: @plan })

  if not @steps.is_empty() { @replan(@search()) }
}

pub fn App.set_time(edit self, now: Moment) {
  claim @now == now and @is_selected == old @is_selected and @length == old @length

  if clocks.minute_of(now) == @minute() {
    @now = now
  } else {
    @replan(Search { ..@search(), now }, @steps)
  }
}

// What the keys do that can lead to another offer.
pub type Choice =
  | move_cursor(rows: Int)
  | toggle
  | toggle_all
  | lengthen
  | shorten
  | step_forward
  | step_back
  | weeks(Weeks)

pub fn App.choose(edit self, choice: Choice) {
  match choice {
    :move_cursor(rows) => @move_cursor(rows)
    :toggle => @toggle()
    :toggle_all => @toggle_all()
    :lengthen => @lengthen()
    :shorten => @shorten()
    :step_forward => if not @step_forward() { @notice = "There's nothing later to offer." }
    :step_back => @step_back()
    :weeks(weeks) => @weeks = weeks
  }
}

pub fn App.move_cursor(edit self, rows: Int) {
  @cursor = (@cursor + rows).clamp(0, @team.people.size - 1)
}

pub fn App.toggle(edit self) {
  var is_selected = copy @is_selected
  is_selected[@cursor] = not is_selected[@cursor]
  @select(is_selected)
}

// Selects everyone, or nobody if everyone is selected already.
pub fn App.toggle_all(edit self) {
  @select(List.filled(@is_selected.size, @is_selected.has(false)))
}

fn App.select(edit self, take is_selected: List<Bool>) {
  require is_selected.size == @is_selected.size

  claim @steps.is_empty()

  @replan(Search { ..@search(), is_selected })
}

pub fn App.lengthen(edit self) { @try_length((@length + 1).round_up(quarter_hour)) }

pub fn App.shorten(edit self) { @try_length((@length - 1) / quarter_hour * quarter_hour) }

// At either end of the range, the key does nothing.
fn App.try_length(edit self, minutes: Int) {
  length = Length.of(minutes) else return
  @replan(Search { ..@search(), length })
}

pub fn App.look_ahead(edit self, minutes: Int) {
  @ahead = (@minute() + @ahead + minutes).clamp(earliest_look, latest_look) - @minute()
}

pub fn App.look_at_now(edit self) { @ahead = 0 }

pub fn App.look_at_plan(edit self) {
  if @plan.next() is some(next) { @ahead = next.start - @minute() }
}
