// Draws a stretch of time as a row of cells, which slide past a line that marks the present.
import extra/tui { Frame, Style }
import ./clocks { Interval, Minute, hour }
import ./person { Activity, Person }
import ./plan { Plan }
import ./window
import ./wording

// How many minutes one cell stands for, and how far apart the hours are labeled.
data Scale { cell: Int, label: Int }

const scales = [
  Scale { cell: 5, label: hour },
  Scale { cell: 10, label: hour },
  Scale { cell: 15, label: hour },
  Scale { cell: 20, label: 2 * hour },
  Scale { cell: 30, label: 3 * hour },
  Scale { cell: 60, label: 6 * hour },
]

// A strip shows about a day, where the screen is wide enough.
const least_shown = 22 * hour

// Maps the columns from `left` up to `right` to times. The line at `now_column`, which may be off
// the screen, sits between two cells and takes no time itself.
pub type Axis { left: Int, right: Int, now: Minute, now_column: Int, scale: Scale }

// Puts the time that's `ahead` minutes from now a quarter of the way along.
pub fn Axis.new(left: Int, right: Int, now: Minute, ahead: Int) -> Axis {
  cells = right - left
  scale = scales.first_where(each => each.cell * cells >= least_shown) else scales[scales.size - 1]
  Axis { left, right, now, now_column: left + cells / 4 - ahead.floor_div(scale.cell), scale }
}

// A cell shows what's so at its first minute.
data Cell { column: Int, start: Minute, end: Minute }

fn Axis.cells(self) -> List<Cell> {
  var cells = List<Cell>()
  for column in @left..@right {
    if column == @now_column { continue }
    index = column - @now_column - if column > @now_column { 1 } else { 0 }
    start = @now + index * @scale.cell
    cells.push(Cell { column, start, end: start + @scale.cell })
  }

  cells
}

pub data Look { glyph: Str, color: tui.Color }

// The glyphs differ too, for a terminal without colors.
pub table look(activity: Activity) -> Look {
  :working    => Look { glyph: "█", color: :green }
  :off        => Look { glyph: "░", color: :yellow }
  :on_holiday => Look { glyph: "~", color: :magenta }
  :asleep     => Look { glyph: "·", color: :blue }
}

pub const booked_look = Look { glyph: "▓", color: :red }

const line_style = Style { color: :red, bold: true }

pub fn Axis.draw_line(self, edit frame: Frame, row: Int) {
  if @left <= @now_column < @right { frame.put(@now_column, row, "│", line_style) }
}

// Says where the present is, and how far from it the rest of the strip lies.
pub fn Axis.draw_ruler(self, edit frame: Frame, row: Int) {
  (column, marker) = if @now_column < @left {
    (@left, "◂ now")
  } else if @now_column >= @right {
    (@right - 5, "now ▸")
  } else {
    (@now_column, "▼ now")
  }

  frame.put(column, row, marker, line_style)

  var labels = List<Label>()
  for cell in @cells() {
    distance = cell.start - @now
    if distance == 0 or distance % (12 * @scale.cell) != 0 { continue }
    label = "{if distance < 0 { "-" } else { "+" }}{wording.length(distance.abs())}"
    if cell.column + label.size < column or cell.column > column + marker.char_count() {
      labels.push(Label { column: cell.column, text: label })
    }
  }

  @put_labels(edit frame, row, labels)
}

pub const shared_look = Look { glyph: "━", color: :cyan }
pub const call_look = Look { glyph: "◆", color: :red }

// Marks the free time that these people share, and any call that's suggested.
pub fn Axis.draw_together(self, edit frame: Frame, row: Int, people: [Person], offered: Plan) {
  @draw_line(edit frame, row)
  call = offered.call.map(slot => slot.interval())
  for cell in @cells() {
    mark = if cell.marks(call) {
      call_look
    } else if cell.marks(offered.window) or window.all_free(people, cell.start) {
      shared_look
    } else {
      continue
    }

    frame.put(cell.column, row, mark.glyph, Style { color: mark.color, dim: cell.start < @now })
  }
}

// A stretch that's shorter than a cell still gets one.
fn Cell.marks(self, stretch: Interval?) -> Bool {
  stretch is some(Interval { start, end }) and start <= @start < max(end, start + @end - @start)
}

// A booking that has no cell's first minute still gets the cell that it's in.
fn Cell.is_booked(self, member: Person) -> Bool {
  member.is_booked(@start)
    or member.diary.near(@start, @end).any(slot => @start < slot.start and slot.end() <= @end)
}

// Draws somebody's day on one row, with `highlight` picked out, and their local hours on the next.
pub fn Axis.draw_day(self, edit frame: Frame, row: Int, member: Person, highlight: Interval?) {
  @draw_line(edit frame, row)
  @draw_line(edit frame, row + 1)
  var days = List<Label>(), hours = List<Label>()
  for cell in @cells() {
    Look { glyph, color } = if cell.is_booked(member) {
      booked_look
    } else {
      look(member.activity(cell.start))
    }

    is_highlighted = highlight is some(Interval { start, end }) and start <= cell.start < end
    style = Style { color: if is_highlighted { :cyan } else { color }, dim: cell.start < @now }
    frame.put(cell.column, row, glyph, style)

    (before, local) = (member.local(cell.start - @scale.cell), member.local(cell.start))
    if local.date != before.date {
      // If the clocks go back over midnight, a day's name moves along to clear the last one.
      column = if days.last() is some(last) {
        max(cell.column, last.end() + 1)
      } else {
        cell.column
      }

      days.push(Label {
        column,
        text: wording.local_time(local, "%a"),
        style: Style { bold: true },
      })
    } else if local.minute / @scale.label != before.minute / @scale.label {
      hours.push(Label { column: cell.column, text: "{local.minute / hour}" })
    }
  }

  // Of two hours that touch, the earlier is the one that the clocks jumped into partway.
  @put_labels(edit frame, row + 1, days + hours.reversed())
}

data Label { column: Int, text: Text, style: Style = Style { dim: true } }

// The first column after it.
fn Label.end(self) -> Int { @column + @text.size }

fn Label.touches(self, other: Label) -> Bool { @column <= other.end() and other.column <= @end() }

// Leaves out a label that doesn't fit, since half of 18 would read as 1. It does the same with one
// that touches an earlier one in the list, since 3 and 4 would read as 34.
fn Axis.put_labels(self, edit frame: Frame, row: Int, labels: [Label]) {
  var shown = List<Label>()
  for label in labels {
    if label.end() > @right or shown.any(other => label.touches(other)) { continue }
    frame.put(label.column, row, label.text, label.style)
    shown.push(label)
  }
}
