// Describes a plan in words.
import unicode
import ./calendar { Calendar }
import ./design { Design }
import ./layout { Layout }
import ./notation { duration_text }
import ./sculpture { Sculpture }

pub fn plan_text(sculpture: Sculpture) -> Text {
  design = sculpture.design
  start = "{design.calendar.spell(design.start.date)}, {notation.time_text(design.start.time)}"
  beat = duration_text(design.timing.beat)
  lift = duration_text(design.timing.lift)
  noun = if sculpture.balls == 1 { "ball" } else { "balls" }
  """
    From {start} to Nowruz {design.until}.
    It has {sculpture.balls} {noun}, and needs {sculpture.balls_needed}.

    {month_table(design.calendar)}{days_line(design.calendar)}
    Leap years: {leap_years_text(design)}

    {rail_table(design, sculpture.layout)}
    The lift drops a ball every {beat}, and leaves the tray {lift} before. After a long carry it
    holds the next ball back, and then catches up. Each date is the first with such a carry.

    {carry_table(sculpture)}
    """
}

fn month_table(calendar: Calendar) -> Text {
  var rows: List<List<Text>> = [["month", "days", "leap"]], names: List<Str> = ["name"]
  for index, month in calendar.months {
    leap = if month.leap == month.common { "-" } else { "{month.leap}" }
    rows.push(["{index + 1}", "{month.common}", leap])
    names.push(month.name)
  }

  // The names are added afterward, since `format_table` drops or replaces direction marks.
  var text = ""
  for index, numbers in unicode.format_table(rows, [:right, :right, :right]).lines() {
    text.add("{numbers}  {names[index]}\n")
  }

  text
}

fn days_line(calendar: Calendar) -> Text {
  days = calendar.year_lengths()
  in_leap_year = if days.leap == days.common { "" } else { ", or {days.leap} in a leap year" }
  "Days in a year: {days.common}{in_leap_year}"
}

const most_leap_years = 10  // The plan lists no more than this.

fn leap_years_text(design: Design) -> Text {
  years =
    design.calendar.first_leap_years(design.start.date.year, design.until, most_leap_years + 1)
  if years.is_empty() { return "none" }
  listed = years.map(year => "{year}")
  if years.size <= most_leap_years { return listed.join(" ") }
  last = design.calendar.previous_leap(design.until) else panic("there are leap years before it")
  "{listed[..most_leap_years - 1].join(" ")} ... {last}"
}

fn rail_table(design: Design, layout: Layout) -> Text {
  var rows: List<List<Text>> = [["rail", "holds", "starts with"]]
  for level, count in layout.counts_at(design.start) {
    rail = layout.rails[level]
    holds = if rail.role is :days { "up to {rail.slots}" } else { "{rail.slots}" }
    rows.push([rail.name(), holds, "{count}"])
  }

  unicode.format_table(rows, [:left, :right, :right])
}

fn carry_table(sculpture: Sculpture) -> Text {
  var rows: List<List<Text>> = [["carry to the", "balls", "takes", "lift held", "gates open after"]]
  for carry in sculpture.carries {
    schedule = sculpture.schedule(carry.loads)
    held = schedule.next_drop - sculpture.design.timing.beat
    rows.push([
      carry.name(sculpture.layout),
      "{carry.loads.sum()}",
      duration_text(schedule.finish),
      if held > 0 { duration_text(held) } else { "-" },
      schedule.gates.map(gate => duration_text(gate)).join(" "),
    ])
  }

  unicode.format_table(rows, [:left, :right, :right, :right, :left])
}
