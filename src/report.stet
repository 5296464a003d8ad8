// Describes a plan in words.
import unicode
import ./design { Design }
import ./layout { Layout }
import ./notation

pub fn plan_text(design: Design, layout: Layout) -> Text {
  start = "{design.calendar.spell(design.start.date)}, {notation.time_text(design.start.time)}"
  "From {start} to Nowruz {design.until}.\n\n{rail_table(design, layout)}"
}

fn rail_table(design: Design, layout: Layout) -> Text {
  var rows: List<List<Text>> = [["rail", "holds", "starts with"]]
  for level, count in layout.counts_at(design.start) {
    rail = layout.rails[level]
    holds = if rail.role is :days { "up to {rail.slots}" } else { "{rail.slots}" }
    rows.push([rail.name(), holds, "{count}"])
  }

  unicode.format_table(rows, [:left, :right, :right])
}
