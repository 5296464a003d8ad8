// Describes a plan in words.
import unicode
import ./design { Design }
import ./layout { Layout }
import ./notation
import ./sculpture { Sculpture }

pub fn plan_text(sculpture: Sculpture) -> Text {
  design = sculpture.design
  start = "{design.calendar.spell(design.start.date)}, {notation.time_text(design.start.time)}"
  """
    From {start} to Nowruz {design.until}.
    It has {sculpture.balls.with_noun("ball", "balls")}, and needs {sculpture.balls_needed}.

    {rail_table(design, sculpture.layout)}
    """
}

fn rail_table(design: Design, layout: Layout) -> Text {
  var rows: List<List<Text>> = [["rail", "holds", "starts with"]]
  for level, count in layout.counts_at(design.start) {
    rail = layout.rails[level]
    holds = if rail.role is :days { "up to {rail.slots}" } else { "{rail.slots}" }
    rows.push([rail.name(), holds, "{count}"])
  }

  unicode.format_table(rows, [:left, :right, :right])
}
