import ./design { BallCount }
import ./sculpture

test "a plan writes its numbers of balls as a design does" (days: u16, balls: BallCount) {
  length = Int(days) % balls + 1
  text = "month A {length}\nstart 0-1-1\nbeat 24h\nballs {balls}"
  plan = plan_text(sculpture.accept(design.parse(text)))
  noun = if balls == 1 { "ball" } else { "balls" }
  expect plan.lines()[1] == "It has {balls} {noun}, and needs {length}."
  expect plan.words().all(word => not word.trim_suffix(",").has(','))
}

// Returns the part of a plan that's between its first two lines and the rails.
fn calendar_shown(text: Str) -> List<Text> {
  plan = plan_text(sculpture.accept(design.parse("{text}\nbeat 24h")))
  plan.split_text("\n\n").list()[1].lines().map(line => "{line}")
}

test "the months' columns are as wide as their widest entries" {
  expect calendar_shown("month A 10000 1\nmonth B 2 12345\nleap 1\nstart 1-1-1")[..4] == [
    "month   days   leap  name",
    "    1  10000      1  A",
    "    2      2  12345  B",
    "Days in a year: 10002, or 12346 in a leap year",
  ]
}

test "a leap year's days aren't given if its months add up to the same" {
  expect calendar_shown("month A 2 3\nmonth B 3 2\nleap 1\nstart 1-1-1")[3] == "Days in a year: 5"
}

test "a month's name is shown just as it was read" {
  name = each("Five Gathas", "اردی\u{200c}بهشت", "دی\u{200f}", "\u{2067}دی\u{2069}", "A\u{a0}")
  expect calendar_shown("month {name} 2\nstart 1-1-1")[1] == "    1     2     -  {name}"
}
