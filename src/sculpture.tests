// A carry to the day rail lets the next ball drop after 2.5s + 4 * 0.5s + the lift's time.
fn with_lift(lift: Str) -> Design {
  design.parse("month A 2\nstart 1-1-1\nbeat 12h\nlift {lift}")
}

test "the lift may be late if it can catch up before the next carry" {
  expect accept(with_lift("43197.75s")).balls == 4
  expect accept(with_lift("43197.751s")) fails :carry_too_long("day rail", 43_202_251, 43_202_249)
}

test "a lift that's slower than the beat is rejected" {
  expect accept(with_lift("13h")) fails :beat_too_short(43_200_000, 46_800_000)
}

// The cam starts after 2.5s and one gap, and another gap has to follow it.
test "with one ball a day, the lift can't be late at all" {
  text = "month A 2\nmonth B 2\nstart 1-1-1\nbeat 24h\n"
  expect accept(design.parse("{text}cam 86396.1s")).balls == 4
  expect accept(design.parse("{text}cam 86396.101s")) fails :carry_too_long(
    "month rail on 1-02-01",
    86_400_001,
    86_400_000,
  )
}
