// `ballcal plan`: what a plan says, and which designs are rejected.
import server/scenarios { CommandResult, run_command, write_file }
import ../main { refused, with_tool }
import ../samples

const expected_plan: Str = embed "../../test/expected/plan.txt"

test "the sample's plan" with scenarios {
  with_tool(() => {
    expect run_command("plan nowruz") == CommandResult { stdout: expected_plan }
  })
}

test "a plan shows a month that was misread, and its leap years" with scenarios {
  with_tool(() => {
    write_file(
      "x",
      "month Shevat 3\nmonth Adar 2 29\nleap 2\ncycle 3\nstart 5-2-1\nuntil 35\nballs 1200\nbeat 24h\n",
    )
    expected = """
      From 1 Adar 5, 00:00 to Nowruz 35.
      It has 1200 balls, and needs 41.

      month  days  leap  name
          1     3     -  Shevat
          2     2    29  Adar
      Days in a year: 5, or 32 in a leap year
      Leap years: 5 8 11 14 17 20 23 26 29 32

      rail        holds  starts with
      day      up to 28            0
      month           1            1
      year            9            5
      10-year         9            0

      The lift drops a ball every 24h, and leaves the tray 12s before. After a long carry it
      holds the next ball back, and then catches up. Each date is the first with such a carry.

      carry to the              balls  takes  lift held  gates open after
      month rail on 6-02-01         2   7.9s          -  2.5s
      year rail on 7-01-01          2   7.2s          -  2.5s 5s
      year rail on 6-01-01         29  26.1s          -  2.5s 22.6s
      10-year rail on 10-01-01     11  14.1s          -  2.5s 5s 7.5s
      10-year rail on 30-01-01     38  30.4s          -  2.5s 22.6s 23.8s

      """

    expect run_command("plan x") == CommandResult { stdout: expected }
  })
}

test "a plan shows a Persian name, and says that it meets no leap year" with scenarios {
  with_tool(() => {
    write_file("x", "month Bahar 2\nmonth اسفند ۲ ۳\nleap 3 7\nstart 4-1-1\nuntil 7\nbeat 24h\n")
    expected = """
      From 1 Bahar 4, 00:00 to Nowruz 7.
      It has 9 balls, and needs 9.

      month  days  leap  name
          1     2     -  Bahar
          2     2     3  اسفند
      Days in a year: 4, or 5 in a leap year
      Leap years: none

      rail     holds  starts with
      day    up to 2            0
      month        1            0
      year         9            4

      The lift drops a ball every 24h, and leaves the tray 12s before. After a long carry it
      holds the next ball back, and then catches up. Each date is the first with such a carry.

      carry to the           balls  takes  lift held  gates open after
      month rail on 4-02-01      1   7.2s          -  2.5s
      year rail on 5-01-01       2   7.2s          -  2.5s 5s

      """

    expect run_command("plan x") == CommandResult { stdout: expected }
  })
}

test "a plan shows a calendar with no leap years, and its thousands of balls without a comma"
    with scenarios {
  with_tool(() => {
    write_file("x", "month Long Winter 10000\nmonth Thaw 2 2\nstart 1-1-1\nbeat 24h\n")
    expected = """
      From 1 Long Winter 1, 00:00 to Nowruz 2.
      It has 10001 balls, and needs 10001.

      month   days  leap  name
          1  10000     -  Long Winter
          2      2     -  Thaw
      Days in a year: 10002
      Leap years: none

      rail        holds  starts with
      day    up to 9999            0
      month           1            0
      year            9            1

      The lift drops a ball every 24h, and leaves the tray 12s before. After a long carry it
      holds the next ball back, and then catches up. Each date is the first with such a carry.

      carry to the           balls    takes  lift held  gates open after
      month rail on 1-02-01   9999  7005.8s          -  2.5s
      year rail on 2-01-01       2     7.2s          -  2.5s 5s

      """

    expect run_command("plan x") == CommandResult { stdout: expected }
  })
}

// After a month of 30 days the cam starts to turn at 50.2s, and a gap has to follow it.
test "a lift that's just in time isn't called held" with scenarios {
  with_tool(() => {
    (cam, held) = each(("9.1s", "-"), ("9.101s", "0.001s"))
    write_file("x", samples.nowruz_text.replace("cam 4s", "cam {cam}"))
    row = run_command("plan x").stdout.lines().first_where(line => line.contains("1405-11-01"))
    expect row?.words().get(6) == held
  })
}

test "a design that doesn't count its balls gets as many as it needs, if there are that many"
    with scenarios {
  with_tool(() => {
    write_file("x", samples.nowruz_text.replace("balls 110", ""))
    expect run_command("plan x").stdout.contains("It has 100 balls, and needs 100.")
    write_file("x", "month A 65535\nstart 1-1-1")
    expect run_command("plan x").stderr.contains("needs 65573 balls and there are only 65535")
  })
}

test "a design is rejected if it's one ball short" with scenarios {
  with_tool(() => {
    write_file("x", samples.nowruz_text.replace("balls 110", "balls 100"))
    expect run_command("plan x").exit_code == 0
    write_file("x", samples.nowruz_text.replace("balls 110", "balls 99"))
    reason = "the lift would run empty after 1498-12-30 23:59, "
      + "since the calendar needs 100 balls and there are only 99"
    expect run_command("plan x") == refused(1, "the design is rejected: {reason}")
  })
}

test "a design is rejected if it's too slow" with scenarios {
  with_tool(() => {
    // The sixth rail is level again after 2.5s, 85 gaps and 5 stretches of the chute.
    // The next ball keeps another gap behind that.
    write_file("x", samples.nowruz_text.replace("gap 700ms", "gap 6s"))
    reason = "after the carry to the 10-year rail on 1410-01-01, the next ball can't drop for "
      + "521s, but it has to within 492s for the lift to catch up"
    expect run_command("plan x") == refused(1, "the design is rejected: {reason}")

    write_file("x", samples.nowruz_text.replace("lift 12s", "lift 61s"))
    slow = "a ball is due every 1m, but the lift and the first ramp can only pass one every 61s"
    expect run_command("plan x") == refused(1, "the design is rejected: {slow}")
  })
}

test "a design that can't be read" with scenarios {
  with_tool(() => {
    expect run_command("plan x") == refused(2, "\"x\": no such file or folder")
    write_file("x", "month A 3\nballs many")
    expect run_command("plan x") == refused(2, "x:2: balls takes a number from 1 to 65535")
    write_file("x", "")
    expect run_command("plan x") == refused(2, "x: there's no month line")
  })
}
