// `ballcal run`, with no stop: its listing, its options and the faults that it reveals.
import server/scenarios { CommandResult, run_command, write_file }
import ../main { refused, slow_design, with_tool }
import ./show { expected_drawing }

const expected_run: Str = embed "../../test/expected/run.txt"

test "a run lists the events of a long carry" with scenarios {
  with_tool(() => {
    expect run_command("run nowruz 1410-01-01 --for 70s") == CommandResult { stdout: expected_run }
  })
}

test "a run ends with the drawing that a jump gives" with scenarios {
  with_tool(() => {
    expect run_command("run nowruz 1409-12-27 00:00:13 --for 3d -q").stdout == expected_drawing
  })
}

test "a run that's longer than the calendar stops on the last Nowruz" with scenarios {
  with_tool(() => {
    expect run_command("run nowruz 1499-12-29 23:00 --for 99999999999d -q")
      == run_command("show nowruz 1500-01-01 23:59:59.999")
  })
}

pub fn fault_of(options: Str) -> Text {
  result = run_command("run nowruz {options}")
  expect result.exit_code == 1 and result.stdout.contains("tray │")
  result.stderr
}

test "a run reveals collisions and shortages" with scenarios {
  with_tool(() => {
    expect fault_of("1410-01-01 --no-gates")
      == "ballcal: 1410-01-01 00:00:05: "
        + "collision: ball 41 leaves the 10-minute rail and hits ball 99 in the chute\n"
    expect fault_of("1410-01-01 --no-holds")
      == "ballcal: 1410-01-01 00:01: collision: the lift drops ball 73 into an unfinished carry\n"
    expect fault_of("1409-12-29 23:00 --for 2h --take-out 20")
      == "ballcal: 1409-12-29 23:59:48: shortage: the lift finds the tray empty\n"
    expect run_command("run nowruz 1409-12-29 23:00 --for 2h --take-out 19").exit_code == 0
  })
}

test "a run is listed and drawn up to a collision in the chute" with scenarios {
  with_tool(() => {
    write_file("x", slow_design.replace("chute 1m", "chute 10m"))
    expected = """
      9-01-01 00:00:00.000  the lift drops ball 3
      9-01-01 00:10:00.000  ball 3 tips the 12-hour rail
      9-01-01 00:15:00.000  the 12-hour rail's gate opens for 1 ball
      9-01-01 00:25:00.000  ball 3 tips the day rail

      1 Dey 9, 00:30. Nowruz mobarak!
      The balls haven't settled.

         lift │ waiting
      12-hour │  .
              ↻ tipped, gate shut
          day │  1  2
              ↘ (3) rolling
        month │  4
         year │  6  7  8  9 10 11 12 13  .
      10-year │  .  .  .  .  .  .  .  .  .
          cam │ Esfand, 3 days
        chute │  5
         tray │

      """

    expect run_command("run x 9-01-01 --for 1h --no-gates") == CommandResult {
      exit_code: 1,
      stdout: expected,
      stderr: "ballcal: 9-01-01 00:30: collision: ball 2 leaves the day rail and hits ball 5 in the chute\n",
    }
  })
}

test "a run is listed and drawn up to a drop into an unfinished carry" with scenarios {
  with_tool(() => {
    write_file("x", slow_design.replace("cam 20m", "cam 12h"))
    expected = """
      9-01-01 10:00:00.000  the lift takes ball 5 from the tray

      1 Dey 9, 12:00. Nowruz mobarak!
      The balls haven't settled.

         lift │ tray ────────────────────(5) top
      12-hour │  .
          day │  .  .
        month │  .
         year │  6  7  8  9 10 11 12 13  3
      10-year │  .  .  .  .  .  .  .  .  .
          cam │ turning from Esfand, 3 days
        chute │
         tray │  2  1  4

      """

    expect run_command("run x 9-01-01 09:00 --for 1d --no-holds") == CommandResult {
      exit_code: 1,
      stdout: expected,
      stderr: "ballcal: 9-01-01 12:00: collision: the lift drops ball 5 into an unfinished carry\n",
    }
  })
}

test "a run is drawn where the lift finds the tray empty" with scenarios {
  with_tool(() => {
    write_file("x", slow_design)
    expected = """
      3 Esfand 8, 22:00. 1 day to Nowruz 9
      The balls have settled, and the rails read 8-02-03 12:00.

         lift │ waiting
      12-hour │  2
          day │  3  1
        month │  4
         year │  6  7  8  9 10 11 12 13  .
      10-year │  .  .  .  .  .  .  .  .  .
          cam │ Esfand, 3 days
        chute │
         tray │

      """

    expect run_command("run x 8-01-01 --for 30d --take-out 1 -q") == CommandResult {
      exit_code: 1,
      stdout: expected,
      stderr: "ballcal: 8-02-03 22:00: shortage: the lift finds the tray empty\n",
    }
  })
}

test "a switch applies to a carry that's already under way" with scenarios {
  with_tool(() => {
    expect fault_of("1410-01-01 00:00:01 --no-holds")
      == "ballcal: 1410-01-01 00:01: collision: the lift drops ball 73 into an unfinished carry\n"
    expect fault_of("1410-01-01 00:00:40 --no-gates")
      == "ballcal: 1410-01-01 00:00:40: "
        + "collision: ball 34 leaves the month rail and hits ball 4 in the chute\n"
  })
}

// Balls 14 and 4 will be home at 42s and 42.7s, and the month rail's ball 2.5s after it leaves.
test "a collision names the nearer of two balls" with scenarios {
  with_tool(() => {
    expect fault_of("1410-01-01 00:00:39.849 --no-gates").contains("hits ball 14 ")
    expect fault_of("1410-01-01 00:00:39.851 --no-gates").contains("hits ball 4 ")
  })
}

test "a run's options are checked" with scenarios {
  with_tool(() => {
    expect run_command("run nowruz 1406-01-01 --for 3")
      == refused(2, "--for takes a duration such as 90s, 2h or 365d")
    expect run_command("run nowruz 1405-10-19 09:00 --take-out 65")
      == refused(2, "--take-out is more than the 64 in the tray")
    expect run_command("run nowruz 1406-01-01 --take-out -1")
      == refused(2, "--take-out must be at least 0")
    expect run_command("run nowruz 1406-01-01 --take-out ۲.۵")
      == refused(2, "--take-out has to be an integer")
  })
}

test "--take-out takes Persian digits" with scenarios {
  with_tool(() => {
    write_file("x", "month A 4\nstart 1-1-1\nballs 6\nbeat 24h\n")
    drawing = """
      2 A 1, 12:00. 3 days to Nowruz 2
      The balls have settled, and the rails read 1-01-02 00:00.

       lift │ waiting
        day │ 1 . .
      month │
       year │ 6 . . . . . . . .
        cam │ A, 4 days
      chute │
       tray │ 2 3

      """

    expect run_command("run x 1-1-1 12:00 --for 1d --take-out {each("۲", "2", "+2")} -q")
      == CommandResult { stdout: drawing }
  })
}
