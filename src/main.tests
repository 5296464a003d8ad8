// These tests run the real main on a simulated machine. They're of what the commands share: reading
// a design, a stop's reading and the arguments. Each command's own tests are in src/commands/.
import server/scenarios { CommandResult, run_command, write_file }
import ./samples

pub fn with_tool(scene: fn()) {
  scenarios.run(main, autostart: false, files: [("nowruz", samples.nowruz_text)], scene)
}

pub fn refused(exit_code: u8, message: Str) -> CommandResult {
  CommandResult { exit_code, stderr: "ballcal: {message}\n" }
}

// Runs a command with a reading, which is one argument even if it has a space.
pub fn run_stopped(command: Str, reading: Str) -> CommandResult {
  run_command("{command} --stopped '{reading}'")
}

// Two balls a day, and parts so slow that a carry takes an hour.
pub const slow_design = "month Dey 2\nmonth Esfand 2 3\nleap 8\nstart 8-01-01\nuntil 10\nbeat 12h\n"
  + "lift 2h\nramp 10m\ntip 5m\ngap 7m\nchute 1m\ncam 20m\n"

test "a comma between a month's lengths doesn't make every year a leap year" with scenarios {
  with_tool(() => {
    write_file("x", samples.nowruz_text.replace("29 30", "29, 30"))
    form = "a name, its days, and its days in a leap year if they differ (1 to 65535)"
    expect run_command("show x 1405-12-30") == refused(2, "x:14: month takes {form}")
  })
}

test "every command refuses a design whose leap lines don't agree with its months" with scenarios {
  with_tool(() => {
    leap_line = "leap 1403 1408 1412 1416 1420 1424 1428 1432\n"
    (text, message) = each(
      (
        samples.nowruz_text.replace("{leap_line}cycle 33\n", ""),
        "Esfand has a different length in a leap year, but there's no leap line",
      ),
      (
        samples.nowruz_text.replace("Esfand       29 30", "Esfand29 30"),
        "there's a leap line, but no month has a different length in a leap year",
      ),
      (
        "month A 3\nmonth B 2 2\ncycle 4\nstart 1-1-1\nbeat 24h\n",
        "there's a cycle line, but no leap line",
      ),
    )

    write_file("x", text)
    command = each("plan x", "show x 1406-01-01 12:00:30", "run x 1-1-2 -q")
    expect run_command(command) == refused(2, "x: {message}")
  })
}

fn in_persian(text: Str) -> Text {
  var persian = copy text
  for value, digit in "۰۱۲۳۴۵۶۷۸۹".char_list() { persian = persian.replace("{value}", "{digit}") }
  persian
}

test "a design and a command line mean the same in Persian digits" (
  year: u8,
  minute: u8,
  duration: u16,
  taken: u8,
) with scenarios {
  with_tool(() => {
    write_file("western", samples.nowruz_text)
    write_file("persian", in_persian(samples.nowruz_text))
    moment = "{1406 + Int(year) % 94}-12-29 23:{minute % 60}:07.5"
    options = "{moment} --for {duration}.5s --take-out {taken % 40} -q"
    expect run_command("run persian {in_persian(options)}") == run_command("run western {options}")
  })
}

test "a bad reading is refused" with scenarios {
  with_tool(() => {
    form = "--stopped takes a date and perhaps a time, as in \"1405-10-19 09:00\""
    outside = "--stopped has to be a beat (1m) from 1405-10-19 09:00 to just before Nowruz 1500"
    (reading, message) = each(
      ("", form),
      ("yesterday", form),
      ("1405-12-10 24:00", form),
      ("1405-12-10 09:00 09:00", form),
      ("1405-10-19", outside),
      ("1405-12-30", outside),
      ("1405-12-10 09:00:30", outside),
      ("1500-01-01", outside),
      ("1406-08-16 02:00:30", outside),
    )

    expect run_stopped("{each("run", "restart")} nowruz 1406-01-01 00:00:59", reading)
      == refused(2, message)
  })
}

// The days of `slow_design`, up to its last Nowruz.
const slow_days: List<Text> = [
  "8-01-01", "8-01-02", "8-02-01", "8-02-02", "8-02-03", "9-01-01", "9-01-02", "9-02-01", "9-02-02",
  "10-01-01",
]

test "a run is refused, and a restart offers no wait, just if the reading's date is later" (
  moment_day: u8,
  minutes: u16,
  reading_day: u8,
  reading_beat: u8,
) with scenarios {
  with_tool(() => {
    write_file("x", slow_design.replace("beat 12h", "beat 6h"))
    (today, shown) = (Int(moment_day) % 10, Int(reading_day) % 9)
    moment = "{slow_days[today]} {minutes / 60 % 24}:{minutes % 60}"
    reading = "{slow_days[shown]} {(Int(reading_beat) % 4 * 6).zero_pad(2)}:00"
    ran = run_stopped("run x {moment} --for 0s -q", reading)
    advised = run_stopped("restart x {moment}", reading)
    expect advised.exit_code == 0
    if shown > today {
      expect ran.exit_code == 2 and ran.stdout == "" and ran.stderr.contains("later date")
      expect advised.stdout.lines()[..2] == ["The rails read {reading}, which is a later date.", ""]
      expect not advised.stdout.contains("Caught up at")
    } else {
      expect ran.exit_code == 0 and ran.stdout.lines()[1].ends_with(" read {reading}.")
      expect advised.stdout.lines()[2].starts_with("Caught up at: ")
    }
  })
}

test "a reading's time isn't taken for the moment's if the quotes are forgotten" with scenarios {
  with_tool(() => {
    command = "{each("restart", "run")} nowruz 1405-11-11 {each("", "20:15")}"
    expect run_command("{command} {each("--stopped ", "--stopped=")}1405-11-10 14:03") == refused(
      2,
      "put quotes around a reading's date and time, as in --stopped \"1405-11-10 14:03\"",
    )
  })
}

test "quotes are only asked for where they'd help" with scenarios {
  with_tool(() => {
    expect run_command("restart nowruz 1405-11-11 --stopped 1405-11-10 14:03 --help")
      == run_command("restart --help")

    result = run_command(
      each(
        "show nowruz 1405-11-11 --stopped 1405-11-10 14:03",
        "restart nowruz 1405-11-11 --stopped 1405-11-10 24:00",
        "restart nowruz 1405-11-11 --stopped yesterday 14:03",
        "restart nowruz 1405-11-11 -- --stopped 1405-11-10 14:03",
        "restart nowruz 1405-11-11 --stopped",
      )
    )
    expect result.exit_code == 2 and not result.stderr.contains("quotes")
  })
}

test "a reading may still come before the moment" with scenarios {
  with_tool(() => {
    expected = """
      Overdue balls: 2283
      Delayed balls: 2896
      Caught up at: 1405-11-12 00:17

      Or set it by hand to 1405-11-11 14:03, and switch on at 1405-11-11 14:03:48.
      minute: 9 30 46
      hour: 7 19 11 68 51 80 63 10 61 89 1 4 70 45
      day: 35 44 90 37 43 75 13 77 14 6
      tray: 76 42 48 82 69 65 78 59 18 83 38 73 66 36 21 50 16 20 88 71 56 3 72 2 41 29 60 8 74 5 62 49 28 67 12 47 91 84 17 24 57 58 52 34 23 85 54 22 53 87 26 79 86 39 32 25 55 40 31 33 15 81 64

      """

    expect run_command("restart nowruz --stopped 1405-11-10 1405-11-11 14:03")
      == CommandResult { stdout: expected }
  })
}

// The option is put at every place among the operands, with a flag or `--` perhaps after it.
test "the order of the arguments doesn't matter, unless a time follows a reading that has none" (
  hour: u8,
  form: u8,
  is_persian: Bool,
  is_joined: Bool,
) with scenarios {
  with_tool(() => {
    write_file("x", slow_design)
    (command, between) = each(("restart", ""), ("restart", "--"), ("run", ""), ("run", "-q"))
    western = "{hour % 24}:03{["", ":07", ":07.5"][Int(form) % 3]}"
    time = if is_persian { in_persian(western) } else { western }
    reading = each("8-02-01", " 8-02-01 ", "8-02-01 12:00")
    option = "--stopped{if is_joined { "=" } else { " " }}'{reading}' {between}"
    operands: List<Text> = ["x", "9-01-01", time]
    place = each(0..=3)
    given =
      run_command("{command} {operands[..place].join(" ")} {option} {operands[place..].join(" ")}")

    if place == 2 and between == "" and not reading.has(':') {
      expect given.exit_code == 2 and given.stdout == "" and given.stderr.contains("quotes")
    } else {
      expect given.exit_code == 0
      expect given == run_command("{command} x 9-01-01 {time} --stopped '{reading}' {between}")
    }
  })
}
