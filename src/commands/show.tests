// `ballcal show`: drawing a moment, as text or as a picture.
import server/scenarios { CommandResult, run_command, write_file }
import ../main { refused, slow_design, with_tool }
import ../samples

pub const expected_drawing: Str = embed "../../test/expected/show.txt"

test "a moment in the middle of a long carry is drawn" with scenarios {
  with_tool(() => {
    expect run_command("show nowruz 1410-01-01 00:00:13")
      == CommandResult { stdout: expected_drawing }
  })
}

test "a held ball is drawn in the lift, and counted as one to catch up" with scenarios {
  with_tool(() => {
    write_file("x", samples.nowruz_text.replace("start 1405-10-19", "start 1409-12-28"))
    expected = """
      1 Farvardin 1410, 00:01:06. Nowruz mobarak!
      The lift has 1 ball to catch up, and the rails read 1410-01-01 00:00.

           lift │ tray ───────────────────(53)╌ top
         minute │   .   .   .   .   .   .   .   .   .
      10-minute │   .   .   .   .   .
           hour │   .   .   .   .   .   .   .   .   .   .   .   .   .   .   .
                │   .   .   .   .   .   .   .   .
            day │   .   .   .   .   .   .   .   .   .   .   .   .   .   .   .
                │   .   .   .   .   .   .   .   .   .   .   .   .   .   .   .
          month │   .   .   .   .   .   .   .   .   .   .   .
           year │   .   .   .   .   .   .   .   .   .
        10-year │  13   .   .   .   .   .   .   .   .
       100-year │ 106 107 108 109   .   .   .   .   .
      1000-year │ 110   .   .   .   .   .   .   .   .
            cam │ Farvardin, 31 days
          chute │
           tray │  48   4  21  24  31  50  56  25  44  32   7  11  45  52  27
                │  49  22  34  51   3  36  38   9  14  12  29  46  37  23   8
                │  42   5  39  18  35  26  43  10  28  33  55  57  54  58  15
                │  47  41   1   6   2  20  19  17  40  30  16  85  84  83  82
                │  81  80  79  78  77  76  75  74  73  72  71  70  69  68  67
                │  66  65  64  63  62  61  60  59  96  95  94  93  92  91  90
                │  89  88  87  86 105 104 103 102 101 100  99  98  97

      """

    expect run_command("show x 1410-01-01 00:01:06") == CommandResult { stdout: expected }
  })
}

test "a drawing shows an open gate, a ball on a ramp and a ball in the chute" with scenarios {
  with_tool(() => {
    write_file("x", slow_design)
    expected = """
      1 Dey 9, 00:38. Nowruz mobarak!
      The balls haven't settled.

         lift │ waiting
      12-hour │  .
              ↻ tipped, gate open
          day │  .  .
              ↘ (3) rolling
        month │  4
         year │  6  7  8  9 10 11 12 13  .
      10-year │  .  .  .  .  .  .  .  .  .
          cam │ Esfand, 3 days
        chute │  1
         tray │  5  2

      """

    expect run_command("show x 9-01-01 00:38") == CommandResult { stdout: expected }
  })
}

test "a calendar that's complete is drawn with its lift stopped" with scenarios {
  with_tool(() => {
    write_file("x", slow_design)
    expected = """
      1 Dey 10, 12:00. Nowruz mobarak!
      The calendar is complete, and the rails read 10-01-01 00:00.

         lift │ stopped
      12-hour │  .
          day │  .
        month │  .
         year │  .  .  .  .  .  .  .  .  .
      10-year │  5  .  .  .  .  .  .  .  .
          cam │ Dey, 2 days
        chute │
         tray │  2  1  4  3 13 12 11 10  9  8  7  6

      """

    expect run_command("show x 10-01-01 12:00") == CommandResult { stdout: expected }
  })
}

fn status_at(moment: Str) -> Text { run_command("show nowruz {moment}").stdout.lines()[1] }

test "a drawing says whether its rails can be read" with scenarios {
  with_tool(() => {
    settled = "The balls have settled, and the rails read"
    expect status_at("1405-10-19 09:00") == "{settled} 1405-10-19 09:00."
    expect status_at("1408-12-30 23:59:59.999") == "{settled} 1408-12-30 23:59."
    expect status_at("1409-01-01") == "The balls haven't settled."
    expect status_at("1410-01-01 00:01:06")
      == "The lift has 1 ball to catch up, and the rails read 1410-01-01 00:00."
    expect status_at("1410-01-01 00:01:08") == "{settled} 1410-01-01 00:01."
    expect status_at("1500-01-01 23:59")
      == "The calendar is complete, and the rails read 1500-01-01 00:00."
  })
}

test "a moment can be drawn as a picture" with scenarios {
  with_tool(() => {
    picture = run_command("show nowruz 1405-10-19 14:37:30 --svg").stdout
    expect picture.starts_with("<svg ") and picture.ends_with("</svg>\n")
    expect picture.contains(">71 days to Nowruz 1406<")
  })
}

test "a moment that isn't in the calendar is refused" with scenarios {
  with_tool(() => {
    outside = refused(2, "the calendar only runs from 1405-10-19 09:00 to Nowruz 1500")
    expect run_command("show nowruz 1405-10-19 08:59:59.999") == outside
    expect run_command("show nowruz 1500-01-02") == outside
    expect run_command("show nowruz 1405-12-30") == refused(2, "the calendar has no day 1405-12-30")
    expect run_command("show nowruz today") == refused(2, "write the date as in 1405-10-19")
    expect run_command("show nowruz 1406-01-01 24:00")
      == refused(2, "write the time as in 23:59, 23:59:58 or 23:59:58.5")
  })
}
