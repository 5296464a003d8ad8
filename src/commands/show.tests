// `ballcal show`: drawing a moment, as text or as a picture.
import server/scenarios { CommandResult, run_command }
import ../main { refused, with_tool }

pub const expected_drawing: Str = embed "../../test/expected/show.txt"

test "a moment in the middle of a long carry is drawn" with scenarios {
  with_tool(() => {
    expect run_command("show nowruz 1410-01-01 00:00:13")
      == CommandResult { stdout: expected_drawing }
  })
}

fn status_at(moment: Str) -> Text { run_command("show nowruz {moment}").stdout.lines()[1] }

test "a drawing says whether its rails can be read" with scenarios {
  with_tool(() => {
    settled = "The balls have settled, and the rails read"
    expect status_at("1405-10-19 09:00") == "{settled} 1405-10-19 09:00."
    expect status_at("1408-12-30 23:59:59.999") == "{settled} 1408-12-30 23:59."
    expect status_at("1409-01-01") == "The balls haven't settled."
    expect status_at("1410-01-01 00:01:06")
      == "The lift has 1 ball to catch up, and the rails read 1410-01-01 00:00."
    expect status_at("1410-01-01 00:01:08") == "{settled} 1410-01-01 00:01."
    expect status_at("1500-01-01 23:59")
      == "The calendar is complete, and the rails read 1500-01-01 00:00."
  })
}

test "a moment can be drawn as a picture" with scenarios {
  with_tool(() => {
    picture = run_command("show nowruz 1405-10-19 14:37:30 --svg").stdout
    expect picture.starts_with("<svg ") and picture.ends_with("</svg>\n")
    expect picture.contains(">71 days to Nowruz 1406<")
  })
}

test "a moment that isn't in the calendar is refused" with scenarios {
  with_tool(() => {
    outside = refused(2, "the calendar only runs from 1405-10-19 09:00 to Nowruz 1500")
    expect run_command("show nowruz 1405-10-19 08:59:59.999") == outside
    expect run_command("show nowruz 1500-01-02") == outside
    expect run_command("show nowruz 1405-12-30") == refused(2, "the calendar has no day 1405-12-30")
    expect run_command("show nowruz today") == refused(2, "write the date as in 1405-10-19")
    expect run_command("show nowruz 1406-01-01 24:00")
      == refused(2, "write the time as in 23:59, 23:59:58 or 23:59:58.5")
  })
}
