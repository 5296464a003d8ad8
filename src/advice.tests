import ./calendar { Instant, nowruz }
import ./design { Design }
import ./jump
import ./notation
import ./samples { Outage }
import ./sculpture

// The rails, the cam and the tray, by the names and in the words that the family is given.
fn parts_of(built: Sculpture, machine: Machine) -> Map<Text, List<Text>> {
  var parts = Map<Text, List<Text>>()
  for level, balls in machine.rails {
    parts[built.layout.rails[level].name()] = balls.map(ball => "{ball}")
  }

  parts["cam"] = ["M{machine.cam.month}", "{machine.cam.year}"]
  parts["tray"] = machine.tray.map(ball => "{ball}")
  parts
}

fn stepped_to(built: Sculpture, reading: Instant) -> Machine {
  var machine = Machine.new(built)
  machine.step(built, samples.every_beat(built.design).find(reading) else panic("it's a beat"))
  machine
}

test "following the advice leaves each ball where stepping does, and no line is needless" (
  outage: Outage,
) {
  (built, stop) = outage.build() else return
  advice = restart_text(built, stop)
  lines = (advice.cut_text(" by hand to ").1 else panic("it gives a setting")).lines()
  words = lines[0].cut(',').0.words().list()
  reading = notation.parse_instant(words) else panic("it gives a reading")
  var parts = parts_of(built, stepped_to(built, stop.reading)), places = List<Int?>()
  for line in lines[1..] {
    (name, some(rest)) = line.cut_text(": ") else panic("each line names a part")
    contents = rest.words().filter(word => word != "empty").map(word => Text(word))
    expect parts[name] != contents
    parts[name] = contents
    places.push(parts.keys().find(name))
  }

  expect parts == parts_of(built, stepped_to(built, reading))
  expect places.filter_map(place => place).is_sorted()
}

test "following the advice puts the calendar's date on the rails, until it's switched on" (
  outage: Outage,
) {
  (built, stop) = outage.build() else return
  advice = restart_text(built, stop)
  line = advice.lines().first_where(each => each.contains(" by hand to ")) else panic("it says how")
  (when, some(setting)) = line.cut_text(" by hand to ") else panic("it gives a setting")
  today = match when {
    "Set it" | "Or set it" => stop.moment.date
    "At midnight, set it" | "Or at midnight, set it" =>
      built.design.calendar.day_after(stop.moment.date)
    else => panic("it says when")
  }

  expect when.starts_with("Or ") == advice.contains("Caught up at")
  expect setting.starts_with("{notation.date_text(today)} ")
  expect setting.contains(" switch on at {notation.date_text(today)} ")
    or setting.ends_with(" leave it off.")
}

test "with a number of balls given, a later end moves no ball, and only alters what it has to" (
  outage: Outage,
  years: u8,
) {
  (built, stop) = outage.build() else return
  longer = sculpture.accept(Design { ..built.design, until: built.design.until + years }) catch _ {
    return
  }

  shorter = sculpture.accept(Design { ..built.design, balls: longer.balls })
  var machine = stepped_to(shorter, stop.reading)
  machine.rails.grow_to(longer.layout.rails.size, [])
  expect jump.machine_at(longer, stop.reading) == machine

  advice = restart_text(shorter, stop)
  if longer.layout == shorter.layout and not advice.contains("never") {
    expect restart_text(longer, stop) == advice
  }
}

test "the cam's month is named as in a drawing, and a tray may be empty" {
  built = sculpture.accept(design.parse("month دی 1\nstart 1-1-1\nbeat 24h"))
  stop = Stop.new(built, built.design.start, Instant { date: nowruz(2), time: 0 })
  expect restart_text(built, stop).lines()[5..] == ["year: 2 1", "cam: دی\u{200e} 2", "tray: empty"]
}
