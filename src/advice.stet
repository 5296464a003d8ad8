// Tells the family in words how to go on after a stop.
import ./jump { Shuffles }
import ./machine { Ball, Machine }
import ./notation { instant_text }
import ./recovery { CatchUp }
import ./sculpture { Sculpture }
import ./stop { Stop }

pub fn restart_text(sculpture: Sculpture, stop: Stop) -> Text {
  proved require sculpture.has_enough_balls(), sculpture.keeps_time(), stop.suits(sculpture)

  by_hand = recovery.hand_setting(sculpture, stop)
  opening = if stop.shows_a_later_date() {
    "The rails read {instant_text(stop.reading)}, which is a later date."
  } else {
    catch_up_text(recovery.catch_up(sculpture, stop))
  }

  set_it =
    set_it_text(is_only_way: stop.shows_a_later_date(), at_midnight: by_hand.set_at > stop.moment)
  switch_on = by_hand.switch_on.map(moment => "switch on at {instant_text(moment)}")
  var shuffles = Shuffles.new(sculpture)
  found = shuffles.machine_at(sculpture, stop.reading)
  wanted = shuffles.machine_at(sculpture, by_hand.reading)
  """
    {opening}

    {set_it} by hand to {instant_text(by_hand.reading)}, and {switch_on else "leave it off"}.
    {changes(sculpture, found, wanted)}
    """
}

fn catch_up_text(by_itself: CatchUp) -> Text {
  offset = match by_itself.offset {
    :overdue(balls) => "Overdue balls: {balls}"
    :ahead(balls) => "Balls ahead: {balls}"
  }

  """
    {offset}
    Delayed balls: {by_itself.delayed}
    Caught up at: {by_itself.caught_up.map(instant_text) else "never"}
    """
}

table set_it_text(is_only_way: Bool, at_midnight: Bool) -> Str {
  false | false => "Or set it"
  false | true  => "Or at midnight, set it"
  true  | false => "Set it"
  true  | true  => "At midnight, set it"
}

fn changes(sculpture: Sculpture, found: Machine, wanted: Machine) -> Text {
  var text = ""
  for level, balls in wanted.rails {
    if balls != found.rails[level] {
      text.add(balls_line(sculpture.layout.rails[level].name(), balls))
    }
  }

  if wanted.cam != found.cam {
    text.add("cam: {sculpture.design.calendar.month_name(wanted.cam.month)} {wanted.cam.year}\n")
  }

  if wanted.tray != found.tray { text.add(balls_line("tray", wanted.tray)) }
  text
}

fn balls_line(label: Str, balls: [Ball]) -> Text {
  if balls.is_empty() { return "{label}: empty\n" }
  "{label}: {balls.map(ball => "{ball}").join(" ")}\n"
}
