// Says in words what a simulation is doing.
import ./calendar { nowruz }
import ./notation
import ./simulation { Event, Fault, Simulation }

// As in "19 Dey 1405, 09:00".
pub fn moment(state: Simulation) -> Text {
  "{state.sculpture.design.calendar.spell(state.now.date)}, {notation.time_text(state.now.time)}"
}

pub fn countdown(state: Simulation) -> Text {
  date = state.now.date
  if date == nowruz(date.year) { return "Nowruz mobarak!" }
  days = state.sculpture.design.calendar.days_to_nowruz(date)
  "{days.with_noun("day", "days")} to Nowruz {date.year + 1}"
}

pub fn status(state: Simulation) -> Text {
  shown = state.reading() else return "The balls haven't settled."
  reading = notation.instant_text(shown)
  overdue = state.overdue_balls()
  if state.is_complete() {
    "The calendar is complete, and the rails read {reading}."
  } else if overdue > 0 {
    "The lift has {overdue.with_noun("ball", "balls")} to catch up, and the rails read {reading}."
  } else {
    "The balls have settled, and the rails read {reading}."
  }
}

// As in "Dey, 30 days".
pub fn cam_setting(state: Simulation) -> Text {
  cam = state.machine.cam
  name = state.sculpture.design.calendar.month_name(cam.month)
  "{name}, {cam.length.with_noun("day", "days")}"
}

pub fn event_line(state: Simulation, event: Event) -> Text {
  what: Text = match event {
    :picked_up(ball) => "the lift takes ball {ball} from the tray"
    :dropped(ball, 0) => "the lift drops ball {ball}"
    :dropped(ball, late_by) => "the lift drops ball {ball}, {notation.duration_text(late_by)} late"
    :stopped(ball, level) => "ball {ball} stops on the {rail(state, level)}"
    :tipped(ball, level) => "ball {ball} tips the {rail(state, level)}"
    :gate_opened(level, balls) =>
      "the {rail(state, level)}'s gate opens for {balls.with_noun("ball", "balls")}"
    :cam_turned => "the cam has turned to {cam_setting(state)}"
    :carry_finished => "the carry has finished"
  }

  "{notation.date_text(state.now.date)} {notation.exact_time_text(state.now.time)}  {what}\n"
}

pub fn fault_text(state: Simulation, fault: Fault) -> Text {
  match fault {
    :empty_lift => "shortage: the lift finds the tray empty"
    :collision(ball, level, other) =>
      "collision: ball {ball} leaves the {rail(state, level)} and hits ball {other} in the chute"
    :unfinished_carry(ball) => "collision: the lift drops ball {ball} into an unfinished carry"
  }
}

fn rail(state: Simulation, level: Int) -> Text {
  "{state.sculpture.layout.rails[level].name()} rail"
}
