// Says in words what a simulation is doing.
import ./calendar { nowruz }
import ./cam { Cam }
import ./machine { Ball }
import ./notation
import ./sculpture { Sculpture }
import ./simulation { Event, Fault, Simulation }

// As in "19 Dey 1405, 09:00".
pub fn moment(state: Simulation) -> Text {
  "{state.sculpture.design.calendar.spell(state.now.date)}, {notation.time_text(state.now.time)}"
}

pub fn countdown(state: Simulation) -> Text {
  date = state.now.date
  if date == nowruz(date.year) { return "Nowruz mobarak!" }
  days = state.sculpture.design.calendar.days_to_nowruz(date)
  "{days.with_noun("day", "days")} to Nowruz {date.year + 1}"
}

pub fn status(state: Simulation) -> Text {
  reading = state.reading() else return "The balls haven't settled."
  shown = notation.instant_text(reading.shown)
  match reading.status {
    :running(0) => "The balls have settled, and the rails read {shown}."
    :running(overdue) => {
      balls = "{overdue.text().with_commas()} {if overdue == 1 { "ball" } else { "balls" }}"
      "The lift has {balls} to catch up, and the rails read {shown}."
    }
    :ahead => "The rails are ahead, and read {shown}."
    :complete => "The calendar is complete, and the rails read {shown}."
  }
}

// As in "Dey, 30 days".
pub fn cam_text(sculpture: Sculpture, cam: Cam) -> Text {
  "{sculpture.design.calendar.month_name(cam.month)}, {cam.length.with_noun("day", "days")}"
}

// An event in words, on either side of the number of its ball.
pub data Phrase { before: Text, ball: Ball? = none, after: Text = "" }

pub fn phrase(sculpture: Sculpture, cam: Cam, event: Event) -> Phrase {
  match event {
    :picked_up(ball) => Phrase { before: "the lift takes ball ", ball, after: " from the tray" }
    :dropped(ball, 0) => Phrase { before: "the lift drops ball ", ball }
    :dropped(ball, late_by) => Phrase {
      before: "the lift drops ball ",
      ball,
      after: ", {notation.duration_text(late_by)} late",
    }
    :stopped(ball, level) => Phrase {
      before: "ball ",
      ball,
      after: " stops on the {rail(sculpture, level)}",
    }
    :tipped(ball, level) => Phrase {
      before: "ball ",
      ball,
      after: " tips the {rail(sculpture, level)}",
    }
    :gate_opened(level, balls) => Phrase {
      before: "the {rail(sculpture, level)}'s gate opens for {balls.with_noun("ball", "balls")}",
    }
    :cam_turned => Phrase { before: "the cam has turned to {cam_text(sculpture, cam)}" }
    :carry_finished => Phrase { before: "the carry has finished" }
  }
}

pub fn event_line(state: Simulation, event: Event) -> Text {
  words = phrase(state.sculpture, state.machine.cam, event)
  var line = "{notation.date_text(state.now.date)} {notation.exact_time_text(state.now.time)}"
  line.add("  {words.before}")
  if words.ball is some(ball) { line.add_int(ball) }
  line.add("{words.after}\n")
  line
}

pub fn fault_text(state: Simulation, fault: Fault) -> Text {
  match fault {
    :empty_lift => "shortage: the lift finds the tray empty"
    :collision(ball, level, other) => "collision: ball {ball} leaves the {rail(state.sculpture, level)} and hits ball {other} in the chute"
    :unfinished_carry(ball) => "collision: the lift drops ball {ball} into an unfinished carry"
  }
}

fn rail(sculpture: Sculpture, level: Int) -> Text { "{sculpture.layout.rails[level].name()} rail" }
