// Says in words what a simulation is doing.
import ./calendar { nowruz }
import ./notation
import ./simulation { Simulation }

// As in "19 Dey 1405, 09:00".
pub fn moment(state: Simulation) -> Text {
  "{state.sculpture.design.calendar.spell(state.now.date)}, {notation.time_text(state.now.time)}"
}

pub fn countdown(state: Simulation) -> Text {
  date = state.now.date
  if date == nowruz(date.year) { return "Nowruz mobarak!" }
  days = state.sculpture.design.calendar.days_to_nowruz(date)
  "{days.with_noun("day", "days")} to Nowruz {date.year + 1}"
}

pub fn status(state: Simulation) -> Text {
  if state.is_rolling() { return "The balls haven't settled." }
  reading = notation.instant_text(state.machine.reading(state.sculpture))
  overdue = state.overdue_balls()
  if state.is_complete() {
    "The calendar is complete, and the rails read {reading}."
  } else if overdue > 0 {
    "The lift has {overdue.with_noun("ball", "balls")} to catch up, and the rails read {reading}."
  } else {
    "The balls have settled, and the rails read {reading}."
  }
}

// As in "Dey, 30 days".
pub fn cam_setting(state: Simulation) -> Text {
  cam = state.machine.cam
  name = state.sculpture.design.calendar.months[cam.month - 1].name
  "{name}, {cam.length.with_noun("day", "days")}"
}
