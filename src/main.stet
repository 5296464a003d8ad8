// The command line. Only this module reads or writes anything.
import cli
import io
import system
import ./advice
import ./calendar { Instant }
import ./design { Design }
import ./drawing
import ./listing
import ./long_run
import ./narration
import ./notation
import ./picture
import ./report
import ./sculpture { Sculpture }
import ./simulation { Controls, Fault, Simulation }
import ./stop { Stop }

// Plans, runs and draws a rolling-ball sculpture that counts the days to Nowruz.
type Command =
  // lay out the rails, and accept or reject the design
  | plan(design: cli.File)
  // draw a moment, as in 1406-01-01 09:30
  | show(design: cli.File, date: Text, time: Text?, ShowOptions)
  // follow the balls on from a moment
  | run(design: cli.File, date: Text, time: Text?, RunOptions)
  // say how to go on after a stop
  | restart(design: cli.File, date: Text, time: Text?, RestartOptions)

data ShowOptions {
  svg: Bool,  // print an SVG picture in place of text
}

data RunOptions {
  duration: Text = "2m",  // how long to run, as in 90s, 2h or 365d
  quiet: Bool,            // don't list the events
  no_gates: Bool,         // let each rail empty as soon as it tips
  no_holds: Bool,         // keep the lift on the beat during long carries
  take_out: Text = "0",   // first take N balls from the tray
  stopped: Text?,         // begin with the rails at this reading, and catch up or wait
}

data RestartOptions {
  stopped: Text,  // what the rails read, as in "1405-12-10 14:03"
}

Command is cli.Cli
ShowOptions is cli.Cli
RestartOptions is cli.Cli { stopped as "--stopped READING" }

RunOptions is cli.Cli {
  duration as "--for DURATION",
  quiet as "-q --quiet",
  take_out as "--take-out N",
  stopped as "--stopped READING"
}

type Failure = unworkable(Text) | bad_input(Text) | lost_output(Text)

fn read_design(file: cli.File) -> Design {
  text = io.read_text(file.path()) catch e { fail Failure.bad_input("{e}") }
  design.parse(text) catch mistake {
    place = if mistake.line is some(line) { "{file}:{line}" } else { "{file}" }
    fail Failure.bad_input("{place}: {mistake.message}")
  }
}

fn read_sculpture(file: cli.File) -> Sculpture {
  wanted = read_design(file)
  sculpture.accept(wanted) catch rejection {
    fail Failure.unworkable("the design is rejected: {rejection.message()}")
  }
}

// Reads and accepts the design, and checks that its calendar has the moment. A moment that's badly
// written is refused before the design is read.
fn read_sculpture_and_moment(file: cli.File, date: Str, time: Str?) -> (Sculpture, Instant) {
  claim if succeeds {
    result.0.has_enough_balls() and result.0.keeps_time() and result.0.has_moment(result.1)
  }

  instant = Instant {
    date: notation.parse_date(date) else fail Failure.bad_input("write the date as in 1405-10-19"),
    time: notation.parse_time(time else "00:00")
      else fail Failure.bad_input("write the time as in 23:59, 23:59:58 or 23:59:58.5"),
  }

  built = read_sculpture(file)
  wanted = built.design
  if not wanted.calendar.has(instant.date) {
    fail Failure.bad_input("the calendar has no day {notation.date_text(instant.date)}")
  }

  if instant < wanted.start or instant > wanted.last_moment() {
    start = notation.instant_text(wanted.start)
    fail Failure.bad_input("the calendar only runs from {start} to Nowruz {wanted.until}")
  }

  (built, instant)
}

fn read_stop(built: Sculpture, stopped: Str, moment: Instant) -> Stop {
  proved require built.has_moment(moment)
  claim if succeeds { result.suits(built) }

  reading = notation.parse_instant(stopped.words().list()) else fail Failure.bad_input(
    "--stopped takes a date and perhaps a time, as in \"1405-10-19 09:00\""
  )
  Stop.new(built, reading, moment) catch _ {
    beat = notation.duration_text(built.design.timing.beat)
    start = notation.instant_text(built.design.start)
    fail Failure.bad_input(
      "--stopped has to be a beat ({beat}) from {start} to just before Nowruz {built.design.until}"
    )
  }
}

// Returns the sculpture at that moment. If it was stopped, it has only just been switched on.
fn simulation_at(file: cli.File, date: Str, time: Str?, stopped: Str?) -> Simulation {
  claim if succeeds {
    result.is_as_planned() and (stopped is not none or result.standing == :even)
  }

  (built, moment) = read_sculpture_and_moment(file, date, time)
  reading = stopped else return Simulation.new(built, moment)
  switch_on(built, read_stop(built, reading, moment))
}

fn switch_on(take built: Sculpture, stop: Stop) -> Simulation {
  proved require built.has_enough_balls(), built.keeps_time(), stop.suits(built)
  claim fails == (stop.reading.date > stop.moment.date)

  if stop.shows_a_later_date() {
    today = notation.date_text(stop.moment.date)
    fail Failure.bad_input(
      "--stopped is a later date than {today}, so use restart to set it by hand"
    )
  }

  Simulation.after_stop(built, stop)
}

fn write(text: Str) {
  io.write_stdout(text) catch e { fail lost_output(e) }
}

fn lost_output(reason: io.Error) -> Failure { :lost_output("the output is incomplete: {reason}") }

fn plan(file: cli.File) { write(report.plan_text(read_sculpture(file))) }

fn show(file: cli.File, date: Str, time: Str?, options: ShowOptions) {
  var state = simulation_at(file, date, time, stopped: none)
  state.run_as_planned(0)
  write(if options.svg { picture.draw(state) } else { drawing.draw(state) })
}

// Lists what happens, and draws the moment where it ends or goes wrong.
fn run(file: cli.File, date: Str, time: Str?, options: RunOptions) {
  // A fault is only ever reported if something was switched off or taken out.
  claim if not options.no_gates
      and not options.no_holds
      and notation.parse_integer(options.take_out) == 0 {
    narration.fault_text never called
  }

  duration = notation.parse_duration(options.duration)
    else fail Failure.bad_input("--for takes a duration such as 90s, 2h or 365d")
  taken = notation.parse_integer(options.take_out)
    else fail Failure.bad_input("--take-out has to be an integer")
  if taken < 0 { fail Failure.bad_input("--take-out must be at least 0") }
  var state = simulation_at(file, date, time, options.stopped)
  if taken > state.machine.tray.size {
    fail Failure.bad_input("--take-out is more than the {state.machine.tray.size} in the tray")
  }

  state.take_out(taken)
  state.switch_to(Controls { uses_gates: not options.no_gates, holds_lift: not options.no_holds })

  var fault: Text? = none
  io.with_stdout(add => {
    follow(edit state, duration, options.quiet, add) catch Fault(found) {
      fault = narration.fault_text(state, found)
    }

    if not options.quiet { add("\n") }
    add(drawing.draw(state))
  }) catch e {
    fail lost_output(e)
  }

  if fault is some(text) {
    fail Failure.unworkable("{notation.instant_text(state.now)}: {text}")
  }
}

fn follow(edit state: Simulation, duration: Int, is_quiet: Bool, add: fn([u8]) fails io.Error) {
  proved require state.is_in_step()
  claim if (old state).is_as_planned() { never fails Fault }

  if is_quiet {
    long_run.run(edit state, duration, (_, _) => {})
  } else {
    listing.run(edit state, duration, add)
  }
}

fn restart(file: cli.File, date: Str, time: Str?, options: RestartOptions) {
  (built, moment) = read_sculpture_and_moment(file, date, time)
  write(advice.restart_text(built, read_stop(built, options.stopped, moment)))
}

fn complain(exit_code: u8, message: Str) -> u8 {
  io.report(exit_code, "ballcal: {system.unquoted_line(message)}")
}

// Returns what to say if a reading that has no time is directly followed by one. That would be
// taken as the moment's time, or else as an operand too many.
fn forgotten_quotes(arguments: [Text]) -> Text? {
  if arguments is not ["run" | "restart", ..] { return none }
  for at in 1..arguments.size {
    (reading, time) = match arguments[at..] {
      ["--", ..] => break
      ["--stopped", value, next, ..] => (value[..], next[..])
      [option, next, ..] if option.strip_prefix("--stopped=") is some(value) => (value, next[..])
      else => continue
    }

    date = reading.trim()
    if notation.parse_date(date) is not none and notation.parse_time(time) is not none {
      return "put quotes around a reading's date and time, as in --stopped \"{date} {time}\""
    }
  }

  none
}

type Arguments = understood(Command) | refused(cli.Error)

// If they ask for help, this prints it and ends the program.
fn read_arguments() -> Arguments {
  command = cli.read<Command>("ballcal") catch e { return :refused(e) }
  :understood(command)
}

fn carry_out(command: Command) -> u8 {
  match command {
    :plan(file) => plan(file)
    :show(file, date, time, options) => show(file, date, time, options)
    :run(file, date, time, options) => run(file, date, time, options)
    :restart(file, date, time, options) => restart(file, date, time, options)
  } catch failure {
    return match failure {
      :unworkable(message) => complain(1, message)
      :bad_input(message) => complain(2, message)
      :lost_output(message) => complain(3, message)
    }
  }

  0
}

fn main() -> u8 {
  arguments = read_arguments()

  // This comes after any help, but before every other complaint. Forgotten quotes may be why the
  // arguments were refused, and if they were understood, it was with the wrong moment.
  if forgotten_quotes(Env.args().map(argument => "{argument}")) is some(message) {
    return complain(2, message)
  }

  match arguments {
    :understood(command) => carry_out(command)
    :refused(e) => cli.report(e)
  }
}
