// The command line. Only this module reads or writes anything.
import cli
import io
import system
import ./design { Design }
import ./report
import ./sculpture { Sculpture }

// Plans, runs and draws a rolling-ball sculpture that counts the days to Nowruz.
type Command =
  | plan(design: cli.File)  // lay out the rails, and accept or reject the design

Command is cli.Cli

type Failure = rejected(Text) | bad_input(Text) | lost_output(Text)

fn read_design(file: cli.File) -> Design {
  text = io.read_text(file.path()) catch e { fail Failure.bad_input("{e}") }
  design.parse(text) catch mistake {
    place = if mistake.line is some(line) { "{file}:{line}" } else { "{file}" }
    fail Failure.bad_input("{place}: {mistake.message}")
  }
}

fn read_sculpture(file: cli.File) -> Sculpture {
  wanted = read_design(file)
  sculpture.accept(wanted) catch rejection {
    fail Failure.rejected("the design is rejected: {rejection.message()}")
  }
}

fn write(text: Str) {
  io.write_stdout(text) catch e { fail Failure.lost_output("the output is incomplete: {e}") }
}

fn plan(file: cli.File) { write(report.plan_text(read_sculpture(file))) }

fn complain(exit_code: u8, message: Str) -> u8 {
  io.report(exit_code, "ballcal: {system.unquoted_line(message)}")
}

fn main() -> u8 {
  command = cli.read<Command>("ballcal") catch e { return cli.report(e) }
  match command {
    :plan(file) => plan(file)
  } catch failure {
    return match failure {
      :rejected(message) => complain(1, message)
      :bad_input(message) => complain(2, message)
      :lost_output(message) => complain(3, message)
    }
  }

  0
}
