// The command line. Only this module reads or writes anything.
import cli
import io
import system
import ./design { Design }
import ./layout { Layout }
import ./report

// Plans, runs and draws a rolling-ball sculpture that counts the days to Nowruz.
type Command =
  | plan(design: cli.File)  // lay out the rails

Command is cli.Cli

type Failure = bad_input(Text) | lost_output(Text)

fn read_design(file: cli.File) -> Design {
  text = io.read_text(file.path()) catch e { fail Failure.bad_input("{e}") }
  design.parse(text) catch mistake {
    place = if mistake.line is some(line) { "{file}:{line}" } else { "{file}" }
    fail Failure.bad_input("{place}: {mistake.message}")
  }
}

fn write(text: Str) {
  io.write_stdout(text) catch e { fail Failure.lost_output("the output is incomplete: {e}") }
}

fn plan(file: cli.File) {
  wanted = read_design(file)
  write(report.plan_text(wanted, Layout.new(wanted)))
}

fn complain(exit_code: u8, message: Str) -> u8 {
  io.report(exit_code, "ballcal: {system.unquoted_line(message)}")
}

fn main() -> u8 {
  command = cli.read<Command>("ballcal") catch e { return cli.report(e) }
  match command {
    :plan(file) => plan(file)
  } catch failure {
    return match failure {
      :bad_input(message) => complain(2, message)
      :lost_output(message) => complain(3, message)
    }
  }

  0
}
