// The command line. It reads a poll's folder, prints one report, and changes nothing.
import cli
import io
import printf
import system
import ./polls { Poll }
import ./recheck
import ./results

// Counts a town's ranked ballots head to head. POLL is a folder that has projects.txt, and each
// batch of ballots entered twice, as first/NAME.txt and second/NAME.txt.
type Command =
  | check(poll: cli.File)   // list the disagreements to recheck
  | count(poll: cli.File)   // print the order of the projects, and any ties
  | totals(poll: cli.File)  // print the head-to-head totals of every pair

Command is cli.Cli

const exit_provisional: u8 = 1
const exit_bad_input: u8 = 2
const exit_output_lost: u8 = 3

fn Command.folder(self) -> Path {
  match self {
    :check(poll) | :count(poll) | :totals(poll) => poll.path()
  }
}

fn report(command: Command, poll: Poll) -> List<Text> {
  match command {
    :check(_) => recheck.report(poll)
    :count(_) => results.order_report(poll)
    :totals(_) => results.totals_report(poll)
  }
}

// Titles and file names are other people's text, which mustn't be able to redraw the terminal.
fn print(lines: [Text]) {
  io.with_stdout(add => {
    for line in lines { add("{printf.replace_control_chars(line)}\n") }
  })
}

fn stop(exit_code: u8, message: Str) -> u8 {
  io.report(exit_code, "towncount: {system.unquoted_line(message)}")
}

fn main() -> u8 {
  command = cli.read<Command>("towncount") catch e { return cli.report(e) }
  poll = polls.load(command.folder()) catch e {
    return match e {
      io.Error(error) => stop(exit_bad_input, "{error}")
      polls.ProjectsError(error) => stop(exit_bad_input, error.message())
    }
  }

  print(report(command, poll)) catch e { return stop(exit_output_lost, "output was lost: {e}") }
  if poll.is_settled() { 0 } else { exit_provisional }
}
