// The command line. It reads a poll's folder, prints one report, and changes nothing.
import cli
import io
import printf
import system
import ./batches { Batch }
import ./pairs
import ./piles { Pair }
import ./polls { Poll }
import ./recheck
import ./results
import ./sheets

// Counts a town's ranked ballots head to head. POLL is a folder that has projects.txt, and each
// batch of ballots entered twice, as first/NAME.txt and second/NAME.txt.
type Command =
  | check(poll: cli.File)                 // list the disagreements to recheck
  | count(poll: cli.File)                 // print the order of the projects, and any ties
  | totals(poll: cli.File)                // print the head-to-head totals of every pair
  | pair(poll: cli.File, a: Int, b: Int)  // explain the result between projects A and B
  // print hand-count sheets for projects A and B
  | sheets(poll: cli.File, a: Int, b: Int, SheetOptions)

data SheetOptions {
  batch: Text?,  // print only this batch's sheet
}

Command is cli.Cli
SheetOptions is cli.Cli { batch as "--batch NAME" }

// The command line names something that the poll doesn't have.
type BadRequest { message: Text }

const exit_provisional: u8 = 1
const exit_bad_input: u8 = 2
const exit_output_lost: u8 = 3

fn Command.folder(self) -> Path {
  match self {
    :check(poll) | :count(poll) | :totals(poll) | :pair(poll, _, _) | :sheets(poll, _, _, _) =>
      poll.path()
  }
}

fn report(command: Command, poll: Poll) -> Text {
  match command {
    :check(_) => printable(recheck.report(poll))
    :count(_) => printable(results.order_report(poll))
    :totals(_) => printable(results.totals_report(poll))
    :pair(_, a, b) => printable(pairs.report(poll, chosen_pair(poll, a, b)))
    :sheets(_, a, b, options) =>
      sheets_report(poll, chosen_batches(poll, options.batch), chosen_pair(poll, a, b))
  }
}

fn sheets_report(poll: Poll, chosen: [Batch], pair: Pair) -> Text {
  form = sheets.Form.new(poll.titles, pair)
  var out = printable(recheck.coverage(poll))
  for batch in chosen {
    match batch.verdict {
      :agreed(cast) => form.add_sheet(edit out, batch.name, cast.size, piles.sort(cast, pair))
      :held(_, _) => sheets.add_held(edit out, batch.name)
    }
  }

  out
}

fn chosen_pair(poll: Poll, a: Int, b: Int) -> Pair {
  for number in [a, b] {
    if not (1 <= number <= poll.project_count()) {
      fail BadRequest { message: "there is no project {number}" }
    }
  }

  if a == b { fail BadRequest { message: "name two different projects" } }
  Pair { a: a - 1, b: b - 1 }
}

fn chosen_batches(poll: Poll, wanted: Text?) -> [Batch] {
  name = wanted else return poll.batches
  at = poll.batches.find_where(batch => batch.name == name)
    else fail BadRequest { message: "there is no batch {name}" }
  poll.batches[at..at + 1]
}

// Titles and file names are other people's text, which mustn't be able to redraw the terminal.
fn printable(lines: [Text]) -> Text {
  var text = ""
  for line in lines { text.add("{printf.replace_control_chars(line)}\n") }
  text
}

fn stop(exit_code: u8, message: Str) -> u8 {
  io.report(exit_code, "towncount: {system.unquoted_line(message)}")
}

fn main() -> u8 {
  command = cli.read<Command>("towncount") catch e { return cli.report(e) }
  poll = polls.load(command.folder()) catch e {
    return match e {
      io.Error(error) => stop(exit_bad_input, "{error}")
      polls.ProjectsError(error) => stop(exit_bad_input, error.message())
    }
  }

  text = report(command, poll) catch e { return stop(exit_bad_input, e.message) }
  io.with_stdout(add => add(text)) catch e { return stop(exit_output_lost, "output was lost: {e}") }
  if poll.is_settled() { 0 } else { exit_provisional }
}
