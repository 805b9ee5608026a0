// The command line. It reads a poll's folder, prints one report, and changes nothing.
import cli
import io
import system
import ./ballots { ProjectCount }
import ./batch_list
import ./chains
import ./clerk_files
import ./outcomes { Need }
import ./pairs
import ./piles { Pair }
import ./polls { Poll }
import ./printing
import ./projects
import ./recheck
import ./results
import ./sheets

// Counts a town's ranked ballots head to head. POLL is a folder that has projects.txt, and each
// batch of ballots entered twice, as first/NAME.txt and second/NAME.txt. It may also have
// batches.txt, the clerk's list of the batches and their sizes.
type Command =
  | check(poll: cli.File)                 // list the disagreements to recheck
  | count(poll: cli.File, CountOptions)   // print the order of the projects, and any ties
  | outlook(poll: cli.File)               // print each project's best and worst final place
  | totals(poll: cli.File)                // print the head-to-head totals of every pair
  | pair(poll: cli.File, a: Int, b: Int)  // explain the result between projects A and B
  // print hand-count sheets for projects A and B
  | sheets(poll: cli.File, a: Int, b: Int, SheetOptions)

data CountOptions {
  top: Top?,  // show only the top N projects, and any that share a place with one of them
}

data SheetOptions {
  batch: Text?,  // print only this batch's sheet
}

Command is cli.Cli
CountOptions is cli.Cli { top as "--top N" }
SheetOptions is cli.Cli { batch as "--batch NAME" }

// The N of `--top N`. It isn't read as an Int, which would refuse a very long number.
type Top { last_place: Size }

Top is Shown {
  fn text(self) -> Text { "{@last_place}" }
}

Top is FromText {
  misfit = "must be a whole number, 1 or more"

  fn read(text: Str) -> Top? {
    // A number that's too large for a Size shows every project, as the largest Size does.
    last_place = try text.bytes.parse_size_clamped()
    if last_place >= 1 { Top { last_place } } else { none }
  }
}

// The command line names something that the poll doesn't have.
type BadRequest { message: Text }

const exit_provisional: u8 = 1
const exit_bad_input: u8 = 2
const exit_output_lost: u8 = 3

fn Command.folder(self) -> Path {
  match self {
    :check(poll) | :count(poll, _) | :outlook(poll) | :totals(poll) => poll.path()
    :pair(poll, _, _) | :sheets(poll, _, _, _) => poll.path()
  }
}

// A bad pair needs nothing, but the poll is still read, since its own faults are reported first.
fn Command.need(self, project_count: ProjectCount) -> Need {
  match self {
    :check(_) => :findings
    :count(_, _) | :outlook(_) | :totals(_) => :totals
    :pair(_, a, b) => :totals_and_counts(chosen_pair(project_count, a, b))
    :sheets(_, a, b, _) => :piles(chosen_pair(project_count, a, b))
  } catch _ {
    :nothing
  }
}

fn load(command: Command) -> Poll {
  claim if succeeds { result.need == command.need(result.project_count()) }
  claim if succeeds and command is :outlook(_) { result.list is not none }

  // The poll is counted against its own list, whatever the command.
  claim if succeeds {
    any batch_list.load(folder) returned read {
      folder == command.folder() and identical(result.list, read)
    }
  }

  titles = projects.load(command.folder())
  list = batch_list.load(command.folder())
  if command is :outlook(_) and list is none {
    fail BadRequest { message: "outlook needs batches.txt, the clerk's list of batches" }
  }

  need = command.need(titles.size)
  polls.load(command.folder(), titles, list, need)
}

fn print_report(command: Command, poll: Poll, add: fn([u8]) fails io.Error) {
  proved require poll.need == command.need(poll.project_count())
  proved require if command is :outlook(_) { poll.list is not none }

  // No report is made without the lines that say what's left out.
  claim if succeeds { recheck.coverage called }

  // Every place and tie comes from the chains, so no report gives one before a ballot is counted.
  claim before chains.strongest(_, _) { poll.ballot_count() > 0 }
  claim before chains.of_wins(_, _) { poll.ballot_count() > 0 }

  match command {
    :check(_) => {
      for batch in poll.batches {
        if batch.outcome is :held(findings, _) { add(findings) }
      }

      add(printing.text_of(recheck.coverage(poll)))
    }
    :count(_, options) => add(printing.text_of(results.order_report(poll, options.top?.last_place)))
    :outlook(_) => add(printing.text_of(results.outlook_report(poll)))
    :totals(_) => add(printing.text_of(results.totals_report(poll)))
    :pair(_, a, b) => pairs.print(poll, chosen_pair(poll.project_count(), a, b), add)
    :sheets(_, a, b, options) => {
      if options.batch is some(name) and not poll.has_batch(name) {
        fail BadRequest { message: "there is no batch {name}" }
      }

      pair = chosen_pair(poll.project_count(), a, b)
      add(printing.text_of(recheck.coverage(poll)))
      sheets.print(poll, pair, options.batch, add)
    }
  }
}

fn chosen_pair(project_count: ProjectCount, a: Int, b: Int) -> Pair {
  for number in [a, b] {
    if not (1 <= number <= project_count) {
      fail BadRequest { message: "there is no project {number}" }
    }
  }

  if a == b { fail BadRequest { message: "name two different projects" } }
  Pair { a: a - 1, b: b - 1 }
}

fn stop(exit_code: u8, message: Str) -> u8 {
  io.report(exit_code, "towncount: {system.unquoted_line(message)}")
}

fn main() -> u8 {
  // The exit code is never 0 if anything is left out of the count, and never 1 unless it is.
  claim every load(_) returned poll {
    (result != 0 or poll.is_whole()) and (result != 1 or not poll.is_whole())
  }

  // Those two are the codes of a run that prints its report, and of no other that reads a poll.
  claim load never called or (result <= 1) == (io.with_stdout returned _)

  command = cli.read<Command>("towncount") catch e { return cli.report(e) }
  poll = load(command) catch e {
    return match e {
      io.Error(error) => stop(exit_bad_input, "{error}")
      BadRequest(request) => stop(exit_bad_input, request.message)
      clerk_files.InnerReturn(error) => stop(exit_bad_input, error.message())
      projects.ProjectsError(error) => stop(exit_bad_input, error.message())
      batch_list.ListError(error) => stop(exit_bad_input, error.message())
      batch_list.Misnamed(error) => stop(exit_bad_input, error.message())
      polls.SameFolder(_) => stop(exit_bad_input, "first and second are the same folder")
    }
  }

  io.with_stdout(add => print_report(command, poll, add)) catch e {
    return match e {
      BadRequest(request) => stop(exit_bad_input, request.message)
      io.Error(error) => stop(exit_output_lost, "output was lost: {error}")
    }
  }

  if poll.is_settled() { 0 } else { exit_provisional }
}
