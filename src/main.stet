// The command line. It reads a poll's folder, prints one report, and changes nothing.
import cli
import io
import system
import ./ballots { ProjectCount }
import ./batch_list { BatchList }
import ./chains
import ./clerk_files
import ./listing { Listing }
import ./outcomes { Need }
import ./piles { Pair }
import ./polls { Poll }
import ./projects { Titles }
import ./recheck { Checker }
import ./reports/check
import ./reports/count
import ./reports/coverage
import ./reports/outlook
import ./reports/pair
import ./reports/sheets
import ./reports/totals

// Counts a town's ranked ballots head to head. POLL is a folder that has projects.txt, and each
// batch of ballots entered twice, as first/NAME.txt and second/NAME.txt. It may also have
// batches.txt, the clerk's list of the batches and their sizes.
type Command =
  | check(poll: cli.File)                 // list the disagreements to recheck
  | count(poll: cli.File, CountOptions)   // print the order of the projects, and any ties
  | outlook(poll: cli.File)               // print each project's best and worst final place
  | totals(poll: cli.File)                // print the head-to-head totals of every pair
  | pair(poll: cli.File, a: Int, b: Int)  // explain the result between projects A and B
  // print hand-count sheets for projects A and B
  | sheets(poll: cli.File, a: Int, b: Int, SheetOptions)

data CountOptions {
  top: Top?,  // show only the top N projects, and any that share a place with one of them
}

data SheetOptions {
  batch: Text?,  // print only this batch's sheet
}

Command is cli.Cli
CountOptions is cli.Cli { top as "--top N" }
SheetOptions is cli.Cli { batch as "--batch NAME" }

// The N of `--top N`. It isn't read as an Int, which would refuse a very long number.
type Top { last_place: Size }

Top is Shown {
  fn text(self) -> Text { "{@last_place}" }
}

Top is FromText {
  misfit = "must be a whole number, 1 or more"

  fn read(text: Str) -> Top? {
    // A number that's too large for a Size shows every project, as the largest Size does.
    last_place = try text.bytes.parse_size_clamped()
    if last_place >= 1 { Top { last_place } } else { none }
  }
}

// The command line names projects or a batch that the poll doesn't have.
type BadRequest { message: Text }

// `outlook` was asked for, and the poll has no list.
type NoList {}

// What a command asks for, once it's been checked against the poll's projects and its list.
type Report =
  | check
  | count(last_place: Size?)
  | outlook(BatchList)
  | totals
  | pair(Pair)
  | sheets(Pair, only: Text?)

// A report, and a poll that was read for it.
type Job { report: Report, poll: Poll }
  claim match @report {
    :check => @poll.need is :findings(_)
    :count(_) | :totals => @poll.need is :totals
    :outlook(sizes) => @poll.need is :totals and identical(@poll.list, some(sizes))
    :pair(chosen) => @poll.need == :totals_and_counts(chosen)
    :sheets(chosen, _) => @poll.need == :piles(chosen)
  }

const exit_provisional: u8 = 1
const exit_bad_input: u8 = 2
const exit_output_lost: u8 = 3

fn Command.folder(self) -> Path {
  match self {
    :check(poll) | :count(poll, _) | :outlook(poll) | :totals(poll) => poll.path()
    :pair(poll, _, _) | :sheets(poll, _, _, _) => poll.path()
  }
}

fn Command.report(self, project_count: ProjectCount, list: BatchList?) -> Report {
  match self {
    :check(_) => :check
    :count(_, options) => :count(options.top?.last_place)
    :outlook(_) => :outlook(list else fail NoList {})
    :totals(_) => :totals
    :pair(_, a, b) => :pair(chosen_pair(project_count, a, b))
    :sheets(_, a, b, options) => :sheets(chosen_pair(project_count, a, b), options.batch)
  }
}

fn Report.need(self, found: Listing) -> Need {
  match self {
    :check => :findings(Checker.new(found))
    :count(_) | :outlook(_) | :totals => :totals
    :pair(chosen) => :totals_and_counts(chosen)
    :sheets(chosen, _) => :piles(chosen)
  }
}

fn load(command: Command) -> Job {
  claim if succeeds {
    identical(result.report, command.report(result.poll.project_count(), result.poll.list))
  }

  // It's read for that report. So `check` judges each heading against the batches that were found.
  claim if succeeds {
    any listing.find_batches(_) returned found {
      identical(result.poll.need, result.report.need(found))
    }
  }

  // The poll is counted against its own list, whatever the command.
  claim if succeeds {
    any batch_list.load(folder) returned read {
      folder == command.folder() and identical(result.poll.list, read)
    }
  }

  titles = projects.load(command.folder())
  list = batch_list.load(command.folder())
  report = command.report(titles.size, list) catch BadRequest(bad_pair) {
    // A file that can't be read, or an unknown batch, is reported ahead of a bad pair.
    _ = load_poll(command, titles, list, _ => :verdicts)
    fail bad_pair
  }

  poll = load_poll(command, titles, list, found => report.need(found))
  Job { report, poll }
}

fn load_poll(
  command: Command,
  take titles: Titles,
  take list: BatchList?,
  need_for: fn(Listing) -> Need,
) -> Poll {
  poll = polls.load(command.folder(), titles, list, need_for)
  if command is :sheets(_, _, _, options)
      and options.batch is some(name)
      and not poll.has_batch(name) {
    fail BadRequest { message: "there is no batch {name}" }
  }

  poll
}

fn print_report(job: Job, add: fn([u8]) fails io.Error) {
  // No report is made without the lines that say what's left out.
  claim if succeeds { coverage.lines_of called }

  // Every place and tie comes from the chains, so no report gives one before a ballot is counted.
  claim before chains.strongest(_, _) { job.poll.ballot_count() > 0 }
  claim before chains.of_wins(_, _) { job.poll.ballot_count() > 0 }

  poll = job.poll
  match job.report {
    :check => check.print(poll, add)
    :count(last_place) => count.print(poll, last_place, add)
    :outlook(sizes) => outlook.print(poll, sizes, add)
    :totals => totals.print(poll, add)
    :pair(chosen) => pair.print(poll, chosen, add)
    :sheets(chosen, only) => sheets.print(poll, chosen, only, add)
  }
}

fn chosen_pair(project_count: ProjectCount, a: Int, b: Int) -> Pair {
  for number in [a, b] {
    if not (1 <= number <= project_count) {
      fail BadRequest { message: "there is no project {number}" }
    }
  }

  if a == b { fail BadRequest { message: "name two different projects" } }
  Pair { a: a - 1, b: b - 1 }
}

fn stop(exit_code: u8, message: Str) -> u8 {
  io.report(exit_code, "towncount: {system.unquoted_line(message)}")
}

fn main() -> u8 {
  // The exit code is never 0 if anything is left out of the count, and never 1 unless it is.
  claim every load(_) returned job {
    (result != 0 or job.poll.is_whole()) and (result != 1 or not job.poll.is_whole())
  }

  // Those two are the codes of a run that prints its report, and of no other that reads a poll.
  claim load never called or (result <= 1) == (io.with_stdout returned _)

  command = cli.read<Command>("towncount") catch e { return cli.report(e) }
  job = load(command) catch e {
    return match e {
      io.Error(error) => stop(exit_bad_input, "{error}")
      BadRequest(request) => stop(exit_bad_input, request.message)
      NoList(_) => stop(exit_bad_input, "outlook needs batches.txt, the clerk's list of batches")
      clerk_files.InnerReturn(error) => stop(exit_bad_input, error.message())
      projects.ProjectsError(error) => stop(exit_bad_input, error.message())
      batch_list.ListError(error) => stop(exit_bad_input, error.message())
      batch_list.Misnamed(error) => stop(exit_bad_input, error.message())
      polls.SameFolder(_) => stop(exit_bad_input, "first and second are the same folder")
    }
  }

  io.with_stdout(add => print_report(job, add)) catch e {
    return stop(exit_output_lost, "output was lost: {e}")
  }

  if job.poll.is_settled() { 0 } else { exit_provisional }
}
