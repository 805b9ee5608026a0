// The report of `count`: the order of the projects, the winner and the ties.
import ../ballots { Project }
import ../order { Order }
import ../polls { Poll }
import ../printing
import ../tally { Totals }
import ./coverage

// The table stops after `last_place`, if there is one.
pub fn print<E>(poll: Poll, last_place: Size?, add: fn([u8]) fails E) {
  add(printing.text_of(lines_of(poll, last_place)))
}

fn lines_of(poll: Poll, last_place: Size?) -> List<Text> {
  claim coverage.lines_of(poll).is_prefix_of(result)

  // The order is that of the sums over all the batches.
  claim before order.of_totals(used, project_count) {
    polls.are_totals_of(used, poll.batches) and project_count == poll.titles.size
  }

  // The table is given exactly the projects that are placed well enough.
  claim before standings(_, used, rows) {
    every project in 0..poll.titles.size {
      rows.has(project) == (last_place is not some(last) or used.place(project) <= last)
    }
  }

  // No project is left off for one that shares its place, or that it has the stronger chain
  // against.
  claim before standings(_, used, rows) {
    every kept in rows {
      every other in 0..poll.titles.size {
        rows.has(other)
          or (used.place(kept) < used.place(other) and not used.chains.outranks(other, kept))
      }
    }
  }

  // It names the project that beats every other, whichever that is, or says that there's none.
  claim every project: Project {
    if poll.ballot_count() > 0
        and order.beats_every_other(poll.totals(), poll.titles.size, project) {
      result.has("Project {project + 1} beats every other head to head.")
    }
  }

  claim poll.ballot_count() == 0
    or (any project: Project {
      order.beats_every_other(poll.totals(), poll.titles.size, project)
    })
    or result.has("No project beats every other head to head.")

  heading = coverage.lines_of(poll) + [""]
  if poll.ballot_count() == 0 {
    return heading + ["There is no order yet, as no ballots are counted."]
  }

  totals = poll.totals()
  placed = order.of_totals(totals, poll.project_count())
  best_first = placed.best_first()

  // A project that beats every other is alone in first place, so only the leader can be one.
  prove every project: Project {
    if order.beats_every_other(totals, poll.titles.size, project) { best_first[0] == project }
  } by {
    prove best_first.has(project)
    prove placed.place(best_first[0]) <= placed.place(project)
  }

  // Going by places, and not by rows, keeps a project's number from breaking a tie.
  shown =
    best_first.filter(project => last_place is not some(last) or placed.place(project) <= last)

  heading
    + standings(poll, placed, shown)
    + not_shown_lines(best_first.size - shown.size)
    + ["", winner_line(poll, totals, best_first[0])]
    + tie_lines(placed, best_first)
}

// The headings set the columns' widths, so a row is the same whichever others are shown.
fn standings(poll: Poll, placed: Order, shown: [Project]) -> List<Text> {
  var rows: List<List<Text>> = [["Place", "No.", "Project"]]
  for project in shown {
    mark = if sharing_place(placed, project).is_empty() { " " } else { "=" }
    rows.push(["{placed.place(project)}{mark}", "{project + 1}", poll.titles[project]])
  }

  printing.table_lines(rows, [:right, :right, :left])
}

fn not_shown_lines(count: Int) -> List<Text> {
  if count == 0 { [] } else { ["Not shown: {count.with_noun("project")}."] }
}

fn winner_line(poll: Poll, totals: Totals, leader: Project) -> Text {
  require leader < poll.titles.size
  claim result
    == if order.beats_every_other(totals, poll.titles.size, leader) {
      "Project {leader + 1} beats every other head to head."
    } else {
      "No project beats every other head to head."
    }

  for other in 0..poll.project_count() {
    if other != leader and not totals.beats(leader, other) {
      return "No project beats every other head to head."
    }
  }

  "Project {leader + 1} beats every other head to head."
}

fn sharing_place(placed: Order, project: Project) -> List<Project> {
  placed.tied_with(project).filter(other => placed.place(other) == placed.place(project))
}

// Each tie is reported once, under the first of its projects.
fn tie_lines(placed: Order, best_first: [Project]) -> List<Text> {
  var lines = List<Text>()
  for project in best_first {
    place = placed.place(project)
    sharing = sharing_place(placed, project)
    if sharing.first() is some(next) and project < next {
      lines.push("Tie: projects {numbers([project] + sharing)} share place {place}.")
    }

    lower = placed.tied_with(project).filter(other => placed.place(other) > place)
    if not lower.is_empty() {
      lines.push(
        "Tie: project {project + 1} ties with {numbers(lower)}, placed lower only by losses to others."
      )
    }
  }

  if lines.is_empty() { ["There are no ties."] } else { lines }
}

fn numbers(projects: [Project]) -> Text { projects.map(project => "{project + 1}").join(", ") }
