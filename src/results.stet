// The reports on the whole poll.
import unicode
import ./ballots { Project, ProjectCount }
import ./batch_list { BatchList }
import ./order { Order }
import ./outlook
import ./polls { Poll }
import ./progress
import ./reports/coverage
import ./tally { Totals }

// The table stops after `last_place`, if there is one.
pub fn order_report(poll: Poll, last_place: Size?) -> List<Text> {
  claim coverage.lines_of(poll).is_prefix_of(result)

  // The order is that of the sums over all the batches.
  claim before order.of_totals(used, project_count) {
    polls.are_totals_of(used, poll.batches) and project_count == poll.titles.size
  }

  // The table is given exactly the projects that are placed well enough.
  claim before standings(_, used, rows) {
    every project in 0..poll.titles.size {
      rows.has(project) == (last_place is not some(last) or used.place(project) <= last)
    }
  }

  // No project is left off for one that shares its place, or that it has the stronger chain
  // against.
  claim before standings(_, used, rows) {
    every kept in rows {
      every other in 0..poll.titles.size {
        rows.has(other)
          or (used.place(kept) < used.place(other) and not used.chains.outranks(other, kept))
      }
    }
  }

  // It names the project that beats every other, whichever that is, or says that there's none.
  claim every project: Project {
    if poll.ballot_count() > 0
        and order.beats_every_other(poll.totals(), poll.titles.size, project) {
      result.has("Project {project + 1} beats every other head to head.")
    }
  }

  claim poll.ballot_count() == 0
    or (any project: Project {
      order.beats_every_other(poll.totals(), poll.titles.size, project)
    })
    or result.has("No project beats every other head to head.")

  heading = coverage.lines_of(poll) + [""]
  if poll.ballot_count() == 0 {
    return heading + ["There is no order yet, as no ballots are counted."]
  }

  totals = poll.totals()
  placed = order.of_totals(totals, poll.project_count())
  best_first = in_order(placed)

  // A project that beats every other is alone in first place, so only the leader can be one.
  prove every project: Project {
    if order.beats_every_other(totals, poll.titles.size, project) { best_first[0] == project }
  } by {
    prove best_first.has(project)
    prove placed.place(best_first[0]) <= placed.place(project)
  }

  // Going by places, and not by rows, keeps a project's number from breaking a tie.
  shown =
    best_first.filter(project => last_place is not some(last) or placed.place(project) <= last)

  heading
    + standings(poll, placed, shown)
    + not_shown_lines(best_first.size - shown.size)
    + ["", winner_line(poll, totals, best_first[0])]
    + tie_lines(placed, best_first)
}

fn in_order(placed: Order) -> List<Project> {
  List.filled_by(placed.tiers.size, at => Project(at)).sorted_by(project => placed.place(project))
}

// The headings set the columns' widths, so a row is the same whichever others are shown.
fn standings(poll: Poll, placed: Order, shown: [Project]) -> List<Text> {
  var rows: List<List<Text>> = [["Place", "No.", "Project"]]
  for project in shown {
    mark = if sharing_place(placed, project).is_empty() { " " } else { "=" }
    rows.push(["{placed.place(project)}{mark}", "{project + 1}", poll.titles[project]])
  }

  table_lines(rows, [:right, :right, :left])
}

fn not_shown_lines(count: Int) -> List<Text> {
  if count == 0 { [] } else { ["Not shown: {count.with_noun("project")}."] }
}

fn winner_line(poll: Poll, totals: Totals, leader: Project) -> Text {
  require leader < poll.titles.size
  claim result
    == if order.beats_every_other(totals, poll.titles.size, leader) {
      "Project {leader + 1} beats every other head to head."
    } else {
      "No project beats every other head to head."
    }

  for other in 0..poll.project_count() {
    if other != leader and not totals.beats(leader, other) {
      return "No project beats every other head to head."
    }
  }

  "Project {leader + 1} beats every other head to head."
}

fn sharing_place(placed: Order, project: Project) -> List<Project> {
  placed.tied_with(project).filter(other => placed.place(other) == placed.place(project))
}

// Each tie is reported once, under the first of its projects.
fn tie_lines(placed: Order, best_first: [Project]) -> List<Text> {
  var lines = List<Text>()
  for project in best_first {
    place = placed.place(project)
    sharing = sharing_place(placed, project)
    if sharing.first() is some(next) and project < next {
      lines.push("Tie: projects {numbers([project] + sharing)} share place {place}.")
    }

    lower = placed.tied_with(project).filter(other => placed.place(other) > place)
    if not lower.is_empty() {
      lines.push(
        "Tie: project {project + 1} ties with {numbers(lower)}, placed lower only by losses to others."
      )
    }
  }

  if lines.is_empty() { ["There are no ties."] } else { lines }
}

fn numbers(projects: [Project]) -> Text { projects.map(project => "{project + 1}").join(", ") }

pub fn outlook_report(poll: Poll, sizes: BatchList) -> List<Text> {
  proved require identical(poll.list, some(sizes))
  claim coverage.lines_of(poll).is_prefix_of(result)

  // The ranges are those of the sums over all the batches, and of all the outstanding ballots.
  claim before outlook.places(used, project_count, outstanding) {
    polls.are_totals_of(used, poll.batches)
      and project_count == poll.titles.size
      and progress.outstanding(poll, sizes) == outstanding
  }

  // None is given if there may be ballots that the list doesn't know of.
  claim before outlook.places(_, _, _) {
    poll.strays.size == 0 and every batch in poll.batches { sizes.has(batch.name) }
  }

  // Nor if an entry shows that there are more ballots than the list allows.
  claim before outlook.places(_, _, _) {
    every batch in poll.batches { sizes.get(batch.name) is some(size) and batch.fits_in(size) }
  }

  heading = coverage.lines_of(poll) + [""]
  if not progress.is_all_listed(poll, sizes) {
    return heading + ["There is no outlook, as some files aren't on the list."]
  }

  over_size = progress.names_over_size(poll, sizes)
  if not over_size.is_empty() {
    named = coverage.batches_named(over_size)
    return heading + ["There is no outlook, as more ballots are entered than listed in {named}."]
  }

  if poll.ballot_count() == 0 {
    return heading + ["There is no outlook yet, as no ballots are counted."]
  }

  (totals, count) = (poll.totals(), poll.project_count())
  places = outlook.places(totals, count, progress.outstanding(poll, sizes))
  var rows: List<List<Text>> = [["Best", "Worst", "No.", "Project"]]
  for project in in_order(order.of_totals(totals, count)) {
    range = places[project]
    rows.push(["{range.best}", "{range.worst}", "{project + 1}", poll.titles[project]])
  }

  heading + table_lines(rows, [:right, :right, :right, :left])
}

// Forty columns wouldn't fit on a page, so the table is cut into bands.
const columns_per_band = 10

pub fn totals_report(poll: Poll) -> List<Text> {
  claim coverage.lines_of(poll).is_prefix_of(result)

  // The table is made from the sums over all the batches.
  claim before band_rows(used, project_count, _) {
    polls.are_totals_of(used, poll.batches) and project_count == poll.titles.size
  }

  totals = poll.totals()
  count = poll.project_count()

  var lines = coverage.lines_of(poll)
  lines.push("")
  lines.push("Each cell counts the ballots that prefer its row's project to its column's.")
  for start in 0..count by columns_per_band {
    lines.push("")
    lines.append(
      table_lines(band_rows(totals, count, start), [unicode.Align.right; columns_per_band + 1])
    )
  }

  lines
}

// A row of headings, and then a row for each project. `start` is the project of the first column.
fn band_rows(totals: Totals, project_count: ProjectCount, start: Project) -> List<List<Text>> {
  require start < project_count

  // Each cell has the total of its own row's project over its own column's.
  claim result.size == project_count + 1
  claim every a in 0..project_count {
    every b in start..min(start + columns_per_band, project_count) {
      result[0].get(1 + b - start) == "{b + 1}"
        and result[1 + a].get(0) == "{a + 1}"
        and (a == b or result[1 + a].get(1 + b - start) == "{totals.preferring[a][b]}")
    }
  }

  columns = List.filled_by(min(columns_per_band, project_count - start), at => Project(start + at))
  var rows: List<List<Text>> = [["No."] + columns.map(b => "{b + 1}")]
  for a in 0..project_count {
    rows.push(
      ["{a + 1}"] + columns.map(b => if a == b { "-" } else { "{totals.preferring[a][b]}" })
    )
  }

  rows
}

fn table_lines(rows: [List<Text>], alignments: [unicode.Align]) -> List<Text> {
  unicode.format_table(rows, alignments).lines().map(line => "{line}")
}
