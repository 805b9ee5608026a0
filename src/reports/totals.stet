// The report of `totals`: the head-to-head totals of every pair.
import unicode
import ../ballots { Project, ProjectCount }
import ../polls { Poll }
import ../printing
import ../tally { Totals }
import ./coverage

// Forty columns wouldn't fit on a page, so the table is cut into bands.
const columns_per_band = 10

pub fn print<E>(poll: Poll, add: fn([u8]) fails E) { add(printing.text_of(lines_of(poll))) }

fn lines_of(poll: Poll) -> List<Text> {
  claim coverage.lines_of(poll).is_prefix_of(result)

  // The table is made from the sums over all the batches.
  claim before band_rows(used, project_count, _) {
    polls.are_totals_of(used, poll.batches) and project_count == poll.titles.size
  }

  totals = poll.totals()
  count = poll.project_count()

  var lines = coverage.lines_of(poll)
  lines.push("")
  lines.push("Each cell counts the ballots that prefer its row's project to its column's.")
  for start in 0..count by columns_per_band {
    lines.push("")
    lines.append(
      printing.table_lines(
        band_rows(totals, count, start),
        [unicode.Align.right; columns_per_band + 1],
      )
    )
  }

  lines
}

// A row of headings, and then a row for each project. `start` is the project of the first column.
fn band_rows(totals: Totals, project_count: ProjectCount, start: Project) -> List<List<Text>> {
  require start < project_count

  // Each cell has the total of its own row's project over its own column's.
  claim result.size == project_count + 1
  claim every a in 0..project_count {
    every b in start..min(start + columns_per_band, project_count) {
      result[0].get(1 + b - start) == "{b + 1}"
        and result[1 + a].get(0) == "{a + 1}"
        and (a == b or result[1 + a].get(1 + b - start) == "{totals.preferring[a][b]}")
    }
  }

  columns = List.filled_by(min(columns_per_band, project_count - start), at => Project(start + at))
  var rows: List<List<Text>> = [["No."] + columns.map(b => "{b + 1}")]
  for a in 0..project_count {
    rows.push(
      ["{a + 1}"] + columns.map(b => if a == b { "-" } else { "{totals.preferring[a][b]}" })
    )
  }

  rows
}
