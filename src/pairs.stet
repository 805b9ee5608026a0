// Explains the result between two projects: how the batches' sheets add up, and the chains of wins.
import printf
import unicode
import ./ballots { Project }
import ./chains { Chains }
import ./piles { Counts, Pair }
import ./polls { Poll, Section }
import ./printing { digit_count }
import ./recheck
import ./sheets
import ./tally { Totals }

pub fn print<E>(poll: Poll, pair: Pair, add: fn([u8]) fails E) {
  add(printing.text_of(recheck.coverage(poll) + ["", sheets.pair_heading(poll.titles, pair), ""]))
  print_table(poll, pair, add)

  strongest = chains.strongest(poll.totals, poll.project_count())
  var lines: List<Text> = [""]
  lines.append(chain_lines(poll.totals, strongest, pair.a, pair.b))
  lines.append(chain_lines(poll.totals, strongest, pair.b, pair.a))
  add(printing.text_of(lines + ["", conclusion(strongest, pair)]))
}

// Lays the table out as `unicode.format_table` would, but without holding every row at once. The
// total is the vector tally's, and not the sum of the rows, so adding those up checks it.
fn print_table<E>(poll: Poll, pair: Pair, add: fn([u8]) fails E) {
  var neither = 0, name_width = "Batch".size
  for section in poll.sections {
    each_agreed(section, (name, counts) => {
      neither += counts.neither
      name_width = max(name_width, if is_plain(name) { name.size } else { cell_of(name).1 })
    })
  }

  (a, b) = (pair.a + 1, pair.b + 1)
  headings = ["{a} above {b}", "{b} above {a}", "Neither"]
  preferring = poll.totals.preferring
  total = [preferring[pair.a][pair.b], preferring[pair.b][pair.a], neither]
  widths = List.filled_by(3, at => 2 + max(headings[at].size, digit_count(total[at])))

  var out = "Batch".pad_end(name_width)
  for at, heading in headings { out.add(heading.pad_start(widths[at])) }
  out.push('\n')

  for section in poll.sections {
    each_agreed(section, (name, counts) => {
      add_row(edit out, name, name_width, [counts.for_a, counts.for_b, counts.neither], widths)
    })

    add(out)
    out.clear()
  }

  add_row(edit out, "Total", name_width, total, widths)
  add(out)
}

fn each_agreed(section: Section, visit: fn(Str, Counts)) {
  var agreed = 0
  for at, name in section.names.list() {
    ballot_count = section.ballot_counts[at]
    if ballot_count == 0 { continue }

    (for_a, for_b) = section.counts[agreed]
    visit(name, Counts { for_a, for_b, neither: ballot_count - for_a - for_b })
    agreed += 1
  }
}

fn add_row(edit out: Text, name: Str, name_width: Int, numbers: [Int], widths: [Int]) {
  if is_plain(name) {
    out.add(name)
    printing.add_spaces(edit out, name_width - name.size)
  } else {
    (cell, width) = cell_of(name)
    out.add(cell)
    printing.add_spaces(edit out, name_width - width)
  }

  for at, number in numbers {
    printing.add_spaces(edit out, widths[at] - digit_count(number))
    out.add_int(number)
  }

  out.push('\n')
}

// Whether the name is printed as it is, in one column for each byte.
fn is_plain(name: Str) -> Bool { name.bytes.all(byte => byte is ' '..='~') }

// Returns a name as a table shows it, and its width. The second cell keeps its trailing spaces.
fn cell_of(name: Str) -> (Text, Int) {
  row = unicode.format_table([[name, "|"]], [])
  cell = row.strip_suffix("  |\n") else panic("a row ends with its last cell")
  (printf.replace_control_chars(cell), unicode.display_width(cell))
}

fn chain_lines(totals: Totals, strongest: Chains, start: Project, end: Project) -> List<Text> {
  ends = "from {start + 1} to {end + 1}"
  chain = strongest.example(totals, start, end) else return ["No chain of wins leads {ends}."]

  var lines: List<Text> = [
    "The strongest chain {ends} has strength {strongest.strength[start][end]}:",
  ]
  for at in 1..chain.size {
    (winner, loser) = (chain[at - 1], chain[at])
    score = "{totals.preferring[winner][loser]} to {totals.preferring[loser][winner]}"
    lines.push("  {winner + 1} beats {loser + 1} by {score}")
  }

  lines
}

fn conclusion(strongest: Chains, pair: Pair) -> Text {
  for (above, below) in [(pair.a, pair.b), (pair.b, pair.a)] {
    if strongest.outranks(above, below) {
      return "Project {above + 1} has the stronger chain, so it's placed above {below + 1}."
    }
  }

  "Neither has the stronger chain, so they are tied."
}
