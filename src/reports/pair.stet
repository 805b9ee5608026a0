// The report of `pair`, which explains the result between two projects: how the batches' sheets add
// up, and the chains of wins.
import printf
import unicode
import ../ballots { Project }
import ../chains { Chains }
import ../outcomes { Batch }
import ../piles { Counts, Pair }
import ../polls { Poll }
import ../printing { digit_count }
import ../tally { Totals }
import ./coverage
import ./labels

pub fn print<E>(poll: Poll, pair: Pair, add: fn([u8]) fails E) {
  proved require poll.need == :totals_and_counts(pair)

  // The chains and the verdict come from the sums over all the batches, as the order does.
  claim before chain_lines(used, found, _, _) {
    polls.are_totals_of(used, poll.batches) and found == chains.strongest(used, poll.titles.size)
  }

  claim before conclusion(found, about) {
    found == chains.strongest(poll.totals(), poll.titles.size) and about == pair
  }

  add(printing.text_of(coverage.lines_of(poll) + ["", labels.of_pair(poll.titles, pair), ""]))
  print_table(poll, pair, add)
  if poll.ballot_count() == 0 {
    return add("\nThere is no result yet, as no ballots are counted.\n")
  }

  totals = poll.totals()
  strongest = chains.strongest(totals, poll.project_count())
  var lines: List<Text> = [""]
  lines.append(chain_lines(totals, strongest, pair.a, pair.b))
  lines.append(chain_lines(totals, strongest, pair.b, pair.a))
  add(printing.text_of(lines + ["", conclusion(strongest, pair)]))
}

// Lays the table out as `unicode.format_table` would, but without holding every row at once. The
// total is the vector tally's, and not the sum of the rows, so adding those up checks it.
fn print_table<E>(poll: Poll, pair: Pair, add: fn([u8]) fails E) {
  var neither = 0, name_width = "Batch".size
  for batch in poll.batches {
    counts = counts_of(batch) else continue
    neither += counts.neither
    name = batch.name
    name_width = max(name_width, if is_plain(name) { name.size } else { cell_of(name).1 })
  }

  preferring = poll.totals().preferring
  total = [preferring[pair.a][pair.b], preferring[pair.b][pair.a], neither]

  var out = ""
  widths = add_headings(edit out, pair, name_width, total)
  for batch in poll.batches {
    counts = counts_of(batch) else continue
    add_row(edit out, batch.name, name_width, [counts.for_a, counts.for_b, counts.neither], widths)
    add(out)
    out.clear()
  }

  add_row(edit out, "Total", name_width, total, widths)
  add(out)
}

// Returns the width of each column of numbers, which has room for its total.
fn add_headings(edit out: Text, pair: Pair, name_width: Int, total: [Int]) -> List<Int> {
  headings = labels.of_piles(pair)
  widths = List.filled_by(headings.size, at => 2 + max(headings[at].size, digit_count(total[at])))

  out.add("Batch".pad_end(name_width))
  for at, heading in headings { out.add(heading.pad_start(widths[at])) }
  out.push('\n')
  widths
}

// Returns none if the batch isn't counted.
fn counts_of(batch: Batch) -> Counts? {
  match batch.outcome {
    :held(_, _) | :not_entered => none
    :agreed(:counts(counts)) => counts
    :agreed(_) => panic("the poll was read without its counts")
  }
}

fn add_row(edit out: Text, name: Str, name_width: Int, numbers: [Int], widths: [Int]) {
  if is_plain(name) {
    out.add(name)
    printing.add_spaces(edit out, name_width - name.size)
  } else {
    (cell, width) = cell_of(name)
    out.add(cell)
    printing.add_spaces(edit out, name_width - width)
  }

  for at, number in numbers {
    printing.add_spaces(edit out, widths[at] - digit_count(number))
    out.add_int(number)
  }

  out.push('\n')
}

// Whether the name is printed as it is, in one column for each byte.
fn is_plain(name: Str) -> Bool { name.bytes.all(byte => byte is ' '..='~') }

// Returns a name as a table shows it, and its width. The second cell keeps its trailing spaces.
fn cell_of(name: Str) -> (Text, Int) {
  row = unicode.format_table([[name, "|"]], [])
  cell = row.strip_suffix("  |\n") else panic("a row ends with its last cell")
  (printf.replace_control_chars(cell), unicode.display_width(cell))
}

fn chain_lines(totals: Totals, strongest: Chains, start: Project, end: Project) -> List<Text> {
  require start != end

  // Under its heading, it has a line for each win of a strongest chain, from one end to the other.
  claim strongest.strength[start][end] == 0 or any stops: List<Project> {
    chains.is_chain(totals, stops, start, strongest.strength[start][end])
      and stops.last() == end
      and result.size == stops.size
      and every at in 1..stops.size {
        result[at].starts_with("  {stops[at - 1] + 1} beats {stops[at] + 1} by ")
      }
  }

  ends = "from {start + 1} to {end + 1}"
  chain = strongest.example(totals, start, end) else return ["No chain of wins leads {ends}."]

  var lines: List<Text> = [
    "The strongest chain {ends} has strength {strongest.strength[start][end]}:",
  ]
  for at in 1..chain.size {
    (winner, loser) = (chain[at - 1], chain[at])
    score = "{totals.preferring[winner][loser]} to {totals.preferring[loser][winner]}"
    lines.push("  {winner + 1} beats {loser + 1} by {score}")
  }

  lines
}

fn conclusion(strongest: Chains, pair: Pair) -> Text {
  for (above, below) in [(pair.a, pair.b), (pair.b, pair.a)] {
    if strongest.outranks(above, below) {
      return "Project {above + 1} has the stronger chain, so it's placed above {below + 1}."
    }
  }

  "Neither has the stronger chain, so they are tied."
}
