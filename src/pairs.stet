// Explains the result between two projects: how the batches' sheets add up, and the chains of wins.
import ./ballots { Project }
import ./chains { Chains }
import ./piles { Pair }
import ./polls { Poll }
import ./recheck
import ./results
import ./sheets
import ./tally { Totals }

pub fn report(poll: Poll, pair: Pair) -> List<Text> {
  totals = poll.totals
  strongest = chains.strongest(totals, poll.project_count())

  var lines = recheck.coverage(poll)
  lines.append(["", sheets.pair_heading(poll.titles, pair), ""])
  lines.append(batch_table(poll, totals, pair))
  lines.push("")
  lines.append(chain_lines(totals, strongest, pair.a, pair.b))
  lines.append(chain_lines(totals, strongest, pair.b, pair.a))
  lines + ["", conclusion(strongest, pair)]
}

// The total is the vector tally's, and not the sum of the rows, so adding those up checks it.
fn batch_table(poll: Poll, totals: Totals, pair: Pair) -> List<Text> {
  (a, b) = (pair.a + 1, pair.b + 1)
  var rows: List<List<Text>> = [["Batch", "{a} above {b}", "{b} above {a}", "Neither"]]
  var neither = 0
  for section in poll.sections {
    var agreed = 0
    for at, name in section.names.list() {
      ballot_count = section.ballot_counts[at]
      if ballot_count == 0 { continue }

      (for_a, for_b) = section.counts[agreed]
      rows.push([name, "{for_a}", "{for_b}", "{ballot_count - for_a - for_b}"])
      neither += ballot_count - for_a - for_b
      agreed += 1
    }
  }

  (for_a, for_b) = (totals.preferring[pair.a][pair.b], totals.preferring[pair.b][pair.a])
  rows.push(["Total", "{for_a}", "{for_b}", "{neither}"])
  results.table_lines(rows, [:left, :right, :right, :right])
}

fn chain_lines(totals: Totals, strongest: Chains, start: Project, end: Project) -> List<Text> {
  ends = "from {start + 1} to {end + 1}"
  chain = strongest.example(totals, start, end) else return ["No chain of wins leads {ends}."]

  var lines: List<Text> = [
    "The strongest chain {ends} has strength {strongest.strength[start][end]}:",
  ]
  for at in 1..chain.size {
    (winner, loser) = (chain[at - 1], chain[at])
    score = "{totals.preferring[winner][loser]} to {totals.preferring[loser][winner]}"
    lines.push("  {winner + 1} beats {loser + 1} by {score}")
  }

  lines
}

fn conclusion(strongest: Chains, pair: Pair) -> Text {
  for (above, below) in [(pair.a, pair.b), (pair.b, pair.a)] {
    if strongest.outranks(above, below) {
      return "Project {above + 1} has the stronger chain, so it's placed above {below + 1}."
    }
  }

  "Neither has the stronger chain, so they are tied."
}
