// Explains the result between two projects: how the batches' sheets add up, and the chains of wins.
import ./ballots { Project }
import ./batches
import ./chains { Chains }
import ./piles { Pair }
import ./polls { Poll }
import ./recheck
import ./results
import ./sheets
import ./tally { Totals }

pub fn report(poll: Poll, pair: Pair) -> List<Text> {
  totals = batches.totals(poll.batches)
  strongest = chains.strongest(totals, poll.project_count())

  var lines = recheck.coverage(poll)
  lines.append(["", sheets.pair_heading(poll.titles, pair), ""])
  lines.append(batch_table(poll, totals, pair))
  lines.push("")
  lines.append(chain_lines(totals, strongest, pair.a, pair.b))
  lines.append(chain_lines(totals, strongest, pair.b, pair.a))
  lines + ["", conclusion(strongest, pair)]
}

// The total is the vector tally's, and not the sum of the rows, so adding those up checks it.
fn batch_table(poll: Poll, totals: Totals, pair: Pair) -> List<Text> {
  (a, b) = (pair.a + 1, pair.b + 1)
  var rows: List<List<Text>> = [["Batch", "{a} above {b}", "{b} above {a}", "Neither"]]
  var neither = 0
  for batch in poll.batches {
    :agreed(cast) = batch.verdict else continue

    counts = piles.count(piles.sort(cast, pair), cast.size)
    rows.push([batch.name, "{counts.for_a}", "{counts.for_b}", "{counts.neither}"])
    neither += counts.neither
  }

  (for_a, for_b) = (totals.preferring[pair.a][pair.b], totals.preferring[pair.b][pair.a])
  rows.push(["Total", "{for_a}", "{for_b}", "{neither}"])
  results.table_lines(rows, [:left, :right, :right, :right])
}

fn chain_lines(totals: Totals, strongest: Chains, start: Project, end: Project) -> List<Text> {
  ends = "from {start + 1} to {end + 1}"
  chain = strongest.example(totals, start, end) else return ["No chain of wins leads {ends}."]

  var lines: List<Text> = [
    "The strongest chain {ends} has strength {strongest.strength[start][end]}:",
  ]
  for at in 1..chain.size {
    (winner, loser) = (chain[at - 1], chain[at])
    score = "{totals.preferring[winner][loser]} to {totals.preferring[loser][winner]}"
    lines.push("  {winner + 1} beats {loser + 1} by {score}")
  }

  lines
}

fn conclusion(strongest: Chains, pair: Pair) -> Text {
  for (above, below) in [(pair.a, pair.b), (pair.b, pair.a)] {
    if strongest.outranks(above, below) {
      return "Project {above + 1} has the stronger chain, so it's placed above {below + 1}."
    }
  }

  "Neither has the stronger chain, so they are tied."
}
