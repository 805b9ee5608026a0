// Small sheets for checking one pair of projects by hand, a batch at a time.
import ./ballots { Ballot, Project }
import ./batches { Batch }
import ./polls { Poll }
import ./recheck
import ./results

pub data Pair { a: Project, b: Project } where a != b

// The numbers of the ballots in each of a hand counter's three piles.
pub data Piles { for_a: List<Int> = [], for_b: List<Int> = [], neither: List<Int> = [] }

// An agreed batch has its ballots in order, and numbered from 1.
pub fn sort_into_piles(cast: [Ballot], pair: Pair) -> Piles {
  // The piles have the same counts that the batch adds to the totals, and no ballot is left over.
  claim result.for_a.size == cast.count(ballot => ballot.prefers(pair.a, pair.b))
  claim result.for_b.size == cast.count(ballot => ballot.prefers(pair.b, pair.a))
  claim result.for_a.size + result.for_b.size + result.neither.size == cast.size

  var piles = Piles {}
  for at, ballot in cast {
    if ballot.prefers(pair.a, pair.b) {
      piles.for_a.push(at + 1)
    } else if ballot.prefers(pair.b, pair.a) {
      piles.for_b.push(at + 1)
    } else {
      piles.neither.push(at + 1)
    }
  }

  piles
}

const cut_line = "- ".repeat(35) + "cut"
const numbers_per_line = 15

// `chosen` are the batches to print, of the poll's.
pub fn report(poll: Poll, chosen: [Batch], pair: Pair) -> List<Text> {
  var lines = recheck.coverage(poll)
  for batch in chosen {
    lines.append(["", cut_line])
    match batch.verdict {
      :agreed(cast) => lines.append(sheet(poll, batch.name, cast, pair))
      :held(_, _) => lines.push("Batch {batch.name} is held out, so it has no sheet.")
    }
  }

  lines
}

fn sheet(poll: Poll, batch_name: Str, cast: [Ballot], pair: Pair) -> List<Text> {
  piles = sort_into_piles(cast, pair)
  (a, b) = (pair.a + 1, pair.b + 1)
  named = [
    ("{a} above {b}", piles.for_a),
    ("{b} above {a}", piles.for_b),
    ("Neither", piles.neither),
  ]

  var rows: List<List<Text>> = [["Pile", "Count", "By hand"]]
  for (label, numbers) in named { rows.push([label, "{numbers.size}", "_______"]) }
  rows.push(["All", "{cast.size}", "_______"])

  var lines: List<Text> = [
    "Batch {batch_name}: {pair_heading(poll, pair)}",
    "Sort the ballots into three piles. A ranked project is above an unranked one.",
    "If both are unranked, or they share a rank, neither is above.",
    "",
  ]
  lines.append(results.table_lines(rows, [:left, :right, :left]))
  for (label, numbers) in named {
    if numbers.is_empty() { continue }

    lines.append(["", "Ballots in the pile \"{label}\":"])
    for some_numbers in numbers.chunks(numbers_per_line) {
      lines.push("  {some_numbers.map(number => "{number}").join(" ")}")
    }
  }

  lines + ["", "Checked by ____________________ and ____________________"]
}

pub fn pair_heading(poll: Poll, pair: Pair) -> Text {
  "{pair.a + 1} ({poll.titles[pair.a]}) against {pair.b + 1} ({poll.titles[pair.b]})"
}
