// Polls that the tests of several modules share.
import sim
import ./ballots { Ballot }
import ./tally { Tally, Totals }

// Each ranking comes with the number of voters who cast it.
pub fn totals_of(votes: [(Int, Str)]) -> Totals {
  var counted = Tally.new()
  for (voters, typed) in votes { counted.add(List.filled(voters, ballots.parse(typed, 40))) }
  counted.totals()
}

// The 45 voters of the method's usual textbook example, with A to E as 1 to 5. Nobody beats all
// the others, and the order is 5, 1, 3, 2, 4.
pub fn textbook() -> Totals {
  totals_of([
    (5, "1 3 2 5 4"),
    (5, "1 4 5 3 2"),
    (8, "2 5 4 1 3"),
    (3, "3 1 2 5 4"),
    (7, "3 1 5 2 4"),
    (2, "3 2 1 4 5"),
    (7, "4 3 5 2 1"),
    (8, "5 2 1 4 3"),
  ])
}

// Totals for six projects. The numbers are small, so that draws and equal wins are common.
pub type SmallTotals = [[Few; 6]; 6]
pub type Few = Int where 0 <= it <= 4

pub fn widened(small: SmallTotals) -> Totals {
  var totals = Totals {}
  for a in 0..6 {
    for b in 0..6 {
      if a != b { totals.preferring[a][b] = small[a][b] }
    }
  }

  totals
}

const ends_with_feed: List<Text> = ["\n", "\r\n", "\r\r\n", "\n\r", " \r\t\n", "\r\n\r\n"]
const ends_without_feed: List<Text> = ["\r", "\r\r", " \r "]

// A file that an editor would show as these lines, among comments and empty ones. Its lines end in
// a mix of ways, and unless `has_every_feed`, some may lack their line feed.
pub fn with_any_line_ends(lines: [Text], has_every_feed: Bool) -> Text {
  ends = if has_every_feed { ends_with_feed } else { ends_with_feed + ends_without_feed }
  var text = sim.one_of(["", "\r", "\u{feff}", "\u{feff}\r"]) + ""
  for at, line in lines {
    if at > 0 { text.add(sim.one_of(ends)) }
    if Sim.below(4) == 0 { text.add("# a note{sim.one_of(ends)}") }
    text.add(line)
  }

  text + sim.one_of(ends_with_feed + ends_without_feed + [""])
}
