// What `pair` and `sheets` call a pair of projects and its piles. They share these words so that a
// hand counter can match a sheet with its row of the table.
import ../piles { Pair, Pile }

pub fn of_pair(titles: [Text], pair: Pair) -> Text {
  "{pair.a + 1} ({titles[pair.a]}) against {pair.b + 1} ({titles[pair.b]})"
}

// Returns a label for each pile, in the order of `Pile.all`.
pub fn of_piles(pair: Pair) -> List<Text> {
  (a, b) = (pair.a + 1, pair.b + 1)
  Pile.all.map(pile => match pile {
    :for_a => "{a} above {b}"
    :for_b => "{b} above {a}"
    :neither => "Neither"
  })
}
