fn entry(lines: Str) -> Entry { entries.parse("batch 07\n{lines}", "07", 5) }

fn typed(read: [Ballot]) -> Text {
  if read.is_empty() { "-" } else { read.map(ballot => ballot.typed()).join(", ") }
}

fn differences_of(first: Str, second: Str) -> List<Text> {
  differences(entry(first), entry(second)).map(found => {
    "{found.number}: {typed(found.first)} / {typed(found.second)}"
  })
}

test "entries agree if they have the same rankings, however those are typed" {
  expect compare(entry("1: 3=1 2\n2: blank"), entry("# Bo\n1:1 = 3  02\n2: BLANK\n"), :any_size)
    == :agreed([ballots.parse("1=3 2", 5), Ballot {}])
}

test "any difference holds the batch" {
  other = each("1: 1 2\n2: 4", "1: 1=2\n2: 3", "1: 1 2", "1: 1 2\n2: 3\n3: 3", "1: 3\n2: 1 2")
  expect compare(entry("1: 1 2\n2: 3"), entry(other), :any_size) is :held(_, _)
  expect compare(entry(other), entry("1: 1 2\n2: 3"), :any_size) is :held(_, _)
}

test "a batch is held if both entries have the same mistake, or no ballots" {
  lines = each("1: 1\n2: 9", "1: 1\n3: 1", "1: 1\n1: 1", "")
  expect compare(entry(lines), entry(lines), :any_size) is :held(_, _)
}

test "a batch that was entered only once is held" {
  expect compare(entry("1: 1"), none, :any_size) is :held(_, _)
  expect compare(none, entry("1: 1"), :any_size) is :held(_, _)
}

test "only the ballots that differ are found, in order" {
  expect differences_of("1: 1\n3: 3\n4: 4 5\n5: 5", "1: 1\n2: 2\n3: 3\n4: 5 4\n5: 9")
    == ["2: - / 2", "4: 4 5 / 5 4", "5: 5 / -"]
}

// Each row has a ballot's number and its only choice. Few are possible, so that many match.
type Digit = Int where 1 <= it <= 5

fn entry_of(rows: [(Digit, Digit)]) -> Entry {
  entry(rows.map(((number, choice)) => "{number}: {choice}\n").join(""))
}

fn in_order(rows: [(Digit, Digit)]) -> List<(Digit, Digit)> {
  var sorted = rows.sorted()
  sorted.dedup_by(row => row.0)
  sorted
}

test "the differences are the plain version's, in order or not" (
  first: List<(Digit, Digit)>,
  second: List<(Digit, Digit)>,
) {
  one = entry_of(each(first, in_order(first)))
  other = entry_of(in_order(second))
  expect differences(one, other) == plain_differences(one, other)
  expect differences(other, one) == plain_differences(other, one)
}

test "a ballot is reported exactly when the lines with its number aren't the same in both" (
  first: List<(Digit, Digit)>,
  second: List<(Digit, Digit)>,
) {
  // The second choice has the same last line for each number.
  other = each(second, second + first)
  expect differences(entry_of(first), entry_of(other)).map(found => found.number)
    == [1, 2, 3, 4, 5].filter(number => {
      first.filter(row => row.0 == number) != other.filter(row => row.0 == number)
    })
}

test "a held batch adds nothing to the totals, not even the ballots that match" {
  var counted = Tally.new()
  add_to_tally(compare(entry("1: 2"), entry("1: 2"), :any_size), edit counted)
  before = counted.totals()
  add_to_tally(compare(entry("1: 1\n2: 1"), entry("1: 1\n2: 3"), :any_size), edit counted)
  expect counted.totals() == before
  expect before.preferring[1][0] == 1
}

test "files with the same bytes are only agreed if they're clean" {
  clean = "batch 07\n1: 2\n".bytes
  expect judge(clean, clean, "07", 5, :any_size) == :agreed([ballots.parse("2", 5)])
  expect judge(clean, clean, "08", 5, :any_size) is :held(some(_), some(_))
  expect judge(clean, none, "07", 5, :any_size) is :held(some(_), none)
}

test "with a list, entries that agree are only counted at their listed size" {
  first = "batch 07\n1: 2\n2: 3\n".bytes
  second = each(first, "batch 07\n1:2\n2:3".bytes)
  expect judge(first, second, "07", 5, :exactly(2)) is :agreed([_, _])

  expected: Expected = each(:unlisted, :exactly(1), :exactly(3))
  expect judge(first, second, "07", 5, expected) is :held(some(_), some(_))
}
