// Compares the two entries of a batch, and keeps a batch out of the totals until they agree.
import ./ballots { Ballot, Project, ProjectCount }
import ./entries { Entry, Row }
import ./tally { Tally }

// An entry is none if its file is missing.
pub type Verdict = agreed(List<Ballot>) | held(first: Entry?, second: Entry?)

pub fn compare(take first: Entry?, take second: Entry?) -> Verdict {
  // A batch is agreed exactly when it was entered twice, without a mistake, and identically.
  claim (result is :agreed(_))
    == (old first is some(one)
      and old second is some(other)
      and one.mistakes.is_empty()
      and other.mistakes.is_empty()
      and one.rows.size > 0
      and one.rows == other.rows)

  // Its ballots are then the ones that were entered, each once.
  claim if result is :agreed(agreed) and old first is some(one) {
    agreed.size == one.rows.size
      and every at in 0..agreed.size { agreed[at] == one.rows[at].ballot }
  }

  if first is some(one) and second is some(other) and is_clean(one) and one == other {
    return :agreed(one.rows.map(row => row.ballot))
  }

  :held(first, second)
}

// Compares the entries in a batch's two files. If their bytes are the same, it only reads one.
pub fn judge(first: [u8]?, second: [u8]?, name: Str, project_count: ProjectCount) -> Verdict {
  claim result == compare(
    first.map(text => entries.parse(text, name, project_count)),
    second.map(text => entries.parse(text, name, project_count)),
  )

  one = first.map(text => entries.parse(text, name, project_count))
  if first == second and one is some(entry) and is_clean(entry) {
    return :agreed(entry.rows.map(row => row.ballot))
  }

  compare(one, second.map(text => entries.parse(text, name, project_count)))
}

fn is_clean(entry: Entry) -> Bool { entry.mistakes.is_empty() and not entry.rows.is_empty() }

// A ballot is none if that entry lacks it, or has it on a line that can't be read.
pub data Difference { number: Int, first: Ballot?, second: Ballot? }

// Matches the ballots by their numbers, so that a skipped one doesn't make all the rest differ.
fn plain_differences(first: Entry, second: Entry) -> List<Difference> {
  in_first = Map.of(first.rows, row => (row.number, row.ballot))
  in_second = Map.of(second.rows, row => (row.number, row.ballot))

  var numbers = (in_first.keys() + in_second.keys()).sorted()
  numbers.dedup()
  numbers.filter(number => in_first.get(number) != in_second.get(number)).map(number => Difference {
    number,
    first: in_first.get(number),
    second: in_second.get(number),
  })
}

// Walks down both entries at once, unless a slip has put their numbers out of order.
pub fn differences(first: Entry, second: Entry) -> List<Difference> {
  tested claim same as plain_differences

  if not (is_rising(first.rows) and is_rising(second.rows)) {
    return plain_differences(first, second)
  }

  var found = List<Difference>(), in_first: Size = 0, in_second: Size = 0
  loop {
    number = match (first.rows.get(in_first), second.rows.get(in_second)) {
      (some(one), some(other)) => min(one.number, other.number)
      (some(row), none) | (none, some(row)) => row.number
      (none, none) => return found
    }

    one = next_if_numbered(first.rows, edit in_first, number)
    other = next_if_numbered(second.rows, edit in_second, number)
    if one != other { found.push(Difference { number, first: one, second: other }) }
  }
}

fn is_rising(rows: [Row]) -> Bool {
  for at in 1..rows.size {
    if rows[at - 1].number >= rows[at].number { return false }
  }

  true
}

inline fn next_if_numbered(rows: [Row], edit at: Size, number: Int) -> Ballot? {
  row = try rows.get(at)
  if row.number != number { return none }
  at += 1
  row.ballot
}

pub spec fn share_of_total(verdict: Verdict, a: Project, b: Project) -> Int {
  match verdict {
    :agreed(agreed) => agreed.count(ballot => ballot.prefers(a, b))
    :held(_, _) => 0
  }
}

pub fn add_to_tally(verdict: Verdict, edit counted: Tally) {
  // An agreed batch adds a plain count of its ballots, and a held batch adds nothing.
  claim every a: Project, b: Project {
    counted.count(a, b) == (old counted).count(a, b) + share_of_total(verdict, a, b)
  }

  if verdict is :agreed(agreed) { counted.add(agreed) }
}
