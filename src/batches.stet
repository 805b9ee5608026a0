// Compares the two entries of a batch, and keeps a batch out of the totals until they agree,
// with each other and with any list of batches.
part proofs/batches

import ./ballots { Ballot, Project, ProjectCount }
import ./batch_list { Expected }
import ./entries { Entry, Row }
import ./tally { Tally }

pub type Verdict =
  | agreed(List<Ballot>)
  | held(first: Entry?, second: Entry?)  // an entry is none if its file is missing
  | not_entered                          // it's on the list, and in neither folder

pub fn compare(take first: Entry?, take second: Entry?, expected: Expected) -> Verdict {
  // A batch is agreed exactly when it was entered twice, without a mistake, identically, and as any
  // list has it.
  claim (result is :agreed(_))
    == (old first is some(one)
      and old second is some(other)
      and one.mistakes.is_empty()
      and other.mistakes.is_empty()
      and one.rows.size > 0
      and one.rows == other.rows
      and expected.allows(one.rows.size))

  // Its ballots are then the ones that were entered, each once.
  claim if result is :agreed(agreed) and old first is some(one) {
    agreed.size == one.rows.size
      and every at in 0..agreed.size { agreed[at] == one.rows[at].ballot }
  }

  claim result is :agreed(_)
    or (result is :held(one, other) and one == old first and other == old second)

  if first is some(one) and second is some(other) and is_countable(one, expected) and one == other {
    return :agreed(one.rows.map(row => row.ballot))
  }

  :held(first, second)
}

// Whether there is something to recheck: a missing or empty entry, a mistake, a ballot that
// differs, or a batch that isn't as the list has it.
pub spec fn has_fault(first: Entry?, second: Entry?, expected: Expected) -> Bool {
  (some(one), some(other)) = (first, second) else return true
  one.rows.size == 0
    or other.rows.size == 0
    or one.mistakes.size > 0
    or other.mistakes.size > 0
    or not expected.allows(one.rows.size)
    or any number: Int { readings(one.rows, number) != readings(other.rows, number) }
}

// Compares the entries in a batch's two files. If their bytes are the same, it only reads one.
pub fn judge(
  first: [u8]?,
  second: [u8]?,
  name: Str,
  project_count: ProjectCount,
  expected: Expected,
) -> Verdict {
  claim result == compare(
    first.map(text => entries.parse(text, name, project_count)),
    second.map(text => entries.parse(text, name, project_count)),
    expected,
  )

  // No batch is held without a reason.
  claim if result is :held(one_entry, other_entry) { has_fault(one_entry, other_entry, expected) }

  one = first.map(text => entries.parse(text, name, project_count))
  if first == second and one is some(entry) and is_countable(entry, expected) {
    return :agreed(entry.rows.map(row => row.ballot))
  }

  other = second.map(text => entries.parse(text, name, project_count))
  proof unequal_entries_have_a_fault(one, other, expected)
  compare(one, other, expected)
}

pub fn is_clean(entry: Entry) -> Bool { entry.mistakes.is_empty() and not entry.rows.is_empty() }

fn is_countable(entry: Entry, expected: Expected) -> Bool {
  is_clean(entry) and expected.allows(entry.rows.size)
}

// An entry has no reading of a ballot that it lacks, or has on a line that can't be read. It has
// several if a slip repeats the number.
pub data Difference { number: Int, first: List<Ballot>, second: List<Ballot> }

// All that an entry has under a number.
pub spec fn readings(rows: [Row], number: Int) -> [Ballot] {
  rows.filter(row => row.number == number).map(row => row.ballot)
}

// Every ballot that differs is reported, with all of its readings, once and in order. No other is.
pub spec fn are_differences(reported: [Difference], first: [Row], second: [Row]) -> Bool {
  are_real_differences(reported, first, second) and every number: Int {
    readings(first, number) == readings(second, number)
      or any found in reported { found.number == number }
  }
}

spec fn are_real_differences(reported: [Difference], first: [Row], second: [Row]) -> Bool {
  reported.strictly_sorted((one, next) => one.number < next.number) and every found in reported {
    found.first == readings(first, found.number)
      and found.second == readings(second, found.number)
      and found.first != found.second
  }
}

// Matches the ballots by their numbers, so that a skipped one doesn't make all the rest differ.
fn plain_differences(first: Entry, second: Entry) -> List<Difference> {
  claim are_differences(result, first.rows, second.rows)

  (in_first, in_second) = (by_number(first.rows), by_number(second.rows))

  numbers = numbers_in_either(in_first, in_second)
  var found = List<Difference>()
  for at, number in numbers {
    invariant are_real_differences(found, first.rows, second.rows)
    invariant every known in found { at > 0 and known.number <= numbers[at - 1] }
    invariant every done in 0..at {
      readings(first.rows, numbers[done]) == readings(second.rows, numbers[done])
        or any known in found { known.number == numbers[done] }
    }

    (one, other) = (in_first.get(number) else [], in_second.get(number) else [])
    if one != other { found.push(Difference { number, first: one, second: other }) }
  }

  found
}

fn numbers_in_either(first: Map<Int, List<Ballot>>, second: Map<Int, List<Ballot>>) -> List<Int> {
  claim every at in 1..result.size { result[at - 1] < result[at] }
  claim every number: Int {
    result.has(number) == (first.has(number) or second.has(number))
  }

  var numbers = (first.keys() + second.keys()).sorted()
  numbers.dedup()
  numbers
}

fn by_number(rows: [Row]) -> Map<Int, List<Ballot>> {
  claim every number: Int { (result.get(number) else []) == readings(rows, number) }

  var found = Map<Int, List<Ballot>>()
  for at, row in rows {
    invariant every number: Int { (found.get(number) else []) == readings(rows[..at], number) }

    found.get_or_insert(row.number, []).push(row.ballot)
  }

  found
}

// Walks down both entries at once, unless a slip has put their numbers out of order.
pub fn differences(first: Entry, second: Entry) -> List<Difference> {
  claim are_differences(result, first.rows, second.rows)
  claim same as plain_differences

  // Whatever one volunteer typed and the other didn't, its ballot is reported.
  claim every row: Row {
    first.rows.has(row) == second.rows.has(row)
      or any found in result { found.number == row.number }
  }

  proof rows_are_readings(first.rows)
  proof rows_are_readings(second.rows)
  if not (is_rising(first.rows) and is_rising(second.rows)) {
    return plain_differences(first, second)
  }

  var found = List<Difference>(), in_first: Size = 0, in_second: Size = 0
  spec var passed = Int.min_value() - 1
  loop {
    decreases first.rows.size - in_first + second.rows.size - in_second

    // Each entry has been read exactly as far as the number `passed`.
    invariant is_split_at(first.rows, in_first, passed)
      and is_split_at(second.rows, in_second, passed)
    invariant are_real_differences(found, first.rows, second.rows)
    invariant every known in found { known.number <= passed }
    invariant every earlier: Int {
      earlier > passed
        or readings(first.rows, earlier) == readings(second.rows, earlier)
        or any known in found { known.number == earlier }
    }

    proof nothing_before_next(first.rows, in_first, passed)
    proof nothing_before_next(second.rows, in_second, passed)
    number = match (first.rows.get(in_first), second.rows.get(in_second)) {
      (some(one), some(other)) => min(one.number, other.number)
      (some(row), none) | (none, some(row)) => row.number
      (none, none) => {
        proof only_one_list(found, plain_differences(first, second), first.rows, second.rows)
        return found
      }
    }

    one = next_if_numbered(first.rows, edit in_first, number)
    other = next_if_numbered(second.rows, edit in_second, number)
    if one != other {
      found.push(Difference { number, first: as_list(one), second: as_list(other) })
    }

    spec passed = number
  }
}

fn is_rising(rows: [Row]) -> Bool {
  claim if result { rises(rows) }

  for at in 1..rows.size {
    if rows[at - 1].number >= rows[at].number { return false }
  }

  true
}

inline fn next_if_numbered(rows: [Row], edit at: Size, number: Int) -> Ballot? {
  row = try rows.get(at)
  if row.number != number { return none }
  at += 1
  row.ballot
}

fn as_list(reading: Ballot?) -> List<Ballot> {
  if reading is some(ballot) { [ballot] } else { [] }
}

pub spec fn share_of_total(verdict: Verdict, a: Project, b: Project) -> Int {
  match verdict {
    :agreed(agreed) => agreed.count(ballot => ballot.prefers(a, b))
    :held(_, _) | :not_entered => 0
  }
}

pub fn add_to_tally(verdict: Verdict, edit counted: Tally) {
  // An agreed batch adds a plain count of its ballots, and any other adds nothing.
  claim every a: Project, b: Project {
    counted.count(a, b) == (old counted).count(a, b) + share_of_total(verdict, a, b)
  }

  if verdict is :agreed(agreed) { counted.add(agreed) }
}
