// Words the disagreements that volunteers take back to the paper ballots. That's done as each batch
// is read, since the words take less time and memory than keeping its mistakes and ballots would.
import ./ballots { Ballot, ProjectCount }
import ./batch_list { Expected }
import ./batches
import ./entries { Entry, Reason }
import ./listing { Listing }

// It knows the batches that have an entry in either folder, since a file may be a copy of one.
pub type Checker { pub readonly entered_names: Set<Text> }

pub fn Checker.new(found: Listing) -> Checker {
  // Each heading is judged against all the batches that were found, and no others.
  claim every name: Text {
    result.entered_names.has(name) == listing.names_in(found.sections).has(name)
  }

  Checker { entered_names: found.names() }
}

pub fn Checker.findings(
  self,
  batch_name: Str,
  first: Entry?,
  second: Entry?,
  expected: Expected,
) -> List<Text> {
  // Between its heading and its empty last line, a batch with any fault has a reason.
  claim result[0] == "Batch {batch_name} is held out:"
  claim if batches.has_fault(first, second, expected) { result.size > 2 }

  // Every ballot that differs has its lines there.
  claim if first is some(one) and second is some(other) {
    every found in batches.differences(one, other) {
      every line in difference(found) { result.has(line) }
    }
  }

  var lines: List<Text> = ["Batch {batch_name} is held out:"]
  lines.append(@mistakes("first/{batch_name}.txt", first))
  lines.append(@mistakes("second/{batch_name}.txt", second))
  if first is some(one) and second is some(other) {
    lines.append(batches.differences(one, other).flat_map(found => difference(found)))
  }

  match expected {
    :any_size => {}
    :unlisted => lines.push("  batches.txt doesn't list this batch")
    :exactly(size) => {
      lines.append(wrong_size("first/{batch_name}.txt", first, size))
      lines.append(wrong_size("second/{batch_name}.txt", second, size))
    }
  }

  lines + [""]
}

fn Checker.mistakes(self, file: Str, entered: Entry?) -> List<Text> {
  // It has a line for each mistake, or says that the entry is missing or empty.
  claim result.size
    == if entered is some(entry) { max(entry.mistakes.size, Int(entry.rows.is_empty())) } else { 1 }

  entry = entered else return ["  {file} is missing"]
  if entry.rows.is_empty() and entry.mistakes.is_empty() { return ["  {file} has no ballots"] }

  entry.mistakes.map(mistake => "  {file} line {mistake.line_number}: {@advice(mistake.reason)}")
}

fn Checker.advice(self, reason: Reason) -> Text {
  if reason is :wrong_heading(_, some(given)) and @entered_names.has(given) {
    return copy_warning(given)
  }

  reason.message()
}

// A new heading alone would get a copy counted beside its original.
fn copy_warning(original: Str) -> Text {
  "this is the heading of batch {original}; remove the file if it's a copy, or else correct its heading"
}

// No new heading is asked for on an unchanged copy, while its rightly headed original is there.
pub proof fn a_copy_is_warned_of(
  text: [u8],
  name: Str,
  copy_name: Str,
  project_count: ProjectCount,
  checker: Checker,
) {
  claim if entries.is_headed(entries.lines_of(text), name) and checker.entered_names.has(name) {
    every mistake in entries.plain_parse(text, copy_name, project_count).mistakes {
      mistake.reason is not :wrong_heading(_, _)
        or checker.advice(mistake.reason) == copy_warning(name)
    }
  }
}

// An entry with a mistake may have lines that weren't read, so its number of ballots isn't known.
fn wrong_size(file: Str, entered: Entry?, listed_size: Int) -> List<Text> {
  entry = entered else return []
  if not batches.is_clean(entry) or entry.rows.size == listed_size { return [] }

  typed = entry.rows.size.with_noun("ballot", "ballots")
  ["  {file} has {typed}, but batches.txt says {listed_size.with_commas()}"]
}

fn difference(found: batches.Difference) -> List<Text> {
  claim result.size >= 3 and result[0].starts_with("  ballot {found.number} differs")

  // Each reading is shown, under the entry that has it.
  claim every ballot in found.first { result.has("    first:  {ballot.typed()}") }
  claim every ballot in found.second { result.has("    second: {ballot.typed()}") }

  var heading = "  ballot {found.number} differs"
  if found.first is [one]
      and found.second is [other]
      and one.first_difference(other) is some(rank) {
    heading.add(" at choice {rank}")
  }

  [heading] + shown("    first:  ", found.first) + shown("    second: ", found.second)
}

fn shown(label: Str, readings: [Ballot]) -> List<Text> {
  if readings.is_empty() { return ["{label}(missing or unreadable)"] }

  readings.map(ballot => "{label}{ballot.typed()}")
}
