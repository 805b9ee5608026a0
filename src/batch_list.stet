// Reads batches.txt, the clerk's list of the batches of paper and their sizes:
//
//     batch east 1: 50
import io
import system
import ./clerk_files
import ./entries
import ./line_ends

const max_batch_size = 1_000_000  // This limit is the owner's.

pub type BatchSize = Int where 1 <= it <= max_batch_size

// The number of ballots in each batch, by its name. It's frozen so that a poll and its outlook can
// share it.
pub type BatchList = Frozen<Map<Text, BatchSize>>

pub fn total(sizes: BatchList) -> Int { sizes.values().sum() }

// What's asked of one batch. Any size will do if the poll has no list.
pub type Expected = any_size | unlisted | exactly(BatchSize)

pub fn expected(list: BatchList?, name: Str) -> Expected {
  claim every count: Int {
    result.allows(count) == if list is some(listed) { listed.get(name) == count } else { true }
  }

  sizes = list else return :any_size
  if sizes.get(name) is some(size) { :exactly(size) } else { :unlisted }
}

pub fn Expected.allows(self, ballot_count: Int) -> Bool {
  match self {
    :any_size => true
    :unlisted => false
    :exactly(size) => ballot_count == size
  }
}

pub data ListError { line_number: Int, fault: Fault }

// A comment after a size is usually a `bad_size`. It's a `hash_in_name` if it ends in a colon and
// digits, since those are then read as the size, and all that's before them as the name.
pub type Fault = not_a_batch | bad_size | hash_in_name | listed_twice(name: Text)

pub fn ListError.message(self) -> Text {
  reason: Text = match @fault {
    :not_a_batch => "expected a batch's name, a colon and its size, as in \"batch east 1: 50\""
    :bad_size => "expected a size from 1 to {max_batch_size} after the last colon"
    :hash_in_name => `no comment may share a batch's line, and a # in a name needs a digit after it, as in "box #2"`
    :listed_twice(name) => "batch {name} is listed twice"
  }

  "batches.txt line {@line_number}: {reason}"
}

// The poll has no batches.txt, but this file was probably meant to be it.
pub data Misnamed { file: Text }

pub fn Misnamed.message(self) -> Text {
  "{@file} looks like the list of batches, which must be called batches.txt"
}

// Returns none if the poll has no list. A link that leads nowhere is a list that can't be read.
pub fn load(folder: Path) -> BatchList? {
  // A list that's there is never passed over.
  claim if succeeds { (result is none) == (io.exists returned false) }

  // Nor is one that's misnamed.
  claim if succeeds and result is none {
    any io.list_names(searched) returned found {
      searched == folder and every name in found {
        not name.lower_ascii().starts_with("batches") or is_folder(folder, name) returned true
      }
    }
  }

  path: Path = "{folder}/batches.txt"
  if io.exists(path) { return parse(io.read_text(path)) }

  names = io.list_names(folder).sorted_by(name => system.raw_name_bytes(name))
  for at, file in names {
    invariant every name in names[..at] {
      not name.lower_ascii().starts_with("batches") or is_folder(folder, name) returned true
    }

    if file.lower_ascii().starts_with("batches") and not is_folder(folder, file) {
      fail Misnamed { file }
    }
  }

  none
}

fn is_folder(parent: Path, name: Str) -> Bool { io.stat("{parent}/{name}")?.kind is some(:folder) }

spec fn has_no_comment(name: [u8]) -> Bool {
  every at in 0..name.size { name[at] != '#' or name.get(at + 1) is some('0'..='9') }
}

fn parse(text: Str) -> BatchList {
  spec lines = text.trim_prefix("\u{feff}").lines()

  // No line hides another that an editor would show.
  claim if succeeds {
    every line in lines { line_ends.is_one_line(line.bytes) }
  }

  // Each line that isn't empty or a comment adds a batch of its own.
  claim if succeeds {
    result.size == lines.count(line => line.trim().size > 0 and not line.trim().starts_with("#"))
  }

  // No comment passes for a part of a name, and so none gives a size.
  claim if succeeds {
    every name, _ in result { has_no_comment(name) }
  }

  var sizes = Map<Text, BatchSize>()
  clerk_files.each_line("batches.txt", text, (line_number, line) => {
    add_batch(edit sizes, line) catch fault { fail ListError { line_number, fault } }
  })

  Frozen.of(sizes)
}

fn add_batch(edit sizes: Map<Text, BatchSize>, line: Str) {
  claim every name, _ in sizes { (old sizes).has(name) or has_no_comment(name) }

  rest = line.strip_prefix("batch ") else fail Fault.not_a_batch
  (label, some(digits)) = rest.cut_last(':') else fail Fault.not_a_batch
  name = label.trim()
  if name.is_empty() { fail Fault.not_a_batch }

  number = digits.trim().parse_digits(10) else fail Fault.bad_size
  size = BatchSize.of(number) else fail Fault.bad_size

  // A batch is only counted if a heading gives its name, so the list goes by the headings' rule on
  // where a comment starts. Otherwise "batch 2: 50 # at 7:05" would list 5 ballots, under a name
  // that no entry could have.
  if entries.name_end(name) < name.size { fail Fault.hash_in_name }

  if sizes.has(name) { fail Fault.listed_twice(name) }
  sizes[name] = size
}
