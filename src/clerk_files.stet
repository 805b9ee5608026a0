// What the clerk's two files, projects.txt and batches.txt, have in common: each line gives one
// thing, unless it's empty or a comment.
import ./line_ends

pub data InnerReturn { file: Text, line_number: Int }

pub fn InnerReturn.message(self) -> Text {
  "{@file} line {@line_number}: {line_ends.inner_return_message}"
}

// Calls `read` with the number and the trimmed text of each line that isn't empty or a comment. It
// stops at the first faulty line, whether the fault is a carriage return or one that `read` finds.
pub inline fn each_line<E>(file: Str, text: Str, read: fn(Int, Str) fails E) {
  for index, raw in text.trim_prefix("\u{feff}").lines() {
    if line_ends.has_inner_return(raw) { fail InnerReturn { file, line_number: index + 1 } }

    line = raw.trim()
    if not line.is_empty() and not line.starts_with("#") { read(index + 1, line) }
  }
}
