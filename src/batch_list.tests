import sim
import ./samples

fn listed(text: Str) -> List<Text> { parse(text).map((name, size) => "{name}={size}") }

test "a name runs to the last colon, and is only trimmed" {
  expect listed("\u{feff}# the clerk's list\r\nbatch east 1: 1\r\n\r\n  batch box #2 :1\r\n")
    == ["east 1=1", "box #2=1"]
  expect listed("batch  9:30 am:\t050 \nbatch a\tb: 1000000") == ["9:30 am=50", "a\tb=1000000"]
  expect listed("batch 1: 1\nbatch 01: 2\nbatch a: 3\nbatch A: 4") == ["1=1", "01=2", "a=3", "A=4"]
}

test "a list may have no batches" { expect parse(each("", "\u{feff}", "# none\n \n")).is_empty() }

test "a line that isn't a batch, a comment or empty is refused" {
  line = each("1: 5", "Batch 1: 5", "batch1: 5", "batch 1", "batch 1 5", "batch : 5", "batch")
  expect parse("batch 2: 5\n\n{line}\n") fails ListError { line_number: 3, fault: :not_a_batch }
}

test "a size is digits, from 1 to 1000000" {
  size = each("", "0", "1000001", "-1", "+5", "1,000", "5 0", "5.0", "5 # box", "9".repeat(30))
  expect parse("batch 1: {size}") fails ListError { line_number: 1, fault: :bad_size }
}

fn any_words(pieces: [Text]) -> Text {
  List.filled_by(Sim.below(5), _ => sim.one_of(pieces)).join("")
}

test "a line with a comment is refused, whatever the comment says" (size: BatchSize) {
  name = "box" + any_words([" ", "7", "#2", ":", "é"])
  start = sim.one_of([" # ", "#\t", " #at", "##", "#é", "#٣", " #:", " #1 # "])
  comment = start + any_words([" ", "7", "#", ":", "late"]) + each("", ":05", ": 1 ")
  expect parse("batch {name}: {size}{comment}") fails ListError { line_number: 1, .. }
  expect parse("batch {name}{comment}: {size}") fails ListError { line_number: 1, .. }
  expect parse("batch {name}#: {size}") fails ListError { line_number: 1, .. }
  expect listed("batch {name}: {size}") == ["{name.trim()}={size}"]
}

test "a comment spoils the size, unless it ends in something that passes for one" {
  expect parse("batch 2: 50 # late") fails ListError { line_number: 1, fault: :bad_size }
  expect parse("batch 2: 50 # at 7:05") fails ListError { line_number: 1, fault: :hash_in_name }
}

test "a name can't be listed twice, and only the first faulty line is named" {
  expect parse("batch 1: 1\nbatch  1 : {each(1, 2)}\nbatch 2: 0") fails ListError {
    line_number: 2,
    fault: :listed_twice("1"),
  }
}

test "a carriage return in the middle of any line is refused" {
  line = each("batch 1: 5\rbatch 2: 5", "# more\rbatch 1: 5", "batch 1:\r5")
  expect parse("\r\n{line}\n") fails clerk_files.InnerReturn { file: "batches.txt", line_number: 2 }
}

test "however its lines end, the list gives every batch that an editor shows, or is refused" (
  size: u8,
  has_every_feed: Bool,
) {
  count = 1 + size % 4
  lines = List.filled_by(count, at => "batch {at}: {at + 1}")
  found = listed(samples.with_any_line_ends(lines, has_every_feed)) catch _ {
    expect not has_every_feed
    return
  }

  expect found == List.filled_by(count, at => "{at}={at + 1}")
}

test "a faulty line is named ahead of a later one that has a carriage return in its middle" {
  expect parse("batch 1\nbatch 2: 5\rbatch 3: 5\n") fails ListError {
    line_number: 1,
    fault: :not_a_batch,
  }
}
