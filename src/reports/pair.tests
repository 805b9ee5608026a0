import sim
import system { FakeDisk }

with Fs, Disk, FileInfo, FileControl = FakeDisk.new()

const pair = Pair { a: 0, b: 1 }

// Each batch has one ballot for a.
fn poll_of(names: [Text]) -> Poll {
  Fs.files["poll/first/.keep"] = []
  Fs.files["poll/second/.keep"] = []
  for name in names {
    for side in ["first", "second"] {
      Fs.files["poll/{side}/{name}.txt"] = copy "batch {name}\n1: 1\n".bytes
    }
  }

  polls.load("poll", ["Roof", "Dam"], none, _ => :totals_and_counts(pair))
}

fn table_of(poll: Poll) -> Text {
  var out = ""
  print_table(poll, pair, bytes => out.add(bytes.utf8_lossy()))
  out
}

fn plain_table(rows: [List<Text>]) -> Text {
  heading: List<Text> = ["Batch", "1 above 2", "2 above 1", "Neither"]
  laid_out = unicode.format_table([heading] + rows, [:left, :right, :right, :right])
  laid_out.lines().map(line => "{printf.replace_control_chars(line)}\n").join("")
}

fn any_name() -> Text {
  pieces = [
    "7",
    "east",
    "a very long name",
    " -",
    "é",
    "e\u{301}",
    "日本",
    "\t-",
    "\u{1b}",
    "\u{200e}",
    "\u{2028}",
  ]
  List.filled_by(1 + Sim.below(3), _ => sim.one_of(pieces)).join("")
}

test "the table of any batches is the one that a plain layout gives" (count: u8) {
  names = Set.of(List.filled_by(count % 8, _ => any_name())).keys()
  poll = poll_of(names)

  rows: List<List<Text>> = poll.batches.map(batch => [batch.name, "1", "0", "0"])
  expect table_of(poll) == plain_table(rows + [["Total", "{names.size}", "0", "0"]])
}

test "a number that's wider than its heading widens the column" {
  var out = ""
  total = [1, 2_000_000_000, 1_000_000_000]
  widths = add_headings(edit out, pair, "Batch".size, total)
  for name in ["7", "Total"] { add_row(edit out, name, "Batch".size, total, widths) }

  numbers: List<Text> = ["1", "2000000000", "1000000000"]
  expect out == plain_table([["7"] + numbers, ["Total"] + numbers])
}
