import sim
import ./entries

fn all_forty(gap: Str) -> Text { List.filled_by(40, at => "{40 - at}").join(gap) }

fn rows_read(text: Str) -> List<Text> {
  var scanner = Scanner.new(text, 40), rows = List<Row>()
  _ = scanner.read_rows(0, 0, edit rows)
  rows.map(row => row.ballot.typed())
}

// The plain reader would give the same answers, so only these tests notice if the scanner gives up.
test "the scanner reads every ordinary line itself" {
  end = each("\n", "\r\n", " \t\n", "  # smudged: 4=5\r\n")
  lines = [
    "1: 12 7 3=9",
    " 02 :blank",
    "3:\t07  9 = 3",
    "4: {all_forty(" ")}",
    "5:{all_forty(" = ")}",
  ]
  expect rows_read(lines.join(end) + "\n") == [
    "12 7 3=9",
    "blank",
    "7 3=9",
    all_forty(" "),
    List.filled_by(40, at => "{at + 1}").join("="),
  ]
}

test "the scanner reads a long batch to its end" {
  expect rows_read(List.filled_by(1100, at => "{at + 1}: 2 1\n").join("")).size == 1100
}

test "the scanner stops at the first line that isn't ordinary" {
  line = each(
    "3: 1",
    "2: 41",
    "2: 0",
    "2: 001",
    "2: 4 5 4",
    "2: 4==5",
    "2: 4=",
    "2: =4",
    "2:",
    "2 4",
    "2: 4 # faint\r3: 5",
    "",
  )
  expect rows_read("1: 1\n{line}\n3: 3\n") == ["1"]
}

fn any_ranking(project_count: Int) -> Text {
  if Sim.below(12) == 0 { return sim.one_of(["blank", "Blank"]) }

  gaps = sim.one_of([[" ", " ", " ", " "], [" ", " ", " ", "="], ["  ", "\t", " = ", "=   "]])
  size = if Sim.below(3) == 0 { project_count } else { 1 + Sim.below(project_count) }
  var left = List.filled_by(project_count, at => at + 1), typed = ""
  for at in 0..size {
    if at > 0 { typed.add(gaps[Sim.below(4)]) }
    if Sim.below(200) == 0 { typed.add(sim.one_of(["0", "00", " ".repeat(60)])) }
    typed.add_int(left.swap_remove(Sim.below(left.size)))
  }

  typed
}

// Returns a sound entry, in which a few bytes may then be changed, added or lost.
fn any_entry(line_count: Int, project_count: Int) -> List<u8> {
  var text = "batch 7\n"
  for number in 1..=line_count {
    text.add(sim.one_of(["{number}: ", "{number}: ", "{number}:", " 0{number} :  "]))
    text.add(any_ranking(project_count))
    text.add(sim.one_of(["\n", "\n", "\r\n", " \n", "# 1: 2\n", "#\r \n", "#\r1: 2\n", "\n\n"]))
  }

  var bytes = text.into_bytes()
  for _ in 0..Sim.below(4) {
    at = Sim.below(bytes.size)
    byte = if Sim.below(8) == 0 { u8(Sim.below(256)) } else { sim.one_of("01349 =:#\r\n\t".bytes) }
    match Sim.below(3) {
      0 => bytes[at] = byte
      1 => bytes.insert(at, byte)
      else => _ = bytes.remove(at)
    }
  }

  bytes
}

test "the fast and the plain reader agree on generated entries" (size: u8) {
  project_count = sim.one_of([2, 9, 10, 39, 40, 40, 40])
  text = any_entry(Int(size % 16), project_count)
  trace(text.utf8_lossy())
  expect entries.parse(text, "7", project_count) == entries.plain_parse(text, "7", project_count)
}

test "the fast and the plain reader agree on an entry that's cut off anywhere" {
  text = "\u{feff}batch 7\r\n1: {all_forty(" ")}\r\n2: blank\n3: 14=15 # 2\n4: 16\n".bytes
  for size in 0..=text.size {
    expect entries.parse(text[..size], "7", 40) == entries.plain_parse(text[..size], "7", 40)
  }
}

test "the fast and the plain reader agree on a line that follows a huge ballot number" {
  number = each(999, (1 << 56) - 1, 1 << 56, Int.max_value() - 1)
  text = "batch 7\n{number}: 1\n{number + 1}: 2\n99999999999999999999999: 3\n"
  expect entries.parse(text, "7", 40) == entries.plain_parse(text, "7", 40)
}

test "the fast and the plain reader agree on a line of repeats, even after a full run of lines" {
  before = each(0, 255)
  ranking = List.filled(each(2, 41, 300), "7").join(each(" ", "="))
  text = "batch 7\n"
    + List.filled_by(before, at => "{at + 1}: 1\n").join("")
    + "{before + 1}: {ranking}\n{before + 2}: 2\n"
  expect entries.parse(text, "7", 40) == entries.plain_parse(text, "7", 40)
}

const example_entries = embed "../example/first/"

test "the fast and the plain reader agree on the example's entries" {
  for (file, text) in example_entries {
    name = file.trim_suffix(".txt")
    entry = entries.parse(text, name, 5)
    expect entry == entries.plain_parse(text, name, 5) and entry.mistakes.is_empty()
  }
}
