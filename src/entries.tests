import sim
import system
import ./printing
import ./samples

fn rows_of(text: Str) -> List<Text> {
  parse(text, "07", 5).rows.map(row => "{row.number}: {row.ballot.typed()}")
}

fn mistakes_in(text: [u8]) -> List<Text> {
  parse(text, "07", 5).mistakes.map(mistake => "{mistake.line_number}: {mistake.reason.message()}")
}

test "comments, blank lines and a Windows editor's marks are passed over" {
  text = "\u{feff}# Ann\r\nbatch 07  # East\r\n\r\n1: 3 1=2 # smudged\r\n 02 :blank"
  expect rows_of(text) == ["1: 3 1=2", "2: blank"]
  expect mistakes_in(text).is_empty()
}

test "the heading has to name the batch" {
  heading = each("batch 7\n", "batch 070\n", "batch 07 copy\n", "")
  expect mistakes_in("{heading}1: 2") == [`1: expected the heading "batch 07"`]
  expect rows_of("{heading}1: 2") == ["1: 2"]
}

test "in a heading, a # before a digit is part of the name, and any other starts a comment" {
  comment = each("", " # Ann", " #Ann", "#", " # box #3")
  expect parse("batch box #2{comment}\n1: 2", "box #2", 5).mistakes.is_empty()
  expect mistakes_in("batch 07 #2{comment}\n1: 2") == [`1: expected the heading "batch 07"`]
}

fn any_name() -> Text {
  pieces: List<Text> = [
    "7",
    "box",
    "é",
    " ",
    "#",
    ":",
    "\t",
    "\n",
    "\r",
    "\u{1b}",
    system.decode_file_name([0xe9]),
  ]
  List.filled_by(1 + Sim.below(4), _ => sim.one_of(pieces)).join("")
}

test "any heading that a mistake asks for is accepted, if it's typed as it's printed" (
  start: Text,
) {
  name = each("", start) + any_name()
  printed = printing.text_of([parse("1: 2", name, 5).mistakes[0].reason.message()])
  if printed.strip_prefix("expected the heading \"")?.trim_suffix("\"\n") is some(heading) {
    expect parse("{heading}\n1: 2", name, 5).mistakes == []
  } else {
    expect printed.contains("rename the file")
  }
}

test "ballots are numbered from 1, with none skipped or repeated" {
  expect mistakes_in("batch 07\n2: 1\n3: 1\n5: 1\n5: 1") == [
    "2: the first ballot is number 2, and not 1",
    "4: ballot 5 follows ballot 3",
    "5: ballot 5 follows ballot 5",
  ]
}

test "a line without a ballot's number is a mistake" {
  line = each("1 2 3", ": 1", "0: 1", "-1: 1", "x: 1", "99999999999999999999: 1", "1", "batch 07")
  expect mistakes_in("batch 07\n{line}")
    == [`2: expected a ballot's number and a colon, as in "1: 12 7"`]
}

test "every unreadable ranking is reported, and the other rows are kept" {
  text = "batch 07\n1: 6\n2:\n3: 4\n4: 2 2\n5: 1,2\n"
  expect rows_of(text) == ["3: 4"]
  expect mistakes_in(text) == [
    "2: there is no project 6",
    `3: nothing is ranked (type "blank" for a blank ballot)`,
    "5: project 2 is ranked twice",
    `6: expected project numbers, as in "12 7 3=9", or "blank"`,
  ]
}

test "no line of a damaged entry is dropped without a mistake" (position: u8, new_byte: u8) {
  var text = copy "batch 07\n1: 3 1=2\n2: blank\n3: 5 4\n".bytes
  text[Int(position) % text.size] = new_byte

  entry = parse(text, "07", 5)
  if entry.mistakes.is_empty() and new_byte != '#' {
    expect entry.rows.map(row => row.number) == [1, 2, 3]
  }
}

test "a carriage return is its line's first mistake, and the line is otherwise read as usual" {
  text = "batch 7 #\r#\n1:\r2\n2\r: 3\n4: 1\r# a\r# b\n5: 1\r2\nx\ry\n"
  expect rows_of(text) == ["1: 2", "2: 3", "4: 1"]
  expect mistakes_in(text) == [
    "1: a carriage return is in the middle of this line",
    `1: expected the heading "batch 07"`,
    "2: a carriage return is in the middle of this line",
    "3: a carriage return is in the middle of this line",
    "4: a carriage return is in the middle of this line",
    "4: ballot 4 follows ballot 2",
    "5: a carriage return is in the middle of this line",
    `5: expected project numbers, as in "12 7 3=9", or "blank"`,
    "6: a carriage return is in the middle of this line",
    `6: expected a ballot's number and a colon, as in "1: 12 7"`,
  ]
}

test "however its lines end, an entry gives every ballot that an editor shows, or has a mistake" (
  size: u8,
  has_every_feed: Bool,
) {
  typed = List.filled_by(1 + size % 4, at => "{at + 1}: {sim.one_of(["3 1=2", "5", "blank"])}")
  lines = (["batch 07"] + typed).map(line => line + sim.one_of(["", " # faint", "#"]))
  text = samples.with_any_line_ends(lines, has_every_feed)

  if has_every_feed { expect mistakes_in(text) == [] }
  if mistakes_in(text).is_empty() { expect rows_of(text) == typed }
}
