import random
import unicode
import ../ballots { Ballot }

const titles: List<Text> = List.filled_by(40, at => "Road\u{1b}{at + 1}")

fn plain_sheet(batch_name: Str, cast: [Ballot], pair: Pair) -> Text {
  var for_a = List<Int>(), for_b = List<Int>(), neither = List<Int>()
  for at, ballot in cast {
    if ballot.prefers(pair.a, pair.b) {
      for_a.push(at + 1)
    } else if ballot.prefers(pair.b, pair.a) {
      for_b.push(at + 1)
    } else {
      neither.push(at + 1)
    }
  }

  (a, b) = (pair.a + 1, pair.b + 1)
  named = [("{a} above {b}", for_a), ("{b} above {a}", for_b), ("Neither", neither)]

  var rows: List<List<Text>> = [["Pile", "Count", "By hand"]]
  for (label, numbers) in named { rows.push([label, "{numbers.size}", "_______"]) }
  rows.push(["All", "{cast.size}", "_______"])

  var lines: List<Text> = [
    "",
    cut_line,
    "Batch {batch_name}: {a} ({titles[pair.a]}) against {b} ({titles[pair.b]})",
    "Sort the ballots into three piles. A ranked project is above an unranked one.",
    "If both are unranked, or they share a rank, neither is above.",
    "",
  ]
  for line in unicode.format_table(rows, [:left, :right, :left]).lines() { lines.push(line) }
  for (label, numbers) in named {
    if numbers.is_empty() { continue }

    lines.append(["", "Ballots in the pile \"{label}\":"])
    for some_numbers in numbers.chunks(15) {
      lines.push("  {some_numbers.map(number => "{number}").join(" ")}")
    }
  }

  lines.append(["", "Checked by ____________________ and ____________________"])
  lines.map(line => "{printf.replace_control_chars(line)}\n").join("")
}

fn sheet(batch_name: Str, cast: [Ballot], pair: Pair) -> Text {
  var out = ""
  Form.new(titles, pair).add_sheet(edit out, batch_name, piles.sort(cast, pair))
  out
}

fn random_ballots(count: Size, pair: Pair) -> List<Ballot> {
  (a, b) = (pair.a + 1, pair.b + 1)
  kinds =
    ["{a} {b}", "{b} {a}", "{a}={b}", "{a}", "{b}", "blank"].map(typed => ballots.parse(typed, 40))
  var rng = random.new(count)
  List.filled_by(count, _ => kinds[rng.below(kinds.size)])
}

test "any sheet is the plain version's" (name: Text, pair: Pair, size: u8) {
  cast = random_ballots(Int(size) + 1, pair)
  expect sheet(name, cast, pair) == plain_sheet(name, cast, pair)
}

test "a sheet is the plain version's if its batch ends near a group's end, or has long numbers" {
  pair = Pair { a: 39, b: 0 }
  cast = random_ballots(each(63, 64, 65, 128, 1100), pair)
  expect sheet("7", cast, pair) == plain_sheet("7", cast, pair)
}

test "a count that's wider than its heading widens the column" {
  out = sheet("7", List.filled(100_000, Ballot {}), Pair { a: 0, b: 1 })
  expect out.contains("\nPile        Count  By hand\n1 above 2       0  _______\n")
  expect out.contains("\nAll        100000  _______\n")
}
