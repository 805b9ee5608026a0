// Runs the real main on generated polls, and compares what it prints with the plain model.
import random
import server/scenarios { run_command, write_file }
import /src/command_tests/fixtures { every_command_but, write_both }
import /src/main
import ./generators {
  Bundles, ListedBundles, ManyBundles, any_entry, any_papers, any_project_count, close_names,
  few_projects, shuffled_projects, write_listed_poll, write_only_batch, write_poll,
  write_poll_of_any_size, write_projects,
}
import ./plain { Table }

fn with_empty_disk(scene: fn()) { scenarios.run(main.main, autostart: false, scene) }

fn without_spacing(output: Str) -> List<Text> {
  output.lines().map(line => line.words().list().join(" "))
}

// The last lines that a command prints, without the spaces that line up their columns.
fn last_lines(arguments: Str, count: Size) -> List<Text> {
  copy without_spacing(run_command(arguments).stdout).last_items(count)
}

// The numbers in each row of the table that a command prints.
fn printed_rows(arguments: Str) -> List<List<Int>> {
  run_command(arguments).stdout
    .lines()
    .filter(line => line.ends_with(" P"))
    .map(line => line.words().filter_map(word => word.trim_suffix("=").to_int()))
}

test "the totals, the order and the ties match a plain model" (bundles: Bundles) with scenarios {
  with_empty_disk(() => {
    counted = write_poll(bundles)
    is_settled = bundles.all(bundle => bundle.is_agreed())
    expect run_command("check poll").exit_code == if is_settled { 0 } else { 1 }
    expect last_lines("totals poll", few_projects)
      == plain.expected_totals(plain.votes_table(counted, few_projects))

    if not counted.is_empty() {
      expected = plain.expected_order(plain.votes_table(counted, few_projects))
      expect last_lines("count poll", expected.size) == expected
    }
  })
}

test "count gives the model's order, winner and ties, in a poll of any size" (seed: Int)
    with scenarios {
  with_empty_disk(() => {
    var rng = random.new(seed)
    papers = write_poll_of_any_size(edit rng)
    expected = plain.expected_order(plain.votes_table(papers, papers[0].size))
    expect without_spacing(run_command("count poll").stdout)[2..] == expected
  })
}

test "--top prints the full report with its table cut, in a poll of any size" (seed: Int)
    with scenarios {
  with_empty_disk(() => {
    var rng = random.new(seed)
    count = write_poll_of_any_size(edit rng)[0].size
    if rng.below(2) == 0 { write_file("poll/first/2.txt", "batch 2\n1: 1\n") }

    full = run_command("count poll")
    for top in [1, 1 + rng.below(count), count - 1, count] {
      expect run_command("count poll --top {top}")
        == scenarios.CommandResult { ..full, stdout: plain.cut_by_hand(full.stdout, top) }
    }
  })
}

// Several chains may be equally good, so this follows the one that's printed. Returns the lines
// after it.
fn check_chain(lines: [Text], preferring: Table, start: Int, end: Int) -> [Text] {
  ends = "from {start + 1} to {end + 1}"
  strength = plain.strengths_from(preferring, start)[end]
  if strength == 0 {
    expect lines[0] == "No chain of wins leads {ends}."
    return lines[1..]
  }

  expect lines[0] == "The strongest chain {ends} has strength {strength}:"
  wins = plain.fewest_wins(preferring, start, strength)[end]
  var at = start
  for line in lines[1..1 + wins] {
    next = (line.words().get(2)?.to_int() else panic("not a win: {line}")) - 1
    (won, lost) = (preferring[at][next], preferring[next][at])
    expect line == "{at + 1} beats {next + 1} by {won} to {lost}"
    expect won > lost and won >= strength
    at = next
  }

  expect at == end
  lines[1 + wins..]
}

test "pair prints two whole chains and the model's verdict, in a poll of any size" (seed: Int)
    with scenarios {
  with_empty_disk(() => {
    var rng = random.new(seed)
    papers = write_poll_of_any_size(edit rng)
    preferring = plain.votes_table(papers, papers[0].size)
    for two in shuffled_projects(preferring.size, edit rng).chunks(2).list().first_items(4) {
      [a, b] = two else continue
      lines = without_spacing(run_command("pair poll {a + 1} {b + 1}").stdout)
      total = lines.find_where(line => line.starts_with("Total")) else panic("it has a table")

      way_back = check_chain(lines[total + 2..], preferring, a, b)
      rest = check_chain(way_back, preferring, b, a)
      expect rest.size == 2
        and rest[0] == ""
        and rest[1] == plain.expected_verdict(preferring, a, b)
    }
  })
}

fn has_digit(line: Str) -> Bool { line.bytes.any(byte => byte.is_digit()) }

test "each batch's row and sheet have its own ballots, and a held one has neither" (
  bundles: ManyBundles,
) with scenarios {
  with_empty_disk(() => {
    counted = write_poll(bundles)
    var rows = List<Text>(), sheets = List<Text>()
    for name, bundle in bundles {
      sheets.append(plain.expected_sheet(name, bundle))
      sizes = plain.expected_piles(bundle.papers()).map(pile => "{pile.1.size}")
      if bundle.is_agreed() { rows.push("{name} {sizes.join(" ")}") }
    }

    rows.push("Total {plain.expected_piles(counted).map(pile => "{pile.1.size}").join(" ")}")
    table = without_spacing(run_command("pair poll 3 1").stdout).split_where(line => line == "")[2]
    expect table[1..] == rows

    printed = without_spacing(run_command("sheets poll 3 1").stdout)
    first_cut = printed.find_where(line => line.ends_with("cut")) else panic("it has a sheet")
    expect printed[first_cut..].filter(line => has_digit(line) or line.starts_with("Ballots"))
      == sheets
  })
}

test "check gives each held batch its own reason, and lists no other batch" (bundles: ManyBundles)
    with scenarios {
  with_empty_disk(() => {
    _ = write_poll(bundles)
    var expected = List<(Text, Text)>()
    for name, bundle in bundles {
      if plain.expected_reason(name, bundle) is some(reason) {
        expected.push(("Batch {name} is held out:", reason))
      }
    }

    lines = without_spacing(run_command("check poll").stdout)
    var printed = List<(Text, Text)>()
    for at, line in lines {
      if line.starts_with("Batch ") { printed.push((line, lines[at + 1].cut_text(" at choice").0)) }
    }

    expect printed == expected
  })
}

test "check warns of a copy exactly when a file has the heading of another batch with an entry" (
  seed: Int,
) with scenarios {
  with_empty_disk(() => {
    var rng = random.new(seed), files = List<(Text, Text)>()
    write_projects(few_projects)
    for name in close_names {
      for side in ["first", "second"] {
        if rng.below(3) == 0 { files.push((side, name)) }
      }

      // Neither a stray file nor a line of the list is an entry.
      if rng.below(8) == 0 { write_file("poll/first/{name}.doc", "") }
      if rng.below(8) == 0 { write_file("poll/batches.txt", "batch {name}: 1\n") }
    }

    entered = Set.of(files.map(file => file.1).filter(name => name != ".1"))
    var expected = List<Text>()
    for (side, name) in files {
      headed = close_names[rng.below(close_names.size)]
      (start, line_number) = [("", 1), ("\u{feff}", 1), ("# Ann\n\n  ", 3)][rng.below(3)]
      end = ["", "\r", " # late", "#"][rng.below(4)]
      write_file("poll/{side}/{name}.txt", "{start}batch {headed}{end}\n1: 1\n")
      if entered.has(name)
          and plain.expected_heading_advice(name, headed.trim(), entered) is some(advice) {
        expected.push("  {side}/{name}.txt line {line_number}: {advice}")
      }
    }

    printed = run_command("check poll").stdout.lines().map(line => "{line}")
    expect printed.filter(line => line.contains(".txt line ")).sorted() == expected.sorted()
  })
}

test "with a list, every report opens as the model's does, and has its totals" (
  batches: ListedBundles,
) with scenarios {
  with_empty_disk(() => {
    counted = write_listed_poll(batches)
    opening = plain.expected_opening(batches).join("\n")
    for command in every_command_but("outlook") {
      outcome = run_command(command)
      expect outcome.exit_code == if batches.all(batch => batch.is_counted()) { 0 } else { 1 }
      expect outcome.stdout.trim().split_text("\n\n").has(opening)
    }

    expect last_lines("totals poll", few_projects)
      == plain.expected_totals(plain.votes_table(counted, few_projects))
  })
}

test "check gives the model's reasons from the list" (batches: ListedBundles) with scenarios {
  with_empty_disk(() => {
    _ = write_listed_poll(batches)
    var expected = List<Text>()
    for name, batch in batches {
      if batch.is_counted() or batch.listed is :never_typed { continue }
      expected.append(["Batch {name} is held out:"] + plain.expected_list_reasons(name, batch))
    }

    expect without_spacing(run_command("check poll").stdout)
        .filter(line => line.starts_with("Batch ") or line.contains("batches.txt"))
      == expected
  })
}

test "outlook has a table exactly when no entry has more ballots than are listed" (seed: Int)
    with scenarios {
  with_empty_disk(() => {
    var rng = random.new(seed), list = "batch 0: 1\n", too_long = List<Text>()
    write_projects(few_projects)
    write_both("0", "batch 0\n1: 1\n")
    for name in [2, 9, 10].first_items(1 + rng.below(3)) {
      size = 1 + rng.below(4)
      list = "batch {name}: {size}\n{list}"
      for side in ["first", "second"] {
        if rng.below(4) == 0 { continue }

        ballot_count = size + [-1, 0, 0, 1][rng.below(4)]
        write_file("poll/{side}/{name}.txt", any_entry(name, ballot_count, edit rng))
        if ballot_count > size { too_long.push_unique("{name}") }
      }
    }

    write_file("poll/batches.txt", list)
    (outlook, count) = (run_command("outlook poll"), run_command("count poll"))
    (opening, rest) = outlook.stdout.cut_text("\n\n")
    expect outlook.exit_code == count.exit_code and opening == count.stdout.cut_text("\n\n").0
    if too_long.is_empty() {
      expect printed_rows("outlook poll").size == few_projects
    } else {
      named = "{if too_long.size == 1 { "batch" } else { "batches" }} {too_long.join(", ")}"
      expect rest == "There is no outlook, as more ballots are entered than listed in {named}.\n"
    }
  })
}

test "outlook gives the model's ranges, and the final places are in them, in a poll of any size" (
  seed: Int,
) with scenarios {
  with_empty_disk(() => {
    var rng = random.new(seed)
    count = any_project_count(edit rng)
    early = any_papers(count, edit rng).flat_map(one => List.filled(1 + rng.below(6), one))
    late = any_papers(count, edit rng).last_items(1 + rng.below(3)).map(one => copy one)

    write_file("poll/batches.txt", "batch 1: {early.size}\nbatch 2: {late.size}\n")
    write_only_batch(early)
    expected = plain.expected_ranges(plain.votes_table(early, count), late.size)
    rows = printed_rows("outlook poll")
    expect rows.size == count
    expect rows.map(row => row[2]) == printed_rows("count poll").map(row => row[1])
    for row in rows { expect "{row[0]} {row[1]}" == expected[row[2] - 1] }

    write_file("poll/batches.txt", "batch 1: {early.size + late.size}\n")
    write_only_batch(early + late)
    final = printed_rows("count poll")
    expect printed_rows("outlook poll") == final.map(row => row[..1] + row)
    for row in rows {
      expect final.any(end => end[1] == row[2] and row[0] <= end[0] <= row[1])
    }
  })
}
