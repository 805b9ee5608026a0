// Runs the real main on generated polls, and compares what it prints with a plain model that's
// written from the spec and shares no code with the program.
import random
import server/scenarios { run_command, write_file }
import ./command_tests/fixtures { entry_of, every_command_but, make_entry_folders, write_both }
import ./main

// The rank that a voter wrote beside each project, or 0 for an empty box.
type Paper = List<Int>

fn all_projects(count: Size) -> List<Int> { List.filled_by(count, project => project) }

// Projects that share a rank are typed in any order.
fn typed(paper: Paper, edit rng: random.Rng) -> Text {
  shuffled = shuffled_projects(paper.size, edit rng)
  ranks = Set.of(paper).keys().filter(rank => rank != 0).sorted()
  groups = ranks.map(rank => {
    shuffled.filter(project => paper[project] == rank).map(project => "{project + 1}").join("=")
  })

  if groups.is_empty() { "blank" } else { groups.join(" ") }
}

fn typed_entry(name: Int, papers: [Paper]) -> Text {
  var rng = random.new(papers.size)
  rankings = papers.map(paper => typed(paper, edit rng))
  entry_of("{name}", rankings.map(ranking => ranking[..]))
}

// A poll of several batches has few projects and ranks, so that a failure shrinks to a small one.
const few_projects = 4

type FewRanks = Int where 0 <= it <= 3
type FewPapers = List<[FewRanks; few_projects]> where 1 <= it.size <= 6

type SecondEntry = correct | also_correct | missing | one_changed | last_skipped
data Bundle { drawn: FewPapers, second: SecondEntry }
type Bundles = List<Bundle> where 1 <= it.size <= 4

fn Bundle.papers(self) -> List<Paper> { @drawn.map(ranks => ranks.map(rank => Int(rank))) }

fn write_projects(count: Size) {
  write_file("poll/projects.txt", List.filled_by(count, at => "{at + 1} P\n").join(""))
  make_entry_folders()
}

fn write_bundle(name: Int, bundle: Bundle) {
  var papers = bundle.papers()
  write_file("poll/first/{name}.txt", typed_entry(name, papers))
  match bundle.second {
    :correct | :also_correct => {}
    :missing => return
    :one_changed => papers[0][0] = if papers[0][0] == 0 { 1 } else { 0 }
    :last_skipped => papers.truncate(papers.size - 1)
  }

  write_file("poll/second/{name}.txt", typed_entry(name, papers))
}

// Returns the ballots that should be counted.
fn write_poll(bundles: [Bundle]) -> List<Paper> {
  write_projects(few_projects)
  var counted = List<Paper>()
  for name, bundle in bundles {
    write_bundle(name, bundle)
    if bundle.is_agreed() { counted.extend(bundle.papers()) }
  }

  counted
}

fn votes(papers: [Paper], a: Int, b: Int) -> Int {
  papers.count(paper => paper[a] != 0 and (paper[b] == 0 or paper[a] < paper[b]))
}

// A number for each project against each other one.
type Table = List<List<Int>>

fn votes_table(papers: [Paper], project_count: Size) -> Table {
  everyone = all_projects(project_count)
  everyone.map(a => everyone.map(b => votes(papers, a, b)))
}

// How many wins it takes to get from `start` to each project that can be reached, if each win needs
// at least so many ballots.
fn fewest_wins(preferring: Table, start: Int, least: Int) -> Map<Int, Int> {
  var wins = Map.of_pairs([(start, 0)]), waiting = Deque<Int>()
  waiting.push_back(start)
  while waiting.pop_front() is some(a) {
    for b, win in preferring[a] {
      if win < least or win <= preferring[b][a] or wins.has(b) { continue }
      wins[b] = wins[a] + 1
      waiting.push_back(b)
    }
  }

  wins
}

// A chain's strength is the most ballots that can be asked of every win in it.
fn strengths_from(preferring: Table, start: Int) -> List<Int> {
  var strengths = List.filled(preferring.size, 0)
  for least in Set.of(preferring.flatten()) {
    for end, _ in fewest_wins(preferring, start, least) {
      strengths[end] = max(strengths[end], least)
    }
  }

  strengths
}

fn expected_totals(preferring: Table) -> List<Text> {
  everyone = all_projects(preferring.size)
  everyone.map(a => {
    cells = everyone.map(b => if a == b { "-" } else { "{preferring[a][b]}" })
    "{a + 1} {cells.join(" ")}"
  })
}

// Takes the unbeaten projects from those that are left, until none are.
fn expected_order(preferring: Table) -> List<Text> {
  everyone = all_projects(preferring.size)
  strength = everyone.map(start => strengths_from(preferring, start))

  var lines: List<Text> = ["Place No. Project"], ties = List<Text>(), left = copy everyone
  while not left.is_empty() {
    place = everyone.size - left.size + 1
    best = left.filter(b => not left.any(a => strength[a][b] > strength[b][a]))
    left.retain(project => not best.has(project))
    if best.size > 1 {
      ties.push("Tie: projects {listed(best)} share place {place}.")
    }

    for a in best {
      lines.push("{place}{if best.size > 1 { "=" } else { "" }} {a + 1} P")
      lower = left.filter(b => strength[a][b] == strength[b][a])
      if not lower.is_empty() {
        ties.push(
          "Tie: project {a + 1} ties with {listed(lower)}, placed lower only by losses to others."
        )
      }
    }
  }

  winner =
    everyone.find_where(a => everyone.all(b => a == b or preferring[a][b] > preferring[b][a]))
  subject = if winner is some(project) { "Project {project + 1}" } else { "No project" }
  lines.append(["", "{subject} beats every other head to head."])
  if ties.is_empty() { ties.push("There are no ties.") }
  lines + ties
}

fn listed(some_projects: [Int]) -> Text { some_projects.map(project => "{project + 1}").join(", ") }

// The last lines that a command prints, without the spaces that line up their columns.
fn last_lines(arguments: Str, count: Size) -> List<Text> {
  copy without_spacing(run_command(arguments).stdout).last_items(count)
}

test "the totals, the order and the ties match a plain model" (bundles: Bundles) with scenarios {
  scenarios.run(main.main, autostart: false, () => {
    counted = write_poll(bundles)
    is_settled = bundles.all(bundle => bundle.is_agreed())
    expect run_command("check poll").exit_code == if is_settled { 0 } else { 1 }
    expect last_lines("totals poll", few_projects)
      == expected_totals(votes_table(counted, few_projects))

    if not counted.is_empty() {
      expected = expected_order(votes_table(counted, few_projects))
      expect last_lines("count poll", expected.size) == expected
    }
  })
}

fn shuffled_projects(count: Size, edit rng: random.Rng) -> List<Int> {
  var shuffled = all_projects(count)
  rng.shuffle(edit shuffled)
  shuffled
}

// There are few voters, so that ties are common. Half of the polls also have an even circle of
// wins, whose chains are long.
fn any_papers(count: Size, edit rng: random.Rng) -> List<Paper> {
  var papers = List<Paper>()
  if rng.below(2) == 0 {
    var circle = copy shuffled_projects(count, edit rng)[rng.below(count)..]
    for _ in 0..circle.size {
      papers.push(all_projects(count).map(project => (circle.find(project) else -1) + 1))
      circle.rotate_left(1)
    }
  }

  for _ in 0..Int(papers.is_empty()) + rng.below(4) {
    var paper: Paper = List.filled(count, 0), rank = 0
    for project in shuffled_projects(count, edit rng)[rng.below(count)..] {
      if rank == 0 or rng.below(3) > 0 { rank += 1 }
      paper[project] = rank
    }

    papers.push(paper)
  }

  papers
}

// Half of these polls have forty projects, as the town's does.
fn any_project_count(edit rng: random.Rng) -> Size {
  if rng.below(2) == 0 { 40 } else { 2 + rng.below(39) }
}

// Returns the ballots, of which there is at least one.
fn write_poll_of_any_size(edit rng: random.Rng) -> List<Paper> {
  papers = any_papers(any_project_count(edit rng), edit rng)
  write_only_batch(papers)
  papers
}

fn write_only_batch(papers: [Paper]) {
  write_projects(papers[0].size)
  write_both("1", typed_entry(1, papers))
}

test "count gives the model's order, winner and ties, in a poll of any size" (seed: Int)
    with scenarios {
  scenarios.run(main.main, autostart: false, () => {
    var rng = random.new(seed)
    papers = write_poll_of_any_size(edit rng)
    expected = expected_order(votes_table(papers, papers[0].size))
    expect without_spacing(run_command("count poll").stdout)[2..] == expected
  })
}

// Keeps the first `top` rows, and then any more that share the last one's place.
fn cut_by_hand(report: Str, top: Size) -> Text {
  [opening, standings, ending] = report.split_text("\n\n").list() else panic("it has three parts")
  lines = standings.lines()
  var kept = min(1 + top, lines.size)
  while kept < lines.size and lines[kept].words().first() == lines[kept - 1].words().first() {
    kept += 1
  }

  note = match lines.size - kept {
    0 => ""
    1 => "\nNot shown: 1 project."
    left_off => "\nNot shown: {left_off} projects."
  }

  "{opening}\n\n{lines[..kept].join("\n")}{note}\n\n{ending}"
}

test "--top prints the full report with its table cut, in a poll of any size" (seed: Int)
    with scenarios {
  scenarios.run(main.main, autostart: false, () => {
    var rng = random.new(seed)
    count = write_poll_of_any_size(edit rng)[0].size
    if rng.below(2) == 0 { write_file("poll/first/2.txt", "batch 2\n1: 1\n") }

    full = run_command("count poll")
    for top in [1, 1 + rng.below(count), count - 1, count] {
      expect run_command("count poll --top {top}")
        == scenarios.CommandResult { ..full, stdout: cut_by_hand(full.stdout, top) }
    }
  })
}

// Several chains may be equally good, so this follows the one that's printed. Returns the lines
// after it.
fn check_chain(lines: [Text], preferring: Table, start: Int, end: Int) -> [Text] {
  ends = "from {start + 1} to {end + 1}"
  strength = strengths_from(preferring, start)[end]
  if strength == 0 {
    expect lines[0] == "No chain of wins leads {ends}."
    return lines[1..]
  }

  expect lines[0] == "The strongest chain {ends} has strength {strength}:"
  wins = fewest_wins(preferring, start, strength)[end]
  var at = start
  for line in lines[1..1 + wins] {
    next = (line.words().get(2)?.to_int() else panic("not a win: {line}")) - 1
    (won, lost) = (preferring[at][next], preferring[next][at])
    expect line == "{at + 1} beats {next + 1} by {won} to {lost}"
    expect won > lost and won >= strength
    at = next
  }

  expect at == end
  lines[1 + wins..]
}

fn expected_verdict(preferring: Table, a: Int, b: Int) -> Text {
  lead = strengths_from(preferring, a)[b] - strengths_from(preferring, b)[a]
  if lead == 0 { return "Neither has the stronger chain, so they are tied." }

  (above, below) = if lead > 0 { (a, b) } else { (b, a) }
  "Project {above + 1} has the stronger chain, so it's placed above {below + 1}."
}

test "pair prints two whole chains and the model's verdict, in a poll of any size" (seed: Int)
    with scenarios {
  scenarios.run(main.main, autostart: false, () => {
    var rng = random.new(seed)
    papers = write_poll_of_any_size(edit rng)
    preferring = votes_table(papers, papers[0].size)
    for two in shuffled_projects(preferring.size, edit rng).chunks(2).list().first_items(4) {
      [a, b] = two else continue
      lines = without_spacing(run_command("pair poll {a + 1} {b + 1}").stdout)
      total = lines.find_where(line => line.starts_with("Total")) else panic("it has a table")

      way_back = check_chain(lines[total + 2..], preferring, a, b)
      rest = check_chain(way_back, preferring, b, a)
      expect rest.size == 2 and rest[0] == "" and rest[1] == expected_verdict(preferring, a, b)
    }
  })
}

// Five batches are enough for two cores to read some each.
type ManyBundles = List<Bundle> where 5 <= it.size <= 10

fn Bundle.is_agreed(self) -> Bool { @second is :correct | :also_correct }

fn without_spacing(output: Str) -> List<Text> {
  output.lines().map(line => line.words().list().join(" "))
}

// Each pile's label and its ballots' numbers, for project 3 against project 1.
fn expected_piles(papers: [Paper]) -> List<(Text, List<Int>)> {
  var piles: List<(Text, List<Int>)> = [("3 above 1", []), ("1 above 3", []), ("Neither", [])]
  for at, paper in papers {
    pile = if votes([paper], 2, 0) == 1 { 0 } else if votes([paper], 0, 2) == 1 { 1 } else { 2 }
    piles[pile].1.push(at + 1)
  }

  piles
}

fn expected_sheet(name: Int, bundle: Bundle) -> List<Text> {
  if not bundle.is_agreed() { return ["Batch {name} is held out, so it has no sheet."] }

  piles = expected_piles(bundle.papers())
  var lines: List<Text> = ["Batch {name}: 3 (P) against 1 (P)"]
  for (label, numbers) in piles { lines.push("{label} {numbers.size} _______") }
  lines.push("All {bundle.papers().size} _______")
  for (label, numbers) in piles {
    if numbers.is_empty() { continue }
    lines.push("Ballots in the pile \"{label}\":")
    lines.push(numbers.map(number => "{number}").join(" "))
  }

  lines
}

fn has_digit(line: Str) -> Bool { line.bytes.any(byte => byte.is_digit()) }

test "each batch's row and sheet have its own ballots, and a held one has neither" (
  bundles: ManyBundles,
) with scenarios {
  scenarios.run(main.main, autostart: false, () => {
    counted = write_poll(bundles)
    var rows = List<Text>(), sheets = List<Text>()
    for name, bundle in bundles {
      sheets.append(expected_sheet(name, bundle))
      sizes = expected_piles(bundle.papers()).map(pile => "{pile.1.size}")
      if bundle.is_agreed() { rows.push("{name} {sizes.join(" ")}") }
    }

    rows.push("Total {expected_piles(counted).map(pile => "{pile.1.size}").join(" ")}")
    table = without_spacing(run_command("pair poll 3 1").stdout).split_where(line => line == "")[2]
    expect table[1..] == rows

    printed = without_spacing(run_command("sheets poll 3 1").stdout)
    first_cut = printed.find_where(line => line.ends_with("cut")) else panic("it has a sheet")
    expect printed[first_cut..].filter(line => has_digit(line) or line.starts_with("Ballots"))
      == sheets
  })
}

fn expected_reason(name: Int, bundle: Bundle) -> Text? {
  match bundle.second {
    :correct | :also_correct => none
    :missing => "second/{name}.txt is missing"
    :one_changed => "ballot 1 differs"
    :last_skipped if bundle.papers().size == 1 => "second/{name}.txt has no ballots"
    :last_skipped => "ballot {bundle.papers().size} differs"
  }
}

test "check gives each held batch its own reason, and lists no other batch" (bundles: ManyBundles)
    with scenarios {
  scenarios.run(main.main, autostart: false, () => {
    _ = write_poll(bundles)
    var expected = List<(Text, Text)>()
    for name, bundle in bundles {
      if expected_reason(name, bundle) is some(reason) {
        expected.push(("Batch {name} is held out:", reason))
      }
    }

    lines = without_spacing(run_command("check poll").stdout)
    var printed = List<(Text, Text)>()
    for at, line in lines {
      if line.starts_with("Batch ") { printed.push((line, lines[at + 1].cut_text(" at choice").0)) }
    }

    expect printed == expected
  })
}

// Each is close to another. No heading can give "1 ", and a file that's named for ".1" is hidden.
const close_names = ["1", "1 (1)", "01", "10", "box", "Box", "box #2", "é", "1 ", ".1"]

fn expected_heading_advice(name: Str, headed: Str, entered: Set<Text>) -> Text? {
  if headed == name { return none }
  if entered.has(headed) {
    return "this is the heading of batch {headed}; remove the file if it's a copy, or else correct its heading"
  }

  if name.ends_with(" ") { return "no heading can give this name, so rename the file" }
  "expected the heading \"batch {name}\""
}

test "check warns of a copy exactly when a file has the heading of another batch with an entry" (
  seed: Int,
) with scenarios {
  scenarios.run(main.main, autostart: false, () => {
    var rng = random.new(seed), files = List<(Text, Text)>()
    write_projects(few_projects)
    for name in close_names {
      for side in ["first", "second"] {
        if rng.below(3) == 0 { files.push((side, name)) }
      }

      // Neither a stray file nor a line of the list is an entry.
      if rng.below(8) == 0 { write_file("poll/first/{name}.doc", "") }
      if rng.below(8) == 0 { write_file("poll/batches.txt", "batch {name}: 1\n") }
    }

    entered = Set.of(files.map(file => file.1).filter(name => name != ".1"))
    var expected = List<Text>()
    for (side, name) in files {
      headed = close_names[rng.below(close_names.size)]
      (start, line_number) = [("", 1), ("\u{feff}", 1), ("# Ann\n\n  ", 3)][rng.below(3)]
      end = ["", "\r", " # late", "#"][rng.below(4)]
      write_file("poll/{side}/{name}.txt", "{start}batch {headed}{end}\n1: 1\n")
      if entered.has(name)
          and expected_heading_advice(name, headed.trim(), entered) is some(advice) {
        expected.push("  {side}/{name}.txt line {line_number}: {advice}")
      }
    }

    printed = run_command("check poll").stdout.lines().map(line => "{line}")
    expect printed.filter(line => line.contains(".txt line ")).sorted() == expected.sorted()
  })
}

// How the clerk's list has a batch. Most are right, so that whole polls are too.
type Listed = right | also_right | right_too | one_more | one_fewer | left_off | never_typed
data Listing { bundle: Bundle, listed: Listed }
type Listings = List<Listing> where 1 <= it.size <= 7

fn Listing.size(self) -> Int? {
  match @listed {
    :left_off => none
    :one_more => @bundle.papers().size + 1
    :one_fewer => max(@bundle.papers().size - 1, 1)
    else => @bundle.papers().size
  }
}

fn Listing.is_counted(self) -> Bool {
  @listed is not :never_typed and @bundle.is_agreed() and @size() == @bundle.papers().size
}

// Returns the ballots that should be counted. The list is in the reverse of the usual order.
fn write_listed_poll(listings: [Listing]) -> List<Paper> {
  write_projects(few_projects)
  var list = "", counted = List<Paper>()
  for name, listing in reverse listings {
    if listing.size() is some(size) { list.add("batch {name}: {size}\n") }
    if listing.listed is not :never_typed { write_bundle(name, listing.bundle) }
    if listing.is_counted() { counted.extend(listing.bundle.papers()) }
  }

  write_file("poll/batches.txt", list)
  counted
}

fn expected_opening(listings: [Listing]) -> List<Text> {
  var ballots = 0, batches = 0, outstanding = 0, held = List<Text>(), untyped = List<Text>()
  for name, listing in listings {
    if listing.is_counted() {
      ballots += listing.bundle.papers().size
      batches += 1
    } else {
      outstanding += listing.size() else 0
      if listing.listed is :never_typed { untyped.push("{name}") } else { held.push("{name}") }
    }
  }

  var lines: List<Text> = [
    "Counted: {ballots.with_noun("ballot")} in {batches.with_noun("batch", "batches")}.",
    "Outstanding: {outstanding} of {listings.sum(listing => listing.size() else 0)} listed.",
  ]
  for (label, names) in [("Held out for rechecking", held), ("Not yet entered", untyped)] {
    if names.size == 1 { lines.push("{label}: batch {names[0]}.") }
    if names.size > 1 { lines.push("{label}: batches {names.join(", ")}.") }
  }

  if batches < listings.size {
    lines.push("The count is PROVISIONAL until that is resolved.")
  }

  lines
}

test "with a list, every report opens as the model's does, and has its totals" (listings: Listings)
    with scenarios {
  scenarios.run(main.main, autostart: false, () => {
    counted = write_listed_poll(listings)
    opening = expected_opening(listings).join("\n")
    for command in every_command_but("outlook") {
      outcome = run_command(command)
      expect outcome.exit_code == if listings.all(listing => listing.is_counted()) { 0 } else { 1 }
      expect outcome.stdout.trim().split_text("\n\n").has(opening)
    }

    expect last_lines("totals poll", few_projects)
      == expected_totals(votes_table(counted, few_projects))
  })
}

fn expected_list_reasons(name: Int, listing: Listing) -> List<Text> {
  if listing.listed is :never_typed { return [] }
  size = listing.size() else return ["batches.txt doesn't list this batch"]

  in_first = listing.bundle.papers().size
  in_second = match listing.bundle.second {
    :missing => 0
    :last_skipped => in_first - 1
    else => in_first
  }

  [("first", in_first), ("second", in_second)]
    .filter(((_, count)) => count > 0 and count != size)
    .map(((side, count)) => {
      "{side}/{name}.txt has {count.with_noun("ballot")}, but batches.txt says {size}"
    })
}

test "check gives the model's reasons from the list" (listings: Listings) with scenarios {
  scenarios.run(main.main, autostart: false, () => {
    _ = write_listed_poll(listings)
    var expected = List<Text>()
    for name, listing in listings {
      if listing.is_counted() or listing.listed is :never_typed { continue }
      expected.append(["Batch {name} is held out:"] + expected_list_reasons(name, listing))
    }

    expect without_spacing(run_command("check poll").stdout)
        .filter(line => line.starts_with("Batch ") or line.contains("batches.txt"))
      == expected
  })
}

// Lines that stand for a paper ballot, sound or not, and lines that don't. N is the next number.
const ballot_lines = [
  "N: 1 2", "N: blank", " 0N :3 # x", "N: 9", "N:", "N: 1 1", "N: x", "1: 2", "70: 4",
]

const other_lines = ["", "# N: 1", "torn", "N 1 2", ": 1", "0: 1", "x: 1", "N # 7: 1", "batch N"]

fn any_entry(name: Int, ballot_count: Int, edit rng: random.Rng) -> Text {
  is_clean = rng.below(2) == 0
  var text = if is_clean or rng.below(2) == 0 { "batch {name}\n" } else { "" }
  for number in 1..=ballot_count {
    var lines = "{ballot_lines[if is_clean { 0 } else { rng.below(ballot_lines.size) }]}\n"
    if not is_clean { lines.add("{other_lines[rng.below(other_lines.size)]}\n") }
    text.add(lines.replace("N", "{number}"))
  }

  text
}

test "outlook has a table exactly when no entry has more ballots than are listed" (seed: Int)
    with scenarios {
  scenarios.run(main.main, autostart: false, () => {
    var rng = random.new(seed), list = "batch 0: 1\n", too_long = List<Text>()
    write_projects(few_projects)
    write_both("0", "batch 0\n1: 1\n")
    for name in [2, 9, 10].first_items(1 + rng.below(3)) {
      size = 1 + rng.below(4)
      list = "batch {name}: {size}\n{list}"
      for side in ["first", "second"] {
        if rng.below(4) == 0 { continue }

        ballot_count = size + [-1, 0, 0, 1][rng.below(4)]
        write_file("poll/{side}/{name}.txt", any_entry(name, ballot_count, edit rng))
        if ballot_count > size { too_long.push_unique("{name}") }
      }
    }

    write_file("poll/batches.txt", list)
    (outlook, count) = (run_command("outlook poll"), run_command("count poll"))
    (opening, rest) = outlook.stdout.cut_text("\n\n")
    expect outlook.exit_code == count.exit_code and opening == count.stdout.cut_text("\n\n").0
    if too_long.is_empty() {
      expect printed_rows("outlook poll").size == few_projects
    } else {
      named = "{if too_long.size == 1 { "batch" } else { "batches" }} {too_long.join(", ")}"
      expect rest == "There is no outlook, as more ballots are entered than listed in {named}.\n"
    }
  })
}

// Keeps raising each project by the wins that lead to it, until none can be raised.
fn chains_from(wins: Table, start: Int) -> List<Int> {
  var strengths = copy wins[start], waiting = all_projects(wins.size)
  while waiting.pop() is some(a) {
    for b, win in wins[a] {
      if min(strengths[a], win) <= strengths[b] { continue }
      strengths[b] = min(strengths[a], win)
      waiting.push_unique(b)
    }
  }

  strengths
}

// Each project's best and worst place, while at least one ballot is outstanding.
fn expected_ranges(preferring: Table, outstanding: Int) -> List<Text> {
  everyone = all_projects(preferring.size)
  var sure: Table = everyone.map(_ => everyone.map(_ => 0)), possible = copy sure
  for a in everyone {
    for b in everyone.filter(other => other != a) {
      lead = preferring[a][b] - preferring[b][a]
      if lead > outstanding { sure[a][b] = preferring[a][b] }
      if lead + outstanding > 0 { possible[a][b] = preferring[a][b] + outstanding }
    }
  }

  at_least = everyone.map(start => chains_from(sure, start))
  at_most = everyone.map(start => chains_from(possible, start))
  everyone.map(a => {
    above = everyone.count(b => b != a and at_least[b][a] > at_most[a][b])
    below = everyone.count(b => b != a and at_least[a][b] > at_most[b][a])
    "{1 + above} {everyone.size - below}"
  })
}

// The numbers in each row of the table that a command prints.
fn printed_rows(arguments: Str) -> List<List<Int>> {
  run_command(arguments).stdout
    .lines()
    .filter(line => line.ends_with(" P"))
    .map(line => line.words().filter_map(word => word.trim_suffix("=").to_int()))
}

test "outlook gives the model's ranges, and the final places are in them, in a poll of any size" (
  seed: Int,
) with scenarios {
  scenarios.run(main.main, autostart: false, () => {
    var rng = random.new(seed)
    count = any_project_count(edit rng)
    early = any_papers(count, edit rng).flat_map(one => List.filled(1 + rng.below(6), one))
    late = any_papers(count, edit rng).last_items(1 + rng.below(3)).map(one => copy one)

    write_file("poll/batches.txt", "batch 1: {early.size}\nbatch 2: {late.size}\n")
    write_only_batch(early)
    expected = expected_ranges(votes_table(early, count), late.size)
    rows = printed_rows("outlook poll")
    expect rows.size == count
    expect rows.map(row => row[2]) == printed_rows("count poll").map(row => row[1])
    for row in rows { expect "{row[0]} {row[1]}" == expected[row[2] - 1] }

    write_file("poll/batches.txt", "batch 1: {early.size + late.size}\n")
    write_only_batch(early + late)
    final = printed_rows("count poll")
    expect printed_rows("outlook poll") == final.map(row => row[..1] + row)
    for row in rows {
      expect final.any(end => end[1] == row[2] and row[0] <= end[0] <= row[1])
    }
  })
}
