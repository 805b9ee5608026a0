// A plain model of what each command should print. It's written from the spec, and shares no code
// with the program.
import ./generators { Bundle, ListedBundle, Paper, all_projects }

fn votes(papers: [Paper], a: Int, b: Int) -> Int {
  papers.count(paper => paper[a] != 0 and (paper[b] == 0 or paper[a] < paper[b]))
}

// A number for each project against each other one.
pub type Table = List<List<Int>>

pub fn votes_table(papers: [Paper], project_count: Size) -> Table {
  everyone = all_projects(project_count)
  everyone.map(a => everyone.map(b => votes(papers, a, b)))
}

// How many wins it takes to get from `start` to each project that can be reached, if each win needs
// at least so many ballots.
pub fn fewest_wins(preferring: Table, start: Int, least: Int) -> Map<Int, Int> {
  var wins = Map.of_pairs([(start, 0)]), waiting = Deque<Int>()
  waiting.push_back(start)
  while waiting.pop_front() is some(a) {
    for b, win in preferring[a] {
      if win < least or win <= preferring[b][a] or wins.has(b) { continue }
      wins[b] = wins[a] + 1
      waiting.push_back(b)
    }
  }

  wins
}

// A chain's strength is the most ballots that can be asked of every win in it.
pub fn strengths_from(preferring: Table, start: Int) -> List<Int> {
  var strengths = List.filled(preferring.size, 0)
  for least in Set.of(preferring.flatten()) {
    for end, _ in fewest_wins(preferring, start, least) {
      strengths[end] = max(strengths[end], least)
    }
  }

  strengths
}

pub fn expected_totals(preferring: Table) -> List<Text> {
  everyone = all_projects(preferring.size)
  everyone.map(a => {
    cells = everyone.map(b => if a == b { "-" } else { "{preferring[a][b]}" })
    "{a + 1} {cells.join(" ")}"
  })
}

// Takes the unbeaten projects from those that are left, until none are.
pub fn expected_order(preferring: Table) -> List<Text> {
  everyone = all_projects(preferring.size)
  strength = everyone.map(start => strengths_from(preferring, start))

  var lines: List<Text> = ["Place No. Project"], ties = List<Text>(), left = copy everyone
  while not left.is_empty() {
    place = everyone.size - left.size + 1
    best = left.filter(b => not left.any(a => strength[a][b] > strength[b][a]))
    left.retain(project => not best.has(project))
    if best.size > 1 {
      ties.push("Tie: projects {numbers_of(best)} share place {place}.")
    }

    for a in best {
      lines.push("{place}{if best.size > 1 { "=" } else { "" }} {a + 1} P")
      lower = left.filter(b => strength[a][b] == strength[b][a])
      if not lower.is_empty() {
        ties.push(
          "Tie: project {a + 1} ties with {numbers_of(lower)}, placed lower only by losses to others."
        )
      }
    }
  }

  winner =
    everyone.find_where(a => everyone.all(b => a == b or preferring[a][b] > preferring[b][a]))
  subject = if winner is some(project) { "Project {project + 1}" } else { "No project" }
  lines.append(["", "{subject} beats every other head to head."])
  if ties.is_empty() { ties.push("There are no ties.") }
  lines + ties
}

fn numbers_of(some_projects: [Int]) -> Text {
  some_projects.map(project => "{project + 1}").join(", ")
}

// Keeps the first `top` rows, and then any more that share the last one's place.
pub fn cut_by_hand(report: Str, top: Size) -> Text {
  [opening, standings, ending] = report.split_text("\n\n").list() else panic("it has three parts")
  lines = standings.lines()
  var kept = min(1 + top, lines.size)
  while kept < lines.size and lines[kept].words().first() == lines[kept - 1].words().first() {
    kept += 1
  }

  note = match lines.size - kept {
    0 => ""
    1 => "\nNot shown: 1 project."
    left_off => "\nNot shown: {left_off} projects."
  }

  "{opening}\n\n{lines[..kept].join("\n")}{note}\n\n{ending}"
}

pub fn expected_verdict(preferring: Table, a: Int, b: Int) -> Text {
  lead = strengths_from(preferring, a)[b] - strengths_from(preferring, b)[a]
  if lead == 0 { return "Neither has the stronger chain, so they are tied." }

  (above, below) = if lead > 0 { (a, b) } else { (b, a) }
  "Project {above + 1} has the stronger chain, so it's placed above {below + 1}."
}

// Each pile's label and its ballots' numbers, for project 3 against project 1.
pub fn expected_piles(papers: [Paper]) -> List<(Text, List<Int>)> {
  var piles: List<(Text, List<Int>)> = [("3 above 1", []), ("1 above 3", []), ("Neither", [])]
  for at, paper in papers {
    pile = if votes([paper], 2, 0) == 1 { 0 } else if votes([paper], 0, 2) == 1 { 1 } else { 2 }
    piles[pile].1.push(at + 1)
  }

  piles
}

pub fn expected_sheet(name: Int, bundle: Bundle) -> List<Text> {
  if not bundle.is_agreed() { return ["Batch {name} is held out, so it has no sheet."] }

  piles = expected_piles(bundle.papers())
  var lines: List<Text> = ["Batch {name}: 3 (P) against 1 (P)"]
  for (label, numbers) in piles { lines.push("{label} {numbers.size} _______") }
  lines.push("All {bundle.papers().size} _______")
  for (label, numbers) in piles {
    if numbers.is_empty() { continue }
    lines.push("Ballots in the pile \"{label}\":")
    lines.push(numbers.map(number => "{number}").join(" "))
  }

  lines
}

pub fn expected_reason(name: Int, bundle: Bundle) -> Text? {
  match bundle.second {
    :correct | :also_correct => none
    :missing => "second/{name}.txt is missing"
    :one_changed => "ballot 1 differs"
    :last_skipped if bundle.papers().size == 1 => "second/{name}.txt has no ballots"
    :last_skipped => "ballot {bundle.papers().size} differs"
  }
}

pub fn expected_heading_advice(name: Str, headed: Str, entered: Set<Text>) -> Text? {
  if headed == name { return none }
  if entered.has(headed) {
    return "this is the heading of batch {headed}; remove the file if it's a copy, or else correct its heading"
  }

  if name.ends_with(" ") { return "no heading can give this name, so rename the file" }
  "expected the heading \"batch {name}\""
}

pub fn expected_opening(batches: [ListedBundle]) -> List<Text> {
  var ballots = 0, counted = 0, outstanding = 0, held = List<Text>(), untyped = List<Text>()
  for name, batch in batches {
    if batch.is_counted() {
      ballots += batch.bundle.papers().size
      counted += 1
    } else {
      outstanding += batch.size() else 0
      if batch.listed is :never_typed { untyped.push("{name}") } else { held.push("{name}") }
    }
  }

  var lines: List<Text> = [
    "Counted: {ballots.with_noun("ballot")} in {counted.with_noun("batch", "batches")}.",
    "Outstanding: {outstanding} of {batches.sum(batch => batch.size() else 0)} listed.",
  ]
  for (label, names) in [("Held out for rechecking", held), ("Not yet entered", untyped)] {
    if names.size == 1 { lines.push("{label}: batch {names[0]}.") }
    if names.size > 1 { lines.push("{label}: batches {names.join(", ")}.") }
  }

  if counted < batches.size {
    lines.push("The count is PROVISIONAL until that is resolved.")
  }

  lines
}

pub fn expected_list_reasons(name: Int, batch: ListedBundle) -> List<Text> {
  if batch.listed is :never_typed { return [] }
  size = batch.size() else return ["batches.txt doesn't list this batch"]

  in_first = batch.bundle.papers().size
  in_second = match batch.bundle.second {
    :missing => 0
    :last_skipped => in_first - 1
    else => in_first
  }

  [("first", in_first), ("second", in_second)]
    .filter(((_, count)) => count > 0 and count != size)
    .map(((side, count)) => {
      "{side}/{name}.txt has {count.with_noun("ballot")}, but batches.txt says {size}"
    })
}

// Keeps raising each project by the wins that lead to it, until none can be raised.
fn chains_from(wins: Table, start: Int) -> List<Int> {
  var strengths = copy wins[start], waiting = all_projects(wins.size)
  while waiting.pop() is some(a) {
    for b, win in wins[a] {
      if min(strengths[a], win) <= strengths[b] { continue }
      strengths[b] = min(strengths[a], win)
      waiting.push_unique(b)
    }
  }

  strengths
}

// Each project's best and worst place, while at least one ballot is outstanding.
pub fn expected_ranges(preferring: Table, outstanding: Int) -> List<Text> {
  everyone = all_projects(preferring.size)
  var sure: Table = everyone.map(_ => everyone.map(_ => 0)), possible = copy sure
  for a in everyone {
    for b in everyone.filter(other => other != a) {
      lead = preferring[a][b] - preferring[b][a]
      if lead > outstanding { sure[a][b] = preferring[a][b] }
      if lead + outstanding > 0 { possible[a][b] = preferring[a][b] + outstanding }
    }
  }

  at_least = everyone.map(start => chains_from(sure, start))
  at_most = everyone.map(start => chains_from(possible, start))
  everyone.map(a => {
    above = everyone.count(b => b != a and at_least[b][a] > at_most[a][b])
    below = everyone.count(b => b != a and at_least[a][b] > at_most[b][a])
    "{1 + above} {everyone.size - below}"
  })
}
