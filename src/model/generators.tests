// Draws polls, and writes them to a simulated machine as volunteers and a clerk would type them.
import random
import server/scenarios { write_file }
import /src/command_tests/fixtures { entry_of, make_entry_folders, write_both }

// The rank that a voter wrote beside each project, or 0 for an empty box.
pub type Paper = List<Int>

pub fn all_projects(count: Size) -> List<Int> { List.filled_by(count, project => project) }

// Projects that share a rank are typed in any order.
fn typed(paper: Paper, edit rng: random.Rng) -> Text {
  shuffled = shuffled_projects(paper.size, edit rng)
  ranks = Set.of(paper).keys().filter(rank => rank != 0).sorted()
  groups = ranks.map(rank => {
    shuffled.filter(project => paper[project] == rank).map(project => "{project + 1}").join("=")
  })

  if groups.is_empty() { "blank" } else { groups.join(" ") }
}

fn typed_entry(name: Int, papers: [Paper]) -> Text {
  var rng = random.new(papers.size)
  rankings = papers.map(paper => typed(paper, edit rng))
  entry_of("{name}", rankings.map(ranking => ranking[..]))
}

// A poll of several batches has few projects and ranks, so that a failure shrinks to a small one.
pub const few_projects = 4

pub type FewRanks = Int where 0 <= it <= 3
pub type FewPapers = List<[FewRanks; few_projects]> where 1 <= it.size <= 6

pub type SecondEntry = correct | also_correct | missing | one_changed | last_skipped
pub data Bundle { drawn: FewPapers, second: SecondEntry }
pub type Bundles = List<Bundle> where 1 <= it.size <= 4

// Five batches are enough for two cores to read some each.
pub type ManyBundles = List<Bundle> where 5 <= it.size <= 10

pub fn Bundle.papers(self) -> List<Paper> { @drawn.map(ranks => ranks.map(rank => Int(rank))) }

pub fn Bundle.is_agreed(self) -> Bool { @second is :correct | :also_correct }

pub fn write_projects(count: Size) {
  write_file("poll/projects.txt", List.filled_by(count, at => "{at + 1} P\n").join(""))
  make_entry_folders()
}

fn write_bundle(name: Int, bundle: Bundle) {
  var papers = bundle.papers()
  write_file("poll/first/{name}.txt", typed_entry(name, papers))
  match bundle.second {
    :correct | :also_correct => {}
    :missing => return
    :one_changed => papers[0][0] = if papers[0][0] == 0 { 1 } else { 0 }
    :last_skipped => papers.truncate(papers.size - 1)
  }

  write_file("poll/second/{name}.txt", typed_entry(name, papers))
}

// Returns the ballots that should be counted.
pub fn write_poll(bundles: [Bundle]) -> List<Paper> {
  write_projects(few_projects)
  var counted = List<Paper>()
  for name, bundle in bundles {
    write_bundle(name, bundle)
    if bundle.is_agreed() { counted.extend(bundle.papers()) }
  }

  counted
}

pub fn shuffled_projects(count: Size, edit rng: random.Rng) -> List<Int> {
  var shuffled = all_projects(count)
  rng.shuffle(edit shuffled)
  shuffled
}

// There are few voters, so that ties are common. Half of the polls also have an even circle of
// wins, whose chains are long.
pub fn any_papers(count: Size, edit rng: random.Rng) -> List<Paper> {
  var papers = List<Paper>()
  if rng.below(2) == 0 {
    var circle = copy shuffled_projects(count, edit rng)[rng.below(count)..]
    for _ in 0..circle.size {
      papers.push(all_projects(count).map(project => (circle.find(project) else -1) + 1))
      circle.rotate_left(1)
    }
  }

  for _ in 0..Int(papers.is_empty()) + rng.below(4) {
    var paper: Paper = List.filled(count, 0), rank = 0
    for project in shuffled_projects(count, edit rng)[rng.below(count)..] {
      if rank == 0 or rng.below(3) > 0 { rank += 1 }
      paper[project] = rank
    }

    papers.push(paper)
  }

  papers
}

// Half of these polls have forty projects, as the town's does.
pub fn any_project_count(edit rng: random.Rng) -> Size {
  if rng.below(2) == 0 { 40 } else { 2 + rng.below(39) }
}

// Returns the ballots, of which there is at least one.
pub fn write_poll_of_any_size(edit rng: random.Rng) -> List<Paper> {
  papers = any_papers(any_project_count(edit rng), edit rng)
  write_only_batch(papers)
  papers
}

pub fn write_only_batch(papers: [Paper]) {
  write_projects(papers[0].size)
  write_both("1", typed_entry(1, papers))
}

// How the clerk's list has a batch. Most are right, so that whole polls are too.
pub type Listed = right | also_right | right_too | one_more | one_fewer | left_off | never_typed
pub data ListedBundle { bundle: Bundle, listed: Listed }
pub type ListedBundles = List<ListedBundle> where 1 <= it.size <= 7

pub fn ListedBundle.size(self) -> Int? {
  match @listed {
    :left_off => none
    :one_more => @bundle.papers().size + 1
    :one_fewer => max(@bundle.papers().size - 1, 1)
    else => @bundle.papers().size
  }
}

pub fn ListedBundle.is_counted(self) -> Bool {
  @listed is not :never_typed and @bundle.is_agreed() and @size() == @bundle.papers().size
}

// Returns the ballots that should be counted. The list is in the reverse of the usual order.
pub fn write_listed_poll(batches: [ListedBundle]) -> List<Paper> {
  write_projects(few_projects)
  var list = "", counted = List<Paper>()
  for name, batch in reverse batches {
    if batch.size() is some(size) { list.add("batch {name}: {size}\n") }
    if batch.listed is not :never_typed { write_bundle(name, batch.bundle) }
    if batch.is_counted() { counted.extend(batch.bundle.papers()) }
  }

  write_file("poll/batches.txt", list)
  counted
}

// Each is close to another. No heading can give "1 ", and a file that's named for ".1" is hidden.
pub const close_names = ["1", "1 (1)", "01", "10", "box", "Box", "box #2", "é", "1 ", ".1"]

// Lines that stand for a paper ballot, sound or not, and lines that don't. N is the next number.
const ballot_lines = [
  "N: 1 2", "N: blank", " 0N :3 # x", "N: 9", "N:", "N: 1 1", "N: x", "1: 2", "70: 4",
]

const other_lines = ["", "# N: 1", "torn", "N 1 2", ": 1", "0: 1", "x: 1", "N # 7: 1", "batch N"]

pub fn any_entry(name: Int, ballot_count: Int, edit rng: random.Rng) -> Text {
  is_clean = rng.below(2) == 0
  var text = if is_clean or rng.below(2) == 0 { "batch {name}\n" } else { "" }
  for number in 1..=ballot_count {
    var lines = "{ballot_lines[if is_clean { 0 } else { rng.below(ballot_lines.size) }]}\n"
    if not is_clean { lines.add("{other_lines[rng.below(other_lines.size)]}\n") }
    text.add(lines.replace("N", "{number}"))
  }

  text
}
