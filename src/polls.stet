// Reads a poll's folder, which has projects.txt, and each batch as first/NAME.txt and
// second/NAME.txt.
import cores
import io
import ./ballots { ProjectCount, max_projects }
import ./listing { Names }
import ./outcomes { Batch, Need, Source }
import ./tally { Tally, Totals }

pub type Titles = List<Text> where 2 <= it.size <= max_projects

pub data Poll {
  titles: Titles,
  strays: List<Text>,
  batches: List<Batch> = [],
  totals: Totals = Totals {},  // all zero unless they're needed
}

pub fn Poll.project_count(self) -> ProjectCount { @titles.size }

pub fn Poll.ballot_count(self) -> Int { @batches.sum(batch => batch.ballot_count()) }

pub fn Poll.has_batch(self, name: Str) -> Bool { @batches.any(batch => batch.name == name) }

pub fn Poll.is_settled(self) -> Bool {
  @strays.is_empty() and not @batches.any(batch => batch.is_held())
}

pub type ProjectsError = expected_project(line_number: Int, number: Int) | wrong_count(Int)

pub fn ProjectsError.message(self) -> Text {
  match self {
    :expected_project(line_number, number) =>
      "projects.txt line {line_number}: expected the number {number}, a space and a title"
    :wrong_count(count) => "projects.txt lists {count.with_noun("project", "projects")}, but a poll has from 2 to {max_projects}"
  }
}

// Each line gives its project's number, so that a lost line can't move votes to another title.
fn parse_titles(text: Str) -> Titles {
  var titles = List<Text>()
  for index, raw in text.trim_prefix("\u{feff}").lines() {
    line = raw.replace("\t", " ").trim()
    if line.is_empty() or line.starts_with("#") { continue }

    (label, rest) = line.cut(' ')
    number = titles.size + 1
    if label.parse_digits(10) == number and rest is some(title) {
      titles.push(title.trim())
    } else {
      fail ProjectsError.expected_project(index + 1, number)
    }
  }

  count = titles.size
  Titles.of(titles) else fail ProjectsError.wrong_count(count)
}

pub fn load_titles(folder: Path) -> Titles { parse_titles(io.read_text("{folder}/projects.txt")) }

// Reads the batches on all cores. If several files can't be read, it fails with the first.
pub fn load(folder: Path, take titles: Titles, need: Need) -> Poll {
  listed = listing.list(folder)
  source = Source {
    first: listing.folder_of(folder, :first),
    second: listing.folder_of(folder, :second),
    project_count: titles.size,
    need,
  }

  var empty = Poll { titles, strays: listed.strays }
  empty.batches.reserve_exact(listed.sections.sum(names => names.entered.size))
  cores.fold(
    listed.sections,
    :in_order,
    empty,
    names => read_section(source, names),
    (edit poll, take section) => {
      poll.batches.append(take section.batches)
      if section.totals is some(more) { poll.totals.add(more) }
    },
  )
}

// Some batches, which one core has read.
type Section { batches: List<Batch>, totals: Box<Totals>? }

fn read_section(source: Source, names: Names) -> Section {
  var batches = List<Batch>(), counted = Tally.new()
  for at, name in names.list() {
    batches.push(Batch.read(source, name, names.entered[at], edit counted))
  }

  Section {
    batches,
    totals: if source.need.has_totals() { Box.of(counted.totals()) } else { none },
  }
}
