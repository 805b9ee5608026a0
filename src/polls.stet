// Reads a poll's folder, which has projects.txt, and each batch as first/NAME.txt and
// second/NAME.txt.
import cores
import io
import ./ballots { ProjectCount, max_projects }
import ./batches { Verdict }
import ./listing { Names }
import ./piles { Pair }
import ./printing
import ./recheck
import ./tally { Tally, Totals }

pub type Titles = List<Text> where 2 <= it.size <= max_projects

pub data Poll {
  titles: Titles,
  strays: List<Text>,
  sections: List<Section> = [],
  totals: Totals = Totals {},  // all zero unless they're needed
}

pub fn Poll.project_count(self) -> ProjectCount { @titles.size }

pub fn Poll.ballot_count(self) -> Int { @sections.sum(section => section.ballot_counts.sum()) }

pub fn Poll.has_batch(self, name: Str) -> Bool {
  @sections.any(section => section.names.list().has(name))
}

pub fn Poll.is_settled(self) -> Bool {
  @strays.is_empty() and @sections.all(section => not section.ballot_counts.has(0))
}

pub type ProjectsError = expected_project(line_number: Int, number: Int) | wrong_count(Int)

pub fn ProjectsError.message(self) -> Text {
  match self {
    :expected_project(line_number, number) =>
      "projects.txt line {line_number}: expected the number {number}, a space and a title"
    :wrong_count(count) => "projects.txt lists {count.with_noun("project", "projects")}, but a poll has from 2 to {max_projects}"
  }
}

// Each line gives its project's number, so that a lost line can't move votes to another title.
fn parse_titles(text: Str) -> Titles {
  var titles = List<Text>()
  for index, raw in text.trim_prefix("\u{feff}").lines() {
    line = raw.replace("\t", " ").trim()
    if line.is_empty() or line.starts_with("#") { continue }

    (label, rest) = line.cut(' ')
    number = titles.size + 1
    if label.parse_digits(10) == number and rest is some(title) {
      titles.push(title.trim())
    } else {
      fail ProjectsError.expected_project(index + 1, number)
    }
  }

  count = titles.size
  Titles.of(titles) else fail ProjectsError.wrong_count(count)
}

// What a report needs from the ballots, which aren't kept.
pub type Need = findings | totals | totals_and_counts(Pair) | piles(Pair) | nothing

// What's kept of some batches. `ballot_counts` has an item for each, which is 0 if it's held out.
// The rest are empty unless they're needed.
pub data Section {
  names: Names,
  ballot_counts: List<Size> = [],
  findings: Text = "",              // what `check` prints about the held batches
  counts: List<(Size, Size)> = [],  // each agreed batch's ballots for a, and for b
  piles: List<piles.Piles> = [],    // each agreed batch's piles
}

pub fn load_titles(folder: Path) -> Titles { parse_titles(io.read_text("{folder}/projects.txt")) }

// Reads the batches on all cores. If several files can't be read, it fails with the first.
pub fn load(folder: Path, take titles: Titles, need: Need) -> Poll {
  var listed = listing.list(folder)
  listed.sections.reverse()
  project_count = titles.size
  (poll, _) = cores.fold_stream(
    take listed.sections,
    (edit left) => left.pop(),
    :in_order,
    Poll { titles, strays: take listed.strays },
    (take names) => read_section(folder, names, project_count, need),
    (edit poll, take read) => {
      (section, totals) = take read
      poll.sections.push(section)
      if totals is some(more) { poll.totals.add(more) }
    },
  )

  poll
}

fn read_section(
  folder: Path,
  names: Names,
  project_count: ProjectCount,
  need: Need,
) -> (Section, Box<Totals>?) {
  (first_folder, second_folder) =
    (listing.folder_of(folder, :first), listing.folder_of(folder, :second))
  var section = Section { names }, counted = Tally.new()
  section.ballot_counts.reserve_exact(names.entered.size)
  for at, name in names.list() {
    file = "{name}.txt"
    entered = names.entered[at]
    first: List<u8>? = if entered is :second { none } else { io.read("{first_folder}/{file}") }
    second: List<u8>? = if entered is :first { none } else { io.read("{second_folder}/{file}") }

    verdict = batches.judge(first, second, name, project_count)
    if need is :totals | :totals_and_counts(_) { batches.add_to_tally(verdict, edit counted) }
    section.note(name, verdict, need)
  }

  section.findings.shrink_to_fit()
  section.counts.shrink_to_fit()
  section.piles.shrink_to_fit()
  (section, if need is :totals | :totals_and_counts(_) { Box.of(counted.totals()) } else { none })
}

fn Section.note(edit self, name: Str, verdict: Verdict, need: Need) {
  match verdict {
    :agreed(cast) => {
      @ballot_counts.push(cast.size)
      match need {
        :totals_and_counts(pair) => {
          counts = piles.sort(cast, pair).counts()
          @counts.push((counts.for_a, counts.for_b))
        }
        :piles(pair) => @piles.push(piles.sort(cast, pair))
        :findings | :totals | :nothing => {}
      }
    }
    :held(first, second) => {
      @ballot_counts.push(0)
      if need is :findings {
        @findings.add(printing.text_of(recheck.findings(name, first, second)))
      }
    }
  }
}
