// Reads a poll's folder, which has projects.txt, and each batch as first/NAME.txt and
// second/NAME.txt.
import io
import ./ballots { ProjectCount, max_projects }
import ./batches { Batch }
import ./entries { Entry }
import ./listing

pub type Titles = List<Text> where 2 <= it.size <= max_projects

pub data Poll { titles: Titles, batches: List<Batch>, strays: List<Text> }

pub fn Poll.project_count(self) -> ProjectCount { @titles.size }

pub fn Poll.is_settled(self) -> Bool {
  @strays.is_empty() and @batches.all(batch => batch.verdict is :agreed(_))
}

pub type ProjectsError = expected_project(line_number: Int, number: Int) | wrong_count(Int)

pub fn ProjectsError.message(self) -> Text {
  match self {
    :expected_project(line_number, number) =>
      "projects.txt line {line_number}: expected the number {number}, a space and a title"
    :wrong_count(count) => "projects.txt lists {count.with_noun("project", "projects")}, but a poll has from 2 to {max_projects}"
  }
}

// Each line gives its project's number, so that a lost line can't move votes to another title.
fn parse_titles(text: Str) -> Titles {
  var titles = List<Text>()
  for index, raw in text.trim_prefix("\u{feff}").lines() {
    line = raw.replace("\t", " ").trim()
    if line.is_empty() or line.starts_with("#") { continue }

    (label, rest) = line.cut(' ')
    number = titles.size + 1
    if label.parse_digits(10) == number and rest is some(title) {
      titles.push(title.trim())
    } else {
      fail ProjectsError.expected_project(index + 1, number)
    }
  }

  count = titles.size
  Titles.of(titles) else fail ProjectsError.wrong_count(count)
}

pub fn load(folder: Path) -> Poll {
  titles = parse_titles(io.read_text("{folder}/projects.txt"))

  listed = listing.list(folder)
  var loaded = List<Batch>()
  for names in listed.sections {
    for at, name in names.list() {
      entered = names.entered[at]
      first = if entered is :second {
        none
      } else {
        read_entry("{folder}/first", name, titles.size)
      }

      second = if entered is :first {
        none
      } else {
        read_entry("{folder}/second", name, titles.size)
      }

      loaded.push(Batch { name, verdict: batches.compare(first, second) })
    }
  }

  Poll { titles, batches: loaded, strays: listed.strays }
}

fn read_entry(folder: Path, batch_name: Str, project_count: ProjectCount) -> Entry {
  file = "{batch_name}.txt"
  entries.parse(io.read("{folder}/{file}"), batch_name, project_count)
}
