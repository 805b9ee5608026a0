// Reads a poll's folder, which has projects.txt, and each batch as first/NAME.txt and
// second/NAME.txt.
import io
import ./ballots { ProjectCount, max_projects }
import ./batches { Batch }
import ./entries { Entry }

pub type Titles = List<Text> where 2 <= it.size <= max_projects

// `strays` are the files among the entries that aren't named NAME.txt. They may hold ballots, so
// they're reported.
pub data Poll { titles: Titles, batches: List<Batch>, strays: List<Text> }

pub fn Poll.project_count(self) -> ProjectCount { @titles.size }

pub fn Poll.is_settled(self) -> Bool {
  @strays.is_empty() and @batches.all(batch => batch.verdict is :agreed(_))
}

pub type ProjectsError = expected_project(line_number: Int, number: Int) | wrong_count(Int)

pub fn ProjectsError.message(self) -> Text {
  match self {
    :expected_project(line_number, number) =>
      "projects.txt line {line_number}: expected the number {number}, a space and a title"
    :wrong_count(count) => "projects.txt lists {count.with_noun("project", "projects")}, but a poll has from 2 to {max_projects}"
  }
}

// Each line gives its project's number, so that a lost line can't move votes to another title.
fn parse_titles(text: Str) -> Titles {
  var titles = List<Text>()
  for index, raw in text.trim_prefix("\u{feff}").lines() {
    line = raw.replace("\t", " ").trim()
    if line.is_empty() or line.starts_with("#") { continue }

    (label, rest) = line.cut(' ')
    number = titles.size + 1
    if label.parse_digits(10) == number and rest is some(title) {
      titles.push(title.trim())
    } else {
      fail ProjectsError.expected_project(index + 1, number)
    }
  }

  count = titles.size
  Titles.of(titles) else fail ProjectsError.wrong_count(count)
}

pub fn load(folder: Path) -> Poll {
  titles = parse_titles(io.read_text("{folder}/projects.txt"))

  var strays = List<Text>()
  in_first = batch_names("{folder}/first", "first", edit strays)
  in_second = batch_names("{folder}/second", "second", edit strays)

  names = in_first.union(in_second).keys().sorted_by(name => sort_key(name))
  loaded = names.map(name => {
    first = if in_first.has(name) { read_entry("{folder}/first", name, titles.size) } else { none }
    second = if in_second.has(name) {
      read_entry("{folder}/second", name, titles.size)
    } else {
      none
    }

    Batch { name, verdict: batches.compare(first, second) }
  })

  Poll { titles, batches: loaded, strays }
}

// People expect batch 9 before batch 10, and east-9 before east-10.
fn sort_key(name: Str) -> (Text, Int, Text) {
  stem_size = (name.bytes.find_last_where(byte => not byte.is_digit()) else -1) + 1
  (name[..stem_size], name.size, name)
}

// Hidden files, such as those that editors and file browsers leave, are passed over.
fn batch_names(folder: Path, folder_name: Str, edit strays: List<Text>) -> Set<Text> {
  var names = Set<Text>()
  for file in io.list_names(folder) {
    if file.starts_with(".") { continue }
    if file.strip_suffix(".txt") is some(name) {
      names.add(name)
    } else {
      strays.push("{folder_name}/{file}")
    }
  }

  names
}

fn read_entry(folder: Path, batch_name: Str, project_count: ProjectCount) -> Entry {
  file = "{batch_name}.txt"
  entries.parse(io.read("{folder}/{file}"), batch_name, project_count)
}
