// Reads projects.txt, which has a line for each project:
//
//     2 Dredge the mill pond
import io
import ./ballots { max_projects }
import ./line_ends

pub type Titles = List<Text> where 2 <= it.size <= max_projects

pub type ProjectsError =
  | inner_return(line_number: Int)
  | expected_project(line_number: Int, number: Int)
  | wrong_count(Int)

pub fn ProjectsError.message(self) -> Text {
  match self {
    :inner_return(line_number) =>
      "projects.txt line {line_number}: {line_ends.inner_return_message}"
    :expected_project(line_number, number) =>
      "projects.txt line {line_number}: expected the number {number}, a space and a title"
    :wrong_count(count) => "projects.txt lists {count.with_noun("project", "projects")}, but a poll has from 2 to {max_projects}"
  }
}

// Each line gives its project's number, so that a lost line can't move votes to another title.
fn parse(text: Str) -> Titles {
  // No line hides another that an editor would show.
  claim if succeeds {
    every line in text.trim_prefix("\u{feff}").lines() { line_ends.is_one_line(line.bytes) }
  }

  var titles = List<Text>()
  for index, raw in text.trim_prefix("\u{feff}").lines() {
    if line_ends.has_inner_return(raw) { fail ProjectsError.inner_return(index + 1) }

    line = raw.replace("\t", " ").trim()
    if line.is_empty() or line.starts_with("#") { continue }

    (label, rest) = line.cut(' ')
    number = titles.size + 1
    if label.parse_digits(10) == number and rest is some(title) {
      titles.push(title.trim())
    } else {
      fail ProjectsError.expected_project(index + 1, number)
    }
  }

  count = titles.size
  Titles.of(titles) else fail ProjectsError.wrong_count(count)
}

pub fn load(folder: Path) -> Titles { parse(io.read_text("{folder}/projects.txt")) }
