// Reads projects.txt, which has a line for each project:
//
//     2 Dredge the mill pond
import io
import ./ballots { max_projects }
import ./clerk_files
import ./line_ends

pub type Titles = List<Text> where 2 <= it.size <= max_projects

pub type ProjectsError = expected_project(line_number: Int, number: Int) | wrong_count(Int)

pub fn ProjectsError.message(self) -> Text {
  match self {
    :expected_project(line_number, number) =>
      "projects.txt line {line_number}: expected the number {number}, a space and a title"
    :wrong_count(count) => "projects.txt lists {count.with_noun("project", "projects")}, but a poll has from 2 to {max_projects}"
  }
}

// Each line gives its project's number, so that a lost line can't move votes to another title.
fn parse(text: Str) -> Titles {
  // No line hides another that an editor would show.
  claim if succeeds {
    every line in text.trim_prefix("\u{feff}").lines() { line_ends.is_one_line(line.bytes) }
  }

  var titles = List<Text>()
  clerk_files.each_line("projects.txt", text, (line_number, line) => {
    spaced = line.replace("\t", " ")
    (label, rest) = spaced.cut(' ')
    number = titles.size + 1
    if label.parse_digits(10) == number and rest is some(title) {
      titles.push(title.trim())
    } else {
      fail ProjectsError.expected_project(line_number, number)
    }
  })

  count = titles.size
  Titles.of(titles) else fail ProjectsError.wrong_count(count)
}

pub fn load(folder: Path) -> Titles { parse(io.read_text("{folder}/projects.txt")) }
