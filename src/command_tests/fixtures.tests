// The polls and helpers that the tests of the commands share. Each test runs the real main on a
// simulated machine, whose poll is in the folder poll/.
import server/scenarios { CommandResult, write_file }
import /src/main

pub const every_command: List<Text> = [
  "check poll",
  "count poll",
  "outlook poll",
  "totals poll",
  "pair poll 1 2",
  "sheets poll 1 2",
]

pub fn every_command_but(name: Str) -> List<Text> {
  every_command.filter(command => not command.starts_with(name))
}

pub const three_projects = "1 Roof\n2 Dam\n3 Walk\n"
pub const five_projects = "{three_projects}4 Pond\n5 Park\n"

pub fn roads(count: Size) -> Text {
  List.filled_by(count, at => "{at + 1} Road {at + 1}\n").join("")
}

// A poll that has no batches yet.
pub fn with_projects(projects: Str, scene: fn()) {
  files: [(Str, [u8]); 1] = [("poll/projects.txt", projects)]
  scenarios.run(main.main, autostart: false, files: files, scene)
}

// Three projects in a circle of wins: 1 beats 2 by 6 to 2, 2 beats 3 by 5 to 3, and 3 beats 1 by
// 4 to 3.
const east = "batch east\n1: 1 2 3\n2: 1 2\n3: 2 3\n4: 3 1\n5: blank\n"
const west = "batch west\n1: 1 2\n2: 2 3 1\n3: 3 1 2\n4: 3=1\n"

pub fn with_east_and_west(scene: fn()) {
  files: [(Str, [u8]); 5] = [
    ("poll/projects.txt", three_projects),
    ("poll/first/east.txt", east),
    ("poll/second/east.txt", east),
    ("poll/first/west.txt", west),
    ("poll/second/west.txt", west),
  ]

  scenarios.run(main.main, autostart: false, files: files, scene)
}

pub fn with_three_for_the_roof(scene: fn()) {
  with_projects(three_projects, () => {
    write_both("1", "batch 1\n1: 1 2\n2: 1 2\n3: 1 2\n")
    scene()
  })
}

// A sound entry of a batch, with a ballot for each ranking.
pub fn entry_of(name: Str, rankings: [Str]) -> Text {
  var entry = "batch {name}\n"
  for at, ranking in rankings { entry.add("{at + 1}: {ranking}\n") }
  entry
}

pub fn write_both(name: Str, entry: Str) {
  for side in ["first", "second"] { write_file("poll/{side}/{name}.txt", entry) }
}

// A simulated folder is only there while it has a file, and a hidden one isn't read.
pub fn make_entry_folders() { write_both(".keep", "") }

pub fn printed(exit_code: Int, text: Str) -> CommandResult {
  CommandResult { exit_code, stdout: "{text}\n" }
}

pub fn refused(message: Str) -> CommandResult {
  CommandResult { exit_code: 2, stderr: "towncount: {message}\n" }
}
