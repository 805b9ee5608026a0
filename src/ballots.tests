fn retyped(typed: Str) -> Text { parse(typed, 40).typed() }

test retyped {
  "12 7 3=9"        => "12 7 3=9"
  " 12\t07  9 = 3 " => "12 7 3=9"
  "40 1"            => "40 1"
  "Blank"           => "blank"
}

test "a ranking that can't be read is refused" {
  expect parse(" ", 5) fails :empty
  expect parse(each("1,2", "1=", "=1", "1==2", "-1", "1 blank", "2x", "1.5"), 5) fails :unreadable
  expect parse("1 6", 5) fails :unknown_project("6")
  expect parse("0", 5) fails :unknown_project("0")
  expect parse("1 99999999999999999999 2", 40) fails :unknown_project("99999999999999999999")
  expect parse(each("2 1 2", "2=2", "2 02"), 5) fails :repeated_project(1)
}

test "unranked projects share last place" {
  ballot = parse("3 1", 4)
  expect ballot.prefers(2, 0) and ballot.prefers(0, 1) and ballot.prefers(0, 3)
  expect not ballot.prefers(1, 3) and not ballot.prefers(3, 1) and not ballot.prefers(1, 0)
}

test "all forty projects can be ranked" {
  typed = List.filled_by(40, at => "{40 - at}").join(" ")
  expect retyped(typed) == typed
  expect parse(typed, 40).rank(0) == 40
}

// Each mark names a project, and says whether it shares the rank of the one before.
test "a ballot prefers what was typed earlier" (marks: List<(Project, Bool)>) {
  var typed = "", group_of = Map<Int, Int>(), group = 0
  for (project, shares_rank) in marks {
    if group_of.has(project) { continue }
    if not typed.is_empty() {
      typed.add(if shares_rank { "=" } else { " " })
    }

    if not shares_rank { group += 1 }
    typed.add("{project + 1}")
    group_of[project] = group
  }

  ballot = parse(if typed.is_empty() { "blank" } else { typed }, 40)
  expect parse(ballot.typed(), 40) == ballot

  last = group + 1
  for a in 0..40 {
    for b in 0..40 {
      expect ballot.prefers(a, b) == ((group_of.get(a) else last) < (group_of.get(b) else last))
    }
  }
}

fn plain_typed(ballot: Ballot) -> Text {
  var groups = List<Text>()
  for rank in 1..=max_projects {
    var numbers = List<Text>()
    for project in 0..max_projects {
      if ballot.rank(project) == rank { numbers.push("{project + 1}") }
    }

    if not numbers.is_empty() { groups.push(numbers.join("=")) }
  }

  if groups.is_empty() { "blank" } else { groups.join(" ") }
}

test "any ballot is typed as the plain version types it" (ballot: Ballot) {
  expect ballot.typed() == plain_typed(ballot)
}

fn first_difference(one: Str, other: Str) -> Int? {
  parse(one, 9).first_difference(parse(other, 9))
}

test first_difference {
  "4 1 7 2", "4 1 2 7" => 3
  "4 1", "4 1 7"       => 3
  "4 1", "4=1"         => 1
  "4 1", "4 1"         => none
}
