import ./samples

test "projects.txt gives each project's number, in order, and then its title" {
  expect parse("\u{feff}# 2027\r\n1 Well #2\r\n\r\n02\t Café roof ") == ["Well #2", "Café roof"]
  expect parse(
    each("1 Roof\n3 Dam", "1 Roof\n1 Dam", "1 Roof\n2 ", "1 Roof\nDam")
  ) fails :expected_project(2, 2)
}

test "a carriage return in the middle of a line is reported before that line's other faults" {
  line = each("2 Dam\r3 Walk", "# more\r2 Dam", "3 Walk\r4 Pier", "2\rDam")
  expect parse("1 Roof\r\n\r\n{line}\n") fails clerk_files.InnerReturn {
    file: "projects.txt",
    line_number: 3,
  }
}

fn roads(count: Size) -> Text { List.filled_by(count, at => "{at + 1} Road").join("\n") }

test "a poll has from two to forty projects" {
  expect parse(roads(40)).size == 40
  count = each(0, 1, 41)
  expect parse(roads(count)) fails ProjectsError.wrong_count(count)
}

test "however its lines end, projects.txt gives every project that an editor shows, or is refused" (
  size: u8,
  has_every_feed: Bool,
) {
  count = 2 + size % 4
  lines = List.filled_by(count, at => "{at + 1} Road")
  titles = parse(samples.with_any_line_ends(lines, has_every_feed)) catch _ {
    expect not has_every_feed
    return
  }

  expect titles.size == count and titles.all(title => title == "Road")
}
