import system { FakeDisk }
import ./samples

fn disk_with(paths: [Str]) -> FakeDisk {
  var disk = FakeDisk.new()
  disk.files["poll/projects.txt"] = copy "1 Roof\n2 Dam\n".bytes
  for path in paths { disk.files["poll/{path}"] = copy "batch 9\n1: 2\n".bytes }
  disk
}

with Fs, Disk, FileInfo, FileControl = disk_with([
  "first/9.txt", "second/9.txt",
  "first/9 copy.txt", "second/9 copy.txt",
  "first/9.txt~", "second/9.TXT",
  "second/10.txt", "second/.DS_Store",
])

test "a batch is counted once, whatever copies of it lie about" {
  poll = load("poll", load_titles("poll"), none, :totals)
  expect poll.batches.map(batch => batch.name) == ["9", "10", "9 copy"]
  expect poll.batches.map(batch => batch.ballot_count()) == [1, 0, 0]
  expect poll.batches.map(batch => batch.is_held()) == [false, true, true]
  expect poll.totals().preferring[1][0] == 1
  expect poll.strays == ["first/9.txt~", "second/9.TXT"]
  expect not poll.is_settled()
}

test "a read that fails stops the count, and never just leaves a batch out" {
  Fs.denied = [each("poll/first", "poll/second", "poll/first/9.txt", "poll/second/10.txt")]
  expect load("poll", ["Roof", "Dam"], none, :totals) fails io.Error { reason: :denied, .. }
}

test "on a failing disk, a poll is read whole or not at all" {
  simulate(() => {
    poll = load("poll", ["Roof", "Dam"], none, :totals) catch io.Error(_) { return }
    expect poll.batches.map(batch => batch.ballot_count()) == [1, 0, 0]
    expect poll.totals().preferring[1][0] == 1 and poll.strays.size == 2
  })
}

test "projects.txt gives each project's number, in order, and then its title" {
  expect parse_titles("\u{feff}# 2027\r\n1 Well #2\r\n\r\n02\t Café roof ")
    == ["Well #2", "Café roof"]
  expect parse_titles(
    each("1 Roof\n3 Dam", "1 Roof\n1 Dam", "1 Roof\n2 ", "1 Roof\nDam")
  ) fails :expected_project(2, 2)
}

test "a carriage return in the middle of a line is reported before that line's other faults" {
  line = each("2 Dam\r3 Walk", "# more\r2 Dam", "3 Walk\r4 Pier", "2\rDam")
  expect parse_titles("1 Roof\r\n\r\n{line}\n") fails ProjectsError.inner_return(3)
}

fn listing(count: Size) -> Text { List.filled_by(count, at => "{at + 1} Road").join("\n") }

test "a poll has from two to forty projects" {
  expect parse_titles(listing(40)).size == 40
  count = each(0, 1, 41)
  expect parse_titles(listing(count)) fails ProjectsError.wrong_count(count)
}

test "however its lines end, projects.txt gives every project that an editor shows, or is refused" (
  size: u8,
  has_every_feed: Bool,
) {
  count = 2 + size % 4
  lines = List.filled_by(count, at => "{at + 1} Road")
  titles = parse_titles(samples.with_any_line_ends(lines, has_every_feed)) catch _ {
    expect not has_every_feed
    return
  }

  expect titles.size == count and titles.all(title => title == "Road")
}
