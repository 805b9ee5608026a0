import system { FakeDisk }
import ./projects

fn disk_with(paths: [Str]) -> FakeDisk {
  var disk = FakeDisk.new()
  disk.files["poll/projects.txt"] = copy "1 Roof\n2 Dam\n".bytes
  for path in paths { disk.files["poll/{path}"] = copy "batch 9\n1: 2\n".bytes }
  disk
}

with Fs, Disk, FileInfo, FileControl = disk_with([
  "first/9.txt", "second/9.txt",
  "first/9 copy.txt", "second/9 copy.txt",
  "first/9.txt~", "second/9.TXT",
  "second/10.txt", "second/.DS_Store",
])

test "a batch is counted once, whatever copies of it lie about" {
  poll = load("poll", projects.load("poll"), none, _ => :totals)
  expect poll.batches.map(batch => batch.name) == ["9", "10", "9 copy"]
  expect poll.batches.map(batch => batch.ballot_count()) == [1, 0, 0]
  expect poll.batches.map(batch => batch.is_held()) == [false, true, true]
  expect poll.totals().preferring[1][0] == 1
  expect poll.strays == ["first/9.txt~", "second/9.TXT"]
  expect not poll.is_settled()
}

test "a read that fails stops the count, and never just leaves a batch out" {
  Fs.denied = [each("poll/first", "poll/second", "poll/first/9.txt", "poll/second/10.txt")]
  expect load("poll", ["Roof", "Dam"], none, _ => :totals) fails io.Error { reason: :denied, .. }
}

test "on a failing disk, a poll is read whole or not at all" {
  simulate(() => {
    poll = load("poll", ["Roof", "Dam"], none, _ => :totals) catch io.Error(_) { return }
    expect poll.batches.map(batch => batch.ballot_count()) == [1, 0, 0]
    expect poll.totals().preferring[1][0] == 1 and poll.strays.size == 2
  })
}
