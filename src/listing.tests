import sim
import system { FakeDisk }

with Fs, Disk, FileInfo, FileControl = FakeDisk.new()

fn listing_of(first: [Text], second: [Text]) -> Listing {
  for file in first + [".keep"] { Fs.files["poll/first/{file}"] = [] }
  for file in second + [".keep"] { Fs.files["poll/second/{file}"] = [] }
  find_batches("poll")
}

fn Listing.batches(self) -> List<(Text, Entered)> {
  var all = List<(Text, Entered)>()
  for names in @sections {
    for at, name in names.list() { all.push((name, names.entered[at])) }
  }

  all
}

test "batches are ordered by stem and then by number, and strays by name" {
  found = listing_of(
    ["east-10.txt", "10.txt", "9.txt", "z", "east-9.txt", "9.txt~"],
    ["east-9.txt", "09.txt", "east.txt", "9.txt", "8.TXT"],
  )
  expect found.batches() == [
    ("9", :both),
    ("09", :second),
    ("10", :first),
    ("east", :second),
    ("east-9", :both),
    ("east-10", :first),
  ]
  expect found.strays == ["first/9.txt~", "first/z", "second/8.TXT"]
}

test "a file that a folder gives twice is still one entry" {
  var found = Found {}
  for file in ["1.txt", "1.txt", "2.txt", "2.txt"] { found.add(file, :second) }
  for file in ["2.txt", "2.txt"] { found.add(file, :first) }
  expect in_order(found).batches() == [("1", :second), ("2", :both)]
}

fn plain_sort_key(name: Str) -> (Text, Int, Text) {
  stem_end = (name.bytes.find_last_where(byte => not byte.is_digit()) else -1) + 1
  (name[..stem_end], name.size, name)
}

fn any_names(count: Int) -> Set<Text> {
  var names = Set<Text>()
  for _ in 0..count {
    stem = sim.one_of(["", "", "a", "a-", "a1b", "é", "1 "])
    zeros = sim.one_of(["", "", "0", "9".repeat(17), "9".repeat(18), "0".repeat(30)])
    number = if stem != "" and Sim.below(4) == 0 { "" } else { "{Sim.below(12)}" }
    names.add("{stem}{zeros}{number}")
  }

  names
}

test "any names are found in the order of a plain sort" (first_count: u8, second_count: u8) {
  (first, second) = (any_names(first_count % 64), any_names(second_count % 64))
  expected = first.union(second).keys().sorted_by(name => plain_sort_key(name)).map(name => {
    entered: Entered = match (first.has(name), second.has(name)) {
      (true, true) => :both
      (true, false) => :first
      (false, _) => :second
    }

    (name, entered)
  })

  found = listing_of(first.map(name => "{name}.txt"), second.map(name => "{name}.txt"))
  expect found.batches() == expected
}

test "sort_key puts any names in the order of a listing" (count: u8) {
  names = any_names(count % 64).keys()
  found = listing_of(names.map(name => "{name}.txt"), [])
  expect names.sorted_by(name => sort_key(name)) == found.batches().map(batch => batch.0)
}
