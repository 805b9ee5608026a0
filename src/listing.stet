// Finds the names of a poll's batches, and puts them in order. People expect batch 9 before batch
// 10, and east-9 before east-10, so a name is a stem, and then a number that may have no digits.
import cores
import io
import unix { FileInfo }
import sorted/numbers as vector_sorts { sort_ints }

pub type Side = first | second

// Which of a batch's two entries are there.
pub type Entered = first | second | both

// Some batches, in order. One text holds all of their names, with a slash before each.
pub type Names { joined: Text = "", pub readonly entered: List<Entered> = [] }

pub spec fn Names.all(self) -> [[u8]] {
  if @joined.starts_with("/") { @joined.bytes[1..].parts('/') } else { [] }
}

pub fn Names.list(self) -> List<Str> {
  claim result == @all()

  @joined.strip_prefix("/")?.split('/').list() else []
}

// `strays` are the files among the entries that aren't named NAME.txt. They may hold ballots, so
// they're reported.
pub data Listing { sections: List<Names>, strays: List<Text> }

// The numbers that follow one stem.
data Numbers {
  // A 1 and then the digits, which keeps their leading zeros, times two, plus the side.
  short: List<Int> = [],
  long: List<(Text, Side)> = [],
}

const most_short_digits = 18

data Found { by_stem: Map<Text, Numbers> = Map(), strays: List<Text> = [] }

pub fn list(poll: Path) -> Listing {
  found = cores.fold(
    Side.all,
    :in_order,
    Found {},
    side => list_side(folder_of(poll, side), side),
    (edit all, take more) => all.join(more),
  )

  in_order(found)
}

pub fn folder_of(poll: Path, side: Side) -> Path {
  match side {
    :first => "{poll}/first"
    :second => "{poll}/second"
  }
}

// `io.list_names` would hold every name at once, and sort them in an order that's of no use here.
fn list_side(path: Path, side: Side) -> Found {
  folder = io.Folder.open_to_read(path)
  var found = Found {}, is_start = true
  loop {
    files = match FileInfo.read_names(folder.handle, is_start) {
      :ok(files) => files
      :failed(reason) => fail io.error(path, reason)
    }

    if files.is_empty() { break }
    for file in files { found.add(file.text(), side) }
    is_start = false
  }

  found.strays.sort()
  found
}

// Hidden files, such as those that editors and file browsers leave, are passed over.
fn Found.add(edit self, file: Str, side: Side) {
  if file.starts_with(".") { return }
  name = file.strip_suffix(".txt") else return @strays.push("{side.name}/{file}")

  stem_size = (name.bytes.find_last_where(byte => not byte.is_digit()) else -1) + 1
  digits = name[stem_size..]
  edit numbers = @by_stem.get_or_insert(name[..stem_size], Numbers {})
  if digits.size > most_short_digits { return numbers.long.push((digits, side)) }

  var number = 1
  for digit in digits.bytes { number = number * 10 + Int(digit - '0') }
  numbers.short.push(number * 2 + Int(side))
}

fn Found.join(edit self, take other: Found) {
  Found { by_stem, strays } = take other
  @strays.append(strays)
  for stem, more in take by_stem {
    edit numbers = @by_stem.get_or_insert(stem, Numbers {})
    numbers.short.append(take more.short)
    numbers.long.append(take more.long)
  }
}

// A section is one core's job. It should be worth handing over, but leave work for the others.
fn section_size(file_count: Int) -> Int { (file_count / 64).clamp(4, 32) }

fn in_order(take found: Found) -> Listing {
  var file_count = 0
  for _, numbers in found.by_stem { file_count += numbers.short.size + numbers.long.size }

  var sections = Sections { size: section_size(file_count) }, written = ""
  for stem in found.by_stem.keys().sorted() {
    edit numbers = found.by_stem.get(stem) else panic("it's one of the keys")
    sort_ints(edit numbers.short)
    for number in numbers.short {
      written.clear()
      written.add_int(number / 2)
      sections.add(stem, written[1..], Side.all[number % 2])
    }

    numbers.long.sort_by(((digits, side)) => (digits.size, digits[..], Int(side)))
    for (digits, side) in numbers.long { sections.add(stem, digits, side) }
  }

  Listing { sections: sections.all, strays: found.strays }
}

data Sections { size: Int, all: List<Names> = [], latest_name: Text = "" }

// The files have to come in order. A folder may list one twice, if it's saved meanwhile.
fn Sections.add(edit self, stem: Str, digits: Str, side: Side) {
  entered: Entered = if side is :first { :first } else { :second }
  if @latest_name.strip_prefix(stem) == digits and edit @all.last() is some(names) {
    edit so_far = names.entered[names.entered.size - 1]
    if so_far != entered { so_far = :both }
    return
  }

  @latest_name.clear()
  @latest_name.add("{stem}{digits}")
  if (@all.last()?.entered.size else @size) == @size { @all.push(Names {}) }

  edit names = @all[@all.size - 1]
  names.joined.add("/{@latest_name}")
  names.entered.push(entered)
}
