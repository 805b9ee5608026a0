// Finds the names of a poll's batches, and puts them in order. People expect batch 9 before batch
// 10, and east-9 before east-10, so a name is a stem, and then a number that may have no digits.
part proofs/listing

import cores
import io
import unix { FileInfo }
import sorted/numbers as vector_sorts { sort_ints }

pub type Side = first | second

// Which of a batch's two entries are there.
pub type Entered = first | second | both

// Some batches, in order. One text holds all of their names, with a slash before each.
pub type Names { joined: Text = "", pub readonly entered: List<Entered> = [] }
  claim @all().size == @entered.size and (@joined.size == 0 or @joined.starts_with("/"))

pub spec fn Names.all(self) -> [[u8]] {
  if @joined.starts_with("/") { @joined.bytes[1..].parts('/') } else { [] }
}

pub fn Names.list(self) -> List<Str> {
  claim result == @all()

  @joined.strip_prefix("/")?.split('/').list() else []
}

fn Names.push(edit self, name: Str, entered: Entered) {
  proved require not name.bytes.has('/')
  claim @all() == (old self).all() + [name.bytes] and @entered == old @entered + [entered]
  claim every file: EntryFile {
    @has(file) == ((old self).has(file) or (file.name == name and entered.has(file.side)))
  }

  spec before = @joined.bytes
  @joined.add("/{name}")
  @entered.push(entered)
  prove before.size == 0 or @joined.bytes[1..] == before[1..] + ['/'] + name.bytes
}

fn Names.add_to_last(edit self, entered: Entered) {
  require not @entered.is_empty()
  claim @all() == (old self).all()
  claim every file: EntryFile {
    @has(file) == ((old self).has(file) or (@all().last() == file.name and entered.has(file.side)))
  }

  edit so_far = @entered[@entered.size - 1]
  if so_far != entered { so_far = :both }
}

// One entry of a batch, in the file NAME.txt.
pub spec data EntryFile { name: List<u8>, side: Side }

pub spec fn names_in(sections: [Names]) -> [[u8]] { sections.flat_map(names => names.all()) }

pub spec fn Entered.has(self, side: Side) -> Bool {
  self is :both or (self is :first) == (side is :first)
}

pub spec fn Names.has(self, file: EntryFile) -> Bool {
  any at in 0..@entered.size { @all().get(at) == file.name and @entered[at].has(file.side) }
}

pub spec fn is_in_sections(sections: [Names], file: EntryFile) -> Bool {
  any names in sections { names.has(file) }
}

// `strays` are the files among the entries that aren't named NAME.txt. They may hold ballots, so
// they're reported.
pub type Listing {
  pub readonly sections: List<Names>,
  pub readonly strays: List<Text>,
  pub readonly files: ProofOnly<List<Seen>>,
}
  // No batch is there twice. Each entry in the folders is there, and nothing else is.
  claim names_in(@sections).all_distinct(name => name)
  claim every file: EntryFile { is_in_sections(@sections, file) == is_entry(@files, file) }
  claim are_strays_of(@strays, @files)

pub fn Listing.names(self) -> Set<Text> {
  claim every name: Text { result.has(name) == names_in(@sections).has(name) }

  var found = Set<Text>()
  for at, names in @sections {
    invariant every name: Text { found.has(name) == names_in(@sections[..at]).has(name) }

    for name in names.list() { found.add(name) }
  }

  found
}

// A name that one of the two folders gave.
pub spec data Seen { file: List<u8>, side: Side }

pub spec fn is_entry(files: [Seen], entry: EntryFile) -> Bool {
  any seen in files {
    seen.file == entry.name + ".txt".bytes
      and seen.side == entry.side
      and not seen.file.starts_with(".")
  }
}

pub spec fn is_stray(seen: Seen) -> Bool {
  not seen.file.starts_with(".") and not seen.file.ends_with(".txt")
}

// Each stray file is reported, and there are no more reports than that.
pub spec fn are_strays_of(strays: [Text], files: [Seen]) -> Bool {
  strays.size == files.count(is_stray) and every seen in files {
    not is_stray(seen) or any stray in strays { stray == seen.side.name.bytes + ['/'] + seen.file }
  }
}

// The numbers that follow one stem, each with the side that its file is on.
//
// Keeping every name and sorting by `sort_key` would give the same order. But no batch is read
// until the order is known, so every other core waits for it. Packing each file into an Int takes
// no allocation, and lets a vector sort do the work. With 40,000 batches, keeping the digits as
// text instead made `count` take about 15% longer, and 14 MB in place of 10 MB.
data Numbers {
  short: List<Int> = [],          // from `pack`
  long: List<(Text, Side)> = [],  // those with too many digits for that, which are rare
}

// With `pack`'s leading 1 and its side, any more could overflow an Int.
const most_short_digits = 18

// Writes a 1 before the digits, which keeps their leading zeros, and adds the side as the lowest
// bit. So the Ints sort as `sort_key` does, by length and then by value, with a batch's two files
// together.
fn pack(digits: Str, side: Side) -> Int {
  proved require are_digits(digits), digits.size <= most_short_digits
  claim result == packed(digits, side)

  var code = 1
  for digit in digits.bytes { code = code * 10 + Int(digit - '0') }

  code * 2 + Int(side)
}

// Undoes `pack`. It puts the digits in `digits`, so that many calls can share one allocation.
inline fn unpack(number: Int, edit digits: Text) -> Side {
  proved require is_packed(number)
  claim digits == digits_in(number) and result == side_in(number)

  digits.clear()
  digits.add_int(number / 2)
  digits.replace_range(0, 1, "")  // the leading 1
  Side.all[number % 2]
}

type Found {
  by_stem: Map<Text, Numbers> = Map(),
  strays: List<Text> = [],
  files: ProofOnly<List<Seen>> = proof_only([]),
}
  claim is_valid(@by_stem)
  claim every file: EntryFile { is_found(@by_stem, file) == is_entry(@files, file) }
  claim are_strays_of(@strays, @files)

pub fn find_batches(poll: Path) -> Listing {
  // It's the listing of both of the poll's folders.
  claim if succeeds {
    any list_side(one_path, one_side) returned one {
      any list_side(other_path, other_side) returned other {
        one_side is :first
          and one_path == folder_of(poll, :first)
          and other_side is :second
          and other_path == folder_of(poll, :second)
          and result.files == one.files + other.files
      }
    }
  }

  found = cores.fold(
    Side.all,
    :in_order,
    Found {},
    side => list_side(folder_of(poll, side), side),
    (edit all, take more) => all.join(more),
  )

  in_order(found)
}

// Sorting by this gives the order of a listing.
pub fn sort_key(name: Str) -> (Str, Int, Str) { (name[..stem_size(name)], name.size, name) }

fn stem_size(name: Str) -> Int {
  (name.bytes.find_last_where(byte => not byte.is_digit()) else -1) + 1
}

pub fn folder_of(poll: Path, side: Side) -> Path {
  match side {
    :first => "{poll}/first"
    :second => "{poll}/second"
  }
}

// `io.list_names` would hold every name at once, and sort them in an order that's of no use here.
fn list_side(path: Path, side: Side) -> Found {
  // It reads the folder to its end, and takes in each name that it's given.
  claim if succeeds {
    (last FileInfo.read_names(_, _) returned :ok(names) and names.is_empty())
  }

  claim if succeeds {
    every FileInfo.read_names(_, _) returned answer {
      answer is :ok(names)
        and every name in names { result.files.has(Seen { file: name.text().bytes, side }) }
    }
  }

  folder = io.Folder.open_to_read(path)
  var found = Found {}, is_start = true
  loop {
    files = match FileInfo.read_names(folder.handle, is_start) {
      :ok(files) => files
      :failed(reason) => fail io.error(path, reason)
    }

    if files.is_empty() { break }
    for at, file in files {
      invariant every name in files[..at] {
        found.files.has(Seen { file: name.text().bytes, side })
      }

      found.add(file.text(), side)
    }

    is_start = false
  }

  found.strays.sort()
  found
}

// Hidden files, such as those that editors and file browsers leave, are passed over.
fn Found.add(edit self, file: Str, side: Side) {
  require not file.has('/')
  claim @files == old @files + [Seen { file: file.bytes, side }]

  @files = proof_only(@files + [Seen { file: file.bytes, side }])

  if file.starts_with(".") { return }
  name = file.strip_suffix(".txt") else return @strays.push("{side.name}/{file}")

  add_entry(edit @by_stem, name, side)
}

fn add_entry(edit by_stem: Map<Text, Numbers>, name: Str, side: Side) {
  proved require is_valid(by_stem), not name.bytes.has('/')
  claim is_valid(by_stem)
  claim every file: EntryFile {
    is_found(by_stem, file)
      == (is_found(old by_stem, file) or (file.name == name and file.side == side))
  }

  stem_end = stem_size(name)
  (stem, digits) = (name[..stem_end], name[stem_end..])
  by_stem.get_or_insert(stem, Numbers {}).add(proof_only(stem.bytes), digits, side)
}

fn Numbers.add(edit self, stem: ProofOnly<List<u8>>, digits: Str, side: Side) {
  proved require is_stem(stem), are_digits(digits), are_short(@short), are_long(@long)
  claim are_short(@short) and are_long(@long)
  claim every file: EntryFile {
    @has(stem, file)
      == ((old self).has(stem, file) or (file.name == stem + digits.bytes and file.side == side))
  }

  if digits.size > most_short_digits { return @long.push((digits, side)) }

  number = pack(digits, side)
  proof code_has_its_digits(digits)
  prove every file: EntryFile {
    is_in_short(file, stem, [number]) == (file.name == stem + digits.bytes and file.side == side)
  } by {
    file_of_number(stem, number, file)
  }

  @short.push(number)
}

fn Found.join(edit self, take other: Found) {
  claim @files == old @files + old other.files

  Found { by_stem, strays, files } = take other
  @files = proof_only(@files + files)
  @strays.append(strays)
  add_entries(edit @by_stem, by_stem)
}

fn add_entries(edit by_stem: Map<Text, Numbers>, others: Map<Text, Numbers>) {
  proved require is_valid(by_stem), is_valid(others)
  claim is_valid(by_stem)
  claim every file: EntryFile {
    is_found(by_stem, file) == (is_found(old by_stem, file) or is_found(others, file))
  }

  for stem, more in others {
    invariant is_valid(by_stem)

    add_numbers(edit by_stem, stem, more)
  }
}

fn add_numbers(edit by_stem: Map<Text, Numbers>, stem: Str, more: Numbers) {
  proved require is_valid(by_stem),
    is_stem(stem),
    not stem.bytes.has('/'),
    are_short(more.short),
    are_long(more.long)
  claim is_valid(by_stem)
  claim every file: EntryFile {
    is_found(by_stem, file) == (is_found(old by_stem, file) or more.has(stem, file))
  }

  edit numbers = by_stem.get_or_insert(stem, Numbers {})
  numbers.short.extend(more.short)
  numbers.long.extend(more.long)
}

// A section is one core's job. It should be worth handing over, but leave work for the others.
fn section_size(file_count: Int) -> Int { (file_count / 64).clamp(4, 32) }

fn in_order(take found: Found) -> Listing {
  claim result.files == old found.files

  var by_stem = take found.by_stem
  (strays, files) = (take found.strays, found.files)
  var file_count = 0
  for _, numbers in by_stem { file_count += numbers.short.size + numbers.long.size }

  var sections = Sections { size: section_size(file_count) }
  stems = by_stem.keys().sorted()
  spec unsorted = by_stem
  prove stems.all_distinct(stem => stem)
  for at, stem in stems {
    invariant every later in at..stems.size {
      by_stem.get(stems[later]) == unsorted.get(stems[later])
    }

    invariant every name in names_in(sections.all) {
      any done in 0..at { stems[done] == stem_of(name) }
    }

    invariant every file: EntryFile {
      is_in_sections(sections.all, file) == any done in 0..at {
        unsorted.get(stems[done]) is some(numbers) and numbers.has(stems[done], file)
      }
    }

    edit numbers = by_stem.get(stem) else panic("it's one of the keys")
    sections.add_stem(stem, edit numbers)
  }

  prove every file: EntryFile {
    is_in_sections(sections.all, file) == is_found(unsorted, file)
  }

  Listing { sections: sections.all, strays, files }
}

fn Sections.add_stem(edit self, stem: Str, edit numbers: Numbers) {
  proved require is_stem(stem),
    not stem.bytes.has('/'),
    are_short(numbers.short),
    are_long(numbers.long)
  proved require every name in names_in(@all) { stem_of(name) != stem }
  claim every name in names_in(@all) { names_in(old @all).has(name) or stem_of(name) == stem }
  claim every file: EntryFile {
    is_in_sections(@all, file) == (is_in_sections(old @all, file) or (old numbers).has(stem, file))
  }

  sort_ints(edit numbers.short)

  @add_short(stem, numbers.short)

  numbers.long.sort_by(((digits, side)) => (digits.size, digits[..], Int(side)))

  @add_long(stem, numbers.long)
}

fn Sections.add_short(edit self, stem: Str, short: [Int]) {
  proved require is_stem(stem), not stem.bytes.has('/'), are_short(short)
  proved require every j in 0..short.size {
    every i in 0..j { short[i] <= short[j] }
  }

  proved require every name in names_in(@all) { stem_of(name) != stem }
  claim every name in names_in(@all) {
    names_in(old @all).has(name)
      or (stem_of(name) == stem and digits_of(name).size <= most_short_digits)
  }

  claim every file: EntryFile {
    is_in_sections(@all, file) == (is_in_sections(old @all, file) or is_in_short(file, stem, short))
  }

  var digits = ""
  for at, number in short {
    invariant every name in names_in(@all) {
      names_in(old @all).has(name)
        or (at > 0
          and stem_of(name) == stem
          and digits_of(name).size <= most_short_digits
          and short_code(digits_of(name)) <= code_in(short[at - 1]))
    }

    invariant at == 0 or names_in(@all).last() == stem.bytes + digits_in(short[at - 1])

    // The files added so far are just those that the numbers so far stand for.
    invariant every file: EntryFile {
      is_in_sections(@all, file)
        == (is_in_sections(old @all, file) or is_in_short(file, stem, short[..at]))
    }

    proof digits_have_their_code(code_in(number))
    proof splits_one_way(stem, digits_in(number))
    prove every file: EntryFile {
      is_in_short(file, stem, short[..at + 1])
        == (is_in_short(file, stem, short[..at])
          or (file.name == stem.bytes + digits_in(number) and file.side == side_in(number)))
    } by {
      file_of_number(stem, number, file)
    }

    side = unpack(number, edit digits)
    @add(stem, digits, side)
  }
}

fn Sections.add_long(edit self, stem: Str, long: [(Text, Side)]) {
  proved require is_stem(stem), not stem.bytes.has('/'), are_long(long)
  proved require every j in 0..long.size {
    every i in 0..j { not is_before(long[j].0, long[i].0) }
  }

  proved require every name in names_in(@all) {
    stem_of(name) != stem or digits_of(name).size <= most_short_digits
  }

  claim every name in names_in(@all) { names_in(old @all).has(name) or stem_of(name) == stem }
  claim every file: EntryFile {
    is_in_sections(@all, file) == (is_in_sections(old @all, file) or is_in_long(file, stem, long))
  }

  for at, (digits, side) in long {
    invariant every name in names_in(@all) {
      names_in(old @all).has(name)
        or (stem_of(name) == stem and any i in 0..at { long[i].0 == digits_of(name) })
    }

    invariant at == 0 or names_in(@all).last() == stem.bytes + long[at - 1].0.bytes
    invariant every file: EntryFile {
      is_in_sections(@all, file)
        == (is_in_sections(old @all, file) or is_in_long(file, stem, long[..at]))
    }

    proof splits_one_way(stem, digits)

    @add(stem, digits, side)
  }
}

spec fn is_before(one: Str, other: Str) -> Bool {
  one.size < other.size or (one.size == other.size and one < other)
}

type Sections { size: Int, all: List<Names> = [], latest_name: Text = "" }
  claim names_in(@all).all_distinct(name => name)
  claim if @all.last() is some(names) { names.all().last() == @latest_name.bytes }

// The files have to come in order. A folder may give one twice, if it's saved meanwhile.
fn Sections.add(edit self, stem: Str, digits: Str, side: Side) {
  spec name = stem.bytes + digits.bytes
  spec is_latest = names_in(old @all).last() == name
  proved require not stem.bytes.has('/'), are_digits(digits)
  proved require names_in(@all).last() == name or not names_in(@all).has(name)
  claim names_in(@all) == if is_latest { names_in(old @all) } else { names_in(old @all) + [name] }
  claim every file: EntryFile {
    is_in_sections(@all, file)
      == (is_in_sections(old @all, file) or (file.name == name and file.side == side))
  }

  entered: Entered = if side is :first { :first } else { :second }
  proof last_section(@all)
  if @latest_name.strip_prefix(stem) == digits and edit @all.last() is some(names) {
    names.add_to_last(entered)
    return
  }

  @latest_name.clear()
  @latest_name.add("{stem}{digits}")
  if (@all.last()?.entered.size else @size) == @size { @all.push(Names {}) }

  @all[@all.size - 1].push(@latest_name, entered)
}
