// Reads all of a poll's batches, from first/NAME.txt and second/NAME.txt, and adds them up.
part proofs/polls

import cores
import io
import ./ballots { Project, ProjectCount }
import ./batch_list { BatchList }
import ./batches { share_of_total }
import ./listing { Listing, Names }
import ./outcomes { Batch, Need, Source }
import ./projects { Titles }
import ./tally { Tally, Totals }

// Only `load` makes one.
pub type Poll {
  pub readonly titles: Titles,
  pub readonly list: BatchList? = none,
  pub readonly strays: List<Text>,
  pub readonly batches: List<Batch>,
  sums: Box<Totals>?,
  pub readonly need: ProofOnly<Need>,
}
  // Each total is the sum over all the batches: a plain count of each agreed batch's ballots, once,
  // and nothing from any other.
  claim if @sums is some(sums) { are_totals_of(sums, @batches) }
  claim (@sums is not none) == @need.has_totals()
  claim every batch in @batches { identical(batch.need, @need) }

  // Each listed batch is there once. None is counted unless it's listed, with the size that it has.
  claim if @list is some(sizes) {
    names_of(@batches).all_distinct(name => name)
      and (every name, _ in sizes { names_of(@batches).has(name) })
      and every batch in @batches { batch.has_listed_size(@list) }
  }

pub spec fn are_totals_of(totals: Totals, batches: [Batch]) -> Bool {
  every a: Project, b: Project { totals.preferring[a][b] == sum_of_shares(batches, a, b) }
}

spec fn sum_of_shares(batches: [Batch], a: Project, b: Project) -> Int {
  batches.sum(batch => share_of_total(batch.verdict, a, b))
}

// Every report gets its totals from here.
pub fn Poll.totals(self) -> Totals {
  claim are_totals_of(result, @batches)

  some(sums) = @sums else panic("the poll was read without its totals")
  sums.value
}

pub fn Poll.project_count(self) -> ProjectCount { @titles.size }

pub fn Poll.ballot_count(self) -> Int { @batches.sum(batch => batch.ballot_count()) }

pub inline fn Poll.names_where(self, is_wanted: fn(Batch) -> Bool) -> List<Str> {
  from self

  var names = List<Str>()
  for batch in @batches {
    if is_wanted(batch) { names.push(batch.name) }
  }

  names
}

pub fn Poll.has_batch(self, name: Str) -> Bool { @batches.any(batch => batch.name == name) }

// Nothing is left out of the count: no batch is held or not yet entered, and no file is a stray.
pub spec fn Poll.is_whole(self) -> Bool {
  @strays.size == 0 and every batch in @batches { batch.verdict is :agreed(_) }
}

pub fn Poll.is_settled(self) -> Bool {
  claim result == @is_whole()

  // With a list, the count is final only if exactly the listed batches are counted, each with its
  // listed size.
  claim if result and @list is some(sizes) {
    (every batch in @batches { sizes.get(batch.name) == batch.ballot_count() })
      and every name, size in sizes {
        any batch in @batches { batch.name == name and batch.ballot_count() == size }
      }
  }

  @strays.is_empty() and @batches.all(batch => batch.is_agreed())
}

// A link makes first/ and second/ one folder, so each entry would be compared with itself.
pub type SameFolder {}

// Reads the batches on all cores. If several files can't be read, it fails with the first.
// `need_for` says what to keep of them, once it's known which there are.
pub fn load(
  folder: Path,
  take titles: Titles,
  take list: BatchList?,
  need_for: fn(Listing) -> Need,
) -> Poll {
  claim if succeeds {
    result.titles == old titles and identical(result.list, old list)
  }

  // The poll has each batch and each stray file that was found. With no list, it has them in order.
  claim if succeeds {
    any listing.find_batches(searched) returned found {
      searched == folder
        and result.strays == found.strays
        and (old list is not none or names_of(result.batches) == listing.names_in(found.sections))
        and every name in listing.names_in(found.sections) { names_of(result.batches).has(name) }
        and every batch in result.batches {
          batch.is_entered() == listing.names_in(found.sections).has(batch.name)
        }
    }
  }

  // So no batch is counted twice.
  claim if succeeds { names_of(result.batches).all_distinct(name => name) }

  // Each batch's entries come from the two folders of this poll.
  claim before Batch.read(from, _, _, _) {
    from.first == listing.folder_of(folder, :first)
      and from.second == listing.folder_of(folder, :second)
      and from.project_count == (old titles).size
      and identical(from.list, old list)
  }

  // The need is the one for the batches that were found, and each batch is read for it.
  claim if succeeds {
    any listing.find_batches(_) returned found { identical(result.need, need_for(found)) }
  }

  // Whatever their paths lead to, the system has said that they're two different folders.
  claim before Batch.read(from, _, _, _) { io.is_same_file(from.first, from.second) returned false }

  found = listing.find_batches(folder)
  source = Source {
    first: listing.folder_of(folder, :first),
    second: listing.folder_of(folder, :second),
    project_count: titles.size,
    list,
    need: need_for(found),
  }

  if io.is_same_file(source.first, source.second) { fail SameFolder {} }

  Section { batches, totals } = read_batches(source, found.sections)
  var poll = Poll {
    titles,
    strays: found.strays,
    batches,
    sums: totals,
    need: proof_only(source.need),
  }

  if take source.list is some(sizes) { poll.add_list(sizes) }
  poll
}

// Each listed batch that's in neither folder takes its place among the others.
fn Poll.add_list(edit self, take sizes: BatchList) {
  proved require names_of(@batches).all_distinct(name => name)
  proved require every batch in @batches { batch.was_read_against(sizes) }
  claim identical(@list, some(old sizes))
  claim @titles == old @titles and @strays == old @strays and identical(@need, old @need)
  claim every name in names_of(old @batches) { names_of(@batches).has(name) }
  claim every batch in @batches { batch.is_entered() == names_of(old @batches).has(batch.name) }

  @batches.append(not_entered(sizes, @batches, @need))
  spec unsorted = @batches
  @batches.sort_by(batch => listing.sort_key(batch.name))
  proof order_keeps_names(@batches, unsorted)
  @list = sizes
}

fn not_entered(sizes: BatchList, entered: [Batch], need: ProofOnly<Need>) -> List<Batch> {
  claim names_of(result).all_distinct(name => name)
  claim every name, _ in sizes { names_of(entered).has(name) or names_of(result).has(name) }
  claim every batch in result {
    batch.verdict is :not_entered
      and identical(batch.need, need)
      and not names_of(entered).has(batch.name)
      and sizes.has(batch.name)
  }

  names = Set.of(entered.map(batch => batch.name))
  sizes.keys().filter(name => not names.has(name)).map(name => Batch.not_entered(name, need))
}

// Each core reads a section at a time, and those are joined into one.
fn read_batches(source: Source, sections: [Names]) -> Section {
  claim if succeeds { names_of(result.batches) == listing.names_in(sections) }
  claim if succeeds { (result.totals is not none) == source.need.has_totals() }
  claim if succeeds {
    every batch in result.batches { was_read_from(batch, source) }
  }

  claim before Batch.read(from, _, _, _) { identical(from, source) }

  totals: Box<Totals>? = if source.need.has_totals() { Box.of(Totals {}) } else { none }
  var batches = List<Batch>()
  batches.reserve_exact(sections.sum(names => names.entered.size))
  cores.fold(
    sections,
    :in_order,
    Section { batches, totals },
    names => read_section(source, names),
    (edit all, take section) => all.add(section),
  )
}

spec fn was_read_from(batch: Batch, source: Source) -> Bool {
  identical(batch.need, source.need) and batch.was_read_against(source.list)
}

pub spec fn names_of(batches: [Batch]) -> [Text] { batches.map(batch => batch.name) }

// Some batches, and their totals if those are needed.
type Section { batches: List<Batch>, totals: Box<Totals>? }
  claim if @totals is some(totals) { are_totals_of(totals, @batches) }

fn read_section(source: Source, names: Names) -> Section {
  claim if succeeds { names_of(result.batches) == names.all() }
  claim if succeeds { (result.totals is not none) == source.need.has_totals() }
  claim if succeeds {
    every batch in result.batches { was_read_from(batch, source) }
  }

  // Each batch is read with the entries that were found under its name.
  claim before Batch.read(_, read_name, entered, _) {
    any i in 0..names.entered.size { names.all()[i] == read_name and names.entered[i] == entered }
  }

  claim before Batch.read(from, _, _, _) { identical(from, source) }

  var batches = List<Batch>(), counted = Tally.new()
  for at, name in names.list() {
    invariant if source.need.has_totals() {
      every a: Project, b: Project { counted.count(a, b) == sum_of_shares(batches, a, b) }
    }

    batches.push(Batch.read(source, name, names.entered[at], edit counted))
  }

  totals: Box<Totals>? = if source.need.has_totals() { Box.of(counted.totals()) } else { none }
  Section { batches, totals }
}

fn Section.add(edit self, take other: Section) {
  require (other.totals is none) == (@totals is none)
  claim identical(@batches, old @batches + old other.batches)
  claim names_of(@batches) == names_of(old @batches) + names_of(old other.batches)
  claim (@totals is none) == (old @totals is none)

  Section { batches, totals } = take other
  @batches.append(batches)
  if edit @totals is some(sums) and totals is some(more) { sums.add(more) }
}
