// Reads the ordinary lines of an entry quickly. It stops at any other line, such as one with a
// mistake, and leaves that to the plain reader, which says what every line means.
//
// Vectors first find the project numbers in the whole text. Reading a line then takes hardly a
// branch, and never has to wait for a vector's result.
part proofs/marks, proofs/turns, proofs/lines, proofs/runs

import masks
import ./ballots { Ballot, ProjectCount, max_projects, spaces, unranked }
import ./entries { Row }
import ./line_ends
import ./rankings {
  Reading, is_digit_at, is_filler, is_space_at, number_at, ranked, reading, starts_number,
}

const width = 64

// Its lists are a little longer than the text, so the largest texts would be too much for them.
pub const max_text_size = 1 << 47

type ProjectByte = u8 where it < max_projects

// `starts` and `stops` have a bit for each byte of the text.
pub type Scanner {
  pub readonly text: [u8],
  starts: List<u8>,             // where a number starts
  stops: List<u8>,              // where project numbers and spaces give way to anything else
  projects: List<ProjectByte>,  // the project at each start, after `width` items of padding
  run_size: Size = 255,         // how many lines are read before they're checked for repeats
  pub readonly project_count: ProofOnly<ProjectCount>,
}
  claim is_scanned(
    @text,
    @project_count,
    @starts,
    @stops,
    @projects,
    (@text.size / width + 1) * width,
  )
  claim 1 <= @run_size <= 255

pub simd fn Scanner.new(text: [u8], project_count: ProjectCount) -> Scanner {
  claim result.text == text and result.project_count == project_count

  // The last block is never full, so the end of the text is a stop.
  blocks = text.size / width + 1
  var starts = List.filled((blocks + 1) * 8, u8(0)), stops = List.filled((blocks + 1) * 8, u8(0))
  var projects = List<ProjectByte>.filled((blocks + 1) * width, 0)
  for block in 0..blocks {
    at = block * width
    edit found = projects[at + width..at + 2 * width]
    (start_bits, stop_bits) = if 0 < at < text.size - width {
      classify(text[at - 1..at + width + 1], project_count, edit found)
    } else {
      classify(padded_block(text, at), project_count, edit found)
    }

    spec bytes = if 0 < at < text.size - width {
      text[at - 1..at + width + 1]
    } else {
      padded_block(text, at)[..]
    }

    proof block_is_like_text(
      bytes,
      text,
      at,
      project_count,
      start_bits,
      stop_bits,
      projects[at + width..at + 2 * width],
    )

    store_marks(edit starts, block, start_bits)
    store_marks(edit stops, block, stop_bits)
  }

  Scanner { text, starts, stops, projects, project_count: proof_only(project_count) }
}

inline fn store_marks(edit bitmap: [u8], block: Size, marks: u64) {
  require block * 8 + 8 <= bitmap.size
  claim every at in 0..(block + 1) * width {
    is_marked(bitmap, at)
      == if at < block * width {
        is_marked(old bitmap, at)
      } else {
        has_bit(marks, at - block * width)
      }
  }

  bitmap.store_le64(block * 8, marks)
}

fn padded_block(text: [u8], at: Size) -> [u8; width + 2] {
  require at <= text.size
  claim is_block(result, text, at)

  (from, to) = (max(at - 1, 0), min(at + width + 1, text.size))
  var padded = [u8('\n'); width + 2]
  padded[from + 1 - at..to + 1 - at].copy_from(text[from..to])
  padded
}

const tens: [u8; 16] = [0, 10, 20, 30, 40, 50, 60, 70, 80, 90, 0, 0, 0, 0, 0, 0]

// `bytes` is a block, with the byte before it and the byte after it. Returns its starts and stops.
inline fn classify(
  bytes: [u8],
  project_count: ProjectCount,
  edit projects: [ProjectByte],
) -> (u64, u64) {
  require bytes.size == width + 2, projects.size == width
  claim every k in 0..width {
    is_classified(
      bytes,
      k + 1,
      project_count,
      has_bit(result.0, k),
      has_bit(result.1, k),
      projects[k],
    )
  }

  // The number 0 wraps to 255, which is no project.
  var found = [u8(0); width]
  for k in 0..width {
    (digit, next) = (bytes[k + 1] -% '0', bytes[k + 2] -% '0')
    found[k] = (if next < 10 { tens[Int(digit & 15)] +% next } else { digit }) -% 1
  }

  // This only changes items that are never read, since an unknown project is a stop.
  for k in 0..width { projects[k] = min(found[k], max_projects - 1) }

  after_digit = masks.bitmask_x64(k => bytes[k] -% '0' < 10)
  digits = masks.bitmask_x64(k => bytes[k + 1] -% '0' < 10)
  before_digit = masks.bitmask_x64(k => bytes[k + 2] -% '0' < 10)
  not_spaces = masks.bitmask_x64(k => (bytes[k + 1] != ' ') & (bytes[k + 1] != '\t'))
  unknown = masks.bitmask_x64(k => found[k] >= u8(project_count))

  starts = digits & ~after_digit
  too_long = after_digit & digits & before_digit
  stops = (not_spaces & ~digits) | too_long | (starts & unknown)

  (starts, stops)
}

// Reads lines from `start` for as long as they're ordinary, and their numbers count up from
// `previous`. Adds a row for each, and returns where the next line starts.
pub fn Scanner.read_rows(edit self, start: Size, previous: Size, edit rows: List<Row>) -> Size {
  proved require @text.size <= max_text_size, rows.size <= start <= @text.size + 1
  claim @text == old @text and @project_count == old @project_count
  claim (old rows).is_prefix_of(rows) and result <= @text.size + 1
  claim are_rows_between(@text, @project_count, start, result, previous, rows[old rows.size..])

  first = rows.size
  var at = start
  loop {
    decreases (@run_size, @text.size + 1 - at)

    spec earlier = rows
    before = rows.size
    (end, mentions) = @read_run(at, previous + before - first, edit rows)
    if ranked_count(rows[before..]) == mentions {
      proof runs_join(
        @text,
        @project_count,
        start,
        at,
        end,
        previous,
        earlier[first..],
        rows[before..],
      )
      if rows.size - before < @run_size { return end }
      at = end
    } else {
      // Some line names a project twice. To find it, go on one line at a time.
      rows.truncate(before)
      if @run_size == 1 { return at }
      @run_size = 1
    }
  }
}

// Returns where the next line starts, and how many project numbers were read.
simd fn Scanner.read_run(self, start: Size, previous: Int, edit rows: List<Row>) -> (Size, Int) {
  proved require 0 <= previous <= 1 << 57,
    @text.size <= max_text_size,
    rows.size <= start <= @text.size + 1
  claim (old rows).is_prefix_of(rows)
    and rows.size - old rows.size <= @run_size
    and result.0 <= @text.size + 1
  claim is_run(@text, @project_count, start, result.0, previous, rows[old rows.size..], result.1)

  var at = start, mentions = 0
  for number in previous + 1..previous + 1 + @run_size {
    spec earlier = rows
    ranking = after_label(@text, at, number) else break
    rows.push(Row { number, ballot: Ballot {} })
    if @read_ranking(ranking, edit rows[rows.size - 1].ballot) is some((end, count))
        and next_line(@text, end) is some(next) {
      spec row = rows[rows.size - 1]
      proof run_grows(
        @text,
        @project_count,
        start,
        at,
        previous,
        earlier[old rows.size..],
        mentions,
        ranking,
        end,
        row,
        count,
      )
      at = next
      mentions += count
    } else {
      rows.truncate(rows.size - 1)
      break
    }
  }

  (at, mentions)
}

// Counts the projects that the rows rank. Two vectors that overlap cover a ballot's forty.
simd fn ranked_count(rows: [Row]) -> Int {
  require rows.size <= 255
  claim result == ranked_in(rows)

  overlap = 64 - max_projects
  var low = [u8(0); 32], high = [u8(0); 32]
  for at, row in rows {
    invariant every k in 0..32 { low[k] <= at and high[k] <= at }
    invariant low.sum(count => Int(count)) + high[overlap..].sum(count => Int(count))
      == ranked_in(rows[..at])

    spec was_low = low
    count_ranked(edit low, row.ballot.ranks[..32])
    count_ranked(edit high, row.ballot.ranks[max_projects - 32..])
    proof counters_add_up(was_low, low, row.ballot.ranks[..32])
  }

  low.sum(count => Int(count)) + high[overlap..].sum(count => Int(count))
}

inline fn count_ranked(edit counts: [u8; 32], ranks: [i8]) {
  require ranks.size == 32
  claim every k in 0..32 { counts[k] == (old counts)[k] +% u8(ranks[k] < unranked) }

  for k in 0..32 { counts[k] = counts[k] +% u8(ranks[k] < unranked) }
}

// A label such as "12:", as the low bytes of a word.
data Label { word: u32, mask: u32, size: u8 }

fn Label.of(number: Int) -> Label {
  text = "{number}:"
  mask = u32((1 << (8 * text.size)) - 1)
  Label { word: text.pad_end(4).bytes.load_le32(0) & mask, mask, size: u8(text.size) }
}

const short_labels = List.filled_by(1000, number => Label.of(number))

// Returns where the ranking starts, if the line is labeled with this number.
inline fn after_label(text: [u8], start: Size, number: Int) -> Size? {
  proved require 1 <= number <= 1 << 58
  claim if result is some(ranking) { is_label(text, start, ranking - 1, number) }

  proof short_label_is_right(text, start, number)
  if short_labels.get(number) is some(label)
      and text.le32(start) is some(word)
      and (word & label.mask) == label.word {
    return start + label.size
  }

  var at = start, found = 0
  while text.get(at) == ' ' { at += 1 }

  spec first = at
  while text.get(at) is some(byte) and byte.is_digit() and found <= number {
    invariant found == if at == first { 0 } else { value_of_digits(text[first..at], 10) }

    found = found * 10 + Int(byte - '0')
    at += 1
  }

  spec end = at
  while text.get(at) == ' ' { at += 1 }

  prove if found == number and text.get(at) == ':' { is_label(text, start, at, number) } by {
    label_from_parts(text, start, first, end, at)
  }

  if found == number and text.get(at) == ':' { at + 1 } else { none }
}

// Returns where the next line starts, if this one has nothing more to read.
inline fn next_line(text: [u8], at: Size) -> Size? {
  claim if result is some(next) { ends_ranking(text, at) and next == line_end(text, at) + 1 }

  match try text.get(at) {
    '\n' => at + 1
    '\r' if text.get(at + 1) == '\n' => at + 2
    '#' => {
      end = at + text[at..].find_or_end('\n')
      if line_ends.has_inner_return(text[at..end]) { none } else { end + 1 }
    }
    else => none
  }
}

// One load gets at least this many bits, wherever they start.
const stride = 56

inline fn bits_at(bitmap: [u8], at: Size) -> u64 {
  require (at >> 3) + 8 <= bitmap.size
  claim every k in 0..stride { has_bit(result, k) == is_marked(bitmap, at + k) }

  proof word_has_marks(bitmap, at >> 3)
  bitmap.load_le64(at >> 3) >> (at & 7)
}

// Returns how many bytes come before the next stop, up to a stride, and where their numbers start.
inline fn Scanner.stretch_at(self, at: Size) -> (Int, u64) {
  proved require at <= @text.size
  claim @is_stretch(at, result.0, result.1)

  stops = bits_at(@stops, at)
  size = (stops | (1 << stride)).trailing_zeros()
  prove size <= stride and every k in 0..stride { k >= size or not has_bit(stops, k) } by bits
  prove every i in at..min(at + size, @text.size + 1) {
    not has_bit(stops, i - at) and not is_stop(@text, i, @project_count)
  }

  prove is_stop(@text, @text.size, @project_count)

  starts = bits_at(@starts, at)

  (size, starts & ((u64(1) << size) - 1))
}

// Returns where the ranking ends, and how many project numbers it has.
inline fn Scanner.read_ranking(self, start: Size, edit ballot: Ballot) -> (Size, Int)? {
  proved require 0 < start <= @text.size, @text[start - 1] == ':', ballot == Ballot {}

  // If it stops at a digit, that's in a number that's too long or isn't a project's.
  claim if result is some((end, count)) {
    start <= end <= @text.size
      and 0 <= count <= 64
      and (is_digit_at(@text, end)
        or gives_ranks(@text, @project_count, start, end, ballot.ranks, count))
  }

  var at = start, count = 0, rank = 0, needs_project = true
  loop {
    spec read = reading(@text, start, at, @project_count)

    decreases @text.size - at
    invariant start <= at <= @text.size and Int(not needs_project) <= rank <= count <= 64
    invariant is_inside_long_number(@text, at)
      or (is_read(read, ballot.ranks, count)
        and read.rank == rank
        and read.needs_project == needs_project)

    (size, starts) = @stretch_at(at)
    prove if is_inside_long_number(@text, at) { size == 0 }

    proof stretch_is_read(self, start, at, size, starts, i8(rank))
    prove (starts == 0) == (starts.count_ones() == 0) by bits
    if starts != 0 {
      found = starts.count_ones()
      if count == 0 {
        @rank_in_turn(at, starts, 0, edit ballot)  // Here the ranks become constants.
      } else {
        if count + found > max_projects { return none }
        @rank_in_turn(at, starts, i8(rank), edit ballot)
      }

      (count, rank, needs_project) = (count + found, rank + found, false)
    }

    at += size
    if size == stride { continue }
    if needs_project {
      if count > 0 or not @text[at..].starts_with("blank") { return none }
      proof no_mentions_is_spaces(@text, @project_count, start, at)
      prove after_spaces(@text, start) == at
      prove is_blank_between(@text, start, @text.skip(at + 5, spaces))
      return (@text.skip(at + "blank".size, spaces), 0)
    }

    if @text.get(at) != '=' { return (at, count) }
    (at, rank, needs_project) = (at + 1, rank - 1, true)
  }
}

// Gives the ranks after `above` to the projects whose numbers start at the set bits.
//
// A loop that stopped at the last one would be mispredicted on every line, so this takes a fixed
// number of steps at a time. It puts the last project just past the mask, where the spare steps
// land, and gives that project its true rank at the end. No rank gets near to wrapping.
inline fn Scanner.rank_in_turn(self, at: Size, starts: u64, above: i8, edit ballot: Ballot) {
  require starts != 0
  proved require at + 63 - starts.leading_zeros() <= @text.size
  claim ballot.ranks == @in_turn((old ballot).ranks, at, starts, above)

  shift = starts.leading_zeros()
  last = at + 63 - shift
  projects = @projects[last..last + width + 1]

  var left = (starts <<% shift) <<% 1, rank = above
  spec last_rank = above +% i8(starts.count_ones())
  spec goal = after_turns(ballot.ranks, projects, left, rank, last_rank)
  for _ in 0..14 {
    invariant after_turns(ballot.ranks, projects, left, rank, last_rank) == goal

    rank_next(projects, edit left, edit rank, edit ballot)
  }

  while left != 0 {
    decreases left
    invariant after_turns(ballot.ranks, projects, left, rank, last_rank) == goal

    spec before = left
    for step in 0..7 {
      invariant left + Int(step > 0) <= before

      rank_next(projects, edit left, edit rank, edit ballot)
    }
  }

  ballot.ranks[Int(projects[width])] = above +% i8(starts.count_ones())
}

inline fn rank_next(projects: [ProjectByte], edit left: u64, edit rank: i8, edit ballot: Ballot) {
  proved require projects.size == width + 1
  claim left == 0 or left < old left
  claim every last_rank: i8 {
    after_turns(ballot.ranks, projects, left, rank, last_rank)
      == after_turns((old ballot).ranks, projects, old left, old rank, last_rank)
  }

  rank = rank +% 1
  ballot.ranks[Int(projects[masks.first_set_bit(left)])] = rank
  left = masks.clear_first_set_bit(left)
}
