// Why a line that the scanner reads means the same to the plain reader.
part of scanner

// Whether `text[start..colon]` is the number, with any spaces around it.
spec fn is_label(text: [u8], start: Int, colon: Int, number: Int) -> Bool {
  first = after_spaces(text, start)
  0 <= start
    and is_digit_at(text, first)
    and number_at(text, first) == number
    and are_spaces(text, rankings.digits_end(text, first), colon)
    and text.get(colon) == ':'
}

proof fn label_from_parts(text: [u8], start: Int, first: Int, end: Int, colon: Int) {
  require 0 <= start, are_spaces(text, start, first), first < end, are_spaces(text, end, colon)
  require text.get(colon) == ':', every i in first..end { is_digit_at(text, i) }
  claim is_label(text, start, colon, value_of_digits(text[first..end], 10))
}

fn Label.spells(self, number: Int) -> Bool {
  (one, two, three, four) = (@word & 255, (@word >> 8) & 255, (@word >> 16) & 255, @word >> 24)
  (a, b, c) = (Int(one) - 48, Int(two) - 48, Int(three) - 48)
  0 <= a <= 9 and match @size {
    2 => @mask == 0xffff and two == ':' and number == a
    3 => @mask == 0xff_ffff and 0 <= b <= 9 and three == ':' and number == 10 * a + b
    4 => @mask == 0xffff_ffff
      and 0 <= b <= 9
      and 0 <= c <= 9
      and four == ':'
      and number == 100 * a + 10 * b + c
    else => false
  }
}

fn all_spell_their_numbers(labels: [Label]) -> Bool {
  claim if result {
    every number, label in labels { label.spells(number) }
  }

  for number, label in labels {
    if not label.spells(number) { return false }
  }

  true
}

const are_short_labels_right = all_spell_their_numbers(short_labels)

proof fn short_label_is_right(text: [u8], start: Size, number: Int) {
  claim if short_labels.get(number) is some(label)
      and text.le32(start) is some(word)
      and (word & label.mask) == label.word {
    is_label(text, start, start + label.size - 1, number)
  }

  prove are_short_labels_right

  if short_labels.get(number) is some(label)
      and text.le32(start) is some(word)
      and (word & label.mask) == label.word {
    label_is_in_text(text, start, number, label)
  }
}

proof fn label_is_in_text(text: [u8], start: Size, number: Int, label: Label) {
  require start + 4 <= text.size,
    label.spells(number),
    (text.load_le32(start) & label.mask) == label.word
  claim is_label(text, start, start + label.size - 1, number)
}

pub spec fn line_end(text: [u8], at: Int) -> Int {
  if 0 <= at <= text.size { at + text[at..].find_or_end('\n') } else { at }
}

spec fn ends_ranking(text: [u8], at: Int) -> Bool {
  text.get(at) == '\n'
    or (text.get(at) == '\r' and text.get(at + 1) == '\n')
    or (text.get(at) == '#' and line_ends.is_one_line(text[at..line_end(text, at)]))
}

spec fn before_spaces(text: [u8], at: Int) -> Int {
  decreases at
  claim are_spaces(text, result, at) and not is_space_at(text, result - 1)

  if is_space_at(text, at - 1) { before_spaces(text, at - 1) } else { at }
}

// None of these bytes is whitespace, a line's end or a comment's start.
spec fn is_printed_at(text: [u8], at: Int) -> Bool { 0 <= at < text.size and text[at] >= '0' }

spec fn is_whitespace_at(text: [u8], at: Int) -> Bool {
  is_space_at(text, at) or text.get(at) == '\r'
}

proof fn trims_to(text: [u8], from: Int, first: Int, end: Int, to: Int) {
  require 0 <= from <= first < end <= to <= text.size
  require are_spaces(text, from, first), every i in end..to { is_whitespace_at(text, i) }
  require is_printed_at(text, first), is_printed_at(text, end - 1)
  claim text[from..to].trim() == text[first..end]
}

// Whether `text[first..end]` is a ranking with these ranks, and has no whitespace around it.
spec fn is_trimmed_ranking(
  text: [u8],
  project_count: ProjectCount,
  first: Int,
  end: Int,
  ranks: [i8],
) -> Bool {
  first < end
    and is_printed_at(text, first)
    and is_printed_at(text, end - 1)
    and (every i in first..end { is_printed_at(text, i) or is_space_at(text, i) })
    and rankings.is_ranking(text[first..end], project_count)
    and rankings.ranks_of(text[first..end], project_count) == ranks
}

proof fn ranking_without_spaces(
  text: [u8],
  project_count: ProjectCount,
  start: Int,
  end: Int,
  ranks: [i8],
  count: Int,
) {
  require 0 < start <= end <= text.size, text[start - 1] == ':', not is_digit_at(text, end)
  require gives_ranks(text, project_count, start, end, ranks, count)
  claim ranked(ranks) <= count
  claim if ranked(ranks) == count {
    is_trimmed_ranking(
      text,
      project_count,
      after_spaces(text, start),
      before_spaces(text, end),
      ranks,
    )
  }

  (first, last) = (after_spaces(text, start), before_spaces(text, end))
  if is_blank_between(text, start, end) and ranks == Ballot {}.ranks and count == 0 { return }

  sound_bytes(text, project_count, start, end)
  reads_alike_in_a_slice(text, project_count, start, first, last, last)
}

proof fn sound_bytes(text: [u8], project_count: ProjectCount, from: Int, to: Int) {
  decreases to - from
  claim if reading(text, from, to, project_count).is_sound {
    every i in from..to {
      is_space_at(text, i) or is_digit_at(text, i) or text.get(i) == '='
    }
  }

  if from < to { sound_bytes(text, project_count, from, to - 1) }
}

proof fn reads_alike_in_a_slice(
  text: [u8],
  project_count: ProjectCount,
  start: Int,
  first: Int,
  end: Int,
  to: Int,
) {
  require 0 <= start <= first <= to <= end <= text.size, are_spaces(text, start, first)
  require not is_digit_at(text, first - 1), not is_digit_at(text, end)
  decreases to - first
  claim reading(text[first..end], 0, to - first, project_count)
    == reading(text, start, to, project_count)

  if to == first {
    rankings.passes_filler(text, start, start, first, project_count)
    return
  }

  (part, at) = (text[first..end], to - 1)
  reads_alike_in_a_slice(text, project_count, start, first, end, at)
}

// Whether the line that starts here means this row.
pub spec fn is_row_at(text: [u8], project_count: ProjectCount, at: Int, row: Row) -> Bool {
  opaque
  0 <= at < text.size and entries.means(text[at..line_end(text, at)], row, project_count)
}

proof fn line_means_row(
  text: [u8],
  project_count: ProjectCount,
  at: Int,
  start: Int,
  end: Int,
  row: Row,
  count: Int,
) {
  require row.number >= 1,
    is_label(text, at, start - 1, row.number),
    start <= end,
    ends_ranking(text, end)
  require gives_ranks(text, project_count, start, end, row.ballot.ranks, count)
  claim at < start and ranked(row.ballot.ranks) <= count
  claim if ranked(row.ballot.ranks) == count {
    is_row_at(text, project_count, at, row) and line_end(text, at) == line_end(text, end)
  }

  ranking_without_spaces(text, project_count, start, end, row.ballot.ranks, count)
  if ranked(row.ballot.ranks) < count { return }

  (label, colon) = (after_spaces(text, at), start - 1)
  (first, last) = (after_spaces(text, start), before_spaces(text, end))
  content_is(text, at, label, last, end)
  cuts_at(text, label, colon, last)
  label_is_parsed(text, at, colon, row.number)
  trims_to(text, start, first, last, last)
}

proof fn content_is(text: [u8], at: Int, first: Int, last: Int, end: Int) {
  require 0 <= at,
    are_spaces(text, at, first),
    first < last,
    are_spaces(text, last, end),
    ends_ranking(text, end)
  require is_printed_at(text, first), is_printed_at(text, last - 1)
  require every i in at..end { is_space_at(text, i) or is_printed_at(text, i) }
  claim line_end(text, at) == line_end(text, end)
  claim entries.content_of(text[at..line_end(text, at)]) == text[first..last]
}

proof fn cuts_at(text: [u8], from: Int, colon: Int, to: Int) {
  require 0 <= from <= colon < to <= text.size,
    text[colon] == ':',
    every i in from..colon { text[i] != ':' }
  claim text[from..to].cut(':') is (label, some(ranking))
    and label == text[from..colon]
    and ranking == text[colon + 1..to]
}

proof fn label_is_parsed(text: [u8], at: Int, colon: Int, number: Int) {
  require is_label(text, at, colon, number), number <= Int.max_value()
  claim text[after_spaces(text, at)..colon].trim().parse_digits(10) == number
}
