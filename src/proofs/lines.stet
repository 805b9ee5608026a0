// Why a line that the scanner reads means the same to the plain reader.
part of scanner

// Whether `text[start..colon]` is the number, with any spaces around it.
spec fn is_label(text: [u8], start: Int, colon: Int, number: Int) -> Bool {
  first = after_spaces(text, start)
  0 <= start
    and is_digit_at(text, first)
    and number_at(text, first) == number
    and are_spaces(text, rankings.digits_end(text, first), colon)
    and text.get(colon) == ':'
}

proof fn label_from_parts(text: [u8], start: Int, first: Int, end: Int, colon: Int) {
  require 0 <= start, are_spaces(text, start, first), first < end, are_spaces(text, end, colon)
  require text.get(colon) == ':', every i in first..end { is_digit_at(text, i) }
  claim is_label(text, start, colon, value_of_digits(text[first..end], 10))

  prove is_digit_at(text, first)
  prove after_spaces(text, start) == first
  prove rankings.digits_end(text, first) == end
}

fn Label.spells(self, number: Int) -> Bool {
  (one, two, three, four) = (@word & 255, (@word >> 8) & 255, (@word >> 16) & 255, @word >> 24)
  (a, b, c) = (Int(one) - 48, Int(two) - 48, Int(three) - 48)
  0 <= a <= 9 and match @size {
    2 => @mask == 0xffff and two == ':' and number == a
    3 => @mask == 0xff_ffff and 0 <= b <= 9 and three == ':' and number == 10 * a + b
    4 => @mask == 0xffff_ffff
      and 0 <= b <= 9
      and 0 <= c <= 9
      and four == ':'
      and number == 100 * a + 10 * b + c
    else => false
  }
}

fn all_spell_their_numbers(labels: [Label]) -> Bool {
  claim if result {
    every number, label in labels { label.spells(number) }
  }

  for number, label in labels {
    if not label.spells(number) { return false }
  }

  true
}

const are_short_labels_right = all_spell_their_numbers(short_labels)

proof fn short_label_is_right(text: [u8], start: Size, number: Int) {
  claim if short_labels.get(number) is some(label)
      and text.le32(start) is some(word)
      and (word & label.mask) == label.word {
    is_label(text, start, start + label.size - 1, number)
  }

  prove are_short_labels_right
  prove all_spell_their_numbers(short_labels)

  if short_labels.get(number) is some(label)
      and text.le32(start) is some(word)
      and (word & label.mask) == label.word {
    label_is_in_text(text, start, number, label)
  }
}

proof fn label_is_in_text(text: [u8], start: Size, number: Int, label: Label) {
  require start + 4 <= text.size,
    label.spells(number),
    (text.load_le32(start) & label.mask) == label.word
  claim is_label(text, start, start + label.size - 1, number)

  word = text.load_le32(start)
  loads_32(text, start)
  prove little_endian(text[start + 3..start + 4]) == text[start + 3]
  prove little_endian(text[start + 2..start + 4]) == text[start + 2] + 256 * text[start + 3]
  prove word
    == text[start] + 256 * (text[start + 1] + 256 * (text[start + 2] + 256 * text[start + 3]))
  prove text[start] == (word & 255)
    and text[start + 1] == ((word >> 8) & 255)
    and text[start + 2] == ((word >> 16) & 255)
    and text[start + 3] == word >> 24
  prove (label.word & 255) == (word & 255)
    and ((label.word >> 8) & 255) == ((word >> 8) & 255) by bits
  prove label.size < 3 or ((label.word >> 16) & 255) == ((word >> 16) & 255) by bits
  prove label.size < 4 or label.word == word by bits
  prove value_of_digits(text[start..start + 1], 10) == text[start] - 48
  prove label.size < 3
    or value_of_digits(text[start..start + 2], 10) == 10 * (text[start] - 48) + text[start + 1] - 48
  prove value_of_digits(text[start..start + label.size - 1], 10) == number
  label_from_parts(text, start, start, start + label.size - 1, start + label.size - 1)
}

pub spec fn line_end(text: [u8], at: Int) -> Int {
  if 0 <= at <= text.size { at + text[at..].find_or_end('\n') } else { at }
}

spec fn ends_ranking(text: [u8], at: Int) -> Bool {
  text.get(at) == '\n' or text.get(at) == '#' or (text.get(at) == '\r' and text.get(at + 1) == '\n')
}
