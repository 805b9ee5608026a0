// What the scanner's bitmaps say about the text.
part of scanner

spec fn is_marked(bitmap: [u8], at: Int) -> Bool {
  0 <= at < 8 * bitmap.size and has_bit(bitmap[at / 8], at % 8)
}

// The number that starts here, if it has no more than two digits.
spec fn short_number(text: [u8], at: Int) -> Int {
  if not is_digit_at(text, at) { return 0 }
  if is_digit_at(text, at + 1) { 10 * (text[at] - 48) + text[at + 1] - 48 } else { text[at] - 48 }
}

spec fn is_inside_long_number(text: [u8], at: Int) -> Bool {
  is_digit_at(text, at - 1) and is_digit_at(text, at) and is_digit_at(text, at + 1)
}

spec fn is_stop(text: [u8], at: Int, project_count: Int) -> Bool {
  not (is_space_at(text, at) or is_digit_at(text, at))
    or is_inside_long_number(text, at)
    or (starts_number(text, at) and not 1 <= short_number(text, at) <= project_count)
}

spec fn is_classified(
  text: [u8],
  at: Int,
  project_count: Int,
  marked_start: Bool,
  marked_stop: Bool,
  project: Int,
) -> Bool {
  marked_start == starts_number(text, at)
    and marked_stop == is_stop(text, at, project_count)
    and (marked_stop or not marked_start or project + 1 == short_number(text, at))
}

spec fn is_scanned(
  text: [u8],
  project_count: Int,
  starts: [u8],
  stops: [u8],
  projects: [ProjectByte],
  end: Int,
) -> Bool {
  blocks = text.size / width + 2
  starts.size == 8 * blocks
    and stops.size == 8 * blocks
    and projects.size == width * blocks
    and end + width <= projects.size
    and every at in 0..end {
      is_classified(
        text,
        at,
        project_count,
        is_marked(starts, at),
        is_marked(stops, at),
        projects[at + width],
      )
    }
}

// `bytes` is the block at `at`, with a byte on each side, and with line ends beyond the text.
spec fn is_block(bytes: [u8], text: [u8], at: Int) -> Bool {
  bytes.size == width + 2
    and every k in 0..width + 2 { bytes[k] == (text.get(at + k - 1) else '\n') }
}

proof fn block_is_like_text(
  bytes: [u8],
  text: [u8],
  at: Int,
  project_count: Int,
  starts: u64,
  stops: u64,
  projects: [ProjectByte],
) {
  require is_block(bytes, text, at), projects.size == width
  require every k in 0..width {
    is_classified(bytes, k + 1, project_count, has_bit(starts, k), has_bit(stops, k), projects[k])
  }

  claim every k in 0..width {
    is_classified(text, at + k, project_count, has_bit(starts, k), has_bit(stops, k), projects[k])
  }
}

proof fn word_has_marks(bitmap: [u8], byte: Int) {
  require 0 <= byte <= bitmap.size - 8
  claim every k in 0..64 {
    has_bit(bitmap.load_le64(byte), k) == is_marked(bitmap, 8 * byte + k)
  }
}
