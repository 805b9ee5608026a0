// Why the plain reader gives one row for each sound line, and why the rows that the scanner reads
// leave the fast reader just where the plain one would be.
part of entries

spec fn lines_from(text: [u8], at: Int) -> List<List<u8>> {
  if 0 <= at <= text.size { text[at..].parts('\n') } else { [] }
}

// Whether `reader` is `before` with a line read for each of the rows.
spec fn is_reader_after(reader: Reader, before: Reader, rows: [Row]) -> Bool {
  reader.entry.rows == before.entry.rows + rows
    and reader.entry.mistakes == before.entry.mistakes
    and reader.line_number == before.line_number + rows.size
    and reader.needs_heading == before.needs_heading
    and reader.previous == before.previous + rows.size
}

proof fn first_line(text: [u8], at: Int) {
  require 0 <= at <= text.size
  claim lines_from(text, at)
    == [text[at..line_end(text, at)]] + lines_from(text, line_end(text, at) + 1)
}

proof fn next_row(
  text: [u8],
  project_count: ProjectCount,
  start: Int,
  end: Int,
  previous: Int,
  rows: [Row],
  done: Int,
) {
  spec lines = lines_from(text, lines_on(text, start, done))

  require are_rows_between(text, project_count, start, end, previous, rows), 0 <= done < rows.size

  claim lines.size > 0 and lines[1..] == lines_from(text, lines_on(text, start, done + 1))
  claim means(lines[0], rows[done], project_count) and rows[done].number == previous + done + 1
  claim rows[..done + 1] == rows[..done] + [rows[done]]
}

spec fn is_clean_step(
  before: Reader,
  after: Reader,
  line: [u8],
  project_count: ProjectCount,
) -> Bool {
  if before.entry.mistakes.size > 0 { return false }
  if content_of(line).size == 0 or before.needs_heading {
    return after.entry.rows == before.entry.rows
      and after.previous == before.previous
      and after.needs_heading == (before.needs_heading and content_of(line).size == 0)
  }

  after.entry.rows.last() is some(row)
    and row.number == before.previous + 1
    and means(line, row, project_count)
    and is_reader_after(after, before, [row])
}

spec fn has_read(reader: Reader, lines: [List<u8>], project_count: ProjectCount) -> Bool {
  are_rows_of(reader.entry.rows, lines, project_count)
    and reader.previous == reader.entry.rows.size
    and reader.needs_heading == (lines.filter(line => content_of(line).size > 0).size == 0)
}
