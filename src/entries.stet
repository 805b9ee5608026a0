// Reads one volunteer's entry of a batch:
//
//     batch 07
//     1: 12 7 3=9
//     2: blank     # a comment
part proofs/entries

import printf
import ./ballots { Ballot, ProjectCount, RankingError }
import ./line_ends
import ./rankings
import ./scanner { Scanner, are_rows_between, is_row_at, line_end, lines_on, max_text_size }

// `number` is the one that's written on the paper ballot.
pub data Row { number: Int, ballot: Ballot }
pub data Mistake { line_number: Int, reason: Reason }

// A line whose ballot can't be read has a mistake, and no row.
pub data Entry { rows: List<Row> = [], mistakes: List<Mistake> = [] }

// How many lines begin with a ballot's number and a colon, whether or not they have a mistake.
pub fn Entry.numbered_line_count(self) -> Int {
  @rows.size + @mistakes.count(mistake => mistake.reason is :bad_ranking(_))
}

pub type Reason =
  | inner_return
  | wrong_heading(batch_name: Text, given: Text?)  // `given` is the name that the line has instead
  | no_ballot_number
  | out_of_sequence(found: Int, previous: Int)
  | bad_ranking(RankingError)

pub fn Reason.message(self) -> Text {
  match self {
    :inner_return => line_ends.inner_return_message
    :wrong_heading(name, _) => heading_advice(name)
    :no_ballot_number => "expected a ballot's number and a colon, as in \"1: 12 7\""
    :out_of_sequence(found, 0) => "the first ballot is number {found}, and not 1"
    :out_of_sequence(found, previous) => "ballot {found} follows ballot {previous}"
    :bad_ranking(error) => error.message()
  }
}

// Only asks for a heading that will be accepted, if it's typed as it's printed.
fn heading_advice(batch_name: Str) -> Text {
  heading = printf.replace_control_chars("batch {batch_name}")
  if is_heading(heading, batch_name) { return "expected the heading \"{heading}\"" }

  "no heading can give this name, so rename the file"
}

pub spec fn lines_of(text: [u8]) -> List<List<u8>> {
  (text.strip_prefix("\u{feff}") else text).parts('\n')
}

pub spec fn content_of(line: [u8]) -> [u8] { line[..line.find_or_end('#')].trim() }

// Whether a line is a ballot's number, a colon and a sound ranking, which give this row, and hides
// no other line.
pub spec fn means(line: [u8], row: Row, project_count: ProjectCount) -> Bool {
  line_ends.is_one_line(line)
    and content_of(line).cut(':') is (label, some(ranking))
    and row.number >= 1
    and label.trim().parse_digits(10) == row.number
    and rankings.is_ranking(ranking.trim(), project_count)
    and rankings.ranks_of(ranking.trim(), project_count) == row.ballot.ranks
}

// Whether a line begins with a ballot's number and a colon, whatever follows.
spec fn has_ballot_number(line: [u8]) -> Bool {
  content_of(line).cut(':') is (label, some(_))
    and label.trim().parse_digits(10) is some(number)
    and number >= 1
}

// Each line after the heading gives one row, unless it's empty or a comment, and no row comes from
// anywhere else. They're numbered from 1.
pub spec fn are_rows_of(rows: [Row], lines: [List<u8>], project_count: ProjectCount) -> Bool {
  typed = lines.filter(line => content_of(line).size > 0)
  rows.size == max(typed.size - 1, 0) and every at, row in rows {
    row.number == at + 1 and means(typed[at + 1], row, project_count)
  }
}

// The first line that isn't empty or a comment, if there is one, is this batch's heading.
pub spec fn is_headed(lines: [List<u8>], batch_name: Str) -> Bool {
  heading = lines.filter(line => content_of(line).size > 0).first() else return true
  is_heading(heading, batch_name)
}

// Any mistake about the heading has the name that these lines' heading gives.
spec fn name_the_heading(mistakes: [Mistake], lines: [List<u8>]) -> Bool {
  every mistake in mistakes {
    mistake.reason is not :wrong_heading(_, given)
      or (lines.filter(line => content_of(line).size > 0).first() is some(heading)
        and given == name_in_heading(heading)?.utf8())
  }
}

// Unless it has a mistake, an entry's ballots are numbered 1, 2, 3 and so on, as a sheet takes them
// to be.
pub spec fn is_numbered(entry: Entry) -> Bool {
  entry.mistakes.size > 0 or every at, row in entry.rows { row.number == at + 1 }
}

// Goes on after a mistake, so that all of them can be mended in one visit to the paper ballots.
pub fn plain_parse(text: [u8], batch_name: Str, project_count: ProjectCount) -> Entry {
  claim if result.mistakes.is_empty() { are_rows_of(result.rows, lines_of(text), project_count) }
  claim if result.mistakes.is_empty() { is_headed(lines_of(text), batch_name) }
  claim name_the_heading(result.mistakes, lines_of(text))
  claim result.numbered_line_count() == lines_of(text).count(line => has_ballot_number(line))

  // None of those lines hides another that an editor would show.
  claim if result.mistakes.is_empty() {
    every line in lines_of(text) { line_ends.is_one_line(line) }
  }

  var reader = Reader {}
  for line in without_order_mark(text).split('\n') {
    spec done = lines_of(text)[..reader.line_number]

    invariant _rest.remaining() == lines_of(text)[reader.line_number..]
    invariant if reader.entry.mistakes.is_empty() { has_read(reader, done, project_count) }
    invariant if reader.entry.mistakes.is_empty() { is_headed(done, batch_name) }
    invariant if reader.entry.mistakes.is_empty() { done.all(each => line_ends.is_one_line(each)) }
    invariant reader.needs_heading == (done.filter(each => content_of(each).size > 0).size == 0)
    invariant name_the_heading(reader.entry.mistakes, done)
    invariant reader.entry.numbered_line_count() == done.count(each => has_ballot_number(each))

    reader.read_line(line, batch_name, project_count)
  }

  reader.entry
}

// A file with ballots has a mistake under every name but one, so a copy of it is never counted too.
pub proof fn a_file_passes_for_one_batch(
  text: [u8],
  name: Str,
  other_name: Str,
  project_count: ProjectCount,
) {
  claim if plain_parse(text, name, project_count) returns one
      and plain_parse(text, other_name, project_count) returns other
      and one.rows.size > 0
      and name != other_name {
    one.mistakes.size > 0 or other.mistakes.size > 0
  }
}

// A guess, which only saves the list of rows from growing.
const bytes_per_row = 32

// Has the scanner read all the lines that it can.
pub fn parse(text: [u8], batch_name: Str, project_count: ProjectCount) -> Entry {
  claim same as plain_parse
  claim is_numbered(result)

  body = without_order_mark(text)
  if body.size > max_text_size { return plain_parse(text, batch_name, project_count) }

  var scanner = Scanner.new(body, project_count), reader = Reader {}, at: Size = 0
  reader.entry.rows.reserve(body.size / bytes_per_row)
  while at < body.size {
    decreases body.size + 1 - at
    invariant scanner.text == body and scanner.project_count == project_count
    invariant reader.entry.rows.size <= reader.line_number <= at <= body.size + 1
    invariant is_numbered(reader.entry)
    invariant reader.entry.mistakes.size > 0 or reader.previous == reader.entry.rows.size
    invariant plain_parse.after(reader.line_number).reader == reader
    invariant plain_parse.after(reader.line_number)._rest.remaining() == lines_from(body, at)

    end = at + body[at..].find_or_end('\n')
    proof first_line(body, at)
    reader.read_line(body[at..end], batch_name, project_count)
    at = end + 1
    prove plain_parse.after(reader.line_number).reader == reader
    prove plain_parse.after(reader.line_number)._rest.remaining() == lines_from(body, at)

    if not reader.needs_heading and Size.of(reader.previous) is some(previous) {
      before = reader.entry.rows.size
      spec start = at
      spec was = reader
      at = scanner.read_rows(at, previous, edit reader.entry.rows)
      spec added = reader.entry.rows[before..]
      prove every done in 0..added.size + 1 {
        is_reader_after(plain_parse.after(was.line_number + done).reader, was, added[..done])
          and plain_parse.after(was.line_number + done)._rest.remaining()
            == lines_from(body, lines_on(body, start, done))
      } by {
        if done > 0 {
          next_row(body, project_count, start, at, previous, added, done - 1)
        }
      }

      reader.previous += reader.entry.rows.size - before
      reader.line_number += reader.entry.rows.size - before
      prove is_reader_after(reader, was, added)
      prove is_reader_after(plain_parse.after(was.line_number + added.size).reader, was, added)
    }
  }

  // The plain loop also reads the empty line that follows a last line feed.
  spec passes = reader.line_number + Int(at == body.size)
  prove at > body.size or (lines_from(body, at).size == 1 and lines_from(body, at)[0].size == 0)
  prove at > body.size or content_of(lines_from(body, at)[0]).size == 0
  prove plain_parse.after(passes).reader.entry == reader.entry
  prove plain_parse.after(passes)._rest.remaining().size == 0
  prove plain_parse.passes() == passes
  reader.entry
}

type Reader {
  entry: Entry = Entry {},
  line_number: Int = 0,
  needs_heading: Bool = true,
  previous: Int = 0,
}

fn Reader.read_line(edit self, line: [u8], batch_name: Str, project_count: ProjectCount) {
  claim @line_number == old @line_number + 1 and @entry.rows.size <= old @entry.rows.size + 1
  claim if content_of(line).size == 0 and line_ends.is_one_line(line) { @entry == old @entry }
  claim if @entry.mistakes.is_empty() { line_ends.is_one_line(line) }
  claim @entry.numbered_line_count()
    == (old @entry).numbered_line_count() + Int(has_ballot_number(line))

  // No line is passed over without a mistake being noted, and a sound one gives its row.
  claim if @entry.mistakes.is_empty() { is_clean_step(old self, self, line, project_count) }
  claim every row: Row {
    if not old @needs_heading
        and row.number == old @previous + 1
        and means(line, row, project_count) {
      is_reader_after(self, old self, [row])
    }
  }

  claim if @entry.mistakes.is_empty() and old @needs_heading and content_of(line).size > 0 {
    is_heading(line, batch_name)
  }

  @line_number += 1
  if line_ends.has_inner_return(line) { @note(:inner_return) }

  content = without_comment(line)
  if content.is_empty() { return }

  // The heading keeps a copy of a batch's files, under another name, from being counted again.
  if @needs_heading {
    @needs_heading = false
    if is_heading(line, batch_name) { return }

    @note(:wrong_heading(batch_name, name_in_heading(line)?.utf8()))
    if not content.has(':') { return }
  }

  (number, ranking) = split_number(content) else return @note(:no_ballot_number)
  if number - 1 != @previous { @note(:out_of_sequence(number, @previous)) }
  @previous = number

  ballot = ballots.parse(ranking, project_count) catch error { return @note(:bad_ranking(error)) }
  @entry.rows.push(Row { number, ballot })
}

fn Reader.note(edit self, take reason: Reason) {
  @entry.mistakes.push(Mistake { line_number: @line_number, reason })
}

fn without_order_mark(text: [u8]) -> [u8] { text.strip_prefix("\u{feff}") else text }

fn without_comment(line: [u8]) -> [u8] { line[..line.find_or_end('#')].trim() }

fn is_heading(line: [u8], batch_name: Str) -> Bool { name_in_heading(line) == batch_name.bytes }

// The line alone says where the name ends, so that it can't pass for two batches.
fn name_in_heading(line: [u8]) -> [u8]? { line[..name_end(line)].trim().strip_prefix("batch ") }

// A # before a digit is part of a batch's name, as in "box #2", and any other starts a comment.
// The names in batches.txt go by this too.
pub fn name_end(text: [u8]) -> Size {
  claim every at in 0..result { text.get(at) != '#' or text.get(at + 1) is some('0'..='9') }

  var end: Size = 0
  while end < text.size and (text[end] != '#' or text.get(end + 1) is some('0'..='9')) { end += 1 }

  end
}

fn split_number(line: [u8]) -> (Int, [u8])? {
  (label, ranking) = line.cut(':')
  number = try label.trim().parse_digits(10)
  if number < 1 { return none }
  (number, try ranking)
}
