// Reads one volunteer's entry of a batch:
//
//     batch 07
//     1: 12 7 3=9
//     2: blank     # a comment
import ./ballots { Ballot, ProjectCount, RankingError }
import ./scanner { Scanner }

// `number` is the one that's written on the paper ballot.
pub data Row { number: Int, ballot: Ballot }
pub data Mistake { line_number: Int, reason: Reason }

// A line whose ballot can't be read has a mistake, and no row.
pub data Entry { rows: List<Row> = [], mistakes: List<Mistake> = [] }

pub type Reason =
  | wrong_heading(batch_name: Text)
  | no_ballot_number
  | out_of_sequence(found: Int, previous: Int)
  | bad_ranking(RankingError)

pub fn Reason.message(self) -> Text {
  match self {
    :wrong_heading(name) => "expected the heading \"batch {name}\""
    :no_ballot_number => "expected a ballot's number and a colon, as in \"1: 12 7\""
    :out_of_sequence(found, 0) => "the first ballot is number {found}, and not 1"
    :out_of_sequence(found, previous) => "ballot {found} follows ballot {previous}"
    :bad_ranking(error) => error.message()
  }
}

// Goes on after a mistake, so that all of them can be mended in one visit to the paper ballots.
pub fn plain_parse(text: [u8], batch_name: Str, project_count: ProjectCount) -> Entry {
  var reader = Reader {}
  for line in without_order_mark(text).split('\n') {
    reader.read_line(line, batch_name, project_count)
  }

  reader.entry
}

// A guess, which only saves the list of rows from growing.
const bytes_per_row = 32

// Has the scanner read all the lines that it can.
pub fn parse(text: [u8], batch_name: Str, project_count: ProjectCount) -> Entry {
  tested claim same as plain_parse

  body = without_order_mark(text)
  var scanner = Scanner.new(body, project_count), reader = Reader {}, at: Size = 0
  reader.entry.rows.reserve(body.size / bytes_per_row)
  while at < body.size {
    end = at + body[at..].find_or_end('\n')
    reader.read_line(body[at..end], batch_name, project_count)
    at = end + 1

    if not reader.needs_heading and Size.of(reader.previous) is some(previous) {
      before = reader.entry.rows.size
      at = scanner.read_rows(at, previous, edit reader.entry.rows)
      reader.previous += reader.entry.rows.size - before
      reader.line_number += reader.entry.rows.size - before
    }
  }

  reader.entry
}

type Reader {
  entry: Entry = Entry {},
  line_number: Int = 0,
  needs_heading: Bool = true,
  previous: Int = 0,
}

fn Reader.read_line(edit self, line: [u8], batch_name: Str, project_count: ProjectCount) {
  @line_number += 1
  content = without_comment(line)
  if content.is_empty() { return }

  // The heading keeps a copy of a batch's files, under another name, from being counted again.
  if @needs_heading {
    @needs_heading = false
    if is_heading(line, batch_name) { return }

    @note(:wrong_heading(batch_name))
    if not content.has(':') { return }
  }

  (number, ranking) = split_number(content) else return @note(:no_ballot_number)
  if number - 1 != @previous { @note(:out_of_sequence(number, @previous)) }
  @previous = number

  ballot = ballots.parse(ranking, project_count) catch error { return @note(:bad_ranking(error)) }
  @entry.rows.push(Row { number, ballot })
}

fn Reader.note(edit self, take reason: Reason) {
  @entry.mistakes.push(Mistake { line_number: @line_number, reason })
}

fn without_order_mark(text: [u8]) -> [u8] { text.strip_prefix("\u{feff}") else text }

fn without_comment(line: [u8]) -> [u8] { line[..line.find_or_end('#')].trim() }

// A batch's name may have a # in it, so the comment is only looked for after the name.
fn is_heading(line: [u8], batch_name: Str) -> Bool {
  line.trim().strip_prefix("batch {batch_name}") is some(rest) and without_comment(rest).is_empty()
}

fn split_number(line: [u8]) -> (Int, [u8])? {
  (label, ranking) = line.cut(':')
  number = try label.trim().parse_digits(10)
  if number < 1 { return none }
  (number, try ranking)
}
