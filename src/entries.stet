// Reads one volunteer's entry of a batch:
//
//     batch 07
//     1: 12 7 3=9
//     2: blank     # a comment
import ./ballots { Ballot, ProjectCount, RankingError }

// `number` is the one that's written on the paper ballot.
pub data Row { number: Int, ballot: Ballot }
pub data Mistake { line_number: Int, reason: Reason }

// A line whose ballot can't be read has a mistake, and no row.
pub data Entry { rows: List<Row> = [], mistakes: List<Mistake> = [] }

pub type Reason =
  | wrong_heading(batch_name: Text)
  | no_ballot_number
  | out_of_sequence(found: Int, previous: Int)
  | bad_ranking(RankingError)

pub fn Reason.message(self) -> Text {
  match self {
    :wrong_heading(name) => "expected the heading \"batch {name}\""
    :no_ballot_number => "expected a ballot's number and a colon, as in \"1: 12 7\""
    :out_of_sequence(found, 0) => "the first ballot is number {found}, and not 1"
    :out_of_sequence(found, previous) => "ballot {found} follows ballot {previous}"
    :bad_ranking(error) => error.message()
  }
}

// Goes on after a mistake, so that all of them can be mended in one visit to the paper ballots.
pub fn parse(text: [u8], batch_name: Str, project_count: ProjectCount) -> Entry {
  var entry = Entry {}, line_number = 0, needs_heading = true, previous = 0
  for line in (text.strip_prefix("\u{feff}") else text).split('\n') {
    line_number += 1
    content = without_comment(line)
    if content.is_empty() { continue }

    // The heading keeps a copy of a batch's files, under another name, from being counted again.
    if needs_heading {
      needs_heading = false
      if is_heading(line, batch_name) { continue }

      entry.note(line_number, :wrong_heading(batch_name))
      if not content.has(':') { continue }
    }

    (number, ranking) = split_number(content) else {
      entry.note(line_number, :no_ballot_number)
      continue
    }

    if number - 1 != previous { entry.note(line_number, :out_of_sequence(number, previous)) }
    previous = number

    ballot = ballots.parse(ranking, project_count) catch error {
      entry.note(line_number, :bad_ranking(error))
      continue
    }

    entry.rows.push(Row { number, ballot })
  }

  entry
}

fn Entry.note(edit self, line_number: Int, take reason: Reason) {
  @mistakes.push(Mistake { line_number, reason })
}

fn without_comment(line: [u8]) -> [u8] { line[..line.find_or_end('#')].trim() }

// A batch's name may have a # in it, so the comment is only looked for after the name.
fn is_heading(line: [u8], batch_name: Str) -> Bool {
  line.trim().strip_prefix("batch {batch_name}") is some(rest) and without_comment(rest).is_empty()
}

fn split_number(line: [u8]) -> (Int, [u8])? {
  (label, ranking) = line.cut(':')
  number = try label.trim().parse_digits(10)
  if number < 1 { return none }
  (number, try ranking)
}
