// The report of `sheets`: small sheets for checking one pair of projects by hand, a batch at a
// time.
import parallel
import printf
import ../outcomes { Batch }
import ../piles { Pair, Pile, Piles }
import ../polls { Poll }
import ../printing { add_spaces, digit_count }
import ./coverage
import ./labels

const cut_line = "- ".repeat(35) + "cut"
const numbers_per_line = 15

// Each core writes a run of sheets. So many runs are written at once, and then printed.
const sheets_per_run = 32
const runs_at_once = 8

// Prints every batch's sheet, or only the one that's named.
pub fn print<E>(poll: Poll, pair: Pair, only: Text?, add: fn([u8]) fails E) {
  proved require poll.need == :piles(pair)

  add(printing.text_of(coverage.lines_of(poll)))
  form = Form.new(poll.titles, pair)
  for batches in poll.batches.chunks(sheets_per_run * runs_at_once) {
    runs = batches.chunks(sheets_per_run).list()
    for text in parallel.map(runs, run => form.sheets_of(run, only)) { add(text) }
  }
}

// The words that all of one pair's sheets have.
type Form { instructions: Text, pile_labels: List<Text> }

fn Form.new(titles: [Text], pair: Pair) -> Form {
  instructions = """
    {printf.replace_control_chars(labels.of_pair(titles, pair))}
    Sort the ballots into three piles. A ranked project is above an unranked one.
    If both are unranked, or they share a rank, neither is above.
    """
  Form { instructions, pile_labels: labels.of_piles(pair) }
}

fn Form.label(self, pile: Pile) -> Str { @pile_labels[Int(pile)] }

fn Form.sheets_of(self, batches: [Batch], only: Text?) -> Text {
  // A sheet has the piles of the batch that it names.
  claim before Form.add_sheet(_, _, name, shown) {
    any batch in batches {
      batch.name == name and batch.outcome is :agreed(:piles(own)) and identical(own, shown)
    }
  }

  // If a name is asked for, no other batch has a sheet or a note. No batch that's wanted lacks one.
  claim before Form.add_sheet(_, _, name, _) { only is none or only == name }
  claim before add_note(_, name, _) { only is none or only == name }
  claim every batch in batches {
    if only is none or only == batch.name {
      Form.add_sheet(batch_name: batch.name) called or add_note(batch_name: batch.name) called
    }
  }

  var out = ""
  for batch in batches {
    if only is some(wanted) and wanted != batch.name { continue }

    match batch.outcome {
      :held(_, _) => add_note(edit out, batch.name, "held out")
      :not_entered => add_note(edit out, batch.name, "not yet entered")
      :agreed(:piles(sorted)) => @add_sheet(edit out, batch.name, sorted)
      :agreed(_) => panic("the poll was read without its piles")
    }
  }

  out
}

fn add_note(edit out: Text, batch_name: Str, state: Str) {
  name = printf.replace_control_chars(batch_name)
  out.add("\n{cut_line}\nBatch {name} is {state}, so it has no sheet.\n")
}

// An agreed batch has its ballots in order, and numbered from 1.
fn Form.add_sheet(self, edit out: Text, batch_name: Str, sorted: Piles) {
  out.add("\n{cut_line}\nBatch {printf.replace_control_chars(batch_name)}: {@instructions}\n\n")

  width = @label(:for_a).size + 2 + max("Count".size, digit_count(sorted.ballot_count))
  out.add("Pile")
  add_spaces(edit out, width - "Pile".size - "Count".size)
  out.add("Count  By hand\n")
  for pile in Pile.all { add_row(edit out, @label(pile), sorted.count(pile), width) }
  add_row(edit out, "All", sorted.ballot_count, width)

  for pile in Pile.all {
    numbers = sorted.numbers(pile)
    if numbers.is_empty() { continue }

    out.add("\nBallots in the pile \"{@label(pile)}\":")
    add_numbers(edit out, numbers)
  }

  out.add("\nChecked by ____________________ and ____________________\n")
}

fn add_row(edit out: Text, label: Str, count: Int, width: Int) {
  out.add(label)
  add_spaces(edit out, width - label.size - digit_count(count))
  out.add("{count}  _______\n")
}

fn add_numbers(edit out: Text, numbers: [Int]) {
  for line in numbers.chunks(numbers_per_line) {
    out.add("\n ")
    for number in line {
      out.push(' ')
      out.add_int(number)
    }
  }

  out.push('\n')
}
