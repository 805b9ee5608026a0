// The lines that say what's in the count and what isn't, which every report has.
import ../batch_list
import ../polls { Poll, names_of }
import ../progress

const provisional_mark = "The count is PROVISIONAL until that is resolved."

pub fn lines_of(poll: Poll) -> List<Text> {
  // The count is marked as provisional exactly when a batch isn't counted or a file is a stray.
  claim result.has(provisional_mark) == not poll.is_whole()

  // With a list, the second line has what the counted ballots fall short of it by.
  claim if poll.list is some(listed) {
    any left: Int {
      left + poll.ballot_count() == listed.values().sum()
        and result.get(1)
          == "Outstanding: {left.with_commas()} of {batch_list.total(listed).with_commas()} listed."
    }
  }

  (held, not_entered) = (held_names(poll), names_not_entered(poll))
  agreed_count = poll.batches.size - held.size - not_entered.size
  counted = poll.ballot_count().with_noun("ballot", "ballots")
  var lines: List<Text> = ["Counted: {counted} in {agreed_count.with_noun("batch", "batches")}."]
  if poll.list is some(sizes) {
    outstanding = progress.outstanding(poll, sizes)
    lines.push(
      "Outstanding: {outstanding.with_commas()} of {batch_list.total(sizes).with_commas()} listed."
    )
  }

  if not held.is_empty() {
    lines.push("Held out for rechecking: {batches_named(held)}.")
  }

  if not not_entered.is_empty() { lines.push("Not yet entered: {batches_named(not_entered)}.") }

  for stray in poll.strays {
    lines.push("Not read, as its name doesn't end in .txt: {stray}")
  }

  if not poll.is_settled() { lines.push(provisional_mark) }

  lines
}

fn held_names(poll: Poll) -> List<Str> {
  claim result == names_of(poll.batches.filter(batch => batch.verdict is :held(_, _)))

  poll.names_where(batch => batch.is_held())
}

fn names_not_entered(poll: Poll) -> List<Str> {
  claim result == names_of(poll.batches.filter(batch => batch.verdict is :not_entered))

  poll.names_where(batch => not batch.is_entered())
}

pub fn batches_named(names: [Str]) -> Text {
  "{if names.size == 1 { "batch" } else { "batches" }} {names.join(", ")}"
}
