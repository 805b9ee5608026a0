// The report of `outlook`: each project's best and worst final place, or why those aren't known.
import ../batch_list { BatchList }
import ../order
import ../outlook
import ../polls { Poll }
import ../printing
import ../progress
import ./coverage

pub fn print<E>(poll: Poll, sizes: BatchList, add: fn([u8]) fails E) {
  proved require identical(poll.list, some(sizes))

  add(printing.text_of(lines_of(poll, sizes)))
}

fn lines_of(poll: Poll, sizes: BatchList) -> List<Text> {
  proved require identical(poll.list, some(sizes))
  claim coverage.lines_of(poll).is_prefix_of(result)

  // The ranges are those of the sums over all the batches, and of all the outstanding ballots.
  claim before outlook.places(used, project_count, outstanding) {
    polls.are_totals_of(used, poll.batches)
      and project_count == poll.titles.size
      and progress.outstanding(poll, sizes) == outstanding
  }

  // None is given if there may be ballots that the list doesn't know of.
  claim before outlook.places(_, _, _) {
    poll.strays.size == 0 and every batch in poll.batches { sizes.has(batch.name) }
  }

  // Nor if an entry shows that there are more ballots than the list allows.
  claim before outlook.places(_, _, _) {
    every batch in poll.batches { sizes.get(batch.name) is some(size) and batch.fits_in(size) }
  }

  heading = coverage.lines_of(poll) + [""]
  if not progress.is_all_listed(poll, sizes) {
    return heading + ["There is no outlook, as some files aren't on the list."]
  }

  over_size = progress.names_over_size(poll, sizes)
  if not over_size.is_empty() {
    named = coverage.batches_named(over_size)
    return heading + ["There is no outlook, as more ballots are entered than listed in {named}."]
  }

  if poll.ballot_count() == 0 {
    return heading + ["There is no outlook yet, as no ballots are counted."]
  }

  (totals, count) = (poll.totals(), poll.project_count())
  places = outlook.places(totals, count, progress.outstanding(poll, sizes))
  var rows: List<List<Text>> = [["Best", "Worst", "No.", "Project"]]
  for project in order.of_totals(totals, count).best_first() {
    range = places[project]
    rows.push(["{range.best}", "{range.worst}", "{project + 1}", poll.titles[project]])
  }

  heading + printing.table_lines(rows, [:right, :right, :right, :left])
}
