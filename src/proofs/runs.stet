// Why the scanner's rows are those of the lines that it passes.
part of scanner

// Where the line starts that's so many lines further on. Past the last, that's beyond the text.
pub spec fn lines_on(text: [u8], start: Int, count: Int) -> Int {
  decreases count
  claim result >= start + max(count, 0)

  if count <= 0 { start } else { line_end(text, lines_on(text, start, count - 1)) + 1 }
}

// Whether the lines from `start` to `end` mean these rows, whose numbers follow `previous`.
pub spec fn are_rows_between(
  text: [u8],
  project_count: ProjectCount,
  start: Int,
  end: Int,
  previous: Int,
  rows: [Row],
) -> Bool {
  end == lines_on(text, start, rows.size) and every at, row in rows {
    row.number == previous + at + 1
      and is_row_at(text, project_count, lines_on(text, start, at), row)
  }
}

spec fn ranked_in(rows: [Row]) -> Int { rows.sum(row => ranked(row.ballot.ranks)) }

pub proof fn lines_add_up(text: [u8], start: Int, first: Int, more: Int) {
  require first >= 0, more >= 0
  decreases more
  claim lines_on(text, lines_on(text, start, first), more) == lines_on(text, start, first + more)

  if more > 0 { lines_add_up(text, start, first, more - 1) }
}

proof fn runs_join(
  text: [u8],
  project_count: ProjectCount,
  start: Int,
  middle: Int,
  end: Int,
  previous: Int,
  rows: [Row],
  more: [Row],
) {
  require are_rows_between(text, project_count, start, middle, previous, rows)
  require are_rows_between(text, project_count, middle, end, previous + rows.size, more)
  claim are_rows_between(text, project_count, start, end, previous, rows + more)

  prove every at in rows.size..rows.size + more.size {
    lines_on(text, start, at) == lines_on(text, middle, at - rows.size)
  }
}

// A run's rows are right unless one repeats a project, and then fewer are ranked than were named.
spec fn is_run(
  text: [u8],
  project_count: ProjectCount,
  start: Int,
  end: Int,
  previous: Int,
  rows: [Row],
  mentions: Int,
) -> Bool {
  ranked_in(rows) <= mentions
    and (ranked_in(rows) < mentions
      or are_rows_between(text, project_count, start, end, previous, rows))
}

proof fn run_grows(
  text: [u8],
  project_count: ProjectCount,
  start: Int,
  at: Int,
  previous: Int,
  rows: [Row],
  mentions: Int,
  ranking: Int,
  end: Int,
  row: Row,
  count: Int,
) {
  require previous >= 0, is_run(text, project_count, start, at, previous, rows, mentions)
  require row.number == previous + rows.size + 1,
    is_label(text, at, ranking - 1, row.number),
    ranking <= end,
    ends_ranking(text, end)
  require gives_ranks(text, project_count, ranking, end, row.ballot.ranks, count)
  claim at < line_end(text, end) < text.size + 1
  claim is_run(
    text,
    project_count,
    start,
    line_end(text, end) + 1,
    previous,
    rows + [row],
    mentions + count,
  )

  line_means_row(text, project_count, at, ranking, end, row, count)
}

proof fn counters_add_up(before: [u8], after: [u8], ranks: [i8]) {
  require before.size == ranks.size, after.size == ranks.size
  require every k in 0..ranks.size { after[k] == before[k] + Int(ranks[k] < unranked) }
  decreases ranks.size
  claim after.sum(count => Int(count)) == before.sum(count => Int(count)) + ranked(ranks)

  if ranks.size > 0 { counters_add_up(before[1..], after[1..], ranks[1..]) }
}
