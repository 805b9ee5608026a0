// Why the scanner gives a ranking the ranks that it's typed with.
part of scanner

// The ranks once the projects at the bits that are left have had their turns, and then the last
// one.
spec fn after_turns(
  ranks: [i8],
  projects: [ProjectByte],
  left: u64,
  rank: i8,
  last_rank: i8,
) -> [i8] {
  require ranks.size == max_projects, projects.size == width + 1
  decreases left

  if left == 0 { return ranks.with_item_at(projects[width], last_rank) }
  ranked_next = ranks.with_item_at(projects[masks.first_set_bit(left)], rank +% 1)
  after_turns(ranked_next, projects, masks.clear_first_set_bit(left), rank +% 1, last_rank)
}

spec fn Scanner.in_turn(self, ranks: [i8], at: Int, starts: u64, above: i8) -> [i8] {
  require ranks.size == max_projects,
    starts != 0,
    0 <= at,
    at + 63 - starts.leading_zeros() <= @text.size

  shift = starts.leading_zeros()
  last = at + 63 - shift
  after_turns(
    ranks,
    @projects[last..last + width + 1],
    (starts <<% shift) <<% 1,
    above,
    above +% i8(starts.count_ones()),
  )
}

// From `at` to `last` there are only spaces and projects. `left` has a bit for each of those before
// the last, which is just past its top, and `projects` lines up with it.
spec fn lines_up(
  text: [u8],
  project_count: Int,
  at: Int,
  last: Int,
  left: u64,
  projects: [ProjectByte],
) -> Bool {
  last - width <= at <= last
    and projects.size == width + 1
    and starts_number(text, last)
    and (every k in 0..width {
      has_bit(left, k) == (last - width + k >= at and starts_number(text, last - width + k))
    })
    and every i in at..last + 1 {
      is_filler(text, i)
        or (starts_number(text, i)
          and number_at(text, i) <= project_count
          and number_at(text, i) == projects[i - last + width] + 1)
    }
}

// Whether `after` is `before` with so many more projects named, one after another.
spec fn is_named_in_turn(after: Reading, before: Reading, count: Int) -> Bool {
  after.rank == before.rank + count
    and after.mentions == before.mentions + count
    and after.needs_project == (before.needs_project and count == 0)
    and after.is_sound == before.is_sound
}

proof fn turns_are_read(
  text: [u8],
  project_count: ProjectCount,
  from: Int,
  at: Int,
  last: Int,
  left: u64,
  projects: [ProjectByte],
  rank: i8,
  last_rank: i8,
) {
  spec before = reading(text, from, at, project_count)
  spec after = reading(text, from, last + 1, project_count)

  require from <= at, lines_up(text, project_count, at, last, left, projects)
  require rank == before.rank, last_rank == rank + left.count_ones() + 1, last_rank < unranked
  decreases last - at

  claim after.ranks == after_turns(before.ranks, projects, left, rank, last_rank)
  claim is_named_in_turn(after, before, left.count_ones() + 1)

  if at == last {
    no_bits_is_zero(left)
  } else if starts_number(text, at) {
    prove has_bit(left, at - last + width)
    prove masks.first_set_bit(left) == at - last + width
    clearing_drops_one(left)
    prove reading(text, from, at + 1, project_count)
      == rankings.naming(before, projects[at - last + width])
    prove lines_up(text, project_count, at + 1, last, masks.clear_first_set_bit(left), projects)
    turns_are_read(
      text,
      project_count,
      from,
      at + 1,
      last,
      masks.clear_first_set_bit(left),
      projects,
      rank +% 1,
      last_rank,
    )
  } else {
    turns_are_read(text, project_count, from, at + 1, last, left, projects, rank, last_rank)
  }
}

proof fn no_bits_is_zero(word: u64) {
  claim (word == 0) == every k in 0..64 { not has_bit(word, k) } by bits
}

proof fn clearing_drops_one(word: u64) {
  require word != 0
  claim masks.clear_first_set_bit(word).count_ones() == word.count_ones() - 1 by bits
}

proof fn shifted_past_the_top(word: u64) {
  spec shift = word.leading_zeros()
  spec left = (word <<% shift) <<% 1

  require word != 0

  claim has_bit(word, 63 - shift) by bits
  claim every k in 0..64 { k <= 63 - shift or not has_bit(word, k) } by bits
  claim every k in 0..64 { has_bit(left, k) == has_bit(word, k - shift - 1) } by bits
  claim left.count_ones() == word.count_ones() - 1
}

// `starts` has the numbers that start in a stretch of the text that has no stop.
spec fn Scanner.is_stretch(self, at: Int, size: Int, starts: u64) -> Bool {
  0 <= at
    and 0 <= size <= stride
    and at + size <= @text.size
    and (every i in at..at + size { not is_stop(@text, i, @project_count) })
    and every k in 0..64 {
      has_bit(starts, k) == (k < size and starts_number(@text, at + k))
    }
}

proof fn short_is_whole(text: [u8], at: Int) {
  require starts_number(text, at), not is_inside_long_number(text, at + 1)
  claim number_at(text, at) == short_number(text, at)
}

proof fn stretch_is_read(scanner: Scanner, from: Int, at: Int, size: Int, starts: u64, rank: i8) {
  spec text = scanner.text
  spec before = reading(text, from, at, scanner.project_count)
  spec after = reading(text, from, at + size, scanner.project_count)
  spec is_whole = not is_inside_long_number(text, at + size)
    and rank == before.rank
    and rank + starts.count_ones() < unranked

  require from <= at, scanner.is_stretch(at, size, starts)

  claim starts == 0 or 63 - starts.leading_zeros() < size
  claim if is_whole {
    after.ranks
      == if starts == 0 { before.ranks } else { scanner.in_turn(before.ranks, at, starts, rank) }
  }

  claim if is_whole { is_named_in_turn(after, before, starts.count_ones()) }

  if starts != 0 { shifted_past_the_top(starts) }
  if not is_whole { return }
  if starts == 0 {
    rankings.passes_filler(text, from, at, at + size, scanner.project_count)
    return
  }

  shift = starts.leading_zeros()
  last = at + 63 - shift
  left = (starts <<% shift) <<% 1
  shifted_past_the_top(starts)
  prove last < at + size and starts_number(text, last)
  projects = scanner.projects[last..last + width + 1]
  prove every i in at..last + 1 {
    if starts_number(text, i) {
      number_at(text, i) == scanner.projects[i + width] + 1
        and number_at(text, i) <= scanner.project_count
    }
  } by {
    short_is_whole(text, i)
  }

  prove lines_up(text, scanner.project_count, at, last, left, projects)
  turns_are_read(
    text,
    scanner.project_count,
    from,
    at,
    last,
    left,
    projects,
    rank,
    rank +% i8(starts.count_ones()),
  )
  rankings.passes_filler(text, from, last + 1, at + size, scanner.project_count)
}

spec fn are_spaces(text: [u8], from: Int, to: Int) -> Bool {
  from <= to and every i in from..to { is_space_at(text, i) }
}

spec fn after_spaces(text: [u8], at: Int) -> Int {
  decreases text.size - at
  claim are_spaces(text, at, result) and not is_space_at(text, result)

  if is_space_at(text, at) { after_spaces(text, at + 1) } else { at }
}

// Whether `text[start..end]` gives these ranks, with so many projects named. It may repeat one.
spec fn gives_ranks(
  text: [u8],
  project_count: ProjectCount,
  start: Int,
  end: Int,
  ranks: [i8],
  count: Int,
) -> Bool {
  is_blank_between(text, start, end) and ranks == Ballot {}.ranks and count == 0
    or (is_read(reading(text, start, end, project_count), ranks, count)
      and not reading(text, start, end, project_count).needs_project)
}

spec fn is_read(read: Reading, ranks: [i8], count: Int) -> Bool {
  read.is_sound and read.ranks == ranks and read.mentions == count
}

spec fn is_blank_between(text: [u8], start: Int, end: Int) -> Bool {
  word = after_spaces(text, start)
  appears_at(text, "blank", word) and are_spaces(text, word + 5, end)
}

proof fn no_mentions_is_spaces(text: [u8], project_count: ProjectCount, from: Int, to: Int) {
  spec read = reading(text, from, to, project_count)

  require from <= to, not is_digit_at(text, from - 1)
  decreases to - from

  claim if read.is_sound and read.mentions == 0 {
    are_spaces(text, from, to) and read.ranks == Ballot {}.ranks
  }

  if from < to { no_mentions_is_spaces(text, project_count, from, to - 1) }
}
