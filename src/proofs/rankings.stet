// Why spaces don't change a ranking's meaning and nothing later mends a fault in it, and why each
// project keeps the rank that its place in the line gives it.
part of rankings

pub proof fn passes_filler(text: [u8], from: Int, at: Int, to: Int, project_count: ProjectCount) {
  require from <= at <= to, every i in at..to { is_filler(text, i) }
  decreases to - at
  claim reading(text, from, to, project_count) == reading(text, from, at, project_count)

  if at < to { passes_filler(text, from, at, to - 1, project_count) }
}

pub proof fn a_fault_stays(text: [u8], from: Int, at: Int, to: Int, project_count: ProjectCount) {
  require from <= at
  decreases to - at
  claim if at <= to and is_faultless(reading(text, from, to, project_count)) {
    is_faultless(reading(text, from, at, project_count))
  }

  if at < to { a_fault_stays(text, from, at, to - 1, project_count) }
}

proof fn blank_has_no_digits(text: [u8]) {
  require is_blank(text)
  claim every at in 0..text.size { not is_digit_at(text, at) }
}

proof fn ranked_if_named(text: [u8], to: Int, project_count: ProjectCount, project: Project) {
  spec read = reading(text, 0, to, project_count)

  decreases to

  claim if read.is_sound {
    (read.ranks[project] != unranked) == any at in 0..to { names_at(text, at, project) }
  }

  if to > 0 { ranked_if_named(text, to - 1, project_count, project) }
}

proof fn a_rank_stays(text: [u8], at: Int, to: Int, project_count: ProjectCount, project: Project) {
  spec read = reading(text, 0, to, project_count)

  require names_at(text, at, project), at < to
  decreases to

  claim if is_faultless(read) {
    read.ranks[project] == reading(text, 0, at + 1, project_count).rank
      and read.ranks[project] <= max_projects
      and project < project_count
  }

  if at + 1 < to { a_rank_stays(text, at, to - 1, project_count, project) }
}

proof fn between_numbers(text: [u8], start: Int, to: Int, project_count: ProjectCount) {
  spec read = reading(text, 0, to, project_count)

  require starts_number(text, start), start < to <= text.size
  require every at in start + 1..to { not starts_number(text, at) }
  decreases to

  claim if read.is_sound {
    read.needs_project == (any at in start..to { text[at] == '=' })
      and read.rank + Int(read.needs_project) == reading(text, 0, start + 1, project_count).rank
  }

  if start + 1 < to { between_numbers(text, start, to - 1, project_count) }
}
