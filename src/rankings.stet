// What a typed ranking means, for proofs only. Both readers are proved against this, and the lemmas
// at the end say what it comes to for a voter.
part proofs/rankings

import ./ballots { Ballot, Project, ProjectCount, max_projects, unranked }

pub spec fn is_digit_at(text: [u8], at: Int) -> Bool {
  0 <= at < text.size and '0' <= text[at] <= '9'
}

pub spec fn is_space_at(text: [u8], at: Int) -> Bool {
  0 <= at < text.size and (text[at] == ' ' or text[at] == '\t')
}

pub spec fn starts_number(text: [u8], at: Int) -> Bool {
  is_digit_at(text, at) and not is_digit_at(text, at - 1)
}

pub spec fn digits_end(text: [u8], at: Int) -> Int {
  decreases text.size - at
  claim at <= result <= max(at, text.size) and not is_digit_at(text, result)
  claim every i in at..result { is_digit_at(text, i) }

  if is_digit_at(text, at) { digits_end(text, at + 1) } else { at }
}

pub spec fn number_at(text: [u8], at: Int) -> Int {
  if is_digit_at(text, at) { value_of_digits(text[at..digits_end(text, at)], 10) } else { 0 }
}

// What some bytes have said so far. If they aren't sound, the rest means nothing.
pub spec data Reading {
  ranks: List<i8>,
  rank: Int,            // the next project gets the rank after this one
  mentions: Int,        // how many projects were named
  needs_project: Bool,  // at the start, and after an =
  has_repeat: Bool,
  is_sound: Bool,
}

pub spec fn ranked(ranks: [i8]) -> Int { ranks.count(rank => rank < unranked) }

// Reads `text[from..to]` a byte at a time. A number counts at its first digit.
pub spec fn reading(text: [u8], from: Int, to: Int, project_count: ProjectCount) -> Reading {
  decreases to - from
  claim result.ranks.size == max_projects
  claim Int(not result.needs_project) <= result.rank <= result.mentions
  claim ranked(result.ranks) <= result.mentions
  claim result.has_repeat == (ranked(result.ranks) < result.mentions)

  if to <= from {
    return Reading {
      ranks: [unranked; max_projects],
      rank: 0,
      mentions: 0,
      needs_project: true,
      has_repeat: false,
      is_sound: true,
    }
  }

  at = to - 1
  before = reading(text, from, at, project_count)
  if is_filler(text, at) { return before }
  if starts_number(text, at) and 1 <= number_at(text, at) <= project_count {
    return naming(before, number_at(text, at) - 1)
  }

  if text.get(at) == '=' and not before.needs_project {
    return Reading { ..before, rank: before.rank - 1, needs_project: true }
  }

  Reading { ..before, is_sound: false }
}

// A space, or a number's later digit.
pub spec fn is_filler(text: [u8], at: Int) -> Bool {
  is_space_at(text, at) or (is_digit_at(text, at) and is_digit_at(text, at - 1))
}

// Only a ranking that repeats a project could get near `unranked`.
pub spec fn naming(before: Reading, project: Project) -> Reading {
  require before.ranks.size == max_projects

  Reading {
    ranks: before.ranks.with_item_at(project, i8(max(1, min(before.rank + 1, unranked - 1)))),
    rank: before.rank + 1,
    mentions: before.mentions + 1,
    needs_project: false,
    has_repeat: before.has_repeat or before.ranks[project] != unranked,
    is_sound: before.is_sound,
  }
}

pub spec fn is_faultless(read: Reading) -> Bool { read.is_sound and not read.has_repeat }

pub spec fn is_blank(text: [u8]) -> Bool { text.equals_no_case_ascii("blank") }

// These two take a ranking that has no whitespace around it.
pub spec fn is_ranking(text: [u8], project_count: ProjectCount) -> Bool {
  read = reading(text, 0, text.size, project_count)
  is_blank(text) or (is_faultless(read) and not read.needs_project)
}

pub spec fn ranks_of(text: [u8], project_count: ProjectCount) -> [i8] {
  reading(text, 0, if is_blank(text) { 0 } else { text.size }, project_count).ranks
}

pub spec fn names_at(text: [u8], at: Int, project: Project) -> Bool {
  starts_number(text, at) and number_at(text, at) == project + 1
}

// A project is unranked exactly when the typed ranking leaves its number out.
pub proof fn left_out_is_unranked(typed: [u8], project_count: ProjectCount, project: Project) {
  spec text = typed.trim()
  claim if ballots.parse(typed, project_count) returns ballot {
    (ballot.rank(project) is not none) == any at in 0..text.size { names_at(text, at, project) }
  }

  ranked_if_named(text, text.size, project_count, project)
}

// Of two projects that are typed one after the other, the first is one rank better, unless an =
// joins them. Then they share a rank.
pub proof fn ranks_follow_the_typing(
  typed: [u8],
  project_count: ProjectCount,
  a: Project,
  at_a: Int,
  b: Project,
  at_b: Int,
) {
  spec text = typed.trim()

  require names_at(text, at_a, a), names_at(text, at_b, b), at_a < at_b
  require every at in at_a + 1..at_b { not starts_number(text, at) }

  claim if ballots.parse(typed, project_count) returns ballot {
    ballot.rank(a) is some(rank_a)
      and ballot.rank(b) is some(rank_b)
      and rank_b == rank_a + Int(not any at in at_a..at_b { text[at] == '=' })
  }

  if is_blank(text) { blank_has_no_digits(text) }
  a_fault_stays(text, 0, at_b, text.size, project_count)
  a_rank_stays(text, at_b, text.size, project_count, b)
  between_numbers(text, at_a, at_b, project_count)
}
