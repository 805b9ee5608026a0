// One voter's ranking, and how a volunteer types it.
import masks
import ./rankings { digits_end, is_digit_at, is_faultless, is_space_at, number_at, reading }

pub const max_projects = 40  // The spec's poll has forty.

// A project's position in the poll's list. People number the projects from 1, and this from 0.
pub type Project = Int where 0 <= it < max_projects
pub type ProjectCount = Int where 0 <= it <= max_projects

// The largest i8, so that an unranked project compares below every ranked one.
pub const unranked: i8 = 127

// A lower rank is better. Ranks are signed because AVX2 compares signed bytes in one instruction.
pub data Ballot { ranks: [i8; max_projects] = [unranked; max_projects] }

// Returns none if the voter left the project unranked.
pub fn Ballot.rank(self, project: Project) -> Int? {
  if @ranks[project] == unranked { none } else { Int(@ranks[project]) }
}

// What a hand counter asks of a ballot. The vector tally doesn't call this, and is checked against
// it.
pub fn Ballot.prefers(self, a: Project, b: Project) -> Bool {
  // Unranked projects share last place: below every ranked project, and above none.
  claim if @rank(a) is none { not result }
  claim if @rank(a) is not none and @rank(b) is none { result }
  claim if @rank(a) is some(rank_a) and @rank(b) is some(rank_b) { result == (rank_a < rank_b) }

  rank_a = @rank(a) else return false
  rank_b = @rank(b) else return true
  rank_a < rank_b
}

pub type RankingError = empty | unreadable | unknown_project(Text) | repeated_project(Project)

pub fn RankingError.message(self) -> Text {
  match self {
    :empty => "nothing is ranked (type \"blank\" for a blank ballot)"
    :unreadable => "expected project numbers, as in \"12 7 3=9\", or \"blank\""
    :unknown_project(number) => "there is no project {number}"
    :repeated_project(project) => "project {project + 1} is ranked twice"
  }
}

pub const spaces = ascii_set(" \t")
const digits = ascii_set("0123456789")

// Reads project numbers, best first, such as "12 7 3=9", where 3 and 9 share a rank. A blank ballot
// has to be typed as "blank", so that an unfinished line isn't taken for one.
pub fn parse(typed: [u8], project_count: ProjectCount) -> Ballot {
  // Every sound ranking is accepted and no other, and the ballot has the ranks that were typed.
  claim succeeds == rankings.is_ranking(typed.trim(), project_count)
  claim if succeeds {
    result.ranks == rankings.ranks_of(typed.trim(), project_count)
  }

  text = typed.trim()
  if text.is_empty() { fail RankingError.empty }

  var ballot = Ballot {}
  if text.equals_no_case_ascii("blank") { return ballot }

  var at: Size = 0, rank: i8 = 1
  loop {
    spec read = reading(text, 0, at, project_count)

    invariant at <= text.size and not rankings.is_filler(text, at)
    invariant is_faultless(read) and ballot.ranks == read.ranks and rank == read.rank + 1
    invariant read.needs_project or (at < text.size and text[at] != '=')

    spec start = at
    proof rankings.a_fault_stays(text, 0, start + 1, text.size, project_count)
    project = read_project(text, edit at, project_count)
    prove reading(text, 0, start + 1, project_count) == rankings.naming(read, project)
    if ballot.ranks[project] != unranked { fail RankingError.repeated_project(project) }
    ballot.ranks[project] = rank

    skip_spaces(text, edit at)
    proof rankings.passes_filler(text, 0, start + 1, at, project_count)
    if at == text.size { return ballot }

    if text[at] == '=' {
      at += 1
      spec after_sign = at
      skip_spaces(text, edit at)
      proof rankings.passes_filler(text, 0, after_sign, at, project_count)
    } else {
      rank += 1
    }
  }
}

inline fn skip_spaces(text: [u8], edit at: Size) {
  claim old at <= at <= max(old at, text.size) and not is_space_at(text, at)
  claim every i in old at..at { is_space_at(text, i) }

  while at < text.size and spaces.has(text[at]) { at += 1 }
}

inline fn read_project(text: [u8], edit at: Size, project_count: ProjectCount) -> Project {
  claim succeeds == (1 <= number_at(text, old at) <= project_count)
  claim if succeeds {
    result + 1 == number_at(text, old at) and at == digits_end(text, old at)
  }

  start = at

  // Stopping at the first digit that makes the number too large keeps it from overflowing.
  var number = 0
  while at < text.size and text[at].is_digit() and number <= project_count {
    invariant at == start or number == value_of_digits(text[start..at], 10)

    number = number * 10 + Int(text[at] - '0')
    at += 1
  }

  if at == start { fail RankingError.unreadable }
  proof valued_on(text[start..digits_end(text, start)], 10, at - start)
  if not (1 <= number <= project_count) {
    fail RankingError.unknown_project(text[start..text.skip(start, digits)].utf8_lossy())
  }

  number - 1
}

// Returns the ranking as a volunteer would type it.
pub fn Ballot.typed(self) -> Text {
  // A bit for each project that has the rank.
  var sharing = [u64(0); max_projects + 1]
  for project in 0..max_projects {
    rank = @ranks[project]
    if 1 <= rank <= max_projects { sharing[Int(rank)] |= u64(1) << project }
  }

  var typed = ""
  for group in sharing {
    var left = group
    while left != 0 {
      if not typed.is_empty() {
        typed.push(if left == group { ' ' } else { '=' })
      }

      typed.add_int(masks.first_set_bit(left) + 1)
      left = masks.clear_first_set_bit(left)
    }
  }

  if typed.is_empty() { "blank" } else { typed }
}

// Returns the best rank at which the two ballots differ, or none if they're the same.
pub fn Ballot.first_difference(self, other: Ballot) -> Int? {
  var differing = List<Int>()
  for project in 0..max_projects {
    if @ranks[project] != other.ranks[project] {
      differing.push(min(@ranks[project], other.ranks[project]))
    }
  }

  differing.min()
}
