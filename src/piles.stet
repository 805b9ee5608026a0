// Sorts a batch's ballots into a hand counter's three piles, for one pair of projects.
import ./ballots { Ballot, Project }

pub data Pair { a: Project, b: Project } where a != b

pub type Pile = for_a | for_b | neither

// A batch is sorted in groups, so that a ballot takes only two bits.
pub const group_size = 64

// A group's first ballot has the lowest bit.
pub data Group { for_a: u64, for_b: u64 }

pub fn sort(cast: [Ballot], pair: Pair) -> List<Group> {
  // The piles have the same counts that the batch adds to the totals.
  tested claim count(result, cast.size).for_a
    == cast.count(ballot => ballot.prefers(pair.a, pair.b))
  tested claim count(result, cast.size).for_b
    == cast.count(ballot => ballot.prefers(pair.b, pair.a))

  cast.chunks(group_size).map(some_ballots => sort_group(some_ballots, pair))
}

fn sort_group(cast: [Ballot], pair: Pair) -> Group {
  require cast.size <= group_size

  var for_a: u64 = 0, for_b: u64 = 0
  for ballot in reverse cast {
    (rank_a, rank_b) = (ballot.ranks[pair.a], ballot.ranks[pair.b])
    for_a = (for_a <<% 1) | u64(rank_a < rank_b)
    for_b = (for_b <<% 1) | u64(rank_b < rank_a)
  }

  Group { for_a, for_b }
}

// Returns a bit for each of the group's ballots that's in the pile.
pub fn Group.members(self, pile: Pile, ballot_count: Int) -> u64 {
  require 1 <= ballot_count <= group_size

  match pile {
    :for_a => @for_a
    :for_b => @for_b
    :neither => ~(@for_a | @for_b) & (u64.max_value() >> (group_size - ballot_count))
  }
}

pub data Counts { for_a: Int, for_b: Int, neither: Int }

pub fn count(groups: [Group], ballot_count: Size) -> Counts {
  // No ballot is left over.
  claim result.for_a + result.for_b + result.neither == ballot_count

  for_a = groups.sum(group => group.for_a.count_ones())
  for_b = groups.sum(group => group.for_b.count_ones())
  Counts { for_a, for_b, neither: ballot_count - for_a - for_b }
}
