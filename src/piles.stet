// Sorts a batch's ballots into a hand counter's three piles, for one pair of projects.
import ./ballots { Ballot, Project }

pub data Pair { a: Project, b: Project } where a != b

pub type Pile = for_a | for_b | neither

// A batch is sorted in groups, so that a ballot takes only two bits.
pub const group_size = 64

// A group's first ballot has the lowest bit.
pub data Group { for_a: u64, for_b: u64 }

pub fn sort(cast: [Ballot], pair: Pair) -> List<Group> {
  // The piles have the same counts that the batch adds to the totals.
  claim count(result, cast.size).for_a == cast.count(ballot => ballot.prefers(pair.a, pair.b))
  claim count(result, cast.size).for_b == cast.count(ballot => ballot.prefers(pair.b, pair.a))

  var groups = List<Group>(), at: Size = 0
  while at < cast.size {
    invariant groups.sum(group => group.for_a.count_ones())
      == cast[..at].count(ballot => ballot.prefers(pair.a, pair.b))
    invariant groups.sum(group => group.for_b.count_ones())
      == cast[..at].count(ballot => ballot.prefers(pair.b, pair.a))

    end = min(at + group_size, cast.size)
    groups.push(sort_group(cast[at..end], pair))
    at = end
  }

  groups
}

fn sort_group(cast: [Ballot], pair: Pair) -> Group {
  require cast.size <= group_size
  claim result.for_a.count_ones() == cast.count(ballot => ballot.prefers(pair.a, pair.b))
  claim result.for_b.count_ones() == cast.count(ballot => ballot.prefers(pair.b, pair.a))

  var for_a: u64 = 0, for_b: u64 = 0
  for at, ballot in reverse cast {
    // There is room for the ballots that are left, so no bit is shifted out.
    invariant for_a.leading_zeros() >= at and for_b.leading_zeros() >= at

    (rank_a, rank_b) = (ballot.ranks[pair.a], ballot.ranks[pair.b])
    for_a = shifted_in(for_a, rank_a < rank_b)
    for_b = shifted_in(for_b, rank_b < rank_a)
  }

  Group { for_a, for_b }
}

fn shifted_in(pile: u64, is_member: Bool) -> u64 {
  claim result.leading_zeros() >= pile.leading_zeros() - 1 by bits
  claim if pile.leading_zeros() > 0 {
    result.count_ones() == pile.count_ones() + Int(is_member)
  } by bits

  (pile <<% 1) | u64(is_member)
}

// Returns a bit for each of the group's ballots that's in the pile.
pub fn Group.members(self, pile: Pile, ballot_count: Int) -> u64 {
  require 1 <= ballot_count <= group_size

  match pile {
    :for_a => @for_a
    :for_b => @for_b
    :neither => ~(@for_a | @for_b) & (u64.max_value() >> (group_size - ballot_count))
  }
}

pub data Counts { for_a: Int, for_b: Int, neither: Int }

pub fn count(groups: [Group], ballot_count: Size) -> Counts {
  // No ballot is left over.
  claim result.for_a + result.for_b + result.neither == ballot_count

  for_a = groups.sum(group => group.for_a.count_ones())
  for_b = groups.sum(group => group.for_b.count_ones())
  Counts { for_a, for_b, neither: ballot_count - for_a - for_b }
}
