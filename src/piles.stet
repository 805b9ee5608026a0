// Sorts a batch's ballots into a hand counter's three piles, for one pair of projects.
part proofs/piles

import masks
import ./ballots { Ballot, Project }

pub data Pair { a: Project, b: Project } where a != b

pub type Pile = for_a | for_b | neither

// Where a hand counter puts a ballot.
pub spec fn pile_of(ballot: Ballot, pair: Pair) -> Pile {
  if ballot.prefers(pair.a, pair.b) { return :for_a }
  if ballot.prefers(pair.b, pair.a) { :for_b } else { :neither }
}

// A batch is sorted in groups, so that a ballot takes only two bits.
const group_size = 64

// A group's first ballot has the lowest bit.
data Group { for_a: u64, for_b: u64 }

// Whether the group stands for these ballots' piles, and has no other bit set.
spec fn is_group_of(group: Group, placed: [Pile]) -> Bool {
  every k in 0..group_size {
    has_bit(group.for_a, k) == (placed.get(k) is some(:for_a))
      and has_bit(group.for_b, k) == (placed.get(k) is some(:for_b))
  }
}

spec fn in_group(placed: [Pile], at: Int) -> [Pile] {
  start = min(max(at, 0) * group_size, placed.size)
  placed[start..min(start + group_size, placed.size)]
}

// One batch's piles. `placed` is what the groups mean: each ballot's pile, in the batch's order.
pub type Piles {
  pub readonly ballot_count: Size,
  groups: List<Group>,
  pub readonly placed: ProofOnly<List<Pile>>,
}
  claim @placed.size == @ballot_count and @groups.size == @ballot_count.ceil_div(group_size)
  claim every at, group in @groups { is_group_of(group, in_group(@placed, at)) }

pub fn sort(cast: [Ballot], pair: Pair) -> Piles {
  claim result.placed == cast.map(ballot => pile_of(ballot, pair))

  spec placed = cast.map(ballot => pile_of(ballot, pair))
  var groups = List<Group>()
  groups.reserve_exact(cast.size.ceil_div(group_size))
  for at in 0..cast.size.ceil_div(group_size) {
    start = at * group_size
    groups.push(sort_group(cast[start..min(start + group_size, cast.size)], pair))
  }

  Piles { ballot_count: cast.size, groups, placed: proof_only(placed) }
}

fn sort_group(cast: [Ballot], pair: Pair) -> Group {
  require cast.size <= group_size
  claim is_group_of(result, cast.map(ballot => pile_of(ballot, pair)))

  var for_a: u64 = 0, for_b: u64 = 0
  for at, ballot in reverse cast {
    // The bits are those of the ballots from `at` on, with that one's lowest.
    invariant every k in 0..group_size {
      has_bit(for_a, k) == (at + k < cast.size and cast[at + k].prefers(pair.a, pair.b))
        and has_bit(for_b, k) == (at + k < cast.size and cast[at + k].prefers(pair.b, pair.a))
    }

    (rank_a, rank_b) = (ballot.ranks[pair.a], ballot.ranks[pair.b])
    for_a = shifted_in(for_a, rank_a < rank_b)
    for_b = shifted_in(for_b, rank_b < rank_a)
  }

  Group { for_a, for_b }
}

fn shifted_in(pile: u64, is_member: Bool) -> u64 {
  claim every k in 0..64 {
    has_bit(result, k) == if k == 0 { is_member } else { has_bit(pile, k - 1) }
  } by bits

  (pile <<% 1) | u64(is_member)
}

// Returns a bit for each ballot of one group that's in the pile.
fn Piles.members(self, at: Size, pile: Pile) -> u64 {
  require at < @groups.size
  claim every k in 0..group_size {
    has_bit(result, k) == (@placed.get(at * group_size + k) == pile)
  }

  group = @groups[at]
  match pile {
    :for_a => group.for_a
    :for_b => group.for_b
    :neither => in_neither(group, min(@ballot_count - at * group_size, group_size))
  }
}

fn in_neither(group: Group, ballot_count: Int) -> u64 {
  require 1 <= ballot_count <= group_size
  claim every k in 0..64 {
    has_bit(result, k)
      == (k < ballot_count and not has_bit(group.for_a, k) and not has_bit(group.for_b, k))
  } by bits

  ~(group.for_a | group.for_b) & (u64.max_value() >> (group_size - ballot_count))
}

pub fn Piles.count(self, pile: Pile) -> Size {
  claim result == @placed.count_of(pile)

  var count: Size = 0
  for at in 0..@groups.size {
    invariant count == @placed[..min(at * group_size, @ballot_count)].count_of(pile)

    members = @members(at, pile)
    proof ones_are_members(members, in_group(@placed, at), pile)
    count += members.count_ones()
  }

  count
}

// The numbers of the ballots that are in the pile, among the first so many. They start at 1.
pub spec fn numbers_in(placed: [Pile], pile: Pile, end: Int) -> [Int] {
  range_list(1, end + 1).filter(number => placed.get(number - 1) == pile)
}

pub fn Piles.numbers(self, pile: Pile) -> List<Int> {
  claim result == numbers_in(@placed, pile, @ballot_count)

  var numbers = List<Int>()
  numbers.reserve(@ballot_count)
  for at in 0..@groups.size {
    invariant numbers == numbers_in(@placed, pile, at * group_size)

    before = at * group_size
    var left = @members(at, pile)
    spec var from = 0
    while left != 0 {
      invariant 0 <= from <= group_size and numbers == numbers_in(@placed, pile, before + from)
      invariant every k in 0..group_size {
        has_bit(left, k) == (k >= from and @placed.get(before + k) == pile)
      }

      next = masks.first_set_bit(left)
      proof none_between(@placed, pile, before + from, before + next)
      numbers.push(before + next + 1)
      left = masks.clear_first_set_bit(left)
      spec from = next + 1
    }

    proof none_between(@placed, pile, before + from, before + group_size)
  }

  proof none_between(@placed, pile, @ballot_count, @groups.size * group_size)
  numbers
}

// A sheet lists each of the batch's ballots once, in the pile where a hand counter would put it and
// in no other, and lists no other number. Each pile's count is that of its list.
pub proof fn every_ballot_is_in_its_pile_alone(
  cast: [Ballot],
  pair: Pair,
  pile: Pile,
  number: Int,
) {
  claim sort(cast, pair).numbers(pile).count_of(number)
    == Int(cast.get(number - 1) is some(ballot) and pile_of(ballot, pair) == pile)
  claim sort(cast, pair).numbers(pile).size == sort(cast, pair).count(pile)

  listed_once(cast.map(ballot => pile_of(ballot, pair)), pile, cast.size, number)
}

pub data Counts { for_a: Size, for_b: Size, neither: Size }

// The piles have the same counts that the batch adds to the totals, and no ballot is left over.
pub spec fn are_counts_of(counts: Counts, cast: [Ballot], pair: Pair) -> Bool {
  counts.for_a == cast.count(ballot => ballot.prefers(pair.a, pair.b))
    and counts.for_b == cast.count(ballot => ballot.prefers(pair.b, pair.a))
    and counts.for_a + counts.for_b + counts.neither == cast.size
}

pub fn count(cast: [Ballot], pair: Pair) -> Counts {
  claim are_counts_of(result, cast, pair)

  sorted = sort(cast, pair)
  proof a_sheet_has_the_same_counts(cast, pair)
  Counts {
    for_a: sorted.count(:for_a),
    for_b: sorted.count(:for_b),
    neither: sorted.count(:neither),
  }
}

// So has a sheet.
pub proof fn a_sheet_has_the_same_counts(cast: [Ballot], pair: Pair) {
  claim sort(cast, pair).count(:for_a) == cast.count(ballot => ballot.prefers(pair.a, pair.b))
  claim sort(cast, pair).count(:for_b) == cast.count(ballot => ballot.prefers(pair.b, pair.a))
  claim sort(cast, pair).count(:for_a)
      + sort(cast, pair).count(:for_b)
      + sort(cast, pair).count(:neither)
    == cast.size
}
