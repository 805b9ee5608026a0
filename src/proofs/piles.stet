// Why a pile's bits give its count, and why its list has each of its ballots once and no other.
part of piles

proof fn ones_are_members(members: u64, placed: [Pile], pile: Pile) {
  require placed.size <= 64
  require every k in 0..64 { has_bit(members, k) == (placed.get(k) == pile) }
  claim members.count_ones() == placed.count_of(pile)
  decreases placed.size

  if placed.size == 0 { return }

  prove members.count_ones() == (members >> 1).count_ones() + Int(has_bit(members, 0)) by bits

  ones_are_members(members >> 1, placed[1..], pile)
}

proof fn none_between(placed: [Pile], pile: Pile, from: Int, to: Int) {
  require 0 <= from <= to, every at in from..to { placed.get(at) != pile }
  claim numbers_in(placed, pile, to) == numbers_in(placed, pile, from)
}

proof fn listed_once(placed: [Pile], pile: Pile, end: Int, number: Int) {
  require 0 <= end <= placed.size
  decreases end
  claim numbers_in(placed, pile, end).count_of(number)
    == Int(number <= end and placed.get(number - 1) == pile)
  claim numbers_in(placed, pile, end).size == placed[..end].count_of(pile)

  if end > 0 { listed_once(placed, pile, end - 1, number) }
}
