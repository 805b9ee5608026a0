// Counts, for every pair of projects, the ballots that prefer one to the other.
import ./ballots { Ballot, Project, lanes, max_projects }

// A number for each ordered pair of projects.
pub type PairTable = [[Size; max_projects]; max_projects]

// `preferring[a][b]` is the number of ballots that prefer a to b.
pub data Totals { preferring: PairTable = [[0; max_projects]; max_projects] }

// The most ballots that a one-byte counter can take. They fit in the fastest cache, too.
const block_size = 255

pub fn Totals.add(edit self, ballots: [Ballot]) {
  // Every total grows by a plain count of the ballots.
  claim every a: Project, b: Project {
    @preferring[a][b] == (old @preferring)[a][b] + ballots.count(ballot => ballot.prefers(a, b))
  }

  var at: Size = 0
  while at < ballots.size {
    end = min(at + block_size, ballots.size)
    add_block(edit @preferring, ballots[at..end])
    at = end
  }
}

simd fn add_block(edit preferring: PairTable, block: [Ballot]) {
  require block.size <= block_size
  claim every a: Project, b: Project {
    preferring[a][b] == (old preferring)[a][b] + block.count(ballot => ballot.prefers(a, b))
  }

  for row in 0..max_projects { add_row(edit preferring[row], count_against_all(block, row)) }
}

inline fn add_row(edit row: [Size; max_projects], counts: [u8; lanes]) {
  claim every b: Project { row[b] == (old row)[b] + counts[b] }

  for b in 0..max_projects { row[b] += counts[b] }
}

// Compares a with every project at once, one in each lane.
inline fn count_against_all(block: [Ballot], a: Project) -> [u8; lanes] {
  require block.size <= block_size
  claim every b: Project { result[b] == block.count(ballot => ballot.prefers(a, b)) }

  var counts = [u8(0); lanes]
  for ballot in block {
    // A block is too small for a counter to wrap, and `+` would test every lane for it.
    rank = ballot.ranks[a]
    for b in 0..lanes {
      counts[b] = counts[b] +% (if rank < ballot.ranks[b] { 1 } else { 0 })
    }
  }

  counts
}

// Whether more ballots prefer a to b than b to a.
pub fn Totals.beats(self, a: Project, b: Project) -> Bool { @preferring[a][b] > @preferring[b][a] }
