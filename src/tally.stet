// Counts, for every pair of projects, the ballots that prefer one to the other.
import ./ballots { Ballot, Project, max_projects }

// A number for each ordered pair of projects.
pub type PairTable = [[Size; max_projects]; max_projects]

// `preferring[a][b]` is the number of ballots that prefer a to b.
pub data Totals { preferring: PairTable = [[0; max_projects]; max_projects] }

pub fn Totals.add(edit self, other: Totals) {
  claim every a: Project, b: Project {
    @preferring[a][b] == (old @preferring)[a][b] + other.preferring[a][b]
  }

  for a in 0..max_projects {
    for b in 0..max_projects { @preferring[a][b] += other.preferring[a][b] }
  }
}

// Whether more ballots prefer a to b than b to a.
pub fn Totals.beats(self, a: Project, b: Project) -> Bool { @preferring[a][b] > @preferring[b][a] }

// The table is counted in square tiles that fill a vector, with one pair of projects in each lane.
const side = 8
const lanes = side * side
const tiles_across = max_projects / side

type TileIndex = Int where 0 <= it < tiles_across
type Tiles = [[[u16; lanes]; tiles_across]; tiles_across]

const no_tiles: Tiles = [[[0; lanes]; tiles_across]; tiles_across]

fn cell(tiles: Tiles, a: Project, b: Project) -> Int {
  tiles[a / side][b / side][a % side * side + b % side]
}

// The most ballots that a one-byte counter can take, and a two-byte one.
const block_size = 255
const recent_limit = 65_535

// A count in progress. Adding to all of the wide totals takes as long as comparing a batch's
// ballots, so the latest ballots are kept in narrow counters.
pub type Tally { earlier: Totals = Totals {}, recent: Tiles = no_tiles, recent_ballots: Size = 0 }
  claim @recent_ballots <= recent_limit
  claim every a: Project, b: Project { cell(@recent, a, b) <= @recent_ballots }

pub fn Tally.new() -> Tally { Tally {} }

// The number of ballots so far that prefer a to b.
pub fn Tally.count(self, a: Project, b: Project) -> Int {
  @earlier.preferring[a][b] + cell(@recent, a, b)
}

pub fn Tally.add(edit self, ballots: [Ballot]) {
  // Every count grows by a plain count of the ballots.
  tested claim every a: Project, b: Project {
    @count(a, b) == (old self).count(a, b) + ballots.count(ballot => ballot.prefers(a, b))
  }

  for block in ballots.chunks(block_size) {
    if @recent_ballots + block.size > recent_limit { self = Tally { earlier: @totals() } }
    add_block(edit @recent, block)
    @recent_ballots += block.size
  }
}

pub fn Tally.totals(self) -> Totals {
  tested claim every a: Project, b: Project { result.preferring[a][b] == @count(a, b) }

  var totals = Totals {}
  for a in 0..max_projects {
    for b in 0..max_projects { totals.preferring[a][b] = @count(a, b) }
  }

  totals
}

// The limits on ballots keep the counters from wrapping, and `+` would test every lane for it.
simd fn add_block(edit tiles: Tiles, block: [Ballot]) {
  require block.size <= block_size

  for down in 0..tiles_across {
    band = count_band(block, down)
    for across in 0..tiles_across {
      edit tile = tiles[down][across]
      for lane in 0..lanes { tile[lane] = tile[lane] +% u16(band[across][lane]) }
    }
  }
}

// Compares eight projects with every project. That's one row of tiles, which fits in registers.
inline fn count_band(block: [Ballot], down: TileIndex) -> [[u8; lanes]; tiles_across] {
  require block.size <= block_size

  var band = [[u8(0); lanes]; tiles_across]
  for ballot in block {
    var own = [i8(0); lanes]
    for lane in 0..lanes { own[lane] = ballot.ranks[down * side + lane / side] }

    for across in 0..tiles_across {
      for lane in 0..lanes {
        // A vector comparison gives 255 for true, and subtracting that adds 1.
        other = ballot.ranks[across * side + lane % side]
        band[across][lane] = band[across][lane] -% (if own[lane] < other { 255 } else { 0 })
      }
    }
  }

  band
}
