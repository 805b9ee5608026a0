// Counts, for every pair of projects, the ballots that prefer one to the other.
import ./ballots { Ballot, Project, max_projects }

// A number for each ordered pair of projects.
pub type PairTable = [[Size; max_projects]; max_projects]

// `preferring[a][b]` is the number of ballots that prefer a to b.
pub data Totals { preferring: PairTable = [[0; max_projects]; max_projects] }

pub fn Totals.add(edit self, other: Totals) {
  claim every a: Project, b: Project {
    @preferring[a][b] == (old @preferring)[a][b] + other.preferring[a][b]
  }

  for row in 0..max_projects { add_row(edit @preferring[row], other.preferring[row]) }
}

inline fn add_row(edit row: [Size; max_projects], more: [Size; max_projects]) {
  claim every b: Project { row[b] == (old row)[b] + more[b] }

  for b in 0..max_projects { row[b] += more[b] }
}

// Whether more ballots prefer a to b than b to a.
pub fn Totals.beats(self, a: Project, b: Project) -> Bool { @preferring[a][b] > @preferring[b][a] }

// The table is counted in square tiles that fill a vector, with one pair of projects in each lane.
const side = 8
const lanes = side * side
const tiles_across = max_projects / side

type TileIndex = Int where 0 <= it < tiles_across
type Lane = Int where 0 <= it < lanes
type Band = [[u8; lanes]; tiles_across]
type Tiles = [[[u16; lanes]; tiles_across]; tiles_across]

const no_tiles: Tiles = [[[0; lanes]; tiles_across]; tiles_across]

fn cell(tiles: Tiles, a: Project, b: Project) -> Int {
  tiles[a / side][b / side][a % side * side + b % side]
}

// The most ballots that a one-byte counter can take, and a two-byte one.
const block_size = 255
const recent_limit = 65_535

// A count in progress. Adding to all of the wide totals takes as long as comparing a batch's
// ballots, so the latest ballots are kept in narrow counters.
pub type Tally { earlier: Totals = Totals {}, recent: Tiles = no_tiles, recent_ballots: Size = 0 }
  claim @recent_ballots <= recent_limit
  claim every a: Project, b: Project { cell(@recent, a, b) <= @recent_ballots }

pub fn Tally.new() -> Tally { Tally {} }

// The number of ballots so far that prefer a to b.
pub fn Tally.count(self, a: Project, b: Project) -> Int {
  @earlier.preferring[a][b] + cell(@recent, a, b)
}

pub fn Tally.add(edit self, ballots: [Ballot]) {
  // Every count grows by a plain count of the ballots.
  claim every a: Project, b: Project {
    @count(a, b) == (old self).count(a, b) + ballots.count(ballot => ballot.prefers(a, b))
  }

  var at: Size = 0
  while at < ballots.size {
    block = ballots[at..min(at + block_size, ballots.size)]
    if @recent_ballots + block.size > recent_limit { self = Tally { earlier: @totals() } }
    add_block(edit @recent, block)
    @recent_ballots += block.size
    at += block.size
  }
}

pub fn Tally.totals(self) -> Totals {
  claim every a: Project, b: Project { result.preferring[a][b] == @count(a, b) }

  var totals = Totals {}
  for row in 0..max_projects {
    var counts: [Size; max_projects] = [0; max_projects]
    for b in 0..max_projects { counts[b] = @count(row, b) }
    totals.preferring[row] = counts
  }

  totals
}

// The number of ballots that prefer one project to the other, of the pair that a lane stands for.
spec fn lane_count(block: [Ballot], down: TileIndex, across: TileIndex, lane: Lane) -> Int {
  block.count(ballot => ballot.prefers(down * side + lane / side, across * side + lane % side))
}

// The counters would wrap at 65,536, but `Tally.add` empties them before that.
simd fn add_block(edit tiles: Tiles, block: [Ballot]) {
  require block.size <= block_size
  claim every a: Project, b: Project {
    cell(tiles, a, b)
      == (cell(old tiles, a, b) + block.count(ballot => ballot.prefers(a, b))) % 65_536
  }

  for down in 0..tiles_across {
    invariant every done: TileIndex, across: TileIndex, lane: Lane {
      tiles[done][across][lane]
        == if done < down {
          ((old tiles)[done][across][lane] + lane_count(block, done, across, lane)) % 65_536
        } else {
          (old tiles)[done][across][lane]
        }
    }

    add_band(edit tiles[down], count_band(block, down))
  }
}

inline fn add_band(edit tiles: [[u16; lanes]; tiles_across], band: Band) {
  claim every across: TileIndex, lane: Lane {
    tiles[across][lane] == (old tiles)[across][lane] +% u16(band[across][lane])
  }

  for across in 0..tiles_across { add_tile(edit tiles[across], band[across]) }
}

// The limits on ballots keep the counters from wrapping, and `+` would test every lane for it.
inline fn add_tile(edit tile: [u16; lanes], counts: [u8; lanes]) {
  claim every lane: Lane { tile[lane] == (old tile)[lane] +% u16(counts[lane]) }

  for lane in 0..lanes { tile[lane] = tile[lane] +% u16(counts[lane]) }
}

// Compares eight projects with every project. That's one row of tiles, which fits in registers.
inline fn count_band(block: [Ballot], down: TileIndex) -> Band {
  require block.size <= block_size
  claim every across: TileIndex, lane: Lane {
    result[across][lane] == lane_count(block, down, across, lane)
  }

  var band = [[u8(0); lanes]; tiles_across]
  for ballot in block { count_ballot(edit band, ballot, down) }

  band
}

inline fn count_ballot(edit band: Band, ballot: Ballot, down: TileIndex) {
  claim every across: TileIndex, lane: Lane {
    band[across][lane]
      == (old band)[across][lane]
        +% u8(ballot.prefers(down * side + lane / side, across * side + lane % side))
  }

  var own = [i8(0); lanes]
  for lane in 0..lanes { own[lane] = ballot.ranks[down * side + lane / side] }
  for across in 0..tiles_across { count_in_tile(edit band[across], own, ballot, across) }
}

inline fn count_in_tile(
  edit tile: [u8; lanes],
  own: [i8; lanes],
  ballot: Ballot,
  across: TileIndex,
) {
  claim every lane: Lane {
    tile[lane] == (old tile)[lane] +% u8(own[lane] < ballot.ranks[across * side + lane % side])
  }

  for lane in 0..lanes {
    // A vector comparison gives 255 for true, and subtracting that adds 1.
    other = ballot.ranks[across * side + lane % side]
    tile[lane] = tile[lane] -% (if own[lane] < other { 255 } else { 0 })
  }
}
