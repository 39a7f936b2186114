// Generated edits on a board of cells, with an audit of each fault and notice. A test that has a
// fixed seed keeps an input that once failed.
import random
import ./audit { Audit }
import ./board { Board, Cell, block }
import ./names

// The model: a and b share a strip of five rows, and each has its own idea of where the border is
// in each row. A row is faulty while they disagree.
const row_count = 5

test "warnings agree with a model of a border in rows" (seed: u32, has_lids: Bool) {
  compare_with_rows(seed, has_lids)
}

test "faults that grew together keep their wait when both sides move" {
  compare_with_rows(425984, false)
}

test "a gap beside an overlap keeps its wait when the overlap is repaired" {
  compare_with_rows(3428097952, false)
}

test "a fault that moves away from a third area keeps its wait" {
  compare_with_rows(928059246, true)
}

test "a fault in two places keeps its wait when one of them moves" {
  compare_with_rows(389165718, false)
}

test "an open gap is given in full, though one of its banks runs on into an overlap" {
  compare_with_rows(5960, false)
}

test "an overlap that both files move keeps its wait, though they open another beside it" {
  compare_with_rows(4294901763, false)
}

test "a gap isn't hidden by an earlier edit that took ground beside a border" {
  compare_with_rows(each(3435057277, 3859338979), false)
}

fn row_cells(side: Int, borders: [Int]) -> Set<Cell> {
  block(0, 0, 6, row_count).filter(cell => (cell.x < borders[cell.y]) == (side == 0))
}

fn compare_with_rows(seed: u32, has_lids: Bool) {
  var rng = random.new(seed), borders = [[3; row_count], [3; row_count]]
  var areas: Map<Text, Set<Cell>> =
    Map.of_pairs([("a", row_cells(0, borders[0])), ("b", row_cells(1, borders[1]))])
  if has_lids {
    // These enclose a gap in the first row or the last.
    areas["south"] = block(0, -1, 6, 0)
    areas["north"] = block(0, row_count, 6, row_count + 1)
  }

  var audited = Audit.new(Board { land: block(0, 0, 6, row_count), areas }), second = 0
  var row_since: [Int?; row_count] = [none; row_count], any_since: Int? = none

  for _ in 0..12 {
    sides: List<Int> = if rng.below(4) == 0 { [0, 1] } else { [rng.below(2)] }
    for side in sides {
      matches = rng.below(3) == 0
      for row in 0..row_count {
        if matches or rng.below(3) == 0 { borders[side][row] = borders[1 - side][row] }
        if rng.below(8) == 0 { borders[side][row] = 1 + rng.below(5) }
      }
    }

    audited.save(Map.of(sides, side => (copy ["a", "b"][side], row_cells(side, borders[side]))))

    for row in 0..row_count {
      is_faulty = borders[0][row] != borders[1][row]
      row_since[row] = if is_faulty { row_since[row] else second } else { none }
    }

    any_since = if borders[0] != borders[1] { any_since else second } else { none }
    pause = rng.below(25)
    second += pause
    audited.wait(pause)

    is_warned = audited.has_warned_fault()
    expect audited.has_fault() == (any_since is not none)
    if row_since.any(since => since is some(time) and second - time >= 30) { expect is_warned }
    if is_warned { expect any_since is some(time) and second - time >= 30 }
  }
}

const land_width = 6
const area_names: List<Text> = ["a", "b", "c", "d", "e", "f"]

fn random_block(edit rng: random.Rng) -> Set<Cell> {
  longest = if rng.below(3) == 0 { land_width } else { 3 }
  width = 1 + rng.below(longest)
  height = 1 + rng.below(longest)
  west = rng.below(land_width - width + 1)
  south = rng.below(land_width - height + 1)
  block(west, south, west + width, south + height)
}

// The area takes or gives up a block, is removed, or mends what it can, perhaps apart from a block.
fn redrawn(area: Str, map: Board, edit rng: random.Rng) -> Set<Cell> {
  (had, some_cells) = (map.areas[area], random_block(edit rng))
  mended = map.land.filter(cell => map.owners(cell).all(owner => owner == area))
  match rng.below(8) {
    0 | 1 => had.union(some_cells)
    2 | 3 => had.difference(some_cells)
    4 => Set()
    5 => mended.difference(some_cells).union(had.intersection(some_cells))
    else => mended
  }
}

// Four areas inside a frame, and two more that may be created. The first `early_edits` are made
// before the checker starts. If they `are_parts`, their area is redrawn too, but never removed.
fn compare_with_cells(seed: u32, early_edits: Int, are_parts: Bool = false) {
  var rng = random.new(seed)
  var map = Board { land: block(0, 0, land_width, land_width), areas: Map() }
  around = block(-1, -1, land_width + 1, land_width + 1).difference(map.land)
  map.areas[if are_parts { names.frame } else { "frame" }] = around
  for at, area in area_names {
    (x, y) = (at % 2 * 3, at / 2 * 3)
    map.areas[area] = block(x, y, x + 3, y + 3).intersection(map.land)
  }

  for area in area_names[..early_edits] { map.areas[area] = redrawn(area, map, edit rng) }

  var audited = Audit.new(map)
  for _ in 0..10 {
    var saved = Map<Text, Set<Cell>>()
    for _ in 0..[1, 1, 1, 2, 3][rng.below(5)] {
      is_whole = are_parts and rng.below(3) == 0
      area = if is_whole { names.frame } else { area_names[rng.below(area_names.size)][..] }
      cells = redrawn(area, map, edit rng)
      if is_whole and cells.has_all(map.land) { continue }
      map.areas[area] = if is_whole { cells.union(around) } else { cells }
      saved[area] = map.areas[area]
    }

    audited.save(saved)
    audited.wait(1 + rng.below(20))
  }

  audited.wait(30)
}

test "warnings agree with a model of areas that come and go" (seed: u32, starts_sound: Bool) {
  compare_with_cells(seed, if starts_sound { 0 } else { 3 })
}

test "warnings agree with a model of an area and its parts" (seed: u32, starts_sound: Bool) {
  compare_with_cells(seed, if starts_sound { 0 } else { 3 }, are_parts: true)
}

test "a gap isn't forgotten when an overlap reaches another that it touches" {
  compare_with_cells(512, 3)
}

test "a save that only mends another place isn't named" { compare_with_cells(83, 3) }

test "a gap from the start keeps its wait when an overlap crosses its rim" {
  compare_with_cells(each(1686, 3913), 3)
}

// A tract's hole and the village in it are redrawn in turn, and either may have an islet.
test "warnings agree with a model of a village in a tract" (seed: u32) {
  var rng = random.new(seed)
  (land, middle) = (block(0, 0, 8, 8), block(2, 2, 6, 6))
  var audited = Audit.new(Board {
    land,
    areas: Map.of_pairs([
      ("frame", block(-1, -1, 9, 9).difference(land)),
      ("tract", land.difference(middle)),
      ("village", middle),
    ]),
  })

  for _ in 0..5 {
    margin = 1 + rng.below(3)
    inner = block(margin, margin, 8 - margin, 8 - margin)
    islet = if rng.below(3) == 0 { block(3, 3, 4, 4) } else { Set() }
    saved: (Text, Set<Cell>) = if rng.below(2) == 0 {
      ("tract", land.difference(inner).union(islet))
    } else {
      ("village", inner.difference(islet))
    }

    audited.save(Map.of_pairs([saved]))
    audited.wait(1 + rng.below(20))
  }
}
