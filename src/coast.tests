// A board with no frame, so that areas come and go at the map's outer edge.
import random
import ./area_file { Content }
import ./board { Board, Cell, Side, block, flood, outline_of, rim, sides_along }
import ./census { Census }
import ./checker { Reading }
import ./inspection { Flaw }
import ./spans { Span }

const names: List<Text> = ["a", "b", "c", "d"]

type Areas = Map<Text, Set<Cell>>

fn readings(areas: Areas) -> List<Reading> {
  areas.map((area, cells) => {
    content: Content = if cells.is_empty() { :absent } else { :drawn(outline_of(cells)) }
    Reading { area, content, time: Moment.epoch() }
  })
}

fn random_block(edit rng: random.Rng) -> Set<Cell> {
  west = rng.below(4)
  south = rng.below(3)
  width = 1 + rng.below(3)
  height = 1 + rng.below(3)
  block(west, south, west + width, south + height)
}

// Each area grows, shrinks, is removed, takes another's shape, or is drawn anew.
fn random_saves(areas: Areas, edit rng: random.Rng) -> Areas {
  var saved: Areas = Map()
  for _ in 0..[1, 1, 2, 3][rng.below(4)] {
    area = names[rng.below(names.size)]
    saved[area] = match rng.below(6) {
      0 => areas[area].union(random_block(edit rng))
      1 => areas[area].difference(random_block(edit rng))
      2 | 3 => Set()
      4 => areas[names[rng.below(names.size)]]
      else => random_block(edit rng)
    }
  }

  saved
}

type Coast { areas: Areas, census: Census, now: MonotonicTime }

fn Coast.new(areas: Areas) -> Coast {
  now = Clock.monotonic()
  Coast { areas, census: Census.new(readings(areas), 30s, now), now }
}

fn Coast.save(edit self, saved: Areas) {
  for area, cells in saved { @areas[area] = cells }
  _ = @census.apply(readings(saved), @now)
}

fn Coast.flaws(self) -> List<Flaw> {
  @census.checkers[""].ledger.faults.values().flat_map(fault => {
    :border(flaws) = fault.trouble else panic("every file is usable")
    copy flaws
  })
}

fn Coast.drawn(self) -> Set<Side> { Set.of(@areas.values().flat_map(cells => rim(cells).keys())) }

fn partnered(drawn: Set<Side>) -> Set<Side> { drawn.filter(side => drawn.has(side.reversed())) }

fn sides_of(flaws: [Flaw]) -> Set<Side> { Set.of(flaws.flat_map(flaw => sides_along(flaw.span))) }

// A partner is settled if it was there at the start, or through a whole wait with no fault. Until
// then, taking it away may only be undoing a mistake.
fn compare_partners(seed: u32) {
  var rng = random.new(seed)
  var areas: Areas = Map.of(names, area => (copy area, Set<Cell>()))
  areas["a"] = block(1, 1, 3, 3)
  areas["b"] = block(3, 1, 5, 3)
  for area, cells in random_saves(areas, edit rng) {
    if areas[area].is_empty() { areas[area] = cells }
  }

  var coast = Coast.new(areas)
  var settled = partnered(coast.drawn()), had_partner = partnered(coast.drawn())
  for _ in 0..8 {
    coast.save(random_saves(coast.areas, edit rng))
    (drawn, flaws) = (coast.drawn(), coast.flaws())
    settled = settled.intersection(drawn)
    had_partner = had_partner.intersection(drawn).union(partnered(drawn))
    expect sides_of(flaws).has_all(settled.difference(partnered(drawn)))
    expect had_partner.has_all(sides_of(flaws.filter(flaw => flaw.kind is :lost_partner(_))))

    pause = 1s * rng.below(40)
    coast.now += pause
    if flaws.is_empty() and pause >= 30s { settled = partnered(drawn) }
  }
}

test "a side that loses a settled partner is a flaw, and one that had none loses none" (seed: u32) {
  compare_partners(seed)
}

test "a partner's loss is found after overlaps along the edge have come and gone" {
  compare_partners(each(1692494479, 4294967295))
}

// Whether a row or a column of these cells leads straight from one area to another.
fn Coast.parts_areas(self, cells: Set<Cell>) -> Bool {
  rim(cells).any(near => {
    var far = near.reversed()
    while cells.has(far.right()) { far = Side { ..far, x: far.x + far.dy, y: far.y - far.dx } }
    (one, other) = (@board().owners(near.right()), @board().owners(far.right()))
    one.size == 1 and other.size == 1 and one != other
  })
}

fn Coast.board(self) -> Board { Board { land: Set(), areas: @areas } }

fn Coast.empty(self, cells: Set<Cell>) -> Set<Cell> {
  cells.filter(cell => @areas.all((_, own) => not own.has(cell)))
}

fn follow_first_gap(seed: u32) {
  var rng = random.new(seed)
  gap = random_block(edit rng).intersection(block(1, 1, 5, 3))
  var coast = Coast.new(Map.of_pairs([
    ("a", block(0, 0, 3, 3).difference(gap)),
    ("b", block(3, 0, 6, 3).difference(gap)),
    ("c", block(0, 3, 6, 4)),
    ("d", if rng.below(2) == 0 { Set() } else { random_block(edit rng) }),
  ]))

  var left = coast.empty(gap)
  for _ in 0..6 {
    if not coast.parts_areas(left) { return }

    // The loops around such a gap may cut a flaw short mid-cell, but a warning gives the whole
    // edge.
    expect coast.census.checkers[""].ledger.faults.any((_, fault) => {
      fault.opened_by.is_empty()
        and fault.trouble is :border(flaws)
        and flaws
          .flat_map(flaw => sides_along(Span.of(flaw.span.segment)))
          .any(side => side.borders(left))
    })

    coast.now += 1s * rng.below(40)
    coast.save(random_saves(coast.areas, edit rng))
    left = coast.empty(left)
  }
}

test "a gap from the start stays a fault while any of it parts two areas" (seed: u32) {
  follow_first_gap(seed)
}

test "a gap's bank is given though no edit touches it" { follow_first_gap(578307558) }

test "and though the loop around the gap cuts across it" { follow_first_gap(43417) }

// Both areas are cut down to columns of these heights, and still meet exactly in the middle.
test "a trimmed coast is a gap only where two areas see each other" (seed: u32) {
  var rng = random.new(seed), heights = List<Int>()
  for x in 0..10 {
    heights.push(if x == 5 { heights[4] } else { 1 + rng.below(4) })
  }

  whole: Areas = Map.of_pairs([("a", block(0, 0, 5, 5)), ("b", block(5, 0, 10, 5))])
  var coast = Coast.new(whole), given_up = Set<Cell>()
  for area, cells in whole {
    coast.save(Map.of_pairs([(area, cells.filter(cell => cell.y < heights[cell.x]))]))
    given_up.add_all(coast.empty(cells))
  }

  // On the slant, a wall that looks east faces level ground too. One that looks west faces only
  // walls.
  walls = [0, 1, 2, 3].filter(x => heights[x] > heights[x + 1])
  may_see = walls.any(west => {
    [5, 6, 7, 8, 9].any(east => {
      heights[west + 1..east].all(between => between < max(heights[west], heights[east]))
    })
  })

  if coast.parts_areas(given_up) { expect not coast.flaws().is_empty() }
  if not may_see { expect coast.flaws().is_empty() }
}

// Each piece of empty ground on the board that the outside doesn't reach.
fn Coast.enclosed(self, board: Set<Cell>) -> List<Set<Cell>> {
  empty = @empty(board)
  var gaps = List<Set<Cell>>(), seen = flood(board.keys()[0], empty)
  for cell in empty {
    if seen.has(cell) { continue }
    gap = flood(cell, empty)
    seen.add_all(gap)
    gaps.push(gap)
  }

  gaps
}

// Two walls and two sets of islands are drawn in any order, and may overlap.
test "a gap's fault gives all of its rim, however it came to be enclosed" (seed: u32) {
  var rng = random.new(seed), order = copy names
  wall = block(0, 0, 9, 9).difference(block(1, 1, 8, 8))
  pond = block(2, 2, 7, 7).difference(block(3, 3, 6, 6))
  (west_end, east_start) = (3 + rng.below(3), 2 + rng.below(2))
  drawn: Areas = Map.of_pairs([
    ("a", wall.filter(cell => cell.x < west_end)),
    ("b", wall.filter(cell => cell.x >= east_start)),
    ("c", if rng.below(3) == 0 { pond } else { block(1, 1, 8, 8).filter(_ => rng.below(8) == 0) }),
    ("d", block(1, 1, 12, 8).filter(_ => rng.below(10) == 0)),
  ])

  rng.shuffle(edit order)
  var coast = Coast.new(Map())
  for area in order {
    was_sound = coast.flaws().is_empty()
    coast.save(Map.of_pairs([(area, drawn[area])]))
    for gap in coast.enclosed(block(-1, -1, 13, 10)) {
      banks = Set.of(rim(gap).map(side => side.reversed()))
      expect sides_of(coast.flaws()).has_all(banks)
      expect not was_sound or coast.census.checkers[""].ledger.faults.any((_, fault) => {
        fault.trouble is :border(flaws) and sides_of(flaws).has_all(banks)
      })
    }

    // No outer edge is taken for a gap's.
    outside = flood(Cell { x: -1, y: -1 }, coast.empty(block(-1, -1, 13, 10)))
    gap_sides = sides_of(coast.flaws().filter(flaw => flaw.kind is :borders_gap))
    expect not gap_sides.any(side => side.borders(outside))
    coast.now += 1s * rng.below(40)
  }
}
