// A board with no frame, so that areas come and go at the map's outer edge.
import random
import ./board { Board, Cell, Side, block, flood, reading_of, rim, sides_along }
import ./checker { Reading }
import ./flaws { Flaw, FlawKind }
import ./session { Session, drawn }
import ./sketch { polygon }
import ./spans { Span }

const names: List<Text> = ["a", "b", "c", "d"]

type Areas = Map<Text, Set<Cell>>

fn readings(areas: Areas) -> List<Reading> { areas.map((area, cells) => reading_of(area, cells)) }

fn random_block(edit rng: random.Rng) -> Set<Cell> {
  west = rng.below(4)
  south = rng.below(3)
  width = 1 + rng.below(3)
  height = 1 + rng.below(3)
  block(west, south, west + width, south + height)
}

// Each area grows, shrinks, is removed, takes another's shape, or is drawn anew.
fn random_saves(areas: Areas, edit rng: random.Rng) -> Areas {
  var saved: Areas = Map()
  for _ in 0..[1, 1, 2, 3][rng.below(4)] {
    area = names[rng.below(names.size)]
    saved[area] = match rng.below(6) {
      0 => areas[area].union(random_block(edit rng))
      1 => areas[area].difference(random_block(edit rng))
      2 | 3 => Set()
      4 => areas[names[rng.below(names.size)]]
      else => random_block(edit rng)
    }
  }

  saved
}

// The cells that each area has, and a session that's been given the same.
type Coast { areas: Areas, session: Session }

fn Coast.new(areas: Areas) -> Coast { Coast { areas, session: Session(readings(areas)) } }

fn Coast.save(edit self, saved: Areas) {
  for area, cells in saved { @areas[area] = cells }
  @session.save(@session.now, readings(saved))
}

fn Coast.drawn(self) -> Set<Side> { Set.of(@areas.values().flat_map(cells => rim(cells).keys())) }

fn partnered(drawn: Set<Side>) -> Set<Side> { drawn.filter(side => drawn.has(side.reversed())) }

fn sides_of(flaws: [Flaw]) -> Set<Side> { Set.of(flaws.flat_map(flaw => sides_along(flaw.span))) }

// A partner is settled if it was there at the start, or through a whole wait with no fault. Until
// then, taking it away may only be undoing a mistake.
fn compare_partners(seed: u32) {
  var rng = random.new(seed)
  var areas: Areas = Map.of(names, area => (copy area, Set<Cell>()))
  areas["a"] = block(1, 1, 3, 3)
  areas["b"] = block(3, 1, 5, 3)
  for area, cells in random_saves(areas, edit rng) {
    if areas[area].is_empty() { areas[area] = cells }
  }

  var coast = Coast.new(areas)
  var settled = partnered(coast.drawn()), had_partner = partnered(coast.drawn())
  for _ in 0..8 {
    coast.save(random_saves(coast.areas, edit rng))
    (drawn, flaws) = (coast.drawn(), coast.session.flaws())
    settled = settled.intersection(drawn)
    had_partner = had_partner.intersection(drawn).union(partnered(drawn))
    expect sides_of(flaws).has_all(settled.difference(partnered(drawn)))
    expect had_partner.has_all(sides_of(flaws.filter(flaw => flaw.kind is :lost_partner(_))))

    pause = 1s * rng.below(40)
    coast.session.wait(pause)
    if flaws.is_empty() and pause >= 30s { settled = partnered(drawn) }
  }
}

test "a side that loses a settled partner is a flaw, and one that had none loses none" (seed: u32) {
  compare_partners(seed)
}

test "a partner's loss is found after overlaps along the edge have come and gone" {
  compare_partners(each(1692494479, 4294967295, 3866141637))
}

// Whether a row or a column of these cells leads straight from one area to another.
fn Coast.parts_areas(self, cells: Set<Cell>) -> Bool {
  rim(cells).any(near => {
    var far = near.reversed()
    while cells.has(far.right()) { far = Side { ..far, x: far.x + far.dy, y: far.y - far.dx } }
    (one, other) = (@board().owners(near.right()), @board().owners(far.right()))
    one.size == 1 and other.size == 1 and one != other
  })
}

fn Coast.board(self) -> Board { Board { land: Set(), areas: @areas } }

fn Coast.empty(self, cells: Set<Cell>) -> Set<Cell> {
  cells.filter(cell => @areas.all((_, own) => not own.has(cell)))
}

fn follow_first_gap(seed: u32) {
  var rng = random.new(seed)
  gap = random_block(edit rng).intersection(block(1, 1, 5, 3))
  var coast = Coast.new(Map.of_pairs([
    ("a", block(0, 0, 3, 3).difference(gap)),
    ("b", block(3, 0, 6, 3).difference(gap)),
    ("c", block(0, 3, 6, 4)),
    ("d", if rng.below(2) == 0 { Set() } else { random_block(edit rng) }),
  ]))

  var left = coast.empty(gap)
  for _ in 0..6 {
    if not coast.parts_areas(left) { return }

    // The loops around such a gap may cut a flaw short mid-cell, but a warning gives the whole
    // edge.
    expect coast.session.faults().any((_, fault) => {
      fault.opened_by.is_empty()
        and fault.trouble is :border(flaws)
        and flaws
          .flat_map(flaw => sides_along(Span.of(flaw.span.segment)))
          .any(side => side.borders(left))
    })

    coast.session.wait(1s * rng.below(40))
    coast.save(random_saves(coast.areas, edit rng))
    left = coast.empty(left)
  }
}

test "a gap from the start stays a fault while any of it parts two areas" (seed: u32) {
  follow_first_gap(seed)
}

test "a gap's bank is given though no edit touches it" { follow_first_gap(578307558) }

test "a gap's bank is given though the loop around the gap cuts across it" {
  follow_first_gap(43417)
}

// Both areas are cut down to columns of these heights, and still meet exactly in the middle.
test "a trimmed coast is a gap only where two areas see each other" (seed: u32) {
  var rng = random.new(seed), heights = List<Int>()
  for x in 0..10 {
    heights.push(if x == 5 { heights[4] } else { 1 + rng.below(4) })
  }

  whole: Areas = Map.of_pairs([("a", block(0, 0, 5, 5)), ("b", block(5, 0, 10, 5))])
  var coast = Coast.new(whole), given_up = Set<Cell>()
  for area, cells in whole {
    coast.save(Map.of_pairs([(area, cells.filter(cell => cell.y < heights[cell.x]))]))
    given_up.add_all(coast.empty(cells))
  }

  // On the slant, a wall that looks east faces level ground too. One that looks west faces only
  // walls.
  walls = [0, 1, 2, 3].filter(x => heights[x] > heights[x + 1])
  may_see = walls.any(west => {
    [5, 6, 7, 8, 9].any(east => {
      heights[west + 1..east].all(between => between < max(heights[west], heights[east]))
    })
  })

  if coast.parts_areas(given_up) { expect not coast.session.flaws().is_empty() }
  if not may_see { expect coast.session.flaws().is_empty() }
}

// Each piece of empty ground on the board that the outside doesn't reach.
fn Coast.enclosed(self, board: Set<Cell>) -> List<Set<Cell>> {
  empty = @empty(board)
  var gaps = List<Set<Cell>>(), seen = flood(board.keys()[0], empty)
  for cell in empty {
    if seen.has(cell) { continue }
    gap = flood(cell, empty)
    seen.add_all(gap)
    gaps.push(gap)
  }

  gaps
}

// Two walls and two sets of islands are drawn in any order, and may overlap.
test "a gap's fault gives all of its rim, however it came to be enclosed" (seed: u32) {
  var rng = random.new(seed), order = copy names
  wall = block(0, 0, 9, 9).difference(block(1, 1, 8, 8))
  pond = block(2, 2, 7, 7).difference(block(3, 3, 6, 6))
  (west_end, east_start) = (3 + rng.below(3), 2 + rng.below(2))
  drawn: Areas = Map.of_pairs([
    ("a", wall.filter(cell => cell.x < west_end)),
    ("b", wall.filter(cell => cell.x >= east_start)),
    ("c", if rng.below(3) == 0 { pond } else { block(1, 1, 8, 8).filter(_ => rng.below(8) == 0) }),
    ("d", block(1, 1, 12, 8).filter(_ => rng.below(10) == 0)),
  ])

  rng.shuffle(edit order)
  var coast = Coast.new(Map())
  for area in order {
    was_sound = coast.session.flaws().is_empty()
    coast.save(Map.of_pairs([(area, drawn[area])]))
    for gap in coast.enclosed(block(-1, -1, 13, 10)) {
      banks = Set.of(rim(gap).map(side => side.reversed()))
      expect sides_of(coast.session.flaws()).has_all(banks)
      expect not was_sound or coast.session.faults().any((_, fault) => {
        fault.trouble is :border(flaws) and sides_of(flaws).has_all(banks)
      })
    }

    // No outer edge is taken for a gap's.
    outside = flood(Cell { x: -1, y: -1 }, coast.empty(block(-1, -1, 13, 10)))
    gap_sides = sides_of(coast.session.flaws().filter(flaw => flaw.kind is :borders_gap))
    expect not gap_sides.any(side => side.borders(outside))
    coast.session.wait(1s * rng.below(40))
  }
}

// Each area has the cells from its far side up to this x in each row, starting with row `south`.
fn rows(far_side: Int, south: Int, ends: [Int]) -> Set<Cell> {
  block(0, south, 24, south + ends.size).filter(cell => {
    end = ends[cell.y - south]
    min(far_side, end) <= cell.x < max(far_side, end)
  })
}

// The border is x = 8, in seven rows, though bays may leave as little as one of those. Either area
// then draws back again and again, and runs on out to sea by any amount. In the end b may leave its
// ground altogether.
test "a strip along a border stays the same fault, however it's widened or lengthened" (seed: u32) {
  var rng = random.new(seed)
  (neck, depth) = (rng.below(7), rng.below(4))
  bays = List.filled_by(7, row => min((row - neck).abs() * depth, 6))
  var coast = Coast.new(Map.of_pairs([
    ("a", rows(0, 0, bays.map(bay => 8 - bay))),
    ("b", rows(16, 0, bays.map(bay => 8 + bay))),
  ]))

  var back = [0, 0]
  for _ in 0..5 {
    var saved: Areas = Map()
    for side in [[0, 0], [1, 1], [0, 1]][rng.below(3)] {
      back[side] = min(back[side] + 1 + rng.below(4), 7)
      south = -rng.below(3)
      height = 7 - south + rng.below(3)
      saved[names[side]] = if side == 0 {
        rows(0, south, List.filled(height, 8 - back[0]))
      } else if back[1] == 7 {
        rows(24, south, List.filled(height, 15 + rng.below(5)))
      } else {
        rows(16, south, List.filled(height, 8 + back[1]))
      }
    }

    coast.save(saved)
    expect coast.session.faults().get(1) is some(fault)
      and fault.trouble is :border(flaws)
      and sides_of(flaws).any(side => side.right().y == neck)
    coast.session.wait(1s * rng.below(40))
  }
}

// The coast bends where the border meets it. The new border runs any way across the land, and ends
// inland, on the coast or out at sea. The second file may have one corner one unit astray.
test "a moved border is at fault just if its two files differ" (seed: u32) {
  var rng = random.new(seed), border = List<[Int; 2]>()
  scale = [1, 1_000_000_000_003][rng.below(2)]
  (south, north) = (rng.below(21) - 10, 90 + rng.below(21))
  for y in [-20 + rng.below(30), 40 + rng.below(20), 120 - rng.below(30)] {
    border.push([(70 + rng.below(60)) * scale + rng.below(2), y * scale])
  }

  if rng.below(2) == 0 { _ = border.remove(1) }
  former = [100 * scale, south * scale, 100 * scale, north * scale]
  (west, east) = ([0, 100 * scale, 0, 0], [200 * scale, 100 * scale, 200 * scale, 0])
  var session =
    Session([drawn("a", polygon(west[..] + former)), drawn("b", polygon(east[..] + former))])
  var saves: List<Reading> = [up_to_border("a", west, border)]
  slip = rng.below(3) - 1
  border[rng.below(border.size)][0] += slip
  saves.insert(rng.below(2), up_to_border("b", east, border))
  for together in saves.chunks(1 + rng.below(2)) { session.save(0s, together) }
  expect (session.census.fault_count() == 0) == (slip == 0)
}

fn up_to_border(area: Str, far_side: [Int], border: [[Int; 2]]) -> Reading {
  drawn(area, polygon(far_side + border.flat_map(corner => copy corner[..])))
}

// b is new or has grown, and meets a, which may be new too. b's far end may overlap c. The two then
// draw back from some of their border, in any order. These are all the flaws then, but for the
// overlap.
fn flaws_after_slip(seed: u32, is_at_fault: Bool) -> Set<(Text, FlawKind, Side)> {
  var rng = random.new(seed)
  (start, joined) =
    (block(6, 0, 8, rng.below(3)), block(3, 0, if is_at_fault { 11 } else { 10 }, 4))
  (neighbor, is_new) = (block(0, 0, 3, 4 + rng.below(2)), rng.below(2) == 0)
  var coast = Coast.new(Map.of_pairs([
    ("a", if is_new { Set() } else { neighbor }),
    ("b", start),
    ("c", block(10, 0, 13, 4)),
  ]))

  coast.save(Map.of_pairs([("a", neighbor), ("b", joined)]))
  for _ in 0..1 + rng.below(3) {
    coast.session.wait(1s * rng.below(40))
    (area, depth) = (names[rng.below(2)], 1 + rng.below(2))
    south = rng.below(4)
    north = south + 1 + rng.below(4 - south)
    left = if area == "a" {
      block(3 - depth, south, 3, north)
    } else {
      block(3, south, 3 + depth, north)
    }

    coast.save(Map.of_pairs([(area, coast.areas[area].difference(left))]))
  }

  Set.of(coast.session.flaws().filter(flaw => flaw.kind is not :overlaps(_)).flat_map(flaw => {
    sides_along(flaw.span).map(side => (copy flaw.area, copy flaw.kind, side))
  }))
}

test "a slip on a new border has the same flaws, whether or not its area is at fault" (seed: u32) {
  flaws = flaws_after_slip(seed, is_at_fault: false)
  expect not flaws.is_empty() and flaws_after_slip(seed, is_at_fault: true) == flaws
}

// The area slides, grows or shrinks. It may end up anywhere, on or beside any others.
fn mistaken(cells: Set<Cell>, edit rng: random.Rng) -> Set<Cell> {
  east = rng.below(5) - 2
  north = [0, 0, 0, -1, 1][rng.below(5)]
  match rng.below(4) {
    0 => cells.union(random_block(edit rng))
    1 if cells.size > 9 => cells.difference(random_block(edit rng))
    else => Set.of(cells.map(cell => Cell { x: cell.x + east, y: cell.y + north }))
  }
}

// Four areas that lie apart or side by side, with no fault.
fn sound_coast(edit rng: random.Rng) -> Coast {
  loop {
    var areas: Areas = Map()
    for area in names {
      drawn = random_block(edit rng).union(random_block(edit rng))
      areas[area] = drawn.filter(cell => areas.all((_, own) => not own.has(cell)))
    }

    coast = Coast.new(areas)
    if coast.session.flaws().is_empty() and areas.all((_, own) => not own.is_empty()) {
      return coast
    }
  }
}

fn put_back_one(seed: u32) {
  var rng = random.new(seed), coast = sound_coast(edit rng)
  start = copy coast.areas
  for _ in 0..1 + rng.below(3) {
    coast.save(Map.of_pairs([("a", mistaken(coast.areas["a"], edit rng))]))
    coast.session.wait(1s * rng.below(10))
  }

  coast.save(start)
  expect coast.session.flaws() == []
}

test "an area that's put back within the wait leaves no fault" (seed: u32) { put_back_one(seed) }

test "an area that's put back leaves no fault, though a second try went too far or filled a gap" {
  put_back_one(each(12, 2549700730, 3804102447))
}

test "an area that's put back at any time leaves no fault, if its save was at fault" (seed: u32) {
  var rng = random.new(seed), coast = sound_coast(edit rng)
  start = copy coast.areas
  coast.save(Map.of_pairs([("a", mistaken(start["a"], edit rng))]))
  if coast.session.flaws().is_empty() { return }
  for at in 0..rng.below(3) {
    coast.session.wait(1s * rng.below(100))
    coast.save(Map.of_pairs([("far{at}", block(20, 2 * at, 21, 2 * at + 1))]))
  }

  coast.session.wait(1s * rng.below(100))
  coast.save(start)
  expect coast.session.flaws() == []
}

fn put_back_several(seed: u32) {
  var rng = random.new(seed)
  var coast = sound_coast(edit rng)
  var order = names[..2 + rng.below(3)].map(area => copy area)
  start = copy coast.areas
  for together in order.chunks(1 + rng.below(2)) {
    coast.save(Map.of(together, area => (copy area, mistaken(start[area], edit rng))))
  }

  rng.shuffle(edit order)
  for together in order.chunks(1 + rng.below(4)) {
    coast.save(Map.of(together, area => (copy area, copy start[area])))
  }

  expect coast.session.flaws() == []
}

test "several areas that are put back in time, in any order, leave no fault" (seed: u32) {
  put_back_several(seed)
}

test "areas that are put back leave no fault, though one had taken another's place" {
  put_back_several(each(256, 2524418364, 2911678140, 2069326685))
}
