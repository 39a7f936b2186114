// Divides faulty ground, which is in a gap or in several areas, into connected patches. A fault's
// flaws are only its rim, so this is how to tell that its middle is still there.
import graph { UnionFind }
import ./box_tree { BoxTree }
import ./edges
import ./gaps
import ./geometry { Bounded, Bounds, Crossing, Segment }

// Names a patch of one Ground. Patches that touch only at a point are separate.
pub type Patch = enclosed(Size) | open_gap(Size)

// The outside of the map, or the ground beside a contour that has no area, or more than one.
type Bank = outside | empty(Segment) | crowded(Segment)

fn Bank.of(contour: Segment, area_count: Int) -> Bank {
  either_way = min(contour, contour.reversed())
  if area_count == 0 { :empty(either_way) } else { :crowded(either_way) }
}

// Loops that go clockwise around ground that was given up.
data OpenGap { position: Size, loops: BoxTree<Segment> }

OpenGap is Bounded {
  fn bounds(self) -> Bounds { @loops.extent() else panic("a gap has a rim") }
}

// The map at one check. Empty ground that's joined to the outside is faulty only where one of the
// sets of loops in `given_up` goes clockwise around it.
pub data Terrain { contours: List<Segment> = [], given_up: List<List<Segment>> = [] }

pub type Ground {
  contours: BoxTree<Segment>,
  surveyed: BoxTree<Segment>,  // the contours whose banks have labels
  labels: Map<Bank, Size>,     // the same for all the banks of a patch
  open_gaps: BoxTree<OpenGap>,
}

// Finds the patches that reach into these places. A whole map would take too long for each save.
pub fn Ground.new(terrain: Terrain, places: [Bounds]) -> Ground {
  contours = BoxTree.new(cut_at_crossings(BoxTree.new(terrain.contours)))
  var survey = Survey { patches: UnionFind.new() }
  survey.link(:outside, :outside)
  for place in places { survey.enter(place, contours) }
  while survey.waiting.pop() is some(contour) {
    if survey.visited.add(contour) { survey.visit(contour, contours) }
  }

  labels = survey.patches.labels(survey.numbers.size)
  Ground {
    contours,
    surveyed: BoxTree.new(survey.visited.keys()),
    labels: Map.of_pairs(survey.numbers.map((bank, number) => (bank, labels[number]))),
    open_gaps: BoxTree.new(List.filled_by(terrain.given_up.size, position => {
      OpenGap { position, loops: BoxTree.new(terrain.given_up[position]) }
    })),
  }
}

// A crossing between whole-number points can't be cut, so the gaps along such a contour count as
// one patch, and so do its overlaps.
fn cut_at_crossings(contours: BoxTree<Segment>) -> List<Segment> {
  contours.items.flat_map(contour => {
    var stops = List<Segment>()
    contours.each_near(contour.bounds(), other => {
      if contour.crossing(other) is some(Crossing { nearest, is_exact: true }) {
        stops.push(Segment { from: nearest, to: nearest })
      }
    })

    edges.cut(contour, stops)
  })
}

// A walk from contour to contour, which joins up their banks.
type Survey {
  waiting: List<Segment> = [],
  visited: Set<Segment> = Set(),
  numbers: Map<Bank, Size> = Map(),
  patches: UnionFind,
}

fn Survey.enter(edit self, place: Bounds, contours: BoxTree<Segment>) {
  contours.each_near(place, contour => @waiting.push(contour))

  // The place may be wholly inside a patch.
  diagonal = Segment { from: place.low, to: place.high }
  if edges.winding_left_of(diagonal, contours) != 1
      and edges.first_east_of(diagonal, contours) is some(rim) {
    @waiting.push(rim)
  }
}

// Two banks are of one patch if they meet at a crossing or a corner, or if one is due east of the
// other. That last joins an island's rim to the rim around it.
fn Survey.visit(edit self, contour: Segment, contours: BoxTree<Segment>) {
  met = edges.meeting(contour, contours)
  @waiting.extend(met)
  for other in met.filter(other => other.crosses(contour)) {
    for area_count in [0, 2] {
      @link(Bank.of(contour, area_count), Bank.of(other, area_count))
    }
  }

  both_ways = met + met.map(other => other.reversed())
  for spoke in [contour, contour.reversed()] {
    area_count = edges.winding_left_of(spoke, contours)
    if area_count == 1 { continue }
    bank = Bank.of(spoke, area_count)
    others = both_ways.filter(other => other.from == spoke.from and other != spoke)
    if gaps.sharpest_right(spoke.reversed(), others) is some(next) {
      @link(bank, Bank.of(next, area_count))
    }

    if edges.first_east_of(spoke, contours) is some(east) {
      @link(bank, Bank.of(east, area_count))
      @waiting.push(east)
    } else {
      @link(bank, :outside)
    }
  }
}

fn Survey.link(edit self, one: Bank, other: Bank) {
  for bank in [one, other] { _ = @numbers.get_or_insert(bank, @numbers.size) }
  _ = @patches.union(@numbers[one], @numbers[other])
}

// The patch just past the start of the probe and just to its left, or none if that spot is sound.
pub fn Ground.patch_left_of(self, probe: Segment) -> Patch? {
  area_count = edges.winding_left_of(probe, @contours)
  if area_count == 1 { return none }
  east = edges.first_east_of(probe, @contours) else return @patch(:outside, probe)
  bank = Bank.of(east, area_count)

  // The way east from an open gap may end at a shore that's far from the survey.
  @patch(if bank is :empty(_) and not @labels.has(bank) { :outside } else { bank }, probe)
}

fn Ground.patch(self, bank: Bank, probe: Segment) -> Patch? {
  label = try @labels.get(bank)
  if label != @labels[:outside] { return :enclosed(label) }
  var found: Patch? = none
  @open_gaps.each_near(Bounds { low: probe.from, high: probe.from }, gap => {
    if edges.winding_left_of(probe, gap.loops) < 0 { found = :open_gap(gap.position) }
  })

  found
}

// The patches on either side of a loose part of an area's edge.
pub fn Ground.patches_beside(self, segment: Segment) -> Set<Patch> {
  var patches = Set<Patch>()
  met = edges.meeting(segment, @surveyed)
  for part in edges.cut(segment, met) {
    contour = met.first_where(contour => contour.covers(part)) else continue
    patches.extend([part, part.reversed()].filter_map(probe => @patch_left_of(probe)))
    if met.any(other => other.crosses(part)) {
      patches.extend([0, 2].filter_map(count => @patch(Bank.of(contour, count), part.reversed())))
    }
  }

  patches
}

// Each pair of a patch of this ground and one of the later ground that have a spot in common.
pub fn Ground.shared_with(self, later: Ground) -> Set<(Patch, Patch)> {
  // Whatever two patches share has a corner, where contours either end or cross.
  var pairs = Set<(Patch, Patch)>(), parts = Set<Segment>()
  for contour in @surveyed.items {
    met = edges.meeting(contour, later.contours)
    parts.extend(edges.cut(contour, met))
    for other in met.filter(other => other.crosses(contour)) {
      for before in @patches_beside(contour) {
        pairs.extend(later.patches_beside(other).map(after => (before, after)))
      }
    }
  }

  for contour in later.surveyed.items {
    parts.extend(edges.cut(contour, edges.meeting(contour, @contours)))
  }

  for part in parts {
    for probe in [part, part.reversed()] {
      if @patch_left_of(probe) is some(before) and later.patch_left_of(probe) is some(after) {
        pairs.add((before, after))
      }
    }
  }

  pairs
}
