// Divides faulty ground, which is in a gap or in several areas, into connected patches. A fault's
// flaws are only its rim, so this is how to tell that its middle is still there.
import graph { UnionFind }
import ./box_tree { BoxTree }
import ./edges
import ./gaps
import ./geometry { Bounded, Bounds, Point, Segment }

// Names a patch of one Ground. Patches that touch only at a point are separate.
pub type Patch = enclosed(Size) | open_gap(Size)

// The outside of the map, or the ground beside a contour that has no area, or more than one.
type Bank = outside | empty(Segment) | crowded(Segment)

fn Bank.of(contour: Segment, area_count: Int) -> Bank {
  either_way = min(contour, contour.reversed())
  if area_count == 0 { :empty(either_way) } else { :crowded(either_way) }
}

// Loops that go clockwise around ground that was given up.
data OpenGap { position: Size, loops: BoxTree<Segment> }

OpenGap is Bounded {
  fn bounds(self) -> Bounds { @loops.extent() else panic("a gap has a rim") }
}

pub type Ground {
  contours: BoxTree<Segment>,
  labels: Map<Bank, Size>,  // the same for all the banks of a patch
  open_gaps: BoxTree<OpenGap>,
}

// Takes an atlas's contours. Empty ground that's joined to the outside is faulty only where one of
// the sets of loops in `given_up` goes clockwise around it.
pub fn Ground.new(take contours: List<Segment>, given_up: [List<Segment>]) -> Ground {
  tree = BoxTree.new(contours)
  open_gaps = List.filled_by(given_up.size, position => {
    OpenGap { position, loops: BoxTree.new(given_up[position]) }
  })

  Ground { labels: label_banks(tree), contours: tree, open_gaps: BoxTree.new(open_gaps) }
}

fn label_banks(contours: BoxTree<Segment>) -> Map<Bank, Size> {
  var numbers = Map<Bank, Size>(), patches = UnionFind.new()
  numbers[:outside] = 0
  each_link(contours, (one, other) => {
    for bank in [one, other] { _ = numbers.get_or_insert(bank, numbers.size) }
    _ = patches.union(numbers[one], numbers[other])
  })

  labels = patches.labels(numbers.size)
  Map.of_pairs(numbers.map((bank, number) => (bank, labels[number])))
}

// Two banks are of one patch if they meet at a corner or a crossing, or if one is due east of the
// other. That last joins an island's rim to the rim around it.
fn each_link(contours: BoxTree<Segment>, link: fn(Bank, Bank)) {
  var corners = Map<Point, List<Segment>>()
  for contour in contours.items {
    corners.get_or_insert(contour.from, []).push(contour)
    corners.get_or_insert(contour.to, []).push(contour.reversed())
    for other in crossing(contour, contours) {
      for area_count in [0, 2] {
        link(Bank.of(contour, area_count), Bank.of(other, area_count))
      }
    }
  }

  for _, spokes in corners {
    for spoke in spokes {
      area_count = edges.winding_left_of(spoke, contours)
      if area_count == 1 { continue }
      bank = Bank.of(spoke, area_count)
      link(bank, bank_east_of(spoke, area_count, contours))
      others = spokes.filter(other => other != spoke)
      if gaps.sharpest_right(spoke.reversed(), others) is some(next) {
        link(bank, Bank.of(next, area_count))
      }
    }
  }
}

fn crossing(segment: Segment, contours: BoxTree<Segment>) -> List<Segment> {
  edges.meeting(segment, contours).filter(other => other.crosses(segment))
}

fn bank_east_of(probe: Segment, area_count: Int, contours: BoxTree<Segment>) -> Bank {
  edges.first_east_of(probe, contours).map(contour => Bank.of(contour, area_count)) else :outside
}

// The patch just past the start of the probe and just to its left, or none if that spot is sound.
pub fn Ground.patch_left_of(self, probe: Segment) -> Patch? {
  area_count = edges.winding_left_of(probe, @contours)
  if area_count == 1 { return none }
  @patch(bank_east_of(probe, area_count, @contours), probe)
}

fn Ground.patch(self, bank: Bank, probe: Segment) -> Patch? {
  label = try @labels.get(bank)
  if label != @labels[:outside] { return :enclosed(label) }
  var found: Patch? = none
  @open_gaps.each_near(Bounds { low: probe.from, high: probe.from }, gap => {
    if edges.winding_left_of(probe, gap.loops) < 0 { found = :open_gap(gap.position) }
  })

  found
}

// The patches on either side of a loose part of an area's edge.
pub fn Ground.patches_beside(self, segment: Segment) -> Set<Patch> {
  var patches = Set<Patch>()
  met = edges.meeting(segment, @contours)
  for part in edges.cut(segment, met) {
    for contour in met.filter(contour => contour.covers(part)) {
      patches.extend([0, 2].filter_map(count => @patch(Bank.of(contour, count), part.reversed())))
    }
  }

  patches
}

// Each pair of a patch of this ground and one of the later ground that have a spot in common.
pub fn Ground.shared_with(self, later: Ground) -> Set<(Patch, Patch)> {
  // Whatever two patches share has a corner, where contours either end or cross.
  var pairs = Set<(Patch, Patch)>(), parts = Set<Segment>()
  for contour in @contours.items {
    parts.extend(edges.cut(contour, edges.meeting(contour, later.contours)))
    for other in crossing(contour, later.contours) {
      for before in @patches_beside(contour) {
        pairs.extend(later.patches_beside(other).map(after => (before, after)))
      }
    }
  }

  for contour in later.contours.items {
    parts.extend(edges.cut(contour, edges.meeting(contour, @contours)))
  }

  for part in parts {
    for probe in [part, part.reversed()] {
      if @patch_left_of(probe) is some(before) and later.patch_left_of(probe) is some(after) {
        pairs.add((before, after))
      }
    }
  }

  pairs
}
