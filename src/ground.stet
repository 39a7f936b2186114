// Divides faulty ground, which is in a gap or in several areas, into connected patches. A fault's
// flaws are only its rim, so this is how to tell that its middle is still there.
import graph { UnionFind }
import ./box_tree { BoxTree, Marker }
import ./edges
import ./gaps
import ./geometry { Bounds, Segment }
import ./loops { Figure, Loops }
import ./spans { Span, Spot }

// Names a patch of one Ground. Patches that touch only at a point are separate.
pub type Patch = enclosed(Size) | open_gap(Size)

// The outside of the map, or the ground that has no area, or more than one, beside a contour
// from one crossing to the next.
type Flank = outside | empty(Spot, Spot) | crowded(Spot, Spot)

fn Flank.of(part: Span, area_count: Int) -> Flank {
  (first, last) = part.ends_in_order()
  if area_count == 0 { :empty(first, last) } else { :crowded(first, last) }
}

// The map at one check. Empty ground that's joined to the outside is faulty only where one of the
// sets of loops in `given_up` goes clockwise around it.
pub data Terrain { contours: List<Segment> = [], given_up: List<List<Segment>> = [] }

pub type Ground {
  contours: Loops,
  surveyed: BoxTree<Segment>,       // the contours whose flanks have labels
  parts: Map<Segment, List<Span>>,  // of each of those, cut at its crossings
  labels: Map<Flank, Size>,         // the same for all the flanks of a patch
  open_gaps: List<Figure>,          // each goes clockwise around ground that was given up
  open_gap_index: BoxTree<Marker>,
}

// Finds the patches that reach into these places. A whole map would take too long for each save.
pub fn Ground.new(terrain: Terrain, places: [Bounds]) -> Ground {
  contours = Loops.new(copy terrain.contours)
  var survey = Survey { patches: UnionFind.new() }
  survey.link(:outside, :outside)
  for place in places { survey.enter(place, contours) }
  while survey.waiting.pop() is some(contour) {
    if survey.visited.add(contour) { survey.visit(contour, contours) }
  }

  survey.link_corners()
  labels = survey.patches.labels(survey.numbers.size)
  open_gaps = terrain.given_up.map(segments => Figure.new(segments))
  Ground {
    contours,
    surveyed: BoxTree.new(survey.visited.keys()),
    parts: survey.parts,
    labels: Map.of_pairs(survey.numbers.map((flank, number) => (flank, labels[number]))),
    open_gap_index: box_tree.index(open_gaps),
    open_gaps,
  }
}

// A walk from contour to contour, which joins up their flanks.
type Survey {
  waiting: List<Segment> = [],
  visited: Set<Segment> = Set(),
  parts: Map<Segment, List<Span>> = Map(),
  spokes: Map<Spot, List<Span>> = Map(),  // the parts that leave each spot, whichever way they run
  faulty: List<(Span, Int)> = [],  // those with faulty ground on the left, and its count of areas
  numbers: Map<Flank, Size> = Map(),
  patches: UnionFind,
}

fn Survey.enter(edit self, place: Bounds, contours: Loops) {
  contours.segments.each_near(place, contour => @waiting.push(contour))

  // The place may be wholly inside a patch.
  diagonal = Segment { from: place.low, to: place.high }
  if contours.winding_left_of(diagonal) != 1
      and edges.first_east_of(diagonal, contours.segments) is some(rim) {
    @waiting.push(rim)
  }
}

// Two flanks are of one patch if one is due east of the other. That joins an island's rim to the
// rim around it.
fn Survey.visit(edit self, contour: Segment, contours: Loops) {
  met = edges.meeting(contour, contours.segments)
  @waiting.extend(met)
  parts = @parts.get_or_insert_by(contour, () => Span.of(contour).cut(met))
  for spoke in parts + parts.map(part => part.reversed()) {
    @spokes.get_or_insert(spoke.from, []).push(spoke)
    area_count = contours.winding_left_of(spoke)
    if area_count == 1 { continue }
    @faulty.push((spoke, area_count))
    var across = Flank.outside
    if edges.first_east_of(spoke, contours.segments) is some(east) {
      theirs = @parts.get_or_insert_by(
        east,
        () => Span.of(east).cut(edges.meeting(east, contours.segments)),
      )
      across = Flank.of(edges.part_east_of(spoke, theirs), area_count)
      @waiting.push(east)
    }

    @link(Flank.of(spoke, area_count), across)
  }
}

// So are two flanks that meet at a crossing or a corner.
fn Survey.link_corners(edit self) {
  for (spoke, area_count) in replace(edit @faulty, []) {
    others = @spokes[spoke.from].filter(other => other != spoke)
    if gaps.sharpest_right(spoke.reversed(), others) is some(next) {
      @link(Flank.of(spoke, area_count), Flank.of(next, area_count))
    }
  }
}

fn Survey.link(edit self, one: Flank, other: Flank) {
  for flank in [one, other] { _ = @numbers.get_or_insert(flank, @numbers.size) }
  _ = @patches.union(@numbers[one], @numbers[other])
}

// The patch just past the start of the probe and just to its left, or none if that spot is sound.
pub fn Ground.patch_left_of(self, probe: Span) -> Patch? {
  area_count = @contours.winding_left_of(probe)
  if area_count == 1 { return none }
  east = edges.first_east_of(probe, @contours.segments) else return @patch(:outside, probe)
  if @parts.get(east) is some(parts) {
    flank = Flank.of(edges.part_east_of(probe, parts), area_count)
    if @labels.has(flank) { return @patch(flank, probe) }
  }

  // The way east from an open gap may end at a shore that's far from the survey.
  if area_count == 0 { @patch(:outside, probe) } else { none }
}

fn Ground.patch(self, flank: Flank, probe: Span) -> Patch? {
  label = @labels[flank]
  if label != @labels[:outside] { return :enclosed(label) }
  var found: Patch? = none
  start = probe.from.floor()
  @open_gap_index.each_near(Bounds { low: start, high: start }, gap => {
    if edges.winding_left_of(probe, @open_gaps[gap.position].segments) < 0 {
      found = :open_gap(gap.position)
    }
  })

  found
}

// The edges of any patch that meet this span.
fn Ground.rims_meeting(self, span: Span) -> List<Segment> {
  var met = span.meeting(@contours.segments)
  @open_gap_index.each_near(span.bounds(), gap => {
    met.extend(span.meeting(@open_gaps[gap.position].segments))
  })

  met
}

// The patches on either side of a loose part of an area's edge.
pub fn Ground.patches_beside(self, span: Span) -> Set<Patch> {
  along =
    span.meeting(@surveyed).map(contour => Span.of(contour)).filter(own => own.runs_with(span))
  if along.is_empty() { return Set() }
  index = BoxTree.new(along)
  parts = span.cut(@rims_meeting(span))
    .filter(part => index.any_near(part.bounds(), own => own.covers(part)))
  Set.of((parts + parts.map(part => part.reversed())).filter_map(probe => @patch_left_of(probe)))
}

// Each pair of a patch of this ground and one of the later ground that have a spot in common.
pub fn Ground.shared_with(self, later: Ground) -> Set<(Patch, Patch)> {
  // Whatever two patches share has a corner, where their edges either end or cross.
  var pairs = Set<(Patch, Patch)>()
  for contour in Set.of(@surveyed.items + later.surveyed.items) {
    whole = Span.of(contour)
    for part in whole.cut(@rims_meeting(whole) + later.rims_meeting(whole)) {
      for probe in [part, part.reversed()] {
        if @patch_left_of(probe) is some(before) and later.patch_left_of(probe) is some(after) {
          pairs.add((before, after))
        }
      }
    }
  }

  pairs
}
