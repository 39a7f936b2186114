// Finds what can be seen from any part of an edge, along straight lines over open ground.
import ./beam { Beam, Wall }
import ./box_tree { BoxTree }
import ./geometry { Bounds, Point }
import ./headings { Fan, Heading }
import ./spans { Span, Spot }

// Some of the spans around the open ground, as a tree. An upright box wouldn't do for that, since a
// line that just clears a slanting coast passes through the box of every part of it.
pub type Rim {
  bounds: Bounds,
  hull: List<Spot>,  // a few corners that surround the spans
  chord: Wall?,      // joins the two ends, if the spans run on from one another
  headings: Fan?,    // none if they vary too much
  subtree: Subtree,
}

type Subtree = single(Span) | halves(Box<(Rim, Rim)>)

const max_hull_corners = 8

// The spans have the open ground on their right, and meet only at their ends.
pub fn Rim.new(spans: BoxTree<Span>) -> Rim {
  require not spans.items.is_empty()

  // The tree's order keeps the separate runs of one place together.
  var leaving = spans.items.group_by(span => span.from), in_order = List<Span>()
  for start in spans.items {
    var reached = start.from
    while edit leaving.get(reached) is some(choices) and choices.pop() is some(span) {
      in_order.push(span)
      reached = span.to
    }
  }

  Rim.of(in_order)
}

fn Rim.of(spans: [Span]) -> Rim {
  if spans is [span] {
    return Rim {
      bounds: span.bounds(),
      hull: [span.from, span.to],
      chord: Wall.of(span),
      headings: Fan.of(heading_of(span)),
      subtree: :single(span),
    }
  }

  (first, second) = (Rim.of(spans[..spans.size / 2]), Rim.of(spans[spans.size / 2..]))
  var chord: Wall? = none
  if (first.chord, second.chord) is (some(one), some(other)) and one.to == other.from {
    chord = Wall { from: one.from, to: other.to }
  }

  bounds = first.bounds.union(second.bounds)
  hull = convex_hull(first.hull + second.hull)
  Rim {
    bounds,
    hull: if hull.size <= max_hull_corners { hull } else { corners_of(bounds) },
    chord,
    headings: if second.headings is some(fan) { first.headings?.union(fan) } else { none },
    subtree: :halves(Box.of((first, second))),
  }
}

// This is exact, unlike the heading between the span's own ends.
fn heading_of(span: Span) -> Heading {
  Heading(Spot.of(span.segment.from), Spot.of(span.segment.to))
}

fn convex_hull(spots: [Spot]) -> List<Spot> {
  var hull = List<Spot>()
  for sweep in [spots.sorted(), spots.sorted().reversed()] {
    var side = List<Spot>()
    for spot in sweep {
      while side.last_items(2) is [from, to] and not Wall { from, to }.has_on_right(spot) {
        _ = side.pop()
      }

      side.push(spot)
    }

    hull.extend(side[1..])
  }

  hull
}

fn corners_of(bounds: Bounds) -> List<Spot> {
  Bounds { low, high } = bounds
  [low, Point { ..low, x: high.x }, high, Point { ..high, x: low.x }].map(point => Spot.of(point))
}

// Whether the source is in sight of a target that heads against it. They're all spans of this rim.
pub fn Rim.has_facing(self, source: Span, targets: Rim) -> Bool {
  // An obstacle is looked for just once, however many targets it hides.
  var beams: List<Beam> = [Beam.leaving(Wall.of(source))]
  while beams.pop() is some(beam) {
    aimed = targets.aim(beam, heading_of(source)) else continue
    obstacle = @obstacle(aimed, targets) else return true
    beams.extend(beam.split_by(obstacle))
  }

  false
}

// The lines that run into one of the spans that head against this heading, if any do.
fn Rim.aim(self, beam: Beam, heading: Heading) -> Beam? {
  if @headings is some(fan) and not fan.heads_against(heading) { return none }
  match @subtree {
    :single(span) => beam.stopped_by(Wall.of(span))
    :halves(_) if not beam.may_enter(@hull, @bounds) => none
    :halves(both) => both.0.aim(beam, heading) else both.1.aim(beam, heading)
  }
}

// A wall that some of the lines run into before their stop. A near one hides the most, so the
// search widens in steps.
fn Rim.obstacle(self, beam: Beam, targets: Rim) -> Wall? {
  Bounds { low, high } = @bounds
  var reach = 0
  loop {
    if @obstacle_within(reach, beam, targets) is some(wall) { return wall }
    if reach >= max(high.x - low.x, high.y - low.y) { return none }
    reach = 4 * reach + 1
  }
}

// A line that crosses a chord crosses one of its spans too. So the chord can stand for them all, if
// they're clear of the line's two ends.
fn Rim.obstacle_within(self, reach: Int, beam: Beam, targets: Rim) -> Wall? {
  home = beam.source.bounds()
  if @bounds.distance(home) > reach or not beam.may_enter(@hull, @bounds) { return none }
  if @chord is some(chord)
      and (@subtree is :single(_) or not (@bounds.meets(home) or targets.reaches(@bounds)))
      and beam.stop != chord
      and beam.stopped_by(chord) is not none {
    return chord
  }

  :halves(both) = @subtree else return none
  both.0.obstacle_within(reach, beam, targets) else both.1.obstacle_within(reach, beam, targets)
}

fn Rim.reaches(self, place: Bounds) -> Bool {
  if not @bounds.meets(place) { return false }
  :halves(both) = @subtree else return true
  both.0.reaches(place) or both.1.reaches(place)
}
