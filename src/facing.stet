// Decides whether two areas face each other across ground that was given up.
import ./atlas { Stretch }
import ./box_tree { BoxTree }
import ./edges
import ./geometry { Bounded, Point, Segment }

// Takes the stretches beside that ground, and the loops that go clockwise around it.
pub fn has_facing_areas(stretches: [Stretch], loops: BoxTree<Segment>) -> Bool {
  banks = BoxTree.new(stretches.map(stretch => stretch.segment))
  var earlier = List<Segment>()
  for _, own in stretches.group_by(stretch => copy stretch.area) {
    for Stretch { segment, .. } in own {
      faced = earlier.filter(other => other.faces(segment))
      if [segment.from, segment.to].any(eye => sees_any(eye, faced, banks, loops)) { return true }
    }

    earlier.extend(own.map(stretch => stretch.segment))
  }

  false
}

// Whether a straight line over the given-up ground leads to an end of any of the targets.
fn sees_any(
  eye: Point,
  targets: [Segment],
  banks: BoxTree<Segment>,
  loops: BoxTree<Segment>,
) -> Bool {
  // What hides one target usually hides the next, so it's tried first.
  var screens = List<Segment>()
  for target in targets {
    for end in [target.from, target.to] {
      line = Segment { from: eye, to: end }
      if end == eye { return true }
      if screens.any(screen => screen.crosses(line)) { continue }
      if first_crossed(line, loops) is some(screen) {
        screens.insert(0, screen)
      } else if not banks.any_near(line.bounds(), bank => blocks(bank, line))
          and is_over_lost_ground(line, loops) {
        return true
      }
    }
  }

  false
}

// A line that crosses no loop may still leave that ground at a corner.
fn is_over_lost_ground(line: Segment, loops: BoxTree<Segment>) -> Bool {
  edges.cut(line, edges.meeting(line, loops)).all(part => {
    [part, part.reversed()].any(way => edges.winding_left_of(way, loops) < 0)
  })
}

fn first_crossed(line: Segment, loops: BoxTree<Segment>) -> Segment? {
  var first: Segment? = none
  loops.each_near(line.bounds(), edge => {
    if edge.crosses(line) and not (first is some(other) and line.reaches_before(other, edge)) {
      first = edge
    }
  })

  first
}

fn blocks(bank: Segment, line: Segment) -> Bool {
  bank.crosses(line) or line.has_between_ends(bank.from) or line.has_between_ends(bank.to)
}
