// Keeps the strokes true to the ground, when an area gives back ground that one of its saves took.
//
// Giving it back draws the reverse of the strokes that took it, and usually the two cancel out, as
// they should. There are two cases in which they need correcting:
// - The strokes that took it have expired, so there's nothing to cancel. An undoing would seem to
//   give up ground, and might be taken for a gap. So they're kept, and brought back by the undoing.
// - They haven't expired, and the area draws back from a border but keeps some of the ground.
//   That's no undoing, and opens a gap. Canceling would hide it, as if its ground had never been
//   covered. So the retreat is counted twice. If the rest is given back later, the second count is
//   taken off.
import ./box_tree { BoxTree }
import ./edges
import ./geometry { Bounds, Segment }
import ./loops { Figure }

// For the ground that one save took in one place.
pub type Correction { expired: List<Segment> = [], doubled: List<Segment> = [] }

pub fn Correction.new() -> Correction { Correction {} }

// Takes the strokes of a shift that has expired with this ground in it.
pub fn Correction.keep_expired(edit self, strokes: [Segment]) { @expired.extend(strokes) }

// Takes a later save's `changes`, which leave the area with some of the ground that it took at this
// place. `bared` has the borders there whose loss would be hidden. Returns the strokes to add,
// which are those of each change that draws back from one, or that reworks such a retreat.
pub fn Correction.double_retreats(
  edit self,
  place: Bounds,
  changes: BoxTree<Figure>,
  bared: [Segment],
) -> List<Segment> {
  reopened = BoxTree.new(edges.reversed(bared + @doubled))
  var retreats = List<Segment>()
  changes.each_near(place, change => {
    if edges.run_along(change.segments.items, reopened) { retreats.extend(change.segments.items) }
  })

  @doubled = edges.net_of(@doubled + retreats)
  retreats
}

// The strokes to add, once all the ground has been given back.
pub fn Correction.for_undoing(self) -> List<Segment> { @expired + edges.reversed(@doubled) }
