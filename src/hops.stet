// Helps to decide where a fault has gone, when none of its edges or its ground is left.
import ./atlas { Atlas, Revision }
import ./box_tree { BoxTree, Marker }
import ./edges
import ./flaws { Flaw }
import ./geometry { Bounds, Point, Segment, max_coordinate }

// One area's edits to the rings that it has both before and after them. Each has its ring's label.
pub type RingEdits { edits: List<(Segment, Size)>, index: BoxTree<Marker> }

pub fn RingEdits.new(revision: Revision, atlas: Atlas) -> RingEdits {
  (loops, gained) = (revision.loops(), Set.of(revision.gained))
  drawn = atlas.outline(revision.area)?.edges.items else []
  labels = edges.cluster_labels(loops + drawn)
  var before = Set.of(labels[revision.gained.size..loops.size]), after = Set<Size>()
  for at, edge in drawn {
    after.add(labels[loops.size + at])
    if not gained.has(edge) { before.add(labels[loops.size + at]) }
  }

  edits = List
    .filled_by(loops.size, at => (loops[at], labels[at]))
    .filter(((_, ring)) => before.has(ring) and after.has(ring))
  RingEdits { index: box_tree.index(edits.map(((edge, _)) => edge)), edits }
}

// Those of the rings that were edited at these flaws.
pub fn RingEdits.rings_at(self, flaws: [Flaw]) -> Set<Size> {
  var rings = Set<Size>()
  for flaw in flaws {
    @index.each_near(flaw.span.bounds(), marker => {
      (edge, ring) = @edits[marker.position]
      if flaw.span.meets(edge) { rings.add(ring) }
    })
  }

  rings
}

// Gives each of the `targets` at most one of the `sources`, by their positions. The nearest pairs
// come first, and then the earliest sources. The search widens in steps.
pub fn pair_nearest(
  sources: [Bounds],
  targets: [Bounds],
  may_pair: fn(Int, Int) -> Bool,
) -> Map<Int, Int> {
  claim every target, source in result {
    0 <= source < sources.size and 0 <= target < targets.size and may_pair(source, target)
  }

  var paired = Map<Int, Int>(), reach = 0
  var is_used = List.filled(sources.size, false), is_taken = List.filled(targets.size, false)
  if sources.is_empty() or targets.is_empty() { return paired }
  (index, all) = (box_tree.index(targets), geometry.extent(sources + targets))
  loop {
    invariant every target, source in paired {
      0 <= source < sources.size and 0 <= target < targets.size and may_pair(source, target)
    }

    var pairs = List<(Int, Int)>()
    for source, place in sources {
      if is_used[source] { continue }
      index.each_near(widened(place, reach), target => {
        if not is_taken[target.position] { pairs.push((source, target.position)) }
      })
    }

    pairs.retain(pair => may_pair(pair.0, pair.1))
    pairs.sort_by(((source, target)) => (sources[source].distance(targets[target]), source, target))
    for (source, target) in pairs {
      invariant every to, from in paired {
        0 <= from < sources.size and 0 <= to < targets.size and may_pair(from, to)
      }

      if is_used[source] or is_taken[target] { continue }
      is_used[source] = true
      is_taken[target] = true
      paired[target] = source
    }

    is_done = paired.size == min(sources.size, targets.size)
    if is_done or reach >= max(all.high.x - all.low.x, all.high.y - all.low.y) { return paired }
    reach = 4 * reach + 1
  }
}

// It stops at the limit of the coordinates, beyond which there's nothing to find.
fn widened(place: Bounds, by: Int) -> Bounds {
  Bounds {
    low: Point {
      x: max(place.low.x - by, -max_coordinate),
      y: max(place.low.y - by, -max_coordinate),
    },
    high: Point {
      x: min(place.high.x + by, max_coordinate),
      y: min(place.high.y + by, max_coordinate),
    },
  }
}
