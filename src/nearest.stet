// Pairs up two sets of places, the nearest first.
import ./box_tree
import ./geometry { Bounds, Point, max_coordinate }

// Gives each of the `targets` at most one of the `sources`, by their positions. The nearest pairs
// come first, and then the earliest sources. The search widens in steps.
pub fn pair_up(
  sources: [Bounds],
  targets: [Bounds],
  may_pair: fn(Int, Int) -> Bool,
) -> Map<Int, Int> {
  claim every target, source in result {
    0 <= source < sources.size and 0 <= target < targets.size and may_pair(source, target)
  }

  var paired = Map<Int, Int>(), reach = 0
  var is_used = List.filled(sources.size, false), is_taken = List.filled(targets.size, false)
  if sources.is_empty() or targets.is_empty() { return paired }
  (index, all) = (box_tree.index(targets), geometry.extent(sources + targets))
  loop {
    invariant every target, source in paired {
      0 <= source < sources.size and 0 <= target < targets.size and may_pair(source, target)
    }

    var pairs = List<(Int, Int)>()
    for source, place in sources {
      if is_used[source] { continue }
      index.each_near(widened(place, reach), target => {
        if not is_taken[target.position] { pairs.push((source, target.position)) }
      })
    }

    pairs.retain(pair => may_pair(pair.0, pair.1))
    pairs.sort_by(((source, target)) => (sources[source].distance(targets[target]), source, target))
    for (source, target) in pairs {
      invariant every to, from in paired {
        0 <= from < sources.size and 0 <= to < targets.size and may_pair(from, to)
      }

      if is_used[source] or is_taken[target] { continue }
      is_used[source] = true
      is_taken[target] = true
      paired[target] = source
    }

    is_done = paired.size == min(sources.size, targets.size)
    if is_done or reach >= max(all.high.x - all.low.x, all.high.y - all.low.y) { return paired }
    reach = 4 * reach + 1
  }
}

// It stops at the limit of the coordinates, beyond which there's nothing to find.
fn widened(place: Bounds, by: Int) -> Bounds {
  Bounds {
    low: Point {
      x: max(place.low.x - by, -max_coordinate),
      y: max(place.low.y - by, -max_coordinate),
    },
    high: Point {
      x: min(place.high.x + by, max_coordinate),
      y: min(place.high.y + by, max_coordinate),
    },
  }
}
