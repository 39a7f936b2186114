// Groups flaws by place. Flaws that touch are in one place, and so are those that something ties
// together, such as the two banks of a channel.
import graph { UnionFind }
import ./atlas { Atlas }
import ./box_tree
import ./edges
import ./flaws { Finding, Flaw }
import ./geometry { Segment }
import ./spans { Spot }

// What puts flaws in one place, though they don't touch.
pub data Ties {
  ferries: List<(Spot, Spot)>,  // from a gap's islands to its other shores
  strokes: List<Segment>,       // those of one shift tie all the flaws that they meet
  labels: List<Size>,           // of each stroke's shift
  bridges: List<(Int, Int)>,    // the positions of a flaw, and of a stroke across a gap from it
}

pub fn group(flaws: [Flaw], ties: Ties, atlas: Atlas) -> List<Finding> {
  // No flaw has another's end or a crossing between its ends.
  var places = UnionFind.new(), first_at = Map<Spot, Size>()
  for at, flaw in flaws {
    for end in [flaw.span.from, flaw.span.to] {
      _ = places.union(at, first_at.get_or_insert(end, at))
    }
  }

  for (island, across) in ties.ferries { _ = places.union(first_at[island], first_at[across]) }
  touching = places.labels(flaws.size)
  apart = overlaps_apart(flaws, touching, atlas)

  // The shifts are numbered after the flaws.
  for (at, stroke) in ties.bridges {
    if not apart.has(touching[at]) { _ = places.union(at, flaws.size + ties.labels[stroke]) }
  }

  index = box_tree.index(ties.strokes)
  for at, flaw in flaws {
    if apart.has(touching[at]) { continue }
    index.each_near(flaw.span.bounds(), stroke => {
      if flaw.span.meets(ties.strokes[stroke.position]) {
        _ = places.union(at, flaws.size + ties.labels[stroke.position])
      }
    })
  }

  var findings = List<Finding>()
  for together in edges.grouped(flaws, places.labels(flaws.size)) {
    findings.push(Finding { flaws: together })
  }

  findings
}

// The labels of the overlaps that have an edge in common with flaws that they don't touch. No
// stroke joins those, though it may run all along that edge.
fn overlaps_apart(flaws: [Flaw], labels: [Size], atlas: Atlas) -> Set<Size> {
  var overlaps = Set<Size>()
  for at, flaw in flaws {
    if flaw.kind is :overlaps(_) { overlaps.add(labels[at]) }
  }

  if overlaps.is_empty() or labels.all(label => label == labels[0]) { return Set() }
  var first_on = Map<(Text, Segment), Size>(), sharing = Set<Size>()
  for at, Flaw { area, span, .. } in flaws {
    outline = atlas.outline(area) else panic("it has a flaw")
    first = first_on.get_or_insert((area, outline.edges_along(span)[0].segment), labels[at])
    if first != labels[at] { sharing.extend([first, labels[at]]) }
  }

  overlaps.intersection(sharing)
}
