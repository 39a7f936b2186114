// Decides which of the saves that were checked together a notice should name.
import ./atlas { Revision }
import ./box_tree { BoxTree }
import ./edges
import ./flaws { Finding, Flaw, areas_of }
import ./geometry { Segment }
import ./ledger { Save, in_order }
import ./names

// The areas whose revisions opened each of these new faults.
pub fn culprits(opened: [Finding], revisions: [Revision]) -> List<Set<Text>> {
  var areas = List.filled(opened.size, Set<Text>())
  var flaws = List<(Int, Flaw)>()
  for at, finding in opened { flaws.extend(finding.flaws.map(flaw => (at, copy flaw))) }

  index = box_tree.index(flaws.map(((_, flaw)) => flaw.span))
  for revision in revisions {
    place = geometry.extent(revision.loops())
    if not index.any_near(place, _ => true) { continue }
    loops = BoxTree.new(revision.loops())
    index.each_near(place, marker => {
      (at, flaw) = flaws[marker.position]
      if not areas[at].has(revision.area) and spoils(revision.area, loops, flaw) {
        areas[at].add(revision.area)
      }
    })
  }

  for at, finding in opened {
    if areas[at].is_empty() { areas[at] = areas_of(finding.flaws) }
  }

  areas
}

// Whether a revision of this area, with these loops, drew the flawed edge, took the ground behind
// it, or gave up ground that's now empty in front of it.
fn spoils(area: Str, loops: BoxTree<Segment>, flaw: Flaw) -> Bool {
  counts_losses = flaw.area == area or flaw.kind is not :overlaps(_)
  flaw.span.cut(flaw.span.meeting(loops)).any(part => {
    edges.winding_left_of(part, loops) > 0
      or (counts_losses and edges.winding_left_of(part.reversed(), loops) < 0)
  })
}

// The saves of these areas. If there are none, another area was the cause, as when a new one fills
// a gap, and it may have been any that was saved. A frame may have come with its folder's save too.
pub fn saves_of(areas: Set<Text>, saves: Map<Text, Save>) -> List<Save> {
  var own = areas.keys().filter_map(area => copy saves.get(area))
  if areas.has(names.frame) and saves.has(names.frame) and saves.get(names.itself) is some(save) {
    own.push(save)
  }

  in_order(if own.is_empty() { saves.values() } else { own })
}
