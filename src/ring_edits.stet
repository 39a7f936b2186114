// Finds which of an area's rings a revision has edited, and where.
import ./atlas { Atlas, Revision }
import ./box_tree { BoxTree, Marker }
import ./edges
import ./flaws { Flaw }
import ./geometry { Segment }

// One area's edits to the rings that it has both before and after them. Each has its ring's label.
pub type RingEdits { edits: List<(Segment, Size)>, index: BoxTree<Marker> }

pub fn RingEdits.new(revision: Revision, atlas: Atlas) -> RingEdits {
  (loops, gained) = (revision.loops(), Set.of(revision.gained))
  drawn = atlas.outline(revision.area)?.edges.items else []
  labels = edges.cluster_labels(loops + drawn)
  var before = Set.of(labels[revision.gained.size..loops.size]), after = Set<Size>()
  for at, edge in drawn {
    after.add(labels[loops.size + at])
    if not gained.has(edge) { before.add(labels[loops.size + at]) }
  }

  edits = List
    .filled_by(loops.size, at => (loops[at], labels[at]))
    .filter(((_, ring)) => before.has(ring) and after.has(ring))
  RingEdits { index: box_tree.index(edits.map(((edge, _)) => edge)), edits }
}

// Those of the rings that were edited at these flaws.
pub fn RingEdits.rings_at(self, flaws: [Flaw]) -> Set<Size> {
  var rings = Set<Size>()
  for flaw in flaws {
    @index.each_near(flaw.span.bounds(), marker => {
      (edge, ring) = @edits[marker.position]
      if flaw.span.meets(edge) { rings.add(ring) }
    })
  }

  rings
}
