// Finds borders that have come apart from end to end. One of the areas may have gone so far that it
// has no edge beside the ground that was given up, so this goes by where the border was.
import ./atlas { Atlas, Revision, new_names, shores_of }
import ./box_tree { BoxTree }
import ./gaps
import ./geometry { Bounded, Bounds, Segment }
import ./loops { Loops }
import ./spans { Span }

// An edge that an area had, with ground behind it that's been given up.
data FormerEdge { area: Text, segment: Segment }

FormerEdge is Bounded {
  fn bounds(self) -> Bounds { @segment.bounds() }
}

pub type Partings { former_edges: List<FormerEdge> = [] }

pub fn Partings.new() -> Partings { Partings {} }

// The atlas has just had these revisions, and `loops` go clockwise around the given-up ground. For
// each area that no longer has a shore in common with a neighbor, this returns the edges that the
// neighbor had along their border.
pub fn Partings.update(
  edit self,
  atlas: Atlas,
  revisions: [Revision],
  loops: Loops,
) -> Map<Text, List<Segment>> {
  renamed = new_names(revisions)
  for edit former in @former_edges {
    if renamed.get(former.area) is some(name) { former.area = name }
  }

  // Most of a large edit is inland.
  for Revision { area, lost, .. } in revisions {
    if atlas.is_loose(area) {
      @former_edges.extend(lost.map(segment => FormerEdge { area, segment }))
    }
  }

  @former_edges.retain(former => {
    not loops.banks_of(Span.of(former.segment.reversed())).is_empty()
  })

  var borders = List<(Text, FormerEdge)>(), parted = Map<Text, List<Segment>>()
  index = BoxTree.new(copy @former_edges)
  for FormerEdge { area, segment } in @former_edges {
    index.each_near(segment.bounds(), other => {
      if other.area != area and other.segment.runs_against(segment) { borders.push((area, other)) }
    })
  }

  if borders.is_empty() { return parted }
  circuits = circuits_by_area(atlas)
  for (area, other) in borders {
    own = circuits.get(area) else continue
    others = circuits.get(other.area) else continue
    if not own.has_any(others) { parted.get_or_insert(area, []).push(other.segment) }
  }

  parted
}

// The numbers of the coasts, and of the rims of gaps, that each area has a part in.
fn circuits_by_area(atlas: Atlas) -> Map<Text, Set<Int>> {
  var owners = Map<Span, List<Text>>(), numbers = Map<Text, Set<Int>>()
  for stretch in atlas.loose_stretches() {
    for shore in shores_of(atlas.parts(stretch)) {
      owners.get_or_insert(shore, []).push(stretch.area)
    }
  }

  found = gaps.circuits(owners.keys())
  for number, circuit in found.coasts + found.rims {
    for shore in circuit {
      for area in owners[shore] { numbers.get_or_insert(area, Set()).add(number) }
    }
  }

  numbers
}
