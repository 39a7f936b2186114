// What can be wrong with a part of an area's edge.
import ./box_tree { BoxTree, Marker }
import ./geometry { Bounded, Bounds }
import ./spans { Span, Spot }

pub type FlawKind = overlaps(Text) | lost_partner(Text) | borders_gap

// A part of one area's edge, and what's wrong with it.
pub data Flaw { area: Text, kind: FlawKind, span: Span }

pub Flaw is Bounded {
  fn bounds(self) -> Bounds { @span.bounds() }
}

// All of a flaw, apart from the segment that it's on.
pub fn Flaw.gist(self) -> (Str, read FlawKind, Spot, Spot) { (@area, @kind, @span.from, @span.to) }

// The spans of those flaws that are near this span. `index` has the flaws' positions.
pub fn spans_near(span: Span, flaws: [Flaw], index: BoxTree<Marker>) -> List<Span> {
  var near = List<Span>()
  index.each_near(span.bounds(), marker => near.push(flaws[marker.position].span))
  near
}

pub spec fn involves(flaws: [Flaw], area: Str) -> Bool {
  any flaw in flaws {
    flaw.area == area or (flaw.kind is :overlaps(other) | :lost_partner(other) and other == area)
  }
}

pub spec fn shares_area(flaws: [Flaw], others: [Flaw]) -> Bool {
  any area: Text { involves(flaws, area) and involves(others, area) }
}

// The areas that own these flaws, and those that they overlap or parted from.
pub fn areas_of(flaws: [Flaw]) -> Set<Text> {
  claim every area in result { involves(flaws, area) }

  var areas = Set<Text>()
  for flaw in flaws {
    areas.add(flaw.area)
    if flaw.kind is :overlaps(other) | :lost_partner(other) { areas.add(other) }
  }

  areas
}

// The flaws in one place.
pub data Finding { flaws: List<Flaw> = [] }
