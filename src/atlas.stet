// All the areas' outlines, and the stretches of their edges that have no partner.
import ./box_tree { BoxTree, Marker }
import ./edges
import ./geometry { Bounds, Segment }
import ./outline { Outline }
import ./spans { Span }

// Part of an area's edge that has no partner, or that another area claims too. Unless it overlaps
// other areas, there's empty ground on its right: either a gap, or the outside of the map.
pub data Stretch { area: Text, segment: Segment, overlapped: List<Text> = [] }

// Part of a stretch, from one crossing to the next. A shore has empty ground on its right.
pub data Part { span: Span, overlapped: List<Text> = [], is_shore: Bool }

// How one area's outline changed.
pub data Revision {
  area: Text,
  existed: Bool,
  exists: Bool,
  gained: List<Segment>,
  lost: List<Segment>,
}

// The change as closed loops. A matching edit next door has just the opposite ones.
pub fn Revision.loops(self) -> List<Segment> { @gained + @lost.map(edge => edge.reversed()) }

// The new name of each area that's removed, while another is created with the same outline.
pub fn new_names(revisions: [Revision]) -> Map<Text, Text> {
  var removed = Map<List<Segment>, Text>(), names = Map<Text, Text>()
  for Revision { area, exists, lost, .. } in revisions {
    if not exists { removed[lost.sorted()] = area }
  }

  if removed.is_empty() { return names }
  for Revision { area, existed, gained, .. } in revisions {
    if not existed and removed.swap_remove(gained.sorted()) is some(former) { names[former] = area }
  }

  names
}

fn compare(area: Str, before: read Outline?, after: read Outline?) -> Revision {
  change = edges.net(
    (after?.edges.items else []).map(edge => (edge, true))
      + (before?.edges.items else []).map(edge => (edge.reversed(), false))
  )
  Revision {
    area,
    existed: before is not none,
    exists: after is not none,
    gained: change.filter_map(((edge, is_new)) => if is_new { edge } else { none }),
    lost: change.filter_map(((edge, is_new)) => if is_new { none } else { edge.reversed() }),
  }
}

pub type Atlas {
  outlines: Map<Text, Outline> = Map(),
  index: BoxTree<Marker>,  // by position in `outlines`
  loose: Map<Text, List<Stretch>> = Map(),
}

pub fn Atlas.new(take outlines: Map<Text, Outline>) -> Atlas {
  var atlas = Atlas { index: index_of(outlines), outlines }
  for area in atlas.outlines.keys() { atlas.recheck(area) }
  atlas
}

fn index_of(outlines: Map<Text, Outline>) -> BoxTree<Marker> {
  BoxTree.new(List.filled_by(outlines.size, position => {
    Marker { position, place: outlines.value_at(position).bounds() }
  }))
}

// Replaces or removes outlines, and rechecks the areas around them. An outline that still has the
// same shape gets no revision.
pub fn Atlas.revise(edit self, take saved: List<(Text, Outline?)>) -> List<Revision> {
  spec is_idle = every (area, outline) in old saved { (old self).outline(area) == outline }
  claim if is_idle { identical(self, old self) and result.is_empty() }
  claim every area: Text { @has_saved(area, old saved, old self) }

  // No change goes unreported, or the borders wouldn't be checked.
  claim if result.is_empty() { identical(self, old self) }

  var revisions = List<Revision>()
  for at, (area, outline) in take saved {
    invariant every name: Text { @has_saved(name, (old saved)[..at], old self) }
    invariant if is_idle { identical(self, old self) and revisions.is_empty() }

    if @outlines.get(area) == outline { continue }
    revisions.push(compare(area, @outlines.get(area), outline))
    if take outline is some(drawn) {
      @outlines[area] = drawn
    } else {
      @outlines.swap_remove(area)
      @loose.swap_remove(area)
    }
  }

  if not revisions.is_empty() { @recheck_around(revisions) }
  revisions
}

// The area has an outline that it was saved with, or else the one that it had.
spec fn Atlas.has_saved(self, area: Str, saved: [(Text, Outline?)], earlier: Atlas) -> Bool {
  if saved.any(entry => entry.0 == area) {
    saved.any(entry => entry.0 == area and @outlines.get(area) == entry.1)
  } else {
    @outlines.get(area) == earlier.outlines.get(area)
  }
}

fn Atlas.recheck_around(edit self, revisions: [Revision]) {
  @index = index_of(@outlines)
  var affected = Set<Text>()
  for revision in revisions {
    place = geometry.extent(revision.loops())
    if revision.exists { affected.add(revision.area) }
    @index.each_near(place, marker => { affected.add(@outlines.key_at(marker.position)) })
  }

  for area in affected { @recheck(area) }
}

fn Atlas.recheck(edit self, area: Str) {
  stretches = @outlines[area].edges.items.flat_map(edge => @loose_parts(area, edge))
  if stretches.is_empty() { @loose.swap_remove(area) } else { @loose[area] = stretches }
}

fn Atlas.loose_parts(self, area: Str, edge: Segment) -> List<Stretch> {
  others = BoxTree.new(@edges_meeting(area, edge))
  edges.cut(edge, others.items).filter_map(segment => {
    has_partner = others.any_near(segment.bounds(), other => other.covers(segment.reversed()))
    has_rival = others.any_near(segment.bounds(), other => other.covers(segment))
    if has_partner and not has_rival { none } else { @stretch(area, segment) }
  })
}

// Describes a part of the area's edge that's known to be loose.
pub fn Atlas.stretch(self, area: Str, segment: Segment) -> Stretch {
  var overlapped = List<Text>()
  @each_neighbor(area, segment.bounds(), (name, neighbor) => {
    if neighbor.overlaps(segment) { overlapped.push(name) }
  })

  Stretch { area, segment, overlapped: overlapped.sorted() }
}

pub fn Atlas.parts(self, stretch: Stretch) -> List<Part> {
  Stretch { area, segment, overlapped } = stretch
  if overlapped.is_empty() { return [Part { span: Span.of(segment), is_shore: true }] }
  met = @edges_meeting(area, segment)
  rival_count = met.count(other => other.covers(segment))
  has_partner = met.any(other => other.runs_against(segment))
  Span.of(segment).cut(met).map(span => {
    own = if span.is_whole() { copy overlapped } else { @covering(area, span) }
    Part { span, is_shore: own.size == rival_count and not has_partner, overlapped: own }
  })
}

// The other areas that cover the ground on the left of a span that nothing crosses.
fn Atlas.covering(self, area: Str, span: Span) -> List<Text> {
  var names = List<Text>()
  @each_neighbor(area, span.bounds(), (name, neighbor) => {
    if edges.winding_left_of(span, neighbor.edges) != 0 { names.push(name) }
  })

  names.sorted()
}

// Whether no area covers the ground just past the segment's start, and just to its left.
pub fn Atlas.is_bare_left_of(self, segment: Segment) -> Bool {
  not @index.any_near(segment.bounds(), marker => {
    edges.winding_left_of(segment, @outlines.value_at(marker.position).edges) != 0
  })
}

pub fn shores_of(parts: [Part]) -> List<Span> {
  parts.filter_map(part => if part.is_shore { part.span } else { none })
}

pub fn Atlas.shores(self) -> List<Span> {
  @loose_stretches().flat_map(stretch => shores_of(@parts(stretch)))
}

fn Atlas.edges_meeting(self, area: Str, segment: Segment) -> List<Segment> {
  var met = List<Segment>()
  @each_neighbor(
    area,
    segment.bounds(),
    (_, neighbor) => met.extend(edges.meeting(segment, neighbor.edges)),
  )
  met
}

fn Atlas.each_neighbor(self, area: Str, place: Bounds, visit: fn(Str, Outline)) {
  @index.each_near(place, marker => {
    name = @outlines.key_at(marker.position)
    if name != area { visit(name, @outlines.value_at(marker.position)) }
  })
}

pub fn Atlas.is_loose(self, area: Str) -> Bool { @loose.has(area) }

pub fn Atlas.loose_stretches(self) -> List<Stretch> {
  var all = List<Stretch>()
  for _, stretches in @loose { all.extend(stretches) }
  all
}

// Closed loops that go around each spot once for every area that covers it. Those are the loose
// stretches, and the one partner of any stretch that's loose only because several areas have it.
pub fn Atlas.contours(self) -> List<Segment> {
  stretches = @loose_stretches()
  var contours = stretches.map(stretch => stretch.segment)
  var present = Set.of(contours)
  for Stretch { area, segment, overlapped } in stretches {
    if overlapped.is_empty() or present.has(segment.reversed()) { continue }
    if @has_partner(area, Span.of(segment)) {
      present.add(segment.reversed())
      contours.push(segment.reversed())
    }
  }

  contours
}

// Whether another area's edge runs against any part of this span.
pub fn Atlas.has_partner(self, area: Str, span: Span) -> Bool {
  var is_found = false
  @each_neighbor(area, span.bounds(), (_, neighbor) => {
    is_found = is_found or not neighbor.edges_along(span.reversed()).is_empty()
  })

  is_found
}

pub fn Atlas.outline(self, area: Str) -> read Outline? { @outlines.get(area) }

pub fn Atlas.areas(self) -> List<Text> { @outlines.keys() }

pub fn Atlas.has_any(self, is_wanted: fn(Str) -> Bool) -> Bool {
  @outlines.any((area, _) => is_wanted(area))
}

// Whether the span is part of this area's outline.
pub fn Atlas.draws(self, area: Str, span: Span) -> Bool {
  @outlines.get(area) is some(outline) and span.is_covered(outline.edges_along(span))
}
