// Decides which flaws continue an open fault, and so keep its deadline, and which open a new one.
import ./atlas { Atlas, Revision }
import ./box_tree { BoxTree }
import ./edges
import ./flaws { Finding, Flaw, FlawKind, areas_of, involves, spans_near }
import ./geometry { Bounded, Bounds }
import ./hops { RingEdits }
import ./remnants { Remnant }
import ./spans { Span }

// An open fault that isn't among the `continued` has been repaired.
pub data Lineage { continued: Map<Int, List<Flaw>> = Map(), opened: List<Finding> = [] }

data Trace { span: Span, fault: Int }

Trace is Bounded {
  fn bounds(self) -> Bounds { @span.bounds() }
}

// The bounds of a connected part of what one area changed.
data Edit { area: Text, place: Bounds }

Edit is Bounded {
  fn bounds(self) -> Bounds { @place }
}

// What the latest saves did to a fault that lost some of its flaws.
data Upheaval {
  areas: Set<Text>,
  makeup: Makeup,
  place: Bounds,
  edits: List<Edit>,  // those that meet its place
  redrawn_by: Redrawers,
  left_unmatched: Bool,  // none of it is left, and yet none of it found a partner
}

// The areas that no longer have an edge that was flawed. All that's ever asked is whether one side
// of a border was redrawn or both were, so the names of two or more aren't kept.
type Redrawers = nobody | one(Text) | several

fn Redrawers.with_others(self, others: Redrawers) -> Redrawers {
  if self is :nobody { return others }
  if others is :nobody or others == self { self } else { :several }
}

type Makeup = overlaps | gaps | both

fn makeup_of(flaws: [Flaw]) -> Makeup {
  count = flaws.count(flaw => flaw.kind is :overlaps(_))
  if count == 0 { :gaps } else if count == flaws.size { :overlaps } else { :both }
}

// Whether a flaw was found along any stretch of these earlier ones.
pub spec fn is_found_again(earlier: [Flaw], findings: [Finding]) -> Bool {
  any finding in findings {
    any flaw in finding.flaws { lies_along(flaw, earlier) }
  }
}

pub spec fn lies_along(flaw: Flaw, earlier: [Flaw]) -> Bool {
  any other in earlier { other.span.covers(flaw.span) }
}

pub spec fn has_area_at_fault(earlier: [Flaw], findings: [Finding]) -> Bool {
  any finding in findings { shares_area(finding.flaws, earlier) }
}

pub spec fn shares_area(flaws: [Flaw], others: [Flaw]) -> Bool {
  any area: Text { involves(flaws, area) and involves(others, area) }
}

pub spec fn has_remnant(fault: Int, left_over: [Remnant]) -> Bool {
  any remnant in left_over { remnant.fault == fault }
}

// `open` has each fault's flaws before the latest saves, and an older fault has a lower id. A flaw
// continues each fault that it lies along. Any other continues the oldest fault that it can, in one
// of three ways:
// 1. It's on the rim of a remnant of that fault.
// 2. It's in a place where the saves replaced a part of that fault and left another part.
// 3. That fault was moved and not mended (see `moved_here` and `hops`).
pub fn trace(
  open: Map<Int, List<Flaw>>,
  findings: [Finding],
  left_over: [Remnant],
  atlas: Atlas,
  revisions: [Revision],
) -> Lineage {
  // A fault isn't taken for repaired while it has an edge or any ground left.
  claim every id, earlier in open {
    if is_found_again(earlier, findings) or has_remnant(id, left_over) { result.continued.has(id) }
  }

  // Otherwise it is, unless one of its areas is still at fault.
  claim every id, earlier in open {
    if result.continued.has(id) {
      is_found_again(earlier, findings)
        or has_remnant(id, left_over)
        or has_area_at_fault(earlier, findings)
    }
  }

  var lineage = Lineage {}, places = List<Place>()
  traces = traces_of(open)
  for at, finding in findings {
    invariant every id, earlier in open {
      lineage.continued.has(id) == is_found_again(earlier, findings[..at])
    }

    invariant every place in places {
      every id in place.present { lineage.continued.has(id) }
    }

    invariant every place in places {
      any found in findings { place.is_in(found) }
    }

    place = lineage.add_known(finding, traces)
    if not place.fresh.is_empty() { places.push(place) }
  }

  spec known = lineage.continued
  upheavals = Upheavals.of(open, lineage.continued, atlas, revisions)
  heirs = heirs_of(left_over)
  var moved = places.map(place => upheavals.oldest_reshaped(place))
  prove every at in 0..places.size { places[at].may_continue(moved[at], open) }
  landings = List.filled_by(places.size, at => Landing.of(places[at].fresh, moved[at], heirs, open))
  accounted = Set.of(
    lineage.continued.keys()
      + left_over.map(remnant => remnant.fault)
      + moved.filter_map(fault => fault)
  )
  for (at, fault) in upheavals.hops(open, accounted, landings, atlas, revisions) {
    invariant moved.size == places.size
      and every n in 0..places.size { places[n].may_continue(moved[n], open) }

    moved[at] = older(moved[at], fault)
  }

  for at, place in places {
    invariant every id, _ in known { lineage.continued.has(id) }
    invariant every id, earlier in open {
      if lineage.continued.has(id) {
        known.has(id) or has_remnant(id, left_over) or has_area_at_fault(earlier, findings)
      }
    }

    lineage.add_fresh(place.fresh, moved[at], heirs)
  }

  lineage.share_rims(left_over)
  lineage.tidy_continued()
  lineage
}

// The new flaws of a finding, and the faults that its other flaws continue.
data Place { fresh: List<Flaw> = [], present: Set<Int> = Set() }

spec fn Place.is_in(self, finding: Finding) -> Bool {
  every flaw in @fresh { finding.flaws.has(flaw) }
}

spec fn Place.may_continue(self, fault: Int?, open: Map<Int, List<Flaw>>) -> Bool {
  id = fault else return true
  @present.has(id) or (open.get(id) is some(flaws) and shares_area(@fresh, flaws))
}

fn traces_of(open: Map<Int, List<Flaw>>) -> BoxTree<Trace> {
  claim every fault, flaws in open {
    every flaw: Flaw {
      is_traced(flaw, fault, result.items) == lies_along(flaw, flaws)
    }
  }

  var all = List<Trace>()
  for fault, flaws in open {
    invariant every id, earlier in open {
      _rest.has(id) or every flaw in earlier { all.has(Trace { span: flaw.span, fault: id }) }
    }

    invariant every item in all {
      open.get(item.fault) is some(earlier) and earlier.any(flaw => flaw.span == item.span)
    }

    all.extend(flaws.map(flaw => Trace { span: flaw.span, fault }))
  }

  BoxTree.new(all)
}

spec fn is_traced(flaw: Flaw, fault: Int, traces: [Trace]) -> Bool {
  any item in traces { item.fault == fault and item.span.covers(flaw.span) }
}

fn faults_along(flaw: Flaw, traces: BoxTree<Trace>) -> Set<Int> {
  claim every fault: Int { result.has(fault) == is_traced(flaw, fault, traces.items) }

  near = traces.positions_near(flaw.span.bounds())
  along = near.filter(at => traces.items[at].span.covers(flaw.span))
  Set.of(along.map(at => traces.items[at].fault))
}

// Gives each flaw to the faults that it lies along.
fn Lineage.add_known(edit self, finding: Finding, traces: BoxTree<Trace>) -> Place {
  claim every id: Int {
    result.present.has(id) == any flaw in finding.flaws { is_traced(flaw, id, traces.items) }
  }

  claim every id: Int {
    @continued.has(id) == ((old @continued).has(id) or result.present.has(id))
  }

  claim result.is_in(finding)

  var place = Place {}
  for flaw in finding.flaws {
    faults = faults_along(flaw, traces)
    if faults.is_empty() { place.fresh.push(flaw) }
    place.present.add_all(faults)
    @give(flaw, faults)
  }

  place
}

fn Lineage.give(edit self, flaw: Flaw, faults: Set<Int>) {
  claim every id: Int {
    @continued.has(id) == ((old @continued).has(id) or faults.has(id))
  }

  for fault in faults { @continued.get_or_insert(fault, []).push(copy flaw) }
}

// The oldest fault that has a remnant beside each flaw.
fn heirs_of(left_over: [Remnant]) -> Map<Flaw, Int> {
  claim every _, id in result { has_remnant(id, left_over) }

  var heirs = Map<Flaw, Int>()
  for Remnant { fault, rim } in left_over {
    for flaw in rim { heirs[flaw] = min(fault, heirs.get(flaw) else fault) }
  }

  heirs
}

// Gives the new flaws of one place to the faults that they continue, and the rest to a new one.
fn Lineage.add_fresh(edit self, fresh: [Flaw], reshaped: Int?, heirs: Map<Flaw, Int>) {
  claim every id, _ in old @continued { @continued.has(id) }
  claim every id, _ in @continued {
    (old @continued).has(id) or reshaped == id or any _, heir in heirs { heir == id }
  }

  var unclaimed = List<Flaw>()
  for flaw in fresh {
    if older(reshaped, heirs.get(flaw)) is some(fault) {
      @continued.get_or_insert(fault, []).push(flaw)
    } else {
      unclaimed.push(flaw)
    }
  }

  if not unclaimed.is_empty() { @opened.push(Finding { flaws: tidy(unclaimed) }) }
}

fn older(one: Int?, other: Int?) -> Int? {
  if one is some(a) and other is some(b) { min(a, b) } else { one else other }
}

// If a remnant's rim has all gone to other faults, its own fault shares that with them.
fn Lineage.share_rims(edit self, left_over: [Remnant]) {
  claim every id: Int {
    @continued.has(id) == ((old @continued).has(id) or has_remnant(id, left_over))
  }

  if left_over.is_empty() { return }
  var held = Set<(Int, Span)>()
  for fault, flaws in @continued { held.extend(flaws.map(flaw => (fault, flaw.span))) }
  for Remnant { fault, rim } in left_over {
    if @continued.has(fault) and rim.any(flaw => held.has((fault, flaw.span))) { continue }
    held.extend(rim.map(flaw => (fault, flaw.span)))
    @continued.get_or_insert(fault, []).extend(rim)
  }
}

fn Lineage.tidy_continued(edit self) {
  claim every id: Int { @continued.has(id) == (old @continued).has(id) }

  for fault in @continued.keys() { @continued[fault] = tidy(@continued[fault]) }
}

// All that the latest saves did to the open faults. A sea may have thousands of upheavals, and as
// many new places, so they're indexed to find the few that may lead to each place.
type Upheavals {
  edits: BoxTree<Edit>,
  by_fault: Map<Int, Upheaval>,
  by_reach: BoxTree<Reach>,
  by_area: Map<(Text, Makeup), Kin> = Map(),
}

// The bounds of a fault's place, and of all the edits that meet it.
data Reach { fault: Int, place: Bounds }

Reach is Bounded {
  fn bounds(self) -> Bounds { @place }
}

// The upheavals that have one area in common, and one makeup.
data Kin {
  faults: Set<Int> = Set(),
  hoppers: List<Int> = [],  // those that may have hopped, oldest first
  redrawn_by: Redrawers = :nobody,
}

fn Kin.add(edit self, fault: Int, upheaval: Upheaval) {
  claim every id in @faults { id == fault or (old @faults).has(id) }

  @faults.add(fault)
  if upheaval.may_have_hopped() { @hoppers.push(fault) }
  @redrawn_by = @redrawn_by.with_others(upheaval.redrawn_by)
}

// `open` has each fault's flaws before the revisions, and `kept` has what's left of those.
fn Upheavals.of(
  open: Map<Int, List<Flaw>>,
  kept: Map<Int, List<Flaw>>,
  atlas: Atlas,
  revisions: [Revision],
) -> Upheavals {
  claim every (area, _), kin in result.by_area {
    every fault in kin.faults { open.get(fault) is some(flaws) and involves(flaws, area) }
  }

  var areas = Set<Text>()
  for _, flaws in open { areas.add_all(areas_of(flaws)) }
  edits = unbroken_edits(revisions, areas)
  var by_fault = Map<Int, Upheaval>(), by_area = Map<(Text, Makeup), Kin>()
  for fault in open.keys().sorted() {
    (flaws, left) = (open[fault], kept.get(fault) else [])
    if covers_all(left, flaws) { continue }
    upheaval = Upheaval.of(flaws, left, atlas, edits)
    for area in areas_of(flaws) {
      by_area.get_or_insert((area, upheaval.makeup), Kin {}).add(fault, upheaval)
    }

    by_fault[fault] = upheaval
  }

  by_reach =
    BoxTree.new(by_fault.map((fault, upheaval) => Reach { fault, place: upheaval.reach() }))
  Upheavals { edits, by_fault, by_reach, by_area }
}

// The faults of these areas that may have moved to their new flaws at this place. Those are the
// ones whose edits reach it, and the oldest gaps that may have hopped to it from anywhere.
fn Upheavals.candidates(self, areas: Set<Text>, place: Bounds) -> List<Int> {
  var faults = List<Int>()
  @by_reach.each_near(place, reach => faults.push(reach.fault))

  // A fault that has two of the areas is in two lists, so the longest can be left out.
  var listed = areas.keys().sorted_by(area => @hopping_gaps(area).size)
  if listed.size > 1 { _ = listed.pop() }
  faults + listed.filter_map(area => {
    copy @hopping_gaps(area).first_where(fault => @by_fault[fault].has_same_areas(areas))
  })
}

fn Upheavals.hopping_gaps(self, area: Str) -> [Int] { @by_area.get((area, :gaps))?.hoppers else [] }

// Who redrew any fault of these areas that has one of these makeups.
fn Upheavals.redrawers(self, areas: Set<Text>, makeups: [Makeup]) -> Redrawers {
  var all = Redrawers.nobody
  for area in areas {
    for makeup in makeups {
      if @by_area.get((area, makeup)) is some(kin) { all = all.with_others(kin.redrawn_by) }
    }
  }

  all
}

fn Upheavals.oldest_reshaped(self, place: Place) -> Int? {
  claim if result is some(fault) { place.present.has(fault) or @is_related(fault, place.fresh) }

  replaced = place.present.keys().filter(fault => @by_fault.has(fault))
  older(replaced.min(), @moved_here(place.fresh).min())
}

fn Upheavals.related_to(self, flaws: [Flaw], makeups: [Makeup], among: [Int]) -> Set<Int> {
  claim every fault in result { @is_related(fault, flaws) }

  var related = Set<Int>()
  for area in areas_of(flaws) {
    for makeup in makeups {
      kin = @by_area.get((area, makeup)) else continue
      related.extend(among.filter(fault => kin.faults.has(fault)))
    }
  }

  related
}

spec fn Upheavals.is_related(self, fault: Int, flaws: [Flaw]) -> Bool {
  any (area, _), kin in @by_area { kin.faults.has(fault) and involves(flaws, area) }
}

fn covers_all(left: [Flaw], earlier: [Flaw]) -> Bool {
  index = box_tree.index(left)
  earlier.all(flaw => flaw.span.is_covered(spans_near(flaw.span, left, index)))
}

fn unbroken_edits(revisions: [Revision], areas: Set<Text>) -> BoxTree<Edit> {
  var edits = List<Edit>()
  for revision in revisions {
    if not areas.has(revision.area) { continue }
    loops = revision.loops()
    for segments in edges.grouped(loops, edges.cluster_labels(loops)) {
      edits.push(Edit { area: revision.area, place: geometry.extent(segments) })
    }
  }

  BoxTree.new(edits)
}

fn edits_near(place: Bounds, edits: BoxTree<Edit>) -> List<Edit> {
  edits.positions_near(place).map(at => copy edits.items[at])
}

// Whether two of these areas each have an edit that reaches the place.
fn has_two_sides(edits: [Edit], areas: Set<Text>, place: Bounds) -> Bool {
  reaching = edits.filter(change => change.place.meets(place) and areas.has(change.area))
  reaching.any(change => change.area != reaching[0].area)
}

fn Upheaval.of(flaws: [Flaw], left: [Flaw], atlas: Atlas, edits: BoxTree<Edit>) -> Upheaval {
  var redrawn_by = Redrawers.nobody
  for flaw in flaws {
    if not atlas.draws(flaw.area, flaw.span) {
      redrawn_by = redrawn_by.with_others(:one(flaw.area))
    }
  }

  place = geometry.extent(flaws)
  Upheaval {
    areas: areas_of(flaws),
    makeup: makeup_of(flaws),
    place,
    edits: edits_near(place, edits),
    redrawn_by,
    left_unmatched: left.is_empty()
      and not flaws.any(flaw => atlas.has_partner(flaw.area, flaw.span)),
  }
}

fn Upheaval.reach(self) -> Bounds {
  geometry.extent(@edits.map(change => change.place) + [@place])
}

// A repair brings one side of a border to the other. If instead both sides were redrawn at once, or
// nothing found a partner, then the fault may only have moved.
fn Upheaval.may_be_unmended(self) -> Bool { @left_unmatched or @redrawn_by is :several }

// Whether new flaws of these areas are in the fault's own place, or are between the same areas and
// one of the edits runs on to them.
fn Upheaval.runs_on_to(self, areas: Set<Text>, place: Bounds) -> Bool {
  @place.meets(place)
    or (@edits.any(change => change.place.meets(place)) and @has_same_areas(areas))
}

// One area alone may take a fault any distance, if nothing found a partner.
fn Upheaval.may_hop_to(self, areas: Set<Text>) -> Bool {
  @may_have_hopped() and @has_same_areas(areas)
}

fn Upheaval.has_same_areas(self, areas: Set<Text>) -> Bool {
  @areas == areas or @areas.intersection(areas).size >= 2
}

fn Upheaval.may_have_hopped(self) -> Bool { @left_unmatched and @redrawn_by is not :several }

// Overlaps that lie apart are separate faults. So one is taken for another's new place only if the
// edits of both sides run from the one to the other. Any other move is left to `hops`.
fn Upheavals.moved_here(self, flaws: [Flaw]) -> List<Int> {
  claim every fault in result { @is_related(fault, flaws) }

  (areas, place, makeup) = (areas_of(flaws), geometry.extent(flaws), makeup_of(flaws))
  may_be_overlap = makeup != :overlaps or has_two_sides(edits_near(place, @edits), areas, place)
  makeups = Makeup.all.filter(other => other != :overlaps or may_be_overlap)
  related = @related_to(flaws, makeups, @candidates(areas, place))

  // Faults that had grown together may each hold only one side.
  is_both_redrawn = @redrawers(areas, makeups) is :several
  related.keys().filter(fault => {
    upheaval = @by_fault[fault]
    has_slid = (is_both_redrawn or upheaval.may_be_unmended()) and upheaval.runs_on_to(areas, place)
    match (makeup, upheaval.makeup) {
      (:overlaps, :overlaps) => has_slid and has_two_sides(upheaval.edits, areas, place)
      (:gaps, :gaps) => has_slid or upheaval.may_hop_to(areas)
      else => has_slid
    }
  })
}

// A place's new flaws, and those of their areas that aren't in a fault that goes on there.
type Landing { flaws: [Flaw], areas: Set<Text>, place: Bounds, newcomers: Set<Text> }
  claim every area in @newcomers { involves(@flaws, area) }

fn Landing.of(
  flaws: [Flaw],
  reshaped: Int?,
  heirs: Map<Flaw, Int>,
  open: Map<Int, List<Flaw>>,
) -> Landing {
  claim result.flaws == flaws

  areas = areas_of(flaws)
  owners = Set.of(flaws.filter_map(flaw => older(reshaped, heirs.get(flaw))))
  newcomers = areas.difference(areas_of(owners.keys().flat_map(fault => copy open[fault])))
  Landing { flaws, areas, place: geometry.extent(flaws), newcomers }
}

// A fault that's not `accounted` for has moved to the nearest landing that it leads to, and that
// one of its areas has just come to. Returns the position of each such landing, and its fault.
fn Upheavals.hops(
  self,
  open: Map<Int, List<Flaw>>,
  accounted: Set<Int>,
  landings: [Landing],
  atlas: Atlas,
  revisions: [Revision],
) -> List<(Int, Int)> {
  claim every (at, fault) in result {
    landings.get(at) is some(landing)
      and open.get(fault) is some(flaws)
      and shares_area(landing.flaws, flaws)
  }

  gone = @by_fault.keys().filter(fault => not accounted.has(fault)).sorted()
  if gone.is_empty() or landings.all(landing => landing.newcomers.is_empty()) { return [] }
  areas = Set.of(gone.flat_map(fault => @by_fault[fault].areas.keys()))
  var edits = Map<Text, RingEdits>()
  for revision in revisions {
    if areas.has(revision.area) { edits[revision.area] = RingEdits.new(revision, atlas) }
  }

  left = gone.map(fault => rings_at(open[fault], edits))
  prove every at in 0..gone.size {
    every area, _ in left[at] { involves(open[gone[at]], area) }
  }

  reached = landings.map(landing => rings_at(landing.flaws, edits))
  sources = gone.map(fault => @by_fault[fault].place)
  paired = hops.pair_nearest(sources, landings.map(landing => landing.place), (from, to) => {
    (upheaval, landing) = (@by_fault[gone[from]], landings[to])
    left[from].any((area, _) => landing.newcomers.has(area))
      and has_same_rings(left[from], reached[to])
      and (upheaval.may_hop_to(landing.areas)
        or (upheaval.may_be_unmended() and upheaval.runs_on_to(landing.areas, landing.place)))
  })

  prove every to, from in paired {
    landings.get(to) is some(landing)
      and gone.get(from) is some(fault)
      and open.get(fault) is some(flaws)
      and shares_area(landing.flaws, flaws)
  }

  paired.map((to, from) => (to, gone[from]))
}

// For each of the flaws' areas that was revised, its lasting rings that were edited there.
fn rings_at(flaws: [Flaw], edits: Map<Text, RingEdits>) -> Map<Text, Set<Size>> {
  claim every area, _ in result { involves(flaws, area) }

  Map.of_pairs(
    areas_of(flaws).keys().filter_map(area => (area, (try edits.get(area)).rings_at(flaws)))
  )
}

// A fault can't hop from one ring to another that was there already. A whole ring may hop, though.
fn has_same_rings(left: Map<Text, Set<Size>>, reached: Map<Text, Set<Size>>) -> Bool {
  left.all((area, rings) => {
    others = reached.get(area) else return true
    rings.has_any(others) or (rings.is_empty() and others.is_empty())
  })
}

// Joins and sorts the flaws, so that a fault that hasn't changed compares equal.
fn tidy(flaws: [Flaw]) -> List<Flaw> {
  var tidied = List<Flaw>()
  for (area, kind), alike in flaws.group_by(flaw => (copy flaw.area, copy flaw.kind)) {
    tidied.extend(spans.joined(alike.map(flaw => flaw.span)).map(span => Flaw { area, kind, span }))
  }

  tidied.sorted_by(flaw => (copy flaw.area, flaw.span.from, flaw.span.to, "{flaw.kind}"))
}
