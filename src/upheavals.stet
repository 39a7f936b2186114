// What the latest saves did to each fault that lost some of its flaws. moves.stet goes by this.
import ./atlas { Atlas, Revision }
import ./box_tree { BoxTree }
import ./edges
import ./flaws { Flaw, areas_of, involves, spans_near }
import ./geometry { Bounded, Bounds }

// The bounds of a connected part of what one area changed.
pub data Edit { area: Text, place: Bounds }

Edit is Bounded {
  fn bounds(self) -> Bounds { @place }
}

// What the latest saves did to a fault that lost some of its flaws.
pub data Upheaval {
  areas: Set<Text>,
  makeup: Makeup,
  place: Bounds,
  edits: List<Edit>,  // those that meet its place
  redrawn_by: Redrawers,
  left_unmatched: Bool,  // none of it is left, and yet none of it found a partner
}

// The areas that no longer have an edge that was flawed. All that's ever asked is whether one side
// of a border was redrawn or both were, so the names of two or more aren't kept.
pub type Redrawers = nobody | one(Text) | several

fn Redrawers.with_others(self, others: Redrawers) -> Redrawers {
  if self is :nobody { return others }
  if others is :nobody or others == self { self } else { :several }
}

pub type Makeup = overlaps | gaps | both

pub fn makeup_of(flaws: [Flaw]) -> Makeup {
  count = flaws.count(flaw => flaw.kind is :overlaps(_))
  if count == 0 { :gaps } else if count == flaws.size { :overlaps } else { :both }
}

fn Upheaval.of(flaws: [Flaw], left: [Flaw], atlas: Atlas, edits: BoxTree<Edit>) -> Upheaval {
  var redrawn_by = Redrawers.nobody
  for flaw in flaws {
    if not atlas.draws(flaw.area, flaw.span) {
      redrawn_by = redrawn_by.with_others(:one(flaw.area))
    }
  }

  place = geometry.extent(flaws)
  Upheaval {
    areas: areas_of(flaws),
    makeup: makeup_of(flaws),
    place,
    edits: edits_near(place, edits),
    redrawn_by,
    left_unmatched: left.is_empty()
      and not flaws.any(flaw => atlas.has_partner(flaw.area, flaw.span)),
  }
}

fn Upheaval.reach(self) -> Bounds {
  geometry.extent(@edits.map(change => change.place) + [@place])
}

// A repair brings one side of a border to the other. If instead both sides were redrawn at once, or
// nothing found a partner, then the fault may only have moved.
pub fn Upheaval.may_be_unmended(self) -> Bool { @left_unmatched or @redrawn_by is :several }

// Whether new flaws of these areas are in the fault's own place, or are between the same areas and
// one of the edits runs on to them.
pub fn Upheaval.runs_on_to(self, areas: Set<Text>, place: Bounds) -> Bool {
  @place.meets(place)
    or (@edits.any(change => change.place.meets(place)) and @has_same_areas(areas))
}

// One area alone may take a fault any distance, if nothing found a partner.
pub fn Upheaval.may_hop_to(self, areas: Set<Text>) -> Bool {
  @may_have_hopped() and @has_same_areas(areas)
}

fn Upheaval.has_same_areas(self, areas: Set<Text>) -> Bool {
  @areas == areas or @areas.intersection(areas).size >= 2
}

fn Upheaval.may_have_hopped(self) -> Bool { @left_unmatched and @redrawn_by is not :several }

// All that the latest saves did to the open faults. A sea may have thousands of upheavals, and as
// many new places, so they're indexed to find the few that may lead to each place.
pub type Upheavals {
  pub readonly edits: BoxTree<Edit>,
  pub readonly by_fault: Map<Int, Upheaval>,
  by_reach: BoxTree<Reach>,
  by_area: Map<(Text, Makeup), Kin>,
}

// The bounds of a fault's place, and of all the edits that meet it.
data Reach { fault: Int, place: Bounds }

Reach is Bounded {
  fn bounds(self) -> Bounds { @place }
}

// The upheavals that have one area in common, and one makeup.
data Kin {
  faults: Set<Int> = Set(),
  hoppers: List<Int> = [],  // those that may have hopped, oldest first
  redrawn_by: Redrawers = :nobody,
}

fn Kin.add(edit self, fault: Int, upheaval: Upheaval) {
  claim every id in @faults { id == fault or (old @faults).has(id) }

  @faults.add(fault)
  if upheaval.may_have_hopped() { @hoppers.push(fault) }
  @redrawn_by = @redrawn_by.with_others(upheaval.redrawn_by)
}

// `open` has each fault's flaws before the revisions, and `kept` has what's left of those.
pub fn Upheavals.of(
  open: Map<Int, List<Flaw>>,
  kept: Map<Int, List<Flaw>>,
  atlas: Atlas,
  revisions: [Revision],
) -> Upheavals {
  claim every (area, _), kin in result.by_area {
    every fault in kin.faults { open.get(fault) is some(flaws) and involves(flaws, area) }
  }

  var areas = Set<Text>()
  for _, flaws in open { areas.add_all(areas_of(flaws)) }
  edits = unbroken_edits(revisions, areas)
  var by_fault = Map<Int, Upheaval>(), by_area = Map<(Text, Makeup), Kin>()
  for fault in open.keys().sorted() {
    (flaws, left) = (open[fault], kept.get(fault) else [])
    if covers_all(left, flaws) { continue }
    upheaval = Upheaval.of(flaws, left, atlas, edits)
    for area in areas_of(flaws) {
      by_area.get_or_insert((area, upheaval.makeup), Kin {}).add(fault, upheaval)
    }

    by_fault[fault] = upheaval
  }

  by_reach =
    BoxTree.new(by_fault.map((fault, upheaval) => Reach { fault, place: upheaval.reach() }))
  Upheavals { edits, by_fault, by_reach, by_area }
}

fn covers_all(left: [Flaw], earlier: [Flaw]) -> Bool {
  index = box_tree.index(left)
  earlier.all(flaw => flaw.span.is_covered(spans_near(flaw.span, left, index)))
}

fn unbroken_edits(revisions: [Revision], areas: Set<Text>) -> BoxTree<Edit> {
  var edits = List<Edit>()
  for revision in revisions {
    if not areas.has(revision.area) { continue }
    loops = revision.loops()
    for segments in edges.grouped(loops, edges.cluster_labels(loops)) {
      edits.push(Edit { area: revision.area, place: geometry.extent(segments) })
    }
  }

  BoxTree.new(edits)
}

pub fn edits_near(place: Bounds, edits: BoxTree<Edit>) -> List<Edit> {
  edits.positions_near(place).map(at => copy edits.items[at])
}

// The faults that may have moved to new flaws of these areas, at this place. Those are the ones
// whose edits reach it, and the oldest gaps that may have hopped to it from anywhere.
pub fn Upheavals.candidates(self, areas: Set<Text>, place: Bounds) -> List<Int> {
  var faults = List<Int>()
  @by_reach.each_near(place, reach => faults.push(reach.fault))

  // A fault that has two of the areas is in two lists, so the longest can be left out.
  var listed = areas.keys().sorted_by(area => @hopping_gaps(area).size)
  if listed.size > 1 { _ = listed.pop() }
  faults + listed.filter_map(area => {
    copy @hopping_gaps(area).first_where(fault => @by_fault[fault].has_same_areas(areas))
  })
}

fn Upheavals.hopping_gaps(self, area: Str) -> [Int] { @by_area.get((area, :gaps))?.hoppers else [] }

// Who redrew any fault of these areas that has one of these makeups.
pub fn Upheavals.redrawers(self, areas: Set<Text>, makeups: [Makeup]) -> Redrawers {
  var all = Redrawers.nobody
  for area in areas {
    for makeup in makeups {
      if @by_area.get((area, makeup)) is some(kin) { all = all.with_others(kin.redrawn_by) }
    }
  }

  all
}

// Those `among` these faults that have one of the flaws' areas, and one of these makeups.
pub fn Upheavals.related_to(self, flaws: [Flaw], makeups: [Makeup], among: [Int]) -> Set<Int> {
  claim every fault in result { @is_related(fault, flaws) }

  var related = Set<Int>()
  for area in areas_of(flaws) {
    for makeup in makeups {
      kin = @by_area.get((area, makeup)) else continue
      related.extend(among.filter(fault => kin.faults.has(fault)))
    }
  }

  related
}

pub spec fn Upheavals.is_related(self, fault: Int, flaws: [Flaw]) -> Bool {
  any (area, _), kin in @by_area { kin.faults.has(fault) and involves(flaws, area) }
}
