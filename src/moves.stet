// Decides whether new flaws are an open fault that has moved. That's done in two passes:
// 1. Each place takes the oldest fault that the saves reshaped there, or carried there. One fault
//    may go on in several places this way.
// 2. Each fault that's then nowhere to be found may hop to one place, the nearest. This comes
//    second, so that it doesn't take over a place where another fault of its areas goes on.
import ./atlas { Atlas, Revision }
import ./flaws { Finding, Flaw, areas_of, involves, shares_area }
import ./geometry { Bounds }
import ./nearest
import ./remnants { Remnant }
import ./ring_edits { RingEdits }
import ./upheavals { Edit, Makeup, Upheavals, edits_near, makeup_of }

// The new flaws of a finding, and the faults that its other flaws continue.
pub data Place { fresh: List<Flaw> = [], present: Set<Int> = Set() }

pub spec fn Place.is_in(self, finding: Finding) -> Bool {
  every flaw in @fresh { finding.flaws.has(flaw) }
}

pub spec fn Place.may_continue(self, fault: Int?, open: Map<Int, List<Flaw>>) -> Bool {
  id = fault else return true
  @present.has(id) or (open.get(id) is some(flaws) and shares_area(@fresh, flaws))
}

// The oldest fault that has moved to each place, if any has. `open` has each fault's flaws before
// the revisions, and `kept` has what's left of those. The `heirs` of new flaws are the faults whose
// ground is `left_over` beside them.
pub fn find(
  places: [Place],
  open: Map<Int, List<Flaw>>,
  kept: Map<Int, List<Flaw>>,
  left_over: [Remnant],
  heirs: Map<Flaw, Int>,
  atlas: Atlas,
  revisions: [Revision],
) -> List<Int?> {
  claim result.size == places.size
    and every at in 0..places.size { places[at].may_continue(result[at], open) }

  upheavals = Upheavals.of(open, kept, atlas, revisions)
  var moved = places.map(place => oldest_moved_to(place, upheavals))
  prove every at in 0..places.size { places[at].may_continue(moved[at], open) }

  landings = List.filled_by(places.size, at => Landing.of(places[at].fresh, moved[at], heirs, open))
  accounted =
    Set.of(kept.keys() + left_over.map(remnant => remnant.fault) + moved.filter_map(fault => fault))
  for (at, fault) in hops(upheavals, open, accounted, landings, atlas, revisions) {
    invariant moved.size == places.size
      and every n in 0..places.size { places[n].may_continue(moved[n], open) }

    moved[at] = older(moved[at], fault)
  }

  moved
}

// An older fault has a lower id.
pub fn older(one: Int?, other: Int?) -> Int? {
  if one is some(a) and other is some(b) { min(a, b) } else { one else other }
}

fn oldest_moved_to(place: Place, upheavals: Upheavals) -> Int? {
  claim if result is some(fault) {
    place.present.has(fault) or upheavals.is_related(fault, place.fresh)
  }

  reshaped = place.present.keys().filter(fault => upheavals.by_fault.has(fault))
  older(reshaped.min(), carried_to(place.fresh, upheavals).min())
}

// The faults that may have been carried to these new flaws. Overlaps that lie apart are separate
// faults, so one is carried to another only if the edits of both sides run from the one to the
// other. A gap that hops needn't wait for the second pass, since it may go on in several places.
fn carried_to(flaws: [Flaw], upheavals: Upheavals) -> List<Int> {
  claim every fault in result { upheavals.is_related(fault, flaws) }

  (areas, place, makeup) = (areas_of(flaws), geometry.extent(flaws), makeup_of(flaws))
  may_be_overlap =
    makeup != :overlaps or has_two_sides(edits_near(place, upheavals.edits), areas, place)
  makeups = Makeup.all.filter(other => other != :overlaps or may_be_overlap)
  related = upheavals.related_to(flaws, makeups, upheavals.candidates(areas, place))

  // Faults that had grown together may each hold only one side.
  is_both_redrawn = upheavals.redrawers(areas, makeups) is :several
  related.keys().filter(fault => {
    upheaval = upheavals.by_fault[fault]
    is_reached =
      (is_both_redrawn or upheaval.may_be_unmended()) and upheaval.runs_on_to(areas, place)
    match (makeup, upheaval.makeup) {
      (:overlaps, :overlaps) => is_reached and has_two_sides(upheaval.edits, areas, place)
      (:gaps, :gaps) => is_reached or upheaval.may_hop_to(areas)
      else => is_reached
    }
  })
}

// Whether two of these areas each have an edit that reaches the place.
fn has_two_sides(edits: [Edit], areas: Set<Text>, place: Bounds) -> Bool {
  reaching = edits.filter(change => change.place.meets(place) and areas.has(change.area))
  reaching.any(change => change.area != reaching[0].area)
}

// A place's new flaws, and those of their areas that aren't in a fault that goes on there.
type Landing { flaws: [Flaw], areas: Set<Text>, place: Bounds, newcomers: Set<Text> }
  claim every area in @newcomers { involves(@flaws, area) }

fn Landing.of(
  flaws: [Flaw],
  reshaped: Int?,
  heirs: Map<Flaw, Int>,
  open: Map<Int, List<Flaw>>,
) -> Landing {
  claim result.flaws == flaws

  areas = areas_of(flaws)
  owners = Set.of(flaws.filter_map(flaw => older(reshaped, heirs.get(flaw))))
  newcomers = areas.difference(areas_of(owners.keys().flat_map(fault => copy open[fault])))
  Landing { flaws, areas, place: geometry.extent(flaws), newcomers }
}

// A fault that's not `accounted` for hops to the nearest landing that it can get to, and that one
// of its areas has just come to. Returns the position of each such landing, and its fault.
fn hops(
  upheavals: Upheavals,
  open: Map<Int, List<Flaw>>,
  accounted: Set<Int>,
  landings: [Landing],
  atlas: Atlas,
  revisions: [Revision],
) -> List<(Int, Int)> {
  claim every (at, fault) in result {
    landings.get(at) is some(landing)
      and open.get(fault) is some(flaws)
      and shares_area(landing.flaws, flaws)
  }

  gone = upheavals.by_fault.keys().filter(fault => not accounted.has(fault)).sorted()
  if gone.is_empty() or landings.all(landing => landing.newcomers.is_empty()) { return [] }
  areas = Set.of(gone.flat_map(fault => upheavals.by_fault[fault].areas.keys()))
  var edits = Map<Text, RingEdits>()
  for revision in revisions {
    if areas.has(revision.area) { edits[revision.area] = RingEdits.new(revision, atlas) }
  }

  left = gone.map(fault => rings_at(open[fault], edits))
  prove every at in 0..gone.size {
    every area, _ in left[at] { involves(open[gone[at]], area) }
  }

  reached = landings.map(landing => rings_at(landing.flaws, edits))
  sources = gone.map(fault => upheavals.by_fault[fault].place)
  paired = nearest.pair_up(sources, landings.map(landing => landing.place), (from, to) => {
    (upheaval, landing) = (upheavals.by_fault[gone[from]], landings[to])
    left[from].any((area, _) => landing.newcomers.has(area))
      and has_same_rings(left[from], reached[to])
      and (upheaval.may_hop_to(landing.areas)
        or (upheaval.may_be_unmended() and upheaval.runs_on_to(landing.areas, landing.place)))
  })

  prove every to, from in paired {
    landings.get(to) is some(landing)
      and gone.get(from) is some(fault)
      and open.get(fault) is some(flaws)
      and shares_area(landing.flaws, flaws)
  }

  paired.map((to, from) => (to, gone[from]))
}

// For each of the flaws' areas that was revised, its lasting rings that were edited there.
fn rings_at(flaws: [Flaw], edits: Map<Text, RingEdits>) -> Map<Text, Set<Size>> {
  claim every area, _ in result { involves(flaws, area) }

  Map.of_pairs(
    areas_of(flaws).keys().filter_map(area => (area, (try edits.get(area)).rings_at(flaws)))
  )
}

// A fault can't hop from one ring to another that was there already. A whole ring may hop, though.
fn has_same_rings(left: Map<Text, Set<Size>>, reached: Map<Text, Set<Size>>) -> Bool {
  left.all((area, rings) => {
    others = reached.get(area) else return true
    rings.has_any(others) or (rings.is_empty() and others.is_empty())
  })
}
