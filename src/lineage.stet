// Decides which flaws continue an open fault, and so keep its deadline, and which open a new one.
import ./atlas { Atlas }
import ./box_tree { BoxTree }
import ./edges
import ./geometry { Bounded, Bounds, Segment }
import ./inspection { Finding, Flaw, FlawKind, areas_of }
import ./remnants { Remnant }

// An open fault that isn't among the `continued` has been repaired.
pub data Lineage { continued: Map<Int, List<Flaw>> = Map(), opened: List<Finding> = [] }

data Trace { segment: Segment, fault: Int }

Trace is Bounded {
  fn bounds(self) -> Bounds { @segment.bounds() }
}

// What the latest saves did to a fault that lost some of its flaws.
data Upheaval {
  areas: Set<Text>,
  place: Bounds,
  redrawn_by: Set<Text>,  // the areas that no longer have the edge that was flawed
  left_unmatched: Bool,   // none of it is left, and yet none of it found a partner
}

// A flaw continues each open fault that it lies along. Any other flaw continues the oldest fault
// that it can, in one of three ways:
// 1. It's on the rim of a remnant of that fault.
// 2. It's in a place where the saves replaced a part of that fault and left another part.
// 3. That fault was moved and not mended (see `moved_here`).
pub fn trace(
  open: Map<Int, List<Flaw>>,
  findings: [Finding],
  left_over: [Remnant],
  atlas: Atlas,
) -> Lineage {
  var all = List<Trace>()
  for fault, flaws in open {
    all.extend(flaws.map(flaw => Trace { segment: flaw.segment, fault }))
  }

  traces = BoxTree.new(all)

  var lineage = Lineage {}, places = List<(Finding, Set<Int>)>()
  for finding in findings {
    var fresh = List<Flaw>(), present = Set<Int>()
    for flaw in finding.flaws {
      faults = faults_along(flaw.segment, traces)
      for fault in faults { lineage.continued.get_or_insert(fault, []).push(flaw) }
      present.add_all(faults)
      if faults.is_empty() { fresh.push(flaw) }
    }

    if not fresh.is_empty() { places.push((Finding { flaws: fresh }, present)) }
  }

  var upheavals = Map<Int, Upheaval>(), by_area = Map<Text, List<Int>>()
  for fault, flaws in open {
    left = lineage.continued.get(fault) else []
    if covers_all(left, flaws) { continue }
    upheavals[fault] = Upheaval.of(flaws, left, atlas)
    for area in upheavals[fault].areas { by_area.get_or_insert(area, []).push(fault) }
  }

  var heirs = Map<Flaw, List<Int>>()
  for Remnant { fault, rim } in left_over {
    for flaw in rim { heirs.get_or_insert(flaw, []).push(fault) }
  }

  for (finding, present) in places {
    replaced = present.keys().filter(fault => upheavals.has(fault))
    reshaped = (replaced + moved_here(finding.flaws, upheavals, by_area)).min()
    var unclaimed = List<Flaw>()
    for flaw in finding.flaws {
      if older(reshaped, heirs.get(flaw)?.min()) is some(fault) {
        lineage.continued.get_or_insert(fault, []).push(flaw)
      } else {
        unclaimed.push(flaw)
      }
    }

    if not unclaimed.is_empty() { lineage.opened.push(Finding { flaws: tidy(unclaimed) }) }
  }

  share_rims(edit lineage.continued, left_over)
  for fault in lineage.continued.keys() {
    lineage.continued[fault] = tidy(lineage.continued[fault])
  }

  lineage
}

fn older(one: Int?, other: Int?) -> Int? {
  if one is some(a) and other is some(b) { min(a, b) } else { one else other }
}

// If a remnant's rim has all gone to other faults, its own fault shares that with them.
fn share_rims(edit continued: Map<Int, List<Flaw>>, left_over: [Remnant]) {
  var held = Set<(Int, Segment)>()
  for fault, flaws in continued { held.extend(flaws.map(flaw => (fault, flaw.segment))) }
  for Remnant { fault, rim } in left_over {
    if continued.has(fault) and rim.any(flaw => held.has((fault, flaw.segment))) { continue }
    held.extend(rim.map(flaw => (fault, flaw.segment)))
    continued.get_or_insert(fault, []).extend(rim)
  }
}

fn faults_along(segment: Segment, traces: BoxTree<Trace>) -> Set<Int> {
  var faults = Set<Int>()
  traces.each_near(segment.bounds(), trace => {
    if trace.segment.covers(segment) { faults.add(trace.fault) }
  })

  faults
}

fn covers_all(left: [Flaw], earlier: [Flaw]) -> Bool {
  remaining = BoxTree.new(left.map(flaw => flaw.segment))
  earlier.all(flaw => {
    edges.cut(flaw.segment, edges.meeting(flaw.segment, remaining)).all(part => {
      remaining.any_near(part.bounds(), other => other.covers(part))
    })
  })
}

fn Upheaval.of(flaws: [Flaw], left: [Flaw], atlas: Atlas) -> Upheaval {
  redrawn = flaws.filter(flaw => not atlas.draws(flaw.area, flaw.segment))
  Upheaval {
    areas: areas_of(flaws),
    place: extent(flaws),
    redrawn_by: Set.of(redrawn.map(flaw => copy flaw.area)),
    left_unmatched: left.is_empty()
      and not flaws.any(flaw => atlas.has_partner(flaw.area, flaw.segment)),
  }
}

// A repair brings one side of a border to the other. If instead both sides were redrawn at once, or
// nothing found a partner, then new flaws in that place or between those areas are the same fault.
fn moved_here(
  flaws: [Flaw],
  upheavals: Map<Int, Upheaval>,
  by_area: Map<Text, List<Int>>,
) -> List<Int> {
  (areas, place) = (areas_of(flaws), extent(flaws))
  var related = Set<Int>(), redrawn_by = Set<Text>()
  for area in areas { related.extend(by_area.get(area) else []) }

  // Faults that had grown together may each hold only one side.
  for fault in related { redrawn_by.add_all(upheavals[fault].redrawn_by) }
  related.keys().filter(fault => {
    upheaval = upheavals[fault]
    has_same_areas = upheaval.areas == areas or upheaval.areas.intersection(areas).size >= 2
    (redrawn_by.size >= 2 or upheaval.left_unmatched)
      and (has_same_areas or upheaval.place.meets(place))
  })
}

fn extent(flaws: [Flaw]) -> Bounds { edges.extent(flaws.map(flaw => flaw.segment)) }

// Joins and sorts the flaws, so that a fault that hasn't changed compares equal.
fn tidy(flaws: [Flaw]) -> List<Flaw> {
  var tidied = List<Flaw>()
  for (area, kind), alike in flaws.group_by(flaw => (copy flaw.area, copy flaw.kind)) {
    segments = edges.joined(alike.map(flaw => flaw.segment))
    tidied.extend(segments.map(segment => Flaw { area, kind, segment }))
  }

  tidied.sorted_by(flaw => (copy flaw.area, flaw.segment, "{flaw.kind}"))
}
