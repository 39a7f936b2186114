// Decides which flaws continue an open fault, and so keep its deadline, and which open a new one.
import ./atlas { Atlas }
import ./box_tree { BoxTree }
import ./edges
import ./geometry { Bounded, Bounds, Segment }
import ./inspection { Finding, Flaw, FlawKind, areas_of }

// An open fault that isn't among the `continued` has been repaired.
pub data Lineage { continued: Map<Int, List<Flaw>> = Map(), opened: List<Finding> = [] }

data Trace { segment: Segment, fault: Int }

Trace is Bounded {
  fn bounds(self) -> Bounds { @segment.bounds() }
}

// `open` has each fault's flaws before the latest saves, and an older fault has a lower id. A flaw
// continues a fault in one of three ways:
// 1. It lies along one of that fault's flaws.
// 2. It's new, in a place where the saves replaced a part of that fault and left another part.
// 3. It's new, and the saves redrew all of that fault without giving any of it a partner.
pub fn trace(open: Map<Int, List<Flaw>>, findings: [Finding], atlas: Atlas) -> Lineage {
  var all = List<Trace>()
  for fault, flaws in open {
    all.extend(flaws.map(flaw => Trace { segment: flaw.segment, fault }))
  }

  traces = BoxTree.new(all)

  var lineage = Lineage {}, places = List<(Finding, Set<Int>)>()
  for finding in findings {
    var fresh = List<Flaw>(), present = Set<Int>()
    for flaw in finding.flaws {
      if oldest_along(flaw.segment, traces) is some(fault) {
        lineage.continued.get_or_insert(fault, []).push(flaw)
        present.add(fault)
      } else {
        fresh.push(flaw)
      }
    }

    if not fresh.is_empty() { places.push((Finding { ..finding, flaws: fresh }, present)) }
  }

  var reshaped = Set<Int>(), redrawn = List<Int>()
  for fault, flaws in open {
    if lineage.continued.get(fault) is some(left) {
      if not covers_all(left, flaws) { reshaped.add(fault) }
    } else if not flaws.any(flaw => atlas.has_partner(flaw.area, flaw.segment)) {
      redrawn.push(fault)
    }
  }

  for (finding, present) in places {
    heir = present.intersection(reshaped).keys().min()
      else redrawn.filter(fault => is_same_trouble(open[fault], finding.flaws)).min()
    if heir is some(fault) {
      lineage.continued.get_or_insert(fault, []).extend(finding.flaws)
    } else {
      lineage.opened.push(Finding { ..finding, flaws: tidy(finding.flaws) })
    }
  }

  for fault in lineage.continued.keys() {
    lineage.continued[fault] = tidy(lineage.continued[fault])
  }

  lineage
}

fn oldest_along(segment: Segment, traces: BoxTree<Trace>) -> Int? {
  var faults = List<Int>()
  traces.each_near(segment.bounds(), trace => {
    if trace.segment.covers(segment) { faults.push(trace.fault) }
  })

  faults.min()
}

fn covers_all(left: [Flaw], earlier: [Flaw]) -> Bool {
  remaining = BoxTree.new(left.map(flaw => flaw.segment))
  earlier.all(flaw => {
    edges.cut(flaw.segment, edges.meeting(flaw.segment, remaining)).all(part => {
      remaining.any_near(part.bounds(), other => other.covers(part))
    })
  })
}

// Whether it's between the same areas, or in the same place with an area in common.
fn is_same_trouble(earlier: [Flaw], later: [Flaw]) -> Bool {
  (areas, later_areas) = (areas_of(earlier), areas_of(later))
  areas == later_areas or (areas.has_any(later_areas) and extent(earlier).meets(extent(later)))
}

fn extent(flaws: [Flaw]) -> Bounds { edges.extent(flaws.map(flaw => flaw.segment)) }

// Joins and sorts the flaws, so that a fault that hasn't changed compares equal.
fn tidy(flaws: [Flaw]) -> List<Flaw> {
  var tidied = List<Flaw>()
  for (area, kind), alike in flaws.group_by(flaw => (copy flaw.area, copy flaw.kind)) {
    segments = edges.joined(alike.map(flaw => flaw.segment))
    tidied.extend(segments.map(segment => Flaw { area, kind, segment }))
  }

  tidied.sorted_by(flaw => (copy flaw.area, flaw.segment, "{flaw.kind}"))
}
