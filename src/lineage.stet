// Decides which flaws continue an open fault, and so keep its deadline, and which open a new one.
import ./atlas { Atlas, Revision }
import ./box_tree { BoxTree }
import ./flaws { Finding, Flaw, shares_area }
import ./geometry { Bounded, Bounds }
import ./moves { Place, older }
import ./remnants { Remnant }
import ./spans { Span }

// An open fault that isn't among the `continued` has been repaired.
pub data Lineage { continued: Map<Int, List<Flaw>> = Map(), opened: List<Finding> = [] }

data Trace { span: Span, fault: Int }

Trace is Bounded {
  fn bounds(self) -> Bounds { @span.bounds() }
}

// Whether a flaw was found along any stretch of these earlier ones.
pub spec fn is_found_again(earlier: [Flaw], findings: [Finding]) -> Bool {
  any finding in findings {
    any flaw in finding.flaws { lies_along(flaw, earlier) }
  }
}

pub spec fn lies_along(flaw: Flaw, earlier: [Flaw]) -> Bool {
  any other in earlier { other.span.covers(flaw.span) }
}

pub spec fn has_area_at_fault(earlier: [Flaw], findings: [Finding]) -> Bool {
  any finding in findings { shares_area(finding.flaws, earlier) }
}

pub spec fn has_remnant(fault: Int, left_over: [Remnant]) -> Bool {
  any remnant in left_over { remnant.fault == fault }
}

// `open` has each fault's flaws before the latest saves, and an older fault has a lower id. A flaw
// continues each fault that it lies along. Any other continues the oldest fault that it can, in one
// of three ways:
// 1. It's on the rim of a remnant of that fault.
// 2. It's in a place where the saves replaced a part of that fault and left another part.
// 3. That fault was moved and not mended.
// moves.stet decides the last two.
pub fn trace(
  open: Map<Int, List<Flaw>>,
  findings: [Finding],
  left_over: [Remnant],
  atlas: Atlas,
  revisions: [Revision],
) -> Lineage {
  // A fault isn't taken for repaired while it has an edge or any ground left.
  claim every id, earlier in open {
    if is_found_again(earlier, findings) or has_remnant(id, left_over) { result.continued.has(id) }
  }

  // Otherwise it is, unless one of its areas is still at fault.
  claim every id, earlier in open {
    if result.continued.has(id) {
      is_found_again(earlier, findings)
        or has_remnant(id, left_over)
        or has_area_at_fault(earlier, findings)
    }
  }

  var lineage = Lineage {}, places = List<Place>()
  traces = traces_of(open)
  for at, finding in findings {
    invariant every id, earlier in open {
      lineage.continued.has(id) == is_found_again(earlier, findings[..at])
    }

    invariant every place in places {
      every id in place.present { lineage.continued.has(id) }
    }

    invariant every place in places {
      any found in findings { place.is_in(found) }
    }

    place = lineage.add_known(finding, traces)
    if not place.fresh.is_empty() { places.push(place) }
  }

  spec known = lineage.continued
  heirs = heirs_of(left_over)
  moved = moves.find(places, open, lineage.continued, left_over, heirs, atlas, revisions)
  for at, place in places {
    invariant every id, _ in known { lineage.continued.has(id) }
    invariant every id, earlier in open {
      if lineage.continued.has(id) {
        known.has(id) or has_remnant(id, left_over) or has_area_at_fault(earlier, findings)
      }
    }

    lineage.add_fresh(place.fresh, moved[at], heirs)
  }

  lineage.share_rims(left_over)
  lineage.tidy_continued()
  lineage
}

fn traces_of(open: Map<Int, List<Flaw>>) -> BoxTree<Trace> {
  claim every fault, flaws in open {
    every flaw: Flaw {
      is_traced(flaw, fault, result.items) == lies_along(flaw, flaws)
    }
  }

  var all = List<Trace>()
  for fault, flaws in open {
    invariant every id, earlier in open {
      _rest.has(id) or every flaw in earlier { all.has(Trace { span: flaw.span, fault: id }) }
    }

    invariant every item in all {
      open.get(item.fault) is some(earlier) and earlier.any(flaw => flaw.span == item.span)
    }

    all.extend(flaws.map(flaw => Trace { span: flaw.span, fault }))
  }

  BoxTree.new(all)
}

spec fn is_traced(flaw: Flaw, fault: Int, traces: [Trace]) -> Bool {
  any item in traces { item.fault == fault and item.span.covers(flaw.span) }
}

fn faults_along(flaw: Flaw, traces: BoxTree<Trace>) -> Set<Int> {
  claim every fault: Int { result.has(fault) == is_traced(flaw, fault, traces.items) }

  near = traces.positions_near(flaw.span.bounds())
  along = near.filter(at => traces.items[at].span.covers(flaw.span))
  Set.of(along.map(at => traces.items[at].fault))
}

// Gives each flaw to the faults that it lies along.
fn Lineage.add_known(edit self, finding: Finding, traces: BoxTree<Trace>) -> Place {
  claim every id: Int {
    result.present.has(id) == any flaw in finding.flaws { is_traced(flaw, id, traces.items) }
  }

  claim every id: Int {
    @continued.has(id) == ((old @continued).has(id) or result.present.has(id))
  }

  claim result.is_in(finding)

  var place = Place {}
  for flaw in finding.flaws {
    faults = faults_along(flaw, traces)
    if faults.is_empty() { place.fresh.push(flaw) }
    place.present.add_all(faults)
    @give(flaw, faults)
  }

  place
}

fn Lineage.give(edit self, flaw: Flaw, faults: Set<Int>) {
  claim every id: Int {
    @continued.has(id) == ((old @continued).has(id) or faults.has(id))
  }

  for fault in faults { @continued.get_or_insert(fault, []).push(copy flaw) }
}

// The oldest fault that has a remnant beside each flaw.
fn heirs_of(left_over: [Remnant]) -> Map<Flaw, Int> {
  claim every _, id in result { has_remnant(id, left_over) }

  var heirs = Map<Flaw, Int>()
  for Remnant { fault, rim } in left_over {
    for flaw in rim { heirs[flaw] = min(fault, heirs.get(flaw) else fault) }
  }

  heirs
}

// Gives the new flaws of one place to the faults that they continue, and the rest to a new one.
fn Lineage.add_fresh(edit self, fresh: [Flaw], reshaped: Int?, heirs: Map<Flaw, Int>) {
  claim every id, _ in old @continued { @continued.has(id) }
  claim every id, _ in @continued {
    (old @continued).has(id) or reshaped == id or any _, heir in heirs { heir == id }
  }

  var unclaimed = List<Flaw>()
  for flaw in fresh {
    if older(reshaped, heirs.get(flaw)) is some(fault) {
      @continued.get_or_insert(fault, []).push(flaw)
    } else {
      unclaimed.push(flaw)
    }
  }

  if not unclaimed.is_empty() { @opened.push(Finding { flaws: tidy(unclaimed) }) }
}

// If a remnant's rim has all gone to other faults, its own fault shares that with them.
fn Lineage.share_rims(edit self, left_over: [Remnant]) {
  claim every id: Int {
    @continued.has(id) == ((old @continued).has(id) or has_remnant(id, left_over))
  }

  if left_over.is_empty() { return }
  var held = Set<(Int, Span)>()
  for fault, flaws in @continued { held.extend(flaws.map(flaw => (fault, flaw.span))) }
  for Remnant { fault, rim } in left_over {
    if @continued.has(fault) and rim.any(flaw => held.has((fault, flaw.span))) { continue }
    held.extend(rim.map(flaw => (fault, flaw.span)))
    @continued.get_or_insert(fault, []).extend(rim)
  }
}

fn Lineage.tidy_continued(edit self) {
  claim every id: Int { @continued.has(id) == (old @continued).has(id) }

  for fault in @continued.keys() { @continued[fault] = tidy(@continued[fault]) }
}

// Joins and sorts the flaws, so that a fault that hasn't changed compares equal.
fn tidy(flaws: [Flaw]) -> List<Flaw> {
  var tidied = List<Flaw>()
  for (area, kind), alike in flaws.group_by(flaw => (copy flaw.area, copy flaw.kind)) {
    tidied.extend(spans.joined(alike.map(flaw => flaw.span)).map(span => Flaw { area, kind, span }))
  }

  tidied.sorted_by(flaw => (copy flaw.area, flaw.span.from, flaw.span.to, "{flaw.kind}"))
}
