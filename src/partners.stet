// Remembers which loose stretches have lost a partner, and which never had one.
import ./atlas { Atlas, Revision, Stretch }
import ./box_tree { BoxTree }
import ./edges
import ./geometry { Bounded, Bounds, Segment }
import ./spans { Span }

// A stretch that's been drawn ever since this area stopped drawing its partner.
pub data Orphan { segment: Segment, partner: Text }

pub Orphan is Bounded {
  fn bounds(self) -> Bounds { @segment.bounds() }
}

pub type Partners {
  pub readonly orphans: List<Orphan> = [],
  pub readonly single: List<Segment> = [],  // the other stretches that have no partner
}

pub fn Partners.new() -> Partners { Partners {} }

// What's known about a segment.
data Record { segment: Segment, fact: Fact }

type Fact = gained_by(Text) | lost_by(Text) | orphaned_by(Text) | was_single

Record is Bounded {
  fn bounds(self) -> Bounds { @segment.bounds() }
}

// The atlas has just had these revisions. They undid whatever gave the `freed` stretches a partner,
// so those have lost none.
pub fn Partners.update(edit self, atlas: Atlas, revisions: [Revision], freed: [Segment]) {
  stretches = atlas.loose_stretches()
  records = @records(revisions, freed, BoxTree.new(stretches.map(stretch => stretch.segment)))

  @orphans.clear()
  @single.clear()
  for Stretch { area, segment: whole, overlapped } in stretches {
    var near = List<Record>()
    records.each_near(whole.bounds(), record => near.push(record))
    for segment in edges.cut(whole, near.map(record => record.segment)) {
      if not overlapped.is_empty() and atlas.has_partner(area, Span.of(segment)) { continue }
      if former_partner(area, segment, near) is some(partner) {
        @orphans.push(Orphan { segment, partner })
      } else {
        @single.push(segment)
      }
    }
  }

  // Two areas may draw one stretch, which only one of them drew before.
  orphaned = Set.of(@orphans.map(orphan => orphan.segment))
  @single.retain(segment => not orphaned.has(segment))
}

// Leaves out what's far from any loose stretch, which is most of a large edit.
fn Partners.records(
  self,
  revisions: [Revision],
  freed: [Segment],
  loose: BoxTree<Segment>,
) -> BoxTree<Record> {
  var records = List<Record>()
  for Orphan { segment, partner } in @orphans {
    records.push(Record { segment, fact: :orphaned_by(partner) })
  }

  for segment in @single + freed { records.push(Record { segment, fact: :was_single }) }
  for Revision { area, gained, lost, .. } in revisions {
    for segment in gained.filter(edge => loose.any_near(edge.bounds(), _ => true)) {
      records.push(Record { segment, fact: :gained_by(area) })
    }

    for segment in lost.filter(edge => loose.any_near(edge.bounds(), _ => true)) {
      records.push(Record { segment, fact: :lost_by(area) })
    }
  }

  BoxTree.new(records)
}

// The segment is part of this area's edge. It has no partner, and no record ends partway along it.
fn former_partner(area: Str, segment: Segment, records: [Record]) -> Text? {
  var is_gained = false, is_handed_over = false
  var earlier: Text? = none, partner: Text? = none
  for record in records {
    if record.segment.covers(segment) {
      match record.fact {
        :orphaned_by(other) => earlier = other
        :was_single => return none
        :gained_by(other) => is_gained = is_gained or other == area
        :lost_by(_) => is_handed_over = true
      }
    } else if record.fact is :lost_by(other) and record.segment.covers(segment.reversed()) {
      partner = other
    }
  }

  earlier else if is_gained and not is_handed_over { none } else { partner }
}
