// What earlier saves have left behind. Overlaps and enclosed gaps show in the outlines themselves.
// A gap that opens onto the outside looks like any bay, so it's known only by the saves that made
// it.
//
// There are four records. The first three are the evidence for such a gap:
// - A `Shift` says which ground has changed hands, in one place, whoever's saves did it. It lasts
//   until a matching edit cancels it, or expires if it has no flaw.
// - An `Orphan` says that a stretch of edge has lost its partner. It lasts while that's so.
// - A `FormerEdge` says whose edge ran beside a shift's given-up ground, which the shift doesn't
//   know. It lasts while that ground is in a shift.
//
// The fourth keeps an undoing from counting as evidence:
// - A `RecentSave` says which ground one save of one area took, for as long as that can be undone.
//   When it's given back, no orphans are made there, and the strokes are made to cancel out.
//
// Each check calls `follow` with its saves, and then `settle` with what it found.
import ./advances { Advances, Past }
import ./atlas { Atlas, Revision }
import ./box_tree { BoxTree }
import ./edges
import ./flaws { Flaw }
import ./gaps
import ./geometry { Segment }
import ./loops { Loops }
import ./names
import ./partings { Partings }
import ./partners { Orphan, Partners }
import ./shifts { Shift, Stroke, segments_of }

pub type History {
  wait: Duration,
  pub readonly shifts: List<Shift>,
  partners: Partners,  // has the orphans
  partings: Partings,  // has the former edges
  advances: Advances,  // has the recent saves
}

pub fn History.new(atlas: Atlas, wait: Duration, now: MonotonicTime) -> History {
  History {
    wait,
    shifts: [Shift { strokes: around_gaps(atlas, now) }],
    partners: Partners.new(),
    partings: Partings.new(),
    advances: Advances.new(wait),
  }
}

// The gaps that are there at the start count as ground that was given up, so that they're still
// known if they come to open onto the outside.
fn around_gaps(atlas: Atlas, now: MonotonicTime) -> List<Stroke> {
  gaps.loops_around(atlas.shores()).map(segment => (segment, now))
}

// What a check has to go by, apart from the outlines.
pub data Evidence {
  strokes: List<Stroke>,  // of all the unmatched edits
  loops: Loops,           // that those make
  orphans: BoxTree<Orphan>,
  parted: Map<Text, List<Segment>>,  // the former edges of the neighbors that each area has left
}

// The atlas has just had these revisions. The `known` flaws are those from before them.
pub fn History.follow(
  edit self,
  atlas: Atlas,
  revisions: [Revision],
  known: [Flaw],
  now: MonotonicTime,
) -> Evidence {
  has_new_frame = revisions.any(revision => revision.area == names.frame and not revision.existed)
  strokes = edges.net(
    if has_new_frame {
      @start_again(atlas, revisions, now)
    } else {
      @add_saves(atlas, revisions, known, now)
    }
  )
  loops = Loops.new(segments_of(strokes))
  parted = @partings.update(atlas, revisions, loops)
  Evidence { strokes, loops, orphans: BoxTree.new(copy @partners.orphans), parted }
}

// A new frame is like a new start. As an edit it would never be matched, and its strokes would join
// all the faults along the outline.
fn History.start_again(
  edit self,
  atlas: Atlas,
  revisions: [Revision],
  now: MonotonicTime,
) -> List<Stroke> {
  @advances = Advances.new(@wait)
  @partners.update(atlas, revisions, [])
  around_gaps(atlas, now)
}

// Returns the strokes of the shifts that are left, and then those of the revisions.
fn History.add_saves(
  edit self,
  atlas: Atlas,
  revisions: [Revision],
  known: [Flaw],
  now: MonotonicTime,
) -> List<Stroke> {
  expired = @shifts.filter(shift => shift.has_expired(now))
  @advances.keep_expired(expired.map(shift => shift.segments()))
  @shifts.retain(shift => not shift.has_expired(now))

  banks = known.filter(flaw => flaw.kind is :borders_gap).map(flaw => flaw.span.segment)
  earlier = @shifts.flat_map(shift => shift.strokes)
  past = Past {
    single: BoxTree.new(copy @partners.single),
    banks: BoxTree.new(banks),
    unmatched: Loops.new(segments_of(earlier)),
  }

  outcome = @advances.follow(atlas, revisions, past, now)
  @partners.update(atlas, revisions, outcome.freed)
  latest = edges.net_of(revisions.flat_map(revision => revision.loops()) + outcome.strokes)
  earlier + latest.map(segment => (segment, now))
}

// Takes the evidence's strokes as the check has grouped them, and the labels of the shifts that it
// found a flaw in.
pub fn History.settle(edit self, take by_label: Map<Size, Shift>, faulty: Set<Size>) {
  @shifts.clear()
  for label, shift in take by_label {
    expires = if faulty.has(label) { none } else { shift.expiry_without_flaw(@wait) }
    @shifts.push(Shift { ..shift, expires })
  }

  @advances.note_faults(@faulty_shifts().join([]))
}

// The loops of each shift that the last check found a flaw in.
pub fn History.faulty_shifts(self) -> List<List<Segment>> {
  @shifts.filter(shift => shift.expires is none).map(shift => shift.segments())
}
