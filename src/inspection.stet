// Decides which loose stretches are flaws, and which are just the outer edge of the map.
//
// Overlaps and enclosed gaps show in the outlines themselves. A gap that opens onto the outside
// looks like any bay, so it's known only by the edits that made it. Those are kept here as strokes,
// until matching edits cancel them.
import ./advances { Advances, Past }
import ./atlas { Atlas, Part, Revision, Stretch, shores_of }
import ./box_tree { BoxTree }
import ./edges
import ./facing { Bank }
import ./flaws { Finding, Flaw, FlawKind, spans_near }
import ./gaps
import ./geometry { Segment }
import ./loops { Loops }
import ./names
import ./partings { Partings }
import ./partners { Orphan, Partners }
import ./places { Ties }
import ./spans { Span }

// An edge that an area gained, or the reverse of one that it lost, and when.
type Stroke = (Segment, MonotonicTime)

// Strokes that touch, or that border the same empty ground. They go clockwise around ground that
// was given up, and counterclockwise around ground that was taken.
data Shift { strokes: List<Stroke> = [], forgotten: MonotonicTime? = none }

// A loose stretch, and the area whose partner it was. The rest are positions of strokes.
data Piece {
  stretch: Stretch,
  parts: List<Part>,
  partner: Text?,
  along: Int?,
  touched: Int?,
  across: Int?,  // on the rim of the given-up ground that's beside it
}

fn Piece.nearest_stroke(self) -> Int? { @along else @touched else @across }

pub type Inspector {
  wait: Duration,
  shifts: List<Shift> = [],
  partners: Partners,
  partings: Partings,
  advances: Advances,
}

// The gaps that are already there count as ground that was given up, so that they're still known if
// they come to open onto the outside.
pub fn Inspector.new(atlas: Atlas, wait: Duration, now: MonotonicTime) -> Inspector {
  Inspector {
    wait,
    shifts: [Shift { strokes: around_gaps(atlas, now) }],
    partners: Partners.new(),
    partings: Partings.new(),
    advances: Advances.new(wait),
  }
}

fn around_gaps(atlas: Atlas, now: MonotonicTime) -> List<Stroke> {
  gaps.loops_around(atlas.shores()).map(segment => (segment, now))
}

// Returns all the flaws of an atlas that has just had these revisions. No flaw runs past an end of
// one of the `known` flaws that it lies along.
pub fn Inspector.inspect(
  edit self,
  atlas: Atlas,
  revisions: [Revision],
  known: [Flaw],
  now: MonotonicTime,
) -> List<Finding> {
  strokes = edges.net(@follow(atlas, revisions, known, now))
  segments = strokes.map(((segment, _)) => segment)
  known_segments = Set.of(known.map(flaw => flaw.span.segment)).keys()
  loops = Loops.new(copy segments)
  pieces = cut_into_pieces(atlas, segments, loops, BoxTree.new(@partners.orphans), known_segments)
  links = pieces.filter_map(piece => (try piece.nearest_stroke(), try piece.across))
  labels = edges.cluster_labels(segments, links)
  enclosed = gaps.enclosing(pieces.flat_map(piece => shores_of(piece.parts)))
  parted = @partings.update(atlas, revisions, loops)
  gap_loops = loops_around_gaps(pieces, strokes, labels, enclosed.shores, parted)
  known_index = box_tree.index(known)

  var flaws = List<Flaw>(), bridges = List<(Int, Int)>(), faulty = Set<Size>()
  for piece in pieces {
    if is_followed_outline(piece.stretch, atlas) { continue }
    for (kind, whole) in piece.parts.flat_map(
      part => wrongs(part, piece.partner, enclosed.shores, gap_loops)
    ) {
      for span in whole.cut_along(spans_near(whole, known, known_index)) {
        if piece.across is some(stroke) { bridges.push((flaws.size, stroke)) }
        flaws.push(Flaw { area: piece.stretch.area, kind, span })
      }

      if (piece.along else piece.across) is some(at) { faulty.add(labels[at]) }
    }
  }

  @keep_unsettled(strokes, labels, faulty)
  @advances.note_faults(@faulty_shifts().join([]))
  places.group(flaws, Ties { ferries: enclosed.ferries, strokes: segments, labels, bridges }, atlas)
}

// Brings the partners up to date, and returns the strokes of all the unmatched edits.
fn Inspector.follow(
  edit self,
  atlas: Atlas,
  revisions: [Revision],
  known: [Flaw],
  now: MonotonicTime,
) -> List<Stroke> {
  // A new frame is like a new start. As an edit it would never be matched, and its strokes would
  // join all the faults along the outline.
  if revisions.any(revision => revision.area == names.frame and not revision.existed) {
    @advances = Advances.new(@wait)
    @partners.update(atlas, revisions, [])
    return around_gaps(atlas, now)
  }

  forgotten = @shifts.filter(shift => shift.is_forgotten(now))
  @advances.keep_forgotten(forgotten.map(shift => shift.segments()))
  @shifts.retain(shift => not shift.is_forgotten(now))

  banks = known.filter(flaw => flaw.kind is :borders_gap).map(flaw => flaw.span.segment)
  earlier = @shifts.flat_map(shift => shift.strokes)
  past = Past {
    single: BoxTree.new(copy @partners.single),
    banks: BoxTree.new(banks),
    unmatched: Loops.new(earlier.map(((segment, _)) => segment)),
  }

  outcome = @advances.follow(atlas, revisions, past, now)
  @partners.update(atlas, revisions, outcome.freed)
  latest = edges.net_of(revisions.flat_map(revision => revision.loops()) + outcome.strokes)
  earlier + latest.map(segment => (segment, now))
}

// An area's outline has no flaw where a part follows it from inside, whatever lies beyond it.
fn is_followed_outline(stretch: Stretch, atlas: Atlas) -> Bool {
  stretch.area == names.frame and atlas.has_partner(stretch.area, Span.of(stretch.segment))
}

// What's wrong with a part of a piece, and where.
fn wrongs(
  part: Part,
  partner: Text?,
  enclosed: Set<Span>,
  gap_loops: Loops,
) -> List<(FlawKind, Span)> {
  Part { span, overlapped, .. } = part
  if not overlapped.is_empty() {
    return overlapped.map(other => (FlawKind.overlaps(other), span))
  }

  if partner is some(other) { return [(:lost_partner(other), span)] }
  if enclosed.has(span) { return [(:borders_gap, span)] }
  gap_loops.banks_of(span).map(bank => (FlawKind.borders_gap, bank))
}

// The loops of each unmatched edit that the last inspection found a flaw in.
pub fn Inspector.faulty_shifts(self) -> List<List<Segment>> {
  @shifts.filter(shift => shift.forgotten is none).map(shift => shift.segments())
}

fn cut_into_pieces(
  atlas: Atlas,
  strokes: [Segment],
  loops: Loops,
  orphaned: BoxTree<Orphan>,
  known: [Segment],
) -> List<Piece> {
  cutters = BoxTree.new(strokes + known + orphaned.items.map(orphan => orphan.segment))
  index = box_tree.index(strokes)
  var positions = Map<Segment, Int>()
  for at, stroke in strokes { positions[stroke] = at }

  atlas.loose_stretches().flat_map(whole => {
    edges.cut(whole.segment, edges.meeting(whole.segment, cutters)).map(segment => {
      var along: Int? = none, touched: Int? = none
      index.each_near(segment.bounds(), marker => {
        if strokes[marker.position].covers(segment) { along = marker.position }
        if strokes[marker.position].meets(segment) { touched = marker.position }
      })

      var partner: Text? = none
      orphaned.each_near(segment.bounds(), orphan => {
        if orphan.segment.covers(segment) { partner = orphan.partner }
      })

      is_alike = whole.overlapped.is_empty() or segment == whole.segment
      stretch = if is_alike {
        Stretch { ..whole, segment }
      } else {
        atlas.stretch(whole.area, segment)
      }

      is_bank = stretch.overlapped.is_empty() and loops.winding_left_of(segment.reversed()) < 0
      rim = if is_bank { edges.first_east_of(segment.reversed(), loops.segments) } else { none }
      across = rim.map(stroke => positions[stroke])
      Piece { parts: atlas.parts(stretch), stretch, partner, along, touched, across }
    })
  })
}

fn shifts_by_label(strokes: [Stroke], labels: [Size]) -> Map<Size, Shift> {
  var shifts = Map<Size, Shift>()
  for at, stroke in strokes {
    shifts.get_or_insert(labels[at], Shift {}).strokes.push(stroke)
  }

  shifts
}

fn Shift.is_forgotten(self, now: MonotonicTime) -> Bool { @forgotten is some(time) and time <= now }

fn Shift.segments(self) -> List<Segment> { @strokes.map(((segment, _)) => segment) }

fn Shift.loops(self) -> Loops { Loops.new(@segments()) }

// An edge that no edit drew, and that runs on past the given-up ground both ways, is only the outer
// edge that another area had strayed across.
fn Piece.banks(self, loops: Loops) -> List<Bank> {
  whole = Span.of(@stretch.segment)
  found = shores_of(@parts).flat_map(shore => loops.banks_of(shore))
  is_outer = @along is none and found.all(span => span.from != whole.from and span.to != whole.to)
  found.map(span => Bank { area: @stretch.area, span, is_outer })
}

// Ground that was given up is a gap if it's enclosed, if an edge beside it lost its partner, if a
// border has come apart across it, or if two areas face each other across it. This returns the
// loops around such ground.
fn loops_around_gaps(
  pieces: [Piece],
  strokes: [Stroke],
  labels: [Size],
  enclosed: Set<Span>,
  parted: Map<Text, List<Segment>>,
) -> Loops {
  var nearby = Map<Size, List<Int>>()
  for position, piece in pieces {
    at = piece.nearest_stroke() else continue
    nearby.get_or_insert(labels[at], []).push(position)
  }

  shifts = shifts_by_label(strokes, labels)
  rims = Set.of(enclosed.map(span => span.segment))
  var found = List<Segment>()
  for label, positions in nearby {
    loops = shifts[label].loops()
    banks = positions.flat_map(at => pieces[at].banks(loops))
    is_enclosed = banks.any(bank => rims.has(bank.span.segment))
    is_orphaned = positions.any(at => pieces[at].partner is not none)
    if is_enclosed
        or is_orphaned
        or banks.any(bank => bank.faces_any(parted.get(bank.area) else [], loops))
        or facing.has_facing_areas(banks, loops) {
      found.extend(loops.segments.items)
    }
  }

  Loops.new(found)
}

// A shift with no flaw has only moved the outer edge. If it gave up ground, it may yet turn out to
// be the first half of a split, so it's kept for one waiting period.
fn Inspector.keep_unsettled(edit self, strokes: [Stroke], labels: [Size], faulty: Set<Size>) {
  @shifts.clear()
  for label, shift in shifts_by_label(strokes, labels) {
    if faulty.has(label) {
      @shifts.push(shift)
      continue
    }

    loops = shift.loops()
    has_lost = loops.segments.items.any(edge => not loops.banks_of(Span.of(edge)).is_empty())
    latest = shift.strokes.map(((_, made)) => made).max() else panic("it has strokes")
    @shifts.push(Shift { ..shift, forgotten: if has_lost { latest + @wait } else { latest } })
  }
}
