// Decides which loose stretches are flaws, and which are just the outer edge of the map.
import ./atlas { Atlas, Part, Revision, Stretch, shores_of }
import ./box_tree { BoxTree }
import ./edges
import ./facing { Bank }
import ./flaws { Finding, Flaw, FlawKind, spans_near }
import ./gaps
import ./geometry { Segment }
import ./history { Evidence, History }
import ./loops { Loops }
import ./names
import ./places { Ties }
import ./shifts { Shift, segments_of }
import ./spans { Span }

// Returns all the flaws of an atlas that has just had these revisions. No flaw runs past an end of
// one of the `known` flaws that it lies along.
pub fn inspect(
  edit history: History,
  atlas: Atlas,
  revisions: [Revision],
  known: [Flaw],
  now: MonotonicTime,
) -> List<Finding> {
  evidence = history.follow(atlas, revisions, known, now)
  Verdict { flaws, ties, by_label, faulty } = judge(atlas, evidence, known)
  history.settle(by_label, faulty)
  places.group(flaws, ties, atlas)
}

data Verdict {
  flaws: List<Flaw>,
  ties: Ties,
  by_label: Map<Size, Shift>,  // the evidence's strokes, as shifts
  faulty: Set<Size>,           // the labels of those that have a flaw
}

fn judge(atlas: Atlas, evidence: Evidence, known: [Flaw]) -> Verdict {
  strokes = segments_of(evidence.strokes)
  pieces = cut_into_pieces(atlas, strokes, evidence, known)
  links = pieces.filter_map(piece => (try piece.nearest_stroke(), try piece.across))
  labels = edges.cluster_labels(strokes, links)
  by_label = shifts.by_label(evidence.strokes, labels)
  enclosed = gaps.enclosing(pieces.flat_map(piece => shores_of(piece.parts)))
  gap_loops = loops_around_gaps(pieces, by_label, labels, enclosed.shores, evidence.parted)
  known_index = box_tree.index(known)

  var flaws = List<Flaw>(), bridges = List<(Int, Int)>(), faulty = Set<Size>()
  for piece in pieces {
    if is_followed_outline(piece.stretch, atlas) { continue }
    for (kind, whole) in piece.parts.flat_map(
      part => wrongs(part, piece.partner, enclosed.shores, gap_loops)
    ) {
      for span in whole.cut_along(spans_near(whole, known, known_index)) {
        if piece.across is some(stroke) { bridges.push((flaws.size, stroke)) }
        flaws.push(Flaw { area: piece.stretch.area, kind, span })
      }

      if (piece.along else piece.across) is some(at) { faulty.add(labels[at]) }
    }
  }

  ties = Ties { ferries: enclosed.ferries, strokes, labels, bridges }
  Verdict { flaws, ties, by_label, faulty }
}

// A loose stretch, and the area whose partner it was. The rest are positions of strokes.
data Piece {
  stretch: Stretch,
  parts: List<Part>,
  partner: Text?,
  along: Int?,
  touched: Int?,
  across: Int?,  // on the rim of the given-up ground that's beside it
}

fn Piece.nearest_stroke(self) -> Int? { @along else @touched else @across }

// Cuts the loose stretches wherever a stroke, an orphan or a `known` flaw's edge ends, so that one
// answer holds for all of a piece.
fn cut_into_pieces(
  atlas: Atlas,
  strokes: [Segment],
  evidence: Evidence,
  known: [Flaw],
) -> List<Piece> {
  Evidence { loops, orphans, .. } = evidence
  flawed = Set.of(known.map(flaw => flaw.span.segment)).keys()
  cutters = BoxTree.new(strokes + flawed + orphans.items.map(orphan => orphan.segment))
  index = box_tree.index(strokes)
  var positions = Map<Segment, Int>()
  for at, stroke in strokes { positions[stroke] = at }

  atlas.loose_stretches().flat_map(whole => {
    edges.cut(whole.segment, edges.meeting(whole.segment, cutters)).map(segment => {
      var along: Int? = none, touched: Int? = none
      index.each_near(segment.bounds(), marker => {
        if strokes[marker.position].covers(segment) { along = marker.position }
        if strokes[marker.position].meets(segment) { touched = marker.position }
      })

      var partner: Text? = none
      orphans.each_near(segment.bounds(), orphan => {
        if orphan.segment.covers(segment) { partner = orphan.partner }
      })

      is_alike = whole.overlapped.is_empty() or segment == whole.segment
      stretch = if is_alike {
        Stretch { ..whole, segment }
      } else {
        atlas.stretch(whole.area, segment)
      }

      is_bank = stretch.overlapped.is_empty() and loops.winding_left_of(segment.reversed()) < 0
      rim = if is_bank { edges.first_east_of(segment.reversed(), loops.segments) } else { none }
      across = rim.map(stroke => positions[stroke])
      Piece { parts: atlas.parts(stretch), stretch, partner, along, touched, across }
    })
  })
}

// An area's outline has no flaw where a part follows it from inside, whatever lies beyond it.
fn is_followed_outline(stretch: Stretch, atlas: Atlas) -> Bool {
  stretch.area == names.frame and atlas.has_partner(stretch.area, Span.of(stretch.segment))
}

// What's wrong with a part of a piece, and where.
fn wrongs(
  part: Part,
  partner: Text?,
  enclosed: Set<Span>,
  gap_loops: Loops,
) -> List<(FlawKind, Span)> {
  Part { span, overlapped, .. } = part
  if not overlapped.is_empty() {
    return overlapped.map(other => (FlawKind.overlaps(other), span))
  }

  if partner is some(other) { return [(:lost_partner(other), span)] }
  if enclosed.has(span) { return [(:borders_gap, span)] }
  gap_loops.banks_of(span).map(bank => (FlawKind.borders_gap, bank))
}

// An edge that no edit drew, and that runs on past the given-up ground both ways, is only the outer
// edge that another area had strayed across.
fn Piece.banks(self, loops: Loops) -> List<Bank> {
  whole = Span.of(@stretch.segment)
  found = shores_of(@parts).flat_map(shore => loops.banks_of(shore))
  is_outer = @along is none and found.all(span => span.from != whole.from and span.to != whole.to)
  found.map(span => Bank { area: @stretch.area, span, is_outer })
}

// Ground that was given up is a gap if it's enclosed, if an edge beside it lost its partner, if a
// border has come apart across it, or if two areas face each other across it. This returns the
// loops around such ground.
fn loops_around_gaps(
  pieces: [Piece],
  by_label: Map<Size, Shift>,
  labels: [Size],
  enclosed: Set<Span>,
  parted: Map<Text, List<Segment>>,
) -> Loops {
  var nearby = Map<Size, List<Int>>()
  for position, piece in pieces {
    at = piece.nearest_stroke() else continue
    nearby.get_or_insert(labels[at], []).push(position)
  }

  rims = Set.of(enclosed.map(span => span.segment))
  var found = List<Segment>()
  for label, positions in nearby {
    loops = by_label[label].loops()
    banks = positions.flat_map(at => pieces[at].banks(loops))
    is_enclosed = banks.any(bank => rims.has(bank.span.segment))
    is_orphaned = positions.any(at => pieces[at].partner is not none)
    if is_enclosed
        or is_orphaned
        or banks.any(bank => bank.faces_any(parted.get(bank.area) else [], loops))
        or facing.has_facing_areas(banks, loops) {
      found.extend(loops.segments.items)
    }
  }

  Loops.new(found)
}
