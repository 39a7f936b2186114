// Ground that saves have taken or given up, with no matching edit next door. Each save is kept as
// strokes. A matching edit has just the opposite ones, so the two cancel out.
import ./geometry { Segment }
import ./loops { Loops }
import ./spans { Span }

// An edge that an area gained, or the reverse of one that it lost, and when.
pub type Stroke = (Segment, MonotonicTime)

pub fn segments_of(strokes: [Stroke]) -> List<Segment> { strokes.map(((segment, _)) => segment) }

// Strokes that touch, or that border the same empty ground. They go clockwise around ground that
// was given up, and counterclockwise around ground that was taken.
pub data Shift {
  strokes: List<Stroke> = [],
  expires: MonotonicTime? = none,  // none while it has a flaw
}

// Takes a label for each stroke.
pub fn by_label(strokes: [Stroke], labels: [Size]) -> Map<Size, Shift> {
  var shifts = Map<Size, Shift>()
  for at, stroke in strokes {
    shifts.get_or_insert(labels[at], Shift {}).strokes.push(stroke)
  }

  shifts
}

pub fn Shift.segments(self) -> List<Segment> { segments_of(@strokes) }
pub fn Shift.loops(self) -> Loops { Loops.new(@segments()) }

pub fn Shift.has_expired(self, now: MonotonicTime) -> Bool {
  @expires is some(time) and time <= now
}

// A shift with no flaw has only moved the outer edge. If it gave up ground, it may yet turn out to
// be the first half of a split, so it's kept for one waiting period.
pub fn Shift.expiry_without_flaw(self, wait: Duration) -> MonotonicTime {
  loops = @loops()
  has_lost = loops.segments.items.any(edge => not loops.banks_of(Span.of(edge)).is_empty())
  latest = @strokes.map(((_, made)) => made).max() else panic("it has strokes")
  if has_lost { latest + wait } else { latest }
}
