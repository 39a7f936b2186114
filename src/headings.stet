// Directions from one spot to another, which may be between whole-number points.
import big { Integer }
import ./spans { Level, Spot, places_in_half }

// Only the direction counts, so one that isn't in whole numbers is scaled up until it is. Crossings
// are taken to be just where their binary places put them.
pub type Heading = whole(Int, Int) | scaled(Integer, Integer)

pub fn Heading.new(from: Spot, to: Spot) -> Heading {
  if from.is_whole() and to.is_whole() {
    return :whole(to.x.whole - from.x.whole, to.y.whole - from.y.whole)
  }

  :scaled(scaled(to.x).sub(scaled(from.x)), scaled(to.y).sub(scaled(from.y)))
}

fn scaled(level: Level) -> Integer {
  high = Integer.from_int(level.whole).shl(places_in_half).add(Integer.from_i128(level.places.0))
  high.shl(places_in_half).add(Integer.from_i128(level.places.1))
}

fn Heading.wide(self) -> (Integer, Integer) {
  match self {
    :whole(x, y) => (Integer.from_int(x), Integer.from_int(y))
    :scaled(x, y) => (x, y)
  }
}

// 1 if `other` heads to the left of this, -1 if to the right, and 0 if they're parallel.
pub fn Heading.turn_to(self, other: Heading) -> Int {
  if (self, other) is (:whole(x, y), :whole(other_x, other_y)) {
    return Int((i128(x) * other_y - i128(y) * other_x).sign())
  }

  (own, others) = (@wide(), other.wide())
  own.0.mul(others.1).sub(own.1.mul(others.0)).sign()
}

// 1 if the two differ by less than a right angle, -1 if by more, and otherwise 0.
fn Heading.agreement(self, other: Heading) -> Int {
  match other {
    :whole(x, y) => @turn_to(:whole(-y, x))
    :scaled(x, y) => @turn_to(:scaled(y.neg(), x))
  }
}

// The headings from one counterclockwise to another, which is less than half a turn away.
pub type Fan { first: Heading, last: Heading }

pub fn Fan.of(heading: Heading) -> Fan { Fan { first: heading, last: heading } }

// Returns none if that would make half a turn or more.
pub fn Fan.opened_to(take self, heading: Heading) -> Fan? {
  match (@first.turn_to(heading), heading.turn_to(@last)) {
    (1, -1) => Fan { ..self, last: heading }
    (-1, 1) => Fan { ..self, first: heading }
    (1, _) | (_, 1) => self
    (0, 0) if @first.agreement(heading) > 0 => self
    else => none
  }
}

pub fn Fan.union(self, other: Fan) -> Fan? { @opened_to(other.first)?.opened_to(other.last) }

// Whether any of it is more than a right angle from this heading.
pub fn Fan.heads_against(self, heading: Heading) -> Bool {
  @first.agreement(heading) < 0 or @last.agreement(heading) < 0
}
