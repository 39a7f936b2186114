// Bundles of straight lines that leave an edge, in any direction and from any part of it.
import ./geometry { Bounded, Bounds }
import ./headings { Fan, Heading }
import ./spans { Span, Spot }

// A straight line, with open ground on its right.
pub data Wall { from: Spot, to: Spot }

pub fn Wall.of(span: Span) -> Wall { Wall { from: span.from, to: span.to } }

pub Wall is Bounded {
  fn bounds(self) -> Bounds { @from.bounds().union(@to.bounds()) }
}

fn Wall.reversed(self) -> Wall { Wall { from: @to, to: @from } }

pub fn Wall.has_on_right(self, spot: Spot) -> Bool {
  Heading(@from, @to).turn_to(Heading(@from, spot)) < 0
}

// Whether a line that crosses this wall to its right, and the other from its right, gets to this
// one first. That's the same for every such line, unless the walls cross.
fn Wall.comes_before(self, other: Wall) -> Bool {
  (@has_on_right(other.from) or @has_on_right(other.to))
    and (other.has_on_right(@from) or other.has_on_right(@to))
}

// All the lines that leave the source to its right, and pass some spots on their `left` and others
// on their `right`. Any `stop` is a wall that they all run into.
//
// There are such lines just if the headings from the right spots to the left ones all fit in a fan.
pub type Beam {
  pub readonly source: Wall,
  left: List<Spot>,
  right: List<Spot>,
  fan: Fan,
  pub readonly stop: Wall? = none,
}

type Hand = left | right

pub fn Beam.leaving(source: Wall) -> Beam {
  fan = Fan.of(Heading(source.from, source.to))
  Beam { source, left: [source.to], right: [source.from], fan }
}

// The fan of those lines that have the spot on this hand, if there are any.
fn Beam.fan_with(self, spot: Spot, hand: Hand) -> Fan? {
  var fan = @fan
  match hand {
    :left => for other in @right { fan = try fan.opened_to(Heading(other, spot)) }
    :right => for other in @left { fan = try fan.opened_to(Heading(spot, other)) }
  }

  fan
}

fn Beam.may_pass(self, spot: Spot, hand: Hand) -> Bool { @fan_with(spot, hand) is not none }

// A spot that no line has on the other hand needn't be kept.
fn Beam.passing(self, spot: Spot, hand: Hand) -> Beam? {
  fan = try @fan_with(spot, hand)
  match hand {
    :left if @may_pass(spot, :right) => Beam { ..self, fan, left: @left + [spot] }
    :right if @may_pass(spot, :left) => Beam { ..self, fan, right: @right + [spot] }
    :left | :right => self
  }
}

// The lines that run into the wall from its right, no later than their present stop.
pub fn Beam.stopped_by(self, wall: Wall) -> Beam? {
  if not @source.comes_before(wall) { return none }
  if @stop is some(stop) and stop != wall and not stop.comes_before(wall.reversed()) { return none }
  narrowed = try @passing(wall.from, :left)?.passing(wall.to, :right)
  Beam { ..narrowed, stop: wall }
}

// The lines that run into the wall, and those that miss it on either hand.
pub fn Beam.split_by(self, wall: Wall) -> List<Beam> {
  [
    @stopped_by(wall),
    @passing(wall.from, :right),
    @passing(wall.from, :left)?.passing(wall.to, :left),
  ].filter_map(beam => copy beam)
}

// False only if no line gets in among these corners, which are within these bounds.
pub fn Beam.may_enter(self, corners: [Spot], bounds: Bounds) -> Bool {
  if @stop is some(stop) and not bounds.meets(@source.bounds().union(stop.bounds())) {
    return false
  }

  corners.any(corner => @source.has_on_right(corner))
    and Hand.all.all(hand => corners.any(corner => @may_pass(corner, hand)))
}
