// Decides whether two areas face each other across ground that was given up.
import ./box_tree { BoxTree }
import ./edges
import ./geometry { Segment }
import ./loops { Loops }
import ./sight { Rim }
import ./spans { Span }

// A shore that has some of that ground on its right. One that `is_outer` faces nothing.
pub data Bank { area: Text, span: Span, is_outer: Bool = false }

// Whether it faces one of these former edges, whose ground the loops go clockwise around.
pub fn Bank.faces_any(self, former: [Segment], loops: Loops) -> Bool {
  former.any(edge => {
    edge.faces(@span.segment) and not loops.banks_of(Span.of(edge.reversed())).is_empty()
  })
}

// Takes the loops that go clockwise around that ground.
pub fn has_facing_areas(banks: [Bank], loops: Loops) -> Bool {
  by_area = banks
    .filter(bank => not bank.is_outer)
    .group_by(bank => copy bank.area)
    .map((_, own) => own.map(bank => bank.span))
  by_area.size >= 2 and any_face(by_area, rim_of(banks.map(bank => bank.span), loops))
}

// Divides the areas in two, and then each half, so that any two are once on opposite sides.
fn any_face(by_area: [List<Span>], rim: Rim) -> Bool {
  if by_area.size < 2 { return false }
  (ones, others) = (by_area[..by_area.size / 2], by_area[by_area.size / 2..])
  are_facing(ones.join([]), others.join([]), rim) or any_face(ones, rim) or any_face(others, rim)
}

fn are_facing(ones: [Span], take others: List<Span>, rim: Rim) -> Bool {
  index = BoxTree.new(others)
  targets = Rim.new(index)
  ones.any(bank => {
    index.any_near(bank.bounds(), other => make_inlet(bank, other)) or rim.has_facing(bank, targets)
  })
}

// Two banks that meet need no line of sight.
fn make_inlet(one: Span, other: Span) -> Bool {
  (one.from == other.to or one.to == other.from) and one.segment.faces(other.segment)
}

// The banks, and the former coast, where the given-up ground ends in open sea.
fn rim_of(banks: [Span], loops: Loops) -> Rim {
  shores = BoxTree.new(copy banks)
  cutters = BoxTree.new(loops.segments.items + Set.of(banks.map(bank => bank.segment)).keys())
  former_coast = loops.segments.items
    .flat_map(stroke => Span.of(stroke).cut(edges.meeting(stroke, cutters)))
    .filter(part => {
      not shores.any_near(part.bounds(), bank => bank.runs_with(part))
        and loops.winding_left_of(part.reversed()) < 0
        and loops.winding_left_of(part) >= 0
    })

  Rim.new(BoxTree.new(shores.items + former_coast))
}
