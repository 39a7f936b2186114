import random
import ./geometry { Segment }
import ./sketch { segment }

fn short_segment(edit rng: random.Rng) -> Segment {
  x = rng.below(40)
  y = rng.below(40)
  segment(x, y, x + rng.below(9) - 4, y + rng.below(9) - 4)
}

test "a search finds just what a look at every item finds" (seed: u32, count: u8) {
  var rng = random.new(seed)
  items = List.filled_by(count, _ => short_segment(edit rng))
  tree = BoxTree.new(items)
  for _ in 0..20 {
    place = short_segment(edit rng).bounds()
    var found = List<Segment>()
    tree.each_near(place, item => found.push(item))
    expect found.sorted() == items.filter(item => item.bounds().meets(place)).sorted()
    expect tree.any_near(place, _ => true) == not found.is_empty()
  }
}

test "an index gives positions in the original list" {
  items = List.filled_by(100, at => segment(100 - at, 0, 100 - at, 1))
  var found = List<Int>()
  index(items).each_near(segment(30, 0, 30, 0).bounds(), marker => found.push(marker.position))
  expect found == [70]
}
