// A spatial index, which finds the items near a place without looking at all of them.
import sorted
import ./geometry { Bounded, Bounds }

const leaf_size = 8

// Node 0 stands for all the items. Nodes 2n + 1 and 2n + 2 stand for the two halves of node n's.
pub type BoxTree<T> { pub readonly items: List<T>, nodes: List<Bounds> }

pub fn BoxTree.new<T: Bounded>(take items: List<T>) -> BoxTree<T> {
  var nodes = List<Bounds>()
  if not items.is_empty() { arrange(edit items, 0, edit nodes) }
  BoxTree { items, nodes }
}

fn arrange<T: Bounded>(edit items: [T], node: Int, edit nodes: List<Bounds>) {
  var bounds = items[0].bounds()
  for item in items { bounds = bounds.union(item.bounds()) }
  nodes.grow_to(node + 1, bounds)
  nodes[node] = bounds
  if items.size <= leaf_size { return }

  is_wide = bounds.high.x - bounds.low.x >= bounds.high.y - bounds.low.y
  half = items.size / 2
  sorted.select_nth(edit items, half, (a, b) => {
    twice_middle(a.bounds(), is_wide) < twice_middle(b.bounds(), is_wide)
  })

  arrange(edit items[..half], 2 * node + 1, edit nodes)
  arrange(edit items[half..], 2 * node + 2, edit nodes)
}

fn twice_middle(bounds: Bounds, along_x: Bool) -> Int {
  if along_x { bounds.low.x + bounds.high.x } else { bounds.low.y + bounds.high.y }
}

// The bounds of all the items, or none if there aren't any.
pub fn BoxTree.extent<T>(self) -> Bounds? { @nodes.first() }

// Visits each item whose bounds meet `place`.
pub fn BoxTree.each_near<T: Bounded>(self, place: Bounds, visit: fn(T)) {
  if not @items.is_empty() { search(@items, 0, @nodes, place, visit) }
}

fn search<T: Bounded>(items: [T], node: Int, nodes: [Bounds], place: Bounds, visit: fn(T)) {
  if not nodes[node].meets(place) { return }
  if items.size <= leaf_size {
    for item in items {
      if item.bounds().meets(place) { visit(item) }
    }

    return
  }

  half = items.size / 2
  search(items[..half], 2 * node + 1, nodes, place, visit)
  search(items[half..], 2 * node + 2, nodes, place, visit)
}

pub fn BoxTree.any_near<T: Bounded>(self, place: Bounds, is_wanted: fn(T) -> Bool) -> Bool {
  var found = false
  @each_near(place, item => { found = found or is_wanted(item) })
  found
}

// Stands in a tree for an item that's kept elsewhere.
pub data Marker { position: Int, place: Bounds }

pub Marker is Bounded {
  fn bounds(self) -> Bounds { @place }
}

pub fn index<T: Bounded>(items: [T]) -> BoxTree<Marker> {
  BoxTree.new(List.filled_by(items.size, position => {
    Marker { position, place: items[position].bounds() }
  }))
}
