// A spatial index, which finds the items near a place without looking at all of them.
import sorted
import ./geometry { Bounded, Bounds }

const leaf_size = 8

// Stands for the items from `first` up to `end`. Unless it's a leaf, the nodes for their two halves
// come after it, and `next` is the position of the node after all of those.
data Node { bounds: Bounds, first: Size, end: Size, next: Size }

fn Node.is_leaf(self) -> Bool { @end - @first <= leaf_size }

pub type BoxTree<T: Bounded> { pub readonly items: List<T>, nodes: List<Node> }
  claim start(@nodes, 0, @items.size) == 0
  claim every at in 0..@nodes.size { is_linked(@nodes, at, @items.size) }
  claim every node in @nodes { surrounds(node, @items) }

// The first item of the node at this position, or `end` if that's past the last node.
spec fn start(nodes: [Node], at: Int, end: Int) -> Int {
  if 0 <= at < nodes.size { nodes[at].first } else { end }
}

spec fn is_linked(nodes: [Node], at: Int, end: Int) -> Bool {
  nodes.get(at) is some(node)
    and node.first <= node.end <= end
    and at < node.next <= nodes.size
    and start(nodes, node.next, end) == node.end
    and (node.is_leaf() or (at + 1 < nodes.size and nodes[at + 1].first == node.first))
}

spec fn surrounds<T: Bounded>(node: Node, items: [T]) -> Bool {
  node.end <= items.size
    and every at in node.first..node.end { node.bounds.holds(items[at].bounds()) }
}

pub fn BoxTree.new<T: Bounded>(take items: List<T>) -> BoxTree<T> {
  claim is_permutation(result.items, old items)

  arrange(edit items)
  var nodes = List<Node>()
  if not items.is_empty() { add_nodes(items, 0, items.size, edit nodes) }
  BoxTree { items, nodes }
}

// Puts items that are close together in the same half, and so on within each half.
fn arrange<T: Bounded>(edit items: [T]) {
  claim is_permutation(items, old items)

  if items.size <= leaf_size { return }
  half = items.size / 2
  halve(edit items)
  arrange(edit items[..half])
  arrange(edit items[half..])
}

fn halve<T: Bounded>(edit items: [T]) {
  claim is_permutation(items, old items)

  bounds = geometry.extent(items)
  is_wide = bounds.high.x - bounds.low.x >= bounds.high.y - bounds.low.y
  var middles = items.map(item => twice_middle(item.bounds(), is_wide))
  sorted.select_nth(edit middles, items.size / 2, (a, b) => a < b)
  median = middles[items.size / 2]

  // The items below the median go first, and then those at it. A proof can follow these swaps.
  var placed = 0
  for limit in [median - 1, median] {
    for at in placed..items.size {
      if twice_middle(items[at].bounds(), is_wide) <= limit {
        items.swap(at, placed)
        placed += 1
      }
    }
  }
}

fn add_nodes<T: Bounded>(items: [T], first: Size, end: Size, edit nodes: List<Node>) {
  require first < end <= items.size
  claim nodes.size > old nodes.size and nodes[..old nodes.size] == old nodes
  claim nodes[old nodes.size].first == first and nodes[old nodes.size].end == end
  claim every at in old nodes.size..nodes.size { is_linked(nodes, at, end) }
  claim every at in old nodes.size..nodes.size { surrounds(nodes[at], items) }

  own = nodes.size
  nodes.push(Node { bounds: items[first].bounds(), first, end, next: own + 1 })
  if nodes[own].is_leaf() {
    nodes[own].bounds = geometry.extent(items[first..end])
    return
  }

  middle = first + (end - first) / 2
  add_nodes(items, first, middle, edit nodes)
  second = nodes.size
  add_nodes(items, middle, end, edit nodes)
  bounds = nodes[own + 1].bounds.union(nodes[second].bounds)
  nodes[own] = Node { bounds, first, end, next: nodes.size }
}

fn twice_middle(bounds: Bounds, along_x: Bool) -> Int {
  if along_x { bounds.low.x + bounds.high.x } else { bounds.low.y + bounds.high.y }
}

// The bounds of all the items, or none if there aren't any.
pub fn BoxTree.extent<T: Bounded>(self) -> Bounds? { @nodes.first()?.bounds }

// The first leaf that meets `place`, from the node at this position on.
fn BoxTree.next_leaf<T: Bounded>(self, from: Size, place: Bounds) -> Node? {
  spec skipped_from = start(@nodes, from, @items.size)
  claim every at in skipped_from..(result?.first else @items.size) {
    not @items[at].bounds().meets(place)
  }

  claim if result is some(leaf) { start(@nodes, leaf.next, @items.size) == leaf.end }

  var position = from
  while @nodes.get(position) is some(node) {
    invariant every at in skipped_from..start(@nodes, position, @items.size) {
      not @items[at].bounds().meets(place)
    }

    if not node.bounds.meets(place) {
      position = node.next
    } else if node.is_leaf() {
      return node
    } else {
      position += 1
    }
  }

  none
}

// Visits each item whose bounds meet `place`.
pub fn BoxTree.each_near<T: Bounded>(self, place: Bounds, visit: fn(T)) {
  var next: Size = 0
  while @next_leaf(next, place) is some(leaf) {
    for item in @items[leaf.first..leaf.end] {
      if item.bounds().meets(place) { visit(item) }
    }

    next = leaf.next
  }
}

// The positions of those items, in a form that a claim can describe.
pub fn BoxTree.positions_near<T: Bounded>(self, place: Bounds) -> List<Int> {
  claim every at in 0..@items.size { result.has(at) or not @items[at].bounds().meets(place) }

  var next: Size = 0, found = List<Int>()
  while @next_leaf(next, place) is some(leaf) {
    invariant every at in 0..start(@nodes, next, @items.size) {
      found.has(at) or not @items[at].bounds().meets(place)
    }

    for position in leaf.first..leaf.end {
      invariant every at in 0..position { found.has(at) or not @items[at].bounds().meets(place) }

      if @items[position].bounds().meets(place) { found.push(position) }
    }

    next = leaf.next
  }

  found
}

pub fn BoxTree.any_near<T: Bounded>(self, place: Bounds, is_wanted: fn(T) -> Bool) -> Bool {
  var next: Size = 0
  while @next_leaf(next, place) is some(leaf) {
    items = @items[leaf.first..leaf.end]
    if items.any(item => item.bounds().meets(place) and is_wanted(item)) { return true }
    next = leaf.next
  }

  false
}

// Whether fewer leaves meet `one` than `other`. It takes only as long as the smaller count.
pub fn BoxTree.is_emptier<T: Bounded>(self, one: Bounds, other: Bounds) -> Bool {
  var next: Size = 0, other_next: Size = 0
  loop {
    other_next = (@next_leaf(other_next, other) else return false).next
    next = (@next_leaf(next, one) else return true).next
  }
}

// Stands in a tree for an item that's kept elsewhere.
pub data Marker { position: Int, place: Bounds }

pub Marker is Bounded {
  fn bounds(self) -> Bounds { @place }
}

pub fn index<T: Bounded>(items: [T]) -> BoxTree<Marker> {
  BoxTree.new(List.filled_by(items.size, position => {
    Marker { position, place: items[position].bounds() }
  }))
}
