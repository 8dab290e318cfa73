// Orders circles so that a pen travels little between them. It always goes on to the nearest one
// that's left, which it finds in a k-d tree.
import sorted
import ./paper { Circle, Spot }

type Patch { low: Spot, high: Spot }

fn Patch.joined(self, other: Patch?) -> Patch {
  some(Patch { low, high }) = other else return self
  Patch {
    low: Spot { x: min(@low.x, low.x), y: min(@low.y, low.y) },
    high: Spot { x: max(@high.x, high.x), y: max(@high.y, high.y) },
  }
}

fn Patch.nearest_to(self, spot: Spot) -> Spot {
  Spot { x: min(max(spot.x, @low.x), @high.x), y: min(max(spot.y, @low.y), @high.y) }
}

// A tree is a slice of nodes. Its root is in the middle, with a smaller tree on each side.
type Node {
  centre: Spot,
  index: Size,  // Of its circle.
  is_visited: Bool = false,
  // The smallest rectangle around the centres in its tree that aren't visited.
  patch: Patch? = none,
}

fn patch_of(tree: [Node]) -> Patch? {
  if tree.is_empty() { none } else { tree[tree.size / 2].patch }
}

fn update_root(edit tree: [Node]) {
  root = tree.size / 2
  centre = tree[root].centre
  var whole: Patch? = none
  if not tree[root].is_visited { whole = Patch { low: centre, high: centre } }
  for side in [patch_of(tree[..root]), patch_of(tree[root + 1..])] {
    if side is some(patch) { whole = patch.joined(whole) }
  }

  tree[root].patch = whole
}

fn plant(edit tree: [Node], is_split_by_x: Bool) {
  if tree.is_empty() { return }

  root = tree.size / 2
  sorted.select_nth(edit tree, root, (a, b) => {
    if is_split_by_x { a.centre.x < b.centre.x } else { a.centre.y < b.centre.y }
  })

  plant(edit tree[..root], not is_split_by_x)
  plant(edit tree[root + 1..], not is_split_by_x)
  update_root(edit tree)
}

fn visit(edit tree: [Node], at: Int) {
  root = tree.size / 2
  if at < root {
    visit(edit tree[..root], at)
  } else if at > root {
    visit(edit tree[root + 1..], at - root - 1)
  } else {
    tree[root].is_visited = true
  }

  update_root(edit tree)
}

type Search { from: Spot, nearest: Int? = none, squared_distance: Int = Int.max_value() }

// No centre that's left in the tree is at a smaller squared distance.
fn Search.gap_to(self, tree: [Node]) -> Int {
  patch = patch_of(tree) else return Int.max_value()
  @from.squared_distance_to(patch.nearest_to(@from))
}

// `first` is where this tree begins in the whole one.
fn Search.look_in(edit self, tree: [Node], first: Int) {
  root = tree.size / 2
  squared_distance = @from.squared_distance_to(tree[root].centre)
  if not tree[root].is_visited and squared_distance < @squared_distance {
    @nearest = first + root
    @squared_distance = squared_distance
  }

  low = (@gap_to(tree[..root]), 0, root)
  high = (@gap_to(tree[root + 1..]), root + 1, tree.size)
  for (gap, start, end) in if low.0 <= high.0 { [low, high] } else { [high, low] } {
    if gap < @squared_distance { @look_in(tree[start..end], first + start) }
  }
}

// When the pen comes to each circle. It starts from the paper's top left corner.
fn turns_of(circles: [Circle]) -> List<Int> {
  var tree = List.filled_by(circles.size, index => Node { centre: circles[index].centre, index })
  var turns = List.filled(circles.size, 0), here = Spot { x: 0, y: 0 }
  plant(edit tree, true)
  for turn in 0..tree.size {
    var search = Search { from: here }
    search.look_in(tree, 0)
    at = search.nearest else panic("a circle is left for each turn")
    visit(edit tree, at)
    turns[tree[at].index] = turn
    here = tree[at].centre
  }

  turns
}

// The search only gives keys to sort by, so no slip in it could lose a circle or draw one twice.
pub fn ordered(circles: [Circle]) -> List<Circle> {
  claim is_permutation(result, circles)

  turns = turns_of(circles)
  var queue = List.filled_by(circles.size, index => (turns[index], circles[index]))
  prove queue.map(pair => pair.1) == circles
  queue.sort_by_int(pair => pair.0)
  queue.map(pair => pair.1)
}
