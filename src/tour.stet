// Orders circles so that a pen travels little between them. It always goes on to the nearest one
// that's left, which it finds in a k-d tree.
import sorted
import ./paper { Circle, Spot }

type Patch { low: Spot, high: Spot }

fn Patch.joined(self, other: Patch?) -> Patch {
  some(Patch { low, high }) = other else return self
  Patch {
    low: Spot { x: min(@low.x, low.x), y: min(@low.y, low.y) },
    high: Spot { x: max(@high.x, high.x), y: max(@high.y, high.y) },
  }
}

fn Patch.nearest_to(self, spot: Spot) -> Spot {
  Spot { x: min(max(spot.x, @low.x), @high.x), y: min(max(spot.y, @low.y), @high.y) }
}

// A tree is a slice of nodes. Its root is in the middle, with a smaller tree on each side.
type Node {
  circle: Circle,
  turn: Size? = none,   // When the pen comes to it, once that's known.
  left: Patch? = none,  // The smallest rectangle around the centres in its tree that have no turn.
}

fn patch_of(tree: [Node]) -> Patch? {
  if tree.is_empty() { none } else { tree[tree.size / 2].left }
}

fn update_root(edit tree: [Node]) {
  root = tree.size / 2
  centre = tree[root].circle.centre
  var left: Patch? = if tree[root].turn is none {
    Patch { low: centre, high: centre }
  } else {
    none
  }

  for side in [patch_of(tree[..root]), patch_of(tree[root + 1..])] {
    if side is some(patch) { left = patch.joined(left) }
  }

  tree[root].left = left
}

fn plant(edit tree: [Node], is_split_by_x: Bool) {
  if tree.is_empty() { return }

  root = tree.size / 2
  sorted.select_nth(edit tree, root, (a, b) => {
    (one, other) = (a.circle.centre, b.circle.centre)
    if is_split_by_x { one.x < other.x } else { one.y < other.y }
  })

  plant(edit tree[..root], not is_split_by_x)
  plant(edit tree[root + 1..], not is_split_by_x)
  update_root(edit tree)
}

fn give_turn(edit tree: [Node], at: Int, turn: Size) {
  root = tree.size / 2
  if at < root {
    give_turn(edit tree[..root], at, turn)
  } else if at > root {
    give_turn(edit tree[root + 1..], at - root - 1, turn)
  } else {
    tree[root].turn = turn
  }

  update_root(edit tree)
}

type Search { from: Spot, nearest: Int? = none, squared_distance: Int = Int.max_value() }

// No centre that's left in the tree is at a smaller squared distance.
fn Search.gap_to(self, tree: [Node]) -> Int {
  patch = patch_of(tree) else return Int.max_value()
  @from.squared_distance_to(patch.nearest_to(@from))
}

// `first` is where this tree begins in the whole one.
fn Search.look_in(edit self, tree: [Node], first: Int) {
  root = tree.size / 2
  squared_distance = @from.squared_distance_to(tree[root].circle.centre)
  if tree[root].turn is none and squared_distance < @squared_distance {
    @nearest = first + root
    @squared_distance = squared_distance
  }

  low = (@gap_to(tree[..root]), 0, root)
  high = (@gap_to(tree[root + 1..]), root + 1, tree.size)
  for (gap, start, end) in if low.0 <= high.0 { [low, high] } else { [high, low] } {
    if gap < @squared_distance { @look_in(tree[start..end], first + start) }
  }
}

// Starts nearest to the paper's top left corner, where a plotter rests.
pub fn ordered(circles: [Circle]) -> List<Circle> {
  var tree = circles.map(circle => Node { circle }), here = Spot { x: 0, y: 0 }
  plant(edit tree, true)
  for turn in 0..tree.size {
    var search = Search { from: here }
    search.look_in(tree, 0)
    at = search.nearest else panic("a circle is left for each turn")
    give_turn(edit tree, at, turn)
    here = tree[at].circle.centre
  }

  tree.sort_by_int(node => node.turn else panic("each circle has had a turn"))
  tree.map(node => node.circle)
}
