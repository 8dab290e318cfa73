import ./canvas { Point }
import ./plain

fn stroke_of(path: [Spot]) -> List<Spot> {
  var stroke = Stroke(path[0])
  for spot in path[1..] { stroke.line_to(spot) }
  stroke.finish()
}

fn along_a_line(places: [Int]) -> List<Spot> { places.map(x => Spot { x, y: 7 }) }

test "a straight path is one segment" {
  expect stroke_of(along_a_line(List.filled_by(5000, n => 3 * n))) == along_a_line([0, 14_997])
}

test "a path that doubles back along a line keeps its turns" {
  expect stroke_of(along_a_line([0, 500, 1000, 940, 880, 2000, 3000, 0]))
    == along_a_line([0, 1000, 880, 3000, 0])
}

test "a path that never moves is a segment of no length" {
  expect stroke_of(along_a_line(List.filled(each(1, 9), 5))) == along_a_line([5, 5])
}

test "a path may cross the largest paper in one move" {
  path = [(0, 0), (2_000_000, 2_000_000), (0, 2_000_000), (2_000_000, 0), (1, 0)].map(
    ((x, y)) => Spot { x, y }
  )
  expect stroke_of(path) == path
}

fn points(spots: [Spot]) -> List<Point> {
  spots.map(spot => Point { x: F64(spot.x) / 1000.0, y: F64(spot.y) / 1000.0 })
}

test "a stroke follows any scribble" (moves: List<(i8, i8)>, is_flat: Bool) {
  var here = Spot { x: 1_000_000, y: 1_000_000 }, path: List<Spot> = [here]
  for (x, y) in moves {
    here = Spot { x: here.x + x / 2, y: here.y + if is_flat { 0 } else { y / 4 } }
    path.push(here)
  }

  expect plain.follows(points(stroke_of(path)), points(path))
}

test "a path of several batches is followed to its end" {
  size = each(batch_size, 2 * batch_size + 9)
  path = List.filled_by(size, n => Spot { x: 5 * n, y: (n % 20_000 - 10_000).abs() })
  corners = stroke_of(path)
  expect plain.follows(points(corners), points(path)) and corners.size < 20
}

test "the tests' own judge refuses a stroke that skips, strays, overshoots or stops short" {
  path = points(along_a_line([0, 1000, 880, 3000]))
  expect plain.follows(path, path)
  expect not plain.follows(points(along_a_line([0, 3000])), path)
  expect not plain.follows(points(along_a_line([0, 1000, 880, 3060, 3000])), path)
  expect not plain.follows(points(along_a_line([0, 1000, 880])), path)
  expect not plain.follows(path.map(point => Point { ..point, y: 0.058 }), path)
}

test "the judge accepts a stroke that has to turn before the path is far from its start" {
  expect plain.follows(points(along_a_line([16, 51, 0])), points(along_a_line([16, 62, 51, 16, 0])))
}
