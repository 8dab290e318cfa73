expect Paper.read("a4") == Paper { width: 210, height: 297 }
expect Paper.read("a3") == Paper { width: 297, height: 420 }
expect Paper.read("2000x20") == Paper { width: 2000, height: 20 }

test "other papers are refused" {
  text = each("", "a5", "20", "20x", "x20", "19x20", "20x2001", "20.5x30", "20x30x40", "-20x30")
  expect Paper.read(text) is none
}

test "margins have to leave 10 mm each way" {
  expect Paper { width: 40, height: 40 }.has_room(15)
  expect not Paper { width: 40, height: 39 }.has_room(15)
  expect not Paper { width: 39, height: 40 }.has_room(15)
  expect not a4.has_room(Int.max_value())
}

test "ink may touch a margin, but not cross it" {
  setup = Setup { paper: Paper { width: 40, height: 40 }, margin: 5, nib: 2, pens: 1 }
  expect setup.holds(Spot { x: 20_000, y: 20_000 }, 14_000)
  (x, y) = each((19_999, 20_000), (20_001, 20_000), (20_000, 19_999), (20_000, 20_001))
  expect not setup.holds(Spot { x, y }, 14_000)
}
