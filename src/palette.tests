expect color_of(Pixel {}) == [13, 14, 28]
expect color_of(Pixel { ink: 10.0, ink_times_shade: 0.0 }) == [255, 214, 110]
expect color_of(Pixel { ink: 10.0, ink_times_shade: 10.0 }) == [96, 232, 226]
expect color_of(Pixel { ink: 10.0, ink_times_shade: 5.0 }) == [214, 123, 189]

test "runs have the colors of their pixels" (marks: List<(u16, u8)>) {
  var row = List.filled(700, Pixel {}), runs = List<Run>()
  for (at, ink) in marks {
    row[at % 700] = Pixel { ink: F32(ink) / 64.0, ink_times_shade: F32(ink) / 99.0 }
  }

  add_runs(row, edit runs)
  expect runs.flat_map(run => List.filled(run.length, run.color)) == row.map(color_of)
  expect runs.all(run => run.length > 0)
}
