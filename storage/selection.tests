fn runs_of(pairs: [(Int, Int)]) -> List<Run> { pairs.map(((first, count)) => Run { first, count }) }

fn stretches_of(strip: Strip) -> List<(Int, Int, Int)> {
  strip.stretches.map(stretch => (stretch.lines.start, stretch.lines.end, stretch.place))
}

test "runs are cut at the regions' edges, and keep their places in the list" {
  axis = Axis.new(runs_of([(22, 3), (6, 4), (40, 0), (1, 1), (4, 3)]), side_bits: 3)
  expect axis.size == 11 and axis.strips.map(strip => strip.key) == [2, 3, 0, 1]
  expect axis.strips.map(stretches_of)
    == [[(6, 8, 0)], [(0, 1, 2)], [(6, 8, 3), (1, 2, 7), (4, 7, 8)], [(0, 2, 5)]]
  expect axis.strips[2].spans == [Span { start: 1, end: 2 }, Span { start: 4, end: 8 }]
}

test "the regions between two runs take nothing" {
  axis = Axis.new(runs_of([((1 << 56) - 1, 1), (0, 1)]), side_bits: 0)
  expect axis.strips.map(strip => strip.key) == [(1 << 56) - 1, 0]
}

test "lines are counted with their repeats, and without overflowing" {
  expect count_lines(runs_of([(5, 2), (5, 2), (9, 0)])) == 4
  expect count_lines(List.filled(each(2, 128, 256), Run { first: 0, count: 1 << 56 })) is none
}
