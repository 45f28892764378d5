fn stacked(ends: [(Int, Int)]) -> List<Int> {
  layers_of(ends.map(((start, end)) => Span { start, end }))
}

expect stacked([]) == []
expect stacked([(0, 5), (5, 9), (4, 6)]) == [1, 1, 2]
expect stacked([(5, 9), (0, 9), (0, 2), (9, 10)]) == [1, 2, 3, 1]
