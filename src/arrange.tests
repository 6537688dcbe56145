fn arranged(count: Size, pairs: [(Size, Size)]) -> List<Size> {
  arrange(count, pairs.map(((above, below)) => Edge { above, below }))
}

expect count_moves([]) == 0 and count_moves([0, 1, 2]) == 0
expect count_moves([3, 0, 1, 2]) == 1 and count_moves([2, 1, 0]) == 2

test "one definition is pulled up above its many readers" {
  expect arranged(5, [(4, 0), (4, 2)]) == [4, 0, 1, 2, 3]
}

test "one reader is pushed down below its many definitions" {
  expect arranged(5, [(2, 0), (4, 0)]) == [1, 2, 3, 4, 0]
}

test "each stretch of the notebook chooses for itself whether to pull or push" {
  expect arranged(8, [(3, 0), (3, 2), (5, 4), (7, 4)]) == [3, 0, 1, 2, 5, 6, 7, 4]
}

type Small = Size where it < 6

test "every edge is followed, and every cell is placed once" (
  ranks: [u8; 6],
  pairs: [(Small, Small)],
) {
  edges =
    pairs.filter(((a, b)) => ranks[a] < ranks[b]).map(((above, below)) => Edge { above, below })
  order = arrange(6, edges)
  expect order.sorted() == [0, 1, 2, 3, 4, 5]
  for edge in edges {
    expect order[..order.find(edge.below) else 0].has(edge.above)
  }

  if edges.all(edge => edge.above < edge.below) { expect order.is_sorted() }
}
