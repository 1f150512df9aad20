expect to_refile([]).is_empty()
expect to_refile([0, 1, 2]) == [false, false, false]
expect to_refile([1, 2, 3, 0]) == [false, false, false, true]
expect to_refile([3, 0, 1, 2]) == [true, false, false, false]

fn subsequences(items: [Int]) -> List<List<Int>> {
  var found: List<List<Int>> = [[]]
  for item in items { found += found.map(earlier => earlier + [item]) }
  found
}

test "the names that stay are in order, and no more could stay" (shuffle: [u8; 8]) {
  positions = List.filled_by(8, at => at).sorted_by(at => shuffle[at])
  is_refiled = to_refile(positions)
  var staying = List<Int>()
  for at, position in positions {
    if not is_refiled[at] { staying.push(position) }
  }

  expect staying.is_sorted()
  expect subsequences(positions).all(other => other.size <= staying.size or not other.is_sorted())
}
