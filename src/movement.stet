// Tells the names that really move from those that are only pushed along. When the first name of
// an index becomes the last, every position changes, but only one card has to be refiled.

// Takes each name's old position, in the new order. Marks as few names as possible, so that the
// others are still in their old order. They are a longest increasing subsequence.
pub fn to_refile(old_positions: [Int]) -> List<Bool> {
  // run_ends[n] is the name with the lowest old position that ends a rising run of n + 1 names.
  var run_ends = List<Int>(), previous_in_run = List<Int?>()
  for at, position in old_positions {
    length = run_ends.partition_point(end => old_positions[end] < position)
    previous_in_run.push(run_ends.get(length - 1))
    if length == run_ends.size { run_ends.push(at) } else { run_ends[length] = at }
  }

  var is_refiled = List.filled(old_positions.size, true), staying: Int? = run_ends.last()
  while staying is some(at) {
    is_refiled[at] = false
    staying = previous_in_run[at]
  }

  is_refiled
}
