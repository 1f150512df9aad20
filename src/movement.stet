// Tells the names that really move from those that are only pushed along. When the first name of
// an index becomes the last, every position changes, but only one card has to be refiled.
part proofs/movement

// Whether the names that aren't refiled are still in their old order.
pub spec fn is_enough(is_refiled: [Bool], old_positions: [Int]) -> Bool {
  is_refiled.size == old_positions.size and every j in 0..is_refiled.size {
    every i in 0..j {
      is_refiled[i] or is_refiled[j] or old_positions[i] < old_positions[j]
    }
  }
}

pub spec fn is_fewest(is_refiled: [Bool], old_positions: [Int]) -> Bool {
  is_enough(is_refiled, old_positions) and every other: List<Bool> {
    if is_enough(other, old_positions) { staying_count(other) <= staying_count(is_refiled) }
  }
}

spec fn staying_count(is_refiled: [Bool]) -> Int { is_refiled.count(is_marked => not is_marked) }

// Takes each name's old position, in the new order. Marks as few names as possible, so that the
// others are still in their old order. They are a longest increasing subsequence.
pub fn to_refile(old_positions: [Int]) -> List<Bool> {
  claim is_fewest(result, old_positions)

  // run_ends[n] is the name with the lowest old position that ends a rising run of n + 1 names.
  var run_ends = List<Int>(), previous_in_run = List<Int?>()

  // How many names come before each one in the longest run that it ends.
  spec var depths = List<Int>()
  for at, position in old_positions {
    invariant depths.size == at and previous_in_run.size == at
    invariant are_run_ends(run_ends, depths, old_positions)
    invariant are_links(previous_in_run, depths, old_positions)

    // Two names of the same depth can't both stay.
    invariant rise_together(depths, old_positions)

    length = run_ends.partition_point(end => old_positions[end] < position)
    previous_in_run.push(run_ends.get(length - 1))
    if length == run_ends.size { run_ends.push(at) } else { run_ends[length] = at }
    spec depths = depths + [length]
  }

  var is_refiled = List.filled(old_positions.size, true), staying: Int? = run_ends.last()
  while staying is some(at) {
    invariant is_enough(is_refiled, old_positions)
    invariant match staying {
      some(next) => can_stay_first(next, is_refiled, old_positions)
        and staying_count(is_refiled) + depths[next] + 1 == run_ends.size
      none => staying_count(is_refiled) == run_ends.size
    }

    is_refiled[at] = false
    staying = previous_in_run[at]
  }

  prove every other: List<Bool> {
    if is_enough(other, old_positions) { staying_count(other) <= run_ends.size }
  } by {
    few_can_stay(other, depths, old_positions, other.size, run_ends.size)
  }

  is_refiled
}
