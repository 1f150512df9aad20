// Shows that no more names could stay. Those that stay have rising depths, so there's at most one
// of each depth, and `to_refile` keeps one of each.
part of movement

spec fn are_run_ends(ends: [Int], depths: [Int], positions: [Int]) -> Bool {
  depths.size <= positions.size
    and (every depth, end in ends { 0 <= end < depths.size and depths[end] == depth })
    and (every j in 0..ends.size {
      every i in 0..j { positions[ends[i]] < positions[ends[j]] }
    })
    and every at, depth in depths {
      0 <= depth < ends.size and positions[ends[depth]] <= positions[at]
    }
}

spec fn are_links(links: [Int?], depths: [Int], positions: [Int]) -> Bool {
  links.size == depths.size and depths.size <= positions.size and every at, link in links {
    match link {
      some(previous) => 0 <= previous < at
        and positions[previous] < positions[at]
        and depths[previous] == depths[at] - 1
      none => depths[at] == 0
    }
  }
}

spec fn rise_together(depths: [Int], positions: [Int]) -> Bool {
  depths.size <= positions.size and every j in 0..depths.size {
    every i in 0..j {
      if positions[i] < positions[j] { depths[i] < depths[j] }
    }
  }
}

// Whether this name is before all that stay, in both indexes.
spec fn can_stay_first(first: Int, is_refiled: [Bool], positions: [Int]) -> Bool {
  is_refiled.size == positions.size
    and 0 <= first < positions.size
    and every at, position in positions {
      is_refiled[at] or (first < at and positions[first] < position)
    }
}

proof fn few_can_stay(is_refiled: [Bool], depths: [Int], positions: [Int], size: Int, limit: Int) {
  require is_enough(is_refiled, positions), rise_together(depths, positions)
  require 0 <= size <= depths.size, limit >= 0
  require every at in 0..size { is_refiled[at] or 0 <= depths[at] < limit }
  decreases size
  claim staying_count(is_refiled[..size]) <= limit

  if size > 0 {
    last = size - 1
    few_can_stay(
      is_refiled,
      depths,
      positions,
      last,
      if is_refiled[last] { limit } else { depths[last] },
    )
  }
}
