// Finds a longest rising subsequence of some numbers, in n log n steps.

// True if the values that are marked in `chosen` rise from left to right.
pub spec fn rises(values: [Int], chosen: [Bool]) -> Bool {
  chosen.size == values.size and every j in 0..values.size {
    every i in 0..j {
      if chosen[i] and chosen[j] { values[i] < values[j] }
    }
  }
}

// Marks as many values as possible that rise from left to right. They needn't be neighbors.
pub fn longest(values: [Int]) -> List<Bool> {
  claim rises(values, result)
  claim every other: List<Bool> {
    if rises(values, other) { other.count_of(true) <= result.count_of(true) }
  }

  depths = depths_of(values)
  spec length = (depths.max() else -1) + 1
  var chosen = List.filled(values.size, false)
  var wanted = depths.max() else -1
  var ceiling: Int? = none

  // Follow one of the longest subsequences back from its end.
  for at in reverse 0..values.size {
    // What's chosen so far rises, and can still be made as long as the longest.
    invariant rises(values, chosen)
    invariant chosen.count_of(true) + wanted + 1 == length
    invariant every i in 0..values.size {
      if chosen[i] { ceiling is some(c) and c <= values[i] }
    }

    invariant wanted == -1
      or any i in 0..at { depths[i] == wanted and is_below(values[i], ceiling) }

    if depths[at] == wanted and is_below(values[at], ceiling) {
      chosen[at] = true
      ceiling = values[at]
      wanted -= 1
    }
  }

  prove every other: List<Bool> {
    if rises(values, other) { other.count_of(true) <= length }
  } by {
    depths_limit_length(values, depths, other, values.size, length)
  }

  chosen
}

fn is_below(value: Int, ceiling: Int?) -> Bool { ceiling is not some(limit) or value < limit }

// A value is deeper than each smaller one to its left.
spec fn deepens(values: [Int], depths: [Int]) -> Bool {
  depths.size == values.size and every j in 0..values.size {
    depths[j] >= 0 and every i in 0..j {
      if values[i] < values[j] { depths[i] < depths[j] }
    }
  }
}

// The value at `at` starts a subsequence, or continues one that's just one shorter.
spec fn is_reached(values: [Int], depths: [Int], at: Int) -> Bool {
  0 <= at < depths.size <= values.size
    and (depths[at] == 0
      or any i in 0..at { values[i] < values[at] and depths[i] == depths[at] - 1 })
}

// A value's depth is the most values that can come before it in a rising subsequence.
fn depths_of(values: [Int]) -> List<Int> {
  claim deepens(values, result)
  claim every at in 0..values.size { is_reached(values, result, at) }

  var depths = List<Int>()
  var lowest = List<Int>()     // The lowest value so far at each depth.
  spec var holder: [Int] = []  // Where each of those is in `values`.
  for at, value in values {
    invariant depths.size == at and holder.size == lowest.size
    invariant every j in 0..lowest.size {
      every i in 0..j { lowest[i] < lowest[j] }
    }

    invariant every d in 0..lowest.size {
      0 <= holder[d] < at and depths[holder[d]] == d and values[holder[d]] == lowest[d]
    }

    invariant every i in 0..at {
      0 <= depths[i] < lowest.size and lowest[depths[i]] <= values[i]
    }

    depth = lowest.partition_point(low => low < value)
    spec holder = if depth == lowest.size { holder + [at] } else { holder.with_item_at(depth, at) }
    if depth == lowest.size { lowest.push(value) } else { lowest[depth] = value }
    depths.push(depth)
  }

  depths
}

// A rising subsequence has at most one value of each depth.
proof fn depths_limit_length(values: [Int], depths: [Int], chosen: [Bool], end: Int, limit: Int) {
  require deepens(values, depths), rises(values, chosen), 0 <= end <= values.size, limit >= 0
  require every i in 0..end {
    if chosen[i] { depths[i] < limit }
  }

  claim chosen[..end].count_of(true) <= limit
  decreases end

  if end > 0 {
    depths_limit_length(
      values,
      depths,
      chosen,
      end - 1,
      if chosen[end - 1] { depths[end - 1] } else { limit },
    )
  }
}
