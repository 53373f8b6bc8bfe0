fn chosen_values(values: [Int]) -> List<Int> {
  var chosen = List<Int>()
  for at, is_chosen in longest(values) {
    if is_chosen { chosen.push(values[at]) }
  }

  chosen
}

expect chosen_values([]).is_empty()
expect chosen_values([9, 1, 2, 3]) == [1, 2, 3]
expect chosen_values([2, 3, 4, 1]) == [2, 3, 4]
expect chosen_values([1, 8, 2, 9, 3, 4]) == [1, 2, 3, 4]
expect chosen_values([3, 2, 1]).size == 1
expect chosen_values([5, 5, 5]) == [5]
expect chosen_values([Int.min_value(), Int.max_value()]).size == 2
