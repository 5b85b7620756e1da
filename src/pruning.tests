test "of two copies that cover for each other, only one can go" {
  searches: List<List<IconId>> = [[0, 1], [1, 0]]
  var pruning = Pruning.new(searches, [7, 7])
  expect pruning.need([0]) is none and pruning.need([1]) is none
  expect pruning.remove_unless_needed([0]) is none
  expect pruning.remove_unless_needed([1]) == Need { search: 0, fallback: none }
  expect pruning.answer(0) == 1
}

test "a copy is needed while it hides another picture" {
  searches: List<List<IconId>> = [[0, 1, 2], []]
  var pruning = Pruning.new(searches, [7, 8, 7])
  expect pruning.remove_unless_needed([0]) == Need { search: 0, fallback: 1 }
  expect pruning.remove_unless_needed([1]) is none
  expect pruning.remove_unless_needed([0]) is none
  expect pruning.answer(0) == 2 and pruning.answer(1) is none
}

test "an icon that a search tries twice doesn't cover for itself" {
  searches: List<List<IconId>> = [[0, 0]]
  expect Pruning.new(searches, [7]).need([0]) == Need { search: 0, fallback: none }
}

test "copies that hold each other in place can go together" {
  searches: List<List<IconId>> = [[0, 1, 2, 3], [1, 0, 3, 2]]
  var pruning = Pruning.new(searches, [7, 8, 7, 8])
  expect pruning.need([0]) is not none and pruning.need([1]) is not none
  expect pruning.remove_unless_needed([0, 1]) is none
  expect pruning.answer(0) == 2 and pruning.answer(1) == 3
  expect pruning.remove_unless_needed([2, 3]) == Need { search: 0, fallback: none }
}

test "none of them goes if one is needed" {
  searches: List<List<IconId>> = [[0, 1, 2, 3], [1, 0, 3, 2]]
  var pruning = Pruning.new(searches, [7, 8, 7, 9])
  expect pruning.remove_unless_needed([0, 1]) == Need { search: 1, fallback: 3 }
  expect pruning.removals == [] and pruning.answer(0) == 0
}

test "a group's need is the first search that would change, whichever icon that uses" {
  searches: List<List<IconId>> = [[0, 2], [1], [0]]
  expect Pruning.new(searches, [7, 8, 7]).need(each([0, 1], [1, 0]))
    == Need { search: 1, fallback: none }
}
