// 1 and 2 branch from 0, 3 merges them, and 4 follows 2.
const diamond = Ancestry { parents: [[], [0], [0], [1, 2], [2]] }

test "a merge contains both of its branches" {
  expect diamond.first_containing([3]) == [0, 0, 0, 0, none]
}

test "the first head that contains a commit keeps it" {
  expect diamond.first_containing([1, none, 4, 3, 1]) == [0, 0, 2, 3, 2]
  expect diamond.first_containing([]) == [none, none, none, none, none]
}
