fn lines(picture: Str) -> List<Bool> { picture.bytes.map(byte => byte == '#') }

test "empty lines are squeezed out" {
  expect follow([], lines("#...##..#"), 4, 0, []) == [0, 4, 5, 8]
}

test "the view pans just far enough" {
  form = lines("##########")
  expect follow([3, 4, 5], form, 3, each(3..6), []) == [3, 4, 5]
  expect follow([3, 4, 5], form, 3, 6, []) == [4, 5, 6]
  expect follow([3, 4, 5], form, 3, 1, []) == [1, 2, 3]
}

test "the first wish that fits is shown" {
  wishes = [Span { start: 0, end: 9 }, Span { start: 2, end: 5 }]
  expect follow([4, 5, 6], lines("##########"), 3, 4, wishes) == [2, 3, 4]
}

test "a gap opens for new text, and closes only when the view has to move anyway" {
  expect follow([0, 4, 5], lines("#.#.###"), 3, 0, []) == [0, 2, 4]
  expect follow([0, 2, 4], lines("#...###"), 3, 0, []) == [0, 2, 4]
  expect follow([0, 2, 4], lines("#...###"), 3, 5, []) == [0, 4, 5]
}

test "panning stops at the ends of the form" {
  form = lines("##..##..##")
  expect pan([0, 1], form, 2, 1) == [1, 4]
  expect pan([0, 1], form, 2, 99) == [8, 9]
  expect pan([4, 5], form, 2, -99) == [0, 1]
}
