test "a loop inside another is one level deeper" {
  marks = mark_forward([0, 1, 2, 1, 0], [false; 5])
  expect marks.map(mark => mark.depth) == [0, 1, 2, 1, 0]
  expect marks.map(mark => mark.opens_loop) == [true, true, false, false, false]
  expect marks.map(mark => mark.closes_loop) == [false, false, false, true, true]
}

test "of two loops that cross, the one that opened first is erased" {
  marks = mark_forward([0, 1, 0, 1], [false; 4])
  expect marks.map(mark => mark.opens_loop) == [true, false, false, false]
  expect marks.map(mark => mark.fate) == [:stays, :stays, :joins_loop_before, :stays]
}

test "working backward, the loop that closed last is erased" {
  marks = mark_backward([0, 1, 0, 1], [false; 4])
  expect marks.map(mark => mark.closes_loop) == [false, false, false, true]
  expect marks.map(mark => mark.fate) == [:stays, :joins_loop_after, :stays, :stays]
}
