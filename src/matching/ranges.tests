fn lines(first: Line, last: Line) -> Range { Range { first, last } }

test "what's left of a range is in order, whatever order the rest was removed in" {
  expect lines(2, 20)
      .without([lines(9, 9), lines(1, 3), lines(6, 12), lines(13, 14), lines(30, 40)])
    == [lines(4, 5), lines(15, 20)]
  expect lines(2, 20).without([]) == [lines(2, 20)]
  expect lines(2, 20).without([whole_scene]) == []
}

test "the highest line can be removed, or be all that's left" {
  (most, highest) = (lines(1, end_of_scene - 1), lines(end_of_scene, end_of_scene))
  expect whole_scene.without([highest]) == [most] and whole_scene.without([most]) == [highest]
}
