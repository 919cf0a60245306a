test "a shortcut past other boxes is dropped, however many it passes" {
  expect without_implied([[], [0], [1, 0], [0, 2]]) == [[], [0], [1], [2]]
}

test "both sides of a diamond stay" {
  expect without_implied([[], [0], [0], [1, 2, 0]]) == [[], [0], [0], [1, 2]]
}

test "a link that's stated twice is kept once" { expect without_implied([[], [0, 0]]) == [[], [0]] }
