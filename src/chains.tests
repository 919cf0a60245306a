// 0 lies over 1 and 2, which both lie over 3. 4 is the same as 2, and nothing is said of 5.
fn sample() -> Site {
  Site.new(6, [
    Relation { upper: 0, lower: 1, sentence: 0 },
    Relation { upper: 0, lower: 2, sentence: 1 },
    Relation { upper: 1, lower: 3, sentence: 2 },
    Relation { upper: 4, lower: 3, sentence: 3 },
    Relation { upper: 4, lower: 2, is_same: true, sentence: 4 },
  ])
}

fn sentences_between(from: Size, to: Size) -> List<Size>? {
  sample().chain(from, to).map(steps => steps.map(step => step.relation.sentence))
}

test "a search keeps to its direction, except between deposits that are the same" {
  expect sample().reached(2, :down) == [false, false, true, true, true, false]
  expect sample().reached(4, :up) == [true, false, true, false, true, false]
}

test "a chain is as short as it can be, and runs from the top down" {
  expect sentences_between(0, 3) is some([0, 2])
  expect sentences_between(2, 3) is some([4, 3])
  expect sentences_between(5, 5) is some([])
}

test "no chain leads upward or sideways" {
  expect sentences_between(3, 0) is none and sentences_between(1, 2) is none
}
