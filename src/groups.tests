import ./model { Fact }
import ./sites { site_of }

// 0 lies over 1, which is the same as 2. 2 lies over 3, and nothing is said of 4.
fn sample() -> Site {
  Site.new(5, [
    Relation { upper: 0, lower: 1 },
    Relation { upper: 1, lower: 2, is_same: true },
    Relation { upper: 2, lower: 3 },
  ])
}

test "the check accepts the right groups, in any order that runs from the bottom up" {
  expect are_right(sample(), [2, 1, 1, 0, 3], 4) and are_right(sample(), [3, 2, 2, 1, 0], 4)
}

test "the check refuses groups that are joined, split, upside down, empty or too few" {
  expect not are_right(sample(), [1, 1, 1, 0, 2], 3)
  expect not are_right(sample(), [1, 0, 0, 0, 2], 3)
  expect not are_right(sample(), [2, 1, 1, 0, 0], 3)
  expect not are_right(sample(), [3, 2, 1, 0, 4], 5)
  expect not are_right(sample(), [0, 1, 1, 2, 3], 4)
  expect not are_right(sample(), [2, 1, 1, 0, 3], 5)
  expect not are_right(sample(), [2, 1, 1, 0], 3)
}

test "groups are always found, and agree with the plain model" (facts: List<Fact>) {
  known = model.known_from(facts)
  labels = of(site_of(facts)).labels
  for deposit, label in labels {
    for other, other_label in labels {
      expect (label == other_label) == (known.standing(other, deposit) is :same | :disputed)
    }
  }
}
