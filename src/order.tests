import ./model { Deposit, Fact }
import ./sites { over, same, site_of }

test "order carries through other deposits, and through those that are the same" {
  site = site_of([over(0, 1), same(1, 2), over(2, 3), over(3, 4)])
  expect standings(site, 1)[..6] == [:younger, :same, :same, :older, :older, :unknown]
}

test "two deposits between the same neighbors have no order" {
  site = site_of([over(0, 1), over(0, 2), over(1, 3), over(2, 3)])
  expect standings(site, 1)[2] is :unknown
}

test "the deposits in a contradiction are neither older nor younger than each other" {
  site = site_of([over(0, 1), over(1, 2), over(2, 1), over(2, 3)])
  expect standings(site, 1)[..4] == [:younger, :disputed, :disputed, :older]
}

test "standings agree with the plain model" (facts: List<Fact>, deposit: Deposit) {
  known = model.known_from(facts)
  for other, standing in standings(site_of(facts), deposit) {
    expect (standing is :older | :disputed) == known.later.has((deposit, other))
    expect (standing is :younger | :disputed) == known.later.has((other, deposit))
    expect standing is :disputed or (standing is :same) == known.same.has((deposit, other))
  }
}
