import ./model { Fact }
import ./sites { over, same, site_of }

// The indexes of the facts in each contradiction.
fn chains_in(facts: [Fact]) -> List<List<Size>> {
  find_all(site_of(facts)).map(found => found.steps.map(step => step.relation.sentence))
}

test "a ring of deposits that are the same is no contradiction" {
  expect chains_in([same(0, 1), same(1, 2), same(2, 0), same(3, 3), over(0, 3)]).is_empty()
}

test "a chain starts at its latest sentence, and leaves out the bystanders" {
  expect chains_in([over(0, 1), over(5, 0), over(1, 2), over(2, 0), over(2, 6)]) == [[3, 0, 2]]
}

test "a deposit can't lie over itself, under either of its numbers" {
  expect chains_in([over(0, 0)]) == [[0]]
  expect chains_in([over(0, 1), same(0, 1)]) == [[0, 1]]
}

test "one slip gives one chain, the shortest" {
  expect chains_in([over(0, 1), over(1, 0), over(0, 2), over(2, 3), over(3, 1)]) == [[1, 0]]
}

test "two slips about one deposit give two chains" {
  expect chains_in([over(0, 1), over(1, 0), over(1, 2), over(2, 1)]) == [[3, 2], [1, 0]]
}

test "each chain is contradictory, and has no fact to spare" (facts: List<Fact>) {
  found = chains_in(facts)
  for chain in found {
    expect model.known_from(chain.map(at => facts[at])).is_contradictory()
    for spare in chain {
      expect not model.known_from(chain.filter(at => at != spare).map(at => facts[at]))
        .is_contradictory()
    }
  }

  var rest = List<Fact>()
  for at, fact in facts {
    uses = found.count(chain => chain.has(at))
    expect uses <= 1
    if uses == 0 { rest.push(fact) }
  }

  expect not model.known_from(rest).is_contradictory()
}
