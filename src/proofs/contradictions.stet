// Lemmas about contradictions. None of this is built into the program.
part of contradictions

proof fn steps_are_stated(relations: [Relation], steps: [Step], from: Int, to: Int) {
  require is_chain(relations, steps, from, to)
  claim every step in steps { chains.is_stated(relations, step) }

  if steps.last() is some(last) {
    steps_are_stated(relations, steps[..steps.size - 1], from, last.from)
  }
}

proof fn first_step_splits(relations: [Relation], steps: [Step], from: Int, to: Int) {
  require steps.size > 0, is_chain(relations, steps, from, to)
  claim chains.is_stated(relations, steps[0]) and leads(relations, steps[0].to, to)

  last = steps[steps.size - 1]
  chains.leads_to_itself(relations, to)
  if steps.size > 1 {
    first_step_splits(relations, steps[..steps.size - 1], from, last.from)
    chains.step_leads(relations, last)
    chains.leads_on(relations, steps[0].to, last.from, to)
  }
}

proof fn real_means_inconsistent(relations: [Relation], contradiction: Contradiction) {
  require contradiction.is_real(relations)
  claim not is_consistent(relations)

  start = contradiction.steps[0].from
  first_step_splits(relations, contradiction.steps, start, start)
}

spec fn height_of(heights: [u32], deposit: Int) -> Int { heights.get(deposit) else 0 }

spec fn all_fit(relations: [Relation], heights: [u32]) -> Bool {
  every relation in relations {
    (upper, lower) = (height_of(heights, relation.upper), height_of(heights, relation.lower))
    if relation.is_same { upper == lower } else { upper > lower }
  }
}

proof fn chain_never_climbs(
  relations: [Relation],
  heights: [u32],
  steps: [Step],
  from: Int,
  to: Int,
) {
  require all_fit(relations, heights), is_chain(relations, steps, from, to)
  claim height_of(heights, from) >= height_of(heights, to)

  if steps.last() is some(last) {
    chain_never_climbs(relations, heights, steps[..steps.size - 1], from, last.from)
  }
}

proof fn heights_mean_consistent(relations: [Relation], heights: [u32]) {
  require all_fit(relations, heights)
  claim is_consistent(relations)

  prove every from: Size {
    every to: Size {
      every chain: Chain {
        if is_chain(relations, chain.steps, from, to) {
          height_of(heights, from) >= height_of(heights, to)
        }
      }
    }
  } by {
    chain_never_climbs(relations, heights, chain.steps, from, to)
  }
}

proof fn outside_one_more(relations: [Relation], found: [Contradiction], next: Contradiction) {
  claim outside(outside(relations, found), [next]) == outside(relations, found + [next])

  if relations.last() is some(last) {
    outside_one_more(relations[..relations.size - 1], found, next)
  }
}
