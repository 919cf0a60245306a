// Lemmas about the order of deposits. None of this is built into the program.
part of order

// A chain that only says "the same" can be followed backward.
proof fn chain_descends_or_reverses(relations: [Relation], steps: [Step], from: Int, to: Int) {
  require is_chain(relations, steps, from, to)
  claim lies_over(relations, from, to) or leads(relations, to, from)

  chains.leads_to_itself(relations, to)
  if steps.last() is some(last) {
    earlier = steps[..steps.size - 1]
    chain_descends_or_reverses(relations, earlier, from, last.from)
    if not lies_over(relations, from, last.from) and last.relation.is_same {
      chains.step_leads(relations, Step { from: last.to, to: last.from, relation: last.relation })
      chains.leads_on(relations, to, last.from, from)
    }
  }
}

proof fn descends_or_reverses(relations: [Relation], from: Int, to: Int) {
  require leads(relations, from, to)
  claim lies_over(relations, from, to) or leads(relations, to, from)

  prove every chain: Chain {
    if is_chain(relations, chain.steps, from, to) {
      lies_over(relations, from, to) or leads(relations, to, from)
    }
  } by {
    chain_descends_or_reverses(relations, chain.steps, from, to)
  }
}

proof fn lies_over_extends(relations: [Relation], top: Int, upper: Int, lower: Int, bottom: Int) {
  require leads(relations, top, upper), leads(relations, lower, bottom)
  require lies_over(relations, upper, lower)
  claim lies_over(relations, top, bottom) and leads(relations, top, bottom)

  prove every relation in relations {
    if not relation.is_same
        and leads(relations, upper, relation.upper)
        and leads(relations, relation.lower, lower) {
      lies_over(relations, top, bottom) and leads(relations, top, bottom)
    }
  } by {
    chains.leads_on(relations, top, upper, relation.upper)
    chains.step_leads(relations, Step { from: relation.upper, to: relation.lower, relation })
  }
}

// A chain one way makes an order. Chains both ways do only if `deposit` lies over itself.
proof fn order_follows_from_chains(relations: [Relation], deposit: Int, other: Int) {
  spec down = leads(relations, deposit, other)
  spec up = leads(relations, other, deposit)
  spec is_disputed = lies_over(relations, deposit, deposit)
  claim lies_over(relations, deposit, other) == (down and (is_disputed or not up))
  claim lies_over(relations, other, deposit) == (up and (is_disputed or not down))

  chains.leads_to_itself(relations, deposit)
  chains.leads_to_itself(relations, other)
  if down { descends_or_reverses(relations, deposit, other) }
  if is_disputed and down {
    lies_over_extends(relations, deposit, deposit, deposit, other)
  }
}

// More statements never take a chain away.
pub proof fn lies_over_survives(fewer: [Relation], more: [Relation], upper: Int, lower: Int) {
  require every relation in fewer { more.has(relation) }
  claim if lies_over(fewer, upper, lower) { lies_over(more, upper, lower) }

  prove every relation in fewer {
    if leads(fewer, upper, relation.upper) and leads(fewer, relation.lower, lower) {
      leads(more, upper, relation.upper) and leads(more, relation.lower, lower)
    }
  } by {
    // The chain down to this relation survives, and so does the one on from it.
    chains.leads_survives(fewer, more, upper, relation.upper)
    chains.leads_survives(fewer, more, relation.lower, lower)
  }
}

// How a standing can be told from which ways the chains run.
pub proof fn standing_follows_from_chains(relations: [Relation], other: Int, deposit: Int) {
  spec standing = standing_of(relations, other, deposit)
  spec down = leads(relations, other, deposit)
  spec up = leads(relations, deposit, other)
  claim (standing is :younger) == (down and not up)
  claim (standing is :same | :disputed) == (down and up)

  order_follows_from_chains(relations, deposit, other)
}
