// Lemmas about the diagram. `labels` has each deposit's group. None of this is built into the
// program.
part of diagram

spec fn group_of(labels: [u32], deposit: Int) -> Int { labels.get(deposit) else -1 }

// Whether the boxes have just the first `count` deposits, each in its own group's, apart from those
// that are hidden.
spec fn are_filled(
  boxes: [Group],
  labels: [u32],
  numbers: [Text],
  hidden: Set<Text>,
  count: Int,
) -> Bool {
  (every deposit in 0..count {
    0 <= group_of(labels, deposit) < boxes.size
      and deposit < numbers.size
      and boxes[labels[deposit]].deposits.has(deposit) != hidden.has(numbers[deposit])
  })
    and every label, group in boxes {
      group.is_numbered(numbers) and every deposit in group.deposits {
        deposit < count and group_of(labels, deposit) == label
      }
    }
}

spec fn runs_between(relation: Relation, labels: [u32], upper: Int, lower: Int) -> Bool {
  group_of(labels, relation.upper) == upper and group_of(labels, relation.lower) == lower
}

spec fn has_dispute(relations: [Relation], labels: [u32], group: Int) -> Bool {
  any relation in relations {
    not relation.is_same and runs_between(relation, labels, group, group)
  }
}

// Whether there's a link for each relation between two groups, and no other.
spec fn are_stated(relations: [Relation], labels: [u32], stated: [List<Size>]) -> Bool {
  has_all = every relation in relations {
    (upper, lower) = (group_of(labels, relation.upper), group_of(labels, relation.lower))
    upper == lower or (0 <= upper < stated.size and any next in stated[upper] { next == lower })
  }

  has_all and every upper, lowers in stated {
    every lower in lowers {
      lower != upper and any relation in relations { runs_between(relation, labels, upper, lower) }
    }
  }
}

spec fn is_grouped(relations: [Relation], labels: [u32]) -> Bool {
  are_groups(relations, labels) and groups.never_climb(relations, labels)
}

proof fn chain_descends(
  relations: [Relation],
  labels: [u32],
  stated: [List<Size>],
  steps: [Step],
  from: Int,
  to: Int,
) {
  require is_grouped(relations, labels), are_stated(relations, labels, stated)
  require is_chain(relations, steps, from, to), 0 <= from < labels.size, 0 <= to < labels.size
  claim labels[from] == labels[to] or descends(stated, labels[from], labels[to])

  if steps.last() is some(last) {
    chain_descends(relations, labels, stated, steps[..steps.size - 1], from, last.from)
    if labels[from] != labels[last.from] and labels[last.from] != labels[to] {
      links.descends_on(stated, labels[from], labels[last.from], labels[to])
    }
  }
}

proof fn descent_is_chain(
  relations: [Relation],
  labels: [u32],
  stated: [List<Size>],
  from: Int,
  to: Int,
) {
  require is_grouped(relations, labels), are_stated(relations, labels, stated)
  require 0 <= from < labels.size, 0 <= to < labels.size, descends(stated, labels[from], labels[to])
  claim leads(relations, from, to) and labels[from] > labels[to]
  decreases labels[from]

  if stated[labels[from]].first_where(
    next => next < labels[from] and (next == labels[to] or descends(stated, next, labels[to]))
  ) is some(next)
      and relations.first_where(relation => runs_between(relation, labels, labels[from], next))
        is some(relation) {
    chains.step_leads(relations, Step { from: relation.upper, to: relation.lower, relation })
    chains.leads_on(relations, from, relation.upper, relation.lower)
    if next != labels[to] {
      descent_is_chain(relations, labels, stated, relation.lower, to)
    }

    // The chain for the first link joins the one for the rest.
    chains.leads_on(relations, from, relation.lower, to)
  }
}

spec fn shows_standing(
  relations: [Relation],
  labels: [u32],
  stated: [List<Size>],
  first: Int,
  second: Int,
) -> Bool {
  (upper, lower) = (group_of(labels, first), group_of(labels, second))
  standing = standing_of(relations, first, second)
  descends(stated, upper, lower) == (standing is :younger)
    and (upper == lower) == (standing is :same | :disputed)
}

proof fn links_give_standing(
  relations: [Relation],
  labels: [u32],
  stated: [List<Size>],
  first: Int,
  second: Int,
) {
  require is_grouped(relations, labels), are_stated(relations, labels, stated)
  require 0 <= first < labels.size, 0 <= second < labels.size
  claim shows_standing(relations, labels, stated, first, second)

  order.standing_follows_from_chains(relations, first, second)
  if descends(stated, labels[first], labels[second]) {
    descent_is_chain(relations, labels, stated, first, second)
  }

  prove every chain: Chain {
    if is_chain(relations, chain.steps, first, second) {
      labels[first] == labels[second] or descends(stated, labels[first], labels[second])
    }
  } by {
    chain_descends(relations, labels, stated, chain.steps, first, second)
  }
}
