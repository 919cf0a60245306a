// Lemmas about groups. None of this is built into the program.
part of groups

spec fn is_sound(
  relations: [Relation],
  direction: Direction,
  labels: [u32],
  roots: [Size],
  is_reached: [Bool],
  pending: [Size],
) -> Bool {
  is_reached.size == labels.size
    and (every deposit in pending { deposit < labels.size and is_reached[deposit] })
    and every deposit, label in labels {
      if is_reached[deposit] {
        label < roots.size and reaches(relations, direction, roots[label], deposit)
      }
    }
}

proof fn chain_never_climbs(
  relations: [Relation],
  labels: [u32],
  steps: [Step],
  from: Int,
  to: Int,
) {
  require never_climb(relations, labels), is_chain(relations, steps, from, to)
  require 0 <= from < labels.size, 0 <= to < labels.size
  claim labels[from] >= labels[to]

  if steps.last() is some(last) {
    chain_never_climbs(relations, labels, steps[..steps.size - 1], from, last.from)
  }
}

proof fn roots_make_groups(relations: [Relation], labels: [u32], roots: [Size]) {
  require never_climb(relations, labels)
  require every deposit, label in labels {
    label < roots.size
      and leads(relations, roots[label], deposit)
      and leads(relations, deposit, roots[label])
  }

  claim are_groups(relations, labels)

  prove every from in 0..labels.size {
    every to in 0..labels.size {
      every chain: Chain {
        if is_chain(relations, chain.steps, from, to) { labels[from] >= labels[to] }
      }
    }
  } by {
    chain_never_climbs(relations, labels, chain.steps, from, to)
  }

  prove every from in 0..labels.size {
    every to in 0..labels.size {
      if labels[from] == labels[to] { leads(relations, from, to) }
    }
  } by {
    chains.leads_on(relations, from, roots[labels[from]], to)
  }
}
