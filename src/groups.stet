// Deposits are in one group if chains lead both ways between them: either they're the same, or a
// contradiction ties them together.
part proofs/groups

import graph { Graph }
import ./chains { Chain, Direction, Relation, Site, Step, is_chain, leads, reaches }

// `labels` has each deposit's group. They're numbered from the bottom up, so no chain leads to a
// group with a higher number.
pub spec fn are_groups(relations: [Relation], labels: [u32]) -> Bool {
  every from in 0..labels.size {
    every to in 0..labels.size {
      if leads(relations, from, to) {
        labels[from] >= labels[to]
      } else {
        labels[from] != labels[to]
      }
    }
  }
}

pub spec fn never_climb(relations: [Relation], labels: [u32]) -> Bool {
  every relation in relations {
    relation.upper < labels.size
      and relation.lower < labels.size
      and labels[relation.upper] >= labels[relation.lower]
      and (labels[relation.upper] == labels[relation.lower] or not relation.is_same)
  }
}

pub fn of(site: Site) -> graph.Components {
  claim result.labels.size == site.deposit_count() and are_groups(site.relations, result.labels)
  claim never_climb(site.relations, result.labels)
  claim every group in 0..result.count {
    any label in result.labels { label == group }
  }

  found = unchecked(site)
  if not are_right(site, found.labels, found.count) {
    panic("the graph library found wrong groups")
  }

  found
}

// The graph library doesn't claim that its answer is right, so a proof can't rely on this.
pub fn unchecked(site: Site) -> graph.Components {
  steps = Graph.filled_by(site.deposit_count(), (edges, deposit) => {
    for relation in site.touching[deposit] {
      if relation.across(deposit, :down) is some(next) { edges.add(next) }
    }
  })

  steps.strongly_connected_components()
}

// No relation may lead to a higher group, and chains must lead both ways between each group's root
// and the rest of it. This takes linear time.
fn are_right(site: Site, labels: [u32], count: Size) -> Bool {
  require labels.all(label => label < count)
  claim if result {
    labels.size == site.deposit_count() and are_groups(site.relations, labels)
  }

  claim if result { never_climb(site.relations, labels) }
  claim if result {
    every group in 0..count {
      any label in labels { label == group }
    }
  }

  if labels.size != site.deposit_count() { return false }
  if site.relations.any(relation => climbs(relation, labels)) { return false }

  var roots = List.filled(count, Size(0))
  for deposit, label in labels { roots[label] = deposit }
  if not (every group, root in roots { labels.get(root) is some(label) and label == group }) {
    return false
  }

  if not (roots_reach_all(site, labels, roots, :down)
      and roots_reach_all(site, labels, roots, :up)) {
    return false
  }

  proof roots_make_groups(site.relations, labels, roots)
  true
}

fn climbs(relation: Relation, labels: [u32]) -> Bool {
  (upper, lower) = (labels[relation.upper], labels[relation.lower])
  upper < lower or (relation.is_same and upper != lower)
}

// Whether a chain leads in this direction to each deposit from the root of its group.
fn roots_reach_all(site: Site, labels: [u32], roots: [Size], direction: Direction) -> Bool {
  proved require every group, root in roots { root < labels.size and labels[root] == group }
  proved require every label in labels { label < roots.size }
  claim if result {
    every deposit, label in labels { reaches(site.relations, direction, roots[label], deposit) }
  }

  var is_reached = List.filled_by(labels.size, deposit => roots[labels[deposit]] == deposit)
  var pending = copy roots
  prove every root in roots { leads(site.relations, root, root) } by {
    chains.leads_to_itself(site.relations, root)
  }

  while pending.pop() is some(here) {
    invariant is_sound(site.relations, direction, labels, roots, is_reached, pending)

    for relation in site.touching[here] {
      next = relation.across(here, direction) else continue
      if labels[next] == labels[here] and not is_reached[next] {
        proof chains.reaches_further(
          site.relations,
          direction,
          roots[labels[here]],
          here,
          relation,
          next,
        )
        is_reached[next] = true
        pending.push(next)
      }
    }
  }

  not is_reached.has(false)
}
