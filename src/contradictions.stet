// Finding the chains of relations that put a deposit over itself.
part proofs/contradictions

import ./chains { Chain, Relation, Site, Step, is_chain, leads }
import ./groups
import ./order { lies_over }

// A chain that ends where it starts, though its first step goes down.
pub data Contradiction { steps: List<Step> }

pub spec fn Contradiction.is_real(self, relations: [Relation]) -> Bool {
  @steps.size > 0
    and not @steps[0].relation.is_same
    and is_chain(relations, @steps, @steps[0].from, @steps[0].from)
}

pub spec fn is_consistent(relations: [Relation]) -> Bool {
  every deposit: Size { not lies_over(relations, deposit, deposit) }
}

// One slip can close hundreds of chains, so this returns only chains that share no relation. Each
// needs a correction of its own, and the relations that are in none of them agree with each other.
pub fn find_all(site: Site) -> List<Contradiction> {
  claim every contradiction in result { contradiction.is_real(site.relations) }
  claim result.is_empty() == is_consistent(site.relations)

  var found = List<Contradiction>(), rest = copy site
  while find_one(rest) is some(contradiction) {
    invariant if found.is_empty() {
      rest.relations == site.relations
    } else {
      not is_consistent(site.relations)
    }

    spec start = contradiction.steps[0].from
    proof chain_survives(rest.relations, site.relations, contradiction.steps, start, start)
    proof real_means_inconsistent(site.relations, contradiction)
    rest = set_aside(rest, [contradiction])
    found.push(contradiction)
  }

  found
}

// The site without the relations that these contradictions use.
pub fn set_aside(site: Site, contradictions: [Contradiction]) -> Site {
  claim every relation in result.relations { site.relations.has(relation) }

  used = Set.of(contradictions.flat_map(found => found.steps.map(step => step.relation)))
  Site.new(site.deposit_count(), site.relations.filter(relation => not used.has(relation)))
}

fn find_one(site: Site) -> Contradiction? {
  claim if result is some(found) {
    found.is_real(site.relations)
  } else {
    is_consistent(site.relations)
  }

  heights = groups.of(site).labels
  suspect = site.relations.last_where(relation => not fits(relation, heights)) else {
    proof heights_mean_consistent(site.relations, heights)
    return none
  }

  // The suspect may be innocent, and its chain a long way round. But the slip is somewhere on that
  // chain, so the shortest chain through the slip is among those that are tried here.
  first = through(site, suspect)
  var shortest = first
  for step in first.steps {
    if step.relation.is_same { continue }
    other = through(site, step.relation)
    if other.steps.size < shortest.steps.size { shortest = other }
  }

  shortest
}

// The shortest contradiction that starts with this relation, which has to be part of one.
fn through(site: Site, relation: Relation) -> Contradiction {
  require site.relations.has(relation) and not relation.is_same
  claim result.is_real(site.relations)

  down = Step { from: relation.upper, to: relation.lower, relation }
  back = site.chain(down.to, down.from) else panic("chains lead both ways within a group")
  proof chains.chains_join(site.relations, [down], back, down.from, down.to, down.from)
  Contradiction { steps: [down] + back }
}

// Whether the relation would be true if each deposit lay at this height.
fn fits(relation: Relation, heights: [u32]) -> Bool {
  (upper, lower) = (heights[relation.upper], heights[relation.lower])
  if relation.is_same { upper == lower } else { upper > lower }
}
