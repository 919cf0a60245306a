// Finding the chains of relations that put a deposit over itself.
part proofs/contradictions

import ./chains { Chain, Relation, Site, Step, is_chain, leads }
import ./groups
import ./order { lies_over }

// A chain that ends where it starts, though its first step goes down.
pub data Contradiction { steps: List<Step> }

pub spec fn Contradiction.is_real(self, relations: [Relation]) -> Bool {
  @steps.size > 0
    and not @steps[0].relation.is_same
    and is_chain(relations, @steps, @steps[0].from, @steps[0].from)
}

pub spec fn is_consistent(relations: [Relation]) -> Bool {
  every deposit: Size { not lies_over(relations, deposit, deposit) }
}

pub spec fn Contradiction.rests_on(self, relation: Relation) -> Bool {
  any step in @steps { step.relation == relation }
}

pub spec fn are_separate(contradictions: [Contradiction]) -> Bool {
  every later, contradiction in contradictions {
    every earlier in 0..later {
      every step in contradiction.steps { not contradictions[earlier].rests_on(step.relation) }
    }
  }
}

pub spec fn is_used(relation: Relation, contradictions: [Contradiction]) -> Bool {
  any found in contradictions { found.rests_on(relation) }
}

// The relations that none of these contradictions rests on.
pub spec fn outside(relations: [Relation], contradictions: [Contradiction]) -> [Relation] {
  relations.filter(relation => not is_used(relation, contradictions))
}

// One slip can close hundreds of chains, so this returns only chains that share no relation. Each
// needs a correction of its own, and the relations that are in none of them agree with each other.
pub fn find_all(site: Site) -> List<Contradiction> {
  claim every contradiction in result { contradiction.is_real(site.relations) }
  claim result.is_empty() == is_consistent(site.relations)
  claim are_separate(result)
  claim is_consistent(outside(site.relations, result))

  var found = List<Contradiction>(), rest = copy site
  while find_one(rest) is some(contradiction) {
    invariant found.is_empty() or not is_consistent(site.relations)
    invariant rest.relations == outside(site.relations, found)

    spec start = contradiction.steps[0].from
    proof chains.chain_survives(rest.relations, site.relations, contradiction.steps, start, start)
    proof real_means_inconsistent(site.relations, contradiction)
    proof steps_are_stated(rest.relations, contradiction.steps, start, start)
    proof outside_one_more(site.relations, found, contradiction)
    rest = set_aside(rest, [contradiction])
    found.push(contradiction)
  }

  found
}

// The site without the relations that these contradictions use.
pub fn set_aside(site: Site, contradictions: [Contradiction]) -> Site {
  claim result.relations == outside(site.relations, contradictions)
  claim result.deposit_count() == site.deposit_count()

  used = relations_in(contradictions)
  Site.new(site.deposit_count(), site.relations.filter(relation => not used.has(relation)))
}

fn relations_in(contradictions: [Contradiction]) -> Set<Relation> {
  claim every relation: Relation { result.has(relation) == is_used(relation, contradictions) }

  var used = Set<Relation>()
  for found in contradictions {
    for step in found.steps { used.add(step.relation) }
  }

  used
}

fn find_one(site: Site) -> Contradiction? {
  claim if result is some(found) {
    found.is_real(site.relations)
  } else {
    is_consistent(site.relations)
  }

  heights = groups.unchecked(site).labels
  suspect = site.relations.last_where(relation => not fits(relation, heights)) else {
    proof heights_mean_consistent(site.relations, heights)
    return none
  }

  // The suspect may be innocent, and its chain a long way round. But the slip is somewhere on that
  // chain, so the shortest chain through the slip is among those that are tried here.
  first = through(site, suspect)
  var shortest = first
  for step in first.steps {
    if step.relation.is_same { continue }
    other = through(site, step.relation)
    if other.steps.size < shortest.steps.size { shortest = other }
  }

  shortest
}

// The shortest contradiction that starts with this relation, which has to be part of one.
fn through(site: Site, relation: Relation) -> Contradiction {
  require site.relations.has(relation) and not relation.is_same
  claim result.is_real(site.relations)

  down = Step { from: relation.upper, to: relation.lower, relation }
  back = site.chain(down.to, down.from) else panic("chains lead both ways within a group")
  proof chains.chains_join(site.relations, [down], back, down.from, down.to, down.from)
  Contradiction { steps: [down] + back }
}

// Whether the relation would be true if each deposit lay at this height.
fn fits(relation: Relation, heights: [u32]) -> Bool {
  (upper, lower) = (heights[relation.upper], heights[relation.lower])
  if relation.is_same { upper == lower } else { upper > lower }
}
