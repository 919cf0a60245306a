// Lemmas about chains, and the invariants of a search. None of this is built into the program.
part of chains

pub proof fn chain_leads(relations: [Relation], steps: [Step], from: Int, to: Int) {
  require is_chain(relations, steps, from, to)
  claim leads(relations, from, to)
}

pub proof fn leads_to_itself(relations: [Relation], deposit: Int) {
  claim leads(relations, deposit, deposit)

  chain_leads(relations, [], deposit, deposit)
}

pub proof fn step_leads(relations: [Relation], step: Step) {
  require is_stated(relations, step)
  claim leads(relations, step.from, step.to)

  chain_leads(relations, [step], step.from, step.to)
}

pub proof fn chains_join(
  relations: [Relation],
  first: [Step],
  second: [Step],
  a: Int,
  b: Int,
  c: Int,
) {
  require is_chain(relations, first, a, b), is_chain(relations, second, b, c)
  claim is_chain(relations, first + second, a, c)

  if second.last() is some(last) {
    chains_join(relations, first, second[..second.size - 1], a, b, last.from)
  }
}

pub proof fn leads_on(relations: [Relation], a: Int, b: Int, c: Int) {
  require leads(relations, a, b), leads(relations, b, c)
  claim leads(relations, a, c)

  prove every first: Chain {
    if is_chain(relations, first.steps, a, b) { leads(relations, a, c) }
  } by {
    prove every second: Chain {
      if is_chain(relations, second.steps, b, c) { leads(relations, a, c) }
    } by {
      chains_join(relations, first.steps, second.steps, a, b, c)
    }
  }
}

pub proof fn chain_survives(
  fewer: [Relation],
  more: [Relation],
  steps: [Step],
  from: Int,
  to: Int,
) {
  require is_chain(fewer, steps, from, to), every relation in fewer { more.has(relation) }
  claim is_chain(more, steps, from, to)

  if steps.last() is some(last) {
    chain_survives(fewer, more, steps[..steps.size - 1], from, last.from)
  }
}

pub proof fn leads_survives(fewer: [Relation], more: [Relation], from: Int, to: Int) {
  require every relation in fewer { more.has(relation) }
  claim if leads(fewer, from, to) { leads(more, from, to) }

  prove every chain: Chain {
    if is_chain(fewer, chain.steps, from, to) { leads(more, from, to) }
  } by {
    chain_survives(fewer, more, chain.steps, from, to)
  }
}

pub proof fn reaches_further(
  relations: [Relation],
  direction: Direction,
  start: Size,
  here: Size,
  relation: Relation,
  next: Size,
) {
  require reaches(relations, direction, start, here)
  require relations.has(relation) and relation.across(here, direction) == next
  claim reaches(relations, direction, start, next)

  if direction is :down {
    step_leads(relations, Step { from: here, to: next, relation })
    leads_on(relations, start, here, next)
  } else {
    step_leads(relations, Step { from: next, to: here, relation })
  }
}

spec fn is_indexed(relations: [Relation], touching: [List<Relation>]) -> Bool {
  has_all = every relation in relations {
    relation.upper < touching.size
      and relation.lower < touching.size
      and touching[relation.upper].has(relation)
      and touching[relation.lower].has(relation)
  }

  has_all and every listed in touching {
    every relation in listed { relations.has(relation) }
  }
}

spec fn is_explored(
  relations: [Relation],
  direction: Direction,
  arrivals: [Arrival],
  here: Size,
) -> Bool {
  every relation in relations {
    if relation.across(here, direction) is some(next) { is_marked(arrivals, next) }
  }
}

spec fn is_traced(
  relations: [Relation],
  direction: Direction,
  start: Size,
  arrivals: [Arrival],
) -> Bool {
  every here, arrival in arrivals {
    match arrival {
      :unreached => here != start
      :start => here == start and reaches(relations, direction, start, here)
      :by(previous, relation) => relations.has(relation)
        and is_marked(arrivals, previous)
        and relation.across(previous, direction) == here
        and reaches(relations, direction, start, here)
    }
  }
}

spec fn Search.is_sound(self, relations: [Relation]) -> Bool {
  is_traced(relations, @direction, @start, @arrivals)
    and (every queued in @queue { is_marked(@arrivals, queued) })
    and (every at, arrival in @arrivals { arrival is :unreached or @queue.has(at) })
}

spec fn Search.continues(self, earlier: Search) -> Bool {
  @start == earlier.start
    and @direction == earlier.direction
    and @arrivals.size == earlier.arrivals.size
    and earlier.queue.is_prefix_of(@queue)
    and every at, arrival in earlier.arrivals { arrival is :unreached or is_marked(@arrivals, at) }
}

spec fn is_marked(arrivals: [Arrival], at: Int) -> Bool {
  0 <= at < arrivals.size and arrivals[at] is not :unreached
}

spec fn is_finished(relations: [Relation], direction: Direction, arrivals: [Arrival]) -> Bool {
  every at: Size {
    if is_marked(arrivals, at) { is_explored(relations, direction, arrivals, at) }
  }
}

// No chain leaves the deposits that a finished search has marked.
proof fn chain_stays_marked(
  relations: [Relation],
  direction: Direction,
  arrivals: [Arrival],
  steps: [Step],
  from: Int,
  to: Int,
) {
  require is_finished(relations, direction, arrivals), is_chain(relations, steps, from, to)
  claim if direction is :down and is_marked(arrivals, from) { is_marked(arrivals, to) }
  claim if direction is :up and is_marked(arrivals, to) { is_marked(arrivals, from) }

  if steps.last() is some(last) {
    chain_stays_marked(relations, direction, arrivals, steps[..steps.size - 1], from, last.from)
  }
}

proof fn nothing_is_missed(
  relations: [Relation],
  direction: Direction,
  arrivals: [Arrival],
  start: Int,
  end: Int,
) {
  require is_finished(relations, direction, arrivals), is_marked(arrivals, start)
  require reaches(relations, direction, start, end)
  claim is_marked(arrivals, end)

  (from, to) = if direction is :down { (start, end) } else { (end, start) }
  prove every chain: Chain {
    if is_chain(relations, chain.steps, from, to) { is_marked(arrivals, end) }
  } by {
    chain_stays_marked(relations, direction, arrivals, chain.steps, from, to)
  }
}
