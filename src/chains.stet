// Chains of relations between deposits, and the search for them. Here a deposit or a sentence is
// just an index.
part proofs/chains

// A sentence says that `upper` was laid down later than `lower`, or that the two are the same.
pub data Relation { upper: Size, lower: Size, is_same: Bool = false, sentence: Size = 0 }

// A step down from one deposit to another, on the word of a relation.
pub data Step { from: Size, to: Size, relation: Relation }

pub type Direction = down | up

// Only "the same" can be followed both ways.
pub spec fn joins(relation: Relation, from: Int, to: Int) -> Bool {
  (relation.upper == from and relation.lower == to)
    or (relation.is_same and relation.lower == from and relation.upper == to)
}

pub spec fn is_stated(relations: [Relation], step: Step) -> Bool {
  relations.has(step.relation) and joins(step.relation, step.from, step.to)
}

pub spec fn is_chain(relations: [Relation], steps: [Step], from: Int, to: Int) -> Bool {
  last = steps.last() else return from == to
  last.to == to
    and is_stated(relations, last)
    and is_chain(relations, steps[..steps.size - 1], from, last.from)
}

pub spec data Chain { steps: List<Step> }

// Whether some chain, which may be empty, leads down from one deposit to the other.
pub spec fn leads(relations: [Relation], from: Int, to: Int) -> Bool {
  any chain: Chain { is_chain(relations, chain.steps, from, to) }
}

pub spec fn reaches(relations: [Relation], direction: Direction, start: Int, end: Int) -> Bool {
  if direction is :down { leads(relations, start, end) } else { leads(relations, end, start) }
}

// The relations among some deposits. `touching` has those that name each deposit.
pub type Site {
  pub readonly relations: List<Relation>,
  pub readonly touching: List<List<Relation>>,
}
  claim is_indexed(@relations, @touching)

pub fn Site.new(deposit_count: Size, relations: [Relation]) -> Site {
  claim result.relations == relations and result.deposit_count() == deposit_count

  var touching = List.filled(deposit_count, List<Relation>())
  for relation in relations {
    touching[relation.upper].push(relation)
    touching[relation.lower].push(relation)
  }

  Site { relations, touching }
}

pub fn Site.deposit_count(self) -> Size { @touching.size }

// Says of each deposit whether a chain leads to it from `start` in this direction.
pub fn Site.reached(self, start: Size, direction: Direction) -> List<Bool> {
  claim result.size == @deposit_count()
  claim every here, is_reached in result {
    is_reached == reaches(@relations, direction, start, here)
  }

  @search(start, direction).map(arrival => arrival is not :unreached)
}

// A shortest chain that leads down from one deposit to the other.
pub fn Site.chain(self, from: Size, to: Size) -> List<Step>? {
  claim (result is not none) == leads(@relations, from, to)
  claim if result is some(steps) { is_chain(@relations, steps, from, to) }

  // Searching from the far end leaves a trail that's in the chain's own order.
  arrivals = @search(to, :up)
  if arrivals[from] is :unreached { return none }
  var steps = List<Step>(), here = from
  while arrivals[here] is :by(next, relation) {
    invariant is_chain(@relations, steps, from, here) and is_marked(arrivals, here)

    steps.push(Step { from: here, to: next, relation })
    here = next
  }

  steps
}

// The deposit that this relation leads to from `here`, if it can be followed that way.
pub fn Relation.across(self, here: Size, direction: Direction) -> Size? {
  if @upper == here and (@is_same or direction is :down) { return @lower }
  if @lower == here and (@is_same or direction is :up) { return @upper }
  none
}

// How a search first came to a deposit.
type Arrival = unreached | start | by(previous: Size, relation: Relation)

type Search { start: Size, direction: Direction, arrivals: List<Arrival>, queue: List<Size> }

// Searches breadth first, so that each deposit is reached by as few relations as it can be.
fn Site.search(self, start: Size, direction: Direction) -> List<Arrival> {
  claim result.size == @deposit_count() and is_traced(@relations, direction, start, result)
  claim every here in 0..result.size {
    is_marked(result, here) == reaches(@relations, direction, start, here)
  }

  arrivals = List.filled(@deposit_count(), Arrival.unreached)
  var search = Search { start, direction, arrivals, queue: [start] }, done: Size = 0
  search.arrivals[start] = :start
  proof leads_to_itself(@relations, start)
  while done < search.queue.size {
    // All that's marked has a chain, and all that's done has had its neighbors marked.
    invariant search.is_sound(@relations)
    invariant every at in 0..done {
      is_explored(@relations, direction, search.arrivals, search.queue[at])
    }

    search.explore(self, search.queue[done])
    done += 1
  }

  prove every at in 0..search.arrivals.size {
    if reaches(@relations, direction, start, at) { is_marked(search.arrivals, at) }
  } by {
    nothing_is_missed(@relations, direction, search.arrivals, start, at)
  }

  search.arrivals
}

// Queues the neighbors of `here` that the search hasn't come to yet.
fn Search.explore(edit self, site: Site, here: Size) {
  proved require @is_sound(site.relations) and is_marked(@arrivals, here)
  claim @is_sound(site.relations) and @continues(old self)
  claim is_explored(site.relations, @direction, @arrivals, here)

  for done, relation in site.touching[here] {
    invariant @is_sound(site.relations) and @continues(old self)
    invariant is_explored(site.touching[here][..done], @direction, @arrivals, here)

    if relation.across(here, @direction) is some(next) and @arrivals[next] is :unreached {
      proof reaches_further(site.relations, @direction, @start, here, relation, next)
      @arrivals[next] = :by(here, relation)
      @queue.push(next)
    }
  }
}
