// Which deposits are older or younger than which.
part proofs/order

import ./chains { Chain, Relation, Site, Step, is_chain, leads }

// Whether a chain leads down from `upper` to `lower`, with a step in it that isn't "the same".
pub spec fn lies_over(relations: [Relation], upper: Int, lower: Int) -> Bool {
  any relation in relations {
    not relation.is_same
      and leads(relations, upper, relation.upper)
      and leads(relations, relation.lower, lower)
  }
}

// What's known of one deposit, as seen from another. It's disputed if chains run both ways.
pub type Standing = younger | older | same | disputed | unknown

pub spec fn standing_of(relations: [Relation], other: Int, deposit: Int) -> Standing {
  match (lies_over(relations, other, deposit), lies_over(relations, deposit, other)) {
    (true, true) => :disputed
    (true, false) => :younger
    (false, true) => :older
    (false, false) => if leads(relations, deposit, other) { :same } else { :unknown }
  }
}

// The standing of each deposit of the site, as seen from this one.
pub fn standings(site: Site, deposit: Size) -> List<Standing> {
  claim result.size == site.deposit_count()
  claim every other, standing in result { standing == standing_of(site.relations, other, deposit) }

  // Nothing is said of two deposits that have no chain between them.
  claim every other, standing in result {
    standing is :unknown
      or leads(site.relations, deposit, other)
      or leads(site.relations, other, deposit)
  }

  above = site.reached(deposit, :up)
  below = site.reached(deposit, :down)
  is_disputed = site.relations.any(relation => {
    not relation.is_same and below[relation.upper] and above[relation.lower]
  })

  var found = List<Standing>()
  for other in 0..site.deposit_count() {
    invariant found.size == other

    proof order_follows_from_chains(site.relations, deposit, other)
    found.push(match (above[other], below[other]) {
      (true, true) => if is_disputed { :disputed } else { :same }
      (true, false) => :younger
      (false, true) => :older
      (false, false) => :unknown
    })
  }

  found
}
