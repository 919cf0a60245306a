// Which links the diagram needs. `under[a]` lists the boxes that box `a` is linked down to. Boxes
// are numbered from the bottom up.
part proofs/links

import bitset { BitSet }

// Whether one or more links lead down from `upper` to `lower`.
pub spec fn descends(under: [List<Size>], upper: Int, lower: Int) -> Bool {
  decreases upper

  0 <= upper < under.size and any next in under[upper] {
    next < upper and (next == lower or descends(under, next, lower))
  }
}

// Whether two or more links do.
pub spec fn is_implied(under: [List<Size>], upper: Int, lower: Int) -> Bool {
  0 <= upper < under.size and any next in under[upper] { descends(under, next, lower) }
}

pub spec fn run_down(under: [List<Size>]) -> Bool {
  every upper, lowers in under {
    every lower in lowers { lower < upper }
  }
}

// Whether these are some of `count` boxes, from the bottom up.
pub spec fn are_boxes(kept: [Size], count: Int) -> Bool {
  every at, box in kept {
    box < count and every earlier in 0..at { kept[earlier] < box }
  }
}

// The links among just the boxes that are `kept`, which are known by their places in that list. A
// link to any other box carries on to the kept ones below it, so that no order is lost.
pub fn among(stated: [List<Size>], kept: [Size]) -> List<List<Size>> {
  proved require run_down(stated) and are_boxes(kept, stated.size)
  claim result.size == kept.size and run_down(result)

  // No order is lost, and none is made up.
  claim every upper in 0..kept.size {
    every lower in 0..kept.size {
      descends(result, upper, lower) == descends(stated, kept[upper], kept[lower])
    }
  }

  // A box that's kept stands for itself, and any other has the nearest kept ones below it.
  var stand_ins = List<BitSet>(), linked = List<List<Size>>()
  for box, lowers in stated {
    invariant stand_ins.size == box and are_linked(stated, kept, linked)
    invariant every at, other in kept { (at < linked.size) == (other < box) }
    invariant every done, places in stand_ins {
      every at: Size { places.has(at) == stands_for(stated, kept, at, done) }
    }

    nearest = union_of(stand_ins, lowers)
    if kept.get(linked.size) == box {
      stand_ins.push(BitSet.of([linked.size]))
      linked.push(nearest.list())
    } else {
      stand_ins.push(nearest)
    }
  }

  prove every upper in 0..kept.size {
    every lower in 0..kept.size {
      descends(linked, upper, lower) == descends(stated, kept[upper], kept[lower])
    }
  } by {
    order_is_kept_among(stated, kept, linked, upper, lower)
  }

  linked
}

pub fn without_implied(stated: [List<Size>]) -> List<List<Size>> {
  require every upper, lowers in stated {
    every lower in lowers { lower < upper }
  }

  claim result.size == stated.size
  claim every upper, lowers in result {
    every lower in lowers { lower < upper }
  }

  // No order is lost, and none is made up.
  claim every upper in 0..stated.size {
    every lower: Size {
      descends(result, upper, lower) == descends(stated, upper, lower)
    }
  }

  // No link that's kept follows from the others, or is there twice.
  claim every lowers in result { lowers.all_distinct(lower => lower) }
  claim every upper, lowers in result {
    every lower in lowers { not is_implied(result, upper, lower) }
  }

  var kept = List<List<Size>>(), descendants = List<BitSet>()
  for upper, lowers in stated {
    invariant kept.size == upper and descendants.size == upper

    // The links kept so far are just those that aren't implied.
    invariant are_direct(stated, kept)
    invariant every direct in kept { direct.all_distinct(lower => lower) }
    invariant every box, below in descendants {
      every lower: Size { below.has(lower) == descends(stated, box, lower) }
    }

    var below = union_of(descendants, lowers)
    var direct = BitSet.of(lowers)
    direct.remove_all(below)
    below.add_all(direct)
    kept.push(direct.list())
    descendants.push(below)
  }

  proof order_is_kept(stated, kept, stated.size)
  kept
}

fn union_of(sets: [BitSet], chosen: [Size]) -> BitSet {
  require chosen.all(at => at < sets.size)
  claim every item: Size {
    result.has(item) == any at in chosen { sets[at].has(item) }
  }

  var union = BitSet.new()
  for index in chosen { union.add_all(sets[index]) }

  union
}
