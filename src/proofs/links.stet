// Lemmas about links. None of this is built into the program.
part of links

spec fn are_direct(stated: [List<Size>], kept: [List<Size>]) -> Bool {
  kept.size <= stated.size and every upper, lowers in kept {
    every lower: Size {
      lowers.has(lower) == (stated[upper].has(lower) and not is_implied(stated, upper, lower))
    }
  }
}

proof fn order_is_kept(stated: [List<Size>], kept: [List<Size>], count: Size) {
  require kept.size == stated.size, count <= stated.size, are_direct(stated, kept)
  require every upper, lowers in stated {
    every lower in lowers { lower < upper }
  }

  claim every upper in 0..count {
    every lower: Size {
      descends(kept, upper, lower) == descends(stated, upper, lower)
    }
  }

  if count > 0 {
    order_is_kept(stated, kept, count - 1)
    prove every lower: Size {
      every next in stated[count - 1] {
        if next == lower or descends(stated, next, lower) {
          any first in kept[count - 1] { first == lower or descends(stated, first, lower) }
        }
      }
    } by {
      route_is_kept(stated, kept, count - 1, next, lower)
    }
  }
}

// If a route's first link was dropped, another route starts with a link to a higher box.
proof fn route_is_kept(
  stated: [List<Size>],
  kept: [List<Size>],
  upper: Size,
  next: Size,
  lower: Size,
) {
  require kept.size == stated.size, upper < stated.size, are_direct(stated, kept)
  require every other in stated[upper] { other < upper }
  require stated[upper].has(next), next == lower or descends(stated, next, lower)
  claim any first in kept[upper] { first == lower or descends(stated, first, lower) }
  decreases upper - next

  if stated[upper].first_where(other => descends(stated, other, next)) is some(higher) {
    descends_on(stated, higher, next, lower)
    route_is_kept(stated, kept, upper, higher, lower)
  }
}

pub proof fn descends_on(under: [List<Size>], upper: Size, middle: Size, lower: Size) {
  require descends(under, upper, middle), middle == lower or descends(under, middle, lower)
  claim middle < upper and descends(under, upper, lower)
  decreases upper

  if under[upper].first_where(next => next < upper and descends(under, next, middle))
      is some(next) {
    descends_on(under, next, middle, lower)
  }
}

// Whether the kept box at this place is `box`, or is reached from it through no other kept one.
spec fn stands_for(stated: [List<Size>], kept: [Size], at: Int, box: Int) -> Bool {
  decreases box
  claim if result { 0 <= at < kept.size and kept[at] <= box }
  claim if result { kept[at] == box or descends(stated, box, kept[at]) }

  0 <= box < stated.size
    and 0 <= at < kept.size
    and if any other in kept { other == box } {
      kept[at] == box
    } else {
      any next in stated[box] { next < box and stands_for(stated, kept, at, next) }
    }
}

// Whether each link of the first few kept boxes has been turned into links to its stand-ins.
spec fn are_linked(stated: [List<Size>], kept: [Size], linked: [List<Size>]) -> Bool {
  linked.size <= kept.size and run_down(linked) and every upper, lowers in linked {
    kept[upper] < stated.size and every lower: Size {
      lowers.has(lower) == any next in stated[kept[upper]] { stands_for(stated, kept, lower, next) }
    }
  }
}

spec fn is_narrowed(stated: [List<Size>], kept: [Size], linked: [List<Size>]) -> Bool {
  run_down(stated)
    and are_boxes(kept, stated.size)
    and linked.size == kept.size
    and are_linked(stated, kept, linked)
}

proof fn no_order_is_made_up(
  stated: [List<Size>],
  kept: [Size],
  linked: [List<Size>],
  upper: Size,
  lower: Size,
) {
  require is_narrowed(stated, kept, linked), lower < kept.size, descends(linked, upper, lower)
  claim descends(stated, kept[upper], kept[lower])
  decreases upper

  if linked[upper].first_where(at => at == lower or descends(linked, at, lower)) is some(at) {
    if at != lower {
      no_order_is_made_up(stated, kept, linked, at, lower)
      descends_on(stated, kept[upper], kept[at], kept[lower])
    }
  }
}

// If a route leads from `box` to a kept one, so does a route from one of its stand-ins.
proof fn stand_in_descends(
  stated: [List<Size>],
  kept: [Size],
  linked: [List<Size>],
  box: Size,
  lower: Size,
) {
  require is_narrowed(stated, kept, linked), lower < kept.size
  require box == kept[lower] or descends(stated, box, kept[lower])
  claim any at: Size {
    stands_for(stated, kept, at, box) and (at == lower or descends(linked, at, lower))
  }

  decreases box

  if box == kept[lower] {
    prove stands_for(stated, kept, lower, box)
  } else if stated[box].first_where(
    next => next == kept[lower] or descends(stated, next, kept[lower])
  ) is some(next) {
    stand_in_descends(stated, kept, linked, next, lower)
    if kept.find(box) is some(place) {
      prove stands_for(stated, kept, place, box) and descends(linked, place, lower)
    } else {
      prove every at: Size {
        if stands_for(stated, kept, at, next) { stands_for(stated, kept, at, box) }
      }
    }
  }
}

proof fn order_is_kept_among(
  stated: [List<Size>],
  kept: [Size],
  linked: [List<Size>],
  upper: Size,
  lower: Size,
) {
  require is_narrowed(stated, kept, linked), upper < kept.size, lower < kept.size
  claim descends(linked, upper, lower) == descends(stated, kept[upper], kept[lower])

  if descends(linked, upper, lower) { no_order_is_made_up(stated, kept, linked, upper, lower) }
  if descends(stated, kept[upper], kept[lower]) {
    descends_on(stated, kept[upper], kept[lower], kept[lower])
    stand_in_descends(stated, kept, linked, kept[upper], lower)
  }
}
