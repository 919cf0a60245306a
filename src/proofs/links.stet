// Lemmas about links. None of this is built into the program.
part of links

spec fn are_direct(stated: [List<Size>], kept: [List<Size>]) -> Bool {
  kept.size <= stated.size and every upper, lowers in kept {
    every lower: Size {
      lowers.has(lower) == (stated[upper].has(lower) and not is_implied(stated, upper, lower))
    }
  }
}

proof fn order_is_kept(stated: [List<Size>], kept: [List<Size>], count: Size) {
  require kept.size == stated.size, count <= stated.size, are_direct(stated, kept)
  require every upper, lowers in stated {
    every lower in lowers { lower < upper }
  }

  claim every upper in 0..count {
    every lower: Size {
      descends(kept, upper, lower) == descends(stated, upper, lower)
    }
  }

  if count > 0 {
    order_is_kept(stated, kept, count - 1)
    prove every lower: Size {
      every next in stated[count - 1] {
        if next == lower or descends(stated, next, lower) {
          any first in kept[count - 1] { first == lower or descends(stated, first, lower) }
        }
      }
    } by {
      route_is_kept(stated, kept, count - 1, next, lower)
    }
  }
}

// If a route's first link was dropped, another route starts with a link to a higher box.
proof fn route_is_kept(
  stated: [List<Size>],
  kept: [List<Size>],
  upper: Size,
  next: Size,
  lower: Size,
) {
  require kept.size == stated.size, upper < stated.size, are_direct(stated, kept)
  require every other in stated[upper] { other < upper }
  require stated[upper].has(next), next == lower or descends(stated, next, lower)
  claim any first in kept[upper] { first == lower or descends(stated, first, lower) }
  decreases upper - next

  if stated[upper].first_where(other => descends(stated, other, next)) is some(higher) {
    descends_on(stated, higher, next, lower)
    route_is_kept(stated, kept, upper, higher, lower)
  }
}

pub proof fn descends_on(under: [List<Size>], upper: Size, middle: Size, lower: Size) {
  require descends(under, upper, middle), middle == lower or descends(under, middle, lower)
  claim middle < upper and descends(under, upper, lower)
  decreases upper

  if under[upper].first_where(next => next < upper and descends(under, next, middle))
      is some(next) {
    descends_on(under, next, middle, lower)
  }
}
