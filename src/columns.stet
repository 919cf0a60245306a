// Giving each slot of each layer its columns, so that lines run as straight as they can.
import ./diagram { Diagram }
import ./layers { Layers, Sweep }

// One branching line between two layers. Each of its upper slots is linked to each of its lower
// ones, so sharing it suggests nothing false. Both lists run from left to right.
pub data Bus { uppers: List<Size>, lowers: List<Size> }

// A slot has an inlet at its top for each bus that arrives, and one outlet at its bottom.
pub data Place {
  left: Int = 0,
  width: Int = 0,
  arriving: List<Size> = [],
  leaving: Size? = none,
  outlet_offset: Int = 0,
}

pub fn Place.outlet(self) -> Int { @left + @outlet_offset }

// The inlets are centered, with a blank column between each two.
pub fn Place.inlet(self, bus: Size) -> Int {
  at = @arriving.find(bus) else panic("the bus arrives at this slot")
  @left + @width / 2 - (@arriving.size - 1) + 2 * at
}

// `places` has one for each slot, and the leftmost starts at column 0.
pub data Columns { places: List<Place>, buses: List<Bus> = [] }

pub fn Columns.of(diagram: Diagram, sorted: Layers) -> Columns {
  var columns = Columns { places: List.filled(sorted.slots.size, Place {}) }
  for layer in 1..sorted.order.size { columns.add_buses_above(sorted, layer) }
  for slot in 0..sorted.slots.size { columns.measure(diagram, sorted, slot) }

  for at, sweep in layers.sweeps {
    for layer in sorted.swept(sweep) {
      columns.align(sorted, layer, sweep)
      if at == layers.sweeps.size - 1 and layer > 0 { columns.avoid_outlets(sorted, layer) }
    }
  }

  if columns.places.map(place => place.left).min() is some(margin) {
    for edit place in columns.places { place.left -= margin }
  }

  columns
}

fn Columns.add_buses_above(edit self, sorted: Layers, layer: Size) {
  var by_lowers = Map<List<Size>, Size>()
  for upper in sorted.order[layer - 1] {
    if sorted.slots[upper].below.is_empty() { continue }
    bus = copy by_lowers.get_or_insert(sorted.slots[upper].below.sorted(), @buses.size)
    if bus == @buses.size {
      @buses.push(Bus { uppers: [], lowers: [] })
      for lower in sorted.slots[upper].below { @places[lower].arriving.push(bus) }
    }

    @buses[bus].uppers.push(upper)
    @places[upper].leaving = bus
  }

  for lower in sorted.order[layer] {
    for bus in @places[lower].arriving { @buses[bus].lowers.push(lower) }
  }
}

fn Columns.measure(edit self, diagram: Diagram, sorted: Layers, slot: Size) {
  edit place = @places[slot]
  place.width = 2 * place.arriving.size - 1
  if sorted.slots[slot].content is :box(group) {
    place.width += 2
    for line in diagram.groups[group].label() { place.width = max(place.width, line.size + 4) }
    place.outlet_offset = place.width / 2
  } else {
    // A line that others join carries straight on.
    through =
      place.arriving.find_where(bus => @buses[bus].uppers.any(upper => sorted.is_line(upper)))
    if through is some(at) { place.outlet_offset = 2 * at }
  }
}

// Where the slot would start if it were in line with its neighbors in the layer behind the sweep.
fn Columns.wanted_left(self, sorted: Layers, slot: Size, sweep: Sweep) -> Int? {
  place = @places[slot]
  if sweep is :upward {
    bus = try place.leaving
    return anchor(sorted, slot, @buses[bus].lowers, lower => @places[lower].inlet(bus))
      - place.outlet_offset
  }

  if place.arriving.is_empty() { return none }
  shifts = place.arriving.map(bus => {
    anchor(sorted, slot, @buses[bus].uppers, upper => @places[upper].outlet()) - place.inlet(bus)
  })

  shift = if sorted.is_line(slot) {
    shifts[place.outlet_offset / 2]
  } else {
    shifts[(shifts.size - 1) / 2]
  }

  place.left + shift
}

// The column that the far side of a bus pulls a slot toward. That's its middle, unless the slot is
// a line that can run straight on.
fn anchor(sorted: Layers, pulled: Size, slots: [Size], column_of: fn(Size) -> Int) -> Int {
  if sorted.is_line(pulled) and slots.first_where(slot => sorted.is_line(slot)) is some(line) {
    return column_of(line)
  }

  (column_of(slots[0]) + column_of(slots[slots.size - 1])).floor_div(2)
}

const gap = 1

// How much it matters that a slot gets the place that it wants.
const line_weight = 10_000
const box_weight = 100
const unlinked_weight = 1

// Slots that have been pushed together. `pull` is the weighted sum of where they want it to start.
data Block { count: Size, width: Int, weight: Int, pull: Int }

fn Block.left(self) -> Int { (@pull + @weight / 2).floor_div(@weight) }

// Puts a layer's slots as near as they can be to where they want, in order and without overlapping.
fn Columns.align(edit self, sorted: Layers, layer: Size, sweep: Sweep) {
  var blocks = List<Block>()
  for slot in sorted.order[layer] {
    wanted = @wanted_left(sorted, slot, sweep)
    weight = if wanted is none {
      unlinked_weight
    } else if sorted.is_line(slot) {
      line_weight
    } else {
      box_weight
    }

    pull = weight * (wanted else @places[slot].left)
    var block = Block { count: 1, width: @places[slot].width + gap, weight, pull }
    while blocks.last() is some(last) and last.left() + last.width > block.left() {
      block = Block {
        count: last.count + block.count,
        width: last.width + block.width,
        weight: last.weight + block.weight,
        pull: last.pull + block.pull - block.weight * last.width,
      }

      _ = blocks.pop()
    }

    blocks.push(block)
  }

  var done: Size = 0
  for block in blocks {
    var left = block.left()
    for slot in sorted.order[layer][done..done + block.count] {
      @places[slot].left = left
      left += @places[slot].width + gap
    }

    done += block.count
  }
}

// Shifts slots right until no inlet is under another bus's outlet, where the two lines could merge.
fn Columns.avoid_outlets(edit self, sorted: Layers, layer: Size) {
  var outlets = Map<Int, Size>()
  for upper in sorted.order[layer - 1] {
    if @places[upper].leaving is some(bus) { outlets[@places[upper].outlet()] = bus }
  }

  var first_free = Int.min_value()
  for slot in sorted.order[layer] {
    edit place = @places[slot]
    place.left = max(place.left, first_free)
    while place.arriving.any(bus => outlets.get(place.inlet(bus)) is some(other) and other != bus) {
      place.left += 1
    }

    first_free = place.left + place.width + gap
  }
}
