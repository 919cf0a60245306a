// Sorting the diagram's boxes into layers, and ordering each layer so that few lines cross.
import ./diagram { Diagram }

// A link that skips layers takes up a slot in each. Links from one group can share such a line, and
// so can links to one group, without suggesting any link that isn't there.
pub type Content = box(Size) | line_from(Size) | line_to(Size)

// `above` and `below` are the slots that this one is linked to, in the layers next to its own.
pub data Slot { content: Content, layer: Size, above: List<Size> = [], below: List<Size> = [] }

// `order` has each layer's slots from left to right, and the latest layer first. Each group's box
// is the slot with the group's own index.
pub data Layers { slots: List<Slot>, order: List<List<Size>> = [] }

pub type Sweep = downward | upward

// More sweeps than these seldom improve anything. The last has to be downward, since a layer's
// final columns depend on those of the layer above.
pub const sweeps: List<Sweep> = [:downward, :upward, :downward, :upward, :downward]

pub fn Layers.of(diagram: Diagram) -> Layers {
  over = reversed(diagram.under)
  depths = depths_of(diagram.under, over)
  var layers = Layers {
    slots: List.filled_by(depths.size, group => Slot {
      content: :box(group),
      layer: depths[group],
    }),
  }

  var lines = Map<(Content, Size), Size>()
  for upper, lowers in diagram.under {
    for lower in lowers {
      shared: Content = if lowers.size > over[lower].size {
        :line_from(upper)
      } else {
        :line_to(lower)
      }

      layers.add_link(upper, lower, shared, edit lines)
    }
  }

  tops = List.filled_by(over.size, group => Size(group)).filter(group => over[group].is_empty())
  layers.order_by_descent(tops.sorted_by(group => diagram.groups[group].deposits[0]))
  for sweep in sweeps {
    for layer in layers.swept(sweep) { layers.untangle(layer, sweep) }
  }

  layers
}

pub fn Layers.is_line(self, slot: Size) -> Bool { @slots[slot].content is not :box(_) }

// The layers' indexes in the order of this sweep.
pub fn Layers.swept(self, sweep: Sweep) -> List<Size> {
  indexes = List.filled_by(@order.size, layer => Size(layer))
  if sweep is :downward { indexes } else { indexes.reversed() }
}

fn reversed(under: [List<Size>]) -> List<List<Size>> {
  var over = List.filled(under.size, List<Size>())
  for upper, lowers in under {
    for lower in lowers { over[lower].push(upper) }
  }

  over
}

// Each group starts as high as it can, and some then sink as low as they can.
fn depths_of(under: [List<Size>], over: [List<Size>]) -> List<Size> {
  var depths = List.filled(under.size, Size(0))
  for group in reverse 0..under.size {
    if over[group].map(upper => depths[upper]).max() is some(lowest) { depths[group] = lowest + 1 }
  }

  for group, lowers in under {
    if should_sink(under, over, group)
        and lowers.map(lower => depths[lower]).min() is some(highest) {
      depths[group] = highest - 1
    }
  }

  depths
}

// Whether sinking would shorten more links than it lengthens, or else share more of its lines.
fn should_sink(under: [List<Size>], over: [List<Size>], group: Size) -> Bool {
  sharers_above = over[group].sum(upper => under[upper].size)
  sharers_below = under[group].sum(lower => over[lower].size)
  (under[group].size, sharers_above) > (over[group].size, sharers_below)
}

// `lines` has the slot of each line in each layer that it's been through so far.
fn Layers.add_link(
  edit self,
  upper: Size,
  lower: Size,
  content: Content,
  edit lines: Map<(Content, Size), Size>,
) {
  var previous = upper
  for layer in @slots[upper].layer + 1..@slots[lower].layer {
    next = copy lines.get_or_insert((content, layer), @slots.size)
    if next == @slots.size { @slots.push(Slot { content, layer }) }
    @connect(previous, next)
    previous = next
  }

  @connect(previous, lower)
}

fn Layers.connect(edit self, upper: Size, lower: Size) {
  if @slots[upper].below.has(lower) { return }
  @slots[upper].below.push(lower)
  @slots[lower].above.push(upper)
}

// Going depth first keeps each branch of the sequence together.
fn Layers.order_by_descent(edit self, tops: [Size]) {
  var pending = tops.reversed(), is_placed = List.filled(@slots.size, false)
  while pending.pop() is some(slot) {
    if replace(edit is_placed[slot], true) { continue }
    layer = @slots[slot].layer
    @order.grow_to(layer + 1, [])
    @order[layer].push(slot)
    pending.extend(@slots[slot].below.reversed())
  }
}

// Sorts a layer's slots by the mean position of their neighbors in the layer that the sweep has
// just left. A slot that has none there stays where it is.
fn Layers.untangle(edit self, layer: Size, sweep: Sweep) {
  behind = @order.get(if sweep is :downward { layer - 1 } else { layer + 1 }) else return
  var positions = Map<Size, Size>()
  for position, slot in behind { positions[slot] = position }

  var places = List<Size>(), movers = List<(F64, Size)>()
  for place, slot in @order[layer] {
    neighbors = if sweep is :downward { @slots[slot].above } else { @slots[slot].below }
    if neighbors.is_empty() { continue }
    total = neighbors.sum(other => positions.get(other) else panic("a neighbor is one layer away"))
    places.push(place)
    movers.push((F64(total) / F64(neighbors.size), slot))
  }

  movers.sort_by(mover => mover.0)
  for at, place in places { @order[layer][place] = movers[at].1 }
}
