// The diagram as boxes and lines on a grid of cells, with the latest deposits at the top.
import ./columns { Columns, Place }
import ./diagram { Diagram, Group }
import ./layers { Layers }

// A group's box, whose size includes its border. Lines meet it at these columns of the grid.
pub data Tile {
  group: Group,
  left: Int,
  top: Int,
  width: Int,
  height: Int,
  inlets: List<Int>,
  outlet: Int?,
}

// A vertical line. Its top and bottom cells belong to the tiles or the joints that it runs between.
pub data Drop { column: Int, top: Int, bottom: Int }

// A horizontal line, and the columns at which drops join it. Any other drop only crosses it.
pub data Joint { row: Int, left: Int, right: Int, ups: List<Int>, downs: List<Int> }

fn Joint.new(row: Int, ups: [Int], downs: [Int]) -> Joint {
  left = min(ups[0], downs[0])
  right = max(ups[ups.size - 1], downs[downs.size - 1])
  Joint { row, left, right, ups, downs }
}

pub data Layout {
  width: Int = 0,
  height: Int = 0,
  tiles: List<Tile> = [],
  drops: List<Drop> = [],
  joints: List<Joint> = [],
}

pub fn Layout.of(diagram: Diagram) -> Layout {
  layers = Layers.of(diagram)
  columns = Columns.of(diagram, layers)

  // `exits` has the row from which each slot's outlet drops.
  var layout = Layout {}, exits = List.filled(layers.slots.size, 0)
  for layer in layers.order {
    top = layout.height
    for slot in layer {
      place = columns.places[slot]
      exits[slot] = match layers.slots[slot].content {
        :box(group) => layout.add_tile(diagram.groups[group], place, top)
        :line_from(_) | :line_to(_) => layout.add_passing_line(place, top)
      }

      layout.width = max(layout.width, place.left + place.width)
      layout.height = max(layout.height, exits[slot] + 1)
    }

    leaving = Set.of(layer.filter_map(slot => columns.places[slot].leaving))
    layout.add_buses(columns, leaving.keys(), exits)
  }

  layout
}

// Returns the tile's last row.
fn Layout.add_tile(edit self, group: Group, place: Place, top: Int) -> Int {
  height = group.label().size + 2
  outlet = place.leaving.map(_ => place.outlet())
  @tiles.push(Tile {
    group,
    left: place.left,
    top,
    width: place.width,
    height,
    inlets: inlets(place),
    outlet,
  })

  top + height - 1
}

// Returns the row from which the line carries on.
fn Layout.add_passing_line(edit self, place: Place, top: Int) -> Int {
  @joints.push(Joint.new(top, inlets(place), [place.outlet()]))
  top
}

fn inlets(place: Place) -> List<Int> { place.arriving.map(bus => place.inlet(bus)) }

// Adds the rows between one layer and the next. Buses that overlap get rows of their own.
fn Layout.add_buses(edit self, columns: Columns, buses: [Size], exits: [Int]) {
  var routes = buses.map(bus => {
    ups = columns.buses[bus].uppers.map(upper => columns.places[upper].outlet())
    downs = columns.buses[bus].lowers.map(lower => columns.places[lower].inlet(bus))
    Route { bus, joint: Joint.new(@height, ups, downs) }
  })

  routes.sort_by(route => route.joint.precedence())
  for at in 0..routes.size {
    for earlier in 0..at {
      if routes[earlier].joint.overlaps(routes[at].joint) {
        routes[at].joint.row = max(routes[at].joint.row, routes[earlier].joint.row + 1)
      }
    }

    if not routes[at].joint.is_straight() { @height = max(@height, routes[at].joint.row + 1) }
  }

  for route in routes {
    joint = route.joint
    for at, upper in columns.buses[route.bus].uppers {
      @drops.push(Drop { column: joint.ups[at], top: exits[upper], bottom: joint.row })
    }

    for column in joint.downs {
      @drops.push(Drop { column, top: joint.row, bottom: @height })
    }

    if joint.row < @height { @joints.push(joint) }
  }
}

data Route { bus: Size, joint: Joint }

pub fn Joint.is_straight(self) -> Bool { @left == @right }

fn Joint.overlaps(self, other: Joint) -> Bool { @left <= other.right and other.left <= @right }

// Of two lines that head the same way, the one in front turns first, so that they don't cross.
fn Joint.precedence(self) -> (Bool, Int) {
  heads_right = @ups[0] < @downs[0]
  (heads_right, if heads_right { -@right } else { @left })
}
