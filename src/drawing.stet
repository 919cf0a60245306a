// Drawing the diagram with box characters.
import unicode
import extra/tui { Frame, Style }
import ./diagram { Group }
import ./layout { Joint, Layout, Tile }

// The column and row of the diagram that are at the frame's top left corner.
pub data Origin { column: Int = 0, row: Int = 0 }

pub fn draw(layout: Layout, edit frame: Frame, origin: Origin, style_of: fn(Group) -> Style) {
  end_row = origin.row + frame.rows
  for joint in layout.joints {
    if not (origin.row <= joint.row < end_row) { continue }
    for column in max(joint.left, origin.column)..min(
      joint.right + 1,
      origin.column + frame.columns,
    ) {
      frame.put(column - origin.column, joint.row - origin.row, glyph_at(joint, column), Style {})
    }
  }

  // A drop is drawn over a joint that it crosses, so a crossing never looks like a junction.
  for drop in layout.drops {
    for row in max(drop.top + 1, origin.row)..min(drop.bottom, end_row) {
      frame.put(drop.column - origin.column, row - origin.row, "│", Style {})
    }
  }

  for tile in layout.tiles {
    if tile.top < end_row and origin.row < tile.top + tile.height {
      draw_tile(tile, edit frame, origin, style_of(tile.group))
    }
  }
}

fn glyph_at(joint: Joint, column: Int) -> Str {
  glyph(joint.ups.has(column), joint.downs.has(column), column > joint.left, column < joint.right)
}

table glyph(up: Bool, down: Bool, left: Bool, right: Bool) -> Str {
  false | false | _     | _     => "─"
  _     | _     | false | false => "│"
  true  | true  | true  | true  => "┼"
  true  | true  | true  | false => "┤"
  true  | true  | false | true  => "├"
  true  | false | true  | true  => "┴"
  true  | false | true  | false => "╯"
  true  | false | false | true  => "╰"
  false | true  | true  | true  => "┬"
  false | true  | true  | false => "╮"
  false | true  | false | true  => "╭"
}

fn draw_tile(tile: Tile, edit frame: Frame, origin: Origin, style: Style) {
  (left, top) = (tile.left - origin.column, tile.top - origin.row)
  bottom = top + tile.height - 1
  border = Style { ..style, reverse: false }
  edge = "─".repeat(tile.width - 2)
  frame.put(left, top, "┌{edge}┐", border)
  frame.put(left, bottom, "└{edge}┘", border)
  for at, line in tile.group.label() {
    frame.put(left, top + 1 + at, "│", border)
    frame.append(unicode.center(line, tile.width - 2), style)
    frame.append("│", border)
  }

  for column in tile.inlets { frame.put(column - origin.column, top, "┴", border) }
  if tile.outlet is some(column) { frame.put(column - origin.column, bottom, "┬", border) }
}
