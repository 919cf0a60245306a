// Drawing the diagram as an SVG picture, from the same layout as on the screen.
import markup
import unicode/wrapping
import ./layout { Drop, Joint, Layout, Tile }

const cell_width = 10
const cell_height = 18
const margin = 40

// An earlier export is known by this, so a change to it would leave those in the way.
pub const caption = "Latest at the top. Only lines show order."
const caption_width = 260

// A letter or a digit of the small print is no wider than this.
const letter_width = 7
const small_margin = 10

// The middle of a cell.
fn x(column: Int) -> Int { margin + column * cell_width }
fn y(row: Int) -> Int { margin + row * cell_height }

// `hidden` has the numbers of the deposits that were left out, which are named under the diagram.
pub fn picture(layout: Layout, hidden: [Text]) -> Html {
  var width = max(x(layout.width - 1) + margin, caption_width)
  named = hidden_lines(hidden, width - 2 * small_margin)
  for line in named {
    width = max(width, line.size * letter_width + 2 * small_margin)
  }

  height = y(layout.height + named.size - 1) + margin

  // Each drop is given a white edge first, so that there's a gap in any joint that it crosses.
  joints =
    layout.joints.filter(joint => not joint.is_straight()).map(joint => joint_path(joint)).join("")
  gaps = layout.drops.map(drop => drop_path(drop, inset: 4)).join("")
  drops = layout.drops.map(drop => drop_path(drop, inset: 0)).join("")
  dots = layout.joints.flat_map(joint => junction_dots(joint))
  tiles = layout.tiles.map(tile => tile_shapes(tile))
  """
    <svg xmlns="http://www.w3.org/2000/svg" width="{width}" height="{height}" viewBox="0 0 {width} {height}" font-family="sans-serif" font-size="14">
    <rect width="100%" height="100%" fill="white"/>
    <text x="10" y="20" font-size="11" fill="#666">{caption}</text>
    <g fill="none" stroke="#333" stroke-width="1.5" stroke-linecap="square">
    <path d="{joints}"/>
    <path d="{gaps}" stroke="white" stroke-width="8" stroke-linecap="butt"/>
    <path d="{drops}"/>
    </g>
    <g fill="#333">{dots}</g>
    <g text-anchor="middle">{tiles}</g>{small_print(named, layout.height)}
    </svg>
    """
}

// Only a number that's too long for any line runs past `width`.
fn hidden_lines(hidden: [Text], width: Int) -> List<Text> {
  if hidden.is_empty() { return [] }
  named = "Hidden: {hidden.join(", ")}"
  wrapping.at_spaces(named, F64(width), word => F64(word.size * letter_width))
}

// The lines are one text, so that they can be searched or copied as one.
fn small_print(lines: [Text], first_row: Int) -> Html {
  if lines.is_empty() { return "" }
  var spans = List<Html>()
  for at, line in lines {
    space = if at == 0 { "" } else { " " }
    spans.push("{space}<tspan x='{small_margin}' y='{y(first_row + at)}'>{line}</tspan>")
  }

  "\n<text font-size='11'>{spans}</text>"
}

fn joint_path(joint: Joint) -> Text { "M{x(joint.left)} {y(joint.row)}H{x(joint.right)}" }

// Without a dot, a junction of four lines could be taken for a crossing.
fn junction_dots(joint: Joint) -> List<Html> {
  var dots = List<Html>()
  for column in joint.ups {
    if joint.left < column < joint.right and joint.downs.has(column) {
      dots.push("<circle cx='{x(column)}' cy='{y(joint.row)}' r='3.5'/>")
    }
  }

  dots
}

fn drop_path(drop: Drop, inset: Int) -> Text {
  if drop.top == drop.bottom { return "" }
  "M{x(drop.column)} {y(drop.top) + inset}V{y(drop.bottom) - inset}"
}

fn tile_shapes(tile: Tile) -> Html {
  (left, top) = (x(tile.left), y(tile.top))
  (width, height) = ((tile.width - 1) * cell_width, (tile.height - 1) * cell_height)
  (fill, stroke) = if tile.group.is_disputed { ("#fde3e0", "#b3261e") } else { ("#f6efe0", "#333") }
  var shapes: Html = """
    <rect x="{left}" y="{top}" width="{width}" height="{height}" fill="{fill}" stroke="{stroke}"/>
    """
  for at, line in tile.group.label() {
    shapes.add("<text x='{left + width / 2}' y='{y(tile.top + 1 + at)}' dy='5'>{line}</text>\n")
  }

  shapes
}
