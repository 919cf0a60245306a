import random
import ./diagram { Diagram }
import ./findings { Findings }

fn picture(layout: Layout) -> Text {
  var frame = Frame.new((layout.width, layout.height))
  draw(layout, edit frame, Origin {}, _ => Style {})
  frame.text()
}

test "the sequence runs from latest to earliest" {
  notes = "1 seals 9, 2 and 7. 4 lies under 9. 2 cuts 5. 4 overlies 7. 7 is the same as 5."
  expect picture(Layout.of(Diagram.of(Findings.of(notes)))).lines() == [
    "   ┌───┐",
    "   │ 1 │",
    "   └─┬─┘",
    "  ╭──┴──╮",
    "┌─┴─┐ ┌─┴─┐",
    "│ 9 │ │ 2 │",
    "└─┬─┘ └─┬─┘",
    "┌─┴─┐   │",
    "│ 4 │   │",
    "└─┬─┘   │",
    "  ╰──┬──╯",
    " ┌───┴───┐",
    " │ 5 = 7 │",
    " └───────┘",
  ]
}

// Consistent notes about enough deposits to make lines cross, pass layers and join.
fn tangle(seed: u64) -> Text {
  var rng = random.new(seed), notes = ""
  for _ in 0..40 {
    upper = rng.below(20)
    notes.add("{upper} cuts {upper + 1 + rng.below(10)}. ")
  }

  notes
}

// Follows the characters down from a tile as a reader would, to the tiles that they lead to.
fn followed(layout: Layout, cells: [List<Char>], from: Tile) -> List<Group> {
  var found = List<Group>(), pending = List<(Int, Int, Int)>()
  bottom = from.top + from.height - 1
  for column in from.left..from.left + from.width {
    if cells[bottom][column] == '┬' { pending.push((column, bottom + 1, 0)) }
  }

  // `heading` is 0 for down, -1 for left and 1 for right.
  while pending.pop() is some((column, row, heading)) {
    cell = "{cells[row][column]}"
    entries = match heading {
      0 => "│┼┤├┴╯╰"
      1 => "│─┼┤┴┬╯╮"
      else => "│─┼├┴┬╰╭"
    }

    expect entries.contains(cell)
    if layout.tiles.first_where(tile => tile.top == row and 0 <= column - tile.left < tile.width)
        is some(tile) {
      found.push(tile.group)
    } else if cell == "│" and heading != 0 {
      pending.push((column + heading, row, heading))
    } else {
      if "│┼┤├┬╮╭".contains(cell) { pending.push((column, row + 1, 0)) }
      if heading <= 0 and "─┼┤┴┬╯╮".contains(cell) { pending.push((column - 1, row, -1)) }
      if heading >= 0 and "─┼├┴┬╰╭".contains(cell) { pending.push((column + 1, row, 1)) }
    }
  }

  found
}

test "following the lines gives each link once, and no other" (seed: u64) {
  diagram = Diagram.of(Findings.of(tangle(seed)))
  layout = Layout.of(diagram)
  cells = picture(layout).lines().map(line => line.char_list())
  expect layout.tiles.size == diagram.groups.size
  for upper, group in diagram.groups {
    tile = layout.tiles.first_where(tile => tile.group == group) else panic("a box is missing")
    drawn = followed(layout, cells, tile).map(lower => lower.deposits[0])
    expect drawn.sorted()
      == diagram.under[upper].map(lower => diagram.groups[lower].deposits[0]).sorted()
  }
}
