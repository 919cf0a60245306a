import ./diagram { Diagram }
import ./findings { Findings }
import ./pictures { FoundBox }

fn picture(layout: Layout) -> Text {
  var frame = Frame.new((layout.width, layout.height))
  draw(layout, edit frame, Origin {}, _ => Style {})
  frame.text()
}

test "the sequence runs from latest to earliest" {
  notes = "1 seals 9, 2 and 7. 4 lies under 9. 2 cuts 5. 4 overlies 7. 7 is the same as 5."
  expect picture(Layout.of(Diagram.of(Findings.of(notes)))).lines() == [
    "   ┌───┐",
    "   │ 1 │",
    "   └─┬─┘",
    "  ╭──┴──╮",
    "┌─┴─┐ ┌─┴─┐",
    "│ 9 │ │ 2 │",
    "└─┬─┘ └─┬─┘",
    "┌─┴─┐   │",
    "│ 4 │   │",
    "└─┬─┘   │",
    "  ╰──┬──╯",
    " ┌───┴───┐",
    " │ 5 = 7 │",
    " └───────┘",
  ]
}

// A box as it's found among the characters. The numbers are those of its border.
data Outline { left: Int, top: Int, right: Int, bottom: Int, label: Text }

fn outlines_in(cells: [List<Char>]) -> List<Outline> {
  var found = List<Outline>()
  for top, row in cells {
    for left, cell in row {
      if cell != '┌' { continue }
      right = left + (row[left..].find('┐') else panic("a box has no right side"))
      var bottom = top + 1, lines = List<Text>()
      while cells[bottom][left] == '│' and cells[bottom][right] == '│' {
        lines.push(cells[bottom][left + 1..right].map(char => "{char}").join("").trim())
        bottom += 1
      }

      expect cells[bottom][left] == '└' and cells[bottom][right] == '┘'
      found.push(Outline { left, top, right, bottom, label: lines.join(" ") })
    }
  }

  found
}

// Follows the characters down from a box as a reader would, to the boxes that they lead to.
fn followed(boxes: [Outline], cells: [List<Char>], from: Outline) -> List<Text> {
  var found = List<Text>(), pending = List<(Int, Int, Int)>()
  for column in from.left..=from.right {
    if cells[from.bottom][column] == '┬' { pending.push((column, from.bottom + 1, 0)) }
  }

  // `heading` is 0 for down, -1 for left and 1 for right.
  while pending.pop() is some((column, row, heading)) {
    cell = "{cells[row][column]}"
    entries = match heading {
      0 => "│┼┤├┴╯╰"
      1 => "│─┼┤┴┬╯╮"
      else => "│─┼├┴┬╰╭"
    }

    expect entries.contains(cell)
    if boxes.first_where(box => box.top == row and box.left <= column <= box.right) is some(box) {
      found.push(box.label)
    } else if cell == "│" and heading != 0 {
      pending.push((column + heading, row, heading))
    } else {
      if "│┼┤├┬╮╭".contains(cell) { pending.push((column, row + 1, 0)) }
      if heading <= 0 and "─┼┤┴┬╯╮".contains(cell) { pending.push((column - 1, row, -1)) }
      if heading >= 0 and "─┼├┴┬╰╭".contains(cell) { pending.push((column + 1, row, 1)) }
    }
  }

  found
}

test "following the lines gives each link once, and no other" (seed: u64) {
  diagram = pictures.tangle(seed)
  cells = picture(Layout.of(diagram)).lines().map(line => line.char_list())
  boxes = outlines_in(cells)
  pictures.expect_shows(diagram, boxes.map(box => FoundBox {
    label: box.label,
    lowers: followed(boxes, cells, box),
  }))
}

// Outside the text, everything is blank.
fn cell_at(cells: [List<Char>], column: Int, row: Int) -> Char {
  cells.get(row)?.get(column) else ' '
}

test "a scrolled panel shows its part of the whole picture" (seed: u64, across: u8, down: u8) {
  layout = Layout.of(pictures.tangle(seed))
  whole = picture(layout).lines().map(line => line.char_list())

  // A narrow diagram is centered, by starting to the left of it.
  origin = Origin { column: across % (layout.width + 10) - 10, row: down % layout.height }
  var frame = Frame.new((30, 12))
  draw(layout, edit frame, origin, _ => Style {})
  part = frame.text().lines().map(line => line.char_list())
  for row in 0..frame.rows {
    for column in 0..frame.columns {
      expect cell_at(part, column, row) == cell_at(whole, origin.column + column, origin.row + row)
    }
  }
}
