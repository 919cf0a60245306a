// These tests read the picture from its source alone, as someone looking at it would.
import ./diagram { Diagram }
import ./findings { Findings }
import ./model { Dig }
import ./pictures { FoundBox }

// A line is an area with no width or no height, and a dot has neither.
data Area { left: Int, top: Int, right: Int, bottom: Int }

fn Area.at(across: Int, down: Int) -> Area {
  Area { left: across, top: down, right: across, bottom: down }
}

fn Area.touches(self, other: Area) -> Bool {
  @left <= other.right and other.left <= @right and @top <= other.bottom and other.top <= @bottom
}

fn Area.encloses(self, other: Area) -> Bool {
  @left < other.left and other.right < @right and @top < other.top and other.bottom < @bottom
}

fn Area.start(self) -> Area { Area.at(@left, @top) }
fn Area.end(self) -> Area { Area.at(@right, @bottom) }

// `breaks` are the places where a horizontal line was painted over in white.
data Sheet {
  edge: Area = Area.at(0, 0),
  boxes: List<Area> = [],
  texts: List<(Area, Text)> = [],
  verticals: List<Area> = [],
  horizontals: List<Area> = [],
  breaks: Set<Area> = Set(),
  dots: Set<Area> = Set(),
}

fn attribute(tag: Str, name: Str) -> Str? { (try tag.cut_text(" {name}=\"").1).cut('"').0 }
fn number(text: Str?) -> Int { text?.to_int() else panic("a number is missing") }

fn Sheet.read(source: Str) -> Sheet {
  var sheet = Sheet {}
  for element in source.replace("'", "\"").split('<') {
    (tag, content) = element.cut('>')
    match tag.cut(' ').0 {
      "svg" => {
        sheet.edge.right = number(attribute(tag, "width"))
        sheet.edge.bottom = number(attribute(tag, "height"))
        expect attribute(tag, "viewBox") == "0 0 {sheet.edge.right} {sheet.edge.bottom}"
      }
      "rect" => if attribute(tag, "width") != "100%" {
        (left, top) = (number(attribute(tag, "x")), number(attribute(tag, "y")))
        right = left + number(attribute(tag, "width"))
        sheet.boxes.push(Area { left, top, right, bottom: top + number(attribute(tag, "height")) })
      }
      // A text that has no place of its own is made of spans that do.
      "text" | "tspan" => if attribute(tag, "x") is some(across) {
        sheet.texts.push((Area.at(number(across), number(attribute(tag, "y"))), content else ""))
      }
      "circle" =>
        sheet.dots.extend([Area.at(number(attribute(tag, "cx")), number(attribute(tag, "cy")))])
      "path" => for line in lines_in(attribute(tag, "d") else "") {
        if attribute(tag, "stroke") == "white" {
          sheet.paint_out(line, number(attribute(tag, "stroke-width")))
        } else if line.top == line.bottom {
          sheet.horizontals.push(line)
        } else {
          sheet.verticals.push(line)
        }
      }
      name => expect name is "" | "g" or name.starts_with("/")
    }
  }

  sheet
}

// Reads moves such as "M10 20H30" and "M10 20V40".
fn lines_in(path: Str) -> List<Area> {
  path.split('M').filter(move => not move.is_empty()).map(move => {
    [left, top, end] = move.split_in(ascii_set(" HV")).map(part => number(part))
      else panic("{move} isn't a straight line")
    expect end > if move.has('H') { left } else { top }
    if move.has('H') {
      Area { left, top, right: end, bottom: top }
    } else {
      Area { left, top, right: left, bottom: end }
    }
  })
}

// White only hides what was painted before it.
fn Sheet.paint_out(edit self, line: Area, width: Int) {
  white = Area { ..line, left: line.left - width / 2, right: line.right + width / 2 }
  expect width >= 4 and not @verticals.any(other => other.touches(white))
  for other in @horizontals {
    if other.touches(white) { @breaks.add(Area.at(line.left, other.top)) }
  }
}

// Nothing is cut off, and no line or box hides another.
fn Sheet.expect_nothing_hidden(self) {
  expect (@boxes + @verticals + @horizontals).all(area => @edge.encloses(area))
  solids = @boxes + @horizontals
  for at, area in solids { expect not solids[..at].any(other => other.touches(area)) }

  for at, line in @verticals {
    inner = Area { ..line, top: line.top + 1, bottom: line.bottom - 1 }
    expect not (@boxes + @verticals[..at]).any(other => other.touches(inner))
  }
}

// Where four lines meet, there's a break if they only cross, and a dot if they join.
fn Sheet.expect_clear_meetings(self) {
  var crossings = Set<Area>(), junctions = Set<Area>()
  for across in @horizontals {
    met = @verticals.filter(line => line.touches(across))
    for line in met {
      place = Area.at(line.left, across.top)
      is_inside = across.left < line.left < across.right
      if line.top < across.top < line.bottom {
        expect is_inside
        crossings.add(place)
      } else if is_inside and line.end() == place and met.any(other => other.start() == place) {
        junctions.add(place)
      }
    }

    expect [across.left, across.right].all(end => met.any(line => line.left == end))
  }

  expect @breaks == crossings and @dots == junctions
}

// The vertical lines that carry on from this one, straight or by way of a horizontal line.
fn Sheet.after(self, line: Area) -> List<Area> {
  turn = @horizontals.first_where(across => across.touches(line.end())) else line.end()
  @verticals.filter(next => turn.touches(next.start()))
}

fn Sheet.label(self, box: Area) -> Text {
  @texts
    .filter(text => box.encloses(text.0))
    .sorted_by(text => text.0.top)
    .map(text => text.1)
    .join(" ")
}

// Follows the lines down from each box. None may be left over, or end in the air.
fn Sheet.followed(self) -> List<FoundBox> {
  var seen = List<FoundBox>(), used = Set<Area>()
  for box in @boxes {
    var lowers = List<Text>(), pending = @verticals.filter(line => box.touches(line.start()))
    while pending.pop() is some(line) {
      used.add(line)
      if @boxes.first_where(lower => lower.touches(line.end())) is some(lower) {
        lowers.push(@label(lower))
      } else {
        next = @after(line)
        expect not next.is_empty()
        pending.extend(next)
      }
    }

    seen.push(FoundBox { label: @label(box), lowers })
  }

  expect used.size == @verticals.size
  seen
}

fn expect_readable(diagram: Diagram) {
  sheet = Sheet.read(picture(Layout.of(diagram), []).xml())
  sheet.expect_nothing_hidden()
  sheet.expect_clear_meetings()
  pictures.expect_shows(diagram, sheet.followed())
}

test "following the SVG's lines gives each link once, and no other" (seed: u64) {
  expect_readable(pictures.tangle(seed))
}

test "so it does for a small dig" (dig: Dig) {
  expect_readable(Diagram.of(Findings.of(model.written(dig.facts()))))
}

test "every hidden deposit is named on the sheet, clear of the diagram" (seed: u64, count: u8) {
  var hidden = List.filled_by(count, at => "{at * at}")
  hidden.push(each("14a", "9".repeat(50)))
  diagram = pictures.tangle(seed)
  sheet = Sheet.read(picture(Layout.of(diagram), hidden).xml())
  pictures.expect_shows(diagram, sheet.followed())

  lines = sheet.texts.filter(text => sheet.boxes.all(box => box.bottom < text.0.top))
  expect lines.map(line => line.1).join(" ") == "Hidden: {hidden.join(", ")}"
  var taken = copy sheet.boxes
  for (start, line) in lines {
    // In the widest common sans-serif face, a digit is 0.64 of the font's size.
    area = Area { ..start, top: start.top - 11, right: start.left + line.size * 7 }
    expect sheet.edge.encloses(area) and not taken.any(other => other.touches(area))
    taken.push(area)
  }
}
