import system { FakeDisk }
import ./model { Dig, Fact }

with Fs, Disk, FileInfo, FileControl = FakeDisk.new()

// The page and the picture.
fn exported(notes: Str) -> (Text, Text) {
  write("dig.txt", Notebook.new(notes))
  (io.read_text("dig.txt.html"), io.read_text("dig.txt.svg"))
}

test "the page has the notes as text, and the same picture as the SVG file" {
  (html, picture) = exported("14 lies under 9.\nShells <b & ash.")
  expect html.contains("14 lies under 9.\nShells &lt;b &amp; ash.") and html.contains(picture)
  expect not html.contains("can't all be true")
}

test "the picture links the bottom of the later box to the top of the earlier one" {
  (_, picture) = exported("4 lies under 9.")
  expect picture.contains(`<rect x="40" y="40" width="40" height="36"`)
    and picture.contains("y='58' dy='5'>9<")
  expect picture.contains(`<path d="M60 76V94"/>`)
  expect picture.contains(`<rect x="40" y="94"`) and picture.contains("y='112' dy='5'>4<")
}

test "a junction of four lines has a dot" {
  expect exported("1 seals 2, 3 and 4.").1.count("<circle") == 1
  expect exported("1 seals 2 and 3.").1.count("<circle") == 0
}

test "a contradiction is exported with its chain" {
  (html, picture) = exported("4 lies under 9.\n\n4 cuts 9.")
  expect html.contains("<b>4 over 9</b>: <q>4 cuts 9.</q> <small>line 3</small>")
  expect html.contains("<b>9 over 4</b>: <q>4 lies under 9.</q> <small>line 1</small>")
  expect picture.contains("in dispute")
}

// Each piece of the text that stands between these two marks.
fn between(text: Str, opener: Str, closer: Str) -> List<Text> {
  text.split_text(opener).list()[1..].map(piece => piece.cut_text(closer).0)
}

fn sentence_of(fact: Fact) -> Text { model.written([fact]).trim() }

test "the sentences that are quoted for a contradiction can't all be true" (dig: Dig) {
  // Two facts share each line, among sentences that state nothing.
  facts = dig.facts()
  var notes = ""
  for at, fact in facts {
    notes.add(
      "Café ash. {sentence_of(fact)} Perhaps 1 cuts 2.{if at % 2 == 0 { " " } else { "\n" }}"
    )
  }

  sections = between(exported(notes).0, "<section", "</section>")
  expect sections.is_empty() != model.known_from(facts).is_contradictory()
  for section in sections {
    quoted = between(section, "<li>", "</li>").map(item => {
      line = model.value_of(between(item, "<small>line ", "<")[0])
      facts[2 * (line - 1)..].first_items(2)
          .first_where(fact => item.contains("<q>{sentence_of(fact)}</q>"))
        else panic("{item} isn't on its line")
    })

    expect model.known_from(quoted).is_contradictory()
  }
}

test "an export writes only its own two files" {
  io.save("dig.txt", "as it was")
  _ = exported("12 cuts 15.")
  expect io.list_names(".") == ["dig.txt", "dig.txt.html", "dig.txt.svg"]
  expect io.read_text("dig.txt") == "as it was"
}

test "an export leaves a drawing of the same name alone" {
  io.save("trench.svg", "<svg>the plan of the trench</svg>")
  write("trench", Notebook.new("12 cuts 15.")) catch _ {}
  expect io.read_text("trench.svg") == "<svg>the plan of the trench</svg>"
}

type Occupant = nothing | last_export | text(Text) | drawing | page | quoting_export

// What's at a name before the export. `earlier` is what the last export put there.
fn Occupant.contents(self, earlier: Str) -> Text? {
  match self {
    :nothing => none
    :last_export => earlier
    :text(text) => text
    :drawing => `<svg xmlns="http://www.w3.org/2000/svg" width="9" height="9"></svg>`
    :page => "<!doctype html>\n<html lang=\"en\">\n<p>Only lines show order.</html>"
    :quoting_export => "My report:\n{earlier}"
  }
}

test "an export replaces the last one, and nothing else" (at_page: Occupant, at_picture: Occupant) {
  run_as_written()
  (page, picture) = exported("1 cuts 2.")
  before = [("dig.txt.html", at_page.contents(page)), ("dig.txt.svg", at_picture.contents(picture))]
  for (name, contents) in before {
    if contents is some(text) { io.save("./{name}", text) } else { io.remove("./{name}") }
  }

  if [at_page, at_picture].all(occupant => occupant is :nothing | :last_export) {
    (new_page, new_picture) = exported("77 cuts 2.")
    expect new_page.contains("77 cuts 2.") and new_picture.contains(">77<")
  } else {
    expect exported("77 cuts 2.") fails _
    for (name, contents) in before {
      if contents is some(text) {
        expect io.read_text("./{name}") == text
      } else {
        expect not io.exists("./{name}")
      }
    }
  }
}

test "empty notes can be exported" { expect exported("").1.starts_with("<svg") }

// Each item under "Not counted".
fn unread_in(notes: Str) -> List<Text> {
  between(between(exported(notes).0, "<h2>Not counted</h2>", "</ul>").join(""), "<li>", "</li>")
}

test "the sentences with italics are listed in order, with their lines" {
  notes =
    "9 overlies 14 in the north and 15 in the south.\n3 cuts 4.\nPerhaps 5 cuts 6 and seals 7."
  expect unread_in(notes) == [
    "<q>9 overlies 14 in the north and 15 in the south.</q> <small>line 1</small>",
    "<q>Perhaps 5 cuts 6 and seals 7.</q> <small>line 3</small>",
  ]
  expect unread_in("\r\n\r\n<b> seals 4. 3 cuts 4. 5 cuts 6?")
    == ["<q>&lt;b&gt; seals 4.</q> <small>line 3</small>", "<q>5 cuts 6?</q> <small>line 3</small>"]
  expect not exported("3 cuts 4.").0.contains("Not counted")
}

test "a likeness is listed as not counted, and sameness in a place isn't" {
  notes = """
    8 is the same as 9 in Area B.
    18 is the same as 19 in plan.
    28 = 29 in weight.
    Day 3: 38 = 39.
    """
  expect unread_in(notes) == [
    "<q>18 is the same as 19 in plan.</q> <small>line 2</small>",
    "<q>28 = 29 in weight.</q> <small>line 3</small>",
  ]
}

test "a quoted sentence that borrows its subject is followed by its entry" {
  html = exported("(13) Hearth. Overlies 14.\n(14) Sand. It seals 13.").0
  expect html.count("can't all be true") == 1
  expect html.contains("<b>13 over 14</b>: <q>Overlies 14.</q> (entry 13) <small>line 1</small>")
  expect html.contains("<b>14 over 13</b>: <q>It seals 13.</q> (entry 14) <small>line 2</small>")
}

test "hiding changes nothing in the page but its picture" {
  notes = "1 seals 2. 2 cuts 3. Perhaps 1 cuts 4. 3 cuts 2"
  (page, picture) = exported(notes)
  var notebook = Notebook.new(notes)
  expect notebook.toggle_hidden()
  write("dig.txt", notebook)
  smaller = io.read_text("dig.txt.svg")
  expect smaller.contains(">Hidden: 2<") and not page.contains("Hidden")
  expect io.read_text("dig.txt.html") == page.replace(picture, smaller)

  expect notebook.toggle_hidden()
  write("dig.txt", notebook)
  expect (io.read_text("dig.txt.html"), io.read_text("dig.txt.svg")) == (page, picture)
}
