// A page with room for three rows of ten characters.
fn small_page(text: Str) -> Page {
  var page = Page.new(text)
  page.resize(11, 3)
  page
}

fn Page.press(edit self, key: tui.Key, mods: tui.Mods = :plain) { @handle(:key(key, mods)) }

fn Page.frame(self) -> Frame {
  var frame = Frame.new((@columns, @height))
  @draw(edit frame, [])
  frame
}

test "text wraps between words, and scrolls to the caret" {
  var page = small_page("14 lies under 9 in the north\n")
  expect page.frame().text().lines()[..2] == ["under 9 in", "the north"]
  expect page.frame().cursor == (0, 2)
  page.press(:home, :ctrl)
  expect page.frame().text().starts_with("14 lies\n") and page.frame().cursor == (0, 0)
}

test "the caret keeps its column past a short row, and counts wide characters" {
  var page = small_page("貝塚 shell\r\nab\r\ngrey a")
  page.press(:up)
  expect page.frame().cursor == (2, 1)
  page.press(:up)
  expect page.frame().cursor == (6, 0) and page.text[page.caret()..].starts_with("hell")
  page.press(:page_down)
  expect page.caret() == page.text.size
}

test "typing can be undone and redone" {
  var page = small_page("ash")
  page.press(:enter)
  page.handle(:paste("sand"))
  page.press(:char('z'), :ctrl)
  expect page.text == "ash\n"
  page.press(:char('r'), :ctrl)
  expect page.text == "ash\nsand"
}

type Extent = Int where 1 <= it <= 12
type Action = press(tui.Key) | control(Char) | paste(Text) | resize(Extent, Extent)

test "the caret is always in view" (text: Text, actions: List<Action>) {
  var page = small_page(text)
  for action in actions {
    match action {
      :press(key) => page.press(key)
      :control(char) => page.press(:char(char), :ctrl)
      :paste(pasted) => page.handle(:paste(pasted))
      :resize(columns, height) => page.resize(columns, height)
    }

    expect page.rows.map(row => row.text_in(page.text)).join("") == page.editor.text()
    expect page.frame().cursor is some((column, row))
      and 0 <= column < page.columns
      and 0 <= row < page.height
  }
}

const line_keys: List<Event> = [
  :key(:enter, :plain),
  :key(:enter, :shift),
  :key(:enter, :alt),
  :key(:char('j'), :ctrl),
]

test "each key that ends a line does so as the first ends, wherever the caret is" (
  caret: u8,
  rest: Text,
) {
  cases: List<(Text, Text)> = [
    ("ash\r\n{rest}", "\r\n"),
    ("\r\nash\n{rest}", "\r\n"),
    ("ash\nsand\r\n{rest}", "\n"),
    ("a stray \r in ash\n{rest}", "\n"),
    ("ash\rsand", "\r"),
    ("ash", "\n"),
    ("", "\n"),
  ]
  for (text, ending) in cases {
    for key in line_keys {
      var page = small_page(text)
      page.move_caret(caret % (text.size + 1))
      page.press(:char('x'))
      (typed, at) = (page.text, page.caret())
      page.handle(key)
      expect page.text == "{typed[..at]}{ending}{typed[at..]}"
      expect page.caret() == at + ending.size
      page.press(:char('z'), :ctrl)
      expect page.text == typed
    }
  }
}
