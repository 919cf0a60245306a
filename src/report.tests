import system { FakeDisk }

with Fs, Disk, FileInfo, FileControl = FakeDisk.new()

// The page and the picture.
fn exported(notes: Str) -> (Text, Text) {
  write("dig.txt", Notebook.new(notes))
  (io.read_text("dig.txt.html"), io.read_text("dig.txt.svg"))
}

test "the page has the notes as text, and the same picture as the SVG file" {
  (html, picture) = exported("14 lies under 9.\nShells <b & ash.")
  expect html.contains("14 lies under 9.\nShells &lt;b &amp; ash.") and html.contains(picture)
  expect not html.contains("can't all be true")
}

test "the picture links the bottom of the later box to the top of the earlier one" {
  (_, picture) = exported("4 lies under 9.")
  expect picture.contains(`<rect x="40" y="40" width="40" height="36"`)
    and picture.contains("y='58' dy='5'>9<")
  expect picture.contains(`<path d="M60 76V94"/>`)
  expect picture.contains(`<rect x="40" y="94"`) and picture.contains("y='112' dy='5'>4<")
}

test "a junction of four lines has a dot" {
  expect exported("1 seals 2, 3 and 4.").1.count("<circle") == 1
  expect exported("1 seals 2 and 3.").1.count("<circle") == 0
}

test "a contradiction is exported with its chain" {
  (html, picture) = exported("4 lies under 9.\n\n4 cuts 9.")
  expect html.contains("<b>4 over 9</b>: <q>4 cuts 9.</q> <small>line 3</small>")
  expect html.contains("<b>9 over 4</b>: <q>4 lies under 9.</q> <small>line 1</small>")
  expect picture.contains("in dispute")
}

test "empty notes can be exported" { expect exported("").1.starts_with("<svg") }
