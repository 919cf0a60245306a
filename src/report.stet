// Exporting the notes and their diagram.
import file_changes { Snapshot }
import io
import markup
import ./chains { Step }
import ./notebook { Notebook }
import ./svg

const style: Html = embed "report_style.html"

type InTheWay { file: Text }

InTheWay is Shown {
  fn text(self) -> Text { "{@file} is in the way, and isn't an export" }
}

// Writes NAME.html and NAME.svg in the working folder, in place of any earlier export. If another
// file has either name, it writes neither.
pub fn write(name: Str, notebook: Notebook) {
  page_path: Path = "./{name}.html"
  picture_path: Path = "./{name}.svg"
  (last_page, last_picture) = (last_export(page_path), last_export(picture_path))
  picture = svg.picture(notebook.layout, notebook.hidden_numbers())
  last_page.replace_if_unchanged(page_path, page(name, notebook, picture).text())
  last_picture.replace_if_unchanged(picture_path, picture.xml())
}

fn last_export(path: Path) -> Snapshot {
  found = file_changes.snapshot(path)
  if found.bytes is some(bytes) and not is_export(bytes) { fail InTheWay { file: path.display() } }
  found
}

fn is_export(bytes: [u8]) -> Bool {
  (bytes.starts_with("<!doctype html>") or bytes.starts_with("<svg "))
    and bytes.contains(svg.caption)
}

fn page(name: Str, notebook: Notebook, picture: Html) -> Html {
  var contradictions = List<Html>()
  for contradiction in notebook.findings.contradictions {
    items = contradiction.steps.map(step => chain_item(notebook, step))
    contradictions.push(
      "<section class='contradiction'><h2>These can't all be true</h2><ol>{items}</ol></section>"
    )
  }

  unread = not_counted(notebook)
  """
    <!doctype html>
    <html lang="en">
    <meta charset="utf-8">
    <meta name="viewport" content="width=device-width">
    <title>{name}</title>
    {style}
    <h1>{name}</h1>
    <main>
    <article><div class="notes">{notebook.page.text}</div>{contradictions}{unread}</article>
    <figure>{picture}</figure>
    </main>
    </html>
    """
}

fn chain_item(notebook: Notebook, step: Step) -> Html {
  sentence = notebook.findings.sentences[step.relation.sentence]
  notes = notebook.page.text
  line = notes[..sentence.span.start].count("\n") + 1
  summary = notebook.findings.summary(step)
  quoted = sentence.span.text_in(notes)
  "<li><b>{summary}</b>: <q>{quoted}</q>{sentence.attribution()} <small>line {line}</small></li>"
}

// The sentences that have italics, if any do.
fn not_counted(notebook: Notebook) -> Html {
  notes = notebook.page.text
  var items = List<Html>(), line = 1, counted_to: Size = 0
  for sentence in notebook.findings.sentences {
    if not sentence.reading.has_italics() { continue }
    line += notes[counted_to..sentence.span.start].count("\n")
    counted_to = sentence.span.start
    items.push("<li><q>{sentence.span.text_in(notes)}</q> <small>line {line}</small></li>")
  }

  if items.is_empty() { return "" }
  "<aside><h2>Not counted</h2><ul>{items}</ul></aside>"
}
