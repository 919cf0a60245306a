// Exporting the notes and their diagram.
import io
import markup
import ./chains { Step }
import ./notebook { Notebook }
import ./svg

const style: Html = embed "report_style.html"

// Writes NAME.html and NAME.svg in the working folder, in place of any earlier export.
pub fn write(name: Str, notebook: Notebook) {
  picture = svg.picture(notebook.layout)
  io.save("./{name}.html", page(name, notebook, picture).text())
  io.save("./{name}.svg", picture.xml())
}

fn page(name: Str, notebook: Notebook, picture: Html) -> Html {
  var contradictions = List<Html>()
  for contradiction in notebook.findings.contradictions {
    items = contradiction.steps.map(step => chain_item(notebook, step))
    contradictions.push(
      "<section class='contradiction'><h2>These can't all be true</h2><ol>{items}</ol></section>"
    )
  }

  """
    <!doctype html>
    <html lang="en">
    <meta charset="utf-8">
    <meta name="viewport" content="width=device-width">
    <title>{name}</title>
    {style}
    <h1>{name}</h1>
    <main>
    <article><div class="notes">{notebook.page.text}</div>{contradictions}</article>
    <figure>{picture}</figure>
    </main>
    </html>
    """
}

fn chain_item(notebook: Notebook, step: Step) -> Html {
  span = notebook.findings.sentences[step.relation.sentence].span
  notes = notebook.page.text
  line = notes[..span.start].count("\n") + 1
  summary = notebook.findings.summary(step)
  "<li><b>{summary}</b>: <q>{span.text_in(notes)}</q> <small>line {line}</small></li>"
}
