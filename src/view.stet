// What the screen shows, and what each key does.
import extra/term_ui as ui
import extra/tui { Style, StyledRange }
import ./app { App }
import ./findings { Findings }
import ./styles
import ./words { Span }

const save_interval = 1s

// This runs several times for each key, so only its handlers may act on the notes.
pub fn show(edit app: App) {
  if ui.is_pressed(:char('q'), mods: :ctrl) { ui.quit() }
  if ui.is_pressed(:char('s'), mods: :ctrl) { app.autosave() }
  if not app.is_saved() and ui.every("save", save_interval) { app.autosave() }

  ui.panel(notes_title(app), height: :fill, padding: (1, 0), () => prose(edit app))
  file_warning(app)
  ui.on_event(event => {
    // Ctrl-C and Ctrl-L are left to the event loop, which quits and redraws.
    if event is :key(:char('c' | 'l'), :ctrl) { return false }
    app.notebook.handle(event)
    true
  })
}

fn notes_title(app: App) -> Text {
  name = app.file.name()
  if app.is_saved() { name } else { "{name} *" }
}

fn file_warning(app: App) {
  if app.save_failure is some(failure) {
    ui.text("Not saved: {failure}", style: styles.alarm)
  } else if app.file.copy_number > 0 {
    ui.text(
      "Somebody else changed the file, so your notes go to {app.file.path().display()}",
      style: styles.alarm,
    )
  }
}

fn prose(edit app: App) {
  ui.with_size((columns, rows) => {
    app.notebook.resize(columns, rows)
    ui.canvas(
      (edit frame) => app.notebook.page.draw(edit frame, prose_styles(app.notebook.findings))
    )
  })
}

fn prose_styles(findings: Findings) -> List<StyledRange> {
  var ranges = List<StyledRange>()
  for sentence in findings.sentences {
    for span in sentence.reading.phrases { ranges.push(styled(span, styles.phrase)) }
    for span in sentence.reading.skipped { ranges.push(styled(span, styles.skipped)) }
  }

  for mention in findings.mentions { ranges.push(styled(mention.span, styles.deposit)) }
  ranges
}

fn styled(span: Span, style: Style) -> StyledRange {
  StyledRange { start: span.start, end: span.end, style }
}
