// What the screen shows, and what each key does.
import extra/term_ui as ui
import extra/tui { Run, Style, StyledRange }
import ./app { App }
import ./details
import ./diagram_view
import ./help
import ./notebook { Notebook }
import ./styles
import ./words { Span }

const save_interval = 1s

// This runs several times for each key, so only its handlers may act on the notes.
pub fn show(edit app: App) {
  ui.intercept_keys(event => {
    app.notice = none

    // These work from any panel. A Ctrl-Z that nothing takes would suspend the program.
    if event is not :key(:char('g' | 'n' | 'r' | 'z'), :ctrl) { return false }
    if not app.is_help_open {
      if event is :key(:char('g'), _) { app.go_to_italics() } else { app.notebook.handle(event) }
      ui.focus("notes")
    }

    true
  })

  if ui.is_pressed(:char('o'), mods: :ctrl) { app.export_report() }
  if ui.is_pressed(:char('q'), mods: :ctrl) { ui.quit() }
  if ui.is_pressed(:char('s'), mods: :ctrl) { app.autosave() }
  if ui.is_pressed(:escape) { ui.focus("notes") }
  if not app.is_saved() and ui.every("save", save_interval) { app.autosave() }

  ui.row(height: :fill, children: () => {
    ui.column(width: :percent(58), children: () => {
      notes_panel(edit app)
      details_panel(app.notebook)
      contradiction_panel(app.notebook)
    })

    diagram_view.show(app.notebook, edit app.viewport)
  })

  file_warning(app)
  if app.notice is some(notice) {
    ui.text(notice.text, style: if notice.is_failure { styles.alarm } else { Style {} })
  }

  help.show(edit app.is_help_open)
}

// A frame's corners, and the line and the spaces around its title.
const title_margin = 6

fn notes_panel(edit app: App) {
  ui.with_size((columns, _) => {
    title = notes_title(app, columns - title_margin)
    ui.panel(title, height: :fill, padding: (1, 0), () => prose(edit app))
  })
}

// A long name is cut short to leave room for the count.
fn notes_title(app: App, columns: Int) -> Text {
  name = app.file.name()
  mark = if app.is_saved() { "" } else { " *" }
  unread = app.notebook.findings.sentences.count(sentence => sentence.reading.has_italics())
  if unread == 0 { return "{name}{mark}" }
  status = "{mark} · {unread.with_noun("sentence", "sentences")} with italics"
  tui.truncate(name, max(columns - tui.display_width(status), 1)) + status
}

fn file_warning(app: App) {
  if app.save_failure is some(failure) {
    ui.text("Not saved: {failure}", style: styles.alarm)
  } else if app.file.copy_number > 0 {
    ui.text(
      "Somebody else changed the file, so your notes go to {app.file.path().display()}",
      style: styles.alarm,
    )
  }
}

fn prose(edit app: App) {
  ui.control("notes", width: :fill, height: :fill, children: has_focus => {
    ui.on_event(event => {
      if event is not :key(:char('t'), :ctrl) { return app.notebook.handle(event) }
      app.toggle_hidden()
      true
    })

    ui.with_size((columns, rows) => {
      app.notebook.resize(columns, rows)
      ui.canvas((edit frame) => {
        app.notebook.page.draw(edit frame, prose_styles(app.notebook))
        if not has_focus { frame.cursor = none }
      })
    })
  })
}

fn details_panel(notebook: Notebook) {
  shown = details.at_caret(notebook)
  ui.panel(shown.title, height: :fixed(6), padding: (1, 0), () => ui.component(shown.title, () => {
    ui.scroll("details", () => {
      for paragraph in shown.paragraphs { ui.styled_text(paragraph) }
    })
  }))
}

fn contradiction_panel(notebook: Notebook) {
  index = notebook.contradiction() else return
  findings = notebook.findings
  steps = findings.contradictions[index].steps
  title = "Contradiction {index + 1} of {findings.contradictions.size} · ^N goes through it"
  ui.panel(
    title,
    height: :fixed(min(steps.size + 3, 8)),
    padding: (1, 0),
    border_style: styles.disputed,
    children: () => {
      current = notebook.sentence()
      ui.scroll_list("chain {index}", steps.size, item: at => ui.row(gap: 1, children: () => {
        sentence = steps[at].relation.sentence
        quoted = findings.sentences[sentence]
        ui.label(findings.summary(steps[at]).pad_end(11), style: styles.alarm)
        ui.text(
          quoted.span.text_in(notebook.page.text) + quoted.attribution(),
          style: Style { reverse: sentence == current },
          width: :fill,
        )
      }))

      if ui.has_changed("sentence", "{current else -1}")
          and steps.find_where(step => step.relation.sentence == current) is some(at) {
        ui.scroll_to("chain {index}", at)
      }
    },
  )
}

fn prose_styles(notebook: Notebook) -> List<StyledRange> {
  findings = notebook.findings
  var ranges = List<StyledRange>()
  disputed = findings.disputed_sentences()
  for index, sentence in findings.sentences {
    plain = if disputed.has(index) { styles.disputed } else { Style {} }
    ranges.push(styled(sentence.span, plain))
    for span in sentence.reading.phrases {
      ranges.push(styled(span, Style { ..plain, underline: true }))
    }

    for span in sentence.reading.italics() { ranges.push(styled(span, styles.skipped)) }
  }

  verdicts = notebook.deposit().map(deposit => findings.verdicts(deposit))
  for mention in findings.mentions {
    style = if verdicts is some(seen) {
      styles.of_standing(seen[mention.deposit].standing)
    } else if mention.is_left_out {
      styles.skipped
    } else {
      styles.deposit
    }

    ranges.push(styled(mention.span, Style { ..style, italic: mention.is_left_out }))
  }

  ranges
}

fn styled(span: Span, style: Style) -> StyledRange {
  StyledRange { start: span.start, end: span.end, style }
}
