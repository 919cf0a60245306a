// The line of keys at the foot of the screen, and the help dialog.
import extra/term_ui as ui
import extra/tui { Run, Style }
import ./styles

const heading = Style { bold: true }

const wordings: List<(Text, Text)> = [
  ("Younger", "9 lies over 14, or overlies, cuts, seals, covers, fills"),
  ("Older", "14 lies under 9, or underlies, is cut by, is sealed by"),
  ("The same", "7 is the same as 11, or 7 = 11"),
  ("Several", "3 cuts 4 and 5, and is sealed by 1"),
  ("No order", "20 is a lens of ash"),
  ("An entry", "(13) Hearth. Cuts 14. It is sealed by 8."),
]

const entry_rules = "An entry is one line, about the deposit that starts it, until another is a "
  + "subject. “It” is that deposit even if you meant a find in it, and “(1) Clean the section” "
  + "makes a deposit."

const keys: List<(Text, Text)> = [
  ("^G", "Go to the next phrase or number in italics"),
  ("^N", "Go to the next sentence of a contradiction"),
  ("^D", "Delete the sentence at the caret"),
  ("^T", "Hide or show the caret's deposit in the diagram"),
  ("^Z ^R", "Undo, redo"),
  ("^K ^Y", "Cut the rest of the line, put it back"),
  ("Tab", "Go to the next panel to scroll it. Esc comes back"),
  ("^O", "Export a web page and an SVG to the working folder"),
  ("^Q", "Quit. The notes are saved as you type"),
]

pub fn show(edit is_open: Bool) {
  ui.label(
    "F1 help · Tab panels · ^D delete sentence · ^Z undo · ^O export · ^Q quit",
    style: styles.muted,
  )
  if ui.is_pressed(:function(1)) { is_open = true }
  if not is_open { return }

  ui.dialog("help", "Help · Esc closes", width: :fixed(72), children: () => {
    ui.column(padding: (1, 0), children: () => {
      ui.styled_text([
        Run { text: "A phrase is " },
        Run { text: "underlined", style: Style { underline: true } },
        Run { text: " once it counts. A guess, a denial or an unclear phrase is " },
        Run { text: "in italics", style: styles.skipped },
        Run { text: ", and doesn't count." },
      ])
      ui.styled_text([
        Run { text: "A number " },
        Run { text: "in italics", style: styles.skipped },
        Run { text: " is in none of its sentence's statements." },
      ])
      list(wordings)
      ui.text(entry_rules)
      ui.label("")
      list(keys)
    })

    if ui.is_pressed(:escape) or ui.is_pressed(:function(1)) { is_open = false }
    if ui.is_pressed(:char('q'), mods: :ctrl) { ui.quit() }
  })
}

fn list(topics: [(Text, Text)]) {
  for (topic, text) in topics {
    ui.styled_text([Run { text: topic.pad_end(10), style: heading }, Run { text }])
  }
}
