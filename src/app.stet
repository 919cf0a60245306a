// The state of the screen, and what the user can do to it.
import ./diagram_view { Viewport }
import ./notebook { Notebook }
import ./notes_file { NotesFile }
import ./report

pub data Notice { text: Text, is_failure: Bool = false }

pub data App {
  notebook: Notebook,
  file: NotesFile,
  viewport: Viewport = Viewport.new(),
  save_failure: Text? = none,
  // This is shown until the next key.
  notice: Notice? = none,
  is_help_open: Bool = false,
}

pub fn App.open(path: Path) -> App {
  (file, text) = notes_file.open(path)
  App { notebook: Notebook.new(text), file }
}

pub fn App.is_saved(self) -> Bool { @file.holds(@notebook.page.text) }

// Editing goes on after a failure, and the save is tried again.
pub fn App.autosave(edit self) {
  @save_failure = none
  @file.save(@notebook.page.text) catch e { @save_failure = "{e}" }
}

pub fn App.go_to_italics(edit self) {
  if not @notebook.go_to_italics() {
    @notice = Notice { text: "Nothing is in italics, so there's nothing to go to" }
  }
}

pub fn App.toggle_hidden(edit self) {
  if not @notebook.toggle_hidden() {
    @notice = Notice { text: "Put the caret on a deposit's number to hide it or show it" }
  }
}

pub fn App.export_report(edit self) {
  name = @file.name()
  @notice = Notice { text: "Exported ./{name}.html and ./{name}.svg" }
  report.write(name, @notebook) catch e {
    @notice = Notice { text: "Not exported: {e}", is_failure: true }
  }
}
