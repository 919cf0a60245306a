// dignotes FILE
//
// Edits field notes on the terminal until the user quits.
import cli
import file_changes
import io
import printf
import screen_io { ScreenIo }
import terminal
import extra/term_ui as ui
import ./app { App }
import ./view

// A file is only ever written by a call that first checks what it holds.
claim never uses files except [file_changes.snapshot, file_changes.Snapshot.replace_if_unchanged]

// Edits the field notes in FILE, beside a diagram of the order of their deposits.
data Options { file: cli.File }

Options is cli.Cli { file as "FILE" }

// How long the program has to finish after a signal such as SIGTERM.
const time_to_stop = 5s

// Takes over the terminal, runs the view until it ends, and then puts the terminal back.
fn run_on_screen(edit app: App) -> ui.Ending {
  (ending, received) = terminal.full_screen(time_to_stop, screen => with ScreenIo = screen.io() {
    ui.run(edit app, (edit draft, edit provider) => with ui.View = edit provider {
      view.show(edit draft)
    })
  })

  // If a signal stopped the program, it exits by that signal once main has returned.
  if received is some(signal) { Signals.exit_with_signal(signal) }
  ending
}

fn main() -> u8 {
  options = cli.read<Options>("dignotes") catch e { return cli.report(e) }
  var app = App.open(options.file.path()) catch e {
    return io.report(1, "dignotes: can't read the notes: {e}")
  }

  ending = run_on_screen(edit app) catch e {
    _ = save_at_exit(edit app)
    return io.report(1, "dignotes: can't use the terminal: {e}")
  }

  if not save_at_exit(edit app) { return 1 }
  match ending {
    :quit => 0
    :interrupted => 130  // as a shell reports Ctrl-C
  }
}

// Returns false if the notes can't be saved in their file.
fn save_at_exit(edit app: App) -> Bool {
  app.file.save(app.notebook.page.text) catch e {
    rescue(edit app, e)
    return false
  }

  if app.file.copy_number > 0 {
    Log.line("dignotes: somebody else changed the file, so your notes are in {app.file.path()}")
  }

  true
}

// Printing is the last resort, because the terminal may have been closed.
fn rescue(edit app: App, failure: io.Error) {
  app.file.save_to_new_copy(app.notebook.page.text) catch _ {
    for line in app.notebook.page.text.lines() { Console.print(printf.replace_control_chars(line)) }
    Log.line("dignotes: can't save the notes, so they've been printed: {failure}")
    return
  }

  Log.line("dignotes: can't save to the file, so your notes are in {app.file.path()}: {failure}")
}
