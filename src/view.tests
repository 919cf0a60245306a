// A Session runs the view with no terminal.
type Screen { app: App, session: ui.Session }

fn Screen.new(notes: Str, size: (Int, Int) = (80, 24)) -> Screen {
  Screen { app: App.new(notes), session: ui.Session.new(size) }
}

// Types these keys, and returns the text that's then on the screen.
fn Screen.after(edit self, keys: Str) -> Text {
  @session.send_keys(keys)
  @session.render((edit provider) => with ui.View = edit provider { show(edit @app) }).text()
}

test "what's typed is shown, and only Ctrl-Q or Ctrl-C quits" {
  var screen = Screen.new("")
  expect screen.after("quartz\r14 is asx\x7fh").contains("14 is ash")
  expect screen.app.notebook.page.text == "quartz\n14 is ash" and not screen.session.has_quit()
  _ = screen.after(each("\x11", "\x03"))
  expect screen.session.has_quit()
}
