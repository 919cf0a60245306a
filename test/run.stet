// Types into the built program, PROGRAM, on a terminal of its own, and checks what it draws.
// The notes are those of a very large site.
import exec
import io
import net
import settings
import tasks
import extra/tui

// Plays the program's output on `screen`, which is a terminal emulator, until that shows `text`.
fn wait_for(terminal: net.Conn, edit screen: tui.Pane, text: Str) {
  while not screen.frame(0).text().contains(text) {
    output = tasks.limit_waits(10s, () => terminal.next()) catch _ { none }
    _ = screen.push(output else panic("it didn't show {text}, but {screen.frame(0).text()}"))
  }
}

fn large_site() -> Text {
  var notes = ""
  for deposit in 1..5000 {
    openings: List<Text> = ["{deposit} overlies", "Overlies", "It overlies"]
    notes.add("{deposit} is grey ash with crushed mussel shell, 5 cm thick. ")
    notes.add("{openings[deposit % 3]} {deposit + 3} and {deposit + 1 + deposit * 7 % 11}. ")
    notes.add("Same as {deposit + 2}? It sealed all of {deposit + 4}.\r\n")
  }

  notes
}

fn main() {
  io.save("dig.txt", large_site())
  program = settings.program("PROGRAM") else panic("PROGRAM isn't set")
  options = exec.Start {
    input: :terminal,
    output: :terminal,
    rows: 24,
    columns: 80,
    input_permit: exec.any_input(),
  }

  :started(child) = exec.start("{program} dig.txt", options) else panic("it didn't start")
  terminal = Exec.stream(child, :input) else panic("it has no terminal")
  var screen = tui.Pane.new(80, 24, 0)
  wait_for(terminal, edit screen, "dig.txt")
  terminal.add("7 cuts 1.".bytes)
  wait_for(terminal, edit screen, "Contradiction 1 of 1")
  wait_for(terminal, edit screen, "4 over 7")
  terminal.add("\x04\rSee 4".bytes)
  wait_for(terminal, edit screen, "Younger: 1 ")
  terminal.add("\x14".bytes)
  wait_for(terminal, edit screen, "Hidden: 4 ")
  wait_for(terminal, edit screen, "9,998 sentences with italics")
  terminal.add("\x07".bytes)
  wait_for(terminal, edit screen, "Not counted: “Same as”.")
  terminal.add("\x0f".bytes)
  wait_for(terminal, edit screen, "Exported")
  terminal.add("\x11".bytes)

  // Read to the end, since it can't end while the terminal's buffer is full.
  while tasks.limit_waits(10s, () => terminal.next()) is not none {}
  if not exec.wait_for_end(child) is :exited(0) { panic("it didn't end cleanly") }
  if io.read_text("dig.txt") != large_site() + "\r\nSee 4" { panic("the notes weren't saved") }
  if not io.read_text("dig.txt.html").contains("See 4") { panic("the notes weren't exported") }
  if not io.read_text("dig.txt.html").contains("line 4999<") { panic("a guess wasn't listed") }
  if not io.read_text("dig.txt.svg").contains(">4999<") { panic("the diagram wasn't exported") }
  if io.read_text("dig.txt.svg").contains(">4<") { panic("a hidden deposit has a box") }
  if not io.read_text("dig.txt.svg").contains(">Hidden: 4<") { panic("it wasn't named as hidden") }
}
