// These tests run the real main on a fake terminal. Time is simulated, so waiting takes no time.
import sockets { FakeSignals }
import system { FakeDisk, FakeEnv, FakeLog, FakeStdin, FakeStdout }
import unix { FakeTerminal }

with Env = FakeEnv { vars: Map(), arguments: ["dig.txt"] },
  Fs, Disk, FileInfo, FileControl = FakeDisk.new(),
  Log = FakeLog.new(),
  Signals = FakeSignals.new(),
  Stdin = FakeStdin { input: [], stays_open: true },
  Stdout, Console = FakeStdout.new(),
  Terminal = FakeTerminal.new()

test "Ctrl-Q saves and quits, and the terminal is put back" {
  // If the key were lost, the program would rightly keep running.
  run_as_written()
  io.save("dig.txt", "3 is ")
  Stdin.after(1s, "ash\x11")
  expect main() == 0 and Terminal.mode is :normal
  expect Stdout.out.contains("dig.txt") and io.read_text("dig.txt") == "3 is ash"
}

test "Ctrl-C saves too, but isn't a success" {
  run_as_written()
  Stdin.after(1s, "ash\x03")
  expect main() == 130 and io.read_text("dig.txt") == "ash"
}

test "the notes are saved and the terminal is put back after SIGTERM" {
  run_as_written()  // If the signal were lost, the program would rightly keep running.
  Stdin.after(900ms, "ash")
  Signals.after(1s, :term)
  _ = main()
  expect Terminal.mode is :normal and Signals.exit_signal == :term
  expect io.read_text("dig.txt") == "ash"
}

test "whatever was in the file is kept byte for byte" (drawn: Text) {
  run_as_written()
  notes = "\u{feff}1 cuts 2.\r\n\t3 is ash\u{1b}\r{drawn}\n"
  io.save("dig.txt", notes)
  Stdin.after(1s, "ash\x11")
  expect main() == 0 and io.read("dig.txt") == "{notes}ash".bytes
}

test "notes that can't be saved are printed" {
  run_as_written()
  Fs.free_bytes = 0
  Stdin.after(1s, "3 is ash\x11")
  expect main() == 1 and Stdout.out.ends_with("3 is ash\n")
}

test "notes that can't go to their file outlive the terminal" {
  run_as_written()
  Env.arguments = ["stick/dig.txt"]  // There's no such folder.
  Stdin.after(1s, "3 is ash")
  Signals.after(5s, :hup)
  _ = main()
  expect io.exists("dig.txt.copy-1") and io.read_text("dig.txt.copy-1") == "3 is ash"
}

type Mishap = folder_gone | became_folder | forbidden | replaced_and_copy_blocked

fn Mishap.strike(self) {
  match self {
    :folder_gone => io.remove_tree("stick")
    :became_folder => {
      io.remove("stick/dig.txt")
      io.make_folders("stick/dig.txt")
    }
    :forbidden => Fs.denied.push("stick/dig.txt")
    :replaced_and_copy_blocked => {
      io.save("stick/dig.txt", "theirs")
      io.make_folders("dig.txt.copy-1")
    }
  }
}

test "whatever happens to the file, leaving puts the notes in one, and says which" (
  typed: Text,
  mishap: Mishap,
  has_old_copy: Bool,
) {
  run_as_written()
  io.make_folders("stick")
  io.save("stick/dig.txt", "3 is ")
  if has_old_copy { io.save("dig.txt.copy-2", "yesterday's") }
  var app = App.open("stick/dig.txt")
  app.notebook.handle(:paste("ash{typed}"))
  mishap.strike()
  expect not save_at_exit(edit app)
  expect io.read_text(app.file.path()) == app.notebook.page.text
  expect Log.lines.any(line => line.contains(app.file.path().display()))
  if has_old_copy { expect io.read_text("dig.txt.copy-2") == "yesterday's" }
}

test "a file that isn't text is left alone" {
  run_as_written()
  io.save("dig.txt", [0xff, 0xd8])
  expect main() == 1 and io.read("dig.txt") == [0xff, 0xd8]
}

test "it says so if there's no terminal" {
  Terminal.attached = false
  expect main() == 1 and Log.lines.any(line => line.contains("can't use the terminal"))
}

test "Enter ends a line as the file's first line ends" {
  run_as_written()
  ending = each("\r\n", "\n")
  io.save("dig.txt", "1 seals 2.{ending}")
  Stdin.after(1s, "2 cuts 3.\r\x11")
  expect main() == 0 and io.read("dig.txt") == "1 seals 2.{ending}2 cuts 3.{ending}".bytes
}

test "pasted lines end in LF, however the file's first line ends" {
  run_as_written()
  io.save("dig.txt", "1 seals 2.\r\n")
  Stdin.after(1s, "\x1b[200~2 cuts 3.\r\n3 cuts 4.\x1b[201~\r\x11")
  expect main() == 0 and io.read("dig.txt") == "1 seals 2.\r\n2 cuts 3.\n3 cuts 4.\r\n".bytes
}

test "a line that's moved by Ctrl-K and Ctrl-Y leaves its ending behind" {
  run_as_written()
  io.save("dig.txt", "1 seals 2.\n2 cuts 3.\n")
  Stdin.after(1s, "\x1b[1;5H\x0b\x1b[1;5F\x19\x11")
  expect main() == 0 and io.read("dig.txt") == "\n2 cuts 3.\n1 seals 2.".bytes
}
