import system { FakeDisk, FakeLog }
import tasks

with Fs, Disk, FileInfo, FileControl = FakeDisk.new(), Log = FakeLog.new()

test "a new file is only made once there's something in it" {
  var file = open("dig.txt").0
  file.save("")
  expect not io.exists("dig.txt")
  file.save("3 is ash.")
  file.save("3 is shell.")
  expect open("dig.txt").1 == "3 is shell."
}

test "somebody else's changes are kept, and so are earlier copies" {
  var file = open("dig.txt").0
  io.save("dig.txt", "theirs")
  io.save("dig.txt.copy-1", "yesterday's")
  file.save("mine")
  file.save("mine, and more")
  expect io.read_text("dig.txt") == "theirs" and io.read_text("dig.txt.copy-1") == "yesterday's"
  expect io.read_text("dig.txt.copy-2") == "mine, and more"
}

test "editors that save at the same time each keep their notes" {
  simulate(only: [], () => {
    names = ["Ann", "Bo", "Cy"]
    paths = tasks.map(names, name => {
      var file = NotesFile { original: "dig.txt", known: Snapshot { bytes: none } }
      file.save(name)
      file.path()
    })

    for at, path in paths { expect io.read_text(path) == names[at] }
  })
}

test "a failed save is never taken for somebody else's change" {
  var file = open("dig.txt").0
  simulate(() => {
    for text in ["one", "two"] {
      file.save(text) catch _ {}
    }
  })

  file.save("three")
  expect io.read_text("dig.txt") == "three"
}
