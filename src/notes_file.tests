import system { FakeDisk, FakeLog }
import tasks

with Fs, Disk, FileInfo, FileControl = FakeDisk.new(), Log = FakeLog.new()

test "a new file is only made once there's something in it" {
  var file = open("dig.txt").0
  file.save("")
  expect not io.exists("dig.txt")
  file.save("3 is ash.")
  file.save("3 is shell.")
  expect open("dig.txt").1 == "3 is shell."
}

test "somebody else's changes are kept, and so are earlier copies" {
  var file = open("dig.txt").0
  io.save("dig.txt", "theirs")
  io.save("dig.txt.copy-1", "yesterday's")
  file.save("mine")
  file.save("mine, and more")
  expect io.read_text("dig.txt") == "theirs" and io.read_text("dig.txt.copy-1") == "yesterday's"
  expect io.read_text("dig.txt.copy-2") == "mine, and more"
}

test "notes that somebody else has replaced are saved again, though they haven't changed" {
  var file = open("dig.txt").0
  file.save("mine")
  file.save("mine")
  expect not io.exists("dig.txt.copy-1")
  io.save("dig.txt", "theirs")
  file.save("mine")
  expect io.read_text("dig.txt") == "theirs" and io.read_text("dig.txt.copy-1") == "mine"
}

test "notes that were only read are never copied" {
  io.save("dig.txt", "yesterday's")
  var file = open("dig.txt").0
  io.save("dig.txt", "theirs")
  file.save("yesterday's")
  expect io.list_names(".") == ["dig.txt"]
}

type Place = Int where 0 <= it < 3
type Action = save(is_changed: Bool) | other_writes(Place) | other_removes(Place)

test "whatever somebody else does, a save keeps both my notes and theirs" (actions: List<Action>) {
  run_as_written()
  places = ["dig.txt", "dig.txt.copy-1", "dig.txt.copy-2"]
  var file = open("dig.txt").0, mine = "mine", theirs = Map<Text, Text>()
  for at, action in actions.first_items(12) {
    match action {
      :save(is_changed) => {
        if is_changed { mine.add("!") }
        file.save(mine)
        expect io.read_text(file.path()) == mine
      }
      :other_writes(place) => {
        io.save("./{places[place]}", "theirs {at}")
        theirs[places[place]] = "theirs {at}"
      }
      :other_removes(place) => {
        io.remove("./{places[place]}")
        _ = theirs.swap_remove(places[place])
      }
    }

    for name, text in theirs { expect io.read_text("./{name}") == text }
  }
}

test "editors that save at the same time each keep their notes" {
  simulate(only: [], () => {
    names = ["Ann", "Bo", "Cy"]
    paths = tasks.map(names, name => {
      var file = NotesFile { original: "dig.txt", known: Snapshot { bytes: none } }
      file.save(name)
      file.path()
    })

    for at, path in paths { expect io.read_text(path) == names[at] }
  })
}

test "a failed save is never taken for somebody else's change" {
  var file = open("dig.txt").0
  simulate(() => {
    for text in ["one", "two"] {
      file.save(text) catch _ {}
    }
  })

  file.save("three")
  expect io.read_text("dig.txt") == "three"
}
