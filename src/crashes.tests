// These tests run the real main on a simulated machine, which can kill it and lose power.
import server/scenarios { power_loss, read_file, start_command, wait, write_file }
import ./main

test "a power cut loses only the last moment's typing" with scenarios {
  scenarios.run(main.main, autostart: false, () => {
    editor = start_command("dig.txt", has_terminal: true)
    editor.type_text("3 is ash")
    wait(2s)
    power_loss()
    expect read_file("dig.txt") == "3 is ash"
  })
}

test "leaving keeps notes that somebody else has written over" with scenarios {
  scenarios.run(main.main, autostart: false, () => {
    editor = start_command("dig.txt", has_terminal: true)
    editor.type_text("3 is ash")
    wait(2s)
    write_file("dig.txt", "theirs")
    editor.type_text("\x11")
    wait(1s)
    expect read_file("dig.txt") == "theirs" and read_file("dig.txt.copy-1") == "3 is ash"
  })
}

test "whatever fails during a save, the file has the old notes or the new" with scenarios {
  scenarios.run(main.main, autostart: false, () => {
    write_file("dig.txt", "3 is ash")
    editor = start_command("dig.txt", has_terminal: true)
    wait(1s)
    simulate(() => {
      editor.type_text("!")
      wait(2s)
    })

    expect read_file("dig.txt") is some("3 is ash" | "3 is ash!")
  })
}
