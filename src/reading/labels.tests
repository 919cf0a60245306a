// The number of a sample, a trench or a test pit is no deposit.
import ../choices { pick }
import ./drawn { Clause, expect_states }
import ./helpers { Seen, seen, stated }

test "a # doesn't make a sample a deposit" { expect stated("Sample #3 lies under 9.") == "" }

test "several samples are no more deposits than one is" (plain: Clause, other: u8) {
  said = "{plain.wording.plural} {plain.object}"
  for thing in ["Sample", "Find", "Bag", "Photo", "Plan", "Drawing", "Section", "Square"] {
    expect_states("{thing}s ({other}) and ({plain.subject}) {said}.", [])
    expect_states("{thing} {other}, {plain.text()}.", [plain.statement()])

    // "Cut" could be one deposit's verb, in the past.
    if plain.wording is not :cuts {
      expect_states("{thing}s {other}, {plain.subject} {said}.", [])
    }
  }
}

test "a test pit or a spit is no deposit" {
  notes = """
    Test pit 3 cuts 9. 9 overlies 3.
    Trial pits 4 and 5 cut 9.
    Spit (6) lies under 9.
    Test pit 7: topsoil. Overlies 9.
    Pit 8 cuts 9.
    """
  expect seen(notes)
    == Seen { boxes: "3, 8, 9", links: "8>9, 9>3", italics: "cuts, cut, under, Overlies" }
}

fn expect_read_as_trench(notes: Str) {
  for place in ["test pit", "Trial Pit", "test-pit", "spit"] {
    trench = if place == place.lower_ascii() { "trench" } else { "Trench" }
    expected = seen(notes.replace("$s", "{trench}es").replace("$", trench))
    written = notes.replace("$", place)
    expect (written, seen(written)) == (written, expected)
  }
}

test "a test pit or a spit is read as a trench is, wherever it stands" {
  name = each("$ 3", "the deep $ (3)", "$ #3", "$ no. 3", "$s 3 and 4", "$s (3), (4)", "$ C")
  for notes in [
    "{name} cuts 9.",
    "{name} lie under 9.",
    "{name}: topsoil. Overlies 9.",
    "9 overlies {name}.",
    "9 overlies 14 and {name}.",
    "9 overlies 14 in {name}. 5 is perhaps ash.",
    "In {name}, 9 overlies 14.",
    "Under {name} is 9.",
    "9 sealed {name}.",
    "9 is silt in {name}, fills 14.",
    "(9) Ash. {name} is deep. Overlies 14.",
  ] {
    expect_read_as_trench(notes)
  }
}

test "a test pit or a spit is read as a trench is, whatever words are around it" (
  choices: List<u8>,
) {
  pool = "$ $s 1 2 (3) , . : ( ) and in the is are cuts under it which".words().list()
  expect_read_as_trench(choices.map(choice => pick(pool, choice)).join(" "))
}
