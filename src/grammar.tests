import ./choices { pick }

test "a deposit is described by a sentence that starts with it" {
  described = each("20 is a lens of ash.", "Layer 20", "(20): ash", "The pit 20 is probably old.")
  expect read(words.sentences(described)[0]).described == ["20"]
  other = each("20.", "20 shells were found.", "Sample 20 is ash.", "We cut 20.")
  expect read(words.sentences(other)[0]).described.is_empty()
}

// Random text hardly ever has a statement in it, so this makes sentences from words that matter.
test "whatever the words, a statement names only numbers that are there" (choices: List<u8>) {
  pool = "1 2 (3) , and which cuts lies under the layer is ( ) : but that shows - cm".words().list()
  text = choices.map(choice => pick(pool, choice)).join(" ")
  for sentence in words.sentences(text) {
    for statement in read(sentence).statements {
      expect [statement.subject, statement.object].all(number => {
        sentence.any(word => word.is_number() and word.text == number)
      })
    }
  }
}

fn opener(sentence: Str) -> Text { opening_subject(words.sentences(sentence)[0]) else "" }

test "a sentence can start with one deposit as its subject" {
  expect opener(
    each(
      "13 is a hearth.",
      "Context 13: ash",
      "13 cuts 14.",
      "Layer 13.",
      "Cut 13: a pit.",
      "The grey ash (13) lies under 9.",
      "13, the fill of 11, is wet.",
      "13 may be a hearth.",
      "13 probably cuts 14.",
      "13 doesn't cut 14.",
      "13 in the north is thin.",
      "13 yielded bone.",
    )
  ) == "13"
}

test "a count, a date, a label, a list or an object is no such subject" {
  expect opener(
    each(
      "13 sherds were found.",
      "2 fills were seen.",
      "13 May: rain.",
      "13 cm is enough.",
      "13.",
      "Sample 13 is ash.",
      "Test pit 13: turf.",
      "13 and 14 are pits.",
      "We dug layer 13.",
      "The bone from 13 is burnt.",
      "Perhaps layer 13 is ash.",
      "Cuts 13.",
      "Cut 13.",
      "Hearth cuts 13.",
      "Wall abuts (13).",
      "Under 8 is 13.",
    )
  ) == ""
}

fn about(sentence: Str) -> Text {
  Set.of(subjects_in(words.sentences(sentence)[0])).keys().join(" ")
}

test about {
  "Perhaps 21 cuts 22."                  => "21"
  "In plan I think 21 and 22 are pits."  => "21 22"
  "In the north, 21 may not cut 22."     => "21"
  "Perhaps 13 cuts 14 and 15 is ash."    => "13 15"
  "Perhaps 13 cuts 14, which seals 15."  => "13 14"
  "Perhaps under 8 and 9 is 10."         => "10"
  "Beside it lies the wall (10)."        => "10"
  "Is 14 a pit?"                         => "14"
  "(14) Sand."                           => "14"
  "14 - dark silt."                      => "14"
  "14 wedges out."                       => "14"
  "Layer 14 sampled."                    => "14"
  "Dug today; 14: sand."                 => "14"
  "13 cuts 14 in the part we have dug."  => "13"
  "13 cuts 14: the edge is sharp."       => "13"
  "The bone from layer 14 is burnt."     => ""
  "The finds from 14 and 15 are bagged." => ""
  "We emptied fill 3 in May."            => ""
  "3 burnt sherds were found."           => ""
  "To the north layer 14 is thick."      => "14"
  "2 fish vertebrae were found."         => ""
  "2 or 3 beads."                        => ""
  "There are 3 stones."                  => ""
  "The depth is 20."                     => ""
  "20 cm is left."                       => ""
  "Sample 3 is charcoal."                => ""
  "Above: 14 Below: 12"                  => ""
}
