// Where a sentence ends, which is as far as a guess reaches.
import ../choices { pick }
import ./drawn { Clause, Guess, Sample, doubts, expect_read }
import ./helpers { Seen, seen }

test "a sentence ends with its line, whichever break a word processor wrote" {
  gap = each("\n", "\r\n", "\u{b}", "\u{c}", "\u{85}", "\u{2028}", "\u{2029}")
  expect seen("Perhaps rain{gap}14 lies under 9{gap}12 cuts 15").links == "12>15, 9>14"
}

test "a sentence can end with trench C" {
  expect seen("14 overlies 9 in trench C. I believe we dug too far.").links == "14>9"
  expect seen("Perhaps we should open Area C. 14 overlies 9.").links == "14>9"
}

test "any letter can end a sentence as a place's name, but circa never ends one" (
  first: Clause,
  second: Clause,
  guess: Guess,
  kind: u8,
) {
  place = pick(["trench", "Trench", "area", "square", "section", "test pit"], kind)
  for letter in "ABCDEFGHIJKLMNOPQRSTUVWXYZ".chars {
    plain = Sample { ..first.plain(), text: "{first.in_form()}, in {place} {letter}." }
    expect_read([plain, guess.about(second), Sample { text: "Perhaps {place} {letter}." }, plain])
  }

  doubted = "{first.in_form()}, in a {place} c. 2 m wide (TBC)."
  expect_read([Sample { text: doubted, italics: [first.wording.phrase] }])
}

test "an abbreviation doesn't part a guess from its mark" {
  guess = each(
    "9 overlies 14, i.e. it is later, I think.",
    "If Dr. Jones is right, 9 overlies 14.",
    "9 overlies 14 (see p. 4), probably.",
    "9 overlies 14... maybe.",
  )
  expect seen("14 overlies 9. {guess}")
    == Seen { boxes: "14, 9", links: "14>9", italics: "overlies" }
}

// Each has a full stop that doesn't end its sentence.
const abbreviated: List<Text> = [
  "e.g. Tuesday's trench",
  "I.E. HERE",
  "eg. 3 m down",
  "as Dr. Jones says",
  "per Prof. Li",
  "on Mrs. Gray's side",
  "see p. 4",
  "see pp. 4-6",
  "see figs. 2 and 3",
  "bag nos. 2 and 3",
  "incl. 3 bones",
  "esp. Tuesday",
  "shell etc. in it",
  "as Li et al. say",
  "at the N. end",
  "S.E. of the baulk",
  "well... by eye",
  "before A.D. 1200",
  "in 500 B.C. terms",
  "c. AD 1200",
  "running approx. North-South",
  "dipping 30° c. 2 m in",
  "see fig. A",
  "bag no. B14",
]

test "a guess stays whole around any abbreviation" (first: Clause, second: Clause, doubt: u8) {
  mark = pick(doubts, doubt)
  for aside in abbreviated {
    for text in ["{second.in_form()} ({aside}), {mark}.", "{mark}, {aside}: {second.in_form()}."] {
      expect_read([first.plain(), Sample { text, italics: [second.wording.phrase] }, first.plain()])
    }
  }
}

test "a sentence can end with a temperature, a bag's letter or a no" {
  expect seen("It was fired at 600 °C. 14 overlies 9.").links == "14>9"
  expect seen("14 overlies 9 in trenches B and C. Perhaps we dug too far.").links == "14>9"
  expect seen("The answer was no. Layer 14 overlies 9.").links == "14>9"
}

test "a plain statement counts after any ordinary end of a sentence" (clause: Clause) {
  worded = Sample { ..clause.plain(), text: "Layer {clause.text()}." }
  for letter in "ABCDEFGHIJKLMNOPQRSTUVWXYZ".chars {
    for ending in ["bag", "phase", "trenches A and", "areas A, B,", "600 °", "500 B."] {
      gap = if ending.ends_with("°") or ending.ends_with(".") { "" } else { " " }
      expect_read([Sample { text: "Perhaps {ending}{gap}{letter}." }, clause.plain()])
    }

    expect_read([Sample { text: "Perhaps we dig {letter}." }, worded])
  }

  for ending in ["600°c.", "1200 A.D.", "shell etc.", "not..."] {
    expect_read([Sample { text: "Perhaps {ending}" }, clause.plain()])
  }

  for text in ["Perhaps no.", "Perhaps a fig.", "«Perhaps so.»", "_Perhaps so._", "*Perhaps so.*"] {
    expect_read([Sample { text }, worded])
  }
}
