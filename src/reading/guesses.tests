// A guess, a question or a denial states nothing.
import ./drawn { Clause, Guess, expect_read, expect_states }
import ./helpers { Seen, seen, stated }

test "denials, guesses and questions state nothing" {
  expect stated(
    each(
      "14 is not under 9.",
      "14 doesn’t lie under 9.",
      "Nothing shows that 14 lies under 9.",
      "We haven't found that layer 14 lies under 9.",
      "14 may lie under 9.",
      "It may be that 14 lies under 9.",
      "14 lies under 9, probably.",
      "Prob. 14 lies under 9.",
      "If 3 cuts 4, 14 lies under 9.",
      "14 lies under 9, or 10.",
      "14 lies under 9?",
      "14 lies under 9 (?).",
    )
  ) == ""
}

test "possible and its like make a guess unless a word comes next" {
  adjective = each("possible", "Probable", "tentative", "PROVISIONAL")
  expect stated("14 lies under 9, {adjective}{each("", ".", " 3 May", " (10)", " 5cm")}") == ""
  expect stated("14 lies under 9, a {adjective} hearth.") == "14<9"
}

test "a denial of certainty makes a guess" {
  expect stated("14 lies under 9 (not yet confirmed).") == ""
  expect stated("14 lies under 9, but I'm not sure.") == ""
}

test "a denial leaves the other clauses alone" {
  expect stated("14 lies under 9, not 10.") == "14<9"
  expect stated("3 doesn't cut 4, but 5 cuts 4.") == "5>4"
}

test "what's excepted, denied or still to be shown isn't stated" {
  expect stated(
    each(
      "All but 3 lie under 9.",
      "14 lies under 9 at no point.",
      "We failed to confirm that 14 lies under 9.",
      "It is far from clear that 14 lies under 9.",
    )
  ) == ""
}

test "a guess doesn't contradict what's known" {
  guess = each(
    "9 overlies 14 (to be confirmed).",
    "9 overlies 14 (TBC).",
    "9 overlies 14 (possible).",
    "9 overlies 14 (provisional).",
    "9 overlies 14, I believe.",
    "9 overlies 14, I reckon.",
    "Tentatively, 9 overlies 14.",
    "Hypothesis: 9 overlies 14.",
  )
  expect seen("14 overlies 9. {guess}")
    == Seen { boxes: "14, 9", links: "14>9", italics: "overlies" }
}

test "guesses alone draw nothing" {
  notes =
    "Hypothesis: 9 overlies 14. 9 cuts 15 (tbc). 9 seals 16, I believe. 9 covers 17 (possible)."
  expect seen(notes) == Seen { italics: "overlies, cuts, seals, covers" }
}

test "doubt about what a thing is leaves its place known" {
  expect seen("9 overlies 14 and contains a possible hearth. 3, a probable pit, cuts 9.")
    == Seen { boxes: "14, 3, 9", links: "3>9, 9>14" }
}

test "a guess states nothing, and a plain statement beside it counts" (
  drawn: List<(Clause, Guess?)>,
) {
  expect_read(drawn.map(((clause, guess)) => guess?.about(clause) else clause.plain()))
}

test "the words around a statement can withhold it" (plain: Clause) {
  for opening in [
    "All but",
    "Everything but",
    "Every layer but",
    "All the layers but",
    "Each layer except layer",
    "Any ash unlike layer",
    "We failed to confirm that",
    "We have yet to show that",
    "Confirm that",
    "Tomorrow may show that",
    "This will confirm that",
    "It is far from clear that",
    "It is hardly clear that",
  ] {
    expect_states("{opening} {plain.text()}.", [])
  }

  for ending in ["at no point", "in no section", "along no edge"] {
    expect_states("{plain.text()} {ending}.", [])
  }

  for opening in [
    "All the finds were bagged but",
    "All was wet, but",
    "Both sections show that",
    "Found that",
    "We can confirm that",
    "It is clear that",
  ] {
    expect_states("{opening} {plain.text()}.", [plain.statement()])
  }

  for ending in [", no finds", " and no finds came up", " in no. 2 trench"] {
    expect_states("{plain.text()}{ending}.", [plain.statement()])
  }
}
