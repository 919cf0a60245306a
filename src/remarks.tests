// Everyday remarks that look like statements of order, followed from the notes to the diagram.
import ./choices { pick }
import ./findings { Findings }
import ./reading/drawn { Numerals, Wording, measures }
import ./reading/helpers { Seen, seen }

test "a list with remarks can be contradicted" {
  findings = Findings.of("9 overlies 14 (ash) and 15 (sand). 15 seals 9.")
  [found] = findings.contradictions else panic("there isn't just one")
  expect found.steps.map(step => findings.summary(step)).sorted() == ["15 over 9", "9 over 15"]
  expect findings.disputed_sentences() == Set.of([0, 1])
}

test "a number in a remark joins no list, and one that starts a clause belongs to it" {
  expect seen("9 (shell) and 10 (ash) overlie 14 (5 cm of silt) and 15 (like 16).")
    == Seen { boxes: "10, 14, 15, 9", links: "10>14, 10>15, 9>14, 9>15", italics: "16" }
  expect seen("9 overlies 14 (ash) and 15 (sand) lies under 3.")
    == Seen { boxes: "14, 15, 3, 9", links: "3>15, 9>14" }
}

test "only a number that could be a deposit is in italics for being left out" {
  expect seen("9 overlies 14 in trench 2, and is 20 cm thick. 9 is later than 15 and 1850.")
    == Seen { boxes: "14, 15, 9", links: "9>14, 9>15" }
  expect seen("2 is 20 cm thick and the fill of 3. 4 lies under 5 and the fill of 6.")
    == Seen { boxes: "2, 3, 4, 5", links: "2>3, 5>4", italics: "the fill of, 6" }
  expect seen("2 is ash with 3 sherds, and 9 overlies 14 where 9 meets 2.").italics == "3"
  expect seen("2 is ash with 3 sherds. We dug 4.").italics == ""
}

test "digits that are joined by a comma state nothing, but don't pass in silence" {
  expect seen("3 cuts 4,5. 6 cuts 7, 8,9. 6 is over 1,200 mm long.")
    == Seen { boxes: "6, 7", links: "6>7", italics: "cuts, 8,9" }
  expect seen("6 is over 1,200 and a half mm long.").italics == ""
}

test "a list with no spaces is in italics wherever it stands, unless it's a measurement" (
  wording: Wording,
  first: u16,
  rest: Numerals,
  measure: u8,
) {
  joined = "{first}," + rest.map(numeral => "{numeral.magnitude.value}").join(",")
  said = "3 {wording.singular()}"
  for ending in ["", "a", " (ash)", " in the north", " and 6", " sherds"] {
    for noun in ["", "layers "] {
      expect seen("{said} {noun}{joined}{ending}.")
        == Seen { boxes: seen("{said} sand.").boxes, italics: wording.phrase }
    }
  }

  for text in ["{said} 4, {joined}.", "{said} 4 (like {joined}).", "{joined} and {said} 4."] {
    expect seen(text) == Seen { ..seen("{said} 4."), italics: joined }
  }

  for amount in ["{joined} {pick(measures, measure)}", "{joined}mm", "{joined} to 9,000 grams"] {
    expect seen("{said} {amount}.").italics == ""
    expect seen("{said} 4 and {amount} of sand.") == seen("{said} 4.")
  }

  expect seen("{said} 4 in trenches {joined}.") == seen("{said} 4.")
}

test "both, and lies on top of, count" {
  notes = "9 overlies both 14 and 15.\n8 lies on top of 9."
  expect seen(notes) == Seen { boxes: "14, 15, 8, 9", links: "8>9, 9>14, 9>15" }
  findings = Findings.of("{notes}\n14 overlies 9.")
  expect findings.contradictions.size == 1 and findings.disputed_sentences() == Set.of([0, 2])
}

test "each verb of lying goes with each place" {
  (place, links) = each(
    ("on", "8>9"),
    ("on top of", "8>9"),
    ("directly on top of", "8>9"),
    ("over", "8>9"),
    ("above", "8>9"),
    ("under", "9>8"),
    ("below", "9>8"),
    ("beneath", "9>8"),
    ("underneath", "9>8"),
  )
  for verb in ["lies", "lie", "lay", "sits", "sit", "rests", "rest"] {
    for opening in ["8", "8 is ash and", "(8) Ash.", "(8) Ash. It"] {
      notes = "{opening} {verb} {place} 9."
      expect (notes, seen(notes)) == (notes, Seen { boxes: "8, 9", links })
    }
  }
}

test "a pair after a phrase states the same with both as without it" {
  opening = each(
    "9 overlies",
    "9 and 10 are cut by",
    "9 is the same as",
    "9 is later than",
    "9 is a pit cutting",
    "3 cuts 9, which seals",
    "9 cuts 4, and under",
    "Perhaps 9 seals",
    "(9) Ash. Seals",
    "(9) Ash. Under",
    "(9) Ash. The fill of",
  )
  for pair in ["14 and 15", "layers (14) and (15)", "14 (ash) and 15", "1850 and 14", "2 and 3 m"] {
    for ending in ["", " in the north", ", and cuts 5", ", the sand is wet", " is 16", " is wet"] {
      notes = "{opening} both {pair}{ending}."
      (found, without) = (seen(notes), seen("{opening} {pair}{ending}."))
      expect (notes, found.boxes, found.links) == (notes, without.boxes, without.links)
    }
  }
}

test "an opening Cuts or Fills is a verb before both" {
  expect seen("(9) Ash. {each("Cuts", "Fills")} both 14 and 15.").links == "9>14, 9>15"
}
