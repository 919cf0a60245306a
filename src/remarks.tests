// Everyday remarks that look like statements of order, followed from the notes to the diagram.
import ./findings { Findings }
import ./reading/helpers { Seen, seen }

test "only a number that could be a deposit is in italics for being left out" {
  expect seen("9 overlies 14 in trench 2, and is 20 cm thick. 9 is later than 15 and 1850.")
    == Seen { boxes: "14, 15, 9", links: "9>14, 9>15" }
  expect seen("2 is 20 cm thick and the fill of 3. 4 lies under 5 and the fill of 6.")
    == Seen { boxes: "2, 3, 4, 5", links: "2>3, 5>4", italics: "the fill of, 6" }
  expect seen("2 is ash with 3 sherds, and 9 overlies 14 where 9 meets 2.").italics == "3"
  expect seen("2 is ash with 3 sherds. We dug 4.").italics == ""
}

test "both, and lies on top of, count" {
  notes = "9 overlies both 14 and 15.\n8 lies on top of 9."
  expect seen(notes) == Seen { boxes: "14, 15, 8, 9", links: "8>9, 9>14, 9>15" }
  findings = Findings.of("{notes}\n14 overlies 9.")
  expect findings.contradictions.size == 1 and findings.disputed_sentences() == Set.of([0, 2])
}

test "each verb of lying goes with each place" {
  (place, links) = each(
    ("on", "8>9"),
    ("on top of", "8>9"),
    ("directly on top of", "8>9"),
    ("over", "8>9"),
    ("above", "8>9"),
    ("under", "9>8"),
    ("below", "9>8"),
    ("beneath", "9>8"),
    ("underneath", "9>8"),
  )
  for verb in ["lies", "lie", "lay", "sits", "sit", "rests", "rest"] {
    for opening in ["8", "8 is ash and", "(8) Ash.", "(8) Ash. It"] {
      notes = "{opening} {verb} {place} 9."
      expect (notes, seen(notes)) == (notes, Seen { boxes: "8, 9", links })
    }
  }
}

test "an opening Cuts or Fills is a verb before both" {
  expect seen("(9) Ash. {each("Cuts", "Fills")} both 14 and 15.").links == "9>14, 9>15"
}
