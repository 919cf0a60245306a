// The ways to word a statement.
import ../findings { Findings }
import ./helpers { Seen, seen, skipped, stated }

test "the phrases in the spec" {
  expect stated("14 lies under 9") == "14<9"
  expect stated("12 cuts 15.") == "12>15"
  expect stated("7 is the same as 11.") == "7=11"
}

test "phrases like them" {
  later = each("overlies", "seals", "rests on", "is the fill of", "was cut into", "is younger than")
  expect stated("3 {later} 4.") == "3>4"
  earlier = each("underlies", "is cut by", "is filled by", "lies directly beneath", "pre-dates")
  expect stated("3 {earlier} 4.") == "3<4"
  expect stated("007=11A") == "7=11a"
}

test "deposits can be described" {
  expect stated("Fill 11 fills cut 12.") == "11>12"
  expect stated("The grey ash layer 14 lies under a shell dump (9) in the north.") == "14<9"
  expect stated("Dark ash (14) is cut by [9].") == "14<9"
}

test "both, and lies on top of, count" {
  notes = "9 overlies both 14 and 15.\n8 lies on top of 9."
  expect seen(notes) == Seen { boxes: "14, 15, 8, 9", links: "8>9, 9>14, 9>15" }
  findings = Findings.of("{notes}\n14 overlies 9.")
  expect findings.contradictions.size == 1 and findings.disputed_sentences() == Set.of([0, 2])
}

test "each verb of lying goes with each place" {
  (place, links) = each(
    ("on", "8>9"),
    ("on top of", "8>9"),
    ("directly on top of", "8>9"),
    ("over", "8>9"),
    ("above", "8>9"),
    ("under", "9>8"),
    ("below", "9>8"),
    ("beneath", "9>8"),
    ("underneath", "9>8"),
  )
  for verb in ["lies", "lie", "lay", "sits", "sit", "rests", "rest"] {
    for opening in ["8", "8 is ash and", "(8) Ash.", "(8) Ash. It"] {
      notes = "{opening} {verb} {place} 9."
      expect (notes, seen(notes)) == (notes, Seen { boxes: "8, 9", links })
    }
  }
}

test "a fill needs no article, and can be primary, upper or the like" {
  fill =
    "{each("", "the ")}{each("", "primary ", "secondary ", "upper ", "lower ", "basal ")}fill of"
  for link in [" is", ":", " is silt,", " is silt and"] {
    expect stated("3{link} {fill} pit [4].") == "3>4" and skipped("3{link} {fill} 4.") == ""
  }

  expect stated("3 lies under 5 and {fill} 4.") == "3<5"
  expect skipped("3 lies under 5 and {fill} 4.") == fill
  expect stated("3 lies under {fill} 4.") == "" and stated("{fill} 4 lies under 5.") == ""
  expect stated("3 is a possible {fill} 4.") == ""
  expect stated("12, {fill} 11, lies under 8.") == "12<8 12>11"
  expect skipped("12, {fill} 11, lies under 8.") == ""
}

test "a fill that's given in an aside follows the rules for lists and guesses" {
  expect stated("12 and 13, the fills of 10 (a pit) and 11, lie under 8.")
    == "12<8 13<8 12>10 12>11 13>10 13>11"
  expect stated("12, the fill of 2 pits, lies under 8.") == "12<8"
  expect stated("12, the fill of 11, probably lies under 8.") == ""
  expect stated("The bone from 12, the fill of 11, lies under 8.") == ""
}

test "deposits can be the same, if the clause ends there" {
  ending = each("", ".", " floor.", " floor, a clay", " deposit (clay)", "; it rained")
  expect stated("8 and 9 are the same{ending}") == "8=9"
  expect stated("Layers 7, 8 (ash) and 9 were clearly the same{ending}") == "7=8 7=9"
  for unsure in [
    "Perhaps 8 and 9 are",
    "8 and 9 are not",
    "8 and 9 may be",
    "Samples 8 and 9 are",
  ] {
    expect stated("{unsure} the same{ending}") == ""
    expect skipped("{unsure} the same{ending}") == "the same"
  }

  expect stated("8 and 9 are the same floor and lie under 7.") == "8=9 8<7 9<7"
}

test "the place can come before the subject" {
  verb = each("is", "are", "lies", "lie")
  expect stated("{each("Under", "Below", "Directly beneath")} 8 {verb} 10, a dump.") == "10<8"
  expect stated("{each("Over", "Above")} 8 (ash) and 9 {verb} layers 10 and 11.")
    == "10>8 10>9 11>8 11>9"
}

test "a place before its subject joins other clauses" {
  expect stated("3 cuts 4, and under 8 and 9 is 10, which overlies 13.") == "3>4 10<8 10<9 10>13"
  expect stated("Under 8, a floor, is 10 and 11 cuts 12.") == "10<8 11>12"
}

test "a place before its subject states nothing of a guess, a count or a measurement" {
  for unsure in [
    "Perhaps under 8 is 10.",
    "Not under 8 is 10.",
    "Here under 8 is probably 10.",
    "Here under 8 is not 10.",
    "Here under 8 was 10.",
    "The count under 8 is 10.",
    "So under 8 and 9 are 10 and 11, respectively.",
  ] {
    expect (unsure, stated(unsure), skipped(unsure)) == (unsure, "", "under")
  }

  for other in ["8 is 10 cm of sand", "8 is sample 10", "20 cm is 10"] {
    expect stated("Under {other}.") == "" and skipped("Under {other}.") == ""
  }

  expect stated("Under 20 (cm) is 10.") == ""
  expect stated("Under 8 are 3 pits.") == "" and skipped("Under 8 are 3 pits.") == "Under"
}
