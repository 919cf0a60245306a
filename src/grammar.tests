import ./choices { pick }
import ./reading/helpers { skipped, stated }

test "the phrases in the spec" {
  expect stated("14 lies under 9") == "14<9"
  expect stated("12 cuts 15.") == "12>15"
  expect stated("7 is the same as 11.") == "7=11"
}

test "phrases like them" {
  later = each("overlies", "seals", "rests on", "is the fill of", "was cut into", "is younger than")
  expect stated("3 {later} 4.") == "3>4"
  earlier = each("underlies", "is cut by", "is filled by", "lies directly beneath", "pre-dates")
  expect stated("3 {earlier} 4.") == "3<4"
  expect stated("007=11A") == "7=11a"
}

test "deposits can be described" {
  expect stated("Fill 11 fills cut 12.") == "11>12"
  expect stated("The grey ash layer 14 lies under a shell dump (9) in the north.") == "14<9"
  expect stated("Dark ash (14) is cut by [9].") == "14<9"
}

test "being the same in colour isn't being the same" {
  expect stated("7 is the same as 11 in colour.") == ""
}

test "a deposit is described by a sentence that starts with it" {
  described = each("20 is a lens of ash.", "Layer 20", "(20): ash", "The pit 20 is probably old.")
  expect read(words.sentences(described)[0]).described == ["20"]
  other = each("20.", "20 shells were found.", "Sample 20 is ash.", "We cut 20.")
  expect read(words.sentences(other)[0]).described.is_empty()
}

test skipped {
  "It lies under 9."          => "under"
  "It cuts 9."                => "cuts"
  "Perhaps 12 cuts 15."       => "cuts"
  "14 lies under 9 mostly."   => "under"
  "11 fills 12, cut into 15." => "cut into"
  "14 lies under 9."          => ""
  "14 is over 20 cm thick."   => ""
  "We found over 200 shells." => ""
  "We drew cut 12."           => ""
}

// Random text hardly ever has a statement in it, so this makes sentences from words that matter.
test "whatever the words, a statement names only numbers that are there" (choices: List<u8>) {
  pool = "1 2 (3) , and which cuts lies under the layer is ( ) : but that shows - cm".words().list()
  text = choices.map(choice => pick(pool, choice)).join(" ")
  for sentence in words.sentences(text) {
    for statement in read(sentence).statements {
      expect [statement.subject, statement.object].all(number => {
        sentence.any(word => word.is_number() and word.text == number)
      })
    }
  }
}

test "a cut or a fill that's only named is no verb" {
  expect stated("3 lies under 4 and the fill of 5.") == "3<4"
  expect stated("Pit 3: fills 4 and 5.") == ""
  expect stated("12 is cut (15).") == ""
}

test "a phrase in an aside is in italics, since it doesn't count" {
  expect skipped("14 (under 9) cuts 15.") == "under"
  expect skipped("2 (the fill of 3) lies under 9.") == "the fill of"
  expect skipped("2, a lens over 3, lies under 9.") == "over"
  expect skipped("1 and 2, the fill of 3, lie under 9.") == "the fill of"
}

test "an uncounted phrase is in italics if a possible deposit ends its clause" {
  for (sentence, phrase) in [
    ("14 is ash under 9", "under"),
    ("The pit cuts 5.", "cuts"),
    ("Pit cuts 5.", "cuts"),
    ("The pit cuts 5 and 6.", "cuts"),
    ("The ditch cut 5.", "cut"),
    ("Dark silt fills (4).", "fills"),
    ("Doesn't cut 5.", "cut"),
    ("Seems to fill 4.", "fill"),
    ("“Overlies 15”", "Overlies"),
    ("3 cuts 15-17.", "cuts"),
    ("3 cuts layers 15/16 here.", "cuts"),
    ("13 overlies the sand 14.", "overlies"),
    ("13 overlies part of 14.", "overlies"),
    ("Above: 14", "Above"),
    ("Cut by: the ditch", "Cut by"),
    ("13 lies under: 14 and 15.", "under"),
  ] {
    expect (sentence, stated(sentence), skipped(sentence)) == (sentence, "", phrase)
  }
}

test "nouns, and phrases before other numbers, stay plain" {
  expect skipped(
    each(
      "We emptied fill 3.",
      "We emptied the upper fill (3).",
      "We emptied fills 3 and 4.",
      "Jo drew cuts 3 and 4.",
      "Bone came from fills 3 and 4.",
      "We drew the steep cut 12.",
      "Cuts 5 and 6 are pits.",
      "Fills 2 and 3: dark silt.",
      "Fill 3 is silt.",
      "Fill 3, a silt, is wet.",
      "Cut 5.",
      "14 is over 10-20 cm.",
      "14 is over 1/2.",
      "14 covers most of trench 2.",
      "14 predates the survey of 1850.",
      "14 predates AD 1850.",
      "See below: 14 cuts 9.",
    )
  ) == ""
}

test "a fill needs no article, and can be primary, upper or the like" {
  fill =
    "{each("", "the ")}{each("", "primary ", "secondary ", "upper ", "lower ", "basal ")}fill of"
  for link in [" is", ":", " is silt,", " is silt and"] {
    expect stated("3{link} {fill} pit [4].") == "3>4" and skipped("3{link} {fill} 4.") == ""
  }

  expect stated("3 lies under 5 and {fill} 4.") == "3<5"
  expect skipped("3 lies under 5 and {fill} 4.") == fill
  expect stated("3 lies under {fill} 4.") == "" and stated("{fill} 4 lies under 5.") == ""
  expect stated("3 is a possible {fill} 4.") == ""
  expect stated("12, {fill} 11, lies under 8.") == "12<8 12>11"
  expect skipped("12, {fill} 11, lies under 8.") == ""
}

test "a fill that's given in an aside follows the rules for lists and guesses" {
  expect stated("12 and 13, the fills of 10 (a pit) and 11, lie under 8.")
    == "12<8 13<8 12>10 12>11 13>10 13>11"
  expect stated("12, the fill of 2 pits, lies under 8.") == "12<8"
  expect stated("12, the fill of 11, probably lies under 8.") == ""
  expect stated("The bone from 12, the fill of 11, lies under 8.") == ""
}

test "deposits can be the same, if the clause ends there" {
  ending = each("", ".", " floor.", " floor, a clay", " deposit (clay)", "; it rained")
  expect stated("8 and 9 are the same{ending}") == "8=9"
  expect stated("Layers 7, 8 (ash) and 9 were clearly the same{ending}") == "7=8 7=9"
  for unsure in [
    "Perhaps 8 and 9 are",
    "8 and 9 are not",
    "8 and 9 may be",
    "Samples 8 and 9 are",
  ] {
    expect stated("{unsure} the same{ending}") == ""
    expect skipped("{unsure} the same{ending}") == "the same"
  }

  expect stated("8 and 9 are the same floor and lie under 7.") == "8=9 8<7 9<7"
}

test "deposits that are only alike aren't the same" {
  quality = each("colour", "floor level", "age", "kind of floor", "- 20 cm thick")
  expect stated("8 and 9 are the same {quality}.") == ""
  expect skipped("8 and 9 are the same {quality}.") == ""
  expect stated("The finds from 7, 8 and 9 are the same.") == ""
  expect stated("8 and 9 are the same in colour.") == ""
  expect skipped("8 and 9 are the same in colour.") == "the same"
}

test "the place can come before the subject" {
  verb = each("is", "are", "lies", "lie")
  expect stated("{each("Under", "Below", "Directly beneath")} 8 {verb} 10, a dump.") == "10<8"
  expect stated("{each("Over", "Above")} 8 (ash) and 9 {verb} layers 10 and 11.")
    == "10>8 10>9 11>8 11>9"
}

test "a place before its subject joins other clauses" {
  expect stated("3 cuts 4, and under 8 and 9 is 10, which overlies 13.") == "3>4 10<8 10<9 10>13"
  expect stated("Under 8, a floor, is 10 and 11 cuts 12.") == "10<8 11>12"
}

test "a place before its subject states nothing of a guess, a count or a measurement" {
  for unsure in [
    "Perhaps under 8 is 10.",
    "Not under 8 is 10.",
    "Here under 8 is probably 10.",
    "Here under 8 is not 10.",
    "Here under 8 was 10.",
    "The count under 8 is 10.",
    "So under 8 and 9 are 10 and 11, respectively.",
  ] {
    expect (unsure, stated(unsure), skipped(unsure)) == (unsure, "", "under")
  }

  for other in ["8 is 10 cm of sand", "8 is sample 10", "20 cm is 10"] {
    expect stated("Under {other}.") == "" and skipped("Under {other}.") == ""
  }

  expect stated("Under 20 (cm) is 10.") == ""
  expect stated("Under 8 are 3 pits.") == "" and skipped("Under 8 are 3 pits.") == "Under"
}

test "a description can end with a participle" {
  (word, sign) = each(
    ("cutting", ">"),
    ("overlying", ">"),
    ("sealing", ">"),
    ("filling", ">"),
    ("underlying", "<"),
  )
  for opening in [
    "11 is a posthole",
    "11 is",
    "11: a dump of oyster, mussel and cockle, directly",
    "In the north, layer 11 (wet) was a pit",
    "11 is a posthole over 20 cm deep, of trench 2, dug 1998,",
    "11 is round and is a posthole",
    "11 is not a pit but a posthole",
  ] {
    expect (opening, stated("{opening} {word} 10 and 9.")) == (opening, "11{sign}10 11{sign}9")
    expect skipped("{opening} {word} 10 and 9.") == ""
  }

  for opening in [
    "6 is sand with a slab",
    "6 is sand beside 5",
    "6 is a posthole over 20 cm deep in trench 2, dug in 1998,",
    "6 (like 5) is sand",
    "6 is sand and contains a slab",
    "6 contains a slab",
    "6 is sand, and there is a slab",
    "6 is sand; a slab",
    "6: we found a slab",
    "6 is a hole in the immediately",
    "6 is not a posthole",
    "6 is probably a posthole",
    "Sample 6 is ash",
    "We dug layer 5 and 6 is ash",
    "A slab",
  ] {
    sentence = "{opening} {word} layer 7."
    expect (sentence, stated(sentence), skipped(sentence)) == (sentence, "", word)
  }

  sealed = "6 is sealed by a slab {word} layer 7."
  expect stated(sealed) == "" and skipped(sealed) == "sealed by, {word}"
}

test "a participle joins lists and other clauses" {
  expect stated("5 and 6 are dumps overlying 7 and 20 cm of sand.") == "5>7 6>7"
  expect stated("5 and 6 are dumps overlying 7 and 8, respectively.") == ""
  expect stated("5 is a dump sealing 2 hearths.") == ""
  expect stated("11 is a pit cutting 10 and is sealed by 8.") == "11>10 11<8"
  expect stated("11 is a pit cutting 10, which seals 13.") == "11>10 10>13"
  expect stated("11 is a pit cutting 10 and 12 is a dump overlying 13.") == "11>10 12>13"
  expect stated("11, a pit cutting 10, lies under 8.") == "11<8 11>10"
  expect stated("Under 8 is 10, a dump overlying 13.") == "10<8 10>13"
  expect skipped("11 is a pit cutting 10 and overlying 9.") == "overlying"
  expect skipped("11 cuts 10, a dump overlying 9.") == "overlying"
}

fn opener(sentence: Str) -> Text { opening_subject(words.sentences(sentence)[0]) else "" }

test "a sentence can start with one deposit as its subject" {
  expect opener(
    each(
      "13 is a hearth.",
      "Context 13: ash",
      "13 cuts 14.",
      "Layer 13.",
      "Cut 13: a pit.",
      "The grey ash (13) lies under 9.",
      "13, the fill of 11, is wet.",
      "13 may be a hearth.",
      "13 probably cuts 14.",
      "13 doesn't cut 14.",
      "13 in the north is thin.",
      "13 yielded bone.",
    )
  ) == "13"
}

test "a count, a date, a label, a list or an object is no such subject" {
  expect opener(
    each(
      "13 sherds were found.",
      "2 fills were seen.",
      "13 May: rain.",
      "13 cm is enough.",
      "13.",
      "Sample 13 is ash.",
      "Test pit 13: turf.",
      "13 and 14 are pits.",
      "We dug layer 13.",
      "The bone from 13 is burnt.",
      "Perhaps layer 13 is ash.",
      "Cuts 13.",
      "Cut 13.",
      "Hearth cuts 13.",
      "Wall abuts (13).",
      "Under 8 is 13.",
    )
  ) == ""
}

fn about(sentence: Str) -> Text {
  Set.of(subjects_in(words.sentences(sentence)[0])).keys().join(" ")
}

test about {
  "Perhaps 21 cuts 22."                  => "21"
  "In plan I think 21 and 22 are pits."  => "21 22"
  "In the north, 21 may not cut 22."     => "21"
  "Perhaps 13 cuts 14 and 15 is ash."    => "13 15"
  "Perhaps 13 cuts 14, which seals 15."  => "13 14"
  "Perhaps under 8 and 9 is 10."         => "10"
  "Beside it lies the wall (10)."        => "10"
  "Is 14 a pit?"                         => "14"
  "(14) Sand."                           => "14"
  "14 - dark silt."                      => "14"
  "14 wedges out."                       => "14"
  "Layer 14 sampled."                    => "14"
  "Dug today; 14: sand."                 => "14"
  "13 cuts 14 in the part we have dug."  => "13"
  "13 cuts 14: the edge is sharp."       => "13"
  "The bone from layer 14 is burnt."     => ""
  "The finds from 14 and 15 are bagged." => ""
  "We emptied fill 3 in May."            => ""
  "3 burnt sherds were found."           => ""
  "To the north layer 14 is thick."      => "14"
  "2 fish vertebrae were found."         => ""
  "2 or 3 beads."                        => ""
  "There are 3 stones."                  => ""
  "The depth is 20."                     => ""
  "20 cm is left."                       => ""
  "Sample 3 is charcoal."                => ""
  "Above: 14 Below: 12"                  => ""
}
