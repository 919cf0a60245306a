import ./remarks { Seen, seen }

test "a line that starts with a number in brackets and a capital is read as if it had a colon" {
  opening = each("", "It rained.\n", "It rained\u{2028} \t") + each("(13)", "[013]")
  rest = each("Hearth", "A hearth, under 9.", "Éboulis, the fill of 4", "Clean the section")
  expect seen("{opening} {rest}") == seen("13: {rest}") and seen("13: {rest}").boxes.contains("13")
}

test "no other number is such a label" {
  expect seen(each("(13) hearth", "#13 Hearth", "13 Hearth", "(13)", "It rained. (13) Hearth"))
    == Seen {}
}

test "the day book" {
  notes = """
    (1) Turf and sandy topsoil, 10 cm thick. Overlies (2) and (5).
    (2) Dark silt with burnt stone. Upper fill of pit [4]. Over (3).
    (3) is the primary fill of [4].
    [4] Cut of a shallow oval pit. Cuts (5). Filled by (2) and (3).
    5 is a dump of whole oyster overlying 6 and 7.
    6 is a lens of ash. It lies on 8 with a sharp boundary.
    7 is crushed mussel, east of the baulk. It rests on 9.
    8 and 9 are the same floor.
    Under 8 is 10, a loose cockle dump.
    11 is a posthole cutting 10. It is sealed by 8.
    12, the fill of 11, lies under 8.
    10 overlies 13 with a diffuse boundary.
    13 is a hearth. 13 lies on 14.
    14 is clean beach sand. Perhaps 14 is the same as 20.
    """
  expect seen(notes) == Seen {
    boxes: "1, 10, 11, 12, 13, 14, 2, 3, 4, 5, 6, 7, 8 = 9",
    links: "10>13, 11>10, 12>11, 13>14, 1>2, 2>3, 3>4, 4>5, 5>6, 5>7, 6>8 = 9, 7>8 = 9, 8 = 9>12",
    italics: "the same as",
  }
}

test "where an entry ends" {
  notes = """
    13 is a hearth. It is burnt red. It cuts 14. We found a bone. It lies under 9. Sealed by 8.
    Overlies 15.
    20 is ash. Perhaps 21 cuts 22. Overlies 23.
    """
  expect seen(notes) == Seen {
    boxes: "13, 14, 20, 8",
    links: "13>14, 8>13",
    italics: "under, Overlies, cuts, Overlies",
  }
}

test "the old rules hold inside an entry" {
  notes = "(13) Probably a hearth. No finds. Over 20 cm thick. Earlier than 1850. "
    + "Cuts 14 (ash) and 15. Same as 16? Not under 17."
  expect seen(notes)
    == Seen { boxes: "13, 14, 15", links: "13>14, 13>15", italics: "Earlier than, Same as, under" }
}

test "what could be misread states nothing" {
  notes = """
    [4] Pit. Fills 2 and 3. Above: 14. Cuts 5.
    6 is sand with a slab overlying 7.
    8 and 9 are the same colour.
    10 is a lens of ash under 11.
    """
  expect seen(notes)
    == Seen { boxes: "10, 4, 5, 6", links: "4>5", italics: "Fills, Above, overlying, under" }
}

fn links(notes: Str) -> Text { seen(notes).links }

test "an opening phrase borrows nothing if its sentence names a subject" {
  sentence = each(
    "Cut 5 is a pit.",
    "Cut 5, a posthole.",
    "Cuts 5 and 6 are pits.",
    "Cuts 5 (a) and 6 (b) are pits.",
    "Cuts 5 and 6: both shallow.",
    "Fill 2: silt.",
    "The fill of 4 is dark and overlies 7.",
    "The fill of 3 and 4 lies under 9.",
    "Cut marks on a bone, over 14.",
    "Both lie under 8.",
    "Under 8 is sand.",
    "Under 8 there are stones.",
    "Under 8, a floor, is sand.",
    "Under 8 in the north, the sand is wet.",
    "Below the slab we found bone, over 14.",
    "Over 200 sherds, under 9.",
    "In cut 4.",
  )
  expect (sentence, links("13 is ash. {sentence} It cuts 20.")) == (sentence, "")
}

test "what could be meant either way round is in italics, and the entry goes on" {
  (sentence, phrase) = each(
    ("Cut 5.", "Cut"),
    ("Fill (2).", "Fill"),
    ("Fills 2 (ash), and 3 (silt).", "Fills"),
    ("Fills layers 2 and 5-7!", "Fills"),
    ("Cuts: 5.", "Cuts"),
    ("Lies under: turf.", "under"),
    ("Filled by: 2, 3.", "Filled by"),
    ("Above: 14 Below: 12.", "Above, Below"),
  )
  expect seen("[4] Pit. {sentence} Cuts 9.")
    == Seen { boxes: "4, 9", links: "4>9", italics: phrase }
}

test "a phrase with no subject is no heading" {
  expect seen("Cuts 5 and 6. Sealed by 8.") == Seen { italics: "Cuts, Sealed by" }
  opening = each("Cuts 5.", "Cuts 5: see the plan.", "Cut 5.", "Fills 5.", "Hearth cuts 5.")
  expect links("{opening} It seals 7. Sealed by 8.") == ""
}
