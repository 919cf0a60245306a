// Deposits that are only alike, or that share a measurement, don't share a box.
import ./helpers { Seen, boxes, seen, skipped, stated }

test "being the same in colour isn't being the same" {
  expect stated("7 is the same as 11 in colour.") == ""
}

test "deposits that are only alike aren't the same" {
  quality = each("colour", "floor level", "age", "kind of floor", "- 20 cm thick")
  expect stated("8 and 9 are the same {quality}.") == ""
  expect skipped("8 and 9 are the same {quality}.") == ""
  expect stated("The finds from 7, 8 and 9 are the same.") == ""
  expect stated("8 and 9 are the same in colour.") == ""
  expect skipped("8 and 9 are the same in colour.") == "the same"
}

test "a likeness doesn't make two deposits one" {
  notes = """
    9 is the same as 4 in both colour and texture. 9 overlies 4.
    19 is the same as 14 in consistency.
    In colour, 28 and 29 are the same.
    Depth in cm: layer 33 = 20, layer 34 = 20.
    pH: 6 = 7.
    47 is the same as 41 in trench B.
    59 is the same as 54 in the north.
    """
  expect seen(notes) == Seen {
    boxes: "19, 4, 41 = 47, 54 = 59, 9",
    links: "9>4",
    italics: "the same as, the same as, the same, =, =, =",
  }
}

test "a place or a day leaves two deposits the same, and a plan or a weight doesn't" {
  notes = """
    8 is the same as 9 in Area B.
    18 is the same as 19 in plan.
    28 = 29 in weight.
    Day 3: 38 = 39.
    """
  expect seen(notes) == Seen { boxes: "18, 38 = 39, 8 = 9", italics: "the same as, =" }
}

const ways_to_be_same = [
  ("8 is the same as 9", "the same as"),
  ("layer 8 = 9", "="),
  ("8 equals (9)", "equals"),
  ("8 is equivalent to 9 (ash)", "equivalent to"),
  ("8 and 9 are the same", "the same"),
]

test "sameness in anything but a place is in italics, and an order still counts" {
  (said, phrase) = each(ways_to_be_same)
  for form in [
    "$ in #.",
    "$, in #.",
    "$ (in #).",
    "$, but only in #.",
    "In #, $.",
    "In #: $.",
    "It rained; in #, however, $.",
  ] {
    for quality in [
      "consistency",
      "smell",
      "both feel and smell",
      "feel, smell and taste",
      "terms of finds",
      "every way",
      "area",
      "the colour of its north end",
    ] {
      notes = form.replace("$", said).replace("#", quality)
      found = seen(notes)
      expect "{notes} {found.boxes.contains("=")} {found.italics}" == "{notes} false {phrase}"
      expect seen(form.replace("$", "8 seals 9").replace("#", quality)).links == "8>9"
    }

    // This has to end its clause, as it always has.
    if phrase == "the same" and form == "$ in #." { continue }
    for place in [
      "the north",
      "the south-west corner",
      "the NE",
      "trench B",
      "trenches A and B",
      "test pit D",
      "area C",
      "square B2",
      "the eastern section",
      "most of the sondage",
      "both trenches",
    ] {
      notes = form.replace("$", said).replace("#", place)
      expect "{notes} {seen(notes).boxes}" == "{notes} 8 = 9"
    }
  }
}

test "sameness after the label of a measurement is in italics, and after any other counts" {
  (said, phrase) = each(ways_to_be_same)
  for label in [
    "Depth", "Thicknesses", "Size of each", "Weight", "Levels (m)", "cm", "Soil pH", "%",
  ] {
    for opening in [":", ": trench B:", ": none in the north;"] {
      notes = "{label}{opening} {said}."
      expect (notes, seen(notes)) == (notes, Seen { italics: phrase })
    }

    expect seen("{label}: 8 seals 9. {said}.").boxes.starts_with("in dispute")
  }

  for label in ["Note", "3 May", "Trench M", "Across the baulk", "Deep sondage", "2 m dug; note"] {
    expect (label, seen("{label}: {said}.")) == (label, Seen { boxes: "8 = 9" })
  }
}

test boxes {
  "9 is the same as 4 and 5 in colour."             => "9"
  "9 (in colour) is the same as 4."                 => ""
  "(9) Sand. Same as 4 in consistency."             => "9"
  "(9) In colour, the same as 4."                   => "9"
  "3 cuts 9, which is the same as 4 in feel."       => "3, 9"
  "9 is the same as 4 in feel, but overlies 14."    => "14, 9"
  "In feel, 8 and 9 are the same and lie under 7."  => "7, 8, 9"
  "9 is the same as 4 and 5 in places is ash."      => "4 = 9"
  "9 is the same as 4, but in places it's thinner." => "4 = 9"
  "9 is the same as 4, in which we found bone."     => "4 = 9"
  "9 is grey in colour and is the same as 4."       => "4 = 9"
  "9 is sand, 4 in thick, the same as 4."           => "4 = 9"
  "(9) Sand rich in shell, same as 4."              => "4 = 9"
  "In the morning we dug more, 9 = 4."              => "4 = 9"
}
