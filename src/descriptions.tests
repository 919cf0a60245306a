// Describing a deposit, naming its fills or comparing its looks never adds a link or joins boxes.
import ./reading/helpers { Seen, boxes, seen }

test "a participle after a preposition or another verb states nothing" {
  notes = """
    (6) Pit dug into the soft underlying sand (7). Cuts (7).
    16 is darker than the sandy overlying layer 15.
    26 is a pit truncating underlying layers 27 and 28.
    13 was photographed before cutting 14.
    36 is sand beside a slab overlying 37.
    46 is a layer of ash overlying 47.
    56 is sand, up to 20 cm thick, overlying 57.
    """
  expect seen(notes) == Seen {
    boxes: "13, 16, 26, 36, 46, 47, 56, 57, 6, 7",
    links: "46>47, 56>57, 6>7",
    italics: "underlying, overlying, underlying, cutting, overlying",
  }

  expect seen("6 is a pit destroying underlying layers 7 and 8.").links == ""
  expect seen("13 is similar to the sand overlying 14")
    == Seen { boxes: "13", italics: "overlying" }
}

// These are written out here, so that a slip in the vocabulary can't change both sides.
const prepositions = """
  about above across after against along alongside amid among around as at atop before behind below
  beneath beside between beyond by down during from in including inside into like near off on onto
  opposite outside over past round since than through throughout to towards under underneath unlike
  until up upon with within without
  """

// These are phrases too, so they're in italics unless a measurement comes next.
const places = ["above", "below", "beneath", "over", "under", "underneath"]

const sizes = """
  20 cm thick; up to 20 cm thick; over 2 m wide; under 20cm deep; around 2 m across and 1 m deep;
  2 m in length; between 20 and 30 cm thick; from 10 cm to 20 cm thick; 2 by 3 m in size;
  1 m long by 2 m wide; less than 20 cm thick; at least 20 cm thick; 20 cm thick at most;
  about 20 cm thick on average; as much as 20 cm thick; 20 cm in maximum depth;
  about half a metre wide
  """

test "any preposition but of stops a participle, unless it's in a measurement" {
  (word, links) = each(
    ("cutting", "6>7"),
    ("overlying", "6>7"),
    ("sealing", "6>7"),
    ("filling", "6>7"),
    ("underlying", "7>6"),
  )
  var stopped: List<Text> = [
    "sand under 20 cm of clay",
    "sand next to 2 m slabs",
    "sand 20 cm from a slab",
    "sand 20 cm thick in a hollow",
    "sand truncating soft clay",
    "sand covering stones",
    "sand disturbing the soft clay",
  ]
  var counted: List<Text> = [
    "a layer of ash",
    "up to 20 cm of sand",
    "a round dump",
    "broken up shell",
    "sand forming a bank",
    "a clay lining",
    "a clay capping,",
    "a thin covering of ash",
  ]
  for preposition in prepositions.words() { stopped.push("sand {preposition} the soft clay") }
  for size in sizes.split(';') {
    counted.extend(["sand {size.trim()}", "sand, {size.trim()},"])
  }

  for opening in ["6 is", "Layer 6:", "(6) Grey", "(6) Wet. It is"] {
    for description in stopped + counted {
      notes = "{opening} {description} {word} layer 7."
      expected = if stopped.has(description) {
        place = description.words().first_where(part => places.has(part))
        Seen {
          boxes: "6",
          italics: if place is some(phrase) and description.ends_with("soft clay") {
            "{phrase}, {word}"
          } else {
            word
          },
        }
      } else {
        Seen { boxes: "6, 7", links }
      }

      expect (notes, seen(notes)) == (notes, expected)
    }
  }
}

test "the rest of a sentence counts when its participle is stopped" {
  expect seen("11 is a pit in the north, cutting 10, and is sealed by 8.")
    == Seen { boxes: "11, 8", links: "8>11", italics: "cutting, 10" }
  expect seen("11 is a pit in the north cutting 10, which seals 13.").links == "10>13"
  expect seen("11, a pit in the north cutting 10, lies under 8.").links == "8>11"
  expect seen("Under 8 is 10, a dump beside a slab overlying 13.").links == "8>10"
}

test "a pit doesn't go over its own fills" {
  notes = """
    [4] Pit with steep sides and fills (5) and (6).
    Pit 14 contains a stone lining and fills 15 and 16.
    55 is silt with charcoal and fills 54.
    (65) Pit fill. Fills 64 in the north.
    84 is a pit with steep sides and cuts 85 and 86.
    """
  expect seen(notes) == Seen {
    boxes: "14, 4, 54, 55, 64, 65, 84, 85, 86",
    links: "55>54, 65>64, 84>85, 84>86",
    italics: "fills, fills",
  }
}

test "a pit's fills are only named, but its packing fills it and it can be filled" {
  notes = """
    Ditch 4: fills 5 and 6.
    14 is a post-hole, fills 15 and 16.
    (23) Posthole packing. It fills 24.
    Pit 34 is filled by 33 and cuts 35.
    """
  expect seen(notes) == Seen {
    boxes: "14, 23, 24, 33, 34, 35, 4",
    links: "23>24, 33>34, 34>35",
    italics: "fills, fills",
  }
}

test "after a comma, fills is a noun once any pit is mentioned, and a post-hole only withholds it" {
  expect seen("4 is silt in a pit, fills 5.") == Seen { boxes: "4", italics: "fills" }
  expect seen("4 is silt in a post-hole, fills 5.").links == "4>5"
  expect seen("4 is a pit, fills 5, and cuts 6.") == Seen { boxes: "4", italics: "fills, cuts" }
  expect seen("4 is a post-hole, fills 5, and cuts 6.")
    == Seen { boxes: "4, 6", links: "4>6", italics: "fills, 5" }
}

// Each way to go on to "fills" from a sentence that starts to describe a deposit.
const ways_on = [
  " and fills 5 and 6.",
  " and also fills (5) and (6).",
  ". It fills 5 and 6.",
  ". Fills 5 and 6, both silty.",
  ". It has steep sides and fills 5 and 6.",
  ". We drew it. 4 fills 5 and 6.",
]

test "however a deposit is called a pit or the like, it fills nothing, but can still cut" {
  hollow = each("pit", "cut", "ditch", "posthole", "stakehole")
  for opening in [
    "4 is a {hollow}",
    "4 is a steep, sloping {hollow} dug into sand. It is wet",
    "4 is a 2 m wide {hollow} with a flat base",
    "4 is part of a {hollow} running north",
    "4 is deep and is a {hollow}. It is wet",
    "Context 4: oval {hollow} 2 m wide",
    "[4] Shallow {hollow} containing bone",
    "[4] Cut of a {hollow}",
    "[4] Oval in plan, a {hollow} north of the wall. It is wet",
    "[4] Near circular (1 m) {hollow}. It is wet",
    "{hollow} 4 has a stone lining",
    "The oval {hollow} (4) is deep",
  ] {
    for way_on in ways_on {
      notes = "{opening}{way_on}"
      found = seen(notes)
      expect (notes, found.links, found.italics.lower_ascii()) == (notes, "", "fills")
      cutting = notes.replace("fills", "cuts").replace("Fills", "Cuts")
      expect (cutting, seen(cutting).links) == (cutting, "4>5, 4>6")
    }
  }

  others: List<(Text, Text)> = [
    ("{hollow} 4 fills 5 and cuts 7.", "4>7"),
    ("4, a {hollow}, fills 5.", ""),
    ("4 (a {hollow}) fills 5.", ""),
    ("4 fills 5 and is a {hollow}.", ""),
    ("3 seals {hollow} 4, which fills 5.", "3>4"),
    ("4 is probably a {hollow}. It fills 5.", ""),
    ("Pits 3 and 4 fill 5.", ""),
    ("3 and 4 are ditches, and 4 fills 5.", ""),
  ]
  for (notes, links) in others { expect (notes, seen(notes).links) == (notes, links) }
}

test "a deposit still fills if the pit or the cut is something else" {
  for opening in [
    "4 is a pit fill",
    "4 is ditch silt",
    "(4) Posthole packing",
    "(4) Clay lining the pit",
    "(4) Silt with cut bone",
    "(4) Silt cut by the ditch",
    "(4) Cut and burnt bone. It is wet",
    "(4) Pit and ditch fill. It is wet",
    "4 is silt in a pit",
    "4 is the fill of a pit",
    "4 is cut in two",
    "Pit fill 4 is dark",
    "The ditch silt (4) is dark",
    "4 is silt from test pit B",
  ] {
    for way_on in ways_on {
      notes = "{opening}{way_on}"
      expect (notes, seen(notes).links) == (notes, "4>5, 4>6")
    }
  }

  for (notes, links) in [
    ("4 fills pit 5.", "4>5"),
    ("4 fills 5, a pit.", "4>5"),
    ("4 fills 5, which is a pit.", "4>5"),
    ("5 is a pit, and 4 fills 5.", "4>5"),
    ("Under 4 is a pit, and 4 fills 5.", "4>5"),
    ("In test pit 4, 4 fills 5.", "4>5"),
    ("4 is not a pit. It fills 5.", "4>5"),
    ("[5] Pit. 4 fills 5.", "4>5"),
    ("[4] Pit.\n4 fills 5.", "4>5"),
    ("3 cut 4, which fills 5.", "3>4, 4>5"),
    ("4 lies under 3, a pit, and 4 fills 5.", "3>4, 4>5"),
  ] {
    expect (notes, seen(notes).links) == (notes, links)
  }
}

test "a likeness doesn't make two deposits one" {
  notes = """
    9 is the same as 4 in both colour and texture. 9 overlies 4.
    19 is the same as 14 in consistency.
    In colour, 28 and 29 are the same.
    Depth in cm: layer 33 = 20, layer 34 = 20.
    pH: 6 = 7.
    47 is the same as 41 in trench B.
    59 is the same as 54 in the north.
    """
  expect seen(notes) == Seen {
    boxes: "19, 4, 41 = 47, 54 = 59, 9",
    links: "9>4",
    italics: "the same as, the same as, the same, =, =, =",
  }
}

test "a place or a day leaves two deposits the same, and a plan or a weight doesn't" {
  notes = """
    8 is the same as 9 in Area B.
    18 is the same as 19 in plan.
    28 = 29 in weight.
    Day 3: 38 = 39.
    """
  expect seen(notes) == Seen { boxes: "18, 38 = 39, 8 = 9", italics: "the same as, =" }
}

const ways_to_be_same = [
  ("8 is the same as 9", "the same as"),
  ("layer 8 = 9", "="),
  ("8 equals (9)", "equals"),
  ("8 is equivalent to 9 (ash)", "equivalent to"),
  ("8 and 9 are the same", "the same"),
]

test "sameness in anything but a place is in italics, and an order still counts" {
  (said, phrase) = each(ways_to_be_same)
  for form in [
    "$ in #.",
    "$, in #.",
    "$ (in #).",
    "$, but only in #.",
    "In #, $.",
    "In #: $.",
    "It rained; in #, however, $.",
  ] {
    for quality in [
      "consistency",
      "smell",
      "both feel and smell",
      "feel, smell and taste",
      "terms of finds",
      "every way",
      "area",
      "the colour of its north end",
    ] {
      notes = form.replace("$", said).replace("#", quality)
      found = seen(notes)
      expect "{notes} {found.boxes.contains("=")} {found.italics}" == "{notes} false {phrase}"
      expect seen(form.replace("$", "8 seals 9").replace("#", quality)).links == "8>9"
    }

    // This has to end its clause, as it always has.
    if phrase == "the same" and form == "$ in #." { continue }
    for place in [
      "the north",
      "the south-west corner",
      "the NE",
      "trench B",
      "trenches A and B",
      "test pit D",
      "area C",
      "square B2",
      "the eastern section",
      "most of the sondage",
      "both trenches",
    ] {
      notes = form.replace("$", said).replace("#", place)
      expect "{notes} {seen(notes).boxes}" == "{notes} 8 = 9"
    }
  }
}

test "sameness after the label of a measurement is in italics, and after any other counts" {
  (said, phrase) = each(ways_to_be_same)
  for label in [
    "Depth", "Thicknesses", "Size of each", "Weight", "Levels (m)", "cm", "Soil pH", "%",
  ] {
    for opening in [":", ": trench B:", ": none in the north;"] {
      notes = "{label}{opening} {said}."
      expect (notes, seen(notes)) == (notes, Seen { italics: phrase })
    }

    expect seen("{label}: 8 seals 9. {said}.").boxes.starts_with("in dispute")
  }

  for label in ["Note", "3 May", "Trench M", "Across the baulk", "Deep sondage", "2 m dug; note"] {
    expect (label, seen("{label}: {said}.")) == (label, Seen { boxes: "8 = 9" })
  }
}

test boxes {
  "9 is the same as 4 and 5 in colour."             => "9"
  "9 (in colour) is the same as 4."                 => ""
  "(9) Sand. Same as 4 in consistency."             => "9"
  "(9) In colour, the same as 4."                   => "9"
  "3 cuts 9, which is the same as 4 in feel."       => "3, 9"
  "9 is the same as 4 in feel, but overlies 14."    => "14, 9"
  "In feel, 8 and 9 are the same and lie under 7."  => "7, 8, 9"
  "9 is the same as 4 and 5 in places is ash."      => "4 = 9"
  "9 is the same as 4, but in places it's thinner." => "4 = 9"
  "9 is the same as 4, in which we found bone."     => "4 = 9"
  "9 is grey in colour and is the same as 4."       => "4 = 9"
  "9 is sand, 4 in thick, the same as 4."           => "4 = 9"
  "(9) Sand rich in shell, same as 4."              => "4 = 9"
  "In the morning we dug more, 9 = 4."              => "4 = 9"
}
