// A pit or the like never goes over its own fills.
import ./helpers { Seen, seen }

test "a pit doesn't go over its own fills" {
  notes = """
    [4] Pit with steep sides and fills (5) and (6).
    Pit 14 contains a stone lining and fills 15 and 16.
    55 is silt with charcoal and fills 54.
    (65) Pit fill. Fills 64 in the north.
    84 is a pit with steep sides and cuts 85 and 86.
    """
  expect seen(notes) == Seen {
    boxes: "14, 4, 54, 55, 64, 65, 84, 85, 86",
    links: "55>54, 65>64, 84>85, 84>86",
    italics: "fills, fills",
  }
}

test "a pit's fills are only named, but its packing fills it and it can be filled" {
  notes = """
    Ditch 4: fills 5 and 6.
    14 is a post-hole, fills 15 and 16.
    (23) Posthole packing. It fills 24.
    Pit 34 is filled by 33 and cuts 35.
    """
  expect seen(notes) == Seen {
    boxes: "14, 23, 24, 33, 34, 35, 4",
    links: "23>24, 33>34, 34>35",
    italics: "fills, fills",
  }
}

test "after a comma, fills is a noun once any pit is mentioned, and a post-hole only withholds it" {
  expect seen("4 is silt in a pit, fills 5.") == Seen { boxes: "4", italics: "fills" }
  expect seen("4 is silt in a post-hole, fills 5.").links == "4>5"
  expect seen("4 is a pit, fills 5, and cuts 6.") == Seen { boxes: "4", italics: "fills, cuts" }
  expect seen("4 is a post-hole, fills 5, and cuts 6.")
    == Seen { boxes: "4, 6", links: "4>6", italics: "fills, 5" }
}

// Each way to go on to "fills" from a sentence that starts to describe a deposit.
const ways_on = [
  " and fills 5 and 6.",
  " and also fills (5) and (6).",
  ". It fills 5 and 6.",
  ". Fills 5 and 6, both silty.",
  ". It has steep sides and fills 5 and 6.",
  ". We drew it. 4 fills 5 and 6.",
]

test "however a deposit is called a pit or the like, it fills nothing, but can still cut" {
  hollow = each("pit", "cut", "ditch", "posthole", "stakehole")
  for opening in [
    "4 is a {hollow}",
    "4 is a steep, sloping {hollow} dug into sand. It is wet",
    "4 is a 2 m wide {hollow} with a flat base",
    "4 is part of a {hollow} running north",
    "4 is deep and is a {hollow}. It is wet",
    "Context 4: oval {hollow} 2 m wide",
    "[4] Shallow {hollow} containing bone",
    "[4] Cut of a {hollow}",
    "[4] Oval in plan, a {hollow} north of the wall. It is wet",
    "[4] Near circular (1 m) {hollow}. It is wet",
    "{hollow} 4 has a stone lining",
    "The oval {hollow} (4) is deep",
  ] {
    for way_on in ways_on {
      notes = "{opening}{way_on}"
      found = seen(notes)
      expect (notes, found.links, found.italics.lower_ascii()) == (notes, "", "fills")
      cutting = notes.replace("fills", "cuts").replace("Fills", "Cuts")
      expect (cutting, seen(cutting).links) == (cutting, "4>5, 4>6")
    }
  }

  others: List<(Text, Text)> = [
    ("{hollow} 4 fills 5 and cuts 7.", "4>7"),
    ("4, a {hollow}, fills 5.", ""),
    ("4 (a {hollow}) fills 5.", ""),
    ("4 fills 5 and is a {hollow}.", ""),
    ("3 seals {hollow} 4, which fills 5.", "3>4"),
    ("4 is probably a {hollow}. It fills 5.", ""),
    ("Pits 3 and 4 fill 5.", ""),
    ("3 and 4 are ditches, and 4 fills 5.", ""),
  ]
  for (notes, links) in others { expect (notes, seen(notes).links) == (notes, links) }
}

test "a deposit still fills if the pit or the cut is something else" {
  for opening in [
    "4 is a pit fill",
    "4 is ditch silt",
    "(4) Posthole packing",
    "(4) Clay lining the pit",
    "(4) Silt with cut bone",
    "(4) Silt cut by the ditch",
    "(4) Cut and burnt bone. It is wet",
    "(4) Pit and ditch fill. It is wet",
    "4 is silt in a pit",
    "4 is the fill of a pit",
    "4 is cut in two",
    "Pit fill 4 is dark",
    "The ditch silt (4) is dark",
    "4 is silt from test pit B",
  ] {
    for way_on in ways_on {
      notes = "{opening}{way_on}"
      expect (notes, seen(notes).links) == (notes, "4>5, 4>6")
    }
  }

  for (notes, links) in [
    ("4 fills pit 5.", "4>5"),
    ("4 fills 5, a pit.", "4>5"),
    ("4 fills 5, which is a pit.", "4>5"),
    ("5 is a pit, and 4 fills 5.", "4>5"),
    ("Under 4 is a pit, and 4 fills 5.", "4>5"),
    ("In test pit 4, 4 fills 5.", "4>5"),
    ("4 is not a pit. It fills 5.", "4>5"),
    ("[5] Pit. 4 fills 5.", "4>5"),
    ("[4] Pit.\n4 fills 5.", "4>5"),
    ("3 cut 4, which fills 5.", "3>4, 4>5"),
    ("4 lies under 3, a pit, and 4 fills 5.", "3>4, 4>5"),
  ] {
    expect (notes, seen(notes).links) == (notes, links)
  }
}
