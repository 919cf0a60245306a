// A word such as "cutting" counts only where it must be about the deposit that's being described.
import ./helpers { Seen, seen, skipped, stated }

test "a description can end with a participle" {
  (word, sign) = each(
    ("cutting", ">"),
    ("overlying", ">"),
    ("sealing", ">"),
    ("filling", ">"),
    ("underlying", "<"),
  )
  for opening in [
    "11 is a posthole",
    "11 is",
    "11: a dump of oyster, mussel and cockle, directly",
    "In the north, layer 11 (wet) was a pit",
    "11 is a posthole over 20 cm deep, of trench 2, dug 1998,",
    "11 is round and is a posthole",
    "11 is not a pit but a posthole",
  ] {
    expect (opening, stated("{opening} {word} 10 and 9.")) == (opening, "11{sign}10 11{sign}9")
    expect skipped("{opening} {word} 10 and 9.") == ""
  }

  for opening in [
    "6 is sand with a slab",
    "6 is sand beside 5",
    "6 is a posthole over 20 cm deep in trench 2, dug in 1998,",
    "6 (like 5) is sand",
    "6 is sand and contains a slab",
    "6 contains a slab",
    "6 is sand, and there is a slab",
    "6 is sand; a slab",
    "6: we found a slab",
    "6 is a hole in the immediately",
    "6 is not a posthole",
    "6 is probably a posthole",
    "Sample 6 is ash",
    "We dug layer 5 and 6 is ash",
    "A slab",
  ] {
    sentence = "{opening} {word} layer 7."
    expect (sentence, stated(sentence), skipped(sentence)) == (sentence, "", word)
  }

  sealed = "6 is sealed by a slab {word} layer 7."
  expect stated(sealed) == "" and skipped(sealed) == "sealed by, {word}"
}

test "a participle joins lists and other clauses" {
  expect stated("5 and 6 are dumps overlying 7 and 20 cm of sand.") == "5>7 6>7"
  expect stated("5 and 6 are dumps overlying 7 and 8, respectively.") == ""
  expect stated("5 is a dump sealing 2 hearths.") == ""
  expect stated("11 is a pit cutting 10 and is sealed by 8.") == "11>10 11<8"
  expect stated("11 is a pit cutting 10, which seals 13.") == "11>10 10>13"
  expect stated("11 is a pit cutting 10 and 12 is a dump overlying 13.") == "11>10 12>13"
  expect stated("11, a pit cutting 10, lies under 8.") == "11<8 11>10"
  expect stated("Under 8 is 10, a dump overlying 13.") == "10<8 10>13"
  expect skipped("11 is a pit cutting 10 and overlying 9.") == "overlying"
  expect skipped("11 cuts 10, a dump overlying 9.") == "overlying"
}

test "a participle after a preposition or another verb states nothing" {
  notes = """
    (6) Pit dug into the soft underlying sand (7). Cuts (7).
    16 is darker than the sandy overlying layer 15.
    26 is a pit truncating underlying layers 27 and 28.
    13 was photographed before cutting 14.
    36 is sand beside a slab overlying 37.
    46 is a layer of ash overlying 47.
    56 is sand, up to 20 cm thick, overlying 57.
    """
  expect seen(notes) == Seen {
    boxes: "13, 16, 26, 36, 46, 47, 56, 57, 6, 7",
    links: "46>47, 56>57, 6>7",
    italics: "underlying, overlying, underlying, cutting, overlying",
  }

  expect seen("6 is a pit destroying underlying layers 7 and 8.").links == ""
  expect seen("13 is similar to the sand overlying 14")
    == Seen { boxes: "13", italics: "overlying" }
}

// These are written out here, so that a slip in the vocabulary can't change both sides.
const prepositions = """
  about above across after against along alongside amid among around as at atop before behind below
  beneath beside between beyond by down during from in including inside into like near off on onto
  opposite outside over past round since than through throughout to towards under underneath unlike
  until up upon with within without
  """

// These are phrases too, so they're in italics unless a measurement comes next.
const places = ["above", "below", "beneath", "over", "under", "underneath"]

const sizes = """
  20 cm thick; up to 20 cm thick; over 2 m wide; under 20cm deep; around 2 m across and 1 m deep;
  2 m in length; between 20 and 30 cm thick; from 10 cm to 20 cm thick; 2 by 3 m in size;
  1 m long by 2 m wide; less than 20 cm thick; at least 20 cm thick; 20 cm thick at most;
  about 20 cm thick on average; as much as 20 cm thick; 20 cm in maximum depth;
  about half a metre wide
  """

test "any preposition but of stops a participle, unless it's in a measurement" {
  (word, links) = each(
    ("cutting", "6>7"),
    ("overlying", "6>7"),
    ("sealing", "6>7"),
    ("filling", "6>7"),
    ("underlying", "7>6"),
  )
  var stopped: List<Text> = [
    "sand under 20 cm of clay",
    "sand next to 2 m slabs",
    "sand 20 cm from a slab",
    "sand 20 cm thick in a hollow",
    "sand truncating soft clay",
    "sand covering stones",
    "sand disturbing the soft clay",
  ]
  var counted: List<Text> = [
    "a layer of ash",
    "up to 20 cm of sand",
    "a round dump",
    "broken up shell",
    "sand forming a bank",
    "a clay lining",
    "a clay capping,",
    "a thin covering of ash",
  ]
  for preposition in prepositions.words() { stopped.push("sand {preposition} the soft clay") }
  for size in sizes.split(';') {
    counted.extend(["sand {size.trim()}", "sand, {size.trim()},"])
  }

  for opening in ["6 is", "Layer 6:", "(6) Grey", "(6) Wet. It is"] {
    for description in stopped + counted {
      notes = "{opening} {description} {word} layer 7."
      expected = if stopped.has(description) {
        place = description.words().first_where(part => places.has(part))
        Seen {
          boxes: "6",
          italics: if place is some(phrase) and description.ends_with("soft clay") {
            "{phrase}, {word}"
          } else {
            word
          },
        }
      } else {
        Seen { boxes: "6, 7", links }
      }

      expect (notes, seen(notes)) == (notes, expected)
    }
  }
}

test "the rest of a sentence counts when its participle is stopped" {
  expect seen("11 is a pit in the north, cutting 10, and is sealed by 8.")
    == Seen { boxes: "11, 8", links: "8>11", italics: "cutting, 10" }
  expect seen("11 is a pit in the north cutting 10, which seals 13.").links == "10>13"
  expect seen("11, a pit in the north cutting 10, lies under 8.").links == "8>11"
  expect seen("Under 8 is 10, a dump beside a slab overlying 13.").links == "8>10"
}
