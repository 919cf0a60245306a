// Describing a deposit, naming its fills or comparing its looks never adds a link or joins boxes.
import ./remarks { Seen, seen }

test "a participle after a preposition or another verb states nothing" {
  notes = """
    (6) Pit dug into the soft underlying sand (7). Cuts (7).
    16 is darker than the sandy overlying layer 15.
    26 is a pit truncating underlying layers 27 and 28.
    13 was photographed before cutting 14.
    36 is sand beside a slab overlying 37.
    46 is a layer of ash overlying 47.
    56 is sand, up to 20 cm thick, overlying 57.
    """
  expect seen(notes) == Seen {
    boxes: "13, 16, 26, 36, 46, 47, 56, 57, 6, 7",
    links: "46>47, 56>57, 6>7",
    italics: "underlying, overlying, underlying, cutting, overlying",
  }

  expect seen("13 is similar to the sand overlying 14")
    == Seen { boxes: "13", italics: "overlying" }
}
