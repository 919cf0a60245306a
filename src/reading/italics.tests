// What looks like a statement but doesn't count is in italics, and never passes in silence.
import ../choices { pick }
import ../findings { Findings }
import ../grammar
import ../words
import ./drawn { Clause }
import ./helpers { Seen, italics, seen, skipped, stated }

test skipped {
  "It lies under 9."          => "under"
  "It cuts 9."                => "cuts"
  "Perhaps 12 cuts 15."       => "cuts"
  "14 lies under 9 mostly."   => "under"
  "11 fills 12, cut into 15." => "cut into"
  "14 lies under 9."          => ""
  "14 is over 20 cm thick."   => ""
  "We found over 200 shells." => ""
  "We drew cut 12."           => ""
}

test "a phrase in an aside is in italics, since it doesn't count" {
  expect skipped("14 (under 9) cuts 15.") == "under"
  expect skipped("2 (the fill of 3) lies under 9.") == "the fill of"
  expect skipped("2, a lens over 3, lies under 9.") == "over"
  expect skipped("1 and 2, the fill of 3, lie under 9.") == "the fill of"
}

test "an uncounted phrase is in italics if a possible deposit ends its clause" {
  for (sentence, phrase) in [
    ("14 is ash under 9", "under"),
    ("The pit cuts 5.", "cuts"),
    ("Pit cuts 5.", "cuts"),
    ("The pit cuts 5 and 6.", "cuts"),
    ("The ditch cut 5.", "cut"),
    ("Dark silt fills (4).", "fills"),
    ("Doesn't cut 5.", "cut"),
    ("Seems to fill 4.", "fill"),
    ("“Overlies 15”", "Overlies"),
    ("3 cuts 15-17.", "cuts"),
    ("3 cuts layers 15/16 here.", "cuts"),
    ("13 overlies the sand 14.", "overlies"),
    ("13 overlies part of 14.", "overlies"),
    ("Above: 14", "Above"),
    ("Cut by: the ditch", "Cut by"),
    ("13 lies under: 14 and 15.", "under"),
  ] {
    expect (sentence, stated(sentence), skipped(sentence)) == (sentence, "", phrase)
  }
}

test "nouns, and phrases before other numbers, stay plain" {
  expect skipped(
    each(
      "We emptied fill 3.",
      "We emptied the upper fill (3).",
      "We emptied fills 3 and 4.",
      "Jo drew cuts 3 and 4.",
      "Bone came from fills 3 and 4.",
      "We drew the steep cut 12.",
      "Cuts 5 and 6 are pits.",
      "Fills 2 and 3: dark silt.",
      "Fill 3 is silt.",
      "Fill 3, a silt, is wet.",
      "Cut 5.",
      "14 is over 10-20 cm.",
      "14 is over 1/2.",
      "14 covers most of trench 2.",
      "14 predates the survey of 1850.",
      "14 predates AD 1850.",
      "See below: 14 cuts 9.",
    )
  ) == ""
}

test "every phrase between two deposits is either underlined or in italics" (
  plain: Clause,
  choices: List<u8>,
) {
  pool = ["under 7", "seals (8)", "over layer 9", "ash", "and", "which", "is", "not"]
  aside = choices.first_items(8).map(choice => pick(pool, choice)).join(" ")
  said = plain.predicate()
  for text in [
    "{plain.subject} ({aside}) {said}",
    "{plain.subject}, a pit {aside}, {said}",
    "{plain.text()} ({aside})",
    "{plain.subject} {aside} {said}",
  ] {
    sentence = words.sentences(text)[0]
    reading = grammar.read(sentence)
    for word in sentence.filter(word => word.text is "under" | "seals" | "over") {
      marked = reading.phrases + reading.skipped
      expect marked.count(span => span.start <= word.span.start < span.end) == 1
    }
  }
}

test "a statement that can't be read is in italics" {
  notes = """
    9 is cut by postholes (14, 15 and 16).
    9 overlies the sand (layer 14).
    12 cuts down into 15.
    9 overlies all of 14.
    9 lies directly on 14.
    9 sealed 14.
    (13) Hearth. 8 seals it. Under it is 14.
    Cut 5 is beside 6.
    9 is over 2 m wide, like 14.
    9 is ash with cut bone.
    14 abuts 9.
    """
  expect seen(notes) == Seen {
    boxes: "13, 5, 9",
    italics: "cut by, overlies, cuts, overlies, lies directly on, sealed, seals, Under",
  }
}

// These are written out here, so that a slip in the vocabulary can't change both sides. Other words
// can go where there's a _.
const wordings = """
  overlies; overlay; overlaid; underlies; underlaid; is underlain_ by; is overlain_ by; seals;
  sealed; was sealed_ by; covers; covered; caps; capped; truncates; truncated; cuts; cut;
  cuts_ into; is cut_ into; was cut_ by; is a pit cut_ through; fills; filled; is filled_ with;
  is the fill_ of; formed the main fill_ of; lies_ on; lay_ on; rests_ on; rested_ on; sits_ on;
  sat_ on; was lying_ on; was covering; is on top_ of; lies_ under; was found_ beneath; is_ above;
  is later_ than; was older_ than; predates; predated; post-dated; is the same_ as; equals;
  equalled; is equivalent_ to; is ash_ overlying; is a pit_ cutting
  """

const insertions: List<Text> = ["", " squarely", ", in the north,", " (like 7)", " 20 cm down"]
const subjects: List<Text> = ["9", "Most of 9", "The ash (layer 9)", "We saw how 9", "9, though,"]

const objects: List<Text> = [
  "14",
  "all of 14",
  "the sand (layer 14)",
  "postholes (14, 15 and 16)",
  "what we called 14",
  "14 mostly",
  "14's top",
  "(14/15)",
  "only the very top of both 14 and 15",
]

fn expect_noticed(notes: Str) {
  sentences = Findings.of(notes).sentences
  reading = sentences[sentences.size - 1].reading
  expect (notes, reading.has_italics() or not reading.statements.is_empty()) == (notes, true)
}

test "two deposits and a phrase give a statement or italics, whatever comes between" (
  insertion: u8,
  subject: u8,
  object: u8,
) {
  (first, second) = (pick(subjects, subject), pick(objects, object))
  for wording in wordings.split(';') {
    phrase = wording.trim().replace("_", pick(insertions, insertion))
    expect_noticed("{first} {phrase} {second}.")
    expect_noticed("(13) Hearth. {first} {phrase} it.")
    expect_noticed("(13) Hearth. It {phrase} {second}.")
    expect_noticed("(13) Hearth. 8 is sand. This {phrase} {second}.")
  }
}

test "a phrase stays plain with one deposit, before a measurement or a year, or as a name" {
  notes = each(
    "9 sealed the sand.",
    "9 sealed the sand in trench 2 on 3 May 1998, and 9 is 20 cm thick.",
    "(13) Hearth. 13 was sealed by turf. It lay directly on sand.",
    "(13) Hearth.\n8 seals it.",
    "9 and 14 covered about 2 square metres.",
    "9 is under 20cm thick, like 14.",
    "9 is over half a metre wide, like 14.",
    "9 predated 1850, like 14.",
    "9 and 14 are earlier than AD 1850.",
    "9 and 14 postdate c. 1850.",
    "Cut 5 resembles 6.",
    "Ditch cut [5] runs beside 6.",
    "Fill 3 sampled with 4.",
    "The fill of 4 is darker than 6.",
    "We sieved the fill of 4 beside 6.",
    "5 is a pit fill beside 6.",
    "5 is a steep cut, like 6.",
    "5 and 6 are fills.",
    "Pit 4 has two fills, 5 and 6.",
    "[4] Cut of a pit beside 5. Its fill is like 6. Cut 7 is deeper.",
    "8 and 9 were dug on the same day.",
    "9 lies in the north; 14 is on the east side.",
    "3 cuts 4, and was sealed long ago.",
  )
  expect (notes, seen(notes).italics) == (notes, "")
}

test italics {
  "Perhaps 9 overlies 14 and sealed 15."        => "overlies, sealed"
  "9 sealed 14, and perhaps overlies 15."       => "sealed, overlies"
  "Perhaps 9 lies under 14 on the east side."   => "under"
  "9 lies, over 2 m down, on 14."               => "lies, on"
  "9 lies, like 10, on 14."                     => "lies, on"
  "1004 predated 1005."                         => "predated"
  "(1004) Ash. Predated 1005."                  => "Predated"
  "9 is sealed by 20 cm of sand (14)."          => "sealed by"
  "9 is the fill 20 cm down of 14."             => "fill, of"
  "(13) Hearth. Cut 14 (ash) and 15 is wet."    => "Cut"
  "The layer that 12 cuts is 15."               => "cuts"
  "Turf sealed 15-17."                          => "sealed"
  "8 and 9 are exactly the same."               => "the same"
  "8 is the same layer as 9."                   => "the same layer as"
  "(13) Hearth. Cuts 14 and 15 is ash."         => "Cuts"
  "(5) Silt. Main fill of the north half of 4." => "fill of"
}

test "only a number that could be a deposit is in italics for being left out" {
  expect seen("9 overlies 14 in trench 2, and is 20 cm thick. 9 is later than 15 and 1850.")
    == Seen { boxes: "14, 15, 9", links: "9>14, 9>15" }
  expect seen("2 is 20 cm thick and the fill of 3. 4 lies under 5 and the fill of 6.")
    == Seen { boxes: "2, 3, 4, 5", links: "2>3, 5>4", italics: "the fill of, 6" }
  expect seen("2 is ash with 3 sherds, and 9 overlies 14 where 9 meets 2.").italics == "3"
  expect seen("2 is ash with 3 sherds. We dug 4.").italics == ""
}
