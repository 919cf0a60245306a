// Lists of deposits, and the remarks in them.
import ../choices { pick }
import ../findings { Findings }
import ../grammar { Statement }
import ./drawn { Clause, Numerals, Wording, expect_states, measures }
import ./helpers { Seen, seen, skipped, stated }

test "lists, and several statements in a sentence" {
  expect stated("3 and 4 both lie over 5, 6, and 7.") == "3>5 3>6 3>7 4>5 4>6 4>7"
  expect stated("3 cuts 4 and 5 cuts 6.") == "3>4 5>6"
  expect stated("3 cuts 4, and 5 and 6 lie under 7.") == "3>4 5<7 6<7"
  expect stated("3 cuts 4 and 5 is ash.") == "3>4"
  expect stated("In square 2, 14 lies under 9.") == "14<9"
  expect stated("3 May: the section shows that 14 lies under 9.") == "14<9"
}

test "respectively relates no deposit to the wrong one" {
  expect stated("3 and 4 cut 5 and 6 respectively.") == ""
}

test "lists are crossed unless they're to be paired" (first: Clause, subject: u8, object: u8) {
  second = Clause { ..first, subject, object }
  lists = "{first.subject} and {subject} {first.wording.plural} {first.object} and {object}"
  expect_states("{lists}.", [
    first.statement(),
    first.about(object),
    second.about(first.object),
    second.statement(),
  ])
  for mark in [" respectively", ", respectively", " (RESPECTIVELY)", " in the north respectively"] {
    expect_states("{lists}{mark}.", [])
    expect_states("{first.text()}; {lists}{mark}.", [first.statement()])
  }

  expect_states("Respectively, {lists}.", [])
}

test "a pair after a phrase states the same with both as without it" {
  opening = each(
    "9 overlies",
    "9 and 10 are cut by",
    "9 is the same as",
    "9 is later than",
    "9 is a pit cutting",
    "3 cuts 9, which seals",
    "9 cuts 4, and under",
    "Perhaps 9 seals",
    "(9) Ash. Seals",
    "(9) Ash. Under",
    "(9) Ash. The fill of",
  )
  for pair in ["14 and 15", "layers (14) and (15)", "14 (ash) and 15", "1850 and 14", "2 and 3 m"] {
    for ending in ["", " in the north", ", and cuts 5", ", the sand is wet", " is 16", " is wet"] {
      notes = "{opening} both {pair}{ending}."
      (found, without) = (seen(notes), seen("{opening} {pair}{ending}."))
      expect (notes, found.boxes, found.links) == (notes, without.boxes, without.links)
    }
  }
}

test "digits that are joined by a comma state nothing, but don't pass in silence" {
  expect seen("3 cuts 4,5. 6 cuts 7, 8,9. 6 is over 1,200 mm long.")
    == Seen { boxes: "6, 7", links: "6>7", italics: "cuts, 8,9" }
  expect seen("6 is over 1,200 and a half mm long.").italics == ""
}

test "a list with no spaces is in italics wherever it stands, unless it's a measurement" (
  wording: Wording,
  first: u16,
  rest: Numerals,
  measure: u8,
) {
  joined = "{first}," + rest.map(numeral => "{numeral.magnitude.value}").join(",")
  said = "3 {wording.singular()}"
  for ending in ["", "a", " (ash)", " in the north", " and 6", " sherds"] {
    for noun in ["", "layers "] {
      expect seen("{said} {noun}{joined}{ending}.")
        == Seen { boxes: seen("{said} sand.").boxes, italics: wording.phrase }
    }
  }

  for text in ["{said} 4, {joined}.", "{said} 4 (like {joined}).", "{joined} and {said} 4."] {
    expect seen(text) == Seen { ..seen("{said} 4."), italics: joined }
  }

  for amount in ["{joined} {pick(measures, measure)}", "{joined}mm", "{joined} to 9,000 grams"] {
    expect seen("{said} {amount}.").italics == ""
    expect seen("{said} 4 and {amount} of sand.") == seen("{said} 4.")
  }

  expect seen("{said} 4 in trenches {joined}.") == seen("{said} 4.")
}

test "a remark in brackets doesn't end a list" {
  expect stated("9 overlies 14 (ash) and 15 (sand).") == "9>14 9>15"
  expect stated("9 (shell) and 10 (ash) overlie 14.") == "9>14 10>14"
}

test "a remark inside a list is read like one after it" {
  expect stated("9 overlies 14 (3 cuts 4) and 15.") == "9>14 9>15 3>4"
  expect stated("9 (3 cuts 4) and 10 overlie 14.") == "9>14 10>14 3>4"
  expect stated("9 (no finds) and 10 overlie 14 (not 13) and 15, and 3 cuts 4.")
    == "9>14 9>15 10>14 10>15"
  expect skipped("9 (under 3) and 10 overlie 14 (cut by 4) and 15.") == "cut by, under"
}

test "a remark can part objects from the next clause's subjects" {
  expect stated("9 overlies 14 (ash) and 15 (sand) and 16 lie under 3.") == "9>14 15<3 16<3"
  expect stated("9 cuts 4 (ash) and 5 (sand), and 6 and 7 lie under 3.") == "9>4 9>5 6<3 7<3"
  expect stated("9 cuts 4 (ash), 5 (sand), 6 (silt) and 7 lie under 3.") == "9>4 6<3 7<3"
  expect stated("9 cuts 4 and 5 and 6 (ash) lie under 3.") == ""
  expect stated("We dug 9 (turf) and 4 {each("", "(ash) ")}and 5 lie under 3.") == "4<3 5<3"
}

test "a list doesn't go on past a unit in brackets, or into a remark that isn't closed" {
  expect stated("20 (cm), 9 overlies 14 and 5 (cm) and 15.") == "9>14"
  expect stated("20 (centimetres), 9 and 10 overlie 14.") == "9>14 10>14"
  expect stated("9 overlies 14 (like 3 (ash) and 15") == "9>14"
}

test "a list with remarks can be contradicted" {
  findings = Findings.of("9 overlies 14 (ash) and 15 (sand). 15 seals 9.")
  [found] = findings.contradictions else panic("there isn't just one")
  expect found.steps.map(step => findings.summary(step)).sorted() == ["15 over 9", "9 over 15"]
  expect findings.disputed_sentences() == Set.of([0, 1])
}

test "a number in a remark joins no list, and one that starts a clause belongs to it" {
  expect seen("9 (shell) and 10 (ash) overlie 14 (5 cm of silt) and 15 (like 16).")
    == Seen { boxes: "10, 14, 15, 9", links: "10>14, 10>15, 9>14, 9>15", italics: "16" }
  expect seen("9 overlies 14 (ash) and 15 (sand) lies under 3.")
    == Seen { boxes: "14, 15, 3, 9", links: "3>15, 9>14" }
}

table Remark | text: Str {
  missing    | ""
  word       | " (ash)"
  listing    | " (ash, shell and bone)"
  measured   | " (5 cm of silt)"
  numbered   | " (like layers 300 and 301)"
  dated      | " (dug in 1998)"
  nested     | " (ash (grey) and 302 (wet))"
  doubled    | " (ash) (wet)"
  worded     | " (it is wet; we left it)"
}

data Item { number: u8, remark: Remark }

type Items = List<Item> where 1 <= it.size <= 4

fn Item.text(self) -> Text { "{@number}{@remark.text}" }

fn listed(items: Items) -> Text {
  texts = items.map(item => item.text())
  last = texts.size - 1
  if last == 0 { texts[0] } else { "{texts[..last].join(", ")} and {texts[last]}" }
}

data Crossing { subjects: Items, wording: Wording, objects: Items }

fn Crossing.text(self) -> Text {
  verb = if @subjects.size == 1 { @wording.singular() } else { @wording.plural }
  "{listed(@subjects)} {verb} {listed(@objects)}"
}

fn Crossing.statements(self) -> List<Statement> {
  @subjects.flat_map(subject => @objects.map(object => {
    Clause { subject: subject.number, wording: @wording, object: object.number }.statement()
  }))
}

test "lists state the same whatever remarks they have" (lists: Crossing) {
  for opening in ["", "In trench 2 (north), ", "In 1998 (wet), ", "We dug 7 (turf), and "] {
    is_likeness = lists.wording.sense is :same and opening.starts_with("In 1998")
    expect_states("{opening}{lists.text()}.", if is_likeness { [] } else { lists.statements() })
  }
}

test "a list with remarks stops before a measurement, a year or a new subject" (
  lists: Crossing,
  next: Item,
  plain: Clause,
) {
  for amount in ["20 cm of sand", "20 (cm) of sand", "20 to 30 cm of sand", "2 pits were dug"] {
    expect_states("{lists.text()} and {amount}.", lists.statements())
  }

  later = Crossing { ..lists, subjects: [next], wording: :seals }
  expect_states("{next.text()} is later than {listed(lists.objects)} and 1850.", later.statements())

  second = Clause { ..plain, subject: next.number }
  for joiner in [" and", ",", ", and"] {
    opening = "{lists.text()}{joiner} {next.text()}"
    said = plain.predicate()
    expect_states("{opening} {said}.", lists.statements() + [second.statement()])
    for unread in [" in the north {said}", " is empty", ", a pit, has bone"] {
      expect_states("{opening}{unread}.", lists.statements())
    }
  }
}

test "past a remark, no other remark or aside hides what a number is" (plain: Clause, other: u8) {
  for ending in [
    " (roughly) cm of sand",
    " (centimetres)",
    " in of sand",
    " (sand) slopes down",
    " in the north slopes down",
    " in the north lay under 7",
    " in the north cut 7",
    " in the north and 7 in the south lie under 8",
    " and 7, a pit, are empty",
    " in the north (wet) lies under 7",
    ", which is sand, lies under 7",
    " and 7 in the north lie under 8",
    " (sand) and 7 (silt) both contain bone",
  ] {
    expect_states("{plain.text()} (ash) and {other}{ending}.", [plain.statement()])
  }
}

test "remarks don't make subjects of the tail of another list" (first: Item, rest: Items) {
  for opening in ["The fills of", "Samples", "All but"] {
    joiner = if rest.size == 1 { " and" } else { "," }
    expect_states("{opening} {first.text()}{joiner} {listed(rest)} lie under 9.", [])
  }
}

test "a list can be followed by with" (lists: Crossing) {
  for ending in ["a diffuse boundary", "ash, shell and bone", "a sharp edge, and the sand is wet"] {
    expect_states("{lists.text()} with {ending}.", lists.statements())
  }
}

test "with relates no measurement, quality or new subject" (
  plain: Clause,
  first: Remark,
  next: u8,
) {
  expect_states("{plain.text()} cm with ease.", [])
  expect_states("{plain.text()} with respect to colour.", [])
  expect_states("{plain.subject} predates 1850 with certainty.", [])
  opening = "{plain.text()}{first.text} and {next}"
  for contents in ["ash", "ash and bone", "ash (grey), shell and bone"] {
    for said in [
      "lies under 7", "is wet", "contains a tooth", "slopes down", "and 7 here are wet",
    ] {
      expect_states("{opening} with {contents} {said}.", [plain.statement()])
    }

    expect_states("{opening} with {contents} and is wet.", [plain.statement(), plain.about(next)])
  }
}
