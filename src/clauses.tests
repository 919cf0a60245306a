// Drawn sentences in which a number stands beside a phrase of order, but isn't related by it.
import ./choices { pick }
import ./grammar { Statement }
import ./words
import ./reading/drawn { Clause, Wording, expect_states }

test "the nouns cut and fill state nothing, and the verbs still do" (plain: Clause, other: u8) {
  subject = plain.subject
  for joiner in [" and", ",", ", and"] {
    for noun in ["the fill of", "a fill of", "the fills of", "fills of"] {
      expect_states("{plain.text()}{joiner} {noun} {other}.", [plain.statement()])
    }
  }

  for hollow in ["pit", "cut", "ditch", "posthole"] {
    for noun in ["fill", "fills"] {
      expect_states("{hollow} {subject}: {noun} {other}.", [])
      expect_states("{subject} is a {hollow}, {noun} ({other}).", [])
    }
  }

  expect_states("Pit {subject} fill {other}.", [])
  for noun in ["cut", "fill"] { expect_states("{subject} is {noun} {other}.", []) }

  fills = Statement { subject: "{subject}", sense: :later, object: "{other}" }
  for verb in [": the fill of", " is silt, the fill of", ": fills", ": silt, fills", " cut"] {
    expect_states("{subject}{verb} {other}.", [fills])
  }

  for verb in ["is the fill of", "fills"] {
    expect_states("{plain.text()} and {verb} {other}.", [plain.statement(), fills])
  }
}

test "lists are crossed unless they're to be paired" (first: Clause, subject: u8, object: u8) {
  second = Clause { ..first, subject, object }
  lists = "{first.subject} and {subject} {first.wording.plural} {first.object} and {object}"
  expect_states("{lists}.", [
    first.statement(),
    first.about(object),
    second.about(first.object),
    second.statement(),
  ])
  for mark in [" respectively", ", respectively", " (RESPECTIVELY)", " in the north respectively"] {
    expect_states("{lists}{mark}.", [])
    expect_states("{first.text()}; {lists}{mark}.", [first.statement()])
  }

  expect_states("Respectively, {lists}.", [])
}

test "a number that starts a new clause isn't an object" (plain: Clause, other: u8, last: u8) {
  for aside in ["", " (ash)", ", a pit,", " here", " in the north"] {
    for said in ["is empty", "has bone", "contains bone", "abuts the wall", "does not", "doesn't"] {
      expect_states("{plain.text()} and {other}{aside} {said}.", [plain.statement()])
    }
  }

  // There's no telling whether the first list ends before `other` or after it.
  for said in ["are empty", "were dug", "have bone", "contain bone", "do not"] {
    expect_states("{plain.text()}, {other} and {last} {said}.", [])
  }

  for place in ["", " (ash)", ", a pit", " in the part we have dug", " here and has bone"] {
    expect_states("{plain.text()} and {other}{place}.", [plain.statement(), plain.about(other)])
  }
}

test "a place that starts a new clause isn't the last subject's" (plain: Clause, other: u8) {
  under = Statement { subject: "{plain.subject}", sense: :earlier, object: "{other}" }
  for joiner in [" and", ", and", ", but"] {
    for place in ["under", "directly below"] {
      opening = "{plain.text()}{joiner} {place} {other}"
      for clause in [" there are stones", ", the sand is wet", ", we found bone", " here I dug"] {
        expect_states("{opening}{clause}.", [plain.statement()])
      }

      for ending in ["", " there", ", a sand", ", and is wet", ", is wet", "; the sand is wet"] {
        expect_states("{opening}{ending}.", [plain.statement(), under])
      }
    }
  }
}

test "every phrase between two deposits is either underlined or in italics" (
  plain: Clause,
  choices: List<u8>,
) {
  pool = ["under 7", "seals (8)", "over layer 9", "ash", "and", "which", "is", "not"]
  aside = choices.first_items(8).map(choice => pick(pool, choice)).join(" ")
  said = plain.predicate()
  for text in [
    "{plain.subject} ({aside}) {said}",
    "{plain.subject}, a pit {aside}, {said}",
    "{plain.text()} ({aside})",
    "{plain.subject} {aside} {said}",
  ] {
    sentence = words.sentences(text)[0]
    reading = grammar.read(sentence)
    for word in sentence.filter(word => word.text is "under" | "seals" | "over") {
      marked = reading.phrases + reading.skipped
      expect marked.count(span => span.start <= word.span.start < span.end) == 1
    }
  }
}

table Remark | text: Str {
  missing    | ""
  word       | " (ash)"
  listing    | " (ash, shell and bone)"
  measured   | " (5 cm of silt)"
  numbered   | " (like layers 300 and 301)"
  dated      | " (dug in 1998)"
  nested     | " (ash (grey) and 302 (wet))"
  doubled    | " (ash) (wet)"
  worded     | " (it is wet; we left it)"
}

data Item { number: u8, remark: Remark }
type Items = List<Item> where 1 <= it.size <= 4

fn Item.text(self) -> Text { "{@number}{@remark.text}" }

fn listed(items: Items) -> Text {
  texts = items.map(item => item.text())
  last = texts.size - 1
  if last == 0 { texts[0] } else { "{texts[..last].join(", ")} and {texts[last]}" }
}

data Crossing { subjects: Items, wording: Wording, objects: Items }

fn Crossing.text(self) -> Text {
  verb = if @subjects.size == 1 { @wording.singular() } else { @wording.plural }
  "{listed(@subjects)} {verb} {listed(@objects)}"
}

fn Crossing.statements(self) -> List<Statement> {
  @subjects.flat_map(subject => @objects.map(object => {
    Clause { subject: subject.number, wording: @wording, object: object.number }.statement()
  }))
}

test "lists state the same whatever remarks they have" (lists: Crossing) {
  for opening in ["", "In trench 2 (north), ", "In 1998 (wet), ", "We dug 7 (turf), and "] {
    is_likeness = lists.wording.sense is :same and opening.starts_with("In 1998")
    expect_states("{opening}{lists.text()}.", if is_likeness { [] } else { lists.statements() })
  }
}

test "a list with remarks stops before a measurement, a year or a new subject" (
  lists: Crossing,
  next: Item,
  plain: Clause,
) {
  for amount in ["20 cm of sand", "20 (cm) of sand", "20 to 30 cm of sand", "2 pits were dug"] {
    expect_states("{lists.text()} and {amount}.", lists.statements())
  }

  later = Crossing { ..lists, subjects: [next], wording: :seals }
  expect_states("{next.text()} is later than {listed(lists.objects)} and 1850.", later.statements())

  second = Clause { ..plain, subject: next.number }
  for joiner in [" and", ",", ", and"] {
    opening = "{lists.text()}{joiner} {next.text()}"
    said = plain.predicate()
    expect_states("{opening} {said}.", lists.statements() + [second.statement()])
    for unread in [" in the north {said}", " is empty", ", a pit, has bone"] {
      expect_states("{opening}{unread}.", lists.statements())
    }
  }
}

test "past a remark, no other remark or aside hides what a number is" (plain: Clause, other: u8) {
  for ending in [
    " (roughly) cm of sand",
    " (centimetres)",
    " in of sand",
    " (sand) slopes down",
    " in the north slopes down",
    " in the north lay under 7",
    " in the north cut 7",
    " in the north and 7 in the south lie under 8",
    " and 7, a pit, are empty",
    " in the north (wet) lies under 7",
    ", which is sand, lies under 7",
    " and 7 in the north lie under 8",
    " (sand) and 7 (silt) both contain bone",
  ] {
    expect_states("{plain.text()} (ash) and {other}{ending}.", [plain.statement()])
  }
}

test "remarks don't make subjects of the tail of another list" (first: Item, rest: Items) {
  for opening in ["The fills of", "Samples", "All but"] {
    joiner = if rest.size == 1 { " and" } else { "," }
    expect_states("{opening} {first.text()}{joiner} {listed(rest)} lie under 9.", [])
  }
}

test "a list can be followed by with" (lists: Crossing) {
  for ending in ["a diffuse boundary", "ash, shell and bone", "a sharp edge, and the sand is wet"] {
    expect_states("{lists.text()} with {ending}.", lists.statements())
  }
}

test "with relates no measurement, quality or new subject" (
  plain: Clause,
  first: Remark,
  next: u8,
) {
  expect_states("{plain.text()} cm with ease.", [])
  expect_states("{plain.text()} with respect to colour.", [])
  expect_states("{plain.subject} predates 1850 with certainty.", [])
  opening = "{plain.text()}{first.text} and {next}"
  for contents in ["ash", "ash and bone", "ash (grey), shell and bone"] {
    for said in [
      "lies under 7", "is wet", "contains a tooth", "slopes down", "and 7 here are wet",
    ] {
      expect_states("{opening} with {contents} {said}.", [plain.statement()])
    }

    expect_states("{opening} with {contents} and is wet.", [plain.statement(), plain.about(next)])
  }
}
