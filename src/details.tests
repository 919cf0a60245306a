import ./model { Dig }

// The title and the paragraphs, with the caret at the end of these notes.
fn shown(notes: Str) -> List<Text> {
  details = at_caret(Notebook.new(notes))
  [details.title] + details.paragraphs.map(runs => runs.map(run => run.text).join(""))
}

test "a number shows everything older and younger, and what's neither" {
  notes = "1 seals 9 and 12. 14 lies under 9. 14 is the same as 11. 11 cuts 20. 20 cuts 3. See 14"
  expect shown(notes)
    == ["Deposit 14", "Younger: 1, 9", "Older: 3, 20", "Same as: 11", "No known order: 12"]
}

test "a contradiction makes deposits disputed, and casts doubt on what rests on it" {
  expect shown("1 cuts 2. 2 cuts 3. 2 cuts 1") == [
    "Deposit 1",
    "Younger: none known",
    "Older: 3?",
    "In dispute: 2",
    "? rests on a sentence in a contradiction",
  ]
}

test "a sentence shows how it was read" {
  expect shown("14 lies under 9.") == ["This sentence", "14 is older than 9."]
  expect shown("7 = 11.") == ["This sentence", "7 is the same as 11."]
  expect shown("12 cuts 15.") == ["This sentence", "12 is younger than 15."]
  expect shown("It lies under 9.")[1].starts_with("Not counted: “under”.")
  expect shown("It rained.") == ["Details", hint]
}

table Heading | words: Str {
  younger     | "Younger"
  older       | "Older"
  same        | "Same as"
  disputed    | "In dispute"
  unknown     | "No known order"
}

test "a number's lists and their question marks agree with the plain model" (dig: Dig) {
  facts = dig.facts()
  notes = model.written(facts)
  known = model.known_from(facts)
  firm = model.known_from(model.without(facts, Findings.of(notes).disputed_sentences()))
  deposits = Set.of(facts.flat_map(fact => [Int(fact.subject), fact.object])).keys().sorted()
  for deposit in deposits {
    var expected: List<Text> = ["Deposit {deposit}"]
    for heading in Heading.all {
      listed: List<Text> = deposits
        .filter(other => other != deposit and known.standing(other, deposit).name == heading.name)
        .map(other => if known.is_doubtful(firm, other, deposit) { "{other}?" } else { "{other}" })
      if not listed.is_empty() {
        expected.push("{heading.words}: {listed.join(", ")}")
      } else if heading is :younger | :older {
        expected.push("{heading.words}: none known")
      }
    }

    if expected.any(line => line.contains("?")) {
      expected.push("? rests on a sentence in a contradiction")
    }

    expect shown("{notes}See {deposit}") == expected
  }
}

test "a number that's left out of a list is listed as not counted" {
  expect shown("9 overlies 14 in the north and 15 in the south.")
    .join(" ")
    .contains("9 is younger than 14. Not counted: “15”.")
}

test "a phrase that holds another is listed once" {
  phrase = each("the same as", "the fill of", "the fills of")
  expect shown("Perhaps 14 is {phrase} 20.")[1].starts_with("Not counted: “{phrase}”. ")
}
