// Drawn sentences in which a number stands beside a phrase of order, but isn't related by it.
import ./choices { pick }
import ./grammar { Statement }
import ./words
import ./reading/drawn { Clause, expect_states }

test "the nouns cut and fill state nothing, and the verbs still do" (plain: Clause, other: u8) {
  subject = plain.subject
  for joiner in [" and", ",", ", and"] {
    for noun in ["the fill of", "a fill of", "the fills of", "fills of"] {
      expect_states("{plain.text()}{joiner} {noun} {other}.", [plain.statement()])
    }
  }

  for hollow in ["pit", "cut", "ditch", "posthole"] {
    for noun in ["fill", "fills"] {
      expect_states("{hollow} {subject}: {noun} {other}.", [])
      expect_states("{subject} is a {hollow}, {noun} ({other}).", [])
    }
  }

  expect_states("Pit {subject} fill {other}.", [])
  for noun in ["cut", "fill"] { expect_states("{subject} is {noun} {other}.", []) }

  fills = Statement { subject: "{subject}", sense: :later, object: "{other}" }
  for verb in [": the fill of", " is silt, the fill of", ": fills", ": silt, fills", " cut"] {
    expect_states("{subject}{verb} {other}.", [fills])
  }

  for verb in ["is the fill of", "fills"] {
    expect_states("{plain.text()} and {verb} {other}.", [plain.statement(), fills])
  }
}

test "every phrase between two deposits is either underlined or in italics" (
  plain: Clause,
  choices: List<u8>,
) {
  pool = ["under 7", "seals (8)", "over layer 9", "ash", "and", "which", "is", "not"]
  aside = choices.first_items(8).map(choice => pick(pool, choice)).join(" ")
  said = plain.predicate()
  for text in [
    "{plain.subject} ({aside}) {said}",
    "{plain.subject}, a pit {aside}, {said}",
    "{plain.text()} ({aside})",
    "{plain.subject} {aside} {said}",
  ] {
    sentence = words.sentences(text)[0]
    reading = grammar.read(sentence)
    for word in sentence.filter(word => word.text is "under" | "seals" | "over") {
      marked = reading.phrases + reading.skipped
      expect marked.count(span => span.start <= word.span.start < span.end) == 1
    }
  }
}
