// The nouns "cut" and "fill" state nothing.
import ../grammar { Statement }
import ./drawn { Clause, expect_states }
import ./helpers { seen, stated }

test "a cut or a fill that's only named is no verb" {
  expect stated("3 lies under 4 and the fill of 5.") == "3<4"
  expect stated("Pit 3: fills 4 and 5.") == ""
  expect stated("12 is cut (15).") == ""
}

test "the nouns cut and fill state nothing, and the verbs still do" (plain: Clause, other: u8) {
  subject = plain.subject
  for joiner in [" and", ",", ", and"] {
    for noun in ["the fill of", "a fill of", "the fills of", "fills of"] {
      expect_states("{plain.text()}{joiner} {noun} {other}.", [plain.statement()])
    }
  }

  for hollow in ["pit", "cut", "ditch", "posthole"] {
    for noun in ["fill", "fills"] {
      expect_states("{hollow} {subject}: {noun} {other}.", [])
      expect_states("{subject} is a {hollow}, {noun} ({other}).", [])
    }
  }

  expect_states("Pit {subject} fill {other}.", [])
  for noun in ["cut", "fill"] { expect_states("{subject} is {noun} {other}.", []) }

  fills = Statement { subject: "{subject}", sense: :later, object: "{other}" }
  for verb in [": the fill of", " is silt, the fill of", ": fills", ": silt, fills", " cut"] {
    expect_states("{subject}{verb} {other}.", [fills])
  }

  for verb in ["is the fill of", "fills"] {
    expect_states("{plain.text()} and {verb} {other}.", [plain.statement(), fills])
  }
}

test "an opening Cuts or Fills is a verb before both" {
  expect seen("(9) Ash. {each("Cuts", "Fills")} both 14 and 15.").links == "9>14, 9>15"
}
