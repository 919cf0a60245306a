// Each clause of a sentence is about its own subject.
import ../grammar { Statement }
import ./drawn { Clause, expect_states }
import ./helpers { stated }

test "a sentence can carry on about the same deposit" {
  expect stated("12 cuts 15, lies under 9, and is sealed by 2.") == "12>15 12<9 12<2"
  expect stated("14 is a lens of ash and lies under 9.") == "14<9"
  expect stated("14: grey ash, under 9 and over 15") == "14<9 14>15"
  expect stated("14, a lens of ash, lies under 9.") == "14<9"
  expect stated("14 (10 cm of ash) lies under 9.") == "14<9"
}

test "which is about the deposit just before it" {
  expect stated("3 cuts 4, which in turn overlies 5, which seals 6.") == "3>4 4>5 5>6"
}

test "a clause whose subject is unclear is left out" {
  expect stated("11 fills 12, cut into 15.") == "11>12"
  expect stated("3 cuts 4, which overlies 5 and seals 6.") == "3>4 4>5"
  expect stated("3 cuts 4 and 5, which overlies 6.") == "3>4 3>5"
  expect stated("3 cuts 4 and the hearth is red and lies under 9.") == "3>4"
  expect stated("14 has a bone that is burnt and lies on 9.") == ""
}

test "what's said of something in a deposit isn't said of the deposit" {
  expect stated(
    each(
      "Sample 3 lies under 9.",
      "The bone from layer 3 lies on 9.",
      "The fills of 3, 4 and 5 lie under 9.",
      "14 lies under the fill of pit 9.",
      "14 lies under stones filling pit 9.",
      "14 lies under 9's fill.",
    )
  ) == ""
  expect stated("12 cuts 15 and abuts layer 9.") == "12>15"
}

test "a comma doesn't carry on past something else in or near the deposit" {
  expect stated("14 contains a hearth, cut into 15.") == ""
  expect stated("14 is ash around a hearth (16), cut into 15.") == ""
}

test "a deposit that was dug or emptied is no subject of the next clause" {
  expect stated("We dug layer 3 and 4 cuts 5.") == ""
  expect stated("Emptied pit 3, 14 lies under 9.") == "14<9"
}

test "the next clause isn't taken for more of a list" {
  expect stated("14 lies under 9 and cuts 15.") == "14<9 14>15"
  expect stated("14 lies under layer 9 and cut 10.") == "14<9"
  expect stated("14 lies under layer 9 and the cut 10.") == "14<9 14<10"
  expect stated("3 cuts 4 and 5 in turn cuts 6.") == "3>4 5>6"
  expect stated("3 cuts 4 and 5, a pit, cuts 6.") == "3>4 5>6"
  expect stated("3 cuts 4 and 5 and 6 lie under 7.") == ""
}

test "what the next clause is about isn't related to the last one's subject" {
  expect stated("3 cuts 4 and 5, a pit, is empty.") == "3>4"
  expect stated("3 cuts 4 and 5 in the north abuts 6.") == "3>4"
  expect stated("3 cuts 4, 5 and 6 do not.") == ""
  expect stated("3 cuts 4, and under 5 there are stones.") == "3>4"
}

test "a verb after a place takes the number before it, unless it's in another clause" {
  expect stated("3 cuts 4 and 5 in the north overlies 6.") == "3>4"
  expect stated("3 cuts 4 at the end where it is deep.") == "3>4"
}

test "plain statements that only look like a new clause or a pit's fills" {
  expect stated("1 seals 2 and 3 in the part {each("they have", "Jo had")} dug.") == "1>2 1>3"
  expect stated("14 lies under 9 and over 15 in trench I.") == "14<9 14>15"
  expect stated("2 is a ditch silt, fills 3.") == "2>3"
  expect stated("3 is a pit with steep sides, fills 4 and 5.") == ""
}

test "a number that starts a new clause isn't an object" (plain: Clause, other: u8, last: u8) {
  for aside in ["", " (ash)", ", a pit,", " here", " in the north"] {
    for said in ["is empty", "has bone", "contains bone", "abuts the wall", "does not", "doesn't"] {
      expect_states("{plain.text()} and {other}{aside} {said}.", [plain.statement()])
    }
  }

  // There's no telling whether the first list ends before `other` or after it.
  for said in ["are empty", "were dug", "have bone", "contain bone", "do not"] {
    expect_states("{plain.text()}, {other} and {last} {said}.", [])
  }

  for place in ["", " (ash)", ", a pit", " in the part we have dug", " here and has bone"] {
    expect_states("{plain.text()} and {other}{place}.", [plain.statement(), plain.about(other)])
  }
}

test "a place that starts a new clause isn't the last subject's" (plain: Clause, other: u8) {
  under = Statement { subject: "{plain.subject}", sense: :earlier, object: "{other}" }
  for joiner in [" and", ", and", ", but"] {
    for place in ["under", "directly below"] {
      opening = "{plain.text()}{joiner} {place} {other}"
      for clause in [" there are stones", ", the sand is wet", ", we found bone", " here I dug"] {
        expect_states("{opening}{clause}.", [plain.statement()])
      }

      for ending in ["", " there", ", a sand", ", and is wet", ", is wet", "; the sand is wet"] {
        expect_states("{opening}{ending}.", [plain.statement(), under])
      }
    }
  }
}
