// What a sentence states, with > for "later than".
fn stated(sentence: Str) -> Text {
  read(words.sentences(sentence)[0]).statements
    .map(statement => {
      sign = match statement.sense {
        :later => ">"
        :earlier => "<"
        :same => "="
      }

      "{statement.subject}{sign}{statement.object}"
    })
    .join(" ")
}

test "the phrases in the spec" {
  expect stated("14 lies under 9") == "14<9"
  expect stated("12 cuts 15.") == "12>15"
  expect stated("7 is the same as 11.") == "7=11"
}

test "phrases like them" {
  later = each("overlies", "seals", "rests on", "is the fill of", "was cut into", "is younger than")
  expect stated("3 {later} 4.") == "3>4"
  earlier = each("underlies", "is cut by", "is filled by", "lies directly beneath", "pre-dates")
  expect stated("3 {earlier} 4.") == "3<4"
  expect stated("007=11A") == "7=11a"
}

test "deposits can be described" {
  expect stated("Fill 11 fills cut 12.") == "11>12"
  expect stated("The grey ash layer 14 lies under a shell dump (9) in the north.") == "14<9"
  expect stated("Dark ash (14) is cut by [9].") == "14<9"
}

test "lists, and several statements in a sentence" {
  expect stated("3 and 4 both lie over 5, 6, and 7.") == "3>5 3>6 3>7 4>5 4>6 4>7"
  expect stated("3 cuts 4 and 5 cuts 6.") == "3>4 5>6"
  expect stated("3 cuts 4, and 5 and 6 lie under 7.") == "3>4 5<7 6<7"
  expect stated("3 cuts 4 and 5 is ash.") == "3>4"
  expect stated("In square 2, 14 lies under 9.") == "14<9"
  expect stated("3 May: the section shows that 14 lies under 9.") == "14<9"
}

test "measurements and counts aren't deposits" {
  amount = each(
    "20 cm",
    "20cm",
    "2.5",
    "50%",
    "20 to 30 cm",
    "20 - 30 cm",
    "4 in thick",
    `4"`,
    "2 hearths",
    "1,200",
  )
  expect stated("14 is over {amount}.") == ""
  expect stated("14 lies under 9 and 10 cm of sand.") == "14<9"
}

test "denials, guesses and questions state nothing" {
  expect stated(
    each(
      "14 is not under 9.",
      "14 doesn’t lie under 9.",
      "Nothing shows that 14 lies under 9.",
      "We haven't found that layer 14 lies under 9.",
      "14 may lie under 9.",
      "It may be that 14 lies under 9.",
      "14 lies under 9, probably.",
      "Prob. 14 lies under 9.",
      "If 3 cuts 4, 14 lies under 9.",
      "14 lies under 9, or 10.",
      "14 lies under 9?",
      "14 lies under 9 (?).",
    )
  ) == ""
}

test "a denial leaves the other clauses alone" {
  expect stated("14 lies under 9, not 10.") == "14<9"
  expect stated("3 doesn't cut 4, but 5 cuts 4.") == "5>4"
}

test "what's said of something in a deposit isn't said of the deposit" {
  expect stated(
    each(
      "Sample 3 lies under 9.",
      "The bone from layer 3 lies on 9.",
      "The fills of 3, 4 and 5 lie under 9.",
      "14 lies under the fill of pit 9.",
      "14 lies under stones filling pit 9.",
      "14 lies under 9's fill.",
    )
  ) == ""
  expect stated("12 cuts 15 and abuts layer 9.") == "12>15"
}
