import ./remarks { Seen, seen }

test "a line that starts with a number in brackets and a capital is read as if it had a colon" {
  opening = each("", "It rained.\n", "It rained\u{2028} \t") + each("(13)", "[013]")
  rest = each("Hearth", "A hearth, under 9.", "Éboulis, the fill of 4", "Clean the section")
  expect seen("{opening} {rest}") == seen("13: {rest}") and seen("13: {rest}").boxes.contains("13")
}

test "no other number is such a label" {
  expect seen(each("(13) hearth", "#13 Hearth", "13 Hearth", "(13)", "It rained. (13) Hearth"))
    == Seen {}
}
