// A measurement or a count is no deposit.
import ../choices { pick }
import ../findings { Findings }
import ../grammar { Statement }
import ./drawn { Clause, Sample, expect_read, expect_states, measures }
import ./helpers { Seen, seen, stated }

test "measurements and counts aren't deposits" {
  amount = each(
    "20 cm",
    "20cm",
    "2.5",
    "50%",
    "20 to 30 cm",
    "20 - 30 cm",
    "4 in thick",
    `4"`,
    "2 hearths",
    "1,200",
  )
  expect stated("14 is over {amount}.") == ""
  expect stated("14 lies under 9 and 10 cm of sand.") == "14<9"
}

test "only a whole fraction, straight after a number, makes it a measurement" {
  expect stated("14 is over {each("2", "(2)", "layer 2")} and a half.") == ""
  expect stated("14 lies under 9 and {each("a half-burnt log", "a quarry", "the third")}.")
    == "14<9"
  expect stated("Two pits are empty and a third pit (3) cuts 4.") == "3>4"
}

test "heights, widths and sample numbers aren't deposits" {
  expect stated(
    each(
      "14 is over 4 in high.",
      "14 is over 2 across.",
      "14 is over 20 (cm) thick.",
      "14 is over 2 and 3/4 m thick.",
      "Samples (3) and (4) lie under 9.",
      "The finds from 3, 4 lie under 9.",
    )
  ) == ""
}

test "a thickness doesn't stop a deposit from being a fill" {
  expect stated("2 is 20 cm thick and the fill of 3.") == "2>3"
}

test "a length with a fraction isn't a deposit" {
  fraction = each("half", "quarter", "third")
  notes = "9 is over 2 and a {fraction} metres long. 2 seals 9. 9 overlies 14 and a lens of ash."
  expect seen(notes) == Seen { boxes: "14, 2, 9", links: "2>9, 9>14" }
}

data Length { amount: u8, measure: u8, place: u8 }

// The length stands where a deposit could, and the clause counts all the same.
fn Length.within(self, clause: Clause) -> Sample {
  length = "{@amount} {pick(measures, @measure)}"
  (subject, said) = (clause.subject, clause.predicate())
  places: List<Text> = [
    "{subject} is over {length} long and {said}.",
    "{subject} is under {length}, but {said}.",
    "{subject} {said} and {length} of sand.",
    "{subject} {said}, {length} down.",
    "At {length} down, {subject} {said}.",
  ]
  Sample { text: pick(places, @place), statements: [clause.statement()] }
}

test "a measurement states nothing, and a plain statement beside it counts" (
  drawn: List<(Clause, Length?)>,
) {
  expect_read(drawn.map(((clause, length)) => length?.within(clause) else clause.plain()))
}

test "the caret finds no deposit in a measurement" (amount: u8, measure: u8) {
  findings = Findings.of("{amount} is ash. It's {amount} {pick(measures, measure)} deep.")
  expect findings.mentions.map(mention => mention.span.start) == [0]
}

test "a size or a quality is compared in any dimension without stating an order" (plain: Clause) {
  for measure in [
    "in high", "in tall", "in height", "in weight", "in volume", "in its colour", "in their size",
    "in, and grey", "across", "across, and grey", "(cm)", "(m) thick", "(BP)", "and 3/4 m",
  ] {
    expect_states("{plain.text()} {measure}.", [])
  }

  for place in ["in its centre", "in area B", "across the trench", "(ash)", "and 3.5 m of sand"] {
    expect_states("{plain.text()} {place}.", [plain.statement()])
  }
}

test "a measurement in a description doesn't change what the rest says" (plain: Clause, size: u8) {
  (subject, object) = (plain.subject, plain.object)
  endings: List<(Text, List<Statement>)> = [
    (" and the fill of {object}", [Statement { ..plain.statement(), sense: :later }]),
    (", under {object}", [Statement { ..plain.statement(), sense: :earlier }]),
    (", and {plain.predicate()}", [plain.statement()]),
    (" beside 7 and the fill of {object}", []),
    (" and not the fill of {object}", []),
    (" and the hearth is red and {plain.predicate()}", []),
  ]
  measurements: List<Text> = [
    "{size} cm thick",
    "{size}cm thick",
    "about {size} centimetres deep",
    "over {size} m long",
    "{size} to 300 mm thick",
    "{size} - 300 mm thick",
    "between {size} and 300 mm in depth",
    "{size} x 2.5 m",
    "{size} and a half metres wide",
    "{size} and 3/4 m wide",
    "{size} in thick",
    "{size}\" thick",
    "{size} (cm) thick",
    "{size} cm thick and 2 m wide",
  ]
  for measured in measurements {
    expect_states("{subject} is a pit {measured}, fills {object}.", [])
  }

  for (ending, statements) in endings {
    expect_states("{subject} is dark silt{ending}.", statements)
    for measured in measurements {
      expect_states("{subject} is {measured}{ending}.", statements)
      expect_states("{subject}: silt {measured}{ending}.", statements)
      expect_states("{subject} is silt, {measured}{ending}.", statements)
      expect_states("{subject} is silt ({measured}){ending}.", statements)
    }
  }
}
