// A year is no deposit, though deposits can be numbered in thousands.
import ../choices { pick }
import ../findings { Findings }
import ../grammar { Statement }
import ../vocabulary { Sense }
import ./drawn { Numeral, Numerals, Sample, Wording, expect_read }
import ./helpers { Seen, seen, stated }

// 9 keeps its box, since its sentence starts by describing it.
test "a year isn't a deposit" {
  expect seen("9 is earlier than 1850.") == Seen { boxes: "9", italics: "earlier than" }
  expect seen("9 is earlier than 1850. 15 postdates 1788.")
    == Seen { boxes: "9", italics: "earlier than, postdates" }
}

test "the deposits in a list with a year still count" {
  expect seen("9 is later than 14 and 1850.") == Seen { boxes: "14, 9", links: "9>14" }
}

test "deposits can be numbered in thousands" {
  notes =
    "1004 is later than 1005. 9 overlies 1004. 8 predates (1005). 7 is earlier than layer 1005."
  expect seen(notes)
    == Seen { boxes: "1004, 1005, 7, 8, 9", links: "1004>1005, 1005>7, 1005>8, 9>1004" }
}

test "what could be a year is in italics only beside a deposit that's numbered in thousands" {
  lines = [
    "1004 overlies 14, and there's bone in 1005.",
    "9 overlies 15, and there's bone in 1005.",
    "(13) Ash. Predated 1005.",
    "(1006) Ash. Predated 1005.",
  ]
  expect seen(lines.join("\n")) == Seen {
    boxes: "1004, 1006, 13, 14, 15, 9",
    links: "1004>14, 9>15",
    italics: "1005, Predated",
  }

  expect lines.map(line => seen(line).italics) == ["1005", "", "", "Predated"]
}

test "a year is judged against the subjects of its own clause" {
  expect stated("1004 cuts 3, which predates 1850.") == "1004>3"
  expect stated("3 cuts 1004, which predates 1005.") == "3>1004 1004<1005"
  expect stated("9 is later than 1788 and earlier than 1850, but overlies 1004.") == "9>1004"
  expect stated("1004 and 9 are earlier than 1850.") == ""
  expect stated("1850 is later than 9.") == "1850>9"
}

test "which isn't about a year, nor the deposit before one" {
  expect stated("9 is later than 1850, which overlies 5.") == ""
  expect stated("9 is later than 14 and 1850, which overlies 5.") == "9>14"
}

test "a plural names the rest of its list as deposits" {
  expect stated("9 predates layers 1004, 1005 and 1006.") == "9<1004 9<1005 9<1006"
  expect stated("9 predates 1850 and layers 1004 and 1005.") == "9<1004 9<1005"
  expect stated("9 predates {each("lens 14", "the dumps (14)")} and 1850.") == "9<14"
}

const phrases_of_time: List<(Text, Text, Sense)> = [
  ("is ", "earlier than", :earlier),
  ("is ", "older than", :earlier),
  ("", "predates", :earlier),
  ("", "pre-dates", :earlier),
  ("", "predate", :earlier),
  ("", "pre-date", :earlier),
  ("is clearly ", "later than", :later),
  ("is ", "younger than", :later),
  ("", "postdates", :later),
  ("", "post-dates", :later),
  ("", "postdate", :later),
  ("", "post-date", :later),
]

// `wording` takes the place of the phrase of time. The sentence may go on to say more of its
// subject.
data Comparison { subject: Numeral, time: u8, wording: Wording?, objects: Numerals, goes_on: Bool }

fn Comparison.is_year(self, object: Numeral) -> Bool {
  @wording is none
    and object.marking is :bare | :zeros
    and @subject.magnitude.value < 1000 <= object.magnitude.value <= 9999
}

fn Comparison.sample(self) -> Sample {
  (verb, phrase, sense) = if @wording is some(wording) {
    (copy wording.lead, copy wording.phrase, wording.sense)
  } else {
    pick(phrases_of_time, @time)
  }

  subject = @subject.deposit()
  var sample = Sample {
    text: "{@subject.text()} {verb}{phrase} {@objects.map(object => object.text()).join(" and ")}",
    statements: @objects
      .filter(object => not @is_year(object))
      .map(object => Statement { subject, sense, object: object.deposit() }),
  }

  if sample.statements.is_empty() { sample.italics.push(phrase) }
  if @goes_on {
    sample.text.add(", and cuts 5")
    sample.statements.push(Statement { subject, sense: :later, object: "5" })
  }

  sample.text.add(".")
  sample
}

test "a year states nothing, and every deposit beside it counts" (drawn: List<Comparison>) {
  expect_read(drawn.map(comparison => comparison.sample()))
}

test "the caret finds no deposit in a year, even if one has that number" (drawn: Comparison) {
  numerals = [drawn.subject] + drawn.objects
  described = numerals.map(numeral => "{numeral.deposit()} is ash. ").join("")
  findings = Findings.of(described + drawn.sample().text)
  expect findings.mentions.count(mention => mention.span.start >= described.size)
    == numerals.count(numeral => not drawn.is_year(numeral)) + if drawn.goes_on { 1 } else { 0 }
}
