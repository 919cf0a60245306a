// Everyday remarks that look like statements of order, followed from the notes to the diagram.
import ./choices { pick }
import ./findings { Findings }
import ./grammar { Statement }
import ./vocabulary { Sense }
import ./reading/drawn { Clause, Sample, Wording, expect_read, measures }
import ./reading/helpers { Seen, seen }

test "a length with a fraction isn't a deposit" {
  fraction = each("half", "quarter", "third")
  notes = "9 is over 2 and a {fraction} metres long. 2 seals 9. 9 overlies 14 and a lens of ash."
  expect seen(notes) == Seen { boxes: "14, 2, 9", links: "2>9, 9>14" }
}

data Length { amount: u8, measure: u8, place: u8 }

// The length stands where a deposit could, and the clause counts all the same.
fn Length.within(self, clause: Clause) -> Sample {
  length = "{@amount} {pick(measures, @measure)}"
  (subject, said) = (clause.subject, clause.predicate())
  places: List<Text> = [
    "{subject} is over {length} long and {said}.",
    "{subject} is under {length}, but {said}.",
    "{subject} {said} and {length} of sand.",
    "{subject} {said}, {length} down.",
    "At {length} down, {subject} {said}.",
  ]
  Sample { text: pick(places, @place), statements: [clause.statement()] }
}

test "a measurement states nothing, and a plain statement beside it counts" (
  drawn: List<(Clause, Length?)>,
) {
  expect_read(drawn.map(((clause, length)) => length?.within(clause) else clause.plain()))
}

test "the caret finds no deposit in a measurement" (amount: u8, measure: u8) {
  findings = Findings.of("{amount} is ash. It's {amount} {pick(measures, measure)} deep.")
  expect findings.mentions.map(mention => mention.span.start) == [0]
}

// 9 keeps its box, since its sentence starts by describing it.
test "a year isn't a deposit" {
  expect seen("9 is earlier than 1850.") == Seen { boxes: "9", italics: "earlier than" }
  expect seen("9 is earlier than 1850. 15 postdates 1788.")
    == Seen { boxes: "9", italics: "earlier than, postdates" }
}

test "the deposits in a list with a year still count" {
  expect seen("9 is later than 14 and 1850.") == Seen { boxes: "14, 9", links: "9>14" }
}

test "deposits can be numbered in thousands" {
  notes =
    "1004 is later than 1005. 9 overlies 1004. 8 predates (1005). 7 is earlier than layer 1005."
  expect seen(notes)
    == Seen { boxes: "1004, 1005, 7, 8, 9", links: "1004>1005, 1005>7, 1005>8, 9>1004" }
}

test "what could be a year is in italics only beside a deposit that's numbered in thousands" {
  lines = [
    "1004 overlies 14, and there's bone in 1005.",
    "9 overlies 15, and there's bone in 1005.",
    "(13) Ash. Predated 1005.",
    "(1006) Ash. Predated 1005.",
  ]
  expect seen(lines.join("\n")) == Seen {
    boxes: "1004, 1006, 13, 14, 15, 9",
    links: "1004>14, 9>15",
    italics: "1005, Predated",
  }

  expect lines.map(line => seen(line).italics) == ["1005", "", "", "Predated"]
}

const phrases_of_time: List<(Text, Text, Sense)> = [
  ("is ", "earlier than", :earlier),
  ("is ", "older than", :earlier),
  ("", "predates", :earlier),
  ("", "pre-dates", :earlier),
  ("", "predate", :earlier),
  ("", "pre-date", :earlier),
  ("is clearly ", "later than", :later),
  ("is ", "younger than", :later),
  ("", "postdates", :later),
  ("", "post-dates", :later),
  ("", "postdate", :later),
  ("", "post-date", :later),
]

// The sizes are those on both sides of each limit.
table Magnitude | value: Int {
  one           | 9
  three         | 999
  least_of_four | 1000
  four          | 1850
  most_of_four  | 9999
  five          | 10000
}

type Marking = bare | zeros | lettered | round | square | hash | noun

data Numeral { magnitude: Magnitude, marking: Marking }

fn Numeral.text(self) -> Text {
  value = @magnitude.value
  match @marking {
    :bare => "{value}"
    :zeros => "0{value}"
    :lettered => "{value}a"
    :round => "({value})"
    :square => "[{value}]"
    :hash => "#{value}"
    :noun => "layer {value}"
  }
}

fn Numeral.deposit(self) -> Text {
  if @marking is :lettered { @text() } else { "{@magnitude.value}" }
}

type Numerals = List<Numeral> where 1 <= it.size <= 3

// `wording` takes the place of the phrase of time. The sentence may go on to say more of its
// subject.
data Comparison { subject: Numeral, time: u8, wording: Wording?, objects: Numerals, goes_on: Bool }

fn Comparison.is_year(self, object: Numeral) -> Bool {
  @wording is none
    and object.marking is :bare | :zeros
    and @subject.magnitude.value < 1000 <= object.magnitude.value <= 9999
}

fn Comparison.sample(self) -> Sample {
  (verb, phrase, sense) = if @wording is some(wording) {
    (copy wording.lead, copy wording.phrase, wording.sense)
  } else {
    pick(phrases_of_time, @time)
  }

  subject = @subject.deposit()
  var sample = Sample {
    text: "{@subject.text()} {verb}{phrase} {@objects.map(object => object.text()).join(" and ")}",
    statements: @objects
      .filter(object => not @is_year(object))
      .map(object => Statement { subject, sense, object: object.deposit() }),
  }

  if sample.statements.is_empty() { sample.italics.push(phrase) }
  if @goes_on {
    sample.text.add(", and cuts 5")
    sample.statements.push(Statement { subject, sense: :later, object: "5" })
  }

  sample.text.add(".")
  sample
}

test "a year states nothing, and every deposit beside it counts" (drawn: List<Comparison>) {
  expect_read(drawn.map(comparison => comparison.sample()))
}

test "the caret finds no deposit in a year, even if one has that number" (drawn: Comparison) {
  numerals = [drawn.subject] + drawn.objects
  described = numerals.map(numeral => "{numeral.deposit()} is ash. ").join("")
  findings = Findings.of(described + drawn.sample().text)
  expect findings.mentions.count(mention => mention.span.start >= described.size)
    == numerals.count(numeral => not drawn.is_year(numeral)) + if drawn.goes_on { 1 } else { 0 }
}

test "a list with remarks can be contradicted" {
  findings = Findings.of("9 overlies 14 (ash) and 15 (sand). 15 seals 9.")
  [found] = findings.contradictions else panic("there isn't just one")
  expect found.steps.map(step => findings.summary(step)).sorted() == ["15 over 9", "9 over 15"]
  expect findings.disputed_sentences() == Set.of([0, 1])
}

test "a number in a remark joins no list, and one that starts a clause belongs to it" {
  expect seen("9 (shell) and 10 (ash) overlie 14 (5 cm of silt) and 15 (like 16).")
    == Seen { boxes: "10, 14, 15, 9", links: "10>14, 10>15, 9>14, 9>15", italics: "16" }
  expect seen("9 overlies 14 (ash) and 15 (sand) lies under 3.")
    == Seen { boxes: "14, 15, 3, 9", links: "3>15, 9>14" }
}

test "only a number that could be a deposit is in italics for being left out" {
  expect seen("9 overlies 14 in trench 2, and is 20 cm thick. 9 is later than 15 and 1850.")
    == Seen { boxes: "14, 15, 9", links: "9>14, 9>15" }
  expect seen("2 is 20 cm thick and the fill of 3. 4 lies under 5 and the fill of 6.")
    == Seen { boxes: "2, 3, 4, 5", links: "2>3, 5>4", italics: "the fill of, 6" }
  expect seen("2 is ash with 3 sherds, and 9 overlies 14 where 9 meets 2.").italics == "3"
  expect seen("2 is ash with 3 sherds. We dug 4.").italics == ""
}

test "digits that are joined by a comma state nothing, but don't pass in silence" {
  expect seen("3 cuts 4,5. 6 cuts 7, 8,9. 6 is over 1,200 mm long.")
    == Seen { boxes: "6, 7", links: "6>7", italics: "cuts, 8,9" }
  expect seen("6 is over 1,200 and a half mm long.").italics == ""
}

test "a list with no spaces is in italics wherever it stands, unless it's a measurement" (
  wording: Wording,
  first: u16,
  rest: Numerals,
  measure: u8,
) {
  joined = "{first}," + rest.map(numeral => "{numeral.magnitude.value}").join(",")
  said = "3 {wording.singular()}"
  for ending in ["", "a", " (ash)", " in the north", " and 6", " sherds"] {
    for noun in ["", "layers "] {
      expect seen("{said} {noun}{joined}{ending}.")
        == Seen { boxes: seen("{said} sand.").boxes, italics: wording.phrase }
    }
  }

  for text in ["{said} 4, {joined}.", "{said} 4 (like {joined}).", "{joined} and {said} 4."] {
    expect seen(text) == Seen { ..seen("{said} 4."), italics: joined }
  }

  for amount in ["{joined} {pick(measures, measure)}", "{joined}mm", "{joined} to 9,000 grams"] {
    expect seen("{said} {amount}.").italics == ""
    expect seen("{said} 4 and {amount} of sand.") == seen("{said} 4.")
  }

  expect seen("{said} 4 in trenches {joined}.") == seen("{said} 4.")
}

test "both, and lies on top of, count" {
  notes = "9 overlies both 14 and 15.\n8 lies on top of 9."
  expect seen(notes) == Seen { boxes: "14, 15, 8, 9", links: "8>9, 9>14, 9>15" }
  findings = Findings.of("{notes}\n14 overlies 9.")
  expect findings.contradictions.size == 1 and findings.disputed_sentences() == Set.of([0, 2])
}

test "each verb of lying goes with each place" {
  (place, links) = each(
    ("on", "8>9"),
    ("on top of", "8>9"),
    ("directly on top of", "8>9"),
    ("over", "8>9"),
    ("above", "8>9"),
    ("under", "9>8"),
    ("below", "9>8"),
    ("beneath", "9>8"),
    ("underneath", "9>8"),
  )
  for verb in ["lies", "lie", "lay", "sits", "sit", "rests", "rest"] {
    for opening in ["8", "8 is ash and", "(8) Ash.", "(8) Ash. It"] {
      notes = "{opening} {verb} {place} 9."
      expect (notes, seen(notes)) == (notes, Seen { boxes: "8, 9", links })
    }
  }
}

test "a pair after a phrase states the same with both as without it" {
  opening = each(
    "9 overlies",
    "9 and 10 are cut by",
    "9 is the same as",
    "9 is later than",
    "9 is a pit cutting",
    "3 cuts 9, which seals",
    "9 cuts 4, and under",
    "Perhaps 9 seals",
    "(9) Ash. Seals",
    "(9) Ash. Under",
    "(9) Ash. The fill of",
  )
  for pair in ["14 and 15", "layers (14) and (15)", "14 (ash) and 15", "1850 and 14", "2 and 3 m"] {
    for ending in ["", " in the north", ", and cuts 5", ", the sand is wet", " is 16", " is wet"] {
      notes = "{opening} both {pair}{ending}."
      (found, without) = (seen(notes), seen("{opening} {pair}{ending}."))
      expect (notes, found.boxes, found.links) == (notes, without.boxes, without.links)
    }
  }
}

test "an opening Cuts or Fills is a verb before both" {
  expect seen("(9) Ash. {each("Cuts", "Fills")} both 14 and 15.").links == "9>14, 9>15"
}

test "a test pit or a spit is no deposit" {
  notes = """
    Test pit 3 cuts 9. 9 overlies 3.
    Trial pits 4 and 5 cut 9.
    Spit (6) lies under 9.
    Test pit 7: topsoil. Overlies 9.
    Pit 8 cuts 9.
    """
  expect seen(notes)
    == Seen { boxes: "3, 8, 9", links: "8>9, 9>3", italics: "cuts, cut, under, Overlies" }
}

fn expect_read_as_trench(notes: Str) {
  for place in ["test pit", "Trial Pit", "test-pit", "spit"] {
    trench = if place == place.lower_ascii() { "trench" } else { "Trench" }
    expected = seen(notes.replace("$s", "{trench}es").replace("$", trench))
    written = notes.replace("$", place)
    expect (written, seen(written)) == (written, expected)
  }
}

test "a test pit or a spit is read as a trench is, wherever it stands" {
  name = each("$ 3", "the deep $ (3)", "$ #3", "$ no. 3", "$s 3 and 4", "$s (3), (4)", "$ C")
  for notes in [
    "{name} cuts 9.",
    "{name} lie under 9.",
    "{name}: topsoil. Overlies 9.",
    "9 overlies {name}.",
    "9 overlies 14 and {name}.",
    "9 overlies 14 in {name}. 5 is perhaps ash.",
    "In {name}, 9 overlies 14.",
    "Under {name} is 9.",
    "9 sealed {name}.",
    "9 is silt in {name}, fills 14.",
    "(9) Ash. {name} is deep. Overlies 14.",
  ] {
    expect_read_as_trench(notes)
  }
}

test "a test pit or a spit is read as a trench is, whatever words are around it" (
  choices: List<u8>,
) {
  pool = "$ $s 1 2 (3) , . : ( ) and in the is are cuts under it which".words().list()
  expect_read_as_trench(choices.map(choice => pick(pool, choice)).join(" "))
}
