// Generated sentences, for the tests in this folder. The words that go into them are written out in
// the tests, so that a slip in the vocabulary can't change both sides.
import ../choices { pick }
import ../findings { Findings }
import ../grammar { Statement }
import ../vocabulary { Sense }
import ../words

// With one subject, `lead` and `phrase` make the verb.
pub table Wording | lead: Str | phrase: Str   | plural: Str       | sense: Sense {
  cuts            | ""        | "cuts"        | "cut"             | :later
  seals           | ""        | "seals"       | "seal"            | :later
  overlies        | ""        | "overlies"    | "overlie"         | :later
  over            | "is "     | "over"        | "are over"        | :later
  under           | "lies "   | "under"       | "lie under"       | :earlier
  cut_by          | "is "     | "cut by"      | "are cut by"      | :earlier
  sealed          | "is "     | "sealed by"   | "are sealed by"   | :earlier
  same            | "is "     | "the same as" | "are the same as" | :same
  equals          | ""        | "equals"      | "are equal to"    | :same
}

pub fn Wording.singular(self) -> Text { "{@lead}{@phrase}" }

// `form` chooses the words that `in_form` puts around it.
pub data Clause { subject: u8, wording: Wording, object: u8, form: u8 = 0 }

pub fn Clause.text(self) -> Text { "{@subject} {@predicate()}" }

pub fn Clause.predicate(self) -> Text { "{@wording.singular()} {@object}" }

// Some forms doubt what a thing is, which says nothing of where it lies.
pub fn Clause.in_form(self) -> Text {
  verb = @wording.singular()
  forms: List<Text> = [
    @text(),
    "Layer {@subject} {verb} the ash ({@object}) in the north",
    "{@subject}, a probable pit, {verb} {@object}",
    "{@subject} {verb} {@object} and contains a possible hearth",
    "A tentative floor ({@subject}) {verb} provisional layer {@object}",
    "{@subject} {verb} {@object} (confirmed, and to be drawn)",
  ]
  pick(forms, @form)
}

pub fn Clause.about(self, object: u8) -> Statement {
  Statement { subject: "{@subject}", sense: @wording.sense, object: "{object}" }
}

pub fn Clause.statement(self) -> Statement { @about(@object) }

pub fn Clause.plain(self) -> Sample { Sample { text: "{@in_form()}.", statements: [@statement()] } }

// A sentence, with how it should be read.
pub data Sample { text: Text, statements: List<Statement> = [], italics: List<Text> = [] }

// Each has to be read as it should, whatever the ones around it say.
pub fn expect_read(samples: [Sample]) {
  notes = samples.map(sample => sample.text).join(" ")
  findings = Findings.of(notes)
  expect samples == findings.sentences.map(sentence => Sample {
    text: sentence.span.text_in(notes),
    statements: sentence.reading.statements,
    italics: sentence.reading.skipped.map(span => span.text_in(notes)),
  })

  expect findings.site.relations.size == samples.sum(sample => sample.statements.size)
}

pub fn expect_states(sentence: Str, statements: [Statement]) {
  read = words.sentences(sentence).flat_map(run => grammar.read(run).statements)
  expect "{sentence} {read}" == "{sentence} {statements}"
}

pub const doubts: List<Text> = [
  "TBC", "to be confirmed", "I believe", "we reckon", "hypothesis", "tentatively", "provisionally",
  "possible", "probable", "tentative", "provisional", "perhaps", "I think", "not yet confirmed",
]

pub data Guess { doubt: u8, place: u8, is_shouted: Bool }

pub fn Guess.about(self, clause: Clause) -> Sample {
  doubt = pick(doubts, @doubt)
  said = clause.in_form()
  places: List<Text> = [
    "{said} ({doubt}).",
    "{said}, {doubt}.",
    "{said} - {doubt}!",
    "{doubt}: {said}.",
    "{doubt}, {said}.",
    "{said} ({doubt} 3 May).",
    "{said}; the date is “{doubt}”.",
  ]
  text = pick(places, @place)
  phrase = clause.wording.phrase
  if @is_shouted {
    return Sample { text: text.upper_ascii(), italics: [phrase.upper_ascii()] }
  }

  Sample { text, italics: [phrase] }
}

// What can follow the number in a measurement.
pub const measures: List<Text> = [
  "m",
  "cm",
  "and a half metres",
  "and a quarter inches",
  "and a third m",
  "And A Half",
  "and  a half",
]

// The sizes are those on both sides of each limit.
pub table Magnitude | value: Int {
  one               | 9
  three             | 999
  least_of_four     | 1000
  four              | 1850
  most_of_four      | 9999
  five              | 10000
}

pub type Marking = bare | zeros | lettered | round | square | hash | noun

pub data Numeral { magnitude: Magnitude, marking: Marking }

pub fn Numeral.text(self) -> Text {
  value = @magnitude.value
  match @marking {
    :bare => "{value}"
    :zeros => "0{value}"
    :lettered => "{value}a"
    :round => "({value})"
    :square => "[{value}]"
    :hash => "#{value}"
    :noun => "layer {value}"
  }
}

pub fn Numeral.deposit(self) -> Text {
  if @marking is :lettered { @text() } else { "{@magnitude.value}" }
}

pub type Numerals = List<Numeral> where 1 <= it.size <= 3
