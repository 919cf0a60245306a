// Reading what a sentence states about deposits. A false statement does more harm than a missed
// one, so this reads only the forms that it's sure of.
part grammar/clauses
part grammar/hollows
part grammar/likeness
part grammar/lists
part grammar/predicates
part grammar/reader
part grammar/strays
part grammar/subjects
part grammar/uncounted
part grammar/wordings

import ./measurements
import ./numerals
import ./vocabulary { Sense }
import ./words { Span, Word, text_at, year_digits }

// `subject` and `object` are deposits' numbers.
pub data Statement { subject: Text, sense: Sense, object: Text }

pub data Reading {
  statements: List<Statement> = [],
  // The deposits that the sentence sets out to describe, as "20 is a lens of ash" does.
  described: List<Text> = [],
  // The words that made the statements, such as "lies under".
  phrases: List<Span> = [],
  // Words that look as if they relate deposits, but weren't taken to.
  skipped: List<Span> = [],
  // The numbers that were taken for years.
  years: List<Span> = [],
  // If there's a statement, the numbers that could be deposits but are in none.
  left_out: List<Span> = [],
}

// All that wasn't counted, in the order that it's written.
pub fn Reading.italics(self) -> List<Span> { (@skipped + @left_out).sorted_by(span => span.start) }

pub fn Reading.has_italics(self) -> Bool { not (@skipped.is_empty() and @left_out.is_empty()) }

spec fn relates(statements: [Statement], number: Text) -> Bool {
  any statement in statements { statement.subject == number or statement.object == number }
}

spec fn accounts_for(reading: Reading, word: Word) -> Bool {
  relates(reading.statements, word.text)
    or reading.described.has(word.text)
    or reading.years.has(word.span)
}

// The deposit that heads a sentence's line, and whether it's called a pit or the like there.
pub data Heading { deposit: Text, is_hollow: Bool }

pub fn read(sentence: [Word], heading: Heading? = none) -> Reading {
  // Nothing in a guess is taken for a statement, and a question is always a guess.
  claim if vocabulary.is_guess(sentence) { result.statements.is_empty() }
  claim if sentence.any(word => word.text == "?") { result.statements.is_empty() }

  // Once anything counts, no number that could be a deposit is passed over in silence.
  claim if not result.statements.is_empty() {
    every word in numerals.possible_deposits(sentence, in_thousands(result.statements)) {
      result.left_out.has(word.span) or accounts_for(result, word)
    }
  }

  var reader = Reader {
    is_guess: vocabulary.is_guess(sentence),
    is_paired: sentence.any(word => word.text == "respectively"),
    measured_from: measured_from(sentence),
    hollows: if sentence.any(word => word.text is "fill" | "fills") {
      hollows_in(sentence)
    } else {
      Set()
    },
  }

  if heading is some(known) and known.is_hollow { reader.hollows.add(known.deposit) }
  reader.read_rest(sentence)
  if reader.reading.statements.is_empty() {
    reader.reading.skipped = with_strays(reader.reading.skipped, sentence, heading?.deposit)
  }

  reader.reading.left_out = left_out_of(reader.reading, sentence)
  reader.reading
}

// This goes by the statements alone, so it finds a number however the reader came to pass it over.
fn left_out_of(reading: Reading, sentence: [Word]) -> List<Span> {
  claim if not reading.statements.is_empty() {
    every word in numerals.possible_deposits(sentence, in_thousands(reading.statements)) {
      result.has(word.span) or accounts_for(reading, word)
    }
  }

  if reading.statements.is_empty() { return [] }
  var counted = Set.of(reading.described)
  for statement in reading.statements {
    invariant every number in counted {
      reading.described.has(number) or relates(reading.statements, number)
    }

    counted.add(statement.subject)
    counted.add(statement.object)
  }

  numerals.possible_deposits(sentence, in_thousands(reading.statements))
    .filter(word => not (counted.has(word.text) or reading.years.has(word.span)))
    .map(word => word.span)
}

fn in_thousands(statements: [Statement]) -> Bool {
  statements.any(statement => {
    max(words.digit_count(statement.subject), words.digit_count(statement.object)) >= year_digits
  })
}

// Whether the noun in this opening name could be a verb, as in "Pit cuts 5" or "Fills 2 and 3".
fn may_follow_verb(sentence: [Word], named: Deposits) -> Bool {
  text_at(sentence, named.ends[0] - 2) is "cuts" | "fills"
    and (named.numbers.size == 1 or text_at(sentence, named.size) is "" | ".")
}

// Whether these words are like "with ash and bone lies under 7". In "with a sharp edge and is wet",
// the verb belongs to the first subject.
fn has_verb_past_with(after: [Word], place: Place) -> Bool {
  var part = if place is :past_remark { after_remarks(after) } else { after }
  if text_at(part, 0) != "with" { return false }
  while not has_verb_past_asides(part) and lacking_subjects(part) == 0 {
    part = after_remarks(part[first_clause(part).size..])
    if text_at(part, 0) is not "," | "and" { return false }
    part = part[1..]
    starts_clause = verb(part) is not none
      or vocabulary.verbs.has(text_at(part, 0))
      or vocabulary.likely_verbs.has(text_at(part, 0))
      or name_size(part, is_first: true) is not none
    if starts_clause or text_at(part, 0) is "and" | "it" { return false }
  }

  true
}

// Whether these words are like "in the north overlies 6", and so say something of what came before.
fn has_verb_in_clause(rest: [Word]) -> Bool {
  for at, word in first_clause(rest) {
    if word.text is "is" | "was" or (verb(rest[at..]) is some(found) and found.is_singular) {
      return true
    }
  }

  false
}

// Whether these words are like "in the north (wet) is ash" or ", which is ash, overlies 6".
fn has_verb_past_asides(rest: [Word]) -> Bool {
  var part = rest
  while not (has_verb_in_clause(part) or is_predicate(part) or has_likely_verb(part)) {
    after = part[first_clause(part).size..]
    size = max(aside_size(after), relative_size(after))
    part = after[size..]

    // A verb that comes after a new subject is that subject's.
    if size == 0 or name_size(part, is_first: true) is not none { return false }
  }

  true
}

// "In the north slopes down" has one, but "on the slopes" doesn't.
fn has_likely_verb(rest: [Word]) -> Bool {
  clause = first_clause(rest)
  any at in 1..clause.size {
    vocabulary.likely_verbs.has(clause[at - 1].text)
      and not vocabulary.articles.has(text_at(clause, at - 2))
      and not vocabulary.prepositions.has(text_at(clause, at - 2))
  }
}

// Whether these words are like "here contains bone". In "in the part we have dug", the verb has a
// subject of its own.
fn is_predicate(rest: [Word]) -> Bool {
  clause = first_clause(rest)
  end = clause.find_where(word => vocabulary.verbs.has(word.text)) else return false
  not has_person(clause[..=end])
}

// "Here are empty" is, but in "sherds were found" the verb is about what was counted.
fn is_plural_predicate(clause: [Word]) -> Bool {
  at = clause.find_where(word => vocabulary.plural_verbs.has(word.text)) else return false
  first = clause[0].text
  is_predicate(clause)
    and (at == 0 or vocabulary.followers.has(first) or vocabulary.fillers.has(first))
}

// One that comes last is no subject, as in "trench I".
fn has_person(run: [Word]) -> Bool {
  any at in 1..run.size {
    vocabulary.persons.has(run[at - 1].text) and run[at].kind is :word
  }
}

fn starts_with_plural_verb(rest: [Word]) -> Bool {
  if verb(rest) is some(found) { return not found.is_singular }
  vocabulary.plural_verbs.has(text_at(rest, 0))
}
