// Reading what a sentence states about deposits. A false statement does more harm than a missed
// one, so this reads only the forms that it's sure of.
part grammar/clauses
part grammar/hollows
part grammar/italics
part grammar/likeness
part grammar/lists
part grammar/nouns
part grammar/predicates
part grammar/reader
part grammar/subjects
part grammar/verbs
part grammar/withholding
part grammar/wordings

import ./measurements
import ./numerals { Numbering }
import ./vocabulary { Sense }
import ./words { Span, Word, text_at, year_digits }

// `subject` and `object` are deposits' numbers.
pub data Statement { subject: Text, sense: Sense, object: Text }

pub data Reading {
  statements: List<Statement> = [],
  // The deposits that the sentence sets out to describe, as "20 is a lens of ash" does.
  described: List<Text> = [],
  // The words that made the statements, such as "lies under".
  phrases: List<Span> = [],
  // Words that look as if they relate deposits, but weren't taken to.
  skipped: List<Span> = [],
  // The numbers that were taken for years.
  years: List<Span> = [],
  // If there's a statement, the numbers that could be deposits but are in none.
  left_out: List<Span> = [],
}

// All that wasn't counted, in the order that it's written.
pub fn Reading.italics(self) -> List<Span> { (@skipped + @left_out).sorted_by(span => span.start) }

pub fn Reading.has_italics(self) -> Bool { not (@skipped.is_empty() and @left_out.is_empty()) }

spec fn relates(statements: [Statement], number: Text) -> Bool {
  any statement in statements { statement.subject == number or statement.object == number }
}

spec fn accounts_for(reading: Reading, word: Word) -> Bool {
  relates(reading.statements, word.text)
    or reading.described.has(word.text)
    or reading.years.has(word.span)
}

// The deposit that heads a sentence's line, and whether it's called a pit or the like there.
pub data Heading { deposit: Text, is_hollow: Bool }

pub fn read(sentence: [Word], heading: Heading? = none) -> Reading {
  // Nothing in a guess is taken for a statement, and a question is always a guess.
  claim if vocabulary.is_guess(sentence) { result.statements.is_empty() }
  claim if sentence.any(word => word.text == "?") { result.statements.is_empty() }

  // Once anything counts, no number that could be a deposit is passed over in silence.
  claim if not result.statements.is_empty() {
    every word in numerals.possible_deposits(sentence, numbering_in(result.statements)) {
      result.left_out.has(word.span) or accounts_for(result, word)
    }
  }

  var reader = Reader { cues: Cues.of(sentence, heading) }
  reader.read_rest(sentence)
  if reader.reading.statements.is_empty() {
    reader.reading.skipped = with_second_look(reader.reading.skipped, sentence, heading?.deposit)
  }

  reader.reading.left_out = left_out_of(reader.reading, sentence)
  reader.reading
}
