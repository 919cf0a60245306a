// Reading what a sentence states about deposits. A false statement does more harm than a missed
// one, so this reads only the forms that it's sure of.
part grammar/clauses
part grammar/hollows
part grammar/likeness
part grammar/predicates
part grammar/reader
part grammar/strays
part grammar/subjects
part grammar/uncounted
part grammar/wordings

import ./measurements
import ./numerals
import ./vocabulary { Sense }
import ./words { Span, Word, text_at, year_digits }

// `subject` and `object` are deposits' numbers.
pub data Statement { subject: Text, sense: Sense, object: Text }

pub data Reading {
  statements: List<Statement> = [],
  // The deposits that the sentence sets out to describe, as "20 is a lens of ash" does.
  described: List<Text> = [],
  // The words that made the statements, such as "lies under".
  phrases: List<Span> = [],
  // Words that look as if they relate deposits, but weren't taken to.
  skipped: List<Span> = [],
  // The numbers that were taken for years.
  years: List<Span> = [],
  // If there's a statement, the numbers that could be deposits but are in none.
  left_out: List<Span> = [],
}

// All that wasn't counted, in the order that it's written.
pub fn Reading.italics(self) -> List<Span> { (@skipped + @left_out).sorted_by(span => span.start) }

pub fn Reading.has_italics(self) -> Bool { not (@skipped.is_empty() and @left_out.is_empty()) }

spec fn relates(statements: [Statement], number: Text) -> Bool {
  any statement in statements { statement.subject == number or statement.object == number }
}

spec fn accounts_for(reading: Reading, word: Word) -> Bool {
  relates(reading.statements, word.text)
    or reading.described.has(word.text)
    or reading.years.has(word.span)
}

// The deposit that heads a sentence's line, and whether it's called a pit or the like there.
pub data Heading { deposit: Text, is_hollow: Bool }

pub fn read(sentence: [Word], heading: Heading? = none) -> Reading {
  // Nothing in a guess is taken for a statement, and a question is always a guess.
  claim if vocabulary.is_guess(sentence) { result.statements.is_empty() }
  claim if sentence.any(word => word.text == "?") { result.statements.is_empty() }

  // Once anything counts, no number that could be a deposit is passed over in silence.
  claim if not result.statements.is_empty() {
    every word in numerals.possible_deposits(sentence, in_thousands(result.statements)) {
      result.left_out.has(word.span) or accounts_for(result, word)
    }
  }

  var reader = Reader {
    is_guess: vocabulary.is_guess(sentence),
    is_paired: sentence.any(word => word.text == "respectively"),
    measured_from: measured_from(sentence),
    hollows: if sentence.any(word => word.text is "fill" | "fills") {
      hollows_in(sentence)
    } else {
      Set()
    },
  }

  if heading is some(known) and known.is_hollow { reader.hollows.add(known.deposit) }
  reader.read_rest(sentence)
  if reader.reading.statements.is_empty() {
    reader.reading.skipped = with_strays(reader.reading.skipped, sentence, heading?.deposit)
  }

  reader.reading.left_out = left_out_of(reader.reading, sentence)
  reader.reading
}

// This goes by the statements alone, so it finds a number however the reader came to pass it over.
fn left_out_of(reading: Reading, sentence: [Word]) -> List<Span> {
  claim if not reading.statements.is_empty() {
    every word in numerals.possible_deposits(sentence, in_thousands(reading.statements)) {
      result.has(word.span) or accounts_for(reading, word)
    }
  }

  if reading.statements.is_empty() { return [] }
  var counted = Set.of(reading.described)
  for statement in reading.statements {
    invariant every number in counted {
      reading.described.has(number) or relates(reading.statements, number)
    }

    counted.add(statement.subject)
    counted.add(statement.object)
  }

  numerals.possible_deposits(sentence, in_thousands(reading.statements))
    .filter(word => not (counted.has(word.text) or reading.years.has(word.span)))
    .map(word => word.span)
}

fn in_thousands(statements: [Statement]) -> Bool {
  statements.any(statement => {
    max(words.digit_count(statement.subject), words.digit_count(statement.object)) >= year_digits
  })
}

// The parts of a statement. Each is read from the front of some words, and `size` is how many of
// them it takes up.
data Deposits {
  numbers: List<Text> = [],
  // The position just after each number.
  ends: List<Size> = [],
  // Whether there's a remark between two of them.
  has_remark: Bool = false,
  size: Size = 0,
}

// Whether the noun in this opening name could be a verb, as in "Pit cuts 5" or "Fills 2 and 3".
fn may_follow_verb(sentence: [Word], named: Deposits) -> Bool {
  text_at(sentence, named.ends[0] - 2) is "cuts" | "fills"
    and (named.numbers.size == 1 or text_at(sentence, named.size) is "" | ".")
}

// As "(cm)" and "(cm down)" do.
fn gives_unit(remark: [Word]) -> Bool {
  is_measure(remark) or measurements.starts_with_unit(remark)
}

fn objects_in(list: [Word]) -> Deposits? {
  objects = try deposits(list, can_join_objects, both_size(list))
  if objects.numbers.size == 1 { return objects }
  listed = try listed_after_phrase(list)
  after = after_remarks(list[listed.size..])
  lacking = if listed.has_remark { lacking_subjects(after) } else { 0 }
  if lacking == 0 and not starts_with_plural_verb(after) { return objects }

  // In "3 cuts 4 and 5 and 6 lie under 7", there's no telling where the first list ends, unless a
  // remark parts the two. If several could, the numbers between those go in neither list.
  remarks = objects.ends.first_items(listed.numbers.size - max(lacking, 1))
    .filter(end => text_at(list, end) == "(")
  clear = remarks.filter(end => words.starts_with(after_remarks(list[end..]), [",", "and"]))
  breaks = if clear.is_empty() { remarks } else { clear }
  certain = try listed_after_phrase(list[..try breaks.first()])
  Deposits { ..certain, size: try breaks.last() }
}

// Reads "14 and 15" or "both 14 and 15", whatever comes after them.
fn listed_after_phrase(list: [Word]) -> Deposits? {
  deposits(list, (_, _) => true, both_size(list))
}

fn both_size(list: [Word]) -> Size {
  if text_at(list, 0) == "both" { 1 } else { 0 }
}

// How many subjects a plural verb in these words needs from before them. "In the north lie under 3"
// needs two, and "in the north and 6 lie under 3" needs one.
fn lacking_subjects(rest: [Word]) -> Size {
  var part = rest
  for lacking in reverse 1..=2 {
    part = part[aside_size(part)..]
    clause = first_clause(part)
    if is_plural_predicate(clause) { return lacking }
    part = part[clause.size..]
    start = part.find_where(word => word.text is not "," | "and") else break
    part = part[start + (name_size(part[start..], is_first: false) else break)..]
  }

  0
}

// Whether a number that's followed by these words can have this place in a list of objects.
fn can_join_objects(after: [Word], place: Place) -> Bool {
  if place is not :first and has_verb_past_with(after, place) { return false }
  can_follow_object(after) and match place {
    :first => true
    :later if text_at(after, 0) == "(" => not has_verb_past_asides(after)
    :later => not is_predicate(after[aside_size(after)..])
    :past_remark => can_follow_object(after_remarks(after))
      and not measurements.starts_with_unit(after)
      and not has_verb_past_asides(after)
  }
}

// Whether these words are like "with ash and bone lies under 7". In "with a sharp edge and is wet",
// the verb belongs to the first subject.
fn has_verb_past_with(after: [Word], place: Place) -> Bool {
  var part = if place is :past_remark { after_remarks(after) } else { after }
  if text_at(part, 0) != "with" { return false }
  while not has_verb_past_asides(part) and lacking_subjects(part) == 0 {
    part = after_remarks(part[first_clause(part).size..])
    if text_at(part, 0) is not "," | "and" { return false }
    part = part[1..]
    starts_clause = verb(part) is not none
      or vocabulary.verbs.has(text_at(part, 0))
      or vocabulary.likely_verbs.has(text_at(part, 0))
      or name_size(part, is_first: true) is not none
    if starts_clause or text_at(part, 0) is "and" | "it" { return false }
  }

  true
}

type Place = first | later | past_remark

// Reads "3", "3 (ash) and 4" or "3, 4, and 5", for as long as the words after each number pass the
// test. That's also told the number's place.
fn deposits(rest: [Word], can_follow: fn([Word], Place) -> Bool, from: Size = 0) -> Deposits? {
  var found = Deposits {}, start = from, place = Place.first
  while name_size(rest[start..], is_first: place is :first) is some(size)
      and can_follow(rest[start + size..], place) {
    found.has_remark = place is :past_remark
    found.size = start + size
    found.ends.push(found.size)
    found.numbers.push(rest[found.size - 1].text)
    remark = words.remark_size(rest[found.size..])
    if remark > 0 and gives_unit(rest[found.size..]) { break }
    place = if found.has_remark or remark > 0 { :past_remark } else { :later }
    joiner = found.size + remark
    start = match (text_at(rest, joiner), text_at(rest, joiner + 1)) {
      (",", "and") if found.numbers.size > 1 => joiner + 2
      ("," | "and" | "&", _) => joiner + 1
      else => break
    }
  }

  if found.numbers.is_empty() { none } else { found }
}

// Reads "14", "layer 14", "the grey ash layer 14" or "grey ash (14)", and counts the words. It's
// stricter later in a list, where "and abuts layer 9" and "and cuts 9" would pass for names.
fn name_size(rest: [Word], is_first: Bool) -> Size? {
  may_describe = is_first or vocabulary.articles.has(text_at(rest, 0))
  if not may_describe and vocabulary.phrase_starting(rest) is not none { return none }
  for at, word in rest {
    if word.is_number() and vocabulary.other_numbered_things.has(text_at(rest, at - 1)) { break }
    if word.kind is :bracketed or (word.kind is :number and at == 0) { return at + 1 }
    if vocabulary.deposit_nouns.has(word.text) and rest.get(at + 1)?.is_number() == true {
      return at + 2
    }

    if not may_describe or not is_description(rest[at..]) { break }
  }

  none
}

fn is_description(rest: [Word]) -> Bool {
  word = rest[0]
  word.kind is :word
    and not word.text.ends_with("ing")
    and not vocabulary.prepositions.has(word.text)
    and not vocabulary.clause_openers.has(word.text)
    and not vocabulary.fillers.has(word.text)
    and not vocabulary.is_denial(word.text)
    and vocabulary.phrase_starting(rest) is none
}

// Whether a number that's followed by these words can end a statement. It can't if it's a count, a
// measurement or the subject of the next clause.
fn can_follow_object(rest: [Word]) -> Bool {
  next = rest.first() else return true
  if not (vocabulary.followers.has(next.text) or next.text == "with") { return false }
  if verb(rest[aside_size(rest)..]) is not none or has_verb_in_clause(rest) { return false }
  if next.text == "with" {
    return text_at(rest, 1) is not "respect" | "regard" | "regards"
  }

  not denies_place(rest) and not is_measure(rest)
}

// Whether these words make the number before them a size, or compare a quality.
fn is_measure(rest: [Word]) -> Bool {
  (next, then) = (text_at(rest, 0), text_at(rest, 1))
  if vocabulary.range_marks.has(next) {
    return rest.get(1)?.kind is some(:number | :figure)
      or vocabulary.dimensions.has(if then is "its" | "their" { text_at(rest, 2) } else { then })
  }

  match next {
    "across" => rest.get(1)?.kind is none | some(:mark)
    "(" => vocabulary.units.has(then)
    "and" => then is "1/2" | "1/3" | "2/3" | "1/4" | "3/4"
    else => false
  }
}

// "At no point" does, but not "in no. 2 trench".
fn denies_place(rest: [Word]) -> Bool {
  vocabulary.prepositions.has(text_at(rest, 0))
    and text_at(rest, 1) == "no"
    and text_at(rest, 2) != "."
}

// Whether these words are like "in the north overlies 6", and so say something of what came before.
fn has_verb_in_clause(rest: [Word]) -> Bool {
  for at, word in first_clause(rest) {
    if word.text is "is" | "was" or (verb(rest[at..]) is some(found) and found.is_singular) {
      return true
    }
  }

  false
}

// Whether these words are like "in the north (wet) is ash" or ", which is ash, overlies 6".
fn has_verb_past_asides(rest: [Word]) -> Bool {
  var part = rest
  while not (has_verb_in_clause(part) or is_predicate(part) or has_likely_verb(part)) {
    after = part[first_clause(part).size..]
    size = max(aside_size(after), relative_size(after))
    part = after[size..]

    // A verb that comes after a new subject is that subject's.
    if size == 0 or name_size(part, is_first: true) is not none { return false }
  }

  true
}

// "In the north slopes down" has one, but "on the slopes" doesn't.
fn has_likely_verb(rest: [Word]) -> Bool {
  clause = first_clause(rest)
  any at in 1..clause.size {
    vocabulary.likely_verbs.has(clause[at - 1].text)
      and not vocabulary.articles.has(text_at(clause, at - 2))
      and not vocabulary.prepositions.has(text_at(clause, at - 2))
  }
}

// Whether these words are like "here contains bone". In "in the part we have dug", the verb has a
// subject of its own.
fn is_predicate(rest: [Word]) -> Bool {
  clause = first_clause(rest)
  end = clause.find_where(word => vocabulary.verbs.has(word.text)) else return false
  not has_person(clause[..=end])
}

// "Here are empty" is, but in "sherds were found" the verb is about what was counted.
fn is_plural_predicate(clause: [Word]) -> Bool {
  at = clause.find_where(word => vocabulary.plural_verbs.has(word.text)) else return false
  first = clause[0].text
  is_predicate(clause)
    and (at == 0 or vocabulary.followers.has(first) or vocabulary.fillers.has(first))
}

// One that comes last is no subject, as in "trench I".
fn has_person(run: [Word]) -> Bool {
  any at in 1..run.size {
    vocabulary.persons.has(run[at - 1].text) and run[at].kind is :word
  }
}

fn starts_with_plural_verb(rest: [Word]) -> Bool {
  if verb(rest) is some(found) { return not found.is_singular }
  vocabulary.plural_verbs.has(text_at(rest, 0))
}
