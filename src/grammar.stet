// Reading what a sentence states about deposits. A false statement does more harm than a missed
// one, so this reads only the forms that it's sure of.
part grammar/hollows
part grammar/likeness
part grammar/reader
part grammar/strays
part grammar/subjects
part grammar/uncounted
part grammar/wordings

import ./measurements
import ./numerals
import ./vocabulary { Sense }
import ./words { Span, Word, text_at, year_digits }

// `subject` and `object` are deposits' numbers.
pub data Statement { subject: Text, sense: Sense, object: Text }

pub data Reading {
  statements: List<Statement> = [],
  // The deposits that the sentence sets out to describe, as "20 is a lens of ash" does.
  described: List<Text> = [],
  // The words that made the statements, such as "lies under".
  phrases: List<Span> = [],
  // Words that look as if they relate deposits, but weren't taken to.
  skipped: List<Span> = [],
  // The numbers that were taken for years.
  years: List<Span> = [],
  // If there's a statement, the numbers that could be deposits but are in none.
  left_out: List<Span> = [],
}

// All that wasn't counted, in the order that it's written.
pub fn Reading.italics(self) -> List<Span> { (@skipped + @left_out).sorted_by(span => span.start) }

pub fn Reading.has_italics(self) -> Bool { not (@skipped.is_empty() and @left_out.is_empty()) }

spec fn relates(statements: [Statement], number: Text) -> Bool {
  any statement in statements { statement.subject == number or statement.object == number }
}

spec fn accounts_for(reading: Reading, word: Word) -> Bool {
  relates(reading.statements, word.text)
    or reading.described.has(word.text)
    or reading.years.has(word.span)
}

// The deposit that heads a sentence's line, and whether it's called a pit or the like there.
pub data Heading { deposit: Text, is_hollow: Bool }

pub fn read(sentence: [Word], heading: Heading? = none) -> Reading {
  // Nothing in a guess is taken for a statement, and a question is always a guess.
  claim if vocabulary.is_guess(sentence) { result.statements.is_empty() }
  claim if sentence.any(word => word.text == "?") { result.statements.is_empty() }

  // Once anything counts, no number that could be a deposit is passed over in silence.
  claim if not result.statements.is_empty() {
    every word in numerals.possible_deposits(sentence, in_thousands(result.statements)) {
      result.left_out.has(word.span) or accounts_for(result, word)
    }
  }

  var reader = Reader {
    is_guess: vocabulary.is_guess(sentence),
    is_paired: sentence.any(word => word.text == "respectively"),
    measured_from: measured_from(sentence),
    hollows: if sentence.any(word => word.text is "fill" | "fills") {
      hollows_in(sentence)
    } else {
      Set()
    },
  }

  if heading is some(known) and known.is_hollow { reader.hollows.add(known.deposit) }
  reader.read_rest(sentence)
  if reader.reading.statements.is_empty() {
    reader.reading.skipped = with_strays(reader.reading.skipped, sentence, heading?.deposit)
  }

  reader.reading.left_out = left_out_of(reader.reading, sentence)
  reader.reading
}

// This goes by the statements alone, so it finds a number however the reader came to pass it over.
fn left_out_of(reading: Reading, sentence: [Word]) -> List<Span> {
  claim if not reading.statements.is_empty() {
    every word in numerals.possible_deposits(sentence, in_thousands(reading.statements)) {
      result.has(word.span) or accounts_for(reading, word)
    }
  }

  if reading.statements.is_empty() { return [] }
  var counted = Set.of(reading.described)
  for statement in reading.statements {
    invariant every number in counted {
      reading.described.has(number) or relates(reading.statements, number)
    }

    counted.add(statement.subject)
    counted.add(statement.object)
  }

  numerals.possible_deposits(sentence, in_thousands(reading.statements))
    .filter(word => not (counted.has(word.text) or reading.years.has(word.span)))
    .map(word => word.span)
}

fn in_thousands(statements: [Statement]) -> Bool {
  statements.any(statement => {
    max(words.digit_count(statement.subject), words.digit_count(statement.object)) >= year_digits
  })
}

// The parts of a statement. Each is read from the front of some words, and `size` is how many of
// them it takes up.
data Deposits {
  numbers: List<Text> = [],
  // The position just after each number.
  ends: List<Size> = [],
  // Whether there's a remark between two of them.
  has_remark: Bool = false,
  size: Size = 0,
}

// One that's withheld states nothing, but the rest of its sentence is read as if it did.
data Predicate {
  verb: Verb,
  objects: List<Text> = [],
  years: List<Span> = [],
  is_withheld: Bool = false,
  size: Size,
}

fn Predicate.counts(self) -> Bool { not (@is_withheld or @objects.is_empty()) }

// After a year, "which" could be about that.
fn Predicate.last_named(self) -> List<Text> {
  if @years.is_empty() { @objects } else { [] }
}

// `span` is all of "is clearly later than", and `phrase` is just "later than".
data Verb {
  sense: Sense,
  span: Span,
  phrase: Span,
  is_of_time: Bool,
  is_singular: Bool,
  size: Size,
}

// Reads the number in "20 is a lens of ash", "20: ash" or "Layer 20".
fn described_in(sentence: [Word]) -> Deposits? {
  subjects = try deposits(sentence, (_, _) => true)
  next = text_at(sentence, subjects.size)
  is_heading = next is "" | "." and vocabulary.deposit_nouns.has(sentence[0].text)
  if is_heading or next == ":" {
    // "Cuts 5 and 6" is a phrase with no subject.
    return if subjects.ends[0] == 2 and may_follow_verb(sentence, subjects) {
      none
    } else {
      subjects
    }
  }

  // In "9 (shell) and 10 is ash", 10 starts a clause of its own.
  if vocabulary.description_verbs.has(next) and not subjects.has_remark { subjects } else { none }
}

// Whether the noun in this opening name could be a verb, as in "Pit cuts 5" or "Fills 2 and 3".
fn may_follow_verb(sentence: [Word], named: Deposits) -> Bool {
  text_at(sentence, named.ends[0] - 2) is "cuts" | "fills"
    and (named.numbers.size == 1 or text_at(sentence, named.size) is "" | ".")
}

// The deposits at this position, if they open a clause. In "Sample 3 lies under 9", 3 doesn't.
fn subjects_at(unread: [Word], at: Size) -> Deposits? {
  if not opens_clause(unread[..at]) { return none }
  subjects = try deposits(unread[at..], (_, _) => true)
  after = after_remarks(unread[at + subjects.size..])
  if is_tail(unread[..at], subjects, after) { none } else { subjects }
}

// Whether these deposits only finish another list, as in "The fills of 3 and 4 lie under 9".
fn is_tail(before: [Word], listed: Deposits, after: [Word]) -> Bool {
  last = before.find_last_where(word => word.text is not "," | "and" | "-" | "–") else return false
  (head, joiners) = (before[..=last], before[last + 1..])
  joiner = joiners.last()?.text else return false
  is_several = listed.numbers.size > 1
  needs_several = vocabulary.plural_verbs.has(text_at(after, 0))
  if head[last].is_number() { return joiner != "," or is_several or needs_several }

  // A remark can end a clause as well as an item, so after one it takes more to show a list.
  bare = words.before_remarks(head)
  if bare.last()?.is_number() != true or gives_unit(head[bare.size..]) { return false }
  if needs_several and not is_several { return true }
  if joiners.size > 1 or sets_scene(bare) { return false }
  match joiner {
    "and" => starts_with_plural_verb(after) and ends_with_item(bare)
    "," => is_several and (listed.has_remark or ends_with_item(bare))
    else => false
  }
}

// "The fills of 3" and "Samples 3" read like the start of a list, but "We dug 3" is a whole clause.
fn ends_with_item(run: [Word]) -> Bool {
  before = run[..run.size - 1].last_where(word => not vocabulary.deposit_nouns.has(word.text))
    else return true
  vocabulary.ends_clause(before.text)
    or vocabulary.prepositions.has(before.text)
    or vocabulary.other_numbered_things.has(before.text)
}

// Whether the number that ends these words says where or when, as in "trench 2" or "In 1998".
fn sets_scene(run: [Word]) -> Bool {
  opener = run.find_last_where(word => vocabulary.ends_clause(word.text))
  first = text_at(run, if opener is some(at) { at + 1 } else { 0 })
  noun = text_at(run, run.size - 2)
  vocabulary.prepositions.has(first)
    or vocabulary.places.has(first)
    or (vocabulary.labels.has(noun) and not noun.ends_with("s"))
}

// Whether a statement can start after these words.
fn opens_clause(before: [Word]) -> Bool {
  last = before.last() else return true
  rest = before[..before.size - 1]
  match last.text {
    "that" => affirms(rest)
    "but" => not ends_with_all(rest)
    else => vocabulary.clause_openers.has(last.text)
  }
}

// "The section shows" does, but not "we hope to show", nor the order "Confirm".
fn affirms(run: [Word]) -> Bool {
  (before, last) = (text_at(run, run.size - 2), text_at(run, run.size - 1))
  vocabulary.affirmations.has(last)
    and not vocabulary.hedges.has(before)
    and not (run.size == 1 and last is "show" | "confirm")
}

// After "everything" or "all the layers", "but" makes an exception.
fn ends_with_all(run: [Word]) -> Bool {
  run.last_where(word => word.text != "the" and not vocabulary.deposit_nouns.has(word.text))?.text
    is some("all" | "every" | "everything" | "each" | "any" | "anything")
}

// Counts the words of ", a lens of ash," or "(10 cm of ash)", if one comes first.
fn aside_size(rest: [Word]) -> Size {
  remark = words.remark_size(rest)
  if remark > 0 { return remark }
  closer = match (text_at(rest, 0), text_at(rest, 1)) {
    ("(", _) => ")"  // Its brackets don't balance.
    (",", next) if vocabulary.articles.has(next) => ","
    (",", _) if vocabulary.phrase_starting(rest[1..])?.words is some([.., "fill", "of"]) => ","
    else => return 0
  }

  if rest[1..].find_where(word => word.text == closer) is some(size) { size + 2 } else { 0 }
}

// As "(cm)" and "(cm down)" do.
fn gives_unit(remark: [Word]) -> Bool {
  is_measure(remark) or measurements.starts_with_unit(remark)
}

fn after_remarks(rest: [Word]) -> [Word] { rest[words.remark_size(rest)..] }

// Reads "lies under 9 and 10".
fn predicate(subjects: [Text], rest: [Word]) -> Predicate? {
  predicate_with(try verb(rest), subjects, rest)
}

// The same, for a verb that's been found at the front of these words.
fn predicate_with(found: Verb, subjects: [Text], rest: [Word]) -> Predicate? {
  list = rest[found.size..]
  objects = try objects_in(list)
  var said = Predicate { size: found.size + objects.size, verb: found }
  if found.is_of_time and subjects.any(subject => words.digit_count(subject) < year_digits) {
    said.sort_out_years(list, objects.ends)
  } else {
    said.objects = objects.numbers
  }

  said
}

fn objects_in(list: [Word]) -> Deposits? {
  objects = try deposits(list, can_join_objects, both_size(list))
  if objects.numbers.size == 1 { return objects }
  listed = try listed_after_phrase(list)
  after = after_remarks(list[listed.size..])
  lacking = if listed.has_remark { lacking_subjects(after) } else { 0 }
  if lacking == 0 and not starts_with_plural_verb(after) { return objects }

  // In "3 cuts 4 and 5 and 6 lie under 7", there's no telling where the first list ends, unless a
  // remark parts the two. If several could, the numbers between those go in neither list.
  remarks = objects.ends.first_items(listed.numbers.size - max(lacking, 1))
    .filter(end => text_at(list, end) == "(")
  clear = remarks.filter(end => words.starts_with(after_remarks(list[end..]), [",", "and"]))
  breaks = if clear.is_empty() { remarks } else { clear }
  certain = try listed_after_phrase(list[..try breaks.first()])
  Deposits { ..certain, size: try breaks.last() }
}

// Reads "14 and 15" or "both 14 and 15", whatever comes after them.
fn listed_after_phrase(list: [Word]) -> Deposits? {
  deposits(list, (_, _) => true, both_size(list))
}

fn both_size(list: [Word]) -> Size {
  if text_at(list, 0) == "both" { 1 } else { 0 }
}

// How many subjects a plural verb in these words needs from before them. "In the north lie under 3"
// needs two, and "in the north and 6 lie under 3" needs one.
fn lacking_subjects(rest: [Word]) -> Size {
  var part = rest
  for lacking in reverse 1..=2 {
    part = part[aside_size(part)..]
    clause = first_clause(part)
    if is_plural_predicate(clause) { return lacking }
    part = part[clause.size..]
    start = part.find_where(word => word.text is not "," | "and") else break
    part = part[start + (name_size(part[start..], is_first: false) else break)..]
  }

  0
}

// Whether a number that's followed by these words can have this place in a list of objects.
fn can_join_objects(after: [Word], place: Place) -> Bool {
  if place is not :first and has_verb_past_with(after, place) { return false }
  can_follow_object(after) and match place {
    :first => true
    :later if text_at(after, 0) == "(" => not has_verb_past_asides(after)
    :later => not is_predicate(after[aside_size(after)..])
    :past_remark => can_follow_object(after_remarks(after))
      and not measurements.starts_with_unit(after)
      and not has_verb_past_asides(after)
  }
}

// Whether these words are like "with ash and bone lies under 7". In "with a sharp edge and is wet",
// the verb belongs to the first subject.
fn has_verb_past_with(after: [Word], place: Place) -> Bool {
  var part = if place is :past_remark { after_remarks(after) } else { after }
  if text_at(part, 0) != "with" { return false }
  while not has_verb_past_asides(part) and lacking_subjects(part) == 0 {
    part = after_remarks(part[first_clause(part).size..])
    if text_at(part, 0) is not "," | "and" { return false }
    part = part[1..]
    starts_clause = verb(part) is not none
      or vocabulary.verbs.has(text_at(part, 0))
      or vocabulary.likely_verbs.has(text_at(part, 0))
      or name_size(part, is_first: true) is not none
    if starts_clause or text_at(part, 0) is "and" | "it" { return false }
  }

  true
}

// Takes each number in this list for a year if it's four bare digits, and otherwise for an object.
// In "layers 1004 and 1005", the plural names them both.
fn Predicate.sort_out_years(edit self, list: [Word], ends: [Size]) {
  var follows_plural = false
  for end in ends {
    word = list[end - 1]
    before = text_at(list, end - 2)
    if word.kind is :number and vocabulary.plural_deposit_nouns.has(before) {
      follows_plural = true
    }

    is_bare = word.kind is :number and not (follows_plural or vocabulary.deposit_nouns.has(before))
    if is_bare and word.text.size == year_digits and words.digit_count(word.text) == year_digits {
      @years.push(word.span)
    } else {
      @objects.push(word.text)
    }
  }
}

// Reads "lies directly under".
fn verb(rest: [Word]) -> Verb? {
  for at, word in rest {
    if vocabulary.phrase_starting(rest[at..]) is some(phrase) {
      // "12 is cut 15" only gives 12 another name.
      if phrase.words is ["cut"] and text_at(rest, at - 1) is "is" | "was" { break }
      size = at + phrase.words.size
      is_singular = rest[..=at].any(part => part.text.ends_with("s"))
      return Verb {
        sense: phrase.sense,
        span: words.span_of(rest[..size]),
        phrase: words.span_of(rest[at..size]),
        is_of_time: phrase.is_of_time,
        is_singular,
        size,
      }
    }

    if not vocabulary.fillers.has(word.text) { break }
  }

  none
}

type Place = first | later | past_remark

// Reads "3", "3 (ash) and 4" or "3, 4, and 5", for as long as the words after each number pass the
// test. That's also told the number's place.
fn deposits(rest: [Word], can_follow: fn([Word], Place) -> Bool, from: Size = 0) -> Deposits? {
  var found = Deposits {}, start = from, place = Place.first
  while name_size(rest[start..], is_first: place is :first) is some(size)
      and can_follow(rest[start + size..], place) {
    found.has_remark = place is :past_remark
    found.size = start + size
    found.ends.push(found.size)
    found.numbers.push(rest[found.size - 1].text)
    remark = words.remark_size(rest[found.size..])
    if remark > 0 and gives_unit(rest[found.size..]) { break }
    place = if found.has_remark or remark > 0 { :past_remark } else { :later }
    joiner = found.size + remark
    start = match (text_at(rest, joiner), text_at(rest, joiner + 1)) {
      (",", "and") if found.numbers.size > 1 => joiner + 2
      ("," | "and" | "&", _) => joiner + 1
      else => break
    }
  }

  if found.numbers.is_empty() { none } else { found }
}

// Reads "14", "layer 14", "the grey ash layer 14" or "grey ash (14)", and counts the words. It's
// stricter later in a list, where "and abuts layer 9" and "and cuts 9" would pass for names.
fn name_size(rest: [Word], is_first: Bool) -> Size? {
  may_describe = is_first or vocabulary.articles.has(text_at(rest, 0))
  if not may_describe and vocabulary.phrase_starting(rest) is not none { return none }
  for at, word in rest {
    if word.is_number() and vocabulary.other_numbered_things.has(text_at(rest, at - 1)) { break }
    if word.kind is :bracketed or (word.kind is :number and at == 0) { return at + 1 }
    if vocabulary.deposit_nouns.has(word.text) and rest.get(at + 1)?.is_number() == true {
      return at + 2
    }

    if not may_describe or not is_description(rest[at..]) { break }
  }

  none
}

fn is_description(rest: [Word]) -> Bool {
  word = rest[0]
  word.kind is :word
    and not word.text.ends_with("ing")
    and not vocabulary.prepositions.has(word.text)
    and not vocabulary.clause_openers.has(word.text)
    and not vocabulary.fillers.has(word.text)
    and not vocabulary.is_denial(word.text)
    and vocabulary.phrase_starting(rest) is none
}

// Whether a number that's followed by these words can end a statement. It can't if it's a count, a
// measurement or the subject of the next clause.
fn can_follow_object(rest: [Word]) -> Bool {
  next = rest.first() else return true
  if not (vocabulary.followers.has(next.text) or next.text == "with") { return false }
  if verb(rest[aside_size(rest)..]) is not none or has_verb_in_clause(rest) { return false }
  if next.text == "with" {
    return text_at(rest, 1) is not "respect" | "regard" | "regards"
  }

  not denies_place(rest) and not is_measure(rest)
}

// Whether these words make the number before them a size, or compare a quality.
fn is_measure(rest: [Word]) -> Bool {
  (next, then) = (text_at(rest, 0), text_at(rest, 1))
  if vocabulary.range_marks.has(next) {
    return rest.get(1)?.kind is some(:number | :figure)
      or vocabulary.dimensions.has(if then is "its" | "their" { text_at(rest, 2) } else { then })
  }

  match next {
    "across" => rest.get(1)?.kind is none | some(:mark)
    "(" => vocabulary.units.has(then)
    "and" => then is "1/2" | "1/3" | "2/3" | "1/4" | "3/4"
    else => false
  }
}

// "At no point" does, but not "in no. 2 trench".
fn denies_place(rest: [Word]) -> Bool {
  vocabulary.prepositions.has(text_at(rest, 0))
    and text_at(rest, 1) == "no"
    and text_at(rest, 2) != "."
}

// Whether these words are like "in the north overlies 6", and so say something of what came before.
fn has_verb_in_clause(rest: [Word]) -> Bool {
  for at, word in first_clause(rest) {
    if word.text is "is" | "was" or (verb(rest[at..]) is some(found) and found.is_singular) {
      return true
    }
  }

  false
}

// Whether these words are like "in the north (wet) is ash" or ", which is ash, overlies 6".
fn has_verb_past_asides(rest: [Word]) -> Bool {
  var part = rest
  while not (has_verb_in_clause(part) or is_predicate(part) or has_likely_verb(part)) {
    after = part[first_clause(part).size..]
    size = max(aside_size(after), relative_size(after))
    part = after[size..]

    // A verb that comes after a new subject is that subject's.
    if size == 0 or name_size(part, is_first: true) is not none { return false }
  }

  true
}

// Counts the words of ", which is ash,", if they come first.
fn relative_size(rest: [Word]) -> Size {
  if not words.starts_with(rest, [",", "which"]) { return 0 }
  if rest[1..].find_where(word => word.text == ",") is some(size) { size + 2 } else { 0 }
}

// "In the north slopes down" has one, but "on the slopes" doesn't.
fn has_likely_verb(rest: [Word]) -> Bool {
  clause = first_clause(rest)
  any at in 1..clause.size {
    vocabulary.likely_verbs.has(clause[at - 1].text)
      and not vocabulary.articles.has(text_at(clause, at - 2))
      and not vocabulary.prepositions.has(text_at(clause, at - 2))
  }
}

// The words before the first that ends a clause. "Here" can open one, but doesn't in "5 here is
// ash".
fn first_clause(rest: [Word]) -> [Word] {
  for at, word in rest {
    if vocabulary.ends_clause(word.text) and not (at == 0 and word.text == "here") {
      return rest[..at]
    }
  }

  rest
}

// Whether these words are like "here contains bone". In "in the part we have dug", the verb has a
// subject of its own.
fn is_predicate(rest: [Word]) -> Bool {
  clause = first_clause(rest)
  end = clause.find_where(word => vocabulary.verbs.has(word.text)) else return false
  not has_person(clause[..=end])
}

// "Here are empty" is, but in "sherds were found" the verb is about what was counted.
fn is_plural_predicate(clause: [Word]) -> Bool {
  at = clause.find_where(word => vocabulary.plural_verbs.has(word.text)) else return false
  first = clause[0].text
  is_predicate(clause)
    and (at == 0 or vocabulary.followers.has(first) or vocabulary.fillers.has(first))
}

// One that comes last is no subject, as in "trench I".
fn has_person(run: [Word]) -> Bool {
  any at in 1..run.size {
    vocabulary.persons.has(run[at - 1].text) and run[at].kind is :word
  }
}

fn starts_with_plural_verb(rest: [Word]) -> Bool {
  if verb(rest) is some(found) { return not found.is_singular }
  vocabulary.plural_verbs.has(text_at(rest, 0))
}

// Whether these words are like "under 5 there are stones" or "under 5, the sand is wet".
fn places_next_clause(rest: [Word]) -> Bool {
  start = place_size(rest) else return false
  listed = listed_after_phrase(rest[start..]) else return false
  after = rest[start + listed.size..]
  clause = first_clause(if text_at(after, 0) == "," { after[1..] } else { after })
  has_person(clause)
    or (clause.size > 0 and clause[1..].any(word => vocabulary.verbs.has(word.text)))
}

// Reads "under" or "directly above", and counts the words.
fn place_size(rest: [Word]) -> Size? {
  start = if text_at(rest, 0) is "directly" | "immediately" | "just" { 1 } else { 0 }
  if vocabulary.places.has(text_at(rest, start)) { start + 1 } else { none }
}
