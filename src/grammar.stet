// Reading what a sentence states about deposits. A false statement does more harm than a missed
// one, so this reads only the forms that it's sure of.
import ./vocabulary { Sense }
import ./words { Span, Word }

// `subject` and `object` are deposits' numbers.
pub data Statement { subject: Text, sense: Sense, object: Text }

// `phrases` are the words that made the statements, such as "lies under".
pub data Reading { statements: List<Statement> = [], phrases: List<Span> = [] }

pub fn read(sentence: [Word]) -> Reading {
  var reading = Reading {}
  if sentence.any(word => vocabulary.doubts.has(word.text)) { return reading }

  var at: Size = 0, read_to: Size = 0, is_denied = false
  while at < sentence.size {
    if not is_denied
        and subjects_at(sentence[read_to..], at - read_to) is some(subjects)
        and predicate(sentence[at + subjects.size..]) is some(said) {
      reading.add(subjects.numbers, said)
      at += subjects.size + said.size
      read_to = at
    } else {
      word = sentence[at].text
      is_denied = vocabulary.is_denial(word) or (is_denied and word is not ";" | "but")
      at += 1
    }
  }

  reading
}

fn Reading.add(edit self, subjects: [Text], said: Predicate) {
  @phrases.push(said.verb.span)
  for subject in subjects {
    for object in said.objects {
      @statements.push(Statement { subject, sense: said.verb.sense, object })
    }
  }
}

// The parts of a statement. Each is read from the front of some words, and `size` is how many of
// them it takes up.
data Deposits { numbers: List<Text>, size: Size }
data Verb { sense: Sense, span: Span, size: Size }
data Predicate { verb: Verb, objects: List<Text>, size: Size }

// The text is empty beyond either end of the words.
fn text_at(rest: [Word], at: Int) -> Str {
  if 0 <= at < rest.size { rest[at].text } else { "" }
}

// The deposits at this position, if they open a clause. In "Sample 3 lies under 9", 3 doesn't.
fn subjects_at(unread: [Word], at: Size) -> Deposits? {
  before = text_at(unread, at - 1)
  is_affirmed = before == "that" and vocabulary.affirmations.has(text_at(unread, at - 2))
  if not (at == 0 or vocabulary.clause_openers.has(before) or is_affirmed) { return none }
  subjects = try deposits(unread[at..], _ => true)

  // Nor does the tail of another list, as in "The fills of 3 and 4 lie under 9".
  if unread[..at].find_last_where(word => word.text is not "," | "and" | "-" | "–") is some(last)
      and last < at - 1
      and unread[last].is_number()
      and (before != "," or subjects.numbers.size > 1) {
    return none
  }

  subjects
}

// Reads "lies under 9 and 10".
fn predicate(rest: [Word]) -> Predicate? {
  found = try verb(rest)
  objects = try deposits(rest[found.size..], after => can_follow_deposit(after))
  Predicate { size: found.size + objects.size, verb: found, objects: objects.numbers }
}

// Reads "lies directly under".
fn verb(rest: [Word]) -> Verb? {
  for at, word in rest {
    if vocabulary.phrase_starting(rest[at..]) is some(phrase) {
      size = at + phrase.words.size
      return Verb { sense: phrase.sense, span: words.span_of(rest[..size]), size }
    }

    if not vocabulary.fillers.has(word.text) { break }
  }

  none
}

// Reads "3", "3 and 4" or "3, 4, and 5", for as long as the words after each number pass the test.
fn deposits(rest: [Word], can_follow: fn([Word]) -> Bool) -> Deposits? {
  var found = Deposits { numbers: [], size: 0 }, start: Size = 0
  while name_size(rest[start..], is_first: start == 0) is some(size)
      and can_follow(rest[start + size..]) {
    found.size = start + size
    found.numbers.push(rest[found.size - 1].text)
    start = match (text_at(rest, found.size), text_at(rest, found.size + 1)) {
      (",", "and") if found.numbers.size > 1 => found.size + 2
      ("," | "and" | "&", _) => found.size + 1
      else => break
    }
  }

  if found.numbers.is_empty() { none } else { found }
}

// Reads "14", "layer 14", "the grey ash layer 14" or "grey ash (14)", and counts the words. Later
// in a list, a description needs an article, since "and abuts layer 9" would pass for one.
fn name_size(rest: [Word], is_first: Bool) -> Size? {
  may_describe = is_first or vocabulary.articles.has(text_at(rest, 0))
  for at, word in rest {
    if word.kind is :bracketed or (word.kind is :number and at == 0) { return at + 1 }
    if vocabulary.deposit_nouns.has(word.text) and rest.get(at + 1)?.is_number() == true {
      return at + 2
    }

    if not may_describe or not is_description(rest[at..]) { break }
  }

  none
}

fn is_description(rest: [Word]) -> Bool {
  word = rest[0]
  word.kind is :word
    and not word.text.ends_with("ing")
    and not vocabulary.prepositions.has(word.text)
    and not vocabulary.clause_openers.has(word.text)
    and not vocabulary.fillers.has(word.text)
    and not vocabulary.is_denial(word.text)
    and vocabulary.phrase_starting(rest) is none
}

// Whether a number that's followed by these words is a deposit, and not a count or a measurement.
fn can_follow_deposit(rest: [Word]) -> Bool {
  next = rest.first() else return true
  if vocabulary.range_marks.has(next.text) and rest.get(1) is some(then) {
    return then.kind is not :number | :figure and not vocabulary.dimensions.has(then.text)
  }

  vocabulary.followers.has(next.text)
}
