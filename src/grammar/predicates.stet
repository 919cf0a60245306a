// Reading a phrase of order and its objects, as in "lies directly under 9 and 10".
part of grammar

// `size` is how many words it takes up. One with an objection is withheld.
data Predicate {
  verb: Verb,
  objects: List<Text> = [],
  years: List<Span> = [],
  objection: Objection? = none,
  size: Size,
}

fn Predicate.counts(self) -> Bool { @objection is none and not @objects.is_empty() }

// After a year, "which" could be about that.
fn Predicate.last_named(self) -> List<Text> {
  if @years.is_empty() { @objects } else { [] }
}

// `span` is all of "is clearly later than", and `phrase` is just "later than".
data Verb {
  sense: Sense,
  span: Span,
  phrase: Span,
  is_of_time: Bool = false,
  is_singular: Bool = false,
  size: Size,
}

// Reads "lies under 9 and 10".
fn predicate(subjects: [Text], rest: [Word]) -> Predicate? {
  predicate_with(try verb(rest), subjects, rest)
}

// The same, for a verb that's been found at the front of these words.
fn predicate_with(found: Verb, subjects: [Text], rest: [Word]) -> Predicate? {
  list = rest[found.size..]
  objects = try objects_in(list)
  var said = Predicate { size: found.size + objects.size, verb: found }
  if found.is_of_time and subjects.any(subject => not numerals.is_in_thousands(subject)) {
    said.sort_out_years(list, objects.ends)
  } else {
    said.objects = objects.numbers
  }

  said
}

// Takes each number in this list for a year if it's four bare digits, and otherwise for an object.
// In "layers 1004 and 1005", the plural names them both.
fn Predicate.sort_out_years(edit self, list: [Word], ends: [Size]) {
  var follows_plural = false
  for end in ends {
    word = list[end - 1]
    before = text_at(list, end - 2)
    if word.kind is :number and vocabulary.plural_deposit_nouns.has(before) {
      follows_plural = true
    }

    is_bare = word.kind is :number and not (follows_plural or vocabulary.deposit_nouns.has(before))
    if is_bare and word.text.size == year_digits and words.digit_count(word.text) == year_digits {
      @years.push(word.span)
    } else {
      @objects.push(word.text)
    }
  }
}

// Reads "lies directly under".
fn verb(rest: [Word]) -> Verb? {
  for at, word in rest {
    if vocabulary.phrase_starting(rest[at..]) is some(phrase) {
      // "12 is cut 15" only gives 12 another name.
      if phrase.words is ["cut"] and text_at(rest, at - 1) is "is" | "was" { break }
      size = at + phrase.words.size
      is_singular = rest[..=at].any(part => part.text.ends_with("s"))
      return Verb {
        sense: phrase.sense,
        span: words.span_of(rest[..size]),
        phrase: words.span_of(rest[at..size]),
        is_of_time: phrase.is_of_time,
        is_singular,
        size,
      }
    }

    if not vocabulary.fillers.has(word.text) { break }
  }

  none
}

// Counts the words of the phrase or the participle that comes first.
fn phrase_size(rest: [Word]) -> Size? {
  if vocabulary.participle_sense(text_at(rest, 0)) is not none { return 1 }
  vocabulary.phrase_starting(rest)?.words.size
}

// Reads "under" or "directly above", and counts the words.
fn place_size(rest: [Word]) -> Size? {
  start = if text_at(rest, 0) is "directly" | "immediately" | "just" { 1 } else { 0 }
  if vocabulary.places.has(text_at(rest, start)) { start + 1 } else { none }
}
