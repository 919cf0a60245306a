// The statements that don't go subject, phrase, object.
part of grammar

// Reads the end of "8 and 9 are the same floor", from the verb at `start`.
fn Reader.read_sameness(edit self, subjects: [Text], sentence: [Word], start: Size) -> Bool {
  if subjects.size < 2 or @is_paired { return false }
  rest = sentence[start..]
  at = rest.find_where(word => not vocabulary.fillers.has(word.text)) else return false
  size = at + (sameness_size(rest[at..]) else return false)
  if not rest[..at].any(word => word.text is "are" | "were") or not is_at_break(rest[size..]) {
    return false
  }

  @reading.phrases.push(words.span_of(rest[..at + 2]))
  for object in subjects[1..] {
    @reading.statements.push(Statement { subject: subjects[0], sense: :same, object })
  }

  @end_statement(start + size, [])
  true
}

// Reads "the same" or "the same floor", and counts the words.
fn sameness_size(rest: [Word]) -> Size? {
  if text_at(rest, 0) != "the" or text_at(rest, 1) != "same" { return none }
  if vocabulary.deposit_nouns.has(text_at(rest, 2)) { 3 } else { 2 }
}

// In "Under 8 is 10", `said` is "Under 8", and the verb comes after it or after an aside.
data Inversion { said: Predicate, verb_at: Size, subjects: Deposits }

fn inversion(rest: [Word]) -> Inversion? {
  start = try place_size(rest)
  if rest[start - 1].text == "underneath" { return none }
  objects = try deposits(rest[start..], (_, _) => true)
  size = start + objects.size
  verb_at = size + aside_size(rest[size..])
  if gives_unit(rest[size..]) or text_at(rest, verb_at) is not "is" | "are" | "lies" | "lie" {
    return none
  }

  Inversion {
    said: Predicate { verb: try verb(rest), objects: objects.numbers, size },
    verb_at,
    subjects: try objects_in(rest[verb_at + 1..]),
  }
}

fn Reader.read_inversion(edit self, sentence: [Word]) -> Bool {
  rest = sentence[@at..]
  Inversion { said, verb_at, subjects } = inversion(rest) else return false
  if not opens_clause(sentence[..@at]) or (@is_paired and subjects.numbers.size > 1) {
    return false
  }

  @reading.add(subjects.numbers, said)
  @read_remarks(rest[..said.size])
  @read_aside(said.objects, sentence, @at + said.size, @at + verb_at)
  @read_remarks(rest[verb_at + 1..=verb_at + subjects.size])
  @end_statement(@at + verb_at + 1 + subjects.size, subjects.numbers)
  @topic.clear()  // What comes next could be about either deposit.
  true
}
