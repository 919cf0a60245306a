// The statements that don't go subject, phrase, object.
part of grammar

// Reads the end of "8 and 9 are the same floor", from the verb at `start`.
fn Reader.read_sameness(edit self, subjects: [Text], sentence: [Word], start: Size) -> Bool {
  if subjects.size < 2 or @cues.is_paired { return false }
  rest = sentence[start..]
  at = rest.find_where(word => not vocabulary.fillers.has(word.text)) else return false
  size = at + (sameness_size(rest[at..]) else return false)
  if not rest[..at].any(word => word.text is "are" | "were") or not is_at_break(rest[size..]) {
    return false
  }

  // It says that the first deposit is the same as each of the others.
  (first, others) = (subjects[..1], subjects[1..])
  (span, phrase) = (words.span_of(rest[..at + 2]), words.span_of(rest[at..at + 2]))
  found = Verb { sense: :same, span, phrase, size: at + 2 }
  var said = Predicate { verb: found, objects: others, size }
  said.objection = @objection_to(first, said, sentence, start)
  @reading.add(first, said)
  @end_statement(start + size, [])
  true
}

// Reads "the same" or "the same floor", and counts the words.
fn sameness_size(rest: [Word]) -> Size? {
  if text_at(rest, 0) != "the" or text_at(rest, 1) != "same" { return none }
  if vocabulary.deposit_nouns.has(text_at(rest, 2)) { 3 } else { 2 }
}

// In "Under 8 is 10", `said` is "Under 8", and the verb comes after it or after an aside.
data Inversion { said: Predicate, verb_at: Size, subjects: Deposits }

fn inversion(rest: [Word]) -> Inversion? {
  start = try place_size(rest)
  if rest[start - 1].text == "underneath" { return none }
  objects = try whole_list_after_phrase(rest[start..])
  size = start + objects.size
  verb_at = size + aside_size(rest[size..])
  if gives_unit(rest[size..]) or text_at(rest, verb_at) is not "is" | "are" | "lies" | "lie" {
    return none
  }

  Inversion {
    said: Predicate { verb: try verb(rest), objects: objects.numbers, size },
    verb_at,
    subjects: try objects_in(rest[verb_at + 1..]),
  }
}

fn Reader.read_inversion(edit self, sentence: [Word]) -> Bool {
  rest = sentence[@at..]
  Inversion { said, verb_at, subjects } = inversion(rest) else return false
  if not opens_clause(sentence[..@at]) or (@cues.is_paired and subjects.numbers.size > 1) {
    return false
  }

  @reading.add(subjects.numbers, said)
  @read_remarks(rest[..said.size])
  @read_aside(said.objects, sentence, @at + said.size, @at + verb_at)
  @read_remarks(rest[verb_at + 1..=verb_at + subjects.size])
  @end_statement(@at + verb_at + 1 + subjects.size, subjects.numbers)
  @topic.clear()  // What comes next could be about either deposit.
  if subjects.numbers.size == 1
      and text_at(sentence, @at) == ","
      and vocabulary.articles.has(text_at(sentence, @at + 1)) {
    _ = @read_participle(subjects.numbers, sentence, @at)
  }

  true
}

// Whether these words go on to say what so many subjects are.
fn starts_description(rest: [Word], subject_count: Size) -> Bool {
  match text_at(rest, 0) {
    ":" => true
    "is" | "was" => subject_count == 1
    "are" | "were" => subject_count > 1
    else => false
  }
}

// Reads the rest of "11 is a posthole cutting 10". The subjects end at `start`.
fn Reader.read_participle(edit self, subjects: [Text], sentence: [Word], start: Size) -> Bool {
  if @is_denied or (@cues.is_paired and subjects.size > 1) { return false }
  (at, said) = participle(subjects, sentence, start) else return false
  @add_at(subjects, said, sentence, start, at)
  if not said.counts() { @note_described(sentence) }
  @end_statement(at + said.size, said.last_named())
  @topic = subjects
  true
}

// Finds "cutting 10" and its position, in a description that runs on from `start`.
fn participle(subjects: [Text], sentence: [Word], start: Size) -> (Size, Predicate)? {
  numbering = Numbering.of(subjects)
  verb_at = start + aside_size(sentence[start..])
  var at = start, is_denied = false
  while sentence.get(at) is some(word) {
    if vocabulary.participle_sense(word.text) is some(sense) {
      if is_denied or leads_to_adjective(sentence[..at]) { return none }
      span = word.span
      found = Verb { sense, span, phrase: span, size: 1 }
      said = try predicate_with(found, subjects, sentence[at..])
      return (at, Predicate { ..said, objection: objection_to_participle(sentence, start, at) })
    }

    is_denied = vocabulary.is_denial(word.text) or (is_denied and word.text != "but")
    other_end = numerals.end_of_other(sentence, at, numbering)
    if other_end is none and at != verb_at and changes_subject(sentence, at) { return none }
    at = other_end else (at + 1)
  }

  none
}

// As the words before "underlying" do in "11 is a hole in the underlying layer 10".
fn leads_to_adjective(run: [Word]) -> Bool {
  last = run.last_where(word => not word.text.ends_with("ly"))?.text else return false
  vocabulary.determiners.has(last)
    or vocabulary.sure_prepositions.has(last)
    or vocabulary.places.has(last)
}

// Whether a description could be about something else from this word on, as it is in "6 is sand
// with a slab", "6 is sand and has a slab" and "6 is sealed by a slab".
fn changes_subject(sentence: [Word], at: Size) -> Bool {
  (before, word) = (text_at(sentence, at - 1), sentence[at].text)
  match word {
    "with" | "containing" | ";" | "which" | "that" | "where" | "while" | "whereas" | "because" =>
      true
    "is" | "was" | "are" | "were" => before is not "," | "and" | "but" | ":"
    _ if numerals.could_be_listed(sentence[at]) => true
    _ if vocabulary.phrase_starting(sentence[at..])?.words is some([_, "by"]) => true
    _ if vocabulary.articles.has(before) or vocabulary.sure_prepositions.has(before) => false
    else => vocabulary.sure_verbs.has(word)
      or word is "lies" | "lay" | "sits" | "rests"
      or contains_person(sentence[at..].first_items(2))
      or verb(sentence[at..])?.is_singular == true
  }
}
