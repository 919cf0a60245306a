// Searching for a verb. The start of each name says where the function looks:
// - `starts_with_` looks at the first words, past any such as "directly".
// - `clause_has_` looks as far as the end of the first clause.
// - `reaches_verb_past_` looks further, over something that would end the clause.
// - `contains_` looks at all the words that it's given.
// The rest says which verbs count, and vocabulary.stet lists the sure, likely and possible ones. To
// ask whether a number is the subject of what comes next, call `makes_subject`.
part of grammar

// Whether these words make a subject of the number before them, as "probably cuts 9" and "in the
// north is wet" do.
fn makes_subject(after: [Word]) -> Bool {
  rest = after[max(aside_size(after), relative_size(after))..]
  if starts_with_possible_verb(rest) { return true }
  clause = first_clause(rest)
  first = text_at(clause, 0)
  (vocabulary.followers.has(first)
      or vocabulary.sure_prepositions.has(first)
      or first.ends_with("ly"))
    and (reaches_verb_past_asides(rest)
      or (contains_verb_or_person(clause) and not contains_person(clause)))
}

// A phrase of order counts too, but not "fills" in "2 fills were seen", or "below" in "below: 12".
fn starts_with_possible_verb(rest: [Word]) -> Bool {
  for at, word in rest {
    if vocabulary.is_possible_verb(word.text) and text_at(rest, at - 1) != "in" { return true }
    if vocabulary.phrase_starting(rest[at..]) is some(phrase) {
      next = rest.get(at + phrase.words.size) else return false
      return next.kind is not :mark and not vocabulary.plural_verbs.has(next.text)
    }

    if not vocabulary.leads_to_verb(word.text) { break }
  }

  false
}

// As "lie under 7" and "contain bone" do.
fn starts_with_plural_verb(rest: [Word]) -> Bool {
  if verb(rest) is some(found) { return not found.is_singular }
  vocabulary.plural_verbs.has(text_at(rest, 0))
}

// As ", which overlies 15" does, but not ", which we dug".
fn starts_with_which_and_verb(after: [Word]) -> Bool {
  rest = after_remarks(after)
  at = if text_at(rest, 0) == "," { 1 } else { 0 }
  text_at(rest, at) == "which" and starts_with_possible_verb(rest[at + 1..])
}

// Finds "is", "was" or a singular phrase of order, as in "in the north overlies 6".
fn clause_has_singular_verb(rest: [Word]) -> Bool {
  for at, word in first_clause(rest) {
    if word.text is "is" | "was" or (verb(rest[at..]) is some(found) and found.is_singular) {
      return true
    }
  }

  false
}

// "Here are empty" has one, but in "sherds were found" the verb is about what was counted.
fn clause_has_plural_verb(rest: [Word]) -> Bool {
  clause = first_clause(rest)
  at = clause.find_where(word => vocabulary.plural_verbs.has(word.text)) else return false
  first = clause[0].text
  clause_has_sure_verb(clause)
    and (at == 0 or vocabulary.followers.has(first) or vocabulary.fillers.has(first))
}

// Whether these words are like "here contains bone". In "in the part we have dug", the verb has a
// subject of its own.
fn clause_has_sure_verb(rest: [Word]) -> Bool {
  clause = first_clause(rest)
  end = clause.find_where(word => vocabulary.sure_verbs.has(word.text)) else return false
  not contains_person(clause[..=end])
}

// "In the north slopes down" has one, but "on the slopes" doesn't.
fn clause_has_likely_verb(rest: [Word]) -> Bool {
  clause = first_clause(rest)
  any at in 1..clause.size {
    vocabulary.likely_verbs.has(clause[at - 1].text)
      and not vocabulary.articles.has(text_at(clause, at - 2))
      and not vocabulary.sure_prepositions.has(text_at(clause, at - 2))
  }
}

// Whether these words are like "in the north (wet) is ash" or ", which is ash, overlies 6".
fn reaches_verb_past_asides(rest: [Word]) -> Bool {
  var part = rest
  while not (clause_has_singular_verb(part)
      or clause_has_sure_verb(part)
      or clause_has_likely_verb(part)) {
    after = part[first_clause(part).size..]
    size = max(aside_size(after), relative_size(after))
    part = after[size..]

    // A verb that comes after a new subject is that subject's.
    if size == 0 or name_size(part, is_first: true) is not none { return false }
  }

  true
}

// Whether these words are like "with ash and bone lies under 7". In "with a sharp edge and is wet",
// the verb belongs to the first subject.
fn reaches_verb_past_with(after: [Word], place: Place) -> Bool {
  var part = if place is :past_remark { after_remarks(after) } else { after }
  if text_at(part, 0) != "with" { return false }
  while not reaches_verb_past_asides(part) and lacking_subjects(part) == 0 {
    part = after_remarks(part[first_clause(part).size..])
    if text_at(part, 0) is not "," | "and" { return false }
    part = part[1..]
    starts_clause = verb(part) is not none
      or vocabulary.sure_verbs.has(text_at(part, 0))
      or vocabulary.likely_verbs.has(text_at(part, 0))
      or name_size(part, is_first: true) is not none
    if starts_clause or text_at(part, 0) is "and" | "it" { return false }
  }

  true
}

// Whether these words have a possible verb, or a person to be the subject of one.
fn contains_verb_or_person(run: [Word]) -> Bool {
  contains_person(run) or any at, word in run {
    vocabulary.is_possible_verb(word.text)
      and word.text != "cut"
      and not vocabulary.articles.has(text_at(run, at - 1))
      and not vocabulary.sure_prepositions.has(text_at(run, at - 1))
  }
}

// One that comes last is no subject, as in "trench I".
fn contains_person(run: [Word]) -> Bool {
  any at in 1..run.size {
    vocabulary.persons.has(run[at - 1].text) and run[at].kind is :word
  }
}

// These words, less any such as "is not directly" at their end.
fn before_verb(run: [Word]) -> [Word] {
  last = run.find_last_where(word => not vocabulary.leads_to_verb(word.text)) else return run[..0]
  run[..=last]
}
