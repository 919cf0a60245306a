// Where the clauses of a sentence, and the asides in them, start and end.
part of grammar

// Whether a statement can start after these words.
fn opens_clause(before: [Word]) -> Bool {
  last = before.last() else return true
  rest = before[..before.size - 1]
  match last.text {
    "that" => affirms(rest)
    "but" => not ends_with_all(rest)
    else => vocabulary.clause_openers.has(last.text)
  }
}

// "The section shows" does, but not "we hope to show", nor the order "Confirm".
fn affirms(run: [Word]) -> Bool {
  (before, last) = (text_at(run, run.size - 2), text_at(run, run.size - 1))
  vocabulary.affirmations.has(last)
    and not vocabulary.hedges.has(before)
    and not (run.size == 1 and last is "show" | "confirm")
}

// After "everything" or "all the layers", "but" makes an exception.
fn ends_with_all(run: [Word]) -> Bool {
  run.last_where(word => word.text != "the" and not vocabulary.deposit_nouns.has(word.text))?.text
    is some("all" | "every" | "everything" | "each" | "any" | "anything")
}

// The words before the first that ends a clause. "Here" can open one, but doesn't in "5 here is
// ash".
fn first_clause(rest: [Word]) -> [Word] {
  for at, word in rest {
    if vocabulary.ends_clause(word.text) and not (at == 0 and word.text == "here") {
      return rest[..at]
    }
  }

  rest
}

// Whether a clause ends just before these words.
fn is_at_break(rest: [Word]) -> Bool {
  next = rest.first() else return true
  (next.kind is :mark or first_clause(rest).is_empty()) and not is_measure(rest)
}

// Whether these words are like "under 5 there are stones" or "under 5, the sand is wet".
fn places_next_clause(rest: [Word]) -> Bool {
  start = place_size(rest) else return false
  listed = whole_list_after_phrase(rest[start..]) else return false
  after = rest[start + listed.size..]
  clause = first_clause(if text_at(after, 0) == "," { after[1..] } else { after })
  contains_person(clause)
    or (clause.size > 0 and clause[1..].any(word => vocabulary.sure_verbs.has(word.text)))
}

// Whether the number that ends these words says where or when, as in "trench 2" or "In 1998".
fn sets_scene(run: [Word]) -> Bool {
  opener = run.find_last_where(word => vocabulary.ends_clause(word.text))
  first = text_at(run, if opener is some(at) { at + 1 } else { 0 })
  noun = text_at(run, run.size - 2)
  vocabulary.sure_prepositions.has(first)
    or vocabulary.places.has(first)
    or (vocabulary.labels.has(noun) and not noun.ends_with("s"))
}

// Counts the words of ", a lens of ash," or "(10 cm of ash)", if one comes first.
fn aside_size(rest: [Word]) -> Size {
  remark = words.remark_size(rest)
  if remark > 0 { return remark }
  closer = match (text_at(rest, 0), text_at(rest, 1)) {
    ("(", _) => ")"  // Its brackets don't balance.
    (",", next) if vocabulary.articles.has(next) => ","
    (",", _) if vocabulary.phrase_starting(rest[1..])?.words is some([.., "fill", "of"]) => ","
    else => return 0
  }

  if rest[1..].find_where(word => word.text == closer) is some(size) { size + 2 } else { 0 }
}

// Counts the words of ", which is ash,", if they come first.
fn relative_size(rest: [Word]) -> Size {
  if not words.starts_with(rest, [",", "which"]) { return 0 }
  if rest[1..].find_where(word => word.text == ",") is some(size) { size + 2 } else { 0 }
}

fn after_remarks(rest: [Word]) -> [Word] { rest[words.remark_size(rest)..] }
