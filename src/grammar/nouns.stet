// Telling the noun "cut" or "fill" from the verb, by the words beside it. How much it takes to show
// a noun depends on what the answer decides, so there's a function for each decision:
// - `Reader.is_noun_after_joiner`: whether a sentence carries on with another statement.
// - `is_noun_at_opening`: whether a sentence has a subject of its own, and so borrows none.
// - `is_noun_in_passing`: whether a phrase before a deposit stays out of italics.
// - `is_noun_on_second_look`: whether a phrase anywhere in a sentence that states nothing does.
// `may_follow_verb` and `goes_either_way` find the openings where there's no telling.
part of grammar

// Whether the words after this one name another deposit, as in "3 cuts 4 and the fill of 5" or
// "Pit 3: fills 4 and 5".
fn Reader.is_noun_after_joiner(self, sentence: [Word]) -> Bool {
  // In "14 lies under layer 9 and cut 10", "cut" may be no verb at all.
  if sentence[@at].text == "and"
      and text_at(sentence, @at + 1) is "cut" | "fill"
      and text_at(sentence, @at + 2) is not "by" | "into" | "of" {
    return true
  }

  phrase = vocabulary.phrase_starting(sentence[@at + 1..]) else return false
  if phrase.is_fill_of() { return not @is_describing }
  phrase.words is ["fills"] and lists_fills(sentence, @at + 1)
}

// As the first word is in "Cut marks on a bone", "Cut 5, a posthole" and "Fill 3 in the north".
fn is_noun_at_opening(rest: [Word]) -> Bool {
  objects = objects_in(rest[1..]) else return true
  after = after_remarks(rest[1 + objects.size..])
  rest[0].text == "fill"
    or (rest[1].is_number() and text_at(after, 0) is "," | ":" | "-" | "–" | "—")
}

// Whether this word is like "fill" in "We emptied fill 3", and not like "cuts" in "The pit cuts 3".
fn is_noun_in_passing(sentence: [Word], at: Size) -> Bool {
  (before, word) = (text_at(sentence, at - 1), sentence[at].text)
  if not vocabulary.deposit_nouns.has(word) { return false }
  if vocabulary.articles.has(before) or text_at(sentence, at + 1) == "of" { return true }
  if sentence.get(at + 1)?.is_numeric() != true { return false }
  is_plural = word.ends_with("s")
  if whole_list(sentence[at..]) is some(named) {
    if is_plural and named.numbers.size == 1 { return false }
    after = sentence[at + named.size..]
    if opens_clause(sentence[..at]) and clause_has_sure_verb(after[aside_size(after)..]) {
      return true
    }
  }

  if at == 0 or vocabulary.leads_to_verb(before) { return false }
  word == "fill"
    or vocabulary.sure_prepositions.has(before)
    or before.ends_with("ed")
    or before.ends_with("ing")
    or vocabulary.recording_verbs.has(before)
    or not (is_plural or vocabulary.deposit_nouns.has(before) or before.ends_with("s"))
}

// Whether this is a "cut" or a "fill" that only names a deposit.
fn is_noun_on_second_look(sentence: [Word], at: Size, is_in_entry: Bool) -> Bool {
  phrase = vocabulary.phrase_starting(sentence[at..]) else return false
  if phrase.is_fill_of() { return names_fill_of(sentence, at, phrase) }
  if phrase.words is not ["cut" | "cuts" | "fill" | "fills"] { return false }
  is_numbered =
    sentence.get(at + 1)?.is_number() == true and measurements.end_of(sentence, at + 1) is none
  if is_numbered {
    names_numbered_deposit(sentence, at, is_in_entry)
  } else {
    names_unnumbered_deposit(sentence, at)
  }
}

// As in "Cut 5 is beside 6".
fn names_numbered_deposit(sentence: [Word], at: Size, is_in_entry: Bool) -> Bool {
  named = whole_list(sentence[at..]) else panic("a noun and a number are a name")
  (word, after) = (sentence[at].text, sentence[at + named.size..])

  // It's a verb in "cuts 5 deeply", and in "Cuts 5 and 6 is ash".
  is_verb = if named.numbers.size == 1 {
    word.ends_with("s")
  } else {
    clause_has_singular_verb(after_remarks(after))
  }

  if is_verb { return false }
  is_noun_in_passing(sentence, at)
    or makes_subject(after)
    or text_at(after, 0) == ":"
    or (at == 0 and (word == "fill" or not is_in_entry))
}

// As in "The fill of 4 is dark" and "We sieved the upper fill of 4".
fn names_fill_of(sentence: [Word], at: Size, phrase: vocabulary.Phrase) -> Bool {
  var start = at
  while start > 0
      and not vocabulary.articles.has(sentence[start].text)
      and sentence[start - 1].kind is :word {
    start -= 1
  }

  before = text_at(sentence, start - 1)
  if vocabulary.sure_prepositions.has(before) and before is not "as" | "of" { return true }
  not sentence[..at].any(word => word.is_number() or word.text is "it" | "this")
    and (opens_own_clause(phrase, sentence[at + phrase.words.size..])
      or (before.ends_with("ed") and before != "formed")
      or vocabulary.recording_verbs.has(before))
}

// As in "its fill" and "5 is a pit fill beside 6". The verb has a subject or an object.
fn names_unnumbered_deposit(sentence: [Word], at: Size) -> Bool {
  (before, word, next) = (text_at(sentence, at - 1), sentence[at].text, text_at(sentence, at + 1))
  resumed = text_at(sentence, end_of_insertion(sentence, at + 1))
  if resumed != next and resumed is "of" | "into" | "through" | "by" { return false }
  if vocabulary.determiners.has(before) or next == "of" or vocabulary.plural_verbs.has(next) {
    return true
  }

  if before is "is" | "was" | "are" | "were" { return word != "cut" }
  if before_verb(sentence[..at]).last() is some(last)
      and (last.is_numeric() or last.text is "it" | "this" | "which" | "that" | ")" | "," | "and") {
    return false
  }

  is_direction =
    word.starts_with("cut") and next is "in" | "from" | "across" | "along" | "to" | "at"
  is_at_break(sentence[at + 1..])
    or vocabulary.is_possible_verb(next)
    or next.ends_with("ed")
    or (next.ends_with("ing") and not next.ends_with("thing") and next != "underlying")
    or (vocabulary.sure_prepositions.has(next) and not is_direction)
}

// Passes over "(wet)", ", in the north,", "20 cm down" or "deeply", if one is at this position.
fn end_of_insertion(sentence: [Word], start: Size) -> Size {
  rest = sentence[start..]
  if measurements.end_of(sentence, start) is some(end) {
    return if vocabulary.sure_prepositions.has(text_at(sentence, end)) { end } else { end + 1 }
  }

  if text_at(rest, 0) == "," and rest[1..].find_where(word => word.text == ",") is some(size) {
    return start + size + 2
  }

  if text_at(rest, 0).ends_with("ly") { start + 1 } else { start + words.remark_size(rest) }
}

// Whether the noun in this opening name could be a verb, as in "Pit cuts 5" or "Fills 2 and 3".
fn may_follow_verb(sentence: [Word], named: Deposits) -> Bool {
  text_at(sentence, named.ends[0] - 2) is "cuts" | "fills"
    and (named.numbers.size == 1 or text_at(sentence, named.size) is "" | ".")
}

// "Fills 2 and 3" could say what a deposit fills, or what its fills are.
pub fn goes_either_way(sentence: [Word]) -> Bool {
  if text_at(sentence, 0) is not "cut" | "fill" | "fills" { return false }
  listed = whole_list(sentence[1..]) else return false
  var rest = after_remarks(sentence[1 + listed.size..])
  while rest.first() is some(word) and (word.kind is not :word or word.text == "and") {
    rest = after_remarks(rest[1..])
  }

  rest.is_empty()
}
