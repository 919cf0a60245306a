// Finding the deposits that a sentence is about, whether or not it states anything of them.
part of grammar

// The deposits at this position, if they open a clause. In "Sample 3 lies under 9", 3 doesn't.
fn subjects_at(unread: [Word], at: Size) -> Deposits? {
  if not opens_clause(unread[..at]) { return none }
  subjects = try whole_list(unread[at..])
  after = after_remarks(unread[at + subjects.size..])
  if is_tail(unread[..at], subjects, after) { none } else { subjects }
}

// Whether these deposits only finish another list, as in "The fills of 3 and 4 lie under 9".
fn is_tail(before: [Word], listed: Deposits, after: [Word]) -> Bool {
  last = before.find_last_where(word => word.text is not "," | "and" | "-" | "–") else return false
  (head, joiners) = (before[..=last], before[last + 1..])
  joiner = joiners.last()?.text else return false
  is_several = listed.numbers.size > 1
  needs_several = vocabulary.plural_verbs.has(text_at(after, 0))
  if head[last].is_number() { return joiner != "," or is_several or needs_several }

  // A remark can end a clause as well as an item, so after one it takes more to show a list.
  bare = words.before_remarks(head)
  if bare.last()?.is_number() != true or gives_unit(head[bare.size..]) { return false }
  if needs_several and not is_several { return true }
  if joiners.size > 1 or sets_scene(bare) { return false }
  match joiner {
    "and" => starts_with_plural_verb(after) and ends_with_item(bare)
    "," => is_several and (listed.has_remark or ends_with_item(bare))
    else => false
  }
}

// "The fills of 3" and "Samples 3" read like the start of a list, but "We dug 3" is a whole clause.
fn ends_with_item(run: [Word]) -> Bool {
  before = run[..run.size - 1].last_where(word => not vocabulary.deposit_nouns.has(word.text))
    else return true
  vocabulary.ends_clause(before.text)
    or vocabulary.sure_prepositions.has(before.text)
    or vocabulary.other_numbered_things.has(before.text)
}

// Reads the number in "20 is a lens of ash", "20: ash" or "Layer 20".
fn described_in(sentence: [Word]) -> Deposits? {
  subjects = try whole_list(sentence)
  next = text_at(sentence, subjects.size)
  is_heading = next is "" | "." and vocabulary.deposit_nouns.has(sentence[0].text)
  if is_heading or next == ":" {
    // "Cuts 5 and 6" is a phrase with no subject.
    return if subjects.ends[0] == 2 and may_follow_verb(sentence, subjects) {
      none
    } else {
      subjects
    }
  }

  // In "9 (shell) and 10 is ash", 10 starts a clause of its own.
  if vocabulary.description_verbs.has(next) and not subjects.has_remark { subjects } else { none }
}

// The deposit that the sentence starts with, if that alone is the subject of its first clause.
pub fn opening_subject(sentence: [Word]) -> Text? {
  named = try whole_list(sentence)
  name = sentence[..named.size]
  is_name = named.numbers.size == 1
    and not may_follow_verb(sentence, named)
    and not goes_either_way(sentence)
    and not contains_verb_or_person(name)
    and not vocabulary.is_guess(name)
    and every at in 0..name.size { numerals.end_of_sure_other(sentence, at) is none }

  is_subject = described_in(sentence) is not none or makes_subject(sentence[named.size..])
  if is_name and is_subject { named.numbers[0] } else { none }
}

// What's missing from the front of a sentence: "13" from "Cuts 5", "13 is" from "Sealed by 8", or
// "13:" from "Cuts 5 and 6 go through it". There a subject alone would make a verb of a possible
// noun, and the colon lets `has_other_subject_after_colon` withhold the statement.
pub type Gap = subject | subject_and_verb | subject_and_colon

// This is none unless the sentence starts with a phrase that has no subject.
pub fn opening_gap(sentence: [Word]) -> Gap? {
  var at: Size = 0
  while vocabulary.phrase_starting(sentence[at..]) is none {
    if not vocabulary.leads_to_verb(text_at(sentence, at)) { return none }
    at += 1
  }

  phrase = try vocabulary.phrase_starting(sentence[at..])
  (lead, after) = (sentence[..at], sentence[at + phrase.words.size..])

  // "Both lie under 8" has a subject, and "In cut 4" has a noun.
  if text_at(lead, 0) is "both" | "all" | "are" | "were" | "to" or text_at(lead, at - 1) == "in" {
    return none
  }

  if text_at(after, 0) == ":" { return none }
  if lead.any(word => vocabulary.is_possible_verb(word.text)) { return :subject }
  if goes_either_way(sentence) or tells_of_digging(sentence) or described_in(sentence) is not none {
    return none
  }

  match phrase.words {
    ["cut" | "fill" | "cap" | "cover" | "seal"] if is_noun_at_opening(sentence[at..]) => none
    ["cuts" | "fills"] if whole_list(after)?.numbers.size == 1 => :subject
    ["cut" | "cuts" | "fills"] if opens_own_clause(phrase, after) => none
    _ if may_name_list(sentence) => :subject_and_colon
    _ if not phrase.needs_verb() => :subject
    _ if opens_own_clause(phrase, after) or introduces_clause(sentence[at..], after) => none
    _ if lead.all(word => vocabulary.fillers.has(word.text)) => :subject_and_verb
    else => :subject
  }
}

// Whether the words after an opening phrase go on to a verb, as in "The fill of 4 is dark" and
// "Under the slab we found bone".
fn opens_own_clause(phrase: vocabulary.Phrase, after: [Word]) -> Bool {
  listed = whole_list_after_phrase(after) else Deposits {}
  rest = after[listed.size..]
  if objects_in(after) is none {
    return (listed.size > 0 and makes_subject(rest))
      or clause_has_singular_verb(rest)
      or contains_verb_or_person(first_clause(rest))
  }

  // In "Cuts 4 and 5 is ash", the verb is 5's alone.
  is_next_clause = clause_has_singular_verb(rest[aside_size(rest)..])
    and after[..listed.size].any(word => word.text == "and")
    and not (phrase.is_fill_of() or phrase.is_place())
  makes_subject(rest) and not is_next_clause
}

// Whether an opening phrase is about what comes after it, as in "Under 8, the sand is wet" and
// "Over 200 sherds".
fn introduces_clause(rest: [Word], after: [Word]) -> Bool {
  if places_next_clause(rest) { return true }
  is_over = rest[0].text == "over" and not after.is_empty()
  if is_over and is_count(rest, 1) and measurements.end_of(rest, 1) is none { return true }

  next = after_remarks(after[first_clause(after).size..])
  if text_at(next, 0) != "," or starts_with_possible_verb(next[1..]) { return false }
  clause = first_clause(next[1..])
  contains_person(clause.first_items(2))
    or clause_has_singular_verb(clause)
    or (contains_verb_or_person(clause) and not contains_person(clause))
}

// The deposits that are the subject of any clause, even in a guess or a denial. Missing one could
// give a sentence to the wrong deposit, so a number that could be either is kept.
pub fn subjects_in(sentence: [Word]) -> List<Text> {
  var found = described_in(sentence)?.numbers else [], at: Size = 0
  if opening_subject(sentence) is some(deposit) { found.push(deposit) }
  while sentence.get(at) is some(word) {
    if inversion(sentence[at..]) is some(inverted) {
      found.extend(inverted.subjects.numbers)
      at += inverted.verb_at + 1 + inverted.subjects.size
    } else if numerals.end_of_sure_other(sentence, at) is some(end) {
      at = end
    } else if word.is_number() and whole_list(sentence[at..]) is some(listed) {
      found.extend(listed.numbers.last_items(subject_count(sentence, at, listed)))
      at += listed.size
    } else {
      at += 1
    }
  }

  found
}

// How many of the deposits that are listed from this number on are subjects, counted from the last.
fn subject_count(sentence: [Word], at: Size, listed: Deposits) -> Size {
  (before, after) = (sentence[..name_start(sentence, at)], sentence[at + listed.size..])
  if starts_with_which_and_verb(after) { return 1 }

  // In "To the north layer 14 is thick", a place runs on into a subject.
  if at - before.size > 1 and sets_scene(before) and makes_subject(after) {
    return listed.numbers.size
  }

  // The last of some objects can start a clause, as in "3 cuts 4 and 5 is ash".
  follows_phrase = any size in 1..=min(before.size, 2) {
    phrase_size(before.last_items(size)) == size
  }

  last = text_at(before, before.size - 1)
  may_open_clause = vocabulary.ends_clause(last) or last == "as"
  if follows_phrase or (vocabulary.sure_prepositions.has(last) and not may_open_clause) {
    starts_clause = listed.numbers.size > 1
      and makes_subject(after)
      and (follows_phrase or not starts_with_plural_verb(after))
    return if starts_clause { 1 } else { 0 }
  }

  is_first =
    comes_first(sentence[..at]) and (sentence[0].text != "cut" or is_noun_at_opening(sentence))
  is_subject = sentence[at].is_implied()
    or makes_subject(after)
    or (text_at(after, 0) == ":" and opens_clause(before))
    or ((is_first or ends_with_inverted_verb(before))
      and not is_count(sentence, at + listed.size - 1))
  if is_subject { listed.numbers.size } else { 0 }
}

// Where "the grey ash layer 14" starts, given the position of its number.
fn name_start(sentence: [Word], number_at: Size) -> Size {
  var start = if text_at(sentence, number_at - 1) is "cut" | "fill" {
    number_at - 1
  } else {
    number_at
  }

  while start > 0 and is_description(sentence[start - 1..]) { start -= 1 }

  // The words before a bare number are no part of its name, as in "In section I think 14 is ash".
  is_bare = sentence[number_at].kind is :number
    and not vocabulary.deposit_nouns.has(text_at(sentence, number_at - 1))
  if is_bare or contains_verb_or_person(sentence[start..number_at]) { number_at } else { start }
}

// Whether a number after these words heads its sentence, as in "(14) Sand" or "Pit 14, shallow".
fn comes_first(before: [Word]) -> Bool {
  before.all(word => {
    vocabulary.articles.has(word.text)
      or vocabulary.deposit_nouns.has(word.text)
      or vocabulary.hedging_adverbs.has(word.text)
  })
}

// As "Beside it is", "There is" and the "Is" of a question do, but not "The depth is".
fn ends_with_inverted_verb(run: [Word]) -> Bool {
  lead = before_verb(run)
  if not run[lead.size..].any(word => vocabulary.is_possible_verb(word.text)) { return false }
  if text_at(lead, lead.size - 1) is "" | "there" | "here" | "so" { return true }
  opener = lead.find_last_where(word => vocabulary.ends_clause(word.text))
  for at in (if opener is some(found) { found + 1 } else { 0 })..lead.size {
    word = lead[at].text
    if vocabulary.sure_prepositions.has(word) or phrase_size(lead[at..]) is not none { return true }
    if not vocabulary.leads_to_verb(word) { break }
  }

  false
}

// Whether this number is like the ones in "3 burnt sherds", "2 or 3 pits" and "1 sherd".
fn is_count(sentence: [Word], at: Size) -> Bool {
  if sentence[at].kind is not :number or vocabulary.deposit_nouns.has(text_at(sentence, at - 1)) {
    return false
  }

  joint = text_at(sentence, at + 1)
  if joint == "or" or vocabulary.amount_joints.has(joint) {
    return sentence.get(at + 2)?.is_numeric() == true
  }

  after = sentence[at + 1..]
  for place, word in after {
    is_counted = word.kind is :word
      and not vocabulary.followers.has(word.text)
      and not vocabulary.sure_prepositions.has(word.text)
      and not vocabulary.articles.has(word.text)
    if not is_counted { break }
    if place > 0 and vocabulary.plural_verbs.has(word.text) { return true }
    if word.text.ends_with("s") or sentence[at].text == "1" {
      // It's a verb in "14 wedges out".
      return text_at(after, place + 1) is not "out" | "off" | "away" | "into" | "the" | "a"
    }
  }

  false
}
