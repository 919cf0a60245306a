// Telling deposits that are only alike, or that share a measurement, from those that are one.
// A *respect* is a phrase such as "in colour", which says how they're alike.
part of grammar

// Whether the statement of sameness from here to `end` only compares its deposits.
fn Reader.is_likeness(self, sentence: [Word], end: Size) -> Bool {
  // A statement that carries a sentence on starts with its joiner.
  start = if sentence[@at].text is "," | ":" | "and" | "but" { @at + 1 } else { @at }
  statement = sentence[start..end + words.remark_size(sentence[end..])]
  ends_with_respect(sentence[@read_to..start], has_new_subject: start == @at)
    or is_followed_by_respect(after_remarks(sentence[end..]))
    or (@cues.measured_from is some(offset) and offset <= sentence[start].span.start)
    or any at, word in statement { word.text == "(" and starts_with_respect(statement[at..]) }
}

// As a statement is by "in colour", or by "and 5 in colour".
fn is_followed_by_respect(rest: [Word]) -> Bool {
  if starts_with_respect(rest) { return true }
  joiner = rest.find_where(word => word.text is not "," | "and" | "&") else return false
  listed = whole_list(rest, joiner) else return false
  past_list = after_remarks(rest[listed.size..])
  starts_with_respect(past_list)
    and not makes_subject(past_list)
    and not measurements.starts_with_unit(past_list)
}

// As ", at least in colour" and ", but only in colour" do, but not ", but in places it's thin".
fn starts_with_respect(rest: [Word]) -> Bool {
  at = rest.find_where(word => {
    not is_pause(word) and word.text is not "but" | "only" | "at" | "least" | "too" | "here"
  }) else return false

  text_at(rest, at - 1) != "but" and is_respect(rest[at..])
}

// As "In colour and feel, however," does. So does "Alike in colour," before a new subject, but in
// "9 is sand rich in shell, the same as 4" the phrase is part of a description.
fn ends_with_respect(run: [Word], has_new_subject: Bool) -> Bool {
  [.., pause] = run else return false
  if not is_pause(pause) { return false }
  var head = words.before_remarks(run[..run.size - 1]), must_open = not has_new_subject
  while head.last() is some(word) and word.text != ";" {
    at = head.size - 1
    if phrase_size(run[at..]) is not none { break }
    if word.text == "in" {
      is_inches = at > 0 and measurements.end_of(run, at - 1) is not none
      return (opens_clause(run[..at]) or not must_open)
        and not (is_inches or contains_verb_or_person(run[at..]))
        and is_respect(run[at..])
    }

    if vocabulary.ends_clause(word.text) and word.text != "and" { must_open = true }
    head = words.before_remarks(run[..at])
  }

  false
}

fn is_pause(word: Word) -> Bool { word.text is "," | ":" | "(" | ")" | "-" | "–" | "—" }

// Whether an "in" phrase comes first, and names anything but a place.
fn is_respect(rest: [Word]) -> Bool {
  if text_at(rest, 0) != "in" or text_at(rest, 1) == "which" { return false }
  for at in 1..rest.size {
    word = rest[at].text
    if vocabulary.shared_qualities.has(word) { break }
    if names_place(rest, at) { return false }
    if at > 1
        and word != "of"
        and (vocabulary.ends_clause(word) or vocabulary.sure_prepositions.has(word)) {
      break
    }
  }

  true
}

// A word such as B2 does. "Area" does in "in area C" and "in this area", but not in "in area".
fn names_place(phrase: [Word], at: Size) -> Bool {
  word = phrase[at]
  if vocabulary.shared_qualities.has(text_at(phrase, at + 1)) { return false }
  if word.text is "area" | "part" {
    return text_at(phrase, at - 1) is not "in" | "surface" or not is_at_break(phrase[at + 1..])
  }

  vocabulary.names_compass_point(word.text)
    or vocabulary.site_places.has(word.text)
    or (word.kind is :word and word.text.bytes is [_, '0'..='9', ..] | [_, _, '0'..='9', ..])
}

// The offset of the first colon whose label has a size, a unit or pH.
fn measured_from(sentence: [Word]) -> Size? {
  last = try sentence.find_last_where(word => word.text == ":")
  var is_measured = false
  for at, word in sentence[..=last] {
    if word.text == ":" and is_measured { return word.span.start }
    is_measured = word.text != ";" and (is_measured or names_measure(sentence, at))
  }

  none
}

// The "deep" of "deep sondage" doesn't, and nor does the M of "trench M".
fn names_measure(sentence: [Word], at: Size) -> Bool {
  word = sentence[at].text
  if vocabulary.measurement_labels.has(word) { return true }
  if sentence[at].kind is :figure {
    return measurements.end_of(sentence, at) == at + 1 and not is_time(word)
  }

  is_letter_name = word is "g" | "l" | "m"
    and sentence.get(at - 1)?.kind == :word
    and text_at(sentence, at - 1) != "in"
  (vocabulary.sizes_after_amount.has(word) or vocabulary.possible_units.has(word))
    and not is_time(word)
    and not is_letter_name
    and (vocabulary.sure_units.has(word)
      or text_at(sentence, at - 1) == "in"
      or sentence.get(at - 1)?.is_numeric() == true
      or sentence.get(at + 1)?.kind != :word)
}

fn is_time(word: Str) -> Bool { word.trim_chars(clock_digits) is "am" | "pm" }

const clock_digits = ascii_set("0123456789.:")
