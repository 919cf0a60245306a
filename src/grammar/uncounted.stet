// Finding the phrases that state nothing, but that the writer may have meant as statements. These
// decide a warning and not a link, so a phrase that could be either is kept.
part of grammar

// Such a phrase, if one starts at this position.
fn apparent_phrase(sentence: [Word], at: Size) -> Span? {
  if is_apparent_sameness(sentence, at) { return words.span_of(sentence[at..at + 2]) }
  end = at + (try phrase_size(sentence[at..]))
  is_apparent = if text_at(sentence, end) == ":" {
    not ends_caption(sentence[..end]) or leads_to_deposit(sentence, end + 1)
  } else {
    has_unspaced_list(sentence, end)
      or is_between_deposits(sentence, at, end)
      or is_inverted(sentence, end)
      or (leads_to_deposit(sentence, end) and not is_noun_in_passing(sentence, end - 1))
  }

  if is_apparent { words.span_of(sentence[at..end]) } else { none }
}

// Whether these words are like "See below" or "Pit fill", whose last needs no deposit after it.
fn ends_caption(run: [Word]) -> Bool {
  [.., before, last] = run else return false
  (vocabulary.places.has(last.text) or vocabulary.deposit_nouns.has(last.text))
    and before.kind is :word
    and before.text != "it"
    and not (vocabulary.ends_clause(before.text) or vocabulary.leads_to_verb(before.text))
}

// As in "8 and 9 may be the same floor".
fn is_apparent_sameness(sentence: [Word], at: Size) -> Bool {
  after = sentence[at + (sameness_size(sentence[at..]) else return false)..]
  subjects = words.before_remarks(before_verb(sentence[..at]))
  (is_at_break(after) or can_follow_object(after))
    and subjects.last() is some(last)
    and (last.is_number() or last.text == ",")
    and subjects.count(word => word.is_number()) > 1
}

// Whether "4,5" or "layers 4,5" is at this position, and isn't a measurement.
fn has_unspaced_list(sentence: [Word], start: Size) -> Bool {
  first = text_at(sentence, start)
  at = if first is "(" | "[" | "#" or vocabulary.deposit_nouns.has(first) {
    start + 1
  } else {
    start
  }

  sentence.get(at)?.is_unspaced_list() == true and measurements.end_of(sentence, at) is none
}

fn is_between_deposits(sentence: [Word], start: Size, end: Size) -> Bool {
  size = name_size(sentence[end..], is_first: true) else return false
  sentence[..start].any(word => word.is_number() or word.text is "it" | "this")
    and not vocabulary.units.has(text_at(sentence, end + size))
}

// Whether the phrase that ends here is like the one in "Under 8 is probably 10".
fn is_inverted(sentence: [Word], end: Size) -> Bool {
  if vocabulary.deposit_nouns.has(sentence[end - 1].text) { return false }
  listed = whole_list(sentence[end..]) else return false
  start = end + listed.size + aside_size(sentence[end + listed.size..])
  size = sentence[start..].find_where(word => {
    not vocabulary.leads_to_verb(word.text) and word.text != "there"
  })

  size is some(skipped)
    and skipped > 0
    and leads_to_deposit(sentence, start + skipped)
    and sentence[start].text is not "in" | "to"
}

// Whether "9", "the sand 9", "part of 9" or "15-17" is at this position, and ends its clause.
fn leads_to_deposit(sentence: [Word], start: Size) -> Bool {
  if name_size(sentence[start..], is_first: true) is some(size)
      and can_follow_object(sentence[start + size..]) {
    return true
  }

  for at in start..sentence.size {
    word = sentence[at]
    if numerals.end_of_other(sentence, at, has_thousands: false) is not none { break }
    if numerals.could_be_listed(word) and not vocabulary.written_fractions.has(word.text) {
      after = sentence[at + 1..]
      return can_follow_object(after) or is_at_break(after)
    }

    is_name = vocabulary.deposit_nouns.has(word.text) and text_at(sentence, at + 1) != "of"
    if not (is_name or word.text == "of" or is_description(sentence[at..])) { break }
  }

  false
}
