// Finding what goes in italics, besides the phrases that Reading.add is given but doesn't count.
// There are three searches, in this order:
// 1. `phrase_in_passing` is asked about each word that the Reader passes over, in any sentence. It
//    goes by the words next to a phrase, so that one beside a statement isn't marked too readily.
// 2. `with_second_look` is for a sentence that states nothing but has two deposits. It asks little
//    of the sentence's form, so it finds what the Reader can't follow.
// 3. `left_out_of` is for a sentence that does state something, and finds numbers.
// These decide a warning and not a link, so whatever could be either is marked.
part of grammar

// The phrase that starts at this position, if the writer may have meant it as a statement.
fn phrase_in_passing(sentence: [Word], at: Size) -> Span? {
  if is_apparent_sameness(sentence, at) { return words.span_of(sentence[at..at + 2]) }
  end = at + (try phrase_size(sentence[at..]))
  is_apparent = if text_at(sentence, end) == ":" {
    not ends_caption(sentence[..end]) or leads_to_deposit(sentence, end + 1)
  } else {
    has_unspaced_list(sentence, end)
      or is_between_deposits(sentence, at, end)
      or is_inverted(sentence, end)
      or (leads_to_deposit(sentence, end) and not is_noun_in_passing(sentence, end - 1))
  }

  if is_apparent { words.span_of(sentence[at..end]) } else { none }
}

// Whether these words are like "See below" or "Pit fill", whose last needs no deposit after it.
fn ends_caption(run: [Word]) -> Bool {
  [.., before, last] = run else return false
  (vocabulary.places.has(last.text) or vocabulary.deposit_nouns.has(last.text))
    and before.kind is :word
    and before.text != "it"
    and not (vocabulary.ends_clause(before.text) or vocabulary.leads_to_verb(before.text))
}

// As in "8 and 9 may be the same floor".
fn is_apparent_sameness(sentence: [Word], at: Size) -> Bool {
  after = sentence[at + (sameness_size(sentence[at..]) else return false)..]
  subjects = words.before_remarks(before_verb(sentence[..at]))
  (is_at_break(after) or can_follow_object(after))
    and subjects.last() is some(last)
    and (last.is_number() or last.text == ",")
    and subjects.count(word => word.is_number()) > 1
}

// Whether "4,5" or "layers 4,5" is at this position, and isn't a measurement.
fn has_unspaced_list(sentence: [Word], start: Size) -> Bool {
  first = text_at(sentence, start)
  at = if first is "(" | "[" | "#" or vocabulary.deposit_nouns.has(first) {
    start + 1
  } else {
    start
  }

  sentence.get(at)?.is_unspaced_list() == true and measurements.end_of(sentence, at) is none
}

fn is_between_deposits(sentence: [Word], start: Size, end: Size) -> Bool {
  size = name_size(sentence[end..], is_first: true) else return false
  sentence[..start].any(word => word.is_number() or word.text is "it" | "this")
    and not vocabulary.sure_units.has(text_at(sentence, end + size))
}

// Whether the phrase that ends here is like the one in "Under 8 is probably 10".
fn is_inverted(sentence: [Word], end: Size) -> Bool {
  if vocabulary.deposit_nouns.has(sentence[end - 1].text) { return false }
  listed = whole_list(sentence[end..]) else return false
  start = end + listed.size + aside_size(sentence[end + listed.size..])
  size = sentence[start..].find_where(word => {
    not vocabulary.leads_to_verb(word.text) and word.text != "there"
  })

  size is some(skipped)
    and skipped > 0
    and leads_to_deposit(sentence, start + skipped)
    and sentence[start].text is not "in" | "to"
}

// Whether "9", "the sand 9", "part of 9" or "15-17" is at this position, and ends its clause.
fn leads_to_deposit(sentence: [Word], start: Size) -> Bool {
  if name_size(sentence[start..], is_first: true) is some(size)
      and can_follow_object(sentence[start + size..]) {
    return true
  }

  for at in start..sentence.size {
    word = sentence[at]
    if numerals.end_of_possible_other(sentence, at) is not none { break }
    if numerals.could_be_listed(word) and not vocabulary.written_fractions.has(word.text) {
      after = sentence[at + 1..]
      return can_follow_object(after) or is_at_break(after)
    }

    is_name = vocabulary.deposit_nouns.has(word.text) and text_at(sentence, at + 1) != "of"
    if not (is_name or word.text == "of" or is_description(sentence[at..])) { break }
  }

  false
}

// Phrases can overlap, as "the same as" and "same as" do.
fn add_merging(edit spans: List<Span>, span: Span) {
  if edit spans.last() is some(last) and last.start <= span.start < last.end {
    last.end = max(last.end, span.end)
  } else {
    spans.push(span)
  }
}

// The phrases that the reader skipped, together with any others.
fn with_second_look(skipped: [Span], sentence: [Word], heading: Text?) -> List<Span> {
  if not sentence.any(word => word.is_numeric()) { return skipped }
  var starts = List<Size>()
  for at in 0..sentence.size {
    if may_start_phrase(sentence, at)
        and not is_noun_on_second_look(sentence, at, heading is not none) {
      starts.push(at)
    }
  }

  if starts.is_empty() { return skipped }
  var numbering = Numbering.short
  if heading is some(deposit) { numbering.allow_for(deposit) }
  possible = numerals.possible_deposits(sentence, numbering)
    + sentence.filter_map(word => deposit_in_figure(word))
  if not has_two_deposits(possible, heading) { return skipped }

  whole = skipped + starts.filter_map(at => whole_phrase(sentence, at, possible))
  merged(whole + starts.flat_map(at => split_phrase(sentence, at, possible, whole)))
}

// Reads "14's" or "14/15".
fn deposit_in_figure(word: Word) -> Word? {
  if word.kind is not :figure or vocabulary.written_fractions.has(word.text) { return none }
  if word.numbers_joined_by("/") == 2 { return word }
  owner = try (word.text.strip_suffix("'s") else word.text.strip_suffix("’s"))
  Word { ..word, text: owner, kind: :number }
}

// A figure such as 15-17 is several.
fn has_two_deposits(possible: [Word], heading: Text?) -> Bool {
  first = heading else possible.first()?.text else return false
  possible.any(word => word.text != first or word.kind is :figure)
}

// "Covering" is only a tense of "covers" after a verb such as "was".
fn may_start_phrase(sentence: [Word], at: Size) -> Bool {
  (before, word) = (text_at(sentence, at - 1), sentence[at].text)
  if vocabulary.forms_of(word).is_empty() or (before == "the" and word == "rest") { return false }
  not word.ends_with("ing")
    or vocabulary.participle_sense(word) is not none
    or vocabulary.leads_to_verb(before)
}

fn whole_phrase(sentence: [Word], at: Size, possible: [Word]) -> Span? {
  form = try vocabulary.form_starting(sentence[at..])
  end = at + form.words.size
  is_plain = if form.words is [.., "same"] {
    is_same_quality(sentence, at, end)
  } else {
    is_before_amount(sentence, end, possible)
  }

  if is_plain { none } else { words.span_of(sentence[at..end]) }
}

// Finds "lies directly on", unless one of the `whole` phrases comes between its words. It's marked
// in two parts if a number does, since that has a style of its own.
fn split_phrase(sentence: [Word], at: Size, possible: [Word], whole: [Span]) -> List<Span> {
  forms = vocabulary.forms_of(sentence[at].text).filter(form => {
    form.can_split()
      and (form.words.size == 2 or not form.is_fill_of())
      and words.starts_with(sentence[at..], form.words[..form.words.size - 1])
  })

  if forms.is_empty() { return [] }
  first = sentence[at].span
  next_marked = whole.filter(span => span.start >= first.start).min_by(span => span.start)?.start
  var end = at + 1
  while sentence.get(end) is some(word) and word.text != ";" {
    if next_marked is some(start) and start <= word.span.start { break }
    is_last = forms.any(form => end >= at + form.words.size and form.words.last() == word.text)
      and not is_before_amount(sentence, end + 1, possible)
    if is_last {
      run = sentence[at..=end]
      return if run.any(part => part.is_numeric()) {
        [first, word.span]
      } else {
        [words.span_of(run)]
      }
    }

    end += max(words.remark_size(sentence[end..]), 1)
  }

  []
}

// Joins the spans that overlap.
fn merged(spans: [Span]) -> List<Span> {
  var joined = List<Span>()
  for span in spans.sorted_by(span => span.start) { add_merging(edit joined, span) }

  joined
}

// Whether a measurement or a year comes after the phrase that ends here. In "under 20 cm of sand
// (14)", it's a deposit that does.
fn is_before_amount(sentence: [Word], end: Size, possible: [Word]) -> Bool {
  lead = sentence[end..].find_where(word => {
    not vocabulary.approximations.has(word.text) and word.text is not "between" | "ad"
  })

  var at = end + (lead else return false)
  if words.starts_with(sentence[at..], ["a", ".", "d", "."]) { at += 4 }
  amount = sentence.get(at) else return false
  if possible.any(word => word.span == amount.span) { return false }
  after = if amount.is_numeric() {
    measurements.end_of(sentence, at) else (at + 1)
  } else {
    measurements.end_of_spelled(sentence, at) else return false
  }

  not (text_at(sentence, after) == "of" and leads_to_deposit(sentence, after + 1))
}

// Whether this "the same" is like those in "are the same colour" and "dug on the same day".
fn is_same_quality(sentence: [Word], start: Size, end: Size) -> Bool {
  before = text_at(sentence, start - 1)
  if before is "has" | "have" | "had"
      or (vocabulary.sure_prepositions.has(before) and before is not "of" | "as") {
    return true
  }

  for at in end..sentence.size {
    if not is_description(sentence[at..]) { break }
    if vocabulary.shared_qualities.has(sentence[at].text) { return true }
  }

  text_at(sentence, end) != "in" and is_measure(sentence[end..])
}

// This goes by the statements alone, so it finds a number however the reader came to pass it over.
fn left_out_of(reading: Reading, sentence: [Word]) -> List<Span> {
  claim if not reading.statements.is_empty() {
    every word in numerals.possible_deposits(sentence, numbering_in(reading.statements)) {
      result.has(word.span) or accounts_for(reading, word)
    }
  }

  if reading.statements.is_empty() { return [] }
  var counted = Set.of(reading.described)
  for statement in reading.statements {
    invariant every number in counted {
      reading.described.has(number) or relates(reading.statements, number)
    }

    counted.add(statement.subject)
    counted.add(statement.object)
  }

  numerals.possible_deposits(sentence, numbering_in(reading.statements))
    .filter(word => not (counted.has(word.text) or reading.years.has(word.span)))
    .map(word => word.span)
}

fn numbering_in(statements: [Statement]) -> Numbering {
  var numbering = Numbering.short
  for statement in statements {
    numbering.allow_for(statement.subject)
    numbering.allow_for(statement.object)
    if numbering is :in_thousands { break }
  }

  numbering
}
