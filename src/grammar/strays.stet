// Finding the phrases in a sentence that states nothing, but has two deposits that they could
// relate. This asks little of the sentence's form, so it finds what the reader can't follow.
part of grammar

// The phrases that the reader skipped, together with any others.
fn with_strays(skipped: [Span], sentence: [Word], heading: Text?) -> List<Span> {
  if not sentence.any(word => word.is_numeric()) { return skipped }
  var starts = List<Size>()
  for at in 0..sentence.size {
    if may_start_phrase(sentence, at)
        and not is_noun_on_second_look(sentence, at, heading is not none) {
      starts.push(at)
    }
  }

  if starts.is_empty() { return skipped }
  has_thousands = heading is some(deposit) and words.digit_count(deposit) >= year_digits
  possible = numerals.possible_deposits(sentence, has_thousands)
    + sentence.filter_map(word => deposit_in_figure(word))
  if not has_two_deposits(possible, heading) { return skipped }

  whole = skipped + starts.filter_map(at => whole_phrase(sentence, at, possible))
  merged(whole + starts.flat_map(at => split_phrase(sentence, at, possible, whole)))
}

// Reads "14's" or "14/15".
fn deposit_in_figure(word: Word) -> Word? {
  if word.kind is not :figure or vocabulary.written_fractions.has(word.text) { return none }
  if word.numbers_joined_by("/") == 2 { return word }
  owner = try (word.text.strip_suffix("'s") else word.text.strip_suffix("’s"))
  Word { ..word, text: owner, kind: :number }
}

// A figure such as 15-17 is several.
fn has_two_deposits(possible: [Word], heading: Text?) -> Bool {
  first = heading else possible.first()?.text else return false
  possible.any(word => word.text != first or word.kind is :figure)
}

// "Covering" is only a tense of "covers" after a verb such as "was".
fn may_start_phrase(sentence: [Word], at: Size) -> Bool {
  (before, word) = (text_at(sentence, at - 1), sentence[at].text)
  if vocabulary.forms_of(word).is_empty() or (before == "the" and word == "rest") { return false }
  not word.ends_with("ing")
    or vocabulary.participle_sense(word) is not none
    or vocabulary.leads_to_verb(before)
}

fn whole_phrase(sentence: [Word], at: Size, possible: [Word]) -> Span? {
  form = try vocabulary.form_starting(sentence[at..])
  end = at + form.words.size
  is_plain = if form.words is [.., "same"] {
    is_same_quality(sentence, at, end)
  } else {
    is_before_amount(sentence, end, possible)
  }

  if is_plain { none } else { words.span_of(sentence[at..end]) }
}

// Finds "lies directly on", unless one of the `whole` phrases comes between its words. It's marked
// in two parts if a number does, since that has a style of its own.
fn split_phrase(sentence: [Word], at: Size, possible: [Word], whole: [Span]) -> List<Span> {
  forms = vocabulary.forms_of(sentence[at].text).filter(form => {
    form.can_split()
      and (form.words.size == 2 or not form.is_fill_of())
      and words.starts_with(sentence[at..], form.words[..form.words.size - 1])
  })

  if forms.is_empty() { return [] }
  first = sentence[at].span
  next_marked = whole.filter(span => span.start >= first.start).min_by(span => span.start)?.start
  var end = at + 1
  while sentence.get(end) is some(word) and word.text != ";" {
    if next_marked is some(start) and start <= word.span.start { break }
    is_last = forms.any(form => end >= at + form.words.size and form.words.last() == word.text)
      and not is_before_amount(sentence, end + 1, possible)
    if is_last {
      run = sentence[at..=end]
      return if run.any(part => part.is_numeric()) {
        [first, word.span]
      } else {
        [words.span_of(run)]
      }
    }

    end += max(words.remark_size(sentence[end..]), 1)
  }

  []
}

// Joins the spans that overlap.
fn merged(spans: [Span]) -> List<Span> {
  var joined = List<Span>()
  for span in spans.sorted_by(span => span.start) { add_merging(edit joined, span) }

  joined
}

// Whether a measurement or a year comes after the phrase that ends here. In "under 20 cm of sand
// (14)", it's a deposit that does.
fn is_before_amount(sentence: [Word], end: Size, possible: [Word]) -> Bool {
  lead = sentence[end..].find_where(word => {
    not vocabulary.approximations.has(word.text) and word.text is not "between" | "ad"
  })

  var at = end + (lead else return false)
  if words.starts_with(sentence[at..], ["a", ".", "d", "."]) { at += 4 }
  amount = sentence.get(at) else return false
  if possible.any(word => word.span == amount.span) { return false }
  after = if amount.is_numeric() {
    measurements.end_of(sentence, at) else (at + 1)
  } else {
    measurements.end_of_spelled(sentence, at) else return false
  }

  not (text_at(sentence, after) == "of" and leads_to_deposit(sentence, after + 1))
}

// Whether this "the same" is like those in "are the same colour" and "dug on the same day".
fn is_same_quality(sentence: [Word], start: Size, end: Size) -> Bool {
  before = text_at(sentence, start - 1)
  if before is "has" | "have" | "had"
      or (vocabulary.prepositions.has(before) and before is not "of" | "as") {
    return true
  }

  for at in end..sentence.size {
    if not is_description(sentence[at..]) { break }
    if vocabulary.qualities.has(sentence[at].text) { return true }
  }

  text_at(sentence, end) != "in" and is_measure(sentence[end..])
}
