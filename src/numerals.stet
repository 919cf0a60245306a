// Telling the numbers that could be deposits from measurements, years, dates and the numbers of
// other things. These decide a warning and not a link, so a number that could be either is kept.
import ./measurements
import ./vocabulary
import ./words { Word, text_at }

// Whether the deposits at hand have numbers as long as a year's. If they do, "in 1005" could be
// about a deposit, and only words such as "dug in" show a year. If they don't, it's about a year.
pub type Numbering = short | in_thousands

pub fn Numbering.of(deposits: [Text]) -> Numbering {
  var numbering = Numbering.short
  for deposit in deposits { numbering.allow_for(deposit) }

  numbering
}

// One long number is enough.
pub fn Numbering.allow_for(edit self, deposit: Str) {
  if self is :short and is_in_thousands(deposit) { self = :in_thousands }
}

pub fn is_in_thousands(deposit: Str) -> Bool {
  // Most numbers are too short to need their digits counted.
  deposit.size >= words.year_digits and words.digit_count(deposit) >= words.year_digits
}

// `known` is the numbering of the deposits that the sentence is already known to be about.
pub fn possible_deposits(sentence: [Word], known: Numbering) -> List<Word> {
  var found = List<Word>(), at: Size = 0, numbering = known
  while sentence.get(at) is some(word) {
    end = end_of_other(sentence, at, numbering)
    if end is none and could_be_deposit(sentence, at) {
      found.push(word)

      // Once one number like a year is kept, so are those after it.
      if looks_like_year(word) { numbering = :in_thousands }
    }

    at = end else (at + 1)
  }

  found
}

// Where the measurement, label, date or year ends, if one starts at this position.
pub fn end_of_other(sentence: [Word], at: Size, numbering: Numbering) -> Size? {
  measurements.end_of(sentence, at)
    else end_of_label(sentence, at)
    else end_of_date(sentence, at)
    else end_of_years(sentence, at, numbering)
}

// The same, but only for what's never a deposit, whatever the numbering. This is for finding
// subjects and hollows, where missing a deposit could draw a false link.
pub fn end_of_sure_other(sentence: [Word], at: Size) -> Size? {
  end_of_other(sentence, at, :in_thousands)
}

// The same, even for a year that could be a deposit. This is for a number that's only loosely tied
// to a phrase, so that "14 predates the survey of 1850" stays out of italics.
pub fn end_of_possible_other(sentence: [Word], at: Size) -> Size? {
  end_of_other(sentence, at, :short)
}

// "4,5" and "15-17" could be several, and so could "15/16" in a list.
fn could_be_deposit(sentence: [Word], at: Size) -> Bool {
  word = sentence[at]
  if word.kind is not :figure { return word.is_number() and not word.is_implied() }
  before = text_at(sentence, at - 1)
  is_listed = before is "," | "and" | "&" or vocabulary.deposit_nouns.has(before)
  could_be_listed(word) and (is_listed or not word.text.contains("/"))
}

pub fn could_be_listed(word: Word) -> Bool {
  word.is_number() or word.is_unspaced_list() or is_range(word) or word.numbers_joined_by("/") == 2
}

fn is_range(word: Word) -> Bool {
  word.numbers_joined_by("-") == 2 or word.numbers_joined_by("–") == 2
}

fn is_numeric_at(sentence: [Word], at: Int) -> Bool { sentence.get(at)?.is_numeric() == true }

// Reads "trench 2", "bag no. 3", "no. 2 trench" or "samples 3, 4 and 5".
fn end_of_label(sentence: [Word], start: Size) -> Size? {
  if sentence[start].kind is not :word { return none }
  label = sentence[start].text
  if label == "no" and text_at(sentence, start + 1) == "." and is_numeric_at(sentence, start + 2) {
    return if vocabulary.labels.has(text_at(sentence, start + 3)) { start + 4 } else { none }
  }

  if not vocabulary.labels.has(label) { return none }
  var at = start + 1
  while text_at(sentence, at) is "." | "no" | "nos" | "number" | "numbers" { at += 1 }
  if not is_numeric_at(sentence, at) { return none }

  // A statement would take "the burnt area (15)" for a deposit.
  if sentence[at].kind is :bracketed and not vocabulary.other_numbered_things.has(label) {
    return none
  }

  is_plural = label.ends_with("s") or text_at(sentence, start + 1) is "nos" | "numbers"
  if is_plural and sentence[at].is_number() { end_of_list(sentence, at) } else { at + 1 }
}

// A list ends with the number after its "and", so 15 isn't a trench in "trenches 2 and 3 and 15".
fn end_of_list(sentence: [Word], first: Size) -> Size {
  var end = first + 1
  loop {
    var joiner = end + words.remark_size(sentence[end..])
    if end > first + 1 and words.starts_with(sentence[joiner..], [",", "and"]) { joiner += 1 }
    if not is_numeric_at(sentence, joiner + 1) { return end }
    match text_at(sentence, joiner) {
      "," => end = joiner + 2
      "and" | "&" | "to" | "-" | "–" => return joiner + 2
      else => return end
    }
  }
}

// Reads "3 May", "on 3 and 4 May", "May 3, 1998" or "May 1998".
fn end_of_date(sentence: [Word], start: Size) -> Size? {
  if not sentence[start].is_numeric() { return none }
  if is_month(sentence, start - 1) {
    has_year = text_at(sentence, start + 1) == "," and is_year_at(sentence, start + 2)
    return if has_year and not is_year_at(sentence, start) { start + 3 } else { start + 1 }
  }

  is_list = text_at(sentence, start - 1) is "on" | "between" or text_at(sentence, start + 1) == "to"
  end = if is_list { end_of_list(sentence, start) } else { start + 1 }
  month = if text_at(sentence, end) == "of" { end + 1 } else { end }
  if is_month(sentence, month) { end } else { none }
}

// "May" is a verb in "15 may be ash".
fn is_month(sentence: [Word], at: Int) -> Bool {
  if text_at(sentence, at) != "may" { return vocabulary.months.has(text_at(sentence, at)) }
  sentence[at].is_capitalized
    or text_at(sentence, at - 2) == "on"
    or sentence.get(at + 1)?.kind != :word
    or vocabulary.ends_clause(text_at(sentence, at + 1))
}

// Reads the numbers in "500 BC", "in 1998" or "between 1850 and 1900".
fn end_of_years(sentence: [Word], start: Size, numbering: Numbering) -> Size? {
  if not sentence[start].is_numeric() or sentence[start].kind is :bracketed { return none }
  joiner = text_at(sentence, start + 1)
  is_span = is_numeric_at(sentence, start + 2)
    and (joiner is "to" | "-" | "–"
      or (joiner == "and" and text_at(sentence, start - 1) == "between"))
  end = if is_span { start + 3 } else { start + 1 }
  if has_era(sentence, start, end) { return end }
  if not looks_like_year(sentence[start]) { return none }
  if not (is_dated(sentence, start) or (numbering is :short and may_be_dated(sentence, start))) {
    return none
  }

  is_pair = numbering is :short and joiner == "and" and is_year_at(sentence, start + 2)
  if is_pair { start + 3 } else { end }
}

fn has_era(sentence: [Word], start: Size, end: Size) -> Bool {
  text_at(sentence, start - 1) == "ad"
    or words.starts_with(sentence[..start].last_items(4), ["a", ".", "d", "."])
    or text_at(sentence, end) is "ad" | "bc" | "ce" | "bce" | "cal"
    or words.starts_with(sentence[end..], ["a", ".", "d"])
    or words.starts_with(sentence[end..], ["b", ".", "c"])
}

// 1850 does, and so does 1850-60.
fn looks_like_year(word: Word) -> Bool {
  word.text.skip(0, digits) == words.year_digits
    and (is_range(word) or (word.kind is :number and word.text.size == words.year_digits))
}

const digits = ascii_set("0123456789")

fn is_year_at(sentence: [Word], at: Size) -> Bool {
  sentence.get(at) is some(word) and looks_like_year(word)
}

// Whether the words around this number are only used of a year, as in "since 1998" or "dug in
// 1998".
fn is_dated(sentence: [Word], at: Size) -> Bool {
  before = text_at(sentence, at - 1)
  vocabulary.dating_words.has(before)
    or (before is "in" | "of" | "to" and vocabulary.dated_events.has(text_at(sentence, at - 2)))
    or (before == "." and text_at(sentence, at - 2) is "c" | "ca")
    or text_at(sentence, at + 1) is "season" | "survey" | "excavation" | "excavations"
}

// These words could be used of a deposit too, as in "a coin from 1850".
fn may_be_dated(sentence: [Word], at: Size) -> Bool {
  before = text_at(sentence, at - 1)
  is_cited = at > 1 and sentence[at - 1].is_capitalized and not vocabulary.deposit_nouns.has(before)
  is_cited or vocabulary.dated_events.has(before) or match before {
    "in" | "from" | "before" | "after" | "between" | "about" | "around" | "a" | "an" | "the" => true
    "of" => not vocabulary.deposit_parts.has(text_at(sentence, at - 2))
    "," | "and" | "&" => not vocabulary.sure_verbs.has(text_at(sentence, at + 1))
      and end_of_last_time_phrase(sentence[..at]) is not none
    else => end_of_last_time_phrase(sentence[..at]) == at
  }
}

// Where the last phrase of order ends, if it's one of time.
fn end_of_last_time_phrase(run: [Word]) -> Size? {
  for at in reverse 0..run.size {
    form = vocabulary.form_starting(run[at..]) else continue
    if form.is_of_time { return at + form.words.size }
    if vocabulary.phrase_starting(run[at..]) is not none { break }
  }

  none
}
