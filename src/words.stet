// Splitting notes into sentences, and those into words, numbers and marks.
import unicode
import extra/tui

// A range of the notes' bytes.
pub data Span { start: Size, end: Size }

// A caret just after the last character still counts as on the span.
pub fn Span.touches(self, caret: Size) -> Bool { @start <= caret <= @end }

pub fn Span.text_in(self, notes: Str) -> Str { notes[@start..@end] }

// A number is one that could be a deposit's, such as 14 or 14a. It's `bracketed` if it's written as
// (14), [14] or #14. A `figure` is anything else that starts with a digit, such as 3.5 or 20cm.
pub type Kind = word | number | bracketed | figure | mark

// `text` is in lower case, and a number's has no brackets or leading zeros.
pub data Word { text: Text, kind: Kind, span: Span, is_capitalized: Bool = false }

// A word that the writer left out at this offset. It takes up none of the notes.
pub fn implied(text: Str, kind: Kind, offset: Size) -> Word {
  Word { text, kind, span: Span { start: offset, end: offset } }
}

pub fn Word.is_implied(self) -> Bool { @span.start == @span.end }

pub fn Word.is_number(self) -> Bool { @kind is :number | :bracketed }

pub fn Word.is_numeric(self) -> Bool { @is_number() or @kind is :figure }

// How many numbers make up a figure such as 15-17, or 0 if it holds anything else.
pub fn Word.numbers_joined_by(self, mark: Str) -> Size {
  if @kind is not :figure { return 0 }
  parts = @text.split_text(mark).list()
  if parts.all(part => deposit_number(part) is not none) { parts.size } else { 0 }
}

// "4,5" could be a list, or a figure like 1,200.
pub fn Word.is_unspaced_list(self) -> Bool { @numbers_joined_by(",") > 1 }

// The text is empty beyond either end of the words.
pub fn text_at(rest: [Word], at: Int) -> Str {
  if 0 <= at < rest.size { rest[at].text } else { "" }
}

// From the first of these words to the last.
pub fn span_of(run: [Word]) -> Span {
  require run.size > 0

  Span { start: run[0].span.start, end: run[run.size - 1].span.end }
}

pub fn starts_with(run: [Word], texts: [Text]) -> Bool {
  for at, text in texts {
    if at >= run.size or run[at].text != text { return false }
  }

  true
}

// Counts the words of any remarks in round brackets that come first, such as "(ash) (wet)".
pub fn remark_size(rest: [Word]) -> Size {
  var size: Size = 0, depth = 0
  for at, word in rest {
    if word.text == "(" { depth += 1 }
    if depth == 0 { break }
    if word.text == ")" { depth -= 1 }
    if depth == 0 { size = at + 1 }
  }

  size
}

// These words, less any such remarks at their end.
pub fn before_remarks(run: [Word]) -> [Word] {
  var size = run.size, depth = 0
  for at, word in reverse run {
    if word.text == ")" { depth += 1 }
    if depth == 0 { break }
    if word.text == "(" { depth -= 1 }
    if depth == 0 { size = at }
  }

  run[..size]
}

// A full stop after one of these doesn't end a sentence.
const abbreviations = [
  "approx", "c", "ca", "cf", "dr", "e.g", "eg", "esp", "fig", "i.e", "ie", "incl", "mr", "mrs",
  "no", "nos", "poss", "prob", "prof",
]

// Nor does one after these, or after a capital letter, if a word in lower case comes next.
const trailing_abbreviations = ["a.d", "al", "b.c", "etc", "."]

const lettered_places = [
  "area", "bag", "phase", "pit", "section", "spit", "square", "test-pit", "trench", "trial-pit",
]

const closing_marks = [")", "]", "\"", "'", "”", "’", "»", "*", "_"]

// A sentence ends with its line, or at a space after a full stop, a ! or a ?. None is empty.
pub fn sentences(notes: Str) -> List<List<Word>> {
  var found = List<List<Word>>(), sentence = List<Word>(), at: Size = 0
  while notes.decode_char(at) is some((char, size)) {
    text = notes[at..at + size]
    if unicode.trim(text).is_empty() or unicode.is_default_ignorable(char) {
      if not sentence.is_empty() and (is_line_break(text) or is_finished(sentence, notes, at)) {
        found.push(replace(edit sentence, []))
      }

      at += size
    } else {
      word = bracketed_at(notes, at) else word_at(notes, at)
      at = word.span.end
      sentence.push(word)
      join_fraction(edit sentence)
      join_test_pit(edit sentence)
    }
  }

  if not sentence.is_empty() { found.push(sentence) }
  found
}

fn is_line_break(text: Str) -> Bool { tui.without_line_break(text).is_empty() }

// It has a label if it starts with (13) or [13], and then a capital letter.
pub data Line { sentences: List<List<Word>>, has_label: Bool }

// The sentences of each line that has any.
pub fn lines(notes: Str) -> List<Line> {
  var found = List<Line>(), end: Size = 0
  for sentence in take sentences(notes) {
    span = span_of(sentence)
    if found.is_empty() or notes[end..span.start].chars.any(char => is_line_break("{char}")) {
      found.push(Line { sentences: [], has_label: starts_with_label(sentence, notes) })
    }

    found[found.size - 1].sentences.push(sentence)
    end = span.end
  }

  found
}

fn starts_with_label(sentence: [Word], notes: Str) -> Bool {
  sentence is [number, next, ..]
    and number.kind is :bracketed
    and notes[number.span.start] != '#'
    and notes.decode_char(next.span.start) is some((letter, _))
    and unicode.is_upper(letter)
}

// After a number, each of these is one word. So it's read as a unit is, and its "and" starts
// neither a clause nor more of a list.
pub const fractions: List<Text> = ["and a half", "and a quarter", "and a third"]

fn join_fraction(edit sentence: List<Word>) {
  [.., number, first, second, last] = sentence else return
  if not number.is_number() or first.text != "and" { return }
  text = "{first.text} {second.text} {last.text}"
  if not fractions.has(text) { return }
  span = span_of(sentence.last_items(3))
  sentence.truncate(sentence.size - 3)
  sentence.push(Word { text, kind: :word, span })
}

// "Test pit" is one word, as "test-pit" is, so that nothing takes it for a kind of pit.
fn join_test_pit(edit sentence: List<Word>) {
  [.., first, last] = sentence else return
  if last.text is not "pit" | "pits" or first.text is not "test" | "trial" { return }
  joined = Word { ..first, text: "{first.text}-{last.text}", span: span_of(sentence.last_items(2)) }
  sentence.truncate(sentence.size - 2)
  sentence.push(joined)
}

// Whether the sentence ends at the space that's at `at`.
fn is_finished(sentence: [Word], notes: Str, at: Size) -> Bool {
  last = sentence.find_last_where(word => not closing_marks.has(word.text)) else return false
  match sentence[last].text {
    "!" | "?" => true
    "." => not ends_with_abbreviation(sentence[..last], notes, notes[at..].trim_start())
    else => false
  }
}

// `next` is the text after the full stop.
fn ends_with_abbreviation(run: [Word], notes: Str, next: Str) -> Bool {
  (last, before) = last_term(run)
  span = run.last()?.span else return false
  written = span.text_in(notes)
  is_capital = written.bytes is ['A'..='Z']
  if notes[..span.start].ends_with("°") or (is_capital and ends_with_name(run)) { return false }

  // As abbreviations, these would have a number after them.
  if (written == "C" or last is "fig" | "no") and next.bytes is ['A'..='Z', 'a'..='z', ..] {
    return false
  }

  if abbreviations.has(last) { return true }
  match next.get(0) {
    some('a'..='z') => is_capital or trailing_abbreviations.has(last)
    some('0'..='9') => written is "figs" | "p" | "pp" or (last == "a.d" and before?.kind != :number)
    else => false
  }
}

// Whether the last letter is a name, as in "trench C" or "B and C".
fn ends_with_name(run: [Word]) -> Bool {
  [.., before, _] = run else return false
  lettered_places.has(before.text)
    or (before.text is "," | "and" and run.get(run.size - 3)?.text.bytes is some(['a'..='z']))
}

// The last word, or letters such as "e.g", and the word before that.
fn last_term(run: [Word]) -> (Text, Word?) {
  if run is [.., first, dot, last]
      and first.kind is :word
      and dot.text == "."
      and last.span.end - first.span.start == 3 {
    return ("{first.text}.{last.text}", run.get(run.size - 4))
  }

  (run.last()?.text else "", run.get(run.size - 2))
}

fn bracketed_at(notes: Str, start: Size) -> Word? {
  closer = match notes[start] {
    '(' => ")"
    '[' => "]"
    '#' => ""
    else => return none
  }

  if not (try notes.get(start + 1)).is_digit() { return none }
  inner = word_at(notes, start + 1)
  if inner.kind is not :number or not notes[inner.span.end..].starts_with(closer) { return none }
  Word {
    text: inner.text,
    kind: :bracketed,
    span: Span { start, end: inner.span.end + closer.size },
  }
}

fn word_at(notes: Str, start: Size) -> Word {
  var end = start
  while notes.decode_char(end) is some((char, size)) {
    if unicode.is_letter(char) or char.is_digit() or (end > start and is_joint(notes, end, char)) {
      end += size
    } else if end > start {
      break
    } else {
      span = Span { start, end: start + size }
      return Word { text: span.text_in(notes), kind: :mark, span }
    }
  }

  span = Span { start, end }
  text = span.text_in(notes).lower_ascii()
  if deposit_number(text) is some(number) { return Word { text: number, kind: :number, span } }
  is_capitalized = span.text_in(notes).bytes is ['A'..='Z', 'a'..='z', ..]
  Word { kind: if text[0].is_digit() { :figure } else { :word }, text, span, is_capitalized }
}

// Whether this mark holds one word together, as in doesn't, post-dates, 3.5 and 10–20.
fn is_joint(notes: Str, at: Size, mark: Char) -> Bool {
  next = notes.get(at + mark.utf8_size()) else return false
  match mark {
    '\'' | '’' | '-' => next.is_letter() or next.is_digit()
    '.' | ',' | ':' | '/' | '–' => notes[at - 1].is_digit() and next.is_digit()
    else => false
  }
}

// Only the letters a to f may follow the digits, so that 5m and 20g are measurements.
fn deposit_number(text: Str) -> Text? {
  (digits, suffix) = unicode.split_prefix_where(text, char => char.is_digit())
  if digits.is_empty() or suffix is not "" | "a" | "b" | "c" | "d" | "e" | "f" { return none }
  text[min(digits.skip(0, "0"), digits.size - 1)..]
}

pub const year_digits = 4

pub fn digit_count(number: Str) -> Int { number.bytes.count(byte => byte.is_digit()) }

// Orders numbers as a person would: 9, 9a, 10.
pub fn number_key(number: Str) -> (Int, Text) { (digit_count(number), number) }
