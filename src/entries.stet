// Reading a line, which can be one deposit's entry, as "(13) Hearth. Cuts 14." is. The words that
// the writer left out are put in, and then each sentence is read with just its heading in mind.
import ./grammar { Reading }
import ./words { Line, Span, Word }

// `entry` is the deposit that it borrows for a subject.
pub data Sentence { span: Span, reading: Reading, entry: Text? = none }

// What follows a quotation of the sentence, to say whose subject it borrows.
pub fn Sentence.attribution(self) -> Text {
  if @entry is some(deposit) { " (entry {deposit})" } else { "" }
}

// `was_subject` is whether the deposit was a subject of the sentence just before.
type Entry { deposit: Text, was_subject: Bool }

// Whether this is what the sentence says by itself, once any subject that it borrows is written in.
spec fn is_reading_of(found: Sentence, sentence: [Word], heading: grammar.Heading?) -> Bool {
  found.span == words.span_of(sentence)
    and if found.entry is some(deposit) {
      found.reading == grammar.read(with_subject(deposit, sentence), heading)
    } else {
      found.reading == grammar.read(sentence, heading)
        or found.reading == grammar.read(with_colon(sentence), heading)
    }
}

spec fn heads(line: Line, deposit: Text) -> Bool {
  line.sentences.size > 0
    and if line.has_label {
      grammar.opening_subject(with_colon(line.sentences[0])) == deposit
    } else {
      grammar.opening_subject(line.sentences[0]) == deposit
    }
}

spec fn is_only_about(found: Sentence, deposit: Text) -> Bool {
  every statement in found.reading.statements { statement.subject == deposit }
}

pub fn read_line(line: Line) -> List<Sentence> {
  claim result.size == line.sentences.size
  claim every index, sentence in result {
    is_reading_of(sentence, line.sentences[index], heading_of(line))
  }

  // Only the heading's deposit is ever borrowed, and never past a statement about another.
  claim every index, sentence in result {
    if sentence.entry is some(deposit) {
      index > 0
        and heads(line, deposit)
        and every before in 0..index { is_only_about(result[before], deposit) }
    }
  }

  // Finding subjects is slow, and there's no need to past the last sentence that could borrow one.
  last_open = line.sentences.find_last_where(sentence => lacks_subject(sentence)) else 0
  heading = heading_of(line)
  var found = List<Sentence>(), entry: Entry? = none
  for index, sentence in line.sentences {
    invariant found.size == index
    invariant if entry is some(open) {
      index > 0
        and heads(line, open.deposit)
        and every before in 0..index { is_only_about(found[before], open.deposit) }
    }

    borrowed: Text? = if entry is some(open) and open.lends_to(sentence) {
      open.deposit
    } else {
      none
    }

    written = written_out(line, index, borrowed)
    full = if written is some(longer) { longer[..] } else { sentence[..] }
    reading = grammar.read(full, heading)
    if index == 0 and heading is some(known) {
      entry = Entry { deposit: known.deposit, was_subject: true }
    }

    entry = if index < last_open and entry is some(open) { open.after(full, reading) } else { none }
    found.push(Sentence { span: words.span_of(sentence), reading, entry: borrowed })
  }

  found
}

// This is none unless there's a later sentence for it to bear on.
fn heading_of(line: Line) -> grammar.Heading? {
  claim if result is some(heading) { heads(line, heading.deposit) }

  [first, _, ..] = line.sentences else return none
  full = if line.has_label { with_colon(first) } else { first }
  deposit = try grammar.opening_subject(full)
  grammar.Heading { is_hollow: grammar.hollows_in(full).has(deposit), deposit }
}

// What's left of the entry after this sentence of it.
fn Entry.after(self, sentence: [Word], reading: Reading) -> Entry? {
  subjects = grammar.subjects_in(sentence) + reading.statements.map(statement => statement.subject)
  if subjects.any(subject => subject != @deposit) { return none }
  Entry { ..self, was_subject: not subjects.is_empty() }
}

fn Entry.lends_to(self, sentence: [Word]) -> Bool {
  lacks_subject(sentence) and (@was_subject or not starts_with_it(sentence))
}

fn lacks_subject(sentence: [Word]) -> Bool {
  starts_with_it(sentence) or grammar.opening_gap(sentence) is not none
}

fn starts_with_it(sentence: [Word]) -> Bool { words.text_at(sentence, 0) is "it" | "it's" | "it’s" }

// A sentence of the line, with the words that the writer left out, if there are any.
fn written_out(line: Line, index: Size, borrowed: Text?) -> List<Word>? {
  sentence = line.sentences[index]
  if borrowed is some(deposit) { return with_subject(deposit, sentence) }

  // Later in a line, "Cut 5" is no heading, and says as little as "Cut: 5" does.
  lacks_colon = if index == 0 { line.has_label } else { grammar.goes_either_way(sentence) }
  if lacks_colon { with_colon(sentence) } else { none }
}

// Puts the deposit's number in place of an opening "It", or else in front.
fn with_subject(deposit: Str, sentence: [Word]) -> List<Word> {
  rest = if starts_with_it(sentence) { sentence[1..] } else { sentence }
  gap: grammar.Gap? = match sentence[0].text {
    "it" => :subject
    "it's" | "it’s" => :subject_and_verb
    else => grammar.opening_gap(sentence)
  }

  offset = rest.first()?.span.start else sentence[0].span.end
  var full: List<Word> = [words.implied(deposit, :number, offset)]
  if gap == :subject_and_verb { full.push(words.implied("is", :word, offset)) }
  if gap == :subject_and_colon { full.push(words.implied(":", :mark, offset)) }
  full + rest
}

// Puts a colon after the first word. What follows a colon can be withheld, as in "(13) Cut 14 with
// a spade", by a rule in grammar/withholding.stet.
fn with_colon(sentence: [Word]) -> List<Word> {
  [sentence[0], words.implied(":", :mark, sentence[0].span.end)] + sentence[1..]
}
