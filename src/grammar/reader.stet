// Going through a sentence from left to right, and recording each statement as it's met.
part of grammar

// What a sentence and its heading show as a whole, which bears on every statement in it.
type Cues {
  is_guess: Bool,
  // With "respectively", a list of subjects doesn't share its objects.
  is_paired: Bool,
  // The deposits that are never the subject of "fills".
  hollows: Set<Text>,
  // From this offset on, as after "Depth in cm:", an equals sign gives a measurement.
  measured_from: Size?,
}

fn Cues.of(sentence: [Word], heading: Heading?) -> Cues {
  claim result.is_guess == vocabulary.is_guess(sentence)

  Cues {
    is_guess: vocabulary.is_guess(sentence),
    is_paired: sentence.any(word => word.text == "respectively"),
    hollows: barred_from_filling(sentence, heading),
    measured_from: measured_from(sentence),
  }
}

type Reader {
  cues: Cues,
  reading: Reading = Reading {},
  at: Size = 0,
  // Where the last statement ended.
  read_to: Size = 0,
  // The subjects that "and cuts 5" would have here, and those that "which cuts 5" would.
  topic: List<Text> = [],
  objects: List<Text> = [],
  // Whether the words so far have only said what the topic is, as "14: grey ash" does.
  is_describing: Bool = false,
  is_denied: Bool = false,
}

fn Reader.read_rest(edit self, sentence: [Word]) {
  claim if old @cues.is_guess { @reading.statements == old @reading.statements }

  while @at < sentence.size {
    if @read_clause(sentence) or @read_description(sentence) { continue }
    if not @pass_measurement(sentence) { @pass_word(sentence) }
  }
}

// A remark inside a list can hold a statement or a denial, as one after the list can.
fn Reader.read_remarks(edit self, list: [Word]) {
  if not list.any(word => word.text == "(") { return }
  var inner = Reader { cues: copy @cues }
  swap(edit @reading, edit inner.reading)
  while list[inner.at..].find_where(word => word.text == "(") is some(distance) {
    inner.at += distance
    inner.read_to = inner.at
    inner.read_rest(list[..inner.at + words.remark_size(list[inner.at..])])
  }

  @is_denied = @is_denied or inner.is_denied
  @reading = inner.reading
}

// Reads a statement if one starts here.
fn Reader.read_clause(edit self, sentence: [Word]) -> Bool {
  claim if old @cues.is_guess { self == old self }

  if @cues.is_guess or @is_denied { return false }
  rest = sentence[@at..]
  if subjects_at(sentence[@read_to..], @at - @read_to) is some(subjects) {
    aside_start = @at + subjects.size
    aside = aside_size(sentence[aside_start..])
    if @read_predicate(subjects.numbers, sentence, subjects.size + aside)
        or @read_sameness(subjects.numbers, sentence, aside_start + aside) {
      @topic = subjects.numbers
      @read_remarks(rest[..subjects.size])
      @read_aside(subjects.numbers, sentence, aside_start, aside_start + aside)
      return true
    }

    if starts_description(sentence[aside_start + aside..], subjects.numbers.size)
        and @read_participle(subjects.numbers, sentence, aside_start) {
      @read_remarks(rest[..subjects.size])
      return true
    }
  }

  if @read_inversion(sentence) { return true }
  if rest[0].text == "which" and @objects.size == 1 and @read_predicate(@objects, sentence, 1) {
    @topic.clear()  // What comes next could be about either deposit.
    return true
  }

  @may_carry_on(sentence) and @read_predicate(@topic, sentence, 1)
}

// Whether the word here could join on more about the topic, as it does in "3 cuts 4 and seals 5".
fn Reader.may_carry_on(self, sentence: [Word]) -> Bool {
  if @topic.is_empty() { return false }
  after = sentence[@at + 1..]
  is_joiner = match sentence[@at].text {
    "and" | "but" => not places_next_clause(after)
    ":" => true
    // In "11 fills 12, cut into 15" it's 12 that cuts, so a comma needs a verb such as "cuts".
    "," => @is_describing or (verb(after) is some(next) and next.is_singular)
    else => false
  }

  is_joiner and not @is_noun_after_joiner(sentence) and inversion(after) is none
}

// Reads what stands between some subjects and their verb, as in "12, the fill of 11, lies under 8".
fn Reader.read_aside(edit self, subjects: [Text], sentence: [Word], start: Size, end: Size) {
  found = if gives_fill(sentence[start..end], subjects.size) {
    predicate(subjects, sentence[start + 1..end]).map(said => (start + 1, said))
  } else if text_at(sentence, start) == "," and subjects.size == 1 {
    participle(subjects, sentence[..end], start)
  } else {
    none
  }

  var unread = start
  if found is some((at, said)) {
    @add_at(subjects, said, sentence, start, at)
    unread = at + said.size
  }

  for at in unread..end { @note_skipped(sentence, at) }
}

// Counts a predicate that's at `at`, and passes over the words from `start` to there.
fn Reader.add_at(
  edit self,
  subjects: [Text],
  said: Predicate,
  sentence: [Word],
  start: Size,
  at: Size,
) {
  for passed in start..at { @note_skipped(sentence, passed) }
  @reading.add(subjects, said)
  @read_remarks(sentence[at..at + said.size])
}

// In "12 and 13, the fill of 11, lie under 8", the aside may be about 13 alone.
fn gives_fill(aside: [Word], subject_count: Size) -> Bool {
  text_at(aside, 0) == ","
    and vocabulary.phrase_starting(aside[1..]) is some(phrase)
    and phrase.is_fill_of()
    and phrase.words.has("fills") == (subject_count > 1)
}

// The predicate comes `start` words from here.
fn Reader.read_predicate(edit self, subjects: [Text], sentence: [Word], start: Size) -> Bool {
  if @cues.is_paired and subjects.size > 1 { return false }
  rest = sentence[@at..]
  var said = predicate(subjects, rest[start..]) else return false

  // In "We dug layer 3 and 4 cuts 5", the verb shows that "3 and 4" is no list.
  if subjects.size > 1 and said.verb.is_singular { return false }

  // Likewise, "fill" is no verb in "Pit 3 fill 4".
  if subjects.size == 1 and rest[start + said.verb.size - 1].text == "fill" { return false }

  said.objection = @objection_to(subjects, said, sentence, @at + start)
  @reading.add(subjects, said)
  @read_remarks(rest[start..start + said.size])
  if not said.counts() { @note_described(rest) }
  @end_statement(@at + start + said.size, said.last_named())
  true
}

// "9 is earlier than 1850" relates nothing, but still describes 9.
fn Reader.note_described(edit self, sentence: [Word]) {
  if @at == 0 and described_in(sentence) is some(described) {
    @reading.described = described.numbers
  }
}

// A "which" that came next would be about `last_named`.
fn Reader.end_statement(edit self, end: Size, last_named: [Text]) {
  @at = end
  @read_to = end
  @objects = last_named
  @is_describing = false
}

fn Reader.read_description(edit self, sentence: [Word]) -> Bool {
  if @at > 0 { return false }
  subjects = described_in(sentence) else return false
  @reading.described = subjects.numbers
  @topic = subjects.numbers
  @is_describing = text_at(sentence, subjects.size) is ":" | "is" | "was"
  @at = subjects.size
  noun_at = subjects.ends[0] - 2
  if text_at(sentence, noun_at) == "cuts" or may_follow_verb(sentence, subjects) {
    @note_skipped(sentence, noun_at)
  }

  true
}

// A description is read as if its measurements weren't there.
fn Reader.pass_measurement(edit self, sentence: [Word]) -> Bool {
  if @topic.is_empty() or @read_to > 0 { return false }
  @at = measurements.end_of(sentence, @at)
    else measurements.end_of_part(sentence, @at)
    else return false
  true
}

fn Reader.note_skipped(edit self, sentence: [Word], at: Size) {
  if phrase_in_passing(sentence, at) is some(span) { add_merging(edit @reading.skipped, span) }
}

fn Reader.pass_word(edit self, sentence: [Word]) {
  @note_skipped(sentence, @at)
  word = sentence[@at].text
  @is_denied = vocabulary.is_denial(word) or (@is_denied and word is not ";" | "but")
  if sentence[@at].is_number() { @is_describing = false }
  @at += 1

  if word == "," and text_at(sentence, @at) is "and" | "but" | "which" { return }
  if word == ":" and @reading.described.has(text_at(sentence, @at - 2)) { return }
  @objects.clear()
  if vocabulary.ends_clause(word) { @topic.clear() }
}

// Every statement is recorded here, or else its phrase is put in italics.
fn Reading.add(edit self, subjects: [Text], said: Predicate) {
  @years.extend(said.years)
  if not said.counts() {
    @skipped.push(said.verb.phrase)
    return
  }

  @phrases.push(said.verb.span)
  for subject in subjects {
    for object in said.objects {
      @statements.push(Statement { subject, sense: said.verb.sense, object })
    }
  }
}
