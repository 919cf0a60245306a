// The rules that withhold a statement, though its words have the right form. Its phrase goes in
// italics, and the rest of its sentence is read as if it had counted.
part of grammar

type Objection =
  | other_subject       // "13: Cut 14 with a spade"
  | hollow              // "Pit 4 fills 5"
  | likeness            // "8 is the same as 9 in colour"
  | distant_participle  // "6 is sand beside a slab overlying 7"

// Why the predicate at `at` shouldn't count, in the clause that starts here.
fn Reader.objection_to(
  self,
  subjects: [Text],
  said: Predicate,
  sentence: [Word],
  at: Size,
) -> Objection? {
  if has_other_subject_after_colon(sentence[@at..]) { return :other_subject }
  if @has_hollow_filling(subjects, sentence[at..at + said.verb.size]) { return :hollow }
  if said.verb.sense is :same and @is_likeness(sentence, at + said.size) { return :likeness }
  none
}

// Whether these words are like ": Cut 14 with a spade" or ": Fills 5 and 6 are dark", which aren't
// about the deposit before the colon. The writer may not have typed that colon. entries.stet puts
// one in after a label such as "(13)", and in a sentence whose Gap is :subject_and_colon.
fn has_other_subject_after_colon(rest: [Word]) -> Bool {
  rest[0].text == ":" and (tells_of_digging(rest[1..]) or may_name_list(rest[1..]))
}

// Whether these words are like "Cut 14 with a spade" or "Under 14, found a coin", whose missing
// subject is the writer.
fn tells_of_digging(rest: [Word]) -> Bool {
  opening = rest[..(verb(rest) else return false).size]
  if opening[0].text == "cut" { return opening.size == 1 }
  is_place = opening.any(word => vocabulary.places.has(word.text) or word.text == "top")
  if not is_place or opening.any(word => vocabulary.is_possible_verb(word.text)) { return false }
  listed = whole_list_after_phrase(rest[opening.size..]) else Deposits {}
  after = after_remarks(rest[opening.size + listed.size..])
  words.starts_with(after_remarks(after[first_clause(after).size..]), [",", "found"])
}

// Whether these words are like "Fills 5 and 6 are dark", where a word straight after the list keeps
// its last number from counting.
fn may_name_list(rest: [Word]) -> Bool {
  if text_at(rest, 0) is not "cuts" | "fills" { return false }
  list = rest[1..]
  (some(listed), some(objects)) =
    (whole_list_after_phrase(list), objects_in(list)) else return false
  if objects.numbers.size == listed.numbers.size { return false }

  // The list is over before a measurement, or before the comma in "5 and 6, and 7 is ash".
  is_over = measurements.end_of(list, listed.ends[objects.numbers.size] - 1) is not none
    or (list[..objects.size].any(word => word.text == "and")
      and text_at(after_remarks(list[objects.size..]), 0) == ",")
  not is_over and after_remarks(list[listed.size..]).first()?.kind == :word
}

// Whether the verb is "fills", and one of its subjects is a pit or the like.
fn Reader.has_hollow_filling(self, subjects: [Text], verb_words: [Word]) -> Bool {
  verb_words.last()?.text is some("fill" | "fills")
    and subjects.any(subject => @cues.hollows.has(subject))
}

// Why the participle at `at` shouldn't count, in a description that runs on from `start`.
fn objection_to_participle(sentence: [Word], start: Size, at: Size) -> Objection? {
  if brings_in_another(sentence, start, at) { :distant_participle } else { none }
}

// Whether the words from `start` to a participle bring in something else that it could be about, as
// "beside a slab" and "truncating the soft" do.
fn brings_in_another(sentence: [Word], start: Size, participle_at: Size) -> Bool {
  var at = start
  while at < participle_at {
    end = measurements.end_of_worded(sentence, at)
    rest = sentence[at..]
    if end is none
        and rest[0].text != "of"
        and (vocabulary.starts_with_possible_preposition(rest) or takes_object(rest)) {
      return true
    }

    at = end else (at + 1)
  }

  false
}

// As the first word does in "covering stones", but not in "a covering of ash" or "a clay lining".
fn takes_object(rest: [Word]) -> Bool {
  [word, next, then, ..] = rest else return false
  if not word.text.ends_with("ing") or word.text is "being" | "forming" { return false }
  if vocabulary.determiners.has(next.text) { return true }
  if next.text is "underlying" | "overlying" and not then.is_number() {
    // A capping or a covering can overlie a layer, but is unlikely to underlie one.
    is_cover = word.text is "capping" | "covering" and next.text == "overlying"
    return not (is_cover or vocabulary.nouns_in_ing.has(word.text))
  }

  word.text is "truncating" | "covering" | "capping" | "abutting" | "disturbing"
    and is_description(rest[1..])
    and not (next.text.ends_with("ly") or vocabulary.deposit_nouns.has(next.text))
}
