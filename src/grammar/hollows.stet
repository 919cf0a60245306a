// A *hollow* is a pit or the like, which has fills and never fills anything. Two rules keep one
// from going over its fills, and they give different answers:
// - `lists_fills` takes "fills" for a noun straight after a comma or a colon, once any hollow has
//   been mentioned, as in "4 is silt in a pit, fills 5". No later verb carries on about 4.
// - `barred_from_filling` finds the deposits that are themselves called hollows. Where "fills" is
//   read as the verb of one, just that statement is withheld.
part of grammar

// Whether the "fills" at this position is like the one in "Pit 3: fills 4 and 5".
fn lists_fills(sentence: [Word], at: Size) -> Bool {
  sentence[at - 1].kind is :mark and mentions_hollow(sentence[..at])
}

// "A pit with steep sides" and "a pit about 2 m wide" do, but "pit silt" doesn't.
fn mentions_hollow(run: [Word]) -> Bool {
  any at in 1..run.size {
    vocabulary.sure_hollows.has(run[at - 1].text)
      and (run[at].kind is not :word
        or vocabulary.sure_prepositions.has(run[at].text)
        or vocabulary.approximations.has(run[at].text))
  }
}

// The hollows of a sentence and of its heading. They only matter if it has "fill" or "fills".
fn barred_from_filling(sentence: [Word], heading: Heading?) -> Set<Text> {
  if not sentence.any(word => word.text is "fill" | "fills") { return Set() }
  var found = hollows_in(sentence)
  if heading is some(known) and known.is_hollow { found.add(known.deposit) }
  found
}

// The deposits that a sentence calls hollows.
pub fn hollows_in(sentence: [Word]) -> Set<Text> {
  var found = Set<Text>()
  if not sentence.any(word => vocabulary.possible_hollows.has(word.text)) { return found }

  var subjects = List<Text>(), stage = Stage.past, at: Size = 0
  while sentence.get(at) is some(word) {
    if numerals.end_of_sure_other(sentence, at) is some(end) {
      at = end
    } else if word.is_number() and whole_list(sentence[at..]) is some(listed) {
      found.extend(hollows_listed(sentence, at, listed))
      count = subject_count(sentence, at, listed)
      stage = if count > 0 { :before_verb } else { :past }
      if count > 0 { subjects = listed.numbers.last_items(count) }
      at += listed.size
    } else {
      is_link = word.text is ":" | "is" | "was" | "are" | "were" | "be"
      says_what = if is_link {
        stage is :before_verb or text_at(sentence, at - 1) is "," | "and" | "but"
      } else {
        stage is :describing and word.text == "," and text_at(sentence, at + 1) is "a" | "an"
      }

      if says_what {
        stage = :describing
        if describes_hollow(sentence, at + 1, subjects.size > 1) { found.extend(subjects) }
      } else if vocabulary.sure_verbs.has(word.text) or phrase_size(sentence[at..]) is not none {
        stage = :past
      }

      at += 1
    }
  }

  found
}

// How far a clause has got with saying what its subjects are.
type Stage = before_verb | describing | past

// Those in this list that are written as in "pit 4", "pits 3 and 4", "4, a pit" or "4 (pit)".
fn hollows_listed(sentence: [Word], start: Size, listed: Deposits) -> List<Text> {
  if text_at(sentence, start - 1).ends_with("s")
      and listed.numbers.size > 1
      and follows_hollow(sentence, start) {
    return listed.numbers
  }

  listed.ends
    .map(end => start + end - 1)
    .filter(at => {
      (next, then) = (text_at(sentence, at + 1), text_at(sentence, at + 2))
      has_aside = next == "(" or (next == "," and vocabulary.articles.has(then))
      (follows_hollow(sentence, at) and not text_at(sentence, at - 1).ends_with("s"))
        or (has_aside and describes_hollow(sentence, at + 2, is_several: false))
    })
    .map(at => sentence[at].text)
}

// Whether the number at this position comes after such a noun. In "3 cut 4" it follows a verb.
fn follows_hollow(sentence: [Word], at: Size) -> Bool {
  noun = text_at(sentence, at - 1)
  if noun is not "cut" | "cuts" { return vocabulary.possible_hollows.has(noun) }
  start = name_start(sentence, at)
  at == 1
    or vocabulary.articles.has(sentence[start].text)
    or vocabulary.sure_prepositions.has(text_at(sentence, start - 1))
    or (start > 0 and phrase_size(sentence[start - 1..start]) is not none)
    or starts_with_possible_verb(sentence[at + 1..])
}

// Whether "a steep, oval pit" or "part of a ditch" is at this position.
fn describes_hollow(sentence: [Word], start: Size, is_several: Bool) -> Bool {
  var at = start
  while sentence.get(at) is some(word) {
    if is_hollow_itself(sentence, at) { return is_several or not word.text.ends_with("s") }
    (before, rest) = (text_at(sentence, at - 1), sentence[at..])
    goes_on = match word.text {
      "the" => at == start or before == "of"
      "a" | "an" => at == start or before is "," | "of" | "or" or vocabulary.leads_to_verb(before)
      "of" => before is "part" | "half" | "remains" | "segment" | "terminus"
      "near" => text_at(rest, 1) is "circular" | "vertical" | "square" | "rectangular"
      "," | "and" | "(" | "/" | "-" | "–" | "?" => true
      "containing" => false
      _ if vocabulary.starts_with_possible_preposition(rest) or phrase_size(rest) is not none =>
        false
      text => text.ends_with("ing") or vocabulary.fillers.has(text) or is_description(rest)
    }

    end = measurements.end_of(sentence, at)
    if end is none and not goes_on { break }
    at = end else (at + max(words.remark_size(rest), 1))
  }

  false
}

// "Pit" is the thing itself in "a pit dug into sand", but not in "a pit fill" or "pit 3".
fn is_hollow_itself(sentence: [Word], at: Size) -> Bool {
  after = sentence[at + 1..]
  if not vocabulary.possible_hollows.has(sentence[at].text) or is_passive_cut(sentence, at) {
    return false
  }

  next = after.first() else return true
  match next.text {
    "and" | "or" | "/" => not vocabulary.possible_hollows.has(text_at(after, 1))
    "filling" | "capping" | "bed" => false
    "dug" | "cut" | "seen" | "found" | "full" | "next" | "close" | "adjacent" | "whose" => true
    _ if next.is_numeric() => measurements.end_of(sentence, at + 1) is not none
    text if text.ends_with("ing") => not vocabulary.nouns_in_ing.has(text)
    text => is_at_break(after)
      or vocabulary.starts_with_possible_preposition(after)
      or vocabulary.approximations.has(text)
      or vocabulary.names_compass_point(text)
      or text.ends_with("ed")
      or text.ends_with("ly")
  }
}

// As in "5 is cut", "silt cut here by 3" and "cut and burnt bone".
fn is_passive_cut(sentence: [Word], at: Size) -> Bool {
  (before, after) = (text_at(sentence, at - 1), sentence[at + 1..])
  if sentence[at].text != "cut" or vocabulary.articles.has(before) { return false }
  if text_at(after, 0) is "of" | "for" | "with"
      or measurements.end_of(sentence, at + 1) is not none {
    return false
  }

  before is "," | "and"
    or (before.ends_with("ly") and before != "gully")
    or vocabulary.leads_to_verb(before)
    or first_clause(after).any(word => word.text == "by")
    or (text_at(after, 0) == "and" and before == ":" and not starts_with_possible_verb(after[1..]))
}
