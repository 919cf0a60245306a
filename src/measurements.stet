// Finding the measurements in a sentence. Each function is given the position of a word, and
// returns the position just after what starts there.
import ./vocabulary
import ./words { Word, text_at }

// Reads "20 cm", "between 20 and 30 cm" or "2 x 3 m".
pub fn end_of(sentence: [Word], start: Size) -> Size? {
  is_between = text_at(sentence, start) == "between"
  var at = if is_between { start + 1 } else { start }

  // Elsewhere, the first number in "15 and 20 cm" could be a deposit's.
  is_list = text_at(sentence, at - 1) is "between" | "at" or text_at(sentence, at - 2) == "depths"
  while sentence.get(at) is some(amount) and amount.is_numeric() {
    at += 1
    if amount.kind is :figure and ends_with_unit(amount.text) { return at }
    fraction = if text_at(sentence, at) == "and" { at + 1 } else { at }
    if vocabulary.written_fractions.has(text_at(sentence, fraction)) { at = fraction + 1 }
    if end_of_unit(sentence, at) is some(end) { return end }
    joint = text_at(sentence, at)
    if not (vocabulary.amount_joints.has(joint) or (is_list and joint is "," | "and")) { break }
    at += 1
  }

  none
}

// As "20cm" does.
fn ends_with_unit(figure: Str) -> Bool {
  last_digit = figure.bytes.find_last_where(byte => byte.is_digit()) else return false
  vocabulary.possible_units.has(figure[last_digit + 1..])
}

pub fn starts_with_unit(rest: [Word]) -> Bool { end_of_unit(rest, 0) is not none }

fn end_of_unit(sentence: [Word], at: Size) -> Size? {
  (next, then) = (text_at(sentence, at), text_at(sentence, at + 1))
  match next {
    "(" if vocabulary.possible_units.has(then) and text_at(sentence, at + 2) == ")" => at + 3
    "square" | "sq" | "cubic" if vocabulary.possible_units.has(then) => at + 2
    _ if words.fractions.has(next) and vocabulary.possible_units.has(then) => at + 2
    "and" if then == "a" and words.fractions.has("and a {text_at(sentence, at + 2)}") => at + 3
    "in" if is_inches(sentence, at) => at + 1
    "\"" | "”" | "'" | "’" if not opens_quotation(sentence[..at]) => at + 1
    _ if vocabulary.possible_units.has(next) => at + 1
    _ if vocabulary.sizes_after_amount.has(next) and is_break(sentence, at + 1) => at + 1
    else => none
  }
}

// The "in" of "4 in high" and "a 4 in thick lens" is, but that of "15 in high ground" needn't be.
fn is_inches(sentence: [Word], at: Size) -> Bool {
  next = text_at(sentence, at + 1)
  if not vocabulary.sizes_after_amount.has(next) {
    return next is "" | "." | "," | ")" | "of" | "down"
  }

  is_break(sentence, at + 2)
    or vocabulary.followers.has(text_at(sentence, at + 2))
    or vocabulary.articles.has(text_at(sentence, at - 2))
}

fn is_break(sentence: [Word], at: Size) -> Bool {
  sentence.get(at)?.kind is none | some(:mark) or vocabulary.ends_clause(text_at(sentence, at))
}

fn opens_quotation(run: [Word]) -> Bool {
  any at, word in run {
    word.text is "\"" | "“" | "'" | "‘" and (at == 0 or not run[at - 1].is_numeric())
  }
}

// Reads ", 20 cm thick", "and 2 m wide" or "(20 cm thick)", if that part says nothing else.
pub fn end_of_part(sentence: [Word], start: Size) -> Size? {
  opener = text_at(sentence, start)
  if opener is not "," | "and" | "(" { return none }
  var end = try end_of_dimension(sentence, start + 1)
  while text_at(sentence, end) is "," | "and" | "by" | "x" | "×"
      and end_of_dimension(sentence, end + 1) is some(next) {
    end = next
  }

  match (opener, text_at(sentence, end)) {
    ("(", ")") => end + 1
    ("," | "and", "," | "and" | "but") => end
    else => none
  }
}

// Reads a measurement with the prepositions that belong to it, as in "at least 2 m in length".
pub fn end_of_worded(sentence: [Word], start: Size) -> Size? {
  first = text_at(sentence, start)
  hedge_end = end_of_hedge(sentence, start)
  var at = hedge_end else (if first is "from" | "than" | "by" { start + 1 } else { start })
  while vocabulary.approximations.has(text_at(sentence, at)) { at += 1 }
  end = end_of_size(sentence, try (end_of(sentence, at) else end_of_spelled(sentence, at)))
  if end_of_hedge(sentence, end) is some(after) { return after }
  if at == start or hedge_end is not none or first is "about" | "around" { return end }

  // In "under 20 cm of clay" and "next to 2 m slabs", the preposition goes with what's measured.
  next = text_at(sentence, end)
  stands_alone = is_break(sentence, end)
    or vocabulary.amount_joints.has(next)
    or next.ends_with("ing")
    or next.ends_with("ly")
  if stands_alone { end } else { none }
}

fn end_of_hedge(sentence: [Word], start: Size) -> Size? {
  match (text_at(sentence, start), text_at(sentence, start + 1)) {
    ("up", "to") | ("at", "least" | "most") | ("more" | "less", "than") => start + 2
    ("on", "average") => start + 2
    ("as", "much" | "little") if text_at(sentence, start + 2) == "as" => start + 3
    else => none
  }
}

// Reads "two metres" or "half a metre".
pub fn end_of_spelled(sentence: [Word], start: Size) -> Size? {
  var at = start
  while vocabulary.spelled_amounts.has(text_at(sentence, at)) { at += 1 }
  if at > start and vocabulary.possible_units.has(text_at(sentence, at)) { at + 1 } else { none }
}

// Passes over "thick", "in size" or "in maximum depth", if one is at this position.
fn end_of_size(sentence: [Word], start: Size) -> Size {
  last = if text_at(sentence, start) == "in" { start + 2 } else { start }
  for at in start..=last {
    word = text_at(sentence, at)
    if vocabulary.sizes_after_amount.has(word) or word is "size" | "extent" | "volume" {
      return at + 1
    }

    if vocabulary.articles.has(word) { break }
  }

  start
}

// Reads "about 20 cm thick" or "2 m in length".
fn end_of_dimension(sentence: [Word], start: Size) -> Size? {
  var at = start
  while vocabulary.approximations.has(text_at(sentence, at)) { at += 1 }
  end = try end_of(sentence, at)
  name = if text_at(sentence, end) == "in" { end + 1 } else { end }
  if vocabulary.sizes_after_amount.has(text_at(sentence, name)) { name + 1 } else { end }
}
