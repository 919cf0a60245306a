// Reading the names of deposits, and lists of them. Each is read from the front of some words.
part of grammar

// `size` is how many words the list takes up.
data Deposits {
  numbers: List<Text> = [],
  // The position just after each number.
  ends: List<Size> = [],
  // Whether there's a remark between two of them.
  has_remark: Bool = false,
  size: Size = 0,
}

// Reads "3", "3 (ash) and 4" or "3, 4, and 5", whatever comes after each number. For the objects of
// a statement, call `objects_in`, which leaves out a count, a measurement or the next subject.
fn whole_list(rest: [Word], from: Size = 0) -> Deposits? { list_while(rest, (_, _) => true, from) }

// The same, but it also reads "both 14 and 15".
fn whole_list_after_phrase(rest: [Word]) -> Deposits? { whole_list(rest, both_size(rest)) }

fn both_size(list: [Word]) -> Size {
  if text_at(list, 0) == "both" { 1 } else { 0 }
}

// Where a number stands in its list.
type Place = first | later | past_remark

// Reads a list for as long as the words after each number pass the test.
fn list_while(rest: [Word], can_follow: fn([Word], Place) -> Bool, from: Size = 0) -> Deposits? {
  var found = Deposits {}, start = from, place = Place.first
  while name_size(rest[start..], is_first: place is :first) is some(size)
      and can_follow(rest[start + size..], place) {
    found.has_remark = place is :past_remark
    found.size = start + size
    found.ends.push(found.size)
    found.numbers.push(rest[found.size - 1].text)
    remark = words.remark_size(rest[found.size..])
    if remark > 0 and gives_unit(rest[found.size..]) { break }
    place = if found.has_remark or remark > 0 { :past_remark } else { :later }
    joiner = found.size + remark
    start = match (text_at(rest, joiner), text_at(rest, joiner + 1)) {
      (",", "and") if found.numbers.size > 1 => joiner + 2
      ("," | "and" | "&", _) => joiner + 1
      else => break
    }
  }

  if found.numbers.is_empty() { none } else { found }
}

// Reads "14", "layer 14", "the grey ash layer 14" or "grey ash (14)", and counts the words. It's
// stricter later in a list, where "and abuts layer 9" and "and cuts 9" would pass for names.
fn name_size(rest: [Word], is_first: Bool) -> Size? {
  may_describe = is_first or vocabulary.articles.has(text_at(rest, 0))
  if not may_describe and vocabulary.phrase_starting(rest) is not none { return none }
  for at, word in rest {
    if word.is_number() and vocabulary.other_numbered_things.has(text_at(rest, at - 1)) { break }
    if word.kind is :bracketed or (word.kind is :number and at == 0) { return at + 1 }
    if vocabulary.deposit_nouns.has(word.text) and rest.get(at + 1)?.is_number() == true {
      return at + 2
    }

    if not may_describe or not is_description(rest[at..]) { break }
  }

  none
}

fn is_description(rest: [Word]) -> Bool {
  word = rest[0]
  word.kind is :word
    and not word.text.ends_with("ing")
    and not vocabulary.sure_prepositions.has(word.text)
    and not vocabulary.clause_openers.has(word.text)
    and not vocabulary.fillers.has(word.text)
    and not vocabulary.is_denial(word.text)
    and vocabulary.phrase_starting(rest) is none
}

fn objects_in(list: [Word]) -> Deposits? {
  objects = try list_while(list, can_join_objects, both_size(list))
  if objects.numbers.size == 1 { return objects }
  listed = try whole_list_after_phrase(list)
  after = after_remarks(list[listed.size..])
  lacking = if listed.has_remark { lacking_subjects(after) } else { 0 }
  if lacking == 0 and not starts_with_plural_verb(after) { return objects }

  // In "3 cuts 4 and 5 and 6 lie under 7", there's no telling where the first list ends, unless a
  // remark parts the two. If several could, the numbers between those go in neither list.
  remarks = objects.ends.first_items(listed.numbers.size - max(lacking, 1))
    .filter(end => text_at(list, end) == "(")
  clear = remarks.filter(end => words.starts_with(after_remarks(list[end..]), [",", "and"]))
  breaks = if clear.is_empty() { remarks } else { clear }
  certain = try whole_list_after_phrase(list[..try breaks.first()])
  Deposits { ..certain, size: try breaks.last() }
}

// How many subjects a plural verb in these words needs from before them. "In the north lie under 3"
// needs two, and "in the north and 6 lie under 3" needs one.
fn lacking_subjects(rest: [Word]) -> Size {
  var part = rest
  for lacking in reverse 1..=2 {
    part = part[aside_size(part)..]
    clause = first_clause(part)
    if clause_has_plural_verb(clause) { return lacking }
    part = part[clause.size..]
    start = part.find_where(word => word.text is not "," | "and") else break
    part = part[start + (name_size(part[start..], is_first: false) else break)..]
  }

  0
}

// Whether a number that's followed by these words can have this place in a list of objects.
fn can_join_objects(after: [Word], place: Place) -> Bool {
  if place is not :first and reaches_verb_past_with(after, place) { return false }
  can_follow_object(after) and match place {
    :first => true
    :later if text_at(after, 0) == "(" => not reaches_verb_past_asides(after)
    :later => not clause_has_sure_verb(after[aside_size(after)..])
    :past_remark => can_follow_object(after_remarks(after))
      and not measurements.starts_with_unit(after)
      and not reaches_verb_past_asides(after)
  }
}

// Whether a number that's followed by these words can end a statement. It can't if it's a count, a
// measurement or the subject of the next clause.
fn can_follow_object(rest: [Word]) -> Bool {
  next = rest.first() else return true
  if not (vocabulary.followers.has(next.text) or next.text == "with") { return false }
  if verb(rest[aside_size(rest)..]) is not none or clause_has_singular_verb(rest) { return false }
  if next.text == "with" {
    return text_at(rest, 1) is not "respect" | "regard" | "regards"
  }

  not denies_place(rest) and not is_measure(rest)
}

// Whether these words make the number before them a size, or compare a quality.
fn is_measure(rest: [Word]) -> Bool {
  (next, then) = (text_at(rest, 0), text_at(rest, 1))
  if vocabulary.range_marks.has(next) {
    quality = if then is "its" | "their" { text_at(rest, 2) } else { then }
    return rest.get(1)?.kind is some(:number | :figure)
      or vocabulary.qualities_after_in.has(quality)
      or quality is "." | ","  // "4 in." is inches.
  }

  match next {
    "across" => rest.get(1)?.kind is none | some(:mark)
    "(" => vocabulary.sure_units.has(then)
    "and" => then is "1/2" | "1/3" | "2/3" | "1/4" | "3/4"
    else => false
  }
}

// As "(cm)" and "(cm down)" do.
fn gives_unit(remark: [Word]) -> Bool {
  is_measure(remark) or measurements.starts_with_unit(remark)
}

// "At no point" does, but not "in no. 2 trench".
fn denies_place(rest: [Word]) -> Bool {
  vocabulary.sure_prepositions.has(text_at(rest, 0))
    and text_at(rest, 1) == "no"
    and text_at(rest, 2) != "."
}
