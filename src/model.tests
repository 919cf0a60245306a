// A slow, plain account of what some facts imply, for tests to compare with. It calls none of the
// program's code.

// With so few deposits, generated facts often make chains and contradictions.
pub const deposit_count = 8

pub type Deposit = Int where 0 <= it < deposit_count
pub type Verb = over | under | same
pub data Fact { subject: Deposit, verb: Verb, object: Deposit }

// Each pair in `later` has the later deposit first.
pub data Known { later: Set<(Int, Int)> = Set(), same: Set<(Int, Int)> = Set() }

pub fn known_from(facts: [Fact]) -> Known {
  var known = Known {}
  for deposit in 0..deposit_count { known.same.add((deposit, deposit)) }
  for fact in facts {
    match fact.verb {
      :over => known.later.extend([(fact.subject, fact.object)])
      :under => known.later.extend([(fact.object, fact.subject)])
      :same => known.same.extend([(fact.subject, fact.object), (fact.object, fact.subject)])
    }
  }

  // The second round adds what follows from going around a contradiction.
  for _ in 0..2 {
    for middle in 0..deposit_count {
      for first in 0..deposit_count {
        for last in 0..deposit_count { known.conclude((first, middle), (middle, last)) }
      }
    }
  }

  known
}

fn Known.conclude(edit self, first: (Int, Int), second: (Int, Int)) {
  if not [first, second].all(pair => @later.has(pair) or @same.has(pair)) { return }
  if @same.has(first) and @same.has(second) { @same.add((first.0, second.1)) }
  if @later.has(first) or @later.has(second) { @later.add((first.0, second.1)) }
}

pub fn Known.is_contradictory(self) -> Bool { @later.any(pair => pair.0 == pair.1) }

pub type Standing = younger | older | same | disputed | unknown

// What's known of `other`, as seen from `deposit`.
pub fn Known.standing(self, other: Int, deposit: Int) -> Standing {
  if @is_above(other, deposit) { return :younger }
  if @is_above(deposit, other) { return :older }
  if @later.has((other, deposit)) { return :disputed }
  if @same.has((other, deposit)) { :same } else { :unknown }
}

// Whether the two have an order which `firm`, from fewer facts, doesn't give them.
pub fn Known.is_doubtful(self, firm: Known, other: Int, deposit: Int) -> Bool {
  (@is_above(other, deposit) and not firm.later.has((other, deposit)))
    or (@is_above(deposit, other) and not firm.later.has((deposit, other)))
}

// The facts that aren't at these indexes.
pub fn without(facts: [Fact], indexes: Set<Size>) -> List<Fact> {
  var rest = List<Fact>()
  for at, fact in facts {
    if not indexes.has(at) { rest.push(fact) }
  }

  rest
}

// The facts as notes, with a line for each.
pub fn written(facts: [Fact]) -> Text {
  var notes = ""
  for fact in facts {
    phrase = match fact.verb {
      :over => "cuts"
      :under => "lies under"
      :same => "is the same as"
    }

    notes.add("{fact.subject} {phrase} {fact.object}.\n")
  }

  notes
}

fn Known.is_above(self, upper: Int, lower: Int) -> Bool {
  @later.has((upper, lower)) and not @later.has((lower, upper))
}

// The pairs that a diagram should link: both are shown, one is above the other, and nothing that's
// shown comes between.
pub fn Known.neighbors(self, hidden: [Int] = []) -> Set<(Int, Int)> {
  Set.of(@later.keys().filter(((upper, lower)) => {
    is_between = List.filled_by(deposit_count, middle => {
      not hidden.has(middle) and @is_above(upper, middle) and @is_above(middle, lower)
    })

    is_shown = not hidden.has(upper) and not hidden.has(lower)
    is_shown and @is_above(upper, lower) and not is_between.has(true)
  }))
}

// The same facts turned to agree with each other, since most generated lists don't.
pub fn made_consistent(facts: [Fact]) -> List<Fact> {
  facts.filter(fact => fact.subject != fact.object).map(fact => Fact {
    subject: min(fact.subject, fact.object),
    verb: :over,
    object: max(fact.subject, fact.object),
  })
}

// Notes as they're more often written: facts that agree, and then a few that may be slips. In a
// list that's all slips, nearly every deposit is disputed and has no order to doubt.
pub data Dig { agreed: List<Fact>, slips: List<Fact> }

pub fn Dig.facts(self) -> List<Fact> { made_consistent(@agreed) + @slips.first_items(3) }

// Every pair of one of the upper numbers and one of the lower.
pub fn pairs_of(uppers: [Text], lowers: [Text]) -> List<(Int, Int)> {
  uppers.flat_map(upper => lowers.map(lower => (value_of(upper), value_of(lower))))
}

pub fn value_of(number: Str) -> Int { number.to_int() else panic("the model writes only digits") }
