// A slow, plain account of what some facts imply, for tests to compare with. It calls none of the
// program's code.

// With so few deposits, generated facts often make chains and contradictions.
pub const deposit_count = 8

pub type Deposit = Int where 0 <= it < deposit_count
pub type Verb = over | under | same
pub data Fact { subject: Deposit, verb: Verb, object: Deposit }

// Each pair in `later` has the later deposit first.
pub data Known { later: Set<(Int, Int)> = Set(), same: Set<(Int, Int)> = Set() }

pub fn known_from(facts: [Fact]) -> Known {
  var known = Known {}
  for deposit in 0..deposit_count { known.same.add((deposit, deposit)) }
  for fact in facts {
    match fact.verb {
      :over => known.later.extend([(fact.subject, fact.object)])
      :under => known.later.extend([(fact.object, fact.subject)])
      :same => known.same.extend([(fact.subject, fact.object), (fact.object, fact.subject)])
    }
  }

  // The second round adds what follows from going around a contradiction.
  for _ in 0..2 {
    for middle in 0..deposit_count {
      for first in 0..deposit_count {
        for last in 0..deposit_count { known.conclude((first, middle), (middle, last)) }
      }
    }
  }

  known
}

fn Known.conclude(edit self, first: (Int, Int), second: (Int, Int)) {
  if not [first, second].all(pair => @later.has(pair) or @same.has(pair)) { return }
  if @same.has(first) and @same.has(second) { @same.add((first.0, second.1)) }
  if @later.has(first) or @later.has(second) { @later.add((first.0, second.1)) }
}

pub fn Known.is_contradictory(self) -> Bool { @later.any(pair => pair.0 == pair.1) }

// The facts as notes, with a line for each.
pub fn written(facts: [Fact]) -> Text {
  var notes = ""
  for fact in facts {
    phrase = match fact.verb {
      :over => "cuts"
      :under => "lies under"
      :same => "is the same as"
    }

    notes.add("{fact.subject} {phrase} {fact.object}.\n")
  }

  notes
}
