// Notes to draw, and what a reader should find in a picture of them.
import random
import ./diagram { Diagram, Group }
import ./findings { Findings }

// Notes about enough deposits to make lines cross, pass layers and join. Some boxes are then made
// wide or tall, by deposits that are the same or by a slip, and some have no lines at all.
pub fn tangle(seed: u64) -> Diagram {
  var rng = random.new(seed), notes = ""
  for _ in 0..40 {
    upper = rng.below(20)
    notes.add("{upper} cuts {upper + 1 + rng.below(10)}. ")
  }

  for at in 0..rng.below(4) {
    deposit = rng.below(35)
    for other in 0..=rng.below(9) { notes.add("{deposit} = {100 * (at + 1) + other}. ") }
  }

  for _ in 0..rng.below(3) {
    deposit = rng.below(35)
    notes.add("{deposit} cuts {deposit + 2}. {deposit + 2} cuts {deposit}. ")
  }

  Diagram.of(Findings.of(notes))
}

// The text of a box, with its lines joined, and that of each box that its lines lead down to.
pub data FoundBox { label: Text, lowers: List<Text> }

pub fn expect_shows(diagram: Diagram, seen: [FoundBox]) {
  expect seen.map(box => box.label).sorted() == diagram.groups.map(group => text_of(group)).sorted()
  for upper, group in diagram.groups {
    box = seen.first_where(box => box.label == text_of(group)) else panic("a box is missing")
    expect box.lowers.sorted()
      == diagram.under[upper].map(lower => text_of(diagram.groups[lower])).sorted()
  }
}

fn text_of(group: Group) -> Text {
  if group.is_disputed { "in dispute {group.numbers.join(" ")}" } else { group.numbers.join(" = ") }
}
