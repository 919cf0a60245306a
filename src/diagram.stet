// The diagram's boxes and links, before they're given places.
part proofs/diagram

import ./chains { Chain, Relation, Step, is_chain, leads }
import ./findings { Findings }
import ./groups { are_groups }
import ./links { descends, is_implied }
import ./order { lies_over, standing_of }

// One box. It has several deposits if they're the same, or if a contradiction ties them together.
pub data Group { deposits: List<Size>, numbers: List<Text>, is_disputed: Bool = false }

// `under` has the groups that each one is linked down to, which all have lower indexes.
pub data Diagram { groups: List<Group>, under: List<List<Size>> }

// Leaves out the deposits whose numbers are `hidden`, and keeps the order of the rest.
pub fn Diagram.of(findings: Findings, hidden: [Text] = []) -> Diagram {
  spec relations = findings.site.relations

  // Each deposit has a box just when it isn't hidden, and each box has the numbers of some
  // deposits, once each.
  claim every deposit, number in findings.numbers {
    hidden.has(number) != any group in result.groups { group.deposits.has(deposit) }
  }

  claim every group in result.groups {
    group.deposits.size > 0 and group.is_numbered(findings.numbers)
  }

  // Links lead down from one deposit's box to another's just when the notes make the first younger.
  // Two share a box just when they're the same, or are disputed.
  claim every upper, above in result.groups {
    every lower, below in result.groups {
      every first in above.deposits {
        every second in below.deposits {
          standing = standing_of(relations, first, second)
          descends(result.under, upper, lower) == (standing is :younger)
            and (upper == lower) == (standing is :same | :disputed)
        }
      }
    }
  }

  // A box is marked just when the notes put its deposits over themselves.
  claim every group in result.groups {
    every deposit in group.deposits { group.is_disputed == lies_over(relations, deposit, deposit) }
  }

  // Each link leads to a box, isn't implied by the others, and is there once.
  claim result.under.size == result.groups.size
  claim every upper, lowers in result.under {
    lowers.all_distinct(lower => lower)
      and every lower in lowers { lower < upper and not is_implied(result.under, upper, lower) }
  }

  components = groups.of(findings.site)
  labels = components.labels
  stated = stated_links(findings.site.relations, labels, components.count)
  boxes = boxes_of(findings, labels, components.count, Set.of(hidden))
  shown = occupied(boxes)
  prove every first in 0..labels.size {
    every second in 0..labels.size { shows_standing(relations, labels, stated, first, second) }
  } by {
    links_give_standing(relations, labels, stated, first, second)
  }

  under = links.without_implied(links.among(stated, shown))
  prove every upper in 0..shown.size {
    every lower in 0..shown.size {
      descends(under, upper, lower) == descends(stated, shown[upper], shown[lower])
        and (upper == lower) == (shown[upper] == shown[lower])
    }
  }

  filled = shown.map(label => boxes[label])
  prove every at, group in filled {
    every deposit in group.deposits { deposit < labels.size and labels[deposit] == shown[at] }
  }

  prove every deposit, number in findings.numbers {
    hidden.has(number)
      or (shown.find(labels[deposit]) is some(at) and filled[at].deposits.has(deposit))
  }

  Diagram { groups: filled, under }
}

spec fn Group.is_numbered(self, numbers: [Text]) -> Bool {
  @deposits.all_distinct(deposit => deposit)
    and @numbers.size == @deposits.size
    and every at, deposit in @deposits { numbers.get(deposit) == @numbers[at] }
}

// `labels` has each deposit's group, of which there are `count`.
fn boxes_of(findings: Findings, labels: [u32], count: Size, hidden: Set<Text>) -> List<Group> {
  proved require labels.size == findings.numbers.size and every label in labels { label < count }
  claim result.size == count and are_filled(result, labels, findings.numbers, hidden, labels.size)
  claim every label, group in result {
    group.is_disputed == has_dispute(findings.site.relations, labels, label)
  }

  var boxes = List.filled(count, Group { deposits: [], numbers: [] })
  for deposit, number in findings.numbers {
    invariant boxes.size == count and are_filled(boxes, labels, findings.numbers, hidden, deposit)
    invariant every group in boxes { not group.is_disputed }

    if hidden.has(number) { continue }
    edit group = boxes[labels[deposit]]
    group.deposits.push(deposit)
    group.numbers.push(number)
  }

  for done, relation in findings.site.relations {
    invariant boxes.size == count
      and are_filled(boxes, labels, findings.numbers, hidden, labels.size)
    invariant every label, group in boxes {
      group.is_disputed == has_dispute(findings.site.relations[..done], labels, label)
    }

    upper = labels[relation.upper]
    if upper == labels[relation.lower] and not relation.is_same { boxes[upper].is_disputed = true }
  }

  boxes
}

// The indexes of the boxes that have any deposits.
fn occupied(boxes: [Group]) -> List<Size> {
  claim links.are_boxes(result, boxes.size)
  claim every label, group in boxes { result.has(label) == (group.deposits.size > 0) }

  var found = List<Size>()
  for label, group in boxes {
    if not group.deposits.is_empty() { found.push(label) }
  }

  found
}

// A link for each relation between two groups.
fn stated_links(relations: [Relation], labels: [u32], count: Size) -> List<List<Size>> {
  claim result.size == count and are_stated(relations, labels, result)

  var stated = List.filled(count, List<Size>())
  for relation in relations {
    (upper, lower) = (labels[relation.upper], labels[relation.lower])
    if upper != lower { stated[upper].push(lower) }
  }

  stated
}

const numbers_per_line = 4

// The lines of text in the group's box.
pub fn Group.label(self) -> List<Text> {
  var lines: List<Text> = if @is_disputed { ["in dispute"] } else { [] }
  for numbers in @numbers.chunks(numbers_per_line) {
    line = numbers.join(if @is_disputed { " " } else { " = " })
    lines.push(if @is_disputed or lines.is_empty() { line } else { "= {line}" })
  }

  lines
}
