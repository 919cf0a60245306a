// The diagram's boxes and links, before they're given places.
import ./findings { Findings }
import ./groups
import ./links

// One box. It has several deposits if they're the same, or if a contradiction ties them together.
pub data Group { deposits: List<Size>, numbers: List<Text>, is_disputed: Bool = false }

// `under` has the groups that each one is linked down to, which all have lower indexes.
pub data Diagram { groups: List<Group>, under: List<List<Size>> }

pub fn Diagram.of(findings: Findings) -> Diagram {
  components = groups.of(findings.site)
  var found = List.filled(components.count, Group { deposits: [], numbers: [] })
  for deposit, number in findings.numbers {
    edit group = found[components.labels[deposit]]
    group.deposits.push(deposit)
    group.numbers.push(number)
  }

  var stated = List.filled(components.count, List<Size>())
  for relation in findings.site.relations {
    (upper, lower) = (components.labels[relation.upper], components.labels[relation.lower])
    if upper != lower {
      stated[upper].push(lower)
    } else if not relation.is_same {
      found[upper].is_disputed = true
    }
  }

  Diagram { groups: found, under: links.without_implied(stated) }
}

const numbers_per_line = 4

// The lines of text in the group's box.
pub fn Group.label(self) -> List<Text> {
  var lines: List<Text> = if @is_disputed { ["in dispute"] } else { [] }
  for numbers in @numbers.chunks(numbers_per_line) {
    line = numbers.join(if @is_disputed { " " } else { " = " })
    lines.push(if @is_disputed or lines.is_empty() { line } else { "= {line}" })
  }

  lines
}
