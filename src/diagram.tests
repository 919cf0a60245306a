import ./model { Fact }

fn links_in(notes: Str) -> List<Text> {
  diagram = Diagram.of(Findings.of(notes))
  labels = diagram.groups.map(group => group.label().join("/"))
  var found = List<Text>()
  for upper, lowers in diagram.under {
    for lower in lowers { found.push("{labels[upper]} > {labels[lower]}") }
  }

  found.sorted()
}

test "a link that's implied is left out, even by way of deposits that are the same" {
  expect links_in("1 cuts 7. 7 is the same as 11. 11 cuts 3. 1 cuts 3.")
    == ["1 > 7 = 11", "7 = 11 > 3"]
}

test "the deposits in a contradiction share a box" {
  expect links_in("1 cuts 2. 2 cuts 3. 3 cuts 2.") == ["1 > in dispute/2 3"]
}

test "a long label has several lines" {
  expect links_in("1 equals 2, 3, 4 and 5. 5 cuts 6.") == ["1 = 2 = 3 = 4/= 5 > 6"]
}

test "the links agree with the plain model" (drawn: List<Fact>, is_consistent: Bool) {
  facts = if is_consistent { model.made_consistent(drawn) } else { drawn }
  diagram = Diagram.of(Findings.of(model.written(facts)))
  var linked = Set<(Int, Int)>()
  for upper, lowers in diagram.under {
    for lower in lowers {
      linked.extend(model.pairs_of(diagram.groups[upper].numbers, diagram.groups[lower].numbers))
    }
  }

  expect linked == model.known_from(facts).neighbors()
}
