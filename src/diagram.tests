import ./model { Deposit, Dig, Fact }

fn links_in(notes: Str, hidden: [Text] = []) -> List<Text> {
  diagram = Diagram.of(Findings.of(notes), hidden)
  labels = diagram.groups.map(group => group.label().join("/"))
  var found = List<Text>()
  for upper, lowers in diagram.under {
    for lower in lowers { found.push("{labels[upper]} > {labels[lower]}") }
  }

  found.sorted()
}

test "a link that's implied is left out, even by way of deposits that are the same" {
  expect links_in("1 cuts 7. 7 is the same as 11. 11 cuts 3. 1 cuts 3.")
    == ["1 > 7 = 11", "7 = 11 > 3"]
}

test "the deposits in a contradiction share a box" {
  expect links_in("1 cuts 2. 2 cuts 3. 3 cuts 2.") == ["1 > in dispute/2 3"]
}

test "a long label has several lines" {
  expect links_in("1 equals 2, 3, 4 and 5. 5 cuts 6.") == ["1 = 2 = 3 = 4/= 5 > 6"]
}

fn Diagram.linked_pairs(self) -> Set<(Int, Int)> {
  var linked = Set<(Int, Int)>()
  for upper, lowers in @under {
    for lower in lowers {
      linked.extend(model.pairs_of(@groups[upper].numbers, @groups[lower].numbers))
    }
  }

  linked
}

test "the links agree with the plain model" (drawn: List<Fact>, is_consistent: Bool) {
  facts = if is_consistent { model.made_consistent(drawn) } else { drawn }
  diagram = Diagram.of(Findings.of(model.written(facts)))
  expect diagram.linked_pairs() == model.known_from(facts).neighbors()
}

test "an order that runs through hidden deposits keeps a link, unless the others imply it" {
  expect links_in("1 cuts 2. 2 cuts 3. 3 cuts 4.", ["2", "3"]) == ["1 > 4"]
  expect links_in("1 cuts 2 and 3. 2 and 3 cut 4.", ["2"]) == ["1 > 3", "3 > 4"]
  expect links_in("1 and 2 cut 3. 4 cuts 1.", ["3"]) == ["4 > 1"]
}

test "a hidden deposit that shares a box takes only its number away" {
  expect links_in("2 overlies 7. 7 is the same as 11. 11 cuts 3.", ["7"]) == ["11 > 3", "2 > 11"]
  expect links_in("1 cuts 2. 2 cuts 3. 3 cuts 2.", ["2"]) == ["1 > in dispute/3"]
}

test "with deposits hidden, the boxes and links agree with the plain model" (
  dig: Dig,
  drawn: List<Deposit>,
) {
  // A longer list would hide nearly everything.
  hidden = drawn.first_items(4).map(deposit => Int(deposit))
  facts = dig.facts()
  diagram = Diagram.of(Findings.of(model.written(facts)), hidden.map(deposit => "{deposit}"))
  expect diagram.linked_pairs() == model.known_from(facts).neighbors(hidden)

  named = Set.of(facts.flat_map(fact => [Int(fact.subject), Int(fact.object)]))
  boxed = diagram.groups.flat_map(group => group.numbers).map(number => model.value_of(number))
  expect boxed.sorted() == named.difference(Set.of(hidden)).keys().sorted()
  expect diagram.groups.all(group => not group.numbers.is_empty())
}
