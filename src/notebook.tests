import ./choices { pick }
import ./details
import ./model { Dig, Fact }

fn Notebook.control(edit self, letter: Char) { @handle(:key(:char(letter), :ctrl)) }

// Each pair of numbers whose first is said to lie over its second.
fn Notebook.pairs(self) -> Set<(Int, Int)> {
  values = @findings.numbers.map(number => model.value_of(number))
  var pairs = Set<(Int, Int)>()
  for deposit, value in values {
    for other, verdict in @findings.verdicts(deposit) {
      if verdict.standing is :older | :disputed { pairs.add((value, values[other])) }
    }
  }

  pairs
}

test "deleting a sentence withdraws what rested on it alone, and undo brings it back" {
  var notebook = Notebook.new("1 cuts 2. 2 cuts 3. 3 cuts 4. 1 seals 4.")
  notebook.page.move_caret(13)
  notebook.control('d')
  expect notebook.page.text == "1 cuts 2. 3 cuts 4. 1 seals 4."
  expect notebook.pairs() == Set.of([(1, 2), (3, 4), (1, 4)])
  notebook.control('z')
  expect notebook.pairs().size == 6
}

test "after each deletion, what's known is what the rest implies" (
  facts: List<Fact>,
  choices: List<u8>,
) {
  var notebook = Notebook.new(model.written(facts)), rest = copy facts
  for choice in choices.first_items(facts.size) {
    index = choice % rest.size
    notebook.page.move_caret(model.written(rest[..index]).size)
    notebook.control('d')
    notebook.handle(:key(:delete, :plain))  // This removes the empty line.
    rest.remove(index)
    expect notebook.pairs() == model.known_from(rest).later
  }
}

test "a deletion takes only the caret's sentence, wherever that is in its line" (
  first: Fact,
  others: List<(Fact, u8)>,
  choice: u8,
  offset: u8,
) {
  gaps = [" ", "  ", "\t", "\n", "\r\n", " \n\n", "\u{a0}", " Café ash. "]
  var notes: Text = model.written([first]).trim(), facts: List<Fact> = [first]
  var spans: List<Span> = [Span { start: 0, end: notes.size }]
  for (fact, gap) in others {
    notes.add(pick(gaps, gap))
    start = notes.size
    notes.add(model.written([fact]).trim())
    spans.push(Span { start, end: notes.size })
    facts.push(fact)
  }

  span = pick(spans, choice)
  var notebook = Notebook.new(notes)
  notebook.page.move_caret(span.start + offset % (span.end - span.start + 1))
  notebook.control('d')
  expect notebook.page.text == notes[..span.start] + notes[notes.skip(span.end, " ")..]
  facts.remove(choice % spans.size)
  expect notebook.pairs() == model.known_from(facts).later
}

test "Ctrl-N goes round the sentences of every contradiction" {
  var notebook = Notebook.new("1 cuts 2. 2 cuts 1. 3 is ash. 4 cuts 4. ")
  var visits = List<(Size?, Size?)>()
  for _ in 0..4 {
    notebook.control('n')
    visits.push((notebook.contradiction(), notebook.sentence()))
  }

  expect visits == [(0, 3), (1, 1), (1, 0), (0, 3)]
}

test "Ctrl-N reaches a contradiction whose sentences are all in another" {
  var notebook = Notebook.new("1 cuts 2 and 3. 1 lies under 2 and 3. ")
  var shown = List<Size?>()
  for _ in 0..5 {
    notebook.control('n')
    shown.push(notebook.contradiction())
  }

  expect shown == [0, 0, 1, 1, 0]
}

test "Ctrl-N shows each contradiction with each of its sentences, in order" (
  drawn: List<(Fact, Bool)>,
) {
  // Some sentences have several statements.
  notes = drawn
    .map(
      ((fact, goes_on)) => model.written([fact]).replace(".\n", if goes_on { "; " } else { ".\n" })
    )
    .join("")
  var notebook = Notebook.new(notes + "\n"), expected = List<(Size?, Size?)>()
  for index, found in notebook.findings.contradictions {
    for step in found.steps { expected.push_unique((index, step.relation.sentence)) }
  }

  for stop in expected + expected {
    notebook.control('n')
    expect (notebook.contradiction(), notebook.sentence()) == stop
  }
}

type Action = toggle | move(u8) | write(Fact) | delete | undo | redo | next_stop

fn Notebook.act(edit self, action: Action) {
  match action {
    :toggle => _ = @toggle_hidden()
    :move(mention) => if not @findings.mentions.is_empty() {
      @page.move_caret(pick(@findings.mentions, mention).span.start)
    }
    :write(fact) => @handle(:paste(model.written([fact])))
    :delete => @control('d')
    :undo => @control('z')
    :redo => @control('r')
    :next_stop => @control('n')
  }
}

test "hiding changes only the diagram, lasts through edits and leaves no trace" (
  dig: Dig,
  actions: List<Action>,
) {
  // The twin gets every key but Ctrl-T.
  var notebook = Notebook.new(model.written(dig.facts())), twin = copy notebook
  var hidden = Set<Text>()
  for action in [Action.move(0), Action.toggle] + actions {
    notebook.act(action)
    if action is not :toggle {
      twin.act(action)
    } else if twin.deposit() is some(deposit) {
      number = twin.findings.numbers[deposit]
      if not hidden.add(number) { hidden.swap_remove(number) }
    }

    expect notebook.page.text == twin.page.text and notebook.page.caret() == twin.page.caret()
    expect details.at_caret(notebook) == details.at_caret(twin)
    expect notebook.findings.contradictions == twin.findings.contradictions
    expect notebook.contradiction() == twin.contradiction()

    present = Set.of(twin.findings.numbers)
    boxed = notebook.layout.tiles.flat_map(tile => tile.group.numbers)
    expect Set.of(boxed) == present.difference(hidden)
    expect notebook.hidden_numbers()
      == present.intersection(hidden).keys().sorted_by(number => model.value_of(number))
  }

  for mention in twin.findings.mentions {
    notebook.page.move_caret(mention.span.start)
    if notebook.hidden_numbers().has(twin.findings.numbers[mention.deposit]) {
      notebook.act(:toggle)
    }
  }

  expect notebook.layout.value == twin.layout.value
}
