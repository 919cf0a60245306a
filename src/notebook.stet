// The notes that are being edited, together with what they say.
import extra/tui { Event }
import ./diagram { Diagram }
import ./findings { Findings }
import ./layout { Layout }
import ./page { Page }
import ./words { Span }

// A sentence in the chain of a contradiction.
data Stop { contradiction: Size, sentence: Size }

// What's worked out from the text is frozen, because the screen's state is copied for each key.
pub type Notebook {
  pub readonly page: Page,
  pub readonly findings: Frozen<Findings>,
  // The numbers that Ctrl-T has hidden, even those that have since dropped out of the notes.
  hidden: Set<Text> = Set(),
  diagram: Frozen<Diagram>,
  pub readonly layout: Frozen<Layout>,
  // Where Ctrl-N last went, which settles the contradiction for a sentence that's in several.
  last_stop: Stop? = none,
}
  // After any edit, the findings and the diagram are just what a fresh reading would give.
  claim @findings.value == Findings.of(@page.text)
  claim @diagram.value == Diagram.of(@findings.value, in_notes(@hidden, @findings.value))
  claim @layout.value == Layout.of(@diagram.value)

  // Once nothing in the notes is hidden, the diagram is as if nothing ever had been.
  claim if every number in @findings.numbers { not @hidden.has(number) } {
    @diagram.value == Diagram.of(@findings.value)
  }

pub fn Notebook.new(text: Str) -> Notebook {
  findings = Frozen.of(Findings.of(text))
  diagram = Frozen.of(Diagram.of(findings))
  layout = Frozen.of(Layout.of(diagram))
  Notebook { page: Page.new(text), findings, diagram, layout }
}

// Returns false for an event that isn't for the notebook.
pub fn Notebook.handle(edit self, event: Event) -> ignorable Bool {
  // No edit or undo changes what's hidden.
  claim identical(@hidden, old @hidden)

  before = @page.text
  var is_handled = true
  match event {
    :key(:char('d'), :ctrl) => if @sentence_to_delete() is some(span) { @page.delete(span) }
    :key(:char('n'), :ctrl) => if @next_stop() is some(stop) { @go_to(stop) }
    else => is_handled = @page.handle(event)
  }

  if @page.text != before {
    @findings = Frozen.of(Findings.of(@page.text))
    redraw(edit @diagram, edit @layout, Diagram.of(@findings, in_notes(@hidden, @findings)))
  }

  is_handled
}

// The layout is the slowest part, and few keys change the diagram.
fn redraw(edit diagram: Frozen<Diagram>, edit layout: Frozen<Layout>, take latest: Diagram) {
  if latest != diagram.value {
    layout = Frozen.of(Layout.of(latest))
    diagram = Frozen.of(latest)
  }
}

// Hides the deposit at the caret, or shows it again. Returns false if the caret isn't on one.
pub fn Notebook.toggle_hidden(edit self) -> Bool {
  // The notes, the caret and all that's known from them stay as they were.
  claim identical(@page, old @page) and identical(@findings, old @findings)
  claim @last_stop == old @last_stop

  // Only the number at the caret is hidden or shown.
  claim result == ((old self).deposit() is not none)
  claim every number: Text {
    is_at_caret = (old self).deposit() is some(deposit) and @findings.numbers.get(deposit) == number
    @hidden.has(number) == ((old @hidden).has(number) != is_at_caret)
  }

  deposit = @deposit() else return false
  number = @findings.numbers[deposit]
  if @hidden.has(number) { @hidden.swap_remove(number) } else { @hidden.add(number) }
  redraw(edit @diagram, edit @layout, Diagram.of(@findings, in_notes(@hidden, @findings)))
  true
}

// The deposits in the notes that are hidden, in order of number.
pub fn Notebook.hidden_numbers(self) -> List<Text> { in_notes(@hidden, @findings) }

fn in_notes(numbers: Set<Text>, findings: Findings) -> List<Text> {
  claim every number: Text {
    result.has(number) == (numbers.has(number) and findings.numbers.has(number))
  }

  findings.numbers.filter(number => numbers.has(number))
}

// The sentence at the caret, with the spaces after it.
fn Notebook.sentence_to_delete(self) -> Span? {
  span = @findings.sentences[try @sentence()].span
  Span { ..span, end: @page.text.skip(span.end, " ") }
}

// In the order of the chains.
fn Notebook.stops(self) -> List<Stop> {
  var stops = Set<Stop>()
  for contradiction, found in @findings.contradictions {
    for step in found.steps {
      stops.add(Stop { contradiction, sentence: step.relation.sentence })
    }
  }

  stops.keys()
}

// Which of the stops the caret is at.
fn Notebook.place_among(self, stops: [Stop]) -> Size? {
  sentence = try @sentence()
  stops.find_where(stop => stop.sentence == sentence and stop == @last_stop)
    else stops.find_where(stop => stop.sentence == sentence)
}

// The stop after the caret's, or else the first.
fn Notebook.next_stop(self) -> Stop? {
  stops = @stops()
  if stops.is_empty() { return none }
  next = if @place_among(stops) is some(at) { at + 1 } else { 0 }
  stops[next % stops.size]
}

fn Notebook.go_to(edit self, stop: Stop) {
  @page.move_caret(@findings.sentences[stop.sentence].span.start)
  @last_stop = stop
}

// Returns false if nothing is in italics.
pub fn Notebook.go_to_italics(edit self) -> Bool {
  caret = @page.caret()
  start = @findings.next_italics(caret) else return false
  @page.move_caret(start)

  // The caret stops short of a start that's inside a grapheme, and mustn't stick there.
  if @page.caret() == caret and @findings.next_italics(start) is some(next) {
    @page.move_caret(next)
  }

  true
}

pub fn Notebook.resize(edit self, columns: Size, height: Size) { @page.resize(columns, height) }

// The deposit whose number the caret is on.
pub fn Notebook.deposit(self) -> Size? { @findings.deposit_at(@page.caret()) }

// The last deposit that's mentioned at or before the caret, and isn't hidden.
pub fn Notebook.nearest_deposit(self) -> Size? {
  @findings.mentions.last_where(mention => {
    mention.span.start <= @page.caret() and not @hidden.has(@findings.numbers[mention.deposit])
  })?.deposit
}

// The sentence that the caret is in.
pub fn Notebook.sentence(self) -> Size? { @findings.sentence_at(@page.caret()) }

// The contradiction that the caret's sentence is part of, or else the first.
pub fn Notebook.contradiction(self) -> Size? {
  if @findings.contradictions.is_empty() { return none }
  stops = @stops()
  stops[@place_among(stops) else 0].contradiction
}
