// The notes that are being edited, together with what they say.
import extra/tui { Event }
import ./diagram { Diagram }
import ./findings { Findings }
import ./layout { Layout }
import ./page { Page }
import ./words { Span }

// What's worked out from the text is frozen, because the screen's state is copied for each key.
pub type Notebook {
  pub readonly page: Page,
  pub readonly findings: Frozen<Findings>,
  diagram: Frozen<Diagram>,
  pub readonly layout: Frozen<Layout>,
}
  // After any edit, the findings and the diagram are just what a fresh reading would give.
  claim @findings.value == Findings.of(@page.text)
  claim @diagram.value == Diagram.of(@findings.value)
  claim @layout.value == Layout.of(@diagram.value)

pub fn Notebook.new(text: Str) -> Notebook {
  findings = Frozen.of(Findings.of(text))
  diagram = Frozen.of(Diagram.of(findings))
  layout = Frozen.of(Layout.of(diagram))
  Notebook { page: Page.new(text), findings, diagram, layout }
}

// Returns false for an event that isn't for the notebook.
pub fn Notebook.handle(edit self, event: Event) -> ignorable Bool {
  before = @page.text
  var is_handled = true
  match event {
    :key(:char('d'), :ctrl) => if @sentence_to_delete() is some(span) { @page.delete(span) }
    :key(:char('n'), :ctrl) => if @next_disputed() is some(span) { @page.move_caret(span.start) }
    else => is_handled = @page.handle(event)
  }

  if @page.text != before {
    @findings = Frozen.of(Findings.of(@page.text))

    // The layout is the slowest part, and few keys change the diagram.
    diagram = Diagram.of(@findings)
    if diagram != @diagram.value {
      @layout = Frozen.of(Layout.of(diagram))
      @diagram = Frozen.of(diagram)
    }
  }

  is_handled
}

// The sentence at the caret, with the spaces after it.
fn Notebook.sentence_to_delete(self) -> Span? {
  span = @findings.sentences[try @sentence()].span
  Span { ..span, end: @page.text.skip(span.end, " ") }
}

// The sentence that follows the caret's in the chains of the contradictions, or else the first.
fn Notebook.next_disputed(self) -> Span? {
  disputed = @findings.disputed_sentences().keys()
  if disputed.is_empty() { return none }
  next = if @sentence() is some(index) and disputed.find(index) is some(at) { at + 1 } else { 0 }
  @findings.sentences[disputed[next % disputed.size]].span
}

pub fn Notebook.resize(edit self, columns: Size, height: Size) { @page.resize(columns, height) }

// The deposit whose number the caret is on.
pub fn Notebook.deposit(self) -> Size? { @findings.deposit_at(@page.caret()) }

// That deposit, or else the last one that's mentioned before the caret.
pub fn Notebook.nearest_deposit(self) -> Size? {
  @findings.mentions.last_where(mention => mention.span.start <= @page.caret())?.deposit
}

// The sentence that the caret is in.
pub fn Notebook.sentence(self) -> Size? { @findings.sentence_at(@page.caret()) }

// The contradiction that the caret's sentence is part of, or else the first.
pub fn Notebook.contradiction(self) -> Size? {
  if @findings.contradictions.is_empty() { return none }
  sentence = @sentence()
  @findings.contradictions.find_where(
    found => found.steps.any(step => step.relation.sentence == sentence)
  ) else 0
}
