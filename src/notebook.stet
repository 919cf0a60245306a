// The notes that are being edited, together with what they say.
import extra/tui { Event }
import ./findings { Findings }
import ./page { Page }

// The findings are frozen because the screen's state is copied for each key.
pub type Notebook { pub readonly page: Page, pub readonly findings: Frozen<Findings> }
  // After any edit, the findings are just what a fresh reading of the text would give.
  claim @findings.value == Findings.of(@page.text)

pub fn Notebook.new(text: Str) -> Notebook {
  Notebook { page: Page.new(text), findings: Frozen.of(Findings.of(text)) }
}

// Returns false for an event that isn't for the notebook.
pub fn Notebook.handle(edit self, event: Event) -> ignorable Bool {
  before = @page.text
  is_handled = @page.handle(event)
  if @page.text != before { @findings = Frozen.of(Findings.of(@page.text)) }
  is_handled
}

pub fn Notebook.resize(edit self, columns: Size, height: Size) { @page.resize(columns, height) }

// The deposit whose number the caret is on.
pub fn Notebook.deposit(self) -> Size? { @findings.deposit_at(@page.caret()) }

// The sentence that the caret is in.
pub fn Notebook.sentence(self) -> Size? { @findings.sentence_at(@page.caret()) }
