// The text that's being edited, wrapped into rows and scrolled to keep the caret in view.
import unicode
import extra/tui { Editor, Event, Frame, Run, StyledRange }
import ./words { Span }

pub type Page {
  editor: Editor,
  pub readonly text: Text,
  // These cover the text, and there's always at least one.
  rows: List<Span>,
  top_row: Size = 0,
  columns: Size,
  height: Size,
  // The column that the caret keeps to while it moves up and down past shorter rows.
  goal_column: Size? = none,
}

// The caret starts at the end, ready for the next entry.
pub fn Page.new(text: Str) -> Page {
  (columns, height) = (80, 24)
  Page { editor: Editor.with_text(text, []), text, rows: wrap(text, columns), columns, height }
}

pub fn Page.caret(self) -> Size { @editor.before_cursor.size }

pub fn Page.resize(edit self, columns: Size, height: Size) {
  if columns != @columns { @rows = wrap(@text, columns) }
  (@columns, @height) = (columns, height)
  @scroll_to_caret()
}

pub fn Page.move_caret(edit self, offset: Size) {
  @editor.set_cursor(offset)
  @goal_column = none
  @scroll_to_caret()
}

pub fn Page.delete(edit self, span: Span) { @replace(span, "") }

// This is one step for undo.
fn Page.replace(edit self, span: Span, text: Str) {
  @editor.end_undo_step()
  _ = @editor.replace(span.start, span.end, text)
  @editor.end_undo_step()
  @catch_up()
}

// Returns false for an event that isn't for the page.
pub fn Page.handle(edit self, event: Event) -> ignorable Bool {
  match event {
    :key(:up, :plain) => @move_by_rows(-1)
    :key(:down, :plain) => @move_by_rows(1)
    :key(:page_up, :plain) => @move_by_rows(-@height)
    :key(:page_down, :plain) => @move_by_rows(@height)
    :key(:home, :ctrl) => @move_caret(0)
    :key(:end, :ctrl) => @move_caret(@text.size)
    :key(:char('z'), :ctrl) => if @editor.undo() { @catch_up() }
    :key(:char('r'), :ctrl) => if @editor.redo() { @catch_up() }
    :key(:enter, :plain | :shift | :alt) | :key(:char('j'), :ctrl) =>
      @replace(Span { start: @caret(), end: @caret() }, line_ending(@text))
    else => if @editor.handle_event(event) { @catch_up() } else { return false }
  }

  true
}

// That of the first line. Where there's any LF, a bare CR is taken for a stray.
fn line_ending(text: Str) -> Text {
  match text.cut('\n') {
    (first, some(_)) if first.ends_with("\r") => "\r\n"
    (whole, none) if whole.has('\r') => "\r"
    else => "\n"
  }
}

// Call this whenever the editor has changed.
fn Page.catch_up(edit self) {
  text = @editor.text()
  if text != @text {
    @rows = wrap(text, @columns)
    @text = text
  }

  @goal_column = none
  @scroll_to_caret()
}

// The last column is left for the caret.
fn wrap(text: Str, columns: Size) -> List<Span> {
  var rows = List<Span>(), start: Size = 0
  for row in tui.wrap([Run { text }], max(columns - 1, 1)) {
    end = start + row.sum(run => run.text.size)
    if end > start { rows.push(Span { start, end }) }
    start = end
  }

  if text.is_empty() or tui.without_line_break(text).size < text.size {
    rows.push(Span { start, end: start })
  }

  rows
}

// The caret's column and row, counted from the top of the text.
fn Page.caret_place(self) -> (Size, Size) {
  row = @rows.partition_point(span => span.start <= @caret()) - 1
  (tui.display_width(@text[@rows[row].start..@caret()]), row)
}

fn Page.scroll_to_caret(edit self) {
  (_, row) = @caret_place()
  last_top = max(@rows.size - @height, 0)
  @top_row = min(max(@top_row, row + 1 - @height), min(row, last_top))
}

fn Page.move_by_rows(edit self, count: Int) {
  (column, row) = @caret_place()
  goal = @goal_column else column
  target = (row + count).clamp(0, @rows.size - 1)
  span = @rows[target]

  // A row's end is the start of the next one, so the caret stops short of it.
  var offset = span.start
  for grapheme in unicode.graphemes(span.text_in(@text)) {
    next = offset + grapheme.size
    if next == span.end and target < @rows.size - 1 { break }
    if tui.display_width(@text[span.start..next]) > goal { break }
    offset = next
  }

  @move_caret(offset)
  @goal_column = goal
}

// Where two of the styles overlap, the later one wins.
pub fn Page.draw(self, edit frame: Frame, styles: [StyledRange]) {
  for row, span in @rows[@top_row..].first_items(frame.rows) {
    in_row = styles.filter(range => range.start < span.end and span.start < range.end)
    frame.put_row(0, row, tui.styled_runs(span.text_in(@text), in_row, span.start))
  }

  // Spaces at the end of a row may run past the edge.
  (column, row) = @caret_place()
  frame.cursor = (min(column, frame.columns - 1), row - @top_row)
}
