// The panel that shows the diagram. It follows the caret, and scrolls by keys when it has the
// focus.
import extra/term_ui as ui
import extra/tui { Event, Style }
import ./diagram { Group }
import ./drawing { Origin }
import ./findings { Verdict }
import ./layout { Layout, Tile }
import ./notebook { Notebook }
import ./styles

// `followed` is the tile that was last brought into view, so the user can scroll away from it.
pub type Viewport { origin: Origin = Origin {}, followed: Tile? = none }

pub fn Viewport.new() -> Viewport { Viewport {} }

pub fn show(notebook: Notebook, edit viewport: Viewport) {
  ui.panel("Latest ↓ earliest", width: :fill, height: :fill, children: () => {
    ui.control(
      "diagram",
      width: :fill,
      height: :fill,
      children: _ => ui.with_size((columns, rows) => {
        hidden = notebook.hidden_numbers()
        footer_rows = if hidden.is_empty() { 1 } else { 2 }
        picture(notebook, edit viewport, columns, max(rows - footer_rows, 0))
        if not hidden.is_empty() { ui.label(hidden_line(hidden, columns), align: :center) }
      }),
    )
  })
}

fn hidden_line(hidden: [Text], columns: Size) -> Text {
  named = "Hidden: {hidden.join(", ")}"
  if tui.display_width(named) <= columns { named } else { "{hidden.size} hidden" }
}

fn picture(notebook: Notebook, edit viewport: Viewport, columns: Size, rows: Size) {
  layout = notebook.layout
  ui.on_event(event => viewport.scroll(event, layout, rows))
  viewport.follow(nearest_tile(notebook), columns, rows)
  viewport.keep_within(layout, columns, rows)
  ui.canvas((edit frame) => {
    verdicts = notebook.deposit().map(deposit => notebook.findings.verdicts(deposit))
    drawing.draw(layout, edit frame, viewport.origin, group => style_of(group, verdicts))
  })

  ui.label(viewport.footer(layout, columns, rows), style: styles.muted, align: :center)
}

fn nearest_tile(notebook: Notebook) -> Tile? {
  deposit = try notebook.nearest_deposit()
  notebook.layout.tiles.first_where(tile => tile.group.deposits.has(deposit))
}

fn style_of(group: Group, verdicts: List<Verdict>?) -> Style {
  seen = verdicts else return if group.is_disputed { styles.alarm } else { Style {} }
  standing = seen[group.deposits[0]].standing
  Style { ..styles.of_standing(standing), reverse: standing is :same | :disputed }
}

fn Viewport.scroll(edit self, event: Event, layout: Layout, rows: Size) -> Bool {
  :key(key, :plain) = event else return false
  match key {
    :up => @origin.row -= 1
    :down => @origin.row += 1
    :left => @origin.column -= 4
    :right => @origin.column += 4
    :page_up => @origin.row -= rows
    :page_down => @origin.row += rows
    :home => @origin.row = 0
    :end => @origin.row = layout.height
    else => return false
  }

  true
}

// Scrolls as little as will bring a newly chosen tile into view.
fn Viewport.follow(edit self, take chosen: Tile?, columns: Size, rows: Size) {
  if chosen == @followed or columns == 0 or rows == 0 { return }
  if chosen is some(tile) {
    @origin.column = if tile.width > columns {
      tile.left + (tile.width - columns) / 2
    } else {
      @origin.column.clamp(tile.left + tile.width - columns, tile.left)
    }

    @origin.row = min(max(@origin.row, tile.top + tile.height - rows), tile.top)
  }

  @followed = chosen
}

// A diagram that's narrower than the panel is centered.
fn Viewport.keep_within(edit self, layout: Layout, columns: Size, rows: Size) {
  excess = layout.width - columns
  @origin.column = if excess < 0 { excess / 2 } else { @origin.column.clamp(0, excess) }
  @origin.row = @origin.row.clamp(0, max(layout.height - rows, 0))
}

fn Viewport.footer(self, layout: Layout, columns: Size, rows: Size) -> Text {
  var arrows = ""
  if @origin.column > 0 { arrows.add("←") }
  if @origin.row > 0 { arrows.add("↑") }
  if @origin.row + rows < layout.height { arrows.add("↓") }
  if @origin.column + columns < layout.width { arrows.add("→") }
  if arrows.is_empty() { "Only lines show order" } else { "{arrows} · Only lines show order" }
}
