// A Session runs the view with no terminal.
import io
import system { FakeDisk, FakeLog }
import ./choices { pick }

with Fs, Disk, FileInfo, FileControl = FakeDisk.new(), Log = FakeLog.new()

type Screen { app: App, session: ui.Session }

fn Screen.new(notes: Str, size: (Int, Int) = (80, 24)) -> Screen {
  io.save("dig.txt", notes)
  Screen { app: App.open("dig.txt"), session: ui.Session.new(size) }
}

// Types these keys, and returns the text that's then on the screen.
fn Screen.after(edit self, keys: Str) -> Text {
  @session.send_keys(keys)
  @session.render((edit provider) => with ui.View = edit provider { show(edit @app) }).text()
}

test "what's typed is shown, and only Ctrl-Q or Ctrl-C quits" {
  var screen = Screen.new("")
  expect screen.after("quartz\r14 is asx\x7fh").contains("14 is ash")
  expect screen.app.notebook.page.text == "quartz\n14 is ash" and not screen.session.has_quit()
  _ = screen.after(each("\x11", "\x03"))
  expect screen.session.has_quit()
}

test "the notes are saved a second after a change, and the title says when they aren't" {
  var screen = Screen.new("3 is")
  expect screen.after(" ash").contains("dig.txt *")
  screen.session.advance(1s)
  expect not screen.after("").contains("*") and io.read_text("dig.txt") == "3 is ash"
}

test "a failed save is shown until one succeeds" {
  var screen = Screen.new("")
  Fs.free_bytes = 0
  expect screen.after("ash\x13").contains("Not saved")
  Fs.free_bytes = 1000
  screen.session.advance(1s)
  expect not screen.after("").contains("Not saved") and io.read_text("dig.txt") == "ash"
}

const left = "\x1b[D"
const end = "\x1b[F"

test "the details follow the caret" {
  var screen = Screen.new("")
  expect screen.after("14 lies under 9.").contains("14 is older than 9.")
  expect screen.after(left).contains("Older: 14")
}

test "Tab goes to the details to scroll a long list, and Esc comes back" {
  var screen =
    Screen.new(List.filled_by(200, n => "{n} cuts {n + 1}. ").join("") + "\n".repeat(30) + "0")
  expect not screen.after("").contains("200")
  expect screen.after("\t{end}").contains("200")
  _ = screen.after("\x1b")
  expect screen.after(" is turf").contains("0 is turf")
}

test "a contradiction is shown with its sentences, until one is deleted" {
  var screen = Screen.new("14 lies under 9. 3 is ash. 14 is the same as 11. 11 seals 3.")
  rows = screen.after(" 11 cuts 9.").lines()
  top = rows.find_where(row => row.contains("Contradiction 1 of 1")) else panic("it isn't shown")
  expect rows[top + 1].contains("11 over 9   11 cuts 9.")
  expect rows[top + 2].contains("9 over 14   14 lies under 9.")
  expect rows[top + 3].contains("14 = 11     14 is the same as 11.")
  expect not screen.after("\x04").contains("Contradiction")
}

test "Ctrl-N scrolls a long chain" {
  var screen = Screen.new(List.filled_by(12, n => "{n} cuts {(n + 1) % 12}. ").join(""))
  expect not screen.after("").contains("9 over 10")
  expect screen.after("\x0e".repeat(11)).contains("9 over 10")
}

test "the diagram keeps up with the prose" {
  var screen = Screen.new("")
  rows = screen.after("14 lies under 9.").lines()
  expect rows[2].contains("│ 9 │") and rows[5].contains("│ 14 │")
  expect not screen.after("\x04").contains("│ 14 │")
}

test "the diagram follows the caret, and can be scrolled away from it" {
  var screen = Screen.new(List.filled_by(30, n => "{n} cuts {n + 1}.\n").join(""))
  expect screen.after("").contains("│ 30 │")
  expect screen.after("\x1b[1;5H").contains("│ 0 │")  // Ctrl-Home
  expect screen.after("\t\t{end}").contains("│ 30 │")
  expect screen.app.notebook.page.caret() == 0
}

test "the arrow keys reach every part of a wide and tall diagram" {
  wide = List.filled_by(9, n => "{100 + n} cuts 0.\n").join("")
  var screen = Screen.new(wide + List.filled_by(9, n => "{n} cuts {n + 1}.\n").join(""))
  expect screen.after("\t\t").contains("│ 9 │")
  expect screen.after("\x1b[A".repeat(20) + left.repeat(20)).contains("│ 100 │")
  expect screen.after("\x1b[C".repeat(20)).contains("│ 108 │")
  expect screen.after("\x1b[B".repeat(20) + left.repeat(5)).contains("│ 9 │")
}

test "Ctrl-O exports, and says how that went until the next key" {
  var screen = Screen.new("12 cuts 15.")
  expect screen.after("\x0f").contains("Exported ./dig.txt.html") and io.exists("dig.txt.svg")
  expect not screen.after(left).contains("Exported")
  Fs.free_bytes = 0
  expect screen.after("\x0f").contains("Not exported")
  Fs.free_bytes = 1000
  io.save("dig.txt.svg", "a plan")
  expect screen.after("\x0f").contains("Not exported: ./dig.txt.svg is in the way")
}

test "F1 opens the help, which takes the keys until it's closed" {
  var screen = Screen.new("")
  expect screen.after("\x1bOPx").contains("Undo, redo")
  expect not screen.after("\x1b").contains("Undo, redo")
  _ = screen.after("ash")
  expect screen.app.notebook.page.text == "ash"
}

test "Ctrl-Z undoes after Tab has gone to another panel" {
  var screen = Screen.new("12 cuts 15.")
  _ = screen.after("\x04\t\x1a")
  expect screen.app.notebook.page.text == "12 cuts 15."
}

table Command | key: Str {
  undo        | "\x1a"
  redo        | "\x12"
  next        | "\x0e"
  unread      | "\x07"
  save        | "\x13"
  export      | "\x0f"
}

test "a command does the same whichever panel has the focus" (drawn: List<(u8, Command)>) {
  run_as_written()
  var outcomes = List<List<(Text, Size, Bool, Bool)>>()
  for uses_tab in [false, true] {
    var screen = Screen.new("1 cuts 2. 2 cuts 3. 3 cuts 1.")
    _ = screen.after(" 4 is ash under 1.")
    outcomes.push(drawn.first_items(6).map(((tabs, command)) => {
      shown = screen.after("\t".repeat(if uses_tab { tabs % 4 } else { 0 }) + command.key)
      page = screen.app.notebook.page
      (page.text, page.caret(), screen.app.is_saved(), shown.contains("Exported"))
    }))
  }

  expect outcomes[0] == outcomes[1]
}

type Extent = Int where 0 <= it <= 50

test "no keys make it panic, however small the screen" (
  columns: Extent,
  rows: Extent,
  choices: List<u8>,
) {
  keys = [
    "1 cuts 2. ",
    "2 cuts 1. ",
    "3=1\r",
    "é",
    "\t",
    "\x7f",
    "\x04",
    "\x0e",
    "Perhaps 1 cuts 3. ",
    "\x07",
    "\x14",
    "\x1a",
    left,
    end,
    "\x1b[A",
  ]
  var screen = Screen.new("", (columns, rows))
  for choice in choices.first_items(30) { _ = screen.after(pick(keys, choice)) }
  expect not screen.session.has_quit()
}

// What's in italics in these notes, with the caret at their end.
fn italic_runs(notes: Str) -> List<Text> {
  notebook = Notebook.new(notes)
  tui.styled_runs(notes, prose_styles(notebook), 0)
    .filter(run => run.style.italic)
    .map(run => run.text)
}

table Naming | before: Str        | after: Str {
  bare       | ""                 | ""
  noun       | "layer "           | ""
  bracketed  | "the burnt area (" | ")"
}

table Qualifier | text: Str {
  missing       | ""
  remark        | " (ash)"
  shape         | " (L shaped)"
  aside         | ", a pit"
  place         | " in the north"
  trench        | " in trench 2"
  trenches      | " in trenches 2 and 3"
  ground        | " in high ground"
  quality       | " in colour"
  date          | " on 3 May 1998"
  depth         | " at 20 to 30 cm"
  adverb        | " mostly"
  modal         | " may too"
}

table Joiner | text: Str {
  word       | " and "
  comma      | ", "
  both       | ", and "
  unknown    | " as well as "
}

test "each listed deposit is either in a statement or in italics, and no other number is" (
  listed: List<(Joiner, Naming, Qualifier)>,
  in_thousands: Bool,
  is_known: Bool,
) {
  first = if in_thousands { 1001 } else { 11 }
  var sentence = "9 overlies {first - 1}", others = "", numbers = List<Text>()
  for at, (joiner, naming, qualifier) in listed.first_items(5) {
    numbers.push("{first + at}")
    sentence.add("{joiner.text}{naming.before}{first + at}{naming.after}{qualifier.text}")
    if is_known { others.add(" {first + at} is ash.") }
  }

  notes = "{sentence}; 9 cuts {first - 1}.{others} See 9"
  statements = Notebook.new(notes).findings.sentences[0].reading.statements
  marked = italic_runs(notes).filter(text => text != "overlies")
  expect marked.map(text => copy text.trim_prefix("(").trim_suffix(")"))
    == numbers.filter(number => not statements.any(statement => statement.object == number))
}

test "a deposit is in italics just where it's left out, and the caret still finds it there" {
  notes = "9 overlies 14 in the north and 15 in the south. 15 cuts 16."
  var screen = Screen.new(notes)
  for (steps, shown) in [(10, "Older: 16"), (2, "Not counted: “15”."), (15, "Older: 16")] {
    expect screen.after(left.repeat(steps)).contains(shown)
    runs = tui.styled_runs(notes, prose_styles(screen.app.notebook), 0)
    marked = runs.map(run => if run.style.italic { "_{run.text}_" } else { run.text })
    expect marked.join("") == "9 overlies 14 in the north and _15_ in the south. 15 cuts 16."
  }
}

test "the help explains a number in italics, and still fits the screen" {
  var screen = Screen.new("")
  shown = screen.after("\x1bOP")
  expect shown.contains("A number in italics") and shown.contains("Quit. The notes")
}

// Presses Ctrl-G, and returns the notes from the caret on.
fn Screen.go_on(edit self) -> Text {
  _ = @after("\x07")
  @app.notebook.page.text[@app.notebook.page.caret()..]
}

test "Ctrl-G goes round what's unread, and the frame counts its sentences" {
  var screen = Screen.new(
    "9 overlies 14 in the north and 15 in the south.\n3 cuts 4.\nPerhaps 5 cuts 6 and seals 7."
  )
  expect screen.after("\x1b[1;5H").lines()[0].contains("dig.txt · 2 sentences with italics")
  for next in ["15 in", "cuts 6", "seals 7", "15 in"] { expect screen.go_on().starts_with(next) }
  expect screen.after("\x04").lines()[0].contains("dig.txt * · 1 sentence with italics")
  expect not screen.after("\x07\x04\x1b[A").contains("italics")
  caret = screen.app.notebook.page.caret()
  expect screen.after("\x07").contains("there's nothing to go to")
  expect screen.app.notebook.page.caret() == caret
  expect not screen.after(left).contains("nothing to go to")
}

test "Ctrl-G comes back to the notes from another panel" {
  var screen = Screen.new("14 lies mostly under 9.")
  _ = screen.after("\t".repeat(each(0..3)) + "\x07")
  expect screen.after("x").contains("mostly xunder")
}

test "Ctrl-G visits what's drawn in italics, in order, and nothing else" (choices: List<u8>) {
  run_as_written()
  pool = [
    "3 cuts 4. ",
    "9 (under 3) and 10 overlie 14 (cut by 4) and 15. ",
    "Perhaps 5 is the same as 6. ",
    "3 cuts 2, 4,5. ",
    "Café over 4. ",
    "\n",
  ]
  notes = choices.first_items(5).map(choice => pick(pool, choice)).join("")
  var screen = Screen.new(notes), rests = List<Text>(), at = 0
  for run in tui.styled_runs(notes, prose_styles(screen.app.notebook), 0) {
    if run.style.italic { rests.push(notes[at..]) }
    at += run.text.size
  }

  for rest in rests + rests.first_items(1) { expect screen.go_on() == rest }
  expect screen.after("\x07").contains("nothing to go to") == rests.is_empty()
}

test "Ctrl-G doesn't stick at italics that start inside a grapheme" {
  var screen = Screen.new("3 cuts 4 near \u{600}15. Perhaps 5 cuts 6.")
  for next in ["\u{600}15", "cuts 6", "\u{600}15"] { expect screen.go_on().starts_with(next) }
}

test "a long name doesn't hide the frame's count" {
  path: Path = "oyster-point-midden-trench-a-day-book.txt"
  io.save(path, "Perhaps 5 cuts 6.")
  var screen = Screen { app: App.open(path), session: ui.Session.new((80, 24)) }
  expect screen.after(" ").lines()[0].contains("… * · 1 sentence with italics")
}

const two_entries = "(13) Hearth. Overlies 14.\n(14) Sand. It seals 13."

// The keys that put the caret at this offset.
fn go_to(offset: Size) -> Text { "\x1b[1;5H" + "\x1b[C".repeat(offset) }

fn Screen.relations(self) -> List<Text> {
  findings = @app.notebook.findings
  findings.site.relations.map(
    said => "{findings.numbers[said.upper]}>{findings.numbers[said.lower]}"
  )
}

test "a contradiction names the entries that it quotes, and goes when a heading is changed" {
  var screen = Screen.new(two_entries)
  shown = screen.after("")
  expect shown.contains("Contradiction 1 of 1")
  expect shown.contains("Overlies 14. (entry 13)") and shown.contains("It seals 13. (entry 14)")
  expect not screen.after(go_to(3) + "\x7f2").contains("Contradiction")
  expect screen.relations() == ["12>14", "14>13"]
}

test "deleting a heading withdraws what rested on it, and undo brings it back" {
  var screen = Screen.new(two_entries)
  expect not screen.after(go_to(7) + "\x04").contains("Contradiction")
  notes = screen.app.notebook.page.text
  expect notes.lines()[0] == "Overlies 14." and italic_runs(notes) == ["Overlies"]
  expect screen.relations() == ["14>13"]
  expect screen.after("\x1a").contains("Contradiction 1 of 1")
}

test "the frame counts an entry's unread list, and a phrase before a measured deposit" {
  notes = """
    (13) Hearth. Sealed by 8. It's under 9. Cuts 5 and 6 go through it.
    23 is sealed by 20 cm of sand.
    33 is sealed by 20 cm of sand (34).
    """
  var screen = Screen.new(notes)
  expect screen.after("").lines()[0].contains("· 2 sentences with italics")
  expect screen.relations() == ["8>13", "9>13"]
  expect screen.go_on().starts_with("Cuts 5 and 6")
  expect screen.go_on() == "sealed by 20 cm of sand (34)."
}

test "Ctrl-K withdraws what the rest of the line states, and Ctrl-Y brings it back" {
  var screen = Screen.new("1 seals 2.\n2 cuts 3.\n")
  expect not screen.after(go_to(0) + "\x0b").contains("│ 1 │") and screen.relations() == ["2>3"]
  expect screen.after("\x1b[1;5F\x19").contains("│ 1 │") and screen.relations() == ["2>3", "1>2"]
}

test "the help explains entries, their limits and Ctrl-G" {
  var screen = Screen.new("")
  expect screen.after("\x1bOP")
    .contains(each("An entry is one line", "even if you meant a", "“(1) Clean the section”", "^G "))
}

const ctrl_t = "\x14"
const three_lines = "1 seals 2 and 5.\n2 overlies 3.\n3 and 5 overlie 20."

// The keys that put the caret where this text first comes in the notes.
fn Screen.keys_to(self, text: Str) -> Text {
  go_to(@app.notebook.page.text.find_bytes(text) else panic("{text} isn't in the notes"))
}

fn Screen.toggle(edit self, text: Str) -> Text { @after(@keys_to(text) + ctrl_t) }

// The rows of the diagram's panel that aren't blank, without its frame, footer or left margin.
fn drawn(shown: Str) -> List<Text> {
  rows = shown.lines().filter_map(row => {
    cells = row.char_list()
    if cells.size < 80 or cells[79] != '│' { return none }
    inside = cells[47..79].map(cell => "{cell}").join("")
    if inside.is_blank() or inside.contains("Only lines") { none } else { inside }
  })

  margin = rows.filter(row => not row.contains("idden")).map(row => row.skip(0, " ")).min() else 0
  rows.map(row => copy if row.contains("idden") { row.trim() } else { row[margin..].trim_end() })
}

test "Ctrl-T hides a deposit from the diagram alone, and shows it again" {
  var screen = Screen.new(three_lines)
  at_first = screen.after(go_to(0))
  expect drawn(screen.toggle("1")) == [
    "┌───┐",
    "│ 2 │",
    "└─┬─┘",
    "┌─┴─┐ ┌───┐",
    "│ 3 │ │ 5 │",
    "└─┬─┘ └─┬─┘",
    "  ╰──┬──╯",
    "  ┌──┴─┐",
    "  │ 20 │",
    "  └────┘",
    "Hidden: 1",
  ]
  expect screen.after(screen.keys_to("2")).contains("Younger: 1 ")
  expect screen.app.is_saved() and io.read_text("dig.txt") == three_lines
  expect screen.toggle("1") == at_first and not at_first.contains("idden")
}

test "a deposit stays hidden when it drops out of the notes and comes back" {
  var screen = Screen.new(three_lines)
  without_it = drawn(screen.toggle("1"))
  expect not screen.after("\x04").contains("idden")
  expect drawn(screen.after("\x1a")) == without_it and screen.app.notebook.page.text == three_lines
  expect drawn(screen.after("\x1b[1;5F\r1 seals 6.")) == [
    "┌───┐ ┌───┐",
    "│ 2 │ │ 6 │",
    "└─┬─┘ └───┘",
    "┌─┴─┐ ┌───┐",
    "│ 3 │ │ 5 │",
    "└─┬─┘ └─┬─┘",
    "  ╰──┬──╯",
    "  ┌──┴─┐",
    "  │ 20 │",
    "  └────┘",
    "Hidden: 1",
  ]
}

test "with the caret on no deposit, Ctrl-T changes nothing and says where to put it" {
  var screen = Screen.new(three_lines)
  at_first = screen.after(screen.keys_to("als"))
  shown = screen.after(ctrl_t)
  expect shown.contains("Put the caret on a deposit's number") and drawn(shown) == drawn(at_first)
  expect screen.after(screen.keys_to("als")) == at_first
}

test "hiding one of two deposits that are the same leaves the other in their box" {
  var screen = Screen.new("2 overlies 7. 7 is the same as 11.")
  expect drawn(screen.toggle("11"))
    == ["┌───┐", "│ 2 │", "└─┬─┘", "┌─┴─┐", "│ 7 │", "└───┘", "Hidden: 11"]
  expect screen.after(screen.keys_to("7")).contains("Same as: 11")
}

test "a contradiction is still shown, whichever deposit is hidden" {
  var screen = Screen.new("1 seals 2. 2 cuts 3. 3 cuts 2.")
  shown = screen.toggle("1")
  expect drawn(shown)
    == ["┌────────────┐", "│ in dispute │", "│    2 3     │", "└────────────┘", "Hidden: 1"]
  for later in [shown, screen.toggle("2"), screen.toggle("3")] {
    expect later.contains("2 over 3    2 cuts 3.") and later.contains("3 over 2    3 cuts 2.")
  }
}

test "any mention of a hidden deposit shows it again, however it's written" {
  var screen = Screen.new("14a seals 2. See (014A).")
  expect screen.toggle("14a").contains("Hidden: 14a")
  shown = screen.toggle("014A")
  expect shown.contains("│ 14a │") and not shown.contains("idden")
}

test "Ctrl-T does nothing from another panel, or in the help" {
  var screen = Screen.new("1 seals 2")
  before = screen.after(each("\t", "\t\t", "\x1bOP"))
  expect screen.after(ctrl_t) == before and screen.app.notebook.hidden_numbers().is_empty()
}

test "Ctrl-Z undoes the last edit, and not the hiding" {
  var screen = Screen.new("1 seals 2.")
  _ = screen.after(" See 1{ctrl_t}")
  expect screen.after("\x1a".repeat(5)).contains("Hidden: 1")
  expect screen.app.notebook.page.text == "1 seals 2."
}

test "the panel names what's hidden in order of number, or counts it if that doesn't fit" {
  // The panel has 32 columns inside its frame.
  for (last, line) in [
    ("10000", "Hidden: 9, 10, 200, 3000, 10000"),
    ("100000", "Hidden: 9, 10, 200, 3000, 100000"),
    ("1000000", "5 hidden"),
  ] {
    var screen = Screen.new("({last}) seals 200, 9, 3000 and 10.")
    for number in [last, "200", "9,", "3000", "10."] { _ = screen.toggle(number) }
    expect drawn(screen.after("")) == [line]
  }
}

test "the diagram follows the last deposit that isn't hidden, and scrolls to its last row" {
  var screen = Screen.new(List.filled_by(30, n => "{n} cuts {n + 1}. Under 99.\n").join("") + "99")
  _ = screen.after(ctrl_t)
  expect screen.after("\x1b[1;5H").contains("│ 0 │")
  expect drawn(screen.after("\x1b[1;5F")).last_items(3) == ["│ 30 │", "└────┘", "Hidden: 99"]
}

// The numbers in the boxes of the exported picture, which the page has too.
fn exported_boxes() -> List<Text> {
  picture = io.read_text("dig.txt.svg")
  expect io.read_text("dig.txt.html").contains(picture)
  picture.split_text("dy='5'>").list()[1..].map(piece => copy piece.cut('<').0).sorted()
}

test "the exports leave out and name what's hidden, and hiding isn't saved" {
  var screen = Screen.new(three_lines)
  _ = screen.toggle("20")
  expect drawn(screen.toggle("1"))
    == ["┌───┐ ┌───┐", "│ 2 │ │ 5 │", "└─┬─┘ └───┘", "┌─┴─┐", "│ 3 │", "└───┘", "Hidden: 1, 20"]
  for _ in 0..2 {
    expect screen.after("\x0f").contains("Exported") and exported_boxes() == ["2", "3", "5"]
    picture = io.read_text("dig.txt.svg")
    expect picture.contains(">Hidden: 1, 20<") and picture.contains(`<path d="M60 76V94"/>`)
    expect io.read_text("dig.txt.html").contains(three_lines)
  }

  _ = screen.after("\x13\x11")
  screen = Screen { app: App.open("dig.txt"), session: ui.Session.new((80, 24)) }
  expect not screen.after("\x0f").contains("idden")
  expect exported_boxes() == ["1", "2", "20", "3", "5"]
}

test "every deposit can be hidden, and an export still works" {
  var screen = Screen.new("1 seals 2.")
  _ = screen.toggle("1")
  expect drawn(screen.toggle("2")) == ["Hidden: 1, 2"]
  expect screen.after("\x0f").contains("Exported") and exported_boxes().is_empty()
  expect io.read_text("dig.txt.svg").contains(">Hidden: 1, 2<")
  expect drawn(screen.after(ctrl_t)) == ["┌───┐", "│ 2 │", "└───┘", "Hidden: 1"]
}

test "the help has Ctrl-T, and all of it fits in 24 rows" {
  var screen = Screen.new("")
  shown = screen.after("\x1bOP")
  expect shown.contains("^T        Hide or show the caret's deposit in the diagram")
  expect shown.contains("A phrase is underlined") and shown.contains("saved as you type")
  expect not shown.contains("…")
}

test "the frame, Ctrl-G and the export all have the statements that can't be read" {
  notes = """
    9 is cut by postholes (14, 15 and 16).
    9 overlies the sand (layer 14).
    12 cuts down into 15.
    9 overlies all of 14.
    9 lies directly on 14.
    9 sealed 14.
    (13) Hearth. 8 seals it. Under it is 14.
    Cut 5 is beside 6.
    9 is over 2 m wide, like 14.
    9 is ash with cut bone.
    14 abuts 9.
    """
  var screen = Screen.new(notes)
  expect screen.after("\x0f").lines()[0].contains("8 sentences with italics")
  for next in [
    "cut by", "overlies the", "cuts down", "overlies all", "lies directly", "sealed", "seals it",
    "Under it", "cut by",
  ] {
    expect screen.go_on().starts_with(next)
  }

  listed = io.read_text("dig.txt.html").cut_text("Not counted").1 else panic("there's no list")
  expect listed.split_text("<small>line ").list()[1..].map(item => copy item.cut('<').0)
    == ["1", "2", "3", "4", "5", "6", "7", "7"]
}
