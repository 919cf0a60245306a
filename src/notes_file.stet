// Loading and saving the notes, which are plain text.
import file_changes { Snapshot }
import io

pub type NotesFile {
  original: Path,
  // Above 0 once the notes go to a copy in the working folder, as they do when somebody else has
  // changed the original.
  pub readonly copy_number: Int = 0,
  // What the file held when this editor last read or wrote it.
  known: Snapshot,
  // The text of a save that failed, and so may or may not have reached the file.
  unconfirmed: Text? = none,
  // Until this editor has saved, the file has none of its typing to lose.
  has_saved: Bool = false,
}
  claim if @has_saved and @unconfirmed is none { @known.bytes is not none }

// A missing file counts as empty, and isn't created until there's something to save.
pub fn open(path: Path) -> (NotesFile, Text) {
  known = file_changes.snapshot(path)
  text: Text = if known.bytes is some(bytes) {
    bytes.utf8() else fail io.error(path, :not_utf8)
  } else {
    ""
  }

  (NotesFile { original: path, known }, text)
}

pub fn NotesFile.path(self) -> Path {
  if @copy_number == 0 { @original } else { "./{@name()}.copy-{@copy_number}" }
}

// The last part of the original's path.
pub fn NotesFile.name(self) -> Text {
  shown = @original.display()
  shown.cut_last('/').1 else shown
}

pub fn NotesFile.holds(self, text: Str) -> Bool {
  @unconfirmed is none
    and if @known.bytes is some(bytes) { bytes == text.bytes } else { text.is_empty() }
}

pub fn NotesFile.save(edit self, text: Str) {
  // A save that succeeds has written these notes or found them there, unless none were ever typed.
  claim if succeeds {
    (last Snapshot.replace_if_unchanged(_, path, written, _) returned _
        and path == @path()
        and written == text.bytes)
      or (last file_changes.snapshot(path, _) returned found
        and path == @path()
        and found.bytes == text.bytes)
      or (not @has_saved and (old self).holds(text))
  }

  claim @has_saved == (old @has_saved or (succeeds and not (old self).holds(text)))

  if @holds(text) and (not @has_saved or @is_untouched()) { return }
  if @unconfirmed is some(attempt) {
    current = file_changes.snapshot(@path())
    if current.bytes is some(bytes) and bytes == attempt.bytes { @known = current }
  }

  @unconfirmed = text
  while not @replace(text) { @move_to_next_copy() }

  @known = Snapshot { bytes: copy text.bytes }
  @unconfirmed = none
  @has_saved = true
}

// Gives up on the file that the notes have been going to.
pub fn NotesFile.save_to_new_copy(edit self, text: Str) {
  @unconfirmed = text
  @move_to_next_copy()
  @save(text)
}

fn NotesFile.move_to_next_copy(edit self) {
  proved require @unconfirmed is not none

  @copy_number += 1
  @known = Snapshot { bytes: none }
}

// A file that can't be read may not have the notes, so it's saved again, which reports the failure.
fn NotesFile.is_untouched(self) -> Bool {
  current = file_changes.snapshot(@path()) catch _ { return false }
  current.bytes == @known.bytes
}

// Returns false if the file holds somebody else's work.
fn NotesFile.replace(self, text: Str) -> Bool {
  @known.replace_if_unchanged(@path(), text) catch io.Error { reason: :changed, .. } {
    return false
  }

  true
}
