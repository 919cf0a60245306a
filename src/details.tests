// The title and the paragraphs, with the caret at the end of these notes.
fn shown(notes: Str) -> List<Text> {
  details = at_caret(Notebook.new(notes))
  [details.title] + details.paragraphs.map(runs => runs.map(run => run.text).join(""))
}

test "a number shows everything older and younger, and what's neither" {
  notes = "1 seals 9 and 12. 14 lies under 9. 14 is the same as 11. 11 cuts 20. 20 cuts 3. See 14"
  expect shown(notes)
    == ["Deposit 14", "Younger: 1, 9", "Older: 3, 20", "Same as: 11", "No known order: 12"]
}

test "a contradiction makes deposits disputed, and casts doubt on what rests on it" {
  expect shown("1 cuts 2. 2 cuts 3. 2 cuts 1") == [
    "Deposit 1",
    "Younger: none known",
    "Older: 3?",
    "In dispute: 2",
    "? rests on a sentence in a contradiction",
  ]
}

test "a sentence shows how it was read" {
  expect shown("14 lies under 9.") == ["This sentence", "14 is older than 9."]
  expect shown("It lies under 9.")[1].starts_with("Not counted: “under”.")
  expect shown("It rained.") == ["Details", hint]
}
