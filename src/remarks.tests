// Everyday remarks that look like statements of order, followed from the notes to the diagram.
import ./diagram { Diagram }
import ./findings { Findings }

// What the writer sees, as lists with commas. A contradiction shows as a box "in dispute".
data Seen { boxes: Text = "", links: Text = "", italics: Text = "" }

fn seen(notes: Str) -> Seen {
  findings = Findings.of(notes)
  diagram = Diagram.of(findings)
  expect findings.contradictions.is_empty() != diagram.groups.any(group => group.is_disputed)
  labels = diagram.groups.map(group => group.label().join(" "))
  var links = List<Text>()
  for upper, lowers in diagram.under {
    for lower in lowers { links.push("{labels[upper]}>{labels[lower]}") }
  }

  skipped = findings.sentences.flat_map(sentence => sentence.reading.skipped)
  Seen {
    boxes: labels.sorted().join(", "),
    links: links.sorted().join(", "),
    italics: skipped.map(span => span.text_in(notes)).join(", "),
  }
}

test "a guess doesn't contradict what's known" {
  guess = each(
    "9 overlies 14 (to be confirmed).",
    "9 overlies 14 (TBC).",
    "9 overlies 14 (possible).",
    "9 overlies 14 (provisional).",
    "9 overlies 14, I believe.",
    "9 overlies 14, I reckon.",
    "Tentatively, 9 overlies 14.",
    "Hypothesis: 9 overlies 14.",
  )
  expect seen("14 overlies 9. {guess}")
    == Seen { boxes: "14, 9", links: "14>9", italics: "overlies" }
}

test "guesses alone draw nothing" {
  notes =
    "Hypothesis: 9 overlies 14. 9 cuts 15 (tbc). 9 seals 16, I believe. 9 covers 17 (possible)."
  expect seen(notes) == Seen { italics: "overlies, cuts, seals, covers" }
}

test "doubt about what a thing is leaves its place known" {
  expect seen("9 overlies 14 and contains a possible hearth. 3, a probable pit, cuts 9.")
    == Seen { boxes: "14, 3, 9", links: "3>9, 9>14" }
}
