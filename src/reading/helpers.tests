// Ways to see how notes were read, for the tests in this folder.
import ../diagram { Diagram }
import ../findings { Findings }
import ../grammar
import ../words

// What the writer sees, as lists with commas. A contradiction shows as a box "in dispute".
pub data Seen { boxes: Text = "", links: Text = "", italics: Text = "" }

pub fn seen(notes: Str) -> Seen {
  findings = Findings.of(notes)
  diagram = Diagram.of(findings)
  expect findings.contradictions.is_empty() != diagram.groups.any(group => group.is_disputed)
  labels = diagram.groups.map(group => group.label().join(" "))
  var links = List<Text>()
  for upper, lowers in diagram.under {
    for lower in lowers { links.push("{labels[upper]}>{labels[lower]}") }
  }

  skipped =
    findings.sentences.flat_map(sentence => sentence.reading.skipped + sentence.reading.left_out)
  Seen {
    boxes: labels.sorted().join(", "),
    links: links.sorted().join(", "),
    italics: skipped.map(span => span.text_in(notes)).join(", "),
  }
}

pub fn boxes(notes: Str) -> Text { seen(notes).boxes }

pub fn links(notes: Str) -> Text { seen(notes).links }

pub fn italics(notes: Str) -> Text { seen(notes).italics }

// What a sentence states, with > for "later than".
pub fn stated(sentence: Str) -> Text {
  grammar.read(words.sentences(sentence)[0]).statements
    .map(statement => {
      sign = match statement.sense {
        :later => ">"
        :earlier => "<"
        :same => "="
      }

      "{statement.subject}{sign}{statement.object}"
    })
    .join(" ")
}

// The phrases that a sentence has in italics.
pub fn skipped(sentence: Str) -> Text {
  grammar.read(words.sentences(sentence)[0]).skipped.map(span => span.text_in(sentence)).join(", ")
}
