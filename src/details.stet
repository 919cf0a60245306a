// What's said about the number or the sentence at the caret.
import extra/tui { Run }
import ./findings { Findings, Verdict }
import ./grammar { Reading }
import ./notebook { Notebook }
import ./order { Standing }
import ./styles
import ./vocabulary { Sense }

pub data Details { title: Text, paragraphs: List<List<Run>> }

const hint = "Write “14 lies under 9”, “12 cuts 15” or “7 is the same as 11”. Put the caret on a "
  + "number to see what's older and younger."

pub fn at_caret(notebook: Notebook) -> Details {
  if notebook.deposit() is some(deposit) { return of_deposit(notebook.findings, deposit) }
  if notebook.sentence() is some(index) {
    paragraphs = of_reading(notebook.findings.sentences[index].reading, notebook.page.text)
    if not paragraphs.is_empty() { return Details { title: "This sentence", paragraphs } }
  }

  Details { title: "Details", paragraphs: [[Run { text: hint, style: styles.muted }]] }
}

table heading(standing: Standing) -> Str {
  :younger  => "Younger"
  :older    => "Older"
  :same     => "Same as"
  :disputed => "In dispute"
  :unknown  => "No known order"
}

fn of_deposit(findings: Findings, deposit: Size) -> Details {
  verdicts = findings.verdicts(deposit)
  var paragraphs = List<List<Run>>()
  for standing in Standing.all {
    var numbers = List<Text>()
    for other, verdict in verdicts {
      if other != deposit and verdict.standing == standing {
        numbers.push(marked(findings.numbers[other], verdict))
      }
    }

    if numbers.is_empty() and standing is not :younger | :older { continue }
    listed: Text = if numbers.is_empty() { "none known" } else { numbers.join(", ") }
    label = Run { text: "{heading(standing)}: ", style: styles.of_standing(standing) }
    paragraphs.push([label, Run { text: listed }])
  }

  if verdicts.any(verdict => verdict.is_doubtful) {
    paragraphs.push([
      Run { text: "? rests on a sentence in a contradiction", style: styles.disputed },
    ])
  }

  Details { title: "Deposit {findings.numbers[deposit]}", paragraphs }
}

fn marked(number: Str, verdict: Verdict) -> Text {
  if verdict.is_doubtful { "{number}?" } else { number }
}

table comparison(sense: Sense) -> Str {
  :later   => "is younger than"
  :earlier => "is older than"
  :same    => "is the same as"
}

fn of_reading(reading: Reading, notes: Str) -> List<List<Run>> {
  var paragraphs = List<List<Run>>()
  if not reading.statements.is_empty() {
    said = reading.statements.map(said => "{said.subject} {comparison(said.sense)} {said.object}.")
    paragraphs.push([Run { text: said.join(" ") }])
  }

  uncounted = reading.italics()
  if not uncounted.is_empty() {
    quoted = uncounted.map(span => "“{span.text_in(notes)}”").join(", ")
    paragraphs.push([
      Run { text: "Not counted: {quoted}. ", style: styles.skipped },
      Run { text: "If you're sure, say it plainly, as in “14 lies under 9.”" },
    ])
  }

  paragraphs
}
