// Reading a line, which can be one deposit's entry, as "(13) Hearth. Cuts 14." is. The words that
// the writer left out are put in, and then each sentence is read by itself.
import ./grammar { Reading }
import ./words { Line, Span, Word }

pub data Sentence { span: Span, reading: Reading }

pub fn read_line(line: Line) -> List<Sentence> {
  var found = List<Sentence>()
  for index, sentence in line.sentences {
    reading = if index == 0 and line.has_label {
      grammar.read(with_colon(sentence))
    } else {
      grammar.read(sentence)
    }

    found.push(Sentence { span: words.span_of(sentence), reading })
  }

  found
}

// Puts a colon after the first word.
fn with_colon(sentence: [Word]) -> List<Word> {
  [sentence[0], words.implied(":", :mark, sentence[0].span.end)] + sentence[1..]
}
