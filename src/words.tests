// The words with spaces between them, and a bar between sentences.
fn split(notes: Str) -> Text {
  sentences(notes).map(sentence => sentence.map(word => word.text).join(" ")).join(" | ")
}

test split {
  "14 lies under 9. 12 Cuts 15" => "14 lies under 9 . | 12 cuts 15"
  "Trench A\r\n\r\n 3 is ash"   => "trench a | 3 is ash"
  "It's c. 3.5 cm thick! Why?"  => "it's c . 3.5 cm thick ! | why ?"
  "(See 4.) Then 10–20, 5"      => "( see 4 . ) | then 10–20 , 5"
  "(014) [12A] #7 (3 cm) 000"   => "14 12a 7 ( 3 cm ) 0"
  "\u{feff}café\u{a0}9"         => "café 9"
  " \n"                         => ""
}

test "only digits, with perhaps one early letter, could be a deposit" {
  kinds = sentences("14 14b (14) 14m 14th 1,200 14's B14 %")[0].map(word => word.kind)
  expect kinds == [:number, :number, :bracketed, :figure, :figure, :figure, :figure, :word, :mark]
}

test "numbers sort by their value" {
  expect ["10", "9a", "100", "9"].sorted_by(number => number_key(number))
    == ["9", "9a", "10", "100"]
}

test "words come in order, and don't overlap" (notes: Text) {
  var end = 0
  for sentence in sentences(notes) {
    for word in sentence {
      expect end <= word.span.start and not word.span.text_in(notes).is_empty()
      end = word.span.end
    }
  }
}
