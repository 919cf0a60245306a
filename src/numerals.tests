fn kept(sentence: Str, numbering: Numbering = :short) -> Text {
  possible_deposits(words.sentences(sentence)[0], numbering).map(word => word.text).join(" ")
}

const other_numbers = """
  20 cm; 20 centimetres; 10-20 cm; 20 to 30cm; between 20 and 30 cm; 2 x 3 m; 50%;
  2 square metres; 4 in thick; 2 across; 4" deep; 20 (cm); 2 and 3/4 m; 2 1/2 m; AD 1850;
  A.D. 120; 500 BC; 500 to 300 B.C.; 3000 cal BP; c. 1850; dug in 1998; since 1998;
  the 1998 season; dated 1850-1900; 3 May; 3rd May 1998; May 3, 1998; on 3 and 4 June; 3-5 Sept;
  3 may; 3/5/1998; 1998-05-03; Tuesday 3; trench 2; sample (3); bag no. 4; no. 2 trench;
  samples 3 (bone), 4, and 5; bag nos. 2 and 3; photos 3 to 5; area 2; test pit 2; spit 3;
  fig. 3; pp. 4-6; at 3 pm;
  at 10 and 20 cm; depths of 10, 20 and 30 cm
  """

test "measurements, years, dates and labels aren't deposits, but a number beside one is" {
  numbering = each(Numbering.all)
  for other in other_numbers.split(';').map(part => part.trim()) {
    expect (other, kept("14, {other} and 15", numbering)) == (other, "14 15")
  }
}

test "a year that could be a deposit is kept where deposits are numbered in thousands" {
  said = each("seen in 1850", "a pipe of 1850", "dug 1850", "(Li 1850)", "it predates 1850")
  expect kept(said) == "" and kept(said, :in_thousands) == "1850"
}

test kept {
  "3 sherds and 2 long bones"             => "3 2"
  "15 may be ash"                         => "15"
  "“it cuts 15”"                          => "15"
  "15 to 17, 18-20 and 21/22"             => "15 17 18-20 21/22"
  "15 and 20 cm of sand"                  => "15"
  "15 and 1/2 of 16"                      => "15 1/2 16"
  "the top of 1005, and the bone in 1006" => "1005 1006"
  "it was sealed by 1850"                 => "1850"
  "later than 15 here and 1850 there"     => "15"
  "later than 15, and 1005 is ash"        => "15 1005"
  "an 1850 penny"                         => ""
  "beside Layer 1005"                     => "1005"
  "seen in 1998 and 1999"                 => ""
}
