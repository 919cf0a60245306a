import ./choices { pick }
import ./findings { Findings }
import ./reading/helpers { Seen, links, seen }

test "a line that starts with a number in brackets and a capital is read as if it had a colon" {
  opening = each("", "It rained.\n", "It rained\u{2028} \t") + each("(13)", "[013]")
  rest = each("Hearth", "A hearth, under 9.", "Éboulis, the fill of 4", "Clean the section")
  expect seen("{opening} {rest}") == seen("13: {rest}") and seen("13: {rest}").boxes.contains("13")
}

test "no other number is such a label" {
  expect seen(each("(13) hearth", "#13 Hearth", "13 Hearth", "(13)", "It rained. (13) Hearth"))
    == Seen {}
}

test "the day book" {
  notes = """
    (1) Turf and sandy topsoil, 10 cm thick. Overlies (2) and (5).
    (2) Dark silt with burnt stone. Upper fill of pit [4]. Over (3).
    (3) is the primary fill of [4].
    [4] Cut of a shallow oval pit. Cuts (5). Filled by (2) and (3).
    5 is a dump of whole oyster overlying 6 and 7.
    6 is a lens of ash. It lies on 8 with a sharp boundary.
    7 is crushed mussel, east of the baulk. It rests on 9.
    8 and 9 are the same floor.
    Under 8 is 10, a loose cockle dump.
    11 is a posthole cutting 10. It is sealed by 8.
    12, the fill of 11, lies under 8.
    10 overlies 13 with a diffuse boundary.
    13 is a hearth. 13 lies on 14.
    14 is clean beach sand. Perhaps 14 is the same as 20.
    """
  expect seen(notes) == Seen {
    boxes: "1, 10, 11, 12, 13, 14, 2, 3, 4, 5, 6, 7, 8 = 9",
    links: "10>13, 11>10, 12>11, 13>14, 1>2, 2>3, 3>4, 4>5, 5>6, 5>7, 6>8 = 9, 7>8 = 9, 8 = 9>12",
    italics: "the same as",
  }
}

test "where an entry ends" {
  notes = """
    13 is a hearth. It is burnt red. It cuts 14. We found a bone. It lies under 9. Sealed by 8.
    Overlies 15.
    20 is ash. Perhaps 21 cuts 22. Overlies 23.
    """
  expect seen(notes) == Seen {
    boxes: "13, 14, 20, 8",
    links: "13>14, 8>13",
    italics: "under, Overlies, cuts, Overlies",
  }
}

test "in an entry, a guess, a denial, a measurement or a year affects only its own sentence" {
  notes = "(13) Probably a hearth. No finds. Over 20 cm thick. Earlier than 1850. "
    + "Cuts 14 (ash) and 15. Same as 16? Not under 17."
  expect seen(notes)
    == Seen { boxes: "13, 14, 15", links: "13>14, 13>15", italics: "Earlier than, Same as, under" }
}

test "what could be misread states nothing" {
  notes = """
    [4] Pit. Fills 2 and 3. Above: 14. Cuts 5.
    6 is sand with a slab overlying 7.
    8 and 9 are the same colour.
    10 is a lens of ash under 11.
    """
  expect seen(notes)
    == Seen { boxes: "10, 4, 5, 6", links: "4>5", italics: "Fills, Above, overlying, under" }
}

test "an opening phrase borrows nothing if its sentence names a subject" {
  sentence = each(
    "Cut 5 is a pit.",
    "Cut 5, a posthole.",
    "Cuts 5 and 6 are pits.",
    "Cuts 5 (a) and 6 (b) are pits.",
    "Cuts 5 and 6: both shallow.",
    "Fill 2: silt.",
    "The fill of 4 is dark and overlies 7.",
    "The fill of 3 and 4 lies under 9.",
    "Cut marks on a bone, over 14.",
    "Both lie under 8.",
    "Under 8 is sand.",
    "Under 8 there are stones.",
    "Under 8, a floor, is sand.",
    "Under 8 in the north, the sand is wet.",
    "Below the slab we found bone, over 14.",
    "Over 200 sherds, under 9.",
    "In cut 4.",
  )
  expect (sentence, links("13 is ash. {sentence} It cuts 20.")) == (sentence, "")
}

test "what could be meant either way round is in italics, and the entry goes on" {
  (sentence, phrase) = each(
    ("Cut 5.", "Cut"),
    ("Fill (2).", "Fill"),
    ("Fills 2 (ash), and 3 (silt).", "Fills"),
    ("Fills layers 2 and 5-7!", "Fills"),
    ("Cuts: 5.", "Cuts"),
    ("Lies under: turf.", "under"),
    ("Filled by: 2, 3.", "Filled by"),
    ("Above: 14 Below: 12.", "Above, Below"),
  )
  expect seen("[4] Pit. {sentence} Cuts 9.")
    == Seen { boxes: "4, 9", links: "4>9", italics: phrase }
}

test "a phrase with no subject is no heading" {
  expect seen("Cuts 5 and 6. Sealed by 8.") == Seen { italics: "Cuts, Sealed by" }
  opening = each("Cuts 5.", "Cuts 5: see the plan.", "Cut 5.", "Fills 5.", "Hearth cuts 5.")
  expect links("{opening} It seals 7. Sealed by 8.") == ""
}

// A plain model of an entry, from the owner's words. In these tables, $ is the entry's deposit.
table Heading | short: Str                  | full: Str                   | opens: Bool {
  described   | "$ is a hearth."            | "$ is a hearth."            | true
  colon       | "Context $: ash."           | "Context $: ash."           | true
  related     | "$ cuts 30."                | "$ cuts 30."                | true
  round       | "($) Ash, under 31."        | "$: Ash, under 31."         | true
  square      | "[$] Probably a pit."       | "$: Probably a pit."        | true
  guessed     | "$ probably cuts 30."       | "$ probably cuts 30."       | true
  denied      | "$ doesn't cut 30."         | "$ doesn't cut 30."         | true
  shared      | "$ and 30 lie under 31."    | "$ and 30 lie under 31."    | false
  followed    | "$ cuts 30, and 31 is ash." | "$ cuts 30, and 31 is ash." | false
  late        | "We think $ is ash."        | "We think $ is ash."        | false
  sample      | "Sample $ is ash."          | "Sample $ is ash."          | false
  phrase      | "Cuts $."                   | "Cuts $."                   | false
}

// What a sentence has for a subject.
type Subject = missing | pronoun | own | other | no_deposit

table Sequel | subject: Subject | short: Str                    | full: Str {
  list       | :missing         | "Cuts 5 (ash) and 6."         | "$ cuts 5 (ash) and 6."
  passive    | :missing         | "Sealed by 8, and seals 7."   | "$ is sealed by 8, and seals 7."
  same       | :missing         | "Is the same as 9."           | "$ is the same as 9."
  fill       | :missing         | "Upper fill of pit [4]."      | "$ is upper fill of pit [4]."
  measured   | :missing         | "Over 20 cm thick, under 3."  | "$ is over 20 cm thick, under 3."
  dated      | :missing         | "Later than 2 and 1850."      | "$ is later than 2 and 1850."
  left_out   | :missing         | "Seals 14 here and 15 there." | "$ seals 14 here and 15 there."
  asked      | :missing         | "Same as 16?"                 | "$ is same as 16?"
  denied     | :missing         | "Not under 17."               | "$ is not under 17."
  guessed    | :missing         | "Probably cuts 18."           | "$ probably cuts 18."
  it_cuts    | :pronoun         | "It cuts 19."                 | "$ cuts 19."
  it_is      | :pronoun         | "It is burnt red."            | "$ is burnt red."
  shortened  | :pronoun         | "It’s a pit cutting 10."      | "$ is a pit cutting 10."
  it_may     | :pronoun         | "It may cut 11."              | "$ may cut 11."
  named      | :own             | "$ seals 12."                 | ""
  doubted    | :own             | "Perhaps $ is a pit."         | ""
  another    | :other           | "21 is sand."                 | ""
  hedged     | :other           | "Perhaps 21 cuts 22."         | ""
  negated    | :other           | "21 does not cut 22."         | ""
  inverted   | :other           | "Under 23 is 24."             | ""
  joined     | :other           | "$ and 25 are the same."      | ""
  labeled    | :other           | "(26) Sand."                  | ""
  find       | :no_deposit      | "We found a bone in 27."      | ""
  count      | :no_deposit      | "3 sherds were found."        | ""
  empty      | :no_deposit      | "No finds."                   | ""
  either_way | :no_deposit      | "Fills 28 and 29."            | ""
  late_it    | :no_deposit      | "We know it cuts 29."         | ""
}

data Draft { in_thousands: Bool, heading: Heading, sequels: List<Sequel> }

// What a sentence states and has in italics, and the deposit that it borrows.
data Outcome { statements: List<grammar.Statement>, italics: List<Text>, entry: Text? }

fn outcomes(notes: Str) -> List<Outcome> {
  Findings.of(notes).sentences.map(sentence => Outcome {
    statements: sentence.reading.statements,
    italics: sentence.reading.italics().map(span => span.text_in(notes).lower_ascii()),
    entry: sentence.entry,
  })
}

fn Draft.deposit(self) -> Text {
  if @in_thousands { "1013" } else { "13" }
}

fn Draft.numbered(self, sentence: Str) -> Text { sentence.replace("$", @deposit()) }

fn Draft.text(self) -> Text {
  @numbered("{@heading.short} {@sequels.map(sequel => copy sequel.short).join(" ")}")
}

// Each sentence is written out by hand, and read as if it were the whole of the notes.
fn Draft.expected(self) -> List<Outcome> {
  var found = outcomes(@numbered(@heading.full)), is_open = @heading.opens, is_it = true
  for sequel in @sequels {
    borrows = is_open and (sequel.subject is :missing or (sequel.subject is :pronoun and is_it))
    alone = outcomes(@numbered(if borrows { sequel.full } else { sequel.short }))[0]
    found.push(Outcome { ..alone, entry: if borrows { @deposit() } else { none } })
    is_it = borrows or sequel.subject is :own
    is_open = is_open and sequel.subject is not :other
  }

  found
}

test "an entry states what it would with its number written in, whatever lines are around it" (
  drafts: List<Draft>,
  gap: u8,
) {
  gaps = ["\n", "\r\n", " \n\n  ", "\u{2028}"]
  notes = drafts.map(draft => draft.text()).join(pick(gaps, gap))
  expect outcomes(notes) == drafts.flat_map(draft => draft.expected())
}

test "so does every pair of sentences after every heading" {
  for heading in Heading.all {
    for first in Sequel.all {
      for second in Sequel.all {
        draft = Draft { in_thousands: false, heading, sequels: [first, second, :it_cuts, :list] }
        expect (draft.text(), outcomes(draft.text())) == (draft.text(), draft.expected())
      }
    }
  }
}

test "whatever the words, what's marked is in its sentence, and no two marks overlap" (
  choices: List<u8>,
) {
  pool = """
    13|14|(15)|13 is ash.|. It|. It's|.|,|:|and|which|is|are|not|cuts|Cut|fills|under|the same|as|
    the fill of|lies on|top of|a pit|cutting|with|(|)|cm|4,5|sealed by|; 3 cuts 4
    """.split('|')
    .list()
  notes = "(13) Ash. " + choices.map(choice => pick(pool, choice)).join(" ")
  for sentence in Findings.of(notes).sentences {
    var end = sentence.span.start
    for span in (sentence.reading.italics() + sentence.reading.phrases).sorted_by(
      span => span.start
    ) {
      expect end <= span.start < span.end <= sentence.span.end
      end = span.end
    }
  }
}

test "an opening Fills or Cuts states nothing if its list goes on to a verb" {
  notes = """
    [24] Fills 25 and 26 are dark.
    (33) Floor. Cuts 35 and 36 go through it.
    (73) Hearth. Cuts 74, and 75 is ash.
    """
  expect seen(notes) == Seen { boxes: "24, 33, 73, 74", links: "73>74", italics: "Fills, Cuts, 75" }
}

test "an entry doesn't lend its deposit to what the digger did" {
  expect seen("(43) Hearth. Cut 44 with a spade.\n(45) Hearth. Under 46, found a coin.")
    == Seen { boxes: "43, 45", italics: "Cut, Under" }
}

// A sentence can open after any of these.
const starts = ["(13) Floor.", "13 is a floor. It is red.", "[13]", "Context 13:"]

test "an opening Fills or Cuts relates all of its list or none, whatever word comes next" {
  (start, phrase) = (each(starts), each("Fills", "Cuts"))
  for list in ["5 and 6", "(5) and (6)", "5 (ash) and 6 (silt)", "layers 5 and 6"] {
    for ending in ["go through it", "removed today", "look dark and overlie 7"] {
      found = seen("{start} {phrase} {list} {ending}. Sealed by 8.")
      expect "{list} {ending}: {found.links}" == "{list} {ending}: 8>13"
      expect found.italics.starts_with(phrase)
    }

    for ending in [" in the north", ", and 7 wedges out", " and 20 cm of sand", " and is wet"] {
      notes = "{start} {phrase} {list}{ending}."
      expect "{notes} {links(notes)}" == "{notes} 13>5, 13>6"
    }
  }

  expect seen("(13) Floor. {phrase} 5 and 6, and 7 is ash.").italics == phrase
  expect links("{start} {phrase} 5 and 6 overlies 7.") == "6>7"
  expect links("{start} {phrase} 5 and 6 deeply and is sealed by 8.") == ""
  expect links("13 is a floor. It {phrase} 5 and 6 overlies 7.") == "13>5, 6>7"
}

test "what the digger cut or found is in italics, and the entry goes on" {
  start = each(starts)
  for name in ["14", "(14)", "layer 14", "14 (ash) and 15", "both 14 and 15", "14 in the north"] {
    for (phrase, ending) in [
      ("Cut", " with a spade"),
      ("Cut", " in half"),
      ("Under", ", found a coin"),
      ("Above", ", found nothing"),
      ("On top of", ", found a bead"),
    ] {
      notes = "{start} {phrase} {name}{ending}. Sealed by 8."
      expect (notes, seen(notes))
        == (notes, Seen { boxes: "13, 8", links: "8>13", italics: phrase })
    }
  }

  expect links("{start} {each("Cut into", "Cut through", "Cuts")} 14 with a sharp edge.") == "13>14"
  expect links("{start} {each("Cut by", "Sealed by", "Lies under")} 14, found in 1998.") == "14>13"
}
