# Dig Notes in Layers

This is a field notebook editor for archaeologists, which runs in the terminal. You number each
deposit and describe it in sentences, such as `14 lies under 9`. The editor reads which deposit lies
over which, and keeps a diagram of their order beside your prose, with the latest at the top. If
your sentences contradict each other, it shows you the ones that do.

## Trying it
Build the program, and open a copy of the example notes:

    stet build
    cp examples/midden.txt tmp/dig.txt
    tmp/main tmp/dig.txt

1. Type `14 overlies 11.` A contradiction appears, with the chain of sentences that causes it.
2. Press Ctrl-D to delete that sentence, and the contradiction goes.
3. Move the caret onto a deposit's number to see everything that's older or younger.
4. Press Ctrl-O to export dig.txt.html and dig.txt.svg to the working folder, and Ctrl-Q to quit.

The notes are a plain text file, which is saved as you type. The exported page has the notes, the
contradictions, the sentences with italics and the diagram, and the SVG has the diagram alone.

| Key | What it does |
|-|-|
| Ctrl-G | Goes to the next phrase or number in italics, wrapping round |
| Ctrl-N | Goes to the next sentence of a contradiction |
| Ctrl-T | Hides the deposit at the caret from the diagram, or shows it again |
| Ctrl-D | Deletes the sentence at the caret |
| Ctrl-K | Cuts the rest of the line |
| Ctrl-Y | Puts back what was last cut, at the caret |
| Ctrl-Z, Ctrl-R | Undoes, redoes |
| Tab, Esc | Goes to the next panel to scroll it, and back to the notes |
| Ctrl-S | Saves the notes at once |
| Ctrl-O | Exports FILE.html and FILE.svg to the working folder |
| F1, Ctrl-Q | Shows help, quits |

## Writing your notes
A phrase is underlined once it counts, and one that doesn't count is in italics. The details under
the notes show just what the sentence at the caret was taken to say. src/vocabulary.stet has all the
words that the editor knows, and NOTES.md has the finer rules.

### To say that one deposit is younger or older
| Write | To say |
|-|-|
| `12 cuts 15`, or lies over, overlies, seals, fills, is later than | 12 is younger |
| `14 lies on top of 9`, or sits, rests | 14 is younger |
| `14 lies under 9`, or underlies, is cut by, is sealed by, predates | 14 is older |
| `10 overlies 13 with a diffuse boundary` | 10 is younger |
| `Under 8 is 10`, or below, beneath, with is, are, lies or lie | 10 is older, or after over or above, younger |

### To say that two deposits are the same
Write `7 is the same as 11`, `7 = 11`, `8 and 9 are the same` or `8 and 9 are the same floor`, and
they share a box.

Deposits that are only alike stay apart, as in `8 and 9 are the same colour`. So sameness is in
italics in these two cases, though the rest of its sentence counts:
- An "in" phrase comes just before or after the statement, as in `In colour, 8 and 9 are the same`,
  or even `In 1998, 8 = 9`. One that names a compass point, a trench or a like place does no harm,
  so `8 is the same as 9 in Area B` counts.
- It follows a colon whose label has a size, a unit or pH, as in `Depth in cm: layer 3 = 20`.

### To relate several deposits at once
| Write | To say |
|-|-|
| `9 overlies both 14 and 15` | 9 is younger than 14 and 15 |
| `9 (shell) and 10 overlie 14 (like 16) and 15` | 9 and 10 are younger than 14 and 15 |
| `Pit 3 cuts 4 and 5, and is sealed by the turf (1)` | 3 is younger than 4 and 5, and older than 1 |

A list needs a space after each comma, since `4,5` could be a figure like `1,200`. So `3 cuts 4,5`
states nothing, and its phrase is in italics. In `3 cuts 2, 4,5` it's `4,5` that's in italics.

### To describe a deposit
`20 is a lens of ash` gives 20 a box, with no order. A description can end with cutting, overlying,
sealing, filling or underlying, so `11 is a posthole cutting 10` puts 11 over 10.

Such a word doesn't count if another deposit, another verb or any preposition but "of" comes between
it and the subject, as in `6 is sand beside a slab overlying 7`. It's then in italics, and the rest
of its sentence counts. That goes for the true `11 is a pit in the north cutting 10` too. Than,
before and after are among the prepositions, but one in a measurement, as in `up to 20 cm thick`,
makes no difference.

### To say what fills a pit
| Write | To say |
|-|-|
| `3 fills 4`, or `4 is filled by 3` | 3 is younger |
| `3 is fill of 4`, or the primary, secondary, upper, lower or basal fill of | 3 is younger |
| `12, the fill of 11, lies under 8` | 12 is younger than 11, and older than 8 |

A deposit that its sentence or heading calls a pit, cut, ditch, posthole or stakehole is never the
subject of "fills". So in `Pit 4 has steep sides and fills 5 and 6` that word is in italics, and
anything else in the sentence counts. A pit fill, or silt in a pit, isn't a pit. Other words, such
as gully, and what other sentences call the deposit make no difference.

### To write an entry about one deposit
    (13) Hearth. Cuts 14 and 15. It is sealed by 8.

A line is a deposit's entry if its first sentence, the heading, starts with that one deposit as its
subject: `13 is a hearth`, `Context 13: ash` or `13 cuts 14`. A heading needs a colon, a phrase or a
known verb, unless it's only a name such as `Layer 13`. A line that starts with the label (13) or
[13] and then a capital letter is read as if it began `13:`. The entry ends with its line, or with a
sentence that has another deposit as a subject, even in a guess.

Within an entry, you can leave the number out:
- A sentence that starts with a phrase and no subject is about the entry's deposit, as `Cuts 5 and
  6` and `Sealed by 8` are. Outside an entry it states nothing, and is in italics.
- An opening "It" is that deposit, if the sentence before is the heading or has it as a subject.

Each sentence is read as if you'd written the number in, so a guess or a denial affects only its
own. Where a contradiction quotes such a sentence, "(entry 13)" follows it.

These openings state nothing, and are in italics. For the last two, that holds straight after a
label too, as in `[4] Fills 5 and 6 are dark`.
- A phrase before a colon, or a Cut, Fill or Fills with only a list after it, could be meant either
  way round, as `Above: 14` and `Fills 2 and 3` could.
- Fills or Cuts may be a noun if a word straight after its list keeps the last number from counting,
  as in `Cuts 5 and 6 go through it`. The comma in `Cuts 5, and 6 is ash` lets 5 count.
- `Cut 14 with a spade` and `Under 14, found a coin` tell what you did. Write `Cuts 14` or `Cut into
  14` if the deposit did the cutting.

### To make a guess or a denial
`Perhaps 14 lies under 9` and `14 is not under 9` state nothing, and their phrases are in italics.

A question mark always marks a guess, and otherwise only listed words do. Among them are perhaps,
probably, think, believe, reckon, hypothesis, tentatively, provisionally, TBC and "to be confirmed",
but not thinks, believed, assumed, may or disproved. Possible, probable, tentative and provisional
mark one unless a word comes next, so `3, a probable pit, cuts 9` counts. The mark must be in the
same sentence.

### To give a measurement, a year or the number of a trench
A measurement is no deposit, so `14 is over 20 cm thick` gives no order. A number that's followed by
"and a half", "and a quarter" or "and a third" is a measurement too.

After earlier than, later than, older than, younger than, predates or postdates, a bare number of
four digits is a year if the deposit that it's compared with has fewer. So `9 predates 1850` draws
no link, but `1004 predates 1005` does. After any other phrase it's a deposit. To be clear, write
`(1850)`, `#1850` or `layer 1850` for a deposit, and `AD 1850` for a year.

The number of a trench, test pit, trial pit, spit or sample is no deposit's, even in brackets. So
`Test pit 3 cuts 9` and `The sand spit (3) lies under 9` state nothing, but `Pit 3 cuts 9` counts.

## Checking what wasn't read
Before backfilling, press Ctrl-G to go through everything in italics. If there's none, it says so.
The notes' frame shows how many sentences have italics, and the exported page lists them with their
line numbers under "Not counted". A wording that has no known phrase, such as `14 abuts 9`, gets no
italics.

**A phrase in italics** wasn't counted, as in `14 is ash under 9`, so reword it if you meant it. In
a sentence that states nothing, a known phrase is in italics if the sentence has two possible
deposits, counting the one that heads its line. That holds in the past tense, as in `9 sealed 14`,
and whatever words come between, as in `9 overlies all of 14` and `9 lies directly on 14`. It leaves
out a phrase before a measurement or a year, and a "cut" or "fill" that only names a deposit, as in
`Cut 5 is beside 6`.

**A number in italics** is in none of the statements that its sentence makes, as 15 is in `9
overlies 14 in the north and 15 in the south`. The sentence's details list it as not counted, so if
it's a deposit, give it a statement of its own. Measurements, years, dates, the numbers of samples,
trenches and the like, and the deposit that the sentence starts by describing stay plain.

A count can't be told from a deposit. So the 3 of `3 sherds` is in italics beside a statement, and
so is the phrase in `9 covered 3 sherds`.

## Hiding a deposit
If topsoil or the natural crowds the diagram, put the caret on its number in the notes and press
Ctrl-T. Its box goes, or just its number if it shares one. Ctrl-T on any mention of it shows it
again. The rest keep their order, so with 1 over 2 over 3, hiding 2 leaves a line from 1 to 3.

The diagram's panel says "Hidden: 1, 20", or "12 hidden" if they don't fit. Both exported diagrams
leave out the same deposits, and name them all. Your notes, the details and the contradictions don't
change.

A deposit stays hidden until you show it or quit, even if it drops out of the notes and comes back,
but it's only named while it's in them. Hiding isn't saved, and Ctrl-Z doesn't undo it.

## Known misreadings
The editor reads English by rules of thumb, so check the underlining on an unusual sentence. It's
known to misread these kinds, with nothing in italics unless the table says so.

| What goes wrong | Example | What you get |
|-|-|-|
| "Cut before" is read as "cuts" | `3 is a pit, cut before floor 4.` | 3 over 4 |
| The noun cover, cap or seal is taken for a verb | `(4) Cist. Cover slab (7).` | 4 over 7 |
| A deposit's fills are taken for what it fills, unless it's called a pit or the like | `[4] Fills 2 and 3.` | 4 over 2 and 3 |
| A "cut" or "fill" that relates deposits is taken for a name | `The fill of pit 4 is the dark silt, 5.` | no link |
| Only half of "above and below" counts | `9 is both above and below 4.` | 4 over 9 |
| After "of", another thing is taken for the subject | `6 is a lump of soft underlying sand (7).` | 7 over 6 |
| A landmark is taken for the thing beside it | `The sand beyond wall 9 overlies 14.` | 9 over 14 |
| The one deposit that's excepted gets the link | `Everything else but 9 lies under 1.` | 1 over 9 |
| The next clause's subject joins a list, past an aside | `9 overlies 14 and 15, in turn, overlies 9.` | 9 over 14 and 15, and the second "overlies" in italics |
| The next clause's subject joins a list, past a place, with most verbs | `9 overlies 14 and 15 in the north yielded bone.` | 9 over 14 and 15 |
| A second clause's statement goes to the first clause's deposit | `9 is sand whilst 10 is ash and overlies 11.` | 9 over 11, and 10 in italics |
| An aside gives a sentence with its own subject to the entry's deposit | `(13) Floor. The fill of 4, however, is darker.` | 13 over 4 |
| "It" is the entry's deposit, even if you meant a find | `13 has a bone. It lies on 14.` | 13 over 14 |
| A deposit that's named with no verb doesn't end an entry | `(13) Hearth. Grey sand (15). Overlies 16.` | 13 over 16 |
| A denial by "neither" or "none" after a statement is missed | `9 overlies 14 in neither section.` | 9 over 14 |
| A correction after a statement is missed | `14 lies under 9 - no, the other way round.` | 9 over 14 |
| A doubt in words that aren't listed is missed | `14 lies under 9, Smith thinks.` | 9 over 14 |
| A doubt past a full stop is missed | `14 lies under 9. (TBC)` | 9 over 14 |
| A question with no question mark can count | `Does layer 9 overlie 14` | 9 over 14 |
| A likeness after a label that's no measurement joins two boxes | `Colour: 8 = 9` | one box for 8 and 9 |
| An "in" phrase stops only the sameness next to it | `In colour, 8 = 9 and 10 = 11.` | one box for 10 and 11, and "8 = 9" in italics |
| A measurement or a count with no unit straight after it is taken for a deposit | `13 is over 20 but under 30 cm thick.` | 13 over 20 |
| A year is taken for a deposit after a phrase that isn't of time | `9 was sealed by 1850.` | 1850 over 9 |
| A year of three digits is taken for a deposit | `9 is later than 800.` | 9 over 800 |
| A year in brackets is taken for a deposit | `Smith (1978) cut through 9.` | 1978 over 9 |
| A # makes a deposit of a sondage or a small find | `Sondage #3 cuts 9.` | 3 over 9 |
| An abbreviation that isn't listed ends its sentence | `Tr. 3 cuts 9.` | 3 over 9 |
| A numbered step is taken for an entry | `(1) Clean the section` | a box for 1 |
| The caret finds a deposit in another number with the same digits | `3 cuts 4. Dug on 3 May.` | On the date's 3, the details show deposit 3, and Ctrl-T hides it |

## What's proved
The reasoning is proved for all notes, and `stet prove` checks that. Reading English and drawing the
screen are only tested. The proofs start from the statements that were read in each sentence. They
end at the lists of deposits, the chains, and the diagram's boxes and links, before any is drawn.
- Each statement counts, the way round that it was read, and nothing else does. Each line is read by
  itself, once the notes have been split into lines and sentences (src/findings.stet).
- In an entry, a sentence such as `Cuts 14` is read like any other once the deposit's number has
  been put in. It only borrows the deposit that was found to head its line, and never after a
  statement that has another for its subject. Other sentences are read with only what was found in
  the heading (src/entries.stet).
- The place that's found for Ctrl-G is the start of the next phrase or number that was recorded as
  not counted, or else of the first. There's none only if nothing was (src/findings.stet).
- A sentence that's been taken for a guess states nothing, and one with a question mark is always
  taken for one (src/grammar.stet).
- In a sentence that states something, each number that was picked out as a possible deposit is in a
  statement, is the one described, was taken for a year, or is recorded as left out
  (src/grammar.stet). Picking them out is only tested.
- One deposit is found to be older than another exactly when a chain of statements puts it below,
  and none puts it above. With no chain between them, no order is found (src/order.stet).
- Each contradiction is a closed chain of statements that can't all be true, and each step names a
  sentence that states it. No two share a statement, the statements that are in none agree with
  each other, and contradictory notes never pass as consistent (src/findings.stet).
- An order is doubtful, shown by a question mark in the details, exactly when every chain for it
  needs a statement from one of those contradictions (src/findings.stet). Saying something in two
  sentences makes two statements, so a repeat can take the mark away while the contradiction stands.
- A hidden deposit is in no box of the diagram, and every other is in one. Whatever is hidden, links
  lead down from one deposit's box to another's exactly when the first is younger, and no link is
  repeated or implied by the others (src/diagram.stet).
- Two deposits in the diagram share a box exactly when they're the same, or the notes put each over
  the other. A box is marked as in dispute exactly when a chain of statements puts a deposit in it
  over itself (src/diagram.stet).
- After every edit, what's known and the diagram are just what a fresh reading of the text would
  give with the same deposits hidden, so nothing outlives a deleted sentence. Once none in the notes
  is hidden, the diagram is as if none ever had been (src/notebook.stet).
- Only the deposit that was found at the caret is hidden or shown. The notes, the caret, the order
  and the contradictions stay as they were. No edit or undo changes which numbers are hidden
  (src/notebook.stet).
- Once the notes are seen to have changed, a save that succeeds has written them, or found them
  already written, in their file or in a copy named FILE.copy-N (src/notes_file.stet). Seeing the
  change and choosing between the file and a copy are only tested.
- A file is only written after a check of what it holds (src/main.stet). That the check keeps
  somebody else's changes is only tested, and their write just after it can still be lost.

## What's checked on every call
Two of those proofs rest on an answer from the graph library, which isn't proved. The checks are
proved, so a wrong answer would cause a panic, and not a wrong result.
- Notes pass as consistent only if an order of the deposits fits every statement
  (src/contradictions.stet).
- The deposits that share each box are checked against the statements (src/groups.stet).

## What's only tested
`stet test --scripts` runs the tests, which are all that checks these jobs:
- Reading English, which includes splitting sentences, finding the deposits that are only described,
  and telling guesses, denials, measurements, years, descriptions, likenesses and test pits from
  statements. It goes by rules of thumb, and "Known misreadings" lists where they fail.
- Telling the numbers that could be deposits from measurements, years, dates and labels, and showing
  the ones that were left out in italics and in the details.
- Finding an entry's heading, which sentences borrow from it and where it ends, and putting the
  number in. Drawn entries are compared with a plain model that has each sentence written out.
- Finding the phrases that didn't count, and that Ctrl-G's caret, the frame's count and the exported
  list go by what's drawn in italics.
- Laying out, labeling and drawing the diagram. On generated diagrams, the tests find the boxes and
  follow the lines as a reader would, both on the screen and in the exported SVG.
- Finding the number at the caret, writing out its lists and their question marks, and quoting a
  contradiction's sentences. The lists and the exported quotations are compared with a plain model.
- That Ctrl-T works only in the notes, that the details are written out the same whatever is hidden,
  and naming what's hidden in the panel and the exports.
- That a contradiction's chain has no statement to spare.
- Editing, including which text Ctrl-D deletes, and the rest of the screen and the export, such as
  telling an earlier export from a file that has to be left alone.
- When the notes are saved, and that somebody else's changes are kept, including on a failing disk
  and with several editors on one file.
- That the program doesn't panic or hang. The proofs say nothing of a call that does.

## Speed
A key takes about 10 ms in notes on 1,000 deposits. With 5,000 it takes about 60 ms, or up to a
second if it changes the diagram or there's a very long contradiction. Thousands of separate
contradictions take longer still. Notes that are all entries take up to half as long again. Hiding a
deposit with 500 directly over it and 500 under takes about 40 ms. With 2,500 of each it takes two
seconds and 330 MB, and each key then takes 150 ms.
