# Dig Notes in Layers

A field notebook editor for the terminal. It reads what your sentences say about which deposit lies
over which, and keeps a diagram of their order beside the prose, with the latest at the top.

    stet build
    tmp/main examples/midden.txt

The notes are a plain text file, which is saved as you type. Put the caret on a number to see
everything that's older or younger. In the example, type `14 overlies 11.` to see a contradiction
and its chain of sentences, and press Ctrl-D to take it back.

| Key | What it does |
|-|-|
| Ctrl-G | Goes to the next phrase or number in italics, from any panel, wrapping round |
| Ctrl-N | Goes to the next sentence of a contradiction |
| Ctrl-D | Deletes the sentence at the caret |
| Ctrl-T | Hides the deposit at the caret from the diagram, or shows it again |
| Ctrl-Z, Ctrl-R | Undoes, redoes |
| Tab, Esc | Goes to the next panel to scroll it, and back to the notes |
| Ctrl-O | Exports FILE.html (notes, contradictions, what's unread and diagram) and FILE.svg to the working folder |
| F1, Ctrl-Q | Shows help, quits |

## What it reads
| Write | To say |
|-|-|
| `12 cuts 15`, or lies over, overlies, seals, fills, is later than | 12 is younger |
| `14 lies on top of 9`, or sits, rests | 14 is younger |
| `9 overlies both 14 and 15` | 9 is younger than 14 and 15 |
| `14 lies under 9`, or underlies, is cut by, is sealed by, predates | 14 is older |
| `7 is the same as 11`, or `7 = 11` | they're one deposit |
| `Pit 3 cuts 4 and 5, and is sealed by the turf (1)` | several things at once |
| `9 (shell) and 10 overlie 14 (like 16) and 15` | 9 and 10 are younger than 14 and 15 |
| `11 is a posthole cutting 10`, or overlying, sealing, filling, underlying | 11 is younger, or with underlying, older |
| `3 is fill of 4`, or the primary, secondary, upper, lower or basal fill of | 3 is younger |
| `12, the fill of 11, lies under 8` | 12 is younger than 11, and older than 8 |
| `10 overlies 13 with a diffuse boundary` | 10 is younger |
| `8 and 9 are the same`, or the same floor, but not the same colour | they're one deposit |
| `Under 8 is 10`, or below, beneath, with is, are, lies or lie | 10 is older, or after over or above, younger |
| `20 is a lens of ash` | there's a deposit 20 |

A phrase is underlined once it counts. One that doesn't is in italics, as in `Perhaps 14 lies under
9` or `14 is ash under 9`. src/vocabulary.stet has all the phrases.

In a sentence that states nothing, a known phrase is in italics if the sentence has two possible
deposits, counting the one that heads its line. That holds in the past tense, as in `9 sealed 14`,
and whatever words come between, as in `9 overlies all of 14` and `9 lies directly on 14`. It leaves
out a phrase before a measurement or a year, and a "cut" or "fill" that only names a deposit, as in
`Cut 5 is beside 6`. That noun is told from the verb by the words beside it, so it can be missed. A
count looks like a deposit, so `9 covered 3 sherds` is in italics too.

In a sentence with a statement that counts, a number in italics is one that's in none of its
statements, as 15 is in `9 overlies 14 in the north and 15 in the south`. The sentence's details
list it as not counted, so if it's a deposit, give it a statement of its own. Measurements, years,
dates, the numbers of samples, trenches and the like, and the deposit that the sentence starts by
describing stay plain. A count, as in `3 sherds`, can't be told from a deposit, so it's in italics.

Cutting, overlying and their like don't count if another deposit, another verb or any preposition
but "of" comes between the subject and that word, as in `6 is sand beside a slab overlying 7`. Than,
before and after are among those. One in a measurement, as in `up to 20 cm thick`, makes no
difference. So the true `11 is a pit in the north cutting 10` is in italics. After "of", other
things can't be told from the subject, so `6 is a lump of soft underlying sand (7)` puts 7 over 6.

A deposit that its sentence or heading calls a pit, cut, ditch, posthole or stakehole is never the
subject of "fills", as in `Pit 4 has steep sides and fills 5 and 6`. A pit fill, or silt in a pit,
isn't a pit. Other words, such as gully, and what other sentences call it make no difference.

Sameness doesn't count with an "in" phrase just before or after its statement, as in `In colour, 8
and 9 are the same`, or even `In 1998, 8 = 9`. It does if that names a compass point, a trench or a
like place, and src/vocabulary.stet lists those. Nor does it count after a colon whose label has a
size, a unit or pH, as in `Depth in cm: layer 3 = 20`. Other likenesses can't be told, so `Colour: 8
= 9` joins two boxes, and so does the second statement in `In colour, 8 = 9 and 10 = 11`.

A phrase that one of those three rules stops is in italics, and the rest of its sentence counts.

The number of a trench, test pit, trial pit, spit or sample is no deposit's, even in brackets. So
`Test pit 3 cuts 9` and `The sand spit (3) lies under 9` state nothing, but `Pit 3 cuts 9` counts.

A list needs a space after each comma, since `4,5` could be a figure like `1,200`. So `3 cuts 4,5`
states nothing, and its phrase is in italics. In `3 cuts 2, 4,5` it's `4,5` that's in italics.

Only listed words mark a guess, and a question mark always does. Among them are perhaps, probably,
think, believe, reckon, hypothesis, tentatively, provisionally, TBC and "to be confirmed", and
src/vocabulary.stet has the rest. Possible, probable, tentative and provisional mark one unless a
word comes next, so `3, a probable pit, cuts 9` counts. The mark must be in the same sentence, so
`14 lies under 9. (TBC)` counts too.

A number that's followed by "and a half", "and a quarter" or "and a third" is a measurement, as it
is in `2 m`.

After earlier than, later than, older than, younger than, predates or postdates, a bare number of
four digits is a year if the deposit that it's compared with has fewer. So `9 predates 1850` draws
no link, but `1004 predates 1005` does. Write `(1850)`, `#1850` or `layer 1850` for a deposit.
After any other phrase it's a deposit, so `9 was sealed by 1850` makes one unless you write
`AD 1850`, which is never a deposit.

## Entries
    (13) Hearth. Cuts 14 and 15. It is sealed by 8.

A line is a deposit's entry if its first sentence, the heading, starts with that one deposit as its
subject: `13 is a hearth`, `Context 13: ash` or `13 cuts 14`. A line that starts with (13) or [13]
and then a capital letter is read as if it began `13:`. The entry ends with its line, or with a
sentence that has another deposit as a subject, even in a guess. Within it:
- A sentence that starts with a phrase and no subject is about the entry's deposit, as `Cuts 5 and
  6` and `Sealed by 8` are. Outside an entry it states nothing, and is in italics.
- An opening "It" is that deposit, if the sentence before is the heading or has it as a subject.
- `Above: 14` and `Fills 2 and 3` could be meant either way round. So a phrase before a colon is in
  italics, and so is an opening Cut, Fill or Fills with only a list after it.
- An opening Fills or Cuts states nothing if a word straight after its list keeps the last number
  from counting, as in `Cuts 5 and 6 go through it`. The comma in `Cuts 5, and 6 is ash` lets 5
  count.
- `Cut 14 with a spade` and `Under 14, found a coin` tell what you did, and borrow no deposit. Write
  `Cuts 14` or `Cut into 14` if the deposit did the cutting.

The last two hold straight after a label too, as in `[4] Fills 5 and 6 are dark`.

Each sentence is read as if you'd written the number in, so a guess or a denial affects only its
own. Where a contradiction quotes such a sentence, "(entry 13)" follows it. The limits are:
- An entry is one line, so Enter ends it.
- "It" is taken for the deposit even if you meant a find in it, as in `13 has a bone. It lies on
  14`.
- `(1) Clean the section` makes a deposit 1.
- `Fills 2 and 3, both silty` and `[4] Fills 2 and 3` make the entry's deposit the fill, even if you
  meant that 2 and 3 fill it, unless the heading calls it a pit or the like.
- A heading needs a colon, a phrase or one of the verbs in src/vocabulary.stet, unless it's only a
  name such as `Layer 13`.

## What's unread
Before backfilling, press Ctrl-G to go through everything in italics. If there's none, it says so.
The notes' frame shows how many sentences have italics, and the exported page lists them with their
line numbers under "Not counted". A wording that has no known phrase, such as `14 abuts 9`, gets no
italics.

## Hiding a deposit
If topsoil or the natural crowds the diagram, put the caret on its number in the notes and press
Ctrl-T. Its box goes, or just its number if it shares one. Ctrl-T on any mention of it shows it
again. The rest keep their order, so with 1 over 2 over 3, hiding 2 leaves a line from 1 to 3.

The diagram's panel says "Hidden: 1, 20", or "12 hidden" if they don't fit. Both exported diagrams
leave out the same deposits, and name them all. Your notes, the details and the contradictions don't
change.

A deposit stays hidden until you show it or quit, even if it drops out of the notes and comes back,
but it's only named while it's in them. Hiding isn't saved, and Ctrl-Z doesn't undo it.

## What's proved
The proofs start from the statements that were read in each sentence. They end at the lists of
deposits, the chains, and the diagram's boxes and links, before any of those is drawn.
- Each statement counts, the way round that it was read, and nothing else does. Each line is read by
  itself, once the notes have been split into lines and sentences (src/findings.stet).
- In an entry, a sentence such as `Cuts 14` is read like any other once the deposit's number has
  been put in. It only borrows the deposit that was found to head its line, and never after a
  statement that has another for its subject. Other sentences are read with only what was found in
  the heading (src/entries.stet).
- The place that's found for Ctrl-G is the start of the next phrase or number that was recorded as
  not counted, or else of the first. There's none only if nothing was (src/findings.stet).
- A sentence that's been taken for a guess states nothing, and one with a question mark is always
  taken for one (src/grammar.stet).
- In a sentence that states something, each number that was picked out as a possible deposit is in a
  statement, is the one described, was taken for a year, or is recorded as left out
  (src/grammar.stet). Picking them out is only tested.
- One deposit is found to be older than another exactly when a chain of statements puts it below,
  and none puts it above. With no chain between them, no order is found (src/order.stet).
- Each contradiction is a closed chain of statements that can't all be true, and each step names a
  sentence that states it. No two share a statement, the statements that are in none agree with
  each other, and contradictory notes never pass as consistent (src/findings.stet).
- An order is doubtful, shown by a question mark in the details, exactly when every chain for it
  needs a statement from one of those contradictions (src/findings.stet). Saying something in two
  sentences makes two statements, so a repeat can take the mark away while the contradiction stands.
- A hidden deposit is in no box of the diagram, and every other is in one. Whatever is hidden, links
  lead down from one deposit's box to another's exactly when the first is younger, and no link is
  repeated or implied by the others (src/diagram.stet).
- Two deposits in the diagram share a box exactly when they're the same, or the notes put each over
  the other. A box is marked as in dispute exactly when a chain of statements puts a deposit in it
  over itself (src/diagram.stet).
- After every edit, what's known and the diagram are just what a fresh reading of the text would
  give with the same deposits hidden, so nothing outlives a deleted sentence. Once none in the notes
  is hidden, the diagram is as if none ever had been (src/notebook.stet).
- Only the deposit that was found at the caret is hidden or shown. The notes, the caret, the order
  and the contradictions stay as they were. No edit or undo changes which numbers are hidden
  (src/notebook.stet).
- Once the notes are seen to have changed, a save that succeeds has written them, or found them
  already written, in their file or in a copy named FILE.copy-N (src/notes_file.stet). Seeing the
  change and choosing between the file and a copy are only tested.
- A file is only written after a check of what it holds (src/main.stet). That the check keeps
  somebody else's changes is only tested, and their write just after it can still be lost.

## What's checked on every call
Two of those proofs rest on an answer from the graph library, which isn't proved. The checks are
proved, so a wrong answer would cause a panic, and not a wrong result.
- Notes pass as consistent only if an order of the deposits fits every statement
  (src/contradictions.stet).
- The deposits that share each box are checked against the statements (src/groups.stet).

## What's only tested
- Reading English, which includes splitting sentences, finding the deposits that are only described,
  and telling guesses, denials, measurements, years, descriptions, likenesses and test pits from
  statements. It goes by rules of thumb, so check the underlining on an unusual sentence. The
  details show just what a sentence was taken to say. After a place, only the verbs in
  src/vocabulary.stet show that a new clause has begun, so `9 overlies 14 and 15 in the north peters
  out` puts 9 over 15. REVIEWS.md has other sentences that are misread.
- Telling the numbers that could be deposits from measurements, years, dates and labels, and showing
  the ones that were left out in italics and in the details.
- Finding an entry's heading, which sentences borrow from it and where it ends, and putting the
  number in. Drawn entries are compared with a plain model that has each sentence written out.
- Finding the phrases that didn't count, and that Ctrl-G's caret, the frame's count and the exported
  list go by what's drawn in italics.
- Laying out, labeling and drawing the diagram. On generated diagrams, the tests find the boxes and
  follow the lines as a reader would, both on the screen and in the exported SVG.
- Finding the number at the caret, writing out its lists and their question marks, and quoting a
  contradiction's sentences. The lists and the exported quotations are compared with a plain model.
- That Ctrl-T works only in the notes, that the details are written out the same whatever is hidden,
  and naming what's hidden in the panel and the exports.
- That a contradiction's chain has no statement to spare.
- Editing, including which text Ctrl-D deletes, and the rest of the screen and the export, such as
  telling an earlier export from a file that has to be left alone.
- When the notes are saved, and that somebody else's changes are kept, including on a failing disk
  and with several editors on one file.
- That the program doesn't panic or hang. The proofs say nothing of a call that does.

A key takes about 10 ms in notes on 1,000 deposits. With 5,000 it takes about 60 ms, or up to a
second if it changes the diagram or there's a very long contradiction. Thousands of separate
contradictions take longer still. Notes that are all entries take up to half as long again. Hiding a
deposit with 500 directly over it and 500 under takes about 40 ms. With 2,500 of each it takes two
seconds and 330 MB, and each key then takes 150 ms.
