# Reviews
Bugs 1, 2, 7, 9 and 10 are fixed, and the others stand. The owner has settled every question below
as the program now stands.

## 2027-01-08, at fde4e33
I read about 300 hard sentences through a scratch caller, and ran each one quoted below through the
built program and its export. All the bugs are in reading the notes. I found none in these:
- 400 random sites, with deposits that are the same or disputed, and random presses of Ctrl-T. The
  SVG's boxes, lines and "Hidden:" list matched a separate model, and the notes were unchanged.
- 30,000 random keys, a terminal as small as one cell, and CRLF, control codes and markup in notes.
- A file that's replaced, emptied, deleted, linked to or cut short inside a letter, two editors on
  one file, steady typing, Ctrl-C, and closing the terminal. Nothing that was typed was lost.
- 5,000 deposits as a chain, a ring, one line and a random site. No key that I timed took 0.4 s.

### Bugs, worst first
Each input is the whole of the notes. Nothing is in italics unless that's said.

1. **"The soft underlying sand" turns the order upside down.**
   `(6) Pit dug into the soft underlying sand (7).` draws 7 over 6, and adding `Cuts (7).` shows a
   contradiction. It should draw no link, as without "soft", since NOTES.md says that the word
   doesn't count in "the underlying layer 7". It breaks rules 1 and 3. Likewise:
   - `6 is darker than the sandy overlying layer 5.` draws 6 over 5.
   - `6 is a pit truncating underlying layers 7 and 8.` draws 7 and 8 over 6.
2. **The nouns "fills" and "cuts" put a pit over its fills, or a floor over its cuts.**
   `[4] Pit with steep sides and fills (5) and (6).` draws 4 over 5 and 6, the reverse of the truth.
   It should draw no link, since NOTES.md says that those nouns state nothing (rule 1). Likewise:
   - `Pit 4 contains a stone lining and fills 5 and 6.` draws 4 over 5 and 6.
   - `[4] Fills 5 and 6 are dark.` and `[4] Pit. Fills 5 and 6 removed today.` draw 4 over 5, and
     `(13) Floor. Cuts 5 and 6 go through it.` draws 13 over 5. Only 6 is in italics. Unlike the
     settled "Fills 2 and 3, both silty", these have a subject and a verb of their own.
3. **An aside gives a sentence with its own subject to the entry's deposit.**
   `(13) Floor. The fill of 4, however, is darker.` draws 13 over 4, and
   `(13) Floor. Under 8, in the north, the sand is wet.` draws 8 over 13. Neither sentence is about
   13, so there should be no link, as there's none without the aside (rule 1).
4. **A denial counts as a statement.** `9 overlies 14 in neither section.` and
   `9 overlies 14 in none of the sections.` draw 9 over 14. They should draw no link and be in
   italics, as `9 overlies 14 in no section.` is (rule 6).
5. **A measurement or a count is related as a deposit.**
   `13 is over 20 but under 30 cm thick. 20 seals 13.` shows a contradiction. The right answer is
   20 over 13 alone (rules 3 and 6). Nor should these draw a link:
   - `(13) Ash, 20 cm thick, over 30 in places.` draws 13 over a new box 30.
   - `(13) Oyster shell, over 200 in total.` draws 13 over a new box 200.
   - `9 is over 2 (centimetres) thick.` draws 9 over 2, though with `(cm)` it doesn't.
6. **The next clause's subject joins a list.** `9 overlies 14 and 15, in turn, overlies 9.` draws
   9 over 15, the reverse of what it says, with only the second "overlies" in italics. So does
   `9 overlies 14 and 15, which is ash, overlies 9.` By rule 9, 9 should be over 14 alone.
   `9 overlies 14 and 15 in the north yielded bone.` draws 9 over 15 too. README.md's limit doesn't
   cover that, since "yielded" is among the verbs in src/vocabulary.stet.
7. **A test pit is taken for the deposit with its number.** `Test pit 3 cuts 9. 9 overlies 3.` shows
   a contradiction. The right answer is 9 over 3 alone, as it is with `Trench 3` (rule 3).
8. **Ctrl-T hides a deposit from a number that isn't its own.** After `3 cuts 4.`, write a line
   `4 is 3 centimetres thick`, `Sample 3` or `Dug on 3 May`, and press Ctrl-T on that 3. The details
   show deposit 3, and it's hidden. The ticket says that with the caret on no deposit nothing
   changes, which is what happens with `3 cm`.

### For the owner to decide
Each follows from a rule or a limit that's already written down, but could hurt a user.
- **Should an export replace another notebook's?** Exporting A/notes.txt and then B/notes.txt from
  one working folder replaces A's page and picture without warning. Labels that were added to the
  SVG by hand are lost at the next export too, though rule 7 protects such changes to the notes.
- **Should the diagram mark an order that rests on a contradiction?** In `1 seals 2. 2 cuts 3.
  3 cuts 2. 3 overlies 4.`, hide 2 and 3. The details for 1 say "4?", but the diagram has a plain
  line from 1 to 4, and the SVG has no sign of a dispute.
- **Should saying something twice take its question mark away?** In `1 seals 2. 2 cuts 3. 3 cuts 2.`
  the details for 1 say "3?". Add `3 is cut by 2.` and they say "3", though the contradiction
  stands. Context entries often give each relation from both sides.
- **Should the past tense pass in silence?** `9 sealed 14`, `9 covered 14`, `9 overlaid 14` and
  `12 truncated 15` give no link and no italics, so Ctrl-G won't find them before backfilling.
- **Should "same as" after a size join two deposits?** `(6) Sand, 20 cm thick, same as (7).` does.
- **Should a deposit that's named with no verb end an entry?**
  `(13) Hearth. Cuts 14. Grey sand (15). Overlies 16.` puts 13 over 16.

These limits are documented, and most were settled by a ticket. Each still draws a link that the
writer may not have meant, with no italics:
- `Disproved: 14 lies under 9.`, `14 lies under 9, Smith thinks.`, `14 lies under 9. (TBC)` and
  `14 lies under 9 - no, the other way round.`
- `9 was sealed by 1850.`, `13 has a bone. It lies on 14.` and `[4] Fills 2 and 3`
- `6 is sand beside a slab overlying 7.` and `9 overlies 14 and 15 in the north peters out.`

I didn't provoke the accepted loss of another program's write just after a save's check.

## 2027-01-08, at 871807b
The code is as it was for the review above, so its eight bugs stand, and the numbers go on from
there. I read about 350 other sentences through a scratch caller, and ran those quoted below through
the built program. Again all the bugs are in reading the notes. I found none in these:
- The screen in a real terminal: the help, scrolling long details and quotations, wide letters,
  undo from another panel, and pasting tabs, control codes or 2 MB.
- A folder that's missing, renamed or replaced during editing, odd and very long file names, a copy
  left by an earlier session, an emptied export, and saving while the help is open.
- Sentences with thousands of numbers or 1,000 clauses, a line of 400 KB, 30,000 lines of prose, and
  2,000 stakeholes through 500 layers. No key took 0.3 s. With two lists of 100 deposits each put
  over the other a key took 5.5 s, but README.md warns of so many contradictions.

### Bugs, worst first
Each input is the whole of the notes. Nothing is in italics unless that's said.

9. **A plain statement is dropped with no warning.** `9 overlies both 14 and 15.` draws nothing, and
   Ctrl-G says that nothing is in italics. Adding `14 overlies 9.` draws 14 over 9, with no
   contradiction. It should put 9 over both (rules 2 and 3), or at least be in italics, as README.md
   says of a known phrase that doesn't count. These get neither a link nor italics either:
   - `9 is cut by postholes (14, 15 and 16).` and `9 overlies the sand (layer 14).`
   - `12 cuts down into 15.`
   - `9 overlies all of 14.`, though with "part of 14" it's in italics.
10. **A likeness or a shared depth makes two deposits one.**
    `9 is the same as 4 in both colour and texture.` draws one box, "4 = 9", and adding
    `9 overlies 4.` shows a contradiction (rule 3). They should stay apart, as they do with just
    "in colour". Likewise:
    - `9 is the same as 4 in consistency.` and `In colour, 8 and 9 are the same.`
    - `Depth in cm: layer 3 = 20, layer 4 = 20.` draws one box, "3 = 4 = 20" (rule 6).
11. **The one deposit that's excepted gets the link.** `Everything else but 9 lies under 1.` and
    `All of the layers but 9 lie under 1.` draw 1 over 9, which is just what they deny. Adding
    `9 cuts 1.` to the first shows a contradiction. There should be no link, as there's none for
    `Everything but 9 lies under 1.` (rules 1 and 3).
12. **"Cut before" is read as "cuts", which reverses the order.** `3 is a pit, cut before floor 4.`
    says that 3 is younger than 4, and adding `4 seals 3.` shows a contradiction. The sentence makes
    3 the older, so it should draw that or nothing, as with "dug before" (rules 1 and 3).
13. **A cover or a cap goes under what it covers.** `(4) Cist. Cover slab (7).` and
    `4 is a pit with a clay lining and cap (7).` draw 4 over 7. The animal is taken for a verb too:
    `13 contains fish bone and seal teeth (4).` draws 13 over 4. All are nouns, so there should be
    no link (rule 1). This is like bug 2, but with other words, and in the singular.
14. **The second clause's statement goes to the first clause's deposit.**
    `9 is thin as 10 is deep and cuts 9.` says "9 is younger than 9", and shows a contradiction.
    `9 is sand whilst 10 is ash and overlies 11.` draws 9 over 11. In both, only 10 is in italics.
    `9 is sand although the pit is deep and cuts 4.` draws 9 over 4. None should put 9 over
    anything, and with "because" or "while" the first two don't (rules 1 and 3).
15. **A landmark is taken for the thing that's beside it.** `The sand beyond wall 9 overlies 14.`,
    `The ash upon floor 9 overlies 14.` and `9 overlies the sand alongside wall 14.` each draw 9
    over 14. They don't relate those two, so there should be no link, as there's none for
    `The ash on floor 9 overlies 14.` (rule 1).
16. **Half of "above and below" counts.** `9 is both above and below 4.` draws 4 over 9, and says
    only that 9 is older. It should show a contradiction (rule 3), or else draw no link and have
    italics, as `9 lies above and below 4.` does.
17. **A # makes a sondage or a small find a deposit.** `Sondage #3 cuts 9.` draws 3 over 9, and
    `SF #3 lies under 9.` draws 9 over 3. There should be no link, as there's none for
    `Find #3 lies under 9.` (rule 1).

### For the owner to decide
- **Should a second Ctrl-K add to what the first cut?** Moving a line by Ctrl-K, Ctrl-K, Down and
  Ctrl-Y puts back only its line break, and the notes are saved without the line. Ctrl-Z recovers
  it until you quit.
- **Should a word inside a phrase hide it from Ctrl-G?** `9 lies directly on 14.`,
  `9 is sealed directly by 14.` and `9 is cut through by 14.` give no link and no italics.
- **Should the notes keep some rows on a short screen?** At 17 rows, a contradiction of six
  sentences leaves them none, though typing still changes them.
- **Should a save keep a hard link?** After one, the file's other name still has the old notes.
- **Should lines that end in a bare CR be counted?** The editor shows them as lines, each ending in
  a "?", but the exported page calls them all "line 1".

These follow from rules that are written down, but each draws a link that the writer didn't mean:
- `Smith (1978) cut through 9.` makes a deposit 1978, and `Tr. 3 cuts 9.` a deposit 3.
- `9 is later than 800 but earlier than 900 AD.` makes a deposit 800. "Earlier than" is in italics.
- `Does layer 9 overlie 14`, with no question mark, counts, though `Does 9 overlie 14` doesn't.

I couldn't try a file or a folder that refuses writes, since I ran as root.
