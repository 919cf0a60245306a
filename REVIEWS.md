# Reviews

## 2027-01-08, at fde4e33
I read about 300 hard sentences through a scratch caller, and ran each one quoted below through the
built program and its export. All the bugs are in reading the notes. I found none in these:
- 400 random sites, with deposits that are the same or disputed, and random presses of Ctrl-T. The
  SVG's boxes, lines and "Hidden:" list matched a separate model, and the notes were unchanged.
- 30,000 random keys, a terminal as small as one cell, and CRLF, control codes and markup in notes.
- A file that's replaced, emptied, deleted, linked to or cut short inside a letter, two editors on
  one file, steady typing, Ctrl-C, and closing the terminal. Nothing that was typed was lost.
- 5,000 deposits as a chain, a ring, one line and a random site. No key that I timed took 0.4 s.

### Bugs, worst first
Each input is the whole of the notes. Nothing is in italics unless that's said.

1. **"The soft underlying sand" turns the order upside down.**
   `(6) Pit dug into the soft underlying sand (7).` draws 7 over 6, and adding `Cuts (7).` shows a
   contradiction. It should draw no link, as without "soft", since NOTES.md says that the word
   doesn't count in "the underlying layer 7". It breaks rules 1 and 3. Likewise:
   - `6 is darker than the sandy overlying layer 5.` draws 6 over 5.
   - `6 is a pit truncating underlying layers 7 and 8.` draws 7 and 8 over 6.
2. **The nouns "fills" and "cuts" put a pit over its fills, or a floor over its cuts.**
   `[4] Pit with steep sides and fills (5) and (6).` draws 4 over 5 and 6, the reverse of the truth.
   It should draw no link, since NOTES.md says that those nouns state nothing (rule 1). Likewise:
   - `Pit 4 contains a stone lining and fills 5 and 6.` draws 4 over 5 and 6.
   - `[4] Fills 5 and 6 are dark.` and `[4] Pit. Fills 5 and 6 removed today.` draw 4 over 5, and
     `(13) Floor. Cuts 5 and 6 go through it.` draws 13 over 5. Only 6 is in italics. Unlike the
     settled "Fills 2 and 3, both silty", these have a subject and a verb of their own.
3. **An aside gives a sentence with its own subject to the entry's deposit.**
   `(13) Floor. The fill of 4, however, is darker.` draws 13 over 4, and
   `(13) Floor. Under 8, in the north, the sand is wet.` draws 8 over 13. Neither sentence is about
   13, so there should be no link, as there's none without the aside (rule 1).
4. **A denial counts as a statement.** `9 overlies 14 in neither section.` and
   `9 overlies 14 in none of the sections.` draw 9 over 14. They should draw no link and be in
   italics, as `9 overlies 14 in no section.` is (rule 6).
5. **A measurement or a count is related as a deposit.**
   `13 is over 20 but under 30 cm thick. 20 seals 13.` shows a contradiction. The right answer is
   20 over 13 alone (rules 3 and 6). Nor should these draw a link:
   - `(13) Ash, 20 cm thick, over 30 in places.` draws 13 over a new box 30.
   - `(13) Oyster shell, over 200 in total.` draws 13 over a new box 200.
   - `9 is over 2 (centimetres) thick.` draws 9 over 2, though with `(cm)` it doesn't.
6. **The next clause's subject joins a list.** `9 overlies 14 and 15, in turn, overlies 9.` draws
   9 over 15, the reverse of what it says, with only the second "overlies" in italics. So does
   `9 overlies 14 and 15, which is ash, overlies 9.` By rule 9, 9 should be over 14 alone.
   `9 overlies 14 and 15 in the north yielded bone.` draws 9 over 15 too. README.md's limit doesn't
   cover that, since "yielded" is among the verbs in src/vocabulary.stet.
7. **A test pit is taken for the deposit with its number.** `Test pit 3 cuts 9. 9 overlies 3.` shows
   a contradiction. The right answer is 9 over 3 alone, as it is with `Trench 3` (rule 3).
8. **Ctrl-T hides a deposit from a number that isn't its own.** After `3 cuts 4.`, write a line
   `4 is 3 centimetres thick`, `Sample 3` or `Dug on 3 May`, and press Ctrl-T on that 3. The details
   show deposit 3, and it's hidden. The ticket says that with the caret on no deposit nothing
   changes, which is what happens with `3 cm`.

### For the owner to decide
Each follows from a rule or a limit that's already written down, but could hurt a user.
- **Should an export replace another notebook's?** Exporting A/notes.txt and then B/notes.txt from
  one working folder replaces A's page and picture without warning. Labels that were added to the
  SVG by hand are lost at the next export too, though rule 7 protects such changes to the notes.
- **Should the diagram mark an order that rests on a contradiction?** In `1 seals 2. 2 cuts 3.
  3 cuts 2. 3 overlies 4.`, hide 2 and 3. The details for 1 say "4?", but the diagram has a plain
  line from 1 to 4, and the SVG has no sign of a dispute.
- **Should saying something twice take its question mark away?** In `1 seals 2. 2 cuts 3. 3 cuts 2.`
  the details for 1 say "3?". Add `3 is cut by 2.` and they say "3", though the contradiction
  stands. Context entries often give each relation from both sides.
- **Should the past tense pass in silence?** `9 sealed 14`, `9 covered 14`, `9 overlaid 14` and
  `12 truncated 15` give no link and no italics, so Ctrl-G won't find them before backfilling.
- **Should "same as" after a size join two deposits?** `(6) Sand, 20 cm thick, same as (7).` does.
- **Should a deposit that's named with no verb end an entry?**
  `(13) Hearth. Cuts 14. Grey sand (15). Overlies 16.` puts 13 over 16.

These limits are documented, and most were settled by a ticket. Each still draws a link that the
writer may not have meant, with no italics:
- `Disproved: 14 lies under 9.`, `14 lies under 9, Smith thinks.`, `14 lies under 9. (TBC)` and
  `14 lies under 9 - no, the other way round.`
- `9 was sealed by 1850.`, `13 has a bone. It lies on 14.` and `[4] Fills 2 and 3`
- `6 is sand beside a slab overlying 7.` and `9 overlies 14 and 15 in the north peters out.`

I didn't provoke the accepted loss of another program's write just after a save's check.
