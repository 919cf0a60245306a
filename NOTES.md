# Notes

## Rules that must always hold
README.md lists the sentences that are known to be misread in spite of these.

1. I'm never told that one deposit is older or younger than another unless a chain of my sentences
   leads from one to the other. With the caret on a number, I see every deposit that they put before
   or after it.
2. If my sentences contradict each other I'm told so, and the sentences that I'm shown really do.
3. Following the diagram's lines downward gives the order in my notes of the deposits that it shows,
   no more and no less, and no link is drawn that the others imply.
4. When I change or delete a sentence, even an entry's heading, whatever rested on it alone goes,
   and the rest stays.
5. What I've typed is never lost, and never overwrites what somebody else put in the file. The one
   limit is that another program's write just after a save's check can be lost.
6. A plain statement of order counts, whatever the sentences around it say, and no line changes what
   another line states. The one limit is that a sentence that ends in an abbreviation runs on into
   the next on its line.
7. An entry states exactly what it would with its deposit's number written into each sentence that
   borrows it.
8. A measurement, a year, a denial, a guess or a question is never taken for a statement of order,
   and a list never runs on into a measurement, a year or the next clause's subject.
9. Describing a deposit, naming its fills, comparing its looks or numbering a test pit, as the
   rules in README.md tell them, never adds a link or joins two boxes.
10. Nothing is dropped in silence. A sentence that relates two deposits by a known phrase either
    states something or has italics, and a true statement that rule 9 takes away has its phrase in
    italics. Every deposit that I list with an underlined phrase is either in one of that sentence's
    statements or in italics. Ctrl-G visits everything in italics, and nothing else.
11. Hiding never changes my notes, the details at the caret or the contradictions that I'm shown,
    and once nothing is hidden, the diagram is just what it would be if I'd never hidden anything.

## Other rules

### Where a sentence ends
- A sentence ends at the end of its line, so a statement can't be split over two lines.
- A full stop after an abbreviation such as approx, c, Dr, e.g or no doesn't end a sentence, and
  src/words.stet lists them. Nor does one after etc, an ellipsis or a capital letter, if a word in
  lower case comes next. One after a capital that names a place, as in "trench C", always does.
  So does one after °C, and one after C, fig or no if a word with a capital comes next.
- So "9 is 20 cm thick approx. 14 overlies 9" is one sentence, and "overlies" is in italics, as it
  is in "Is it ash? No. 14 overlies 9". A new line makes it count.

### Numbers, measurements and years
- A deposit's number is digits, with perhaps a letter from a to f. 014, (14), [14] and #14 are all
  14.
- A number is a deposit once a statement relates it, or a sentence starts by describing it.
- A sentence that starts by describing a deposit is read as if its measurements weren't there, up to
  its first statement. So "2 is silt, 20 cm thick, and the fill of 3" counts.
- In "9 overlies 14 and a third pit", 14 is a measurement, even if it's written (14) or "layer 14".
  A comma after 14 makes it count.
- "14 lies under 9 in high ground" is in italics, since it could be inches.
- Leading zeros aren't counted as a year's digits, or a deposit's. 1850a is never a year.
- Four digits after in, from, of and their like stay plain, as in "9 overlies 14, and there's bone
  in 1005", unless the sentence relates a deposit of four digits or more.
- A year for one subject is a year for all, as in "9 and 1004 are earlier than 1850".
- A plural names the rest of its list, so 1005 is a deposit in "9 predates layers 1004 and 1005".
  So is 1850 in "9 predates the survey (1850)", for its brackets.

### Guesses and denials
- A guess takes the whole sentence with it, whether its mark is in upper or lower case. It doesn't
  reach past a full stop, even the one in "If J. Smith is right, 14 lies under 9".
- A denial such as not, no or never silences the rest of its sentence, as far as a semicolon or a
  "but". So "14 has no finds and lies under 9" is in italics. Of those that come after a statement,
  only "not certain", "at no point" and their like take it back.

### Lists
- A remark inside a list is read like any other, so a statement in it counts. A denial in it leaves
  the list's own statement alone.
- (16) is a deposit and not a remark, so "9 overlies 14 (16) and 15" states nothing.
- Where objects run on into the next clause's subjects, as in "3 cuts 4 and 5 and 6 lie under 7",
  neither counts unless a remark parts them. If several could, the numbers between are left out.
- In a sentence with "respectively", a list of subjects states nothing, and its phrase is in
  italics.

### Cuts, fills and descriptions
- The nouns "cut" and "fill" state nothing, as in "Pit 3: fills 4 and 5".
- A hole, a test pit or part of a ditch is never the subject of "fills", just as a pit isn't. Any of
  them can be "the fill of" something, or be "filling" it.
- Straight after a comma or a colon, "fills" is a noun if the sentence has mentioned any pit, cut,
  ditch, posthole or stakehole. So "4 is silt in a pit, fills 5" is in italics.
- A fill between commas is only read where the clause around it is a statement too, so it's in
  italics in "12, the fill of 11, is dark silt".
- "6 is sealed by a slab overlying 7" doesn't put 6 over 7. Nor does a word such as "overlying"
  count after "contains", "containing" or a new clause, or in "the underlying layer 7".

### Sameness
- An "in" phrase in brackets of its own stops sameness. One that ends a description doesn't, so
  "(9) Sand rich in shell, same as 4" counts. So does "(6) Sand, 20 cm thick, same as (7)".
- A size or a unit in the label before a colon stops sameness to the end of its sentence.

### Entries
- Only an opening "It" or "It's" in an entry is resolved to a deposit. "This" never is.
- The sentence that ends an entry can still borrow from it, as "Cuts 14, and 15 is ash" does.
- "Not under 17" and "Probably cuts 14" have the entry's deposit for a subject, so an "It" can
  follow.
- "Both lie under 8", "Under 8, the sand is wet" and "Cut 5, a posthole" have subjects of their own,
  and borrow none. Nor does an opening "Cutting" or "Overlying".
- "Cut layer 14 with a spade" borrows no deposit. Its entry goes on, but an "It" that comes next
  isn't resolved.
- A measurement is no part of a list, so "Cuts 14 and 20 cm of sand" counts in an entry.
- "Cut 5." heads no entry, though at the start of a line it makes a box. "Cut 5: a pit" is a
  heading.
- A sentence that opens with another number ends an entry, as "(14) Sand" and "12 oyster" do, unless
  that's a measurement, a date or plainly a count, as in "3 sherds".
- ", which overlies 15" ends an entry, since its subject is another deposit.
- For italics, and for being a pit, a heading counts to the end of its line, even once its entry has
  ended. So "Under" is in italics in "(13) Hearth. 8 seals it. Under it is 14."

### Italics
- A number that's left out is in italics if it could be a deposit: 15 in "15 in high ground" or "15
  may be ash", a range such as 15-17, or 15/16 in a list. "Trench 2" names one number, and
  "trenches" names a list as far as the number after its "and".
- An uncounted phrase is in italics before a range, "the sand 14" or "part of 14" too. So is "the
  same" in "8 and 9 may be the same". "See below:" stays plain unless a deposit alone follows.
- A phrase before a measurement is in italics if "of" and a deposit follow that, as in "9 is sealed
  by 20 cm of sand (14)". With no deposit after the "of", it stays plain.
- A number that's given twice is one possible deposit, and "15-17" is two. Where a number comes
  inside a phrase, as in "12 cuts 20 cm into 15", its first and last words are in italics.
- "8 and 9 are the same colour" stays plain, but "the same in colour" and "8 is the same colour as
  9" are in italics. So is "was covering", but not "a layer covering 14".

### Contradictions
- The editor takes no side in a contradiction. The deposits that it ties together are *disputed*.
  None is called older or younger than another, and they share one box until the notes are mended.
- The contradictions that are shown share no statement, so each needs its own correction. Mending
  one may bring another chain to light.
- Only the details mark an order that rests on a contradiction. Its line in the diagram is plain.

### The screen and the keys
- Ctrl-Z, Ctrl-R, Ctrl-N and Ctrl-G work from any panel, and go back to the notes. Ctrl-D and Ctrl-T
  work only in the notes, where the caret can be seen.
- Enter ends a line as the notes' first line ends, such as with CRLF, or with LF if there's no
  ending yet. In notes with no LF whose lines end in a bare CR, it adds a CR.
- Pasted lines always end in LF, however the notes' lines end.
- A second Ctrl-K replaces what the first one cut, so Ctrl-Y puts back only the last piece.
- The frame cuts a long file name short, to leave room for its count.
- On a short screen, a long contradiction can leave the notes no rows, though typing changes them.
- In the diagram, being higher up means nothing without a line. Where lines only cross, the
  horizontal one is broken.
- It's the number that's hidden, so 11 stays in the diagram when 7 is hidden, even if they're the
  same. A box stays marked as in dispute when the others in the dispute are hidden.
- The diagram scrolls to the last deposit at or before the caret that isn't hidden. Showing a
  deposit again brings its box into view, and doesn't go back to an earlier scroll position.

### Files
- Notes are saved within about a second of a change, at Ctrl-S and on leaving. If that last save
  fails, they go to a new FILE.copy-N in the working folder, or else they're printed. Either way the
  exit code is 1.
- A save doesn't keep a hard link, so the file's other name still has the old notes.
- A file that isn't UTF-8 is refused. So is a link in the working folder that leads out of it.
- If somebody else changes the file, the notes go to FILE.copy-N in the working folder from then on.
  That's noticed at the next save. Ctrl-S and leaving make the copy even if nothing has been typed
  since the last save, but notes that were only read are never copied.
- An export replaces the last one of the same name, even if that was another notebook's or has been
  edited by hand. It knows one by its first tag and the diagram's caption. If any other file has the
  page's name or the picture's, nothing is exported.
- The editor shows lines that end in a bare CR as lines, but the exported page doesn't count them.
