# Notes

## Open questions
- **Which sentence of a contradiction is wrong?** SPEC.md doesn't say, so the editor takes no side.
  The deposits that a contradiction ties together are *disputed*. None of them is called older or
  younger than another, and they share one box in the diagram until the notes are mended.
- **Does a guess count?** "Perhaps 14 lies under 9" isn't taken as known, and nor is a question.

## Rules that must always hold
1. I'm never told that one deposit is older or younger than another unless a chain of my sentences
   leads from one to the other.
2. With the caret on a number, I see every deposit that my sentences put before or after it.
3. If my sentences contradict each other I'm told so, and the sentences that I'm shown really do.
4. Following the diagram's lines downward gives the order in my notes, no more and no less, and no
   link is drawn that the others imply.
5. When I delete a sentence, whatever rested on it alone goes, and the rest stays.
6. A measurement, a denial, a guess or a question is never taken for a statement of order.
7. What I've typed is never lost, and never overwrites what somebody else put in the file.
