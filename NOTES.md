# Notes

## Open questions
- **Should a note be refused if its lines look like gifts?** Two stray quotes in a list's notes, such as ditto marks, make one long note of the lines between them. That's valid CSV, so those lines aren't rows under rule 10, and aren't counted. Refusing them would also refuse some real notes.

## Rules that must always hold
1. No sponsor is billed above their cap.
2. The bills sum to the announced sponsors' total, and that and the public's gifts sum to the announced total raised.
3. A pledge never helps trigger its own threshold, not even through the sponsors who match it.
4. Uncapped pledges that would drive each other up forever are named and left unbilled. No bill matches their money, and no billed pledge's goal counts it.
5. Every other promise is kept, and nobody pays more than in the lowest outcome that keeps them.
6. What one more donation is said to add is what it would really add.
7. No match covers a gift outside its dates, or more of one donor's money than its limit, however that donor's gifts are split or ordered.
8. For each match of the public, what it covers and what it leaves out sum to the public's gifts.
9. Rounding up never lowers a bill, and adds less than one step to it.
10. Every row of every list that's given is counted, or the run is refused.
11. Names that differ only in their kind of apostrophe, or in characters that are ignored, are one donor or sponsor.

## Other rules
- The order of the lines never changes a bill, and nor does a goal that the public's gifts meet alone.
- A runaway is all the uncapped pledges that match one another, directly or through other uncapped pledges, even one so small that the rest would run away without it. One with a goal is part of it once that goal is met, and not while it's still waiting.
- If a goal unlocks a runaway, and isn't met once the runaway is unbilled, the pledges stay named and unbilled. So one more donation can lower the total.
- Runaways are found goal by goal, from the lowest, and equal goals go together. Once the total gets to a goal at which pledges run away, their money helps toward no higher one. If a runaway's goal was only met by the money of one that starts at the same goal or a higher one, both are named.
- A circle of pledges that no money reaches, not even a runaway's, gives nothing, and isn't called a runaway. One that only a runaway's money reaches is named, if its goals are met.
- Money that a match leaves out doesn't reach it, so it starts no runaway there.
- Once its goal is met, a match covers all the gifts from its sources, and not just those above the goal.
- A match in steps is rounded down to the cent before it's rounded up, so part of a cent never costs a whole step.
- Nobody matches what rounding up adds, but totals, other pledges' goals and one more donation count it.
- One more donation says that a match "reaches its cap" when its bill does, even if only by rounding up.
- The extra donation is 100 unless `--donation` says otherwise. A donation of 0 adds no donor to the count.
- A line that starts with `#` is a comment, even `#1 Auto: give 5`.
- No sponsor can be named `public` or `others`, match themselves or list a source twice.
- A line ends with LF or CR LF. In a campaign, any other line break with text on both sides is refused, even in a comment. Those are a lone CR, a vertical tab, a form feed, U+0085, U+2028 and U+2029.
- A list's header is refused for the same, outside quotes. In a gift's row they end no line, and only a lone CR outside quotes is refused.
- Control characters in a sponsor's name are printed as U+FFFD, even at its start. So a `#` or a quote after one is part of the name.
- A row of 0 is a gift. So it can be the list's latest date, and a list of only such rows needs no `--on`. Its donor still can't have a sponsor's name.
- A list that's an empty file, or isn't UTF-8, exits with 1 and gives the line.
- Each row of a list has as many cells as its header, so an amount with a comma has to be quoted. A line of only spaces is blank, but one of only commas is a bad row, and so is one with a quote inside an unquoted cell.
- A donor's or sponsor's name is blank, and refused, if it has only spaces and characters that are ignored. A donor may be named `public` or `others`.
