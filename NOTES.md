# Notes

## Rules that must always hold
1. No sponsor is billed above their cap.
2. The bills sum to the announced sponsors' total, and that and the public's gifts sum to the announced total raised.
3. A pledge never helps trigger its own threshold, not even through the sponsors who match it.
4. Uncapped pledges that would drive each other up forever are named and left unbilled. No bill matches their money, and no billed pledge's goal counts it.
5. Every other promise is kept, and nobody pays more than in the lowest outcome that keeps them.
6. What one more donation is said to add is what it would really add.
7. No match covers a gift outside its dates, or more of one donor's money than its limit, however that donor's gifts are split or ordered.
8. For each match of the public, what it covers and what it leaves out sum to the public's gifts.
9. Rounding up never lowers a bill, and adds less than one step to it.
10. Every row of every list that's given is counted, or the run is refused. A list that's valid CSV is believed, so the lines inside a quoted note aren't rows.
11. Names that differ only in their kind of apostrophe, or in characters that are ignored, are one donor or sponsor.

## Other rules

### Goals and runaways
- The order of the lines never changes a bill, and nor does a goal that the public's gifts meet alone.
- Once its goal is met, a match covers all the gifts from its sources, and not just those above the goal.
- A runaway is all the uncapped pledges that match one another, directly or through other uncapped pledges, even one so small that the rest would run away without it. One with a goal is part of it once that goal is met, and not while it's still waiting.
- A circle of pledges that no money reaches gives nothing, and isn't called a runaway. Money that a match leaves out doesn't reach it, but another runaway's does, so a circle that only that reaches is named, if its goals are met.
- If a goal unlocks a runaway, and isn't met once the runaway is unbilled, the pledges stay named and unbilled. So one more donation can lower the total.
- Runaways are found goal by goal, from the lowest, and equal goals go together. Once the total gets to a goal at which pledges run away, their money helps toward no higher one. If a runaway's goal was only met by the money of one that starts at the same goal or a higher one, both are named.

### One more donation
- If `--donation` or `--on` is repeated, its last value is used.
- A donation of 0 adds no donor to the count.
- The report says that a match "reaches its cap" when its bill does, even if only by rounding up.

### Lines and names
- A line ends with LF or CR LF. Any other line break with text on both sides is refused in a campaign, even in a comment, and outside quotes in a list's header. Those are a lone CR, a vertical tab, a form feed, U+0085, U+2028 and U+2029. In a gift's row they end no line, and only a lone CR outside quotes is refused.
- In a campaign, one spare comma is ignored straight after an amount or a donor count, or after a match's sources or terms. So a pledge may end with one.
- A donor's or sponsor's name is blank, and refused, if it has only spaces and characters that are ignored. Control characters in a sponsor's name are printed as U+FFFD, even at its start, so a `#` or a quote after one is part of the name.
- No sponsor can be named `public` or `others`, though a donor can. Nor can a sponsor match themselves or list a source twice.

### Donor lists
- Each row has as many cells as the header, so an amount with a comma has to be quoted. A line of only spaces is blank, but one of only commas is a bad row, and so is one with a quote inside an unquoted cell.
- A row of 0 is a gift. So it can be the list's latest date, and a list of only such rows needs no `--on`. Its donor still can't have a sponsor's name.
- A list that's an empty file, or isn't UTF-8, exits with 1 and gives the line.
