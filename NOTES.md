# Notes

## Open questions
- **Can a sponsor make several pledges?** The spec speaks of a sponsor's cap and bill in the singular, so each makes one, and a repeated name is refused. Two pledges under two names are two sponsors, and match each other like any others.
- **Who is part of a runaway?** All the uncapped pledges that match one another, directly or through other uncapped pledges, even one so small that the rest would run away without it. Often no one member is to blame, as when three sponsors each match half of the others. One with a goal is part of it once that goal is met, and not while it's still waiting.
- **What if a goal unlocks a runaway, and isn't met once the runaway is unbilled?** No outcome is consistent then. The pledges stay named and unbilled, and the rest are settled as if those had never been made. So one more donation can lower the total.
- **What if one runaway's goal was only met by another's money?** If the other starts at a lower goal, that money doesn't count. If it starts at the same goal or a higher one, both are named, as both would run away as promised. Naming just the later one would sometimes be enough, and would leave more to bill.
- **Is a circle named if only a runaway's money reaches it?** Yes, if its goals are met, since as promised it would drive itself up forever. It could go unnamed instead, as no money reaches it once the runaway is unbilled. Its members owe nothing either way.
- **Is `#1 Auto: give 5` a pledge?** It's a comment, since it can't be told from a pledge that was commented out. So such a name is lost without a warning unless it's quoted. A comment could need a space after its `#` instead.

## Rules that must always hold
1. No sponsor is billed above their cap.
2. The bills sum to the announced sponsors' total, and that and the public's gifts sum to the announced total raised.
3. A pledge never helps trigger its own threshold, not even through the sponsors who match it.
4. Uncapped pledges that would drive each other up forever are named and left unbilled. No bill matches their money, and no billed pledge's goal counts it.
5. Every other promise is kept, and nobody pays more than in the lowest outcome that keeps them.
6. What one more donation is said to add is what it would really add.

## Other rules
- The order of the lines never changes a bill, and nor does a goal that the public's gifts meet alone.
- Runaways are found goal by goal, from the lowest, and equal goals go together. Once the total gets to a goal at which pledges run away, their money helps toward no higher one.
- A circle of pledges that no money reaches, not even a runaway's, gives nothing, and isn't called a runaway.
- Once its goal is met, a match covers all the gifts from its sources, and not just those above the goal.
- The extra donation is 100 unless `--donation` says otherwise.
- No sponsor can be named `public` or `others`, match themselves or list a source twice.
- A line ends with LF or CR LF. Any other line break with text on both sides, such as a lone CR, is refused, even in a comment.
- Control characters in a name are printed as U+FFFD.
