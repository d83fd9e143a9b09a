# pledges

`pledges` is a command that works out what each of a charity's sponsors owes. Sponsors promise things like half of what everyone else gives, or a lump sum once a goal is met. When those promises match one another, each bill depends on the rest. The command finds the lowest amounts that keep every promise, and prints each bill with its reasoning, the total, and what one more public donation would add.

## Settling a campaign

A *campaign* is a text file that says what the public gave and what each sponsor promised. This one is examples/library.txt:

    # A new roof for the library
    public: 12,000

    Acme Tools: match 50% of others up to 10,000
    Birch Trust: match 25% of others
    Cedar Bank: match 1/3 of public + Birch Trust up to 8,000
    Dana Wu: give 5,000 once total passes 30,000
    Elm Fund: give 10,000 once total reaches 42,500

Build the program and settle that campaign, from the top of this project:

    stet build
    tmp/main examples/library.txt

It prints this report:

    Acme Tools owes 10,000.00
      Promised 50% of gifts from everyone else, up to 10,000.00.
      It matches 12,000.00 from the public and 20,272.7272... from other sponsors.
      50% of 32,272.7272... is 16,136.3636..., so the cap applies.

    Birch Trust owes 8,454.54
      Promised 25% of gifts from everyone else, with no cap.
      It matches 12,000.00 from the public and 21,818.1818... from other sponsors.
      25% of 33,818.1818... is 8,454.5454..., rounded down to the cent.

    Cedar Bank owes 6,818.18
      Promised 1/3 of gifts from the public and Birch Trust, up to 8,000.00.
      It matches 12,000.00 from the public and 8,454.5454... from Birch Trust.
      1/3 of 20,454.5454... is 6,818.1818..., rounded down to the cent.

    Dana Wu owes 5,000.00
      Promised a lump sum of 5,000.00, once the total passes 30,000.00.
      Triggered: the total got to 35,454.53 without this pledge.

    Elm Fund owes 0.00
      Promised a lump sum of 10,000.00, once the total reaches 42,500.00.
      Not triggered: without this pledge the total is 42,272.72, which is 227.28 short.

    Public gifts     12,000.00
    Sponsors' bills  30,272.72
    Total raised     42,272.72

    One more public donation of 100.00 would add 181.81, for a total of 42,454.53:
      The donation  +100.00
      Birch Trust    +36.36
      Cedar Bank     +45.45

The extra donation is 100 unless `--donation` gives another amount. With no file, the campaign is read from standard input. `--gifts` adds a list of the public's gifts, which is described below.

    tmp/main examples/library.txt --donation 1,000
    tmp/main < examples/runaway.txt
    tmp/main examples/tuesday.txt --gifts examples/tuesday.csv --on 2026-12-01

The program exits with 0 once it has printed a settlement, even one that leaves some pledges unbilled. It exits with 1 for a mistake in the campaign or the donor list, with 2 for a bad option or a file that can't be read, and with 3 if output was lost. A closed pipe ends it with 141.

## Writing a campaign

| Line | Meaning |
|-|-|
| `public: AMOUNT` | The public gave this much. Several such lines add up. |
| `NAME: give AMOUNT` | The sponsor promises a lump sum. |
| `NAME: match RATE of SOURCES` | The sponsor matches other gifts. Add `up to AMOUNT` for a cap, and `, in steps of AMOUNT` to round its bill up. |
| `# ...` | A line that starts with `#` is a comment, even `#1 Auto: give 5`. |

- An AMOUNT is written as `25` or `1,250.50`, with no currency sign, and a RATE as `50%`, `12.5%` or `1/3`.
- SOURCES is `others`, for the public and every other sponsor, or a list such as `public + Acme + Birch`.
- A pledge may end with a goal, as in `once total reaches 500`. It measures the `total` or just the `public`. A tie `reaches` a goal, and it takes a cent more before it `passes`.
- Each sponsor makes one pledge. Put a name in double quotes if it starts with `#`, or has a colon, a comma, a plus, `up to` or `once`.
- Names ignore case, invisible and control characters, and the kind or number of spaces between words. Tabs and line breaks count as spaces. The apostrophes `‘`, `’` and `ʼ` (U+2018, U+2019 and U+02BC) count as `'`. Nothing more is guessed: `ONeil` isn't `O'Neil`, and `Yılmaz` isn't `YILMAZ`. A sponsor is printed as their own pledge spells them.

Each bill is its exact amount rounded down to the cent, and then up if it has steps. Matches are worked out on the exact amounts, while totals and goals count the cents that are really billed.

A *runaway* is a group of uncapped pledges that would drive each other up forever. It's named, and the campaign is settled as if those pledges had never been made.

## Rounding a bill up

    Acme: match 1/3 of others up to 5,000, in steps of 100 once public reaches 500

- Any match may have steps. They always follow a comma, and come last, but before any goal. A step may have cents. One of zero is refused, and so are steps on a lump sum.
- The bill is worked out to the cent, and then raised to the next multiple of the step, so 617.00 becomes 700.00. A multiple stays, and so does zero. The report says what that adds.
- A cap needn't be a multiple of the step, and rounding up stops there. With `up to 650`, that 617.00 becomes 650.00, and the report says `Rounding up in steps of 100.00 stops at the cap, and adds 33.00.`

## Matching gifts from a donor list

`--gifts FILE` reads a donation platform's export, as UTF-8 CSV. A second `--gifts` is refused. The list's header has `date`, `donor` and `amount` once each, in any order and case. Other columns, blank lines and spaces around values are ignored.

    date,donor,amount
    2026-12-01,"Wu, Dana","1,250.50"

Each row is a public gift, on top of any `public:` lines. Donors are known only by their names, which compare as sponsors' do. So spellings that differ in more than what names ignore are two donors. A donor with a sponsor's name is refused, since that row may be their pledge being paid. With a list, a campaign can also say

    Acme: match 100% of others, dated 2026-12-01 to 2026-12-02, first 250 per donor, up to 5,000
    Birch: give 1,000 once donors reach 200

- A match of the public may have either of those *terms*, or both in that order. Both end days count. Each donor's gifts within the dates are added up, and the match covers that sum as far as the limit, before the rate applies.
- A match with terms covers no `public:` line, and the report says what it leaves out. The sponsors among its sources are matched whole.
- `once donors reach` counts the list's different donors who gave more than zero. Every goal measures all the public's gifts, whatever its pledge's terms.
- One more donation comes from a new donor, on the day that `--on DATE` gives, or else on the list's latest date. A list with no gifts needs `--on`.

### Before you use a real export

The program believes any list that's valid CSV and has good dates, names and amounts, so check an export for these things:

- Times of day, currency signs and negative refunds are refused, and have to be cleaned first.
- Other columns are ignored, so a row that's marked as refunded, or is in another currency, still counts. So does a repeated row.
- All rows named `Anonymous` are one donor, both for limits per donor and for donor goals.
- Two stray quotes in the notes, such as ditto marks, make one long note of the lines between them. Those lines aren't counted, and there's no warning.

## What's proved, and what's only tested

A proof covers every input, while a test covers just those that it tries. `stet prove` checks the proofs, and `stet test --scripts` runs the tests.

The proofs start from the campaign and the list as they were read. A sponsor's *exact amount* is what they give before any rounding.

**Checked on every run.** The solver isn't proved. Its answers are checked, and the program would stop with no bills if one were wrong. The checks are proved to pass only answers that keep these rules:
- Apart from the runaways, each pledge that has no goal, or whose goal is met, gives just the exact amount that it promised. No other way of keeping those promises has anyone give less.
- Every other pledge, including each runaway, is billed nothing and gives nothing for others to match.
- A group is only named as a runaway if its pledges are all uncapped matches that would drive one another up forever, and their goals were met. The money that met those goals, or set the group off, may itself end up unbilled.

**Proved of every settlement that passes those checks,** with or without a list:
- No sponsor is billed above their cap, even by rounding up.
- Each bill is the exact amount rounded down to the cent. With steps, it's then rounded up to a multiple of the step, or to the cap if that comes first. Rounding up never lowers a bill, and adds less than one step.
- The bills sum to the sponsors' total, and with the public's gifts to the total raised.
- A pledge with a goal is only billed if that goal is met without it, and without anyone's match of it. The final amounts less its own bill still meet the goal. Nor can several pledges trigger one another in a circle.
- The figure that triggered a pledge meets its goal. It's what the public gave, the donor count, or a total reached without that pledge or any runaway.
- Settling never loops forever.

**Proved of the public's gifts:**
- A match with terms covers exactly each donor's gifts within its dates, added up, as far as its limit. A match of the public with no terms covers all the public's gifts.
- What a match of the public covers and what it leaves out sum to the public's gifts.
- The donor count is the number of donors who gave more than zero.

**Proved of one more donation:**
- Its figures are what changes when the campaign is settled again with the donation in it. There's a row for each bill that changes, and the donation and those rows sum to the change in the total.
- It lowers no bill, and adds at least itself, unless it gets someone new named as a runaway.

**Proved of the printed report,** when the run exits with 0:
- It begins with a paragraph for each sponsor, which opens with their name and their settled bill, to the cent.
- If they have a goal and aren't a runaway, that paragraph has the figure that triggered them, or else the final figure and how far short it is.

**Only tested:**
- Reading the campaign, the list and the options is only tested. That includes counting every row of every list or refusing the run, refusing a donor who's a sponsor, choosing the size and day of one more donation, and telling which names are one donor's or sponsor's.
- It isn't proved that the solver's answers pass the checks, and so that every campaign gets a settlement.
- Nor is it proved that every member of a runaway is named, or that a runaway's money starts no other at a higher goal.
- The rest of what's printed is only tested. That's the promises, what each match leaves out, the arithmetic of each match, the line on what rounding up adds, the runaways' names, the table of totals, and the lines on one more donation.

The tests compare whole reports with a brute-force model's, for random campaigns of up to four sponsors. For up to twelve, they compare the runaways with a second model's, and check the printed bills, totals and forecast by adding them up and by a second run. Campaigns are tried with and without a list, and again with steps. Scripts run a few with thousands of sponsors, and put a time limit on some with many goals and rates.

## Speed

There's no limit on amounts or sponsors. A mixed campaign of 10,000 sponsors took 0.2 seconds, and a list of 200,000 gifts with 50 sponsors took 1.3 seconds. Exact fractions grow long when many sponsors each match many others by name, and 100 who each named about 70 took 8 seconds. They also grow in one large web of names: 300 who each named two at random took under 0.1 seconds, but 1,000 took about a minute.

The campaign is solved again each time that the total meets more goals, so such goals multiply those times. With 1,000 sponsors who match `others` at different rates, it took 0.6 seconds, and 5 seconds with fifty goals that are met in turn. A relay of 300 capped matches, each of which waits for the one before, took about 20 seconds.

The order of the lines can matter too. A sponsor who matches 1,000 others by name, and whom they all match, took about three minutes on the first line, and 0.01 seconds on the last.
