# Reviews

## 2027-01-08, at 11e5e2d

Three bugs, none of them in rounding up.

**Tried.** 12,000 random campaigns of up to seven sponsors, mixing caps, steps, goals and donor lists, against a separate model in exact fractions. Every bill, total, runaway and forecast agreed, and 936 of them had a runaway. By hand: the edges of steps, misplaced clauses and commas, odd amounts, dates and names, and a report piped back in. Lists that were badly quoted, doubled, cut short, piped or linked. Nine shapes of campaign with up to 1,000 sponsors, and 200,000 gifts with 50 sponsors, which took 0.8 seconds.

### Bugs, worst first

**1. With `--gifts` twice, the first list's money is dropped without warning.**

    printf 'date,donor,amount\n2026-12-01,Ann,500\n' > web.csv
    printf 'date,donor,amount\n2026-12-01,Bo,20\n' > post.csv
    echo 'Acme: match 100% of public' | tmp/main --gifts web.csv --gifts post.csv

- Right: refuse it with exit 2, as a second campaign file is, or count both lists and bill 520.00. A charity with exports from two platforms could easily type this, and the report doesn't say which file it read.
- Seen: `Acme owes 20.00`, public gifts of 20.00, and exit 0. It does the same if the first file doesn't exist.

**2. Moving one line takes a campaign from 0.01 seconds to nearly three minutes.**

    hub() { echo "Hub: match 10% of $(seq -f 'S%g' -s ' + ' 1000)"; }
    rest() {
      echo 'public: 100,000'
      for i in $(seq 1000); do echo "S$i: match $((i % 99 + 1))/100000 of public + Hub"; done
    }
    { rest; hub; } | tmp/main
    { hub; rest; } | tmp/main

- Right: both in seconds at most, as they're the same campaign and README.md sets no limit on sponsors. It warns that webs of names make long fractions, but the first run shows that this one needs none.
- Seen: 0.01 seconds with the lead sponsor last, and 164 with it first. The bills are the same. It takes a very large campaign to matter: a similar one took 0.1 seconds with 100 sponsors, and 3.6 with 300.

**3. A list whose lines end with U+2028 or U+0085 can be read as having no gifts.**

    printf 'date,donor,amount,note\342\200\2502026-12-01,Ann,500,hi' > odd.csv
    echo 'Acme: match 100% of public' | tmp/main --gifts odd.csv --on 2026-12-01

- Right: exit 1, with the line. NOTES.md refuses any line break but LF or CR LF that has text on both sides, and a list with lone CRs is refused.
- Seen: `Acme owes 0.00`, a total of 0.00, and exit 0. Without `--on`, it says that the list has no gifts and asks for `--on`. Such files are rare.

### For the owner to decide

Each of these was seen, and looks deliberate or is a fair choice, but could hurt a user.

- **A donor is just a name.** Two rows of 250 from `Anonymous` are one donor, so `first 250 per donor` covers 250.00 of them and a donor goal counts 1. Real exports have many such rows.
- **One name can be two people.** `Pat O'Neil` and `Pat O’Neil` are two donors, so a limit of 250 covers 500.00. So are `Ayşe Yılmaz` and `AYŞE YILMAZ`, though README.md says that names ignore case. A row of 500 from `Joe’s Diner` isn't refused beside the pledge `Joe's Diner: give 500`, so 1,000.00 is announced.
- **A list that's doubled or cut short is believed.** A repeated row counts twice, and a file that's cut inside its last amount turns 500 into 50.00.
- **`#1 Auto: give 5,000` is a comment,** so that sponsor is left out with no warning.
- **Rounding down can miss a goal.** With `public: 1,000`, matches of 1/3 and 2/3 bring the total to 1,999.99, so `give 5,000 once total reaches 2,000` isn't billed.
- **A runaway takes in small members.** Beside two uncapped matches of `100% of others`, one of `1% of others` is named and unbilled too.
- **A donation can lower the total.** With `public: 950` and two matches of `100% of others`, one of them `once total reaches 2,000`, another 100 loses 850.00. The report does say so.
- **A runaway can be named at a goal that only another runaway's money met.** With `public: 10` and the pledges below, all four are unbilled. Without C and D, A would owe 1.00.

      A: match 10% of public + B
      B: match 1000% of A once total reaches 15
      C: match 100% of public + D
      D: match 100% of C once total reaches 20

- **A circle that nearly runs away gets no warning.** With `public: 1,000`, matches of 100% and 99.99% of others are each billed about 20 million.
- **A cap can stop a bill between steps,** as in 650.00 with steps of 100. That's the open question in NOTES.md.

## 2027-01-08, second review, at f9545e7

Three more bugs. Two are slow runs of very large campaigns, and one is a rare donor's name. The code hasn't changed since the review above, so its three are still open.

**Tried.** 5,000 random campaigns of 13 to 40 sponsors, of which 1,551 had a runaway. Each match's printed arithmetic and rounding line agreed with exact fractions, and each forecast row and note with a second run. Shuffling the lines changed no paragraph, and swapping the runaways for gifts of 0 changed no bill. For speed: about fifteen shapes of campaign, most with goals that are met one after another, a runaway of 10,000 sponsors, and 200,000 gifts with 500 sponsors, which took 16 seconds. By hand: stray quotes and extra columns in lists, names in other scripts or with control characters, names that look like clauses, malformed rates and amounts, campaigns that were empty or cut short, and closed input and output.

### Bugs, worst first

**1. Fifty milestone gifts take a campaign from 7 seconds to two and a half minutes.**

    { echo 'public: 100,000'
      for i in $(seq 1000); do echo "S$i: match 0.0$((i * 7919 % 9000 + 1000))% of others"; done
      for i in $(seq 50); do echo "L$i: give 1,000 once total reaches $((219000 + i * 2200))"; done
    } > milestones.txt
    tmp/main milestones.txt
    sed 's/ once .*//' milestones.txt | tmp/main

- Right: seconds at most. README.md sets no limit on sponsors and warns only of matches by name, and there are none here. A short Python script in exact fractions got the same bills, and settled the extra donation too, in 0.7 seconds.
- Seen: 154 seconds with the goals, and 7 without them. Both raise 333,313.51. Smaller campaigns slow down too: 100 sponsors who all name one another took 2 seconds, and 62 with 50 such milestones.

**2. A relay of matches takes over two minutes if it has both caps and goals.**

    { echo 'S0: give 1,000'
      for i in $(seq 600); do
        echo "S$i: match 100% of S$((i - 1)) up to 5,000 once total reaches ${i}000"
      done
    } | tmp/main

- Right: seconds at most. Everyone owes 1,000.00, and there's no circle, no fraction and no cap that's reached. It takes 0.5 seconds without the caps, and 0.5 without the goals.
- Seen: the right bills, after 133 seconds. It takes a very long relay to matter: 100 sponsors took 0.7 seconds, and 300 took 16.

**3. A control character counts as a donor's name, or makes a name someone else's.**

    printf 'date,donor,amount\n2026-12-01,Ann,5\n2026-12-01,\000,5\n' > blank.csv
    echo 'Acme: give 1,000 once donors reach 2' | tmp/main --gifts blank.csv

- Right: exit 1, with `line 3: the donor is blank`, as for a zero-width space. NOTES.md says that a name is blank if it has nothing that can be seen, and README.md that names ignore invisible characters.
- Seen: `Acme owes 1,000.00`, a donor count of 2, and exit 0. DEL, ESC and Ctrl-Z do the same. Likewise `Ann` and `Ann` with a DEL after it are two donors, so a limit of 250 covers 500.00. And a row from `Acme` with a NUL after it isn't refused beside Acme's pledge. The report names no donors, so nothing shows it. Such files are rare.

### For the owner to decide

Each of these was seen, and looks deliberate or is a fair choice, but could hurt a user.

- **Two stray quotes hide the rows between them.** In this list the notes are ditto marks. It's valid CSV with one long note, so the public's gifts are 100.00 and not 600.00, with no warning. A note of `"Go team` and a later one of `nails 6"` do the same.

      date,donor,amount,note
      2026-12-01,Ann,100,"
      2026-12-01,Bo,200,hi
      2026-12-01,Cy,300,"

- **An export's other columns can change what a row means.** A row of 10,000 whose `currency` is `JPY` and whose `status` is `refunded` is matched as 10,000.00.
- **A pledge may end with a comma,** so one that's cut short there is believed. `match 50% of public,` is billed with no cap, and `up to 10,` is a cap of 10.00.
- **Only `#` starts a comment.** `// Acme: give 5` and `; Acme: give 5` are billed, to sponsors of those names, even beside Acme's own pledge.
- **A campaign with no lines is settled,** with exit 0. So if the command that pipes it in fails, a list's gifts are announced with no matches.
- **One cent can cost a whole step.** `100% of public, in steps of 10,000` is billed 10,000.00 on gifts of 0.01. The ticket asks for that, and only a cap limits it.
