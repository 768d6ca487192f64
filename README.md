# Orienteering punch checker

This command works out the results of a club orienteering event. It checks that each runner visited
their controls in order, ranks the finishers, and tells anyone who mispunched which controls were
missing or out of order. It can also print split slips, which show each runner where they lost time.
Time penalties come from the club's Go module, in club/, and are checked before they're used.

## Building it
You need Stet, Go 1.23 or later and a C compiler. In this folder, run
`stet release -o out/punchcheck`. Keep the files in out/ together, since the program's Go half is
among them.

## Writing the two files
One file lists the courses, and the other lists the runners. Both are comma-separated UTF-8 with a
header, as a spreadsheet saves them. Each course has a time limit, and its controls in order.

    $ cat example/courses.csv
    course,limit,controls
    Long,1:00:00,31 32 33 31 34 100
    Short,0:45:00,35 33 36 100

Each runner has a start, a finish, and their punches in the order that they were made.

    $ grep -e runner -e Short example/runners.csv
    runner,course,start,finish,punches
    Gus Hall,Short,10:01:00,10:33:20,35@10:08:15 33@10:16:40 36 100@10:32:55
    Hana Ito,Short,10:03:00,,35 33

- Controls and punches are numbers with spaces between them. A punch may have its time of day after
  an `@`, but a course's control may not.
- Times are H:MM:SS or HH:MM:SS. **After midnight, keep counting, as in 24:10:00.**
- Leave the finish empty for a runner who didn't finish. Only then may the start be empty too.
- A name may be on two courses, but only once on each, so a card that's read twice can't take two
  places.
- **Every row is one line, the header too.** A cell in quotes may have commas and doubled quotes,
  but no line break, since a file can't show whether that was meant or two ditto marks have joined
  their rows. So a wrapped note, name or heading is refused.

## Printing the results sheet

    $ out/punchcheck example/courses.csv example/runners.csv
    Long: 6 controls, time limit 1:00:00

    Place  Runner       Time   Penalty    Total
        1  Bo Lind   0:47:35            0:47:35
       =2  Ann Berg  0:52:10            0:52:10
       =2  Cai Wong  0:52:10            0:52:10
        4  Dev Rao   1:02:30  +0:06:00  1:08:30

    Not placed
      Eva Novák mispunched (0:44:00)
        missing: 31 (4th)
      Finn Moe mispunched (0:51:15)
        out of order: 33 (3rd)


    Short: 4 controls, time limit 0:45:00

    Place  Runner       Time  Penalty    Total
        1  Gus Hall  0:32:20           0:32:20

    Not placed
      Hana Ito did not finish
        missing: 36 (3rd), 100 (4th)

An `=` marks a tie. The penalty is two minutes for each started minute over the limit. `31 (4th)` is
the course's fourth control, whose code is 31. A control is missing once for each punch that it's
short of the course's visits to it, and any other fault is out of order. A runner who didn't finish
is told their faults too.

## Printing split slips
With `--splits`, the program prints a slip for each runner in place of the sheet. This is the first:

    $ out/punchcheck --splits example/courses.csv example/runners.csv | head -n 12
    Long: 6 controls, time limit 1:00:00

    Bo Lind: place 1
    Leg  Control  Elapsed    Split  Rank    Behind
      1       31  0:06:10  0:06:10    =1
      2       32  0:13:40  0:07:30     1
      3       33  0:25:15  0:11:35     4  +0:03:00
      4       31  0:32:30  0:07:15     1
      5       34  0:41:10  0:08:40     1
      6      100  0:47:05  0:05:55     1
      7   finish  0:47:35  0:00:30    =2  +0:00:05
    Other punches: 36 (0:17:05), 32 (0:28:20)

Elapsed is the time since the start, and Split is the time for that leg. Rank and Behind compare it
with everyone on the course who has a split for the leg, placed or not. Control clocks go wrong, so
a slip shows `-` for a time that's unknown, outside the run or earlier than one shown above it.
NOTES.md has the finer rules.

## Uncleared cards and warnings
A card that wasn't cleared still holds punches from an earlier run. A punch is *old* if it has a
time, the runner has a start, and the time is before that start. Any other punch counts as today's,
even one with no time, at the very second of the start or after the finish.

**The results sheet counts old punches like any others,** since a slow clock must never cost a
place. So an old punch can stand in for a control that was missed today, as Ann's does here. A slip
looks past old punches to today's where it can, as Bo's does. Where it can't, it takes an old one
and shows `-`.

    $ cat example/doubtful_runners.csv
    runner,course,start,finish,punches
    Ann,A,10:00:00,10:11:00,31@9:05:00 32@10:09:00
    Bo,A,10:00:00,10:12:00,31@9:02:10 32@9:15:00 31@10:04:00 32@10:10:00
    $ out/punchcheck --splits example/doubtful_courses.csv example/doubtful_runners.csv
    A: 2 controls, time limit 45:00:00

    Ann: place 1
    Leg  Control  Elapsed    Split  Rank  Behind
      1       31        -
      2       32  0:09:00
      3   finish  0:11:00  0:02:00    =1

    Bo: place 2
    Leg  Control  Elapsed    Split  Rank  Behind
      1       31  0:04:00  0:04:00     1
      2       32  0:10:00  0:06:00     1
      3   finish  0:12:00  0:02:00    =1
    Other punches: 31, 32
    punchcheck: warning: A: the time limit is 45:00:00; write 45 minutes as 0:45:00
    punchcheck: warning: A: the result of Ann depends on punches from before the start

**Read the warnings before you hand out prizes.** They change no result, and there are two kinds:
- A limit of 10:00:00 or more gets one, even on a course with no runners, and is still used as
  written. A spreadsheet can make `45:00:00` of a typed `45:00`, and then nobody gets a penalty.
- A runner, placed or not, gets one just when leaving out their old punches would change which
  visits are missing or which are out of order. If they have a place, today's punches alone wouldn't
  have earned it. Their card may not have been cleared, or a control's clock may be slow.

Warnings go to standard error, one to a line, once all of the sheet or the slips has been written.
They come course by course, with the limit first and then the runners in the file's order.

## When it fails
A mistake in a file, or a rejected penalty on any course, stops the whole run with no results. A run
that fails gives no warnings. The slips fail whenever the sheet would, with the same message and
exit code.

| Exit code | Meaning |
|-|-|
| 0 | The output is complete, with or without warnings. |
| 1 | A file has a mistake, and the message names its line. |
| 2 | An argument is wrong, or a file can't be read. |
| 3 | Go's penalties were rejected, or didn't arrive. |
| 4 | The output couldn't be written. |
| 101 | The Go code panicked, so the program did too, and printed no results. |

## What it can't catch
- **A file that's cut short may be accepted,** with no warning, since it needn't end with a line
  break. In the courses' file that can shorten a course, so that a runner who missed its last
  controls gets a place. In the runners' file it can lose runners, or make the last one a mispunch.
- **Only a finish is refused for not counting on past midnight.** With a start at 23:50:00, a punch
  at `0:05:00` counts as old. A start at `0:02:00` with a finish at `24:30:00` is a run of 24:28:00.
  No running time is too long or too short to believe.
- **A wrong clock whose time still fits is believed on the slips.** It skews the splits on both
  sides of it, and other runners' Rank and Behind on those legs. A fast clock can also hide the
  correct times after it.
- **Only its time marks a punch as old.** One from a very slow clock can look old. A left-over punch
  is taken for today's if it has no time, or if the earlier run was later in the day.
- **Runners are known only by name.** A card that's entered twice takes two places if its name is
  misspelled once.

## What's proved
The proofs hold for courses and cards of any length, and whatever Go answers. They're about runs
that end without a panic. The slips' own arithmetic is proved not to panic, but the code that it
calls isn't, and nothing says that the program can't run out of memory. The proofs about results
take each runner's times and punches as given. **Visiting a control means having its punch on the
card, even from an earlier run.**

- **Each line of an accepted file is one row,** with only its own cells, apart from the header and
  empty rows. Each row is one course, or one runner on the course that it names. Nobody else is
  added, no name is on a course twice, and adding the runners changes nothing else about the
  courses.
- **A runner gets a place just when they finished and visited every control in order.** An extra
  punch never costs a place, and one punch never counts for two visits. Everyone on a course is in
  its results once.
- **The faster of two runners is ahead, and equal times share a place.** A place is one more than
  the number of runners ahead, and counts as tied just when somebody else has it too. Those who tie,
  and those without a place, keep the order that they were given in.
- **A runner is blamed for as few visits as will explain their punches,** whether or not they
  finished, and for none if they visited every control in order. Which visits those are, and which
  are called missing, follow the rules here and in NOTES.md.
- **Each runner's penalty is the one that Go gave for them.** Go is asked once for a course, with
  its limit and the times of those who get a place. There are results just when a plausible answer
  comes in time. The program can't get penalties except through their check, and never uses Go's
  ranking.
- **A slip's numbers follow the rules here and in NOTES.md:** which punch each visit takes,
  Elapsed and Split, and, given a leg's splits, the ranks, ties and gaps. Each punch is used once,
  the other punches are in card order, and the blame is the sheet's. No split is negative, and a
  full set adds up to the running time. If today's punches complete the course, old ones at the
  front of the card change no Elapsed and no Split.
- **A course has just the warnings that are described above, in that order.** Anyone whose card
  completes the course, though today's punches alone don't, has one.
- **Only the slips and the warnings can ask for a punch's time,** once it's been read. The slips
  aren't worked out for the sheet, nor the warnings until all of the output has been written.
- **No sheet or slip is printed after a file is refused,** or after any course's penalties are
  rejected or late. A run that fails prints no warnings.

## What's checked on every run
Nothing is proved about the Go code, so its penalties are checked, and the check is proved. An
answer is rejected if the count is wrong, or if a penalty is negative, falls on a runner within the
limit, is more than five minutes for each started minute over it, or is less than that of somebody
who was at least as fast. It's rejected for nothing else, so penalties that are too small for the
club's scale, or all zero, would pass.

## What's only tested
- **Most of reading the files is only tested.** That's finding the header, cutting a line into
  cells, telling whether it's empty, reading each cell, working out running times, comparing names
  and keeping the runners in order. So are the mistakes that are refused, their messages and the
  exit codes. The tests include 20,000 files that are damaged by stray quotes and line breaks.
- **So is the way from the results to the printed page.** That's adding up the totals, gathering
  each leg's splits, giving each runner their slip, the layout and its `=` marks, wording and
  printing the warnings, and that a good event does get its sheet. All of the output is compared
  with a plain model's, on generated events and on 400 made-up ones with untidy files, wrong clocks,
  uncleared cards, long limits and oddly spaced names.
- **Punch times don't disturb the reading of a file.** On 50 made-up events, the sheet stays the
  same when they're added, changed or removed.
- **The ranking agrees with the Go module's** on places, ties, penalties and totals, for generated
  courses and for 1,000 made-up ones full of lost and confused runners. The model uses Go's ranking
  too.
- **A control that was taken too soon is the one that's blamed.** This is tried for every move of
  one control on a course of 30.
- **The Go module has its own tests.** Others check the code that passes values to it, and that its
  penalties pass the check.
- **Large events are quick.** A course of 20,000 runners takes under a second, and slips for 2,000
  runners on 30 controls take about a tenth of one, cleared or not. The time grows with the square
  of a course's finishers, and 100,000 took about five seconds.

## Working on it
Check a change with `stet prove --thorough`, and then `stet test --thorough --scripts`, which also
runs the examples on this page. NOTES.md has the rules that must always hold.

The command is in src/main.stet. It reads the files through input.stet, gets each course's results
from results.stet, and prints them through sheet.stet or slips.stet. A `proof fn` at the end of a
module is a promise to runners, and those in src/proofs/ are only steps toward a claim. Spec
functions and the slow models, in src/model*.tests, stay separate from the code that they check.
