# Orienteering punch checker

Checks that runners visited their controls in order, ranks the finishers, and tells anyone who
mispunched which controls were missing or out of order. Time penalties come from the club's older Go
module, in club/, and are checked before they're used. It also prints split slips, which show each
runner where they lost time.

## Running it
Building needs Stet, Go 1.23 or later and a C compiler. Keep out/ together, since it holds the Go
half too.

    stet release -o out/punchcheck
    out/punchcheck example/courses.csv example/runners.csv

The sheet ([example/results.txt](example/results.txt)) begins:

    Long: 6 controls, time limit 1:00:00

    Place  Runner       Time   Penalty    Total
        1  Bo Lind   0:47:35            0:47:35
       =2  Ann Berg  0:52:10            0:52:10
       =2  Cai Wong  0:52:10            0:52:10
        4  Dev Rao   1:02:30  +0:06:00  1:08:30

    Not placed
      Eva Novák mispunched (0:44:00)
        missing: 31 (4th)
      Finn Moe mispunched (0:51:15)
        out of order: 33 (3rd)

`31 (4th)` is the course's fourth control, whose code is 31. The penalty is two minutes for each
started minute over the limit.

## Split slips
`punchcheck --splits COURSES RUNNERS` prints a slip for each runner, in place of the sheet:

    Bo Lind: place =1
    Leg  Control  Elapsed    Split  Rank    Behind
      1       31  0:04:00  0:04:00    =1
      2       32  0:10:00  0:06:00     2  +0:00:30
      3   finish  0:12:00  0:02:00     3  +0:00:30
    Other punches: 36 (0:06:15)

Elapsed is the time since the start, and Split is the time for that leg. Rank and Behind compare it
with everyone on the course who has a split for the leg, placed or not. NOTES.md has the full rules.

Control clocks go wrong, so punch times never affect the results. A slip shows `-` for a time that's
unknown, outside the run or earlier than one above it. **That can't catch every wrong clock.** A wrong
time that still fits is shown as if it were right, and skews the splits on both sides of it, and other
runners' Rank and Behind on those legs. A clock that's fast can also hide the correct times after it.

### A card that wasn't cleared
A punch that's timed before the runner's start is old, and any other is today's. A visit looks past old
punches and takes today's. The old ones go under `Other punches:`, in card order and without a time.
With a start at 10:00:00, `31@9:02:10 32@9:15:00 31@10:04:00 32@10:10:00` gives:

    Leg  Control  Elapsed    Split  Rank  Behind
      1       31  0:04:00  0:04:00     1
      2       32  0:10:00  0:06:00     1
      3   finish  0:12:00  0:02:00     1
    Other punches: 31, 32

**The results sheet still counts old punches,** since it never looks at times. So an old punch can stand
in for a control that was missed today, and earn a place, though with a warning (see below). A slip
blames only what the sheet blames, so that visit takes the old punch and shows `-`. So does any visit
whose punch from today would leave none for a later visit, and today's is then listed among the others.

Only its time marks a punch as old. One from a very slow clock can look old, and a left-over one is taken
for today's if it has no time, or if the earlier run was later in the day.

## Warnings
Read these before handing out prizes. They go to standard error once the sheet or the slips have been
written, course by course. They change no result, and the exit code is still 0.

    punchcheck: warning: A: the result of Ann depends on punches from before the start

Without Ann's old punches, different visits would be missing or out of order. If she has a place,
today's punches alone wouldn't have earned it. Her card may not have been cleared, or a control's clock
may be slow.

    punchcheck: warning: A: the time limit is 45:00:00; write 45 minutes as 0:45:00

A spreadsheet can make `45:00:00` of a typed `45:00`, and then nobody gets a penalty. Any limit of
10:00:00 or more gets this warning, ahead of its runners', and is used as written.

## The files
Both are comma-separated UTF-8, with a header. Controls and punches are numbers with spaces between
them, and punches are in the order they were made.

    course,limit,controls
    Short,0:45:00,35 33 36 100

    runner,course,start,finish,punches
    Gus Hall,Short,10:01:00,10:33:20,35@10:08:15 33@10:16:40 36 100@10:32:55
    Hana Ito,Short,10:03:00,,35 33

**Every row is one line, the header too.** A cell in quotes may have commas and doubled quotes, but no
line break, since a file can't show whether that was meant or two ditto marks have joined their rows.
So a wrapped note, name or heading is refused.

Times are H:MM:SS or HH:MM:SS. Leave the finish empty for a runner who didn't finish. Any punch may have
its time of day after an `@`, but a course's control may not.

**After midnight, keep counting, as in 24:10:00.** Starts and punches need that form too, though only a
finish is refused without it. With a start at 23:50:00, a punch at `0:05:00` counts as old. A start at
`0:02:00` with a finish at `24:30:00` is a run of 24:28:00.

**A file that's cut short may still be accepted,** with no warning. In the courses' file that can shorten
a course, so that a runner who missed its last controls gets a place. In the runners' file it can lose
runners, or make the last one a mispunch.

It exits with 1 for a mistake in a file, naming the line, 2 for a wrong argument or a file that can't
be read, 3 if Go's penalties are rejected or don't arrive, and 4 if the sheet can't be written. If
the Go code panics, so does the program, with 101 and no sheet. The slips fail in just the same ways.

## What's proved
The proofs hold for courses and cards of any length, and whatever Go answers. They're about runs that
end without a panic. None says that the whole program can't panic, or that it can't run out of memory.

They take each runner's running time and list of punched controls as given. Working those out from the
file is only tested. **Visiting a control means having its punch on the card, even from an earlier run.**

From a course and its runners to their results:
- There are results if Go gives a plausible answer in time, and otherwise there are none. Go is asked
  once, with the course's limit and the times of those who get a place.
- Each runner's penalty is the one that Go gave for them.
- A runner gets a place if and only if they finished and visited every control in order. An extra
  punch never changes that for the worse, and one punch never counts for two visits.
- Every runner on the course is in its results once, with a place or without.
- The faster of two runners is ahead, and equal times share a place. A place is one more than the
  number of runners ahead. Those who tie, and those without a place, keep the order they were given in.
- A runner has a fault (a visit that's missing or out of order) just when they didn't visit every
  control in order, whether or not they finished.
- The faults explain the punches: with those visits struck off the course, the runner completed it.
  No shorter list does that, and of the lists that are as short, theirs blames the latest controls.
- If a control has fewer punches than the course has visits to it, the shortfall is called missing.
  Any other fault at that control is called out of order, and is earlier on the course.

From a runner's punches and faults to the numbers for their slip:
- Each punch is used exactly once, for one visit or among the others, which are in card order.
- A slip blames just the visits that have a fault, and gives the same reasons.
- Every other visit gets a punch of its control, after the one last taken. It's today's earliest, unless
  there's none or that would leave no punch for a later visit. Then it's the earliest old one. So on a
  card with no old punches, it's simply the earliest.
- If today's punches complete the course, then old ones at the front of the card change no Elapsed and
  no Split. Old means timed before the start, so this doesn't cover every left-over punch.
- Elapsed times follow the rules in NOTES.md, and a leg has a split just when both its ends have times.
- No split is negative, and a runner who has one for every leg has splits that add up to their running
  time.
- Given the splits for a leg, a rank is one more than the number of better ones, it's tied just when
  somebody else has the same split, and the gap is to the best.
- Those calculations don't panic themselves. That isn't proved of the code that they call, such as the
  punch check.

Gathering each leg's splits from the runners, giving each runner their slip and printing it are only
tested.

From a course and its runners to its list of warnings:
- It has one for a limit of 10:00:00 or more, and then one for each runner whose faults would be
  different without their old punches, in the runners' order. It has no others.
- Anyone whose card completes the course, though today's punches alone don't, has a warning.

The warnings' wording, and that each one is printed, are only tested.

Around that:
- No code but the slips' and the warnings' can ask for a punch's time once it's been read. The slips'
  doesn't run for the results sheet, and the warnings' doesn't run until all the output has been written.
  That a time doesn't disturb the reading of the file is only tested.
- In a file that's accepted, each line below the header, empty rows aside, is exactly one row, whose
  cells all come from that line. Each row of the courses' file is one course. Finding the header, cutting
  a line into cells, telling whether it's empty and refusing a CR that has no LF are only tested.
- Once the runners' file has been cut into rows and accepted, each row's runner is on the course that
  it names, nobody else is added, no name is on a course twice, and the courses are otherwise
  unchanged. Reading each cell, keeping the runners in the file's order and telling whether two names are
  the same are only tested.
- A place counts as tied just when somebody else has the same one. Printing its `=` is only tested.
- No sheet or slip is printed after a file is refused, or after any course's penalties are rejected or late.
- A run that fails prints no warnings.
- The program can't get Go's penalties except through their check, and never uses Go's ranking.

## What's checked on every run
Nothing is proved about the Go code, so its penalties are checked, and the check is proved. An answer
is rejected if the count is wrong, or if a penalty is negative, falls on a runner within the limit, is
more than five minutes for each started minute over it, or is less than that of somebody who was at
least as fast. It's rejected for nothing else, so penalties that are too small for the club's scale,
or all zero, would pass.

## What's only tested
- The whole way from the two files to the printed sheet or slips, which takes in reading the files,
  adding up the totals, the layout, and that a good event does get its sheet. All of the output and the
  warnings are compared with a plain model's, on 200 made-up events with untidy files, wrong clocks and
  up to 30 controls on a course, on 100 with cards that weren't cleared, on 50 with long limits, on 50
  with every kind of white space in their names, and on generated ones.
- That the sheet stays the same when punch times are added, changed or removed, on 50 made-up events.
- Old and new rankings agree on places, ties, penalties and totals, on 1,000 made-up courses full of
  lost and confused runners, and on generated ones. The model's ranking is the old one too.
- That blaming the latest controls means blaming one that was taken too soon. This is tried for every
  move of one control on a course of 30.
- The Go module itself, that its own penalties pass the check, and the code that passes values to it.
- Which mistakes in a file are refused, the messages, and the exit codes. That includes stray quotes and
  line breaks, on 20,000 damaged files, and names that differ only by spacing or invisible characters.
- Size. 20,000 runners on one course take under a second. The time grows with the square of a
  course's finishers, and 100,000 finishers took about five seconds. Slips for 2,000 runners on 30
  controls take about a tenth of a second, whether or not their cards were cleared.
