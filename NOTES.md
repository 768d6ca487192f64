# Notes

## Open questions
None.

## Rules that must always hold
1. If I visited every control in order and finished, I get a place, whatever else I punched.
2. Nobody gets a place without visiting every control in order. A control that's on the course twice
   takes two visits, each in its proper place.
3. If I mispunched, I'm told which controls were missing or out of order, and I'm blamed for no more
   of them than it takes to explain my punches.
4. No negative or implausible penalty reaches the results.
5. I'm never placed behind somebody slower, and equal times share a place.
6. Everyone who entered is in the results exactly once.
7. The places are the ones that the club's old program gives, ties included.
8. Adding, changing or removing punch times never changes the results sheet.
9. Each of my punches is on my slip exactly once, for one visit or among the others, and my slip blames
   just the visits that the sheet blames. If I have no punches, it's only its first line.
10. No split is negative, and if I have a split for every leg, they add up to my running time.
11. If I completed the course today, old punches at the front of my card cost me none of my splits.
12. If my card has no old punches, each visit that isn't blamed takes the earliest punch of its control
    after the punch last taken. So my Elapsed, Split and other punches are what they always were.
13. In a file that's accepted, each line below the header, empty rows aside, is exactly one runner or
    course.
14. If I get a place that today's punches alone wouldn't earn, the organizer is warned.

## Other rules
- A control is missing once for each punch that it's short of the course's visits to it. Any other
  fault is out of order. If one control has both kinds, the missing visits are the later ones.
- When there's a choice of controls to blame, it's those that are latest on the course. After a swap,
  that's the one that was taken too soon.
- A runner with no punches at all is told "missing: every control", in place of a list.
- A runner who didn't finish is told their faults too. The start may be empty if the finish is.
- Runners who tie, and those without a place, are listed in the file's order. So are the courses.
- Names and column headings are compared without case, outer spaces or invisible characters, and any
  run of spaces inside one counts as a single space. A name needs something that can be seen.
- Each run of white space inside a runner's or course's name is printed as one space, even if invisible
  characters are inside the run. Other control characters are printed as `�`.
- Columns may be in any order. Other columns are ignored, and so are rows with only spaces and commas,
  even above the header.
- A column that's read may appear only once, and a row that isn't empty needs as many cells as the header.
- A cell's opening quote that isn't closed on its own line is a mistake at that line, in any column and
  whatever follows. A CR with no LF counts as a line break inside quotes, and is a mistake outside them.
- A name may be on a course only once, so that a card that's read twice can't take two places. The
  same name may be on two courses.
- A finish has to be after its start. Courses need different names, and at least one control each.
- A mistake in a file stops the run, and no sheet is printed. Only one is reported: the first in the
  file's headings, quotes or number of cells if there is one, and otherwise the first in a cell.
- Go has 30 seconds to answer for each course.
- A penalty changes a runner's total, but never their place, since a course has one limit for everyone.
- No penalty is too small: an overrun needn't cost anything.
- A rejected penalty stops the results of every course, and not just its own.
- No running time is too long or too short to believe.
- Runners are known only by name. So a card that's entered twice takes two places if its name is
  misspelled once.
- A file needn't end with a line break. So one that's cut off in its last runner's punches can make
  that runner a mispunch, and one that's cut off in a course's controls shortens it, with no warning.
- A punch with a bad or empty time or code is a mistake in the file, and so is a time on a course's
  control. Punches are in their order on the card, whatever their times.
- A punch is old if it has a time, the runner has a start, and the time is before that start. Any other
  punch is today's, even one with no time, at the very second of the start or after the finish.
- An old punch counts on the sheet like any other, since a slow clock must never cost a place.

Warnings:
- A runner, placed or not, gets one just when leaving out their old punches would change which visits
  are missing or which are out of order.
- A limit of 10:00:00 or more gets one, even on a course with no runners. It's still used as written.
- They go to standard error, one to a line, with or without `--splits`, after all the output has been
  written. The exit code stays 0, and a run that fails gives only its failure.
- They come course by course, the limit first, then the runners in the file's order. Names are printed
  as on the sheet.

On the slips, which `--splits` prints:
- They fail whenever the sheet would, with the same message and exit code.
- Each course has the sheet's heading line, with two blank lines between courses. Each runner follows in
  the sheet's order, after a blank line.
- The first line has the sheet's place, `mispunched` or `did not finish`. A runner with no punches gets
  only that line. Anyone else gets a row for each of the course's visits, and one for the finish.
- Columns are right-aligned, two spaces apart and sized for that slip, with no trailing spaces.
- A visit that the sheet blames shows `missing` or `out of order` under Elapsed. Each other visit, in
  course order, takes today's earliest punch of its control after the punch last taken. If there's
  none, or taking it would leave no punch for a later visit that isn't blamed, it takes the earliest
  old one after the punch last taken. So on the course `31 32`, with a start at 10:00:00,
  `31@9:00:00 32@9:05:00 31@10:04:00` has `-` at both controls.
- Elapsed is that punch's time less the start. It's `-` if the punch has no time, there's no start, or
  the time is before the start, after the finish or earlier than the last time shown above it. Equal
  times are fine. The finish's is the running time, without penalty, or `-` if there's none.
- Split is a row's Elapsed less that of the row just above, or less zero for the first. Unless both are
  times, Split, Rank and Behind are blank, so a split never spans two legs.
- Rank compares everyone on the course who has a split for that leg number, placed or not. Ties are
  shared, marked and skipped as places are. Behind is the gap to the best split, and blank for the best.
- `Other punches:` lists those that no visit took, in card order, and is left out if there are none.
  Each has its time since the start, unless it has no time, there's no start, or it's before the start
  or after the finish.
