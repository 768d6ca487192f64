# Notes

## Open questions
None.

## Rules that must always hold
1. If I visited every control in order and finished, I get a place, whatever else I punched.
2. Nobody gets a place without visiting every control in order. A control that's on the course twice
   takes two visits, each in its proper place.
3. If I mispunched, I'm told which controls were missing or out of order, and I'm blamed for no more
   of them than it takes to explain my punches.
4. No negative or implausible penalty reaches the results.
5. I'm never placed behind somebody slower, and equal times share a place. So a penalty changes my
   total, but never my place.
6. Everyone who entered is in the results exactly once.
7. The places are the ones that the club's Go module gives, ties included.
8. Adding, changing or removing punch times never changes the results sheet.
9. Each of my punches is on my slip exactly once, for one visit or among the others, and my slip
   blames just the visits that the sheet blames. If I have no punches, it's only its first line.
10. No split is negative, and if I have a split for every leg, they add up to my running time.
11. If I completed the course today, old punches at the front of my card cost me none of my splits.
12. On my slip, each visit that isn't blamed, in course order, takes today's earliest punch of its
    control after the punch last taken. If there's none, or taking it would leave no punch for a
    later visit that isn't blamed, it takes the earliest old one after the punch last taken. So on
    the course `31 32`, with a start at 10:00:00, `31@9:00:00 32@9:05:00 31@10:04:00` has `-` at both.
13. In a file that's accepted, each line below the header, empty rows aside, is exactly one runner or
    course.
14. If I get a place that today's punches alone wouldn't earn, the organizer is warned.

## Other rules
In the files:
- Columns may be in any order. Other columns are ignored, and so are rows with only spaces and commas,
  even above the header.
- A column that's read may appear only once, and a row that isn't empty needs as many cells as the header.
- A cell's opening quote that isn't closed on its own line is a mistake at that line, in any column and
  whatever follows. A CR with no LF counts as a line break inside quotes, and is a mistake outside them.
- Names and column headings are compared without case, outer spaces or invisible characters, and any
  run of spaces inside one counts as a single space. A name needs something that can be seen.
- A finish has to be after its start. Courses need different names, and at least one control each.
- A punch with a bad or empty time or code is a mistake. Punches are in their order on the card,
  whatever their times.
- Only one mistake is reported: the first in the file's headings, quotes or number of cells if there is
  one, and otherwise the first in a cell.

In the results:
- Go has 30 seconds to answer for each course.
- When there's a choice of controls to blame, it's those that are latest on the course. After a swap,
  that's the one that was taken too soon.
- If one control is both missing and out of order, the missing visits are the later ones.
- A runner with no punches at all is told "missing: every control" on the sheet, in place of a list.
- Runners who tie, and those without a place, are listed in the file's order. So are the courses.
- Wherever a runner's or course's name is printed on the sheet, on a slip or in a warning, each run of
  white space inside it is one space, even if invisible characters are inside the run. Other control
  characters are printed as `�`.

On the slips:
- Each course has the sheet's heading line, with two blank lines between courses. Each runner follows in
  the sheet's order, after a blank line.
- The first line has the sheet's place, `mispunched` or `did not finish`. Below it is a row for each of
  the course's visits, and one for the finish.
- Columns are right-aligned, two spaces apart and sized for that slip, with no trailing spaces.
- Under Elapsed, a blamed visit shows `missing` or `out of order`. The finish shows the running time,
  without penalty, or `-` if there's none.
- With no start, no visit has a time. A punch's time is still shown if it equals the start, the finish
  or the last time shown above it.
- Split is a row's Elapsed less that of the row just above, or less zero for the first. Unless both are
  times, Split, Rank and Behind are blank, so a split never spans two legs.
- Legs are compared by their number. Tied ranks are shared, marked and skipped as places are. Behind is
  the gap to the best split, and blank for the best.
- `Other punches:` lists those that no visit took, in card order, and is left out if there are none.
  Each has its time since the start, unless it has no time, there's no start, or it's before the start
  or after the finish.
