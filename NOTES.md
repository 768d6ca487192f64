# Notes

## Open questions
- **Should a penalty be able to change the order?** Everyone on a course has the same time limit,
  and the penalty grows with the overrun. So it changes a runner's total, but never their place. If
  the club wants more than that, such as a limit for each age class, the spec has to say so.
- **What is an implausible penalty?** The spec doesn't say. Here it's any penalty for a runner within
  the limit, more than five minutes for each started minute over it, or less than somebody who was
  at least as fast got on the same course. Nothing is too small, so a Go module that charged nobody
  would pass. Should a runner over the limit have to get some penalty?
- **What follows a rejected penalty?** Here no results are printed, for any course, since a module
  that gave one bad answer can't be trusted with the others.
- **Is any running time too long or too short to believe?** Here none is. A start of 0:05:00 with a
  finish of 24:35:00 is ranked as 24:30:00, and a mistyped start can win the course. Refusing such
  times would take limits from the club, since some events do last a day.
- **Should runners have card numbers?** Here a runner is known only by name. So a card that's entered
  twice takes two places if its name is misspelled once, and two people with one name stop the run.
- **Should a file have to end with a line break?** Here it needn't, since editors often leave it out.
  So a file that's cut off in its last runner's punches makes that runner a mispunch, with no warning.

## Rules that must always hold
1. If I visited every control in order and finished, I get a place, whatever else I punched.
2. Nobody gets a place without visiting every control in order. A control that's on the course twice
   takes two visits, each in its proper place.
3. If I mispunched, I'm told which controls were missing or out of order, and I'm blamed for no more
   of them than it takes to explain my punches.
4. No negative or implausible penalty reaches the results.
5. I'm never placed behind somebody slower, and equal times share a place.
6. Everyone who entered is in the results exactly once.
7. The places are the ones that the club's old program gives, ties included.

## Other rules
- A control is missing once for each punch that it's short of the course's visits to it. Any other
  fault is out of order. If one control has both kinds, the missing visits are the later ones.
- When there's a choice of controls to blame, it's those that are latest on the course. After a swap,
  that's the one that was taken too soon.
- A runner with no punches at all is told "missing: every control", in place of a list.
- A runner who didn't finish is told their faults too. The start may be empty if the finish is.
- Runners who tie, and those without a place, are listed in the file's order. So are the courses.
- Names and column headings are compared without case, outer spaces or invisible characters, and any
  run of spaces inside one counts as a single space. A name needs something that can be seen.
- Columns may be in any order. Other columns are ignored, and so are rows with only spaces and commas,
  even above the header.
- A column that's read may appear only once, and a row that isn't empty needs as many cells as the header.
- A quoted cell may have line breaks. But a row is refused if two of its lines each have enough commas
  to be a whole row, since that's how rows look when stray quotes, such as ditto marks, have joined them.
- A name may be on a course only once, so that a card that's read twice can't take two places. The
  same name may be on two courses.
- A finish has to be after its start. Courses need different names, and at least one control each.
- A mistake in a file stops the run, and no sheet is printed. Only one is reported: the first in the
  file's headings, quotes or number of cells if there is one, and otherwise the first in a cell.
- Go has 30 seconds to answer for each course.
