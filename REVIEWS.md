# Reviews

## 2027-01-06, of 63d9b6f
**No bug found.** Some known gaps can hurt a runner, and are listed below for the owner.

### What was tried, on the built program
- Sheets and slips for 30,000 random runners on 300 short courses, against a separate model written
  from NOTES.md. They had repeated controls, ties, mispunches, wrong clocks, untimed punches, no start
  or finish, and whole or partial earlier runs. Every word agreed; the spacing wasn't compared.
- The edges of the time limit and of a started minute, 99:59:59, midnight, and odd or huge codes.
- Files with a byte-order mark, CRLF or CR, Latin-1 or UTF-16, ditto marks, the same content twice, or
  nothing in them. Files that were cut short, swapped, linked or piped, and a full disk for the output.
- Names with commas, line breaks, escapes, invisible marks, emoji and several scripts.
- Size. Slips for 2,000 uncleared cards on 30 controls took 0.05 s, and for 100,000 took 5.6 s. 5,000
  courses, a card of 200,000 punches, and 2,000 mispunches on 300 controls each took under a second.

Not tried: a Go module that's slow, panics or gives bad penalties.

### For the owner to decide, worst first
The course is `31 32 33 34` and the start is 10:00:00. OLD stands for a whole earlier run,
`31@9:00:00 32@9:05:00 33@9:10:00 34@9:15:00`. Each case exits with 0 and gives no warning.

1. **An uncleared card can win without a punch from today.** Ann has only OLD, and finishes at 10:05:00.
   She's placed first, ahead of Bo, who ran the course in 25 minutes. Nothing on the sheet hints at it.
   Times may never change the sheet, so should there be a warning beside it? (NOTES.md's first question.)
2. **With a whole earlier run on the card, giving up or missing the last control costs every split.**
   Ann has `OLD 31@10:03:00 32@10:07:00 33@10:12:00` and no finish. Her slip has `-` on every row, with
   today's punches among the others, and Bo's 0:05:00 on the first leg is ranked 1 though she took
   0:03:00. That's the complaint in the ticket, whose wording gives her three splits. NOTES.md's second
   question says that rule 9 forces this, but there's another way: take today's punches, and show `-` at
   34 with no punch and no blame. Its price is that a visit which isn't blamed may have no punch.
3. **Old punches can put the blame on a control that was taken properly.** Ann has
   `32@9:05:00 33@9:10:00 34@9:15:00 31@10:03:00 32@10:07:00` and no finish. The sheet and her slip say
   that 31 was out of order, and she gets no splits. Today she took 31 and 32 in order and missed 33 and
   34. This follows from the same rule as case 1, but README.md and NOTES.md don't mention it.
4. **Punches left over from a later time of day are taken for today's,** as the ticket asks. After
   `31@14:00:00 32@14:05:00 33@14:10:00 34@14:15:00`, a complete run that ends at 10:20:00 gets no
   splits. If the left-over times fall inside today's run, they're shown as her splits and ranked against
   everyone else's. A control with a fast clock also gives a wrong split that looks right.
5. **A file that's cut short can change the results.** A runners' file that ends `31 32 33 3` makes its
   last runner a mispunch, as NOTES.md says. It doesn't say that a courses' file that ends `31 32`
   shortens the course, so that a runner who punched only those two gets a place. Should a file with no
   final line break get a warning?
6. **A card that's entered twice can take two places,** and push everyone behind it down, if the name is
   spelled differently: `Bo` and `Boo`, or the Turkish `Işık` and its capitals, `IŞIK`. Should two rows
   with the same course, start, finish and punches get a warning?
7. **No running time is too short to believe.** A mistyped finish of 10:00:01 wins in one second.
