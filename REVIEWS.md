# Reviews

## 2027-01-06, of 63d9b6f
**No bug found.** Some known gaps can hurt a runner, and are listed below for the owner.

### What was tried, on the built program
- Sheets and slips for 30,000 random runners on 300 short courses, against a separate model written
  from NOTES.md. They had repeated controls, ties, mispunches, wrong clocks, untimed punches, no start
  or finish, and whole or partial earlier runs. Every word agreed; the spacing wasn't compared.
- The edges of the time limit and of a started minute, 99:59:59, midnight, and odd or huge codes.
- Files with a byte-order mark, CRLF or CR, Latin-1 or UTF-16, ditto marks, the same content twice, or
  nothing in them. Files that were cut short, swapped, linked or piped, and a full disk for the output.
- Names with commas, line breaks, escapes, invisible marks, emoji and several scripts.
- Size. Slips for 2,000 uncleared cards on 30 controls took 0.05 s, and for 100,000 took 5.6 s. 5,000
  courses, a card of 200,000 punches, and 2,000 mispunches on 300 controls each took under a second.

Not tried: a Go module that's slow, panics or gives bad penalties.

### For the owner to decide, worst first
The course is `31 32 33 34` and the start is 10:00:00. OLD stands for a whole earlier run,
`31@9:00:00 32@9:05:00 33@9:10:00 34@9:15:00`. Each case exits with 0 and gives no warning.

1. **An uncleared card can win without a punch from today.** Ann has only OLD, and finishes at 10:05:00.
   She's placed first, ahead of Bo, who ran the course in 25 minutes. Nothing on the sheet hints at it.
   Times may never change the sheet, so should there be a warning beside it? (NOTES.md's first question.)
2. **With a whole earlier run on the card, giving up or missing the last control costs every split.**
   Ann has `OLD 31@10:03:00 32@10:07:00 33@10:12:00` and no finish. Her slip has `-` on every row, with
   today's punches among the others, and Bo's 0:05:00 on the first leg is ranked 1 though she took
   0:03:00. That's the complaint in the ticket, whose wording gives her three splits. NOTES.md's second
   question says that rule 9 forces this, but there's another way: take today's punches, and show `-` at
   34 with no punch and no blame. Its price is that a visit which isn't blamed may have no punch.
3. **Old punches can put the blame on a control that was taken properly.** Ann has
   `32@9:05:00 33@9:10:00 34@9:15:00 31@10:03:00 32@10:07:00` and no finish. The sheet and her slip say
   that 31 was out of order, and she gets no splits. Today she took 31 and 32 in order and missed 33 and
   34. This follows from the same rule as case 1, but README.md and NOTES.md don't mention it.
4. **Punches left over from a later time of day are taken for today's,** as the ticket asks. After
   `31@14:00:00 32@14:05:00 33@14:10:00 34@14:15:00`, a complete run that ends at 10:20:00 gets no
   splits. If the left-over times fall inside today's run, they're shown as her splits and ranked against
   everyone else's. A control with a fast clock also gives a wrong split that looks right.
5. **A file that's cut short can change the results.** A runners' file that ends `31 32 33 3` makes its
   last runner a mispunch, as NOTES.md says. It doesn't say that a courses' file that ends `31 32`
   shortens the course, so that a runner who punched only those two gets a place. Should a file with no
   final line break get a warning?
6. **A card that's entered twice can take two places,** and push everyone behind it down, if the name is
   spelled differently: `Bo` and `Boo`, or the Turkish `Işık` and its capitals, `IŞIK`. Should two rows
   with the same course, start, finish and punches get a warning?
7. **No running time is too short to believe.** A mistyped finish of 10:00:01 wins in one second.

## 2027-01-06, of 5ea2d4e
**Two bugs found,** both in reading a file that has a line break inside quotes. This review looked where
the one above didn't. The courses' file is `A,1:00:00,31 32 33` under its header, unless another is given.

### Bugs, worst first
1. **Two ditto marks can still give one runner another's run, and lose the other, with no warning.**

       runner,club,course,note,start,finish,punches
       Ann,OK Ravinen,A,,10:00:00,10:30:00,31 32 33
       Cy,",A,,10:00:00,10:50:00,31
       Di,",A,"late
       entry",10:00:00,10:20:00,31 32 33

   - Right: refuse the file at line 3, as it does when Di's note is on one line. Or else place Di first
     and Ann second, and say that Cy mispunched, as it does when the club is written out. Rule 2 gives Cy
     no place, and rules 1 and 6 give Di one. NOTES.md allows other columns, and line breaks in a cell.
   - Seen: exit 0. Cy, who punched only 31, wins in Di's 0:20:00, and Di is nowhere. So too on the slips.
   - It also happens with no note, if a row was typed without its empty cells. Under the header
     `runner,club,course,start,finish,punches`, the rows `Cy,",A` and `Di,",A,10:00:00,10:20:00,31 32 33`
     make Cy the winner, though he never started. Without the ditto marks, Cy's short row is refused.
   - It happens to courses too. Here Long gets Short's limit and controls, and Short is gone. So
     `Ann,Long,10:00:00,10:25:00,31 33` wins Long without visiting 32.

         course,map,limit,note,controls
         Easy,Hill,0:30:00,,35
         Long,",1:00:00,,31 32 33
         Short,",0:30:00,"flat
         and dry",31 33

2. **A correct file can be refused, for joined rows that it doesn't have.** This one is minor.

       course,limit,controls,"climb
       (m)",map,note
       A,1:00:00,31 32 33,80,Hill,"Steep
       and wet"

   - Right: print the sheet. NOTES.md refuses a row if two of its lines each have enough commas to be a
     whole row. That takes five here, and the header's lines have three and two.
   - Seen: exit 1, and `line 1: a quote (") here isn't closed until line 2, which joins rows together`.
     The same header is accepted if the note is on one line, or if a second course is added on one line.
   - A runners' file with no rows yet is refused in the same way, under a header such as
     `runner,course,start,finish,punches,"Card⏎number",club,class,phone,paid`, where ⏎ is a line break.

### What else was tried, with nothing wrong
- Twenty changed Go penalty functions, in a scratch copy, with the sheet and the slips. Negative, huge,
  unfair and just-too-large penalties exit with 3, and so does a hang, after 30 s. A panic, an exit or a
  stack overflow gives 101. None of those prints a sheet. An answer after 26 s is used, and what Go
  prints stays out of the sheet.
- README.md's release command. Its program ran through a link, from the PATH, from another folder, with
  no environment, on one core and 24 times at once. A missing or damaged Go half exits with 2 and says so.
- Odd arguments, closed standard streams, a reader that waits 45 s, and signals while it's busy or Go
  hangs. No process was left running.
- Every course of up to four visits to three controls, with every card of up to five punches and random
  times: 163,800 runners. The sheet and slips matched a brute-force model byte for byte, spacing included.
- 1,500 files from Python's CSV writer, with shuffled and extra columns, quotes and line breaks. All were
  read correctly, but for 72 that were refused as in bug 2.

### For the owner to decide, worst first
These are as well as the seven above. Each exits with 0 and gives no warning.

1. **A limit of `45:00:00` is believed.** A spreadsheet can make that of a typed `45:00`. Nobody then gets
   a penalty, and only the heading shows why. Should a limit of many hours get a warning?
2. **Penalties that are far too small are accepted,** as README.md says. A Go module that gave minutes in
   place of seconds put `+0:00:20` on the sheet for ten minutes over. Places don't change, but totals do.
3. **After midnight, only the finish is checked for the 24:10:00 form.** With a start at 23:50:00, a punch
   at `0:05:00` counts as old and loses its splits. A start at `0:02:00` with a finish at `24:30:00` is a
   run of 24:28:00.
4. **A double punch can stand in for a second visit.** On `31 32 31 33`, a runner who skips the loop, with
   `31@10:05:00 31@10:05:02 33@10:08:00`, is told only of 32, and her split to 33 is ranked with the rest.
   One who punches 31 twice, takes 32 and never goes back is told that 31 was out of order, not missing.
   Neither gets a place.
5. **A line break in a name is printed as `�`,** as in `Ann�Berg`, though names are compared as if it
   were a space.
