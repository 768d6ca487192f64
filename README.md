# Orienteering punch checker

Checks that runners visited their controls in order, ranks the finishers, and tells anyone who
mispunched which controls were missing or out of order. Time penalties come from the club's older Go
module, in club/, and are checked before they're used.

## Running it
Building needs Stet, Go 1.23 or later and a C compiler. Keep out/ together, since it holds the Go
half too.

    stet release -o out/punchcheck
    out/punchcheck example/courses.csv example/runners.csv

The sheet ([example/results.txt](example/results.txt)) begins:

    Long: 6 controls, time limit 1:00:00

    Place  Runner       Time   Penalty    Total
        1  Bo Lind   0:47:35            0:47:35
       =2  Ann Berg  0:52:10            0:52:10
       =2  Cai Wong  0:52:10            0:52:10
        4  Dev Rao   1:02:30  +0:06:00  1:08:30

    Not placed
      Eva Novák mispunched (0:44:00)
        missing: 31 (4th)
      Finn Moe mispunched (0:51:15)
        out of order: 33 (3rd)

`31 (4th)` is the course's fourth control, whose code is 31. The penalty is two minutes for each
started minute over the limit.

## The files
Both are comma-separated UTF-8, with a header. Controls and punches are numbers with spaces between
them, and punches are in the order they were made.

    course,limit,controls
    Short,0:45:00,35 33 36 100

    runner,course,start,finish,punches
    Gus Hall,Short,10:01:00,10:33:20,35 33 36 100
    Hana Ito,Short,10:03:00,,35 33

Times are H:MM:SS or HH:MM:SS. After midnight, keep counting, as in 24:10:00. Leave the finish empty
for a runner who didn't finish.

It exits with 1 for a mistake in a file, naming the line, 2 for a wrong argument or a file that can't
be read, 3 if Go's penalties are rejected or don't arrive, and 4 if the sheet can't be written. If
the Go code panics, so does the program, with 101 and no sheet.

## What's proved
Whenever a course's results are worked out, and whatever Go answers:
- A runner gets a place if and only if they finished and visited every control in order. An extra
  punch never changes that for the worse, and one punch never counts for two visits.
- Every runner on the course is in its results once, with a place or without.
- Places go by time plus penalty. The faster of two runners is ahead, and equal times share a place.
- Everyone who mispunched has at least one fault, and nobody else has any.
- No penalty is negative, falls on a runner within the limit, or is more than five minutes for each
  started minute over it. Go's answer is checked for this on every run. It's also rejected if a runner
  gets less than somebody who was at least as fast, or if the count is wrong, and for nothing else.

## What's only tested
- Old and new rankings agree on places, ties, penalties and totals, on 1,000 made-up courses full of
  lost and confused runners, and on generated ones.
- The faults are the right ones, and as few as can be. This is tried on every small course and card.
- The Go module itself, reading the files, and laying out the sheet.
- Size. 20,000 runners on one course take under a second. The time grows with the square of a
  course's finishers, and 100,000 runners took 18 seconds.
