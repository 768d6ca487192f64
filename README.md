# Orienteering punch checker

Checks that runners visited their controls in order, ranks the finishers, and tells anyone who
mispunched which controls were missing or out of order. Time penalties come from the club's older Go
module, in club/, and are checked before they're used.

## Running it
Building needs Stet, Go 1.23 or later and a C compiler. Keep out/ together, since it holds the Go
half too.

    stet release -o out/punchcheck
    out/punchcheck example/courses.csv example/runners.csv

The sheet ([example/results.txt](example/results.txt)) begins:

    Long: 6 controls, time limit 1:00:00

    Place  Runner       Time   Penalty    Total
        1  Bo Lind   0:47:35            0:47:35
       =2  Ann Berg  0:52:10            0:52:10
       =2  Cai Wong  0:52:10            0:52:10
        4  Dev Rao   1:02:30  +0:06:00  1:08:30

    Not placed
      Eva Novák mispunched (0:44:00)
        missing: 31 (4th)
      Finn Moe mispunched (0:51:15)
        out of order: 33 (3rd)

`31 (4th)` is the course's fourth control, whose code is 31. The penalty is two minutes for each
started minute over the limit.

## The files
Both are comma-separated UTF-8, with a header. Controls and punches are numbers with spaces between
them, and punches are in the order they were made.

    course,limit,controls
    Short,0:45:00,35 33 36 100

    runner,course,start,finish,punches
    Gus Hall,Short,10:01:00,10:33:20,35 33 36 100
    Hana Ito,Short,10:03:00,,35 33

Times are H:MM:SS or HH:MM:SS. After midnight, keep counting, as in 24:10:00. Leave the finish empty
for a runner who didn't finish.

It exits with 1 for a mistake in a file, naming the line, 2 for a wrong argument or a file that can't
be read, 3 if Go's penalties are rejected or don't arrive, and 4 if the sheet can't be written. If
the Go code panics, so does the program, with 101 and no sheet.

## What's proved
The proofs hold for courses and cards of any length, and whatever Go answers. They're about runs that
end without a panic. None says that the program can't panic or run out of memory.

From a course and its runners to their results:
- There are results if Go gives a plausible answer in time, and otherwise there are none. Go is asked
  once, with the course's limit and the times of those who get a place.
- Each runner's penalty is the one that Go gave for them.
- A runner gets a place if and only if they finished and visited every control in order. An extra
  punch never changes that for the worse, and one punch never counts for two visits.
- Every runner on the course is in its results once, with a place or without.
- The faster of two runners is ahead, and equal times share a place. A place is one more than the
  number of runners ahead. Those who tie, and those without a place, keep the order they were given in.
- Everyone who mispunched has at least one fault, and nobody else has any.
- The faults explain the punches: with those visits struck off the course, the runner completed it.
  No shorter list does that, and of the lists that are as short, theirs blames the latest controls.
- A control is called missing once for each punch that it's short of. Its other faults are out of
  order, and come first.

Around that:
- Once the runners' file has been cut into rows and accepted, each row's runner is on the course that
  it names, nobody else is added, no name is on a course twice, and the courses are otherwise
  unchanged. Cutting it into rows, reading each cell and telling whether two names are the same are
  only tested.
- The test for a tie's `=` is true exactly when somebody else has the same place. Printing the mark
  is only tested.
- No sheet is printed after a file is refused, or after any course's penalties are rejected or late.
- The program can't get Go's penalties except through their check, and never uses Go's ranking.

## What's checked on every run
Nothing is proved about the Go code, so its penalties are checked, and the check is proved. An answer
is rejected if the count is wrong, or if a penalty is negative, falls on a runner within the limit, is
more than five minutes for each started minute over it, or is less than that of somebody who was at
least as fast. It's rejected for nothing else, so penalties that are too small for the club's scale,
or all zero, would pass.

## What's only tested
- The whole way from the two files to the printed sheet, which takes in reading the files, adding up
  the totals, the layout, and that a good event does get its sheet. All of the output is compared with
  a plain model's, on 200 made-up events with untidy files and up to 30 controls on a course, and on
  generated ones.
- Old and new rankings agree on places, ties, penalties and totals, on 1,000 made-up courses full of
  lost and confused runners, and on generated ones. The model's ranking is the old one too.
- That blaming the latest controls means blaming one that was taken too soon. This is tried for every
  move of one control on a course of 30.
- The Go module itself, that its own penalties pass the check, and the code that passes values to it.
- Which mistakes in a file are refused, the messages, and the exit codes. That includes stray quotes,
  on 10,000 damaged files, and names that differ only by spacing or invisible characters.
- Size. 20,000 runners on one course take under a second. The time grows with the square of a
  course's finishers, and 100,000 finishers took about half a minute.
