#!/bin/sh
# Prints slips for 2,000 runners on one course of 30 controls, with every punch timed.
set -eu

# Runner n takes 60 + n % 100 seconds on every leg. One in four skips the 10th control.
awk 'function clock(t) { return sprintf("%d:%02d:%02d", t / 3600, t / 60 % 60, t % 60) }
BEGIN {
  for (code = 31; code <= 60; code++) course = course " " code
  print "course,limit,controls\nLong,1:00:00," course > "courses.csv"
  print "runner,course,start,finish,punches"
  for (n = 0; n < 2000; n++) {
    start = 36000 + n
    pace = 60 + n % 100
    punches = ""
    for (leg = 1; leg <= 30; leg++) {
      if (n % 4 != 1 || leg != 10) punches = punches " " (30 + leg) "@" clock(start + leg * pace)
    }
    printf "R%d,Long,%s,%s,%s\n", n, clock(start), clock(start + 31 * pace), punches
  }
}' > runners.csv

# This takes a small fraction of a second, so only a change that keeps the crowd waiting fails.
timeout 10 "$PROGRAM" --splits courses.csv runners.csv > out
[ "$(grep -c '^R[0-9]*: place =' out)" = 1500 ]
[ "$(grep -c '^ 10       40  missing$' out)" = 500 ]
[ "$(grep -c ' 0:01:00    =1$' out)" = 620 ]
[ "$(grep -c '^ 10       40  0:26:30  0:02:39  =1481  +0:01:39$' out)" = 20 ]
[ "$(grep -c '^ 31   finish  1:22:09  0:02:39  =1981  +0:01:39$' out)" = 20 ]

# A whole earlier run at the front of every card adds to the other punches. The slips of those who
# completed the course today keep their times.
awk -F, -v OFS=, 'NR > 1 { for (code = 60; code >= 31; code--) $5 = code "@9:00:00 " $5 } 1' \
  runners.csv > uncleared.csv
timeout 10 "$PROGRAM" --splits courses.csv uncleared.csv > out 2> err
[ "$(grep -c '^Other punches: 31, 32, .*, 60$' out)" = 1500 ]
[ "$(grep -c ' 0:01:00    =1$' out)" = 620 ]
[ "$(grep -c '^ 10       40  0:26:30  0:02:39  =1481  +0:01:39$' out)" = 20 ]

# The sheet accepts the old punch of those who skipped a control, so their first ten visits are old.
[ "$(grep -c '^ 10       40        -$' out)" = 500 ]
[ "$(grep -c '^Other punches: 41, .*, 60, 31 (.*, 39 ([0-9:]*)$' out)" = 500 ]

# The organizer is warned about just those runners, in the file's order.
awk 'BEGIN {
  for (n = 1; n < 2000; n += 4) {
    print "punchcheck: warning: Long: the result of R" n " depends on punches from before the start"
  }
}' | diff - err
