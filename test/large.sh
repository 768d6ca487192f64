#!/bin/sh
# Runs an event far larger than a club's: 20,000 runners on one course of 30 controls.
set -eu

# Of every four runners, one skips the 10th control and one takes a detour. Times repeat every 1,000.
awk 'BEGIN {
  for (code = 31; code <= 60; code++) course = course " " code
  print "course,limit,controls\nLong,1:00:00," course > "courses.csv"
  print "runner,course,start,finish,punches"
  for (n = 0; n < 20000; n++) {
    punches = course
    if (n % 4 == 1) sub(/ 40/, "", punches)
    if (n % 4 == 2) sub(/ 40/, " 55 40", punches)
    printf "R%d,Long,10:00:00,11:%02d:%02d,%s\n", n, n % 1000 / 60, n % 1000 % 60, punches
  }
}' > runners.csv

"$PROGRAM" courses.csv runners.csv > out
[ "$(grep -c '^ *=[0-9]' out)" = 15000 ]
[ "$(grep -c '^ *=1 ' out)" = 20 ]
[ "$(grep -c '^ *=14981 .* 1:16:39  +0:34:00  1:50:39$' out)" = 20 ]
[ "$(grep -c '^    missing: 40 (10th)$' out)" = 5000 ]
