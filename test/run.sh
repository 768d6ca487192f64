#!/bin/sh
# Runs the built program, $PROGRAM, and its Go half on the example event.
set -eu

cp "$(dirname "$0")"/../example/* .

"$PROGRAM" courses.csv runners.csv > out
diff results.txt out

echo 'Ivo Sand,Medium,10:05:00,10:45:00,35 100' >> runners.csv
code=0
"$PROGRAM" courses.csv runners.csv > out 2> err || code=$?
[ "$code" = 1 ]
[ ! -s out ]
echo "punchcheck: runners.csv, line 10: there's no course named Medium" | diff - err
