#!/bin/sh
# Runs the built program, $PROGRAM, and its Go half on the example event.
set -eu

cp "$(dirname "$0")"/../example/* .

"$PROGRAM" courses.csv runners.csv > out
diff results.txt out

echo 'Ivo Sand,Medium,10:05:00,10:45:00,35 100' >> runners.csv
code=0
"$PROGRAM" courses.csv runners.csv > out 2> err || code=$?
[ "$code" = 1 ]
[ ! -s out ]
echo "punchcheck: runners.csv, line 10: there's no course named Medium" | diff - err

# A warning comes after all of the sheet, even if the two streams go to one place.
cp "$(dirname "$0")"/../example/runners.csv .
echo 'Spare,45:00:00,31' >> courses.csv
"$PROGRAM" courses.csv runners.csv > out 2> err
echo "punchcheck: warning: Spare: the time limit is 45:00:00; write 45 minutes as 0:45:00" | diff - err
"$PROGRAM" courses.csv runners.csv > both 2>&1
cat out err | diff - both
