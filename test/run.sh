#!/bin/sh
# Tests the output and exit codes of the built program, $PROGRAM. It runs in an empty folder.
set -eu

mkdir tour
cp "$(dirname "$0")"/../example/*.csv tour
"$PROGRAM" tour amend --today 2027-03-01 > out
test "$(grep -c '^Wrote' out)" = 8
grep -qF '张伟 (T01, M) + 李娜 (T02, F) + 张小雨 (T03, F, child)' tour/letters/kunming-00-list.txt

grep -v -e '^T05' -e '^T07' tour/travelers.csv > rest
mv rest tour/travelers.csv
"$PROGRAM" tour amend --today 2027-03-20 > out
# Two half rooms at 480 in Kunming and at 360 in Shaxi, and half of two nights at 420 in Dali.
grep -qF 'Extra cost for the operator: 1,260.00 yuan' out

code=0
"$PROGRAM" missing amend 2> err || code=$?
test "$code" = 2
grep -qF 'no such file or folder' err
