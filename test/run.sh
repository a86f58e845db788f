#!/bin/sh
# Tests the output and exit codes of the built program, $PROGRAM. It runs in an empty folder.
set -eu

mkdir tour
cp "$(dirname "$0")"/../example/*.csv tour
"$PROGRAM" tour amend --today 2027-03-01 > out
test "$(grep -c '^Wrote' out)" = 8
grep -qF '张伟 (T01, M) + 李娜 (T02, F) + 张小雨 (T03, F, child)' tour/letters/kunming-00-list.txt

# Runs `amend` on the example with one sheet changed by sed, and expects these words in its refusal.
refused() {
  rm -rf slip before
  cp -R tour slip
  sed "$3" "tour/$2" > "slip/$2"
  cp -R slip before
  code=0
  "$PROGRAM" slip amend --today "$1" 2> err || code=$?
  test "$code" = 1
  grep -qF "$4" err
  diff -r before slip
}

refused 2027-03-02 hotels.csv 's/大理洱海客栈,YN0401-DL/苍山酒店,CS1/' '"大理洱海客栈", and hotels.csv now calls it "苍山酒店"'
refused 2027-04-02 hotels.csv '/^zhongdian/,$d' 'zhongdian has a room booked for the night of 2027-04-09'
refused 2027-03-20 hotels.csv 's/^dali/erhai/' 'add --drop dali if'
refused 2027-03-02 hotels.csv 's/2027-04-12/2207-04-12/' 'line 9: this row has 65744 nights'
refused 2027-03-29 travelers.csv '/^T/d' 'no row for 10 of 10 travelers'
"$PROGRAM" tour amend --today 2027-03-20 > out
refused 2026-03-21 travelers.csv '/^T0[57]/d' "2026-03-21, is before the last amend's, 2027-03-20"

grep -v -e '^T05' -e '^T07' tour/travelers.csv > rest
mv rest tour/travelers.csv
"$PROGRAM" tour amend --today 2027-03-20 > out
# Two half rooms at 480 in Kunming and at 360 in Shaxi, and half of two nights at 420 in Dali.
grep -qF 'Extra cost for the operator: 1,260.00 yuan' out

code=0
"$PROGRAM" missing amend 2> err || code=$?
test "$code" = 2
grep -qF 'no such file or folder' err
