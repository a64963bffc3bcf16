#!/bin/sh
# Prints the CSV of 20,000 scenes over 2,000 days, where character N works on days N and 2001 - N.
set -e
awk 'BEGIN {
  for (day = 1; day <= 2000; day++) {
    print "day Day " day
    if (day == 1000) print "away 1"
    for (n = 0; n < 10; n++) print day * 10 - n " | INT. ROOM - DAY | " day ", " 2001 - day " | 1"
  }
}' > week.board
cp week.board before.board

"$PROGRAM" --cast week.board < /dev/null > cast.csv
cmp week.board before.board
test "$(grep -c '' cast.csv)" = 2001
grep -q '^1,cast 1,SW,H,.*,H,X,H,.*,H,WF,2,1997,0$' cast.csv
grep -q '^1000,cast 1000,,*SW,WF,,*2,0,0$' cast.csv
