#!/bin/sh
# Runs a mailbox far larger than a real job's: 20,000 items, each with five figures and a conflict.
set -eu

awk 'BEGIN {
  for (round = 1; round <= 6; round++) {
    for (item = 0; item < 20000; item++) {
      if (item % 5 == 0) {
        print "\nFrom x Mon Jan  4 09:00:00 2027"
        printf "From: s%d@site.example\nMessage-ID: <%d.%d@x>\n\n", round, round, item
      }
      base = round == 6 ? 1 : round - 1
      printf "T%d-%d %d.001 m3 rev %d base %d\n", item % 20, item, round, round, base
    }
  }
}' | tail -n +2 > large.mbox

"$PROGRAM" large.mbox > out
test "$(head -n 1 out)" = "Bill of quantities: 20,000 items, 20,000 conflicts, 0 not used"
test "$(grep -c '^  Total  *5001\.000  m3$' out)" = 20
test "$(grep -c '^  *was ' out)" = 80000

cat large.mbox large.mbox | "$PROGRAM" | cmp - out

# Nor does a copy of each email in the Trash change anything.
awk '{ print } /^Message-ID:/ { print "X-Gmail-Labels: Trash" }' large.mbox > trash.mbox
cat large.mbox trash.mbox | "$PROGRAM" > with_trash
cmp with_trash out
