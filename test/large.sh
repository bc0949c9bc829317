#!/bin/sh
# Runs a mailbox far larger than a real job's: 20,000 items, each with five figures and a conflict.
set -eu

awk 'BEGIN {
  for (round = 1; round <= 6; round++) {
    for (item = 0; item < 20000; item++) {
      if (item % 5 == 0) {
        print "\nFrom x Mon Jan  4 09:00:00 2027"
        printf "From: s%d@site.example\nMessage-ID: <%d.%d@x>\n\n", round, round, item
      }
      base = round == 6 ? 1 : round - 1
      printf "T%d-%d %d.001 m3 rev %d base %d\n", item % 20, item, round, round, base
    }
  }
}' | tail -n +2 > large.mbox

"$PROGRAM" large.mbox > out
test "$(head -n 1 out)" = "Bill of quantities: 20,000 items, 20,000 conflicts, 0 not used"
test "$(grep -c '^  Total  *5001\.000  m3$' out)" = 20
test "$(grep -c '^  *was ' out)" = 80000

cat large.mbox large.mbox | "$PROGRAM" | cmp - out

# Nor does a copy of each email in the Trash change anything.
awk '{ print } /^Message-ID:/ { print "X-Gmail-Labels: Trash" }' large.mbox > trash.mbox
cat large.mbox trash.mbox | "$PROGRAM" > with_trash
cmp with_trash out

# Each round is 4,000 emails. So each item goes from 2.001 to 5.001, and has an open conflict.
awk 'BEGIN {
  print "Code,Description,Unit,Rate"
  for (item = 0; item < 20000; item++) printf "T%d-%d,\"Pad, no. %d\",m3,5\n", item % 20, item, item
}' > rates.csv

"$PROGRAM" --rates rates.csv --since 8000 large.mbox > valuation
test "$(grep -c ',m3,5\.00,2\.001,5\.001,10\.01,25\.01,15\.00,re-measure (email 2....)$' valuation)" = 20000
test "$(grep -c '^Total T[0-9]*,,,,,,10010\.00,25010\.00,15000\.00,$' valuation)" = 20
test "$(tail -n 1 valuation)" = \
  "Total,,,,,,200200.00,500200.00,300000.00,since email 8000; until email 24000; 0 not used; 0 with no rate"

cat large.mbox trash.mbox | "$PROGRAM" --rates rates.csv --since 8000 | cmp - valuation

# Those conflicts are all higher than the figures. Here they're lower, and half came by --since.
sed 's/ 6\.001 m3 / 4.001 m3 /' large.mbox > lower.mbox
"$PROGRAM" --rates rates.csv --since 22000 --undisputed lower.mbox > valuation
test "$(grep -c ',5\.001,5\.001,20\.01,20\.01,0\.00,re-measure (.*); priced at 4\.001$' valuation)" = 10000
test "$(grep -c ',5\.001,5\.001,25\.01,20\.01,-5\.00,re-measure (.*); priced at 4\.001$' valuation)" = 10000
test "$(tail -n 1 valuation)" = \
  "Total,,,,,,450200.00,400200.00,-50000.00,since email 22000; until email 24000; 0 not used; 0 with no rate; undisputed only"
