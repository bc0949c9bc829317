# Notes

## Open questions about the spec

1. **Can a revision number mean two figures?** If Ann and Bob both send rev 2, Ann's is taken and
   Bob's is a conflict. If Bob then sends rev 3 on base 2, he may mean his own rev 2, but the number
   matches, so it replaces Ann's, as the spec says. His first conflict stays listed.
2. **Where does an item's trade come from?** Emails don't give one, so it's the part of the code
   before the hyphen: CONC-010 is in CONC.
3. **What's the total of a trade with several units?** It has one total for each unit. Nothing is
   converted, not even kg to t.
4. **Do surveyors write the smallest parts, or the unit?** The unit: `12.5 m` is kept as 12,500
   thousandths, and `12 m` is twelve metres. The spec names no units, so README.md lists ours.
5. **May a revision change an item's unit?** Yes, if its base matches. The history shows both.
6. **When is a conflict settled?** The spec doesn't say, so it's always listed.

## Rules that must always hold

1. A figure is replaced only by a revision that was measured against it.
2. A revision that was measured against any other figure changes nothing, and is listed as a
   conflict that names both surveyors.
3. An item's revision number only grows, and its history never loses a figure.
4. No quantity is rounded, and a trade's total is exactly the sum of its items.
5. Reading the same mailbox twice gives the same bill, and an email that's in it twice counts once.
6. No measurement goes missing in silence: it's in an item's history, or listed as a conflict, or
   listed as not used, with the reason.
