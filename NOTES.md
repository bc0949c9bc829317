# Notes

## Open questions about the spec

1. **Can a revision number mean two figures?** If Ann and Bob both send rev 2, Ann's is taken and
   Bob's is a conflict. If Bob then sends rev 3 on base 2, he may mean his own rev 2, but the number
   matches, so it replaces Ann's, as the spec says. His first conflict stays listed.
2. **Where does an item's trade come from?** Emails don't give one, so it's the part of the code
   before the hyphen: CONC-010 is in CONC.
3. **What's the total of a trade with several units?** It has one total for each unit. Nothing is
   converted, not even kg to t.
4. **Do surveyors write the smallest parts, or the unit?** The unit: `12.5 m` is kept as 12,500
   thousandths, and `12 m` is twelve metres. The spec names no units, so README.md lists ours.
5. **May a revision change an item's unit?** Yes, if its base matches. The history shows both.
6. **When is a conflict settled?** The spec doesn't say, so it's always listed.
7. **Can a picture hold a measurement?** One that's beside item lines is taken for a site photo or a
   logo, and isn't listed, or most bills would end with a warning. So a photographed dimension sheet
   that's sent with typed lines passes without a word.
8. **Do surveyors' mail programs use other languages?** Only English headings mark an earlier email.
   Below "Von: ... Gesendet: ...", with no `>`, a repeated line counts as the replier's own.
9. **Should a draft, or mail in Gmail's Trash or Spam, be used?** It is, if it's in the file. Only
   the mailbox's own mark for a deleted email is heeded.
10. **Should wrapped lines be joined?** They aren't. If a sentence such as "don't use ..." wraps so
    that a whole measurement is alone on a line, it's applied.
11. **Should a deleted copy of an email that was used be listed?** It is, so the exit code is 1
    until the mailbox is compacted.

## Rules that must always hold

1. A figure is replaced only by a revision that was measured against it.
2. A revision that was measured against any other figure changes nothing, and is listed as a
   conflict that names both surveyors.
3. An item's revision number only grows, and its history never loses a figure.
4. No quantity is rounded, and a trade's total is exactly the sum of its items.
5. Reading the same mailbox twice gives the same bill, and an email that's in it twice counts once.
6. No measurement goes missing in silence: it's in an item's history, or listed as a conflict, or
   listed as not used, with the reason.

## Other rules that a user would notice

- Emails are applied in file order, whatever their dates, and each line stands or falls alone.
- A revision that arrives before its base is a conflict, and stays one. It can be sent again.
- A revision of an item that has no figure, on a base other than 0, is a conflict with one surveyor.
- A revision on the right base whose own number isn't higher is listed as not used. Numbers may skip.
- An email is a copy if its Message-ID, Date, sender and item lines match an earlier one's, and the
  same parts of it are unreadable. If some are, and it has no Message-ID, its body has to match too.
- The same line in a new email is a new revision, so it conflicts with its own first sending if that
  was taken.
- A quoted line is never applied. That's one after `>`, or below the start of a forwarded or original
  message. It's listed as not used unless an earlier email has it.
- Such a message starts at a title like "Original Message", at "On ... wrote:" unless `>` follows,
  or at a `From:` line with an address, with `Date:` next, or with `Sent:` or `Subject:` soon after.
- A line in the wrong form is listed as not used if it begins with a code and a number, or has any
  two of a code, an amount with a unit, a `rev` number and a `base` number. Anything else is prose.
- A figure that's spread over lines of prose, as a table's cells are, is listed as not used.
- Only an email's plain text is applied. HTML is listed if it has no plain text version.
- A figure that the plain text lacks is listed as not used, even if it's mistyped, when it's in the
  subject, in another version of the text, or before or after a multipart's parts.
- For those two rules, a figure is a code and then an amount with a unit, or a code with a quantity,
  a `rev` number and a `base` number in the next 15 words. Anything looser isn't noticed.
- Attachments aren't read. Each is listed, except for a picture or a digital signature in an email
  that has item lines of its own.
- None of an email is used if it's damaged, is marked as deleted, or hasn't exactly one From address.
  The address is taken on trust.
- An email is damaged if its text has a mailbox's separator line and then a header, as when two
  emails have run together. Neither is used, since it's unknown which lines are whose.
- The last email is damaged if the mailbox ends in the middle of a line. A cut at the end of a line
  can't be told from a shorter mailbox.
- CONC-10 and CONC-010 are different items. Codes are sorted as people count, so 9 comes before 10.
- A quantity may be 0, and its item stays in the bill.
- A quantity's count of smallest parts, and a revision number, have to be below 2^63. Totals have no
  limit.
- An email is named by its place in the mailbox, and by the day in its Date field. The message
  in which a mail program keeps its own data (X-IMAP) isn't counted, unless it has something to use
  or to list.
