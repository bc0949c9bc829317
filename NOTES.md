# Notes

## Open questions about the spec

None.

## Rules that must always hold

1. A figure is replaced only by a revision that was measured against it.
2. A revision that was measured against any other figure changes nothing, and is listed as a
   conflict that names both surveyors.
3. An item's revision number only grows, and its history never loses a figure.
4. No quantity is rounded, and a trade's total is exactly the sum of its items.
5. Reading the same mailbox twice gives the same bill, and an email that's in it twice counts once.
6. No measurement goes missing in silence: it's in an item's history, or listed as a conflict, or
   listed as not used, with the reason.
7. An email that's marked as deleted, spam or a draft never changes a figure or causes a conflict.
8. Adding a marked copy of any email at the end of the mailbox changes nothing in the report or the
   exit code.
9. With the same rates, the changes in back-to-back valuations from email 0 add up exactly to the
   last one's amounts, for each item, each trade and the job, if all or none are `--undisputed`.
10. A valuation's quantities are exactly the bill's at each cut-off, and each total is exactly the
    sum of its rows.
11. New mail at the end never changes a valuation that was made with `--until`, unless it moves the
    end of an old email, as README.md's limits say.
12. With `--undisputed`, an item's Amount is never for more than its figure, or for more than any of
    its open conflicts in that unit.
13. An attachment never changes a figure or causes a conflict.
14. Emails that have run together are listed, and change no figure.

## Other rules that a user would notice

- Emails are applied in file order, whatever their dates, and each line stands or falls alone.
- A base is only a number. If Ann's rev 2 is taken and Bob's is a conflict, his rev 3 on base 2
  still replaces hers.
- A conflict stays on record, whatever comes after it.
- An item's trade is the part of its code before the hyphen: CONC-010 is in CONC.
- A trade has one total for each unit. Nothing is converted, not even kg to t.
- A quantity is written in its unit, not in smallest parts: `12 m` is twelve metres.
- A revision may change an item's unit, if its base matches. The history shows both.
- A revision that arrives before its base is a conflict, and stays one. It can be sent again.
- A revision of an item that has no figure, on a base other than 0, is a conflict with one surveyor.
- A revision on the right base whose own number isn't higher is listed as not used. Numbers may
  skip.
- An email is a copy if its Message-ID, Date, sender and item lines match an earlier one's, and the
  same parts of it are unreadable. If some are, and it has no Message-ID, its body has to match too.
- Marks don't count in telling a copy. A marked copy of any earlier email is passed over. If the
  marked one comes first, it's listed, and the first unmarked copy is used in its own place. With no
  item lines, that one is passed over too.
- The same line in a new email is a new revision, so it conflicts with its own first sending if that
  was taken.
- A quoted line is never applied. That's one after `>`, or below the start of a forwarded or
  original message. It's listed as not used unless an earlier email has it.
- Such a message starts at one of the headings that README.md lists. In those, "wrote" is a whole
  word in small letters, and "soon after" is within six lines that aren't blank.
- In a heading, an address has something on both sides of its @, and the last part of its domain
  begins with a letter. So `A @ level 2` and `T12@200` aren't addresses.
- An item line is never inside a heading, even if it's mistyped. But a line that ends in "wrote" or
  `>>>` may name an item if it gives no figure, and a `From:` line with an address, or the `Date:`,
  `Sent:` or `Subject:` that completes a heading, may say anything.
- Invisible characters, such as U+FEFF, are ignored at the ends of a line and around its `>` marks.
- Wrapped lines aren't joined, so a measurement that wrapping leaves alone on a line is applied.
- A line in the wrong form is listed as not used if it begins with a code and a number, or has any
  two of a code, an amount with a unit, a `rev` number and a `base` number. Anything else is prose.
- A figure that's spread over lines of prose, as a table's cells are, is listed as not used.
- Only an email's plain text is applied. HTML is listed if it has no plain text version.
- A figure that the plain text lacks is listed as not used, even if it's mistyped, when it's in the
  subject, in another version of the text, or before or after a multipart's parts.
- For those two rules, a figure is a code and then an amount with a unit, or a code with a quantity,
  a `rev` number and a `base` number in the next 15 words. Anything looser isn't noticed.
- Attachments aren't read. Each is listed, except for a picture or a digital signature in an email
  that has item lines of its own. That goes for a photographed dimension sheet too.
- A part with a file name is an attachment wherever it comes, even alone, and so is all that's
  inside it. An empty name doesn't count. One that can't be shown does, and its type is listed.
- None of an email is used if it's damaged, is marked, or hasn't exactly one From address. The
  address is taken on trust.
- Whatever is taken for an email and has no From field is listed even with no item lines, since it
  may begin at a line of text like "From 10:30 on 4 Jan 2027 ...". A damaged one is listed just
  once.
- If a separator has no proper date and no From field follows, it has to match for that to be a
  copy. If one does follow, a figure on the separator is listed as one in the subject is.
- An email is marked if the mailbox's own flags say that it's deleted or a draft, or if
  X-Gmail-Labels has Trash, Bin, Spam, Draft or Drafts. Labels are parted by commas, and match
  whole, in any case, apart from spaces around them.
- A marked email keeps its number. If it has item lines, it's listed once as "The whole email", as
  deleted (which covers Trash and Bin), or else as spam, or else as a draft, whatever its From
  field. Its attachments and other unread parts are listed as any email's are.
- Two emails have run together if a line ends with a mailbox's separator, even just "From ", and a
  header with a From field follows. They count as one damaged email, and neither is used, since it's
  unknown which lines are whose. To be a copy of another, such an email's body has to match too.
- The second needs no From field if its separator has a proper date and begins in mid-word.
- A cut in a separator may leave a line that isn't one. Then the email above is part of the damage,
  or if there's none, the file isn't a mailbox.
- In a header, "From" with no proper date after it is the field's own words, as in "Subject: From
  10:30 on 4 Jan 2027". That's unless it's in mid-word, has only a space after it or is like the
  email's own separator, or there are two From fields. X-Mailbox-Line may hold any separator.
- A separator in an attachment is only damage if the boundary that ends the attachment is declared
  after it. If the file is the whole email, it's damage if it's in the middle of a line.
- The last email is damaged if the mailbox ends in the middle of a line. A cut at the end of a line
  can't be told from a shorter mailbox.
- CONC-10 and CONC-010 are different items. A trade's items are sorted as people count, so 9 comes
  before 10. Trades are in order of spelling, so E10 comes before E9.
- A quantity may be 0, and its item stays in the bill.
- A quantity's count of smallest parts, and a revision number, have to be below 2^63. Totals have no
  limit.
- An email is named by its place in the mailbox, and by the day in its Date field. The message
  in which a mail program keeps its own data (X-IMAP) needs no From field. It isn't counted, unless
  it has something to use or to list.
- A copy has a number as any email does, so a cut-off may name one, even at the end of the mailbox.
  So rules 5 and 8 are about cut-offs that the mailbox already has. The default `--until` stops
  short of copies at the end, and `--since` can't then be above it.
- A mailbox that's cut is still valued. Its damaged last email counts as not used.
- Nothing after email `--until` is decoded, listed or counted.
- In the rates, rows with only empty fields are skipped even above the first row. That row has to be
  spelled exactly, and every other has exactly four fields.
- Fields aren't trimmed, so a space around a code, a unit or a rate makes a bad row. So does a rate
  that's empty, or is like `.5`, `5.` or `1.500`. A rate may be 0.
- A rate that isn't needed is still checked, and can't be given twice.
- A mistake in the rates is named by its line in the file, which counts empty lines and line breaks
  in quotes. A bad row that's over several lines is named by its first, unless it isn't valid CSV.
- A description is printed as it's written, with any line breaks.
- Only the units at the two cut-offs count, so an item that changes its unit and changes back has
  one row. Each of an item's two rows has its own rate, or counts as a row with no rate.
- A later line in the same email can close a conflict. A figure that was there before it never does.
- The row of an item that has a conflict and no figure is in order of code with the rest. It doesn't
  count as a row with no rate, and its trade has a total even if it has no other row.
- With `--undisputed`, Previous amount is the Amount that such a valuation gave at `--since`: by the
  figure then, its unit then and the conflicts that were open then. That goes for an old unit's row
  too. "priced at" is only about Amount: Previous amount has no note of its own.
- The previous valuation is taken to be of the same kind, and no option says otherwise. README.md's
  warning about switching kinds is enough.
- "priced at" depends on the quantity, so it's noted even if the Amount is the same, as at a rate of
  0.
