# Notes

## Open questions about the spec

- Should the body always have to match, for emails that have run together to be a copy? Today it
  needn't if the second email only shows once the text is decoded, as from base64, and the first has
  a Message-ID. Two of those with the same Message-ID, Date and sender are then listed as one. No
  figure changes, and the exit code is still 1.

## Rules that must always hold

1. A figure is replaced only by a revision that was measured against it.
2. A revision that was measured against any other figure changes nothing, and is listed as a
   conflict that names both surveyors.
3. An item's revision number only grows, and its history never loses a figure.
4. No quantity is rounded, and a trade's total is exactly the sum of its items.
5. Reading the same mailbox twice gives the same bill, and an email that's in it twice counts once.
6. No measurement goes missing in silence: it's in an item's history, or listed as a conflict, or
   listed as not used, with the reason.
7. An email that's marked as deleted, spam or a draft never changes a figure or causes a conflict.
8. Adding a marked copy of any email at the end of the mailbox changes nothing in the report or the
   exit code.
9. With the same rates, the changes in back-to-back valuations from email 0 add up exactly to the
   last one's amounts, for each item, each trade and the job, if all or none are `--undisputed`.
10. A valuation's quantities are exactly the bill's at each cut-off, and each total is exactly the
    sum of its rows.
11. New mail at the end never changes a valuation that was made with `--until`, unless it moves the
    end of an old email, as README.md's limits say.
12. With `--undisputed`, an item's Amount is never for more than its figure, or for more than any of
    its open conflicts in that unit.
13. An attachment never changes a figure or causes a conflict.
14. Emails that have run together are listed, and change no figure, unless the cut is one of the two
    that can be missed, as README.md's limits say.

## Other rules that a user would notice

### Revisions and the bill

- Each item line stands or falls alone. Lines are applied in order, whatever their emails' dates.
- A revision that arrives before its base is a conflict, and stays one, but it can be sent again. If
  its item has no figure yet, the conflict names one surveyor.
- Revision numbers may skip, and a revision may change an item's unit. The history shows both units.
- A quantity may be 0, and its item stays in the bill.
- A quantity's count of smallest parts, and a revision number, have to be below 2^63. Totals have no
  limit, and convert nothing, not even kg to t.
- CONC-10 and CONC-010 are different items. A trade's items are sorted as people count, so 9 comes
  before 10. Trades are in order of spelling, so E10 comes before E9.

### Finding figures

- A line in the wrong form is listed as not used if it begins with a code and a number, or has any
  two of a code, an amount with a unit, a `rev` number and a `base` number. Anything else is prose.
- A figure is listed as not used, even if it's mistyped, when it's spread over lines of prose, as a
  table's cells are. So is one that the plain text lacks, when it's in the subject, in another
  version of the text, or before or after a multipart's parts. A figure here is a code and then an
  amount with a unit, or a code with a quantity, a `rev` number and a `base` number in the next 15
  words.
- Invisible characters, such as U+FEFF, are ignored at the ends of a line and around its `>` marks.
- HTML is listed if it has no plain text version.
- Each attachment is listed, except for a picture or a digital signature in an email that has item
  lines of its own. All that's inside a named part is attached too. An empty name doesn't count. One
  that can't be shown does, and the part's type is listed.

### Quotes

- A quoted line is listed as not used, unless an earlier email has it.
- In the headings that README.md lists, "wrote" is a whole word in small letters, and "soon after"
  is within six lines that aren't blank. An address has something on both sides of its @, and the
  last part of its domain begins with a letter, so `A @ level 2` and `T12@200` aren't addresses. A
  mistyped item line stops a heading as a right one does. But a line that ends in "wrote" or `>>>`
  may name an item if it gives no figure, and a `From:` line with an address, or the `Date:`,
  `Sent:` or `Subject:` that completes a heading, may say anything.

### Senders, marks and copies

- An email's date is the day in its Date field. None of it is used unless it has exactly one From
  address, which is taken on trust.
- Whatever is taken for an email and has no From field is listed, even with no item lines. If it has
  one, and its separator has no proper date, a figure on that separator is listed as one in the
  subject is.
- The message in which a mail program keeps its own data (X-IMAP) needs no From field. It isn't
  counted, unless it has something to use or to list.
- Gmail's labels are in X-Gmail-Labels. They're parted by commas, and match whole, in any case,
  apart from spaces around them.
- A marked email keeps its number. If it's listed, that's once, as "The whole email", whatever its
  From field. The reason is deleted (which covers Trash and Bin), or else spam, or else a draft. Its
  attachments and other unread parts are listed as any email's are.
- An email is a copy if its Message-ID, Date, sender and item lines match an earlier one's, and the
  same parts of it are unreadable, whatever their marks. Its body has to match too if it's stored
  run together with another, or if something in it is unreadable and it has no Message-ID. If it has
  no From field, so does a separator with no proper date. A copy is passed over, except that if only
  marked ones came before, the first unmarked copy with item lines is used in its own place. The
  same line in a new email is a new revision, so it conflicts with its first sending if that was
  taken.

### Damage

- None of a damaged email is used, and it's listed just once. The rest of the mailbox is still
  billed or valued.
- A cut in the middle of a line damages the email that it's in, and any that has run together with
  it. A cut in a separator may leave a line that isn't one, and then the email above is part of the
  damage, or if there's none, the file isn't a mailbox. Two emails have run together, and count as
  one, if a line ends with a separator, even just "From ", and a header with a From field follows.
  That field isn't needed if the separator has a proper date and begins in mid-word. There are two
  exceptions:
  - In a header, "From" with no proper date after it is the field's own words, as in "Subject: From
    10:30 on 4 Jan 2027". That's unless it's in mid-word, has only a space after it or is like the
    email's own separator, or there are two From fields. X-Mailbox-Line may hold any separator.
  - In an attachment, a separator only counts if the boundary that ends the attachment is declared
    after it. If the file is the whole email, it counts if it's in the middle of a line.

### Cut-offs

- A copy has a number as any email does, so a cut-off may name one, even at the end of the mailbox.
  So rules 5 and 8 are about cut-offs that the mailbox already has. `--since` can't be above the
  default `--until` either, though that stops short of copies at the end.
- Nothing after email `--until` is decoded, listed or counted.

### Rates

- Rows with only empty fields are skipped, even above the first row. That row has to be spelled
  exactly, and every other has exactly four fields.
- Fields aren't trimmed, so a space around a code, a unit or a rate makes a bad row. So does a rate
  that's empty, or is like `.5`, `5.` or `1.500`. A rate may be 0.
- A rate that isn't needed is still checked, and can't be given twice.
- A mistake's line number counts empty lines, and line breaks in quotes. A bad row that's over
  several lines is named by its first, unless it isn't valid CSV.
- A description is printed as it's written, with any line breaks.

### Valuations

- An item that changes its unit and changes back between the cut-offs has one row. If an item has
  two, each has its own rate, or counts as a row with no rate.
- A later line in the same email can close a conflict. A figure that was there before it never does.
- The row of an item that has a conflict and no figure is in order of code with the rest. It doesn't
  count as a row with no rate, and its trade has a total even if it has no other row.
- With `--undisputed`, Previous amount goes by the figure, its unit and the open conflicts at
  `--since`, in an old unit's row too.
- "priced at" is about Amount alone, and Previous amount has no note of its own. It depends on the
  quantity, so it's noted even if the Amount is the same, as at a rate of 0.
