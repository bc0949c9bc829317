# boq

On a building job, surveyors measure items of work and email their figures to the quantity surveyor.
This program reads those emails and prints the current *bill of quantities*, which lists each item
under its trade with its latest figure and its history. It points out where two surveyors' figures
conflict, so that someone can re-measure. Given rates, it also prices the bill for a valuation.

## What surveyors write

A surveyor writes one *item line* for each item, in the plain text of an email. Other text can go
above and below, and capitals make no difference.

    CONC-010 13.125 m3 rev 2 base 1

That says that item CONC-010 is now 13.125 cubic metres. It's revision 2 of the item's figure, and
it was measured against revision 1.

- The code is a trade, a hyphen and a number, such as `CONC-010` or `E10-2.1A`.
- The quantity has no sign and no commas. `m`, `m2`, `m3`, `l`, `kg` and `t` take up to three
  decimal places, `hr` takes two, and `nr` and `item` take none. A finer one is refused, and isn't
  rounded.
- `rev` is this revision's number, and `base` is the one that it was measured against. An item's
  first figure has `base 0`. A line isn't applied unless its `rev` is higher than its `base`.

A revision replaces an item's figure only if its base is that figure's revision. With any other base
it's a *conflict*, so the figure stays and both surveyors are named.

## Making the bill

Keep the emails in one mbox file, oldest first. To build the program and run it on the sample
mailbox, type this in the project's top folder:

    stet build
    tmp/main examples/site.mbox

The second command prints:

    Bill of quantities: 4 items, 1 conflict, 0 not used

    Trade CONC
      CONC-010   13.125  m3  rev 2, from bob@site.example (email 2, 2027-01-05)
                             was 12.500 m3 at rev 1, from ann@site.example (email 1, 2027-01-04)
      CONC-020    4.250  m3  rev 1, from ann@site.example (email 1, 2027-01-04)
      CONC-030  860.000  kg  rev 1, from ann@site.example (email 1, 2027-01-04)
      Total      17.375  m3
      Total     860.000  kg

    Trade JOIN
      JOIN-100  16  nr  rev 2, from cy@site.example (email 3, 2027-01-06)
                        was 14 nr at rev 1, from ann@site.example (email 1, 2027-01-04)
      Total     16  nr

    Conflicts
      CONC-010 12.900 m3 rev 2 base 1, from cy@site.example (email 3, 2027-01-06)
        The figure then was 13.125 m3 at rev 2, from bob@site.example (email 2, 2027-01-05).

Bob and Cy both revised Ann's figure for CONC-010. Bob's email came first, so his figure is in the
bill and Cy's is a conflict.

The program only reads the mailbox, and never changes it. If you name no file, or `-`, it reads
standard input. Anything that can't be used is listed at the end under "Not used", with the reason.

Emails are numbered by their place in the mailbox, as the bill shows, whatever their dates. To see
the bill as it stood earlier, add `--until N`, which reads the mailbox as if it ended after email N.

| Exit code | Meaning |
|-|-|
| 0 | The bill or the valuation is printed, with any conflicts. |
| 1 | It's printed, but something wasn't used or has no rate, so figures may be missing. |
| 2 | Nothing is printed, as the command line or the rates are wrong, or a file can't be read. |
| 3 | It couldn't be written in full. |

## What isn't applied

Attachments aren't read, and any part with a file name is one, even if it comes first or alone.

An email that's *marked* as deleted, spam or a draft isn't used. The mark can be the mailbox's own
flag for deleted or draft, or Gmail's label Trash, Bin, Spam, Draft or Drafts. A junk flag doesn't
count. A marked email is listed if it has item lines, unless it's a copy of an earlier email.

A reply or a forward may repeat an earlier email. Its lines aren't applied if they come after `>`,
or below one of these headings:

- "Original Message", "Forwarded message" or "Begin forwarded message", alone on a line.
- A `From:` line that has an email address, or `Date:` next, or `Sent:` or `Subject:` soon after.
- "On ... wrote:", on up to three lines.
- A line with an email address that isn't quoted and ends in "wrote", apart from a colon, dashes and
  spaces, such as `Ann Lee <ann@site.example> wrote:`.
- A line with an email address that begins and ends with `>>>`.

If `>` follows one of the last three, only the lines with `>` are quoted, and the sender may write
more below. A heading never runs across an item line.

## Making a valuation

A *valuation* prices the bill, and shows how much that has changed since the previous one. This
command makes one from the sample's rates, where the previous valuation ended after email 1:

    tmp/main --rates examples/rates.csv --since 1 examples/site.mbox

It prints CSV for a spreadsheet, in place of the bill:

    Code,Description,Unit,Rate,Previous quantity,Quantity,Previous amount,Amount,Change,Note
    CONC-010,Slab,m3,142.50,12.500,13.125,1781.25,1870.31,89.06,re-measure (email 3)
    CONC-020,"Pads, grid A",m3,150.00,4.250,4.250,637.50,637.50,0.00,
    CONC-030,Rebar,kg,1.15,860.000,860.000,989.00,989.00,0.00,
    Total CONC,,,,,,3407.75,3496.81,89.06,
    JOIN-100,Door,nr,310.00,14,16,4340.00,4960.00,620.00,
    Total JOIN,,,,,,4340.00,4960.00,620.00,
    Total,,,,,,7747.75,8456.81,709.06,since email 1; until email 3; 0 not used; 0 with no rate

A *cut-off* is the number of the last email that a valuation covers. `--since` is the previous
valuation's cut-off, or else 0. `--until` is this one's, or else the last email that isn't passed
over as a copy. The last row gives both, so next month's is `--since 3`. Neither can be above the
mailbox's count of emails, and `--since` can't be above `--until`.

**Earlier valuations aren't stored.** They're worked out again from today's rates and mailbox. So
changing a rate, or removing, reordering or marking old mail, changes earlier valuations, and
"Previous amount" may no longer be what was paid. Keep the files that you've issued.

- Every item has a row. Previous quantity is its figure after email `--since`, or zero. If its unit
  has changed since then, it has a row for the old unit and then one for the new.
- Each amount is quantity times rate, rounded to the nearest penny, half up. Totals add up those
  rounded amounts, and money has no limit.
- A row with no rate is noted "no rate", and adds nothing to the totals.
- A conflict is *open* until a later line is accepted for its item with a rev above the conflict's
  base. The item is still priced, and its last row is noted "re-measure", with the email of the
  earliest. If it has no figure, its row has just its code and that note.
- The last row counts the rows with no rate, and the bill's "Not used" entries. To see those, run
  it again with the same `--until`, and no `--rates` or `--since`.

The rates are UTF-8 CSV, as a spreadsheet saves it. This is examples/rates.csv:

    Code,Description,Unit,Rate
    CONC-010,Slab,m3,142.5
    CONC-020,"Pads, grid A",m3,150
    CONC-030,Rebar,kg,1.15
    JOIN-100,Door,nr,310.00

Codes and units are written as in item lines, and a rate is digits with up to two decimal places. It
prices only that code in that unit. Empty rows and unneeded rates are ignored. A bad row, or a
second for one code and unit, gives exit code 2, and its line is named.

## Paying only what's undisputed

Add `--undisputed` to hold back what the surveyors disagree about:

    tmp/main --rates examples/rates.csv --since 1 --undisputed examples/site.mbox

That prices an item that's noted "re-measure" at the lowest of its figure and the quantities in its
open conflicts. Only conflicts in the same unit as its figure count.

    Code,Description,Unit,Rate,Previous quantity,Quantity,Previous amount,Amount,Change,Note
    CONC-010,Slab,m3,142.50,12.500,13.125,1781.25,1838.25,57.00,re-measure (email 3); priced at 12.900
    CONC-020,"Pads, grid A",m3,150.00,4.250,4.250,637.50,637.50,0.00,
    CONC-030,Rebar,kg,1.15,860.000,860.000,989.00,989.00,0.00,
    Total CONC,,,,,,3407.75,3464.75,57.00,
    JOIN-100,Door,nr,310.00,14,16,4340.00,4960.00,620.00,
    Total JOIN,,,,,,4340.00,4960.00,620.00,
    Total,,,,,,7747.75,8424.75,677.00,since email 1; until email 3; 0 not used; 0 with no rate; undisputed only

- Quantity is still the bill's figure. If the item is priced at less, its note ends "priced at",
  with that quantity. The email that it names is still the earliest open conflict's.
- Previous amount is what was undisputed after email `--since`, so it can be less than Previous
  quantity times the rate. What was held back then comes into Change once it's settled.
- The last row's note always ends "undisputed only". The option needs `--rates`.

**Keep to one kind of valuation.** Previous amount is worked out as if the previous one was of the
same kind. So when you start or stop using `--undisputed`, it may not be what was paid. For that
month, take the Amount that you last issued from the new Amount, in place of using Change.

## Limits

- A base is only a number. If Ann and Bob both send rev 2, Ann's is taken and Bob's is a conflict.
  If Bob then sends rev 3 on base 2, it replaces Ann's figure, though he may have meant his own.
- A picture beside item lines isn't listed, so a photographed dimension sheet that's sent with typed
  lines passes without a word.
- Only the headings above mark an earlier email. Under any other, such as "Von: ... Gesendet: ...",
  a repeated line with no `>` counts as the replier's own.
- Wrapped lines aren't joined. If a sentence such as "don't use ..." wraps so that a whole
  measurement is alone on a line, it's applied.
- A mailbox that's cut exactly at a line's end isn't noticed. If it's cut in the middle of a line
  and more mail is added, the two emails are listed as one, and neither is used. Such a cut can be
  missed if the second has no From field, or if just its separator lacks a proper date.
- Loose wording, such as "A-1 is now 14", isn't noticed.
- A pasted table or a labelled list may go unnoticed.
- Sent mail is billed, so leave your own out of the mailbox.
- A copy with a respelled Date or sender counts twice.
- The mailbox must be oldest first, with proper separators.
- A mistyped high base stays open, as a conflict, until a rev above it is accepted.
- A line of text such as "From 10:30 on 4 Jan 2027 ..." is taken for the start of a new email,
  unless the mail program escaped it. That's listed as an email from an unknown sender, so look for
  the figure in the email before it.
- New mail at the end doesn't change a valuation with `--until`, unless it moves the end of an old
  email. That takes a mailbox that was cut in the middle of a line, or a wrong Content-Length field.

## What's proved, and what's tested

The proofs cover the middle of the job. They start from what was found in each email and in the
rates, and stop before the results are laid out as text. **Reading and printing are only tested.**
So it's proved that no item line goes missing once it's found, but not that it's found. Nor do the
proofs rule out a crash, or running out of memory.

**Proved of the bill.** src/rules.stet states what it has to be, and src/harms.stet what must never
happen.

- Emails are taken once each, in order, to the end or to `--until`. One is passed over only if it's
  a copy of an earlier one, or is a mail program's own data with nothing found in it. The first
  unmarked copy of an email with item lines is never passed over.
- A revision replaces a figure exactly when its base is that figure's revision and its own number is
  higher. The old figure stays in the history, and no other item changes.
- With any other base, the figure stays, and a conflict is recorded with both figures and their
  senders.
- No figure is made up. Each one in a history or a conflict is an unquoted item line of the email
  that it names, with that line's quantity, unit and revision, and that email's sender.
- Each unquoted item line of an unmarked email with a sender goes into a history, a conflict or "Not
  used". A well-written one is only "Not used" if its rev isn't above its base.
- A quoted line, a marked email and an email with no sender never change a figure or cause a
  conflict.
- If an email with item lines is marked or has no sender, it or a copy of it goes into "Not used",
  or else an unmarked copy is used.
- Anything that the program notices it can't read, such as an attachment, goes into "Not used".
- Going through the same emails a second time changes nothing. Nor does a marked copy of any email
  at the end of the mailbox.
- More emails never lower an item's revision number, or take anything out of a history, the
  conflicts or "Not used".
- A bill's exit code is 0 only if "Not used" is empty and the bill was written.

**Proved of quantities and totals:**

- A quantity that's read from an item line is exactly the number that was written. A number in the
  right form is refused only if it's finer than its unit allows, or too large.
- A quantity, or a total of quantities, is turned into text exactly, with all of its unit's places.
- Each item is under its own trade, once. A trade has one total for each unit that its items have,
  and no other. That total is exactly the sum of their current figures in that unit.

**Proved of a valuation.** src/valuation_rules.stet states what it has to be, and
src/valuation_harms.stet what must never happen.

- Each item of the bill is under its own trade, once, with a row for each unit that it has at the
  two cut-offs. Its quantities are exactly those of the bills that end at those emails.
- A row is priced if there's a rate for its code and unit, and not otherwise. Each amount is a
  quantity times that rate, to the nearest penny, half up. Without `--undisputed`, that quantity is
  the whole figure.
- With `--undisputed`, an item's Amount is for the lowest of its figure and its open conflicts in
  that unit.
- Each total is exactly the sum of its rows. The last row's two counts are exactly the number of
  entries in "Not used", and of rows with no rate.
- Back-to-back valuations add up, for each item, each trade and the job. From email 0, Previous
  amount is zero. After that, it's exactly the Amount of the valuation that ended at `--since`. This
  holds only if the rates and the old emails haven't changed, and both or neither are
  `--undisputed`. The program can't check any of those.
- No email after `--until` goes into it. The default `--until` is the last email that isn't passed
  over, and stopping there gives the same bill.
- The exit code is 0 only if both counts are zero and it was written, and 2 only if nothing was
  printed.

**The rest is only tested:**

- The mailbox is opened, split into emails and decoded, and each one's sender, date and mark are
  found.
- The program notices that the mailbox is cut short, that two emails have run together, or that a
  line of text was taken for the start of an email.
- Item lines are found and told from prose and from quotes, and each one that's well written is
  accepted.
- Codes, units and the rates are read correctly, and each unit has the right number of places.
- An email's own text is told from its attachments, and what wasn't read is noticed. NOTES.md says
  what's passed over on purpose.
- Two copies of an email are read as the same, whatever their marks, and two different emails
  aren't.
- New mail at the end leaves the earlier emails as they were.
- The right items are noted "re-measure", each with the right email, and an item with a conflict and
  no figure gets a row.
- Every figure, conflict, "Not used" entry and row is printed, with each number in its place. Their
  order, wording and notes are right, and so is the way that money is written.

The tests compare the whole report and both kinds of valuation with a plain model, on generated
mailboxes. Other tests nest an email's parts in many ways, and cut mailboxes, run emails together or
give them false separators. A script runs 120,000 item lines and 20,000 rates through the built
program.

To check all of this, run `stet prove --thorough` and then `stet test --thorough --scripts`. Each
.tests file in src/ is named for its subject, and what they share is in src/helpers/.
