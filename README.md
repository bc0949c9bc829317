# boq

Builds a bill of quantities from a mailbox of surveyors' measurement emails. A revision replaces an
item's figure only if it was measured against that figure. Otherwise it's listed as a conflict, with
both surveyors, so that someone can re-measure.

    stet build
    tmp/main examples/site.mbox

That prints:

    Bill of quantities: 4 items, 1 conflict, 0 not used

    Trade CONC
      CONC-010   13.125  m3  rev 2, from bob@site.example (email 2, 2027-01-05)
                             was 12.500 m3 at rev 1, from ann@site.example (email 1, 2027-01-04)
      CONC-020    4.250  m3  rev 1, from ann@site.example (email 1, 2027-01-04)
      CONC-030  860.000  kg  rev 1, from ann@site.example (email 1, 2027-01-04)
      Total      17.375  m3
      Total     860.000  kg

    Trade JOIN
      JOIN-100  16  nr  rev 2, from cy@site.example (email 3, 2027-01-06)
                        was 14 nr at rev 1, from ann@site.example (email 1, 2027-01-04)
      Total     16  nr

    Conflicts
      CONC-010 12.900 m3 rev 2 base 1, from cy@site.example (email 3, 2027-01-06)
        The figure then was 13.125 m3 at rev 2, from bob@site.example (email 2, 2027-01-05).

The mailbox is an mbox file, which is only read. With no file, or `-`, it's standard input. Anything
that can't be used is listed at the end under "Not used", with the reason.

| Exit code | Meaning |
|-|-|
| 0 | The bill is printed, with any conflicts |
| 1 | The bill is printed, but something wasn't used, so figures may be missing |
| 2 | The command line is wrong, or the mailbox can't be read |
| 3 | The bill couldn't be written in full |

## What surveyors write

One line for each item, in the plain text of an email, in any case. Other text can go around them.

    CONC-010 13.125 m3 rev 2 base 1

- The code is a trade, a hyphen and a number, such as `CONC-010` or `E10-2.1A`.
- The quantity has no sign and no commas. `m`, `m2`, `m3`, `l`, `kg` and `t` take up to three decimal
  places, `hr` takes two, and `nr` and `item` take none. A finer one is refused, and isn't rounded.
- `rev` is this revision's number, and `base` is the one that it was measured against. An item's
  first figure has `base 0`.

## What's proved, and what's tested

Proved, for emails whose lines have been read:

- A revision replaces a figure exactly when its base is that figure's revision and its own number is
  higher. The old figure stays in the history, and no other item changes.
- With any other base, the figure stays, and a conflict is recorded with both figures and their
  senders.
- An item's revision number only grows.
- Each item is under its own trade, once, and each total is exactly the sum of that trade's current
  figures in that unit.
- Going through the same emails a second time changes nothing, and nor does a quoted line change a
  figure or cause a conflict.
- Each unquoted item line of a new email adds one entry: a figure, a conflict or a "Not used".

Only tested: reading the mailbox and its emails, recognizing a copy of an email, finding and reading
item lines and their quantities, passing each line and its sender on to the bill, and printing. The
whole report is compared with a plain model on generated mailboxes, and a script runs 120,000 item
lines through the built program.
