# Reviews

## 2027-01-07, of cfcf3b8

Two bugs, both in reading mail. None was found in the valuation or in `--undisputed`.

### What was tried

All of it was on the built program.

- 5,000 random valuations of both kinds, against a separate model: ties, changes of unit, missing
  rates, and the largest quantities. All matched.
- 20,000 mangled mailboxes. None gave a panic, and those that were read and ended with a whole line
  gave the same report when doubled.
- Emails in several encodings, cut in the middle of each line at every byte, with new mail added.
- Reply headings, pasted tables, attachments, marks, odd senders and dates, bad rates and options,
  links, pipes, a full disk, and the bill piped back in.
- Large input, such as 587 MB of photos, 9,000 parts, 200,000 lines in one email, and 200,000
  revisions of one item. The slowest took 2.2 s.

### Bug 1: after a cut, the next email's figures can go missing without a word

The mailbox was cut in the middle of Ann's header, and then Bob's email was added whole. Its last
line is `JOIN-100 14 nr rev 1 base 0` in base64.

    From ann@site.example Mon Jan  4 09:00:00 2027
    From: ann@site.example
    Content-Transfer-Encoding: 7bit
    Subject: First meaFrom bob@site.example Tue Jan  5 11:30:00 2027
    From: bob@site.example
    Content-Transfer-Encoding: base64

    Sk9JTi0xMDAgMTQgbnIgcmV2IDEgYmFzZSAwCg==

**Right answer:** an entry in "Not used", and exit code 1. Two emails have run together, and by rule
6 no measurement goes missing in silence. Before Bob's email is added, the cut does give that.

**What it did:** printed "0 items, 0 conflicts, 0 not used", and exited with 0.

Two more inputs show it, and both give "0 not used" and exit code 0:

- The cut comes before Ann's From field. Her email vanishes, and Bob's figure is shown as "email 1,
  2027-01-04", which are her number and day. If a copy of his email follows, it conflicts with his
  own figure, against rule 5. Nearly every cut before the From field was silent, and in real mail
  the fields above it can be most of the email.

      From ann@site.example Mon Jan  4 09:00:00 2027
      Date: Mon, 4 Jan 2027 09:00:00 +0000
      Received: from mx.siFrom bob@site.example Tue Jan  5 11:30:00 2027
      From: bob@site.example
      Date: Tue, 5 Jan 2027 11:30:00 +0000

      JOIN-100 14 nr rev 1 base 0

- The cut is in Ann's text, and the separators are just "From" and a space, which the mbox reader
  accepts. Bob's figure is lost.

      printf 'From \nFrom: ann@site.example\n\nMorning. FiguFrom \nFrom: bob@site.example\nContent-Transfer-Encoding: base64\n\nSk9JTi0xMDAgMTQgbnIgcmV2IDEgYmFzZSAwCg==\n' | tmp/main

### Bug 2: under some English reply headings, a repeated figure counts as the replier's own

    From ann@site.example Mon Jan  4 09:00:00 2027
    From: ann@site.example

    CONC-010 12.5 m3 rev 1 base 0

    From bob@site.example Tue Jan  5 11:30:00 2027
    From: bob@site.example

    CONC-010 13 m3 rev 2 base 1

    ---- On Mon, 04 Jan 2027 09:00:00 +0000 Ann Lee <ann@site.example> wrote ----
    CONC-010 12.5 m3 rev 1 base 0

**Right answer:** 13.000 m3 and no conflict. At a rate of 100, `--undisputed` should pay 1300.00,
as it does if the heading is "On ... wrote:". Bob only repeats Ann's line, and README.md warns only
of headings that aren't English. NOTES.md's list of headings lacks this form, but nobody would want
this answer.

**What it did:** listed a conflict of Bob with Bob, for Ann's line. `--undisputed` paid 1250.00,
noted "re-measure (email 2); priced at 12.500", and exited with 0.

These headings give the same:

    >>> Ann Lee <ann@site.example> 04/01/2027 09:00 >>>
    Ann Lee <ann@site.example> wrote:

### For the owner to decide

Each of these follows the rules as they're written, and could cost you. Each was seen, with exit
code 0.

1. **A pasted table can be lost.** A row `CONC-010 m3 13 2 1`, with the unit first and "Rev" and
   "Base" only in the column headings, is taken for prose. So is `CONC-010`, `Slab`, `13`, `m3`,
   `2`, `1` with a cell on each line. The old figure stays, with "0 not used". List them?
2. **Some thrown-away mail is billed.** That's junk by the mailbox's own flags (`X-Keywords: $Junk`,
   `X-Mozilla-Keys: junk`), mail with `Status: D` or `X-Mozilla-Status2: 00200000`, which some
   programs use for deleted, and a Trash label in another language. Should those be marks?
3. **Changing the kind of valuation loses what was held back** (question 2 in NOTES.md). With a
   figure of 13 and a conflict of 11 at a rate of 100, `--undisputed` pays 1100.00. Once 13 is
   confirmed, an ordinary valuation has Previous amount 1300.00 and Change 0.00. So 200.00 is never
   paid, and only README.md warns of it.
4. **Previous amount can be lower with no note** (question 1). In that example, a second
   `--undisputed` valuation shows Previous quantity 13.000 beside Previous amount 1100.00.
5. **A slip can hold money back for good.** `1 m3 rev 22 base 21` is a conflict until a rev above 21
   is accepted. After the sender corrects it to `13 m3 rev 2 base 1`, it's still priced at 1.000. An
   old line that's sent again in a new email also lowers the price, until the next revision.
6. **A conflict in another unit holds nothing back.** 860 kg is paid in full against 0.5 t, with
   just the note "re-measure".
7. **An item can be billed twice,** as CONC-10 and CONC-010. Should that give a warning?
8. **A reply to an email that begins with `>`.** If "On ... wrote:" is followed by that email with
   no marks added, its item lines count as the replier's own, as in bug 2.

You've accepted the limits in README.md, and they behave as it says. These two cost more now that
there's `--undisputed`: a line that's repeated under a German heading lowers the price, and a
surveyor who revises his own rejected rev 2 closes the conflict and is paid in full.

## 2027-01-07, second review, of b5cc485

Four more bugs, numbered on from the review above, and another way into its bug 1. Bugs 3 and 4 can
give a wrong figure with exit code 0. The code is as it was, so bugs 1 and 2 are still open.

### What was tried

All of it was on the built program. The valuation's sums weren't tried again.

- Text files attached in each position and with each disposition, other types of body, nested and
  related parts, uuencoded files, and odd markup in the HTML version.
- A sender's own prose that resembles a reply heading, quotes with invisible characters, copies with
  respelled headers, odd separators, and cuts inside an attachment.
- 1,500 random mailboxes, each written twice with a different mix of seven charsets, three transfer
  encodings, line endings and Content-Length. The two gave the same bill, alone and joined. So did
  adding a marked copy, or new mail after `--until`. 200 also went through a pipe in tiny pieces.
- 1,500 rates files from another CSV writer, with odd descriptions. All came back unchanged.
- A mailbox that's replaced, added to or compacted while it's read. It gave the old bill, or none
  with exit code 2.
- Large input of other shapes, such as a 192 MB email, 50,000 wrong Content-Length fields, 200,000
  conflicts on one item, 100,000 trades and a thread 700 deep. The slowest took 2.9 s.

In bugs 3 to 5, the mailbox begins with this email:

    From ann@site.example Mon Jan  4 09:00:00 2027
    From: ann@site.example

    CONC-010 12.5 m3 rev 1 base 0

### Bug 3: a text file that's attached above the email's text is billed

    From bob@site.example Tue Jan  5 11:30:00 2027
    From: bob@site.example
    Content-Type: multipart/mixed; boundary=b

    --b
    Content-Type: text/plain; name="trial.txt"
    Content-Disposition: inline; filename="trial.txt"

    CONC-010 130 m3 rev 2 base 1
    --b
    Content-Type: text/plain

    That file is only my trial run. Don't bill it.
    --b--

**Right answer:** 12.500 m3, with "The attachment trial.txt" in "Not used", and exit code 1.
README.md and NOTES.md both say that attachments aren't read, and NOTES.md that each is listed. With
the two parts in the other order, it does give that.

**What it did:** billed 130.000 m3, with "0 conflicts, 0 not used" and exit code 0. At a rate of
100, it paid 13000.00 for 1250.00, even with `--undisputed`.

It's the same with no Content-Disposition field, or if the file is the only part. If Bob's text has
`CONC-010 13 m3 rev 2 base 1`, the file's 130 is still taken, and his real figure is a conflict.

### Bug 4: a surveyor's own figure is refused as a quote, sometimes in silence

    From bob@site.example Tue Jan  5 11:30:00 2027
    From: bob@site.example

    On site today I measured:
    CONC-010 13 m3 rev 2 base 1

    On Mon, 4 Jan 2027, Ann wrote:
    CONC-010 12.5 m3 rev 1 base 0

**Right answer:** 13.000 m3, and exit code 0. By NOTES.md, Ann's message starts at "On ... wrote:",
and Bob's line is above that. It does give that if he writes "Today I measured:".

**What it did:** kept 12.500 m3, listed Bob's line as "quoted or forwarded", and exited with 1.

This text does the same. NOTES.md asks for a `From:` line with an address, and a lone @ isn't one.

    From: gridline A @ level 2
    To: gridline C
    CONC-010 13 m3 rev 2 base 1

There's no warning if the line is being sent again, as NOTES.md says to do when it came before its
base. Above Ann's email, put one from Bob with just that line, and with a Date field so that the
second isn't a copy. Then either text leaves 12.500 m3, with "0 not used" and exit code 0. Only his
first sending shows, as a conflict.

### Bug 5: a quote of an earlier line is said to be in no earlier email

Here `=EF=BB=BF` is the invisible character U+FEFF. iPhone Mail is known to put one at the start of
what it quotes, though this email was made by hand.

    From bob@site.example Tue Jan  5 11:30:00 2027
    From: bob@site.example
    Content-Type: text/plain; charset=utf-8
    Content-Transfer-Encoding: quoted-printable

    Agreed.

    > On 4 Jan 2027, at 09:00, Ann Lee <ann@site.example> wrote:
    >
    > =EF=BB=BFCONC-010 12.5 m3 rev 1 base 0

**Right answer:** "0 not used", and exit code 0. By NOTES.md, a quoted line isn't listed if an
earlier email has it. The same character is ignored at the start of an unquoted line.

**What it did:** listed a line that looks just like Ann's, with "no earlier email has it", and
exited with 1. The figure is right, but from then on every run warns that figures may be missing.

A plain quote of a line from an email in the Trash gets the same untrue reason.

### Bug 6: trades with numbers aren't in counting order

    printf 'From \nFrom: ann@site.example\n\nE9-1 1 m rev 1 base 0\nE10-1 1 m rev 1 base 0\n' | tmp/main

**Right answer:** E9-1 and then E10-1. NOTES.md says "Codes are sorted as people count, so 9 comes
before 10", and README.md has E10 as a trade.

**What it did:** printed Trade E10 first. E2-1.A10 also comes before E2-1.A9. No number is wrong.

### More on bug 1: the cut can be in a photo

Bob sends `CONC-010 13 m3 rev 2 base 1` with a photo. Delivery stops in the middle of a line of the
photo's base64, and then the whole email is delivered again. The run-together email should be
listed. But at all 1,519 such cuts, Bob conflicted with his own figure, with "0 not used" and exit
code 0. If the next email is Cy's, with the same MIME boundary, Cy's figure is billed as Bob's.

### For the owner to decide

These are numbered on too. Each was seen, with exit code 0 unless it says otherwise.

9. **Your own sent mail is billed,** if the export has it. With Gmail's label Sent, "Please write
   them like this:" and then `CONC-010 99 m3 rev 2 base 1` made the figure 99. "Please check this
   one:" and then an old line lowered the `--undisputed` price. Should Sent be a mark?
10. **A copy whose header is respelled counts twice.** It has the same Message-ID and lines, but its
    Date has "04 Jan" for "4 Jan", ends in "(GMT)" or is folded with a tab, or it's from Ann@ for
    ann@. After Bob's 13, such a copy of Ann's 12.5 is a conflict, and `--undisputed` pays 1250.00
    for 1300.00. Should those match?
11. **A mailbox that's newest first is valued at its oldest figures.** The later revisions are all
    conflicts, but nothing says that the dates run backward. Should that give a warning?
12. **An email that's added with no proper separator can vanish,** if its text is in base64. That's
    a saved .eml file joined on with `cat`, or a separator like
    `From bob@site.example 05/01/2027 11:30`. It's taken as prose of the email before. Should a
    header in the text be listed?
13. **Only the plain version counts, even where the HTML says otherwise.** A line that's struck out
    in the HTML is billed. If the plain version is blank, the HTML isn't listed as it is when
    there's none, so a table in it can be lost. List those?
14. **A figure with the word "revision" spelled out can be lost.** `Code: CONC-010`,
    `Quantity: 13 m3`, `Revision: 2` and `Base revision: 1` on four lines give "0 not used". So does
    an email whose text is a PGP-encrypted block. List them?
15. **A signature can make every run warn.** `ISO-9001:2015 certified` is listed as a mistyped item
    line, with exit code 1. That could teach you to ignore the warning.
16. **A From field needn't hold an address.** `From: Ann Lee` is used, from "Ann Lee".
    `From: Ann <ann@x> Bob <bob@x>` is used as Bob's. Should those be refused?
