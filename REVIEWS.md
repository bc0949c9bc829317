# Reviews

## 2027-01-07, of cfcf3b8

Two bugs, both in reading mail. None was found in the valuation or in `--undisputed`.

### What was tried

All of it was on the built program.

- 5,000 random valuations of both kinds, against a separate model: ties, changes of unit, missing
  rates, and the largest quantities. All matched.
- 20,000 mangled mailboxes. None gave a panic, and those that were read and ended with a whole line
  gave the same report when doubled.
- Emails in several encodings, cut in the middle of each line at every byte, with new mail added.
- Reply headings, pasted tables, attachments, marks, odd senders and dates, bad rates and options,
  links, pipes, a full disk, and the bill piped back in.
- Large input, such as 587 MB of photos, 9,000 parts, 200,000 lines in one email, and 200,000
  revisions of one item. The slowest took 2.2 s.

### Bug 1: after a cut, the next email's figures can go missing without a word

The mailbox was cut in the middle of Ann's header, and then Bob's email was added whole. Its last
line is `JOIN-100 14 nr rev 1 base 0` in base64.

    From ann@site.example Mon Jan  4 09:00:00 2027
    From: ann@site.example
    Content-Transfer-Encoding: 7bit
    Subject: First meaFrom bob@site.example Tue Jan  5 11:30:00 2027
    From: bob@site.example
    Content-Transfer-Encoding: base64

    Sk9JTi0xMDAgMTQgbnIgcmV2IDEgYmFzZSAwCg==

**Right answer:** an entry in "Not used", and exit code 1. Two emails have run together, and by rule
6 no measurement goes missing in silence. Before Bob's email is added, the cut does give that.

**What it did:** printed "0 items, 0 conflicts, 0 not used", and exited with 0.

Two more inputs show it, and both give "0 not used" and exit code 0:

- The cut comes before Ann's From field. Her email vanishes, and Bob's figure is shown as "email 1,
  2027-01-04", which are her number and day. If a copy of his email follows, it conflicts with his
  own figure, against rule 5. Nearly every cut before the From field was silent, and in real mail
  the fields above it can be most of the email.

      From ann@site.example Mon Jan  4 09:00:00 2027
      Date: Mon, 4 Jan 2027 09:00:00 +0000
      Received: from mx.siFrom bob@site.example Tue Jan  5 11:30:00 2027
      From: bob@site.example
      Date: Tue, 5 Jan 2027 11:30:00 +0000

      JOIN-100 14 nr rev 1 base 0

- The cut is in Ann's text, and the separators are just "From" and a space, which the mbox reader
  accepts. Bob's figure is lost.

      printf 'From \nFrom: ann@site.example\n\nMorning. FiguFrom \nFrom: bob@site.example\nContent-Transfer-Encoding: base64\n\nSk9JTi0xMDAgMTQgbnIgcmV2IDEgYmFzZSAwCg==\n' | tmp/main

### Bug 2: under some English reply headings, a repeated figure counts as the replier's own

    From ann@site.example Mon Jan  4 09:00:00 2027
    From: ann@site.example

    CONC-010 12.5 m3 rev 1 base 0

    From bob@site.example Tue Jan  5 11:30:00 2027
    From: bob@site.example

    CONC-010 13 m3 rev 2 base 1

    ---- On Mon, 04 Jan 2027 09:00:00 +0000 Ann Lee <ann@site.example> wrote ----
    CONC-010 12.5 m3 rev 1 base 0

**Right answer:** 13.000 m3 and no conflict. At a rate of 100, `--undisputed` should pay 1300.00,
as it does if the heading is "On ... wrote:". Bob only repeats Ann's line, and README.md warns only
of headings that aren't English. NOTES.md's list of headings lacks this form, but nobody would want
this answer.

**What it did:** listed a conflict of Bob with Bob, for Ann's line. `--undisputed` paid 1250.00,
noted "re-measure (email 2); priced at 12.500", and exited with 0.

These headings give the same:

    >>> Ann Lee <ann@site.example> 04/01/2027 09:00 >>>
    Ann Lee <ann@site.example> wrote:

### For the owner to decide

Each of these follows the rules as they're written, and could cost you. Each was seen, with exit
code 0.

1. **A pasted table can be lost.** A row `CONC-010 m3 13 2 1`, with the unit first and "Rev" and
   "Base" only in the column headings, is taken for prose. So is `CONC-010`, `Slab`, `13`, `m3`,
   `2`, `1` with a cell on each line. The old figure stays, with "0 not used". List them?
2. **Some thrown-away mail is billed.** That's junk by the mailbox's own flags (`X-Keywords: $Junk`,
   `X-Mozilla-Keys: junk`), mail with `Status: D` or `X-Mozilla-Status2: 00200000`, which some
   programs use for deleted, and a Trash label in another language. Should those be marks?
3. **Changing the kind of valuation loses what was held back** (question 2 in NOTES.md). With a
   figure of 13 and a conflict of 11 at a rate of 100, `--undisputed` pays 1100.00. Once 13 is
   confirmed, an ordinary valuation has Previous amount 1300.00 and Change 0.00. So 200.00 is never
   paid, and only README.md warns of it.
4. **Previous amount can be lower with no note** (question 1). In that example, a second
   `--undisputed` valuation shows Previous quantity 13.000 beside Previous amount 1100.00.
5. **A slip can hold money back for good.** `1 m3 rev 22 base 21` is a conflict until a rev above 21
   is accepted. After the sender corrects it to `13 m3 rev 2 base 1`, it's still priced at 1.000. An
   old line that's sent again in a new email also lowers the price, until the next revision.
6. **A conflict in another unit holds nothing back.** 860 kg is paid in full against 0.5 t, with
   just the note "re-measure".
7. **An item can be billed twice,** as CONC-10 and CONC-010. Should that give a warning?
8. **A reply to an email that begins with `>`.** If "On ... wrote:" is followed by that email with
   no marks added, its item lines count as the replier's own, as in bug 2.

You've accepted the limits in README.md, and they behave as it says. These two cost more now that
there's `--undisputed`: a line that's repeated under a German heading lowers the price, and a
surveyor who revises his own rejected rev 2 closes the conflict and is paid in full.
