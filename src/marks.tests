fn mark_of(header: Str) -> Mark? {
  var message = mbox.Message { bytes: concat([header, "\n\nHello\n"]) }
  flags = message.take_flags()
  read(flags, mime.Headers.parse(message.bytes))
}

fn labeled(labels: Str) -> Mark? { mark_of("X-Gmail-Labels: {labels}") }

test "the mailbox's own flags mark a deleted email and a draft" {
  expect mark_of(each("X-Status: D", "X-Status: TD", "X-Mozilla-Status: 0009")) == :deleted
  expect mark_of("X-Status: T") == :draft
  expect mark_of(each("Status: RO", "X-Status: AF", "X-Keywords: $Junk", "Subject: Spam")) is none
}

test "a label is a mark in any case, wherever it is in the list" {
  (before, after) = (each("", "Inbox,", ",", "Inbox,\n\t"), each("", ",Opened", "  , Opened", ","))
  for label in ["Trash", "bin"] { expect labeled("{before}{label}{after}") == :deleted }
  expect labeled("{before}SPAM{after}") == :spam
  for label in ["Draft", "dRAFTS"] { expect labeled("{before}{label}{after}") == :draft }
}

test "a label has to match whole" {
  expect labeled(each("", "Site/Trash", "Bin store", "Spam;Inbox", "Drafted", "Tr ash")) is none
}

test "labels may be encoded, or in several fields" {
  expect labeled("=?UTF-8?Q?Caf=C3=A9,Trash?=") == :deleted
  expect labeled("Inbox\nx-gmail-labels: Spam") == :spam
}

test "deleted comes before spam, and spam before a draft" {
  expect labeled(each("Spam,bin", "Drafts,Trash", "Spam\nX-Status: D", "Bin\nX-Status: T"))
    == :deleted
  expect labeled(each("Draft, SPAM", "Spam\nX-Status: T")) == :spam
}
