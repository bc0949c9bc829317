import extra/mbox

type ChunkSize = Int where 1 <= it <= 200

test "each separator is recovered, wherever the input is split into chunks" (size: ChunkSize) {
  expected: List<Text> = ["From a Mon Jan  4 09:00:00 2027", "From - A-1", "From 10:30 in 2027"]
  file = each("", "\n\n") + expected.join(each("\n", "\n\n", "\nFrom: a\n\n>From b\n\n"))

  var rest = file.bytes, reader = mbox.Reader.new(), recorder = Recorder.new(), found = List<Text>()
  while reader.next(() => {
    if rest.is_empty() { return none }
    chunk = rest.first_items(size)
    rest = rest[chunk.size..]
    recorder.record(chunk)
  }) is not none {
    found.push(recorder.take_separator(reader.offset()))
  }

  expect found == expected
}
