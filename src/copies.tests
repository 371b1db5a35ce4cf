import system { FakeDisk }

with Fs, Disk, FileInfo, FileControl = FakeDisk.new()

fn add_file(edit originals: Originals<Text>, name: Str, contents: [u8]) -> Text? {
  Fs.files["logs/{name}"] = contents
  originals.add("logs/{name}", name, contents.size)
}

// These are short, so that many are alike.
type Bits = List<Bool> where it.size <= 4

test "a file is a copy of the first that has its bytes, and of no other" (drawn: List<Bits>) {
  var originals = Originals<Text>.new()
  for at, bits in drawn {
    expect add_file(edit originals, "{at}", bits.map(bit => u8(Int(bit))))
      == drawn[..at].find(bits).map(first => "{first}")
  }
}

test "one byte tells long files apart, even at the edge of a read" {
  size = 3 * max_read_bytes + each(0, 1)
  at = each(0, first_read_bytes - 1, first_read_bytes, 2 * max_read_bytes, size - 1)
  var originals = Originals<Text>.new(), contents = List.filled(size, u8('1'))
  expect add_file(edit originals, "a", contents) is none
  contents[at] = each('0', '2')
  expect add_file(edit originals, "b", contents) is none
  expect add_file(edit originals, "c", contents) == "b"
}
