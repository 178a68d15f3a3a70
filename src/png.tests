fn empty_chunk(kind: Str) -> List<u8> {
  var out = List<u8>()
  add_chunk(edit out, kind, (edit _) => {})
  out
}

fn zlib_stored(bytes: [u8]) -> List<u8> {
  var out = List<u8>()
  add_zlib_stored(edit out, bytes)
  out
}

expect adler32("Wikipedia") == 0x11e6_0398
expect adler32(List.filled(200_000, u8(255))) == 0x14d06057
expect empty_chunk("IEND") == [0, 0, 0, 0, 'I', 'E', 'N', 'D', 0xae, 0x42, 0x60, 0x82]

test "only the last stored block says that it's the last" {
  expect zlib_stored(List.filled(65_535, u8(7)))[2..7] == [1, 0xff, 0xff, 0, 0]
  two_blocks = zlib_stored(List.filled(65_536, u8(7)))
  expect two_blocks[2..7] == [0, 0xff, 0xff, 0, 0]
  expect two_blocks[7 + 65_535..][..6] == [1, 1, 0, 0xfe, 0xff, 7]
}

test "the header has the size, and each row has a filter byte" {
  file = encode(3, [[0, 0, 0], [9, 9, 9]], [1, 0, 1, 0, 1, 1])
  expect file.be32(16) == 3 and file.be32(20) == 2
  expect file.contains([0, 1, 0, 1, 0, 0, 1, 1])
}
