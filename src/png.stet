// Writes PNG files that have a palette. The pixels are stored without compression.
import crc

pub type Color = [u8; 3]

const signature: [u8] = [0x89, 'P', 'N', 'G', '\r', '\n', 0x1a, '\n']
const largest_stored_block = 0xffff
const adler_modulus = 65_521

// `pixels` has an index into the palette for each pixel, a row at a time from the top.
pub fn encode(width: Size, palette: [Color], pixels: [u8]) -> List<u8> {
  require width > 0, pixels.size > 0, pixels.size % width == 0, 1 <= palette.size <= 256

  var header = List<u8>()
  header.put_be32(u32(width))
  header.put_be32(u32(pixels.size / width))
  header.extend([8, 3, 0, 0, 0])  // This says 8 bits to a pixel, a palette, and no interlacing.

  var colors = List<u8>(), rows = List<u8>()
  for color in palette { colors.extend(color) }
  rows.reserve(pixels.size + pixels.size / width)
  for row in pixels.chunks(width) {
    rows.push(0)  // The row isn't filtered.
    rows.extend(row)
  }

  var file = List<u8>()
  file.reserve(rows.size + rows.size / 1000 + colors.size + 100)
  file.extend(signature)
  add_chunk(edit file, "IHDR", (edit out) => out.extend(header))
  add_chunk(edit file, "PLTE", (edit out) => out.extend(colors))
  add_chunk(edit file, "IDAT", (edit out) => add_zlib_stored(edit out, rows))
  add_chunk(edit file, "IEND", (edit _) => {})
  file
}

// The body is written in place, and its size is filled in afterward.
fn add_chunk(edit file: List<u8>, kind: Str, add_body: fn(edit List<u8>)) {
  start = file.size
  file.put_be32(0)
  file.extend(kind)
  add_body(edit file)
  file.store_be32(start, u32(file.size - start - 8))
  file.put_be32(crc.crc32(0, file[start + 4..]))
}

fn add_zlib_stored(edit out: List<u8>, bytes: [u8]) {
  out.extend([0x78, 0x01])
  for start in 0..bytes.size by largest_stored_block {
    block = bytes[start..].first_items(largest_stored_block)
    is_last = start + block.size == bytes.size
    out.push(u8(is_last))
    out.put_le16(u16(block.size))
    out.put_le16(~u16(block.size))
    out.extend(block)
  }

  out.put_be32(adler32(bytes))
}

fn adler32(bytes: [u8]) -> u32 {
  var low = 1, high = 0
  for piece in bytes.chunks(largest_stored_block) {
    for byte in piece {
      low += byte
      high += low
    }

    (low, high) = (low % adler_modulus, high % adler_modulus)
  }

  u32((high << 16) + low)
}
