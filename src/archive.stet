// The archive's format. It's "OVLD", a byte for its version, and then frames:
//
//   4 bytes   how many bytes of records the frame stands for
//   4 bytes   the size of its payload
//   4 bytes   the CRC-32 of the layouts' text and all of the records up to the frame's end
//   4 bytes   the CRC-32 of those 12 bytes, so that a size is checked before it's used
//   the rest  its payload
//
// Numbers are big-endian. The first frame's payload is the layouts' text. Each later one's is a
// block of coded records, which depends on those before it. An empty frame ends the archive.
import crc { crc32 }
import ./flaws { MaxFlaws }
import ./layouts { Schema }
import ./records { Compressor, Expander }
import ./report { Report }
import ./versions { Version }

const magic_size = 5

fn magic(version: Version) -> [u8; magic_size] { [u8('O'), 'V', 'L', 'D', version.number] }

const frame_head_size = 16
const max_block_size = 1 << 18

// A few KB of layouts can ask for GBs of models, so `expand` has to be told to go past these. Each
// line makes one field at most.
const max_text_size = 1_000_000
const max_lines = 10_000
const max_field_bytes = 4_000_000

fn is_long(text: Str) -> Bool {
  text.size > max_text_size or text.count("\n") + 1 > max_lines
}

fn is_wide(schema: Schema) -> Bool { schema.field_bytes() > max_field_bytes }

pub table Damage | message: Str {
  not_an_archive | "this isn't an archive, or it's from another version"
  cut_short      | "the archive is cut short"
  corrupt        | "the archive is damaged"
  trailing_bytes | "there's more data after the end of the archive"
  large_layouts  | "the archive's layouts may take a lot of memory. If you trust it, add --large-layouts"
}

data Frame { size: Size, checksum: u32, payload: List<u8> }

// Returns how many bytes it wrote.
fn Frame.write_to<E>(self, write: fn([u8]) fails E) -> Size fails E {
  var bytes = List<u8>()
  bytes.put_be32(u32(@size))
  bytes.put_be32(u32(@payload.size))
  bytes.put_be32(@checksum)
  bytes.put_be32(crc32(0, bytes))
  bytes.extend(@payload)
  write(bytes)
  bytes.size
}

// Anyone can make a head's checksum match, so its sizes still can't be trusted.
data Head { size: Size, payload_size: Size, checksum: u32 }

fn read_head<E>(read: fn(Size) -> List<u8> fails E) -> Head fails E | Damage {
  head = read_exactly(read, frame_head_size)
  if head.load_be32(12) != crc32(0, head[..12]) { fail Damage.corrupt }
  Head { size: head.load_be32(0), payload_size: head.load_be32(4), checksum: head.load_be32(8) }
}

fn read_exactly<E>(read: fn(Size) -> List<u8> fails E, count: Size) -> List<u8> fails E | Damage {
  bytes = read(count)
  if bytes.size < count { fail Damage.cut_short }
  bytes
}

// Reads any frame but the first.
fn read_frame<E>(read: fn(Size) -> List<u8> fails E) -> Frame fails E | Damage {
  Head { size, payload_size, checksum } = read_head(read)
  if size > max_block_size or payload_size > records.max_coded_size(size) { fail Damage.corrupt }
  Frame { size, checksum, payload: read_exactly(read, payload_size) }
}

// `read(n)` returns the next n bytes of the input, or fewer at its end.
pub fn compress<E>(
  layouts_text: Str,
  read: fn(Size) -> List<u8> fails E,
  write: fn([u8]) fails E,
  max_flaws: MaxFlaws = 0,
  block_limit: Size = max_block_size,
) -> Report fails E | layouts.Mistake {
  var compressor = Compressor(layouts.parse(layouts_text), max_flaws)
  text = layouts.squeezed(layouts_text)
  has_large_layouts = is_long(text) or is_wide(compressor.schema)
  var checksum = crc32(0, text)
  write(magic(compressor.version))
  var written = magic_size + Frame { size: 0, checksum, payload: text.into_bytes() }.write_to(write)

  block_size = block_limit - block_limit % compressor.schema.record_size
  loop {
    block = read(block_size)
    if block.is_empty() { break }
    checksum = crc32(checksum, block)
    payload = compressor.compress(block)
    written += Frame { size: block.size, checksum, payload }.write_to(write)
  }

  written += Frame { size: 0, checksum, payload: [] }.write_to(write)
  Report { ..compressor.report(written), has_large_layouts }
}

// Writes each block only after its checksum has matched.
pub fn expand<E>(
  read: fn(Size) -> List<u8> fails E,
  write: fn([u8]) fails E,
  allows_large: Bool = false,
) fails E | Damage {
  version = read_version(read)
  first = read_head(read)
  var expander = Expander(read_schema(read, first, allows_large), version)
  var checksum = first.checksum
  loop {
    Frame { size, checksum: expected, payload } = read_frame(read)
    if size == 0 {
      if expected != checksum or not payload.is_empty() { fail Damage.corrupt }
      break
    }

    block = expander.expand(payload, size) catch _ { fail Damage.corrupt }
    checksum = crc32(checksum, block)
    if checksum != expected { fail Damage.corrupt }
    write(block)
  }

  if not read(1).is_empty() { fail Damage.trailing_bytes }
}

fn read_version<E>(read: fn(Size) -> List<u8> fails E) -> Version fails E | Damage {
  start = read(magic_size)
  Version.all.first_where(version => start == magic(version)) else fail Damage.not_an_archive
}

fn read_schema<E>(read: fn(Size) -> List<u8> fails E, head: Head, allows_large: Bool) -> Schema
    fails E | Damage {
  if head.size != 0 { fail Damage.corrupt }
  if head.payload_size > max_text_size and not allows_large { fail Damage.large_layouts }
  payload = read_exactly(read, head.payload_size)
  if head.checksum != crc32(0, payload) { fail Damage.corrupt }
  text = payload.utf8() else fail Damage.corrupt
  if is_long(text) and not allows_large { fail Damage.large_layouts }
  schema = layouts.parse(text) catch _ { fail Damage.corrupt }
  if is_wide(schema) and not allows_large { fail Damage.large_layouts }
  schema
}
