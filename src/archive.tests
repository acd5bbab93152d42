import random
import ./made_up

const two_layouts = "record 4\nkind text 1\nlayout a\nn packed 3\nlayout b\nt text 3"
const sample = [u8(0xC1), 0x01, 0x23, 0x4C, 0xC2, 0xC8, 0xC9, 0x40, 0xC1, 0x0A, 0x00, 0x0C, 0xC1]

fn next_bytes(input: [u8], edit at: Size, count: Size) -> List<u8> {
  bytes = copy input[at..].first_items(count)
  at += bytes.size
  bytes
}

// Blocks are tiny, so that a short input has several.
fn compressed(layouts_text: Str, input: [u8], max_flaws: MaxFlaws) -> List<u8> {
  var at: Size = 0, output = List<u8>()
  report = compress(
    layouts_text,
    n => next_bytes(input, edit at, n),
    bytes => output.extend(bytes),
    max_flaws,
    9,
  )
  expect report.input_size == input.size and report.archive_size == output.size
  output
}

fn expand_into(archive: [u8], edit output: List<u8>) {
  var at: Size = 0
  expand(n => next_bytes(archive, edit at, n), bytes => output.extend(bytes))
}

fn expanded(archive: [u8]) -> List<u8> {
  var output = List<u8>()
  expand_into(archive, edit output)
  output
}

// Returns why the archive is refused, after checking that all that came out of it was right.
fn refusal(archive: [u8]) -> Damage? {
  var output = List<u8>(), reason: Damage? = none
  expand_into(archive, edit output) catch damage { reason = damage }
  expect sample.starts_with(output)
  reason
}

test "any bytes come back, even if they end in the middle of a record" (input: List<u8>) {
  expect expanded(compressed(two_layouts, input, each(0, 1, 2))) == input
}

test "a whole file comes back, and its report leaves only the framing unexplained" (seed: u64) {
  var rng = random.new(seed)
  text = made_up.layouts_text(edit rng)
  schema = layouts.parse(text)
  records = made_up.records(edit rng, schema, rng.below(300))
  input = records.join([]) + rng.bytes(rng.below(schema.record_size))
  block_size = schema.record_size * rng.between(1, 100)
  max_flaws = made_up.max_flaws(edit rng)

  var at: Size = 0, archive = List<u8>()
  report = compress(
    text,
    n => next_bytes(input, edit at, n),
    bytes => archive.extend(bytes),
    max_flaws,
    block_size + rng.below(schema.record_size),
  )
  expect expanded(archive) == input
  expect report.input_size == input.size and report.archive_size == archive.size
  fewest_flaws =
    records.map(record => made_up.flaw_counts(schema, record).min() else panic("no layout"))
  expect report.plain.records == fewest_flaws.count(count => count > max_flaws)
  expect report.shared.records + report.plain.records == records.size
  if fewest_flaws.find_where(count => count > max_flaws) is some(index) {
    expect report.plain.first == index + 1 and report.flaws_needed == fewest_flaws.max()
  }

  // The report works its framing out as what's left over, so this counts it. The coder ends each
  // block with 32 to 64 bits.
  blocks = input.size.ceil_div(block_size)
  known_bits = 8 * (magic_size + layouts.squeezed(text).size + 16 * (blocks + 2))
  block_ends = report.framing_bits() - F64(known_bits)
  expect 31.9 * F64(blocks) <= block_ends <= 64.1 * F64(blocks)
}

test "an archive with any bit changed is refused" {
  archive = compressed(two_layouts, sample, each(0, 1))
  for bit in 0..8 * archive.size {
    var changed = copy archive
    changed[bit / 8] ^= u8(1) << (bit % 8)
    expect refusal(changed) == if bit / 8 < magic_size { :not_an_archive } else { :corrupt }
  }
}

test "an archive that's cut short anywhere, or has more after it, is refused" {
  archive = compressed(two_layouts, sample, each(0, 1))
  for size in magic_size..archive.size { expect refusal(archive[..size]) == :cut_short }
  expect refusal([]) == :not_an_archive
  expect refusal(archive + [0]) == :trailing_bytes
  expect refusal(archive) is none
}

test "an archive that has lost or repeated a whole frame is refused" {
  archive = compressed(two_layouts, sample, each(0, 1))
  var at: Size = magic_size, frames = 0
  while at < archive.size {
    start = at
    head = read_head(n => next_bytes(archive, edit at, n))
    at += head.payload_size
    expect refusal(concat([archive[..start], archive[at..]])) is not none
    expect refusal(concat([archive[..at], archive[start..]])) is not none
    frames += 1
  }

  expect frames == 4
}

// The rest of these archives are forged: each head's own checksum is right.
fn head(size: Int, payload_size: Int, checksum: u32) -> List<u8> {
  start = concat([u32(size).be_bytes(), u32(payload_size).be_bytes(), checksum.be_bytes()])
  concat([start, crc32(0, start).be_bytes()])
}

fn frame(size: Int, checksum: u32, payload: [u8]) -> List<u8> {
  concat([head(size, payload.size, checksum), payload])
}

fn opening(text: [u8], version: Version = :overpunched) -> List<u8> {
  concat([magic(version), frame(0, crc32(0, text), text)])
}

fn ending(text: [u8], records: [u8]) -> List<u8> { frame(0, crc32(crc32(0, text), records), []) }

fn coded_sample() -> List<u8> {
  var compressor = Compressor(layouts.parse(two_layouts))
  compressor.compress(sample)
}

// Returns an archive whose one block says that it holds `records`.
fn forged(text: [u8], records: [u8], payload: [u8], version: Version = :overpunched) -> List<u8> {
  block = frame(records.size, crc32(crc32(0, text), records), payload)
  concat([opening(text, version), block, ending(text, records)])
}

expect expanded(forged(two_layouts, sample, coded_sample())) == sample

test "a block that expands to other records than its checksum's isn't written" {
  var output = List<u8>()
  archive = forged(two_layouts, sample.reversed(), coded_sample())
  expect expand_into(archive, edit output) fails :corrupt
  expect output.is_empty()
}

test "a size that no compressor writes is refused before its payload is read" {
  start = opening(two_layouts)
  for size in [max_block_size + 1, 1 << 31, 0xFFFF_FFFF] {
    expect refusal(start + head(size, 8, 0)) == :corrupt
  }

  for size in [0, 1, max_block_size] {
    expect refusal(start + head(size, 40 * size + 8, 0)) == :cut_short
    expect refusal(start + head(size, 40 * size + 9, 0)) == :corrupt
    expect refusal(start + head(size, 0xFFFF_FFFF, 0)) == :corrupt
  }
}

test "a block whose size isn't its payload's is refused" {
  for size in 1..3 * sample.size {
    if size == sample.size { continue }

    // These aren't zeros, since the same payload really does code the sample and one more zero.
    records = sample + List.filled(2 * sample.size, u8(1))
    expect refusal(forged(two_layouts, records[..size], coded_sample())) == :corrupt
  }

  for size in 0..8 {
    expect refusal(forged(two_layouts, sample, coded_sample()[..size])) == :corrupt
  }
}

test "the first frame can't have records, and the last can't have a payload" {
  checksum = crc32(0, two_layouts)
  first = concat([magic(:overpunched), frame(4, checksum, two_layouts)])
  expect refusal(first + ending(two_layouts, [])) == :corrupt
  expect refusal(opening(two_layouts) + frame(0, checksum, [0])) == :corrupt
}

test "layouts that `compress` would refuse are damage" {
  text: Str = each(
    "",
    "record 4",
    "record 0\nlayout a",
    "record 32761\nlayout a",
    "record 4\nlayout a\nn packed 0",
    "record 4\nlayout a\nn packed 5",
    "record 4\nlayout a\nn text 99999999999999999999999",
    "record 4\nk text 4\nlayout a\nn text 1",
    "record 4\nlayout a\nlayout a",
  )

  expect refusal(opening(text) + ending(text, [])) == :corrupt
}

expect refusal(opening(concat([two_layouts, " #", [0xFF]]))) == :corrupt

test "a forged block is refused without a crash, whatever the layouts" (seed: u64) {
  var rng = random.new(seed)
  text = made_up.layouts_text(edit rng)
  schema = layouts.parse(text)
  records = made_up.records(edit rng, schema, 30).join([])
  max_flaws = made_up.max_flaws(edit rng)
  var compressor = Compressor(schema, max_flaws)
  coded = compressor.compress(records)
  for _ in 0..4 {
    payload = coded[..rng.below(coded.size - 8)] + made_up.noise(edit rng, rng.between(8, 200))
    expect refusal(forged(text, rng.bytes(records.size), payload, compressor.version)) == :corrupt
  }

  // The block is sound, but it was coded for other layouts.
  other_text = made_up.layouts_text(edit rng)
  expect refusal(forged(other_text, rng.bytes(records.size), coded, compressor.version)) == :corrupt
}

type Unplugged {}

fn endless_blanks(edit given: Int, count: Size) -> List<u8> {
  if given >= 40 { fail Unplugged {} }
  given += count
  List.filled(count, u8(0x40))
}

test "records stream through: each block is written before the next is read" {
  var given = 0, archive = List<u8>(), output = List<u8>()
  expect compress(
    two_layouts,
    n => endless_blanks(edit given, n),
    bytes => archive.extend(bytes),
    block_limit: 9,
  ) fails Unplugged {}
  expect expand_into(archive, edit output) fails :cut_short
  expect output == List.filled(40, u8(0x40))
}

fn many_layouts(record_size: Int, count: Int) -> Text {
  "record {record_size}{List.filled_by(count, at => "\nlayout {at}").join("")}"
}

test "layouts past any of the limits are refused, before their models are made" {
  expect refusal(concat([magic(:overpunched), head(0, 1_000_000, 0)])) == :cut_short
  expect refusal(concat([magic(:overpunched), head(0, 1_000_001, 0)])) == :large_layouts
  expect refusal(opening("record 1{"\n".repeat(9_999)}layout a")) == :cut_short
  expect refusal(opening("record 1{"\n".repeat(10_000)}layout a")) == :large_layouts
  expect not is_wide(layouts.parse(many_layouts(32_000, 125)))
  expect refusal(opening(many_layouts(32_001, 125))) == :large_layouts
}
