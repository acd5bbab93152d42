const two_layouts = "record 4\nkind text 1\nlayout a\nn packed 3\nlayout b\nt text 3"
const sample = [u8(0xC1), 0x01, 0x23, 0x4C, 0xC2, 0xC8, 0xC9, 0x40, 0xC1, 0x0A, 0x00, 0x0C, 0xC1]

fn next_bytes(input: [u8], edit at: Size, count: Size) -> List<u8> {
  bytes = copy input[at..].first_items(count)
  at += bytes.size
  bytes
}

// Blocks are tiny, so that a short input has several.
fn compressed(layouts_text: Str, input: [u8]) -> List<u8> {
  var at: Size = 0, output = List<u8>()
  report =
    compress(layouts_text, n => next_bytes(input, edit at, n), bytes => output.extend(bytes), 9)
  expect report.input_size == input.size and report.archive_size == output.size
  output
}

fn expand_into(archive: [u8], edit output: List<u8>) {
  var at: Size = 0
  expand(n => next_bytes(archive, edit at, n), bytes => output.extend(bytes))
}

fn expanded(archive: [u8]) -> List<u8> {
  var output = List<u8>()
  expand_into(archive, edit output)
  output
}

// Returns why the archive is refused, after checking that all that came out of it was right.
fn refusal(archive: [u8]) -> Damage? {
  var output = List<u8>(), reason: Damage? = none
  expand_into(archive, edit output) catch damage { reason = damage }
  expect sample.starts_with(output)
  reason
}

test "any bytes come back, even if they end in the middle of a record" (input: List<u8>) {
  expect expanded(compressed(two_layouts, input)) == input
}

test "an archive with any bit changed is refused" {
  archive = compressed(two_layouts, sample)
  for bit in 0..8 * archive.size {
    var changed = copy archive
    changed[bit / 8] ^= u8(1) << (bit % 8)
    expect refusal(changed) == if bit / 8 < magic.size { :not_an_archive } else { :corrupt }
  }
}

test "an archive that's cut short anywhere, or has more after it, is refused" {
  archive = compressed(two_layouts, sample)
  for size in magic.size..archive.size { expect refusal(archive[..size]) == :cut_short }
  expect refusal([]) == :not_an_archive
  expect refusal(archive + [0]) == :trailing_bytes
  expect refusal(archive) is none
}

test "an archive that has lost or repeated a whole frame is refused" {
  archive = compressed(two_layouts, sample)
  var at: Size = magic.size, frames = 0
  while at < archive.size {
    start = at
    _ = read_frame(n => next_bytes(archive, edit at, n))
    expect refusal(concat([archive[..start], archive[at..]])) is not none
    expect refusal(concat([archive[..at], archive[start..]])) is not none
    frames += 1
  }

  expect frames == 4
}

type Unplugged {}

fn endless_blanks(edit given: Int, count: Size) -> List<u8> {
  if given >= 40 { fail Unplugged {} }
  given += count
  List.filled(count, u8(0x40))
}

test "records stream through: each block is written before the next is read" {
  var given = 0, archive = List<u8>(), output = List<u8>()
  expect compress(
    two_layouts,
    n => endless_blanks(edit given, n),
    bytes => archive.extend(bytes),
    9,
  ) fails Unplugged {}
  expect expand_into(archive, edit output) fails :cut_short
  expect output == List.filled(40, u8(0x40))
}
