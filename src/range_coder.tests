import random

fn share_between(a: Point, b: Point) -> Share { Share { start: min(a, b), end: max(a, b) + 1 } }

fn encoded(shares: [Share]) -> List<u8> {
  var encoder = Encoder()
  for share in shares { encoder.put(share) }
  encoder.finish()
}

// Fails unless the bytes hold just these shares.
fn read_back(bytes: [u8], shares: [Share]) {
  var decoder = Decoder(copy bytes)
  for share in shares {
    if not (share.start <= decoder.peek() < share.end) { fail Corrupt {} }
    decoder.consume(share)
  }

  decoder.finish()
}

test "any shares read back" (ends: List<(Point, Point)>) {
  shares = ends.map(((a, b)) => share_between(a, b))
  read_back(encoded(shares), shares)
}

test "a long run reads back, and takes the bits that its shares call for" {
  var rng = random.new(1)
  shares = List.filled_by(5000, _ => share_between(rng.below(total), rng.below(total)))
  bytes = encoded(shares)
  read_back(bytes, shares)

  var bits = 0.0
  for share in shares { bits += (F64(total) / F64(share.end - share.start)).log2() }
  expect bits + 32.0 <= F64(8 * bytes.size) <= bits + 65.0
}

test "a carry runs through bytes that are all ones" {
  // Shares that keep the middle of the range inside them leave 7F FF FF … waiting for a carry.
  var middle = List.filled(40, u8(0)), shares = List<Share>()
  middle[0] = 0x80
  var decoder = Decoder(middle)
  for _ in 0..12 {
    point = decoder.peek()
    shares.push(share_between(point, point))
    decoder.consume(share_between(point, point))
  }

  expect encoded(shares)[..12] == [u8(0x7F)] + List.filled(11, u8(0xFF))
  shares.push(share_between(total - 1, total - 1))
  expect encoded(shares)[..12] == middle[..12]
  read_back(encoded(shares), shares)
}

test "bytes that are missing, added or changed are noticed" {
  shares = List.filled_by(20, i => share_between(1000 * i, 1000 * i + 7))
  bytes = encoded(shares)
  expect read_back(bytes + [0], shares) fails Corrupt {}
  for at in 0..bytes.size {
    expect read_back(bytes[..at], shares) fails Corrupt {}
    var changed = copy bytes
    changed[at] ^= 1
    expect read_back(changed, shares) fails Corrupt {}
  }
}
