expect parse(:packed, :ebcdic, [0x01, 0x23, 0x4D]) == Number { value: 1234, sign: 0xD }
expect parse(:packed, :ebcdic, [0x0D]) == Number { value: 0, sign: 0xD }
expect parse(:zoned, :ebcdic, [0xF0, 0xF4, 0xC2]) == Number { value: 42, sign: 0xC }
expect parse(:zoned, :ascii, "04r") == Number { value: 42, sign: 7 }
expect parse(:zoned, :ascii, `0012{`) == Number { value: 120, sign: 0xC }
expect parse(:zoned, :ascii, "0012J") == Number { value: 121, sign: 0xD }
expect parse(:binary, :ebcdic, [0x01, 0x02]) == Number { value: 258, sign: 0 }
expect parse(:binary, :ebcdic, [0xFF, 0xFE]) == Number { value: 1, sign: 1 }

fn comes_back(storage: Storage, charset: Charset, bytes: [u8]) -> Bool {
  var printed = List.filled(bytes.size, u8(0xAA))
  print(storage, charset, parse(storage, charset, bytes), edit printed) and printed == bytes
}

// This reads the bytes as a dump shows them.
fn looks_valid(storage: Storage, charset: Charset, pair: u16) -> Bool {
  [a, b, c, d] = Int(pair).hex(4).upper_ascii().char_list() else panic("a u16 has four nibbles")
  match (storage, charset) {
    (:packed, _) => a.is_digit() and b.is_digit() and c.is_digit() and not d.is_digit()
    (:zoned, :ebcdic) => a == 'F' and b.is_digit() and not c.is_digit() and d.is_digit()
    (:zoned, :ascii) => a == '3'
      and b.is_digit()
      and ((c is '3' | '7' and d.is_digit()) or `{ABCDEFGHI}JKLMNOPQR`.bytes.has(u8.wrap(pair)))
    (:binary, _) => true
  }
}

test "every pair of bytes is judged rightly, and comes back if it's valid" {
  (storage, charset) = (each(Storage.all), each(Charset.all))
  for pair in 0..=0xFFFF {
    bytes = u16(pair).be_bytes()
    expect is_valid(storage, charset, bytes) == looks_valid(storage, charset, u16(pair))
    if is_valid(storage, charset, bytes) { expect comes_back(storage, charset, bytes) }
  }
}

test "the longest numbers come back" {
  expect comes_back(:packed, :ebcdic, List.filled(7, u8(0x99)) + [0x9B])
  expect comes_back(:zoned, :ebcdic, List.filled(15, u8(0xF9)))
  expect comes_back(:zoned, :ascii, "99999999999999R")
  expect comes_back(:binary, :ebcdic, [0x80, 0, 0, 0, 0, 0])
  expect comes_back(:binary, :ebcdic, [0x7F, 0xFF, 0xFF, 0xFF, 0xFF, 0xFF])
}

test "a number that's too long for its field isn't printed" {
  var bytes = [u8(0); 2]
  expect not print(:packed, :ebcdic, Number { value: 1000, sign: 0xC }, edit bytes)
  expect not print(:zoned, :ebcdic, Number { value: 100, sign: 0xC }, edit bytes)
  expect not print(:binary, :ebcdic, Number { value: 65536, sign: 0 }, edit bytes)
}
