// Turns the bytes of a packed, zoned or binary field into a number, and back.
import ./kinds
import ./layouts { Charset, Storage }

// Fifteen digits fill eight packed bytes, and their count fits in a nibble.
pub const max_digits = 15
pub const value_limit = 1_000_000_000_000_000

pub type Value = Int where 0 <= it < value_limit
pub type Nibble = Int where 0 <= it < 16

// The sign is kept as it was written, so +0, -0 and each way to write a plus all differ. In a
// binary number it's the top bit, and if that's set, `value` is the complement of the others. An
// overpunched one is 0xC or 0xD.
pub data Number { value: Value, sign: Nibble }

// The most bytes that make one Number. A longer field's Number is its last bytes.
pub table number_size_limit(storage: Storage) -> Int {
  :packed => 8
  :zoned  => 15
  :binary => 6
}

// Whether every digit, zone and sign is valid.
pub inline fn is_valid(storage: Storage, charset: Charset, bytes: [u8]) -> Bool {
  require bytes.size >= 1

  claim result == kinds.is_number(bytes, storage, charset)

  (leading, last) = (bytes[..bytes.size - 1], bytes[bytes.size - 1])
  match storage {
    :packed =>
      leading.all(byte => byte < 0xA0 and byte & 15 < 10) and last < 0xA0 and last & 15 >= 10
    :zoned => {
      zero = charset.digit_zone << 4
      leading.all(byte => byte -% zero < 10)
        and ((last & 15 < 10 and is_zoned_sign(charset, last >> 4))
          or is_overpunched(charset, last))
    }
    :binary => true
  }
}

table is_zoned_sign(charset: Charset, zone: u8) -> Bool {
  :ebcdic | 0xA..=0xF  => true
  :ascii  | 0x3 or 0x7 => true
  _       | _          => false
}

// EBCDIC's digits in the zones C and D are also letters and braces, and are translated to ASCII as
// those. Such a byte is "overpunched".
table is_overpunched(charset: Charset, byte: u8) -> Bool {
  :ascii | '{' or '}' or 'A'..='R' => true
  _      | _                       => false
}

// Returns a zoned number's last byte as a sign and a digit, with a nibble for each.
table unpunched(charset: Charset, byte: u8) -> u8 {
  :ascii | '{'       => 0xC0
  :ascii | 'A'..='I' => byte - 'A' + 0xC1
  :ascii | '}'       => 0xD0
  :ascii | 'J'..='R' => byte - 'J' + 0xD1
  _      | _         => byte
}

table punched(charset: Charset, nibbles: u8) -> u8 {
  :ascii | 0xC0        => '{'
  :ascii | 0xC1..=0xC9 => nibbles - 0xC1 + 'A'
  :ascii | 0xD0        => '}'
  :ascii | 0xD1..=0xD9 => nibbles - 0xD1 + 'J'
  _      | _           => nibbles
}

// The bytes have to be valid.
pub inline fn parse(storage: Storage, charset: Charset, bytes: [u8]) -> Number {
  require 1 <= bytes.size <= number_size_limit(storage)

  claim is_written_as(result, storage, charset, bytes)

  (leading, last) = (bytes[..bytes.size - 1], Int(bytes[bytes.size - 1]))
  var value = 0
  match storage {
    :packed => {
      for at, byte in leading {
        invariant value == leading_value(:packed, 0, bytes[..at])

        value = 100 * value + 10 * Int(byte >> 4) + Int(byte & 15)
      }

      Number { value: 10 * value + (last >> 4), sign: last & 15 }
    }
    :zoned => {
      for at, byte in leading {
        invariant value == leading_value(:zoned, 0, bytes[..at])

        value = 10 * value + Int(byte & 15)
      }

      nibbles = Int(unpunched(charset, u8(last)))
      Number { value: 10 * value + (nibbles & 15), sign: nibbles >> 4 }
    }
    :binary => {
      sign = Int(bytes[0] >> 7)
      for at, byte in bytes {
        invariant value == leading_value(:binary, sign, bytes[..at])

        value = 256 * value + Int(byte ^ complement_mask(sign))
      }

      Number { value, sign }
    }
  }
}

// Fills the bytes with the number. Returns false if it has too many digits for them.
pub inline fn print(storage: Storage, charset: Charset, number: Number, edit bytes: [u8]) -> Bool {
  require bytes.size >= 1

  // If the number came from valid bytes of this size, those are the bytes that it prints.
  claim every source: List<u8> {
    if source.size == bytes.size and is_source(source, number, storage, charset) {
      result and bytes == source
    }
  }

  last = bytes.size - 1
  var left = u64(number.value)
  match storage {
    :packed => {
      bytes[last] = (u8(left % 10) << 4) | u8(number.sign)
      left /= 10
      for at in reverse 0..last {
        invariant every source: List<u8> {
          if source.size == bytes.size and is_source(source, number, storage, charset) {
            left == leading_value(:packed, 0, source[..at]) and bytes[at..] == source[at..]
          }
        }

        bytes[at] = (u8(left % 100 / 10) << 4) | u8(left % 10)
        left /= 100
      }
    }
    :zoned => {
      bytes[last] = punched(charset, (u8(number.sign) << 4) | u8(left % 10))
      left /= 10
      for at in reverse 0..last {
        invariant every source: List<u8> {
          if source.size == bytes.size and is_source(source, number, storage, charset) {
            left == leading_value(:zoned, 0, source[..at]) and bytes[at..] == source[at..]
          }
        }

        bytes[at] = (charset.digit_zone << 4) | u8(left % 10)
        left /= 10
      }
    }
    :binary => for at in reverse 0..bytes.size {
      invariant every source: List<u8> {
        if source.size == bytes.size and is_source(source, number, storage, charset) {
          left == leading_value(:binary, number.sign, source[..at]) and bytes[at..] == source[at..]
        }
      }

      bytes[at] = u8(left % 256) ^ complement_mask(number.sign)
      left /= 256
    }
  }

  left == 0
}

fn complement_mask(sign: Nibble) -> u8 {
  if sign == 0 { 0 } else { 0xFF }
}

// The rest of this file is only for the proofs.

// A valid number's bytes come back exactly from its value and sign, whatever was there before.
pub fn prints_what_it_parsed(
  storage: Storage,
  charset: Charset,
  bytes: [u8],
  edit printed: [u8],
) -> Bool {
  proved require 1 <= bytes.size <= number_size_limit(storage) and printed.size == bytes.size
  proved require kinds.is_number(bytes, storage, charset)
  claim never panics
  claim result and printed == bytes

  number = parse(storage, charset, bytes)
  print(storage, charset, number, edit printed)
}

// The value of a number's first bytes, if a packed or zoned one's sign isn't among them.
spec fn leading_value(storage: Storage, sign: Int, bytes: [u8]) -> Int {
  claim result >= 0

  last = bytes.last() else return 0
  before = leading_value(storage, sign, bytes[..bytes.size - 1])
  match storage {
    :packed => 100 * before + 10 * (last / 16) + last % 16
    :zoned => 10 * before + last % 16
    :binary => 256 * before + if sign == 0 { last } else { 255 - last }
  }
}

spec fn is_written_as(number: Number, storage: Storage, charset: Charset, bytes: [u8]) -> Bool {
  last = bytes.last() else return false
  match storage {
    :packed => number.sign == last % 16
      and number.value == 10 * leading_value(:packed, 0, bytes[..bytes.size - 1]) + last / 16
    :zoned => {
      (sign, digit) = sign_and_digit(charset, last)
      number.sign == sign
        and number.value == 10 * leading_value(:zoned, 0, bytes[..bytes.size - 1]) + digit
    }
    :binary =>
      number.sign == bytes[0] / 128 and number.value == leading_value(:binary, number.sign, bytes)
  }
}

spec fn sign_and_digit(charset: Charset, last: Int) -> (Int, Int) {
  match (charset, last) {
    (:ascii, 0x7B) => (0xC, 0)
    (:ascii, 0x41..=0x49) => (0xC, last - 0x40)
    (:ascii, 0x7D) => (0xD, 0)
    (:ascii, 0x4A..=0x52) => (0xD, last - 0x49)
    else => (last / 16, last % 16)
  }
}

spec fn is_source(bytes: [u8], number: Number, storage: Storage, charset: Charset) -> Bool {
  kinds.is_number(bytes, storage, charset) and is_written_as(number, storage, charset, bytes)
}
