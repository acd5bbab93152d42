// Turns the bytes of a packed, zoned or binary field into a number, and back.
import ./kinds
import ./layouts { Charset, Storage }

// Fifteen digits fill eight packed bytes, and their count fits in a nibble.
pub const max_digits = 15
pub const value_limit = 1_000_000_000_000_000

pub type Value = Int where 0 <= it < value_limit
pub type Nibble = Int where 0 <= it < 16

// The sign is kept as it was written, so +0, -0 and each way to write a plus all differ. In a
// binary number it's the top bit, and if that's set, `value` is the complement of the others.
pub data Number { value: Value, sign: Nibble }

// The most bytes that make one Number. A longer field's Number is its last bytes.
pub table number_size_limit(storage: Storage) -> Int {
  :packed => 8
  :zoned  => 15
  :binary => 6
}

// Whether every digit, zone and sign is valid.
pub inline fn is_valid(storage: Storage, charset: Charset, bytes: [u8]) -> Bool {
  require bytes.size >= 1

  claim result == kinds.is_number(bytes, storage, charset)

  (leading, last) = (bytes[..bytes.size - 1], bytes[bytes.size - 1])
  match storage {
    :packed =>
      leading.all(byte => byte < 0xA0 and byte & 15 < 10) and last < 0xA0 and last & 15 >= 10
    :zoned => {
      zero = charset.digit_zone << 4
      leading.all(byte => byte -% zero < 10)
        and last & 15 < 10
        and is_zoned_sign(charset, last >> 4)
    }
    :binary => true
  }
}

table is_zoned_sign(charset: Charset, zone: u8) -> Bool {
  :ebcdic | 0xA..=0xF  => true
  :ascii  | 0x3 or 0x7 => true
  _       | _          => false
}

// The bytes have to be valid.
pub inline fn parse(storage: Storage, bytes: [u8]) -> Number {
  require 1 <= bytes.size <= number_size_limit(storage)

  (leading, last) = (bytes[..bytes.size - 1], Int(bytes[bytes.size - 1]))
  var value = 0
  match storage {
    :packed => {
      for byte in leading { value = 100 * value + 10 * Int(byte >> 4) + Int(byte & 15) }
      Number { value: 10 * value + (last >> 4), sign: last & 15 }
    }
    :zoned => {
      for byte in bytes { value = 10 * value + Int(byte & 15) }
      Number { value, sign: last >> 4 }
    }
    :binary => {
      sign = Int(bytes[0] >> 7)
      for byte in bytes { value = 256 * value + Int(byte ^ complement_mask(sign)) }
      Number { value, sign }
    }
  }
}

// Fills the bytes with the number. Returns false if it has too many digits for them.
pub inline fn print(storage: Storage, charset: Charset, number: Number, edit bytes: [u8]) -> Bool {
  require bytes.size >= 1

  last = bytes.size - 1
  var left = u64(number.value)
  match storage {
    :packed => {
      bytes[last] = (u8(left % 10) << 4) | u8(number.sign)
      left /= 10
      for at in reverse 0..last {
        bytes[at] = (u8(left % 100 / 10) << 4) | u8(left % 10)
        left /= 100
      }
    }
    :zoned => {
      bytes[last] = (u8(number.sign) << 4) | u8(left % 10)
      left /= 10
      for at in reverse 0..last {
        bytes[at] = (charset.digit_zone << 4) | u8(left % 10)
        left /= 10
      }
    }
    :binary => for at in reverse 0..=last {
      bytes[at] = u8(left % 256) ^ complement_mask(number.sign)
      left /= 256
    }
  }

  left == 0
}

fn complement_mask(sign: Nibble) -> u8 {
  if sign == 0 { 0 } else { 0xFF }
}
