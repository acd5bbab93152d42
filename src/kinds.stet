// What each kind of field can hold, as README.md's table says it. This is only for claims, and it
// calls nothing that the code does, so that a slip there can't change both.
import ./layouts { Charset, Field, Kind, Storage }

pub spec fn is_pad(byte: u8, charset: Charset) -> Bool {
  byte == 0x00 or byte == 0xFF or byte == if charset is :ebcdic { 0x40 } else { 0x20 }
}

// Whether the field is one kind of padding from `start` to its end.
pub spec fn is_padded_from(bytes: [u8], charset: Charset, start: Int) -> Bool {
  require 0 <= start < bytes.size

  is_pad(bytes[start], charset) and every at in start..bytes.size { bytes[at] == bytes[start] }
}

spec fn is_printable(byte: u8, charset: Charset) -> Bool {
  match charset {
    :ebcdic => 0x40 <= byte <= 0xFE
    :ascii => 0x20 <= byte <= 0x7E or byte >= 0x80
  }
}

pub spec fn is_padded_text(bytes: [u8], charset: Charset) -> Bool {
  every at in 0..bytes.size {
    is_printable(bytes[at], charset) or is_padded_from(bytes, charset, at)
  }
}

pub spec fn is_number(bytes: [u8], storage: Storage, charset: Charset) -> Bool {
  every at in 0..bytes.size {
    is_byte_of_number(bytes[at] / 16, bytes[at] % 16, at == bytes.size - 1, storage, charset)
  }
}

spec fn is_byte_of_number(
  high: Int,
  low: Int,
  is_last: Bool,
  storage: Storage,
  charset: Charset,
) -> Bool {
  match (storage, charset) {
    (:packed, _) => high <= 9 and if is_last { low >= 0xA } else { low <= 9 }
    (:zoned, :ebcdic) => low <= 9 and if is_last { high >= 0xA } else { high == 0xF }
    (:zoned, :ascii) => (low <= 9 and (high == 3 or (is_last and high == 7)))
      or (is_last and is_signed_digit(16 * high + low))
    (:binary, _) => true
  }
}

// These are the ASCII for { and }, and for A to R.
spec fn is_signed_digit(byte: Int) -> Bool { byte == 0x7B or byte == 0x7D or 0x41 <= byte <= 0x52 }

pub spec fn holds(kind: Kind, charset: Charset, bytes: [u8]) -> Bool {
  require bytes.size >= 1

  match kind {
    :text => is_padded_text(bytes, charset)
    :filler => true
    :number(storage) => is_number(bytes, storage, charset) or is_padded_from(bytes, charset, 0)
  }
}

pub spec fn field_holds(field: Field, charset: Charset, record: [u8]) -> Bool {
  end = field.start + field.size
  end <= record.size and holds(field.kind, charset, record[field.start..end])
}
