// Models for bytes that aren't a number. Each byte is coded as its high nibble and then its low
// one.
import ./model { Model, Pool, Reader, Table, Writer }

// Predicts a character from the three before it, or from the one before it where those are new.
pub type TextModel { pool: Pool, high: Table, low: Table }

pub fn TextModel.new(edit model: Model, pool: Pool) -> TextModel {
  TextModel { pool, high: model.add_table(256), low: model.add_table(256) }
}

// `history` has the earlier characters, the latest in its lowest byte.
inline fn high_key(history: u64) -> u64 { history & 0xFF_FFFF }
inline fn high_context(history: u64) -> Int { Int(history & 0xFF) }
inline fn low_key(history: u64, high: Int) -> u64 { (high_key(history) << 4) | u64(high) }
inline fn low_context(history: u64, high: Int) -> Int { 16 * Int(history & 15) + high }

pub simd fn TextModel.write(self, edit writer: Writer, text: [u8]) {
  claim writer.carries_on_from(old writer)

  var history = u64(0)
  for byte in text {
    (high, low) = (Int(byte >> 4), Int(byte & 15))
    writer.put_keyed(@pool.key(@high, high_key(history)), @high, high_context(history), high)
    writer.put_keyed(@pool.key(@low, low_key(history, high)), @low, low_context(history, high), low)
    history = (history <<% 8) | u64(byte)
  }
}

pub simd fn TextModel.read(self, edit reader: Reader, edit text: [u8]) {
  var history = u64(0)
  for edit byte in text {
    high = reader.get_keyed(@pool.key(@high, high_key(history)), @high, high_context(history))
    low = reader.get_keyed(
      @pool.key(@low, low_key(history, high)),
      @low,
      low_context(history, high),
    )
    byte = u8(16 * high + low)
    history = (history <<% 8) | u64(byte)
  }
}

pub fn TextModel.bits_spent(self, writer: Writer) -> F64 {
  writer.bits_spent(@high) + writer.bits_spent(@low)
}

// Predicts bytes from a guess at them. Rubbish in unused space is often what the record before
// left in the buffer, so that makes a good guess.
pub type EchoModel { high: Table, low: Table }

pub fn EchoModel.new(edit model: Model) -> EchoModel {
  EchoModel { high: model.add_table(32), low: model.add_table(48) }
}

// `was_right` says whether the guess at the byte before was right.
inline fn echo_high_context(guess: u8, was_right: Bool) -> Int {
  16 * Int(was_right) + Int(guess >> 4)
}

inline fn echo_low_context(guess: u8, was_right: Bool, high: Int) -> Int {
  if high == guess >> 4 { 16 * Int(was_right) + Int(guess & 15) } else { 32 + high }
}

pub simd fn EchoModel.write(self, edit writer: Writer, bytes: [u8], guesses: [u8]) {
  require guesses.size >= bytes.size

  claim writer.carries_on_from(old writer)

  var was_right = true
  for at, byte in bytes {
    (high, low) = (Int(byte >> 4), Int(byte & 15))
    writer.put(@high, echo_high_context(guesses[at], was_right), high)
    writer.put(@low, echo_low_context(guesses[at], was_right, high), low)
    was_right = byte == guesses[at]
  }
}

pub simd fn EchoModel.read(self, edit reader: Reader, edit bytes: [u8], guesses: [u8]) {
  require guesses.size >= bytes.size

  var was_right = true
  for at in 0..bytes.size {
    high = reader.get(@high, echo_high_context(guesses[at], was_right))
    low = reader.get(@low, echo_low_context(guesses[at], was_right, high))
    bytes[at] = u8(16 * high + low)
    was_right = bytes[at] == guesses[at]
  }
}

pub fn EchoModel.bits_spent(self, writer: Writer) -> F64 {
  writer.bits_spent(@high) + writer.bits_spent(@low)
}
