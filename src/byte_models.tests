import random

// Checks that the texts come back, and returns the bytes that they took.
fn text_size(texts: [List<u8>]) -> Int {
  var model = Model()
  pool = model.add_pool(10)
  text_model = TextModel(edit model, pool)
  var writer = Writer(model), reader = Reader(model)
  for text in texts { text_model.write(edit writer, text) }

  coded = writer.finish_block()
  reader.start_block(coded)
  for text in texts {
    var bytes = List.filled(text.size, u8(0))
    text_model.read(edit reader, edit bytes)
    expect bytes == text
  }

  coded.size
}

// The same, for bytes and the guesses at them.
fn echo_size(pairs: [(u8, u8)]) -> Int {
  (bytes, guesses) = (pairs.map(pair => pair.0), pairs.map(pair => pair.1))
  var model = Model()
  echo = EchoModel(edit model)
  var writer = Writer(model), reader = Reader(model), read_back = List.filled(bytes.size, u8(0))
  echo.write(edit writer, bytes, guesses)

  coded = writer.finish_block()
  reader.start_block(coded)
  echo.read(edit reader, edit read_back, guesses)
  expect read_back == bytes
  coded.size
}

test "any text comes back" (texts: List<List<u8>>) { _ = text_size(texts) }
test "any bytes come back, whatever the guesses" (pairs: List<(u8, u8)>) { _ = echo_size(pairs) }

test "once its words are learned, text costs little more than choosing them" {
  words = ["NORTH ", "EASTERN ", "MILL ", "BRIDGE "]
  var rng = random.new(1)
  texts = List.filled_by(1200, _ => concat([words[rng.below(4)], words[rng.below(4)]]))
  bits = 8 * (text_size(texts) - text_size(texts[..800]))
  expect 400 * 4 <= bits < 400 * 9 / 2  // Two choices take 4 bits.
}

test "bytes that match their guesses cost little" {
  var rng = random.new(1)
  expect echo_size(rng.bytes(4000).map(byte => (byte, byte))) < 200
}
