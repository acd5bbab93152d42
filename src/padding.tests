expect padding_of("a b  ", :ascii) == Padding { pad: :spaces, used: 3 }
expect padding_of("ab  ", :ebcdic) == Padding { pad: :spaces, used: 4 }
expect padding_of([0xC1, 0x40, 0, 0], :ebcdic) == Padding { pad: :low_values, used: 2 }
expect padding_of([0xFF, 0xFF], :ebcdic) == Padding { pad: :high_values, used: 0 }

test "padding comes back" (start: List<u8>, pad: Pad, count: u8, charset: Charset) {
  field = start + List.filled(count, pad.byte(charset))
  var model = Model()
  padding = PaddingModel(edit model, charset, field.size)
  var writer = Writer(model), reader = Reader(model)
  used = padding.write(edit writer, field)
  expect used <= start.size

  var bytes = field[..used] + List.filled(field.size - used, u8(1))
  reader.start_block(writer.finish_block())
  expect padding.read(edit reader, edit bytes) == used
  expect bytes == field
}
