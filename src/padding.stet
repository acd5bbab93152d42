// The bytes that fill out a field, and a model of how many there are.
import ./kinds
import ./layouts { Charset }
import ./model { Model, Reader, Table, Tree, Writer }
import ./range_coder { Corrupt }

// Mainframes call bytes of all zeros "low values", and bytes of all ones "high values".
pub type Pad = spaces | low_values | high_values

pub fn Pad.byte(self, charset: Charset) -> u8 {
  match self {
    :spaces => charset.space
    :low_values => 0x00
    :high_values => 0xFF
  }
}

// A field is `used` bytes, and then only padding.
pub data Padding { pad: Pad, used: Size }

pub inline fn padding_of(bytes: [u8], charset: Charset) -> Padding {
  // Nothing but padding is left out.
  claim result.used <= bytes.size
  claim every at in result.used..bytes.size { bytes[at] == result.pad.byte(charset) }

  // All of the padding is found.
  claim every at in 0..bytes.size {
    kinds.is_padded_from(bytes, charset, at) == (at >= result.used)
  }

  pad: Pad = match bytes.last() {
    some(0x00) => :low_values
    some(0xFF) => :high_values
    else => :spaces
  }

  pad_byte = pad.byte(charset)
  var used = bytes.size
  while used > 0 and bytes[used - 1] == pad_byte { used -= 1 }
  Padding { pad, used }
}

pub type PaddingModel { charset: Charset, pads: Table, used: Tree }

// `max_used` is 0 for a field that's padded only when it's blank.
pub fn PaddingModel.new(edit model: Model, charset: Charset, max_used: Size) -> PaddingModel {
  pads = model.add_table(1, Pad.all.size)
  PaddingModel { charset, pads, used: model.add_tree(max_used + 1) }
}

// Writes the padding, and returns how many bytes come before it.
pub inline fn PaddingModel.write(self, edit writer: Writer, bytes: [u8]) -> Size {
  padding = padding_of(bytes, @charset)
  writer.put(@pads, 0, Int(padding.pad))
  @used.write(edit writer, padding.used)
  padding.used
}

// Fills in the padding, and returns how many bytes come before it.
pub inline fn PaddingModel.read(self, edit reader: Reader, edit bytes: [u8]) -> Size {
  pad = Pad.all.get(reader.get(@pads, 0)) else fail Corrupt {}
  used = @used.read(edit reader)
  bytes[used..].fill(pad.byte(@charset))
  used
}

pub fn PaddingModel.bits_spent(self, writer: Writer) -> F64 {
  writer.bits_spent(@pads) + writer.bits_spent(@used.table)
}
