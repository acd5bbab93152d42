// Codes blocks of records. Only the last block may end with part of a record.
import ./layouts { Schema }
import ./model { Model, Reader, Writer }

pub type Compressor { pub readonly schema: Schema, writer: Writer }

pub fn Compressor.new(take schema: Schema) -> Compressor {
  Compressor { schema, writer: Writer(Model()) }
}

pub fn Compressor.compress(edit self, block: [u8]) -> List<u8> {
  @writer.put_plain(block)
  @writer.finish_block()
}

pub type Expander { pub readonly schema: Schema, reader: Reader }

pub fn Expander.new(take schema: Schema) -> Expander {
  Expander { schema, reader: Reader(Model()) }
}

pub fn Expander.expand(edit self, take coded: List<u8>, size: Size) -> List<u8> {
  var block = List.filled(size, u8(0))
  @reader.start_block(coded)
  @reader.get_plain(edit block)
  @reader.finish_block()
  block
}
