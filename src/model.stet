// All that the coder has learned, as tables of odds. A Writer and a Reader that start with the
// same Model, and see the same symbols, learn the same things.
part proofs/model

import ./odds { Odds, Symbol }
import ./range_coder { Corrupt, Decoder, Encoder, Interval, Share, total }

// A run of odds in the model, one for each context. `id` names its line in the Writer's accounts.
pub type Table { pub readonly id: Size, first: Size, size: Size }

// Odds for contexts that are too many to list, found by a hash. A new one pushes an old one out.
pub type Pool { first: Size, bits: PoolBits }

type PoolBits = Int where 1 <= it <= 24

// In a pool, `tag` has more bits of the hash, to tell whose odds these are. It's 0 at first.
type Cell { odds: Odds, tag: u32 = 0 }

pub type Model { cells: List<Cell>, tables: Size }

pub fn Model.new() -> Model { Model { cells: [], tables: 0 } }

// Adds a table whose odds start by expecting the first `symbols` symbols.
pub fn Model.add_table(edit self, contexts: Size, symbols: Int = 16) -> Table {
  table = Table { id: @tables, first: @cells.size, size: contexts }
  @cells.grow_by(contexts, Cell { odds: Odds.even(symbols) })
  @tables += 1
  table
}

pub fn Model.add_pool(edit self, bits: PoolBits) -> Pool {
  pool = Pool { first: @cells.size, bits }
  @cells.grow_by(1 << bits, Cell { odds: Odds.even(16) })
  pool
}

inline fn Table.cell_for(self, context: Int) -> Int {
  require 0 <= context < @size

  @first + context
}

// A context in a pool.
pub type Key { at: Int, tag: u32 }

const golden_ratio: u64 = 0x9E37_79B9_7F4A_7C15

inline fn hash_of(table: Table, context: u64) -> u64 {
  (context +% u64(table.id) *% 0xD6E8_FEB8_6659_FD93) *% golden_ratio
}

pub inline fn Pool.key(self, table: Table, context: u64) -> Key {
  hash = hash_of(table, context)
  Key { at: @first + Int(hash >> (64 - @bits)), tag: u16.wrap(hash >> 24) | 1 }
}

// A pool for a few contexts that come again and again. A context may have any cell in its bucket,
// so two that hash to the same place don't push each other out forever. Version 1 had no buckets.
pub type BucketPool { pool: Pool, has_buckets: Bool, turn: u64 = 0 }

const bucket_bits = 3

pub fn Model.add_bucket_pool(edit self, bits: PoolBits, has_buckets: Bool) -> BucketPool {
  require bits >= bucket_bits

  BucketPool { pool: @add_pool(bits), has_buckets }
}

// Call this after each record. The turn says which cell a full bucket gives up.
pub fn BucketPool.next_turn(edit self) { @turn = @turn +% golden_ratio }

inline fn BucketPool.key(self, model: Model, table: Table, context: u64) -> Key {
  if not @has_buckets { return @pool.key(table, context) }

  hash = hash_of(table, context)
  (home, tag) = (hash >> (64 - @pool.bits), u32.wrap(hash >> 16) | 1)

  // Cells are filled in this order and never emptied, so the context can't be past an empty one.
  for step in 0..1 << bucket_bits {
    at = @pool.first + Int(home ^ u64(step))
    if model.cells[at].tag == tag or model.cells[at].tag == 0 { return Key { at, tag } }
  }

  Key { at: @pool.first + Int(home ^ (@turn >> (64 - bucket_bits))), tag }
}

// Gives the key's cell to it, starting from the broader odds in the cell `parent`.
inline fn Model.inherit(edit self, key: Key, parent: Int) {
  @cells[key.at] = Cell { odds: @cells[parent].odds.renewed(), tag: key.tag }
}

type Price = F32 where it >= 0.0

// The bits that a symbol takes, by the size of its share.
const prices: List<Price> = List.filled_by(total + 1, size => F32((F64(total) / F64(size)).log2()))

pub type Writer {
  model: Model,
  encoder: Encoder,
  // The bits that each table's symbols have taken.
  spent: List<F64>,
  // In a trial, symbols are priced and learned but not written, and `undo` has each cell as it was.
  is_trial: Bool = false,
  pub readonly trial_bits: F64 = 0.0,
  undo: List<(Int, Cell)> = [],
}

pub fn Writer.new(take model: Model) -> Writer {
  Writer { spent: List.filled(model.tables, 0.0), model, encoder: Encoder() }
}

pub inline fn Writer.put(edit self, table: Table, context: Int, symbol: Symbol) {
  claim @carries_on_from(old self)

  cell = table.cell_for(context)
  @save_for_undo(cell)
  @put_in(cell, table, symbol)
}

// Codes a symbol by the key's odds. The table's context stands in for a key that's new, and so it
// learns only from young keys.
pub inline fn Writer.put_keyed(edit self, key: Key, table: Table, context: Int, symbol: Symbol) {
  claim @carries_on_from(old self)

  parent = table.cell_for(context)
  @save_for_undo(key.at)
  if @model.cells[key.at].tag != key.tag { @model.inherit(key, parent) }
  if @model.cells[key.at].odds.is_young() {
    @save_for_undo(parent)
    @model.cells[parent].odds.learn(symbol)
  }

  @put_in(key.at, table, symbol)
}

inline fn Writer.put_in(edit self, cell: Int, table: Table, symbol: Symbol) {
  claim if (old self).can_undo(cell) { @carries_on_from(old self) }
  claim identical(@model, (old @model).learned(cell, symbol))
  claim old @is_trial
    or @encoder.interval() == (old @encoder).interval().after((old @model).share(cell, symbol))

  edit odds = @model.cells[cell].odds
  share = odds.share(symbol)
  odds.learn(symbol)
  proof change_is_undone(old @model.cells, @undo, cell, @model.cells[cell])
  @spend(table, share)
}

inline fn Writer.spend(edit self, table: Table, share: Share) {
  claim @carries_on_from(old self)
  claim old @is_trial or @encoder.interval() == (old @encoder).interval().after(share)

  bits = F64(prices[share.end - share.start])
  if @is_trial {
    @trial_bits += bits
  } else {
    @encoder.put(share)
    @spent[table.id] += bits
  }
}

inline fn Writer.save_for_undo(edit self, cell: Int) {
  if @is_trial { @undo.push((cell, @model.cells[cell])) }
}

// Until `end_trial`, symbols are only priced.
pub inline fn Writer.start_trial(edit self) { @is_trial = true }

// Undoes the trial, and returns its bits.
pub inline fn Writer.end_trial(edit self) -> F64 {
  claim identical(result, old @trial_bits)
  claim @is_at_rest() and identical(@untried(), (old self).untried())

  while @undo.pop() is some((cell, saved)) { @model.cells[cell] = saved }
  @is_trial = false
  replace(edit @trial_bits, 0.0)
}

// Writes bytes with no model, at exactly 8 bits each.
pub fn Writer.put_plain(edit self, bytes: [u8]) {
  require not @is_trial

  for byte in bytes { @put_byte(byte) }
}

inline fn Writer.put_byte(edit self, byte: u8) { @encoder.put(plain_share(byte)) }

const plain_share_size = total / 256

fn plain_share(byte: u8) -> Share {
  Share { start: Int(byte) * plain_share_size, end: (Int(byte) + 1) * plain_share_size }
}

pub fn Writer.bits_spent(self, table: Table) -> F64 { @spent[table.id] }

pub fn Writer.all_bits_spent(self) -> F64 { @spent.sum() }

// Returns the bytes for the symbols since the last block. What was learned is kept.
pub fn Writer.finish_block(edit self) -> List<u8> { @encoder.finish() }

pub type Reader { model: Model, decoder: Decoder }

pub fn Reader.new(take model: Model) -> Reader { Reader { model, decoder: Decoder.empty() } }

pub fn Reader.start_block(edit self, take coded: List<u8>) { @decoder = Decoder(coded) }

pub inline fn Reader.get(edit self, table: Table, context: Int) -> Symbol fails Corrupt {
  @get_in(table.cell_for(context))
}

pub inline fn Reader.get_keyed(edit self, key: Key, table: Table, context: Int) -> Symbol {
  parent = table.cell_for(context)
  if @model.cells[key.at].tag != key.tag { @model.inherit(key, parent) }
  is_young = @model.cells[key.at].odds.is_young()
  symbol = @get_in(key.at)
  if is_young { @model.cells[parent].odds.learn(symbol) }
  symbol
}

inline fn Reader.get_in(edit self, cell: Int) -> Symbol {
  require 0 <= cell < @model.cells.size

  // Whatever the coded bytes are, they give a symbol or are refused.
  claim never panics
  claim if succeeds { identical(@model, (old @model).learned(cell, result)) }
  claim every interval: Interval {
    every meant in 0..16 {
      spec next = interval.after((old @model).share(cell, meant))
      if (old @decoder).follows(interval) and next.contains(@decoder.input) {
        succeeds and result == meant and @decoder.follows(next)
      }
    }
  }

  edit odds = @model.cells[cell].odds
  symbol = odds.symbol_at(@decoder.peek())
  @decoder.consume(odds.share(symbol))
  odds.learn(symbol)
  symbol
}

pub fn Reader.get_plain(edit self, edit bytes: [u8]) {
  for edit byte in bytes { byte = @get_byte() }
}

inline fn Reader.get_byte(edit self) -> u8 {
  claim never panics

  byte = u8(@decoder.peek() / plain_share_size)
  @decoder.consume(plain_share(byte))
  byte
}

pub fn Reader.finish_block(self) { @decoder.finish() }

// Codes whole numbers below a limit, a nibble at a time, and learns how often each one comes.
pub type Tree { pub readonly table: Table, limit: Size, nibbles: Int }

pub fn Model.add_tree(edit self, limit: Size) -> Tree {
  var nibbles = 1, nodes = 1
  while 1 << (4 * nibbles) < limit {
    nodes = 16 * nodes + 1
    nibbles += 1
  }

  Tree { table: @add_table(nodes), limit, nibbles }
}

pub inline fn Tree.write(self, edit writer: Writer, number: Int) {
  require 0 <= number < @limit

  claim writer.carries_on_from(old writer)

  var node = 0
  for place in reverse 0..@nibbles {
    nibble = (number >> (4 * place)) & 15
    writer.put(@table, node, nibble)
    node = 16 * node + 1 + nibble
  }
}

pub inline fn Tree.read(self, edit reader: Reader) -> Size {
  var node = 0, number = 0
  for _ in 0..@nibbles {
    nibble = reader.get(@table, node)
    node = 16 * node + 1 + nibble
    number = 16 * number + nibble
  }

  if number >= @limit { fail Corrupt {} }
  number
}

// These two learn separately for each `subject`, which should be a hash.
pub inline fn Tree.write_keyed(
  self,
  edit writer: Writer,
  pool: BucketPool,
  subject: u64,
  number: Int,
) {
  require 0 <= number < @limit

  claim writer.carries_on_from(old writer)

  var node = 0
  for place in reverse 0..@nibbles {
    nibble = (number >> (4 * place)) & 15
    key = pool.key(writer.model, @table, subject +% u64(node))
    writer.put_keyed(key, @table, node, nibble)
    node = 16 * node + 1 + nibble
  }
}

pub inline fn Tree.read_keyed(self, edit reader: Reader, pool: BucketPool, subject: u64) -> Size {
  var node = 0, number = 0
  for _ in 0..@nibbles {
    key = pool.key(reader.model, @table, subject +% u64(node))
    nibble = reader.get_keyed(key, @table, node)
    node = 16 * node + 1 + nibble
    number = 16 * number + nibble
  }

  if number >= @limit { fail Corrupt {} }
  number
}
