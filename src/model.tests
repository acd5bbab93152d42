type Context = Int where 0 <= it < 3
type Number = Int where 0 <= it < 300

type Step = listed(Context, Symbol) | keyed(u8, Context, Symbol) | number(Number) | plain(u8)

data Parts { model: Model, table: Table, pool: Pool, tree: Tree }

// The pool is tiny, so that keys push each other out.
fn parts() -> Parts {
  var model = Model()
  (table, pool, tree) = (model.add_table(3), model.add_pool(2), model.add_tree(300))
  Parts { model, table, pool, tree }
}

fn Parts.write(self, edit writer: Writer, steps: [Step]) {
  for step in steps {
    match step {
      :listed(context, symbol) => writer.put(@table, context, symbol)
      :keyed(key, context, symbol) => {
        writer.put_keyed(@pool.key(@table, key), @table, context, symbol)
      }
      :number(number) => @tree.write(edit writer, number)
      :plain(byte) => writer.put_plain([byte])
    }
  }
}

test "a reader gets what a writer put, block after block" (blocks: List<List<Step>>) {
  p = parts()
  var writer = Writer(p.model), reader = Reader(p.model)
  for steps in blocks {
    p.write(edit writer, steps)
    reader.start_block(writer.finish_block())
    for step in steps {
      match step {
        :listed(context, symbol) => expect reader.get(p.table, context) == symbol
        :keyed(key, context, symbol) => {
          expect reader.get_keyed(p.pool.key(p.table, key), p.table, context) == symbol
        }
        :number(number) => expect p.tree.read(edit reader) == number
        :plain(byte) => {
          var bytes = [u8(0)]
          reader.get_plain(edit bytes)
          expect bytes == [byte]
        }
      }
    }

    reader.finish_block()
  }
}

test "each table is charged for its own symbols, and the charges match the output" {
  p = parts()
  var writer = Writer(p.model)
  for i in 0..2000 { p.write(edit writer, [:listed(0, 5), :number(i * 7 % 256)]) }

  (steady, varied) = (writer.bits_spent(p.table), writer.bits_spent(p.tree.table))
  expect steady < 40.0 and 8.0 * 2000.0 < varied < 8.5 * 2000.0
  expect 32.0 <= F64(8 * writer.finish_block().size) - steady - varied <= 65.0
}

test "a trial gives the true price, and leaves no trace" (before: List<Step>, steps: List<Step>) {
  p = parts()
  modeled = steps.filter(step => step is not :plain(_))
  var writer = Writer(p.model)
  p.write(edit writer, before)

  untried = copy writer
  writer.start_trial()
  p.write(edit writer, modeled)
  price = writer.end_trial()
  expect writer == untried

  p.write(edit writer, modeled)
  expect writer.all_bits_spent() - untried.all_bits_spent() == price
}

test "a number past a tree's limit is refused" {
  var wide = Model(), narrow = Model()
  (wide_tree, narrow_tree) = (wide.add_tree(16), narrow.add_tree(15))
  var writer = Writer(wide), reader = Reader(narrow)
  wide_tree.write(edit writer, 15)
  reader.start_block(writer.finish_block())
  expect narrow_tree.read(edit reader) fails Corrupt {}
}

test "the proved round trip's condition is met by the writer's own block" {
  p = parts()
  steps: List<CodedSymbol> = [
    :listed(p.table, 1, 9),
    :keyed(p.pool.key(p.table, 7), p.table, 2, 3),
    :plain(200),
  ]
  var first = Writer(p.model), writer = Writer(p.model), reader = Reader(p.model)
  p.write(edit first, [:listed(1, 9), :keyed(7, 2, 3), :plain(200)])
  expect reads_what_was_written(edit writer, edit reader, steps, first.finish_block())
}
