import random

// A serial number, a constant, noise, and two fields that may be type codes.
const shared_fields: List<Field> =
  List.filled_by(5, at => { Field { name: "f", kind: :filler, start: 2 * at, size: 2 } })

// Shows the finder records with these layouts. The field at `telling` has a code for the layout.
fn ClueFinder.study(edit self, taken: [Int], telling: Int?) -> Clue {
  var rng = random.new(1), last = 0
  for serial, layout in taken {
    var values = [serial, 7, rng.below(3), rng.below(3), rng.below(3)]
    if telling is some(at) { values[at] = 1000 - 9 * layout }
    @learn(shared_fields, values.flat_map(value => copy u16(value).be_bytes()[..]), last, layout)
    last = layout
  }

  @best
}

fn shuffled(count: Int, layout_count: Int) -> List<Int> {
  var rng = random.new(2)
  List.filled_by(count, _ => rng.below(layout_count))
}

test "the field that gives the layout away is soon found" {
  (telling, layout_count) = (each(3, 4), each(2, 5, 20))
  var finder = ClueFinder(shared_fields)
  expect finder.study(shuffled(100, layout_count), telling) == :shared_field(telling)
}

test "it's found even if all but a few records have one layout" {
  var finder = ClueFinder(shared_fields)
  expect finder.study(List.filled_by(2000, at => Int(at % 200 == 0)), 3) == :shared_field(3)
}

test "when another field takes over, that's found too" {
  var finder = ClueFinder(shared_fields)
  expect finder.study(shuffled(3000, 3), 3) == :shared_field(3)
  expect finder.study(shuffled(800, 3), 4) == :shared_field(4)
}

test "no field is picked if layouts take turns, or if nothing gives them away" {
  var finder = ClueFinder(shared_fields)
  taken = each(List.filled_by(1000, at => at % 3), shuffled(1000, 3))
  expect finder.study(taken, none) == :last_layout
}

test "a type code is wrong only the first time it's seen, whatever the codes are" (seed: u64) {
  var rng = random.new(seed)
  code_field = [Field { name: "code", kind: :filler, start: 0, size: 4 }]
  codes = List.filled_by(200, at => (rng.bytes(3) + [u8(at)], rng.below(3)))

  // There may be no room left when the codes begin.
  var finder = ClueFinder(code_field)
  for _ in 0..rng.below(2) * 3 * memory_slots { finder.learn(code_field, rng.bytes(4), 0, 0) }

  for (code, layout) in codes { finder.learn(code_field, code, 0, layout) }
  for _ in 0..2000 {
    (code, layout) = codes[rng.below(codes.size)]
    misses = finder.misses_of(:shared_field(0))
    finder.learn(code_field, code, 0, layout)
    expect finder.misses_of(:shared_field(0)) <= misses
  }
}

fn one_byte_fields(count: Int) -> List<Field> {
  List.filled_by(count, at => Field { name: "f", kind: :filler, start: at, size: 1 })
}

// Returns layouts that go through spells of short and long runs, which take turns or are shuffled.
fn in_spells(edit rng: random.Rng, layout_count: Int) -> List<Int> {
  var taken = List<Int>()
  for _ in 0..rng.between(1, 4) {
    (length, is_shuffled) = ([1, 2, 3, 10, 50][rng.below(5)], rng.chance(0.5))
    for run in 0..rng.between(1, 150) {
      layout = if is_shuffled { rng.below(layout_count) } else { run % layout_count }
      taken.grow_by(length, layout)
    }
  }

  taken
}

test "a field with one value throughout is never the clue, and has no say in which is" (seed: u64) {
  var rng = random.new(seed), last = 0
  (with_it, without_it) = (one_byte_fields(3), one_byte_fields(2))
  var finder = ClueFinder(with_it), other_finder = ClueFinder(without_it)

  // The first field is a type code, which may often be wrong. The second changes now and then.
  var record = [u8(0), 0, 7]
  (wrong_odds, change_odds) = ([0.0, 0.01, 0.3, 1.0][rng.below(4)], rng.float().powi(4))
  layout_count = rng.between(1, 5)
  for layout in in_spells(edit rng, layout_count) {
    record[0] = u8(if rng.chance(wrong_odds) { rng.below(256) } else { layout })
    if rng.chance(change_odds) { record[1] = u8(rng.below(4)) }
    finder.learn(with_it, record, last, layout)
    other_finder.learn(without_it, record, last, layout)
    expect finder.best != :shared_field(2)
    expect finder.best == other_finder.best
    last = layout
  }
}

test "a field that the records are sorted by isn't the clue, if each value has several layouts" (
  seed: u64,
) {
  var rng = random.new(seed), finder = ClueFinder(one_byte_fields(1)), last = 0, run = 0
  (described, layout_count) = (one_byte_fields(1), rng.between(2, 5))
  for branch in 0..rng.between(1, 100) {
    for _ in 0..[2, 2, 3, 20][rng.below(4)] {
      run += 1
      for _ in 0..rng.between(2, 30) {
        finder.learn(described, [u8(branch)], last, run % layout_count)
        expect finder.best == :last_layout
        last = run % layout_count
      }
    }
  }
}

test "a type code is found in runs of any length, and loses its place if it stops changing" {
  (length, layout_count) = (each(2, 3, 10, 100), each(2, 5))
  taken = List.filled_by(400 * length, at => at / length % layout_count)
  var finder = ClueFinder(shared_fields)
  expect finder.study(taken, 3) == :shared_field(3)

  for at, layout in taken {
    finder.learn(shared_fields, [0; 10], taken[(at + taken.size - 1) % taken.size], layout)
  }

  expect finder.best == :last_layout
}

test "a field that gives only one of the layouts away is found, and keeps its place" {
  var finder = ClueFinder(one_byte_fields(1)), last = 0
  for at, layout in shuffled(10_000, 3) {
    finder.learn(one_byte_fields(1), [u8(Int(layout == 0))], last, layout)
    expect at < 500 or finder.best == :shared_field(0)
    last = layout
  }
}
