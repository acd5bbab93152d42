import random

// A serial number, a constant, noise, and two fields that may be type codes.
const shared_fields: List<Field> =
  List.filled_by(5, at => { Field { name: "f", kind: :filler, start: 2 * at, size: 2 } })

// Shows the finder records with these layouts. The field at `telling` has a code for the layout.
fn ClueFinder.study(edit self, taken: [Int], telling: Int?) -> Clue {
  var rng = random.new(1), last = 0
  for serial, layout in taken {
    var values = [serial, 7, rng.below(3), rng.below(3), rng.below(3)]
    if telling is some(at) { values[at] = 1000 - 9 * layout }
    @learn(shared_fields, values.flat_map(value => copy u16(value).be_bytes()[..]), last, layout)
    last = layout
  }

  @candidates[@best].clue
}

fn shuffled(count: Int, layout_count: Int) -> List<Int> {
  var rng = random.new(2)
  List.filled_by(count, _ => rng.below(layout_count))
}

test "the field that gives the layout away is soon found" {
  (telling, layout_count) = (each(3, 4), each(2, 5, 20))
  var finder = ClueFinder(shared_fields)
  expect finder.study(shuffled(100, layout_count), telling) == :shared_field(telling)
}

test "it's found even if all but a few records have one layout" {
  var finder = ClueFinder(shared_fields)
  expect finder.study(List.filled_by(2000, at => Int(at % 200 == 0)), 3) == :shared_field(3)
}

test "when another field takes over, that's found too" {
  var finder = ClueFinder(shared_fields)
  expect finder.study(shuffled(3000, 3), 3) == :shared_field(3)
  expect finder.study(shuffled(800, 3), 4) == :shared_field(4)
}

test "no field is picked if layouts take turns, or if nothing gives them away" {
  var finder = ClueFinder(shared_fields)
  taken = each(List.filled_by(1000, at => at % 3), shuffled(1000, 3))
  expect finder.study(taken, none) == :last_layout
}

test "a type code is wrong only the first time it's seen, whatever the codes are" (seed: u64) {
  var rng = random.new(seed)
  code_field = [Field { name: "code", kind: :filler, start: 0, size: 4 }]
  codes = List.filled_by(200, at => (rng.bytes(3) + [u8(at)], rng.below(3)))

  // There may be no room left when the codes begin.
  var finder = ClueFinder(code_field)
  for _ in 0..rng.below(2) * 3 * memory_slots { finder.learn(code_field, rng.bytes(4), 0, 0) }

  for (code, layout) in codes { finder.learn(code_field, code, 0, layout) }
  for _ in 0..2000 {
    (code, layout) = codes[rng.below(codes.size)]
    misses = finder.candidates[1].misses
    finder.learn(code_field, code, 0, layout)
    expect finder.candidates[1].misses <= misses
  }
}
