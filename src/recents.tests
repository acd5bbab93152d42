fn value(number: Int) -> [u8; 4] { u32(number).be_bytes() }

test "a value is found in the slot that it was given" {
  var recents = Recents(4, 1)
  expect recents.find(value(0)) is none and recents.get(0) is none
  for number in 0..100 { recents.add(value(number)) }
  for number in 0..100 { expect recents.find(value(number)) == number }
}

test "a value that's in use keeps its slot, while others pass through in fixed memory" {
  var recents = Recents(4, max_total_slots / 8)
  for number in 0..1000 {
    recents.add(value(number))
    expect recents.find(value(number)) is not none
    recents.mark_used(0)
  }

  expect recents.get(0) == value(0)[..] and recents.find(value(1)) is none
  expect recents.values.size == 8 * 4
}
