// The values that a field has held lately, each in a numbered slot. When the slots run out, a new
// value replaces one that hasn't been used for a while (the "clock" policy).
import xxh { xxh64 }

pub const max_slots = 4096
const max_value_bytes = 1 << 17

// All fields together have about this many slots at most.
const max_total_slots = 1 << 20

const certain = 1 << 16

pub type Recents {
  value_size: Size,
  pub readonly capacity: Size,
  values: List<u8> = [],
  // Whether each slot has been used since the hand last passed it.
  is_used: List<Bool> = [],
  hand: Size = 0,
  // A running average of how often a value was found, which starts hopeful.
  hit_rate: Int = certain,
  // The last two slots that were filled for each hash. They may have been filled again since.
  index: List<[u16; 2]>,
}
  // However many values pass through, it never holds more than its slots have room for.
  claim @is_used.size <= @capacity and @values.size == @is_used.size * @value_size
  claim every method {
    @capacity == old @capacity and @value_size == old @value_size and @index.size == old @index.size
  }

pub fn Recents.new(value_size: Size, field_count: Size, slot_limit: Size = max_slots) -> Recents {
  claim result.capacity * value_size <= max(131_072, value_size)

  capacity =
    max(min(slot_limit, min(max_value_bytes / value_size, max_total_slots / field_count)), 1)
  buckets = 2 << u64(capacity - 1).bit_width()
  Recents { value_size, capacity, index: List.filled(buckets, [u16(0); 2]) }
}

// Returns none for a slot that hasn't been filled.
pub inline fn Recents.get(self, slot: Size) -> [u8]? {
  @values.slice(slot * @value_size, (slot + 1) * @value_size)
}

inline fn Recents.bucket_for(self, value: [u8]) -> Int { Int(xxh64(value) & u64(@index.size - 1)) }

// This may miss a value that's there, which only costs bits.
pub inline fn Recents.find(self, value: [u8]) -> Size? {
  claim if result is some(slot) { @get(slot) == value }

  for slot in @index[@bucket_for(value)] {
    if @get(slot) == value { return slot }
  }

  none
}

// Whether naming slots is likely to beat spelling values out, at about `spelling_bits` each.
pub inline fn Recents.pays_off(self, spelling_bits: Int) -> Bool {
  @hit_rate > certain * 3 / 4 or spelling_bits > u64(@is_used.size).bit_width() + 1
}

pub inline fn Recents.mark_used(edit self, slot: Size) {
  @is_used[slot] = true
  @hit_rate += (certain - @hit_rate) >> 6
}

pub fn Recents.add(edit self, value: [u8]) {
  require value.size == @value_size

  @hit_rate -= @hit_rate >> 6
  slot = @free_slot()
  @values[slot * @value_size..(slot + 1) * @value_size].copy_from(value)
  edit bucket = @index[@bucket_for(value)]
  bucket = [u16(slot), bucket[0]]
}

fn Recents.free_slot(edit self) -> Size {
  if @is_used.size < @capacity {
    @values.grow_by(@value_size, 0)
    @is_used.push(false)
    return @is_used.size - 1
  }

  loop {
    slot = @hand
    @hand = if slot + 1 == @capacity { 0 } else { slot + 1 }
    if not replace(edit @is_used[slot], false) { return slot }
  }
}
