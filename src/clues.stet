// Learns what gives a record's layout away. Only the compressor does this, and it names the clue
// that it has picked in the archive.
import xxh { xxh64 }
import ./layouts { Field }

// Something that's known before a record's layout is.
pub type Clue = last_layout | shared_field(Size)

// Returns a hash of what the clue says of this record.
pub inline fn Clue.reading(self, shared_fields: [Field], record: [u8], last_layout: Size) -> u64 {
  match self {
    :last_layout => xxh64([], u64(last_layout))
    :shared_field(index) => xxh64(shared_fields[index].bytes_in(record))
  }
}

// Each clue is at its own number.
pub fn all_clues(shared_fields: [Field]) -> List<Clue> {
  [Clue.last_layout] + List.filled_by(shared_fields.size, index => Clue.shared_field(index))
}

// The archive names a clue by this.
pub inline fn Clue.number(self) -> Size {
  match self {
    :last_layout => 0
    :shared_field(index) => index + 1
  }
}

const memory_slots = 4096

// Readings that hash to the same place share a bucket. With one slot there, two type codes could
// push each other out forever.
const bucket_size = 8
const bucket_count = memory_slots / bucket_size

// A reading's fingerprint, and the layout that it meant last time.
type Memo { fingerprint: u32 = 0, layout: u32 = 0 }

// A clue guesses that a reading means the layout that it meant last time. Each bucket has its
// newest reading first.
type Candidate {
  clue: Clue,
  memory: List<[Memo; bucket_size]>,
  misses: Int = 0,
  last_reading: u64? = none,
  // The times that the layout changed and the reading didn't.
  oversights: Int = 0,
}

// Returns false if the reading is new, or meant another layout last time.
inline fn Candidate.guess_and_learn(edit self, reading: u64, layout: Size) -> Bool {
  seen = Memo { fingerprint: u32(reading >> 32), layout: u32(layout) }
  edit bucket = @memory[Int(reading % bucket_count)]
  for edit memo in bucket {
    if memo.fingerprint == seen.fingerprint { return replace(edit memo, seen) == seen }
  }

  for at in reverse 1..bucket_size { bucket[at] = bucket[at - 1] }
  bucket[0] = seen
  false
}

// All counts are halved when the best clue's misses reach this, so that old ones fade.
const max_misses = 64

pub type ClueFinder {
  // These are in the order of their clues' numbers.
  candidates: List<Candidate>,
  // The times that the layout changed.
  changes: Int = 0,
  pub readonly best: Clue = :last_layout,
}

pub fn ClueFinder.new(shared_fields: [Field]) -> ClueFinder {
  ClueFinder {
    candidates: all_clues(shared_fields).map(clue => {
      Candidate { clue, memory: List.filled(bucket_count, [Memo {}; bucket_size]) }
    }),
  }
}

pub fn ClueFinder.learn(edit self, shared_fields: [Field], record: [u8], last: Size, layout: Size) {
  is_change = layout != last
  @changes += Int(is_change)
  var best_missed = false
  best_at = @best.number()
  for at, edit candidate in @candidates {
    reading = candidate.clue.reading(shared_fields, record, last)
    missed = not candidate.guess_and_learn(reading, layout)
    candidate.misses += Int(missed)
    if is_change and (candidate.last_reading else reading) == reading { candidate.oversights += 1 }
    candidate.last_reading = reading
    if at == best_at { best_missed = missed }
  }

  if best_missed { @reconsider() }
}

inline fn ClueFinder.misses_of(self, clue: Clue) -> Int { @candidates[clue.number()].misses }

// Where layouts come in runs, the last layout misses twice for each, and any field that seldom
// changes only once. Yet such a field is the costlier clue, since its odds have to be unlearned in
// each run. So a field also has to beat one that never changes.
//
// That one has two faults for each change of layout, a miss and an oversight. A type code has no
// oversights, and so at most one, however often its values are new. A field needs under 4/3 to take
// over, and under 5/3 to stay.
fn ClueFinder.is_telling(self, clue: Clue) -> Bool {
  candidate = @candidates[clue.number()]
  faults = min(candidate.misses, @changes) + candidate.oversights
  3 * faults < (if clue == @best { 5 } else { 4 }) * @changes
}

// A change of clue costs bits, both to name it and to learn its odds, so a field has to be clearly
// better to take over. It needs under 2/3 of the best clue's misses, or two clues that are about as
// good would keep changing places. It also needs a few to spare, since a small count may be luck.
fn is_clearly_fewer(misses: Int, best_misses: Int) -> Bool {
  3 * (misses + spare_misses) < 2 * best_misses
}

const spare_misses = 2

// The last layout needs no margin, so a field that turns out no better than that loses its place.
fn ClueFinder.reconsider(edit self) {
  if not @is_telling(@best) { @best = :last_layout }
  var leader = Clue.last_layout, fewest = @misses_of(:last_layout)
  for candidate in @candidates {
    if candidate.misses < fewest and @is_telling(candidate.clue) {
      (leader, fewest) = (candidate.clue, candidate.misses)
    }
  }

  if leader is :last_layout or is_clearly_fewer(fewest, @misses_of(@best)) { @best = leader }

  if @misses_of(@best) >= max_misses {
    @changes /= 2
    for edit candidate in @candidates {
      candidate.misses /= 2
      candidate.oversights /= 2
    }
  }
}
