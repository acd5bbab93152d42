// Learns what gives a record's layout away. Only the compressor does this, and it names the clue
// that it has picked in the archive.
import xxh { xxh64 }
import ./layouts { Field }

// Something that's known before a record's layout is.
pub type Clue = last_layout | shared_field(Size)

// Returns a hash of what the clue says of this record.
pub inline fn Clue.reading(self, shared_fields: [Field], record: [u8], last_layout: Size) -> u64 {
  match self {
    :last_layout => xxh64([], u64(last_layout))
    :shared_field(index) => xxh64(shared_fields[index].bytes_in(record))
  }
}

pub fn all_clues(shared_fields: [Field]) -> List<Clue> {
  List.filled_by(1 + shared_fields.size, at => if at == 0 {
    :last_layout
  } else {
    :shared_field(at - 1)
  })
}

const memory_slots = 4096

// Readings that hash to the same place share a bucket. With one slot there, two type codes could
// push each other out forever.
const bucket_size = 8
const bucket_count = memory_slots / bucket_size

// A reading's fingerprint, and the layout that it meant last time.
type Memo { fingerprint: u32 = 0, layout: u32 = 0 }

// A clue guesses that a reading means the layout that it meant last time. Each bucket has its
// newest reading first.
type Candidate { clue: Clue, memory: List<[Memo; bucket_size]>, misses: Int = 0 }

// Returns false if the reading is new, or meant another layout last time.
inline fn Candidate.guess_and_learn(edit self, reading: u64, layout: Size) -> Bool {
  seen = Memo { fingerprint: u32(reading >> 32), layout: u32(layout) }
  edit bucket = @memory[Int(reading % bucket_count)]
  for edit memo in bucket {
    if memo.fingerprint == seen.fingerprint { return replace(edit memo, seen) == seen }
  }

  for at in reverse 1..bucket_size { bucket[at] = bucket[at - 1] }
  bucket[0] = seen
  false
}

// Counts of misses are halved when the best one reaches this, so that old ones fade.
const max_misses = 64

// The first candidate is the last layout.
pub type ClueFinder { candidates: List<Candidate>, pub readonly best: Size = 0 }

pub fn ClueFinder.new(shared_fields: [Field]) -> ClueFinder {
  ClueFinder {
    candidates: all_clues(shared_fields).map(clue => {
      Candidate { clue, memory: List.filled(bucket_count, [Memo {}; bucket_size]) }
    }),
  }
}

pub fn ClueFinder.learn(edit self, shared_fields: [Field], record: [u8], last: Size, layout: Size) {
  var best_missed = false
  for at in 0..@candidates.size {
    edit candidate = @candidates[at]
    reading = candidate.clue.reading(shared_fields, record, last)
    missed = not candidate.guess_and_learn(reading, layout)
    candidate.misses += Int(missed)
    if at == @best { best_missed = missed }
  }

  if best_missed { @reconsider() }
}

// A change of clue costs bits, so a field has to be clearly better to take over. One that turns
// out no better than the last layout loses its place.
fn ClueFinder.reconsider(edit self) {
  leader = @candidates.find_min_by(candidate => candidate.misses) else panic("there's always one")
  if leader == 0 or 3 * @candidates[leader].misses + 6 < 2 * @candidates[@best].misses {
    @best = leader
  }

  if @candidates[@best].misses >= max_misses {
    for edit candidate in @candidates { candidate.misses /= 2 }
  }
}
