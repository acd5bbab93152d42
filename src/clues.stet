// Learns what gives a record's layout away. Only the compressor does this, and it names the clue
// that it has picked in the archive.
import xxh { xxh64 }
import ./layouts { Field }

// Something that's known before a record's layout is.
pub type Clue = last_layout | shared_field(Size)

// Returns a hash of what the clue says of this record.
pub inline fn Clue.reading(self, shared_fields: [Field], record: [u8], last_layout: Size) -> u64 {
  match self {
    :last_layout => xxh64([], u64(last_layout))
    :shared_field(index) => xxh64(shared_fields[index].bytes_in(record))
  }
}

pub fn all_clues(shared_fields: [Field]) -> List<Clue> {
  List.filled_by(1 + shared_fields.size, at => if at == 0 {
    :last_layout
  } else {
    :shared_field(at - 1)
  })
}

const memory_slots = 4096

// A clue guesses that a reading means the layout that it meant last time. `memory` has a
// fingerprint of each such pair.
type Candidate { clue: Clue, memory: List<u32>, misses: Int = 0 }

// Counts of misses are halved when the best one reaches this, so that old ones fade.
const max_misses = 64

// The first candidate is the last layout.
pub type ClueFinder { candidates: List<Candidate>, pub readonly best: Size = 0 }

pub fn ClueFinder.new(shared_fields: [Field]) -> ClueFinder {
  ClueFinder {
    candidates: all_clues(shared_fields).map(clue => {
      Candidate { clue, memory: List.filled(memory_slots, u32(0)) }
    }),
  }
}

pub fn ClueFinder.learn(edit self, shared_fields: [Field], record: [u8], last: Size, layout: Size) {
  var best_missed = false
  for at in 0..@candidates.size {
    edit candidate = @candidates[at]
    reading = candidate.clue.reading(shared_fields, record, last)
    fingerprint = u32(reading >> 32) +% u32.wrap(layout)
    missed = replace(edit candidate.memory[Int(reading % memory_slots)], fingerprint) != fingerprint
    candidate.misses += Int(missed)
    if at == @best { best_missed = missed }
  }

  if best_missed { @reconsider() }
}

// A change of clue costs bits, so a field has to be clearly better to take over. One that turns
// out no better than the last layout loses its place.
fn ClueFinder.reconsider(edit self) {
  leader = @candidates.find_min_by(candidate => candidate.misses) else panic("there's always one")
  if leader == 0 or 3 * @candidates[leader].misses + 6 < 2 * @candidates[@best].misses {
    @best = leader
  }

  if @candidates[@best].misses >= max_misses {
    for edit candidate in @candidates { candidate.misses /= 2 }
  }
}
