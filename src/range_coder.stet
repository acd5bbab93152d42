// A range coder. Each symbol is given as its share of `total`, and takes log2(total / share) bits.
//
// The coder keeps a 64-bit window on one long number, and moves the window 32 bits at a time, so
// most symbols touch no bytes at all.
part proofs/range_coder

pub const total_bits = 15
pub const total = 1 << total_bits

const min_range = u64(1) << 32

// A place in 0..total.
pub type Point = Int where 0 <= it < total

// The part of 0..total that stands for one symbol.
pub data Share { start: Int, end: Int } where 0 <= start < end <= total

// The coded bytes aren't any that an Encoder writes.
pub data Corrupt {}

pub type Encoder { low: u64 = 0, range: u64 = u64.max_value(), output: List<u8> = [] }
  claim @range >= min_range
  // There's always room for a carry.
  claim big_endian(@output) * window + @low + @range <= pow256(@output.size) * window

pub fn Encoder.new() -> Encoder {
  claim result.interval() == interval_of([])

  Encoder {}
}

pub inline fn Encoder.put(edit self, share: Share) {
  claim never panics
  claim @interval() == (old self).interval().after(share)

  unit = @range >> total_bits
  offset = unit * u64(share.start)
  @low = @low +% offset
  if @low < offset and not carry(edit @output) { panic("there's always room for a carry") }

  @range = unit * u64(share.end - share.start)
  if @range < min_range {
    proof four_more_bytes(@output, big_endian_bytes(Int(@low >> 32), 4))
    @output.put_be32(u32(@low >> 32))
    @low = @low <<% 32
    @range <<= 32
  }
}

// Adds one to the number that has been written so far. Returns false if it was all ones.
fn carry(edit output: [u8]) -> Bool {
  claim big_endian(old output) + 1 == if result { big_endian(output) } else { pow256(output.size) }

  for at in reverse 0..output.size {
    proof one_is_added(old output, output.with_item_at(at, output[at] +% 1), at)
    output[at] = output[at] +% 1
    if output[at] != 0 { return true }
  }

  false
}

// Returns the coded bytes, and starts again.
pub fn Encoder.finish(edit self) -> List<u8> {
  claim (old self).interval().ends_as(result)
  claim @interval() == interval_of([])

  proof eight_more_bytes(@output, big_endian_bytes(Int(@low), 8))
  @output.put_be64(@low)
  replace(edit self, Encoder {}).output
}

// `code` is how far the coded number is above the low end of the range.
pub type Decoder { pub readonly input: List<u8>, at: Size, code: u64, range: u64 }
  claim @range >= min_range

pub fn Decoder.new(take input: List<u8>) -> Decoder {
  claim fails == (input.size < 8)
  claim if succeeds { result.input == input and result.follows(interval_of([])) }

  code = input.be64(0) else fail Corrupt {}
  Decoder { input, at: 8, code, range: u64.max_value() }
}

// Returns a decoder that has finished, as it would have for no symbols.
pub fn Decoder.empty() -> Decoder {
  Decoder { input: [], at: 0, code: 0, range: u64.max_value() }
}

// Returns a point in the next symbol's share. Find that share, and pass it to `consume`.
pub inline fn Decoder.peek(self) -> Point {
  claim never panics
  claim if succeeds { result == @point() } else { @point() >= total }
  claim every interval: Interval {
    every share: Share {
      if @follows(interval) and interval.after(share).contains(@input) {
        succeeds and share.start <= result < share.end
      }
    }
  }

  point = @code / (@range >> total_bits)
  if point >= total { fail Corrupt {} }
  Int(point)
}

pub inline fn Decoder.consume(edit self, share: Share) {
  claim @input == old @input
  claim every interval: Interval {
    if (old self).follows(interval) and interval.after(share).contains(@input) {
      succeeds and @follows(interval.after(share))
    }
  }

  proof prefix_grows(@input, @at)
  unit = @range >> total_bits
  (code, range) = (@code - unit * u64(share.start), unit * u64(share.end - share.start))
  if range < min_range {
    word = @input.be32(@at) else fail Corrupt {}
    @at += 4
    (@code, @range) = ((code << 32) | u64(word), range << 32)
  } else {
    (@code, @range) = (code, range)
  }
}

// Fails unless the input ends here, exactly as an Encoder would have ended it.
pub fn Decoder.finish(self) {
  if @at != @input.size or @code != 0 { fail Corrupt {} }
}
