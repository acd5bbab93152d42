// Proves that a Decoder reads what an Encoder wrote.
//
// The coded bytes are one long number. Each share narrows an interval, and the number ends up
// inside every one of those intervals. So a decoder that has followed the encoder so far finds its
// point in the next share.
part of range_coder

// Any run of shares is read back: each point is in its share, and the input ends where it should.
pub fn reads_what_it_wrote(shares: [Share]) -> Bool {
  claim never panics
  claim succeeds and result

  var encoder = Encoder()
  for done, share in shares {
    invariant encoder.interval() == interval_of(shares[..done])

    encoder.put(share)
  }

  coded = encoder.finish()
  var decoder = Decoder(copy coded)
  for done, share in shares {
    // The decoder is where the encoder was after the same shares.
    invariant decoder.input == coded and decoder.follows(interval_of(shares[..done]))

    proof stays_inside(shares, done + 1, coded)
    if not (share.start <= decoder.peek() < share.end) { return false }
    decoder.consume(share)
  }

  decoder.finish()
  true
}

const window = i128(1) << 64

// The numbers from `low` up to `low + range`, written in `size` bytes.
pub spec data Interval { low: Int, range: Int, size: Int }

pub spec fn Interval.after(self, share: Share) -> Interval {
  unit = @range / total
  (low, range) = (@low + unit * share.start, unit * (share.end - share.start))
  if range < min_range {
    Interval { low: low * min_range, range: range * min_range, size: @size + 4 }
  } else {
    Interval { low, range, size: @size }
  }
}

pub spec fn interval_of(shares: [Share]) -> Interval {
  claim min_range <= result.range < window and result.size >= 8

  last = shares.last() else return Interval { low: 0, range: window - 1, size: 8 }
  interval_of(shares[..shares.size - 1]).after(last)
}

pub spec fn Interval.contains(self, coded: [u8]) -> Bool {
  0 <= @size <= coded.size and @low <= big_endian(coded[..@size]) < @low + @range
}

pub spec fn Interval.ends_as(self, coded: [u8]) -> Bool {
  coded.size == @size and big_endian(coded) == @low
}

pub spec fn Encoder.interval(self) -> Interval {
  Interval { low: big_endian(@output) * window + @low, range: @range, size: @output.size + 8 }
}

pub spec fn Decoder.point(self) -> Int { @code / (@range / total) }

pub spec fn Decoder.follows(self, interval: Interval) -> Bool {
  @at == interval.size
    and @at <= @input.size
    and @range == interval.range
    and @code == big_endian(@input[..@at]) - interval.low
}

// The finished number is inside each interval that led to it.
proof fn stays_inside(shares: [Share], done: Int, coded: [u8]) {
  require 0 <= done <= shares.size, interval_of(shares).ends_as(coded)
  decreases shares.size - done

  claim interval_of(shares[..done]).contains(coded)

  if done < shares.size {
    stays_inside(shares, done + 1, coded)
    lands_in_share(interval_of(shares[..done]), shares[done], coded)
  }
}

// A number that is inside an interval after a share was inside it before.
pub proof fn only_narrows(interval: Interval) {
  require interval.size >= 0, interval.range >= min_range

  claim every share: Share {
    every coded: List<u8> {
      if interval.after(share).contains(coded) { interval.contains(coded) }
    }
  }
}

proof fn lands_in_share(interval: Interval, share: Share, coded: [u8]) {
  require interval.size >= 0, interval.range >= min_range, interval.after(share).contains(coded)

  claim interval.contains(coded)
  claim interval.range / total * share.start
    <= big_endian(coded[..interval.size]) - interval.low
    < interval.range / total * share.end
}

proof fn prefix_grows(coded: [u8], size: Int) {
  require size >= 0

  claim if coded.be32(size) is some(word) {
    big_endian(coded[..size + 4]) == big_endian(coded[..size]) * min_range + word
  }
}

proof fn four_more_bytes(bytes: [u8], more: [u8]) {
  require more.size == 4

  claim big_endian(bytes + more) == big_endian(bytes) * min_range + big_endian(more)
  claim pow256(bytes.size + 4) == pow256(bytes.size) * min_range
}

proof fn eight_more_bytes(bytes: [u8], more: [u8]) {
  require more.size == 8

  claim big_endian(bytes + more) == big_endian(bytes) * window + big_endian(more)
}

// `sum` is `bytes` once a carry has run as far as `at`.
proof fn one_is_added(bytes: [u8], sum: [u8], at: Int) {
  require 0 <= at < bytes.size, sum.size == bytes.size, sum[..at] == bytes[..at]
  require every k in at + 1..bytes.size { bytes[k] == 255 and sum[k] == 0 }

  claim if sum[at] == bytes[at] + 1 { big_endian(sum) == big_endian(bytes) + 1 }

  if at + 1 < bytes.size {
    one_is_added(bytes[..bytes.size - 1], sum[..sum.size - 1], at)
  }
}
