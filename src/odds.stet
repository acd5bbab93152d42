// The adaptive odds of 16 symbols. A symbol is a nibble, so a packed digit or a sign takes one
// step of the range coder, and learning from it takes a few vector instructions.
import ./range_coder { Point, Share, total }

pub type Symbol = Int where 0 <= it < 16

// Odds move 1 / 2^rate of the way toward each symbol that they see. They start fast, and settle.
type Rate = Int where 1 <= it <= 7

const max_seen = 127

// Symbol s has the share from bounds[s] up to bounds[s + 1].
pub type Odds { bounds: [u16; 17], seen: u8 }
  // Whatever has been learned, each symbol has a share of its own, so it can still be coded.
  claim @bounds[0] == 0 and @bounds[16] == total
  claim every k in 0..16 { @bounds[k] < @bounds[k + 1] }

// Returns odds that expect the first `count` symbols equally, and barely expect the others.
pub fn Odds.even(count: Int) -> Odds {
  require 1 <= count <= 16

  var bounds = [u16(0); 17]
  for k in 0..=16 { bounds[k] = u16(k + (total - 16) * min(k, count) / count) }
  Odds { bounds, seen: 0 }
}

// Returns the same odds, ready to learn as fast as new ones.
pub fn Odds.renewed(self) -> Odds { Odds { bounds: @bounds, seen: 0 } }

pub fn Odds.is_young(self) -> Bool { @seen < 4 }

pub inline fn Odds.share(self, symbol: Symbol) -> Share {
  Share { start: @bounds[symbol], end: @bounds[symbol + 1] }
}

pub inline fn Odds.symbol_at(self, point: Point) -> Symbol {
  // The reader finds the symbol that the writer meant.
  claim @bounds[result] <= point < @bounds[result + 1]

  var passed = u16(0)
  for k in 0..16 {
    invariant passed == k or point < @bounds[passed + 1] <= @bounds[k]

    passed += if @bounds[k + 1] <= u16(point) { 1 } else { 0 }
  }

  Int(passed)
}

pub inline fn Odds.learn(edit self, symbol: Symbol) {
  rate: Rate = min(u64(Int(@seen) + 2).bit_width(), 7)
  if @seen < max_seen { @seen += 1 }

  spec before = @bounds
  for k in 0..16 { @bounds[k] = moved(@bounds[k], u16(k), u16(symbol), rate) }

  prove every k in 0..16 { @bounds[k] < @bounds[k + 1] } by {
    moving_keeps_order(before[k], before[k + 1], u16(k), u16(symbol), rate)
  }
}

proof fn moving_keeps_order(low: u16, high: u16, k: u16, symbol: u16, rate: Rate) {
  require k < 16, symbol < 16, k <= low < high <= total - 15 + k

  claim moved(low, k, symbol, rate) < moved(high, k + 1, symbol, rate) by { cases rate }
  claim if k == 0 and low == 0 { moved(low, k, symbol, rate) == 0 }
  claim if k == 15 { moved(low, k, symbol, rate) < total }
}

// Moves the kth bound away from the symbol's share, leaving room for a share of 1 for each symbol
// beyond it. The step is rounded up, so a symbol that never fails to come gets all the rest.
inline fn moved(bound: u16, k: u16, symbol: u16, rate: Rate) -> u16 {
  room = if k <= symbol { bound -% k } else { u16(total - 16) +% k -% bound }
  step = (room +% u16((1 << rate) - 1)) >> rate
  if k <= symbol { bound -% step } else { bound +% step }
}
