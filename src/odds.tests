fn size_of(share: Share) -> Int { share.end - share.start }

fn after(symbols: [Symbol]) -> Odds {
  var odds = Odds.even(16)
  for symbol in symbols { odds.learn(symbol) }
  odds
}

test "after any runs of symbols, the shares cover the whole range" (runs: List<(Symbol, u8)>) {
  odds = after(runs.flat_map(((symbol, count)) => List.filled(count, symbol)))
  var covered = 0
  for symbol in 0..16 {
    share = odds.share(symbol)
    expect share.start == covered
    expect odds.symbol_at(share.start) == symbol and odds.symbol_at(share.end - 1) == symbol
    covered = share.end
  }

  expect covered == total
}

test "a symbol that always comes gets all but the others' least shares" {
  symbol = each(0, 7, 15)
  expect size_of(after(List.filled(600, symbol)).share(symbol)) == total - 15
}

test "odds settle near how often each symbol comes" {
  odds = after(List.filled_by(1000, i => if i % 4 == 0 { 3 } else { 12 }))
  expect (size_of(odds.share(3)) - total / 4).abs() < total / 50
  expect (size_of(odds.share(12)) - 3 * total / 4).abs() < total / 50
}

test "odds for digits don't expect other nibbles" {
  odds = Odds.even(10)
  expect size_of(odds.share(0)) == 3276 and size_of(odds.share(9)) == 3277
  expect size_of(odds.share(10)) == 1
}
