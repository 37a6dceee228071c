import ./validity { at, nightly, terms }

pub fn wallet_of(bought: [Terms]) -> Wallet {
  var wallet = Wallet()
  for one in bought { wallet.add(one, at(0)) }
  wallet
}

fn Wallet.summary(self) -> Text {
  @bundles.map(bundle => "{bundle.terms.name}={bundle.left}").join(" ")
}

test "bundles are listed in the order that they expire" {
  wallet = wallet_of([terms("month", 30, 720h), terms("day", 10, 24h), terms("week", 20, 168h)])
  expect wallet.summary() == "day=10 week=20 month=30"
}

test "a name can be used again only once its bundle has expired" {
  var wallet = wallet_of([terms("day", 10, 24h)])
  expect wallet.add(terms("day", 99, 48h), at(23)) fails :exists
  expect wallet.add(terms("day", 10, 24h), at(24)) fails :expired
  wallet.add(terms("day", 99, 48h), at(24))
  expect wallet.summary() == "day=99"
}

test "a full wallet has room again when its bundles expire" {
  var wallet = wallet_of(List.filled_by(max_bundles, i => terms("b{i}", 1, 24h)))
  expect wallet.add(terms("more", 1, 48h), at(0)) fails :full
  wallet.add(terms("more", 1, 48h), at(24))
  expect wallet.summary() == "more=1"
}

test "a cost runs over from the bundle that expires soonest into the next" {
  var wallet = wallet_of([terms("month", 30, 720h), terms("day", 10, 24h), terms("week", 20, 168h)])
  expect wallet.spend(15, at(1))
  expect wallet.summary() == "day=0 week=15 month=30"
  expect not wallet.spend(46, at(1))
  expect wallet.spend(45, at(1))
}

test "a bundle isn't used in its last minute" {
  wallet = wallet_of([terms("day", 10, 24h), terms("week", 20, 168h)])
  expect wallet.available(at(24) - 60s) == 30
  expect wallet.available(at(24) - 59s) == 20
  expect wallet.available(at(168)) == 0
}

test "adding a bundle again doesn't refill it" {
  var wallet = wallet_of([terms("day", 10, 24h)])
  _ = wallet.absorb(99, at(1))
  wallet.add(terms("day", 10, 24h), at(2))
  expect wallet.summary() == "day=0"
}

test "a night bundle isn't spent by day, and goes first at night" {
  var wallet = wallet_of([terms("any", 10, 168h), terms("night", 10, 168h, nightly)])
  expect wallet.spend(3, at(12)) and wallet.spend(4, at(23))
  expect wallet.summary() == "night=6 any=7"
}

test "the carrier's figure can lower a bundle, but not raise it" {
  var wallet = wallet_of([terms("day", 10, 24h)])
  wallet.lower("day", 6)
  wallet.lower("day", 8)
  expect wallet.summary() == "day=6"
}

// ## Kept bytes

test "a figure lasts until it's replaced, or a new bundle takes the name" {
  var wallet = wallet_of([terms("day", 10, 24h), terms("week", 20, 168h)])
  wallet.keep("day", 99)
  wallet.keep("week", 5)
  wallet.keep("week", 3)
  expect wallet.keep("moon", 1) fails :missing
  wallet.lower("day", 6)
  wallet.add(terms("day", 10, 24h), at(1))
  _ = wallet.absorb(24, at(1))
  expect wallet.bundles.map(bundle => (bundle.left, bundle.kept)) == [(0, 99), (2, 3)]

  wallet.add(terms("day", 10, 48h), at(24))
  expect wallet.bundles.map(bundle => bundle.kept) == [0, 3]
}

// A piece of 6 bytes costs 150.
test "a piece gets past kept bytes only to a bundle that ties with theirs" {
  (first, expected) = each(
    (terms("first", 200, 167h), "first=200 week=200"),
    (terms("first", 200, 168h, nightly), "first=200 week=200"),
    (terms("first", 200, 168h), "first=60 week=190"),
    (terms("first", 200, 169h), "week=50 first=200"),
    (terms("first", 0, 167h), "first=0 week=50"),
    (terms("first", 200, 167h, "12:00-13:00"), "first=200 week=50"),
  )
  var wallet = wallet_of([first, terms("week", 200, 168h)])
  wallet.keep("first", 60)
  _ = wallet.pay_for_piece("abcdef", at(1))
  expect wallet.summary() == expected
}

test "a charge takes a tie's spare data, then its kept bytes, and only then a later bundle" {
  var wallet = wallet_of([
    terms("month", 9, 720h),
    terms("a", 10, 168h, nightly),
    terms("closed", 10, 168h, "12:00-13:00"),
    terms("b", 10, 168h, nightly),
    terms("day", 10, 168h),
  ])
  for name in ["a", "b"] { wallet.keep(name, 4) }
  (cost, expected) = each(
    (7, "a=4 closed=10 b=9 day=10 month=9"),
    (13, "a=3 closed=10 b=4 day=10 month=9"),
    (17, "a=0 closed=10 b=3 day=10 month=9"),
    (31, "a=0 closed=10 b=0 day=0 month=8"),
  )
  expect wallet.spend(cost, at(1), each(Direction.all)) and wallet.summary() == expected
}
