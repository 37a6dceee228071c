fn at(hour: Int) -> Moment { Moment.epoch() + 1h * hour }

fn terms(name: Name, size: ByteCount, expiry_hour: Int) -> Terms {
  Terms { name, size, expires: at(expiry_hour) }
}

fn wallet_of(bought: [Terms]) -> Wallet {
  var wallet = Wallet()
  for one in bought { wallet.add(one, at(0)) }
  wallet
}

fn Wallet.summary(self) -> Text {
  @bundles.map(bundle => "{bundle.terms.name}={bundle.left}").join(" ")
}

test "bundles are listed in the order that they expire" {
  wallet = wallet_of([terms("month", 30, 720), terms("day", 10, 24), terms("week", 20, 168)])
  expect wallet.summary() == "day=10 week=20 month=30"
}

test "a name can be used again only once its bundle has expired" {
  var wallet = wallet_of([terms("day", 10, 24)])
  expect wallet.add(terms("day", 99, 48), at(23)) fails :exists
  expect wallet.add(terms("day", 10, 24), at(24)) fails :expired
  wallet.add(terms("day", 99, 48), at(24))
  expect wallet.summary() == "day=99"
}

test "a full wallet has room again when its bundles expire" {
  var wallet = wallet_of(List.filled_by(max_bundles, i => terms("b{i}", 1, 24)))
  expect wallet.add(terms("more", 1, 48), at(0)) fails :full
  wallet.add(terms("more", 1, 48), at(24))
  expect wallet.summary() == "more=1"
}

test "a cost runs over from the bundle that expires soonest into the next" {
  var wallet = wallet_of([terms("month", 30, 720), terms("day", 10, 24), terms("week", 20, 168)])
  expect wallet.spend(15, at(1))
  expect wallet.summary() == "day=0 week=15 month=30"
  expect not wallet.spend(46, at(1))
  expect wallet.spend(45, at(1))
}

test "a bundle isn't used in its last minute" {
  wallet = wallet_of([terms("day", 10, 24), terms("week", 20, 168)])
  expect wallet.available(at(24) - 60s) == 30
  expect wallet.available(at(24) - 59s) == 20
  expect wallet.available(at(168)) == 0
}

test "adding a bundle again doesn't refill it" {
  var wallet = wallet_of([terms("day", 10, 24)])
  _ = wallet.absorb(99, at(1))
  wallet.add(terms("day", 10, 24), at(2))
  expect wallet.summary() == "day=0"
}

fn night_terms(name: Name, size: ByteCount, expiry_hour: Int) -> Terms {
  Terms { ..terms(name, size, expiry_hour), hours: Hours { opens: 23 * 60, closes: 6 * 60 } }
}

test "a night bundle is valid from its opening until a minute before it closes" {
  night = night_terms("night", 10, 168)
  expect night.is_valid(each(at(23), at(24), at(30) - 60s))
  expect not night.is_valid(each(at(23) - 1us, at(30) - 59s, at(30), at(36)))
}

test "a night bundle isn't spent by day, and goes first at night" {
  var wallet = wallet_of([terms("any", 10, 168), night_terms("night", 10, 168)])
  expect wallet.spend(3, at(12)) and wallet.spend(4, at(23))
  expect wallet.summary() == "night=6 any=7"
}

test "the outlook leaves out a night bundle that expires before its next night" {
  wallet = wallet_of([night_terms("short", 1, 20), night_terms("long", 10, 24)])
  expect wallet.outlook(at(2)) == 11
  expect wallet.outlook(at(12)) == 10 and wallet.available(at(12)) == 0
}

test "the carrier's figure can lower a bundle, but not raise it" {
  var wallet = wallet_of([terms("day", 10, 24)])
  wallet.lower("day", 6)
  wallet.lower("day", 8)
  expect wallet.summary() == "day=6"
}

fn terms_within(opens: Int, closes: Int, name: Name, size: ByteCount, expiry_hour: Int) -> Terms {
  Terms {
    ..terms(name, size, expiry_hour),
    hours: Hours { opens: opens * 60, closes: closes * 60 },
  }
}

test "a bundle is worth waiting for if no valid one with data would be spent before it" {
  (valid, is_worth_it) = each(
    (terms("later", 5, 169), true),
    (terms("together", 5, 168), true),
    (terms("sooner", 5, 167), false),
    (terms("empty", 0, 167), true),
    (terms("expired", 5, 11), true),
    (terms_within(6, 23, "later", 5, 169), true),
    (terms_within(6, 23, "together", 5, 168), false),
  )
  wallet = wallet_of([terms("month", 30, 720), night_terms("night", 10, 168), valid])
  expect wallet.night(at(12)) == if is_worth_it { Night { opens: at(23), left: 10 } } else { none }
}

test "the night is all the bundles worth waiting for that open next" {
  wallet = wallet_of([
    terms("month", 30, 720),
    terms_within(20, 6, "empty", 0, 168),
    terms_within(21, 6, "lasting", 1, 721),
    terms_within(22, 6, "expiring", 2, 22),
    terms_within(23, 6, "night", 4, 168),
    terms_within(23, 2, "short", 8, 48),
    terms_within(1, 6, "small-hours", 16, 47),
  ])
  expect wallet.night(at(12)) == Night { opens: at(23), left: 12 }
  expect wallet.night(at(23)) == Night { opens: at(25), left: 16 }
  expect wallet.night(at(25)) is none
}

// ## Kept bytes

test "a figure lasts until it's replaced, or a new bundle takes the name" {
  var wallet = wallet_of([terms("day", 10, 24), terms("week", 20, 168)])
  wallet.keep("day", 99)
  wallet.keep("week", 5)
  wallet.keep("week", 3)
  expect wallet.keep("moon", 1) fails :missing
  wallet.lower("day", 6)
  wallet.add(terms("day", 10, 24), at(1))
  _ = wallet.absorb(24, at(1))
  expect wallet.bundles.map(bundle => (bundle.left, bundle.kept)) == [(0, 99), (2, 3)]

  wallet.add(terms("day", 10, 48), at(24))
  expect wallet.bundles.map(bundle => bundle.kept) == [0, 3]
}

// A piece of 6 bytes costs 150.
test "a piece gets past kept bytes only to a bundle that ties with theirs" {
  (first, expected) = each(
    (terms("first", 200, 167), "first=200 week=200"),
    (night_terms("first", 200, 168), "first=200 week=200"),
    (terms("first", 200, 168), "first=60 week=190"),
    (terms("first", 200, 169), "week=50 first=200"),
    (terms("first", 0, 167), "first=0 week=50"),
    (terms_within(12, 13, "first", 200, 167), "first=200 week=50"),
  )
  var wallet = wallet_of([first, terms("week", 200, 168)])
  wallet.keep("first", 60)
  _ = wallet.pay_for_piece("abcdef", at(1))
  expect wallet.summary() == expected
}

test "a charge takes a tie's spare data, then its kept bytes, and only then a later bundle" {
  var wallet = wallet_of([
    terms("month", 9, 720),
    night_terms("a", 10, 168),
    terms_within(12, 13, "closed", 10, 168),
    night_terms("b", 10, 168),
    terms("day", 10, 168),
  ])
  for name in ["a", "b"] { wallet.keep(name, 4) }
  (cost, expected) = each(
    (7, "a=4 closed=10 b=9 day=10 month=9"),
    (13, "a=3 closed=10 b=4 day=10 month=9"),
    (17, "a=0 closed=10 b=3 day=10 month=9"),
    (31, "a=0 closed=10 b=0 day=0 month=8"),
  )
  expect wallet.spend(cost, at(1), each(Direction.all)) and wallet.summary() == expected
}

test "kept bytes aren't the night's room, and don't keep it from being worth waiting for" {
  var wallet = wallet_of([terms("day", 5, 20), night_terms("night", 10, 168)])
  wallet.keep("day", 4)
  expect wallet.night(at(12)) is none
  wallet.keep("day", 5)
  wallet.keep("night", 3)
  expect wallet.night(at(12)) == Night { opens: at(23), left: 7 }
  wallet.keep("night", 10)
  expect wallet.night(at(12)) is none and wallet.next_opening(at(12)) is none
}

test "a night isn't counted on if kept bytes would be spent in its place" {
  var wallet = wallet_of([night_terms("first", 5, 35), night_terms("second", 10, 36)])
  wallet.keep("first", 1)
  expect wallet.night(at(12)) == Night { opens: at(23), left: 4 } and wallet.outlook(at(12)) == 4
}

test "a bundle that's held up opens when the kept bytes expire or close" {
  (keepers, opens) = each(
    ([terms("day", 5, 24)][..], 24),
    ([terms_within(6, 13, "morning", 5, 168)][..], 13),
    ([terms_within(6, 23, "day", 5, 100), night_terms("night", 5, 168)][..], 102),
    ([terms("day", 5, 24), night_terms("night", 5, 168)][..], 30),
  )
  var wallet = wallet_of([terms("month", 30, 720)] + keepers)
  for keeper in keepers { wallet.keep(keeper.name, 5) }
  expect wallet.for_pieces(at(12)) == 0 and wallet.outlook(at(12)) == 30
  expect wallet.next_opening(at(12)) == at(opens) and wallet.night(at(12)) is none
}

fn daily(name: Name, range: Str, expires: Moment) -> Terms {
  Terms { name, size: 5, expires, hours: hours.parse(range, "+00:00") else panic("not hours") }
}

// Only 12:00 to 12:30 is clear, until the keeper has expired.
test "a short gap in kept bytes isn't waited for, but it's used once it has come" {
  (expires, opens) =
    each((at(252) + 30m, at(252)), (at(252) + 20m, at(252)), (at(252) + 31m, at(252) + 31m))
  var wallet = wallet_of([terms("month", 30, 720), daily("kept", "12:30-12:00", expires)])
  wallet.keep("kept", 5)
  expect wallet.next_opening(at(1)) == opens
  expect wallet.for_pieces(at(12)) == 30 and wallet.next_opening(at(12)) is none
}

test "short hours count for later, unless kept bytes put them off" {
  (kept_until, outlook) = each((12, 5), (13, 0))
  var wallet = wallet_of([terms("day", 9, kept_until), daily("short", "12:00-12:59", at(168))])
  wallet.keep("day", 9)
  expect wallet.outlook(at(1)) == outlook and wallet.outlook(at(13)) == 5
}

test "a night that's held up for centuries is found without trying each day" {
  var wallet = wallet_of([
    night_terms("first", 5, 24 * 2_000_000 + 12),
    night_terms("second", 10, 24 * 2_000_002),
  ])
  wallet.keep("first", 5)
  expect wallet.night(at(12)) == Night { opens: at(24 * 2_000_000 + 23), left: 10 }
}

type HourOfDay = Int where 0 <= it < 24

// It's valid all day if it `opens` when it `closes`.
data Span { opens: HourOfDay, closes: HourOfDay, expires: Int where 1 <= it <= 120 }

fn Span.has(self, hour: Int) -> Bool {
  hour < @expires and (hour - @opens).floor_mod(24) <= (@closes - @opens - 1).floor_mod(24)
}

fn Span.as_terms(self, name: Name) -> Terms {
  if @opens == @closes { return terms(name, 1, @expires) }
  terms_within(@opens, @closes, name, 1, @expires)
}

test "a bundle's first chance is the first hour in which no kept bytes go before it" (
  kept: [Span; 4],
  hours: (HourOfDay, HourOfDay),
  now: HourOfDay,
) {
  last = Span { opens: hours.0, closes: hours.1, expires: 100 }
  var wallet = wallet_of([last.as_terms("last")])
  for i, span in kept {
    wallet.add(span.as_terms("k{i}"), at(0))
    wallet.keep("k{i}", 1)
  }

  ahead = kept.filter(it => {
    it.expires < 100 or (it.expires == 100 and it.opens != it.closes and last.opens == last.closes)
  })

  first = List
    .filled_by(100, i => now + i)
    .first_where(hour => { last.has(hour) and not ahead.any(it => it.has(hour)) })
  expect wallet.outlook(at(now)) == if first is none { 0 } else { 1 }
  expect wallet.next_opening(at(now)) == if first == now { none } else { first.map(it => at(it)) }
}

// A day has 72 ticks, of 20 minutes each.
type TickOfDay = Int where 0 <= it < 72

// It's valid for `length` ticks of each day.
data Shift { opens: TickOfDay, length: Int where 1 <= it <= 72, expires: Int where 1 <= it <= 300 }

fn Shift.has(self, tick: Int) -> Bool {
  tick < @expires and (tick - @opens).floor_mod(72) < @length
}

fn at_tick(tick: Int) -> Moment { at(0) + 20m * tick }

fn Shift.as_terms(self, name: Name) -> Terms {
  all_day = Terms { name, size: 1, expires: at_tick(@expires) }
  if @length == 72 { return all_day }
  Terms { ..all_day, hours: Hours { opens: 20 * @opens, closes: 20 * ((@opens + @length) % 72) } }
}

test "a bundle that waits behind kept bytes opens with its first unbroken hour, or doesn't count" (
  kept: [Shift; 3],
  own: Shift,
  now: TickOfDay,
) {
  keepers = kept[..each(1..=3)].map(it => Shift { ..it, expires: it.expires.ceil_div(2) })
  latest = keepers.map(it => it.expires).max() else panic("no keepers")
  last = Shift { ..own, expires: latest + own.expires.ceil_div(2) }
  var wallet = wallet_of([last.as_terms("last")])
  for i, shift in keepers {
    wallet.add(shift.as_terms("k{i}"), at(0))
    wallet.keep("k{i}", 1)
  }

  valid = List.filled_by(300, i => now + i).filter(tick => last.has(tick))
  clear = valid.filter(tick => not keepers.any(it => it.has(tick)))
  first = copy if clear.first() == valid.first() {
    clear.first()
  } else {
    clear.first_where(tick => clear.has(tick + 1) and clear.has(tick + 2))
  }

  expect wallet.outlook(at_tick(now)) == if first is none { 0 } else { 1 }
  expect wallet.next_opening(at_tick(now))
    == if first == now { none } else { first.map(it => at_tick(it)) }
}
