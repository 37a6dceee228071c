fn at(hour: Int) -> Moment { Moment.epoch() + 1h * hour }

const nightly = "23:00-06:00"

// It expires that long after `at(0)`. With a `range` of hours in UTC, it's valid only in those.
fn terms(name: Name, size: ByteCount, lasts: Duration, range: Str? = none) -> Terms {
  daily = range.map(it => hours.parse(it, "+00:00") else panic("not hours"))
  Terms { name, size, expires: at(0) + lasts, hours: daily }
}

fn wallet_of(bought: [Terms]) -> Wallet {
  var wallet = Wallet()
  for one in bought { wallet.add(one, at(0)) }
  wallet
}

fn Wallet.summary(self) -> Text {
  @bundles.map(bundle => "{bundle.terms.name}={bundle.left}").join(" ")
}

test "bundles are listed in the order that they expire" {
  wallet = wallet_of([terms("month", 30, 720h), terms("day", 10, 24h), terms("week", 20, 168h)])
  expect wallet.summary() == "day=10 week=20 month=30"
}

test "a name can be used again only once its bundle has expired" {
  var wallet = wallet_of([terms("day", 10, 24h)])
  expect wallet.add(terms("day", 99, 48h), at(23)) fails :exists
  expect wallet.add(terms("day", 10, 24h), at(24)) fails :expired
  wallet.add(terms("day", 99, 48h), at(24))
  expect wallet.summary() == "day=99"
}

test "a full wallet has room again when its bundles expire" {
  var wallet = wallet_of(List.filled_by(max_bundles, i => terms("b{i}", 1, 24h)))
  expect wallet.add(terms("more", 1, 48h), at(0)) fails :full
  wallet.add(terms("more", 1, 48h), at(24))
  expect wallet.summary() == "more=1"
}

test "a cost runs over from the bundle that expires soonest into the next" {
  var wallet = wallet_of([terms("month", 30, 720h), terms("day", 10, 24h), terms("week", 20, 168h)])
  expect wallet.spend(15, at(1))
  expect wallet.summary() == "day=0 week=15 month=30"
  expect not wallet.spend(46, at(1))
  expect wallet.spend(45, at(1))
}

test "a bundle isn't used in its last minute" {
  wallet = wallet_of([terms("day", 10, 24h), terms("week", 20, 168h)])
  expect wallet.available(at(24) - 60s) == 30
  expect wallet.available(at(24) - 59s) == 20
  expect wallet.available(at(168)) == 0
}

test "adding a bundle again doesn't refill it" {
  var wallet = wallet_of([terms("day", 10, 24h)])
  _ = wallet.absorb(99, at(1))
  wallet.add(terms("day", 10, 24h), at(2))
  expect wallet.summary() == "day=0"
}

test "a night bundle is valid from its opening until a minute before it closes" {
  night = terms("night", 10, 168h, nightly)
  expect night.is_valid(each(at(23), at(24), at(30) - 60s))
  expect not night.is_valid(each(at(23) - 1us, at(30) - 59s, at(30), at(36)))
}

test "a night bundle isn't spent by day, and goes first at night" {
  var wallet = wallet_of([terms("any", 10, 168h), terms("night", 10, 168h, nightly)])
  expect wallet.spend(3, at(12)) and wallet.spend(4, at(23))
  expect wallet.summary() == "night=6 any=7"
}

test "the outlook leaves out a night bundle that expires before its next night" {
  wallet = wallet_of([terms("short", 1, 20h, nightly), terms("long", 10, 24h, nightly)])
  expect wallet.outlook(at(2)) == 11
  expect wallet.outlook(at(12)) == 10 and wallet.available(at(12)) == 0
}

test "the carrier's figure can lower a bundle, but not raise it" {
  var wallet = wallet_of([terms("day", 10, 24h)])
  wallet.lower("day", 6)
  wallet.lower("day", 8)
  expect wallet.summary() == "day=6"
}

test "a bundle is worth waiting for if no valid one with data would be spent before it" {
  (valid, is_worth_it) = each(
    (terms("later", 5, 169h), true),
    (terms("together", 5, 168h), true),
    (terms("sooner", 5, 167h), false),
    (terms("empty", 0, 167h), true),
    (terms("expired", 5, 11h), true),
    (terms("later", 5, 169h, "06:00-23:00"), true),
    (terms("together", 5, 168h, "06:00-23:00"), false),
  )
  wallet = wallet_of([terms("month", 30, 720h), terms("night", 10, 168h, nightly), valid])
  expect wallet.night(at(12)) == if is_worth_it { Night { opens: at(23), left: 10 } } else { none }
}

test "the night is all the bundles worth waiting for that open next" {
  wallet = wallet_of([
    terms("month", 30, 720h),
    terms("empty", 0, 168h, "20:00-06:00"),
    terms("lasting", 1, 721h, "21:00-06:00"),
    terms("expiring", 2, 22h, "22:00-06:00"),
    terms("night", 4, 168h, nightly),
    terms("short", 8, 48h, "23:00-02:00"),
    terms("small-hours", 16, 47h, "01:00-06:00"),
  ])
  expect wallet.night(at(12)) == Night { opens: at(23), left: 12 }
  expect wallet.night(at(23)) == Night { opens: at(25), left: 16 }
  expect wallet.night(at(25)) is none
}

// ## Kept bytes

test "a figure lasts until it's replaced, or a new bundle takes the name" {
  var wallet = wallet_of([terms("day", 10, 24h), terms("week", 20, 168h)])
  wallet.keep("day", 99)
  wallet.keep("week", 5)
  wallet.keep("week", 3)
  expect wallet.keep("moon", 1) fails :missing
  wallet.lower("day", 6)
  wallet.add(terms("day", 10, 24h), at(1))
  _ = wallet.absorb(24, at(1))
  expect wallet.bundles.map(bundle => (bundle.left, bundle.kept)) == [(0, 99), (2, 3)]

  wallet.add(terms("day", 10, 48h), at(24))
  expect wallet.bundles.map(bundle => bundle.kept) == [0, 3]
}

// A piece of 6 bytes costs 150.
test "a piece gets past kept bytes only to a bundle that ties with theirs" {
  (first, expected) = each(
    (terms("first", 200, 167h), "first=200 week=200"),
    (terms("first", 200, 168h, nightly), "first=200 week=200"),
    (terms("first", 200, 168h), "first=60 week=190"),
    (terms("first", 200, 169h), "week=50 first=200"),
    (terms("first", 0, 167h), "first=0 week=50"),
    (terms("first", 200, 167h, "12:00-13:00"), "first=200 week=50"),
  )
  var wallet = wallet_of([first, terms("week", 200, 168h)])
  wallet.keep("first", 60)
  _ = wallet.pay_for_piece("abcdef", at(1))
  expect wallet.summary() == expected
}

test "a charge takes a tie's spare data, then its kept bytes, and only then a later bundle" {
  var wallet = wallet_of([
    terms("month", 9, 720h),
    terms("a", 10, 168h, nightly),
    terms("closed", 10, 168h, "12:00-13:00"),
    terms("b", 10, 168h, nightly),
    terms("day", 10, 168h),
  ])
  for name in ["a", "b"] { wallet.keep(name, 4) }
  (cost, expected) = each(
    (7, "a=4 closed=10 b=9 day=10 month=9"),
    (13, "a=3 closed=10 b=4 day=10 month=9"),
    (17, "a=0 closed=10 b=3 day=10 month=9"),
    (31, "a=0 closed=10 b=0 day=0 month=8"),
  )
  expect wallet.spend(cost, at(1), each(Direction.all)) and wallet.summary() == expected
}

test "kept bytes aren't the night's room, and don't keep it from being worth waiting for" {
  var wallet = wallet_of([terms("day", 5, 20h), terms("night", 10, 168h, nightly)])
  wallet.keep("day", 4)
  expect wallet.night(at(12)) is none
  wallet.keep("day", 5)
  wallet.keep("night", 3)
  expect wallet.night(at(12)) == Night { opens: at(23), left: 7 }
  wallet.keep("night", 10)
  expect wallet.night(at(12)) is none and wallet.next_opening(at(12)) is none
}

test "a night isn't counted on if kept bytes would be spent in its place" {
  var wallet = wallet_of([terms("first", 5, 35h, nightly), terms("second", 10, 36h, nightly)])
  wallet.keep("first", 1)
  expect wallet.night(at(12)) == Night { opens: at(23), left: 4 } and wallet.outlook(at(12)) == 4
}

test "a bundle that's held up opens when the kept bytes expire or close" {
  (keepers, opens) = each(
    ([terms("day", 5, 24h)][..], 24),
    ([terms("morning", 5, 168h, "06:00-13:00")][..], 13),
    ([terms("day", 5, 100h, "06:00-23:00"), terms("night", 5, 168h, nightly)][..], 102),
    ([terms("day", 5, 24h), terms("night", 5, 168h, nightly)][..], 30),
  )
  var wallet = wallet_of([terms("month", 30, 720h)] + keepers)
  for keeper in keepers { wallet.keep(keeper.name, 5) }
  expect wallet.for_pieces(at(12)) == 0 and wallet.outlook(at(12)) == 30
  expect wallet.next_opening(at(12)) == at(opens) and wallet.night(at(12)) is none
}

// Only 12:00 to 12:30 is clear, until the keeper has expired.
test "a short gap in kept bytes isn't waited for, but it's used once it has come" {
  (lasts, opens) = each((252h + 30m, at(252)), (252h + 20m, at(252)), (252h + 31m, at(252) + 31m))
  var wallet = wallet_of([terms("month", 30, 720h), terms("kept", 5, lasts, "12:30-12:00")])
  wallet.keep("kept", 5)
  expect wallet.next_opening(at(1)) == opens
  expect wallet.for_pieces(at(12)) == 30 and wallet.next_opening(at(12)) is none
}

test "short hours count for later, unless kept bytes put them off" {
  (kept_for, outlook) = each((12h, 5), (13h, 0))
  var wallet = wallet_of([terms("day", 9, kept_for), terms("short", 5, 168h, "12:00-12:59")])
  wallet.keep("day", 9)
  expect wallet.outlook(at(1)) == outlook and wallet.outlook(at(13)) == 5
}

test "a night that's held up for centuries is found without trying each day" {
  var wallet = wallet_of([
    terms("first", 5, 24h * 2_000_000 + 12h, nightly),
    terms("second", 10, 24h * 2_000_002, nightly),
  ])
  wallet.keep("first", 5)
  expect wallet.night(at(12)) == Night { opens: at(24 * 2_000_000 + 23), left: 10 }
}

// When a bundle is valid, on a clock with `day` ticks in a day. That's for `length` ticks of each
// day, until it `expires`.
data Schedule<day> {
  opens: Int where 0 <= it < day,
  length: Int where 1 <= it <= day,
  expires: Int where 1 <= it <= 5 * day,
}

fn Schedule.has(self, tick: Int) -> Bool {
  tick < @expires and (tick - @opens).floor_mod(day) < @length
}

fn Schedule.is_all_day(self) -> Bool { @length == day }

fn Schedule.as_terms(self, name: Name) -> Terms {
  minutes = 24 * 60 / day
  all_day = terms(name, 1, 1m * minutes * @expires)
  if @is_all_day() { return all_day }
  closes = (@opens + @length) % day
  Terms { ..all_day, hours: Hours { opens: minutes * @opens, closes: minutes * closes } }
}

// Each bundle has one byte, and she keeps all but the `last`.
fn wallet_behind<day>(keepers: [Schedule<day>], last: Schedule<day>) -> Wallet {
  var wallet = wallet_of([last.as_terms("last")])
  for i, keeper in keepers {
    wallet.add(keeper.as_terms("k{i}"), at(0))
    wallet.keep("k{i}", 1)
  }

  wallet
}

type HourOfDay = Int where 0 <= it < 24

test "a bundle is counted from the first hour in which no kept bytes go before it" (
  kept: [Schedule<24>; 4],
  own: Schedule<24>,
  now: HourOfDay,
) {
  last = Schedule<24> { ..own, expires: 100 }
  wallet = wallet_behind(kept, last)
  ahead = kept.filter(it => {
    it.expires < 100 or (it.expires == 100 and not it.is_all_day() and last.is_all_day())
  })

  first = List
    .filled_by(100, i => now + i)
    .first_where(hour => { last.has(hour) and not ahead.any(it => it.has(hour)) })
  expect wallet.outlook(at(now)) == if first is none { 0 } else { 1 }
  expect wallet.next_opening(at(now)) == if first == now { none } else { first.map(it => at(it)) }
}

// A day has 72 ticks, of 20 minutes each.
type TickOfDay = Int where 0 <= it < 72

fn at_tick(tick: Int) -> Moment { at(0) + 20m * tick }

test "a bundle that waits behind kept bytes opens with its first unbroken hour, or doesn't count" (
  kept: [Schedule<72>; 3],
  own: Schedule<72>,
  now: TickOfDay,
) {
  keepers = kept[..each(1..=3)].map(it => Schedule<72> { ..it, expires: it.expires.ceil_div(2) })
  latest = keepers.map(it => it.expires).max() else panic("no keepers")
  last = Schedule<72> { ..own, expires: latest + own.expires.ceil_div(2) }
  wallet = wallet_behind(keepers, last)
  valid = List.filled_by(last.expires, i => now + i).filter(tick => last.has(tick))
  clear = valid.filter(tick => not keepers.any(it => it.has(tick)))
  first = copy if clear.first() == valid.first() {
    clear.first()
  } else {
    clear.first_where(tick => clear.has(tick + 1) and clear.has(tick + 2))
  }

  expect wallet.outlook(at_tick(now)) == if first is none { 0 } else { 1 }
  expect wallet.next_opening(at_tick(now))
    == if first == now { none } else { first.map(it => at_tick(it)) }
}
