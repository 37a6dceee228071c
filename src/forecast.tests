import ./bundles { wallet_of }
import ./hours { Hours }
import ./names { Name }
import ./validity { at, nightly, terms }

test "the outlook leaves out a night bundle that expires before its next night" {
  wallet = wallet_of([terms("short", 1, 20h, nightly), terms("long", 10, 24h, nightly)])
  expect outlook(wallet, at(2)) == 11
  expect outlook(wallet, at(12)) == 10 and wallet.available(at(12)) == 0
}

test "a bundle is worth waiting for if no valid one with data would be spent before it" {
  (valid, is_worth_it) = each(
    (terms("later", 5, 169h), true),
    (terms("together", 5, 168h), true),
    (terms("sooner", 5, 167h), false),
    (terms("empty", 0, 167h), true),
    (terms("expired", 5, 11h), true),
    (terms("later", 5, 169h, "06:00-23:00"), true),
    (terms("together", 5, 168h, "06:00-23:00"), false),
  )
  wallet = wallet_of([terms("month", 30, 720h), terms("night", 10, 168h, nightly), valid])
  expect night(wallet, at(12)) == if is_worth_it { Night { opens: at(23), left: 10 } } else { none }
}

test "the night is all the bundles worth waiting for that open next" {
  wallet = wallet_of([
    terms("month", 30, 720h),
    terms("empty", 0, 168h, "20:00-06:00"),
    terms("lasting", 1, 721h, "21:00-06:00"),
    terms("expiring", 2, 22h, "22:00-06:00"),
    terms("night", 4, 168h, nightly),
    terms("short", 8, 48h, "23:00-02:00"),
    terms("small-hours", 16, 47h, "01:00-06:00"),
  ])
  expect night(wallet, at(12)) == Night { opens: at(23), left: 12 }
  expect night(wallet, at(23)) == Night { opens: at(25), left: 16 }
  expect night(wallet, at(25)) is none
}

// ## Kept bytes

test "kept bytes aren't the night's room, and don't keep it from being worth waiting for" {
  var wallet = wallet_of([terms("day", 5, 20h), terms("night", 10, 168h, nightly)])
  wallet.keep("day", 4)
  expect night(wallet, at(12)) is none
  wallet.keep("day", 5)
  wallet.keep("night", 3)
  expect night(wallet, at(12)) == Night { opens: at(23), left: 7 }
  wallet.keep("night", 10)
  expect night(wallet, at(12)) is none and next_opening(wallet, at(12)) is none
}

test "a night isn't counted on if kept bytes would be spent in its place" {
  var wallet = wallet_of([terms("first", 5, 35h, nightly), terms("second", 10, 36h, nightly)])
  wallet.keep("first", 1)
  expect night(wallet, at(12)) == Night { opens: at(23), left: 4 } and outlook(wallet, at(12)) == 4
}

test "a bundle that's held up opens when the kept bytes expire or close" {
  (keepers, opens) = each(
    ([terms("day", 5, 24h)][..], 24),
    ([terms("morning", 5, 168h, "06:00-13:00")][..], 13),
    ([terms("day", 5, 100h, "06:00-23:00"), terms("night", 5, 168h, nightly)][..], 102),
    ([terms("day", 5, 24h), terms("night", 5, 168h, nightly)][..], 30),
  )
  var wallet = wallet_of([terms("month", 30, 720h)] + keepers)
  for keeper in keepers { wallet.keep(keeper.name, 5) }
  expect wallet.for_pieces(at(12)) == 0 and outlook(wallet, at(12)) == 30
  expect next_opening(wallet, at(12)) == at(opens) and night(wallet, at(12)) is none
}

// Only 12:00 to 12:30 is clear, until the keeper has expired.
test "a short gap in kept bytes isn't waited for, but it's used once it has come" {
  (lasts, opens) = each((252h + 30m, at(252)), (252h + 20m, at(252)), (252h + 31m, at(252) + 31m))
  var wallet = wallet_of([terms("month", 30, 720h), terms("kept", 5, lasts, "12:30-12:00")])
  wallet.keep("kept", 5)
  expect next_opening(wallet, at(1)) == opens
  expect wallet.for_pieces(at(12)) == 30 and next_opening(wallet, at(12)) is none
}

test "short hours count for later, unless kept bytes put them off" {
  (kept_for, counted) = each((12h, 5), (13h, 0))
  var wallet = wallet_of([terms("day", 9, kept_for), terms("short", 5, 168h, "12:00-12:59")])
  wallet.keep("day", 9)
  expect outlook(wallet, at(1)) == counted and outlook(wallet, at(13)) == 5
}

test "a night that's held up for centuries is found without trying each day" {
  var wallet = wallet_of([
    terms("first", 5, 24h * 2_000_000 + 12h, nightly),
    terms("second", 10, 24h * 2_000_002, nightly),
  ])
  wallet.keep("first", 5)
  expect night(wallet, at(12)) == Night { opens: at(24 * 2_000_000 + 23), left: 10 }
}

// When a bundle is valid, on a clock with `day` ticks in a day. That's for `length` ticks of each
// day, until it `expires`.
data Schedule<day> {
  opens: Int where 0 <= it < day,
  length: Int where 1 <= it <= day,
  expires: Int where 1 <= it <= 5 * day,
}

fn Schedule.has(self, tick: Int) -> Bool {
  tick < @expires and (tick - @opens).floor_mod(day) < @length
}

fn Schedule.is_all_day(self) -> Bool { @length == day }

fn Schedule.as_terms(self, name: Name) -> Terms {
  minutes = 24 * 60 / day
  all_day = terms(name, 1, 1m * minutes * @expires)
  if @is_all_day() { return all_day }
  closes = (@opens + @length) % day
  Terms { ..all_day, hours: Hours { opens: minutes * @opens, closes: minutes * closes } }
}

// Each bundle has one byte, and she keeps all but the `last`.
fn wallet_behind<day>(keepers: [Schedule<day>], last: Schedule<day>) -> Wallet {
  var wallet = wallet_of([last.as_terms("last")])
  for i, keeper in keepers {
    wallet.add(keeper.as_terms("k{i}"), at(0))
    wallet.keep("k{i}", 1)
  }

  wallet
}

type HourOfDay = Int where 0 <= it < 24

test "a bundle is counted from the first hour in which no kept bytes go before it" (
  kept: [Schedule<24>; 4],
  own: Schedule<24>,
  now: HourOfDay,
) {
  last = Schedule<24> { ..own, expires: 100 }
  wallet = wallet_behind(kept, last)
  ahead = kept.filter(it => {
    it.expires < 100 or (it.expires == 100 and not it.is_all_day() and last.is_all_day())
  })

  first = List
    .filled_by(100, i => now + i)
    .first_where(hour => { last.has(hour) and not ahead.any(it => it.has(hour)) })
  expect outlook(wallet, at(now)) == if first is none { 0 } else { 1 }
  expect next_opening(wallet, at(now)) == if first == now { none } else { first.map(it => at(it)) }
}

// A day has 72 ticks, of 20 minutes each.
type TickOfDay = Int where 0 <= it < 72

fn at_tick(tick: Int) -> Moment { at(0) + 20m * tick }

test "a bundle that waits behind kept bytes opens with its first unbroken hour, or doesn't count" (
  kept: [Schedule<72>; 3],
  own: Schedule<72>,
  now: TickOfDay,
) {
  keepers = kept[..each(1..=3)].map(it => Schedule<72> { ..it, expires: it.expires.ceil_div(2) })
  latest = keepers.map(it => it.expires).max() else panic("no keepers")
  last = Schedule<72> { ..own, expires: latest + own.expires.ceil_div(2) }
  wallet = wallet_behind(keepers, last)
  valid = List.filled_by(last.expires, i => now + i).filter(tick => last.has(tick))
  clear = valid.filter(tick => not keepers.any(it => it.has(tick)))
  first = copy if clear.first() == valid.first() {
    clear.first()
  } else {
    clear.first_where(tick => clear.has(tick + 1) and clear.has(tick + 2))
  }

  expect outlook(wallet, at_tick(now)) == if first is none { 0 } else { 1 }
  expect next_opening(wallet, at_tick(now))
    == if first == now { none } else { first.map(it => at_tick(it)) }
}
