// What a school's bundles can be counted on for later, as at night or once kept bytes have expired.
import ./bundles { Bundle, Wallet }
import ./validity { Terms }

// How long a bundle that waits behind kept bytes must be clear of them, to count for later.
const min_opening = 1h

// How much can be spent on pieces now or later, as by waiting for the night.
pub fn outlook(wallet: Wallet, now: Moment) -> Size {
  claim result <= wallet.bundles.sum(bundle => max(bundle.left - bundle.kept, 0))
  claim if wallet.keeps_nothing() {
    result
      == wallet.bundles.sum(bundle => if bundle.terms.has_time_left(now) { bundle.left } else { 0 })
  }

  keepers = wallet.keepers()
  wallet.bundles.sum(bundle => if counted_from(bundle, keepers, now) is none {
    0
  } else {
    bundle.spare()
  })
}

// Whether the carrier would charge that bundle at that moment, and none of the keepers before it.
spec fn is_clear(terms: Terms, keepers: [Terms], moment: Moment) -> Bool {
  terms.covers(moment) and every keeper in keepers {
    not (keeper.spending_order() < terms.spending_order() and keeper.covers(moment))
  }
}

// The first moment from now on at which the bundle can be counted on to pay for pieces.
fn counted_from(bundle: Bundle, keepers: [Terms], now: Moment) -> Moment? {
  claim if result is some(moment) {
    now <= moment and bundle.for_pieces(keepers, moment) == bundle.spare() > 0
  }

  // **A real chance.** If kept bytes put that off, it's the start of a whole hour.
  claim if result is some(start) and result != bundle.terms.next_valid(now) {
    every moment: Moment {
      if start <= moment < start + 1h { is_clear(bundle.terms, keepers, moment) }
    }
  }

  claim if keepers.is_empty() {
    (result is not none) == (bundle.spare() > 0 and bundle.terms.has_time_left(now))
  }

  if bundle.spare() == 0 { return none }
  moment = try bundle.terms.next_valid(now)
  if bundle.is_held_up(keepers, moment) {
    next_clear_hour(bundle.terms, keepers, moment)
  } else {
    moment
  }
}

// When that bundle will next be valid for `min_opening`, with none of the keepers ahead of it.
fn next_clear_hour(terms: Terms, keepers: [Terms], now: Moment) -> Moment? {
  claim if result is some(start) {
    now <= start
      and terms.lasts_for(1h, start)
      and every keeper in keepers { not gets_ahead_of(keeper, terms, start) }
  }

  var moment = now
  for at, soonest in keepers {
    invariant now <= moment and every i in 0..at { keepers[i].expires <= moment }

    // Up to the soonest keeper's last hour, each day is like the last. So one is enough to search.
    tomorrow = moment + 24h
    while moment < soonest.expires {
      moment = try terms.next_valid(moment, min_opening)
      keeper = keepers.first_where(it => gets_ahead_of(it, terms, moment)) else return moment
      moment = keeper.next_change(moment)
      if moment >= tomorrow { moment = max(moment, soonest.expires - min_opening) }
    }
  }

  terms.next_valid(moment, min_opening)
}

// Whether the keeper is ahead of that bundle now, or will be before `min_opening` is over.
fn gets_ahead_of(keeper: Terms, terms: Terms, now: Moment) -> Bool {
  change = keeper.next_change(now)
  keeper.is_ahead_of(terms, now)
    or (now < change < now + min_opening and keeper.is_ahead_of(terms, change))
}

// When the next bundle will be able to pay for pieces, or none if there's none to wait for.
pub fn next_opening(wallet: Wallet, now: Moment) -> Moment? {
  keepers = wallet.keepers()
  wallet.bundles.filter_map(bundle => end_of_wait(bundle, keepers, now)).min()
}

// When the bundle will be able to pay for pieces, if it can't now.
fn end_of_wait(bundle: Bundle, keepers: [Terms], now: Moment) -> Moment? {
  moment = try counted_from(bundle, keepers, now)
  if now < moment { moment } else { none }
}

// The bundles worth waiting for that open next, and what they have to spare.
pub data Night { opens: Moment, left: Size }

pub fn night(wallet: Wallet, now: Moment) -> Night? {
  // **The night** is still to come, and its data will be there for pieces when it opens.
  claim if result is some(next) {
    now < next.opens and next.left <= wallet.for_pieces(next.opens)
  }

  keepers = wallet.keepers()
  awaited = wallet.bundles.filter(bundle => is_worth_waiting_for(wallet, bundle, now))
  opens = try awaited.filter_map(bundle => end_of_wait(bundle, keepers, now)).min()
  left = awaited.sum(it => if end_of_wait(it, keepers, now) == opens { it.spare() } else { 0 })
  Night { opens, left }
}

// Waiting only saves data that would outlast the bundle that's waited for.
fn is_worth_waiting_for(wallet: Wallet, later: Bundle, now: Moment) -> Bool {
  not later.terms.is_valid(now) and wallet.bundles.all(valid => {
    later.terms.expires < valid.terms.expires
      or (later.terms.expires == valid.terms.expires and valid.terms.hours is none)
      or valid.spare() == 0
      or not valid.terms.is_valid(now)
  })
}

// How much can be spent on pieces now, but not at that later time.
pub fn lapsing(wallet: Wallet, now: Moment, later: Moment) -> Size {
  keepers = wallet.keepers()
  wallet.bundles.sum(it => if it.for_pieces(keepers, later) > 0 {
    0
  } else {
    it.for_pieces(keepers, now)
  })
}
