// A school's prepaid bundles. Other modules can't change what's left in one.
import server/store
import ./hours { Hours }
import ./names { Name }
import ./rejection { Rejection }
import ./wire

pub const max_bundles = 100

pub type ByteCount = Int where 0 <= it <= 1_000_000_000_000

// A bundle as it was sold. One with no `hours` is valid all day.
pub data Terms { name: Name, size: ByteCount, expires: Moment, hours: Hours? = none }

pub data Bundle { terms: Terms, left: ByteCount }

// Whether the bundle can pay for bytes that are sent now. They may travel at any time until their
// delivery time is up, so it has to be valid throughout.
pub fn Terms.is_valid(self, now: Moment) -> Bool {
  now + wire.delivery_time <= @expires and (@hours?.last_for(wire.delivery_time, now) else true)
}

// Whether it's valid now, or will be before it expires.
pub fn Terms.has_time_left(self, now: Moment) -> Bool {
  @is_valid(now) or (@hours is some(daily) and @is_valid(daily.next_opening(now)))
}

// **Validity.** No byte travels outside the hours of the bundle that paid for it, or after that has
// expired.
pub proof fn valid_until_delivered(terms: Terms, paid_at: Moment, moment: Moment) {
  require terms.is_valid(paid_at), paid_at <= moment < paid_at + wire.delivery_time
  claim moment < terms.expires
  claim if terms.hours is some(daily) { daily.include(moment) }
}

// An empty bundle is kept until it expires, so that a repeated request can't fill it again.
pub type Wallet { pub readonly bundles: List<Bundle> = [] } where bundles.size <= max_bundles
  // allow(slow-guard): A wallet is small.
  claim every i in 0..@bundles.size {
    every j in i..@bundles.size { @bundles[i].terms.expires <= @bundles[j].terms.expires }
  }

pub Wallet is store.Row

pub fn Wallet.new() -> Wallet { Wallet {} }

// Adding the same bundle again changes nothing, since the laptop may have missed the first reply.
pub fn Wallet.add(edit self, terms: Terms, now: Moment) {
  if terms.expires <= now { fail Rejection.expired }
  var kept = @bundles.filter(bundle => now < bundle.terms.expires)
  if kept.first_where(bundle => bundle.terms.name == terms.name) is some(known) {
    if known.terms != terms { fail Rejection.exists }
    return
  }

  if kept.size >= max_bundles { fail Rejection.full }
  kept.push(Bundle { terms, left: terms.size })

  // If two expire together, the one with limited hours goes first, since it's harder to use up.
  kept.sort_by(bundle => (bundle.terms.expires, bundle.terms.hours is none))
  @bundles = kept
}

// Lowers a bundle to the carrier's figure. It's never raised, so a request that's repeated late
// can't give back what has been spent since.
pub fn Wallet.lower(edit self, name: Name, left: ByteCount) {
  at = @bundles.find_where(bundle => bundle.terms.name == name) else fail Rejection.missing
  @bundles[at].left = min(@bundles[at].left, left)
}

// How much can be spent now.
pub fn Wallet.available(self, now: Moment) -> Size { @bundles.sum(bundle => bundle.available(now)) }

// How much can be spent now or later, as by waiting for the night.
pub fn Wallet.outlook(self, now: Moment) -> Size {
  @bundles.sum(bundle => if bundle.terms.has_time_left(now) { bundle.left } else { 0 })
}

fn Bundle.available(self, now: Moment) -> ByteCount {
  if @terms.is_valid(now) { @left } else { 0 }
}

// Returns false, and takes nothing, if the valid bundles don't cover the whole cost.
pub fn Wallet.spend(edit self, cost: Size, now: Moment) -> Bool {
  // **Allowance.** A cost is paid in full, exactly when the bundles that are valid now cover it.
  claim result == (cost <= old @available(now))
  claim if result { @available(now) == old @available(now) - cost } else { self == old self }

  // No bundle gains anything, and one that isn't valid loses nothing.
  claim @bundles.size == old @bundles.size
  claim every i, before in old @bundles {
    @bundles[i].terms == before.terms
      and @bundles[i].left <= before.left
      and (before.terms.is_valid(now) or @bundles[i].left == before.left)
  }

  // **Soonest first.** A bundle is only touched once every valid one that expires sooner is empty.
  claim every i, later in @bundles {
    every sooner in @bundles {
      if later.left < (old @bundles)[i].left and sooner.terms.expires < later.terms.expires {
        sooner.left == 0 or not sooner.terms.is_valid(now)
      }
    }
  }

  if cost > @available(now) { return false }
  var owed = cost
  for at in 0..@bundles.size {
    invariant @available(now) - owed == old @available(now) - cost
    invariant 0 <= owed <= @bundles[at..].sum(bundle => bundle.available(now))
    invariant every i in 0..at { owed == 0 or @bundles[i].available(now) == 0 }
    invariant every i in 0..@bundles.size {
      @bundles[i].left == (old @bundles)[i].left
        or (i < at and every j in 0..i { @bundles[j].available(now) == 0 })
    }

    share = min(owed, @bundles[at].available(now))
    @bundles[at].left -= share
    owed -= share
  }

  true
}

// Pays for bytes that have already arrived. It's too late to refuse them, so if they cost more than
// there is, they take it all.
pub fn Wallet.absorb(edit self, cost: Size, now: Moment) {
  claim @available(now) == max(old @available(now) - cost, 0)

  _ = @spend(min(cost, @available(now)), now)
}

// A reply that has been paid for. Only `Wallet.pay` makes one, and the server sends nothing else.
pub type Paid { pub readonly bytes: List<u8>, pub readonly deadline: Moment }

pub fn Wallet.pay(edit self, reply: [u8], now: Moment) -> Paid? {
  spec cost = wire.cost(reply.size)
  claim (result is not none) == (cost <= old @available(now))
  claim if result is some(paid) {
    paid.bytes == reply and @available(now) == old @available(now) - cost
  }

  // Nothing is charged to a bundle that could expire while the reply is on its way.
  claim if result is some(paid) {
    every i, before in old @bundles {
      if @bundles[i].left != before.left { paid.deadline <= before.terms.expires }
    }
  }

  if not @spend(wire.cost(reply.size), now) { return none }
  Paid { bytes: reply, deadline: now + wire.delivery_time }
}
