// A school's prepaid bundles, and paying with them. Other modules can't change what's left in one.
import server/store
import ./names { Name }
import ./rejection { Rejection }
import ./validity { ByteCount, Direction, Terms }
import ./wire

pub const max_bundles = 100

// `kept` is how much she sets aside for her phone. It may be more than is left.
pub data Bundle { terms: Terms, left: ByteCount, kept: ByteCount = 0 }

// What's left that she doesn't keep.
pub fn Bundle.spare(self) -> ByteCount { max(@left - @kept, 0) }

// An empty bundle stays until it expires, so that a repeated request can't fill it again.
pub type Wallet { pub readonly bundles: List<Bundle> = [] } where bundles.size <= max_bundles
  // allow(slow-guard): A wallet is small.
  claim every i in 0..@bundles.size {
    every j in i..@bundles.size { @bundles[i].terms.expires <= @bundles[j].terms.expires }
  }

  // A name picks out one bundle, which never holds more than was bought.
  claim every i, bundle in @bundles {
    bundle.left <= bundle.terms.size
      and every j in 0..i { @bundles[j].terms.name != bundle.terms.name }
  }

  // **No refills.** Nothing gives a bundle back what it has lost.
  claim every method {
    every bundle in @bundles {
      every before in old @bundles { bundle.terms != before.terms or bundle.left <= before.left }
    }
  }

pub Wallet is store.Row

pub fn Wallet.new() -> Wallet { Wallet {} }

// Adding the same bundle again changes nothing, since the laptop may have missed the first reply.
pub fn Wallet.add(edit self, terms: Terms, now: Moment) {
  spec unexpired = (old @bundles).filter(bundle => now < bundle.terms.expires)
  spec is_new = every bundle in unexpired { bundle.terms.name != terms.name }

  // A new bundle is accepted if there's room. It starts full, with nothing kept, and the others
  // stay as they were.
  claim if is_new and now < terms.expires and unexpired.size < max_bundles {
    succeeds and is_permutation(@bundles, unexpired + [Bundle { terms, left: terms.size }])
  } else {
    self == old self
  }

  if terms.expires <= now { fail Rejection.expired }
  var current = @bundles.filter(bundle => now < bundle.terms.expires)
  if current.first_where(bundle => bundle.terms.name == terms.name) is some(known) {
    if known.terms != terms { fail Rejection.exists }
    return
  }

  if current.size >= max_bundles { fail Rejection.full }
  current.push(Bundle { terms, left: terms.size })
  current.sort_by(bundle => bundle.terms.spending_order())
  @bundles = current
}

// Lowers a bundle to the carrier's figure. It's never raised, so a request that's repeated late
// can't give back what has been spent since.
pub fn Wallet.lower(edit self, name: Name, left: ByteCount) {
  claim succeeds == any bundle in old @bundles { bundle.terms.name == name }
  claim @bundles.size == old @bundles.size
  claim every i, before in old @bundles {
    @bundles[i].terms == before.terms
      and @bundles[i].kept == before.kept
      and @bundles[i].left
        == if before.terms.name == name { min(before.left, left) } else { before.left }
  }

  at = @bundles.find_where(bundle => bundle.terms.name == name) else fail Rejection.missing
  @bundles[at].left = min(@bundles[at].left, left)
}

// Replaces the figure that she keeps of a bundle.
pub fn Wallet.keep(edit self, name: Name, kept: ByteCount) {
  claim succeeds == any bundle in old @bundles { bundle.terms.name == name }
  claim @bundles.size == old @bundles.size
  claim every i, before in old @bundles {
    @bundles[i] == if before.terms.name == name { Bundle { ..before, kept } } else { before }
  }

  at = @bundles.find_where(bundle => bundle.terms.name == name) else fail Rejection.missing
  @bundles[at].kept = kept
}

// ## What can be spent now

// How much can be spent now.
pub fn Wallet.available(self, now: Moment, way: Direction = :outgoing) -> Size {
  @bundles.sum(bundle => bundle.available(now, way))
}

fn Bundle.available(self, now: Moment, way: Direction) -> ByteCount {
  if @terms.is_valid(now, way) { @left } else { 0 }
}

// The bundles that have kept bytes left. The carrier knows nothing of those, and would spend them
// before it went on to the next bundle. So a keeper holds up every bundle that it's ahead of.
pub fn Wallet.keepers(self) -> List<Terms> {
  claim every it in @bundles { it.left == 0 or it.kept == 0 or result.has(it.terms) }
  claim every keeper in result {
    any it in @bundles { it.terms == keeper and it.left > 0 and it.kept > 0 }
  }

  @bundles.filter(bundle => bundle.left > 0 and bundle.kept > 0).map(bundle => bundle.terms)
}

pub spec fn Wallet.keeps_nothing(self) -> Bool {
  every bundle in @bundles { bundle.kept == 0 }
}

// How much can be spent on pieces now.
pub fn Wallet.for_pieces(self, now: Moment) -> Size {
  claim result
    <= @bundles.sum(it => if it.terms.is_valid(now) { max(it.left - it.kept, 0) } else { 0 })
  claim result <= @available(now)
  claim if @keeps_nothing() { result == @available(now) }

  keepers = @keepers()
  @bundles.sum(bundle => bundle.for_pieces(keepers, now))
}

pub fn Bundle.for_pieces(self, keepers: [Terms], now: Moment) -> ByteCount {
  if @terms.is_valid(now) and not @is_held_up(keepers, now) { @spare() } else { 0 }
}

// Whether the carrier might come to kept bytes before it came to this bundle.
pub fn Bundle.is_held_up(self, keepers: [Terms], now: Moment) -> Bool {
  keepers.any(keeper => keeper.is_ahead_of(@terms, now))
}

// ## When a reply can go

// Whether a reply has to wait. It does if a bundle with data is about to expire, or if the one that
// the carrier would charge may depend on just when the reply travels.
pub fn Wallet.is_paused(self, now: Moment) -> Bool {
  @bundles.any(sooner => {
    sooner.left > 0
      and sooner.terms.changes_in_transit(now)
      and (sooner.terms.expires - now < wire.delivery_time
        or @bundles.any(
          payer => payer.available(now, :outgoing) > 0
            and sooner.terms.expires <= payer.terms.expires
        ))
  })
}

// Whether no bundle with data will expire, open or close within the minute.
pub spec fn Wallet.is_steady(self, now: Moment) -> Bool {
  every bundle in @bundles {
    bundle.left == 0
      or (not (now < bundle.terms.expires < now + 60s) and every moment: Moment {
        if now <= moment < now + 60s { bundle.terms.covers(moment) == bundle.terms.covers(now) }
      })
  }
}

// Whether a reply that can't go now is worth holding.
pub fn Wallet.is_worth_holding(self, now: Moment) -> Bool {
  claim result or @is_steady(now)

  @bundles.any(bundle => bundle.left > 0 and bundle.terms.changes_in_transit(now))
}

// ## Paying

// **Soonest first.** Whether this is what a payment could have left of the `earlier` wallet. No
// bundle gains anything, and one only loses if it's valid, and every valid one that expires sooner
// is empty. Among bundles that tie, kept bytes go last.
pub spec fn Wallet.follows_by_spending(self, earlier: Wallet, now: Moment, way: Direction) -> Bool {
  @has_spent_spare_first(earlier, now, way) and every i, before in earlier.bundles {
    @bundles[i].terms == before.terms
      and @bundles[i].kept == before.kept
      and @bundles[i].left <= before.left
      and (@bundles[i].left == before.left
        or (before.terms.is_valid(now, way) and every sooner in @bundles {
          if sooner.terms.expires < before.terms.expires {
            sooner.left == 0 or not sooner.terms.is_valid(now, way)
          }
        }))
  }
}

// **Ties.** Whether a bundle has only lost kept bytes if no valid one that ties with it has any
// data to spare.
spec fn Wallet.has_spent_spare_first(self, earlier: Wallet, now: Moment, way: Direction) -> Bool {
  @bundles.size == earlier.bundles.size and every i, before in earlier.bundles {
    @bundles[i].left >= min(before.left, before.kept) or every other in @bundles {
      if other.terms.expires == before.terms.expires
          and (other.terms.hours is none) == (before.terms.hours is none) {
        other.left <= other.kept or not other.terms.is_valid(now, way)
      }
    }
  }
}

// **The carrier's books.** Whether the carrier would charge the bundles that have lost something
// since `earlier`, at whichever moment a reply travels. If it took from a sooner one instead, the
// server would count on data that's gone, and would write off data that the school still has.
pub spec fn Wallet.agrees_with_carrier(
  self,
  earlier: Wallet,
  now: Moment,
  deadline: Moment,
) -> Bool {
  @bundles.size == earlier.bundles.size and every i, payer in earlier.bundles {
    @bundles[i].left == payer.left or every sooner in @bundles {
      if sooner.left > 0 and sooner.terms.expires < payer.terms.expires {
        every moment: Moment {
          not (now <= moment < deadline and sooner.terms.covers(moment))
        }
      }
    }
  }
}

// Returns false, and takes nothing, if the valid bundles don't cover the whole cost.
pub fn Wallet.spend(edit self, cost: Size, now: Moment, way: Direction = :outgoing) -> Bool {
  // **Allowance.** A cost is paid in full, exactly when the bundles that are valid now cover it.
  claim result == (cost <= old @available(now, way))
  claim if result {
    @available(now, way) == old @available(now, way) - cost
  } else {
    self == old self
  }

  claim @follows_by_spending(old self, now, way)

  if cost > @available(now, way) { return false }
  var owed = cost
  for at in 0..@bundles.size {
    // The bundles are in order of expiry, so this is why the soonest is spent first.
    invariant @follows_by_spending(old self, now, way)

    // All the spare data of the bundles that tie goes before this one's kept bytes.
    for tie in at..@bundles.size {
      invariant @available(now, way) - owed == old @available(now, way) - cost
      invariant every i in 0..at { owed == 0 or @bundles[i].available(now, way) == 0 }
      invariant @follows_by_spending(old self, now, way)
      invariant every i in at..tie {
        owed == 0
          or not @bundles[i].terms.ties_with(@bundles[at].terms)
          or min(@bundles[i].spare(), @bundles[i].available(now, way)) == 0
      }

      if not @bundles[tie].terms.ties_with(@bundles[at].terms) { continue }
      part = min(owed, min(@bundles[tie].spare(), @bundles[tie].available(now, way)))
      @bundles[tie].left -= part
      owed -= part
    }

    share = min(owed, @bundles[at].available(now, way))
    @bundles[at].left -= share
    owed -= share
  }

  true
}

// Pays for bytes that have already arrived. It's too late to refuse them, so if they cost more than
// there is, they take it all. Returns how much they took.
pub fn Wallet.absorb(edit self, cost: Size, now: Moment) -> Size {
  claim result == old @available(now, :incoming) - @available(now, :incoming)
  claim @available(now, :incoming) == max(old @available(now, :incoming) - cost, 0)
  claim @follows_by_spending(old self, now, :incoming)
  claim @available(now) <= old @available(now)

  covered = min(cost, @available(now, :incoming))
  _ = @spend(covered, now, :incoming)
  covered
}

// A reply that has been paid for. Only a wallet makes one, and the server sends nothing else.
pub type Paid { pub readonly bytes: List<u8>, pub readonly deadline: Moment }

pub fn Wallet.pay(edit self, reply: [u8], now: Moment) -> Paid? {
  spec cost = wire.cost(reply.size)
  claim (result is not none) == (cost <= old @available(now))
  claim if result is some(paid) {
    paid.bytes == reply and @available(now) == old @available(now) - cost
  }

  claim if result is some(paid) { paid.deadline == now + 60s } else { self == old self }
  claim @follows_by_spending(old self, now, :outgoing)

  // No bundle is charged if it could expire, or its hours could end, before the reply's deadline.
  claim if result is some(paid) {
    every i, before in old @bundles {
      every moment: Moment {
        if @bundles[i].left != before.left and now <= moment < paid.deadline {
          before.terms.covers(moment)
        }
      }
    }
  }

  if not @spend(wire.cost(reply.size), now) { return none }
  Paid { bytes: reply, deadline: now + wire.delivery_time }
}

// Whether every bundle still has all the kept bytes that it had in the `earlier` wallet.
pub spec fn Wallet.has_kept_bytes_of(self, earlier: Wallet) -> Bool {
  @bundles.size == earlier.bundles.size
    and every i, before in earlier.bundles { @bundles[i].left >= min(before.left, before.kept) }
}

// As `pay`, but with none of the bytes that she keeps.
pub fn Wallet.pay_for_piece(edit self, piece: [u8], now: Moment) -> Paid? {
  spec cost = wire.cost(piece.size)
  claim (result is not none) == (cost <= old @for_pieces(now))
  claim if result is some(paid) {
    paid.bytes == piece
      and paid.deadline == now + 60s
      and @available(now) == old @available(now) - cost
      and @for_pieces(now) == old @for_pieces(now) - cost
  } else {
    self == old self
  }

  claim @follows_by_spending(old self, now, :outgoing)
  claim @has_kept_bytes_of(old self)

  var owed = wire.cost(piece.size)
  if owed > @for_pieces(now) { return none }
  keepers = @keepers()
  for at in 0..@bundles.size {
    invariant @bundles.size == old @bundles.size
    invariant @available(now) - owed == old @available(now) - cost
    invariant @bundles.sum(it => it.for_pieces(keepers, now)) - owed == old @for_pieces(now) - cost
    invariant 0 <= owed <= @bundles[at..].sum(it => it.for_pieces(keepers, now))
    invariant every i in 0..at { owed == 0 or @bundles[i].for_pieces(keepers, now) == 0 }
    invariant every i, before in old @bundles {
      @bundles[i].terms == before.terms
        and @bundles[i].kept == before.kept
        and before.left - before.for_pieces(keepers, now) <= @bundles[i].left <= before.left
    }

    // A bundle that pays isn't held up, so the sooner ones keep nothing, and this empties them.
    invariant every i in 0..@bundles.size {
      @bundles[i].left == (old @bundles)[i].left
        or (i < at and every j in 0..i { @bundles[j].for_pieces(keepers, now) == 0 })
    }

    share = min(owed, @bundles[at].for_pieces(keepers, now))
    @bundles[at].left -= share
    owed -= share
  }

  // The bundles that pieces can use have covered the whole cost.
  prove owed == 0

  // No keeper has been emptied, so the same bundles are held up as before.
  prove every keeper in @keepers() { keepers.has(keeper) }
  prove every keeper in keepers { @keepers().has(keeper) }
  prove every it in @bundles {
    it.for_pieces(@keepers(), now) == it.for_pieces(keepers, now)
  }

  Paid { bytes: piece, deadline: now + wire.delivery_time }
}
