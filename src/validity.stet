// When a bundle is valid, and which of two the carrier spends first. That depends only on their
// terms, and not on what's left.
import ./hours { Hours }
import ./names { Name }
import ./wire

pub type ByteCount = Int where 0 <= it <= 1_000_000_000_000

// A bundle as it was sold. One with no `hours` is valid all day.
pub data Terms { name: Name, size: ByteCount, expires: Moment, hours: Hours? = none }

// Whether the carrier would charge this bundle for a byte that travels at that moment.
pub spec fn Terms.covers(self, moment: Moment) -> Bool {
  moment < @expires and if @hours is some(daily) { daily.include(moment) }
}

// How long bytes may go on traveling once they're charged.
pub table Direction | transit: Duration {
  outgoing          | wire.delivery_time
  incoming          | 1us
}

// Whether the bundle can pay for bytes now. It has to be valid for as long as they may travel.
pub fn Terms.is_valid(self, now: Moment, way: Direction = :outgoing) -> Bool {
  @lasts_for(way.transit, now)
}

pub fn Terms.lasts_for(self, duration: Duration, now: Moment) -> Bool {
  duration <= @expires - now and (@hours?.last_for(duration, now) else true)
}

// Whether it's valid now, or will be before it expires.
pub fn Terms.has_time_left(self, now: Moment) -> Bool { @next_valid(now) is not none }

// The first moment from now on at which it stays valid for that long.
pub fn Terms.next_valid(self, now: Moment, duration: Duration = wire.delivery_time) -> Moment? {
  if @lasts_for(duration, now) { return now }
  opening = try @hours?.next_opening(now)
  if @lasts_for(duration, opening) { opening } else { none }
}

// Whether it will expire, open or close while a reply would be traveling.
pub fn Terms.changes_in_transit(self, now: Moment) -> Bool {
  claim if not result {
    every moment: Moment {
      if now <= moment < now + 60s { @covers(moment) == @is_valid(now) }
    }
  }

  change = @next_change(now)
  now < change and change - now < wire.delivery_time
}

pub fn Terms.next_change(self, now: Moment) -> Moment {
  min(@expires, @hours?.next_change(now) else @expires)
}

// If two expire together, the one with limited hours goes first, since it's harder to use up.
pub fn Terms.spending_order(self) -> (Moment, Bool) { (@expires, @hours is none) }

// Whether they expire together, and both or neither have hours.
pub fn Terms.ties_with(self, other: Terms) -> Bool { @spending_order() == other.spending_order() }

// Whether the carrier might charge a reply to this bundle, before it came to the `other`.
pub fn Terms.is_ahead_of(self, other: Terms, now: Moment) -> Bool {
  @spending_order() < other.spending_order() and (@is_valid(now) or @changes_in_transit(now))
}

// **Validity.** No byte travels outside the hours of the bundle that paid for it, or after that has
// expired.
pub proof fn valid_until_delivered(terms: Terms, paid_at: Moment, moment: Moment) {
  require terms.is_valid(paid_at), paid_at <= moment < paid_at + wire.delivery_time
  claim terms.covers(moment)
}

// A bundle isn't held back for any other reason.
pub proof fn valid_if_covered(terms: Terms, now: Moment) {
  require terms.covers(now), terms.covers(now + (60s - 1us))
  claim terms.is_valid(now)
}

// What has already arrived is charged to a bundle right up to its end.
pub proof fn valid_on_arrival(terms: Terms, now: Moment) {
  claim terms.is_valid(now, :incoming) == terms.covers(now)
}
