// How much lessons may spend: now, in all, and by waiting for the night. Every download and every
// report goes by this.
import ./bundles { Wallet }
import ./forecast
import ./pieces
import ./plan { Budget }
import ./reserve { redial_cost, worst_cost }
import ./state { Ranking }

// The most that's lost by waiting for the next bundle to open. That's the report that says WAIT,
// the next call, and a remainder that's too small for a piece and can't be used then.
fn cost_of_waiting(wallet: Wallet, reserved: Int, now: Moment) -> Int {
  opening = forecast.next_opening(wallet, now) else return 0
  reserved + min(forecast.lapsing(wallet, now, opening), reserved + pieces.max_cost)
}

// What lessons may spend in all, either at once or by waiting.
pub spec fn spendable(rankings: [(Text, Ranking)], wallet: Wallet, now: Moment) -> Int {
  reserved = worst_cost(rankings, wallet) + redial_cost
  by_waiting = forecast.outlook(wallet, now) - cost_of_waiting(wallet, reserved, now)
  max(max(wallet.for_pieces(now), by_waiting) - reserved, 0)
}

pub fn of(rankings: [(Text, Ranking)], wallet: Wallet, now: Moment) -> Budget {
  spec one_reserve = worst_cost(rankings, wallet) + redial_cost
  claim result.as_of == now
  claim result.in_all == spendable(rankings, wallet, now)
  claim result.now == max(wallet.for_pieces(now) - one_reserve, 0)

  // **The night's room** will be there for pieces when it opens, with two reserves to spare.
  claim result.room == 0
    or (result.night is some(opening)
      and result.room + 2 * one_reserve <= wallet.for_pieces(opening))

  reserved = reserve.of(rankings, wallet)
  at_once = max(wallet.for_pieces(now) - reserved, 0)
  by_waiting = forecast.outlook(wallet, now) - reserved - cost_of_waiting(wallet, reserved, now)
  night = forecast.night(wallet, now)
  Budget {
    as_of: now,
    in_all: max(at_once, by_waiting),
    now: at_once,
    next_opening: forecast.next_opening(wallet, now),
    night: night?.opens,
    room: max((night?.left else 0) - 2 * reserved, 0),
  }
}
