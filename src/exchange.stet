// Carries out one request, and pays for it and its reply. Nothing here waits.
import ./bundles { Paid }
import ./library { Library }
import ./protocol { Request }
import ./rejection { Rejection }
import ./state { State }

// A request as it arrived. Its `cost` includes anything before it that hasn't been paid for.
pub data Arrival { school: Text, request: Request, cost: Size }

// Returns none if the school can't pay for the reply. The request has still been carried out.
pub fn answer(edit state: State, library: Library, arrival: Arrival, now: Moment) -> Paid? {
  Arrival { school, request, cost } = arrival

  // This comes first, so that a new bundle can pay for the request that adds it.
  rejection = apply(edit state, library, school, request, now)
  edit wallet = state.wallet_to_edit(school)
  wallet.absorb(cost, now)
  reply = if rejection is some(reason) { "ERR {reason.name}\n" } else { "OK\n" }
  wallet.pay(reply, now)
}

// A request that's rejected changes nothing.
fn apply(
  edit state: State,
  library: Library,
  school: Str,
  request: Request,
  now: Moment,
) -> Rejection? {
  {
    match request {
      :bundle(terms) => state.wallet_to_edit(school).add(terms, now)
      :left(name, bytes) => state.wallet_to_edit(school).lower(name, bytes)
      :rank(grade, lessons) => {
        if not lessons.all(lesson => library.lessons.has(lesson)) { fail Rejection.missing }
        state.rank(school, grade, lessons)
      }
      :invalid(reason) => fail reason
    }

    none
  } catch reason {
    reason
  }
}
