// Carries out one request, and pays for it and its reply. Nothing here waits.
import ./bundles { Paid }
import ./library { Library }
import ./protocol { Holding, Request }
import ./rejection { Rejection }
import ./report
import ./state { State }
import ./survey

// A request as it arrived. Its `cost` includes anything before it that hasn't been paid for.
pub data Arrival { school: Text, request: Request, cost: Size }

// Returns none if the school can't pay for the reply. The request has still been carried out.
pub fn answer(edit state: State, library: Library, arrival: Arrival, now: Moment) -> Paid? {
  Arrival { school, request, cost } = arrival

  // This comes first, so that a new bundle can pay for the request that adds it.
  rejection = apply(edit state, library, school, request, now)
  state.wallet_to_edit(school).absorb(cost, now)
  if rejection is some(reason) {
    return state.wallet_to_edit(school).pay("ERR {reason.name}\n", now)
  }

  if request is not :report { return state.wallet_to_edit(school).pay("OK\n", now) }
  lessons = survey.of(state, library, school)
  report.pay_for(edit state.wallet_to_edit(school), "REPORT", lessons, now)
}

// Saves what the request says. One that's rejected changes nothing.
fn apply(
  edit state: State,
  library: Library,
  school: Str,
  request: Request,
  now: Moment,
) -> Rejection? {
  {
    match request {
      :bundle(terms) => state.wallet_to_edit(school).add(terms, now)
      :left(name, bytes) => state.wallet_to_edit(school).lower(name, bytes)
      :rank(grade, lessons) => {
        if not lessons.all(lesson => library.lessons.has(lesson)) { fail Rejection.missing }
        state.rank(school, grade, lessons)
      }
      :have(holding) => confirm(edit state, library, school, holding)
      :report => {}
      :invalid(reason) => fail reason
    }

    none
  } catch reason {
    reason
  }
}

fn confirm(edit state: State, library: Library, school: Str, holding: Holding) {
  file = library.files.get(holding.file) else fail Rejection.missing
  state.confirm(school, file, holding.pieces)
}
