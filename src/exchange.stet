// Carries out one request, and pays for it and its reply. Nothing here waits.
import ./budget
import ./bundles { Bundle, Paid, Wallet }
import ./findings { Findings, Piece, Reading }
import ./library { Library }
import ./names { Name }
import ./pieces
import ./plan { Choice }
import ./promises
import ./protocol { Holding, Request }
import ./rejection { Rejection }
import ./report
import ./reserve
import ./state { State }
import ./survey { Survey }
import ./wire

// A request as it arrived. Its `cost` includes anything before it that hasn't been paid for.
pub data Arrival { school: Text, request: Request, cost: Size }

pub type Outcome =
  | reply(Paid)
  // The request was carried out, but the school can't pay for a reply.
  | silence
  // It was carried out, but the reply has to wait. Ask again with `rest`.
  | hold(rest: Request)
  // Discard the edits, and ask again once this has been carried out.
  | must_read(Reading)

// What a call reads before it charges or answers anything.
pub fn first_reading(state: State, library: Library, school: Str) -> Reading {
  :at_sign_in(survey.of(state, library, Findings(), school).uncleared(library, Findings()))
}

pub fn answer(
  edit state: State,
  library: Library,
  findings: Findings,
  arrival: Arrival,
  now: Moment,
) -> Outcome {
  // **Separate schools.** A request changes nothing of any other school's.
  claim state.differs_only_for(old state, arrival.school)

  // **Confirming.** A piece counts as held only once the laptop says so, and not when it's sent.
  claim every file: Text {
    state.held(arrival.school, file) == (old state).held(arrival.school, file)
      or (arrival.request is :have(holding) | :next(some(holding))
        and holding.file == file
        and holding.pieces == state.held(arrival.school, file))
  }

  // **Allowance.** Unless the request adds a bundle, its reply fits in what was valid before it.
  claim if arrival.request is not :bundle(_) {
    spec spent = if result is :reply(paid) { wire.cost(paid.bytes.size) } else { 0 }
    state.wallet(arrival.school).available(now) + spent
      <= (old state).wallet(arrival.school).available(now)
  }

  // **Silence.** It doesn't give up on a reply while the bundles are about to change.
  claim if result is :silence { state.wallet(arrival.school).is_steady(now) }

  // **Once.** What's asked again after a hold is a request that `apply` does nothing for.
  claim if result is :hold(rest) { is_inert(rest) }

  Arrival { school, request, cost } = arrival

  // This comes first, so that a new bundle can pay for the request that adds it.
  rejection = apply(edit state, library, school, request, now)
  _ = state.edit_wallet(school, wallet => wallet.absorb(cost, now))
  rest: Request = if rejection is some(reason) { :invalid(reason) } else { request.reply_only() }
  outcome = respond(edit state, library, findings, school, rest, now)
  if outcome is :silence and state.wallet(school).is_worth_holding(now) { return :hold(rest) }
  outcome
}

spec fn is_inert(request: Request) -> Bool {
  request is :acknowledge | :next(none) | :report | :invalid(_)
}

// Whether the wallet has lost the reply's cost, soonest first, or nothing if there's no reply.
spec fn Outcome.is_charged(self, before: Wallet, after: Wallet, now: Moment) -> Bool {
  if self is :reply(paid) {
    after.available(now) == before.available(now) - wire.cost(paid.bytes.size)
      and after.follows_by_spending(before, now, :outgoing)
      and paid.deadline == now + wire.delivery_time
  } else {
    after == before
  }
}

fn respond(
  edit state: State,
  library: Library,
  findings: Findings,
  school: Str,
  request: Request,
  now: Moment,
) -> Outcome {
  // **Payment.** A reply is paid for from this school's saved bundles, and not from a copy.
  claim result.is_charged((old state).wallet(school), state.wallet(school), now)

  claim if result is :reply(paid) {
    state.wallet(school).agrees_with_carrier((old state).wallet(school), now, paid.deadline)
  }

  // **Files that have gone.** No piece or report is sent while an essential is uncleared.
  claim if result is :reply(_) and request is :next(_) | :report {
    promises.is_all_cleared(old state, library, findings, school)
  }

  // A reply leaves the other schools alone, and confirms nothing.
  claim state.differs_only_for(old state, school)
  claim every file: Text { state.held(school, file) == (old state).held(school, file) }

  // Nothing is sent in the minute before a bundle with data expires.
  claim if result is :reply(_) {
    every bundle in (old state).wallet(school).bundles {
      bundle.left == 0 or not (now < bundle.terms.expires < now + 60s)
    }
  }

  if state.wallet(school).is_paused(now) { return :silence }
  match request {
    :invalid(reason) => reject(edit state, school, reason, now)
    :next(_) | :report => {
      // A lesson whose file has gone would otherwise have a share of the data until its turn came.
      lessons = survey.of(state, library, findings, school)
      uncleared = lessons.uncleared(library, findings)
      if not uncleared.is_empty() { return :must_read(:before_choosing(uncleared)) }
      if request is :report {
        return answer_report(edit state, school, "REPORT", lessons, now)
      }

      answer_next(edit state, library, findings, school, lessons, now)
    }
    else => outcome_of(state.edit_wallet(school, wallet => wallet.pay("OK\n", now)))
  }
}

fn answer_next(
  edit state: State,
  library: Library,
  findings: Findings,
  school: Str,
  lessons: Survey,
  now: Moment,
) -> Outcome {
  proved require lessons.rankings == state.rankings_of(school)
  proved require lessons.describes(state, library, findings, school)
  spec in_all = budget.spendable((old state).rankings_of(school), (old state).wallet(school), now)

  // **The piece that's sent** is the first that the laptop lacks, of a file that's worth sending.
  claim before pieces.frame(file, index, _) {
    promises.is_worth_sending(old state, library, findings, school, in_all, file.id)
      and index == (old state).held(school, file.id)
  }

  // It's of the planner's choice, which is never something that waits.
  claim before pieces.frame(file, _, _) {
    last plan.choose returned chosen and chosen.next is some(first) and first.file() == file.id
  }

  // Its bytes were read for that very piece, even if another call has changed the choice since.
  claim before pieces.frame(file, index, bytes) {
    findings.loaded is some(piece)
      and piece.file == file.id
      and piece.index == index
      and piece.bytes == bytes
  }

  claim if pieces.frame called {
    result is :reply(paid) and last pieces.frame returned bytes and paid.bytes == bytes
  }

  // It says DONE only when no more lessons can be finished.
  claim before answer_report(heading: heading) {
    heading != "DONE" or promises.is_out_of_lessons(old state, library, findings, school, in_all)
  }

  // **Kept bytes.** No piece is paid for with any.
  claim if pieces.frame called {
    state.wallet(school).has_kept_bytes_of((old state).wallet(school))
  }

  // **The reserve.** A piece leaves enough to confirm it, to call again, and for the dearest
  // report, on top of what she keeps.
  claim if pieces.frame called {
    spec wallet = state.wallet(school)
    min(wallet.available(now), wallet.for_pieces(now))
      >= wire.cost(pieces.max_confirmation_size)
        + reserve.redial_cost
        + reserve.worst_cost(state.rankings_of(school), wallet)
  }

  funds = budget.of(lessons.rankings, state.wallet(school), now)
  proof survey.choice_is_worth_sending(lessons, state, library, findings, school, funds)
  planned = plan.choose(lessons.needs(), funds)
  choice = planned.next else {
    if planned.waiting.is_empty() {
      return answer_report(edit state, school, "DONE", lessons, now)
    }

    return answer_wait(edit state, library, findings, school, lessons, planned.waiting, now)
  }

  piece = next_piece(state, library, school, choice)
  Piece { file, index } = piece

  // The piece is read even if it has to wait, or a file that's gone could keep the others waiting.
  loaded = findings.loaded else return :must_read(:to_send(piece))
  if loaded.file != file.id or loaded.index != index { return :must_read(:to_send(piece)) }
  if pieces.cost(file, index) > funds.now {
    return answer_wait(edit state, library, findings, school, lessons, planned.waiting, now)
  }

  paid = state.edit_wallet(
    school,
    wallet => wallet.pay_for_piece(pieces.frame(file, index, loaded.bytes), now),
  ) else panic("a piece costs no more than `pieces.cost` says")
  state.record_sent(school, file.id, index, wire.cost(paid.bytes.size))
  :reply(paid)
}

fn next_piece(state: State, library: Library, school: Str, choice: Choice) -> Piece {
  file = library.files.get(choice.file()) else panic("a survey names only the library's files")
  Piece { file, index: state.progress_of(school, file.id).held }
}

// She isn't told to wait for a file that has gone.
fn answer_wait(
  edit state: State,
  library: Library,
  findings: Findings,
  school: Str,
  lessons: Survey,
  waiting: [Choice],
  now: Moment,
) -> Outcome {
  // A call that's held until the night opens would otherwise read every file at each try.
  if state.wallet(school).available(now) == 0 { return :silence }
  unchecked = waiting
    .map(choice => next_piece(state, library, school, choice))
    .filter(piece => not findings.is_rechecked(piece))
  if not unchecked.is_empty() { return :must_read(:before_waiting(unchecked)) }
  answer_report(edit state, school, "WAIT", lessons, now)
}

fn answer_report(
  edit state: State,
  school: Str,
  heading: report.Heading,
  lessons: Survey,
  now: Moment,
) -> Outcome {
  outcome_of(
    state.edit_wallet(school, wallet => report.pay_for(edit wallet, heading, lessons, now))
  )
}

fn reject(edit state: State, school: Str, reason: Rejection, now: Moment) -> Outcome {
  outcome_of(state.edit_wallet(school, wallet => wallet.pay("ERR {reason.name}\n", now)))
}

fn outcome_of(paid: Paid?) -> Outcome { :reply(paid else return :silence) }

// Saves what the request says. One that's rejected changes nothing, except as in `confirm`.
fn apply(
  edit state: State,
  library: Library,
  school: Str,
  request: Request,
  now: Moment,
) -> Rejection? {
  // **The laptop's word.** The server never goes on believing that it has more than it says.
  claim if request is :have(holding) | :next(some(holding)) {
    state.held(school, holding.file) <= holding.pieces
      or (library.files.get(holding.file) is some(file) and holding.pieces > file.piece_count())
  }

  // **Dates.** Only a DUE that's accepted changes any, and just those of the lessons that it names.
  claim every lesson: Name {
    state.due(school, lesson)
      == if result is none and request is :due(date, lessons) and lessons.has(lesson) {
        date
      } else {
        (old state).due(school, lesson)
      }
  }

  claim if request is :due(_, lessons) {
    (result is none) == every lesson in lessons { library.lessons.has(lesson) }
  }

  // **Keeping.** A KEEP that's accepted sets that bundle's figure, and nothing else of the wallet.
  claim if request is :keep(name, kept) {
    spec earlier = (old state).wallet(school).bundles
    spec bundles = state.wallet(school).bundles
    (result is none) == (any bundle in earlier { bundle.terms.name == name })
      and bundles.size == earlier.size
      and every i, before in earlier {
        bundles[i] == if before.terms.name == name { Bundle { ..before, kept } } else { before }
      }
  }

  claim if is_inert(request) { identical(state, old state) }
  claim if request is not :bundle(_) {
    state.wallet(school).available(now) <= (old state).wallet(school).available(now)
  }

  {
    match request {
      :bundle(terms) => state.edit_wallet(school, wallet => wallet.add(terms, now))
      :left(name, bytes) => state.edit_wallet(school, wallet => wallet.lower(name, bytes))
      :keep(name, bytes) => state.edit_wallet(school, wallet => wallet.keep(name, bytes))
      :rank(grade, lessons) => {
        check_known(library, lessons)
        state.rank(school, grade, lessons)
      }
      :due(date, lessons) => {
        check_known(library, lessons)
        state.set_dates(school, lessons, date)
      }
      :have(holding) | :next(some(holding)) => confirm(edit state, library, school, holding)
      :next(none) | :report | :acknowledge => {}
      :invalid(reason) => fail reason
    }

    none
  } catch reason {
    reason
  }
}

fn check_known(library: Library, lessons: [Name]) {
  if not lessons.all(lesson => library.lessons.has(lesson)) { fail Rejection.missing }
}

fn confirm(edit state: State, library: Library, school: Str, holding: Holding) {
  file = library.files.get(holding.file) else {
    state.lower_held(school, holding.file, holding.pieces)  // The file may come back.
    fail Rejection.missing
  }

  state.confirm(school, file, holding.pieces)
}
