// The teacher's list of usable lessons and remaining data.
import time
import ./bundles { Bundle, Paid, Wallet }
import ./forecast
import ./names { Name }
import ./pieces
import ./plan { Budget, Need }
import ./state { Ranking }
import ./survey { Standing, Survey }
import ./tokens
import ./wire

// The longest that each part can be, apart from the names in it.
const max_lesson_line_size = 48
const max_bundle_line_size = 82
const max_other_lines_size = 48
const max_heading_size = "REPORT".size
const max_status_size = max_lesson_line_size - "LESSON   \n".size

pub type Heading = Text where it.size <= max_heading_size

// Opening a call, signing in with the longest token, and asking for the report.
pub const redial_cost = wire.call_cost + 2 * wire.cost("HELLO \r\n".size + tokens.max_size)

// The most that a report can cost, whatever has been downloaded or spent by then.
pub spec fn worst_cost(rankings: [(Text, Ranking)], wallet: Wallet) -> Int {
  size = lesson_lines_limit(rankings) + bundle_lines_limit(wallet.bundles) + max_other_lines_size
  size + size.ceil_div(1_200) * 144
}

spec fn lesson_lines_limit(rankings: [(Text, Ranking)]) -> Int {
  rankings.sum(((grade, ranking)) => grade_lines_limit(grade, ranking.lessons))
}

spec fn grade_lines_limit(grade: Str, lessons: [Name]) -> Int {
  lessons.sum(name => max_lesson_line_size + grade.size + name.size)
}

spec fn bundle_lines_limit(bundles: [Bundle]) -> Int {
  bundles.sum(bundle => max_bundle_line_size + bundle.terms.name.size)
}

// What a download leaves untouched, so that she gets her report even if she has to call again.
fn reserve(survey: Survey, wallet: Wallet) -> Size {
  claim result == worst_cost(survey.rankings, wallet) + redial_cost

  var size = max_other_lines_size
  for at, (grade, ranking) in survey.rankings {
    invariant size == max_other_lines_size + lesson_lines_limit(survey.rankings[..at])

    size += ranking.lessons.sum(name => max_lesson_line_size + grade.size + name.size)
  }

  size += wallet.bundles.sum(bundle => max_bundle_line_size + bundle.terms.name.size)
  wire.cost(size) + redial_cost
}

// The most that's lost by waiting for the next bundle to open. That's the report that says WAIT,
// the next call, and a remainder that's too small for a piece and can't be used then.
fn cost_of_waiting(wallet: Wallet, reserved: Int, now: Moment) -> Int {
  opening = forecast.next_opening(wallet, now) else return 0
  reserved + min(forecast.lapsing(wallet, now, opening), reserved + pieces.max_cost)
}

// What lessons may spend in all, either at once or by waiting.
pub spec fn spendable(rankings: [(Text, Ranking)], wallet: Wallet, now: Moment) -> Int {
  reserved = worst_cost(rankings, wallet) + redial_cost
  by_waiting = forecast.outlook(wallet, now) - cost_of_waiting(wallet, reserved, now)
  max(max(wallet.for_pieces(now), by_waiting) - reserved, 0)
}

pub fn budget(survey: Survey, wallet: Wallet, now: Moment) -> Budget {
  spec one_reserve = worst_cost(survey.rankings, wallet) + redial_cost
  claim result.as_of == now
  claim result.in_all == spendable(survey.rankings, wallet, now)
  claim result.now == max(wallet.for_pieces(now) - one_reserve, 0)

  // **The night's room** will be there for pieces when it opens, with two reserves to spare.
  claim result.room == 0
    or (result.night is some(opening)
      and result.room + 2 * one_reserve <= wallet.for_pieces(opening))

  reserved = reserve(survey, wallet)
  at_once = max(wallet.for_pieces(now) - reserved, 0)
  by_waiting = forecast.outlook(wallet, now) - reserved - cost_of_waiting(wallet, reserved, now)
  night = forecast.night(wallet, now)
  Budget {
    as_of: now,
    in_all: max(at_once, by_waiting),
    now: at_once,
    next_opening: forecast.next_opening(wallet, now),
    night: night?.opens,
    room: max((night?.left else 0) - 2 * reserved, 0),
  }
}

// The report shows what's left after its own cost. Its size doesn't depend on what's left, so a
// first draft gives that cost.
pub fn pay_for(edit wallet: Wallet, heading: Heading, survey: Survey, now: Moment) -> Paid? {
  // **The report.** It's always sent if the valid bundles have its `worst_cost` left.
  claim if (old wallet).available(now) >= worst_cost(survey.rankings, old wallet) {
    result is not none
  }

  claim if result is some(paid) {
    wallet.available(now) == (old wallet).available(now) - wire.cost(paid.bytes.size)
      and wallet.follows_by_spending(old wallet, now, :outgoing)
      and paid.deadline == now + wire.delivery_time
  } else {
    wallet == old wallet
  }

  var afterward = copy wallet
  draft = try afterward.pay(render(heading, survey, wallet, now), now)
  report = render(heading, survey, afterward, now)
  if report.size != draft.bytes.size { panic("paying for a report doesn't change its size") }
  wallet.pay(report, now)
}

fn render(heading: Heading, survey: Survey, wallet: Wallet, now: Moment) -> Text {
  claim result.size
    <= lesson_lines_limit(survey.rankings)
      + bundle_lines_limit(wallet.bundles)
      + max_other_lines_size

  needs = survey.needs()
  funds = budget(survey, wallet, now)
  selected = plan.select(needs, funds.in_all)
  waits = plan.leave_for_night(needs, selected, funds)
  var statuses = Map<Text, Text>()
  for name in survey.unavailable { statuses[name] = "unavailable" }

  for at, standing in survey.standings {
    invariant every _, text in statuses { text.size <= max_status_size }

    statuses[standing.name] = status(standing, selected[at], waits[at], funds)
  }

  var report = "{heading}\n"
  for at, (grade, ranking) in survey.rankings {
    invariant report.size <= max_heading_size + 1 + lesson_lines_limit(survey.rankings[..at])

    for place, name in ranking.lessons {
      invariant report.size
        <= 7
          + lesson_lines_limit(survey.rankings[..at])
          + grade_lines_limit(grade, ranking.lessons[..place])

      report.add("LESSON {grade} {name} {statuses.get(name) else "withdrawn"}\n")
    }
  }

  for at, bundle in wallet.bundles {
    invariant report.size
      <= max_heading_size
        + 1
        + lesson_lines_limit(survey.rankings)
        + bundle_lines_limit(wallet.bundles[..at])

    if bundle.terms.has_time_left(now) { report.add(bundle_line(bundle, now)) }
  }

  report + "RETRIES {survey.retry_cost}\nEND\n"
}

// An unfinished lesson's word in the report. They all have the same length, which `pay_for` relies
// on.
fn prospect(need: Need, is_selected: Bool, is_waiting: Bool, funds: Budget) -> Str {
  claim result.size == 8

  if not is_selected { return "deferred" }
  if need.is_too_late(funds) { return "too-late" }
  if is_waiting { "awaiting" } else { "selected" }
}

fn status(standing: Standing, is_selected: Bool, is_waiting: Bool, funds: Budget) -> Text {
  claim result.size <= max_status_size

  Standing { need, extras_held, extra_count, .. } = standing
  if need.is_usable() {
    proof wire.has_few_digits(extra_count, 10)
    proof wire.has_few_digits(extras_held, 10)
    return "usable extras {extras_held}/{extra_count}"
  }

  "{prospect(need, is_selected, is_waiting, funds)} needs {need.cost()}"
}

fn bundle_line(bundle: Bundle, now: Moment) -> Text {
  claim result.size <= max_bundle_line_size + bundle.terms.name.size

  Bundle { terms, left, .. } = bundle
  proof wire.has_few_digits(left, 13)
  proof wire.has_few_digits(terms.size, 13)
  size = "{terms.size}"
  padded_left = "{left}".pad_start(size.size)
  when = if terms.is_valid(now) { "now" } else { "later" }
  expiry = time.Timestamp.of(terms.expires).format_with_offset(0)
  prove padded_left.size <= 13
  prove expiry.size <= 30
  "BUNDLE {terms.name} {padded_left} of {size} {when} until {expiry}\n"
}
