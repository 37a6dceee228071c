// The teacher's list of usable lessons and remaining data.
import time
import ./budget
import ./bundles { Bundle, Paid, Wallet }
import ./plan { Budget, Need }
import ./reserve {
  bundle_lines_limit, grade_lines_limit, lesson_lines_limit, max_bundle_line_size,
  max_lesson_line_size, max_other_lines_size, worst_cost,
}
import ./survey { Standing, Survey }
import ./wire

const max_heading_size = "REPORT".size
const max_heading_line_size = max_heading_size + "\n".size
const max_status_size = max_lesson_line_size - "LESSON   \n".size

pub type Heading = Text where it.size <= max_heading_size

// The report shows what's left after its own cost. Its size doesn't depend on what's left, so a
// first draft gives that cost.
pub fn pay_for(edit wallet: Wallet, heading: Heading, survey: Survey, now: Moment) -> Paid? {
  // **The report.** It's always sent if the valid bundles have its `worst_cost` left.
  claim if (old wallet).available(now) >= worst_cost(survey.rankings, old wallet) {
    result is not none
  }

  claim if result is some(paid) {
    wallet.available(now) == (old wallet).available(now) - wire.cost(paid.bytes.size)
      and wallet.follows_by_spending(old wallet, now, :outgoing)
      and paid.deadline == now + wire.delivery_time
  } else {
    wallet == old wallet
  }

  var afterward = copy wallet
  draft = try afterward.pay(render(heading, survey, wallet, now), now)
  report = render(heading, survey, afterward, now)
  if report.size != draft.bytes.size { panic("paying for a report doesn't change its size") }
  wallet.pay(report, now)
}

fn render(heading: Heading, survey: Survey, wallet: Wallet, now: Moment) -> Text {
  claim result.size
    <= lesson_lines_limit(survey.rankings)
      + bundle_lines_limit(wallet.bundles)
      + max_other_lines_size

  needs = survey.needs()
  funds = budget.of(survey.rankings, wallet, now)
  selected = plan.select(needs, funds.in_all)
  waits = plan.leave_for_night(needs, selected, funds)
  var statuses = Map<Text, Text>()
  for name in survey.unavailable { statuses[name] = "unavailable" }

  for at, standing in survey.standings {
    invariant every _, text in statuses { text.size <= max_status_size }

    statuses[standing.name] = status(standing, selected[at], waits[at], funds)
  }

  var report = "{heading}\n"
  for at, (grade, ranking) in survey.rankings {
    invariant report.size <= max_heading_line_size + lesson_lines_limit(survey.rankings[..at])

    for place, name in ranking.lessons {
      invariant report.size
        <= max_heading_line_size
          + lesson_lines_limit(survey.rankings[..at])
          + grade_lines_limit(grade, ranking.lessons[..place])

      report.add("LESSON {grade} {name} {statuses.get(name) else "withdrawn"}\n")
    }
  }

  for at, bundle in wallet.bundles {
    invariant report.size
      <= max_heading_line_size
        + lesson_lines_limit(survey.rankings)
        + bundle_lines_limit(wallet.bundles[..at])

    if bundle.terms.has_time_left(now) { report.add(bundle_line(bundle, now)) }
  }

  report + "RETRIES {survey.retry_cost}\nEND\n"
}

// An unfinished lesson's word in the report. They all have the same length, which `pay_for` relies
// on.
fn prospect(need: Need, is_selected: Bool, is_waiting: Bool, funds: Budget) -> Str {
  claim result.size == 8

  if not is_selected { return "deferred" }
  if need.is_too_late(funds) { return "too-late" }
  if is_waiting { "awaiting" } else { "selected" }
}

fn status(standing: Standing, is_selected: Bool, is_waiting: Bool, funds: Budget) -> Text {
  claim result.size <= max_status_size

  Standing { need, extras_held, extra_count, .. } = standing
  if need.is_usable() {
    proof wire.has_few_digits(extra_count, 10)
    proof wire.has_few_digits(extras_held, 10)
    return "usable extras {extras_held}/{extra_count}"
  }

  "{prospect(need, is_selected, is_waiting, funds)} needs {need.cost()}"
}

fn bundle_line(bundle: Bundle, now: Moment) -> Text {
  claim result.size <= max_bundle_line_size + bundle.terms.name.size

  Bundle { terms, left, .. } = bundle
  proof wire.has_few_digits(left, 13)
  proof wire.has_few_digits(terms.size, 13)
  size = "{terms.size}"
  padded_left = "{left}".pad_start(size.size)
  when = if terms.is_valid(now) { "now" } else { "later" }
  expiry = time.Timestamp.of(terms.expires).format_with_offset(0)
  prove padded_left.size <= 13
  prove expiry.size <= 30
  "BUNDLE {terms.name} {padded_left} of {size} {when} until {expiry}\n"
}
