// The teacher's list of usable lessons and remaining data.
import time
import ./bundles { Bundle, Paid, Wallet }
import ./plan
import ./survey { Standing, Survey }
import ./wire

// The longest that each part can be, apart from the names in it.
const max_lesson_line_size = 48
const max_bundle_line_size = 80
const max_other_lines_size = 48

// Opening a call, signing in with a token of up to 100 bytes, and asking for the report.
const redial_cost = wire.call_cost + 2 * wire.cost(108)

// What a download leaves untouched, so that she gets her report even if she has to call again.
fn reserve(survey: Survey, wallet: Wallet) -> Size {
  lessons = survey.rankings.sum(((grade, ranking)) => {
    ranking.lessons.sum(name => max_lesson_line_size + grade.size + name.size)
  })

  bundles = wallet.bundles.sum(bundle => max_bundle_line_size + bundle.terms.name.size)
  wire.cost(lessons + bundles + max_other_lines_size) + redial_cost
}

// What lessons may spend. `now` is the part of `in_all` that's valid at the moment.
pub data Budget { in_all: Size, now: Size }

pub fn budget(survey: Survey, wallet: Wallet, now: Moment) -> Budget {
  reserved = reserve(survey, wallet)
  Budget {
    in_all: max(wallet.outlook(now) - reserved, 0),
    now: max(wallet.available(now) - reserved, 0),
  }
}

// The report shows what's left after its own cost. Its size doesn't depend on what's left, so a
// first draft gives that cost.
pub fn pay_for(edit wallet: Wallet, heading: Str, survey: Survey, now: Moment) -> Paid? {
  var afterward = copy wallet
  draft = try afterward.pay(render(heading, survey, wallet, now), now)
  report = render(heading, survey, afterward, now)
  if report.size != draft.bytes.size { panic("paying for a report doesn't change its size") }
  wallet.pay(report, now)
}

fn render(heading: Str, survey: Survey, wallet: Wallet, now: Moment) -> Text {
  selected = plan.select(survey.needs(), budget(survey, wallet, now).in_all)
  var statuses = Map<Text, Text>()
  for at, standing in survey.standings { statuses[standing.name] = status(standing, selected[at]) }

  var report = "{heading}\n"
  for (grade, ranking) in survey.rankings {
    for name in ranking.lessons {
      report.add("LESSON {grade} {name} {statuses.get(name) else "withdrawn"}\n")
    }
  }

  for bundle in wallet.bundles {
    if bundle.terms.has_time_left(now) { report.add(bundle_line(bundle, now)) }
  }

  report + "RETRIES {survey.retry_cost}\nEND\n"
}

fn status(standing: Standing, is_selected: Bool) -> Text {
  Standing { need, extra_count, .. } = standing
  if need.is_usable() {
    return "usable extras {extra_count - need.extras.size}/{extra_count}"
  }

  // These words have the same length, which `pay_for` relies on.
  "{if is_selected { "selected" } else { "deferred" }} needs {need.cost()}"
}

fn bundle_line(bundle: Bundle, now: Moment) -> Text {
  Bundle { terms, left } = bundle
  size = "{terms.size}"
  padded_left = "{left}".pad_start(size.size)
  when = if terms.is_valid(now) { "now" } else { "later" }
  "BUNDLE {terms.name} {padded_left} of {size} {when} until {time.Timestamp.of(terms.expires)}\n"
}
