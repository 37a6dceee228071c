// What a download leaves untouched, so that she gets her report even if she has to call again.
import ./bundles { Bundle, Wallet }
import ./names { Name }
import ./state { Ranking }
import ./tokens
import ./wire

// The longest that each part of a report can be, apart from the names in it. `report.render` is
// proved to keep within them.
pub const max_lesson_line_size = 48
pub const max_bundle_line_size = 82
pub const max_other_lines_size = 48

// Opening a call, signing in with the longest token, and asking for the report.
pub const redial_cost = wire.call_cost + 2 * wire.cost("HELLO \r\n".size + tokens.max_size)

// The most that a report can cost, whatever has been downloaded or spent by then.
pub spec fn worst_cost(rankings: [(Text, Ranking)], wallet: Wallet) -> Int {
  size = lesson_lines_limit(rankings) + bundle_lines_limit(wallet.bundles) + max_other_lines_size
  size + size.ceil_div(1_200) * 144
}

pub spec fn lesson_lines_limit(rankings: [(Text, Ranking)]) -> Int {
  rankings.sum(((grade, ranking)) => grade_lines_limit(grade, ranking.lessons))
}

pub spec fn grade_lines_limit(grade: Str, lessons: [Name]) -> Int {
  lessons.sum(name => max_lesson_line_size + grade.size + name.size)
}

pub spec fn bundle_lines_limit(bundles: [Bundle]) -> Int {
  bundles.sum(bundle => max_bundle_line_size + bundle.terms.name.size)
}

pub fn of(rankings: [(Text, Ranking)], wallet: Wallet) -> Size {
  claim result == worst_cost(rankings, wallet) + redial_cost

  var size = max_other_lines_size
  for at, (grade, ranking) in rankings {
    invariant size == max_other_lines_size + lesson_lines_limit(rankings[..at])

    size += ranking.lessons.sum(name => max_lesson_line_size + grade.size + name.size)
  }

  size += wallet.bundles.sum(bundle => max_bundle_line_size + bundle.terms.name.size)
  wire.cost(size) + redial_cost
}
