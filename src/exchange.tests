// These tests drive a school's requests with no network or disk.
import time
import ./desk { Allowance, Desk, Sample, Word, next_week, parse_piece }
import ./findings
import ./library { piece_size }
import ./names { Name }
import ./protocol

fn night_of(size: Size, expires: Str = "1970-01-04T00:00:00Z") -> Text {
  "BUNDLE night {size} {expires} 23:00-06:00 -05:00"
}

const night_bundle = night_of(500_000)

test "the report lists each grade's lessons, and what's left after its own cost" {
  var desk = Desk {}
  desk.publish("sums", [100, 100], [100, 100])
  desk.publish("maps", [20_000])
  desk.publish("film", [900_000])
  desk.tell([
    "BUNDLE week 10000 {next_week}",
    night_of(50_000, "1970-01-03T11:00:00Z"),
    "RANK first sums",
    "RANK third film maps sums",
    "HAVE sums-e0 1",
    "HAVE sums-e1 1",
    "HAVE sums-x1 1",
  ])

  expect desk.ask("REPORT") == """
    REPORT
    LESSON first sums usable extras 1/2
    LESSON third film deferred needs 1024541
    LESSON third maps selected needs 23094
    LESSON third sums usable extras 1/2
    BUNDLE night 50000 of 50000 later until 1970-01-03T11:00:00Z
    BUNDLE week  7183 of 10000 now until 1970-01-08T00:00:00Z
    RETRIES 0
    END

    """
  expect desk.available() == 7_183
}

test "every grade's first choice comes before any grade's second" {
  var desk = Desk {}
  for name in ["a1", "a2", "b1"] {
    desk.publish(name, [if name == "b1" { 30_000 } else { 20_000 }])
  }

  desk.tell(["BUNDLE week 70000 {next_week}", "RANK a a1 a2", "RANK b b1"])
  expect desk.statuses() == ["a a1 selected", "a a2 deferred", "b b1 selected"]
}

test "of two first choices the cheaper leads, and a shared lesson is only counted once" {
  var desk = Desk {}
  desk.publish("long", [30_000])
  desk.publish("short", [20_000])
  desk.tell(["BUNDLE week 40000 {next_week}", "RANK a long", "RANK b short", "RANK c short"])
  expect desk.statuses() == ["a long deferred", "b short selected", "c short selected"]
}

test "a lesson is usable only while the laptop has every essential piece" {
  var desk = Desk {}
  desk.publish("sums", [20_000, 0])
  desk.tell(["BUNDLE week 70000 {next_week}", "RANK a sums", "HAVE sums-e0 2"])
  expect desk.statuses() == ["a sums selected"]
  desk.tell(["HAVE sums-e1 1"])
  expect desk.statuses() == ["a sums usable"]
  desk.tell(["HAVE sums-e0 1"])
  expect desk.ask("HAVE sums-e0 3") == "ERR bad\n" and desk.ask("HAVE moon 1") == "ERR missing\n"
  expect desk.statuses() == ["a sums selected"]

  desk.library = Library()
  expect desk.statuses() == ["a sums withdrawn"]
}

test "every selected lesson's essentials are sent before any extra" {
  var desk = Desk {}
  desk.publish("sums", [20_000, 0], [100])
  desk.publish("film", [900_000], [100])
  desk.publish("maps", [100], [900_000, 100])
  desk.tell(["BUNDLE week 100000 {next_week}", "RANK a sums film maps"])
  expect desk.download() == "sums-e0 sums-e0 sums-e1 maps-e0 sums-x0 maps-x1 DONE"
  expect desk.statuses() == ["a sums usable", "a film deferred", "a maps usable"]
}

test "retries drop the last lesson, and then the first gives way to one that can still be finished" {
  var desk = Desk {}
  desk.publish("big", [3 * piece_size])
  desk.publish("small", [piece_size])
  desk.tell(["BUNDLE week 85000 {next_week}", "RANK a big small"])
  expect desk.statuses() == ["a big selected", "a small selected"]

  expect desk.ask("NEXT").starts_with("PIECE big-e0 0 3 ")
  expect desk.statuses() == ["a big selected", "a small deferred"]
  expect desk.ask("NEXT").starts_with("PIECE big-e0 0 3 ")
  expect desk.statuses() == ["a big deferred", "a small selected"]
  expect desk.download() == "small-e0 DONE"

  // One retry is 16,384 bytes, a header of 39, and 14 pairs of packet headers.
  expect desk.ask("REPORT").contains("RETRIES 18439\n")

  desk.tell(["BUNDLE more 50000 {next_week}"])
  expect desk.download() == "big-e0 big-e0 big-e0 DONE"
}

test "by day it finishes what it can and waits, and at night it goes on" {
  var desk = Desk {}
  desk.publish("big", [5 * piece_size])
  desk.publish("small", [100], [100])
  desk.tell(["BUNDLE day 30000 {next_week}", night_of(80_000, next_week), "RANK a big small"])
  expect desk.download() == "small-e0 big-e0 WAIT"

  desk.now += 4h
  expect desk.download() == "big-e0 big-e0 big-e0 big-e0 small-x0 DONE"
}

// The two bundles cover the big lesson and one report, but not the WAIT and the night's call too.
test "a lesson isn't started by day if waiting for the night would leave too little to finish it" {
  var desk = Desk {}
  desk.publish("big", [5 * piece_size])
  desk.publish("small", [2 * piece_size])
  desk.tell(["BUNDLE day 80000 {next_week}", night_of(16_000, next_week), "RANK a big small"])
  _ = desk.download()
  desk.now += 4h
  _ = desk.download()
  expect desk.statuses() == ["a big deferred", "a small usable"]
}

// The carrier takes both downloads from the night bundle, which holds only two pieces. It expires
// sooner than the morning's, and the next night it's the only one that's valid.
test "data that the carrier takes in a night's last minute isn't spent again the next night" {
  var desk = Desk {}
  desk.publish("sums", [2 * piece_size])
  desk.publish("maps", [2 * piece_size])
  desk.now += 4h
  desk.tell([
    night_of(45_000, "1970-01-05T00:00:00Z"),
    "BUNDLE morning 45000 {next_week} 05:00-12:00 -05:00",
    "RANK a sums",
  ])

  desk.now += 7h - 30s
  at_dawn = desk.download()
  desk.now += 18h
  desk.tell(["RANK a maps"])
  expect at_dawn.count("sums-e0") + desk.download().count("maps-e0") == 2
}

test "replies pause for just the minute before a night that goes first begins or ends" {
  var desk = Desk {}
  (night_expires, goes_first) = each(("05", true), ("08", true), ("09", false))
  desk.tell([
    "BUNDLE week 45000 {next_week}",
    night_of(45_000, "1970-01-{night_expires}T00:00:00Z"),
  ])

  (early_by, is_turning) = each((60s, false), (60s - 1ms, true), (1ms, true), (0s, false))
  desk.now += each(4h, 11h) - early_by
  expect desk.ask("REPORT").is_empty() == (goes_first and is_turning)
  desk.tell(["LEFT night 0"])
}

// The carrier takes whatever travels in those 55 seconds from the day, and not from the month.
test "the month doesn't pay for a film in a day bundle's last minute" {
  var desk = Desk {}
  desk.publish("film", [3_000_000])
  desk.tell([
    "BUNDLE month 5000000 1970-01-31T00:00:00Z",
    "BUNDLE day 5000000 1970-01-01T12:00:00Z",
    "RANK a film",
  ])

  desk.now += 12h - 55s
  _ = desk.download()
  expect desk.state.wallet("pampa").bundles[1].left == 5_000_000 - 187 - 147  // its own purchase
}

test "replies pause for just the minute before a bundle with data expires" {
  var desk = Desk {}
  hours = each("", " 06:00-13:00 +00:00", " 12:00-13:00 +00:00", " 23:00-06:00 -05:00")
  desk.tell(["BUNDLE week 45000 {next_week}", "BUNDLE day 45000 1970-01-01T12:00:30Z{hours}"])
  (early_by, is_expiring) = each((91s, false), (60s - 1ms, true), (1ms, true), (0s, false))
  desk.now += 12h + 30s - early_by
  expect desk.ask("REPORT").is_empty() == is_expiring
  desk.tell(["LEFT day 0"])
}

test "a lesson is unavailable only while the laptop lacks the file that was passed over" {
  var desk = Desk { broken: Set.of(["sums-e0", "sums-x0"]) }
  desk.publish("sums", [100, 100], [100])
  desk.tell(["BUNDLE week 45000 {next_week}", "RANK a sums"])
  expect desk.download() == "DONE" and desk.statuses() == ["a sums unavailable"]
  desk.tell(["HAVE sums-e0 1"])
  expect desk.download() == "sums-e1 DONE"
  expect desk.ask("REPORT").contains("sums usable extras 0/1\n")
  desk.tell(["HAVE sums-x0 1"])
  expect desk.ask("REPORT").contains("sums usable extras 1/1\n")
}

// The day has too little for a piece of the big lesson, and the two bundles for both lessons.
test "she isn't told to wait for a file that has gone, in place of a lesson that she can have now" {
  var desk = Desk {}
  desk.publish("big", [40_000])
  desk.publish("sums", [10_000])
  desk.tell(["BUNDLE day 16000 {next_week}", night_of(40_000, next_week), "RANK a big sums"])
  expect desk.download() == "WAIT"
  desk.broken.add("big-e0")
  expect desk.download() == "sums-e0 DONE"
}

// ## Dates

test "a date is one school's, and lasts until it's replaced or cleared" {
  var desk = Desk {}
  for name in ["sums", "maps"] { desk.publish(name, [100]) }
  desk.tell(["BUNDLE week 45000 {next_week}", "DUE 1970-01-01T13:00:00Z sums maps"])
  desk.tell(["RANK a sums", "RANK a", "DUE 1969-12-31T23:00:00Z maps"])
  expect desk.state.date_of("pampa", "sums") == Moment.epoch() + 13h
  expect desk.state.date_of("pampa", "maps") == Moment.epoch() - 1h
  expect desk.state.date_of("lago", "sums") is none

  desk.tell(["DUE none sums", "DUE none sums"])
  expect desk.state.date_of("pampa", "sums") is none
  expect desk.state.date_of("pampa", "maps") is not none
}

test "up to 50 of the library's lessons can be given a date, and a refusal changes none" {
  var desk = Desk {}
  for i in 0..=50 { desk.publish("l{i}", [100]) }
  fifty = List.filled_by(50, i => "l{i}").join(" ")
  desk.tell(["BUNDLE week 45000 {next_week}", "DUE 1970-01-01T13:00:00Z {fifty}"])
  (lessons, reason) = each(("{fifty} l50", "bad"), ("l0 l0", "bad"), ("l0 moon", "missing"))
  expect desk.ask("DUE {each("none", next_week)} {lessons}") == "ERR {reason}\n"
  expect desk.state.date_of("pampa", "l0") == Moment.epoch() + 13h
}

test "she isn't told to wait for extras that have gone" {
  (broken, expected) = each((["sums-x1"], "WAIT"), (["sums-x0", "sums-x1"], "DONE"))
  var desk = Desk { broken: Set.of(broken.map(id => copy id)) }
  desk.publish("sums", [100], [100, 100])
  desk.tell(["BUNDLE week 45000 {next_week}", night_bundle, "RANK a sums", "HAVE sums-e0 1"])
  desk.tell(["DUE 1970-01-01T13:00:00Z sums"])
  expect desk.download() == expected and desk.findings.passed_over == desk.broken
}

// The day has too little for a piece of the film. Once the first lesson is passed over, the second
// fits and takes the place of the third, whose turn then never comes.
test "what waits is checked in order, even if a lesson that doesn't wait is next" {
  var desk = Desk {}
  for (name, size) in [
    ("film", 200_000),
    ("first", 100_000),
    ("second", 200_000),
    ("third", 90_000),
  ] {
    desk.publish(name, [size])
  }

  desk.tell(["BUNDLE week 9000 {next_week}", night_bundle, "RANK a film first second third"])
  desk.tell(["DUE 1970-01-01T13:00:00Z first second third"])
  expect desk.statuses()[2..] == ["a second deferred", "a third awaiting"]
  desk.broken = Set.of(["first-e0", "third-e0"])
  expect desk.download() == "WAIT"
  expect desk.statuses()
    == ["a film selected", "a first unavailable", "a second awaiting", "a third deferred"]
}

// ## Generated libraries and calls

test "with no losses, all that's started is finished, extras come last, and she gets her report" (
  samples: [Sample; 4],
  allowance: Allowance,
) {
  var desk = Desk {}
  rankings = desk.publish_all(samples)
  desk.tell(["BUNDLE week {4_000 + allowance} {next_week}", rankings[0], rankings[1]])
  transcript = desk.download()
  sent = transcript.words().list()
  expect sent.last() == "DONE"

  statuses = desk.statuses().join("\n")
  for at, id in sent[..sent.size - 1] {
    file = desk.library.files.get(id) else panic("no such file")
    expect sent.count(other => other == id) == file.piece_count()
    expect statuses.contains("{id.cut('-').0} usable")
    if id.contains("-e") { expect not sent[..at].any(earlier => earlier.contains("-x")) }
  }
}

test "with no losses, a lesson that's started by day is finished that night" (
  day: Allowance,
  beyond: Allowance,
) {
  day_terms = each(next_week, "1970-01-01T03:00:00Z", "1970-01-08T00:00:00Z 06:00-23:00 -05:00")
  var desk = Desk {}
  desk.publish("big", [25_000 + day + beyond])
  desk.tell(["BUNDLE day {25_000 + day} {day_terms}", "RANK a big"])

  // The hardest case is the smallest night bundle with which it's started.
  smallest = desk.smallest_that_buys("big", 500_000, size => night_of(size, next_week))
  desk.tell([night_of(smallest, next_week)])
  expect desk.download().ends_with("big-e0 WAIT")
  desk.now += 4h
  desk.redial()
  expect desk.download().ends_with("big-e0 DONE")
  expect desk.state.progress_of("pampa", "big-e0").held
    == desk.library.files["big-e0"].piece_count()
}

// Together the two bundles hold all the lessons, so none is deferred.
test "with no losses, the lessons that wait are finished at night, on the night's data alone" (
  samples: [Sample; 4],
  night: Allowance,
) {
  var desk = Desk {}
  rankings = desk.publish_all(samples)
  desk.tell(["BUNDLE week 400000 {next_week}", night_of(night)])
  desk.tell([rankings[0], rankings[1], "DUE 1970-01-01T13:00:00Z l0 l1 l2 l3"])
  by_day = desk.download()
  if by_day.ends_with("DONE") {
    expect desk.statuses().all(status => status.ends_with("usable"))
    return
  }

  week_left = desk.available()
  desk.now += 4h
  desk.redial()
  var request = "NEXT"
  while parse_piece(desk.ask(request)) is some(piece) and piece.file.contains("-e") {
    expect not by_day.contains("-x") and desk.state.wallet("pampa").bundles[1].left == week_left
    request = piece.confirmation
  }

  expect desk.statuses().all(status => status.ends_with("usable"))
}

// By day the budget allows a whole reserve for waiting, and the WAIT and the next call cost less.
test "a better-ranked lesson that only fits once it's night takes the place of one that waited" {
  var desk = Desk {}
  desk.publish("big", [50_000])
  desk.publish("sums", [10_000])
  desk.tell(["BUNDLE week 30000 {next_week}", "RANK a big sums", "DUE 1970-01-01T13:00:00Z sums"])
  desk.tell([night_of(desk.smallest_that_buys("big", 40_000, size => night_of(size)) - 1)])
  expect desk.ask("NEXT").contains("sums awaiting")
  desk.now += 4h
  desk.redial()
  expect desk.download() == "big-e0 big-e0 big-e0 big-e0 DONE"
}

const changes_of_mind: List<Text> = [
  "REPORT",
  "NEXT",
  "RANK juniors l3 l2 l1 l0",
  "RANK seniors l1 l0",
  "DUE 1970-01-01T13:00:00Z l2 l3",
  "DUE 1970-01-01T02:00:00Z l1",
  "HAVE l0-e0 0",
  "HAVE l1-e0 1",
]

type ChangeOfMind = Int where 0 <= it < 8

// The laptop begins with all of l0's first file, and only two lessons are ranked.
test "whichever essentials have gone, a call goes just as if it had been told of them" (
  samples: [Sample; 4],
  is_gone: [Bool; 8],
  day: Allowance,
  night: Allowance,
  changes: List<ChangeOfMind>,
) {
  var desk = Desk {}
  _ = desk.publish_all(samples)
  desk.tell(["BUNDLE week {4_000 + day} {next_week}", night_of(night)])
  desk.tell(["RANK juniors l0 l1", "HAVE l0-e0 {desk.library.files["l0-e0"].piece_count()}"])
  for i, has_gone in is_gone {
    if has_gone { desk.broken.add("l{i / 2}-e{i % 2}") }
  }

  desk.redial()
  var told = Desk { ..copy desk, findings: findings.told_of(desk.broken) }
  for change in changes {
    expect desk.ask(changes_of_mind[change]) == told.ask(changes_of_mind[change])
  }

  expect desk.download() == told.download()
}

// Each of these is sent by two schools, so their bundles, grades and files have the same names.
const overlapping_requests: List<Text> = [
  "BUNDLE week 90000 {next_week}",
  "BUNDLE week 30000 {next_week}",
  "LEFT week 25000",
  "KEEP week 70000",
  "KEEP week 0",
  "RANK third sums maps",
  "RANK third maps",
  "RANK third",
  "HAVE sums-e0 2",
  "HAVE maps-e0 1",
  "HAVE sums-e0 0",
  "DUE 1970-01-01T13:00:00Z maps",
  "DUE none maps",
  "NEXT",
  "NEXT sums-e0 1",
  "REPORT",
]

data Turn { is_other_school: Bool, request: Int where 0 <= it < 16 }

test "a school gets the same replies, whatever another school does" (turns: List<Turn>) {
  var alone = Desk {}
  alone.publish("sums", [20_000], [100])
  alone.publish("maps", [3_000])
  alone.tell(overlapping_requests[..1] + ["RANK first sums"])
  var beside = copy alone
  for turn in turns {
    request = overlapping_requests[turn.request]
    beside.school = if turn.is_other_school { "pampa-alta" } else { "pampa" }
    reply = beside.ask(request)
    if not turn.is_other_school { expect reply == alone.ask(request) }
  }

  beside.school = "pampa"
  expect beside.ask("REPORT") == alone.ask("REPORT")
}

test "if a download's last piece is lost, there's enough left to call again for the report" {
  var desk = Desk {}
  name = "n".repeat(64)
  desk.publish(name, [100])
  desk.tell(["BUNDLE {name} 1000000000000 9999-12-31T23:59:59.999999Z", "RANK {name} {name}"])
  smallest = desk.smallest_that_buys(name, 5_000, left => "LEFT {name} {left}")
  desk.tell(["LEFT {name} {smallest}"])
  expect desk.ask("NEXT").starts_with("PIECE")
  desk.redial()
  expect desk.ask("REPORT").ends_with("END\n")
}

// With many lessons, the slack in their lines would hide a shortfall in the bundles'.
test "a large school gets its report, after the smallest balance that buys a piece" {
  (grades, lessons) = each((20, 50), (1, 1))
  var desk = Desk {}

  // They differ at the end, since that's where a desk's ids come from.
  names = List.filled_by(100, i => Name.of("{i}".pad_start(64, 'n')) else panic("not a name"))
  for name in names[..lessons] {
    desk.publish(name, [if name == names[0] { 100 } else { 90_000_000 }])
  }

  for name in names {
    _ = desk.ask("BUNDLE {name} 1000000000000 9999-12-31T23:59:59.999999Z")
  }

  for grade in names[..grades] { desk.tell(["RANK {grade} {names[..lessons].join(" ")}"]) }
  for name in names[..99] { desk.tell(["LEFT {name} 0"]) }

  smallest = desk.smallest_that_buys(names[0], 300_000, left => "LEFT {names[99]} {left}")
  desk.tell(["LEFT {names[99]} {smallest}"])
  expect desk.ask("NEXT").starts_with("PIECE")
  desk.redial()
  expect desk.ask("REPORT").lines().size == 1 + grades * lessons + 100 + 2
}

// A carrier's own books, written from the spec and sharing nothing with the server's. Its clock
// counts seconds, and its nights run from 04:00 to 11:00 UTC.
data Sold { left: Int, expires: Int, is_nightly: Bool }

// Returns false if the valid bundles don't cover a message and its IPv4 headers.
fn carry(edit sold: List<Sold>, size: Int, second: Int) -> Bool {
  is_night = 4 * 3_600 <= second % 86_400 < 11 * 3_600
  var owed = size + (size + 1_399) / 1_400 * 104
  sold.sort_by(bundle => (bundle.expires, not bundle.is_nightly))
  for edit bundle in sold {
    if second >= bundle.expires or (bundle.is_nightly and not is_night) { continue }
    share = min(owed, bundle.left)
    bundle.left -= share
    owed -= share
  }

  owed == 0
}

type Hour = Int where 1 <= it <= 30
type Count = Int where 1 <= it <= 6
type Seconds = Int where 0 <= it <= 90

type Step =
  | buy(size: Allowance, lasts: Hour, is_nightly: Bool)
  | receive(pieces: Count)
  | lose(pieces: Count)
  | sleep_until(hours_ahead: Hour, early_by: Seconds)

test "whatever is bought or lost, and whenever she calls, the carrier can always charge the reply" (
  samples: [Sample; 4],
  steps: List<Step>,
) {
  var desk = Desk {}, sold = List<Sold>(), confirmation = "NEXT"
  for ranking in desk.publish_all(samples) { expect desk.ask(ranking) == "" }
  for number, step in steps {
    second = desk.now.seconds()
    var requests = 1, line = copy confirmation
    match step {
      :buy(size, lasts, is_nightly) => {
        expires = (second / 3_600 + lasts) * 3_600
        sold.push(Sold { left: size, expires, is_nightly })
        line = "BUNDLE b{number} {size} {time.format(Moment.from_seconds(expires))}"
        if is_nightly { line.add(" 23:00-06:00 -05:00") }
      }
      :receive(count) | :lose(count) => requests = count
      :sleep_until(hours_ahead, early_by) => {
        desk.now =
          Moment.from_seconds(max(second, (second / 3_600 + hours_ahead) * 3_600 - early_by))
      }
    }

    for _ in 0..requests {
      reply = desk.ask(line)
      _ = carry(edit sold, line.size + 1, desk.now.seconds())  // The server can't refuse a request.
      expect carry(edit sold, reply.size, desk.now.seconds())
      if step is not :lose(_) and parse_piece(reply) is some(piece) {
        confirmation = piece.confirmation
        line = copy confirmation
      }
    }
  }
}

// ## Kept bytes

fn Desk.left_of(self, name: Str) -> Int {
  @state.wallet(@school).bundles.first_where(it => it.terms.name == name)?.left else panic("none")
}

test "a lesson that's behind a day's kept bytes is finished when the day has expired" {
  var desk = Desk {}
  desk.publish("big", [3 * piece_size])
  desk.tell(["BUNDLE day 50000 1970-01-01T12:00:00Z", "BUNDLE week 90000 {next_week}"])
  desk.tell(["KEEP day 20000", "RANK a big", "DUE 1970-01-01T13:00:00Z big"])
  expect desk.download() == "big-e0 WAIT" and desk.statuses() == ["a big selected"]
  expect desk.left_of("day") > 20_000 and desk.left_of("week") == 90_000

  desk.tell(["DUE 1970-01-01T12:59:59Z big"])
  expect desk.statuses() == ["a big too-late"]
  desk.now += 12h
  expect desk.download() == "big-e0 big-e0 DONE"
}

test "a lesson that she can have now doesn't wait for a night that kept bytes hold up" {
  var desk = Desk {}
  desk.publish("sums", [10_000])
  desk.tell(["BUNDLE week 45000 {next_week}", night_bundle, "RANK a sums"])
  desk.tell(["BUNDLE phone 9000 1970-01-02T00:00:00Z 23:00-06:00 -05:00", "KEEP phone 9000"])
  (due, expected) = each(("01T13", "sums-e0 DONE"), ("02T13", "WAIT"))
  desk.tell(["DUE 1970-01-{due}:00:00Z sums"])
  expect desk.download() == expected
}

test "with everything kept, she still isn't told to wait for a file that has gone" {
  var desk = Desk { broken: Set.of(["sums-e0"]) }
  desk.publish("sums", [10_000])
  desk.tell(["BUNDLE week 45000 {next_week}", night_bundle, "KEEP week 45000", "RANK a sums"])
  desk.tell(["DUE 1970-01-01T13:00:00Z sums"])
  expect desk.download() == "DONE" and desk.statuses() == ["a sums unavailable"]
}

test "with no losses, a lesson that's started ahead of kept bytes is finished behind them" (
  spare: Allowance,
  beyond: Allowance,
) {
  day_terms = each("1970-01-01T04:00:00Z", "1970-01-07T00:00:00Z 06:00-23:00 -05:00")
  var desk = Desk {}
  desk.publish("big", [25_000 + spare + beyond])
  desk.tell(["BUNDLE day {75_000 + spare} {day_terms}", "KEEP day 50000", "RANK a big"])

  // The hardest case is the smallest later bundle with which it's started.
  smallest = desk.smallest_that_buys("big", 500_000, size => "BUNDLE week {size} {next_week}")
  desk.tell(["BUNDLE week {smallest} {next_week}"])
  expect desk.download().ends_with("big-e0 WAIT") and desk.left_of("day") >= 50_000
  desk.now += 4h
  desk.redial()
  expect desk.download().ends_with("big-e0 DONE") and desk.statuses() == ["a big usable"]
}

// ## Accents

test "however its accents are typed, a request names the same things" (word: Word) {
  request = each(
    "BUNDLE _ 5 {next_week}",
    "LEFT _ 5",
    "KEEP _ 5",
    "RANK _ _ sums",
    "DUE {next_week} _",
    "DUE none sums _",
  )
  typed = protocol.parse(request.replace("_", word.as_typed()))
  expect typed == protocol.parse(request.replace("_", word.joined())) and typed is not :invalid(_)
  expect protocol.parse("RANK g {word.as_typed()} {word.joined()}") == :invalid(:bad)
}
