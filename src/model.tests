// Plays generated days against a slow, plain model, which is written from README.md and NOTES.md
// and shares no code with the server. Its clock counts seconds, and its nights run from 04:00 to
// 11:00 UTC.
import time
import ./desk { Allowance, Desk, Sample }

data Sold { name: Text, size: Int, left: Int, expires: Int, is_nightly: Bool, kept: Int = 0 }

fn Sold.unkept(self) -> Int { @left - min(@left, @kept) }

fn Sold.covers(self, second: Int) -> Bool {
  second < @expires and (not @is_nightly or 4 * 3_600 <= second % 86_400 < 11 * 3_600)
}

fn Sold.can_pay_for_reply(self, second: Int) -> Bool { @covers(second) and @covers(second + 59) }

fn Sold.has_a_future(self, second: Int) -> Bool {
  hours = List.filled_by(24, ahead => (second / 3_600 + 1 + ahead) * 3_600)
  @can_pay_for_reply(second) or hours.any(later => @can_pay_for_reply(later))
}

fn price(size: Int) -> Int { size + (size + 1_199) / 1_200 * 144 }

// A file. Its first `sent` pieces have been sent at least once.
data Item {
  id: Text,
  lesson: Text,
  is_extra: Bool,
  size: Int,
  held: Int = 0,
  sent: Int = 0,
  retry_cost: Int = 0,
  is_broken: Bool = false,
  is_passed_over: Bool = false,
  trusted: List<Int> = [],  // the pieces that this call won't look at before their turn
  lost: Int? = none,        // the piece that couldn't be read when this call began
}

// What each missing piece costs, with its header of up to 64 bytes and a path, and its
// confirmation.
fn Item.prices(self) -> List<Int> {
  var prices = List<Int>()
  for at in @held * 16_384..max(@size, 1) by 16_384 {
    prices.push(price(64 + @id.size + min(16_384, @size - at)) + price(36))
  }

  prices
}

// `sold` is in the order of purchase.
type Model {
  second: Int = 0,
  sold: List<Sold> = [],
  items: List<Item> = [],
  rankings: Map<Text, List<Text>> = Map(),
  dates: Map<Text, Int> = Map(),
}

fn Model.item(self, id: Str) -> edit Item {
  @items[@items.find_where(item => item.id == id) else panic("no such file")]
}

fn Model.missing(self, lesson: Str, is_extra: Bool) -> List<Item> {
  @items.filter(
    item => item.lesson == lesson and item.is_extra == is_extra and not item.prices().is_empty()
  )
}

fn Model.needs(self, lesson: Str) -> Int {
  @missing(lesson, false).sum(item => item.prices().sum())
}

fn Model.is_unavailable(self, lesson: Str) -> Bool {
  @missing(lesson, false).any(item => item.is_passed_over)
}

// Whether a bundle expires within the minute, or a night that begins or ends within it could take a
// reply from another bundle.
fn Model.is_paused(self) -> Bool {
  is_turning = [4, 11].any(hour => 1 <= next_time_of_day(hour, @second) - @second <= 59)
  funded = @sold.filter(bundle => bundle.left > 0 and @second < bundle.expires)
  if funded.any(bundle => bundle.expires < @second + 60) { return true }
  is_turning and funded.any(night => {
    night.is_nightly and funded.any(day => not day.is_nightly and night.expires <= day.expires)
  })
}

// Whether the bundle can pay for a piece at that second, with no kept bytes going before it.
fn Model.is_open(self, bundle: Sold, second: Int) -> Bool {
  bundle.unkept() > 0 and bundle.can_pay_for_reply(second) and not @sold.any(other => {
    other.unkept() < other.left
      and (other.covers(second) or other.covers(second + 59))
      and other.expires
        < bundle.expires + if other.is_nightly and not bundle.is_nightly { 1 } else { 0 }
  })
}

// When a bundle that can't pay for a piece now will be able to. Everything changes on the hour,
// so one that waits behind kept bytes always gets the unbroken hour that it needs.
fn Model.opening(self, bundle: Sold) -> Int? {
  if @is_open(bundle, @second) { return none }
  for hour in @second / 3_600 + 1..bundle.expires / 3_600 {
    if @is_open(bundle, hour * 3_600) { return hour * 3_600 }
  }

  none
}

fn Model.next_opening(self) -> Int? { @sold.filter_map(bundle => @opening(bundle)).min() }

// What those bundles have left, beyond what she keeps and the reserve for a report and one more
// call.
fn Model.spare(self, counts: fn(Sold) -> Bool) -> Int {
  var report_size = 48 + @sold.sum(bundle => 82 + bundle.name.size)
  for grade, lessons in @rankings {
    report_size += lessons.sum(name => 48 + grade.size + name.size)
  }

  @sold.filter(counts).sum(bundle => bundle.unkept()) - price(report_size) - 576 - 2 * price(108)
}

// Waiting costs a second reserve, and a remainder of what can't be used afterward.
fn Model.budget(self) -> Int {
  reserve = -@spare(_ => false)
  opening = @next_opening() else return max(@spare_now(), 0)
  lapsing = @sold
    .filter(bundle => @is_open(bundle, @second) and not @is_open(bundle, opening))
    .sum(bundle => bundle.unkept())
  in_all = @spare(bundle => @is_open(bundle, @second) or @opening(bundle) is not none)
  max(max(@spare_now(), in_all - reserve - min(lapsing, reserve + 18_783)), 0)
}

fn Model.spare_now(self) -> Int { @spare(bundle => @is_open(bundle, @second)) }

// The selected lessons, in order, with those that are already usable.
fn Model.selected(self) -> List<Text> {
  var seen = List<Text>(), selected = List<Text>()
  for place in 0..4 {
    equals = @rankings.values().filter_map(lessons => copy lessons.get(place))
    for lesson in equals.sorted_by(lesson => (@needs(lesson), lesson[..])) {
      if seen.has(lesson) or @is_unavailable(lesson) { continue }
      seen.push(lesson)
      if selected.sum(ahead => @needs(ahead)) + @needs(lesson) <= @budget() {
        selected.push(lesson)
      }
    }
  }

  selected
}

fn Model.opens_in_time(self, opening: Int?, lesson: Str) -> Bool {
  @dates.get(lesson) is some(date) and opening is some(second) and second + 3_600 <= date
}

// The bundles worth waiting for that open next.
fn Model.night(self) -> List<Sold> {
  valid = @sold.filter(bundle => bundle.unkept() > 0 and bundle.can_pay_for_reply(@second))
  worthwhile = @sold.filter(bundle => {
    not bundle.can_pay_for_reply(@second)
      and @opening(bundle) is not none
      and valid.all(it => bundle.expires < it.expires + if it.is_nightly { 0 } else { 1 })
  })

  worthwhile.filter(it => @opening(it) == worthwhile.filter_map(other => @opening(other)).min())
}

// Whether the night is in time for the lesson.
fn Model.is_in_time(self, lesson: Str) -> Bool {
  @night().any(bundle => @opens_in_time(@opening(bundle), lesson))
}

// What may wait for the night. It's below 0 if there's no night.
fn Model.room(self) -> Int {
  @night().sum(bundle => bundle.unkept()) + 2 * @spare(_ => false)
}

fn Model.is_too_late(self, lesson: Str) -> Bool {
  @dates.has(lesson)
    and @needs(lesson) > @spare_now()
    and not @opens_in_time(@next_opening(), lesson)
}

fn Model.waiting(self) -> List<Text> {
  var waiting = List<Text>()
  for lesson in @selected().filter(lesson => @needs(lesson) > 0) {
    fits = waiting.sum(ahead => @needs(ahead)) + @needs(lesson) <= @room()
    if fits and (@is_too_late(lesson) or @is_in_time(lesson)) { waiting.push(lesson) }
  }

  waiting
}

// A new call looks at the next piece of each ranked lesson's essentials, but passes nothing over.
fn Model.sign_in(edit self) {
  ranked = @rankings.values().flat_map(lessons => copy lessons)
  for edit item in @items {
    item.is_passed_over = false
    item.trusted = []
    item.lost = none
    if item.is_extra or not ranked.has(item.lesson) or item.prices().is_empty() { continue }
    if item.is_broken { item.lost = item.held } else { item.trusted.push(item.held) }
  }
}

// Before a choice or a report, it looks at the next piece of each available lesson's essentials.
fn Model.look_ahead(edit self) {
  available = @rankings.values().flat_map(it => it.filter(lesson => not @is_unavailable(lesson)))
  for edit item in @items {
    if item.is_extra or not available.has(item.lesson) or item.prices().is_empty() { continue }
    if item.trusted.has(item.held) { continue }
    is_gone = item.is_broken or item.lost == item.held
    if is_gone { item.is_passed_over = true } else { item.trusted.push(item.held) }
  }
}

// How the reply to NEXT has to begin. It passes over each broken file that it comes to.
fn Model.next(edit self) -> Text {
  selected = @selected()
  waiting = @waiting()
  unfinished = selected.filter(lesson => @needs(lesson) > 0 and not waiting.has(lesson))
  dated = unfinished.filter(lesson => @dates.has(lesson)).sorted_by(lesson => @dates[lesson])
  by_date = dated.filter(lesson => @second < @dates[lesson])
    + dated.filter(lesson => @dates[lesson] <= @second)
    + unfinished.filter(lesson => not @dates.has(lesson))
  in_turn = by_date.filter(lesson => @needs(lesson) <= @spare_now()) + by_date
  essentials = in_turn.flat_map(lesson => @missing(lesson, false))
  var queue = essentials, left_for_night = waiting.map(lesson => @missing(lesson, false)[0])
  if unfinished.is_empty() and waiting.is_empty() {
    for extra in selected.flat_map(lesson => @missing(lesson, true)) {
      total = left_for_night.sum(ahead => ahead.prices().sum()) + extra.prices().sum()
      if extra.is_passed_over or total > @budget() or not queue.is_empty() { continue }
      if @is_in_time(extra.lesson) and total <= @room() {
        left_for_night.push(extra)
      } else {
        queue.push(extra)
      }
    }
  }

  first = queue.first_items(1)
  can_send = first.any(item => item.prices()[0] <= @spare_now())
  has_data = @sold.any(bundle => bundle.left > 0 and bundle.can_pay_for_reply(@second))
  to_read = if can_send or not has_data { copy first } else { first + left_for_night }
  for item in first.filter(item => not item.is_broken) {
    @item(item.id).trusted.push(item.held + 1)
  }

  if to_read.first_where(item => item.is_broken) is some(item) {
    @item(item.id).is_passed_over = true
    return @next()
  }

  if can_send { return "PIECE {first[0].id} {first[0].held} " }
  if first.is_empty() and left_for_night.is_empty() { "DONE\n" } else { "WAIT\n" }
}

fn Model.check_lessons(self, report: Str) {
  var expected = List<Text>()
  for grade in @rankings.keys().sorted() {
    for lesson in @rankings[grade] {
      status = if @needs(lesson) == 0 {
        "usable extras {1 - @missing(lesson, true).size}/1"
      } else if @is_unavailable(lesson) {
        "unavailable"
      } else if not @selected().has(lesson) {
        "deferred needs {@needs(lesson)}"
      } else if @is_too_late(lesson) {
        "too-late needs {@needs(lesson)}"
      } else {
        "{if @waiting().has(lesson) { "awaiting" } else { "selected" }} needs {@needs(lesson)}"
      }

      expected.push("LESSON {grade} {lesson} {status}")
    }
  }

  expect report.lines().filter(line => line.starts_with("LESSON ")).join("\n")
    == expected.join("\n")
  ranked = @items.filter(item => @rankings.any((_, lessons) => lessons.has(item.lesson)))
  expect report.ends_with("RETRIES {ranked.sum(item => item.retry_cost)}\nEND\n")
}

// Charges for a message, and returns what's still owed. `limit` is how much a bundle may give.
// Among bundles that tie, all the spare data goes before any kept bytes.
fn Model.charge(edit self, size: Int, limit: fn(Sold) -> Int) -> Int {
  var owed = price(size)
  while owed > 0 {
    payers = @sold.filter(bundle => limit(bundle) > 0)
    first = payers.min_by(it => (it.expires, not it.is_nightly, it.unkept() == 0)) else break
    share = min(owed, if first.unkept() > 0 { first.unkept() } else { limit(first) })
    for edit bundle in @sold {
      if bundle.name == first.name { bundle.left -= share }
    }

    owed -= share
  }

  owed
}

// The server and the model, side by side.
type Trial { desk: Desk = Desk {}, model: Model = Model {}, last_piece: (Text, Int)? = none }

// Sends a request that the model has already carried out, and charges the model for it.
fn Trial.send(edit self, line: Str) -> Text {
  second = @model.second
  reply = @desk.ask(line)
  _ = @model.charge(line.size + 2, bundle => if bundle.covers(second) { bundle.left } else { 0 })
  if not @model.is_paused() and (line.starts_with("NEXT") or line == "REPORT") {
    @model.look_ahead()
  }

  if @model.is_paused() {
    expect reply == ""
  } else if line.starts_with("NEXT") {
    expected = @model.next()

    // A report may be too dear only once the reserve has been broken into, even with kept bytes.
    valid = @model.sold.filter(bundle => bundle.can_pay_for_reply(second)).sum(it => it.left)
    is_short = valid + @model.spare(_ => false) < 0
    is_excused = reply.is_empty() and not expected.starts_with("PIECE") and is_short
    if not is_excused { expect reply.first_bytes(expected.size) == expected }
  }

  is_piece = reply.starts_with("PIECE")
  before = copy @model.sold
  expect @model.charge(reply.size, bundle => {
    if not bundle.can_pay_for_reply(second) { return 0 }
    if is_piece { bundle.unkept() } else { bundle.left }
  }) == 0

  // Kept or not, the carrier would have charged a valid bundle that expires sooner.
  for i, payer in @model.sold {
    expect payer.left == before[i].left
      or not @model.sold.any(it => it.left > 0 and it.covers(second) and it.expires < payer.expires)
  }

  saved = @desk.state.wallet(@desk.school).bundles
  expect saved.map(bundle => "{bundle.terms.name} {bundle.left}").sorted()
    == @model.sold.map(bundle => "{bundle.name} {bundle.left}").sorted()
  if reply.ends_with("\nEND\n") {
    @model.check_balances(reply)
    @model.check_lessons(reply)
  }

  reply
}

// What the teacher reads is what's left once the report itself is paid for.
fn Model.check_balances(self, report: Str) {
  shown = report.lines().filter(line => line.starts_with("BUNDLE "))
  expected = @sold.filter(bundle => bundle.has_a_future(@second)).map(bundle => {
    when = if bundle.can_pay_for_reply(@second) { "now" } else { "later" }
    "{bundle.name} {bundle.left} of {bundle.size} {when}"
  })

  expect shown.map(line => line.words().list()[1..6].join(" ")).sorted() == expected.sorted()
}

fn Trial.send_purchase(edit self, bundle: Sold) {
  expiry = time.format(Moment.from_seconds(bundle.expires))
  hours = if bundle.is_nightly { " 23:00-06:00 -05:00" } else { "" }
  expect ["OK\n", ""].has(@send("BUNDLE {bundle.name} {bundle.size} {expiry}{hours}"))
}

fn Trial.buy(edit self, name: Text, size: Int, lasts: Hours, is_nightly: Bool) {
  second = @model.second
  bundle = Sold { name, size, left: size, expires: (second / 3_600 + lasts) * 3_600, is_nightly }
  @model.sold.retain(earlier => second < earlier.expires)
  @model.sold.push(bundle)
  @send_purchase(bundle)
}

fn Trial.publish(edit self, samples: [Sample; 4]) {
  rankings = @desk.publish_all(samples)
  for i, sample in samples {
    for (kind, size) in [("e0", sample.first), ("e1", sample.second), ("x0", sample.extra)] {
      @model.items.push(Item { id: "l{i}-{kind}", lesson: "l{i}", is_extra: kind == "x0", size })
    }
  }

  for ranking in rankings {
    words = ranking.words().map(word => copy word)
    @rank(words[1], words[2..])
  }
}

fn Trial.rank(edit self, grade: Str, lessons: [Text]) {
  @model.rankings[grade] = copy lessons
  _ = @send("RANK {grade} {lessons.join(" ")}")
}

fn Trial.set_date(edit self, numbers: [LessonNumber], date: Int?) {
  lessons = Set.of(numbers).map(i => "l{i}")
  if lessons.is_empty() { return }
  for lesson in lessons {
    match date {
      some(second) => @model.dates[lesson] = second
      none => _ = @model.dates.swap_remove(lesson)
    }
  }

  word = date.map(second => time.format(Moment.from_seconds(second))) else "none"
  _ = @send("DUE {word} {lessons.join(" ")}")
}

fn Trial.keep(edit self, number: Int, bytes: Int) {
  edit bundle = @model.sold[number % @model.sold.size]
  bundle.kept = bytes
  expect ["OK\n", ""].has(@send("KEEP {bundle.name} {bytes}"))
}

// Confirms the last piece that arrived, and asks for the next.
fn Trial.fetch(edit self, is_lost: Bool) {
  var request = "NEXT"
  if @last_piece is some((file, index)) {
    @model.item(file).held = index + 1
    request = "NEXT {file} {index + 1}"
  }

  reply = @send(request)
  ["PIECE", file, ..] = reply.words().list()[..] else return
  edit item = @model.item(file)
  if item.held < item.sent { item.retry_cost += price(reply.size) }
  item.sent = max(item.sent, item.held + 1)
  if not is_lost { @last_piece = (copy file, item.held) }
}

fn Trial.move_to(edit self, second: Int) {
  @model.second = max(@model.second, second)
  @desk.now = Moment.from_seconds(@model.second)
}

type Hours = Int where 1 <= it <= 60
type Count = Int where 1 <= it <= 6
type LessonNumber = Int where 0 <= it < 4
type FileNumber = Int where 0 <= it < 12
type Seconds = Int where 0 <= it <= 90

// A date on the hour, or a second before it, counted from the hour in which it's given.
data Date { hours_ahead: Int where -2 <= it <= 32, is_early: Bool }

fn Date.second(self, now: Int) -> Int {
  (now / 3_600 + @hours_ahead) * 3_600 - if @is_early { 1 } else { 0 }
}

type Step =
  | buy(size: Allowance, lasts: Hours, is_nightly: Bool)
  | repeat_purchase
  | lower_newest(to: Allowance)
  | keep(bundle: Count, bytes: Allowance?)
  | receive(pieces: Count)
  | lose(pieces: Count)
  | rank(is_for_seniors: Bool, lessons: List<LessonNumber>)
  | set_date(lessons: List<LessonNumber>, date: Date?)
  | delete_file(lesson: LessonNumber)
  | break_or_restore(file: FileNumber)
  | call_again
  | report
  | sleep(hours: Hours, early_by: Seconds)
  | sleep_until_dusk(early_by: Seconds)
  | sleep_until_dawn(early_by: Seconds)

type Steps = List<Step> where it.size <= 40

fn Trial.take_step(edit self, number: Int, step: Step) {
  second = @model.second
  match step {
    :buy(size, lasts, is_nightly) => @buy("b{number}", size, lasts, is_nightly)
    :repeat_purchase => if @model.sold.first_where(it => second < it.expires) is some(bundle) {
      @send_purchase(bundle)
    }
    :lower_newest(to) => if not @model.sold.is_empty() {
      edit newest = @model.sold[@model.sold.size - 1]
      newest.left = min(newest.left, to)
      _ = @send("LEFT {newest.name} {to}")
    }
    :keep(bundle, bytes) => @keep(bundle, bytes else 0)
    :receive(count) | :lose(count) => for _ in 0..count { @fetch(step is :lose(_)) }
    :rank(is_for_seniors, lessons) => {
      @rank(if is_for_seniors { "seniors" } else { "juniors" }, Set.of(lessons).map(i => "l{i}"))
    }
    :set_date(lessons, date) => @set_date(lessons, date.map(it => it.second(second)))
    :delete_file(lesson) => {
      @model.item("l{lesson}-e0").held = 0
      _ = @send("HAVE l{lesson}-e0 0")
    }
    :break_or_restore(at) => {
      edit item = @model.items[at]
      item.is_broken = not item.is_broken
      @desk.broken = Set.of(@model.items.filter(it => it.is_broken).map(it => it.id))
    }
    :call_again => {
      @model.sign_in()
      @desk.sign_in()
    }
    :report => _ = @send("REPORT")
    :sleep(hours, early_by) => @move_to((second / 3_600 + hours) * 3_600 - early_by)
    :sleep_until_dusk(early_by) => @move_to(next_time_of_day(4, second) - early_by)
    :sleep_until_dawn(early_by) => @move_to(next_time_of_day(11, second) - early_by)
  }
}

fn next_time_of_day(hour: Int, second: Int) -> Int {
  second + (hour * 3_600 - second).floor_mod(86_400)
}

// It begins with a day bundle and a night bundle, so that most steps have something to spend.
test "after every request, the server agrees with the model" (
  samples: [Sample; 4],
  day: (Allowance, Hours),
  night: (Allowance, Hours),
  dates: [Date?; 4],
  kept: [Allowance?; 2],
  steps: Steps,
) {
  var trial = Trial {}
  trial.publish(samples)
  if each(false, true) {
    for lesson, date in dates { trial.set_date([lesson], date.map(it => it.second(0))) }
  }

  trial.buy("day", day.0, day.1, false)
  trial.buy("night", night.0, night.1, true)
  if each(false, true) {
    for number, bytes in kept { trial.keep(number, bytes else 0) }
  }

  for number, step in steps { trial.take_step(number, step) }
  for _ in 0..10 { trial.fetch(is_lost: false) }
  _ = trial.send("REPORT")
}

// Little is spare, so that requests and reports come to the kept bytes too.
type Spare = Int where 0 <= it <= 1_500

test "the server agrees with the model about bundles that expire together" (
  samples: [Sample; 4],
  ties: [(Allowance, Spare); 3],
  steps: Steps,
) {
  var trial = Trial {}
  trial.publish(samples)
  is_nightly = each(false, true)
  trial.move_to(5 * 3_600)
  for number, (kept, spare) in ties {
    trial.buy("tie{number}", kept + spare, 48, is_nightly)
    trial.keep(number, kept)
  }

  for number, step in steps { trial.take_step(number, step) }
  for _ in 0..10 { trial.fetch(is_lost: false) }
}

test "requests in a night's last minute get no reply, and are charged to the night bundle" {
  var trial = Trial {}
  trial.buy("night", 5_000, 60, true)
  trial.move_to(11 * 3_600 - 30)
  for _ in 0..10 { expect trial.send("REPORT") == "" }
  expect trial.model.sold[0].left == 5_000 - 10 * 152
}
