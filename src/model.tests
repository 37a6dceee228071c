// Plays generated days against a slow, plain model, which is written from README.md and NOTES.md
// and shares no code with the server. Its clock counts seconds, and its nights run from 04:00 to
// 11:00 UTC.
import time
import ./desk { Allowance, Desk, Sample }

data Sold { name: Text, size: Int, left: Int, expires: Int, is_nightly: Bool }

fn Sold.covers(self, second: Int) -> Bool {
  second < @expires and (not @is_nightly or 4 * 3_600 <= second % 86_400 < 11 * 3_600)
}

fn Sold.can_pay_for_reply(self, second: Int) -> Bool { @covers(second) and @covers(second + 59) }

fn Sold.has_a_future(self, second: Int) -> Bool {
  hours = List.filled_by(24, ahead => (second / 3_600 + 1 + ahead) * 3_600)
  @can_pay_for_reply(second) or hours.any(later => @can_pay_for_reply(later))
}

fn price(size: Int) -> Int { size + (size + 1_199) / 1_200 * 144 }

// `sold` is in the order of purchase.
type Model { second: Int = 0, sold: List<Sold> = [] }

// Charges for a message, and returns what's still owed.
fn Model.charge(edit self, size: Int, can_pay: fn(Sold) -> Bool) -> Int {
  var owed = price(size)
  while owed > 0 {
    payers = @sold.filter(bundle => bundle.left > 0 and can_pay(bundle))
    first = payers.min_by(bundle => (bundle.expires, not bundle.is_nightly)) else break
    share = min(owed, first.left)
    for edit bundle in @sold {
      if bundle.name == first.name { bundle.left -= share }
    }

    owed -= share
  }

  owed
}

// The server and the model, side by side.
type Trial { desk: Desk = Desk {}, model: Model = Model {}, request_for_next: Text = "NEXT" }

// Sends a request that the model has already carried out, and charges the model for it.
fn Trial.send(edit self, line: Str) -> Text {
  second = @model.second
  reply = @desk.ask(line)
  _ = @model.charge(line.size + 2, bundle => bundle.covers(second))
  expect @model.charge(reply.size, bundle => bundle.can_pay_for_reply(second)) == 0

  saved = @desk.state.wallet(@desk.school).bundles
  expect saved.map(bundle => "{bundle.terms.name} {bundle.left}").sorted()
    == @model.sold.map(bundle => "{bundle.name} {bundle.left}").sorted()
  if reply.ends_with("\nEND\n") { @model.check_balances(reply) }
  reply
}

// What the teacher reads is what's left once the report itself is paid for.
fn Model.check_balances(self, report: Str) {
  shown = report.lines().filter(line => line.starts_with("BUNDLE "))
  expected = @sold.filter(bundle => bundle.has_a_future(@second)).map(bundle => {
    when = if bundle.can_pay_for_reply(@second) { "now" } else { "later" }
    "{bundle.name} {bundle.left} of {bundle.size} {when}"
  })

  expect shown.map(line => line.words().list()[1..6].join(" ")).sorted() == expected.sorted()
}

fn Trial.send_purchase(edit self, bundle: Sold) {
  expiry = time.format(Moment.from_seconds(bundle.expires))
  hours = if bundle.is_nightly { " 23:00-06:00 -05:00" } else { "" }
  expect ["OK\n", ""].has(@send("BUNDLE {bundle.name} {bundle.size} {expiry}{hours}"))
}

fn Trial.buy(edit self, name: Text, size: Int, lasts: Hours, is_nightly: Bool) {
  second = @model.second
  bundle = Sold { name, size, left: size, expires: (second / 3_600 + lasts) * 3_600, is_nightly }
  @model.sold.retain(earlier => second < earlier.expires)
  @model.sold.push(bundle)
  @send_purchase(bundle)
}

fn Trial.fetch(edit self, is_lost: Bool) {
  reply = @send(@request_for_next)
  if not is_lost and reply.words().list()[..] is ["PIECE", file, index, ..] {
    @request_for_next = "NEXT {file} {(index.to_int() else panic("no index")) + 1}"
  }
}

fn Trial.move_to(edit self, second: Int) {
  @model.second = max(@model.second, second)
  @desk.now = Moment.from_seconds(@model.second)
}

type Hours = Int where 1 <= it <= 60
type Count = Int where 1 <= it <= 6
type Seconds = Int where 0 <= it <= 90

type Step =
  | buy(size: Allowance, lasts: Hours, is_nightly: Bool)
  | repeat_purchase
  | lower_newest(to: Allowance)
  | receive(pieces: Count)
  | lose(pieces: Count)
  | report
  | sleep(hours: Hours, early_by: Seconds)
  | sleep_until_dusk(early_by: Seconds)
  | sleep_until_dawn(early_by: Seconds)

type Steps = List<Step> where it.size <= 40

fn Trial.take_step(edit self, number: Int, step: Step) {
  second = @model.second
  match step {
    :buy(size, lasts, is_nightly) => @buy("b{number}", size, lasts, is_nightly)
    :repeat_purchase => if @model.sold.first_where(it => second < it.expires) is some(bundle) {
      @send_purchase(bundle)
    }
    :lower_newest(to) => if not @model.sold.is_empty() {
      edit newest = @model.sold[@model.sold.size - 1]
      newest.left = min(newest.left, to)
      _ = @send("LEFT {newest.name} {to}")
    }
    :receive(count) | :lose(count) => for _ in 0..count { @fetch(step is :lose(_)) }
    :report => _ = @send("REPORT")
    :sleep(hours, early_by) => @move_to((second / 3_600 + hours) * 3_600 - early_by)
    :sleep_until_dusk(early_by) => @move_to(next_time_of_day(4, second) - early_by)
    :sleep_until_dawn(early_by) => @move_to(next_time_of_day(11, second) - early_by)
  }
}

fn next_time_of_day(hour: Int, second: Int) -> Int {
  second + (hour * 3_600 - second).floor_mod(86_400)
}

// It begins with a day bundle and a night bundle, so that most steps have something to spend.
test "after every request, the server agrees with the model" (
  samples: [Sample; 4],
  day: (Allowance, Hours),
  night: (Allowance, Hours),
  steps: Steps,
) {
  var trial = Trial {}
  for ranking in trial.desk.publish_all(samples) { _ = trial.send(ranking) }
  trial.buy("day", day.0, day.1, false)
  trial.buy("night", night.0, night.1, true)
  for number, step in steps { trial.take_step(number, step) }
  _ = trial.send("REPORT")
}

test "requests in a night's last minute get no reply, and are charged to the night bundle" {
  var trial = Trial {}
  trial.buy("night", 5_000, 60, true)
  trial.move_to(11 * 3_600 - 30)
  for _ in 0..10 { expect trial.send("REPORT") == "" }
  expect trial.model.sold[0].left == 5_000 - 10 * 152
}
