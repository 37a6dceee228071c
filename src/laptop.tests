// Helpers that play a school's laptop, for the tests that run the whole server.
import crc
import json
import net
import tasks
import time
import server/scenarios { checkpoint, close, move_clock, stored_rows, wait, write_bytes }

// ## Libraries

// Bytes that differ from piece to piece.
pub fn contents(size: Size) -> List<u8> { List.filled_by(size, at => u8(at % 251)) }

// Each file's path and contents.
pub type Files = List<(Text, List<u8>)>

pub const sums_and_maps: Files = [
  ("library/sums/essential/sheet.pdf", contents(20_000)),
  ("library/sums/extra/song.ogg", contents(5_000)),
  ("library/maps/essential/andes.png", contents(3_000)),
]

pub const big_file = "library/big/essential/b"
pub const sums_file = "library/sums/essential/s"
pub const first_extra = "library/sums/extra/x"
pub const second_extra = "library/sums/extra/y"

pub const big_and_sums: Files = [
  (big_file, contents(40_000)),
  (sums_file, contents(10_000)),
  (first_extra, contents(1_000)),
  (second_extra, contents(1_000)),
]

pub fn essential_of(lesson: Str) -> Text { "library/{lesson}/essential/f" }

// A library with one essential of that size for each lesson.
pub fn lessons_of(sizes: [(Str, Size)]) -> Files {
  sizes.map(((lesson, size)) => (essential_of(lesson), contents(size)))
}

// ## The clock

fn utc(text: Str) -> Moment { time.parse("{text}Z") else panic("not a time") }

// In Peru, which is five hours behind UTC, these are noon, and then 23:00, 06:00 and 07:00.
pub const by_day = utc("2040-01-01T17:00:00")
pub const night_opens = utc("2040-01-02T04:00:00")
pub const night_closes = utc("2040-01-02T11:00:00")
pub const day_expires = utc("2040-01-02T12:00:00")

fn server_time() -> Moment { Moment.from_ms(checkpoint().at) }

// The server's time, after that much longer.
pub fn time_in(delay: Duration) -> Text { time.format(server_time() + delay) }

pub fn set_clock(when: Moment) { move_clock(when - server_time()) }

// ## Calls

// Opens a connection with that name, and signs in.
pub fn call(connection: Str, school: Str = "pampa") {
  expect write_bytes(connection, "HELLO token-of-the-{school}-school\n", 100ms).bytes().is_empty()
}

// Sends a request on the named connection. Returns the reply, which is empty if there wasn't one.
pub fn send(connection: Str, request: Str) -> Text {
  write_bytes(connection, "{request}\n", 10s).bytes().utf8_lossy().trim_end()
}

pub fn hang_up(connection: Str) {
  close(connection)
  wait(1s)
}

// Opens the laptop's call at that time, and sends a request without waiting for its reply.
pub fn ask_at(when: Moment, request: Str) {
  set_clock(when)
  expect write_bytes("laptop", "HELLO token-of-the-pampa-school\n{request}\n", 0s)
    .bytes()
    .is_empty()
}

// Checks that the laptop hears nothing until that time, and listens for two seconds more.
pub fn listen_from(when: Moment) -> scenarios.Reply {
  early = write_bytes("laptop", "", when - server_time() - 1ms)
  expect early.bytes().is_empty() and not early.is_closed()
  write_bytes("laptop", "", 2s)
}

pub fn reply_at(when: Moment) -> List<u8> { listen_from(when).bytes() }

// Returns how the server has ended the call so far. Only a reset stops it from sending.
pub fn ending_of(socket: net.Conn) -> Text {
  var bytes = List<u8>()
  match tasks.limit_waits(1ms, () => Net.read(socket, edit bytes, 100_000)) {
    :ok(_) => "replied"
    :timed_out => "open"
    :closed => "closed"
    :malformed => "reset"
    else => "canceled"
  }
}

// ## Orders

pub fn month_of(size: Size) -> Text { "BUNDLE month {size} 2040-01-31T00:00:00Z" }

pub fn night_of(size: Size, expires: Str = "2040-01-04T00:00:00Z") -> Text {
  "BUNDLE night {size} {expires} 23:00-06:00 -05:00"
}

pub const month_bundle = month_of(500_000)
pub const night_bundle = night_of(500_000)
pub const day_bundle = "BUNDLE day 500000 2040-01-02T12:00:00Z"

// Makes a call an hour before `by_day`, and hangs up. Each of the `lines` has to get OK, and then
// each of the `others` has to get the reply that goes with it.
pub fn place_order(lines: [Text], others: [(Str, Str)] = [], school: Str = "pampa") {
  set_clock(by_day - 1h)
  call("setup", school)
  for line in lines { expect send("setup", line) == "OK" }
  for (line, reply) in others { expect send("setup", line) == reply }
  hang_up("setup")
}

// ## Downloads

pub data Piece { file: Text, index: Int, path: Text, bytes: List<u8> }

pub fn Piece.confirmation(self) -> Text { "NEXT {@file} {@index + 1}" }

// Returns none unless the reply is a whole piece.
pub fn parse_piece(reply: [u8]) -> Piece? {
  (header, rest) = reply.cut('\n')
  bytes = try rest
  ["PIECE", file, index, _, length, checksum, path] =
    (try header.utf8()).words().list()[..] else return none
  if length.to_int() != bytes.size { return none }
  expect checksum.parse_digits(16) == Int(crc.crc32(0, bytes))
  Piece { file, index: try index.to_int(), path, bytes }
}

pub fn piece_in(reply: [u8]) -> Piece { parse_piece(reply) else panic("no piece came") }

pub fn fetch(connection: Str, request: Str) -> Piece {
  piece_in(write_bytes(connection, "{request}\n", 10s).bytes())
}

// Confirms each piece on the laptop's call, until it gets a report. Returns how many pieces came of
// each lesson's essentials or of each extra, in turn, and then the report in brief.
pub fn download() -> Text {
  var sources = List<Text>(), request = "NEXT"
  loop {
    reply = write_bytes("laptop", "{request}\n", 10s).bytes()
    piece = parse_piece(reply) else {
      runs = sources.chunks_by(source => copy source).map(run => "{run.size} {run[0]}, ")
      return runs.join("") + in_brief(reply.utf8_lossy())
    }

    [lesson, kind, file] = piece.path.split('/').list()[..] else panic("not a file's path")
    sources.push(if kind == "extra" { file } else { lesson })
    request = piece.confirmation()
  }
}

// The same, on a new call at that time.
pub fn download_at(when: Moment) -> Text {
  set_clock(when)
  call("laptop")
  summary = download()
  hang_up("laptop")
  summary
}

// A report's lines, without their padding or the bundles' terms.
pub fn in_brief(report: Str) -> Text {
  var summary = List<Text>()
  for line in report.lines() {
    match line.words().list()[..] {
      ["DONE" | "WAIT"] => summary.push("{line}:")
      ["LESSON", ..] => summary.push("{line.trim_prefix("LESSON g ")},")
      ["BUNDLE", name, left, ..] => summary.push("{name}={left}")
      ["RETRIES", cost] if cost != "0" => summary.push("retries={cost}")
      else => {}
    }
  }

  summary.join(" ")
}

// ## Costs

pub fn with_headers(size: Int) -> Int { size + size.ceil_div(1_200) * 144 }

// What's left of the school's only bundle.
pub fn balance(connection: Str) -> Int {
  report = send(connection, "REPORT")
  after_name = report.cut_text("BUNDLE month ").1 else panic("the report has no bundle")
  after_name.words().first()?.to_int() else panic("the report has no balance")
}

// What those steps cost the school, apart from the reports that measure it on the laptop's call.
pub fn cost_of(steps: fn()) -> Int {
  first = balance("laptop")
  second = balance("laptop")
  steps()
  second - balance("laptop") - (first - second)
}

// What's saved of that bundle of pampa's, which costs nothing to look at.
pub fn saved_left(name: Str) -> Int {
  row = stored_rows("wallets").first_where(row => row.key.contains("pampa")) else panic("no wallet")
  bundles = json.decode<SavedWallet>(row.value).bundles
  bundles.first_where(bundle => bundle.terms.name == name)?.left else panic("no such bundle")
}

data SavedWallet is json.Json { bundles: List<SavedBundle> }
data SavedBundle { terms: SavedTerms, left: Int }
data SavedTerms { name: Text }
