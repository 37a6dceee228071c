// These tests run the real main on a simulated network, disk and clock. laptop.tests has the
// helpers that they share.
import codec
import io
import json
import sha256
import tasks
import server/scenarios {
  checkpoint, close, power_loss, remove_file, send_sigterm, set_disk_fault, start, stored_rows,
  wait, write_bytes, write_file,
}
import ./laptop {
  Files, ask_at, balance, big_and_sums, big_file, by_day, call, contents, cost_of, day_bundle,
  day_expires, download, download_at, ending_of, essential_of, fetch, first_extra, hang_up,
  in_brief, lessons_of, listen_from, month_bundle, month_of, night_bundle, night_closes, night_of,
  night_opens, parse_piece, piece_in, place_order, reply_at, saved_left, second_extra, send,
  set_clock, sums_and_maps, sums_file, time_in, with_headers,
}

with scenarios

const server_settings: List<Str> = [
  "--listen",
  "127.0.0.1:8090",
  "--library",
  "library",
  "TOKENS=pampa:token-of-the-pampa-school,lago:token-of-the-lago-school",
]

fn with_server(files: Files, scenario: fn()) { with_program(main, files, scenario) }

fn with_program(program: concurrent fn() -> u8, files: Files, scenario: fn()) {
  scenarios.run(
    program,
    settings: server_settings,
    files: files.map(((path, bytes)) => (path[..], bytes[..])),
    scenario,
  )
}

const morning = "DUE 2040-01-02T13:00:00Z big sums"

// How a download from `big_and_sums` often goes.
const both_awaiting = "WAIT: big awaiting needs 45817, sums awaiting needs 11556,"
const both_usable = "DONE: big usable extras 0/0, sums usable extras 2/2,"
const without_big = "1 sums, 1 x, 1 y, DONE: big unavailable, sums usable extras 2/2,"
const sums_only = "1 sums, 1 x, 1 y, DONE: big deferred needs 45817, sums usable extras 2/2,"

// ## Calls and requests

test "a bundle survives a power failure, and belongs to one school" {
  with_server(sums_and_maps, () => {
    expires = time_in(24h)
    call("before")
    expect send("before", "BUNDLE day 50000 {expires}") == "OK"

    power_loss()
    start([])
    call("after")
    expect send("after", "BUNDLE day 50000 {expires}") == "OK"
    expect send("after", "BUNDLE day 60000 {expires}") == "ERR exists"
    call("other", "lago")
    expect send("other", "BUNDLE day 60000 {expires}") == "OK"
  })
}

test "a caller without a token is sent nothing, and changes nothing" {
  with_server(sums_and_maps, () => {
    bundle = "BUNDLE day 50000 {time_in(24h)}\n"
    reply = write_bytes("stranger", each("HELLO wrong\n", "HELLO \n", "") + bundle, 1s)
    expect reply.bytes().is_empty() and reply.is_closed()
    call("laptop")
    expect send("laptop", "BUNDLE day 60000 {time_in(24h)}") == "OK"
  })
}

test "a school with no valid bundle is sent nothing, not even an error" {
  with_server(sums_and_maps, () => {
    call("laptop")
    reply = write_bytes("laptop", "BUNDLE\n", 1s)
    expect reply.bytes().is_empty() and reply.is_closed()
  })
}

// Opening the call costs 576, HELLO 177, BUNDLE 186 and its reply 147. Then each "BUNDLE" costs
// 152, and each "ERR bad" 152 too.
test "requests, replies and their headers are all charged" {
  with_server(sums_and_maps, () => {
    size = each(1_389, 1_390)
    call("laptop")
    expect send("laptop", "BUNDLE day {size} {time_in(24h)}") == "OK"
    expect send("laptop", "BUNDLE") == if size == 1_390 { "ERR bad" } else { "" }
  })
}

test "a line that isn't a command ends the call, and the lines after it aren't run" {
  with_server(sums_and_maps, () => {
    call("first")
    expect send("first", "BUNDLE day 50000 {time_in(24h)}") == "OK"
    reply = write_bytes("first", "EAT\nBUNDLE week 100 {time_in(48h)}\n", 1s)
    expect reply.bytes() == "ERR command\n" and reply.is_closed()
    call("second")
    expect send("second", "BUNDLE week 200 {time_in(48h)}") == "OK"
  })
}

test "requests that are sent ahead are all answered, though the laptop has stopped sending" {
  with_server(sums_and_maps, () => {
    bundle = "BUNDLE day 50000 {time_in(24h)}\n"
    socket = net.connect("127.0.0.1", 8090)
    socket.add("HELLO token-of-the-pampa-school\n{bundle.repeat(3)}".bytes)
    Net.shutdown(socket)
    wait(1s)
    expect socket.next() == "OK\nOK\nOK\n".bytes
    expect ending_of(socket) == "closed"
  })
}

test "a reply isn't sent if its cost can't be saved, or is saved too late" {
  with_server(sums_and_maps, () => {
    call("laptop")
    set_disk_fault(each(:full, :slow(45s)))
    reply = write_bytes("laptop", "BUNDLE day 50000 {time_in(24h)}\n", 5m)
    expect reply.bytes().is_empty() and reply.is_closed()
    set_disk_fault(:ok)
  })
}

test "a laptop that goes silent is cut off when its reply's time is up" {
  with_server(sums_and_maps, () => {
    call("laptop")
    expect send("laptop", "BUNDLE day 50000 {time_in(24h)}") == "OK"
    expect not write_bytes("laptop", "", 58s).is_closed()
    expect write_bytes("laptop", "", 3s).is_closed()
  })
}

test "a night bundle can be added by day, but only pays at night" {
  with_server(sums_and_maps, () => {
    set_clock(by_day)
    call("noon")
    expect send("noon", "BUNDLE night 50000 {time_in(72h)} 23:00-06:00 -05:00") == ""

    set_clock(night_opens + 3h)
    call("night")
    expect send("night", "LEFT night 40000") == "OK"
    expect send("night", "LEFT day 40000") == "ERR missing"
    expect send("night", "LEFT night 0") == ""
  })
}

test "only the library's lessons can be ranked" {
  with_server(sums_and_maps, () => {
    call("laptop")
    expect send("laptop", "BUNDLE day 50000 {time_in(24h)}") == "OK"
    expect send("laptop", "RANK third sums maps") == "OK"
    expect send("laptop", "RANK third sums moon") == "ERR missing"
  })
}

test "a school with 100 bundles and 20 grades can repeat or replace one, but not add one" {
  with_server(lessons_of([("a", 10)]), () => {
    empty = List.filled_by(99, i => "BUNDLE b{i + 1} 0 2040-01-31T00:00:00Z")
    grades = List.filled_by(20, i => "RANK g{i + 1} a")
    place_order([month_bundle] + empty + grades)
    set_clock(by_day)
    call("laptop")
    expect send("laptop", "BUNDLE more 5 2040-01-31T00:00:00Z") == "ERR full"
    expect send("laptop", "BUNDLE more 5 2001-01-01T00:00:00Z") == "ERR expired"
    expect send("laptop", "RANK g21 a") == "ERR full"
    for line in [month_bundle, "RANK g1", "RANK g21 a"] { expect send("laptop", line) == "OK" }
  })
}

test "a request may have 4,096 bytes, and a longer one ends the call and isn't carried out" {
  with_server(lessons_of([("a", 10)]), () => {
    place_order([month_bundle])
    set_clock(by_day)
    call("laptop")
    line_end = each("\n", "\r\n")
    expect write_bytes("laptop", "RANK g a".pad_end(4_096) + line_end, 1s).bytes() == "OK\n"
    refusal = write_bytes("laptop", "RANK g".pad_end(4_097) + line_end, 1s)
    expect refusal.bytes().is_empty() and refusal.is_closed()
    call("second")
    expect send("second", "REPORT").contains("LESSON g a selected needs 411\n")
  })
}

// ## Starting and stopping

test "with DATA_THERE, the server won't start without its folder, or make one" {
  with_server(lessons_of([("a", 10)]), () => {
    send_sigterm()
    since = checkpoint()
    start(["--listen", "127.0.0.1:8090", "--library", "library", "--data", "books", "DATA_THERE=1"])
    expect since.exit_codes() == [2] and not since.output().contains("listening")
    expect since.log_lines().any(line => line.contains("DATA_THERE"))
    expect not io.exists("books")
  })
}

test "the server serves a token of 100 bytes, and won't start with one of 101" {
  with_server(sums_and_maps, () => {
    (longest, too_long) = ("a".repeat(100), "b".repeat(101))
    start(["TOKENS=pampa:{longest}"])
    expect send("laptop", "HELLO {longest}\nBUNDLE week 5000 {time_in(24h)}") == "OK"

    send_sigterm()
    since = checkpoint()
    start(["TOKENS=pampa:{longest},puna:{too_long}"])
    expect since.exit_codes() == [2] and not since.output().contains("listening")
    message = since.log_lines().join("\n")
    expect message.contains("puna") and message.contains("100")
    expect not message.contains("aaaa") and not message.contains("bbbb")
  })
}

type TokenSize = Int where 16 <= it <= 2_000

// 5,572 bytes cover the LEFT and its OK, the NEXT, the piece and the reserve, with none to spare.
test "with any token that it starts with, she gets her report after a broken last piece" (
  drawn: TokenSize,
) {
  with_server(sums_and_maps, () => {
    token = "ñ:" + "t".repeat(each(drawn, 100, 101) - "ñ:".size)
    listed = each("lago:token-of-the-lago-school,pampa:{token}", json.encode(Map.of_pairs([
      (token, "pampa"),
    ])))
    send_sigterm()
    since = checkpoint()
    start(["TOKENS={listed}"])
    if since.exit_codes() == [2] {
      expect token.size > 100
      return
    }

    expect send("first", "HELLO {token}\nBUNDLE week 50000 {time_in(24h)}") == "OK"
    expect send("first", "RANK third maps") == "OK"
    expect send("first", "LEFT week 5572") == "OK"
    _ = fetch("first", "NEXT")
    close("first")
    expect send("second", "HELLO {token}\nREPORT").ends_with("END")
    expect token.size <= 100
  })
}

test "a shutdown doesn't wait for an idle laptop" {
  with_server(sums_and_maps, () => {
    call("laptop")
    since = checkpoint()
    send_sigterm()
    expect since.exit_codes() == [0]
    expect checkpoint().at - since.at < 1000
  })
}

// ## Downloads

test "a download goes on from where it was, after a broken call and a power failure" {
  with_server(sums_and_maps, () => {
    place_order([month_of(100_000), "RANK g sums"])
    call("first")
    head = fetch("first", "NEXT")
    lost = fetch("first", head.confirmation())
    close("first")
    power_loss()
    start([])

    call("second")
    tail = fetch("second", "NEXT")
    expect tail == lost and head.bytes + tail.bytes == contents(20_000)
    song = fetch("second", tail.confirmation())
    expect song.path == "sums/extra/song.ogg" and song.bytes == contents(5_000)
    expect send("second", song.confirmation())
      .starts_with("DONE\nLESSON g sums usable extras 1/1\n")
  })
}

test "a lesson that one school has downloaded still has to be sent to another" {
  with_server(sums_and_maps, () => {
    place_order([month_of(100_000), "RANK g maps"])
    call("pampa")
    place_order([month_of(100_000), "RANK g maps"], school: "lago")
    call("lago", "lago")
    piece = fetch("pampa", "NEXT")
    expect send("pampa", piece.confirmation()).starts_with("DONE\nLESSON g maps usable")

    expect send("lago", "REPORT").starts_with("REPORT\nLESSON g maps selected")
    expect fetch("lago", "NEXT") == piece
    expect send("lago", "REPORT").contains("RETRIES 0\n")
  })
}

test "an empty file is one piece with no bytes, which costs a retry if it's sent again" {
  with_server(lessons_of([("a", 0)]), () => {
    place_order([month_bundle, "RANK g a"])
    set_clock(by_day)
    call("laptop")
    piece = "PIECE 0aeed2e88ff1f96d 0 1 0 00000000 a/essential/f\n"
    confirmation = "NEXT 0aeed2e88ff1f96d 1"
    expect write_bytes("laptop", "NEXT\n", 1s).bytes() == piece
    expect in_brief(send("laptop", confirmation)) == "DONE: a usable extras 0/0, month=497092"

    expect send("laptop", "HAVE 0aeed2e88ff1f96d 0") == "OK"
    expect write_bytes("laptop", "NEXT\n", 1s).bytes() == piece
    expect in_brief(send("laptop", confirmation))
      == "DONE: a usable extras 0/0, month=496006 retries=196"
  })
}

// ## Races and failures

// The order and the three sign-ins cost about 3,700 bytes, and so does each piece. The report's
// reserve is about 1,400.
test "calls at the same time can't spend the same data" {
  with_server(sums_and_maps, () => {
    (allowance, pieces) = each((12_000, 1), (13_000, 2))
    place_order([month_of(allowance), "RANK g maps"])
    for i in 0..3 { call("laptop-{i}") }
    replies = simulate(only: [], () => tasks.map_index(3, i => send("laptop-{i}", "NEXT")))
    expect replies.count(reply => reply.starts_with("PIECE")) == pieces
    expect replies.count(reply => reply.starts_with("DONE")) == 3 - pieces
  })
}

test "a piece is chosen again if the ranking changes while it's being read" {
  with_server(sums_and_maps, () => {
    place_order([month_of(100_000), "RANK g sums"])
    call("laptop")
    call("teacher")
    (piece, _) = simulate(
      only: [],
      () => tasks.all(() => fetch("laptop", "NEXT"), () => send("teacher", "RANK g maps")),
    )
    expect piece.bytes == contents(if piece.path.starts_with("maps") { 3_000 } else { 16_384 })
  })
}

test "a call that signs in and breaks is still charged" {
  with_server(sums_and_maps, () => {
    place_order([month_of(100_000), "RANK g sums"])
    call("laptop")
    charged = cost_of(() => {
      call("broken")
      hang_up("broken")
    })

    expect charged == 576 + 177
  })
}

test "lines that arrive after a call has been ended are still charged" {
  with_server(sums_and_maps, () => {
    place_order([month_of(100_000), "RANK g sums"])
    call("laptop")
    charged = cost_of(() => {
      call("broken")
      expect send("broken", "EAT\nNEXT") == "ERR command"
      wait(1s)
    })

    // Beside the call's opening, EAT costs 149, its reply 156 and NEXT 149.
    expect charged == 576 + 177 + 149 + 156 + 149
  })
}

// The order and the laptop's sign-in leave about 4,600 bytes beyond the reserve, and the piece
// costs about 3,700.
test "a piece isn't sent on data that stalled calls have used" {
  with_server(sums_and_maps, () => {
    place_order([month_of(8_250), "RANK g maps"])
    call("laptop")
    for i in 0..5 { call("stalled-{i}") }
    expect send("laptop", "NEXT").first_bytes(5) == "DONE\n"
  })
}

test "a piece isn't sent on data that the requests behind it have used" {
  with_server(sums_and_maps, () => {
    place_order([month_of(8_250), "RANK g maps"])
    call("laptop")
    expect send("laptop", "NEXT" + "\nRANK g maps".repeat(200)).first_bytes(5) == "DONE\n"
  })
}

// Opening the call and HELLO cost 753, EAT and its reply 305, and 200,000 bytes 224,048. They're
// charged in up to three parts, and each part is rounded up to whole packets.
test "all that follows a call's last request is charged, however much it is" {
  with_server(sums_and_maps, () => {
    place_order([month_of(1_000_000), "RANK g sums"])
    call("laptop")
    (first_line, its_cost) = each(("EAT\n", 305), ("", 0))  // With none, the line is too long.
    charged = cost_of(() => {
      call("flood")
      expect write_bytes("flood", first_line + "x".repeat(200_000), 10s).is_closed()
      wait(15s)
    })

    expect 0 <= charged - (753 + its_cost + 224_048) <= 2 * 144
  })
}

test "a request is still charged if its own save fails, and the disk recovers" {
  with_server(sums_and_maps, () => {
    place_order([month_of(100_000), "RANK g sums"])
    call("laptop")
    charged = cost_of(() => {
      call("broken")
      set_disk_fault(:full)
      expect send("broken", "REPORT") == ""
      set_disk_fault(:ok)
      wait(15s)
    })

    expect charged == 753 + 152
  })
}

// This runs many times, with a crash, a power loss, a full disk or a failed sync at each step.
test "whatever fails, every byte that arrived was charged, and the download can go on" {
  with_server(sums_and_maps, () => {
    place_order([month_of(100_000), "RANK g maps"])
    call("first")
    before = balance("first")
    received = simulate(() => write_bytes("first", "NEXT\n", 10s).bytes())

    call("second")
    spent = before - balance("second")
    expect received.size <= spent <= 5_500
    piece = fetch("second", "NEXT")
    expect piece.bytes == contents(3_000)
    expect send("second", piece.confirmation()).starts_with("DONE\nLESSON g maps usable")
  })
}

// ## Replies that don't arrive

// The simulated network delivers each write at once. A real one may be trying for minutes, and this
// says so until the time that a test sets.
type Delivery { arrives_at: Moment = Moment.epoch() }

fn Delivery.delay(edit self, delay: Duration, now: Moment) { @arrives_at = now + delay }

fn Delivery.is_done(self, now: Moment) -> Bool { now >= @arrives_at }

shared port LastReply = Delivery { delay, is_done }

type SlowLink {}

fn main_on_slow_link() -> u8 {
  with Net = SlowLink {} { main() }
}

SlowLink is Net {
  fn unacked_bytes(self, _c: net.Conn) -> Int {
    if LastReply.is_done(Clock.now()) { 0 } else { 1 }
  }

  forward listen,
    listen_as,
    accept,
    connect,
    connect_public,
    read,
    write,
    write_pieces,
    write_counted,
    read_some,
    peek,
    write_some,
    wait_for_any,
    wait_for_close,
    bytes_written,
    peer_key,
    cancel_on_close,
    shutdown,
    cancel_holder,
    close,
    reset_on_close,
    is_open,
    keep_open,
    attach_to_task
}

// Asks for a piece, which takes that long to arrive.
fn fetch_slowly(delay: Duration) -> net.Conn {
  socket = net.connect("127.0.0.1", 8090)
  socket.add("HELLO token-of-the-pampa-school\nNEXT\n".bytes)
  expect parse_piece(socket.next() else []) is not none
  LastReply.delay(delay, Clock.now())
  socket
}

test "a reply that's still on its way after a minute is dropped, whatever the laptop sends"
    with LastReply = Delivery {} {
  with_program(main_on_slow_link, sums_and_maps, () => {
    place_order([month_of(100_000), "RANK g maps"])
    call("laptop")
    socket = fetch_slowly(1h)
    wait(50s)
    socket.add(each("", "REPORT\n", "EAT\n", "x".repeat(5_000)).bytes)
    wait(9_900ms)
    expect ending_of(socket) == "open"
    wait(100ms)
    expect ending_of(socket) == "reset"
  })
}

test "a request waits until the reply before it has arrived" with LastReply = Delivery {} {
  with_program(main_on_slow_link, sums_and_maps, () => {
    place_order([month_of(100_000), "RANK g maps"])
    call("laptop")
    socket = fetch_slowly(50s)
    socket.add("NEXT\n".bytes)
    wait(49s)
    expect ending_of(socket) == "open"
    wait(2s)
    expect ending_of(socket) == "replied"
  })
}

test "a call whose last reply arrives in time is closed cleanly" with LastReply = Delivery {} {
  with_program(main_on_slow_link, sums_and_maps, () => {
    place_order([month_of(100_000), "RANK g maps"])
    call("laptop")
    socket = fetch_slowly(50s)
    Net.shutdown(socket)
    wait(51s)
    expect ending_of(socket) == "closed"
  })
}

test "what arrives while a reply is late is charged, though the call is reset"
    with LastReply = Delivery {} {
  with_program(main_on_slow_link, sums_and_maps, () => {
    place_order([month_of(100_000), "RANK g maps"])
    socket = fetch_slowly(70s)
    socket.add("REPORT\n".bytes)
    wait(1s)
    junk = each(0, 12_000)
    socket.add("x".repeat(junk).bytes)
    wait(70s)

    // Three calls open for 753 each. The order costs 637, the piece and its request 3,648, and each
    // REPORT 152 with 260 for the one reply.
    call("laptop")
    expect balance("laptop") == 100_000 - 3 * 753 - 637 - 3_648 - 2 * 152 - 260 - junk * 112 / 100
  })
}

// How far a call gets before its link goes dead.
data Stall {
  answered: Int where 0 <= it <= 2,        // requests that get their replies
  queued: Int where 0 <= it <= 3_000,      // requests that wait behind a reply that never arrives
  unfinished: Int where 0 <= it <= 4_000,  // bytes of a request that's cut off
}

// The power failure leaves only what was saved, which is also all that another call would see.
test "wherever a call stalls, all that it has sent is already charged" (stall: Stall)
    with LastReply = Delivery {} {
  with_program(main_on_slow_link, sums_and_maps, () => {
    place_order([month_of(100_000), "RANK g maps"])
    call("laptop")
    request = "LEFT month 100000\r\n"  // It costs 163, and its reply 147.
    charged = cost_of(() => {
      socket = net.connect("127.0.0.1", 8090)
      socket.add("HELLO token-of-the-pampa-school\n{request.repeat(stall.answered)}".bytes)
      wait(100ms)
      LastReply.delay(10s, Clock.now())
      socket.add((request.repeat(stall.queued) + "x".repeat(stall.unfinished)).bytes)
      wait(100ms)
      power_loss()
      start([])
      wait(10s)
      close("laptop")
      call("laptop")
    })

    // The request whose turn it is counts as a message, and all that's behind it as another.
    next = min(stall.queued, 1)
    behind = (stall.queued - next) * request.size + stall.unfinished
    cost = 753 + stall.answered * (163 + 147) + next * 163 + with_headers(behind)
    expect charged == cost + 753  // for the laptop's new call
  })
}

test "a call that has been ended is charged before its laptop hangs up" {
  with_server(sums_and_maps, () => {
    place_order([month_of(100_000), "RANK g sums"])
    call("laptop")
    socket = net.connect("127.0.0.1", 8090)
    charged = cost_of(() => {
      socket.add("HELLO token-of-the-pampa-school\n{"x".repeat(12_000)}".bytes)
      wait(100ms)
    })

    expect 0 <= charged - (753 + 13_440) <= 144
    expect ending_of(socket) == "closed"
  })
}

// ## Calls just before a bundle expires, opens or closes

test "a call just before the night begins or ends is answered when it has" {
  with_server(big_and_sums, () => {
    place_order([month_bundle, "RANK g sums", night_bundle])
    change = each(night_opens, night_closes)
    ask_at(change - 45s, "REPORT")
    expect reply_at(change).starts_with("REPORT\n")
  })
}

// Each request, and how its reply begins.
const requests_and_replies: List<(Str, Str)> = [
  ("BUNDLE spare 9000 2040-02-01T00:00:00Z", "OK\n"),
  ("LEFT month 400000", "OK\n"),
  ("KEEP month 400000", "OK\n"),
  ("KEEP moon 5", "ERR missing\n"),
  ("RANK g big", "OK\n"),
  ("RANK g moon", "ERR missing\n"),
  ("DUE 2040-01-02T13:00:00Z big", "OK\n"),
  ("EAT", "ERR command\n"),
  ("NEXT", "PIECE "),
  ("REPORT", "REPORT\n"),
]

data CloseCall { request: Int where 0 <= it < 10, seconds_early: Int where 1 <= it <= 59 }

test "any request in the minute before any change is answered once that's over" (late: CloseCall) {
  (bundle, change) =
    each((night_bundle, night_opens), (night_bundle, night_closes), (day_bundle, day_expires))
  with_server(big_and_sums, () => {
    place_order([month_bundle, "RANK g sums", bundle])
    (request, reply) = requests_and_replies[late.request]
    ask_at(change - 1s * late.seconds_early, request)
    expect reply_at(change).starts_with(reply)
  })
}

test "in a day's last minute, the day pays for the request and the month for the held reply" {
  with_server(big_and_sums, () => {
    place_order([month_bundle, "RANK g sums", day_bundle])
    ask_at(day_expires - 40s, "NEXT")
    day = saved_left("day")
    expect piece_in(reply_at(day_expires)).path == "sums/essential/s"
    expect saved_left("month") == 487_255
    expect saved_left("day") == day and day == 487_411 + 11_355
  })
}

test "a reply isn't held before that minute, or for a day that's empty" {
  (is_empty, early_by, day, month) = each((false, 65s, 487_411, 498_610), (true, 40s, 0, 486_049))
  with_server(big_and_sums, () => {
    var order: List<Text> = [month_bundle, "RANK g sums", day_bundle]
    if is_empty { order.push("LEFT day 0") }
    place_order(order)
    ask_at(day_expires - early_by, "NEXT")
    expect piece_in(write_bytes("laptop", "", 100ms).bytes()).path == "sums/essential/s"
    expect (saved_left("day"), saved_left("month")) == (day, month)
  })
}

test "a held report shows the bundles as they are when it's sent" {
  with_server(big_and_sums, () => {
    place_order([month_bundle, "RANK g sums", night_bundle])
    ask_at(night_opens - 45s, "REPORT")
    report = reply_at(night_opens).utf8_lossy()
    expect report.contains("BUNDLE night 499678 of 500000 now ")
    expect report.contains("BUNDLE month 497353 of 500000 now ")
  })
}

test "a school with only a night bundle is held for the minute before it opens, and no longer" {
  with_server(big_and_sums, () => {
    place_order([month_bundle, "RANK g sums", night_bundle], [("LEFT month 0", "")])
    ask_at(night_opens - 2m, "REPORT")
    silence = write_bytes("laptop", "", 100ms)
    expect silence.bytes().is_empty() and silence.is_closed()
    hang_up("laptop")
    ask_at(night_opens - 45s, "REPORT")
    expect reply_at(night_opens).utf8_lossy().contains("BUNDLE night 499678 of 500000 now ")
  })
}

test "a hold doesn't use up the laptop's minute" {
  with_server(big_and_sums, () => {
    place_order([month_bundle, "RANK g sums", night_bundle])
    ask_at(night_closes - 45s, "NEXT")
    sheet = piece_in(reply_at(night_closes))
    expect (saved_left("night"), saved_left("month")) == (499_097, 486_903)
    wait(50s)
    x = fetch("laptop", sheet.confirmation())
    y = fetch("laptop", x.confirmation())
    expect x.path == "sums/extra/x" and send("laptop", y.confirmation()).contains("RETRIES 0\n")
  })
}

const expiring_bundles: List<Text> = [
  "BUNDLE d1 500000 2040-01-02T12:00:00Z",
  "BUNDLE d2 500000 2040-01-02T12:00:50Z",
  "BUNDLE d3 500000 2040-01-02T12:01:40Z",
  "BUNDLE d4 500000 2040-01-02T12:02:30Z",
]

test "a reply is held through one expiry after another" {
  with_server(big_and_sums, () => {
    place_order([month_bundle, "RANK g sums"] + expiring_bundles[..3])
    ask_at(day_expires - 40s, "NEXT")
    expect piece_in(reply_at(day_expires + 100s)).path == "sums/essential/s"
    expect saved_left("month") == 487_255
  })
}

test "after three minutes of holding, the call ends in silence" {
  with_server(big_and_sums, () => {
    place_order([month_bundle, "RANK g sums"] + expiring_bundles)
    ask_at(day_expires - 40s, "NEXT")
    silence = listen_from(day_expires + 140s)
    expect silence.bytes().is_empty() and silence.is_closed()
    expect saved_left("month") == 498_610
  })
}

test "a held call ends in silence if no bundle can pay afterward" {
  with_server(big_and_sums, () => {
    place_order([month_bundle, "RANK g sums", day_bundle, "LEFT month 100"])
    ask_at(day_expires - 40s, "NEXT")
    silence = listen_from(day_expires)
    expect silence.bytes().is_empty() and silence.is_closed()
    expect saved_left("month") == 100
  })
}

test "a held request takes effect when it arrives, and isn't carried out again" {
  with_server(big_and_sums, () => {
    place_order([month_bundle, "RANK g sums", day_bundle])
    ask_at(day_expires - 40s, "RANK g big")
    expect stored_rows("rankings")[0].value.contains("big")
    expect write_bytes("teacher", "HELLO token-of-the-pampa-school\nRANK g\n", 1s)
      .bytes()
      .is_empty()
    expect reply_at(day_expires) == "OK\n"
    expect not send("laptop", "REPORT").contains("LESSON")
  })
}

test "a bundle that's added in its own last minute is accepted, though its OK comes too late" {
  with_server(big_and_sums, () => {
    place_order([month_bundle, "RANK g sums"])
    ask_at(day_expires - 40s, day_bundle)
    expect reply_at(day_expires) == "OK\n"
  })
}

test "a held reply goes as soon as another call empties the bundle, and other schools don't wait" {
  with_server(big_and_sums, () => {
    place_order([month_bundle, "RANK g sums", day_bundle])
    ask_at(day_expires - 40s, "NEXT")
    call("other", "lago")
    expect write_bytes("other", "BUNDLE week 5000 {time_in(24h)}\n", 10ms).bytes() == "OK\n"
    call("teacher")
    expect send("teacher", "LEFT day 0") == "OK"
    expect piece_in(write_bytes("laptop", "", 1s).bytes()).path == "sums/essential/s"
  })
}

// The month has enough for the reserve and one piece.
test "calls that are held together can't spend the same data" {
  with_server(big_and_sums, () => {
    place_order([month_of(20_000), "RANK g sums", day_bundle])
    set_clock(day_expires - 2s)
    for i in 0..3 { call("laptop-{i}") }
    replies = simulate(only: [], () => tasks.map_index(3, i => send("laptop-{i}", "NEXT")))
    expect replies.count(reply => reply.starts_with("PIECE")) == 1
    expect replies.count(reply => reply.starts_with("DONE")) == 2
  })
}

// A flood is charged in several parts, and each part is rounded up to whole packets.
test "what the laptop sends during a hold is charged as it arrives, however much it is" {
  with_server(big_and_sums, () => {
    place_order([month_bundle, "RANK g sums", day_bundle])
    (size, rounding) = each((12_000, 0), (300_000, 5 * 144))
    ask_at(day_expires - 40s, "NEXT")
    before = saved_left("day")
    expect write_bytes("laptop", "x".repeat(size), 5s).bytes().is_empty()
    expect 0 <= before - saved_left("day") - with_headers(size) <= rounding
    expect piece_in(reply_at(day_expires)).path == "sums/essential/s"
    wait(15s)
    expect saved_left("month") == 487_255
  })
}

test "requests that are sent during a hold are answered in turn, unless some had to be dropped" {
  with_server(big_and_sums, () => {
    place_order([month_bundle, "RANK g sums", day_bundle])
    (count, replies) = each((3, 4), (20_000, 1))
    ask_at(day_expires - 40s, "RANK g sums")
    expect write_bytes("laptop", "RANK g sums\n".repeat(count), 5s).bytes().is_empty()
    heard = listen_from(day_expires)
    expect heard.bytes() == "OK\n".repeat(replies) and heard.is_closed() == (replies == 1)
  })
}

test "a request that's begun during a long hold can be finished after it" {
  with_server(big_and_sums, () => {
    place_order([month_bundle, "RANK g sums"] + expiring_bundles[..3])
    ask_at(day_expires - 40s, "RANK g sums")
    for part in ["RE", "P"] { expect write_bytes("laptop", part, 65s).bytes().is_empty() }
    expect reply_at(day_expires + 100s) == "OK\n"
    wait(50s)
    expect send("laptop", "ORT").starts_with("REPORT\n")
  })
}

test "a laptop that has stopped sending gets its held reply, but a broken call isn't charged for one" {
  with_server(big_and_sums, () => {
    place_order([month_bundle, "RANK g sums", day_bundle])
    is_broken = each(false, true)
    set_clock(day_expires - 40s)
    socket = net.connect("127.0.0.1", 8090)
    socket.add("HELLO token-of-the-pampa-school\nNEXT\n".bytes)
    wait(1s)
    if is_broken { net.reset(socket) } else { Net.shutdown(socket) }
    wait(41s)
    expect saved_left("month") == if is_broken { 498_610 } else { 487_255 }
    if not is_broken { expect parse_piece(socket.next() else []) is not none }
  })
}

test "a shutdown doesn't wait for a hold, and what arrived is still charged" {
  with_server(big_and_sums, () => {
    place_order([month_bundle, "RANK g sums", day_bundle])
    ask_at(day_expires - 40s, "NEXT")
    before = saved_left("day")
    _ = write_bytes("laptop", "REPORT\r\n", 0s)
    since = checkpoint()
    send_sigterm()
    expect since.exit_codes() == [0] and checkpoint().at - since.at < 1000
    expect (saved_left("day"), saved_left("month")) == (before - 152, 498_610)
  })
}

// ## Dates and the night

test "the earliest date is sent first, but a date doesn't change what's selected" {
  (month, expected) = each(
    (500_000, "1 sums, 3 big, 1 x, 1 y, {both_usable} month=436795"),
    (55_000, "3 big, DONE: big usable extras 0/0, sums deferred needs 11556, month=6053"),
  )
  (later, earlier) = each(("2040-01-03", "2040-01-02"), ("2040-01-01", "2039-12-31"))
  with_server(big_and_sums, () => {
    place_order([
      month_of(month),
      "RANK g big sums",
      "DUE {later}T00:00:00Z big",
      "DUE {earlier}T00:00:00Z sums",
    ])
    expect download_at(by_day) == expected
  })
}

test "dates that are still to come go first, then those that have passed, and then no date" {
  with_server(lessons_of([("a", 10), ("b", 10), ("c", 10), ("d", 10), ("e", 10)]), () => {
    place_order([
      month_bundle,
      "RANK g a b c d e",
      "DUE 2040-01-01T17:00:00Z b",
      "DUE 2039-12-01T13:00:00Z c",
      "DUE 2040-01-09T13:00:00Z d",
      "DUE 2040-01-08T13:00:00Z e",
    ])
    sent = download_at(by_day)
    expect sent.starts_with("1 e, 1 d, 1 c, 1 b, 1 a, DONE: ") and sent.ends_with(" month=494177")
  })
}

test "last month's date doesn't make today's lesson late" {
  with_server(lessons_of([("maps", 1_000_000), ("sums", 1_000_000)]), () => {
    dates = ["DUE 2040-01-01T20:00:00Z maps", "DUE 2039-12-01T13:00:00Z sums"]
    place_order([month_of(1_500_000), night_of(1_000_000), "RANK g maps sums", dates[0], dates[1]])
    lessons = "maps usable extras 0/0, sums too-late needs 989960,"
    expect download_at(by_day) == "62 maps, 8 sums, WAIT: {lessons} night=1000000 month=209892"
    lessons_then = "maps usable extras 0/0, sums usable extras 0/0,"
    expect download_at(night_opens) == "54 sums, DONE: {lessons_then} night=10355 month=209892"
  })
}

test "a lesson whose date has passed keeps its place among those that are selected" {
  with_server(lessons_of([("old", 1_000_000), ("new", 1_000_000)]), () => {
    dates = ["DUE 2039-12-01T13:00:00Z old", "DUE 2040-01-01T20:00:00Z new"]
    place_order([month_of(1_500_000), "RANK g old new", dates[0], dates[1]])
    expect download_at(by_day)
      == "62 old, DONE: old usable extras 0/0, new deferred needs 1139178, month=359409"
  })
}

test "tomorrow's lessons wait for the night, through a restart, and come by day if she misses it" {
  with_server(big_and_sums, () => {
    place_order([month_bundle, "RANK g big sums", night_bundle, morning])
    expect download_at(by_day) == "{both_awaiting} night=500000 month=496669"
    power_loss()
    start([])
    (when, left) = each(
      (night_opens, "night=438771 month=496669"),
      (night_closes + 1h, "night=500000 month=435438"),
    )
    expect download_at(when) == "3 big, 1 sums, 1 x, 1 y, {both_usable} {left}"
  })
}

test "the night is in time if it opens a whole hour before the date" {
  dates = ["DUE 2040-01-02T05:00:00Z big", "DUE 2040-01-02T04:59:59Z sums"]
  with_server(big_and_sums, () => {
    place_order([month_bundle, "RANK g big sums", night_bundle, dates[0], dates[1]])
    expect download_at(by_day)
      == "1 sums, WAIT: big awaiting needs 45817, sums usable extras 0/2, night=500000 month=484831"
  })
}

test "a lesson that's too large for the night is sent by day until the rest fits" {
  with_server(big_and_sums, () => {
    place_order([month_bundle, "RANK g big sums", night_of(40_000), "RANK g big", morning])
    expect download_at(by_day) == "1 big, WAIT: big awaiting needs 27158, night=40000 month=477777"
    expect download_at(night_opens)
      == "2 big, DONE: big usable extras 0/0, night=11690 month=477777"
  })
}

test "a night isn't waited for if it outlasts the month" {
  (expires, expected) = each(
    ("2040-01-31T00:00:00Z", "{both_awaiting} night=500000 month=496669"),
    ("2040-01-31T00:00:01Z", "3 big, 1 sums, 1 x, 1 y, {both_usable} month=436697 night=500000"),
  )
  with_server(big_and_sums, () => {
    place_order([month_bundle, "RANK g big sums", night_of(500_000, expires), morning])
    expect download_at(by_day) == expected
  })
}

test "a day bundle that expires before the night is used up before anything waits" {
  with_server(big_and_sums, () => {
    place_order([
      month_bundle,
      "RANK g big sums",
      night_bundle,
      morning,
      "BUNDLE day 30000 2040-01-02T00:00:00Z",
    ])
    lessons = "big awaiting needs 8499, sums awaiting needs 11556,"
    expect download_at(by_day) == "2 big, WAIT: {lessons} day=0 night=500000 month=489029"
  })
}

test "a lesson that's too late is listed so, and still comes at night" {
  with_server(big_and_sums, () => {
    place_order([month_of(30_000), "RANK g big sums", night_bundle, "DUE 2040-01-01T20:00:00Z big"])
    expect download_at(by_day)
      == "1 sums, WAIT: big too-late needs 45817, sums usable extras 0/2, night=500000 month=15156"
    expect download_at(night_opens) == "3 big, 1 x, 1 y, {both_usable} night=450297 month=15156"
  })
}

test "a usable lesson's extras wait for the night too" {
  id = codec.hex(sha256.sha256(concat(["sums/essential/s\n", contents(10_000)]))[..8])
  with_server(big_and_sums, () => {
    place_order([
      month_bundle,
      "RANK g big sums",
      night_bundle,
      "RANK g sums",
      morning,
      "HAVE {id} 1",
    ])
    expect download_at(by_day) == "WAIT: sums usable extras 0/2, night=500000 month=496086"
    expect download_at(night_opens)
      == "1 x, 1 y, DONE: sums usable extras 2/2, night=496046 month=496086"
  })
}

test "a date that's cleared while the waiting files are being read gives a piece or a whole WAIT" {
  with_server(big_and_sums, () => {
    place_order([month_bundle, "RANK g big sums", night_bundle, morning])
    call("laptop")
    call("teacher")
    (reply, _) = simulate(
      only: [],
      () => tasks.all(() => send("laptop", "NEXT"), () => send("teacher", "DUE none sums")),
    )
    expect reply.cut('\n').0.ends_with(" sums/essential/s")
      or reply.starts_with("WAIT\nLESSON g big awaiting needs 45817\nLESSON g sums awaiting ")
  })
}

test "a lesson whose date is cleared doesn't wait, and a refusal clears none" {
  refused = [
    ("DUE none big moon", "ERR missing"),
    ("DUE none", "ERR bad"),
    ("DUE 2040-01-02 big", "ERR bad"),
    ("DUE none big big", "ERR bad"),
  ]
  with_server(big_and_sums, () => {
    place_order([month_bundle, "RANK g big sums", night_bundle, morning, "DUE none sums"], refused)
    expect download_at(by_day)
      == "1 sums, WAIT: big awaiting needs 45817, sums usable extras 0/2, night=500000 month=483587"
  })
}

// ## Kept bytes

test "kept bytes aren't for lessons, through a restart, until she gives them up" {
  with_server(big_and_sums, () => {
    place_order([month_bundle, "RANK g big sums", "KEEP month 460000"])
    power_loss()
    start([])
    expect download_at(by_day) == "{sums_only} month=482845"
    set_clock(by_day + 30m)
    call("teacher")
    expect send("teacher", "KEEP month 0") == "OK"
    hang_up("teacher")
    expect download_at(by_day + 1h) == "3 big, {both_usable} month=434877"
  })
}

test "the reserve comes on top of what she keeps, to the byte" {
  (kept, expected) = each(
    (450_112, "3 big, DONE: big usable extras 0/0, sums deferred needs 11556, month=451383"),
    (450_113, "{sums_only} month=482845"),
  )
  with_server(big_and_sums, () => {
    place_order([month_bundle, "RANK g big sums", "KEEP month {kept}"])
    expect download_at(by_day) == expected
  })
}

test "she gets her report when she keeps more than there is" {
  with_server(big_and_sums, () => {
    place_order([month_bundle, "RANK g big sums", "KEEP month 600000"])
    expect download_at(by_day)
      == "DONE: big deferred needs 45817, sums deferred needs 11556, month=497100"
  })
}

test "a figure lasts through a repeated BUNDLE and a LEFT" {
  with_server(big_and_sums, () => {
    place_order([
      month_bundle,
      "RANK g big sums",
      "KEEP month 60000",
      month_bundle,
      "LEFT month 100000",
    ])
    expect download_at(by_day) == "{sums_only} month=84239"
  })
}

test "with all the month kept, the lessons come at night" {
  with_server(big_and_sums, () => {
    place_order([month_bundle, "RANK g big sums", night_bundle, "KEEP month 500000"])
    expect download_at(by_day)
      == "WAIT: big selected needs 45817, sums selected needs 11556, night=500000 month=496685"
    expect download_at(night_opens)
      == "3 big, 1 sums, 1 x, 1 y, {both_usable} night=438771 month=496685"
  })
}

test "a lesson is too late if only kept bytes could finish it in time" {
  with_server(big_and_sums, () => {
    place_order([
      month_bundle,
      "RANK g big sums",
      night_bundle,
      "KEEP month 470000",
      "DUE 2040-01-01T20:00:00Z big",
    ])
    expect download_at(by_day)
      == "1 sums, WAIT: big too-late needs 45817, sums usable extras 0/2, night=500000 month=484843"
    expect download_at(night_opens) == "3 big, 1 x, 1 y, {both_usable} night=450295 month=484843"
  })
}

test "a KEEP that's refused changes no figure" {
  refused = [
    ("KEEP moon 5", "ERR missing"),
    ("KEEP month", "ERR bad"),
    ("KEEP month 5MB", "ERR bad"),
    ("KEEP month 1000000000001", "ERR bad"),
  ]
  with_server(big_and_sums, () => {
    place_order([month_bundle, "RANK g big sums", "KEEP month 460000"], refused)
    expect download_at(by_day) == "{sums_only} month=481590"
  })
}

// Whichever comes first, the piece is paid for before her figure counts, or isn't sent.
test "a piece isn't paid for with bytes that are kept while it's being read" {
  with_server(big_and_sums, () => {
    place_order([month_bundle, "RANK g big sums"])
    call("laptop")
    call("teacher")
    before = saved_left("month")
    (reply, once_kept) = simulate(
      only: [],
      () => tasks.all(
        () => send("laptop", "NEXT"),
        () => {
          expect send("teacher", "KEEP month 500000") == "OK"
          saved_left("month")
        },
      ),
    )
    expect reply.starts_with(if before - once_kept > 16_384 { "PIECE " } else { "DONE\n" })
  })
}

test "a new bundle keeps nothing, though an expired one had its name" {
  with_server(big_and_sums, () => {
    place_order([month_bundle, "RANK g big sums", "KEEP month 500000"])
    set_clock(by_day + 24h * 31 - 1h)
    call("teacher")
    expect send("teacher", "BUNDLE month 500000 2040-02-29T00:00:00Z") == "OK"
    hang_up("teacher")
    expect download_at(by_day + 24h * 31) == "3 big, 1 sums, 1 x, 1 y, {both_usable} month=437746"
  })
}

test "a download leaves her what she keeps, whichever of two bundles that tie she added first" {
  (month, topup) = (month_of(100_000), "BUNDLE topup 11400000 2040-01-31T00:00:00Z")
  (first, second, left) = each(
    (month[..], topup[..], "month=98579 topup=26731"),
    (topup[..], month[..], "topup=25310 month=100000"),
  )
  with_server(lessons_of([("a", 10_000_000), ("b", 90_000)]), () => {
    place_order([first, second, "KEEP month 100000", "RANK g a b"])
    expect download_at(by_day)
      == "611 a, DONE: a usable extras 0/0, b deferred needs 102630, {left}"
  })
}

test "her month doesn't go on a film whose top-up would have less than an hour" {
  maps = "184 maps, DONE: film deferred needs 22778420, maps usable extras 0/0, month=1584642"
  film = "262 film, WAIT: film selected needs 17889500, maps deferred needs 3417056, month=114538"
  (expires, expected) = each(("23:59:00", maps), ("23:00:01", maps), ("23:00:00", film))
  with_server(lessons_of([("film", 20_000_000), ("maps", 3_000_000)]), () => {
    place_order([
      "BUNDLE month 5000000 2040-01-30T{expires}Z",
      "BUNDLE topup 20000000 2040-01-31T00:00:00Z",
      "KEEP month 100000",
      "RANK g film maps",
    ])
    expect download_at(by_day) == "{expected} topup=20000000"
  })
}

// ## Files that have changed or gone

test "a file that has changed isn't sent, and after a restart it begins again" {
  with_server(sums_and_maps, () => {
    place_order([month_of(100_000), "RANK g sums"])
    call("first")
    head = fetch("first", "NEXT")
    sheet = "library/sums/essential/sheet.pdf"
    remove_file(sheet)
    expect send("first", head.confirmation()).starts_with("DONE\nLESSON g sums unavailable\n")
    write_file(sheet, each(contents(20_001), List.filled(20_000, u8(7))))
    call("again")
    expect send("again", "NEXT").starts_with("DONE\nLESSON g sums unavailable\n")

    start([])
    call("second")
    expect send("second", head.confirmation()) == "ERR missing"
    fresh = fetch("second", "NEXT")
    expect fresh.index == 0 and fresh.file != head.file
  })
}

test "a file that the laptop has dropped is sent again, if the library goes back to that version" {
  with_server(sums_and_maps, () => {
    place_order([month_of(100_000), "RANK g maps"])
    call("first")
    original = fetch("first", "NEXT")
    expect send("first", original.confirmation()).contains("maps usable")

    write_file("library/maps/essential/andes.png", contents(2_000))
    start([])
    call("second")
    expect send("second", "HAVE {original.file} 0") == "ERR missing"

    write_file("library/maps/essential/andes.png", contents(3_000))
    start([])
    call("third")
    expect send("third", "REPORT").contains("maps selected")
    expect fetch("third", "NEXT") == original
  })
}

test "a lesson that's withdrawn goes on from its confirmed piece when it's back" {
  with_server(lessons_of([("a", 20_000), ("b", 10)]), () => {
    place_order([month_bundle, "RANK g a b"])
    set_clock(by_day)
    call("laptop")
    head = fetch("laptop", "NEXT")
    expect (head.path, head.index) == ("a/essential/f", 0)
    expect send("laptop", "HAVE {head.file} 1") == "OK"
    hang_up("laptop")

    io.rename("library/a", "away")
    start([])
    expect download_at(by_day + 1h) == "1 b, DONE: a withdrawn, b usable extras 0/0, month=477383"

    io.rename("away", "library/a")
    start([])
    expect download_at(by_day + 2h)
      == "1 a, DONE: a usable extras 0/0, b usable extras 0/0, month=471782"
  })
}

test "changed files are passed over for one call, and the next call tries them again" {
  with_server(big_and_sums, () => {
    place_order([month_bundle, "RANK g big sums"])
    write_file(big_file, List.filled(40_000, u8(7)))
    remove_file(first_extra)
    set_clock(by_day)
    since = checkpoint()
    call("laptop")
    expect download() == "1 sums, 1 y, DONE: big unavailable, sums usable extras 1/2, month=484531"
    expect since.log_lines().count(line => line.contains("can't send a lesson until")) == 2

    write_file(big_file, contents(40_000))
    write_file(first_extra, contents(1_000))
    close("laptop")
    call("laptop")
    expect download() == "3 big, 1 x, {both_usable} month=436254"
  })
}

type Fate = intact | deleted | overwritten | cut_short

fn Fate.befall(self, path: Str, size: Size) {
  match self {
    :intact => {}
    :deleted => remove_file(path)
    :overwritten => write_file(path, List.filled(size, u8(7)))
    :cut_short => write_file(path, contents(size - 1))
  }
}

// The smaller month has room for the big lesson or for the sums, but not for both.
test "whatever befalls the other files, she gets all that can be sent" (fates: [Fate; 4]) {
  month = each(52_000, 500_000)
  with_server(big_and_sums, () => {
    place_order([month_of(month), "RANK g big sums"])
    fates[0].befall(big_file, 40_000)
    fates[1].befall(sums_file, 10_000)
    fates[2].befall(first_extra, 1_000)
    fates[3].befall(second_extra, 1_000)

    var expected = ""
    if fates[0] is :intact { expected.add("3 big, ") }
    if fates[1] is :intact and (month == 500_000 or fates[0] is not :intact) {
      expected.add("1 sums, ")
      if fates[2] is :intact { expected.add("1 x, ") }
      if fates[3] is :intact { expected.add("1 y, ") }
    }

    call("laptop")
    expect download().starts_with("{expected}DONE: ")
  })
}

test "the data that was meant for an unavailable lesson goes to the others" {
  with_server(big_and_sums, () => {
    place_order([month_of(55_000), "RANK g big sums"])
    call("laptop")
    remove_file(big_file)
    expect send("laptop", "REPORT")
      .contains("big selected needs 45817\nLESSON g sums deferred needs 11556\n")
    expect download() == "{without_big} month=37722"
  })
}

test "a restored file goes on from its confirmed pieces, but only on a new call" {
  with_server(big_and_sums, () => {
    place_order([month_bundle, "RANK g big"])
    call("laptop")
    head = fetch("laptop", "NEXT")
    remove_file(big_file)
    expect send("laptop", head.confirmation()).starts_with("DONE\nLESSON g big unavailable\n")
    write_file(big_file, contents(40_000))
    expect send("laptop", "NEXT").starts_with("DONE\nLESSON g big unavailable\n")
    call("second")
    expect fetch("second", "NEXT").index == 1
    expect send("laptop", "REPORT").starts_with("REPORT\nLESSON g big unavailable\n")
  })
}

fn with_atlas_gone(dates: [Text], scenario: fn()) {
  with_server(lessons_of([("atlas", 1_300_000), ("film", 4_400_000), ("sums", 1_100_000)]), () => {
    remove_file(essential_of("atlas"))
    place_order([month_of(3_000_000), night_of(3_000_000), "RANK g atlas film sums"] + dates)
    scenario()
  })
}

const film_only = "DONE: atlas unavailable, film usable extras 0/0, sums deferred needs 1253040,"

test "a file that has gone doesn't make the night abandon the day's film" {
  with_atlas_gone(["DUE 2040-01-02T13:00:00Z sums"], () => {
    expect download_at(by_day).starts_with("160 film, WAIT: atlas unavailable, film selected ")
    expect download_at(night_opens).starts_with("109 film, {film_only} night=975767 ")
  })
}

test "a file that has gone doesn't make a broken call cost the film" {
  with_atlas_gone([], () => {
    set_clock(by_day)
    call("laptop")
    var request = "NEXT"
    for _ in 0..89 { request = fetch("laptop", request).confirmation() }
    hang_up("laptop")
    expect download_at(by_day + 1h).starts_with("71 film, WAIT: ")
    at_night = download_at(night_opens)
    expect at_night.starts_with("110 film, {film_only} night=957129 ")
    expect at_night.ends_with(" retries=18462")
  })
}

test "a lesson's first file isn't paid for if its second has gone" {
  second = "library/film/essential/g"
  var files = lessons_of([("film", 4_000_000), ("sums", 1_000_000)])
  files.push((second, contents(100)))
  with_server(files, () => {
    remove_file(second)
    place_order([month_of(5_000_000), "RANK g film sums"])
    set_clock(by_day - 30m)
    call("laptop")
    expect send("laptop", "REPORT")
      .contains("film unavailable\nLESSON g sums selected needs 1139240\n")
    hang_up("laptop")
    expect download_at(by_day)
      == "62 sums, DONE: film unavailable, sums usable extras 0/0, month=3858800"

    write_file(second, contents(100))
    expect download_at(by_day + 1h).starts_with("DONE: film deferred needs 4556396, ")
  })
}

test "a file that had gone when the call began is unavailable, though it's back before she asks" {
  with_server(big_and_sums, () => {
    place_order([month_bundle, "RANK g sums big"])
    remove_file(big_file)
    call("laptop")
    write_file(big_file, contents(40_000))
    expect download().starts_with("1 sums, 1 x, 1 y, DONE: ")
    expect send("laptop", "REPORT").contains("big unavailable")
  })
}

// The big lesson's turn is after the sums, so it hasn't come.
test "it's the piece that the laptop needs next that counts, and not the one that was saved" {
  with_server(big_and_sums, () => {
    place_order([month_bundle, "RANK g big"])
    call("early")
    head = fetch("early", "NEXT")
    (changed, status) = each((0, "selected"), (16_384, "unavailable"), (32_768, "selected"))
    var bytes = contents(40_000)
    bytes[changed] += 1
    write_file(big_file, bytes)

    call("laptop")
    expect send("laptop", "RANK g sums big") == "OK"
    expect fetch("laptop", head.confirmation()).path == "sums/essential/s"
    expect send("laptop", "REPORT").contains("big {status}")
  })
}

test "a file that goes in the middle of a call isn't found before its turn" {
  with_server(big_and_sums, () => {
    place_order([month_bundle, "RANK g big sums"])
    call("laptop")
    head = fetch("laptop", "NEXT")
    for path in [big_file, sums_file] { remove_file(path) }
    expect send("laptop", "HAVE {head.file} 1") == "OK"
    expect not send("laptop", "REPORT").contains("unavailable")
    expect send("laptop", "NEXT").contains("big unavailable\nLESSON g sums unavailable\n")
  })
}

test "a file that has gone gets no share of the data, even if another call is ranking it" {
  with_server(big_and_sums, () => {
    place_order([month_of(55_000), "RANK g sums"])
    remove_file(big_file)
    call("laptop")
    call("teacher")
    (report, _) = simulate(
      only: [],
      () => tasks.all(() => send("laptop", "REPORT"), () => send("teacher", "RANK g big sums")),
    )
    expect report.contains("sums selected")
  })
}

test "an unranked lesson's file is judged when a choice or a report first needs it" {
  with_server(lessons_of([("a", 10), ("b", 10)]), () => {
    place_order([month_bundle, "RANK g a"])
    remove_file(essential_of("b"))
    set_clock(by_day)
    call("laptop")
    expect send("laptop", "REPORT").contains("LESSON g a selected needs 411\n")
    is_back_in_time = each(true, false)
    if is_back_in_time { write_file(essential_of("b"), contents(10)) }
    expect send("laptop", "RANK g b a") == "OK"
    if not is_back_in_time {
      expect send("laptop", "REPORT").contains("LESSON g b unavailable\n")
      write_file(essential_of("b"), contents(10))
    }

    expect fetch("laptop", "NEXT").path == "{if is_back_in_time { "b" } else { "a" }}/essential/f"
  })
}

test "a file that goes during a hold is passed over when the reply is chosen" {
  with_server(big_and_sums, () => {
    place_order([month_bundle, "RANK g big sums", day_bundle])
    ask_at(day_expires - 40s, "NEXT")
    remove_file(big_file)
    expect piece_in(reply_at(day_expires)).path == "sums/essential/s"
  })
}

test "she isn't told to wait for a lesson whose file has gone" {
  with_server(big_and_sums, () => {
    place_order([month_bundle, "RANK g big sums", night_bundle, "DUE 2040-01-02T13:00:00Z big"])
    remove_file(big_file)
    expect download_at(by_day) == "{without_big} night=500000 month=482428"
  })
}

// The sums are the second to wait. The big lesson's first piece is intact, but the laptop has that.
test "the next piece of everything that waits is checked" {
  with_server(big_and_sums, () => {
    place_order([month_bundle, "RANK g big sums", night_bundle, "RANK g big"])
    call("early")
    head = fetch("early", "NEXT")
    for line in ["HAVE {head.file} 1", "RANK g big sums", morning] {
      expect send("early", line) == "OK"
    }

    (path, changed, expected) = each(
      (big_file, 0, "big awaiting needs 27158, sums awaiting"),
      (big_file, 16_384, "big unavailable, sums awaiting"),
      (big_file, 32_768, "big awaiting needs 27158, sums awaiting"),
      (sums_file, 0, "big awaiting needs 27158, sums unavailable"),
    )
    var bytes = contents(if path == big_file { 40_000 } else { 10_000 })
    bytes[changed] += 1
    write_file(path, bytes)
    expect download_at(by_day).starts_with("WAIT: {expected}")
  })
}

// The month has a little left after the request, but too little for the report.
test "a file that goes while WAIT is held is passed over" {
  evening = "BUNDLE evening 9000 2040-02-01T00:00:00Z 12:00-18:00 -05:00"
  with_server(big_and_sums, () => {
    place_order([
      month_bundle,
      "RANK g big sums",
      night_bundle,
      evening,
      morning,
      "LEFT month 1300",
    ])
    ask_at(by_day - 30s, "NEXT")
    wait(10s)
    expect saved_left("month") > 0
    remove_file(big_file)
    expect reply_at(by_day).starts_with("WAIT\nLESSON g big unavailable\nLESSON g sums awaiting ")
  })
}

// ## Accents

test "a name whose accents are stored apart is the name with them joined" {
  with_server([("library/cancio\u{301}n/essential/an\u{303}o.txt", copy "hola\n".bytes)], () => {
    place_order([month_bundle, "RANK g {each("cancio\u{301}n", "canci\u{f3}n")}"])
    call("laptop")
    expect send("laptop", "NEXT")
      == "PIECE fc73d52214e1b440 0 1 5 d1dbad78 canci\u{f3}n/essential/a\u{f1}o.txt\nhola"
    expect send("laptop", "NEXT fc73d52214e1b440 1")
      .starts_with("DONE\nLESSON g canci\u{f3}n usable ")
  })
}

test "the server won't start with one name in both forms, or with a space in a name" {
  (name, problem) = each(("an\u{303}o.txt", "a\u{f1}o.txt"), ("hoja 1.pdf", "hoja 1.pdf"))
  with_server(lessons_of([("sums", 10)]), () => {
    for file in ["a\u{f1}o.txt", name] { write_file("library/sums/essential/{file}", "hola\n") }
    send_sigterm()
    since = checkpoint()
    start([])
    expect since.exit_codes() == [1] and not since.output().contains("listening")
    expect since.log_lines().any(line => line.contains(problem))
  })
}

// The line has 7,906 bytes as it's sent, and 3,256 once it's joined.
test "a grade can rank 50 of the longest names, with their accents apart" {
  names = List.filled_by(50, i => i.zero_pad(2) + "u\u{308}\u{301}".repeat(31))
  with_server(lessons_of(names.map(name => (name[..], 10))), () => {
    place_order([month_bundle])
    call("laptop")
    line = "RANK g {names.join(" ")}\r\n"
    pause = each(0, 4_097, 7_000, line.size - 1)
    expect not write_bytes("laptop", line.bytes[..pause], 1s).is_closed()
    expect write_bytes("laptop", line.bytes[pause..], 1s).bytes() == "OK\n"
  })
}
