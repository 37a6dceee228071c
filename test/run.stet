// Runs the built server for the largest school that it allows: 100 bundles, and 20 grades of 50
// lessons, with names of 64 bytes. Each `School` tries one thing, over real sockets.
//
// This starts in an empty folder, with the program's path in PROGRAM and a free port in PORT.
import exec
import io
import net
import random
import settings
import system
import tasks
import server/listener

type School =
  | downloading  // downloads on a line that keeps breaking
  | flooding     // floods the server, and has a call held
  | waiting      // leaves all its lessons for the night, and keeps some of every bundle for a while
  | stranded     // calls after half the library has gone, and then all of it

fn School.token(self) -> Text { "token-of-the-{@name}-school" }

const flood_size = 5_000_000
const bundle_size = 120_000
const film_size = 4_000_000

fn long_name(prefix: Str, number: Int) -> Text { "{prefix}{number}".pad_end(64, '_') }

fn check(holds: Bool, what: Str) {
  if not holds { panic("it isn't true that {what}") }
}

fn write_library() {
  var rng = random.new(1)
  for number in 0..1_000 {
    lesson = long_name("lesson", number)
    essential_size = if number == 0 { film_size } else { 1 + rng.below(40_000) }
    for (kind, size) in [("essential", essential_size), ("extra", 2_000)] {
      io.make_folders("library/{lesson}/{kind}", durable: false)
      contents = List.filled_by(size, _ => u8(rng.below(256)))
      io.save("library/{lesson}/{kind}/file", contents, durable: false)
    }
  }
}

fn dial(port: net.Port, school: School) -> net.Conn {
  socket = net.connect("127.0.0.1", port)
  socket.add("HELLO {school.token()}\n".bytes)
  socket
}

type Laptop {
  school: School,
  files: Map<Text, List<u8>> = Map(),
  received: Int = 0,
  report: List<Text> = [],
}

fn Laptop.read_line(edit self, edit line: listener.Connection) -> Text {
  bytes = line.read_line(4_096)
  @received += bytes.size + 1
  bytes.utf8_lossy()
}

// Half of the waiting school's bundles are large, and open in a few hours, well before the date of
// every lesson.
fn Laptop.place_order(edit self, port: net.Port) {
  is_for_night = @school is :waiting
  socket = dial(port, @school)
  var line = listener.wrap_outgoing(socket.id(), 30s)
  expires = Clock.now() + 24h
  hours = "{"{Clock.now() + 3h}"[11..16]}-{"{Clock.now() + 9h}"[11..16]} +00:00"
  var requests = List.filled_by(100, i => {
    if is_for_night and i >= 50 {
      "BUNDLE {long_name("b", i)} {10 * bundle_size} {expires} {hours}"
    } else {
      "BUNDLE {long_name("b", i)} {bundle_size} {expires}"
    }
  })

  for grade in 0..20 {
    lessons = List.filled_by(50, i => long_name("lesson", grade * 50 + i))
    requests.push("RANK {long_name("grade", grade)} {lessons.join(" ")}")
    if is_for_night { requests.push("DUE {expires} {lessons.join(" ")}") }
  }

  for request in requests {
    line.send("{request}\n")
    check(@read_line(edit line) == "OK", "the order is accepted")
  }
}

// Keeps up to 40 pieces, and then loses one and hangs up. A call that gets the report ends there.
fn Laptop.download(edit self, port: net.Port) {
  socket = dial(port, @school)
  var line = listener.wrap_outgoing(socket.id(), 30s)
  line.send("NEXT\n")
  for count in 0..=40 {
    header = @read_line(edit line)
    ["PIECE", id, index, _, length, _, path] = header.words().list()[..] else {
      check(header == "DONE", "a download ends with DONE")
      while @report.last() != "END" { @report.push(@read_line(edit line)) }
      return
    }

    piece = line.read_exact(length.to_int() else panic("no length"))
    @received += piece.size
    if count == 40 { return }
    @files.get_or_insert(path, []).extend(piece)
    line.send("NEXT {id} {(index.to_int() else panic("no index")) + 1}\n")
  }
}

fn Laptop.check_report(self) {
  var usable = 0, left = 0
  for line in @report {
    match line.words().list()[..] {
      ["LESSON", _, lesson, "usable", ..] => {
        original = io.read("library/{lesson}/essential/file")
        check(@files.get("{lesson}/essential/file") == original, "a usable lesson is whole")
        usable += 1
      }
      ["BUNDLE", _, bytes, ..] => left += bytes.to_int() else panic("no balance")
      ["RETRIES", bytes] => check(bytes != "0", "retries are counted")
      else => {}
    }
  }

  charged = 100 * bundle_size - left
  Console.print(
    "{usable} lessons are usable. {@received} bytes arrived, and {charged} were charged."
  )
  check(@report.size == 1_000 + 100 + 2, "the report is complete")
  check(@report[0].contains(" usable ") and usable > 200, "the film and many others arrive")
  check(@received * 110 <= charged * 100 <= @received * 120, "headers add 10% to 20%")
  check(left < 50_000, "the allowance is used")
}

// What's left of the flooding school's only bundle.
fn balance(port: net.Port) -> Int {
  socket = dial(port, :flooding)
  var line = listener.wrap_outgoing(socket.id(), 30s)
  line.send("BUNDLE week 10000000 9999-01-01T00:00:00Z\nREPORT\n")
  var left = 0
  loop {
    match line.read_line(4_096).utf8_lossy().words().list()[..] {
      ["BUNDLE", _, bytes, ..] => left += bytes.to_int() else panic("no balance")
      ["END"] => return left
      else => {}
    }
  }
}

// Sends more than the system buffers, after a line that ends the call.
fn check_flood(port: net.Port) {
  before = balance(port)
  socket = dial(port, :flooding)
  socket.add("EAT\n{"x".repeat(flood_size)}".bytes)
  check(socket.next() == "ERR command\n".bytes, "a flood doesn't cost the last reply")
  Net.shutdown(socket)
  _ = tasks.sleep(3s)  // The server has hung up by then.
  charged = before - balance(port)
  check(flood_size * 112 <= charged * 100 <= flood_size * 113, "a flood is charged, with headers")
}

// The flood is more than the server keeps, and it all goes on the bundle that's about to expire.
fn check_hold(port: net.Port) {
  first = balance(port)
  second = balance(port)
  expires = Clock.now() + 5s
  socket = dial(port, :flooding)
  socket.add("BUNDLE day {2 * flood_size} {expires}\n".bytes)
  _ = tasks.sleep(500ms)
  socket.add("x".repeat(flood_size).bytes)
  check(socket.next() == "OK\n".bytes, "a held reply is sent")
  check(Clock.now() >= expires, "a reply waits for the bundle to expire")
  check(second - balance(port) - (first - second) < 1_000, "a hold's input is charged at once")
}

// Nothing is sent by day, so the first reply is the report.
fn check_all_lessons(port: net.Port, heading: Str, status: Str) {
  socket = dial(port, :waiting)
  var line = listener.wrap_outgoing(socket.id(), 60s), laptop = Laptop { school: :waiting }
  line.send("NEXT\n")
  check(laptop.read_line(edit line) == heading, "the report begins with {heading}")
  for _ in 0..1_000 {
    check(laptop.read_line(edit line).words().get(3) == status, "each lesson is {status}")
  }

  while laptop.read_line(edit line) != "END" {}
}

// Keeps that much of each of the waiting school's bundles.
fn keep_of_each(port: net.Port, bytes: Int) {
  socket = dial(port, :waiting)
  var line = listener.wrap_outgoing(socket.id(), 30s)
  for i in 0..100 {
    line.send("KEEP {long_name("b", i)} {bytes}\n")
    check(line.read_line(4_096) == "OK", "a figure is accepted")
  }
}

fn check_missing_library(port: net.Port) {
  var laptop = Laptop { school: :stranded }
  laptop.place_order(port)
  for number in 0..500 { io.remove_tree("library/{long_name("lesson", number)}") }
  asked_at = Clock.monotonic()
  socket = dial(port, :stranded)
  var line = listener.wrap_outgoing(socket.id(), 30s)
  line.send("NEXT\n")
  check(laptop.read_line(edit line).starts_with("PIECE "), "the other lessons are sent")
  check(Clock.monotonic() - asked_at < 10s, "the first piece comes within seconds")

  io.remove_tree("library")
  laptop.download(port)
  check(
    laptop.report.count(it => it.ends_with(" unavailable")) == 1_000,
    "each file is passed over",
  )
}

fn main() {
  program = Env.get("PROGRAM") else panic("PROGRAM isn't set")
  port = settings.port("PORT") else panic("PORT isn't set")
  write_library()
  command = exec.any_program(program, ["--listen", "127.0.0.1:{port}", "--library", "library"])
  pairs = School.all.map(school => "{school.name}:{school.token()}")
  tokens = exec.EnvVar { name: "TOKENS", value: system.any_setting(pairs.join(",")) }
  start = exec.Start { output: :pipe, error: :inherit, settings: [tokens] }
  :started(server) = exec.start(command, start) else panic("the server didn't start")
  if Exec.stream(server, :output)?.next() is none { panic("the server didn't start") }

  var laptop = Laptop { school: :downloading }
  laptop.place_order(port)
  while laptop.report.is_empty() { laptop.download(port) }
  laptop.check_report()
  check_flood(port)
  check_hold(port)

  var waiting = Laptop { school: :waiting }
  waiting.place_order(port)
  check_all_lessons(port, "WAIT", "awaiting")
  keep_of_each(port, 1_000_000_000_000)
  check_all_lessons(port, "DONE", "deferred")
  keep_of_each(port, 1)
  check_all_lessons(port, "WAIT", "awaiting")
  check_missing_library(port)
  check_all_lessons(port, "DONE", "unavailable")
  check(exec.stop(server, :term, 10s) is :exited(0), "the server stops cleanly")
}
