// Parses the laptop's lines. README.md lists the commands.
import time
import ./hours { Hours }
import ./names { Name }
import ./rejection { Rejection }
import ./validity { ByteCount, Terms }

// A RANK or a DUE names this many at most.
const max_lessons_per_request = 50

// The laptop has the first `pieces` pieces of the file with this id.
pub data Holding { file: Text, pieces: Size }

pub type Request =
  | bundle(Terms)
  | left(name: Name, bytes: ByteCount)
  | keep(name: Name, bytes: ByteCount)
  | rank(grade: Name, lessons: List<Name>)
  | due(date: Moment?, lessons: List<Name>)
  | have(Holding)
  | next(confirmed: Holding?)
  | report
  | invalid(Rejection)
  | acknowledge  // No line says this. It stands for a request that's done, but is owed its OK.

// A request that gets the same reply, and has no effect of its own.
pub fn Request.reply_only(self) -> Request {
  match self {
    :bundle(_) | :left(_, _) | :keep(_, _) | :rank(_, _) | :due(_, _) | :have(_) => :acknowledge
    :acknowledge => :acknowledge
    :next(_) => :next(none)
    :report => :report
    :invalid(reason) => :invalid(reason)
  }
}

// Returns the token in a call's first line.
pub fn parse_hello(line: [u8]) -> Text? { try (try line.utf8()).strip_prefix("HELLO ") }

pub fn parse(line: [u8]) -> Request {
  parse_command(line) catch reason { :invalid(reason) }
}

fn parse_command(line: [u8]) -> Request {
  text = line.utf8() else fail Rejection.command
  words = text.words().list()
  match words[..] {
    ["BUNDLE", name, size, expires] => :bundle(parse_terms(name, size, expires, none))
    ["BUNDLE", name, size, expires, range, zone] => {
      daily = hours.parse(range, zone) else fail Rejection.bad
      :bundle(parse_terms(name, size, expires, daily))
    }
    ["LEFT", name, bytes] => :left(parse_name(name), parse_bytes(bytes))
    ["KEEP", name, bytes] => :keep(parse_name(name), parse_bytes(bytes))
    ["RANK", grade, ..] => :rank(parse_name(grade), parse_lessons(words[2..]))
    ["DUE", "none", _, ..] => :due(none, parse_lessons(words[2..]))
    ["DUE", date, _, ..] => :due(parse_time(date), parse_lessons(words[2..]))
    ["HAVE", file, pieces] => :have(parse_holding(file, pieces))
    ["NEXT"] => :next(none)
    ["NEXT", file, pieces] => :next(parse_holding(file, pieces))
    ["REPORT"] => :report
    ["BUNDLE" | "LEFT" | "KEEP" | "RANK" | "DUE" | "HAVE" | "NEXT" | "REPORT", ..] =>
      fail Rejection.bad
    else => fail Rejection.command
  }
}

fn parse_terms(name: Str, size: Str, expires: Str, daily: Hours?) -> Terms {
  Terms {
    name: parse_name(name),
    size: parse_bytes(size),
    expires: parse_time(expires),
    hours: daily,
  }
}

fn parse_lessons(words: [Str]) -> List<Name> {
  if words.size > max_lessons_per_request { fail Rejection.bad }
  lessons = words.map(word => parse_name(word))
  if Set.of(lessons).size < lessons.size { fail Rejection.bad }
  lessons
}

fn parse_holding(file: Str, pieces: Str) -> Holding {
  Holding { file, pieces: Size.of(parse_number(pieces)) else fail Rejection.bad }
}

fn parse_time(word: Str) -> Moment { time.parse(word) else fail Rejection.bad }

fn parse_name(word: Str) -> Name { names.parse(word) else fail Rejection.bad }

fn parse_bytes(word: Str) -> ByteCount { ByteCount.of(parse_number(word)) else fail Rejection.bad }

fn parse_number(word: Str) -> Int { word.parse_digits(10) else fail Rejection.bad }

expect parse("BUNDLE week 500 1970-01-01T00:00:00-05:00")
  == :bundle(Terms { name: "week", size: 500, expires: Moment.epoch() + 5h })

expect parse("BUNDLE week {each("-1", "1000000000001", "5MB")} 2027-01-10T00:00:00Z")
  == :invalid(:bad)

expect parse(each("BUNDLE", "BUNDLE week 500 2027-01-10")) == :invalid(:bad)
expect parse(each("", "bundle", "GET / HTTP/1.1")) == :invalid(:command)
expect parse("KEEP week 1000000000000") == :keep("week", 1_000_000_000_000)
expect parse(each("KEEP", "KEEP week -1", "KEEP .week 5", "KEEP week 5 5")) == :invalid(:bad)
expect parse("RANK 3 sums maps") == :rank("3", ["sums", "maps"])
expect parse(each("RANK", "RANK 3 sums sums", "RANK 3 ../sums")) == :invalid(:bad)
expect parse("DUE 1970-01-01T08:00:00-05:00 sums") == :due(Moment.epoch() + 13h, ["sums"])
expect parse("DUE none sums maps") == :due(none, ["sums", "maps"])

expect parse(each("DUE", "DUE sums", "DUE 2040-01-02T13:00:00Z", "DUE none ../sums"))
  == :invalid(:bad)
