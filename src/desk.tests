// Helpers that drive a school's requests with no network or disk.
import ./exchange { Arrival }
import ./findings { Findings, Reading }
import ./library { File, Lesson, Library, piece_size }
import ./names { Name }
import ./protocol
import ./state { State }
import ./wire

// The server as one school sees it. Its clock starts at midnight, on 1 January 1970.
pub data Desk {
  state: State = State.new(),
  library: Library = Library(),
  now: Moment = Moment.epoch(),
  school: Text = "pampa",
  broken: Set<Text> = Set(),  // the files that can't be read
  findings: Findings = Findings(),
}

pub const next_week = "1970-01-08T00:00:00Z"

// A file's id here is its lesson's name, then e for an essential or x for an extra, then a number.
pub fn Desk.publish(edit self, name: Name, essentials: [Size], extras: [Size] = []) {
  lesson = Lesson { essentials: files("{name}-e", essentials), extras: files("{name}-x", extras) }
  @library.add(name, lesson)
}

fn files(prefix: Str, sizes: [Size]) -> List<Frozen<File>> {
  List.filled_by(sizes.size, i => Frozen.of(File {
    id: "{prefix}{i}".last_bytes(16),
    path: "{prefix}{i}",
    stored_at: "{prefix}{i}",
    size: sizes[i],
    checksums: List.filled(max(sizes[i].ceil_div(piece_size), 1), u32(0)),
  }))
}

// Returns the reply, which is empty if there's none or it's held.
pub fn Desk.ask(edit self, line: Str) -> Text {
  arrival = Arrival {
    school: @school,
    request: protocol.parse(line),
    cost: wire.cost(line.size + 2),
  }

  @findings.begin_request()
  var readings = List<Reading>()
  loop {
    var draft = copy @state
    outcome = exchange.answer(edit draft, @library, @findings, arrival, @now)
    :must_read(reading) = outcome else {
      @state = draft
      return if outcome is :reply(paid) { paid.bytes.utf8_lossy() } else { "" }
    }

    @check_is_needed(reading, readings)
    @read_files(reading)
    readings.push(reading)
  }
}

fn Desk.read_files(edit self, reading: Reading) {
  @findings.carry_out(reading, piece => {
    if @broken.has(piece.file.id) { return none }
    List.filled(piece.file.piece_length(piece.index), u8('x'))
  })
}

// Nothing is read for nothing. `earlier` has the request's readings so far.
fn Desk.check_is_needed(self, reading: Reading, earlier: [Reading]) {
  match reading {
    :at_sign_in(_) => panic("a request doesn't sign in")
    :before_choosing(pieces) => for piece in pieces {
      expect not @findings.is_cleared(piece.file.id, piece.index)
    }
    :before_waiting(pieces) => {
      expect Set.of(pieces.map(it => (copy it.file.id, it.index))).size == pieces.size
      for piece in pieces {
        expect not @findings.passed_over.has(piece.file.id) and not @findings.is_rechecked(piece)
      }
    }
    :to_send(piece) => {
      expect not @findings.passed_over.has(piece.file.id)

      // The choice changes only if a file that waits has been passed over since a piece was loaded.
      expect @findings.loaded is none
        or (earlier.last_where(it => it is not :before_choosing(_))
            is some(:before_waiting(waiting))
          and waiting.any(it => @broken.has(it.file.id)))
    }
  }
}

// A piece that has arrived: its file's id, and the request that confirms it.
pub data Arrived { file: Text, confirmation: Text }

// Returns none unless the reply is a piece.
pub fn parse_piece(reply: Str) -> Arrived? {
  ["PIECE", file, index, ..] = reply.words().list()[..] else return none
  Arrived { file, confirmation: "NEXT {file} {(index.to_int() else panic("no index")) + 1}" }
}

// Confirms each piece until there are no more. Returns the file of each, and the last reply's
// heading.
pub fn Desk.download(edit self) -> Text {
  var seen = "", request = "NEXT"
  loop {
    reply = @ask(request)
    piece = parse_piece(reply) else return seen + reply.cut('\n').0
    seen.add("{piece.file} ")
    request = piece.confirmation
  }
}

// Forgets what the last call found, and reads what the server does when a call signs in.
pub fn Desk.sign_in(edit self) {
  @findings = Findings()
  @read_files(exchange.first_reading(@state, @library, @school))
}

// Begins a new call, and charges for opening it with a token of 100 bytes.
pub fn Desk.redial(edit self) {
  now = @now
  @sign_in()
  _ = @state.edit_wallet(@school, wallet => wallet.absorb(wire.call_cost + wire.cost(108), now))
}

pub fn Desk.tell(edit self, lines: [Str]) {
  for line in lines { expect @ask(line) == "OK\n" }
}

// The smallest figure under the limit for which, after that request, NEXT would get a piece of this
// lesson. It tries them on copies of the desk.
pub fn Desk.smallest_that_buys(self, lesson: Name, limit: Size, request: fn(Size) -> Text) -> Size {
  var low = 0, high = limit
  while low < high {
    figure = (low + high) / 2
    var trial = copy self
    expect trial.ask(request(figure)) == "OK\n" or trial.available() < wire.cost("OK\n".size)
    is_bought = trial.ask("NEXT").cut('\n').0.contains(" {lesson}-")
    if is_bought { high = figure } else { low = figure + 1 }
  }

  expect low < limit
  low
}

pub fn Desk.available(self) -> Size { @state.wallet(@school).available(@now) }

// The report's lines about lessons, without their first word or their numbers.
pub fn Desk.statuses(edit self) -> List<Text> {
  lines = @ask("REPORT").lines().map(line => copy line).filter(line => line.starts_with("LESSON"))
  lines.map(line => line.words().list()[1..4].join(" "))
}

// ## Generated libraries

pub type FileSize = Int where 0 <= it <= 40_000
pub type Allowance = Int where 0 <= it <= 300_000

pub data Sample { first: FileSize, second: FileSize, extra: FileSize, is_for_seniors: Bool }

// Publishes the lessons, and returns the requests that rank them.
pub fn Desk.publish_all(edit self, samples: [Sample; 4]) -> List<Text> {
  var juniors = "RANK juniors", seniors = "RANK seniors"
  for i, sample in samples {
    @publish("l{i}", [sample.first, sample.second], [sample.extra])
    if sample.is_for_seniors { seniors.add(" l{i}") } else { juniors.add(" l{i}") }
  }

  [juniors, seniors]
}

// ## Generated names

// Each letter as one character, and with its parts stored apart.
const alphabet: List<(Str, Str)> = [
  ("o", "o"),
  ("p", "p"),
  ("\u{f3}", "o\u{301}"),
  ("\u{f1}", "n\u{303}"),
  ("\u{1ec7}", "e\u{302}\u{323}"),
  ("\u{1d8}", "u\u{308}\u{301}"),
]

pub data Letter { number: Int where 0 <= it < 6, is_apart: Bool }

// Joined, it has 63 bytes at most.
pub data Word { letters: List<Letter> } where 1 <= letters.size <= 21

pub fn Word.joined(self) -> Text { @letters.map(it => alphabet[it.number].0).join("") }

pub fn Word.as_typed(self) -> Text {
  @letters
    .map(it => if it.is_apart { alphabet[it.number].1 } else { alphabet[it.number].0 })
    .join("")
}
