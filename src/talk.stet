// Handles one call from a laptop. A reply is sent only once its cost is safely on disk, so a crash
// can lose a reply that was paid for, but can't send one that wasn't.
import net
import tasks
import unicode
import server/auth_throttle
import server/config
import server/listener
import server/rules
import ./bundles { Paid }
import ./ending
import ./exchange { Arrival, Outcome }
import ./findings { Findings, Reading }
import ./library { Library }
import ./protocol { Request }
import ./state { database }
import ./wire

const max_line_size = 4_096

// Requests that are sent ahead are read up to this size, which holds the largest school's bundles
// and rankings.
const max_read_ahead = 96 << 10

// A reply that has less time than this left, as after a slow save, isn't sent.
const min_delivery_time = wire.delivery_time / 2

// A reply is held for this long at most. It's tried again at each interval, since another call may
// change the bundles at any time.
const max_hold = 3m
const hold_interval = 250ms

// A call's last charge is tried this many times, to outlast a brief failure of the disk.
const max_charge_tries = 5

pub const options: listener.Options = listener.Options {
  request_read_timeout: 60s,
  shutdown_timeout: 4s,
  memory_per_connection: 256 << 10,
}

// What every call shares.
pub data Service { tokens: config.Tokens, folder: Path, library: Frozen<Library> }

type Call {
  school: Text,
  read_cost: Size,         // for opening the call, and for the input that has been read
  waiting_cost: Size = 0,  // for the input that's waiting in the buffer
  charged: Size = 0,       // how much of those two is settled
  deadline: Moment,        // when the time is up for the last reply to arrive
  has_dropped_input: Bool = false,
  findings: Findings = Findings(),
}

fn Call.unpaid(self) -> Size { @read_cost + @waiting_cost - @charged }

spec fn is_signed_in(school: Str) -> Bool {
  any auth_throttle.verify_token_text(_, _, _) returned :valid(owner) { owner == school }
}

pub fn handle_connection(edit connection: listener.Connection, service: Service) {
  // A read writes only what `send` has held back.
  claim never uses Net.write except [answer_requests, listener.Connection.read_line]

  // **Signing in.** A call acts for the school whose token it gave, and charges no other.
  claim before try_answer(_, _, arrival) { is_signed_in(arrival.school) }
  claim before charge_for_input(call) { is_signed_in(call.school) }

  // **Late replies.** The socket is always closed here, and that's a reset unless all that was sent
  // has arrived. After a clean close, the system would go on trying to send the last reply, perhaps
  // when its bundle is no longer valid.
  claim before listener.Connection.send(_, _) { Net.reset_on_close called }
  claim Net.reset_on_close never called or Net.close called
  claim before Net.shutdown(_) { last ending.wait_for_delivery(_, _) returned true }
  claim before ending.wait_for_delivery(_, deadline) {
    if last save_answer(_, _, _, _) returned some(paid) { deadline == paid.deadline }
  }

  hello = connection.read_line(max_line_size)
  token = protocol.parse_hello(hello) else return
  :valid(school) =
    auth_throttle.verify_token_text(connection.socket, token, service.tokens) else return

  Net.reset_on_close(connection.socket)  // so that the system stops sending if the server dies
  var call = Call {
    school,
    read_cost: wire.call_cost + line_cost(hello),
    deadline: Clock.now() + wire.delivery_time,
  }

  var is_aborted = false
  answer_requests(edit connection, service, edit call) catch e {
    match e {
      listener.EndReason(reason) => is_aborted = reason is :aborted
      else => Log.line("a call from {school} has failed: {e}")
    }
  }

  call.waiting_cost = wire.cost(connection.buffered_size())
  hang_up(connection.socket, edit call, is_aborted)
}

fn answer_requests(edit connection: listener.Connection, service: Service, edit call: Call) {
  // What's sent is the reply whose payment has just been saved, and each payment is used once.
  claim before listener.Connection.send(_, bytes) {
    last save_answer(_, _, _, _) returned some(paid) and paid.bytes == bytes
  }

  claim before listener.Connection.send(_, _) {
    listener.Connection.send.calls.size < save_answer.calls.size
  }

  // **One at a time.** Nothing more is paid for until the last reply has arrived.
  claim before save_answer(_, _, _, _) {
    last ending.wait_for_delivery(_, _) returned true
      and save_answer.calls.size < ending.wait_for_delivery.calls.size
  }

  reading = exchange.first_reading(database.state(), service.library, call.school)
  read_files(service.folder, edit call.findings, reading)
  call.deadline = Clock.now() + wire.delivery_time

  loop {
    connection.mark_idle()  // A shutdown doesn't wait for a connection that is between requests.
    line =
      tasks.limit_waits(call.deadline - Clock.now(), () => read_request(edit connection, edit call))
    request = protocol.parse(line)
    call.read_cost += line_cost(line)

    // Only a laptop that sends requests ahead waits here. Otherwise each one would put off the
    // deadline of a reply that's still on its way.
    if Net.unacked_bytes(connection.socket) > 0 {
      read_ahead(edit connection, edit call)
      charge_for_input(edit call)
    }

    if not ending.wait_for_delivery(connection.socket, call.deadline) { return }
    read_ahead(edit connection, edit call)
    paid = save_answer(edit connection, service, edit call, request) else return
    call.deadline = paid.deadline
    deliver(edit connection, paid)

    // The caller may be speaking another protocol, or its later lines may have a gap. Either way,
    // they mustn't run as commands.
    if request is :invalid(:command) or call.has_dropped_input { return }
  }
}

// The carrier has already counted what has arrived. So that's charged before any wait for more, or
// another call could spend it again, or a crash could forget it.
fn read_request(edit connection: listener.Connection, edit call: Call) -> List<u8> {
  while not connection.buffered().has('\n')
      and connection.buffered_size() <= line_limit(connection.buffered()) {
    call.waiting_cost = wire.cost(connection.buffered_size())
    charge_for_input(edit call)
    connection.fill_buffer()
  }

  connection.read_line(line_limit(connection.buffered()))
}

// How long the first line of this input may be. It's measured with its accents joined, as names
// are.
fn line_limit(input: [u8]) -> Size {
  line = input.cut('\n').0
  if line.size <= max_line_size or unicode.nfc(line.utf8_lossy()).size > max_line_size {
    return max_line_size
  }

  line.size
}

// Counts what has arrived behind the current request, without waiting.
fn read_ahead(edit connection: listener.Connection, edit call: Call) {
  while connection.buffered_size() < max_read_ahead and Net.peek(connection.socket) is :has_input {
    connection.fill_buffer() catch :closed { break }
  }

  call.waiting_cost = wire.cost(connection.buffered_size())
}

fn line_cost(line: [u8]) -> Size { wire.cost(line.size + "\r\n".size) }

// Carries out the request, and pays for its reply as soon as that can go.
//
// A change can't read a file. So the first try only finds out which piece is next, or which ones
// wait, and the second chooses again and pays. It takes more if a file has to be cleared or passed
// over, or another call changes the choice meanwhile.
fn save_answer(
  edit connection: listener.Connection,
  service: Service,
  edit call: Call,
  request: Request,
) -> Paid? {
  give_up_at = Clock.monotonic() + max_hold
  var arrival = Arrival { school: call.school, request, cost: call.unpaid() }
  call.findings.begin_request()
  loop {
    outcome = try_answer(service.library, call.findings, arrival)

    // If the save fails, this is still owed.
    if outcome is not :must_read(_) { call.charged += arrival.cost }
    match outcome {
      :reply(paid) => return paid
      :silence => return none
      :must_read(reading) => read_files(service.folder, edit call.findings, reading)
      :hold(rest) => {
        if not hold(edit connection, edit call) or Clock.monotonic() >= give_up_at { return none }
        arrival.request = rest
        arrival.cost = call.unpaid()
        call.findings.forget_rechecks()
      }
    }
  }
}

fn try_answer(lessons: Frozen<Library>, findings: Findings, arrival: Arrival) -> Outcome {
  database.change(rules.no_caller(), (state, tx) => {
    outcome = exchange.answer(edit state, lessons, findings, arrival, tx.now)
    has_no_news = arrival.cost == 0 and outcome is :hold(rest) and rest == arrival.request
    if outcome is :must_read(_) or has_no_news { tx.rollback() }
    outcome
  })
}

// Waits for one interval, and counts what has arrived. Returns false if the call should end.
fn hold(edit connection: listener.Connection, edit call: Call) -> Bool {
  if tasks.sleep(hold_interval) is not :woke or listener.is_draining() { return false }
  read_ahead(edit connection, edit call)

  // What there's no room for has to be charged before the reply too.
  if connection.buffered_size() >= max_read_ahead {
    dropped = ending.discard_input(connection.socket)
    call.read_cost += wire.cost(dropped)
    if dropped > 0 { call.has_dropped_input = true }
  }

  Net.peek(connection.socket) is not :broken
}

fn read_files(folder: Path, edit findings: Findings, reading: Reading) {
  // These may go through the whole library, so they let other calls run, and stop for a shutdown.
  is_long = reading is :at_sign_in(_) | :before_choosing(_)
  findings.carry_out(reading, piece => {
    if is_long and not tasks.yield_now() { fail listener.EndReason.aborted }
    library.read_piece(folder, piece.file, piece.index) catch e {
      Log.line("can't send a lesson until its file is restored, or the server is restarted: {e}")
      return none
    }
  })
}

fn deliver(edit connection: listener.Connection, paid: Paid) {
  time_left = paid.deadline - Clock.now()
  if time_left < min_delivery_time { fail listener.EndReason.aborted }
  tasks.limit_waits(time_left, () => {
    connection.send(paid.bytes)
    connection.flush()
  })
}

// Closes the socket, and charges for all that arrived until then. Left to the listener, that would
// be read and thrown away for free.
fn hang_up(socket: net.ConnId, edit call: Call, is_aborted: Bool) {
  if not is_aborted and ending.wait_for_delivery(socket, call.deadline) {
    Net.shutdown(socket)

    // The laptop may call again at once, so this doesn't wait for the rest.
    call.read_cost += wire.cost(ending.discard_input(socket))
    charge_for_unanswered(edit call)
    call.read_cost += wire.cost(ending.hear_out(socket))
  } else {
    call.read_cost += wire.cost(ending.discard_input(socket))
  }

  // Without a shutdown this is a reset, which drops a reply that's still on its way.
  Net.close(socket)
  for _ in 0..max_charge_tries {
    charge_for_unanswered(edit call)
    if call.unpaid() == 0 or tasks.sleep(2s) is not :woke { break }
  }
}

// What the valid bundles can't cover stays unpaid, since the next request may add a bundle.
fn charge_for_input(edit call: Call) {
  cost = call.unpaid()
  if cost == 0 { return }
  call.charged += database.change(
    rules.no_caller(),
    (state, tx) => state.edit_wallet(call.school, wallet => wallet.absorb(cost, tx.now)),
  )
}

// Charges a call that has ended, even in a shutdown. It leaves nothing unpaid unless the save
// fails.
fn charge_for_unanswered(edit call: Call) {
  tasks.uncanceled(5s, () => charge_for_input(edit call)) catch e {
    Log.line("can't charge {call.school} for a broken call: {e}")
    if e.had_no_effect() { return }
  }

  call.charged += call.unpaid()
}

// A last message would cost the school data, so there's none.
pub fn send_goodbye(_socket: net.Conn, _reason: listener.EndReason) uses nothing {}
