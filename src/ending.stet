// What's still moving on a socket when a reply or a call ends.
import net
import tasks
import server/listener

const read_size = 64 << 10

// More than the system buffers for a socket, so that only a flood reaches it.
const max_buffered = 64 << 20

// A laptop is heard out until it's quiet for this long, or for `max_linger` in all.
const max_pause = 2s
const max_linger = 8s

// Returns whether all that was written has arrived by the deadline.
pub fn wait_for_delivery(socket: net.ConnId, deadline: Moment) -> Bool {
  claim result == (last Net.unacked_bytes(socket) returned 0)

  while Net.unacked_bytes(socket) > 0 {
    now = Clock.now()
    if now >= deadline or tasks.sleep(min(deadline - now, 10ms)) is not :woke { return false }
  }

  true
}

// Discards what has arrived, without waiting. Returns its size.
pub fn discard_input(socket: net.ConnId) -> Size {
  var size = 0, bytes = List<u8>()
  while size < max_buffered {
    :ok(count) = Net.read_some(socket, edit bytes, read_size) else break
    if count == 0 { break }
    size += count
    bytes.clear()
  }

  size
}

// Discards what arrives until the laptop hangs up too, and returns its size. Closing sooner would
// reset the connection, and the laptop could lose a reply that it hasn't read yet.
pub fn hear_out(socket: net.ConnId) -> Size {
  var size = 0, bytes = List<u8>()
  give_up_at = Clock.monotonic() + max_linger
  while not listener.is_draining() and Clock.monotonic() < give_up_at {
    :ok(count) =
      tasks.limit_waits(max_pause, () => Net.read(socket, edit bytes, read_size)) else break
    size += count
    bytes.clear()
  }

  size + discard_input(socket)
}
