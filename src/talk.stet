// Handles one call from a laptop.
import net
import server/auth_throttle
import server/config
import server/listener
import server/rules
import ./protocol
import ./state { database, State }

const max_line_size = 4_096

pub const options: listener.Options = listener.Options {
  request_read_timeout: 60s,
  shutdown_timeout: 4s,
}

pub fn handle_connection(edit connection: listener.Connection, tokens: config.Tokens) {
  token = protocol.parse_hello(connection.read_line(max_line_size)) else return
  :valid(school) = auth_throttle.verify_token_text(connection.socket, token, tokens) else return
  loop {
    connection.mark_idle()  // A shutdown doesn't wait for a connection that is between requests.
    line = connection.read_line(max_line_size)
    reply = database.change(
      rules.no_caller(),
      (state, tx) => answer(edit state, school, line, tx.now),
    ) catch e {
      return Log.line("can't save a change: {e}")
    }

    connection.send(reply)
  }
}

fn answer(edit state: State, school: Str, line: [u8], now: Moment) -> Text {
  {
    :bundle(terms) = protocol.parse(line)
    state.wallet_to_edit(school).add(terms, now)
    "OK\n"
  } catch reason {
    "ERR {reason.name}\n"
  }
}

// A last message would cost the school data, so there's none.
pub fn send_goodbye(_socket: net.Conn, _reason: listener.EndReason) {}
