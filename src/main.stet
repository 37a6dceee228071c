// lessons --listen HOST:PORT --library DIR [--data DIR]
//
// Sends a remote school the lesson files that fit in its prepaid data bundles. TOKENS holds a
// `school:token` pair for each school. README.md describes the protocol.
import cli
import net
import system
import tasks
import server/listener
import server/saved_state
import ./bundles
import ./exchange
import ./library
import ./pieces
import ./state { database }
import ./talk
import ./tokens

// Nothing else can send to a laptop, and so get around the charge.
claim never uses listener.Connection.send except [talk.answer_requests]

// Nothing else pays for a reply, and so gets around what's claimed of the payment.
claim never uses bundles.Wallet.pay except [exchange.respond]
claim never uses bundles.Wallet.pay_for_piece except [exchange.answer_next]

// Nothing else makes a piece, and so gets around what's claimed of them.
claim never uses pieces.frame except [exchange.answer_next]

data Options is cli.Cli {
  listen: net.Address,  // where laptops connect
  library: cli.File,    // the folder of lessons
  data: cli.File?,      // the folder for what the server saves (data by default)
}

fn run_listener(address: net.Address, service: talk.Service) {
  has_listened = listener.serve(
    address.host,
    address.port,
    talk.options,
    port => Console.line("listening on {address.line_with_port(port)}"),
    connection => talk.handle_connection(edit connection, service),
    talk.send_goodbye,
  )
  if not has_listened { tasks.quit(1) }
}

fn main() {
  system.private_file_modes()  // so that this machine's other users can't read what it saves
  options = cli.read<Options>("lessons")
  folder = options.library.path()
  service = talk.Service {
    tokens: tokens.from_env(),
    folder,
    library: Frozen.of(library.load(folder)),
  }

  data: Path = options.data?.path() else "data"
  with saved_state.Store = database.open_in(data, saved_state.Options {}) {
    database.upkeep().run(() => run_listener(options.listen, service))
  }
}
