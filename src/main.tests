// These tests run the real main on a simulated network, disk and clock.
import time
import server/scenarios { checkpoint, power_loss, send_sigterm, start, write_bytes }

with scenarios

fn with_server(scenario: fn()) {
  tokens = "TOKENS=pampa:token-of-the-pampa-school,lago:token-of-the-lago-school"
  scenarios.run(main, settings: ["--listen", "127.0.0.1:8090", tokens], scenario)
}

// Opens a connection with that name, and signs in.
fn call(connection: Str, school: Str = "pampa") {
  expect write_bytes(connection, "HELLO token-of-the-{school}-school\n", 100ms).bytes().is_empty()
}

// Sends a request on the named connection. Returns the reply, which is empty if there wasn't one.
fn send(connection: Str, request: Str) -> Text {
  write_bytes(connection, "{request}\n", 10s).bytes().utf8_lossy().trim_end()
}

// The server's time, after that much longer.
fn time_in(wait: Duration) -> Text { time.format(Moment.from_ms(checkpoint().at) + wait) }

test "a bundle survives a power failure, and belongs to one school" {
  with_server(() => {
    expires = time_in(24h)
    call("before")
    expect send("before", "BUNDLE day 50000 {expires}") == "OK"

    power_loss()
    start([])
    call("after")
    expect send("after", "BUNDLE day 50000 {expires}") == "OK"
    expect send("after", "BUNDLE day 60000 {expires}") == "ERR exists"
    call("other", "lago")
    expect send("other", "BUNDLE day 60000 {expires}") == "OK"
  })
}

test "a caller without a token is sent nothing, and changes nothing" {
  with_server(() => {
    bundle = "BUNDLE day 50000 {time_in(24h)}\n"
    reply = write_bytes("stranger", each("HELLO wrong\n", "HELLO \n", "") + bundle, 1s)
    expect reply.bytes().is_empty() and reply.is_closed()
    call("laptop")
    expect send("laptop", "BUNDLE day 60000 {time_in(24h)}") == "OK"
  })
}

test "a shutdown doesn't wait for an idle laptop" {
  with_server(() => {
    call("laptop")
    since = checkpoint()
    send_sigterm()
    expect since.exit_codes() == [0]
    expect checkpoint().at - since.at < 1000
  })
}
