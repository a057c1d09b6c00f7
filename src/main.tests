// These tests run the real main on a simulated network and clock.
import tasks
import server/scenarios { checkpoint, send_sigterm, write_bytes, write_bytes_until }

with scenarios

fn with_server(scenario: fn()) {
  scenarios.run(main, settings: ["--listen", "127.0.0.1:8090"], scenario)
}

// Sends text on the named connection, which stays open, and returns what arrives soon after.
fn send(connection: Str, text: Str) -> Text {
  write_bytes(connection, text, 200ms).bytes().utf8_lossy()
}

fn receive(connection: Str) -> Text { send(connection, "") }

fn broker_time() -> Int {
  send("clock", "TIME\n").trim().trim_prefix("OK ").to_int() else panic("TIME gave no time")
}

// ## Stands

test "a receipt can be sent again, but not used for a different sale" {
  with_server(() => {
    expect send("stand", "SALE s1 1 north cap 2\nSALE s1 1 north cap 2\n") == "OK\nOK\n"
    expect send("stand", "SALE s1 1 {each("south cap 2", "north mug 2", "north cap 3")}\n")
      == "ERR conflict\n"
    expect send("stand", "SALE s2 1 north mug 1\n") == "OK\n"
  })
}

test "when clients race to use a receipt, one of them gets it" {
  with_server(() => {
    replies = simulate(
      only: [],
      () => tasks.map_index(3, i => send("till-{i}", "SALE s1 1 north item-{i} 1\n")),
    )
    expect replies.sorted() == ["ERR conflict\n", "ERR conflict\n", "OK\n"]
  })
}

test "a void needs a sale from the same stand, and can be sent again" {
  with_server(() => {
    expect send("stand", "VOID s1 1\n") == "ERR unknown_sale\n"
    expect send("stand", "SALE s1 1 north cap 2\nVOID s2 1\n") == "OK\nERR unknown_sale\n"
    expect send("reconnected", "VOID s1 1\nVOID s1 1\n") == "OK\nOK\n"
    expect send("stand", "SALE s1 1 north mug 1\n") == "ERR conflict\n"
  })
}

test "a stand can say when a sale happened, within reason" {
  with_server(() => {
    now = broker_time()
    expect send("stand", "SALE s1 1 north cap 1 {now - 3600}\n") == "OK\n"
    expect send("stand", "SALE s1 2 north cap 1 {now - 7 * 3600}\n") == "ERR too_old\n"
    expect send("stand", "SALE s1 3 north cap 1 {now + 3600}\n") == "ERR in_the_future\n"
  })
}

// ## Connections

test "bad arguments are refused, and anything that isn't a command closes the connection" {
  with_server(() => {
    expect send("stand", "SALE s1 1 north cap 0\nSALE s1 1 north cap 1\r\n")
      == "ERR bad_arguments\nOK\n"

    reply = write_bytes("stand", "HELLO\nSALE s1 2 north cap 1\n", 1s)
    expect reply.bytes() == "ERR unknown_command\n" and reply.is_closed()
  })
}

test "a line that's too long closes the connection" {
  with_server(() => {
    reply = write_bytes("stand", "SALE {"x".repeat(600)}\n", 1s)
    expect reply.bytes() == "BYE line_too_long\n" and reply.is_closed()
  })
}

test "a client that stalls in the middle of a line is dropped" {
  with_server(() => {
    reply = write_bytes_until("stand", "SALE s1 1", 40s, _ => false)
    expect reply.bytes() == "BYE idle\n" and reply.is_closed()
  })
}

test "a shutdown says goodbye, and doesn't wait for an idle client" {
  with_server(() => {
    expect send("stand", "SALE s1 1 north cap 1\n") == "OK\n"
    since = checkpoint()
    send_sigterm()
    expect since.exit_codes() == [0]
    expect checkpoint().at - since.at < 1000
    expect receive("stand") == "BYE shutting_down\n"
  })
}
