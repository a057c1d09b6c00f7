// These tests run the real main on a simulated network and clock.
import tasks
import server/scenarios {
  checkpoint, close, kill, move_clock, send_sigterm, start, wait, write_bytes, write_bytes_until,
}
import ./model { PlainReport, Question, Runner }
import ./scenes { this_second, wait_for_next_second, with_server }
import ./transcripts { play }

with scenarios

// Sends text on the named connection, which stays open, and returns what arrives soon after.
fn send(connection: Str, text: Str) -> Text {
  write_bytes(connection, text, 200ms).bytes().utf8_lossy()
}

fn receive(connection: Str) -> Text { send(connection, "") }

fn broker_time() -> Int {
  send("clock", "TIME\n").trim().trim_prefix("OK ").to_int() else panic("TIME gave no time")
}

// Returns the ranking that a subscription's notices add up to.
fn ranking_from(received: Str) -> List<Text> {
  var runner = Runner.new()
  for line in received.lines() {
    if line != "OK" { runner.hear(line) }
  }

  runner.ranking()
}

test "README.md's example runs as shown" {
  play("""
    SALE stand-1 1001 north scarf 3
    SALE stand-1 1002 north cap 2
    SUB top north 600 1-2               -> OK, NOTICE top arrive:scarf:1 arrive:cap:2
    SALE stand-2 1001 north shirt-9 10  -> OK, NOTICE top depart:cap:2 arrive:shirt-9:1 move:scarf:1:2
    SALE stand-2 1002 north shirt-9 4
    VOID stand-1 1001                   -> OK, NOTICE top depart:scarf:2 arrive:cap:2
    COUNT ann 1 south mug 20
    LOW low south 600 1-5
    SALE stand-3 1001 south mug 12      -> OK, NOTICE low arrive:mug:1
    STOCK south 600 mug                 -> OK 8 12
    DELIVER ann 2 south mug 50          -> OK, NOTICE low depart:mug:1
    """)
}

// ## Stands

test "a receipt can be sent again, but not used for a different sale" {
  with_server(() => {
    expect send("stand", "SALE s1 1 north cap 2\nSALE s1 1 north cap 2\n") == "OK\nOK\n"
    expect send("stand", "SALE s1 1 {each("south cap 2", "north mug 2", "north cap 3")}\n")
      == "ERR conflict\n"
    expect send("stand", "SALE s2 1 north mug 1\n") == "OK\n"
  })
}

test "a receipt that's used with another verb is a conflict" {
  with_server(() => {
    first = each("SALE", "COUNT", "DELIVER")
    expect send("stand", "{first} s1 1 north cap 2\n") == "OK\n"
    for verb in ["SALE", "COUNT", "DELIVER"] {
      expect send("stand", "{verb} s1 1 north cap 2\n")
        == if verb == first { "OK\n" } else { "ERR conflict\n" }
    }
  })
}

test "when clients race to use a receipt, one of them gets it" {
  with_server(() => {
    replies = simulate(
      only: [],
      () => tasks.map_index(3, i => send("till-{i}", "SALE s1 1 north item-{i} 1\n")),
    )
    expect replies.sorted() == ["ERR conflict\n", "ERR conflict\n", "OK\n"]
  })
}

test "a void needs a sale from the same stand, and can be sent again" {
  with_server(() => {
    expect send("stand", "VOID s1 1\n") == "ERR unknown_sale\n"
    expect send("stand", "SALE s1 1 north cap 2\nVOID s2 1\n") == "OK\nERR unknown_sale\n"
    expect send("reconnected", "VOID s1 1\nVOID s1 1\n") == "OK\nOK\n"
    expect send("stand", "SALE s1 1 north mug 1\n") == "ERR conflict\n"
  })
}

test "when tills race to void parts of a sale, the largest total holds" {
  with_server(() => {
    _ = send("stand", "SALE s1 1 north cap 12\nSALE s1 2 north mug 6\n")
    heard = send("ann", "SUB top north 600 1-2\n")
    scripts = [
      "VOID s1 1 1\nVOID s1 1 7\n",
      "VOID s1 1 7\nVOID s1 1 2\n",
      "VOID s1 1 2\nVOID s1 1 1\n",
    ]
    replies = simulate(only: [], () => tasks.map_index(3, i => send("till-{i}", scripts[i])))
    expect replies.all(reply => reply == "OK\nOK\n")
    expect send("stand", "STOCK north 600 cap\n") == "OK - 5\n"
    expect ranking_from(heard + receive("ann")) == ["1 mug", "2 cap"]
  })
}

test "when a count races a delivery, it's either from before the delivery or refused" {
  with_server(() => {
    wait_for_next_second()
    scripts = ["DELIVER a 1 east hat 50\n", "COUNT b 1 east hat 7\n"]
    replies = simulate(only: [], () => tasks.map_index(2, i => send("stand-{i}", scripts[i])))
    expect replies[0] == "OK\n"
    expect send("ann", "STOCK east 600 hat\n")
      == if replies[1] == "OK\n" { "OK 57 0\n" } else { "OK - 0\n" }
    expect replies[1] is "OK\n" | "ERR just_delivered\n"
  })
}

test "a stand can say when a sale happened, within reason" {
  with_server(() => {
    now = broker_time()
    expect send("stand", "SALE s1 1 north cap 1 {now - 3600}\n") == "OK\n"
    expect send("stand", "SALE s1 2 north cap 1 {now - 7 * 3600}\n") == "ERR too_old\n"
    expect send("stand", "SALE s1 3 north cap 1 {now + 3600}\n") == "ERR in_the_future\n"
  })
}

// ## Runners

test "after a goal, a shirt takes the lead, and each runner hears only of its own places" {
  with_server(() => {
    _ = send("stand", "SALE s1 1 north scarf 3\nSALE s1 2 north cap 2\nSALE s9 1 south mug 50\n")
    expect send("ann", "SUB top north 600 1-2\n") == "OK\nNOTICE top arrive:scarf:1 arrive:cap:2\n"
    expect send("bo", "SUB best * 600 1-1\n") == "OK\nNOTICE best arrive:mug:1\n"
    expect send("cy", "SUB next north 600 3-5\n") == "OK\n"

    _ = send("stand", "SALE s1 3 north shirt-9 10\n")
    expect receive("ann") == "NOTICE top depart:cap:2 arrive:shirt-9:1 move:scarf:1:2\n"
    expect receive("bo") == ""
    expect receive("cy") == "NOTICE next arrive:cap:3\n"

    _ = send("stand", "SALE s1 4 north shirt-9 1\n")
    expect receive("ann") == "" and receive("bo") == "" and receive("cy") == ""

    _ = send("stand", "VOID s1 3\n")
    expect receive("ann") == "NOTICE top depart:shirt-9:1 move:scarf:2:1 arrive:cap:2\n"
    expect receive("cy") == "NOTICE next depart:cap:3 arrive:shirt-9:3\n"
  })
}

test "counts, deliveries and their voids leave the best sellers alone" {
  with_server(() => {
    _ = send("stand", "SALE s1 1 north cap 2\nCOUNT s1 2 north pin 9\nDELIVER s1 3 north hat 9\n")
    expect send("ann", "SUB top north 600 1-5\n") == "OK\nNOTICE top arrive:cap:1\n"
    expect send("ann", "COUNT s1 4 north cap 0\nDELIVER s1 5 north mug 9\nVOID s1 2\nVOID s1 5\n")
      == "OK\n".repeat(4)
  })
}

test "time alone brings a notice, in the second that a sale leaves the window" {
  with_server(() => {
    sold_at = broker_time()
    _ = send("stand", "SALE s1 1 north cap 1 {sold_at}\n")
    expect send("ann", "SUB top north 10 1-5\n") == "OK\nNOTICE top arrive:cap:1\n"
    expect write_bytes("ann", "", 20s).bytes() == "NOTICE top depart:cap:1\n"
    expect broker_time() == sold_at + 10
  })
}

test "a subscription's name belongs to its connection, until it unsubscribes" {
  with_server(() => {
    expect send("ann", "SUB top north 60 1-5\nSUB top * 60 1-5\n") == "OK\nERR name_in_use\n"
    expect send("bo", "UNSUB top\nSUB top north 60 1-5\n") == "ERR unknown_subscription\nOK\n"
    expect send("ann", "UNSUB top\n") == "OK\n"

    _ = send("stand", "SALE s1 1 north cap 1\n")
    expect receive("ann") == ""
    expect receive("bo") == "NOTICE top arrive:cap:1\n"
    expect send("ann", "SUB top * 60 1-5\n") == "OK\nNOTICE top arrive:cap:1\n"
  })
}

test "a runner that only listens stays connected, but a silent stand doesn't" {
  with_server(() => {
    _ = send("ann", "SUB top north 60 1-5\n")
    _ = send("stand", "TIME\n")
    wait(2h)
    expect receive("stand") == "BYE idle\n"

    _ = send("another stand", "SALE s1 1 north cap 1\n")
    expect receive("ann") == "NOTICE top arrive:cap:1\n"
  })
}

test "whatever the order of stands and runners, each runner ends up with the same ranking" {
  with_server(() => {
    scripts = [
      "SUB top north 600 1-2\n",
      "SUB top north 600 1-2\nUNSUB top\n",
      "SALE s1 1 north cap 5\nSALE s1 2 north pin 2\nVOID s1 1\n",
      "SALE s2 1 north mug 2\nSALE s2 2 north cap 1\n",
      "SALE s2 1 north mug 2\nSUB top north 600 1-2\n",
    ]
    heard = simulate(only: [], () => tasks.map_index(5, i => send("client-{i}", scripts[i])))
    for i in [0, 4] {
      expect ranking_from(heard[i] + receive("client-{i}")) == ["1 mug", "2 pin"]
    }
  })
}

test "whatever the order of counts, deliveries and sales, runners see the same items run out" {
  with_server(() => {
    now = broker_time()
    scripts = [
      "LOW low north 600 1-5\n",
      "COUNT a 1 north cap 9 {now - 50}\nCOUNT a 2 north mug 0 {now - 9}\nVOID a 2\n",
      "COUNT b 1 north cap 1 {now - 90}\nCOUNT b 2 north mug 2 {now - 90}\n",
      "SALE s 1 north cap 7 {now - 50}\nSALE s 2 north mug 5 {now - 20}\n",
      "DELIVER c 1 north mug 4 {now - 30}\nDELIVER c 2 north cap 50 {now - 51}\n",
      "SALE s 1 north cap 7 {now - 50}\nLOW low north 600 1-5\n",
    ]
    heard = simulate(only: [], () => tasks.map_index(6, i => send("client-{i}", scripts[i])))
    for i in [0, 5] {
      expect ranking_from(heard[i] + receive("client-{i}")) == ["1 mug", "2 cap"]
    }
  })
}

test "a runner that pauses gets a notice for each change, while its socket has room" {
  with_server(() => {
    _ = send("ann", "SUB top north 600 1-1\n")
    for n in 1..=50 {
      expect send("stand", "SALE s1 {n} north item-{n} {n}\n") == "OK\n"
    }

    backlog = receive("ann")
    expect backlog.count("NOTICE") == 50
    expect ranking_from(backlog) == ["1 item-50"]
  })
}

test "a runner that stops reading holds up nobody, and catches up when it reads again" {
  with_server(() => {
    _ = send("slow", "SUB top north 600 1-100\n")
    var heard = send("quick", "SUB top north 600 1-1\n"), sales = List<PlainReport>()
    now = broker_time()

    // Each sale moves every item, so the slow runner's socket soon fills.
    for n in 1..=80 {
      item = "{n}".pad_start(60, 'x')
      expect send("stand", "SALE s1 {n} north {item} {n}\n") == "OK\n"
      sales.push(PlainReport { receipt: "{n}", zone: "north", item, quantity: n, time: now })
    }

    heard += receive("quick")
    expect heard.count("NOTICE") == 80

    backlog = receive("slow")
    expect backlog.count("NOTICE") < 80
    question = Question { zone: "north", window: 600, first: 1, last: 100 }
    expect ranking_from(backlog) == model.fresh_count(sales, question, now)
  })
}

test "rankings follow the clock when it's set forward or back" {
  with_server(() => {
    _ = send("ann", "SUB top north 600 1-5\nSALE s1 1 north cap 1\n")
    move_clock(1h)
    wait(1s)
    expect receive("ann") == "NOTICE top depart:cap:1\n"

    move_clock(-1h)
    wait(1s)
    expect receive("ann") == "NOTICE top arrive:cap:1\n"
  })
}

// To the broker, being held up for a while looks the same as a clock that's set forward.
test "a sale that's made just after the broker was held up counts for its whole window" {
  with_server(() => {
    _ = send("ann", "SUB top north 60 1-5\n")
    wait_for_next_second()
    move_clock(2m)
    stand_time: Text = each("", " {this_second()}")
    expect send("stand", "SALE s1 1 north cap 1{stand_time}\n") == "OK\n"
    wait(58s)
    expect receive("ann") == "NOTICE top arrive:cap:1\n"
    wait(2s)
    expect receive("ann") == "NOTICE top depart:cap:1\n"
  })
}

test "stands can refill a restarted broker by sending everything again" {
  with_server(() => {
    now = broker_time()
    log = "SALE s1 1 north cap 9 {now - 99}\nSALE s1 2 north mug 1 {now}\n"
      + "SALE s1 3 north pin 5 {now}\nVOID s1 3\n"
    _ = send("stand", log)
    kill()
    start([])

    expect send("stand again", log + log) == "OK\n".repeat(8)
    expect send("ann", "SUB top north 60 1-5\n") == "OK\nNOTICE top arrive:mug:1\n"
  })
}

test "a refill that's sent twice leaves a partly voided sale as it was" {
  with_server(() => {
    log = "SALE s1 1 north cap 12 {broker_time() - 99}\nVOID s1 1 1\nVOID s1 1 3\n"
    stock = "STOCK north 600 cap\n"
    expect send("stand", log + stock) == "OK\n".repeat(3) + "OK - 9\n"
    kill()
    start([])

    expect send("stand again", log + log + stock) == "OK\n".repeat(6) + "OK - 9\n"
  })
}

// ## Connections

// Eight clients take 32 rankings each, in a zone of their own.
fn take_every_ranking() {
  for client in 0..8 {
    lines = List.filled_by(32, n => "SUB n{n} zone-{client} {600 + n} 1-100\n")
    expect send("client-{client}", lines.join("")) == "OK\n".repeat(32)
  }
}

test "subscriptions and rankings have quotas, and a client that leaves gives its share back" {
  with_server(() => {
    take_every_ranking()
    expect send("client-0", "SUB more zone-0 1 1-5\n") == "ERR too_many_subscriptions\n"
    expect send("ann", "SUB top north 60 1-5\n") == "ERR too_many_rankings\n"
    close("client-0")
    wait(1s)
    expect send("ann", "SUB top north 60 1-5\n") == "OK\n"
  })
}

test "LOW shares those quotas with SUB, and STOCK needs no room" {
  with_server(() => {
    take_every_ranking()
    expect send("client-0", "LOW more zone-0 600 1-5\n") == "ERR too_many_subscriptions\n"
    expect send("ann", "LOW low zone-0 600 1-5\n") == "ERR too_many_rankings\n"
    expect send("client-0", "STOCK north 60 cap\nUNSUB n1\n") == "OK - 0\nOK\n"

    // However many follow it, it's one ranking, until the last of them leaves.
    for runner in ["ann", "bo"] { expect send(runner, "LOW low zone-0 600 1-5\n") == "OK\n" }
    close("ann")
    wait(1s)
    expect send("cy", "SUB top north 60 1-5\n") == "ERR too_many_rankings\n"
    expect send("bo", "UNSUB low\n") == "OK\n"
    expect send("cy", "SUB top north 60 1-5\n") == "OK\n"
  })
}

test "when others have taken every ranking, a runner can still share one, and keep it" {
  with_server(() => {
    take_every_ranking()
    expect send("ann", "SUB top zone-0 600 1-1\n") == "OK\n"
    for client in 0..8 { close("client-{client}") }

    expect send("stand", "SALE s1 1 zone-0 cap 1\n") == "OK\n"
    expect receive("ann") == "NOTICE top arrive:cap:1\n"
  })
}

// Fills the socket of client-0, which has to have taken its rankings.
fn flood_the_first_client() {
  lines = List.filled_by(100, n => "SALE s1 {n} zone-0 {"{n}".pad_start(60, 'x')} 1\n")
  expect send("stand", lines.join("")) == "OK\n".repeat(100)
}

test "a runner that hasn't read for a minute is dropped, and its rankings are given back" {
  with_server(() => {
    take_every_ranking()
    flood_the_first_client()
    wait(58s)
    expect send("ann", "SUB top north 60 1-5\n") == "ERR too_many_rankings\n"

    wait(3s)
    lines = List.filled_by(33, n => "SUB n{n} north {n + 1} 1-5\n")
    expect send("ann", lines[..32].join("")) == "OK\n".repeat(32)
    expect send("bo", lines[32]) == "ERR too_many_rankings\n"
    expect write_bytes_until("client-0", "", 1s, _ => false).is_closed()

    // The others were sent nothing in that minute, so they had nothing to read.
    _ = send("stand", "SALE s2 1 zone-1 cap 1\n")
    expect receive("client-1").count("arrive:cap:1\n") == 32
  })
}

test "a runner that reads again within a minute stays, and has lost nothing" {
  with_server(() => {
    take_every_ranking()
    flood_the_first_client()
    wait(58s)
    backlog = receive("client-0")
    for n in 0..32 {
      notices = backlog.lines().filter(line => line.starts_with("NOTICE n{n} "))
      expect ranking_from(notices.join("\n")).size == 100
    }

    wait(2m)
    expect send("client-0", "UNSUB n0\n") == "OK\n"
  })
}

test "a sale that's cut off by a dropped connection isn't counted" {
  with_server(() => {
    _ = send("stand", "SALE s1 1 north cap 1")
    close("stand")
    wait(1s)
    expect send("stand", "SALE s1 1 north cap 12\n") == "OK\n"
  })
}

test "bad arguments are refused, and anything that isn't a command closes the connection" {
  with_server(() => {
    expect send("stand", "SALE s1 1 north cap 0\nSALE s1 1 north cap 1\r\n")
      == "ERR bad_arguments\nOK\n"

    reply = write_bytes("stand", "HELLO\nSALE s1 2 north cap 1\n", 1s)
    expect reply.bytes() == "ERR unknown_command\n" and reply.is_closed()
  })
}

test "a line that's too long closes the connection" {
  with_server(() => {
    reply = write_bytes("stand", "SALE {"x".repeat(600)}\n", 1s)
    expect reply.bytes() == "BYE line_too_long\n" and reply.is_closed()
  })
}

test "a line can have 512 bytes, and no more" {
  with_server(() => {
    ending = each("\n", "\r\n")
    expect send("stand", "VOID s1 1".pad_end(512) + ending) == "ERR unknown_sale\n"
    expect send("stand", "VOID s1 1".pad_end(513) + ending) == "BYE line_too_long\n"
  })
}

test "a runner that's in the middle of a line still hears its notices" {
  with_server(() => {
    expect send("ann", "SUB top north 60 1-5\nSALE s2 1 nor") == "OK\n"
    _ = send("stand", "SALE s1 1 north cap 2\n")
    expect receive("ann") == "NOTICE top arrive:cap:1\n"
    expect send("ann", "th mug 1\n") == "OK\nNOTICE top arrive:mug:2\n"
  })
}

test "a runner that stalls in the middle of a line is dropped, though it's still sent notices" {
  with_server(() => {
    _ = send("ann", "SUB top north 10 1-5\nSALE s1 1 north cap 1\nTIM")
    reply = write_bytes_until("ann", "", 31s, _ => false)
    expect reply.bytes() == "NOTICE top depart:cap:1\nBYE idle\n" and reply.is_closed()
  })
}

test "a client that stalls in the middle of a line is dropped" {
  with_server(() => {
    reply = write_bytes_until("stand", "SALE s1 1", 40s, _ => false)
    expect reply.bytes() == "BYE idle\n" and reply.is_closed()
  })
}

test "a shutdown says goodbye, and doesn't wait for an idle client" {
  with_server(() => {
    expect send("stand", "SALE s1 1 north cap 1\n") == "OK\n"
    since = checkpoint()
    send_sigterm()
    expect since.exit_codes() == [0]
    expect checkpoint().at - since.at < 1000
    expect receive("stand") == "BYE shutting_down\n"
  })
}
