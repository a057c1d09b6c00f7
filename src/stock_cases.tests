// The owner's cases for stock, each on a fresh broker and one connection. T is the broker's time as
// a case begins. A line with no arrow gets OK and no notice.
import server/scenarios { checkpoint, wait, write_bytes }
import ./main

with scenarios

fn play(script: Str) {
  scenarios.run(main.main, settings: ["--listen", "127.0.0.1:8090"], () => {
    wait(Duration.from_ms(1010 - checkpoint().at % 1000))
    start = checkpoint().at / 1000
    for line in script.lines() {
      (command, answers) = line.cut_text("->")
      var sent = ""
      if command.strip_prefix("at ") is some(time) {
        wait(Duration.from_ms(time_of(time.trim(), start) * 1000 + 10 - checkpoint().at))
      } else {
        words = command.words().map(word => dated(word, start))
        sent = "{words.join(" ")}\n"
      }

      expected = (answers else "OK").split(',').map(answer => "{answer.trim()}\n").join("")
      expect write_bytes("client", sent, 20ms).bytes().utf8_lossy() == expected
    }
  })
}

fn dated(word: Str, start: Int) -> Text {
  if word.starts_with("T") { "{time_of(word, start)}" } else { word }
}

fn time_of(word: Str, start: Int) -> Int {
  if word == "T" {
    start
  } else {
    start + (word[1..].to_int() else panic("{word} isn't a time"))
  }
}

test "lines from before the count, from its own second, and from another zone" {
  play("""
    COUNT ann 1 north cap 10 T-100
    SALE s 1 north cap 4 T-101
    SALE s 2 north cap 3 T-100
    DELIVER ann 2 north cap 20 T-150
    SALE s 3 south cap 5 T-50
    DELIVER ann 3 south cap 9 T-60
    STOCK north 600 cap               -> OK 7 7
    VOID s 1
    STOCK north 600 cap               -> OK 7 3
    VOID s 2
    STOCK north 600 cap               -> OK 10 0
    STOCK south 600 cap               -> OK - 5
    STOCK north 600 hat               -> OK - 0
    """)
}

test "several counts, out of order, voided one by one" {
  play("""
    COUNT bob 1 north cap 28 T-200
    COUNT ann 2 north cap 30 T-200
    COUNT ann 1 north cap 50 T-300
    SALE s 1 north cap 5 T-250
    STOCK north 600 cap               -> OK 28 5
    VOID bob 1
    STOCK north 600 cap               -> OK 30 5
    VOID ann 2
    STOCK north 600 cap               -> OK 45 5
    STOCK north 60 cap                -> OK 45 0
    VOID ann 1
    STOCK north 600 cap               -> OK - 5
    """)
}
