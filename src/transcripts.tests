// Plays a case as the owner writes it, on a fresh broker and one connection.
//
// Each line is a command, or `at T+5` to let the clock reach that second. T is the broker's time as
// the case begins. What comes back follows an arrow, with commas between its lines. With no arrow,
// a command gets OK, and there's no notice.
import server/scenarios { write_bytes }
import ./scenes { this_second, wait_for_next_second, wait_for_second, with_server }

pub fn play(script: Str) {
  with_server(() => {
    wait_for_next_second()
    start = this_second()
    for line in script.lines() {
      (command, answers) = line.cut_text("->")
      var sent = "", usual = "OK\n"
      if command.strip_prefix("at ") is some(time) {
        wait_for_second(time_of(time.trim(), start))
        usual = ""
      } else {
        words = command.words().map(word => dated(word, start))
        sent = "{words.join(" ")}\n"
      }

      expected = if answers is some(given) { lines_of(given) } else { usual }
      expect write_bytes("client", sent, 20ms).bytes().utf8_lossy() == expected
    }
  })
}

fn lines_of(answers: Str) -> Text {
  answers.split(',').map(answer => "{answer.trim()}\n").join("")
}

fn dated(word: Str, start: Int) -> Text {
  if word.starts_with("T") { "{time_of(word, start)}" } else { word }
}

fn time_of(word: Str, start: Int) -> Int {
  if word == "T" {
    start
  } else {
    start + (word[1..].to_int() else panic("{word} isn't a time"))
  }
}
