// The owner's cases for stock and for voiding part of a sale, each on a fresh broker and one
// connection. T is the broker's time as a case begins. With no arrow, a line brings no notice, and
// a command gets OK.
import server/scenarios { write_bytes }
import ./scenes { this_second, wait_for_next_second, wait_for_second, with_server }

with scenarios

fn play(script: Str) {
  with_server(() => {
    wait_for_next_second()
    start = this_second()
    for line in script.lines() {
      (command, answers) = line.cut_text("->")
      var sent = "", usual = "OK\n"
      if command.strip_prefix("at ") is some(time) {
        wait_for_second(time_of(time.trim(), start))
        usual = ""
      } else {
        words = command.words().map(word => dated(word, start))
        sent = "{words.join(" ")}\n"
      }

      expected = if answers is some(given) { lines_of(given) } else { usual }
      expect write_bytes("client", sent, 20ms).bytes().utf8_lossy() == expected
    }
  })
}

fn lines_of(answers: Str) -> Text {
  answers.split(',').map(answer => "{answer.trim()}\n").join("")
}

fn dated(word: Str, start: Int) -> Text {
  if word.starts_with("T") { "{time_of(word, start)}" } else { word }
}

fn time_of(word: Str, start: Int) -> Int {
  if word == "T" {
    start
  } else {
    start + (word[1..].to_int() else panic("{word} isn't a time"))
  }
}

test "a shirt runs low, and is restocked" {
  play("""
    COUNT ann 1 north shirt 20 T-300
    COUNT ann 2 north cap 100 T-300
    SALE s 1 north cap 30 T-200
    LOW low north 600 1-5
    SALE s 2 north shirt 9 T-100
    SALE s 3 north shirt 1 T-100      -> OK, NOTICE low arrive:shirt:1
    STOCK north 600 shirt             -> OK 10 10
    DELIVER ann 3 north shirt 50      -> OK, NOTICE low depart:shirt:1
    STOCK north 600 shirt             -> OK 60 10
    VOID ann 3                        -> OK, NOTICE low arrive:shirt:1
    """)
}

test "lines from before the count, from its own second, and from another zone" {
  play("""
    COUNT ann 1 north cap 10 T-100
    SALE s 1 north cap 4 T-101
    SALE s 2 north cap 3 T-100
    DELIVER ann 2 north cap 20 T-150
    SALE s 3 south cap 5 T-50
    DELIVER ann 3 south cap 9 T-60
    STOCK north 600 cap               -> OK 7 7
    VOID s 1
    STOCK north 600 cap               -> OK 7 3
    VOID s 2
    STOCK north 600 cap               -> OK 10 0
    STOCK south 600 cap               -> OK - 5
    STOCK north 600 hat               -> OK - 0
    """)
}

test "several counts, out of order, voided one by one" {
  play("""
    COUNT bob 1 north cap 28 T-200
    COUNT ann 2 north cap 30 T-200
    COUNT ann 1 north cap 50 T-300
    SALE s 1 north cap 5 T-250
    STOCK north 600 cap               -> OK 28 5
    VOID bob 1
    STOCK north 600 cap               -> OK 30 5
    VOID ann 2
    STOCK north 600 cap               -> OK 45 5
    STOCK north 60 cap                -> OK 45 0
    VOID ann 1
    STOCK north 600 cap               -> OK - 5
    """)
}

test "the order of the places, beside a best-seller ranking of the same zone and window" {
  play("""
    COUNT ann 1 north bag 0 T-300
    COUNT ann 2 north flag 6 T-300
    COUNT ann 3 north cap 3 T-300
    COUNT ann 4 north hat 4 T-300
    COUNT ann 5 north mug 1 T-300
    COUNT ann 6 north pin 5 T-300
    SALE s 1 north flag 4 T-200
    SALE s 2 north cap 2 T-200
    SALE s 3 north hat 3 T-200
    SALE s 4 north mug 3 T-200
    SALE s 5 north pin 2 T-200
    SALE s 6 north scarf 99 T-200
    SUB top north 600 1-2             -> OK, NOTICE top arrive:scarf:1 arrive:flag:2
    LOW low north 600 1-9             -> OK, NOTICE low arrive:mug:1 arrive:bag:2 arrive:hat:3 arrive:flag:4 arrive:cap:5
    STOCK north 600 mug               -> OK -2 3
    DELIVER ann 7 north hat 500       -> OK, NOTICE low depart:hat:3 move:flag:4:3 move:cap:5:4
    """)
}

test "a sold-out cap stays until its delivery's second comes" {
  play("""
    COUNT ann 1 north cap 5 T-10
    COUNT ann 2 north hat 3 T-10
    SALE s 1 north cap 5 T
    SALE s 2 north hat 2 T
    DELIVER ann 3 north cap 12 T+8
    LOW low north 5 1-5               -> OK, NOTICE low arrive:cap:1 arrive:hat:2
    at T+5                            -> NOTICE low depart:hat:2
    STOCK north 5 cap                 -> OK 0 0
    at T+8                            -> NOTICE low depart:cap:1
    STOCK north 5 cap                 -> OK 12 0
    """)
}

test "a count is forgotten when it's six hours old" {
  play("""
    COUNT ann 1 north cap 0 T-21595
    LOW low north 60 1-5              -> OK, NOTICE low arrive:cap:1
    at T+5                            -> NOTICE low depart:cap:1
    STOCK north 60 cap                -> OK - 0
    VOID ann 1                        -> ERR unknown_sale
    """)
}

test "repeats and refusals" {
  play("""
    COUNT ann 1 north cap 10 T-100
    DELIVER ann 2 north cap 5 T-50
    DELIVER ann 2 north cap 5
    STOCK north 600 cap               -> OK 15 0
    SALE ann 2 north cap 5 T-50       -> ERR conflict
    COUNT ann 1 north cap 11 T-100    -> ERR conflict
    COUNT ann 3 north cap 1 T-21600   -> ERR too_old
    DELIVER ann 3 north cap 1 T+600   -> ERR in_the_future
    DELIVER ann 3 north cap 0         -> ERR bad_arguments
    STOCK * 600 cap                   -> ERR bad_arguments
    LOW a * 600 1-5                   -> ERR bad_arguments
    SUB a north 600 1-5
    LOW a north 600 1-5               -> ERR name_in_use
    UNSUB a
    LOW a north 600 1-5
    """)
}

test "a voided count gives way to an earlier one, and a runner that follows second place hears" {
  play("""
    COUNT ann 1 north cap 6 T-300
    COUNT ann 2 north hat 6 T-300
    SALE s 1 north cap 5 T-200
    SALE s 2 north hat 4 T-200
    COUNT bob 1 north cap 3 T-100
    LOW second north 600 2-2          -> OK, NOTICE second arrive:cap:2
    VOID bob 1                        -> OK, NOTICE second depart:cap:2 arrive:hat:2
    COUNT bob 1 north cap 3 T-100
    STOCK north 600 cap               -> OK 1 5
    """)
}

// ## Voiding part of a sale

test "one of three scarves comes back and the tie goes by name, and then the rest is voided" {
  play("""
    SALE s 1 north scarf 3 T-100
    SALE s 2 north cap 2 T-100
    SUB top north 600 1-2             -> OK, NOTICE top arrive:scarf:1 arrive:cap:2
    VOID s 1 1                        -> OK, NOTICE top move:cap:2:1 move:scarf:1:2
    STOCK north 600 scarf             -> OK - 2
    VOID s 1                          -> OK, NOTICE top depart:scarf:2
    STOCK north 600 scarf             -> OK - 0
    """)
}

test "one of twelve comes back after twenty minutes, and nobody's places change" {
  play("""
    SALE s 1 north scarf 12 T-1200
    SALE s 2 north cap 4 T-100
    SUB ten north 600 1-5             -> OK, NOTICE ten arrive:cap:1
    SUB hour * 3600 1-5               -> OK, NOTICE hour arrive:scarf:1 arrive:cap:2
    VOID s 1 1
    STOCK north 3600 scarf            -> OK - 11
    STOCK north 600 scarf             -> OK - 0
    """)
}

test "a shelf is no longer running out once some of a sale comes back" {
  play("""
    COUNT ann 1 north shirt 10 T-300
    SALE s 1 north shirt 6 T-200
    LOW low north 600 1-5             -> OK, NOTICE low arrive:shirt:1
    VOID s 1 2                        -> OK, NOTICE low depart:shirt:1
    STOCK north 600 shirt             -> OK 6 4
    """)
}

test "the rest of a sale leaves the window when the sale would have" {
  play("""
    SALE s 1 north cap 5 T
    SUB top north 5 1-5               -> OK, NOTICE top arrive:cap:1
    VOID s 1 4
    STOCK north 5 cap                 -> OK - 1
    at T+5                            -> NOTICE top depart:cap:1
    STOCK north 5 cap                 -> OK - 0
    """)
}

test "a void of the whole quantity, and of a sale that's already cancelled" {
  play("""
    SALE s 1 north cap 3 T-100
    SALE s 2 north hat 2 T-100
    SUB top north 600 1-5             -> OK, NOTICE top arrive:cap:1 arrive:hat:2
    VOID s 2 2                        -> OK, NOTICE top depart:hat:2
    VOID s 1                          -> OK, NOTICE top depart:cap:1
    VOID s 1 1
    VOID s 1 4                        -> ERR too_many_units
    STOCK north 600 cap               -> OK - 0
    """)
}

test "voids with a quantity that are refused" {
  play("""
    COUNT ann 1 north cap 10 T-300
    DELIVER ann 2 north cap 5 T-200
    SALE s 1 north cap 3 T-100
    VOID s 1 0                        -> ERR bad_arguments
    VOID s 1 1 1                      -> ERR bad_arguments
    VOID s 9 1000001                  -> ERR bad_arguments
    VOID s 9 1                        -> ERR unknown_sale
    VOID ann 1 1                      -> ERR not_a_sale
    VOID ann 2 6                      -> ERR not_a_sale
    VOID s 1 4                        -> ERR too_many_units
    STOCK north 600 cap               -> OK 12 3
    """)
}

test "three scarves come back one at a time, with a resend and a void that arrives late" {
  play("""
    SALE s 1 north scarf 12 T-100
    SALE s 2 north cap 9 T-100
    SUB top north 600 1-2             -> OK, NOTICE top arrive:scarf:1 arrive:cap:2
    VOID s 1 1
    VOID s 1 1
    STOCK north 600 scarf             -> OK - 11
    VOID s 1 3                        -> OK, NOTICE top move:cap:2:1 move:scarf:1:2
    VOID s 1 2
    SALE s 1 north scarf 12
    STOCK north 600 scarf             -> OK - 9
    VOID s 1 13                       -> ERR too_many_units
    VOID s 1 12                       -> OK, NOTICE top depart:scarf:2
    VOID s 1 1
    STOCK north 600 scarf             -> OK - 0
    """)
}

test "the second of three caps comes back, and the shelf is no longer running out" {
  play("""
    COUNT ann 1 north cap 4 T-300
    SALE s 1 north cap 3 T-200
    LOW low north 600 1-5             -> OK, NOTICE low arrive:cap:1
    VOID s 1 1
    VOID s 1 2                        -> OK, NOTICE low depart:cap:1
    STOCK north 600 cap               -> OK 3 1
    VOID s 1
    VOID s 1 2
    STOCK north 600 cap               -> OK 4 0
    """)
}

test "of returns from sales before and after a count, only the later changes what's left" {
  play("""
    SALE s 1 north cap 6 T-300
    COUNT ann 1 north cap 10 T-200
    SALE s 2 north cap 4 T-100
    LOW low north 600 1-5             -> OK, NOTICE low arrive:cap:1
    VOID s 1 3
    STOCK north 600 cap               -> OK 6 7
    VOID s 2 1                        -> OK, NOTICE low depart:cap:1
    STOCK north 600 cap               -> OK 7 6
    """)
}

test "part of a sale from a fast clock comes back before its second, and only the rest arrives" {
  play("""
    SALE s 1 north hat 3 T-100
    SALE s 2 north cap 5 T+2
    SUB top north 600 1-5             -> OK, NOTICE top arrive:hat:1
    VOID s 2 3
    STOCK north 600 cap               -> OK - 0
    at T+2                            -> NOTICE top arrive:cap:2
    STOCK north 600 cap               -> OK - 2
    """)
}

test "one return reaches a zone's rankings and the stadium's, and another zone hears nothing" {
  play("""
    COUNT ann 1 north cap 9 T-300
    SALE s 1 north cap 5 T-100
    SALE s 2 north hat 4 T-100
    SALE t 1 south cap 2 T-100
    SALE t 2 south hat 2 T-100
    LOW low north 600 1-5             -> OK, NOTICE low arrive:cap:1
    SUB all * 600 1-1                 -> OK, NOTICE all arrive:cap:1
    SUB other south 600 1-2           -> OK, NOTICE other arrive:cap:1 arrive:hat:2
    SUB next north 600 2-2            -> OK, NOTICE next arrive:hat:2
    VOID s 1 2                        -> OK, NOTICE low depart:cap:1, NOTICE all depart:cap:1 arrive:hat:1, NOTICE next depart:hat:2 arrive:cap:2
    """)
}

// ## Counts that would mislead

test "a count on top of a delivery is refused, and accepted a second later" {
  play("""
    DELIVER a 3 east hat 50
    COUNT a 4 east hat 50             -> ERR just_delivered
    COUNT b 1 east hat 50             -> ERR just_delivered
    COUNT a 3 east hat 50             -> ERR conflict
    STOCK east 600 hat                -> OK - 0
    COUNT a 5 west hat 7
    COUNT a 6 east cap 8
    at T+1
    COUNT a 4 east hat 50
    STOCK east 600 hat                -> OK 50 0
    """)
}

test "a count and then a delivery, a repeat, a voided delivery, and a count that gives its time" {
  play("""
    COUNT a 1 east hat 0
    DELIVER a 2 east hat 50
    COUNT a 1 east hat 0
    STOCK east 600 hat                -> OK 50 0
    DELIVER a 3 east cap 20
    VOID a 3
    COUNT a 4 east cap 6
    STOCK east 600 cap                -> OK 6 0
    DELIVER a 5 east mug 10
    COUNT a 6 east mug 2 T
    STOCK east 600 mug                -> OK 12 0
    """)
}

test "a sale doesn't get a count refused, or hide a delivery that does" {
  play("""
    SALE s 1 east cap 5
    COUNT a 1 east cap 15
    STOCK east 600 cap                -> OK 10 5
    DELIVER a 2 east hat 5 T+1
    at T+1
    SALE s 2 east hat 5
    COUNT a 3 east hat 9              -> ERR just_delivered
    """)
}

test "a count from a fast clock is refused, and a sale or a delivery isn't" {
  play("""
    COUNT bob 1 north cap 30 T+50     -> ERR in_the_future
    COUNT bob 1 north cap 30 T+1      -> ERR in_the_future
    COUNT bob 1 north cap 30
    LOW low north 600 1-5
    SALE s 1 north cap 20             -> OK, NOTICE low arrive:cap:1
    SALE s 2 north hat 1 T+60
    DELIVER ann 1 north hat 1 T+60
    at T+2
    COUNT ann 2 north cap 10 T+2
    STOCK north 600 cap               -> OK 10 20
    at T+50
    STOCK north 600 cap               -> OK 10 20
    """)
}

test "a refused count's receipt is free, and a delivery that's sent again doesn't hold up a count" {
  play("""
    DELIVER a 1 east hat 50
    COUNT a 2 east hat 50             -> ERR just_delivered
    SALE a 2 east hat 5
    at T+1
    COUNT a 2 east hat 45             -> ERR conflict
    DELIVER a 1 east hat 50
    COUNT a 3 east hat 45
    STOCK east 600 hat                -> OK 45 5
    """)
}

// The owner has accepted this limit.
test "a delivery from a fast clock is taken in twice, until the shelf is counted again" {
  play("""
    DELIVER a 1 east hat 50 T+2
    COUNT b 1 east hat 50
    STOCK east 600 hat                -> OK 50 0
    at T+2
    STOCK east 600 hat                -> OK 100 0
    at T+3
    COUNT b 2 east hat 50
    STOCK east 600 hat                -> OK 50 0
    """)
}
