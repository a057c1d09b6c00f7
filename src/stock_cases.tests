// The owner's cases for counts, deliveries and `LOW`. transcripts.tests says how to read them.
import server/scenarios
import ./transcripts { play }

with scenarios

// ## Stock

test "a shirt runs low, and is restocked" {
  play("""
    COUNT ann 1 north shirt 20 T-300
    COUNT ann 2 north cap 100 T-300
    SALE s 1 north cap 30 T-200
    LOW low north 600 1-5
    SALE s 2 north shirt 9 T-100
    SALE s 3 north shirt 1 T-100      -> OK, NOTICE low arrive:shirt:1
    STOCK north 600 shirt             -> OK 10 10
    DELIVER ann 3 north shirt 50      -> OK, NOTICE low depart:shirt:1
    STOCK north 600 shirt             -> OK 60 10
    VOID ann 3                        -> OK, NOTICE low arrive:shirt:1
    """)
}

test "lines from before the count, from its own second, and from another zone" {
  play("""
    COUNT ann 1 north cap 10 T-100
    SALE s 1 north cap 4 T-101
    SALE s 2 north cap 3 T-100
    DELIVER ann 2 north cap 20 T-150
    SALE s 3 south cap 5 T-50
    DELIVER ann 3 south cap 9 T-60
    STOCK north 600 cap               -> OK 7 7
    VOID s 1
    STOCK north 600 cap               -> OK 7 3
    VOID s 2
    STOCK north 600 cap               -> OK 10 0
    STOCK south 600 cap               -> OK - 5
    STOCK north 600 hat               -> OK - 0
    """)
}

test "several counts, out of order, voided one by one" {
  play("""
    COUNT bob 1 north cap 28 T-200
    COUNT ann 2 north cap 30 T-200
    COUNT ann 1 north cap 50 T-300
    SALE s 1 north cap 5 T-250
    STOCK north 600 cap               -> OK 28 5
    VOID bob 1
    STOCK north 600 cap               -> OK 30 5
    VOID ann 2
    STOCK north 600 cap               -> OK 45 5
    STOCK north 60 cap                -> OK 45 0
    VOID ann 1
    STOCK north 600 cap               -> OK - 5
    """)
}

test "the order of the places, beside a best-seller ranking of the same zone and window" {
  play("""
    COUNT ann 1 north bag 0 T-300
    COUNT ann 2 north flag 6 T-300
    COUNT ann 3 north cap 3 T-300
    COUNT ann 4 north hat 4 T-300
    COUNT ann 5 north mug 1 T-300
    COUNT ann 6 north pin 5 T-300
    SALE s 1 north flag 4 T-200
    SALE s 2 north cap 2 T-200
    SALE s 3 north hat 3 T-200
    SALE s 4 north mug 3 T-200
    SALE s 5 north pin 2 T-200
    SALE s 6 north scarf 99 T-200
    SUB top north 600 1-2             -> OK, NOTICE top arrive:scarf:1 arrive:flag:2
    LOW low north 600 1-9             -> OK, NOTICE low arrive:mug:1 arrive:bag:2 arrive:hat:3 arrive:flag:4 arrive:cap:5
    STOCK north 600 mug               -> OK -2 3
    DELIVER ann 7 north hat 500       -> OK, NOTICE low depart:hat:3 move:flag:4:3 move:cap:5:4
    """)
}

test "a sold-out cap stays until its delivery's second comes" {
  play("""
    COUNT ann 1 north cap 5 T-10
    COUNT ann 2 north hat 3 T-10
    SALE s 1 north cap 5 T
    SALE s 2 north hat 2 T
    DELIVER ann 3 north cap 12 T+8
    LOW low north 5 1-5               -> OK, NOTICE low arrive:cap:1 arrive:hat:2
    at T+5                            -> NOTICE low depart:hat:2
    STOCK north 5 cap                 -> OK 0 0
    at T+8                            -> NOTICE low depart:cap:1
    STOCK north 5 cap                 -> OK 12 0
    """)
}

test "a count is forgotten when it's six hours old" {
  play("""
    COUNT ann 1 north cap 0 T-21595
    LOW low north 60 1-5              -> OK, NOTICE low arrive:cap:1
    at T+5                            -> NOTICE low depart:cap:1
    STOCK north 60 cap                -> OK - 0
    VOID ann 1                        -> ERR unknown_sale
    """)
}

test "repeats and refusals" {
  play("""
    COUNT ann 1 north cap 10 T-100
    DELIVER ann 2 north cap 5 T-50
    DELIVER ann 2 north cap 5
    STOCK north 600 cap               -> OK 15 0
    SALE ann 2 north cap 5 T-50       -> ERR conflict
    COUNT ann 1 north cap 11 T-100    -> ERR conflict
    COUNT ann 3 north cap 1 T-21600   -> ERR too_old
    DELIVER ann 3 north cap 1 T+600   -> ERR in_the_future
    DELIVER ann 3 north cap 0         -> ERR bad_arguments
    STOCK * 600 cap                   -> ERR bad_arguments
    LOW a * 600 1-5                   -> ERR bad_arguments
    SUB a north 600 1-5
    LOW a north 600 1-5               -> ERR name_in_use
    UNSUB a
    LOW a north 600 1-5
    """)
}

test "a voided count gives way to an earlier one, and a runner that follows second place hears" {
  play("""
    COUNT ann 1 north cap 6 T-300
    COUNT ann 2 north hat 6 T-300
    SALE s 1 north cap 5 T-200
    SALE s 2 north hat 4 T-200
    COUNT bob 1 north cap 3 T-100
    LOW second north 600 2-2          -> OK, NOTICE second arrive:cap:2
    VOID bob 1                        -> OK, NOTICE second depart:cap:2 arrive:hat:2
    COUNT bob 1 north cap 3 T-100
    STOCK north 600 cap               -> OK 1 5
    """)
}

// ## Counts that would mislead

test "a count on top of a delivery is refused, and accepted a second later" {
  play("""
    DELIVER a 3 east hat 50
    COUNT a 4 east hat 50             -> ERR just_delivered
    COUNT b 1 east hat 50             -> ERR just_delivered
    COUNT a 3 east hat 50             -> ERR conflict
    STOCK east 600 hat                -> OK - 0
    COUNT a 5 west hat 7
    COUNT a 6 east cap 8
    at T+1
    COUNT a 4 east hat 50
    STOCK east 600 hat                -> OK 50 0
    """)
}

test "a count and then a delivery, a repeat, a voided delivery, and a count that gives its time" {
  play("""
    COUNT a 1 east hat 0
    DELIVER a 2 east hat 50
    COUNT a 1 east hat 0
    STOCK east 600 hat                -> OK 50 0
    DELIVER a 3 east cap 20
    VOID a 3
    COUNT a 4 east cap 6
    STOCK east 600 cap                -> OK 6 0
    DELIVER a 5 east mug 10
    COUNT a 6 east mug 2 T
    STOCK east 600 mug                -> OK 12 0
    """)
}

test "a sale doesn't get a count refused, or hide a delivery that does" {
  play("""
    SALE s 1 east cap 5
    COUNT a 1 east cap 15
    STOCK east 600 cap                -> OK 10 5
    DELIVER a 2 east hat 5 T+1
    at T+1
    SALE s 2 east hat 5
    COUNT a 3 east hat 9              -> ERR just_delivered
    """)
}

test "a count from a fast clock is refused, and a sale or a delivery isn't" {
  play("""
    COUNT bob 1 north cap 30 T+50     -> ERR in_the_future
    COUNT bob 1 north cap 30 T+1      -> ERR in_the_future
    COUNT bob 1 north cap 30
    LOW low north 600 1-5
    SALE s 1 north cap 20             -> OK, NOTICE low arrive:cap:1
    SALE s 2 north hat 1 T+60
    DELIVER ann 1 north hat 1 T+60
    at T+2
    COUNT ann 2 north cap 10 T+2
    STOCK north 600 cap               -> OK 10 20
    at T+50
    STOCK north 600 cap               -> OK 10 20
    """)
}

test "a refused count's receipt is free, and a delivery that's sent again doesn't hold up a count" {
  play("""
    DELIVER a 1 east hat 50
    COUNT a 2 east hat 50             -> ERR just_delivered
    SALE a 2 east hat 5
    at T+1
    COUNT a 2 east hat 45             -> ERR conflict
    DELIVER a 1 east hat 50
    COUNT a 3 east hat 45
    STOCK east 600 hat                -> OK 45 5
    """)
}

// The owner has accepted this limit.
test "a delivery from a fast clock is taken in twice, until the shelf is counted again" {
  play("""
    DELIVER a 1 east hat 50 T+2
    COUNT b 1 east hat 50
    STOCK east 600 hat                -> OK 50 0
    at T+2
    STOCK east 600 hat                -> OK 100 0
    at T+3
    COUNT b 2 east hat 50
    STOCK east 600 hat                -> OK 50 0
    """)
}
