// The owner's cases for voiding part of a sale. transcripts.tests says how to read them.
import server/scenarios
import ./transcripts { play }

with scenarios

test "one of three scarves comes back and the tie goes by name, and then the rest is voided" {
  play("""
    SALE s 1 north scarf 3 T-100
    SALE s 2 north cap 2 T-100
    SUB top north 600 1-2             -> OK, NOTICE top arrive:scarf:1 arrive:cap:2
    VOID s 1 1                        -> OK, NOTICE top move:cap:2:1 move:scarf:1:2
    STOCK north 600 scarf             -> OK - 2
    VOID s 1                          -> OK, NOTICE top depart:scarf:2
    STOCK north 600 scarf             -> OK - 0
    """)
}

test "one of twelve comes back after twenty minutes, and nobody's places change" {
  play("""
    SALE s 1 north scarf 12 T-1200
    SALE s 2 north cap 4 T-100
    SUB ten north 600 1-5             -> OK, NOTICE ten arrive:cap:1
    SUB hour * 3600 1-5               -> OK, NOTICE hour arrive:scarf:1 arrive:cap:2
    VOID s 1 1
    STOCK north 3600 scarf            -> OK - 11
    STOCK north 600 scarf             -> OK - 0
    """)
}

test "a shelf is no longer running out once some of a sale comes back" {
  play("""
    COUNT ann 1 north shirt 10 T-300
    SALE s 1 north shirt 6 T-200
    LOW low north 600 1-5             -> OK, NOTICE low arrive:shirt:1
    VOID s 1 2                        -> OK, NOTICE low depart:shirt:1
    STOCK north 600 shirt             -> OK 6 4
    """)
}

test "the rest of a sale leaves the window when the sale would have" {
  play("""
    SALE s 1 north cap 5 T
    SUB top north 5 1-5               -> OK, NOTICE top arrive:cap:1
    VOID s 1 4
    STOCK north 5 cap                 -> OK - 1
    at T+5                            -> NOTICE top depart:cap:1
    STOCK north 5 cap                 -> OK - 0
    """)
}

test "a void of the whole quantity, and of a sale that's already cancelled" {
  play("""
    SALE s 1 north cap 3 T-100
    SALE s 2 north hat 2 T-100
    SUB top north 600 1-5             -> OK, NOTICE top arrive:cap:1 arrive:hat:2
    VOID s 2 2                        -> OK, NOTICE top depart:hat:2
    VOID s 1                          -> OK, NOTICE top depart:cap:1
    VOID s 1 1
    VOID s 1 4                        -> ERR too_many_units
    STOCK north 600 cap               -> OK - 0
    """)
}

test "voids with a quantity that are refused" {
  play("""
    COUNT ann 1 north cap 10 T-300
    DELIVER ann 2 north cap 5 T-200
    SALE s 1 north cap 3 T-100
    VOID s 1 0                        -> ERR bad_arguments
    VOID s 1 1 1                      -> ERR bad_arguments
    VOID s 9 1000001                  -> ERR bad_arguments
    VOID s 9 1                        -> ERR unknown_sale
    VOID ann 1 1                      -> ERR not_a_sale
    VOID ann 2 6                      -> ERR not_a_sale
    VOID s 1 4                        -> ERR too_many_units
    STOCK north 600 cap               -> OK 12 3
    """)
}

test "three scarves come back one at a time, with a resend and a void that arrives late" {
  play("""
    SALE s 1 north scarf 12 T-100
    SALE s 2 north cap 9 T-100
    SUB top north 600 1-2             -> OK, NOTICE top arrive:scarf:1 arrive:cap:2
    VOID s 1 1
    VOID s 1 1
    STOCK north 600 scarf             -> OK - 11
    VOID s 1 3                        -> OK, NOTICE top move:cap:2:1 move:scarf:1:2
    VOID s 1 2
    SALE s 1 north scarf 12
    STOCK north 600 scarf             -> OK - 9
    VOID s 1 13                       -> ERR too_many_units
    VOID s 1 12                       -> OK, NOTICE top depart:scarf:2
    VOID s 1 1
    STOCK north 600 scarf             -> OK - 0
    """)
}

test "the second of three caps comes back, and the shelf is no longer running out" {
  play("""
    COUNT ann 1 north cap 4 T-300
    SALE s 1 north cap 3 T-200
    LOW low north 600 1-5             -> OK, NOTICE low arrive:cap:1
    VOID s 1 1
    VOID s 1 2                        -> OK, NOTICE low depart:cap:1
    STOCK north 600 cap               -> OK 3 1
    VOID s 1
    VOID s 1 2
    STOCK north 600 cap               -> OK 4 0
    """)
}

test "of returns from sales before and after a count, only the later changes what's left" {
  play("""
    SALE s 1 north cap 6 T-300
    COUNT ann 1 north cap 10 T-200
    SALE s 2 north cap 4 T-100
    LOW low north 600 1-5             -> OK, NOTICE low arrive:cap:1
    VOID s 1 3
    STOCK north 600 cap               -> OK 6 7
    VOID s 2 1                        -> OK, NOTICE low depart:cap:1
    STOCK north 600 cap               -> OK 7 6
    """)
}

test "part of a sale from a fast clock comes back before its second, and only the rest arrives" {
  play("""
    SALE s 1 north hat 3 T-100
    SALE s 2 north cap 5 T+2
    SUB top north 600 1-5             -> OK, NOTICE top arrive:hat:1
    VOID s 2 3
    STOCK north 600 cap               -> OK - 0
    at T+2                            -> NOTICE top arrive:cap:2
    STOCK north 600 cap               -> OK - 2
    """)
}

test "one return reaches a zone's rankings and the stadium's, and another zone hears nothing" {
  play("""
    COUNT ann 1 north cap 9 T-300
    SALE s 1 north cap 5 T-100
    SALE s 2 north hat 4 T-100
    SALE t 1 south cap 2 T-100
    SALE t 2 south hat 2 T-100
    LOW low north 600 1-5             -> OK, NOTICE low arrive:cap:1
    SUB all * 600 1-1                 -> OK, NOTICE all arrive:cap:1
    SUB other south 600 1-2           -> OK, NOTICE other arrive:cap:1 arrive:hat:2
    SUB next north 600 2-2            -> OK, NOTICE next arrive:hat:2
    VOID s 1 2                        -> OK, NOTICE low depart:cap:1, NOTICE all depart:cap:1 arrive:hat:1, NOTICE next depart:hat:2 arrive:cap:2
    """)
}
