test "a sale is read, however its words are spaced" {
  expect parse(each("SALE s1 r-1 north Shirt_9.L 2", " SALE  s1\tr-1 north Shirt_9.L 02 "))
    == :publish(
      ReportId { stand: "s1", receipt: "r-1" },
      Report { kind: :sale, zone: "north", item: "Shirt_9.L", quantity: 2 },
      none,
    )
}

test "a quantity runs from one to a million" {
  _ = parse("SALE s r north cap {each(1, 1_000_000)}")
  bad = each("0", "-1", "+1", "1.5", "1000001", "99999999999999999999", "two")
  expect parse("SALE s r north cap {bad}") fails :bad_arguments
}

test "only a count can be of nothing" {
  for (verb, kind, least) in [("COUNT", Kind.count, 0), ("DELIVER", Kind.delivery, 1)] {
    for quantity in [least, 1_000_000] {
      expect parse("{verb} s r north cap {quantity} 99") is :publish(_, report, some(99))
        and report == Report { kind, zone: "north", item: "cap", quantity }
    }

    expect parse("{verb} s r north cap {least - 1}") fails :bad_arguments
    expect parse("{verb} s r north cap 1000001") fails :bad_arguments
    expect parse("{verb} s r * cap 1") fails :bad_arguments
  }
}

test "a void's quantity runs from one to a million, and ends the line" {
  for quantity in [1, 1_000_000] {
    expect parse("VOID s r {quantity}") is :void_part(id, total)
      and id == ReportId { stand: "s", receipt: "r" }
      and total == quantity
  }

  bad = each("0", "-1", "+1", "1.5", "1000001", "4294967297", "99999999999999999999", "1 1")
  expect parse("VOID s r {bad}") fails :bad_arguments
}

test "a name is up to 64 plain characters" {
  _ = parse("SALE s r north {"x".repeat(64)} 1")
  bad: Text = each("x".repeat(65), "a:b", "é", "*", "a\0b")
  expect parse("SALE {bad} r north cap 1") fails :bad_arguments
  expect parse("SALE s {bad} north cap 1") fails :bad_arguments
  expect parse("SALE s r {bad} cap 1") fails :bad_arguments
  expect parse("SALE s r north {bad} 1") fails :bad_arguments
}

expect parse("SALE s r north cap 1 1800000000") is :publish(_, _, some(1_800_000_000))
expect parse("SALE s r north cap 1 -5") fails :bad_arguments
expect parse("SALE s r north cap 1 9223372036854775807") fails :bad_arguments
expect parse("SALE s r north cap 1 5 5") fails :bad_arguments
expect parse("TIME") == :time
expect parse("TIME now") fails :bad_arguments
expect parse("VOID s1 r1") == :void(ReportId { stand: "s1", receipt: "r1" })
expect parse("VOID s1") fails :bad_arguments
expect parse("VOID s1 r1 cap") fails :bad_arguments
expect parse("SALE s r north cap") fails :bad_arguments
expect parse("sale s r north cap 1") fails :unknown_command
expect parse("") fails :unknown_command
expect parse([255, 254]) fails :unknown_command

expect parse("SUB top north 600 1-5") == :subscribe(
  "top",
  Scope { subject: :best_sellers(:zone("north")), window: 600 },
  Places { first: 1, last: 5 },
)

expect parse("SUB last * 21600 100-100") == :subscribe(
  "last",
  Scope { subject: :best_sellers(:stadium), window: 21_600 },
  Places { first: 100, last: 100 },
)

expect parse("LOW low north 21600 2-9") == :subscribe(
  "low",
  Scope { subject: :running_out("north"), window: 21_600 },
  Places { first: 2, last: 9 },
)

expect parse("LOW low * 600 1-5") fails :bad_arguments
expect parse("UNSUB top") == :unsubscribe("top")
expect parse("UNSUB") fails :bad_arguments

test "a subscription's window and places have to be in range" {
  verb = each("SUB", "LOW")
  expect parse("{verb} top north {each("0", "21601", "10m")} 1-5") fails :bad_arguments
  expect parse(
    "{verb} top north 600 {each("5", "0-5", "1-101", "5-4", "1-", "-5", "1-2-3")}"
  ) fails :bad_arguments
}

expect parse("STOCK north 21600 cap") == :stock(Shelf { zone: "north", item: "cap" }, 21_600)

test "STOCK needs one zone, a window and an item" {
  bad = each("* 60 cap", "north 0 cap", "north 21601 cap", "north 60 a:b", "north 60", "n 60 a b")
  expect parse("STOCK {bad}") fails :bad_arguments
}

test "any bytes after a verb are parsed or refused, without a panic" (rest: List<u8>) {
  verb = each(
    "TIME ",
    "SALE s r z i ",
    "COUNT s r z i ",
    "DELIVER s r z i ",
    "VOID ",
    "VOID s r ",
    "STOCK z 1 ",
    "SUB n z 1 ",
    "LOW n z 1 ",
    "UNSUB ",
  )
  _ = parse(concat([verb, rest])) catch e {
    expect e == :bad_arguments
    return
  }
}
