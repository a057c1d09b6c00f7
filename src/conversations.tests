// Draws command lines for several connections, sends them to the real main, and compares every byte
// that comes back with a plain server's.
import tasks
import server/scenarios { checkpoint, close, move_clock, write_bytes }
import ./plain_server { PlainServer }
import ./scenes { this_second, wait_for_next_second, with_server }

with scenarios

// ## What's drawn
// With so few of each, lines often tie, repeat, conflict and meet the edge of a window.

const client_count = 3

type Client = Int where 0 <= it < client_count
type Stand = s1 | s2 | s3
type Receipt = Int where 0 <= it < 6
type Zone = north | south
type Item = cap | mug | pin | scarf
type Few = Int where 1 <= it <= 5
type FewOrNone = Int where 0 <= it <= 5
type SubscriptionName = top | rest | low | extra

// How far a report's time is from the broker's, or how far the clock is moved.
table Offset    | seconds: Int {
  too_long_ago  | -21_600
  long_ago      | -21_599
  a_moment_ago  | -2
  just_now      | -1
  now           | 0
  soon          | 2
  in_a_minute   | 60
  over_a_minute | 61
  in_six_hours  | 21_597
}

table Span | seconds: Int {
  brief    | 2
  longest  | 21_600
}

table Interest  | words: Str {
  north_top     | "north 3 1-2"
  north_rest    | "north 3 2-4"
  north_longer  | "north 60 1-3"
  south_second  | "south 1 1-1"
  stadium_brief | "* 2 1-100"
  stadium_all   | "* 21600 1-100"
  stadium_next  | "* 21600 2-2"
}

table Mistake | line: Str {
  no_units    | "SALE s1 0 north cap 0"
  no_receipt  | "VOID s1"
  long_window | "SUB top north 21601 1-2"
  backwards   | "SUB extra north 3 2-1"
  all_stock   | "STOCK * 60 cap"
  two_names   | "UNSUB top rest"
  no_command  | "HELLO"
}

type Line =
  | sale(Stand, Receipt, Zone, Item, Few, Offset?)
  | count(Stand, Receipt, Zone, Item, FewOrNone, Offset?)
  | delivery(Stand, Receipt, Zone, Item, FewOrNone, Offset?)
  | repeat_last_report
  | void(Stand, Receipt)
  | void_part(Stand, Receipt, FewOrNone)
  | stock(Zone, Item, Span)
  | subscribe(SubscriptionName, Interest)
  | low(SubscriptionName, Interest)
  | unsubscribe(SubscriptionName)
  | time
  | mistake(Mistake)

type Step =
  | say(Client, Line)
  | say_together(Client, Line, Line, Line)
  | hang_up(Client)
  | next_second
  | set_clock(Offset)
  | set_clock_and_say(Offset, Client, Line)

// ## Taking a step

type Conversation { plain: PlainServer, now: Int, last_report: Text = "SALE s1 0 north cap 1" }

fn Conversation.text_of(edit self, line: Line) -> Text {
  match line {
    :sale(stand, receipt, zone, item, quantity, offset) =>
      @report("SALE {stand.name} {receipt} {zone.name} {item.name} {quantity}", offset)
    :count(stand, receipt, zone, item, quantity, offset) =>
      @report("COUNT {stand.name} {receipt} {zone.name} {item.name} {quantity}", offset)
    :delivery(stand, receipt, zone, item, quantity, offset) =>
      @report("DELIVER {stand.name} {receipt} {zone.name} {item.name} {quantity}", offset)
    :repeat_last_report => @last_report
    :void(stand, receipt) => "VOID {stand.name} {receipt}"
    :void_part(stand, receipt, quantity) => "VOID {stand.name} {receipt} {quantity}"
    :stock(zone, item, span) => "STOCK {zone.name} {span.seconds} {item.name}"
    :subscribe(name, interest) => "SUB {name.name} {interest.words}"
    :low(name, interest) => "LOW {name.name} {interest.words}"
    :unsubscribe(name) => "UNSUB {name.name}"
    :time => "TIME"
    :mistake(mistake) => mistake.line
  }
}

fn Conversation.report(edit self, words: Str, offset: Offset?) -> Text {
  @last_report = words
  if offset is some(given) { @last_report.add(" {@now + given.seconds}") }
  @last_report
}

fn Conversation.take_step(edit self, step: Step) {
  // The clock mustn't tick partway through a step.
  if checkpoint().at % 1000 > 700 { @next_second() }
  match step {
    :say(client, line) => @say(client, [line])
    :say_together(client, first, second, third) => @say(client, [first, second, third])
    :hang_up(client) => {
      close("client-{client}")
      @plain.disconnect(client)
      @say(client, [])
    }
    :next_second => @next_second()
    :set_clock(offset) => {
      move_clock(Duration.from_seconds(offset.seconds))
      @next_second()
    }
    :set_clock_and_say(offset, client, line) => {
      move_clock(Duration.from_seconds(offset.seconds))
      @read_the_clock()
      @say(client, [line, :time])  // The broker has had no tick in which to notice.
    }
  }
}

fn Conversation.read_the_clock(edit self) {
  @now = this_second()
  @plain.set_time(@now)
}

fn Conversation.next_second(edit self) {
  wait_for_next_second()
  @read_the_clock()
  @say(0, [])
}

// Sends the lines in one write, and checks what every client hears.
fn Conversation.say(edit self, speaker: Client, lines: [Line]) {
  var sent = "", expected = @plain.take_notices(speaker), is_closed = false
  for line in lines {
    text = @text_of(line)
    sent.add("{text}\n")
    if is_closed { continue }
    reply = @plain.reply_to(speaker, text)
    is_closed = reply == "ERR unknown_command\n"
    if is_closed { @plain.disconnect(speaker) }
    expected.add(reply + @plain.take_notices(speaker))
  }

  replies = tasks.map_index(client_count, client => {
    write_bytes("client-{client}", if client == speaker { sent[..] } else { "" }, 20ms)
  })

  for client, reply in replies {
    heard = reply.bytes().utf8_lossy()
    expect reply.is_closed() == (client == speaker and is_closed)
    if client == speaker {
      expect heard == expected
    } else if lines.size <= 1 {
      expect heard == @plain.take_notices(client)
    } else {
      // The notices of several lines may be merged, but they have to leave nothing to tell.
      @plain.hear(client, heard)
      expect @plain.take_notices(client) == ""
    }
  }

  if is_closed { @say(speaker, []) }  // It connects again.
}

// Every conversation begins with rankings that have something in them, and runners to tell. This
// takes each stand's first two receipts.
const opening: List<Step> = [
  :next_second,
  :say_together(0, :subscribe(:top, :north_top), :subscribe(:rest, :stadium_all), :time),
  :say_together(1, :subscribe(:top, :north_rest), :subscribe(:rest, :stadium_next), :time),
  :say_together(
    2,
    :sale(:s2, 1, :south, :pin, 2, :long_ago),
    :sale(:s1, 1, :north, :mug, 1, none),
    :sale(:s1, 0, :north, :cap, 1, none),
  ),
  :say(0, :low(:low, :north_top)),
  :say(1, :low(:low, :north_longer)),
  :say_together(
    2,
    :count(:s3, 0, :north, :cap, 2, :just_now),
    :count(:s3, 1, :north, :mug, 1, :a_moment_ago),
    :count(:s2, 0, :north, :pin, 0, :long_ago),
  ),
]

type SpareReceipt = Int where 2 <= it < 6

fn converse(steps: [Step]) {
  with_server(() => {
    now = this_second()
    var conversation = Conversation { plain: PlainServer.new(now), now }
    for step in opening + steps { conversation.take_step(step) }
  })
}

// ## Tests

const caps_in_stock = Line.stock(:north, :cap, :longest)

test "every reply and notice is what a plain server would send" (steps: List<Step>) {
  converse(steps)
}

// Drawn lines seldom void one sale several times, so here every other step does.
test "the broker matches a plain server while a sale comes back bit by bit" (
  steps: List<(FewOrNone, Step)>,
) {
  receipt: SpareReceipt = 2
  var all: List<Step> = [:say(2, :sale(:s2, receipt, :north, :cap, 5, :just_now))]
  for (total, step) in steps {
    all.push(:say_together(2, :void_part(:s2, receipt, total), caps_in_stock, :time))
    all.push(step)
  }

  converse(all)
}

// Each kind of report has a stand to itself, so that fewer of them conflict.
table Verb | stand: Stand {
  sale     | :s1
  count    | :s2
  delivery | :s3
}

type Caps = Int where 1 <= it <= 3

type ShelfStep =
  | report(Verb, SpareReceipt, Caps)
  | timed_report(Verb, SpareReceipt, Caps, Offset)
  | void(Verb, SpareReceipt)
  | set_clock(Offset)

fn line_about_caps(verb: Verb, receipt: Receipt, units: Few, offset: Offset?) -> Line {
  match verb {
    :sale => :sale(verb.stand, receipt, :north, :cap, units, offset)
    :count => :count(verb.stand, receipt, :north, :cap, units, offset)
    :delivery => :delivery(verb.stand, receipt, :north, :cap, units, offset)
  }
}

// Drawn lines seldom meet on one shelf in one second, so here they're all about the same caps.
test "the broker matches a plain server while one shelf is counted and restocked" (
  steps: List<ShelfStep>,
) {
  var all = List<Step>()
  for step in steps {
    all.push(match step {
      :report(verb, receipt, units) => :say(2, line_about_caps(verb, receipt, units, none))
      :timed_report(verb, receipt, units, offset) =>
        :say(2, line_about_caps(verb, receipt, units, offset))
      :void(verb, receipt) => :say(2, :void(verb.stand, receipt))
      :set_clock(offset) => :set_clock(offset)
    })

    all.push(:say(2, caps_in_stock))
  }

  converse(all)
}
