// README.md's protocol, written slowly and plainly: lines go in, and lines come out. It shares no
// code with the broker, and has no quotas.
import ./model { PlainReport, Question, Runner }

const six_hours = 21_600

data Subscription { client: Int, name: Text, question: Question, runner: Runner }

// A void with a quantity, which is the total handed back so far.
data HandedBack { receipt: Text, units: Int }

pub type PlainServer {
  now: Int,
  reports: List<PlainReport> = [],  // Each receipt here begins with its stand.
  voided: List<Text> = [],
  handed_back: List<HandedBack> = [],
  subscriptions: List<Subscription> = [],
}

pub fn PlainServer.new(now: Int) -> PlainServer { PlainServer { now } }

pub fn PlainServer.set_time(edit self, now: Int) {
  @now = now
  @reports.retain(report => now - report.time < six_hours)
}

pub fn PlainServer.disconnect(edit self, client: Int) {
  @subscriptions.retain(subscription => subscription.client != client)
}

// ## Commands

pub fn PlainServer.reply_to(edit self, client: Int, line: Str) -> Text {
  words = line.words().list()
  reply = match words {
    ["TIME"] => "OK {@now}"
    ["SALE" | "COUNT" | "DELIVER", stand, receipt, zone, item, quantity] =>
      @publish(words[0], "{stand} {receipt}", zone, item, quantity, none)
    ["SALE" | "COUNT" | "DELIVER", stand, receipt, zone, item, quantity, time] =>
      @publish(words[0], "{stand} {receipt}", zone, item, quantity, time.to_int())
    ["VOID", stand, receipt] => @void("{stand} {receipt}")
    ["VOID", stand, receipt, quantity] => @void_units("{stand} {receipt}", quantity)
    ["STOCK", zone, window, item] => @stock(zone, window, item)
    ["SUB" | "LOW", name, zone, window, places] =>
      @subscribe(client, words[0], name, zone, window, places)
    ["UNSUB", name] => @unsubscribe(client, name)
    ["TIME" | "SALE" | "COUNT" | "DELIVER" | "VOID" | "STOCK" | "SUB" | "LOW" | "UNSUB", ..] =>
      "ERR bad_arguments"
    else => "ERR unknown_command"
  }

  "{reply}\n"
}

fn PlainServer.publish(
  edit self,
  verb: Str,
  receipt: Text,
  zone: Str,
  item: Str,
  units: Str,
  stand_time: Int?,
) -> Text {
  quantity = (if verb == "COUNT" and units == "0" {
    some(0)
  } else {
    number_up_to(1_000_000, units)
  }) else return "ERR bad_arguments"

  if @reports.first_where(report => report.receipt == receipt) is some(earlier) {
    again = PlainReport { verb, receipt, zone, item, quantity, time: stand_time else earlier.time }
    return if again == earlier { "OK" } else { "ERR conflict" }
  }

  time = stand_time else @now
  if @now - time >= six_hours { return "ERR too_old" }
  if time - @now > 60 or (verb == "COUNT" and time > @now) { return "ERR in_the_future" }
  if verb == "COUNT" and stand_time is none {
    here = @unvoided().filter(report => report.zone == zone and report.item == item)
    if here.any(report => report.verb == "DELIVER" and report.time == @now) {
      return "ERR just_delivered"
    }
  }

  @voided.retain(forgotten => forgotten != receipt)
  @handed_back.retain(forgotten => forgotten.receipt != receipt)
  @reports.push(PlainReport { verb, receipt, zone, item, quantity, time })
  "OK"
}

fn PlainServer.void(edit self, receipt: Text) -> Text {
  if not @reports.any(report => report.receipt == receipt) { return "ERR unknown_sale" }
  @voided.push(receipt)
  "OK"
}

fn PlainServer.void_units(edit self, receipt: Text, quantity: Str) -> Text {
  units = number_up_to(1_000_000, quantity) else return "ERR bad_arguments"
  sale = @reports.first_where(report => report.receipt == receipt) else return "ERR unknown_sale"
  if sale.verb != "SALE" { return "ERR not_a_sale" }
  if units > sale.quantity { return "ERR too_many_units" }
  @handed_back.push(HandedBack { receipt, units })
  "OK"
}

// The reports as they'd be if only the remaining units had been sold.
fn PlainServer.unvoided(self) -> List<PlainReport> {
  var standing = List<PlainReport>()
  for report in @reports.filter(each_one => not @voided.has(each_one.receipt)) {
    voids = @handed_back.filter(void => void.receipt == report.receipt)
    units = voids.map(void => void.units).max() else 0
    if units == 0 or units < report.quantity {
      standing.push(PlainReport { ..report, quantity: report.quantity - units })
    }
  }

  standing
}

fn PlainServer.stock(self, zone: Str, seconds: Str, item: Str) -> Text {
  window = number_up_to(six_hours, seconds) else return "ERR bad_arguments"
  if zone == "*" { return "ERR bad_arguments" }
  left = model.left(@unvoided(), zone, item, @now).map(units => "{units}") else "-"
  "OK {left} {model.sold(@unvoided(), zone, item, window, @now)}"
}

fn PlainServer.subscribe(
  edit self,
  client: Int,
  verb: Str,
  name: Str,
  zone: Str,
  seconds: Str,
  places: Str,
) -> Text {
  window = number_up_to(six_hours, seconds) else return "ERR bad_arguments"
  [from, to] = places.split('-').list() else return "ERR bad_arguments"
  last = number_up_to(100, to) else return "ERR bad_arguments"
  first = number_up_to(last, from) else return "ERR bad_arguments"
  if verb == "LOW" and zone == "*" { return "ERR bad_arguments" }
  if @find(client, name) is not none { return "ERR name_in_use" }

  question = Question { verb, zone, window, first, last }
  @subscriptions.push(Subscription { client, name, question, runner: Runner.new() })
  "OK"
}

fn PlainServer.unsubscribe(edit self, client: Int, name: Str) -> Text {
  index = @find(client, name) else return "ERR unknown_subscription"
  _ = @subscriptions.remove(index)
  "OK"
}

fn PlainServer.find(self, client: Int, name: Str) -> Size? {
  @subscriptions.find_where(each_one => each_one.client == client and each_one.name == name)
}

fn number_up_to(limit: Int, text: Str) -> Int? {
  if text.to_int() is some(number) and 1 <= number <= limit { number } else { none }
}

// ## Notices

// Returns the notices that are due to a client, and takes them as heard. They depend on nothing
// but the reports, the time and that client's own subscriptions.
pub fn PlainServer.take_notices(edit self, client: Int) -> Text {
  counted = @unvoided()
  var lines = ""
  for subscription in @subscriptions.filter(each_one => each_one.client == client) {
    before = subscription.runner.ranking()
    after = model.fresh_count(counted, subscription.question, @now)
    if before != after {
      lines.add("NOTICE {subscription.name}{changes(before, after)}\n")
    }
  }

  @hear(client, lines)
  lines
}

// Applies notices to a client's subscriptions.
pub fn PlainServer.hear(edit self, client: Int, lines: Str) {
  for line in lines.lines() {
    index = @find(client, line.words().list()[1]) else panic("nobody asked for {line}")
    @subscriptions[index].runner.hear(line)
  }
}

fn changes(ranking_before: [Text], ranking_after: [Text]) -> Text {
  before = places_by_item(ranking_before)
  after = places_by_item(ranking_after)
  var words = ""
  for item, from in before {
    if not after.has(item) { words.add(" depart:{item}:{from}") }
  }

  for item, to in after {
    match before.get(item) {
      none => words.add(" arrive:{item}:{to}")
      some(from) => if from != to { words.add(" move:{item}:{from}:{to}") }
    }
  }

  words
}

fn places_by_item(ranking: [Text]) -> Map<Text, Text> {
  var places = Map<Text, Text>()
  for entry in ranking {
    [place, item] = entry.words().list() else panic("{entry} isn't a place and an item")
    places[item] = place
  }

  places
}
