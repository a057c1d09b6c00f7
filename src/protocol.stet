// The lines that clients send, and the notices that they get. README.md describes them.
import ./notices { Change, Place, Places }
import ./reports { Kind, Name, Quantity, Report, ReportId, Second, TotalHandedBack }
import ./scopes { Scope, Subject, Window }
import ./shelves { Level, Shelf }

pub const max_line_size = 512

pub type Command =
  | time
  | publish(id: ReportId, report: Report, time: Second?)
  | void(id: ReportId)
  | void_part(id: ReportId, total: TotalHandedBack)
  | stock(shelf: Shelf, window: Window)
  | subscribe(name: Name, scope: Scope, places: Places)
  | unsubscribe(name: Name)

// The name of each case is the word in the reply.
pub type BadLine = unknown_command | bad_arguments

pub fn parse(line: [u8]) -> Command {
  text = line.utf8_lossy()
  words = text.words().list()
  verb = words.first() else fail BadLine.unknown_command
  arguments = words[1..]
  command = match verb {
    "TIME" => parse_time(arguments)
    "SALE" => parse_report(:sale, arguments)
    "COUNT" => parse_report(:count, arguments)
    "DELIVER" => parse_report(:delivery, arguments)
    "VOID" => parse_void(arguments)
    "STOCK" => parse_stock(arguments)
    "SUB" => parse_subscription(arguments, parse_best_sellers)
    "LOW" => parse_subscription(arguments, parse_running_out)
    "UNSUB" => parse_unsubscription(arguments)
    else => fail BadLine.unknown_command
  }

  command else fail BadLine.bad_arguments
}

fn parse_time(arguments: [Str]) -> Command? {
  if arguments.is_empty() { :time } else { none }
}

fn parse_report(kind: Kind, arguments: [Str]) -> Command? {
  [stand, receipt, zone, item, units, ..] = arguments else return none
  time: Second? = match arguments[5..] {
    [] => none
    [seconds] => some(try Second.of(try seconds.parse_digits(10)))
    else => return none
  }

  quantity = try Quantity.of(try units.parse_digits(10))
  if quantity == 0 and kind is not :count { return none }
  report = Report { kind, zone: try Name.of(zone), item: try Name.of(item), quantity }
  :publish(try parse_id(stand, receipt), report, time)
}

fn parse_void(arguments: [Str]) -> Command? {
  [stand, receipt, ..] = arguments else return none
  id = try parse_id(stand, receipt)
  match arguments[2..] {
    [] => :void(id)
    [units] => :void_part(id, try TotalHandedBack.of(try units.parse_digits(10)))
    else => none
  }
}

fn parse_id(stand: Str, receipt: Str) -> ReportId? {
  ReportId { stand: try Name.of(stand), receipt: try Name.of(receipt) }
}

fn parse_stock(arguments: [Str]) -> Command? {
  [zone, seconds, item] = arguments else return none
  :stock(Shelf { zone: try Name.of(zone), item: try Name.of(item) }, try parse_window(seconds))
}

fn parse_window(text: Str) -> Window? { Window.of(try text.parse_digits(10)) }

fn parse_subscription(arguments: [Str], parse_subject: fn(Str) -> Subject?) -> Command? {
  [name, zone, seconds, places] = arguments else return none
  scope = Scope { subject: try parse_subject(zone), window: try parse_window(seconds) }
  :subscribe(try Name.of(name), scope, try parse_places(places))
}

fn parse_best_sellers(zone: Str) -> Subject? {
  :best_sellers(if zone == "*" { :stadium } else { :zone(try Name.of(zone)) })
}

fn parse_running_out(zone: Str) -> Subject? { :running_out(try Name.of(zone)) }

// Reads a range such as `1-5`.
fn parse_places(text: Str) -> Places? {
  (from, to) = text.cut('-')
  first = try Place.of(try from.parse_digits(10))
  last = try Place.of(try (try to).parse_digits(10))
  if first <= last { Places { first, last } } else { none }
}

fn parse_unsubscription(arguments: [Str]) -> Command? {
  [name] = arguments else return none
  :unsubscribe(try Name.of(name))
}

pub fn stock_reply(level: Level) -> Text {
  if level.left is some(left) { "OK {left} {level.sold}" } else { "OK - {level.sold}" }
}

pub fn notice_line(subscription: Name, changes: [Change]) -> Text {
  words = changes.map(change => match change {
    :arrival(item, to) => "arrive:{item}:{to}"
    :departure(item, from) => "depart:{item}:{from}"
    :move(item, from, to) => "move:{item}:{from}:{to}"
  })

  "NOTICE {subscription} {words.join(" ")}\n"
}
