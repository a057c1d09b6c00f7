import ./model { PlainReport, Question, Runner }
import ./protocol
import ./reports { Quantity }

const kickoff = 1_800_000_000

fn receipt(number: Int) -> ReportId { ReportId { stand: "s1", receipt: "{number}" } }

// Publishes a report about the north concourse, as `ring_up`, `count` and `deliver` do.
fn Broker.report(
  edit self,
  kind: Kind,
  number: Int,
  item: Name,
  quantity: Quantity,
  time: Second? = none,
  has_memory: Bool = true,
) {
  _ = @publish(receipt(number), Report { kind, zone: "north", item, quantity }, time, has_memory)
}

fn Broker.ring_up(edit self, number: Int, item: Name, quantity: Quantity, time: Second? = none) {
  @report(:sale, number, item, quantity, time)
}

fn Broker.count(edit self, number: Int, item: Name, quantity: Quantity, time: Second? = none) {
  @report(:count, number, item, quantity, time)
}

fn Broker.deliver(edit self, number: Int, item: Name, quantity: Quantity, time: Second? = none) {
  @report(:delivery, number, item, quantity, time)
}

fn north(window: Window) -> Scope { Scope { subject: :best_sellers(:zone("north")), window } }

fn runner(name: Name) -> Subscriber { Subscriber { client: ClientId(1), name } }

const top_three = Places { first: 1, last: 3 }

fn Broker.leaders(self, scope: Scope) -> List<Text> { @boards[scope].leaders }

fn Broker.caps_sold(self) -> Int { @level(Shelf { zone: "north", item: "cap" }, 600).sold }

fn broker_with(scopes: [Scope]) -> Broker {
  var broker = Broker.new(kickoff)
  for scope in scopes { broker.subscribe(scope, runner("top"), top_three) }

  broker
}

// ## Rankings

test "a sale counts from its own second, for as many seconds as the window has" {
  var broker = broker_with([north(600)])
  broker.ring_up(1, "cap", 1, kickoff + 10)

  // The clock is set back twice along the way.
  for (seconds, is_counted) in [
    (9, false),
    (10, true),
    (609, true),
    (610, false),
    (609, true),
    (0, false),
    (5000, false),
  ] {
    _ = broker.set_time(kickoff + seconds)
    expect broker.leaders(north(600)).has("cap") == is_counted
  }
}

test "subscriptions to different places share a board, until the last of them ends" {
  var broker = broker_with([north(600)])
  broker.subscribe(north(600), runner("rest"), Places { first: 2, last: 9 })
  expect broker.boards.size == 1

  broker.unsubscribe(north(600), runner("top"))
  broker.ring_up(1, "cap", 2)
  broker.ring_up(2, "mug", 1)
  expect broker.take_notice(north(600), runner("rest")) == [:arrival("mug", 2)]

  broker.unsubscribe(north(600), runner("rest"))
  expect broker.boards.is_empty()
}

// ## Repeats

test "a repeat can leave out its time, but can't give another" {
  var broker = Broker.new(kickoff)
  broker.ring_up(1, "cap", 1)
  _ = broker.set_time(kickoff + 5)
  broker.ring_up(1, "cap", 1)
  broker.ring_up(1, "cap", 1, kickoff)
  expect broker.ring_up(1, "cap", 1, kickoff + 5) fails :conflict
}

test "a voided sale stays voided if both are sent again" {
  var broker = broker_with([north(600)])
  broker.ring_up(1, "cap", 5)
  broker.ring_up(2, "cap", 1)
  broker.ring_up(3, "mug", 2)
  for _ in 0..2 {
    _ = broker.void(receipt(1))
    broker.ring_up(1, "cap", 5)
    expect broker.leaders(north(600)) == ["mug", "cap"]
  }
}

test "a partly voided sale is repeated as it was rung up, and gets no units back" {
  var broker = Broker.new(kickoff)
  broker.ring_up(1, "cap", 12)
  _ = broker.void_part(receipt(1), 1)
  broker.ring_up(1, "cap", 12)
  expect broker.ring_up(1, "cap", 11) fails :conflict
  expect broker.caps_sold() == 11

  _ = broker.void(receipt(1))
  broker.ring_up(1, "cap", 12)
  expect broker.caps_sold() == 0
}

// ## Voids

test "a void of an old sale takes nothing from a later period" {
  var broker = broker_with([north(60), north(600)])
  broker.ring_up(1, "cap", 5)
  _ = broker.set_time(kickoff + 100)
  broker.ring_up(2, "cap", 3)
  broker.ring_up(3, "mug", 2)
  broker.ring_up(4, "pin", 4, kickoff + 1)

  _ = broker.void(receipt(1))
  expect broker.leaders(north(60)) == ["cap", "mug"]
  expect broker.leaders(north(600)) == ["pin", "cap", "mug"]

  // Nor is it taken away again when its time is up.
  _ = broker.set_time(kickoff + 601)
  expect broker.leaders(north(600)) == ["cap", "mug"]
}

test "the largest total holds, however often and however late the others are sent" {
  var broker = Broker.new(kickoff)
  broker.ring_up(1, "cap", 12)
  for (total, remaining) in [(2, 10), (2, 10), (1, 10), (3, 9), (5, 7), (5, 7), (1, 7)] {
    _ = broker.void_part(receipt(1), total)
    expect broker.caps_sold() == remaining
  }
}

test "a total that's the whole sale takes nothing from another sale" {
  var broker = broker_with([north(600)])
  broker.ring_up(1, "cap", 5)
  broker.ring_up(2, "cap", 7)
  _ = broker.void_part(receipt(1), each(1..=5))
  _ = broker.void_part(receipt(1), 5)
  expect broker.caps_sold() == 7

  _ = broker.void_part(receipt(1), each(1..=5))
  expect broker.void_part(receipt(1), 6) fails :too_many_units
  expect broker.caps_sold() == 7
}

test "a count or a delivery can only be voided whole, even once it has been" {
  var broker = Broker.new(kickoff)
  broker.report(each(Kind.count, Kind.delivery), 1, "cap", 2)
  if each(false, true) { _ = broker.void(receipt(1)) }
  expect broker.void_part(receipt(1), each(1..=3)) fails :not_a_sale
}

// ## Times

test "a sale can be as old as the longest window, and up to a minute ahead" {
  var broker = Broker.new(kickoff)
  broker.ring_up(1, "cap", 1, kickoff - 21_599)
  broker.ring_up(2, "cap", 1, kickoff + 60)
  expect broker.ring_up(3, "cap", 1, kickoff - 21_600) fails :too_old
  expect broker.ring_up(3, "cap", 1, kickoff + 61) fails :in_the_future
}

test "a sale is forgotten once no window can reach it" {
  var broker = Broker.new(kickoff)
  broker.ring_up(1, "cap", 1)
  _ = broker.set_time(kickoff + 21_599)
  _ = broker.void(receipt(1))

  _ = broker.set_time(kickoff + 21_600)
  expect broker.void(receipt(1)) fails :unknown_sale
  broker.ring_up(1, "mug", 1)
}

test "what was handed back is forgotten with its sale" {
  var broker = Broker.new(kickoff)
  for round in 1..=2 {
    broker.ring_up(1, "cap", 3)
    _ = broker.void_part(receipt(1), 1)
    expect broker.caps_sold() == 2
    _ = broker.set_time(kickoff + round * 21_600)
    expect broker.void_part(receipt(1), 1) fails :unknown_sale
  }
}

// ## Counts that would mislead

test "a new count can't be ahead, but its repeat can once the clock is set back" {
  var broker = Broker.new(kickoff)
  expect broker.count(1, "cap", 5, kickoff + 1) fails :in_the_future
  broker.count(1, "cap", 5, kickoff)

  _ = broker.set_time(kickoff - 1)
  broker.count(1, "cap", 5, kickoff)
  expect broker.count(2, "cap", 5, kickoff) fails :in_the_future
}

test "a count on top of a delivery gets any other refusal first" {
  var broker = Broker.new(kickoff, Quotas { reports: 2 })
  broker.deliver(1, "cap", 5)
  expect broker.count(2, "cap", 5) fails :just_delivered
  expect broker.report(:count, 2, "cap", 5, has_memory: false) fails :out_of_memory
  expect broker.count(1, "cap", 5) fails :conflict

  broker.ring_up(2, "cap", 1)
  expect broker.count(3, "cap", 5) fails :too_many_sales
}

test "a count is only held up by a delivery in the present second, until each of those is voided" {
  var broker = Broker.new(kickoff)
  for number, offset in [0, 0, -1, 1] { broker.deliver(number, "cap", 5, kickoff + offset) }

  for number in 0..2 {
    expect broker.count(9, "cap", 5) fails :just_delivered
    _ = broker.void(receipt(number))
  }

  broker.count(9, "cap", 5)
}

// ## Quotas

test "a full broker refuses new sales, but takes repeats and voids, and recovers in time" {
  var broker = Broker.new(kickoff, Quotas { reports: 2 })
  broker.ring_up(1, "cap", 1, kickoff - 21_599)
  broker.ring_up(2, "cap", 1)
  expect broker.ring_up(3, "cap", 1) fails :too_many_sales
  broker.ring_up(2, "cap", 1)
  _ = broker.void(receipt(2))

  _ = broker.set_time(kickoff + 1)
  broker.ring_up(3, "cap", 1)
}

test "part of a sale can be voided when the quotas are full" {
  var broker = Broker.new(kickoff, Quotas { reports: 1, items: 1 })
  broker.ring_up(1, "cap", 1_000_000)
  _ = broker.void_part(receipt(1), 999_999)
  expect broker.caps_sold() == 1
}

test "counts and deliveries share the quotas with sales" {
  kind = each(Kind.count, Kind.delivery)
  var broker = Broker.new(kickoff, Quotas { reports: 2, items: 1 })
  broker.report(kind, 1, "cap", 1)
  expect broker.ring_up(2, "mug", 1) fails :too_many_items
  expect broker.report(kind, 2, "mug", 1) fails :too_many_items
  expect broker.report(kind, 2, "cap", 1, has_memory: false) fails :out_of_memory

  broker.ring_up(2, "cap", 1)
  expect broker.ring_up(3, "cap", 1) fails :too_many_sales
  expect broker.report(kind, 3, "cap", 1) fails :too_many_sales
  broker.report(kind, 1, "cap", 1, has_memory: false)
}

test "an item takes up room until its last sale is forgotten" {
  var broker = Broker.new(kickoff, Quotas { items: 1 })
  broker.ring_up(1, "cap", 1)
  broker.ring_up(2, "cap", 1, kickoff + 1)
  _ = broker.set_time(kickoff + 21_600)
  expect broker.ring_up(3, "mug", 1) fails :too_many_items

  _ = broker.set_time(kickoff + 21_601)
  broker.ring_up(3, "mug", 1)
}

test "the quota on rankings doesn't stop anyone from joining one that's there" {
  var broker = Broker.new(kickoff, Quotas { rankings: 1 })
  broker.subscribe(north(60), runner("a"), top_three)
  expect broker.subscribe(north(61), runner("b"), top_three) fails :too_many_rankings
  broker.subscribe(north(60), runner("b"), top_three)
}

// ## Memory

test "without memory, a new sale is refused and a repeat is accepted" {
  var broker = Broker.new(kickoff)
  broker.ring_up(1, "cap", 1)
  broker.report(:sale, 1, "cap", 1, has_memory: false)
  expect broker.report(:sale, 2, "cap", 1, has_memory: false) fails :out_of_memory
}

test "room is kept for each item that a ranking doesn't have yet" {
  var broker = broker_with([north(60), north(600)])
  broker.ring_up(1, "cap", 1)
  expect broker.totals_to_come() == 0

  broker.ring_up(2, "mug", 1, kickoff + 5)
  broker.ring_up(3, "mug", 1, kickoff + 5)
  expect broker.totals_to_come() == 2
  _ = broker.set_time(kickoff + 5)
  expect broker.totals_to_come() == 0

  // Both would come back to the shorter window if the clock were set back.
  _ = broker.set_time(kickoff + 100)
  expect broker.totals_to_come() == 2
}

test "a new ranking needs room for every item, and a shared one needs none" {
  var broker = broker_with([north(60)])
  broker.ring_up(1, "cap", 1)
  broker.ring_up(2, "mug", 1, kickoff + 5)
  expect broker.totals_to_follow(north(60)) == 0
  expect broker.totals_to_follow(north(600)) == 2

  // It takes one total now, and room is kept for the other.
  before = broker.totals_to_come()
  broker.subscribe(north(600), runner("long"), Places { first: 1, last: 1 })
  expect broker.totals_to_follow(north(600)) == 0
  expect broker.totals_to_come() == before + 1
}

test "room is kept for each subscription's places, until it ends" {
  var broker = broker_with([north(60), north(600)])
  broker.subscribe(north(60), runner("rest"), Places { first: 91, last: 100 })
  expect broker.places_followed() == 16
  broker.unsubscribe(north(60), runner("top"))
  expect broker.places_followed() == 13
}

// ## Against the plain model

// Does each thing to both the broker and the model, and then compares them. A runner's slot is the
// position of its question, and is its client id too.
type Trial {
  questions: List<Question>,
  broker: Broker = Broker.new(kickoff),
  runners: Map<Int, Runner> = Map(),  // by slot, for those that are subscribed
  remembered: List<PlainReport> = [],
  standing: List<PlainReport> = [],  // those of them that haven't been voided
}

fn scope_of(question: Question) -> Scope {
  Question { verb, zone, window, .. } = question
  if verb == "LOW" { return Scope { subject: :running_out(zone), window } }
  Scope { subject: :best_sellers(if zone == "*" { :stadium } else { :zone(zone) }), window }
}

fn subscriber_of(slot: Int) -> Subscriber { Subscriber { client: ClientId(slot), name: "top" } }

table verb_of(kind: Kind) -> Str {
  :sale     => "SALE"
  :count    => "COUNT"
  :delivery => "DELIVER"
}

// Every question begins with a runner.
fn Trial.new(questions: [Question]) -> Trial {
  var trial = Trial { questions }
  for slot in 0..questions.size { trial.toggle_subscription(slot) }

  trial
}

// The report is dated `offset` seconds from now.
fn Trial.publish(edit self, number: Int, report: Report, offset: Int) {
  Report { kind, zone, item, quantity } = report
  time = @broker.now + offset
  plain = PlainReport { verb: verb_of(kind), receipt: "{number}", zone, item, quantity, time }
  is_new = not @remembers(number)
  var woken = Set<ClientId>()
  if not is_new and not @remembered.has(plain) {
    expect @broker.publish(receipt(number), report, time, has_memory: true) fails :conflict
  } else if is_new and kind is :count and offset > 0 {
    expect @broker.publish(receipt(number), report, time, has_memory: true) fails :in_the_future
  } else {
    woken = @broker.publish(receipt(number), report, time, has_memory: true)
    if is_new {
      @remembered.push(plain)
      @standing.push(plain)
    }
  }

  @compare(woken)
}

fn Trial.void(edit self, number: Int) {
  var woken = Set<ClientId>()
  if @remembers(number) {
    woken = @broker.void(receipt(number))
    @standing.retain(report => report.receipt != "{number}")
  } else {
    expect @broker.void(receipt(number)) fails :unknown_sale
  }

  @compare(woken)
}

fn Trial.move_clock(edit self, seconds: Int) {
  now = @broker.now + seconds
  @remembered.retain(report => now - report.time < 21_600)
  @standing.retain(report => now - report.time < 21_600)
  woken = @broker.set_time(now)
  @compare(woken)
}

fn Trial.toggle_subscription(edit self, slot: Int) {
  question = @questions[slot]
  if @runners.swap_remove(slot) is none {
    places = Places { first: question.first, last: question.last }
    @broker.subscribe(scope_of(question), subscriber_of(slot), places)
    @runners[slot] = Runner.new()
    _ = @pass_on_notice(slot)
  } else {
    @broker.unsubscribe(scope_of(question), subscriber_of(slot))
  }

  @compare(woken: Set())
}

fn Trial.remembers(self, number: Int) -> Bool {
  @remembered.any(report => report.receipt == "{number}")
}

// Returns whether the runner had one.
fn Trial.pass_on_notice(edit self, slot: Int) -> Bool {
  changes = @broker.take_notice(scope_of(@questions[slot]), subscriber_of(slot))
    else panic("the subscription is gone")
  if not changes.is_empty() { @runners[slot].hear(protocol.notice_line("top", changes)) }
  not changes.is_empty()
}

// Only the runners that were woken get a notice, so one that's missed is left with a stale ranking.
fn Trial.compare(edit self, woken: Set<ClientId>) {
  now = @broker.now
  for slot in @runners.keys() {
    if woken.has(ClientId(slot)) { expect @pass_on_notice(slot) }

    question = @questions[slot]
    scope = scope_of(question)
    expect @runners[slot].ranking() == model.fresh_count(@standing, question, now)
    expect new_board(scope, @broker.ledger, now).leaders == @broker.leaders(scope)

    Question { zone, window, .. } = question
    if zone == "*" { continue }
    for item in Item.all {
      level = @broker.level(Shelf { zone, item: item.name }, window)
      expect level.left == model.left(@standing, zone, item.name, now)
      expect level.sold == model.sold(@standing, zone, item.name, window, now)
    }
  }
}

// With so few of each, steps often tie, overlap and meet the edge of a window.
type Item = cap | mug | pin | scarf
type Zone = north | south
type Receipt = Int where 0 <= it < 16
type Few = Int where 1 <= it <= 3
type Seconds = Int where -4 <= it <= 4
type Slot = Int where 0 <= it < 5

// These reuse receipts, and runners come and go.
type SalesStep =
  | sell(Receipt, Zone, Item, Few, offset: Seconds)
  | void(Receipt)
  | move_clock(Seconds)
  | toggle_subscription(Slot)

test "after every step, each runner's notices add up to a fresh count" (steps: List<SalesStep>) {
  var trial = Trial.new([
    Question { zone: "north", window: 5, first: 1, last: 2 },
    Question { zone: "north", window: 5, first: 2, last: 4 },
    Question { zone: "south", window: 1, first: 1, last: 1 },
    Question { zone: "*", window: 3, first: 1, last: 100 },
    Question { zone: "*", window: 9, first: 3, last: 3 },
  ])

  for step in steps {
    match step {
      :sell(number, zone, item, quantity, offset) => {
        sale = Report { kind: :sale, zone: zone.name, item: item.name, quantity }
        trial.publish(number, sale, offset)
      }
      :void(number) => trial.void(number)
      :move_clock(seconds) => trial.move_clock(seconds)
      :toggle_subscription(slot) => trial.toggle_subscription(slot)
    }
  }
}

// Reports are dated around now, and around the time when they'd be forgotten.
table Era | offset: Int {
  recent  | 0
  oldest  | -21_595
}

// Each report here has a new receipt.
type StockStep =
  | report(Kind, Zone, Item, Few, Era, Seconds)
  | count_nothing(Item, Seconds)
  | void(Receipt)
  | move_clock(Seconds)
  | skip_six_hours

// Several items begin close to running out.
const stocked: List<StockStep> = [
  :report(:count, :north, :cap, 3, :recent, -3),
  :report(:count, :north, :mug, 3, :oldest, -2),
  :report(:count, :north, :pin, 2, :recent, -1),
  :report(:count, :south, :cap, 2, :oldest, -3),
  :report(:sale, :north, :cap, 2, :recent, -2),
  :report(:sale, :north, :mug, 2, :recent, 0),
  :report(:sale, :north, :pin, 1, :recent, -1),
  :report(:sale, :south, :cap, 1, :oldest, -1),
]

test "after every step, stock and its rankings match a fresh reckoning" (steps: List<StockStep>) {
  var trial = Trial.new([
    Question { verb: "LOW", zone: "north", window: 1, first: 1, last: 100 },
    Question { verb: "LOW", zone: "north", window: 4, first: 1, last: 100 },
    Question { verb: "LOW", zone: "north", window: 4, first: 2, last: 3 },
    Question { verb: "LOW", zone: "south", window: 21_600, first: 1, last: 100 },
  ])

  var next_receipt = 0
  for step in stocked + steps {
    match step {
      :report(kind, zone, item, quantity, era, offset) => {
        report = Report { kind, zone: zone.name, item: item.name, quantity }
        trial.publish(next_receipt, report, era.offset + offset)
        next_receipt += 1
      }
      :count_nothing(item, offset) => {
        count = Report { kind: :count, zone: "north", item: item.name, quantity: 0 }
        trial.publish(next_receipt, count, offset)
        next_receipt += 1
      }
      :void(number) => trial.void(number)
      :move_clock(seconds) => trial.move_clock(seconds)
      :skip_six_hours => trial.move_clock(21_597)
    }
  }
}

// ## Parts, against a broker that sold only what remains

type SaleNumber = Int where 0 <= it < 3
type SmallTotal = Int where 1 <= it <= 6
type Comeback = void_part(SaleNumber, SmallTotal) | move_clock(Seconds)

// Each has its item, its quantity and its time.
const large_sales: List<(Name, Quantity, Second)> = [
  ("cap", 9, kickoff - 2),
  ("mug", 12, kickoff),
  ("cap", 6, kickoff + 2),
]

const short_scopes: List<Scope> = [
  Scope { subject: :best_sellers(:stadium), window: 4 },
  Scope { subject: :running_out("north"), window: 4 },
]

fn broker_that_sold(quantities: [Int]) -> Broker {
  var broker = broker_with(short_scopes)
  for number, (item, _, time) in large_sales {
    broker.count(100 + number, item, 14, kickoff - 1)
    if quantities[number] > 0 { broker.ring_up(number, item, quantities[number], time) }
  }

  broker
}

test "after parts are voided, it's as if only the rest had been sold" (steps: List<Comeback>) {
  var remaining: List<Int> = large_sales.map(sale => sale.1)
  var broker = broker_that_sold(remaining)
  for step in steps {
    match step {
      :void_part(number, total) => {
        remaining[number] = min(remaining[number], large_sales[number].1 - total)
        _ = broker.void_part(receipt(number), total)
      }
      :move_clock(seconds) => { _ = broker.set_time(broker.now + seconds) }
    }

    var twin = broker_that_sold(remaining)
    _ = twin.set_time(broker.now)
    for scope in short_scopes { expect broker.leaders(scope) == twin.leaders(scope) }
    for item in ["cap", "mug"] {
      shelf = Shelf { zone: "north", item }
      expect broker.level(shelf, 4) == twin.level(shelf, 4)
    }
  }
}
