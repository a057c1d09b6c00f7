// The broker's state and its rules. Nothing here waits or reads the clock. A method that can change
// a ranking returns the clients to wake.
part memory

import ./board { Board, ClientId, Subscriber }
import ./board_upkeep {
  add_to_boards, fresh_shortage, is_fresh, leaves_best_sellers, misses_nobody, new_board,
  roll_boards,
}
import ./ledger { Ledger, Part, Record, units_in }
import ./notices { Change, Places, View, applied, is_in_order, is_real, max_place }
import ./quotas { Quotas }
import ./reports { Kind, Name, Refusal, Report, ReportId, Second, TotalHandedBack }
import ./scopes { Area, Period, Scope, Window, last_seconds, max_window }
import ./shelves { Level, Shelf, shelf_of }
import ./shortages { is_soonest }
import ./tally { is_top }

const max_seconds_ahead = 60  // how far a sale or a delivery may be ahead of the broker's clock

pub type Broker {
  pub readonly now: Second,
  quotas: Quotas,
  ledger: Ledger = Ledger.new(),
  boards: Map<Scope, Board> = Map(),
}
  // **Totals.** The rolling totals always equal a fresh count.
  claim every scope, board in @boards { is_fresh(board, scope, @ledger, @now) }

  // **Quotas.** It never holds more than they allow.
  claim @ledger.size() <= @quotas.reports and @ledger.items().size() <= @quotas.items
  claim @boards.size <= @quotas.rankings
  claim every method { @quotas == old @quotas }

  // A ranking takes up room only while someone subscribes to it.
  claim every _, board in @boards { not board.views.is_empty() }

  // **Counts.** Unless the clock is set back, none lies in wait to undo what's reported after it.
  claim every method {
    if (old @ledger).has_no_count_after(old @now) and @now >= old @now {
      @ledger.has_no_count_after(@now)
    }
  }

// Whether this is the ranking that a fresh count gives. Only one can be, as `only_one_is_top`
// and `only_one_is_soonest` show.
spec fn Broker.is_fresh_ranking(self, scope: Scope, ranking: [Text]) -> Bool {
  match scope.subject {
    :best_sellers(area) =>
      is_top(ranking, max_place, item => @ledger.sold(area, scope.period_at(@now), item))
    :running_out(zone) => is_soonest(
      ranking,
      max_place,
      item => fresh_shortage(@ledger, Shelf { zone, item }, scope.window, @now),
    )
  }
}

// What a subscriber has been told so far.
spec fn Broker.view(self, scope: Scope, subscriber: Subscriber) -> View? {
  (try @boards.get(scope)).views.get(subscriber)
}

// **Independence.** Nobody else's subscription is touched.
spec fn leaves_others(before: Broker, after: Broker, scope: Scope, subscriber: Subscriber) -> Bool {
  identical(after.ledger, before.ledger)
    and after.now == before.now
    and every other_scope: Scope, other: Subscriber {
      (other_scope == scope and other == subscriber)
        or after.view(other_scope, other) == before.view(other_scope, other)
    }
}

// **Late reports.** A sale or a delivery from before its shelf's latest count changes nothing
// that's left.
spec fn respects_the_count(before: Broker, after: Broker, record: Record) -> Bool {
  every shelf: Shelf {
    is_before_count =
      before.ledger.latest_count(shelf, before.now) is some(count) and record.time < count.time
    if is_before_count and record.report.kind is not :count {
      after.ledger.left(shelf, after.now) == before.ledger.left(shelf, before.now)
    }
  }
}

pub fn Broker.new(now: Second, quotas: Quotas = Quotas {}) -> Broker {
  claim result.ledger.has_no_count_after(now)

  Broker { now, quotas }
}

// ## Stands

// Records a report, unless it's a repeat of one that the broker already has. If its stand gives no
// time, it happened now.
pub fn Broker.publish(
  edit self,
  id: ReportId,
  report: Report,
  stand_time: Second?,
  has_memory: Bool,
) -> Set<ClientId> {
  spec is_new = (old @ledger).find(id) is none
  spec added = Record { id, report, time: stand_time else old @now }
  spec its_shelf = shelf_of(report)
  spec is_untimed_count = report.kind is :count and stand_time is none

  // A new report is only refused for its time, a quota, lack of memory or a delivery that it may
  // have counted, and it's told which.
  claim if is_new {
    age = old @now - added.time
    items = (old @ledger).items()
    if age >= max_window {
      fails :too_old
    } else if age < -max_seconds_ahead or (age < 0 and report.kind is :count) {
      fails :in_the_future
    } else if (old @ledger).size() >= @quotas.reports {
      fails :too_many_sales
    } else if not items.has(report.item) and items.size() >= @quotas.items {
      fails :too_many_items
    } else if not has_memory {
      fails :out_of_memory
    } else if is_untimed_count
        and (old @ledger).delivered(its_shelf, last_seconds(1, old @now)) > 0 {
      fails :just_delivered
    } else {
      succeeds
    }
  }

  // Someone who has just counted a shelf is never told that it holds more than they saw.
  claim if succeeds and is_new and is_untimed_count {
    @ledger.left(its_shelf, @now) is some(units) and units <= report.quantity
  }

  // **Repeats.** A remembered receipt is accepted for the same report, even if that was voided or
  // the broker is full. With any other report or time, it's a conflict.
  claim if (old @ledger).find(id) is some(earlier) {
    is_repeat = earlier.original() == report and earlier.time == (stand_time else earlier.time)
    if is_repeat { succeeds } else { fails :conflict }
  }

  // **Once only.** A new report is remembered, and a sale adds its units. Anything else changes
  // nothing.
  claim if succeeds and is_new {
    @ledger.find(id) == added and every area: Area, period: Period, item: Text {
      @ledger.sold(area, period, item)
        == (old @ledger).sold(area, period, item) + units_in(added, area, period, item)
    }
  }

  claim respects_the_count(old self, self, added)
  claim if report.kind is not :sale { leaves_best_sellers(old @boards, @boards) }
  claim if fails or not is_new { identical(self, old self) }
  claim every other: ReportId {
    other == id or @ledger.find(other) == (old @ledger).find(other)
  }

  claim @now == old @now
  claim if succeeds { misses_nobody(old @boards, @boards, result) }

  if @ledger.find(id) is some(earlier) {
    if not earlier.is_repeated_by(report, stand_time) { fail Refusal.conflict }
    return Set()
  }

  if @reason_to_refuse(report, stand_time, has_memory) is some(reason) { fail reason }

  record = Record { id, report, time: stand_time else @now }
  @ledger.add(record)
  proof @ledger.only_deliveries_add_to_a_count(record)
  proof ledger.other_shelves_keep_their_levels(old @ledger, @ledger, record, @now)
  proof ledger.only_counts_change_the_count(old @ledger, @ledger, record, @now)
  add_to_boards(edit @boards, @ledger, @now, record, 1)
}

// Returns the first reason why a new report can't be accepted, if there is one.
fn Broker.reason_to_refuse(
  self,
  report: Report,
  stand_time: Second?,
  has_memory: Bool,
) -> Refusal? {
  time = stand_time else @now
  if time < oldest_kept(@now) { return :too_old }
  if time > latest_allowed(report.kind, @now) { return :in_the_future }
  if @ledger.lack_of_room(report.item, @quotas) is some(reason) { return reason }
  if not has_memory { return :out_of_memory }
  if @may_count_a_delivery_twice(report, stand_time) { return :just_delivered }
  none
}

// When its second came, a count from the future would undo all that had been reported since.
fn latest_allowed(kind: Kind, now: Second) -> Int {
  if kind is :count { now } else { now + max_seconds_ahead }
}

// A count with no time is from the start of the present second, so a delivery that it saw in that
// second would be added to it again.
fn Broker.may_count_a_delivery_twice(self, report: Report, stand_time: Second?) -> Bool {
  report.kind is :count and stand_time is none and @ledger.has_delivery(shelf_of(report), @now)
}

pub fn Broker.void(edit self, id: ReportId) -> Set<ClientId> {
  claim if (old @ledger).find(id) is none { fails :unknown_sale } else { succeeds }
  claim if fails or ((old @ledger).find(id) is some(target) and target.is_voided) {
    identical(self, old self)
  }

  // **Voids.** A void takes away just what its report added, which is nothing the second time.
  claim if (old @ledger).find(id) is some(target) {
    @ledger.find(id) == Record { ..target, is_voided: true }
      and every area: Area, period: Period, item: Text {
        @ledger.sold(area, period, item)
          == (old @ledger).sold(area, period, item) - units_in(target, area, period, item)
      }
  }

  claim if (old @ledger).find(id) is some(target) {
    respects_the_count(old self, self, target)
      and if target.report.kind is not :sale { leaves_best_sellers(old @boards, @boards) }
  }

  // It never hides demand in a period that its report wasn't in.
  claim if (old @ledger).find(id) is some(target) {
    every area: Area, period: Period, item: Text {
      period.start <= target.time < period.end
        or @ledger.sold(area, period, item) == (old @ledger).sold(area, period, item)
    }
  }

  claim every other: ReportId {
    other == id or @ledger.find(other) == (old @ledger).find(other)
  }

  claim @now == old @now
  claim if succeeds { misses_nobody(old @boards, @boards, result) }

  record = copy (@ledger.find(id) else fail Refusal.unknown_sale)
  if record.is_voided { return Set() }
  @ledger.void(record)
  proof ledger.other_shelves_keep_their_levels(old @ledger, @ledger, record, @now)
  proof ledger.only_counts_change_the_count(old @ledger, @ledger, record, @now)
  add_to_boards(edit @boards, @ledger, @now, record, -1)
}

// Takes the total that has been handed back of a sale so far, and cancels those of its units that
// earlier voids haven't.
pub fn Broker.void_part(edit self, id: ReportId, total: TotalHandedBack) -> Set<ClientId> {
  claim if (old @ledger).find(id) is some(target) {
    if target.report.kind is not :sale {
      fails :not_a_sale
    } else if total > target.original().quantity {
      fails :too_many_units
    } else {
      succeeds
    }
  } else {
    fails :unknown_sale
  }

  // **Returns.** What remains is the least that any void leaves, so neither their order nor their
  // repeats can matter. The rankings count just that.
  claim if succeeds and (old @ledger).find(id) is some(target) {
    @ledger.find(id) is some(rest)
      and rest.remaining() == min(target.remaining(), target.original().quantity - total)
      and every area: Area, period: Period, item: Text {
        @ledger.sold(area, period, item) - units_in(rest, area, period, item)
          == (old @ledger).sold(area, period, item) - units_in(target, area, period, item)
      }
  }

  // **Once only.** A refusal changes nothing, and nor does a total that has already come back.
  claim if fails { identical(self, old self) }
  claim if (old @ledger).find(id) is some(target) {
    if total <= target.original().quantity - target.remaining() { identical(self, old self) }
  }

  // A stand that sends its sale again is never told that it's a conflict.
  claim if (old @ledger).find(id) is some(target) {
    @ledger.find(id) is some(rest)
      and rest.original() == target.original()
      and rest.time == target.time
  }

  claim if (old @ledger).find(id) is some(target) { respects_the_count(old self, self, target) }
  claim every other: ReportId {
    other == id or @ledger.find(other) == (old @ledger).find(other)
  }

  claim @now == old @now
  claim if succeeds { misses_nobody(old @boards, @boards, result) }

  record = copy (@ledger.find(id) else fail Refusal.unknown_sale)
  if record.report.kind is not :sale { fail Refusal.not_a_sale }
  rung_up = record.original().quantity
  if total > rung_up { fail Refusal.too_many_units }
  if record.is_voided or total <= record.handed_back { return Set() }
  if total == rung_up { return @void(id) }

  part: Part = total - record.handed_back
  @ledger.void_part(record, part)
  proof ledger.only_counts_change_the_count(old @ledger, @ledger, record, @now)
  add_to_boards(edit @boards, @ledger, @now, record.only(part), -1)
}

// ## Time

// The first second of the longest window.
fn oldest_kept(now: Second) -> Int { now - max_window + 1 }

// Moves every window, by any amount. If the clock has been set back, they move back too.
pub fn Broker.set_time(edit self, now: Second) -> Set<ClientId> {
  claim @now == now and misses_nobody(old @boards, @boards, result)

  // No report is forgotten while a window could still count it. After that, its receipt is free.
  claim every id: ReportId {
    if (old @ledger).find(id) is some(record) and now - record.time < max_window {
      @ledger.find(id) == record
    } else {
      @ledger.find(id) is none
    }
  }

  claim every area: Area, window: Window, item: Text {
    @ledger.sold(area, last_seconds(window, now), item)
      == (old @ledger).sold(area, last_seconds(window, now), item)
  }

  // While no count is ahead, the passing of time never replaces a shelf's count with another.
  claim if (old @ledger).has_no_count_after(old @now) and now >= old @now {
    every shelf: Shelf {
      @ledger.latest_count(shelf, now) is none
        or @ledger.latest_count(shelf, now) == (old @ledger).latest_count(shelf, old @now)
    }
  }

  proof @ledger.no_count_is_later_than(@now)
  to_wake = roll_boards(edit @boards, @ledger, @now, now)
  @now = now
  @ledger.forget_before(oldest_kept(now))
  proof ledger.forgetting_keeps_the_levels(old @ledger, @ledger, now)
  to_wake
}

// ## Runners

pub fn Broker.level(self, shelf: Shelf, window: Window) -> Level {
  // **Stock.** The answer is always that of a fresh reckoning.
  claim result == @ledger.fresh_level(shelf, window, @now)

  @ledger.level(shelf, window, @now)
}

pub fn Broker.subscribe(edit self, scope: Scope, subscriber: Subscriber, places: Places) {
  spec has_room = (old @boards).has(scope) or (old @boards).size < (old @quotas).rankings
  claim if has_room { succeeds } else { fails :too_many_rankings and identical(self, old self) }
  claim if succeeds {
    @view(scope, subscriber) is some(view) and view.places == places and view.items.is_empty()
  }

  claim leaves_others(old self, self, scope, subscriber)

  if not @boards.has(scope) {
    if @boards.size >= @quotas.rankings { fail Refusal.too_many_rankings }
    @boards[scope] = new_board(scope, @ledger, @now)
  }

  @boards[scope].subscribe(subscriber, places)
}

// It's safe to repeat this.
pub fn Broker.unsubscribe(edit self, scope: Scope, subscriber: Subscriber) {
  claim @view(scope, subscriber) is none and leaves_others(old self, self, scope, subscriber)

  edit board = @boards.get(scope) else return
  board.unsubscribe(subscriber)
  if board.views.is_empty() { @boards.swap_remove(scope) }
}

pub fn Broker.has_notice(self, scope: Scope, subscriber: Subscriber) -> Bool {
  // There's a notice exactly when what the subscriber was told differs from a fresh count.
  claim if @view(scope, subscriber) is some(view) {
    @is_fresh_ranking(scope, @boards[scope].leaders)
      and result == (view.items != view.places.within(@boards[scope].leaders))
  } else {
    not result
  }

  @boards.get(scope) is some(board) and board.has_notice(subscriber)
}

// Returns the changes since the subscriber's last notice, or none if it isn't subscribed.
pub fn Broker.take_notice(edit self, scope: Scope, subscriber: Subscriber) -> List<Change>? {
  claim (result is none) == ((old self).view(scope, subscriber) is none)
  claim leaves_others(old self, self, scope, subscriber)

  // **Notices.** Applying the changes gives the subscriber's places in a freshly counted ranking.
  claim if result is some(changes) and (old self).view(scope, subscriber) is some(before) {
    ranking = @boards[scope].leaders
    @is_fresh_ranking(scope, ranking)
      and @view(scope, subscriber) is some(after)
      and after.places == before.places
      and after.items == before.places.within(ranking)
      and changes.is_empty() == (after.items == before.items)
      and every item: Text {
        applied(changes, item, before.place_of(item)) == after.place_of(item)
      }
  }

  // **Silence.** It names no item that kept its place, and gives no place that's wrong.
  claim if result is some(changes) and (old self).view(scope, subscriber) is some(before) {
    @view(scope, subscriber) is some(after)
      and every change in changes { is_real(change, before, after) }
  }

  claim if result is some(changes) { is_in_order(changes) }

  edit board = @boards.get(scope) else return none
  board.take_notice(subscriber)
}

// ## What would hurt a runner

pub proof fn Broker.points_at_the_right_shelves(self, zone: Name, window: Window, item: Text) {
  spec scope = Scope { subject: :running_out(zone), window }

  require @boards.has(scope)

  spec leaders = @boards[scope].leaders
  spec left = @ledger.left(Shelf { zone, item }, @now)

  // An empty shelf is only left out if every place is taken by another empty one.
  claim if left is some(units) and units <= 0 and not leaders.has(item) {
    leaders.size == max_place and every other in leaders {
      @ledger.left(Shelf { zone, item: other }, @now) is some(its_units) and its_units <= 0
    }
  }

  // Nobody is sent to a shelf that hasn't been counted, or that would outlast another such window.
  claim if leaders.has(item) {
    left is some(units) and units <= @ledger.sold(:zone(zone), last_seconds(window, @now), item)
  }
}
