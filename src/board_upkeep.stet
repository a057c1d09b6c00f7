// Keeps each board equal to a fresh count of the ledger, as reports come and go and time passes.
import ./board { Board, ClientId, wakes_enough }
import ./ledger { Ledger, Record, units_in }
import ./reports { Report, Second, Sign }
import ./scopes { Scope, Window }
import ./shelves { Shelf }
import ./shortages { Shortage, shortage_at }

// ## What the upkeep promises

pub spec fn is_fresh(board: Board, scope: Scope, reports: Ledger, now: Second) -> Bool {
  match scope.subject {
    :best_sellers(area) => board.standings is :best_sellers(_) and every item: Text {
      board.units_of(item) == reports.sold(area, scope.period_at(now), item)
    }
    :running_out(zone) => board.standings is :running_out(_) and every item: Text {
      board.shortage_of(item) == fresh_shortage(reports, Shelf { zone, item }, scope.window, now)
    }
  }
}

pub spec fn fresh_shortage(
  reports: Ledger,
  shelf: Shelf,
  window: Window,
  now: Second,
) -> Shortage? {
  shortage_at(reports.fresh_level(shelf, window, now))
}

// **Waking.** No subscription is lost, and whoever comes to have a notice is woken.
pub spec fn misses_nobody(
  before: Map<Scope, Board>,
  after: Map<Scope, Board>,
  to_wake: Set<ClientId>,
) -> Bool {
  (every scope: Scope { after.has(scope) == before.has(scope) })
    and every scope, board in after { wakes_enough(before[scope], board, to_wake) }
}

// **Best sellers.** Their boards are untouched, along with all that their subscribers are due.
pub spec fn leaves_best_sellers(before: Map<Scope, Board>, after: Map<Scope, Board>) -> Bool {
  every scope, board in after {
    if scope.subject is :best_sellers(_) {
      before.get(scope) is some(earlier) and identical(board, earlier)
    }
  }
}

// ## A new ranking

pub fn new_board(scope: Scope, reports: Ledger, now: Second) -> Board {
  claim is_fresh(result, scope, reports, now) and result.views.is_empty()

  match scope.subject {
    :best_sellers(area) => Board.of_best_sellers(reports.totals(area, scope.period_at(now)))
    :running_out(zone) =>
      Board.of_shortages(reports.levels(zone, reports.item_list(), scope.window, now))
  }
}

// ## A report or a void

// Brings the boards up to date with a record that the ledger has just gained, or voided.
pub fn add_to_boards(
  edit boards: Map<Scope, Board>,
  reports: Ledger,
  now: Second,
  record: Record,
  sign: Sign,
) -> Set<ClientId> {
  proved require not record.is_voided
  proved require every scope, board in boards {
    lacks_only(board, scope, reports, now, record, sign)
  }

  claim every scope, board in boards { is_fresh(board, scope, reports, now) }
  claim misses_nobody(old boards, boards, result)
  claim if record.report.kind is not :sale { leaves_best_sellers(old boards, boards) }

  var to_wake = Set<ClientId>()
  for scope, edit board in boards {
    invariant if record.report.kind is not :sale { leaves_best_sellers(old boards, boards) }
    invariant every each_scope, each_board in boards {
      if _rest.has(each_scope) {
        identical(each_board, (old boards)[each_scope])
      } else {
        is_fresh(each_board, each_scope, reports, now)
      }
    }

    add_to_board(edit board, scope, reports, now, record, sign, edit to_wake)
  }

  to_wake
}

fn add_to_board(
  edit board: Board,
  scope: Scope,
  reports: Ledger,
  now: Second,
  record: Record,
  sign: Sign,
  edit to_wake: Set<ClientId>,
) {
  proved require not record.is_voided and lacks_only(board, scope, reports, now, record, sign)
  claim is_fresh(board, scope, reports, now)
  claim wakes_enough(old board, board, to_wake) and to_wake.has_all(old to_wake)
  claim if scope.subject is :best_sellers(_) and record.report.kind is not :sale {
    identical(board, old board)
  }

  Report { kind, zone, item, quantity } = record.report
  match scope.subject {
    :best_sellers(area) => {
      if kind is :sale and area.has(zone) and scope.period_at(now).has(record.time) {
        board.add(item, sign * quantity, edit to_wake)
      }
    }
    :running_out(its_zone) => if its_zone == zone {
      board.set_levels(reports.levels(zone, [item], scope.window, now), edit to_wake)
    }
  }
}

// Whether the board would be fresh, but for this one record.
spec fn lacks_only(
  board: Board,
  scope: Scope,
  reports: Ledger,
  now: Second,
  record: Record,
  sign: Sign,
) -> Bool {
  match scope.subject {
    :best_sellers(area) => board.standings is :best_sellers(_) and every item: Text {
      units = units_in(record, area, scope.period_at(now), item)
      board.units_of(item) + (if sign == 1 { units } else { -units })
        == reports.sold(area, scope.period_at(now), item)
    }
    :running_out(zone) => board.standings is :running_out(_) and every item: Text {
      shelf = Shelf { zone, item }
      record.is_about(shelf)
        or board.shortage_of(item) == fresh_shortage(reports, shelf, scope.window, now)
    }
  }
}

// ## The passing of time

pub fn roll_boards(
  edit boards: Map<Scope, Board>,
  reports: Ledger,
  from: Second,
  to: Second,
) -> Set<ClientId> {
  proved require every scope, board in boards { is_fresh(board, scope, reports, from) }
  claim every scope, board in boards { is_fresh(board, scope, reports, to) }
  claim misses_nobody(old boards, boards, result)

  var to_wake = Set<ClientId>()
  for scope, edit board in boards {
    match scope.subject {
      :best_sellers(area) => {
        before = scope.period_at(from)
        after = scope.period_at(to)
        entered = reports.totals(area, after.outside(before))
        exited = reports.totals(area, before.outside(after))
        proof reports.sold_rolls(area, before, after)
        board.roll(entered, exited, edit to_wake)
      }
      :running_out(zone) => {
        items = reports.items_changing(zone, scope.window, from, to)
        board.set_levels(reports.levels(zone, items, scope.window, to), edit to_wake)
      }
    }

    prove is_fresh(board, scope, reports, to)
  }

  to_wake
}
