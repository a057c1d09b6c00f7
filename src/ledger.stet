// The reports that the broker remembers, in order of time. Every ranking is counted from these.
part levels, proofs/ledger, proofs/levels

import sorted
import ./quotas { Quotas, max_reports }
import ./reports { Name, Quantity, Refusal, Report, ReportId, Second, max_quantity }
import ./scopes { Area, Period, Window, last_seconds, max_window }
import ./shelves { Count, Level, Shelf, is_latest, shelf_of }
import ./stock { Stock }

// A voided report is kept, so that it isn't counted if its stand sends it again. If only part of a
// sale is voided, its report has just the units that remain.
pub data Record {
  id: ReportId,
  report: Report,
  time: Second,
  is_voided: Bool = false,
  handed_back: Quantity = 0,
} where report.quantity + handed_back <= max_quantity

// The report as its stand sent it.
pub fn Record.original(self) -> Report {
  claim if @handed_back == 0 { result == @report }

  Report { ..@report, quantity: @report.quantity + @handed_back }
}

// Whether a stand is sending this record's report again. It may leave out the time.
pub fn Record.is_repeated_by(self, report: Report, stand_time: Second?) -> Bool {
  @original() == report and (stand_time is none or stand_time == @time)
}

// The units that still count.
pub spec fn Record.remaining(self) -> Int {
  if @is_voided { 0 } else { @report.quantity }
}

// The units that one void takes off a sale, on top of those that had already come back.
pub type Part = Int where 1 <= it <= max_quantity

// What stands of a sale once this part is voided.
pub fn Record.without(self, part: Part) -> Record {
  proved require part < @report.quantity
  claim result.report == Report { ..@report, quantity: @report.quantity - part }
  claim result.original() == @original()
  claim result.id == @id and result.time == @time and result.is_voided == @is_voided

  report = Report { ..@report, quantity: @report.quantity - part }
  Record { ..self, report, handed_back: @handed_back + part }
}

// This part of a sale, as if it had been sold by itself.
pub fn Record.only(self, part: Part) -> Record {
  Record { id: @id, report: Report { ..@report, quantity: part }, time: @time }
}

// A record's time, stand and receipt.
type Position = (Int, Text, Text)
type Entry = sorted.Entry<Position, Record>

pub type Ledger {
  by_time: sorted.SortedMap<Position, Record> = sorted.SortedMap.new(),
  times: Map<ReportId, Second> = Map(),
  records_by_item: Map<Text, Int> = Map(),  // how many records name each item
  stock: Stock = Stock.new(),
}
  claim @by_time.is_valid() and @by_time.size <= max_reports
  claim every item: Text {
    (@records_by_item.get(item) else 0)
      == @by_time.entries().count(entry => entry.value.report.item == item)
  }
  claim every _, count in @records_by_item { count > 0 }

  // The two maps list the same reports, so no receipt is in the ledger twice.
  claim every id, time in @times {
    @by_time.get(position(id, time)) is some(record) and record.id == id and record.time == time
  }
  claim every entry in @by_time.entries() {
    entry.key == position(entry.value.id, entry.value.time)
      and @times.get(entry.value.id) == entry.value.time
  }

  // The stock is always what the records add up to.
  claim every shelf: Shelf, period: Period {
    @stock.sales.units(shelf, period) == @sold(:zone(shelf.zone), period, shelf.item)
  }
  claim every shelf: Shelf, period: Period {
    @stock.deliveries.units(shelf, period) == @delivered(shelf, period)
  }
  claim every shelf: Shelf, count: Count {
    @stock.counts.copies_of(shelf, count) == @times_counted(shelf, count)
  }

pub fn Ledger.new() -> Ledger { Ledger {} }

fn position(id: ReportId, time: Second) -> Position { (time, id.stand, id.receipt) }

// What one record adds to an item's units sold.
pub spec fn units_in(record: Record, area: Area, period: Period, item: Text) -> Int {
  is_counted = record.report.kind is :sale
    and record.report.item == item
    and not record.is_voided
    and (area is :stadium or area == :zone(record.report.zone))
    and period.start <= record.time < period.end

  if is_counted { record.report.quantity } else { 0 }
}

// A fresh count of an item, which looks at every record. The claims about rankings rest on this.
pub spec fn Ledger.sold(self, area: Area, period: Period, item: Text) -> Int {
  claim 0 <= result <= max_reports * max_quantity

  units_among(@by_time.entries(), area, period, item)
}

spec fn units_among(entries: [Entry], area: Area, period: Period, item: Text) -> Int {
  entries.sum(entry => units_in(entry.value, area, period, item))
}

// Returns the units sold of each item. It visits only the records in the period.
pub fn Ledger.totals(self, area: Area, period: Period) -> Map<Text, Int> {
  claim every item: Text { (result.get(item) else 0) == @sold(area, period, item) }

  var totals = Map<Text, Int>()
  start: Position = (period.start, "", "")
  end: Position = (period.end, "", "")
  proof @by_time.is_ascending_when_valid()
  proof only_the_range_counts(@by_time.entries(), start, end, area, period)
  for entry in @by_time.iter().at_least(start).less_than(end) {
    invariant _rest.is_valid() and not _rest.is_reversed()
    invariant every later in _rest.entries() { period.start <= later.value.time < period.end }
    invariant every item: Text {
      (totals.get(item) else 0) + units_among(_rest.entries(), area, period, item)
        == @sold(area, period, item)
    }

    Record { report, is_voided, .. } = entry.value
    if report.kind is :sale and not is_voided and area.has(report.zone) {
      totals.get_or_insert(report.item, 0) += report.quantity
    }
  }

  totals
}

pub fn Ledger.find(self, id: ReportId) -> read Record? {
  @by_time.get(position(id, try @times.get(id)))
}

// The items that its records name, including those of voided reports.
pub spec fn Ledger.items(self) -> SpecSet<Text> {
  claim every item: Text {
    result.has(item) == any entry in @by_time.entries() { entry.value.report.item == item }
  }

  SpecSet.of(@records_by_item.keys())
}

pub fn Ledger.item_list(self) -> List<Text> {
  claim every shelf: Shelf, now: Second { result.has(shelf.item) or @left(shelf, now) is none }

  prove every shelf: Shelf, count: Count {
    if @times_counted(shelf, count) > 0 { @records_by_item.has(shelf.item) }
  }

  @records_by_item.keys()
}

pub fn Ledger.item_count(self) -> Size {
  claim result == @items().size()

  @records_by_item.size
}

// Returns the reason why there's no room for another report of this item, if there is one.
pub fn Ledger.lack_of_room(self, item: Text, quotas: Quotas) -> Refusal? {
  claim if result is none { @size() < max_reports }

  if @size() >= quotas.reports { return :too_many_sales }
  is_new = not @records_by_item.has(item)
  if is_new and @records_by_item.size >= quotas.items { :too_many_items } else { none }
}

pub fn Ledger.size(self) -> Int {
  claim result == @by_time.entries().size

  @by_time.size
}

pub fn Ledger.add(edit self, record: Record) {
  proved require @find(record.id) is none and not record.is_voided and @size() < max_reports
  claim @find(record.id) == record
  claim every id: ReportId { id == record.id or @find(id) == (old self).find(id) }
  claim @size() == (old self).size() + 1
  claim @item_count()
    == (old self).item_count() + if (old self).items().has(record.report.item) { 0 } else { 1 }
  claim every area: Area, period: Period, item: Text {
    @sold(area, period, item)
      == (old self).sold(area, period, item) + units_in(record, area, period, item)
  }

  claim differs_only_by(old self, self, record)
  claim if record.report.kind is not :delivery {
    every shelf: Shelf, period: Period {
      @delivered(shelf, period) == (old self).delivered(shelf, period)
    }
  }

  @times[record.id] = record.time
  @records_by_item.increment(record.report.item)
  @stock.add(record.report, record.time, 1)
  _ = @by_time.put(position(record.id, record.time), record)
}

pub fn Ledger.void(edit self, record: Record) {
  proved require @find(record.id) == record and not record.is_voided
  claim @find(record.id) == Record { ..record, is_voided: true }
  claim every area: Area, period: Period, item: Text {
    @sold(area, period, item)
      == (old self).sold(area, period, item) - units_in(record, area, period, item)
  }

  claim differs_only_by(old self, self, record)

  @stock.add(record.report, record.time, -1)
  _ = @by_time.put(position(record.id, record.time), Record { ..record, is_voided: true })
}

pub fn Ledger.void_part(edit self, record: Record, part: Part) {
  proved require @find(record.id) == record and not record.is_voided
  proved require record.report.kind is :sale and part < record.report.quantity
  claim @find(record.id) == record.without(part)
  claim every area: Area, period: Period, item: Text {
    @sold(area, period, item)
      == (old self).sold(area, period, item) - units_in(record.only(part), area, period, item)
  }

  claim differs_only_by(old self, self, record)

  @stock.add(record.only(part).report, record.time, -1)
  _ = @by_time.put(position(record.id, record.time), record.without(part))
}

// Drops the records from before `time`.
pub fn Ledger.forget_before(edit self, time: Int) {
  claim every id: ReportId {
    @find(id)
      == if (old self).find(id) is some(record) and record.time >= time { record } else { none }
  }

  claim every area: Area, period: Period, item: Text {
    if period.start >= time {
      @sold(area, period, item) == (old self).sold(area, period, item)
    }
  }

  claim has_same_stock_from(old self, self, time)
  claim @size() <= (old self).size() and @items().size() <= (old self).items().size()

  while @by_time.first() is some(oldest) and oldest.value.time < time {
    invariant @by_time.size <= (old @by_time).size
    invariant @records_by_item.size <= (old @records_by_item).size
    invariant every id: ReportId {
      @find(id) == (old self).find(id)
        or (@find(id) is none and (old self).find(id) is some(record) and record.time < time)
    }

    invariant every area: Area, period: Period, item: Text {
      if period.start >= time {
        @sold(area, period, item) == (old self).sold(area, period, item)
      }
    }

    invariant has_same_stock_from(old self, self, time)

    @forget_oldest()
  }
}

fn Ledger.forget_oldest(edit self) {
  proved require @by_time.size > 0
  spec record = (old @by_time).entries()[0].value
  claim @by_time.size < (old @by_time).size and @records_by_item.size <= (old @records_by_item).size
  claim (old self).find(record.id) == record and @find(record.id) is none
  claim every id: ReportId { id == record.id or @find(id) == (old self).find(id) }
  claim every area: Area, period: Period, item: Text {
    @sold(area, period, item)
      == (old self).sold(area, period, item) - units_in(record, area, period, item)
  }

  claim has_same_stock_from(old self, self, record.time + 1)

  oldest = (@by_time.pop_first() else return).value
  if not oldest.is_voided { @stock.add(oldest.report, oldest.time, -1) }
  @times.swap_remove(oldest.id)
  item = oldest.report.item
  @records_by_item[item] -= 1
  if @records_by_item[item] == 0 { @records_by_item.swap_remove(item) }
}
