// The sales that the broker remembers, in order of time. Every ranking is counted from these.
import sorted
import ./sales { Sale, SaleId, Second }

// A voided sale is kept, so that it isn't counted if its stand sends it again.
pub data Record { id: SaleId, sale: Sale, time: Second, is_voided: Bool = false }

// A record's time, stand and receipt.
type Position = (Int, Text, Text)

pub type Ledger {
  by_time: sorted.SortedMap<Position, Record> = sorted.SortedMap.new(),
  times: Map<SaleId, Second> = Map(),
}
  claim @by_time.is_valid()

  // The two maps list the same sales, so no receipt is in the ledger twice.
  claim every id, time in @times {
    @by_time.get(position(id, time)) is some(record) and record.id == id and record.time == time
  }
  claim every entry in @by_time.entries() {
    entry.key == position(entry.value.id, entry.value.time)
      and @times.get(entry.value.id) == entry.value.time
  }

pub fn Ledger.new() -> Ledger { Ledger {} }

fn position(id: SaleId, time: Second) -> Position { (time, id.stand, id.receipt) }

pub fn Ledger.find(self, id: SaleId) -> read Record? {
  @by_time.get(position(id, try @times.get(id)))
}

pub fn Ledger.add(edit self, record: Record) {
  proved require @find(record.id) is none
  claim @find(record.id) == record

  @times[record.id] = record.time
  _ = @by_time.put(position(record.id, record.time), record)
}

pub fn Ledger.void(edit self, record: Record) {
  proved require @find(record.id) == record
  claim @find(record.id) == Record { ..record, is_voided: true }

  _ = @by_time.put(position(record.id, record.time), Record { ..record, is_voided: true })
}
