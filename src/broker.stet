// The broker's state and its rules. Nothing here waits or reads the clock.
import ./ledger { Ledger, Record }
import ./sales { Refusal, Sale, SaleId, Second }

pub type Broker { pub readonly now: Second, ledger: Ledger = Ledger.new() }

pub fn Broker.new(now: Second) -> Broker { Broker { now } }

// Counts a sale, unless it's a repeat of one that the broker already has.
pub fn Broker.sell(edit self, id: SaleId, sale: Sale) {
  // A receipt that's sent again changes nothing.
  claim if (old self).ledger.find(id) is not none { identical(self, old self) }

  if @ledger.find(id) is some(earlier) {
    if earlier.sale != sale { fail Refusal.conflict }
    return
  }

  @ledger.add(Record { id, sale, time: @now })
}

pub fn Broker.void(edit self, id: SaleId) {
  claim fails == ((old self).ledger.find(id) is none)

  record = @ledger.find(id) else fail Refusal.unknown_sale
  if record.is_voided { return }
  @ledger.void(record)
}

pub fn Broker.set_time(edit self, now: Second) { @now = now }
