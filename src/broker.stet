// The broker's state and its rules. Nothing here waits or reads the clock.
import ./ledger { Ledger, Record }
import ./quotas { Quotas }
import ./sales { Refusal, Sale, SaleId, Second }
import ./scopes { max_window }

const max_seconds_ahead = 60  // how far a stand's clock may be ahead of the broker's

pub type Broker { pub readonly now: Second, quotas: Quotas, ledger: Ledger = Ledger.new() }

pub fn Broker.new(now: Second, quotas: Quotas = Quotas {}) -> Broker { Broker { now, quotas } }

// Counts a sale, unless it's a repeat of one that the broker already has. If its stand gives no
// time, it happened now.
pub fn Broker.sell(edit self, id: SaleId, sale: Sale, stand_time: Second?) {
  // A receipt that's sent again changes nothing.
  claim if (old self).ledger.find(id) is not none { identical(self, old self) }

  if @ledger.find(id) is some(earlier) {
    is_same_time = stand_time is none or stand_time == earlier.time
    if earlier.sale != sale or not is_same_time { fail Refusal.conflict }
    return
  }

  time = stand_time else @now
  if time < oldest_kept(@now) { fail Refusal.too_old }
  if time > @now + max_seconds_ahead { fail Refusal.in_the_future }
  if @ledger.lack_of_room(sale.item, @quotas) is some(reason) { fail reason }
  @ledger.add(Record { id, sale, time })
}

pub fn Broker.void(edit self, id: SaleId) {
  claim fails == ((old self).ledger.find(id) is none)

  record = @ledger.find(id) else fail Refusal.unknown_sale
  if record.is_voided { return }
  @ledger.void(record)
}

// The first second of the longest window.
fn oldest_kept(now: Second) -> Int { now - max_window + 1 }

pub fn Broker.set_time(edit self, now: Second) {
  @now = now
  @ledger.forget_before(oldest_kept(now))
}
