// The one broker that all connections share, kept in step with the clock.
//
// It's edited in place, since a draft would have to copy its sorted maps. A panic in one of these
// methods would end the server, so their guards have to be proved.
must only panic explicitly

import ./broker { Broker }
import ./sales { Refusal, Sale, SaleId, Second }

pub shared port Hub = LiveBroker { now, sell, void }

pub type LiveBroker { broker: Broker }

pub fn new() -> LiveBroker { LiveBroker { broker: Broker.new(this_second()) } }

fn this_second() -> Second { Clock.now().seconds() }

fn LiveBroker.catch_up(edit self) { _ = @broker.set_time(this_second()) }

pub fn LiveBroker.now(edit self) -> Second {
  @catch_up()
  @broker.now
}

pub fn LiveBroker.sell(edit self, id: SaleId, sale: Sale, time: Second?) fails Refusal {
  @catch_up()
  _ = @broker.sell(id, sale, time)
}

pub fn LiveBroker.void(edit self, id: SaleId) fails Refusal {
  @catch_up()
  _ = @broker.void(id)
}
