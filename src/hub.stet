// The one broker that all connections share. This keeps it in step with the clock, and wakes the
// clients that have notices.
//
// It's edited in place, since a draft would have to copy its sorted maps. A panic in one of these
// methods would end the server, so main.stet has the guards of every module proved.

import tasks
import ./board { ClientId, Subscriber }
import ./broker { Broker }
import ./notices { Change, Places }
import ./reports { Refusal, Report, ReportId, Second, TotalHandedBack }
import ./scopes { Scope, Window }
import ./shelves { Level, Shelf }

const ranking_changed = tasks.Notify.new()

pub shared port Hub = LiveBroker {
  catch_up,
  now,
  memory_to_come,
  new_client,
  publish,
  void,
  void_part,
  level,
  subscribe,
  unsubscribe,
  has_notice,
  take_notice,
}

pub type LiveBroker { broker: Broker, client_count: Int = 0 }

pub fn new() -> LiveBroker { LiveBroker { broker: Broker.new(this_second()) } }

pub fn wake_key(client: ClientId) -> tasks.Notify { ranking_changed.derive(Int(client)) }

fn wake(clients: Set<ClientId>) {
  for client in clients { wake_key(client).wake_all() }
}

fn this_second() -> Second { Clock.now().seconds() }

// Moves the windows as each second begins, even if no command arrives.
pub fn follow_the_clock() {
  loop {
    now = Clock.now()
    if tasks.sleep(now.round_down(1s) + 1s - now) is not :woke { return }
    Hub.catch_up()
  }
}

pub fn LiveBroker.catch_up(edit self) {
  now = this_second()
  if now != @broker.now { wake(@broker.set_time(now)) }
}

pub fn LiveBroker.now(self) -> Second { @broker.now }

pub fn LiveBroker.memory_to_come(self, wanted: Scope?) -> Int { @broker.memory_to_come(wanted) }

pub fn LiveBroker.new_client(edit self) -> ClientId {
  @client_count += 1
  ClientId(@client_count)
}

pub fn LiveBroker.publish(edit self, id: ReportId, report: Report, time: Second?, has_memory: Bool)
    fails Refusal {
  claim Broker.publish(_, id, report, time, has_memory) called

  wake(@broker.publish(id, report, time, has_memory))
}

pub fn LiveBroker.void(edit self, id: ReportId) fails Refusal {
  claim Broker.void(_, id) called

  wake(@broker.void(id))
}

pub fn LiveBroker.void_part(edit self, id: ReportId, total: TotalHandedBack) fails Refusal {
  claim Broker.void_part(_, id, total) called

  wake(@broker.void_part(id, total))
}

pub fn LiveBroker.level(self, shelf: Shelf, window: Window) -> Level {
  @broker.level(shelf, window)
}

pub fn LiveBroker.subscribe(edit self, scope: Scope, subscriber: Subscriber, places: Places)
    fails Refusal {
  @broker.subscribe(scope, subscriber, places)
}

pub fn LiveBroker.unsubscribe(edit self, scope: Scope, subscriber: Subscriber) {
  @broker.unsubscribe(scope, subscriber)
}

pub fn LiveBroker.has_notice(self, scope: Scope, subscriber: Subscriber) -> Bool {
  @broker.has_notice(scope, subscriber)
}

pub fn LiveBroker.take_notice(edit self, scope: Scope, subscriber: Subscriber) -> List<Change>? {
  @broker.take_notice(scope, subscriber)
}
