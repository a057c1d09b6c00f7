// One client's subscriptions, and the commands that it sends.
import server/config
import ./board { ClientId, Subscriber }
import ./hub { Hub }
import ./notices { Places }
import ./protocol { Command }
import ./quotas { max_subscriptions }
import ./reports { Name, Refusal }
import ./scopes { Scope }

// However the connection ends, even in a panic, its subscriptions are dropped and leave the hub.
unique type Subscription { scope: Scope, subscriber: Subscriber }
  cleanup Hub.unsubscribe(scope, subscriber)

pub type Session { pub readonly client: ClientId, subscriptions: List<Subscription> = [] }

pub fn Session.new() -> Session { Session { client: Hub.new_client() } }

pub fn Session.has_subscriptions(self) -> Bool { not @subscriptions.is_empty() }

// Returns the reply.
pub fn Session.run(edit self, command: Command) -> Text {
  // Only the broker knows whether a receipt has been counted, so nothing here may answer for it.
  claim if command is :publish(id, report, time) { Hub.publish(id, report, time) called }
  claim if command is :void(id) { Hub.void(id) called }
  claim if command is :void_part(id, total) { Hub.void_part(id, total) called }

  match command {
    :time => return "OK {Hub.now()}"
    :stock(shelf, window) => return protocol.stock_reply(Hub.level(shelf, window))
    :publish(id, report, time) => Hub.publish(id, report, time, has_memory())
    :void(id) => Hub.void(id)
    :void_part(id, total) => Hub.void_part(id, total)
    :subscribe(name, scope, places) => @subscribe(name, scope, places)
    :unsubscribe(name) => {
      index = @find(name) else fail Refusal.unknown_subscription
      _ = @subscriptions.remove(index)
    }
  }

  "OK"
}

fn Session.find(self, name: Name) -> Size? {
  @subscriptions.find_where(subscription => subscription.subscriber.name == name)
}

fn Session.subscribe(edit self, name: Name, scope: Scope, places: Places) {
  if @find(name) is not none { fail Refusal.name_in_use }
  if @subscriptions.size >= max_subscriptions { fail Refusal.too_many_subscriptions }
  if not has_memory(wanted: scope) { fail Refusal.out_of_memory }

  subscription = Subscription { scope, subscriber: Subscriber { client: @client, name } }
  Hub.subscribe(scope, subscription.subscriber, places)
  @subscriptions.push(subscription)
}

// The quotas may allow more than a small machine has room for. A sale that's ahead of the clock
// takes little now, and much more when it enters the rankings. A subscription that starts a ranking
// can take megabytes at once.
fn has_memory(wanted: Scope? = none) -> Bool {
  config.has_memory_for_growth(Hub.memory_to_come(wanted))
}

pub fn Session.has_notices(self) -> Bool {
  @subscriptions.any(subscription => Hub.has_notice(subscription.scope, subscription.subscriber))
}

// Returns a line for each subscription whose places have changed. The hub takes them as delivered,
// so they have to be sent.
pub fn Session.take_notices(self) -> Text {
  var lines = ""
  for subscription in @subscriptions {
    changes = Hub.take_notice(subscription.scope, subscription.subscriber)
      else panic("the hub keeps a subscription until it's dropped")
    if not changes.is_empty() {
      lines.add(protocol.notice_line(subscription.subscriber.name, changes))
    }
  }

  lines
}
