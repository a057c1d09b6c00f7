// What a stand reports, and the words that the rest of the broker uses for one.

const max_name_size = 64
pub const max_quantity = 1_000_000

// Names have no spaces or colons, so they can go into a reply as they are.
const name_characters =
  ascii_set_where(c => c is 'a'..='z' | 'A'..='Z' | '0'..='9' | '-' | '_' | '.')

pub type Name = Text where is_name(it)
pub type Quantity = Int where 0 <= it <= max_quantity

// How many of a sale's units have come back so far, which is what a void's quantity gives.
pub type TotalHandedBack = Int where 1 <= it <= max_quantity

// A whole second since 1970. The range is wider than the clock's.
pub type Second = Int where -(1 << 40) <= it <= 1 << 40

// Each stand numbers its own receipts, whatever kind of report they're for.
pub data ReportId { stand: Name, receipt: Name }

// A count says what its zone held at the start of its second. Only a count can be of nothing.
pub type Kind = sale | count | delivery

pub data Report { kind: Kind, zone: Name, item: Name, quantity: Quantity }
  where quantity > 0 or kind is :count

// Whether a report is being added or taken away.
pub type Sign = Int where it == 1 or it == -1

fn is_name(text: Str) -> Bool {
  1 <= text.size <= max_name_size and text.bytes.all(byte => name_characters.has(byte))
}

// Why a stand or a runner is turned away. The name of each case is the word in the reply.
// Clients rely on those, so `unknown_sale` and `too_many_sales` stand for reports of every kind.
pub type Refusal =
  | conflict
  | unknown_sale
  | not_a_sale
  | too_many_units
  | too_old
  | in_the_future
  | just_delivered
  | too_many_sales
  | too_many_items
  | too_many_rankings
  | too_many_subscriptions
  | name_in_use
  | unknown_subscription
  | out_of_memory
