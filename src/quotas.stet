// How much the broker holds, which bounds its memory and the work of one command.

pub const max_sales = 1_000_000
pub const max_subscriptions = 32  // for each connection

// Tests pass smaller ones.
pub data Quotas {
  sales: Size = max_sales,  // including voided ones
  items: Size = 10_000,     // different items among those sales
  rankings: Size = 256,     // different scopes that have subscribers
} where sales <= max_sales
