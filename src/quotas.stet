// How much the broker holds, which bounds its memory and the work of one command.

pub const max_sales = 1_000_000
const max_items = 10_000
const max_rankings = 256
pub const max_subscriptions = 32  // for each connection

// Tests pass smaller ones.
pub data Quotas {
  sales: Size = max_sales,        // with counts and deliveries, even if voided
  items: Size = max_items,        // different items among those reports
  rankings: Size = max_rankings,  // different scopes that have subscribers
} where sales <= max_sales and items <= max_items and rankings <= max_rankings
