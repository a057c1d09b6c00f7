// How much the broker holds, which bounds its memory and the work of one command.

pub const max_reports = 1_000_000
const max_items = 10_000
const max_rankings = 256
pub const max_subscriptions = 32  // for each connection

// Tests pass smaller ones.
pub data Quotas {
  reports: Size = max_reports,    // even if voided
  items: Size = max_items,        // different items among those reports
  rankings: Size = max_rankings,  // different scopes that have subscribers
} where reports <= max_reports and items <= max_items and rankings <= max_rankings
