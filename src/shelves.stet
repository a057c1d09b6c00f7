// The words for a zone's stock.
import ./reports { Name, Quantity, Second }

// One item in one zone.
pub data Shelf { zone: Name, item: Text }

// What a shelf held at the start of a second.
pub data Count { time: Second, quantity: Quantity }

// More than a full ledger can hold of one item.
pub type Units = Int where 0 <= it <= 1 << 40

// What's left on a shelf, which is unknown without a count, and what it sold in some window.
pub data Level { left: Int?, sold: Units }
