// Sharing out what the cooperative made.

// A tied vote goes to the rule that's listed first.
pub type PaymentRule = by_weight | by_quality | by_lot
