// Every sum in the rules is a whole number of cents.

pub const dollar = 100
pub const thousand = 1000 * dollar
pub const million = 1000 * thousand

// This is far more than is ever owed in a made-up year, so a larger term would change nothing.
pub const max_amount = 1000 * million

pub type Cents = Int where it >= 0

// A sum that can be written into the terms.
pub type Amount = Int where 0 <= it <= max_amount
