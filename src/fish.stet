// What the market sells.

pub type Fish = cod | hake | sole | squid | crab | mussels

// A price on the board, or the limit in an order, in coins.
pub type Price = Int where 1 <= it <= 99
