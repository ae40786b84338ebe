// What balance.stet and lower.stet share. Both work in rounds, which move numbers between listed
// panels and then look for a new panel to move some to.

// Moving numbers between listed panels costs far less than finding a new one.
pub const reweighings_per_round = 30

// The solver can't weigh prices that are much further apart than these.
pub const top_price = 1e6
pub const least_price = 1e-7

// Noise this small breaks ties among prices, and can't outweigh the least of them.
pub const least_noise = least_price / 100.0

// A tie that's rounded up mustn't count, or a number could go back and forth.
pub fn outweighs(gain: F64, loss: F64) -> Bool { gain > loss * (1.0 + 1e-13) }
