// The multipliers that the hash functions use. Both are odd, so multiplying by one loses nothing,
// and it leaves the product's high bits depending on all of the others.
//
// A saved index has tables that were hashed with these, so changing either would change its format.

// This is 2^64 divided by the golden ratio, which spreads consecutive numbers evenly.
pub const golden_ratio: u64 = 0x9e37_79b9_7f4a_7c15

// This one is unrelated, for a number that's also hashed with the first.
pub const scrambler: u64 = 0xd6e8_feb8_6659_fd93
