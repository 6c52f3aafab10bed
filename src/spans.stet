// Runs of consecutive addresses, as plain numbers. An IPv4 address uses the low 32 bits.
import u128 { U128 }

// Both ends are included, so that a span can reach the highest address.
pub data Span { first: U128, last: U128 } where first <= last
