// Turns address ranges into the smallest set of prefixes. The work is the same in both families.
part proofs/prefixes

import u128 { U128 }
import ./spans { are_apart, is_in, one, Span }

pub type HostBits = Int where 0 <= it <= 128

// All the addresses that differ from `first` only in their lowest `host_bits` bits. So 10.0.0.0/8
// has 24 host bits.
pub data Prefix { first: U128, host_bits: HostBits }
  where first.bit_and(host_mask(host_bits)) == u128.zero

fn host_mask(bits: HostBits) -> U128 { u128.max_value.shr(128 - bits) }

pub fn Prefix.last(self) -> U128 { @first.bit_or(host_mask(@host_bits)) }

pub spec fn Prefix.holds(self, address: U128) -> Bool { @first <= address <= @last() }

pub spec fn covers(prefixes: [Prefix], address: U128) -> Bool {
  any prefix in prefixes { prefix.holds(address) }
}

// Each prefix ends before the next begins, so no two overlap.
pub spec fn are_in_order(prefixes: [Prefix]) -> Bool {
  every j in 0..prefixes.size {
    every i in 0..j { prefixes[i].last() < prefixes[j].first }
  }
}

// Every shorter prefix around this one would take in an address that the set doesn't cover.
pub spec fn cannot_grow(prefix: Prefix, set: [Prefix]) -> Bool {
  every wider: Prefix {
    if wider.holds(prefix.first) and wider.host_bits > prefix.host_bits {
      any address: U128 { wider.holds(address) and not covers(set, address) }
    }
  }
}

// The lemmas below show what follows from this.
pub spec fn is_smallest(set: [Prefix]) -> Bool {
  are_in_order(set) and every prefix in set { cannot_grow(prefix, set) }
}

// Returns the prefixes of the addresses that are allowed and not excluded.
pub fn smallest_cover(allowed: [Span], excluded: [Span]) -> List<Prefix> {
  claim every address: U128 {
    covers(result, address) == (is_in(allowed, address) and not is_in(excluded, address))
  }

  claim is_smallest(result)

  reachable = spans.difference(allowed, excluded)
  var prefixes = List<Prefix>()
  prefixes.reserve(reachable.sum(count_in))
  for at, span in reachable {
    // The prefixes so far cover just the spans so far.
    invariant every address: U128 { covers(prefixes, address) == is_in(reachable[..at], address) }
    invariant are_in_order(prefixes)
    invariant every prefix in prefixes {
      any i in 0..at { is_widest_in(prefix, reachable[i]) }
    }

    prefixes.append(split(span))
  }

  prove every prefix in prefixes { cannot_grow(prefix, prefixes) } by {
    prove every i in 0..reachable.size {
      if is_widest_in(prefix, reachable[i]) { cannot_grow(prefix, prefixes) }
    } by {
      widest_cannot_grow(prefix, prefixes, reachable, i)
    }
  }

  prefixes
}

// Returns how many prefixes a span comes to, without building them. They widen up to the roundest
// address in it and narrow after that, so each side has one for each set bit of its size.
pub fn count_in(span: Span) -> Int {
  bits = span.first.bit_xor(span.last).bit_width()
  if min(alignment(span.first), span.last.bit_not().trailing_zeros()) >= bits { return 1 }
  roundest = span.last.bit_and(host_mask(bits - 1).bit_not())
  roundest.wrapping_sub(span.first).count_ones()
    + span.last.wrapping_sub(roundest).wrapping_add(one).count_ones()
}

// Covers a span from its start, taking the widest prefix that fits each time.
fn split(span: Span) -> List<Prefix> {
  claim every address: U128 {
    covers(result, address) == (span.first <= address <= span.last)
  }

  claim are_in_order(result)
  claim every prefix in result { is_widest_in(prefix, span) }

  var prefixes = List<Prefix>(), next = span.first
  loop {
    invariant span.first <= next <= span.last
    invariant every address: U128 { covers(prefixes, address) == (span.first <= address < next) }
    invariant are_in_order(prefixes)
    invariant every prefix in prefixes { prefix.last() < next and is_widest_in(prefix, span) }

    // No prefix within the span reaches across `next`.
    invariant every other: Prefix {
      if fits(other, span) and other.first < next { other.last() < next }
    }

    prefix = widest_at_start(Span { first: next, last: span.last })
    prove every other: Prefix {
      if fits(other, span) and prefix.holds(other.first) { other.last() <= prefix.last() }
    } by {
      prefixes_nest(prefix, other, other.first)
      prefixes_nest(other, prefix, other.first)
    }

    prefixes.push(prefix)
    if prefix.last() == span.last { return prefixes }
    next = prefix.last().checked_add(one) else panic("it ends before the span does")
  }
}

pub fn widest_at_start(span: Span) -> Prefix {
  claim result.first == span.first and result.last() <= span.last
  claim every other: Prefix {
    if other.first == span.first and other.last() <= span.last {
      other.host_bits <= result.host_bits
    }
  }

  host_bits = min(alignment(span.first), most_host_bits(span))
  prove every other: Prefix {
    other.last().value() == other.first.value() + host_mask(other.host_bits).value()
  } by {
    last_is_a_sum(other.first, host_mask(other.host_bits))
  }

  Prefix { first: span.first, host_bits }
}

// Returns the most host bits that a prefix can have if it begins at `first`.
fn alignment(first: U128) -> HostBits {
  claim every bits: HostBits {
    (bits <= result) == (first.bit_and(host_mask(bits)) == u128.zero)
  } by {
    zeros_and_mask(first, bits)
  }

  first.trailing_zeros()
}

// Returns the most host bits that a prefix can have without being larger than the span.
fn most_host_bits(span: Span) -> HostBits {
  claim every bits: HostBits {
    (bits <= result) == (span.first.value() + host_mask(bits).value() <= span.last.value())
  }

  // Only the span of every address has a size that doesn't fit in 128 bits.
  size = span.last.wrapping_sub(span.first).checked_add(one) else return 128
  prove every bits: HostBits { (bits < size.bit_width()) == (host_mask(bits) < size) } by {
    width_and_mask(size, bits)
  }

  size.bit_width() - 1
}

// A prefix holds just the addresses that share its leading bits, which is how a router reads it.
pub proof fn holds_by_leading_bits(prefix: Prefix, address: U128) {
  claim prefix.holds(address)
    == (address.shr(prefix.host_bits) == prefix.first.shr(prefix.host_bits))

  masks_grow(prefix.host_bits, prefix.host_bits)
  block_by_mask(prefix.first, host_mask(prefix.host_bits), address)
  shift_and_mask(prefix.first, address, prefix.host_bits)
}

// So a prefix whose last address fits a family begins in it too, and has no negative length.
pub proof fn width_covers_host_bits(prefix: Prefix) {
  claim prefix.host_bits <= prefix.last().bit_width()
  claim prefix.first.bit_width() <= prefix.last().bit_width()

  width_and_mask(prefix.last(), prefix.last().bit_width())
  masks_grow(prefix.host_bits, prefix.last().bit_width())
  prove host_mask(prefix.host_bits) <= prefix.last()
}

pub proof fn no_two_overlap(set: [Prefix], i: Size, j: Size, address: U128) {
  require is_smallest(set) and i < j < set.size
  claim not (set[i].holds(address) and set[j].holds(address))
}

pub proof fn no_two_merge(set: [Prefix], i: Size, j: Size, merged: Prefix) {
  require is_smallest(set) and i < j < set.size
  claim not every address: U128 {
    merged.holds(address) == (set[i].holds(address) or set[j].holds(address))
  }

  covered_prefix_is_inside(set, set[i], merged)
  prove set[i].holds(set[i].first) and set[j].holds(set[j].first)
}

// No other way to cover the same addresses takes fewer prefixes, even if they may overlap.
pub proof fn no_set_is_smaller(set: [Prefix], other: [Prefix]) {
  require is_smallest(set)
  require every address: U128 { covers(other, address) == covers(set, address) }
  claim set.size <= other.size

  // Each prefix of the set has one of the other's inside it, and they can't share one.
  prove every prefix in set {
    0 <= holder(other, prefix.first) < other.size
      and other[holder(other, prefix.first)].holds(prefix.first)
      and other[holder(other, prefix.first)].last() <= prefix.last()
  } by {
    covered_prefix_is_inside(set, prefix, other[holder(other, prefix.first)])
  }

  pigeonhole_in_range(set, prefix => holder(other, prefix.first), 0, other.size)
}

// The set depends only on which addresses are covered, and not on how a policy lists them.
pub proof fn same_addresses_same_set(set: [Prefix], other: [Prefix]) {
  require is_smallest(set) and is_smallest(other)
  claim (set == other) == every address: U128 { covers(other, address) == covers(set, address) }

  if every address: U128 { covers(other, address) == covers(set, address) } {
    same_addresses_same_members(set, other)
    same_addresses_same_members(other, set)
    same_members_sorted(set, other, (a, b) => a.first < b.first)
  }
}
