// The lemmas behind the claims in prefixes.stet.
part of prefixes

spec fn fits(prefix: Prefix, span: Span) -> Bool {
  span.first <= prefix.first and prefix.last() <= span.last
}

spec fn is_widest_in(prefix: Prefix, span: Span) -> Bool {
  fits(prefix, span) and every other: Prefix {
    if other.holds(prefix.first) and fits(other, span) { other.host_bits <= prefix.host_bits }
  }
}

proof fn zeros_and_mask(number: U128, bits: HostBits) {
  claim (bits <= number.trailing_zeros()) == (number.bit_and(host_mask(bits)) == u128.zero) by bits
}

proof fn width_and_mask(number: U128, bits: HostBits) {
  claim (bits < number.bit_width()) == (host_mask(bits) < number) by { cases bits }
}

proof fn last_is_a_sum(first: U128, mask: U128) {
  claim if first.bit_and(mask) == u128.zero {
    first.bit_or(mask).value() == first.value() + mask.value()
  }
}

spec fn is_mask(number: U128) -> Bool { number.bit_and(number.wrapping_add(one)) == u128.zero }

proof fn masks_grow(narrow: HostBits, wide: HostBits) {
  claim is_mask(host_mask(narrow)) and is_mask(host_mask(wide))
  claim (narrow <= wide) == (host_mask(narrow) <= host_mask(wide))
}

proof fn blocks_nest(outer: U128, outer_mask: U128, inner: U128, inner_mask: U128) {
  claim if is_mask(outer_mask)
      and is_mask(inner_mask)
      and inner_mask <= outer_mask
      and outer.bit_and(outer_mask) == u128.zero
      and inner.bit_and(inner_mask) == u128.zero
      and outer <= inner.bit_or(inner_mask)
      and inner <= outer.bit_or(outer_mask) {
    outer <= inner and inner.bit_or(inner_mask) <= outer.bit_or(outer_mask)
  } by bits
}

// If two prefixes share an address, the narrower one is inside the other.
proof fn prefixes_nest(outer: Prefix, inner: Prefix, address: U128) {
  claim if outer.holds(address) and inner.holds(address) and inner.host_bits <= outer.host_bits {
    outer.first <= inner.first and inner.last() <= outer.last()
  }

  masks_grow(inner.host_bits, outer.host_bits)
  blocks_nest(outer.first, host_mask(outer.host_bits), inner.first, host_mask(inner.host_bits))
}

// A wider prefix sticks out of its span, and so holds the address just before or just after it.
proof fn widest_cannot_grow(prefix: Prefix, set: [Prefix], reachable: [Span], at: Int) {
  require 0 <= at < reachable.size and are_apart(reachable) and is_widest_in(prefix, reachable[at])
  require every address: U128 { covers(set, address) == is_in(reachable, address) }
  claim cannot_grow(prefix, set)

  span = reachable[at]
  before = span.first.wrapping_sub(one)
  after = span.last.wrapping_add(one)
  prove every wider: Prefix {
    if wider.holds(prefix.first) and wider.host_bits > prefix.host_bits {
      (wider.holds(before) and not covers(set, before))
        or (wider.holds(after) and not covers(set, after))
    }
  }
}

// The position of the first prefix that holds the address, or -1.
spec fn holder(set: [Prefix], address: U128) -> Int {
  set.find_where(prefix => prefix.holds(address)) else -1
}

proof fn covered_prefix_is_inside(set: [Prefix], member: Prefix, inner: Prefix) {
  require cannot_grow(member, set)
  claim if inner.holds(member.first)
      and (every address: U128 {
        if inner.holds(address) { covers(set, address) }
      }) {
    inner.host_bits <= member.host_bits
      and inner.first == member.first
      and inner.last() <= member.last()
  }

  prefixes_nest(member, inner, member.first)
}

proof fn block_by_mask(first: U128, mask: U128, address: U128) {
  claim if is_mask(mask) and first.bit_and(mask) == u128.zero {
    (first <= address <= first.bit_or(mask)) == (address.bit_or(mask) == first.bit_or(mask))
  } by bits
}

proof fn shift_and_mask(a: U128, b: U128, bits: HostBits) {
  claim (a.shr(bits) == b.shr(bits)) == (a.bit_or(host_mask(bits)) == b.bit_or(host_mask(bits)))
}

proof fn same_addresses_same_members(set: [Prefix], other: [Prefix]) {
  require is_smallest(set) and is_smallest(other)
  require every address: U128 { covers(other, address) == covers(set, address) }
  claim every prefix in set { other.has(prefix) } by {
    prove prefix.holds(prefix.first) and covers(other, prefix.first)
    covered_prefix_is_inside(set, prefix, other[holder(other, prefix.first)])
    covered_prefix_is_inside(other, other[holder(other, prefix.first)], prefix)
  }
}
