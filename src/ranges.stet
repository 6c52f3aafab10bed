// Address ranges in either family, and how they're written.
part proofs/ranges

import addr { Addr }
import u128 { U128 }
import ./prefixes { Prefix }
import ./spans { Span }

pub table Family | bits: Int {
  ipv4           | 32
  ipv6           | 128
}

pub data Range { family: Family, span: Span } where span.last.bit_width() <= family.bits

// Whether the address is of this family, and its bits are this number.
spec fn is_address(address: Addr, family: Family, number: U128) -> Bool {
  match address {
    :v4(bits) => family == :ipv4 and number.value() == bits
    :v6(high, low) => family == :ipv6 and number.value() == high * (1 << 64) + low
  }
}

// Whether the text is this prefix, as std's `addr` reads it. A lone address has no host bits.
pub spec fn means_prefix(text: [u8], family: Family, prefix: Prefix) -> Bool {
  addr.parsed_cidr(text) is some((address, length))
    and is_address(address, family, prefix.first)
    and length + prefix.host_bits == if address is :v4(_) { 32 } else { 128 }
}

// Whether the text stands for just the addresses in this range.
pub spec fn means_range(text: [u8], range: Range) -> Bool {
  Range { family, span } = range
  if text.cut('-') is (before, some(after)) {
    return addr.parse_spec(before) is some(first)
      and addr.parse_spec(after) is some(last)
      and is_address(first, family, span.first)
      and is_address(last, family, span.last)
  }

  any prefix: Prefix {
    means_prefix(text, family, prefix) and prefix.first == span.first and prefix.last() == span.last
  }
}

// Reads an address, a prefix such as 10.0.0.0/8, or two addresses joined by a dash. A prefix with
// bits set after its length is refused, since that slip could take in far more than was meant.
pub fn parse(text: Str) -> Range? {
  claim if result is some(range) { means_range(text, range) }
  claim every range: Range {
    if means_range(text, range) { result == range }
  }

  if text.cut('-') is (first, some(last)) {
    return between(try addr.parse(first), try addr.parse(last))
  }

  proof if addr.parsed_cidr(text) is some((start, length)) { start_is_aligned(start, length) }
  network = try addr.parse_net(text)
  proof network_is_a_prefix(network)
  spec prefix = Prefix {
    first: number_of(network.first),
    host_bits: family_of(network.first).bits - network.prefix_length,
  }

  prove means_prefix(text, family_of(network.first), prefix)
  between(network.first, network.last())
}

fn between(first: Addr, last: Addr) -> Range? {
  family = family_of(first)
  if family_of(last) != family or number_of(last) < number_of(first) { return none }
  Range { family, span: Span { first: number_of(first), last: number_of(last) } }
}

// Returns the range as an address or a prefix if it is one, and otherwise as its two ends.
pub fn Range.notation(self) -> Text {
  claim means_range(result, self)

  Span { first, last } = @span
  proof address_reads_back(@family.address(first))
  prove means_prefix(addr.text_of(@family.address(first)), @family, Prefix { first, host_bits: 0 })
  if first == last { return "{@family.address(first)}" }
  prefix = prefixes.widest_at_start(@span)
  if prefix.last() == last { return @family.cidr(prefix) }
  "{@family.address(first)}-{@family.address(last)}"
}

pub spec fn Family.has_room_for(self, prefix: Prefix) -> Bool { prefix.last().bit_width() <= @bits }

// What `cidr` writes, for claims about longer texts.
pub spec fn Family.cidr_text(self, prefix: Prefix) -> [u8] {
  opaque
  if not @has_room_for(prefix) { return [] }
  addr.text_of(@address(prefix.first)) + "/" + signed_decimal(@bits - prefix.host_bits)
}

// Returns the prefix as a router takes it, such as 10.0.0.0/8.
pub fn Family.cidr(self, prefix: Prefix) -> Text {
  proved require @has_room_for(prefix)
  claim means_prefix(result, self, prefix) and result.has('/') and not result.has('-')
  claim result == @cidr_text(prefix)

  proof prefixes.width_covers_host_bits(prefix)
  proof cidr_reads_back(@address(prefix.first), @bits - prefix.host_bits)
  "{@address(prefix.first)}/{@bits - prefix.host_bits}"
}

fn family_of(address: Addr) -> Family {
  match address {
    :v4(_) => :ipv4
    :v6(_, _) => :ipv6
  }
}

fn number_of(address: Addr) -> U128 {
  match address {
    :v4(bits) => U128 { low: bits }
    :v6(high, low) => U128 { high, low }
  }
}

fn Family.address(self, number: U128) -> Addr {
  require number.bit_width() <= @bits

  match self {
    :ipv4 => :v4(u32(number.low))
    :ipv6 => :v6(number.high, number.low)
  }
}
