// Address ranges in either family, and how they're written.
import addr { Addr }
import u128 { U128 }
import ./prefixes { Prefix }
import ./spans { Span }

pub table Family | bits: Int {
  ipv4           | 32
  ipv6           | 128
}

pub data Range { family: Family, span: Span } where span.last.bit_width() <= family.bits

// Reads an address, a prefix such as 10.0.0.0/8, or two addresses joined by a dash. A prefix with
// bits set after its length is refused, since that slip could take in far more than was meant.
pub fn parse(text: Str) -> Range? {
  if text.cut('-') is (first, some(last)) {
    return between(try addr.parse(first), try addr.parse(last))
  }

  network = try addr.parse_net(text)
  between(network.first, network.last())
}

fn between(first: Addr, last: Addr) -> Range? {
  family = family_of(first)
  if family_of(last) != family or number_of(last) < number_of(first) { return none }
  Range { family, span: Span { first: number_of(first), last: number_of(last) } }
}

// Returns the range as an address or a prefix if it is one, and otherwise as its two ends.
pub fn Range.notation(self) -> Text {
  Span { first, last } = @span
  if first == last { return "{@family.address(first)}" }
  prefix = prefixes.widest_at_start(@span)
  if prefix.last() == last { return @family.cidr(prefix) }
  "{@family.address(first)}-{@family.address(last)}"
}

// Returns the prefix as a router takes it, such as 10.0.0.0/8.
pub fn Family.cidr(self, prefix: Prefix) -> Text {
  "{@address(prefix.first)}/{@bits - prefix.host_bits}"
}

fn family_of(address: Addr) -> Family {
  match address {
    :v4(_) => :ipv4
    :v6(_, _) => :ipv6
  }
}

fn number_of(address: Addr) -> U128 {
  match address {
    :v4(bits) => U128 { low: bits }
    :v6(high, low) => U128 { high, low }
  }
}

fn Family.address(self, number: U128) -> Addr {
  require number.bit_width() <= @bits

  match self {
    :ipv4 => :v4(u32(number.low))
    :ipv6 => :v6(number.high, number.low)
  }
}
