fn prefix(first: u64, host_bits: HostBits) -> Prefix {
  Prefix { first: U128 { low: first }, host_bits }
}

fn span(first: u64, last: u64) -> Span {
  Span { first: U128 { low: first }, last: U128 { low: last } }
}

const everything: Span = Span { first: u128.zero, last: u128.max_value }

test "a span becomes the widest prefixes that fit" {
  expect smallest_cover([span(1, 12)], [])
    == [prefix(1, 0), prefix(2, 1), prefix(4, 2), prefix(8, 2), prefix(12, 0)]
  expect smallest_cover([span(0, 7), span(8, 15)], []) == [prefix(0, 4)]

  // These touch and are of one size, but they aren't the halves of any prefix.
  expect smallest_cover([span(8, 15), span(16, 23)], []) == [prefix(8, 3), prefix(16, 3)]
}

test "the whole address space is one prefix, and 254 without its ends" {
  expect smallest_cover([everything], []) == [prefix(0, 128)]
  ends = [span(0, 0), Span { first: u128.max_value, last: u128.max_value }]
  expect smallest_cover([everything], ends).size == 254
}

test "a span's prefixes are counted without building them" (a: U128, b: U128, bits: HostBits) {
  // The second span's ends share their leading bits, and the others have a round end.
  mask = host_mask(bits)
  near = a.bit_xor(b.bit_and(mask))
  for (x, y) in [(a, b), (a, near), (a.bit_and(mask.bit_not()), near), (near, a.bit_or(mask))] {
    drawn = if x < y { Span { first: x, last: y } } else { Span { first: y, last: x } }
    expect count_in(drawn) == split(drawn).size
  }
}

test "every span of the lowest or highest addresses is counted right" {
  expect count_in(everything) == 1
  for last in 0..64 {
    for first in 0..=last {
      low = span(u64(first), u64(last))
      high = Span { first: low.last.bit_not(), last: low.first.bit_not() }
      expect count_in(low) == split(low).size and count_in(high) == split(high).size
    }
  }
}

// The model marks each of 64 addresses, and halves a block until all of it is marked, or none.
fn model(is_marked: [Bool], start: Size, bits: HostBits) -> List<(Size, HostBits)> {
  block = is_marked[start..start + (1 << bits)]
  if block.all(marked => marked) { return [(start, bits)] }
  if bits == 0 { return [] }
  model(is_marked, start, bits - 1) + model(is_marked, start + (1 << (bits - 1)), bits - 1)
}

type Offset = u8 where it < 64

test "it agrees with marking each address" (
  allowed: List<(Offset, Offset)>,
  excluded: List<(Offset, Offset)>,
) {
  // The 64 addresses are the lowest, the last before the high word changes, or the highest.
  base = each(u128.zero, U128 { low: u64.max_value() - 63 }, u128.max_value.shl(6))
  is_marked =
    List.filled_by(64, offset => is_listed(allowed, offset) and not is_listed(excluded, offset))
  expected = model(is_marked, 0, 6)
    .map(((start, host_bits)) => Prefix { first: base.bit_or(U128 { low: u64(start) }), host_bits })
  expect smallest_cover(spans_at(base, allowed), spans_at(base, excluded)) == expected
}

fn is_listed(ends: [(Offset, Offset)], offset: Int) -> Bool {
  ends.any(((a, b)) => min(a, b) <= offset <= max(a, b))
}

fn spans_at(base: U128, ends: [(Offset, Offset)]) -> List<Span> {
  ends.map(((a, b)) => Span {
    first: base.bit_or(U128 { low: min(a, b) }),
    last: base.bit_or(U128 { low: max(a, b) }),
  })
}
