// Runs of consecutive addresses, as plain numbers. An IPv4 address uses the low 32 bits.
import u128 { U128 }

pub const one: U128 = U128 { low: 1 }

// Both ends are included, so that a span can reach the highest address.
pub data Span { first: U128, last: U128 } where first <= last

pub spec fn is_in(spans: [Span], address: U128) -> Bool {
  any span in spans { span.first <= address <= span.last }
}

// The spans are in order, with at least one address between any two.
pub spec fn are_apart(spans: [Span]) -> Bool {
  every j in 0..spans.size {
    every i in 0..j { spans[i].last.value() + 1 < spans[j].first.value() }
  }
}

// Returns the addresses that are allowed and not excluded. Either list may be in any order, and its
// spans may overlap.
pub fn difference(allowed: [Span], excluded: [Span]) -> List<Span> {
  claim every address: U128 {
    is_in(result, address) == (is_in(allowed, address) and not is_in(excluded, address))
  }

  claim are_apart(result)

  forbidden = complement(allowed) + excluded
  complement(forbidden)
}

// Returns the addresses that are in none of the spans.
fn complement(spans: [Span]) -> List<Span> {
  claim every address: U128 { is_in(result, address) == not is_in(spans, address) }
  claim are_apart(result)

  sorted = spans.sorted_by(span => span.first)
  var gaps = List<Span>(), next = u128.zero  // `next` is past every span that has been seen.
  for at, span in sorted {
    invariant every seen in sorted[..at] { seen.last < next }
    invariant every gap in gaps { gap.last.value() + 1 < next.value() }
    invariant every address: U128 {
      is_in(gaps, address) == (address < next and not is_in(sorted, address))
    }

    if span.last < next { continue }
    if next < span.first {
      gaps.push(Span {
        first: next,
        last: span.first.checked_sub(one) else panic("it's above `next`"),
      })
    }

    next = span.last.checked_add(one) else return gaps
  }

  gaps.push(Span { first: next, last: u128.max_value })
  gaps
}
