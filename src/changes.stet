// The change that takes a peer from one set of prefixes to another, in one family.
import ./prefixes { are_in_order, Prefix }

pub data Change { removed: List<Prefix>, added: List<Prefix> }

pub spec fn only_in(set: [Prefix], other: [Prefix]) -> [Prefix] {
  set.filter(prefix => not other.has(prefix))
}

pub fn between(before: [Prefix], after: [Prefix]) -> Change {
  proved require are_in_order(before) and are_in_order(after)

  // Applying it gives the new set.
  claim every prefix: Prefix {
    after.has(prefix)
      == ((before.has(prefix) and not result.removed.has(prefix)) or result.added.has(prefix))
  }

  // It has nothing needless, so a route that stays is never disturbed.
  claim every prefix in result.removed { before.has(prefix) and not after.has(prefix) }
  claim every prefix in result.added { after.has(prefix) and not before.has(prefix) }
  claim are_in_order(result.removed) and are_in_order(result.added)
  claim result.removed == only_in(before, after) and result.added == only_in(after, before)

  Change { removed: without(before, after), added: without(after, before) }
}

pub proof fn only_equal_sets_have_no_change(before: [Prefix], after: [Prefix]) {
  require are_in_order(before) and are_in_order(after)
  claim before == after or only_in(before, after).size + only_in(after, before).size > 0

  if only_in(before, after).is_empty() and only_in(after, before).is_empty() {
    same_members_sorted(before, after, (a, b) => a.first < b.first)
  }
}

// Returns the prefixes of `set` that aren't in `other`, by one pass through both.
fn without(set: [Prefix], other: [Prefix]) -> List<Prefix> {
  proved require are_in_order(set) and are_in_order(other)
  claim every prefix: Prefix {
    result.has(prefix) == (set.has(prefix) and not other.has(prefix))
  }

  claim are_in_order(result)
  claim result == only_in(set, other)

  var kept = List<Prefix>(), next: Size = 0
  for at, prefix in set {
    invariant every any_prefix: Prefix {
      kept.has(any_prefix) == (set[..at].has(any_prefix) and not other.has(any_prefix))
    }

    invariant are_in_order(kept)
    invariant kept == only_in(set[..at], other)

    // What has been passed over in `other` is too low to match any prefix that's still to come.
    invariant next <= other.size
      and every i in 0..next { at == set.size or other[i].first < set[at].first }

    while next < other.size and other[next].first < prefix.first { next += 1 }
    if other.get(next) != prefix { kept.push(prefix) }
  }

  kept
}
