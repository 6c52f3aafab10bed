// The change that takes a peer from one set of prefixes to another, in one family. It removes
// `only_in(before, after)` and adds `only_in(after, before)`. Those may be large and go to many
// peers at once, so they're found as they're sent, and never built.
import ./prefixes { are_in_order, Prefix }

pub spec fn only_in(set: [Prefix], other: [Prefix]) -> [Prefix] {
  set.filter(prefix => not other.has(prefix))
}

pub proof fn only_in_grows(set: [Prefix], other: [Prefix], at: Size) {
  require at < set.size
  claim only_in(set[..at + 1], other)
    == if other.has(set[at]) {
      only_in(set[..at], other)
    } else {
      only_in(set[..at], other) + [set[at]]
    }
}

pub proof fn change_gives_new_set(before: [Prefix], after: [Prefix], prefix: Prefix) {
  claim after.has(prefix)
    == ((before.has(prefix) and not only_in(before, after).has(prefix))
      or only_in(after, before).has(prefix))
}

// A route that stays is never disturbed.
pub proof fn change_has_nothing_needless(before: [Prefix], after: [Prefix]) {
  claim every prefix in only_in(before, after) { before.has(prefix) and not after.has(prefix) }
  claim every prefix in only_in(after, before) { after.has(prefix) and not before.has(prefix) }
}

pub proof fn change_is_in_order(set: [Prefix], other: [Prefix]) {
  require are_in_order(set)
  claim are_in_order(only_in(set, other))
}

pub proof fn only_equal_sets_have_no_change(before: [Prefix], after: [Prefix]) {
  require are_in_order(before) and are_in_order(after)
  claim before == after or only_in(before, after).size + only_in(after, before).size > 0

  if only_in(before, after).is_empty() and only_in(after, before).is_empty() {
    same_members_sorted(before, after, (a, b) => a.first < b.first)
  }
}

// Whether the first `passed` prefixes of the set are all too low to be this one.
pub spec fn are_below(set: [Prefix], passed: Size, prefix: Prefix) -> Bool {
  passed <= set.size and every i in 0..passed { set[i].first < prefix.first }
}

// Whether the set has the prefix. It searches on from `passed`, and leaves that ready for any
// higher prefix, so looking up another whole set in order takes one pass.
pub fn seek(set: [Prefix], edit passed: Size, prefix: Prefix) -> Bool {
  proved require are_in_order(set) and are_below(set, passed, prefix)
  claim result == set.has(prefix)
  claim are_below(set, passed, prefix)

  while passed < set.size and set[passed].first < prefix.first { passed += 1 }
  set.get(passed) == prefix
}
