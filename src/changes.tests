import u128 { U128 }
import ./spans { Span }

fn set_of(ends: [(u8, u8)]) -> List<Prefix> {
  listed =
    ends.map(((a, b)) => Span { first: U128 { low: min(a, b) }, last: U128 { low: max(a, b) } })
  prefixes.smallest_cover(listed, [])
}

data Change { removed: List<Prefix>, added: List<Prefix> }

fn without(set: [Prefix], other: [Prefix]) -> List<Prefix> {
  var passed: Size = 0
  set.filter(prefix => not seek(other, edit passed, prefix))
}

fn between(before: [Prefix], after: [Prefix]) -> Change {
  Change { removed: without(before, after), added: without(after, before) }
}

test "a prefix that only gets wider is removed and added, and its neighbors are left alone" {
  change = between(set_of([(0, 3), (16, 19), (64, 64)]), set_of([(0, 3), (16, 23), (64, 64)]))
  expect change == Change { removed: set_of([(16, 19)]), added: set_of([(16, 23)]) }
}

test "the same addresses make no change, however they're listed" {
  expect between(set_of([(1, 12)]), set_of([(7, 12), (1, 9), (3, 3)]))
    == Change { removed: [], added: [] }
}

test "a change is what each set has and the other lacks" (
  old_ends: List<(u8, u8)>,
  new_ends: List<(u8, u8)>,
) {
  (before, after) = (set_of(old_ends), set_of(new_ends))
  change = between(before, after)
  expect change.removed == before.filter(prefix => not after.has(prefix))
  expect change.added == after.filter(prefix => not before.has(prefix))
}
