// What a peer may reach: some ranges, and the prefixes that they come to.
//
// There are two kinds of policy, which differ in where the operator's own words are kept.
//
// - A plain policy has only ranges. Its Policy keeps them as they were written, so nothing else is
//   saved for it, and it can be worked out without looking at the State.
// - A grouped policy names at least one group. What was written is saved as a Definition, and its
//   Policy is worked out again whenever one of those groups changes. That keeps only the ranges
//   that are left after the exclusions, so a large group isn't copied into every policy that names
//   it.
//
// Peers are served in the same way from either.
import bytes { Bytes }
import u128 { U128 }
import ./memory
import ./prefixes { covers, is_smallest, Prefix }
import ./ranges { Family, Range }
import ./refusal { Refusal }
import ./spans { is_in, Span }

const max_prefixes = 100_000

pub type Policy {
  // In both kinds, these are the ranges that are saved, and that the prefixes are worked out from.
  // For what the operator wrote, call `State.definition`.
  pub readonly allowed: List<Range>,
  pub readonly excluded: List<Range>,

  ipv4: List<Prefix>,
  ipv6: List<Prefix>,
}
  claim is_right_set(@ipv4, :ipv4, @allowed, @excluded)
  claim is_right_set(@ipv6, :ipv6, @allowed, @excluded)

pub spec fn is_listed(listed: [Range], family: Family, address: U128) -> Bool {
  any range in listed {
    range.family == family and range.span.first <= address <= range.span.last
  }
}

pub spec fn is_right_set(
  set: [Prefix],
  family: Family,
  allowed: [Range],
  excluded: [Range],
) -> Bool {
  is_smallest(set) and every address: U128 {
    covers(set, address)
      == (is_listed(allowed, family, address) and not is_listed(excluded, family, address))
  }
}

pub fn Policy.new(take allowed: List<Range>, take excluded: List<Range>) -> Policy {
  claim result.allowed == allowed and result.excluded == excluded

  ipv4 = prefixes.smallest_cover(spans_of(allowed, :ipv4), spans_of(excluded, :ipv4))
  ipv6 = prefixes.smallest_cover(spans_of(allowed, :ipv6), spans_of(excluded, :ipv6))
  Policy {
    allowed: trimmed(allowed),
    excluded: trimmed(excluded),
    ipv4: trimmed(ipv4),
    ipv6: trimmed(ipv6),
  }
}

// Keeps the ranges as they were written. They may come to millions of prefixes, which are counted
// before any is built.
pub fn Policy.plain(take allowed: List<Range>, take excluded: List<Range>) -> Policy {
  claim if succeeds {
    result.allowed == old allowed and result.excluded == old excluded
  }

  refuse_too_many(ranges_left(allowed, excluded, :ipv4) + ranges_left(allowed, excluded, :ipv6))
  Policy(allowed, excluded)
}

// Takes a Definition's ranges, with its groups written out. The result reaches the same addresses
// as `Policy(allowed, excluded)`, but keeps only the ranges that are left.
pub fn Policy.grouped(allowed: [Range], excluded: [Range]) -> Policy {
  claim if succeeds {
    every family: Family {
      every address: U128 {
        result.reaches(family, address)
          == (is_listed(allowed, family, address) and not is_listed(excluded, family, address))
      }
    }
  }

  claim if succeeds { result.prefix_count() <= 100_000 }

  left = ranges_left(allowed, excluded, :ipv4) + ranges_left(allowed, excluded, :ipv6)
  refuse_too_many(left)
  policy = Policy(left, [])
  if policy.prefix_count() > max_prefixes { panic("they were counted") }
  policy
}

// No two of the ranges may touch.
fn refuse_too_many(left: [Range]) {
  if left.sum(range => prefixes.count_in(range.span)) > max_prefixes {
    fail Refusal.too_many_prefixes
  }
}

fn ranges_left(allowed: [Range], excluded: [Range], family: Family) -> List<Range> {
  claim every range in result { range.family == family }
  claim every address: U128 {
    is_listed(result, family, address)
      == (is_listed(allowed, family, address) and not is_listed(excluded, family, address))
  }

  left = spans.difference(spans_of(allowed, family), spans_of(excluded, family))
  left.map(span => Range { family, span })
}

// A policy keeps no spare room, or what fitted in memory when it was set might not fit at startup.
fn trimmed<T>(take list: List<T>) -> List<T> {
  claim identical(result, old list)

  list.shrink_to_fit()
  list
}

fn spans_of(listed: [Range], family: Family) -> List<Span> {
  claim every address: U128 { is_in(result, address) == is_listed(listed, family, address) }

  listed.filter(range => range.family == family).map(range => range.span)
}

pub fn Policy.prefixes(self, family: Family) -> [Prefix] {
  claim is_right_set(result, family, @allowed, @excluded)
  claim every prefix in result { family.has_room_for(prefix) } by {
    prove prefix.holds(prefix.last()) and covers(result, prefix.last())
  }

  match family {
    :ipv4 => @ipv4
    :ipv6 => @ipv6
  }
}

pub fn Policy.prefix_count(self) -> Int { @ipv4.size + @ipv6.size }

fn Policy.range_count(self) -> Int { @allowed.size + @excluded.size }

// About how much memory it takes.
pub fn Policy.size(self) -> Int {
  memory.per_prefix * @prefix_count() + memory.per_range * @range_count()
}

// The same, with what the store needs until it's saved.
pub fn Policy.memory_to_save(self) -> Int {
  @size() + memory.per_policy_being_saved + memory.per_range_being_saved * @range_count()
}

pub spec fn Policy.reaches(self, family: Family, address: U128) -> Bool {
  is_listed(@allowed, family, address) and not is_listed(@excluded, family, address)
}

pub spec fn Policy.reaches_same(self, other: Policy) -> Bool {
  every address: U128 {
    @reaches(:ipv4, address) == other.reaches(:ipv4, address)
      and @reaches(:ipv6, address) == other.reaches(:ipv6, address)
  }
}

// This decides whether a peer is sent anything.
pub fn Policy.has_same_prefixes(self, other: Policy) -> Bool {
  // Any change in what may be reached is noticed, and a mere rewording never is.
  claim result == @reaches_same(other)

  proof prefixes.same_addresses_same_set(@ipv4, other.ipv4)
  proof prefixes.same_addresses_same_set(@ipv6, other.ipv6)
  @ipv4 == other.ipv4 and @ipv6 == other.ipv6
}

pub data SavedPolicy { allowed: List<Range>, excluded: List<Range> }

// Only the ranges are saved, and the prefixes are worked out again at startup.
pub Policy is StandIn {
  fn stand_in(self) -> SavedPolicy { SavedPolicy { allowed: @allowed, excluded: @excluded } }

  fn from_stand_in(take saved: SavedPolicy) -> Policy? { Policy(saved.allowed, saved.excluded) }
}

// A policy that's rebuilt from what's saved has the same ranges, in order, and the same prefixes.
pub proof fn is_rebuilt_unchanged(policy: Policy) {
  claim if Policy.from_stand_in(policy.stand_in()) returns rebuilt { rebuilt == policy }

  if Policy.from_stand_in(policy.stand_in()) returns some(rebuilt) {
    prefixes.same_addresses_same_set(rebuilt.ipv4, policy.ipv4)
    prefixes.same_addresses_same_set(rebuilt.ipv6, policy.ipv6)
  }
}

// Only a store may call the reader and writer of its rows, so this stands for a row in the proof
// below. It has the same binary format, and is never saved itself.
data PolicyRow is Bytes { saved: SavedPolicy }

// What's saved is decoded as it was encoded.
pub proof fn reads_back(saved: SavedPolicy) {
  claim bytes.try_decode<PolicyRow>(bytes.encode(PolicyRow { saved })) == PolicyRow { saved }
}
