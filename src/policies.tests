import tasks
import ./groups { Groups }
import ./items { Definition, Item, Items }

fn parsed(list: Str) -> List<Range> {
  list.words().map(word => ranges.parse(word) else panic("not a range"))
}

fn routes(allowed: Str, excluded: Str) -> Text {
  policy = Policy(parsed(allowed), parsed(excluded))
  Family.all
    .flat_map(family => policy.prefixes(family).map(prefix => family.cidr(prefix)))
    .join(" ")
}

test routes {
  "10.0.0.0/8", "10.64.0.0/10"              => "10.0.0.0/10 10.128.0.0/9"
  "10.0.0.1-10.0.0.6", ""                   => "10.0.0.1/32 10.0.0.2/31 10.0.0.4/31 10.0.0.6/32"
  "::/1 128.0.0.0/1 8000::/1 0.0.0.0/1", "" => "0.0.0.0/0 ::/0"
  "255.255.255.254/31", "255.255.255.254"   => "255.255.255.255/32"
  "2001:db8::/32", "2001:db8:8000::/33"     => "2001:db8::/33"
  "10.0.0.0/24", "10.0.0.0/8"               => ""
}

test "an exclusion only applies to its own family" {
  expect routes("0.0.0.0/0", "::/0") == "0.0.0.0/0"
  expect routes("::/96 ::ffff:0:0/96", "0.0.0.0/0") == "::/96 ::ffff:0.0.0.0/96"
}

type RangeCount = Int where 1 <= it <= 10_000
type BlockBits = Int where 2 <= it <= 114

test "any policy is worked out or refused in the memory that the largest good one takes" (
  count: RangeCount,
  bits: BlockBits,
) {
  // Each range is a block without its two ends.
  items = List.filled_by(count, i => {
    start = U128 { low: u64(i) }.shl(bits)
    last = start.bit_or(u128.max_value.shr(128 - bits)).wrapping_sub(spans.one)
    Item.range(Range { family: :ipv6, span: Span { first: start.bit_or(spans.one), last } })
  })

  definition = Definition { allowed: Items(items), excluded: Items([]) }
  outcome = tasks.isolated(
    tasks.Limits { memory: 6 << 20 },
    () => "{Groups().resolve(definition).prefix_count()}" catch refusal { copy refusal.word },
  )
  needed = count * 2 * (bits - 1)
  expect outcome == if needed <= 100_000 { "{needed}" } else { "too-many-prefixes" }
}
