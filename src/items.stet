// What an operator lists in a group or a policy.
import ./names { Name }
import ./ranges { Range }

// The most that a group or a policy may count. A range counts one, and `@NAME` counts one plus that
// group's own count.
pub const max_ranges = 10_000

// A group stands for whatever it holds at the time.
pub type Item = range(Range) | group(Name)

pub fn Item.notation(self) -> Text {
  match self {
    :range(range) => range.notation()
    :group(name) => "@{name}"
  }
}

// This keeps no spare room, or what fitted in memory when it was set might not fit at startup.
pub type Items { pub readonly list: List<Item> }

pub fn Items.new(take list: List<Item>) -> Items {
  claim result.list == old list

  list.shrink_to_fit()
  Items { list }
}

pub Items is StandIn {
  fn stand_in(self) -> List<Item> { @list }

  fn from_stand_in(take list: List<Item>) -> Items? { Items(list) }
}

// A policy as its operator wrote it. This is only saved for a grouped one.
pub data Definition { allowed: Items, excluded: Items }

pub spec fn Definition.names(self, group: Name) -> Bool {
  @allowed.list.has(:group(group)) or @excluded.list.has(:group(group))
}

// Whether the items are just these ranges, in order.
pub spec fn are_ranges(items: [Item], ranges: [Range]) -> Bool {
  opaque
  items.size == ranges.size and every i, range in ranges { items[i] == :range(range) }
}

// Returns none if any item is a group.
pub fn plain_ranges(items: [Item]) -> List<Range>? {
  claim if result is some(ranges) { are_ranges(items, ranges) }

  var ranges = List<Range>()
  for item in items {
    :range(range) = item else return none
    ranges.push(range)
  }

  ranges
}
