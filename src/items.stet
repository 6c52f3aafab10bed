// What an operator lists in a group or a policy.
import ./names { Name }
import ./ranges { Range }

// The most that a group or a policy may count. A range counts one, and `@NAME` counts one plus that
// group's own count.
pub const max_ranges = 10_000

// A group stands for whatever it holds at the time.
pub type Item = range(Range) | group(Name)

pub fn Item.notation(self) -> Text {
  match self {
    :range(range) => range.notation()
    :group(name) => "@{name}"
  }
}

// This keeps no spare room, or what fitted in memory when it was set might not fit at startup.
pub type Items { pub readonly list: List<Item> }

pub fn Items.new(take list: List<Item>) -> Items {
  claim result.list == old list

  list.shrink_to_fit()
  Items { list }
}

pub Items is StandIn {
  fn stand_in(self) -> List<Item> { @list }

  fn from_stand_in(take list: List<Item>) -> Items? { Items(list) }
}
