// The saved groups, which are named lists of ranges and other groups.
import server/store
import ./items { Definition, Item, Items, max_ranges }
import ./names { Name }
import ./policies { max_prefixes, Policy }
import ./ranges { Range }
import ./refusal { OverLimit, Refusal }

const max_groups = 100_000

// Finds the rows that name a group directly.
pub data Uses { group: store.Index<Name> }

fn Uses.add_all(edit self, items: [Item]) {
  for item in items {
    if item is :group(name) { @group.add(name) }
  }
}

pub Uses is store.Indexes<Name, Frozen<Items>> {
  fn add_keys(edit self, _name: Name, items: Frozen<Items>) { @add_all(items.list) }
}

pub Uses is store.Indexes<Name, Frozen<Definition>> {
  fn add_keys(edit self, _name: Name, definition: Frozen<Definition>) {
    @add_all(definition.allowed.list)
    @add_all(definition.excluded.list)
  }
}

pub type Groups {
  members: store.Table<Name, Frozen<Items>, store.InMemory, Uses> =
    store.Table(max_rows: max_groups),

  // What each group counts toward `max_ranges`. It has its own table, so that an edit doesn't save
  // the items of every group that contains the edited one all over again.
  counts: store.Table<Name, Size> = store.Table(),
}

pub Groups is store.Tables

pub fn Groups.new() -> Groups { Groups {} }

pub fn Groups.items(self, name: Name) -> Frozen<Items> {
  @members.get(name) else fail Refusal.no_such_group
}

pub fn Groups.names(self) -> List<Name> { @members.all().keys() }

// Returns the groups that name this one directly, in order.
pub fn Groups.naming(self, name: Name) -> List<Name> {
  if not @members.has(name) { fail Refusal.no_such_group }
  @members.all_with_key(it => it.group, name).keys()
}

// Returns what the items count toward `max_ranges`.
fn Groups.count(self, items: [Item]) -> Size {
  var total: Size = items.size
  for item in items {
    if item is :group(name) { total += @counts.get(name) else fail Refusal.no_such_group }
  }

  total
}

// Returns the items' ranges, with every group written out in full, in no particular order. Groups
// may be nested 10,000 deep, so this doesn't recurse.
fn Groups.write_out(self, items: [Item]) -> List<Range> {
  var ranges = List<Range>(), pending = copy items
  while pending.pop() is some(item) {
    match item {
      :range(range) => ranges.push(range)
      :group(name) => pending.extend(@items(name).list)
    }
  }

  ranges
}

// Returns what a policy comes to, as the groups are now.
pub fn Groups.resolve(self, definition: Definition) -> Policy {
  (allowed, excluded) = (definition.allowed.list[..], definition.excluded.list[..])
  if @count(allowed) + @count(excluded) > max_ranges { fail Refusal.too_many_ranges }
  policy = Policy.reduced(@write_out(allowed), @write_out(excluded))
  if policy.prefix_count() > max_prefixes { fail Refusal.too_many_prefixes }
  policy
}

// Returns the group, and all that contain it, directly or through others.
fn Groups.dependents(self, name: Name) -> Set<Name> {
  var found = Set.of([name]), pending: List<Name> = [name]
  while pending.pop() is some(inner) {
    for outer in @members.all_with_key(it => it.group, inner).keys() {
      if found.add(outer) { pending.push(outer) }
    }
  }

  found
}

// Creates or replaces a group, and returns its dependents. It may fail partway, and the store then
// discards its edits.
pub fn Groups.set(edit self, name: Name, take items: Frozen<Items>) -> Set<Name> {
  dependents = @dependents(name)
  if items.list.any(item => item is :group(inner) and dependents.has(inner)) {
    fail Refusal.contains_itself
  }

  // A group counts more than any that it names, so this puts it after them.
  inner_first = dependents.keys().sorted_by(group => @counts.get(group) else 0)
  @members.put(name, items)
  for group in inner_first {
    count = @count(@items(group).list)
    if count > max_ranges {
      fail OverLimit { refusal: :too_many_ranges, culprit: "@{group}" }
    }

    @counts.put(group, count)
  }

  if @members.size() > max_groups { fail Refusal.full }
  dependents
}

pub fn Groups.remove(edit self, name: Name) {
  if not @members.has(name) { fail Refusal.no_such_group }
  if @members.count_by(it => it.group, name) > 0 { fail Refusal.in_use }
  @members.remove(name)
  @counts.remove(name)
}
