// The saved groups, which are named lists of ranges and other groups.
part proofs/groups

import u128 { U128 }
import server/store
import ./items { Definition, Item, Items, max_ranges }
import ./names { Name }
import ./policies { is_listed, Policy }
import ./ranges { Family, Range }
import ./refusal { OverLimit, Refusal }

const max_groups = 100_000

// Finds the rows that name a group directly.
pub data Uses { group: store.Index<Name> }

fn Uses.add_all(edit self, items: [Item]) {
  claim every name: Name {
    @group.has(name) == ((old @group).has(name) or items.has(:group(name)))
  }

  for item in items {
    if item is :group(name) { @group.add(name) }
  }
}

pub Uses is store.Indexes<Name, Frozen<Items>> {
  fn add_keys(edit self, _name: Name, items: Frozen<Items>) { @add_all(items.list) }
}

pub Uses is store.Indexes<Name, Frozen<Definition>> {
  fn add_keys(edit self, _name: Name, definition: Frozen<Definition>) {
    @add_all(definition.allowed.list)
    @add_all(definition.excluded.list)
  }
}

pub type Groups {
  members: store.Table<Name, Frozen<Items>, store.InMemory, Uses> =
    store.Table(max_rows: max_groups),

  // What each group counts toward `max_ranges`. It has its own table, so that an edit doesn't save
  // the items of every group that contains the edited one all over again.
  counts: store.Table<Name, Size> = store.Table(),
}

pub Groups is store.Tables

pub fn Groups.new() -> Groups { Groups {} }

pub spec fn Groups.has(self, name: Name) -> Bool { @members.row(name) is not none }

pub spec fn Groups.items_of(self, name: Name) -> [Item] {
  if @members.row(name) is some(items) { items.list } else { [] }
}

// Every group among the items exists.
pub spec fn Groups.has_all(self, items: [Item]) -> Bool {
  every name: Name {
    if items.has(:group(name)) { @has(name) }
  }
}

spec fn Groups.saved_count(self, name: Name) -> Int { @counts.row(name) else 0 }

spec fn Groups.weight(self, item: Item) -> Int {
  match item {
    :range(_) => 1
    :group(name) => 1 + @saved_count(name)
  }
}

pub spec fn Groups.count_of(self, items: [Item]) -> Int { items.sum(item => @weight(item)) }

// The group names only groups that exist, and its count is right and within README.md's limit.
spec fn Groups.is_counted(self, name: Name) -> Bool {
  (@counts.row(name) is not none) == @has(name)
    and @has_all(@items_of(name))
    and @saved_count(name) == @count_of(@items_of(name))
    and @saved_count(name) <= 10_000
}

pub spec fn Groups.is_valid(self) -> Bool {
  every name: Name { @is_counted(name) }
}

// Whether `outer` names `inner`, directly or through at most `depth` others.
spec fn Groups.contains(self, outer: Name, inner: Name, depth: Int) -> Bool {
  decreases depth

  depth >= 0 and any item in @items_of(outer) {
    item is :group(name) and (name == inner or (depth > 0 and @contains(name, inner, depth - 1)))
  }
}

pub proof fn no_group_contains_itself(groups: Groups, name: Name, depth: Int) {
  require groups.is_valid()
  claim not groups.contains(name, name, depth)

  outer_counts_more(groups, name, name, depth)
}

// Whether the item is the range, or has it within `depth` levels of groups.
spec fn Groups.has_within(self, item: Item, range: Range, depth: Int) -> Bool {
  decreases depth

  match item {
    :range(own) => own == range
    :group(name) => depth > 0
      and any inner in @items_of(name) { @has_within(inner, range, depth - 1) }
  }
}

spec data Depth { levels: Int }

// Whether the range appears when the item is written out in full.
spec fn Groups.stands_for(self, item: Item, range: Range) -> Bool {
  opaque
  any depth: Depth { @has_within(item, range, depth.levels) }
}

spec fn Groups.includes(self, items: [Item], range: Range) -> Bool {
  any item in items { @stands_for(item, range) }
}

spec fn Groups.lists(self, items: [Item], family: Family, address: U128) -> Bool {
  any range: Range {
    @includes(items, range)
      and range.family == family
      and range.span.first <= address <= range.span.last
  }
}

// Whether the definition's groups exist, it counts no more than README.md allows, and the policy
// reaches just the addresses that it gives with every group written out in full.
pub spec fn Groups.gives(self, definition: Definition, policy: Policy) -> Bool {
  opaque
  (allowed, excluded) = (definition.allowed.list, definition.excluded.list)
  @has_all(allowed)
    and @has_all(excluded)
    and @count_of(allowed) + @count_of(excluded) <= 10_000
    and every family: Family {
      every address: U128 {
        policy.reaches(family, address)
          == (@lists(allowed, family, address) and not @lists(excluded, family, address))
      }
    }
}

// No group outside the list names one inside it.
pub spec fn Groups.is_closed(self, names: [Name]) -> Bool {
  every outer: Name {
    every inner: Name {
      if names.has(inner) and @items_of(outer).has(:group(inner)) { names.has(outer) }
    }
  }
}

pub fn Groups.exists(self, name: Name) -> Bool { @members.has(name) }

pub fn Groups.items(self, name: Name) -> Frozen<Items> {
  @members.get(name) else fail Refusal.no_such_group
}

pub fn Groups.each_group<E>(self, visit: fn(Name) fails E) {
  for row in @members.all() { visit(row.key()) }
}

// Visits the groups that name this one directly, in order.
pub fn Groups.each_naming<E>(self, name: Name, visit: fn(Name) fails E) {
  for row in @members.all_with_key(it => it.group, name) { visit(row.key()) }
}

fn Groups.direct_users(self, name: Name) -> List<Name> {
  claim every user: Name { result.has(user) == @items_of(user).has(:group(name)) }

  @members.all_with_key(it => it.group, name).keys()
}

// Returns what the items count toward `max_ranges`.
fn Groups.count(self, items: [Item]) -> Size {
  claim if succeeds { result == @count_of(items) }
  claim succeeds == every name: Name {
    if items.has(:group(name)) { @counts.row(name) is not none }
  }

  var total: Size = 0
  for item in items {
    total += 1
    if item is :group(name) { total += @counts.get(name) else fail Refusal.no_such_group }
  }

  total
}

// Returns the items' ranges, with every group written out in full, in no particular order. Groups
// may be nested 10,000 deep, so this doesn't recurse.
fn Groups.write_out(self, items: [Item]) -> List<Range> {
  claim if succeeds {
    every range: Range { result.has(range) == @includes(items, range) }
  }

  var ranges = List<Range>(), pending = copy items
  while pending.pop() is some(item) {
    invariant every wanted: Range {
      (ranges.has(wanted) or @includes(pending, wanted)) == @includes(items, wanted)
    }

    proof unfold_item(self, item)
    match item {
      :range(range) => ranges.push(range)
      :group(name) => pending.extend(@items(name).list)
    }
  }

  ranges
}

// Returns what a policy comes to, as the groups are now.
pub fn Groups.resolve(self, definition: Definition) -> Policy {
  claim if succeeds and @is_valid() { @gives(definition, result) }
  claim if succeeds { result.prefix_count() <= 100_000 }

  (allowed, excluded) = (definition.allowed.list[..], definition.excluded.list[..])
  if @count(allowed) + @count(excluded) > max_ranges { fail Refusal.too_many_ranges }
  (allowed_ranges, excluded_ranges) = (@write_out(allowed), @write_out(excluded))
  proof lists_as_written_out(self, allowed, allowed_ranges)
  proof lists_as_written_out(self, excluded, excluded_ranges)
  Policy.grouped(allowed_ranges, excluded_ranges)
}

// Returns the group, and all that contain it, directly or through others.
fn Groups.dependents(self, name: Name) -> Set<Name> {
  claim result.has(name)
  claim every outer: Name {
    every inner: Name {
      if result.has(inner) and @items_of(outer).has(:group(inner)) { result.has(outer) }
    }
  }

  var found = Set.of([name]), pending: List<Name> = [name]
  while pending.pop() is some(inner) {
    invariant every done: Name {
      every outer: Name {
        if found.has(done) and not pending.has(done) and @items_of(outer).has(:group(done)) {
          found.has(outer)
        }
      }
    }

    outers = @direct_users(inner)
    for at, outer in outers {
      invariant found.has(name) and every seen in outers[..at] { found.has(seen) }
      invariant every done: Name {
        every user: Name {
          if found.has(done)
              and done != inner
              and not pending.has(done)
              and @items_of(user).has(:group(done)) {
            found.has(user)
          }
        }
      }

      if found.add(outer) { pending.push(outer) }
    }
  }

  found
}

// Since `before`, no group outside the list has changed, or names one inside it.
pub spec fn Groups.affects_only(self, before: Groups, names: [Name]) -> Bool {
  before.is_closed(names) and every name: Name {
    names.has(name)
      or (identical(@members.row(name), before.members.row(name))
        and @saved_count(name) == before.saved_count(name))
  }
}

// Every other group has the same items in both.
pub spec fn Groups.differs_only_in(self, before: Groups, name: Name) -> Bool {
  every other: Name {
    other == name or identical(@members.row(other), before.members.row(other))
  }
}

// Creates or replaces a group, and returns its dependents. It may fail partway, and the store then
// discards its edits.
pub fn Groups.set(edit self, name: Name, take items: Frozen<Items>) -> List<Name> {
  claim if succeeds { @has(name) and @items_of(name) == old items.list }
  claim @differs_only_in(old self, name)
  claim if succeeds and (old self).is_valid() { @is_valid() }

  // Only the groups that it returns are affected.
  claim if succeeds { @affects_only(old self, result) }

  dependents = @dependents(name)
  if items.list.any(item => item is :group(inner) and dependents.has(inner)) {
    fail Refusal.contains_itself
  }

  // A group counts more than any that it names, so this puts it after them.
  inner_first = dependents.keys().sorted_by(group => @counts.get(group) else 0)
  prove every group: Name { inner_first.has(group) == dependents.has(group) }
  @members.put(name, items)
  proof if (old self).is_valid() { ready_to_recount(old self, self, name, inner_first) }

  for at, group in inner_first {
    invariant if (old self).is_valid() { @is_counted_up_to(inner_first, at) }

    spec before = self
    count = @count(@items(group).list)
    if count > max_ranges {
      fail OverLimit { refusal: :too_many_ranges, culprit: "@{group}" }
    }

    @counts.put(group, count)
    proof if (old self).is_valid() { recount_step(before, self, inner_first, at) }
  }

  if @members.size() > max_groups { fail Refusal.full }
  inner_first
}

pub fn Groups.remove(edit self, name: Name) {
  claim succeeds
    == ((old self).has(name)
      and every user: Name { not (old self).items_of(user).has(:group(name)) })
  claim if succeeds { not @has(name) } else { identical(self, old self) }
  claim @differs_only_in(old self, name)
  claim if succeeds { @affects_only(old self, [name]) }

  claim if (old self).is_valid() { @is_valid() }

  if not @members.has(name) { fail Refusal.no_such_group }
  if @members.count_by(it => it.group, name) > 0 { fail Refusal.in_use }
  @members.remove(name)
  @counts.remove(name)
  prove if (old self).is_valid() {
    every other: Name { @is_counted(other) }
  } by {
    prove every other: Name { @is_counted(other) } by {
      same_count(old self, self, @items_of(other))
    }
  }
}
