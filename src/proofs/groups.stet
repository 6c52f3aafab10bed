// Lemmas for groups.stet.
part of groups

// ## Counts

// A count depends only on the counts of the groups that are named.
proof fn same_count(a: Groups, b: Groups, items: [Item]) {
  claim if every name: Name {
    if items.has(:group(name)) { a.saved_count(name) == b.saved_count(name) }
  } {
    a.count_of(items) == b.count_of(items)
  }
}

proof fn outer_counts_more(groups: Groups, outer: Name, inner: Name, depth: Int) {
  require groups.is_valid()
  claim if groups.contains(outer, inner, depth) {
    groups.saved_count(outer) > groups.saved_count(inner)
  }

  decreases max(depth, 0)

  prove every name: Name {
    if groups.items_of(outer).has(:group(name))
        and (name == inner or (depth > 0 and groups.contains(name, inner, depth - 1))) {
      groups.saved_count(outer) > groups.saved_count(inner)
    }
  } by {
    if depth > 0 { outer_counts_more(groups, name, inner, depth - 1) }
  }
}

// A group that names one in the list comes later in the list.
spec fn Groups.is_inner_first(self, order: [Name]) -> Bool {
  every j in 0..order.size {
    every user: Name {
      if @items_of(user).has(:group(order[j])) { order[j + 1..].has(user) }
    }
  }
}

// Only the groups from `done` on are left to recount.
spec fn Groups.is_counted_up_to(self, order: [Name], done: Int) -> Bool {
  0 <= done <= order.size
    and @is_inner_first(order)
    and (every name: Name { order[done..].has(name) or @is_counted(name) })
    and every name: Name {
      if @counts.row(name) is not none { @has(name) }
    }
}

proof fn ready_to_recount(before: Groups, after: Groups, name: Name, order: [Name]) {
  require before.is_valid() and before.is_closed(order) and order.has(name)
  require after.has(name)
    and after.differs_only_in(before, name)
    and identical(after.counts, before.counts)
  require every inner: Name {
    if after.items_of(name).has(:group(inner)) { not order.has(inner) }
  }

  require every j in 0..order.size {
    every i in 0..j { before.saved_count(order[i]) <= before.saved_count(order[j]) }
  }

  claim after.is_counted_up_to(order, 0)
}

proof fn recount_step(before: Groups, after: Groups, order: [Name], at: Int) {
  require before.is_counted_up_to(order, at) and at < order.size
  require identical(after.members, before.members) and before.has(order[at])
  require every name: Name {
    name == order[at] or after.counts.row(name) == before.counts.row(name)
  }

  require after.counts.row(order[at]) is some(count)
    and count == before.count_of(before.items_of(order[at]))
    and count <= 10_000
  require every name: Name {
    if before.items_of(order[at]).has(:group(name)) { before.counts.row(name) is not none }
  }

  claim after.is_counted_up_to(order, at + 1)
}

// ## Writing groups out

proof fn unfold_item(groups: Groups, item: Item) {
  claim every range: Range {
    groups.stands_for(item, range) == match item {
      :range(own) => own == range
      :group(name) => groups.includes(groups.items_of(name), range)
    }
  }

  prove every range: Range {
    if item == :range(range) { groups.stands_for(item, range) }
  } by {
    found_within(groups, item, range, Depth { levels: 0 })
  }

  if item is :group(name) {
    prove every range: Range {
      every depth: Depth {
        every inner in groups.items_of(name) {
          if groups.has_within(inner, range, depth.levels) { groups.stands_for(item, range) }
        }
      }
    } by {
      prove groups.has_within(inner, range, max(depth.levels, 0))
      found_within(groups, item, range, Depth { levels: max(depth.levels, 0) + 1 })
    }

    prove every range: Range {
      every depth: Depth {
        every inner in groups.items_of(name) {
          if groups.has_within(inner, range, depth.levels - 1) { groups.stands_for(inner, range) }
        }
      }
    } by {
      found_within(groups, inner, range, Depth { levels: depth.levels - 1 })
    }
  }
}

proof fn found_within(groups: Groups, item: Item, range: Range, depth: Depth) {
  claim if groups.has_within(item, range, depth.levels) { groups.stands_for(item, range) }
}

proof fn lists_as_written_out(groups: Groups, items: [Item], ranges: [Range]) {
  require every range: Range { ranges.has(range) == groups.includes(items, range) }
  claim every family: Family {
    every address: U128 {
      groups.lists(items, family, address) == is_listed(ranges, family, address)
    }
  }
}

// ## What an edit leaves alone

proof fn same_within(
  before: Groups,
  after: Groups,
  affected: [Name],
  item: Item,
  range: Range,
  depth: Int,
) {
  require after.affects_only(before, affected)
  require if item is :group(name) { not affected.has(name) }
  claim after.has_within(item, range, depth) == before.has_within(item, range, depth)
  decreases max(depth, 0)

  if item is :group(name) and depth > 0 {
    prove every inner in before.items_of(name) {
      after.has_within(inner, range, depth - 1) == before.has_within(inner, range, depth - 1)
    } by {
      same_within(before, after, affected, inner, range, depth - 1)
    }
  }
}

proof fn same_meaning(before: Groups, after: Groups, affected: [Name], items: [Item]) {
  require after.affects_only(before, affected)
  require every name: Name {
    if items.has(:group(name)) { not affected.has(name) }
  }

  claim after.has_all(items) == before.has_all(items)
    and after.count_of(items) == before.count_of(items)
  claim every family: Family {
    every address: U128 {
      after.lists(items, family, address) == before.lists(items, family, address)
    }
  }

  prove every item in items {
    every range: Range {
      after.stands_for(item, range) == before.stands_for(item, range)
    }
  } by {
    prove every depth: Depth {
      after.has_within(item, range, depth.levels) == before.has_within(item, range, depth.levels)
    } by {
      same_within(before, after, affected, item, range, depth.levels)
    }
  }
}

// A policy that names none of the affected groups is still right.
pub proof fn still_gives(
  before: Groups,
  after: Groups,
  affected: [Name],
  definition: Definition,
  policy: Policy,
) {
  require after.affects_only(before, affected) and before.gives(definition, policy)
  require every name: Name {
    if definition.names(name) { not affected.has(name) }
  }

  claim after.gives(definition, policy)

  same_meaning(before, after, affected, definition.allowed.list)
  same_meaning(before, after, affected, definition.excluded.list)
}

pub proof fn gives_equivalent(
  groups: Groups,
  definition: Definition,
  policy: Policy,
  other: Policy,
) {
  claim if groups.gives(definition, policy) and policy.reaches_same(other) {
    groups.gives(definition, other)
  }
}
