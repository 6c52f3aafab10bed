// What an operator is told about a command. A reply that grows with the saved data may not fit in
// memory, so it holds a snapshot, which copies nothing, and its words are made as they're sent.
import server/listener
import ./items { Definition, Items }
import ./names { Name }
import ./policies { Policy }
import ./ranges { Family }
import ./state { State }

const batch_size = 16 << 10

// What follows `ok`.
pub type Reply =
  | words(List<Text>)
  | definition(Frozen<Definition>)
  | items(Frozen<Items>)
  | prefixes(Frozen<Policy>)
  | policies(Frozen<State>)
  | peers(Frozen<State>)
  | groups(Frozen<State>)
  | uses(state: Frozen<State>, group: Name)

pub fn Reply.send(self, edit connection: listener.Connection) {
  var batch = "ok"
  @each_word(word => {
    batch.add(" {word}")
    if batch.size >= batch_size {
      connection.send(batch)
      connection.flush()
      batch.clear()
    }
  })

  connection.send("{batch}\n")
}

fn Reply.each_word<E>(self, visit: fn(Str) fails E) {
  match self {
    :words(words) => for word in words { visit(word) }
    :definition(definition) => {
      visit("allow")
      for item in definition.allowed.list { visit(item.notation()) }
      visit("exclude")
      for item in definition.excluded.list { visit(item.notation()) }
    }
    :items(items) => for item in items.list { visit(item.notation()) }
    :prefixes(policy) => for family in Family.all {
      for prefix in policy.prefixes(family) { visit(family.cidr(prefix)) }
    }
    :policies(state) => state.each_policy(name => visit(name))
    :peers(state) => state.each_peer((name, policy) => visit("{name}={policy}"))
    :groups(state) => state.groups.each_group(name => visit(name))
    :uses(state, group) => {
      state.groups.each_naming(group, name => visit("@{name}"))
      state.each_policy_naming(group, name => visit(name))
    }
  }
}
