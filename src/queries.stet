// Answers a command that only reads, from the state as it was last saved.
import ./commands { Query }
import ./replies { Reply }
import ./state { database }

pub fn reply_to(query: Query) -> Reply {
  state = database.state()
  match query {
    :get_policy(name) => :definition(state.definition(name))
    :get_prefixes(name) => :prefixes(state.policy(name))
    :list_policies => :policies(state)
    :list_peers => :peers(state)
    :get_group(name) => :items(state.groups.items(name))
    :get_uses(name) => {
      _ = state.groups.items(name)  // This refuses a group that doesn't exist.
      :uses(state, name)
    }
    :list_groups => :groups(state)
  }
}
