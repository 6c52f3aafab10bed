// The saved policies.
import server/saved_state
import server/store
import ./names { Name }
import ./policies { Policy }
import ./refusal { Refusal }

const max_policies = 100_000

pub type State { policies: store.Table<Name, Policy> = store.Table(max_rows: max_policies) }

pub State is store.Tables

pub const database = saved_state.Database<State>.new()

pub State is saved_state.Stored {
  fn rules(_before: State, _after: State, edit _tx: saved_state.Tx) {}
}

// Creates or replaces a policy.
pub fn State.set_policy(edit self, name: Name, take policy: Policy) {
  if @policies.size() >= max_policies and not @policies.has(name) { fail Refusal.full }
  @policies.put(name, policy)
}
