// The saved policies and peers.
import server/saved_state
import server/store
import ./names { Name }
import ./policies { Policy }
import ./refusal { Refusal }
import ./tokens { TokenHash }

const max_policies = 100_000
const max_peers = 100_000

pub data Peer { policy: Name, token_hash: TokenHash }

pub data Credentials { name: Name, token_hash: TokenHash }

pub data PeerIndexes { policy: store.Index<Name> }

pub PeerIndexes is store.Indexes<Name, Peer> {
  fn add_keys(edit self, _name: Name, peer: Peer) { @policy.add(peer.policy) }
}

pub type State {
  policies: store.Table<Name, Frozen<Policy>> = store.Table(max_rows: max_policies),
  peers: store.Table<Name, Peer, store.InMemory, PeerIndexes> = store.Table(max_rows: max_peers),
}

pub State is store.Tables

pub const database = saved_state.Database<State>.new()

pub State is saved_state.Stored {
  // These are proved for every change, including any that's added later. They also run after each
  // one, and nothing is saved if a rule is broken.
  fn rules(before: State, after: State, edit tx: saved_state.Tx) {
    policy_exists = after.peers.all_new_values(
      before.peers,
      peer => peer.policy,
      name => after.policies.has(name),
    )
    kept_policy_exists = tx.keeps_rule("a peer is only given a policy that exists", policy_exists)
    proved require kept_policy_exists

    used_policy_stays = after.policies.all_changes(
      before.policies,
      (name, _, _) => after.policies.has(name) or not after.is_in_use(name),
    )
    kept_used_policy_stays =
      tx.keeps_rule("a policy stays while any peer has it", used_policy_stays)
    proved require kept_used_policy_stays

    // The rules above only look at the rows that changed, and this is what they add up to.
    if not tx.skips_proof {
      proved require if before.is_valid() { after.is_valid() }
    }
  }
}

// Every peer's policy exists.
spec fn State.is_valid(self) -> Bool {
  every name: Name {
    if @peers.row(name) is some(peer) { @policies.row(peer.policy) is not none }
  }
}

pub proof fn new_state_is_valid() { claim State {}.is_valid() }

// ## Policies

pub fn State.policy(self, name: Name) -> Frozen<Policy> {
  @policies.get(name) else fail Refusal.no_such_policy
}

pub fn State.policy_names(self) -> List<Name> { @policies.all().keys() }

// Creates or replaces a policy. Returns the peers whose prefixes that changes.
pub fn State.set_policy(edit self, name: Name, take policy: Frozen<Policy>) -> List<Name> {
  previous = @policies.get(name)
  if previous is none and @policies.size() >= max_policies { fail Refusal.full }
  is_same = previous is some(was) and was.has_same_prefixes(policy)
  @policies.put(name, policy)
  if is_same { [] } else { @peers.all_with_key(it => it.policy, name).keys() }
}

pub fn State.remove_policy(edit self, name: Name) {
  if not @policies.has(name) { fail Refusal.no_such_policy }
  if @is_in_use(name) { fail Refusal.in_use }
  @policies.remove(name)
}

fn State.is_in_use(self, policy: Name) -> Bool { @peers.count_by(it => it.policy, policy) > 0 }

// ## Peers

// Returns a peer's policy, or none if there's no such peer or that isn't its token.
pub fn State.policy_for(self, credentials: Credentials) -> Frozen<Policy>? {
  peer = try @peers.get(credentials.name)
  if peer.token_hash != credentials.token_hash { return none }
  @policies.get(peer.policy) else panic("a policy stays while any peer has it")
}

// Returns each peer's name, and its policy's.
pub fn State.assignments(self) -> List<(Name, Name)> {
  @peers.all().to_list().map(((name, peer)) => (name, peer.policy))
}

pub fn State.add_peer(edit self, name: Name, take peer: Peer) {
  if not @policies.has(peer.policy) { fail Refusal.no_such_policy }
  if @peers.has(name) { fail Refusal.exists }
  if @peers.size() >= max_peers { fail Refusal.full }
  @peers.insert(name, peer)
}

// Gives a peer another policy. Returns whether that changes its prefixes.
pub fn State.move_peer(edit self, name: Name, policy: Name) -> Bool {
  peer = @peers.get(name) else fail Refusal.no_such_peer
  is_same = @policy(policy).has_same_prefixes(@policy(peer.policy))
  @peers.put(name, Peer { ..peer, policy })
  not is_same
}

pub fn State.remove_peer(edit self, name: Name) {
  if not @peers.has(name) { fail Refusal.no_such_peer }
  @peers.remove(name)
}
