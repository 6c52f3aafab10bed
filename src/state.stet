// The saved policies, groups and peers.
import server/saved_state
import server/store
import ./groups { Groups, Uses }
import ./items { Definition, Item, Items }
import ./memory
import ./names { Name }
import ./policies { Policy }
import ./refusal { OverLimit, Refusal }
import ./tokens { TokenHash }

const max_policies = 100_000
const max_peers = 100_000

pub data Peer { policy: Name, token_hash: TokenHash }

pub data Credentials { name: Name, token_hash: TokenHash }

pub data PeerIndexes { policy: store.Index<Name> }

pub PeerIndexes is store.Indexes<Name, Peer> {
  fn add_keys(edit self, _name: Name, peer: Peer) { @policy.add(peer.policy) }
}

pub type State {
  policies: store.Table<Name, Frozen<Policy>> = store.Table(max_rows: max_policies),
  peers: store.Table<Name, Peer, store.InMemory, PeerIndexes> = store.Table(max_rows: max_peers),
  pub readonly groups: Groups = Groups(),

  // The grouped policies (see policies.stet), as they were written. Their rows in `policies` have
  // what they come to, and are saved in the same change as any edit to those groups.
  definitions: store.Table<Name, Frozen<Definition>, store.InMemory, Uses> = store.Table(),

  // The latest name of each peer that has been renamed, so that its connections can still find it.
  // This isn't saved, since no connection outlives the daemon. An index of every peer's token would
  // do too, but would double the memory that peers take.
  renamed: store.Table<TokenHash, Name, store.Unsaved> = store.Table(),
}

pub State is store.Tables

pub const database = saved_state.Database<State>.new()

pub State is saved_state.Stored {
  // These are proved for every change, including any that's added later. They also run after each
  // one, and nothing is saved if a rule is broken.
  fn rules(before: State, after: State, edit tx: saved_state.Tx) {
    policy_exists = after.peers.all_new_values(
      before.peers,
      peer => peer.policy,
      name => after.policies.has(name),
    )
    kept_policy_exists = tx.keeps_rule("a peer is only given a policy that exists", policy_exists)
    proved require kept_policy_exists

    used_policy_stays = after.policies.all_changes(
      before.policies,
      (name, _, _) => after.policies.has(name) or not after.is_in_use(name),
    )
    kept_used_policy_stays =
      tx.keeps_rule("a policy stays while any peer has it", used_policy_stays)
    proved require kept_used_policy_stays

    // The rules above only look at the rows that changed, and this is what they add up to.
    if not tx.skips_proof {
      proved require if before.is_valid() { after.is_valid() }

      // This is only proved, and doesn't run.
      proved require if before.follows_groups() { after.follows_groups() }
    }
  }
}

// Every peer's policy exists.
spec fn State.is_valid(self) -> Bool {
  every name: Name {
    if @peers.row(name) is some(peer) { @policies.row(peer.policy) is not none }
  }
}

// The groups are sound, and every policy that names any is up to date with them.
spec fn State.follows_groups(self) -> Bool {
  @groups.is_valid() and every name: Name { @is_up_to_date(name) }
}

spec fn State.is_up_to_date(self, name: Name) -> Bool {
  definition = @definitions.row(name) else return true
  @policies.row(name) is some(policy) and @groups.gives(definition, policy)
}

// The policies that name none of the affected groups are still up to date.
proof fn others_stay_up_to_date(before: State, after: State, affected: [Name]) {
  require before.follows_groups() and after.groups.affects_only(before.groups, affected)
  require identical(after, State { ..before, groups: after.groups })
  claim every name: Name {
    after.is_up_to_date(name)
      or any group: Name { affected.has(group) and after.names_group(name, group) }
  }

  prove every name: Name {
    if every group: Name { not (affected.has(group) and after.names_group(name, group)) } {
      after.is_up_to_date(name)
    }
  } by {
    if before.definitions.row(name) is some(definition)
        and before.policies.row(name) is some(policy) {
      groups.still_gives(before.groups, after.groups, affected, definition, policy)
    }
  }
}

spec fn State.names_group(self, policy: Name, group: Name) -> Bool {
  @definitions.row(policy) is some(definition) and definition.names(group)
}

pub proof fn new_state_is_valid() { claim State {}.is_valid() and State {}.follows_groups() }

// The policy that a peer has.
spec fn State.policy_of(self, peer: Name) -> Frozen<Policy>? {
  @policies.row((try @peers.row(peer)).policy)
}

// Whether a peer reaches the same addresses in both states, or has no policy in either.
spec fn State.reaches_same(self, other: State, peer: Name) -> Bool {
  match (@policy_of(peer), other.policy_of(peer)) {
    (some(here), some(there)) => here.reaches_same(there)
    (none, none) => true
    else => false
  }
}

// The policies whose prefixes an edit changed, and so their peers. A list of those might not fit in
// memory, so they're read from a snapshot of all the peers, which copies nothing.
pub type Touched {
  pub readonly policies: List<Name>,
  peers: store.Table<Name, Peer, store.InMemory, PeerIndexes>,
  prefixes_added: Int = 0,  // less those that were removed
}

spec fn Touched.count_of_peer(self, name: Name) -> Int {
  if @peers.row(name) is some(peer) { @policies.count_of(peer.policy) } else { 0 }
}

pub fn Touched.peer_count(self) -> Int {
  @policies.sum(policy => @peers.count_by(it => it.policy, policy))
}

// Whether the edit changed some peers' routes, and its results are no larger than what they
// replaced.
pub fn Touched.adds_no_prefixes(self) -> Bool { @prefixes_added <= 0 and @peer_count() > 0 }

// Returns all that it visited, for proofs.
pub fn Touched.each_peer(self, visit: fn(Name)) -> ProofOnly<List<Name>> {
  claim every name: Name { result.count_of(name) == @count_of_peer(name) }

  var visited: ProofOnly<List<Name>> = proof_only([])
  for at, policy in @policies {
    invariant every name: Name {
      visited.count_of(name)
        == if @peers.row(name) is some(peer) { @policies[..at].count_of(peer.policy) } else { 0 }
    }

    spec before = visited
    for row in @peers.all_with_key(it => it.policy, policy) {
      invariant every name: Name {
        visited.count_of(name) + Int(_rest.rows_left().get(name) is not none)
          == before.count_of(name) + Int(@peers.row(name)?.policy == policy)
      }

      found = row.key()
      visit(found)
      visited = proof_only(visited + [found])
    }
  }

  visited
}

// ## Policies

// Every peer, every group and every other policy is the same in both states.
spec fn State.differs_only_in_policy(self, before: State, policy: Name) -> Bool {
  identical(self, State { ..before, policies: @policies, definitions: @definitions })
    and every other: Name {
      other == policy
        or (identical(@policies.row(other), before.policies.row(other))
          and identical(@definitions.row(other), before.definitions.row(other)))
    }
}

pub fn State.policy(self, name: Name) -> Frozen<Policy> {
  claim if @policies.row(name) is some(policy) {
    succeeds and identical(result, policy)
  } else {
    fails :no_such_policy
  }

  @policies.get(name) else fail Refusal.no_such_policy
}

pub fn State.has_policy(self, name: Name) -> Bool { @policies.has(name) }

pub fn State.each_policy<E>(self, visit: fn(Name) fails E) {
  for row in @policies.all() { visit(row.key()) }
}

// Returns a policy as it was written.
pub fn State.definition(self, name: Name) -> Frozen<Definition> {
  if @definitions.get(name) is some(definition) { return definition }

  // It's plain, so its Policy has the ranges as they were written.
  policy = @policy(name)
  Frozen.of(Definition {
    allowed: Items(policy.allowed.map(range => Item.range(range))),
    excluded: Items(policy.excluded.map(range => Item.range(range))),
  })
}

// Creates or replaces a policy of either kind with a plain one. Returns the peers whose prefixes
// that changes.
pub fn State.set_plain_policy(edit self, name: Name, take policy: Frozen<Policy>) -> Touched {
  // The limit is README.md's, written out so that a slip in `max_policies` is noticed.
  claim fails == (not (old @policies).has(name) and (old @policies).size() >= 100_000)
  claim if fails { identical(self, old self) }
  claim if succeeds {
    identical(@policies.row(name), some(old policy)) and not @definitions.has(name)
  }

  // It reports each peer whose addresses changed, once, and no other.
  claim if succeeds {
    every peer: Name {
      result.count_of_peer(peer) == Int(not @reaches_same(old self, peer))
    }
  }

  claim @differs_only_in_policy(old self, name)

  touched = @put_policy(name, policy)
  @definitions.remove(name)
  touched
}

// The same, with a grouped one.
pub fn State.set_grouped_policy(
  edit self,
  name: Name,
  take definition: Frozen<Definition>,
) -> Touched {
  claim if fails { identical(self, old self) }
  claim if succeeds { identical(@definitions.row(name), some(old definition)) }
  claim if succeeds {
    every peer: Name {
      result.count_of_peer(peer) == Int(not @reaches_same(old self, peer))
    }
  }

  claim @differs_only_in_policy(old self, name)

  touched = @put_policy(name, Frozen.of(@groups.resolve(definition)))
  @definitions.put(name, definition)
  touched
}

fn State.put_policy(edit self, name: Name, take policy: Frozen<Policy>) -> Touched {
  claim if succeeds {
    every peer: Name {
      result.count_of_peer(peer) == Int(not @reaches_same(old self, peer))
    }
  }

  previous = @policies.get(name)
  if previous is none and @policies.size() >= max_policies { fail Refusal.full }
  is_same = previous is some(was) and was.has_same_prefixes(policy)
  prefixes_added = policy.prefix_count() - (previous?.prefix_count() else 0)
  @policies.put(name, policy)
  Touched { policies: if is_same { [] } else { [name] }, peers: copy @peers, prefixes_added }
}

pub fn State.remove_policy(edit self, name: Name) {
  claim succeeds
    == ((old @policies).has(name) and every peer: Name { (old @peers).row(peer)?.policy != name })
  claim if succeeds { @policies.row(name) is none } else { identical(self, old self) }
  claim @differs_only_in_policy(old self, name)

  if not @policies.has(name) { fail Refusal.no_such_policy }
  if @is_in_use(name) { fail Refusal.in_use }
  @policies.remove(name)
  @definitions.remove(name)
}

fn State.is_in_use(self, policy: Name) -> Bool { @peers.count_by(it => it.policy, policy) > 0 }

// ## Groups

spec fn Touched.is_difference(self, before: State, after: State) -> Bool {
  (every policy: Name {
    @policies.count_of(policy) == Int(
      after.policies.row(policy) is some(now)
        and before.policies.row(policy) is some(was)
        and not now.reaches_same(was)
    )
  })
    and every peer: Name {
      @count_of_peer(peer) == Int(not after.reaches_same(before, peer))
    }
}

// Creates or replaces a group, and brings every policy that depends on it up to date, within `room`
// bytes of memory. It may fail partway, and the store then discards its edits.
pub fn State.set_group(edit self, name: Name, take items: Frozen<Items>, room: Int) -> Touched {
  claim if succeeds {
    @groups.has(name) and @groups.items_of(name) == old items.list
  }

  claim if succeeds and (old self).follows_groups() { @follows_groups() }

  // It reports each policy and each peer whose addresses changed, once, and no other.
  claim if succeeds { result.is_difference(old self, self) }

  // Nothing else changes, but for what the policies that name groups come to.
  claim @groups.differs_only_in(old @groups, name)
  claim identical(self, State { ..old self, groups: @groups, policies: @policies })
  claim every other: Name {
    @definitions.has(other) or identical(@policies.row(other), (old @policies).row(other))
  }

  claim every other: Name { @policies.has(other) == (old @policies).has(other) }

  dependents = @groups.set(name, items)
  var touched = Touched { policies: [], peers: copy @peers }, needed = 0
  stale_policies = @policies_naming(dependents)
  spec edited = self
  proof if (old self).follows_groups() { others_stay_up_to_date(old self, self, dependents) }
  for at, stale in stale_policies {
    invariant identical(self, State { ..edited, policies: @policies })
    invariant every other: Name {
      @definitions.has(other) or identical(@policies.row(other), (old @policies).row(other))
    }

    invariant every i in at..stale_policies.size {
      identical(@policies.row(stale_policies[i]), (old @policies).row(stale_policies[i]))
    }

    invariant touched.is_difference(old self, self)
    invariant if (old self).follows_groups() {
      every other: Name { stale_policies[at..].has(other) or @is_up_to_date(other) }
    }

    invariant every other: Name { @policies.has(other) == (old @policies).has(other) }

    definition = @definitions.get(stale) else panic("the index has it")
    policy = @groups.resolve(definition) catch refusal {
      fail OverLimit { refusal, culprit: stale }
    }

    previous = @policy(stale)
    proof groups.gives_equivalent(@groups, definition, policy, previous)
    if policy.has_same_prefixes(previous) { continue }
    needed += policy.memory_to_save()
    memory.check_results_fit(needed, room)
    touched.prefixes_added += policy.prefix_count() - previous.prefix_count()
    @policies.put(stale, Frozen.of(policy))
    touched.policies.push(stale)
  }

  touched
}

// Visits the policies that name the group directly, in order.
pub fn State.each_policy_naming<E>(self, group: Name, visit: fn(Name) fails E) {
  for row in @definitions.all_with_key(it => it.group, group) { visit(row.key()) }
}

// Returns the policies that name any of the groups directly, each once and in order.
fn State.policies_naming(self, names: [Name]) -> List<Name> {
  claim every policy: Name {
    result.has(policy) == any name in names { @names_group(policy, name) }
  }

  claim result.all_distinct(policy => policy)

  var found = Set<Name>()
  for at, name in names {
    invariant every policy: Name {
      found.has(policy) == any seen in names[..at] { @names_group(policy, seen) }
    }

    found.extend(@definitions.all_with_key(it => it.group, name).keys())
  }

  found.keys().sorted()
}

pub fn State.remove_group(edit self, name: Name) {
  claim succeeds
    == ((old @groups).has(name) and every user: Name {
      not (old @groups).items_of(user).has(:group(name)) and not (old self).names_group(user, name)
    })

  claim if succeeds { not @groups.has(name) } else { identical(self, old self) }
  claim @groups.differs_only_in(old @groups, name)
  claim identical(self, State { ..old self, groups: @groups })
  claim if (old self).follows_groups() { @follows_groups() }

  if @definitions.count_by(it => it.group, name) > 0 { fail Refusal.in_use }
  prove every policy: Name { not @names_group(policy, name) }
  @groups.remove(name)
  proof if (old self).follows_groups() { others_stay_up_to_date(old self, self, [name]) }
}

// ## Peers

// Every policy, every group and every other peer is the same in both states.
spec fn State.differs_only_in_peer(self, before: State, peer: Name) -> Bool {
  identical(self, State { ..before, peers: @peers }) and every other: Name {
    other == peer or @peers.row(other) == before.peers.row(other)
  }
}

// Returns the peer that has this name now, if that's its token.
fn State.peer_by_name(self, credentials: Credentials) -> Peer? {
  peer = try @peers.get(credentials.name)
  if peer.token_hash == credentials.token_hash { peer } else { none }
}

// Returns the peer that a connection signed in as, whatever it's called now, or none if it has been
// removed.
pub fn State.peer_through_renames(self, login: Credentials) -> Peer? {
  claim result == if @session_peer(login) is some(name) { @peers.row(name) } else { none }

  if @peer_by_name(login) is some(peer) { return peer }
  @peer_by_name(Credentials { ..login, name: try @renamed.get(login.token_hash) })
}

fn State.policy_held_by(self, peer: Peer) -> Frozen<Policy> {
  @policies.get(peer.policy) else panic("a policy stays while any peer has it")
}

// This is for a login, which has to give the peer's current name.
pub fn State.policy_by_name(self, credentials: Credentials) -> Frozen<Policy>? {
  // The right token always works, no other does, and it only gives that peer's own policy.
  claim (result is not none) == (@peers.row(credentials.name)?.token_hash == credentials.token_hash)
  claim if result is not none { identical(result, @policy_of(credentials.name)) }

  @policy_held_by(try @peer_by_name(credentials))
}

// This is for a connection that has already signed in.
pub fn State.policy_through_renames(self, login: Credentials) -> Frozen<Policy>? {
  claim identical(result, if @session_peer(login) is some(name) { @policy_of(name) } else { none })

  // It only ever gives the policy of a peer that has this token.
  claim if @session_peer(login) is some(name) {
    result is not none and @peers.row(name)?.token_hash == login.token_hash
  }

  @policy_held_by(try @peer_through_renames(login))
}

pub fn State.peer(self, name: Name) -> Peer? { @peers.get(name) }

// The peer whose updates a connection gets, given what it signed in with.
spec fn State.session_peer(self, login: Credentials) -> Name? {
  if @peers.row(login.name)?.token_hash == login.token_hash { return login.name }
  name = try @renamed.row(login.token_hash)
  if @peers.row(name)?.token_hash == login.token_hash { name } else { none }
}

// Whether the same connections belong to the same peers, leaving aside those with this token.
spec fn State.keeps_other_sessions(self, before: State, token_hash: TokenHash?) -> Bool {
  every login: Credentials {
    login.token_hash == token_hash or @session_peer(login) == before.session_peer(login)
  }
}

// Visits each peer's name, and its policy's.
pub fn State.each_peer<E>(self, visit: fn(Name, Name) fails E) {
  for row in @peers.all() { visit(row.key(), row.value().policy) }
}

pub fn State.add_peer(edit self, name: Name, take peer: Peer) {
  claim succeeds
    == ((old @policies).has(old peer.policy)
      and not (old @peers).has(name)
      and (old @peers).size() < 100_000)
  claim if succeeds { @peers.row(name) == old peer } else { identical(self, old self) }
  claim @differs_only_in_peer(old self, name)

  if not @policies.has(peer.policy) { fail Refusal.no_such_policy }
  if @peers.has(name) { fail Refusal.exists }
  if @peers.size() >= max_peers { fail Refusal.full }
  @peers.insert(name, peer)
}

// Gives a peer another policy. Returns whether that changes its prefixes.
pub fn State.move_peer(edit self, name: Name, policy: Name) -> Bool {
  claim if (old self).is_valid() {
    succeeds == ((old @peers).has(name) and (old @policies).has(policy))
  }

  claim if fails { identical(self, old self) }

  // The peer keeps its token.
  claim if succeeds {
    (old @peers).row(name) is some(was)
      and @peers.row(name) == Peer { policy, token_hash: was.token_hash }
  }

  claim if succeeds { result == not @reaches_same(old self, name) }
  claim @differs_only_in_peer(old self, name)

  peer = @peers.get(name) else fail Refusal.no_such_peer
  is_same = @policy(policy).has_same_prefixes(@policy(peer.policy))
  @peers.put(name, Peer { ..peer, policy })
  not is_same
}

pub fn State.rename_peer(edit self, name: Name, new_name: Name) {
  claim if not (old @peers).has(name) {
    fails :no_such_peer
  } else if (old @peers).has(new_name) {
    fails :exists
  } else {
    succeeds
  }

  claim if fails { identical(self, old self) }

  // The peer keeps its token and its policy, and has only the new name.
  claim if succeeds {
    @peers.row(new_name) == (old @peers).row(name) and not @peers.has(name)
  }

  claim identical(self, State { ..old self, peers: @peers, renamed: @renamed })
  claim every other: Name {
    other == name or other == new_name or @peers.row(other) == (old @peers).row(other)
  }

  // Its connections follow it, and nobody else's are affected.
  claim if succeeds {
    every login: Credentials {
      if (old self).session_peer(login) == name { @session_peer(login) == new_name }
    }
  }

  claim @keeps_other_sessions(old self, (old @peers).row(name)?.token_hash)

  peer = @peers.get(name) else fail Refusal.no_such_peer
  if @peers.has(new_name) { fail Refusal.exists }
  if not @policies.has(peer.policy) { panic("a policy stays while any peer has it") }
  @peers.remove(name)
  @peers.insert(new_name, peer)
  @renamed.put(peer.token_hash, new_name)
}

pub fn State.remove_peer(edit self, name: Name) {
  claim succeeds == (old @peers).has(name)
  claim @peers.row(name) is none
  claim State { ..self, renamed: old @renamed }.differs_only_in_peer(old self, name)
  claim @keeps_other_sessions(old self, (old @peers).row(name)?.token_hash)

  peer = @peers.get(name) else fail Refusal.no_such_peer
  @peers.remove(name)
  @renamed.remove(peer.token_hash)
}
