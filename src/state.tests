// Ada has the policy lab, and nobody has office. Neither policy allows anything.
fn sample_state() -> State {
  var state = State {}
  for name in ["lab", "office"] { _ = state.set_plain_policy(name, Frozen.of(Policy([], []))) }
  state.add_peer("ada", peer_with("lab"))
  state
}

fn peer_with(policy: Name) -> Peer { Peer { policy, token_hash: tokens.hash("token") } }

// No command breaks a rule, so only a direct edit can show that the rules would refuse one.
fn is_allowed(make_edit: fn(edit State)) -> Bool {
  before = sample_state()
  var after = copy before, tx = saved_state.fake_tx("", Moment.epoch())
  make_edit(edit after)
  saved_state.run_rules(before, after, edit tx)
  tx.broken_rule is none
}

test "the rules refuse a new or moved peer whose policy doesn't exist" {
  name: Name = each("ada", "bo")
  expect is_allowed(state => state.peers.put(name, peer_with("office")))
  expect not is_allowed(state => state.peers.put(name, peer_with("attic")))
}

test "the rules refuse to remove a policy that a peer has" {
  expect is_allowed(state => state.policies.remove("office"))
  expect not is_allowed(state => state.policies.remove("lab"))
}

test "a removed peer leaves nothing behind, however often it was renamed" {
  var state = sample_state()
  state.rename_peer("ada", "eve")
  state.rename_peer("eve", "zoe")
  state.remove_peer("zoe")
  expect state.peers.size() == 0 and state.renamed.size() == 0
}
