// These tests script a peer that misbehaves, on a simulated network, while its policy is edited.
import addr
import fake_net
import net { Signal }
import system { FakeDisk, FakeEnv }
import test_peers { PeerEvent, Step, with_peers }
import server/rules
import server/saved_state
import ./ranges { Range }
import ./state { Peer }

data NoSignal {}

NoSignal is Signal {
  fn wait_for_term(self) -> Signal.wait_for_term {
    _ = tasks.sleep(forever)
    :canceled
  }
}

with fake_net,
  Signal = NoSignal {},
  Env = FakeEnv.new(),
  Fs, Disk, FileInfo, FileControl = FakeDisk.new()

const token = "0123456789abcdef0123456789abcdef"

// Saves the first policy, and then each of the others after its pause, while peers are served.
fn serve_and_edit(first: Policy, edits: [(Duration, Policy)]) {
  with saved_state.Store = database.open_in("data") {
    set_policy(first)
    peer = Peer { policy: "lab", token_hash: tokens.hash(token) }
    database.change(rules.no_caller(), (state, _) => state.add_peer("ada", peer))
    _ = tasks.all(
      () => listener.serve(
        "127.0.0.1",
        7000,
        options,
        _ => {},
        connection => handle_connection(edit connection),
        (_, _) => {},
      ),
      () => {
        for (pause, policy) in edits {
          _ = tasks.sleep(pause)
          set_policy(policy)
        }
      },
    )
  }
}

fn set_policy(policy: Policy) {
  _ = database.change(
    rules.no_caller(),
    (state, _) => state.set_plain_policy("lab", Frozen.of(policy)),
  )
}

// What the peer does with an update.
type Reaction = apply | apply_slowly | drop | apply_without_ack | reset_midway

// A tunnel client, written from README.md. It reacts to updates as listed, and then behaves well.
type TunnelClient {
  reactions: List<Reaction>,
  routes: Set<Text> = Set(),
  draft: Set<Text> = Set(),
  headers: List<Text> = [],  // The first line of each update that began.
  applied: List<Set<Text>> = [],
}

fn connect() -> List<Step> {
  [Step { after_ms: 100, action: :dial(7000) }, test_peers.send(0, "login ada {token}\n")]
}

fn TunnelClient.hear(edit self, event: PeerEvent, edit received: List<u8>) -> List<Step> {
  if event.kind is :ended | :reset | :refused { return connect() }
  if event.kind is :opened { received.clear() }

  var steps = List<Step>()
  while test_peers.read_line(edit received) is some(bytes) {
    line = bytes.utf8_lossy()
    reaction = @reactions.get(@headers.size - 1) else :apply
    match line.words().list() {
      ["set" | "change"] => {
        @headers.push(line)
        @draft = if line == "set" { Set() } else { @routes }
      }
      _ if reaction is :reset_midway => {
        received.clear()
        return [Step { action: :reset }] + connect()
      }
      ["add", prefix] => expect @draft.add(prefix)
      ["remove", prefix] => {
        expect @draft.has(prefix)
        @draft.swap_remove(prefix)
      }
      ["end", number] => {
        expect @headers.last() == "set" or @draft != @routes
        if reaction is not :drop {
          @routes = @draft
          @applied.push(@routes)
        }

        if reaction is :apply { steps.push(test_peers.send(0, "ack {number}\n")) }
        if reaction is :apply_slowly { steps.push(test_peers.send(20_000, "ack {number}\n")) }
      }
      else => expect line == "error no-ack"
    }
  }

  steps
}

fn play(
  take reactions: List<Reaction>,
  first: Policy,
  edits: [(Duration, Policy)],
) -> TunnelClient {
  var client = TunnelClient { reactions }
  outcome = with_peers(
    10m,
    [],
    [test_peers.Client { name: "ada", steps: connect() }],
    (event, received) => client.hear(event, edit received),
    () => serve_and_edit(first, edits) catch _ { panic("the store failed") },
  )
  expect outcome.unfinished_steps.is_empty()
  client
}

fn range(text: Str) -> Range { ranges.parse(text) else panic("not a range") }

fn allowing(text: Str) -> Policy { Policy([range(text)], []) }

test "a peer that drops a change, or reconnects in the middle of one, gets its whole set again" {
  client = play([:apply, each(:drop, :apply_without_ack, :reset_midway)], allowing("10.0.0.0/24"), [
    (5s, allowing("10.0.0.1-10.0.0.3")),
  ])
  expect client.headers == ["set", "change", "set"]
  expect client.routes == Set.of(["10.0.0.1/32", "10.0.0.2/31"])
}

// Generated policies are about 32 addresses in each family, so that their ranges often meet.
type Host = u8 where it < 32
data Entry { is_ipv6: Bool, is_excluded: Bool, ends: (Host, Host) }
data Edit { is_prompt: Bool, entries: List<Entry> }
type Edits = List<Edit> where it.size <= 8
type Reactions = List<Reaction> where it.size <= 8

fn address(is_ipv6: Bool, host: Int) -> Text {
  if is_ipv6 { "fd00::{host.hex(1)}" } else { "10.0.0.{host}" }
}

fn Entry.range(self) -> Range {
  (a, b) = @ends
  range("{address(@is_ipv6, min(a, b))}-{address(@is_ipv6, max(a, b))}")
}

fn policy_of(entries: [Entry]) -> Policy {
  Policy(
    entries.filter(entry => not entry.is_excluded).map(entry => entry.range()),
    entries.filter(entry => entry.is_excluded).map(entry => entry.range()),
  )
}

// Whether one route holds each address that the entries let through, and none holds any other.
fn matches(routes: Set<Text>, entries: [Entry]) -> Bool {
  networks = routes.keys().map(route => addr.parse_net(route) else panic("not a prefix"))
  for is_ipv6 in [false, true] {
    for host in 0..40 {
      naming = entries.filter(
        entry => entry.is_ipv6 == is_ipv6
          and min(entry.ends.0, entry.ends.1) <= host <= max(entry.ends.0, entry.ends.1)
      )
      is_reachable = not naming.is_empty() and naming.all(entry => not entry.is_excluded)
      probe = addr.parse(address(is_ipv6, host)) else panic("not an address")
      holders = networks.count(network => network.contains_exact(probe))
      if holders != if is_reachable { 1 } else { 0 } { return false }
    }
  }

  true
}

test "whatever a peer misses, it only ever has a real policy's routes, and ends with the last one's" (
  first: List<Entry>,
  edits: Edits,
  reactions: Reactions,
) {
  timed = edits.map(step => (if step.is_prompt { 1ms } else { 15s }, policy_of(step.entries)))
  client = play(reactions, policy_of(first), timed)

  history = [first] + edits.map(step => step.entries)
  expect client.applied.all(routes => history.any(entries => matches(routes, entries)))
  expect matches(client.routes, history[edits.size])
}
