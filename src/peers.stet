// Handles a peer's connection. README.md describes what's sent on it.
import error
import logging
import tasks
import u128 { U128 }
import server/auth_throttle
import server/listener
import server/saved_state
import ./deliveries { Delivery }
import ./names { Name }
import ./places { Place }
import ./policies { Policy }
import ./refusal { Refusal }
import ./state { Credentials, database, State }
import ./tokens
import ./updates

const max_line_size = 256
const login_timeout = 10s
const ack_timeout = 30s

pub const options: listener.Options = listener.Options {
  // No session may use memory that grows with its policy, or stuck peers could hold up the others.
  limits: tasks.Limits { cpu: :per_slice(10s), memory: 256 << 10 },
  idle_timeout: login_timeout,
  request_read_timeout: 10s,
  shutdown_timeout: 4s,
  files_per_connection: 0,
  memory_per_connection: 64 << 10,
}

pub fn handle_connection(edit connection: listener.Connection) {
  // A session is for the name and token on the login line, and begins with the policy that they
  // gave.
  claim before push_updates(_, credentials, first) {
    (any read_policy_by_name(asked) returned some(policy) {
      asked == credentials and policy == first
    }) and any listener.Connection.read_line returned line { is_login(line, credentials) }
  }

  // Nothing else is sent but a refusal's fixed word, which doesn't say whether a name exists.
  claim never uses listener.Connection.send except [push, refuse]
  claim before refuse(_, refusal) {
    refusal is :denied
      or push_updates called
      or (refusal is :try_later and auth_throttle.attempt<Frozen<Policy>> returned :try_later)
  }

  // `denied` makes a peer drop its routes, so it's never said of a name and token that work.
  claim before refuse(_, refusal) {
    refusal is not :denied
      or last read_policy_by_name returned none
      or last read_policy_through_renames returned none
      or any listener.Connection.read_line returned line { not is_well_formed_login(line) }
        and push_updates never called
  }

  connection.mark_idle()
  login = connection.read_line(max_line_size).utf8_lossy()
  ["login", word, token] = login.words().list() else return refuse(edit connection, :denied)
  name = Name.of(word) else return refuse(edit connection, :denied)
  credentials = Credentials { name, token_hash: tokens.hash(token) }
  source = auth_throttle.from_conn(connection.socket).unless_long_token_text(token)
  match auth_throttle.attempt(source, () => read_policy_by_name(credentials)) {
    :valid(policy) => with Log = logging.ExtraFields { fields: [("peer", "{name}")] } {
      logging.info("peer connected")

      // This is held until the session ends.
      _place = Place(credentials.token_hash, connection.socket)
      push_updates(edit connection, credentials, policy) catch Refusal(refusal) {
        logging.warn("peer disconnected", [("reason", "{refusal.word}")])

        // After an ordinary close, the system would go on sending a slow reader what's left.
        if deliveries.is_removed(credentials) and Net.unacked_bytes(connection.socket) > 0 {
          fail listener.EndReason.aborted
        }

        refuse(edit connection, refusal)
      }
    }
    :invalid => refuse(edit connection, :denied)
    :try_later => refuse(edit connection, :try_later)
  }
}

fn refuse(edit connection: listener.Connection, refusal: Refusal) {
  claim before listener.Connection.send(_, line) { line == "error {refusal.word}\n" }

  connection.send(refusal.line())
}

spec fn is_login(line: [u8], credentials: Credentials) -> Bool {
  line.utf8_lossy().words().list() is ["login", name, token]
    and name == credentials.name
    and tokens.hash(token) == credentials.token_hash
}

spec fn is_well_formed_login(line: [u8]) -> Bool {
  line.utf8_lossy().words().list() is ["login", name, _] and Name.of(name) is not none
}

// Only one update is on its way at a time, so each change starts from a set that the peer is known
// to have. A slow peer skips the sets that came and went meanwhile, and nothing queues up for it.
fn push_updates(
  edit connection: listener.Connection,
  credentials: Credentials,
  take first: Frozen<Policy>,
) {
  // The first update is a whole set. Each later one is a change from the set that the peer last
  // acknowledged, and has the next number.
  claim before push(_, _, _, start, _) {
    if start is some(held) { has_acknowledged(held) } else { push never called }
  }

  claim before push(_, _, number, _, _) { number == push.calls.size + 1 }

  // Each update is to this peer's own policy, or to nothing if it has been removed.
  claim before read_policy_through_renames(asked) { asked == credentials }
  claim before push(_, _, _, start, target) {
    if start is none { target == first } else { is_saved(target) }
  }

  // No change is missed: the session only waits once the peer has the policy that it last read.
  claim before wait_for_news(_, _, held) { has_acknowledged(held) and is_saved(held) }

  // A peer is only denied once it has been removed, and has acknowledged that it has no routes.
  claim if fails Refusal.denied {
    last read_policy_through_renames returned none
      and last push(_, _, _, _, target) returned _
      and reaches_nothing(target)
  }

  var held = first, number = 1
  push(edit connection, credentials, number, none, held)

  loop {
    invariant has_acknowledged(held) and number == push.calls.size

    saved = read_policy_through_renames(credentials)
    current = saved else Frozen.of(Policy([], []))  // A peer that was removed loses its routes.
    if not current.has_same_prefixes(held) {
      number += 1
      push(edit connection, credentials, number, held, current)
    }

    if saved is none { fail Refusal.denied }
    held = current
    wait_for_news(edit connection, credentials, held)
  }
}

// Whether the latest update was acknowledged, and took the peer to this policy's addresses.
spec fn has_acknowledged(policy: Policy) -> Bool {
  last push(_, _, _, _, target) returned _ and target.reaches_same(policy)
}

spec fn reaches_nothing(policy: Policy) -> Bool {
  every address: U128 {
    not policy.reaches(:ipv4, address) and not policy.reaches(:ipv6, address)
  }
}

// Whether this is what the latest read of the saved state gave the peer.
spec fn is_saved(policy: Policy) -> Bool {
  last read_policy_through_renames returned found
    and if found is some(saved) { saved == policy } else { policy.allowed.is_empty() }
}

// A login has to give the peer's current name, but a session follows its peer through renames. Each
// of those reads has its own function here, so that the claims above can refer to it.
fn read_policy_by_name(credentials: Credentials) -> Frozen<Policy>? {
  claim any saved_state.Database<State>.state returned state {
    result == state.policy_by_name(credentials)
  }

  database.state().policy_by_name(credentials)
}

fn read_policy_through_renames(credentials: Credentials) -> Frozen<Policy>? {
  claim any saved_state.Database<State>.state returned state {
    result == state.policy_through_renames(credentials)
  }

  database.state().policy_through_renames(credentials)
}

// Returns once the peer's prefixes may differ from `held`'s, which they may already.
fn wait_for_news(edit connection: listener.Connection, credentials: Credentials, held: Policy) {
  news = database.watch(state => has_news(state, credentials, held)) catch e {
    fail log_unwatched(e)
  }

  connection.mark_idle()
  connection.idle_timeout = forever  // TCP keepalive finds a peer that has gone.
  line = connection.read_line_or(max_line_size, news.key, () => news.is_due())
  if line is not none { fail Refusal.unexpected }
}

fn log_unwatched(failure: error.Error) -> Refusal {
  logging.error("can't watch for changes", [("reason", "{failure}")])
  :try_later
}

// A watch only wakes for later saves, so this has to notice one that came while an `ack` was due.
fn has_news(state: State, credentials: Credentials, held: Policy) -> Bool {
  claim if state.policy_through_renames(credentials) returns found {
    result == not (found is some(policy) and policy.reaches_same(held))
  }

  current = state.policy_through_renames(credentials) else return true
  not current.has_same_prefixes(held)
}

// Sends the change from `start` to `target`, or with no `start` the whole set, and waits until the
// peer says that it has applied it. If it doesn't, nobody knows which set it has, so the connection
// has to end. The peer then reconnects and gets its whole set.
fn push(
  edit connection: listener.Connection,
  credentials: Credentials,
  number: Int,
  start: Frozen<Policy>?,
  target: Frozen<Policy>,
) {
  proved require if start is some(held) { not target.reaches_same(held) }
  claim before updates.send_whole_set(_, policy) { start is none and policy == target }
  claim before updates.send_change(_, held, current) {
    start is some(from) and from == held and current == target
  }

  claim before end_update(_, ended) {
    ended == number and (updates.send_whole_set returned _ or updates.send_change returned _)
  }

  claim if succeeds { end_update returned _ }
  claim updates.send_whole_set.calls.size <= 1 and updates.send_change.calls.size <= 1
  claim never uses listener.Connection.send except [
    updates.send_whole_set,
    updates.send_change,
    end_update,
  ]

  _delivery = Delivery(connection.socket, credentials, start, target) catch e {
    fail log_unwatched(e)
  }

  _ = match start {
    none => updates.send_whole_set(edit connection, target)
    some(held) => updates.send_change(edit connection, held, target)
  }

  end_update(edit connection, number)
}

fn end_update(edit connection: listener.Connection, number: Int) {
  claim before listener.Connection.send(_, line) { line == "end {number}\n" }
  claim before listener.Connection.read_line { listener.Connection.send returned _ }
  claim if succeeds {
    last listener.Connection.read_line returned reply and reply == "ack {number}"
  }

  connection.send("end {number}\n")
  connection.mark_idle()
  connection.idle_timeout = ack_timeout
  reply = connection.read_line(max_line_size) catch :idle { fail Refusal.no_ack }
  if reply != "ack {number}" { fail Refusal.unexpected }
}
