// Handles a peer's connection. README.md describes what's sent on it.
import logging
import tasks
import server/auth_throttle
import server/listener
import ./names { Name }
import ./policies { Policy }
import ./refusal { Refusal }
import ./state { Credentials, database }
import ./tokens
import ./updates

const max_line_size = 256
const login_timeout = 10s
const ack_timeout = 30s

pub const options: listener.Options = listener.Options {
  limits: tasks.Limits { cpu: :per_slice(10s), memory: 32 << 20 },
  idle_timeout: login_timeout,
  request_read_timeout: 10s,
  shutdown_timeout: 4s,
  files_per_connection: 0,
  memory_per_connection: 64 << 10,
}

pub fn handle_connection(edit connection: listener.Connection) {
  connection.mark_idle()
  login = connection.read_line(max_line_size).utf8_lossy()
  ["login", word, token] = login.words().list() else return connection.send(Refusal.denied.line())
  name = Name.of(word) else return connection.send(Refusal.denied.line())
  credentials = Credentials { name, token_hash: tokens.hash(token) }
  source = auth_throttle.from_conn(connection.socket).unless_long_token_text(token)
  match auth_throttle.attempt(source, () => database.state().policy_for(credentials)) {
    :valid(policy) => with Log = logging.ExtraFields { fields: [("peer", "{name}")] } {
      logging.info("peer connected")
      push_updates(edit connection, credentials, policy) catch Refusal(refusal) {
        logging.warn("peer disconnected", [("reason", "{refusal.word}")])
        connection.send(refusal.line())
      }
    }
    :invalid => connection.send(Refusal.denied.line())
    :try_later => connection.send(Refusal.try_later.line())
  }
}

// Only one update is on its way at a time, so each change starts from a set that the peer is known
// to have. A slow peer skips the sets that came and went meanwhile, and nothing queues up for it.
fn push_updates(
  edit connection: listener.Connection,
  credentials: Credentials,
  take first: Frozen<Policy>,
) {
  var held = first, number = 1
  _ = updates.send_whole_set(edit connection, held)
  end_update(edit connection, number)

  loop {
    saved = database.state().policy_for(credentials)
    current = saved else Frozen.of(Policy([], []))  // A peer that was removed loses its routes.
    if not current.has_same_prefixes(held) {
      number += 1
      _ = updates.send_change(edit connection, held, current)
      end_update(edit connection, number)
    }

    if saved is none { fail Refusal.denied }
    held = current
    wait_for_news(edit connection, credentials, held)
  }
}

// Returns once the peer's prefixes may differ from `held`'s, which they may already.
fn wait_for_news(edit connection: listener.Connection, credentials: Credentials, held: Policy) {
  news = database.watch(state => {
    current = state.policy_for(credentials) else return true
    not current.has_same_prefixes(held)
  }) catch e {
    logging.error("can't watch for changes", [("reason", "{e}")])
    fail Refusal.try_later
  }

  connection.mark_idle()
  connection.idle_timeout = forever  // TCP keepalive finds a peer that has gone.
  line = connection.read_line_or(max_line_size, news.key, () => news.is_due())
  if line is not none { fail Refusal.unexpected }
}

// Ends an update, and waits until the peer says that it has applied it. If it doesn't, nobody knows
// which set it has, so the connection has to end. The peer then reconnects and gets its whole set.
fn end_update(edit connection: listener.Connection, number: Int) {
  connection.send("end {number}\n")
  connection.mark_idle()
  connection.idle_timeout = ack_timeout
  reply = connection.read_line(max_line_size) catch :idle { fail Refusal.no_ack }
  if reply != "ack {number}" { fail Refusal.unexpected }
}
