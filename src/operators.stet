// Handles an operator's connection. A change gets its reply only once it's safely on disk.
import error
import logging
import tasks
import server/auth_throttle
import server/config
import server/listener
import server/rules
import ./commands { Command }
import ./policies { Policy }
import ./refusal { Refusal }
import ./state { database, State }

// This fits the most ranges that a policy may have, at their longest.
const max_login_size = 1_024
const login_timeout = 10s
const idle_timeout = 10m
const max_line_size = 1 << 20

pub const options: listener.Options = listener.Options {
  limits: tasks.Limits { cpu: :per_slice(10s), memory: 64 << 20 },
  idle_timeout: login_timeout,
  request_read_timeout: 60s,
  shutdown_timeout: 4s,
  files_per_connection: 0,
}

pub fn handle_connection(edit connection: listener.Connection, tokens: config.Tokens) {
  connection.mark_idle()
  login = connection.read_line(max_login_size).utf8_lossy()
  ["login", token] = login.words().list() else return connection.send(Refusal.denied.line())
  match auth_throttle.verify_token_text(connection.socket, token, tokens) {
    :valid(operator) => {
      connection.send("ok\n")
      connection.idle_timeout = idle_timeout
      with Log = logging.ExtraFields { fields: [("operator", "{operator}")] } {
        answer_commands(edit connection)
      }
    }
    :invalid => connection.send(Refusal.denied.line())
    :try_later => connection.send(Refusal.try_later.line())
  }
}

fn answer_commands(edit connection: listener.Connection) {
  loop {
    connection.mark_idle()
    line = connection.read_line(max_line_size)
    reply = run(commands.parse(line)) catch refusal {
      connection.send(refusal.line())

      // The client may be speaking another protocol, so its later lines mustn't run as commands.
      if refusal is :unknown_command { return }
      continue
    }

    connection.send("{reply}\n")
  }
}

fn run(command: Command) -> Text {
  match command {
    :set_policy(name, allowed, excluded) => {
      save(state => state.set_policy(name, Policy { allowed, excluded }))
      logging.info("policy set", [("policy", "{name}")])
      "ok"
    }
  }
}

// Runs `apply` on a draft of the State, and waits until its edits are on disk.
fn save<T: Copy + Owned>(apply: pure fn(edit State) -> T fails Refusal uses nothing) -> T {
  database.change(rules.no_caller(), (state, _) => apply(edit state)) catch error.Error(failure) {
    logging.error("can't save a change", [("reason", "{failure}")])
    fail if failure.had_no_effect() { Refusal.not_saved } else { Refusal.maybe_saved }
  }
}
