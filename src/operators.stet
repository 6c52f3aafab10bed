// Handles an operator's connection. A change gets its reply only once it's safely on disk.
import error
import logging
import tasks
import server/listener
import server/rules
import ./commands { Command }
import ./policies { Policy }
import ./refusal { Refusal }
import ./state { database, State }

// This fits the most ranges that a policy may have, at their longest.
const max_line_size = 1 << 20

pub const options: listener.Options = listener.Options {
  limits: tasks.Limits { cpu: :per_slice(10s), memory: 64 << 20 },
  idle_timeout: 10m,
  request_read_timeout: 60s,
  shutdown_timeout: 4s,
  files_per_connection: 0,
}

pub fn handle_connection(edit connection: listener.Connection) {
  loop {
    connection.mark_idle()
    line = connection.read_line(max_line_size)
    reply = run(commands.parse(line)) catch refusal {
      connection.send(refusal.line())

      // The client may be speaking another protocol, so its later lines mustn't run as commands.
      if refusal is :unknown_command { return }
      continue
    }

    connection.send("{reply}\n")
  }
}

fn run(command: Command) -> Text {
  match command {
    :set_policy(name, allowed, excluded) => {
      save(state => state.set_policy(name, Policy { allowed, excluded }))
      "ok"
    }
  }
}

// Runs `apply` on a draft of the State, and waits until its edits are on disk.
fn save<T: Copy + Owned>(apply: pure fn(edit State) -> T fails Refusal uses nothing) -> T {
  database.change(rules.no_caller(), (state, _) => apply(edit state)) catch error.Error(failure) {
    logging.error("can't save a change", [("reason", "{failure}")])
    fail if failure.had_no_effect() { Refusal.not_saved } else { Refusal.maybe_saved }
  }
}
