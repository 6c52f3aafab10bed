// Handles an operator's connection.
import logging
import tasks
import server/auth_throttle
import server/config
import server/listener
import ./actions
import ./commands
import ./refusal { OverLimit, Refusal }

const max_login_size = 1_024
const max_line_size = 1 << 20  // This fits a policy's 10,000 ranges, at their longest.
const login_timeout = 10s
const idle_timeout = 10m

pub const options: listener.Options = listener.Options {
  limits: tasks.Limits { cpu: :per_slice(10s), memory: 256 << 20 },
  idle_timeout: login_timeout,
  request_read_timeout: 60s,
  shutdown_timeout: 4s,
  files_per_connection: 0,
}

pub fn handle_connection(edit connection: listener.Connection, operators: config.Tokens) {
  connection.mark_idle()
  login = connection.read_line(max_login_size).utf8_lossy()
  ["login", token] = login.words().list() else return connection.send(Refusal.denied.line())
  match auth_throttle.verify_token_text(connection.socket, token, operators) {
    :valid(operator) => {
      connection.send("ok\n")
      connection.idle_timeout = idle_timeout
      with Log = logging.ExtraFields { fields: [("operator", "{operator}")] } {
        answer_commands(edit connection)
      }
    }
    :invalid => connection.send(Refusal.denied.line())
    :try_later => connection.send(Refusal.try_later.line())
  }
}

fn answer_commands(edit connection: listener.Connection) {
  // No reply is held back while a later command runs, since a crash would lose it, and it may be
  // the only copy of a token.
  claim before actions.run {
    after listener.Connection.send returned _ { listener.Connection.flush returned _ }
  }

  loop {
    connection.flush()
    connection.mark_idle()
    line = connection.read_line(max_line_size)
    reply = actions.run(commands.parse(line)) catch failure {
      connection.send(match failure {
        Refusal(refusal) => refusal.line()
        OverLimit(over) => over.line()
      })

      // The client may be speaking another protocol, so its later lines mustn't run as commands.
      if failure is Refusal(:unknown_command) { return }
      continue
    }

    reply.send(edit connection)
  }
}
