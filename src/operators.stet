// Handles an operator's connection.
import tasks
import server/auth_throttle
import server/config
import server/listener
import ./editor
import ./lines
import ./refusal { Refusal }

const max_login_size = 1_024
const login_timeout = 10s
const idle_timeout = 10m

pub const options: listener.Options = listener.Options {
  limits: tasks.Limits { cpu: :per_slice(10s), memory: 256 << 20 },
  idle_timeout: login_timeout,
  request_read_timeout: 60s,
  shutdown_timeout: 4s,
  files_per_connection: 0,
}

pub fn handle_connection(edit connection: listener.Connection, operators: config.Tokens) {
  connection.mark_idle()
  login = connection.read_line(max_login_size).utf8_lossy()
  ["login", token] = login.words().list() else return connection.send(Refusal.denied.line())
  match auth_throttle.verify_token_text(connection.socket, token, operators) {
    :valid(operator) => {
      connection.send("ok\n")
      connection.idle_timeout = idle_timeout
      answer_commands(edit connection, operator)
    }
    :invalid => connection.send(Refusal.denied.line())
    :try_later => connection.send(Refusal.try_later.line())
  }
}

fn answer_commands(edit connection: listener.Connection, operator: Str) {
  // No reply is held back while a later command runs, since a crash would lose it, and it may be
  // the only copy of a token.
  claim before editor.answer {
    after listener.Connection.send returned _ { listener.Connection.flush returned _ }
  }

  loop {
    connection.flush()
    connection.mark_idle()
    match editor.answer(editor.Request { operator, line: lines.read(edit connection) }) {
      :ok(reply) => reply.send(edit connection)
      :over_limit(over) => connection.send(over.line())
      :refused(refusal) => {
        connection.send(refusal.line())

        // The client may be speaking another protocol, so its later lines mustn't run as commands.
        if refusal is :unknown_command { return }
      }
    }
  }
}
