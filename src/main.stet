// prefix-pusher --peers HOST:PORT --operators HOST:PORT [--data DIR]
//
// Pushes each tunnel peer the smallest set of prefixes that covers what its policy allows.
// OPERATOR_TOKENS lists the operators, as NAME:TOKEN pairs. README.md describes the protocol.
import cli
import net
import system
import tasks
import server/auth_throttle
import server/config
import server/listener
import server/mailbox
import server/saved_state
import ./deliveries
import ./editor
import ./edits
import ./operators
import ./peers
import ./queries
import ./refusal { Refusal }
import ./state { database }
import ./updates

data Options is cli.Cli {
  peers: net.Address,      // where peers connect
  operators: net.Address,  // where operators connect
  data: cli.File?,         // the folder that holds the saved state (data by default)
}

// Only a connection that gave an operator's token runs a command, or changes what's saved.
claim before editor.answer inside operators.handle_connection {
  auth_throttle.verify_token_text returned :valid(_)
}

claim never uses mailbox.call except [editor.answer]
claim never uses queries.reply_to except [editor.answer, editor.serve]
claim never uses edits.make except [editor.answer, editor.serve]
claim never uses saved_state.Database.change except [edits.make]
claim never uses saved_state.Database.write

// There's no way to send an update but the one that's proved in peers.stet.
claim never uses updates.send_whole_set except [peers.push]
claim never uses updates.send_change except [peers.push]
claim never uses peers.push except [peers.push_updates]
claim never uses peers.push_updates except [peers.handle_connection]

// The exit code is 2 for a bad setting, 3 if the data is in use, 4 if it's damaged, and 1 for any
// other failure.
fn main() {
  system.private_file_modes()
  options = cli.read<Options>("prefix-pusher")
  tokens = config.tokens_from_env("OPERATOR_TOKENS")
  data: Path = options.data?.path() else "data"

  // A group edit saves every policy that it alters in one change, which only memory limits.
  store_options = saved_state.Options { max_change_bytes: system.no_limit }
  with saved_state.Store = database.open_in(data, store_options) {
    database.upkeep().run(() => {
      _ = tasks.all(
        () => tasks.cancel_when(() => serve_peers(options.peers), deliveries.cut_off_removed),
        () => with editor.Editor = mailbox.new() {
          tasks.cancel_when(() => serve_operators(options.operators, tokens), editor.serve)
        },
      )
    })
  }
}

fn serve_peers(address: net.Address) {
  has_listened = listener.serve(
    address.host,
    address.port,
    peers.options,
    port => Console.line("peers on {address.line_with_port(port)}"),
    connection => peers.handle_connection(edit connection),
    send_goodbye,
  )
  if not has_listened { tasks.quit(1) }
}

fn serve_operators(address: net.Address, tokens: config.Tokens) {
  has_listened = listener.serve(
    address.host,
    address.port,
    operators.options,
    port => Console.line("operators on {address.line_with_port(port)}"),
    connection => operators.handle_connection(edit connection, tokens),
    send_goodbye,
  )
  if not has_listened { tasks.quit(1) }
}

// The listener calls this whenever a connection ends, unless its handler returned normally.
fn send_goodbye(socket: net.Conn, reason: listener.EndReason) {
  match reason {
    :full => _ = Net.write(socket, Refusal.full.line())
    :too_long => _ = Net.write(socket, Refusal.too_long.line())
    :draining | :idle | :stopped(_) | :closed | :aborted => {}
  }
}
