// These tests run the real main on a simulated network, disk and clock.
import server/scenarios { checkpoint, send_sigterm, set_disk_fault, write_bytes }

with scenarios

fn with_server(scenario: fn()) {
  scenarios.run(main, settings: ["--operators", "127.0.0.1:8090"], scenario)
}

// Sends text on the named connection, which stays open, and returns what arrives within a second.
fn send(connection: Str, text: Str) -> Text {
  write_bytes(connection, text, 1s).bytes().utf8_lossy()
}

// Sends a command as an operator, and returns the reply without its line ending.
fn command(line: Str) -> Text { send("operator", "{line}\n").trim_end() }

test "a refused command leaves the connection open, and an unknown one closes it" {
  with_server(() => {
    expect command("set-policy lab allow 10.0.0.1/8") == "error bad-range"
    expect command("set-policy lab allow 10.0.0.0/8") == "ok"

    reply = write_bytes("operator", "help\nset-policy lab allow\n", 1s)
    expect reply.bytes() == "error unknown-command\n"
    expect reply.is_closed()
  })
}

test "a change that can't be saved is refused" {
  with_server(() => {
    set_disk_fault(:full)
    expect command("set-policy lab allow ::/0") == "error not-saved"
    set_disk_fault(:ok)
    expect command("set-policy lab allow ::/0") == "ok"
  })
}

test "a shutdown doesn't wait for an idle client" {
  with_server(() => {
    expect command("set-policy lab allow") == "ok"
    since = checkpoint()
    send_sigterm()
    expect since.exit_codes() == [0]
    expect checkpoint().at - since.at < 1000
  })
}
