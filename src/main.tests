// These tests run the real main on a simulated network, disk and clock.
import server/scenarios {
  checkpoint, close, send_sigterm, set_disk_fault, stored_rows, wait, write_bytes,
}

with scenarios

const operator_token = "0123456789abcdef-ann"

// Starts the server, signs in on the connection that `command` uses, and runs `scenario`.
fn with_server(scenario: fn()) {
  settings = ["--operators", "127.0.0.1:8090", "OPERATOR_TOKENS=ann:{operator_token}"]
  scenarios.run(main, settings: settings.map(setting => setting[..]), () => {
    log_in("operator")
    scenario()
  })
}

fn log_in(connection: Str) {
  expect send(connection, "login {operator_token}\n") == "ok\n"
}

// Sends text on the named connection, which stays open, and returns what arrives within a second.
fn send(connection: Str, text: Str) -> Text {
  write_bytes(connection, text, 1s).bytes().utf8_lossy()
}

// Sends a command as an operator, and returns the reply without its line ending.
fn command(line: Str) -> Text { send("operator", "{line}\n").trim_end() }

test "a refused command leaves the connection open, and an unknown one closes it" {
  with_server(() => {
    expect command("set-policy lab allow 10.0.0.1/8") == "error bad-range"
    expect command("set-policy lab allow 10.0.0.0/8") == "ok"

    reply = write_bytes("operator", "help\nset-policy lab allow\n", 1s)
    expect reply.bytes() == "error unknown-command\n"
    expect reply.is_closed()
  })
}

test "a change that can't be saved is refused" {
  with_server(() => {
    set_disk_fault(:full)
    expect command("set-policy lab allow ::/0") == "error not-saved"
    set_disk_fault(:ok)
    expect command("set-policy lab allow ::/0") == "ok"
  })
}

test "a shutdown doesn't wait for an idle client" {
  with_server(() => {
    expect command("set-policy lab allow") == "ok"
    since = checkpoint()
    send_sigterm()
    expect since.exit_codes() == [0]
    expect checkpoint().at - since.at < 1000
  })
}

test "nothing runs without an operator's token" {
  with_server(() => {
    first_line = each("set-policy lab allow ::/0", "login", "login 0123456789abcdef-bob", "")
    reply = write_bytes("stranger", "{first_line}\nset-policy lab allow ::/0\n", 1s)
    expect reply.bytes() == "error denied\n"
    expect reply.is_closed()
    expect stored_rows("policies").is_empty()
  })
}

test "the log says who changed a policy, and never has their token" {
  with_server(() => {
    since = checkpoint()
    log_in("second")
    expect send("second", "set-policy lab allow ::/0\n") == "ok\n"
    expect since.was_logged(`policy set policy="lab" operator="ann"`)
    expect since.places_reached(operator_token) == []
  })
}

test "a policy whose line was cut off isn't saved without its exclusions" {
  with_server(() => {
    expect send("operator", "set-policy lab allow 10.0.0.0/8") == ""
    close("operator")
    wait(1s)
    expect stored_rows("policies").is_empty()
  })
}
