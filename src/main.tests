// These tests run the real main on a simulated network, disk and clock.
import runtime
import tasks
import server/scenarios {
  checkpoint, close, connect_to, count_writes_containing, kill, power_loss, start, send_sigterm,
  set_disk_fault, stored_rows, wait, write_bytes,
}

with scenarios

const operator_token = "0123456789abcdef-ann"

// ## Helpers

// Starts the server, signs in on the connection that `command` uses, and runs `scenario`.
fn with_server(scenario: fn()) {
  settings = [
    "--peers",
    "127.0.0.1:7000",
    "--operators",
    "127.0.0.1:8090",
    "OPERATOR_TOKENS=ann:{operator_token}",
  ]
  scenarios.run(main, settings: settings.map(setting => setting[..]), () => {
    log_in("operator")
    scenario()
  })
}

// Starts the server after it has stopped, and signs in again.
fn start_again() {
  start([])
  log_in("operator")
}

// Opens the connection afresh, as an operator.
fn log_in(connection: Str) {
  connect_to(connection, 8090)
  expect send(connection, "login {operator_token}\n") == "ok\n"
}

// Sends text on the named connection, which stays open, and returns what arrives within a second.
fn send(connection: Str, text: Str) -> Text {
  write_bytes(connection, text, 1s).bytes().utf8_lossy()
}

// Sends a command as an operator, and returns the reply without its line ending.
fn command(line: Str) -> Text { send("operator", "{line}\n").trim_end() }

// Sends each command in turn, and checks its reply.
fn expect_replies(exchanges: [(Str, Str)]) {
  for (line, reply) in exchanges { expect command(line) == reply }
}

// Sends two commands from two operators at once, and returns their replies.
fn race(first: Str, second: Str) -> (Text, Text) {
  log_in("second")
  simulate(
    only: [],
    () => tasks.all(() => command(first), () => copy send("second", "{second}\n").trim_end()),
  )
}

// Races two commands, and then sends a query. Each outcome is the three replies, for one of the two
// orders that the commands could run in.
fn expect_either_order(first: Str, second: Str, query: Str, outcomes: [Str]) {
  (first_reply, second_reply) = race(first, second)
  outcome = "{first_reply}, {second_reply}, {command(query)}"
  expect outcome == outcomes[0] or outcome == outcomes[1]
}

// Returns the new peer's token.
fn add_peer(name: Str, policy: Str) -> Text {
  command("add-peer {name} {policy}").strip_prefix("ok ") else panic("the peer wasn't added")
}

// Opens a connection afresh as the peer `name`, and returns what it's sent.
fn connect_peer(name: Str, token: Str) -> Text {
  connect_to(name, 7000)
  send(name, "login {name} {token}\n")
}

// Adds a peer, connects it and acknowledges its set. Returns its token.
fn join(name: Str, policy: Str) -> Text {
  token = add_peer(name, policy)
  expect connect_peer(name, token).ends_with("end 1\n")
  expect send(name, "ack 1\n") == ""
  token
}

// Ada and Bo have policies that each depend on `inner`, which holds ::1. Returns their tokens.
fn join_through_groups() -> (Text, Text) {
  expect_replies([
    ("set-group inner ::1", "ok 0"),
    ("set-group outer @inner", "ok 0"),
    ("set-policy lab allow @inner", "ok 0"),
    ("set-policy office allow @outer", "ok 0"),
  ])
  (join("ada", "lab"), join("bo", "office"))
}

fn receive(connection: Str) -> Text { send(connection, "") }

// Checks that a peer has been sent this change, and acknowledges it.
fn expect_change(peer: Str, lines: [Str], number: Int) {
  expect receive(peer) == "change\n{lines.join("\n")}\nend {number}\n"
  expect send(peer, "ack {number}\n") == ""
}

// The same, for the last change of a peer that has been removed.
fn expect_withdrawal(peer: Str, prefix: Str, number: Int) {
  expect receive(peer) == "change\nremove {prefix}\nend {number}\n"
  expect send(peer, "ack {number}\n") == "error denied\n"
}

// Each of these ranges takes 112 prefixes. An update for 100 of them is several times what a
// connection holds unread.
fn wide_ranges(count: Size) -> Text {
  List.filled_by(count, i => "{i}::1-{i}:ffff:ffff:ffff:ffff:ffff:ffff:ffff").join(" ")
}

// ## Signing in

test "nothing runs without an operator's token" {
  with_server(() => {
    first_line = each("set-policy lab allow ::/0", "login", "login 0123456789abcdef-bob", "")
    reply = write_bytes("stranger", "{first_line}\nset-policy lab allow ::/0\n", 1s)
    expect reply.bytes() == "error denied\n"
    expect reply.is_closed()
    expect stored_rows("policies").is_empty()
  })
}

test "a token only works for its own peer, and gives no operator's rights" {
  with_server(() => {
    expect command("set-policy lab allow ::/0") == "ok 0"
    (token, _) = (add_peer("ada", "lab"), add_peer("bo", "lab"))
    for name in ["bo", "nobody", "ADA"] { expect connect_peer(name, token) == "error denied\n" }
    for wrong in ["", operator_token] { expect connect_peer("ada", wrong) == "error denied\n" }
    expect send("stranger", "login {token}\n") == "error denied\n"

    _ = connect_peer("ada", token)
    expect send("ada", "ack 1\nset-policy lab allow\n") == "error unexpected\n"
    expect command("get-prefixes lab") == "ok ::/0"
  })
}

test "every character of a peer's token counts" {
  with_server(() => {
    expect command("set-policy lab allow ::/0") == "ok 0"
    token = add_peer("ada", "lab")
    for wrong in ["x{token[1..]}", "{token[..31]}x", "{token[..31]}", "{token}0"] {
      expect connect_peer("ada", wrong) == "error denied\n"
    }
  })
}

test "a peer's token is neither saved nor logged" {
  with_server(() => {
    since = checkpoint()
    expect command("set-policy lab allow") == "ok 0"
    token = add_peer("ada", "lab")
    expect token.size == 32
    expect count_writes_containing(token) == 0 and since.places_reached(token) == []
  })
}

// Returns all that Ada and a stranger are sent, in a world with or without Bo and his policy.
fn seen_by_outsiders(has_bo: Bool) -> List<Text> {
  var seen = List<Text>()
  with_server(() => {
    expect command("set-policy lab allow ::1") == "ok 0"
    token = join("ada", "lab")
    if has_bo {
      expect command("set-policy vault allow 10.9.0.0/16") == "ok 0"
      _ = join("bo", "vault")
      expect command("set-policy vault allow 10.8.0.0/16") == "ok 1"
    }

    seen.push(receive("ada"))
    expect command("set-policy lab allow ::2") == "ok 1"
    seen.push(receive("ada"))
    seen.push(send("ada", "get-prefixes vault\n"))
    seen.push(connect_peer("ada", token))
    for guess in [token, "short", ""] { seen.push(connect_peer("bo", guess)) }
    seen.push(send("stranger", "login {token}\nlist-peers\n"))
  })

  seen
}

test "neither a peer nor a stranger can tell that another peer or its policy exists" {
  expect seen_by_outsiders(true) == seen_by_outsiders(false)
}

test "a client has 10 seconds to sign in, and an operator may be silent for 10 minutes" {
  with_server(() => {
    connect_to("silent", each(7000, 8090))
    expect not write_bytes("silent", "", 9s).is_closed()
    expect write_bytes("silent", "", 2s).is_closed()

    expect command("list-peers") == "ok"
    expect not write_bytes("operator", "", 598s).is_closed()
    expect write_bytes("operator", "", 4s).is_closed()
  })
}

// ## Lines and commands

test "a refused command leaves the connection open, and an unknown one closes it" {
  with_server(() => {
    expect command("set-policy lab allow 10.0.0.1/8") == "error bad-range"
    expect command("set-policy lab allow 10.0.0.0/8") == "ok 0"

    reply = write_bytes("operator", "help\nset-policy lab allow\n", 1s)
    expect reply.bytes() == "error unknown-command\n"
    expect reply.is_closed()
  })
}

test "a connection is closed after a line that's too long, isn't text or isn't the ack that's due" {
  with_server(() => {
    expect command("set-policy lab allow") == "ok 0"
    _ = join("ada", "lab")
    _ = connect_peer("bo", add_peer("bo", "lab"))
    for (connection, line, reason) in [
      ("ada", concat(["ack 1\n"]), "unexpected"),
      ("bo", concat(["a".repeat(257), "\n"]), "too-long"),
      ("operator", concat(["get-policy ", [u8(0xff)], "\n"]), "unknown-command"),
    ] {
      reply = write_bytes(connection, line, 1s)
      expect reply.bytes() == "error {reason}\n" and reply.is_closed()
    }
  })
}

test "a command may take up to 1 MiB, wherever its words and its line ending fall" {
  with_server(() => {
    size = each(8_191, 8_192, 8_193, 8_200, 16_384, 1 << 20, (1 << 20) + 1)
    line = "allow 10.0.0.0/8".pad_start(size - "set-policy lab".size)
    reply = send("operator", "set-policy lab{line}{each("\n", "\r\n")}")
    expect reply == if size <= 1 << 20 { "ok 0\n" } else { "error too-long\n" }
    log_in("operator")
    expect (command("get-prefixes lab") == "ok 10.0.0.0/8") == (size <= 1 << 20)
  })
}

test "a policy whose line was cut off isn't saved without its exclusions" {
  with_server(() => {
    expect send("operator", "set-policy lab allow 10.0.0.0/8") == ""
    close("operator")
    wait(1s)
    expect stored_rows("policies").is_empty()
  })
}

test "a policy that comes to too many prefixes is refused, and the old one stays" {
  with_server(() => {
    expect_replies([
      ("set-policy lab allow ::1", "ok 0"),
      ("set-policy lab allow {wide_ranges(900)}", "error too-many-prefixes"),
      ("get-prefixes lab", "ok ::1/128"),
    ])
  })
}

test "peers are added, moved and removed, and a policy stays while one has it" {
  with_server(() => {
    expect command("add-peer ada lab") == "error no-such-policy"
    for name in ["lab", "office"] { expect command("set-policy {name} allow ::1") == "ok 0" }
    expect add_peer("bo", "lab") != add_peer("ada", "lab")
    expect_replies([
      ("add-peer ada office", "error exists"),
      ("move-peer cy office", "error no-such-peer"),
      ("move-peer ada attic", "error no-such-policy"),
      ("move-peer ada", "error bad-arguments"),
      ("move-peer ada office", "ok 0"),
      ("list-peers", "ok ada=office bo=lab"),
    ])

    expect_replies([
      ("remove-policy lab", "error in-use"),
      ("remove-peer bo", "ok"),
      ("remove-peer bo", "error no-such-peer"),
      ("remove-policy lab", "ok"),
      ("remove-policy lab", "error no-such-policy"),
      ("list-policies", "ok office"),
    ])
  })
}

test "when a policy is removed just as a peer is given it, only one of the two happens" {
  with_server(() => {
    expect command("set-policy lab allow") == "ok 0"
    (removed, added) = race("remove-policy lab", "add-peer ada lab")
    if removed == "ok" {
      expect added == "error no-such-policy"
    } else {
      expect removed == "error in-use" and command("list-peers") == "ok ada=lab"
    }
  })
}

// ## Pushing updates

test "a peer gets its whole set each time that it connects, even if that's empty" {
  with_server(() => {
    expect command("set-policy lab allow") == "ok 0"
    token = add_peer("ada", "lab")
    expect connect_peer("ada", token) == "set\nend 1\n"

    close("ada")
    expect command("set-policy lab allow fd00::/8 10.0.0.0/8 exclude 10.64.0.0/10") == "ok 1"
    whole_set = "set\nadd 10.0.0.0/10\nadd 10.128.0.0/9\nadd fd00::/8\nend 1\n"
    expect connect_peer("ada", token) == whole_set
    expect send("ada", "ack 1\n") == ""
    expect connect_peer("ada", token) == whole_set
  })
}

test "a change sends only what to add and remove, to only the peers with that policy" {
  with_server(() => {
    for name in ["lab", "office"] {
      expect command("set-policy {name} allow 10.0.0.0/8 ::1 ::4") == "ok 0"
    }

    for (name, policy) in [("ada", "lab"), ("bo", "lab"), ("cy", "office")] {
      _ = join(name, policy)
    }

    expect command("set-policy lab allow 10.0.0.0/8 ::1 exclude 10.64.0.0/10") == "ok 2"
    change = ["remove 10.0.0.0/8", "add 10.0.0.0/10", "add 10.128.0.0/9", "remove ::4/128"]
    for name in ["ada", "bo"] { expect_change(name, change, 2) }
    expect receive("cy") == ""

    expect command("move-peer cy lab") == "ok 1"
    expect_change("cy", change, 2)
  })
}

test "a peer whose result didn't change is sent nothing" {
  with_server(() => {
    for name in ["lab", "office"] {
      expect command("set-policy {name} allow 10.0.0.0/24") == "ok 0"
    }

    _ = join("ada", "lab")
    expect_replies([
      ("set-policy lab allow 10.0.0.128/25 10.0.0.0-10.0.0.200 exclude ::/0", "ok 0"),
      ("move-peer ada office", "ok 0"),
      ("set-policy lab allow ::/0", "ok 0"),
    ])
    wait(1h)
    expect receive("ada") == ""

    // It still hears of a change to the policy that it was moved to.
    log_in("operator")
    expect command("set-policy office allow") == "ok 1"
    expect_change("ada", ["remove 10.0.0.0/24"], 2)
  })
}

test "changes that are made before a peer acknowledges reach it as one, or not at all if they cancel out" {
  with_server(() => {
    expect command("set-policy lab allow ::1") == "ok 0"
    _ = connect_peer("ada", add_peer("ada", "lab"))
    for address in ["::2", "::3"] { expect command("set-policy lab allow {address}") == "ok 1" }
    expect receive("ada") == ""
    expect send("ada", "ack 1\n") == "change\nremove ::1/128\nadd ::3/128\nend 2\n"

    for address in ["::2", "::3"] { expect command("set-policy lab allow {address}") == "ok 1" }
    expect send("ada", "ack 2\n") == ""
  })
}

test "when two operators set a policy while its peer connects, the peer ends with the one that's saved" {
  with_server(() => {
    expect command("set-policy lab allow ::1") == "ok 0"
    token = add_peer("ada", "lab")
    log_in("second")
    (first_reply, second_reply, opening) = simulate(
      only: [],
      () => tasks.all(
        () => command("set-policy lab allow ::2"),
        () => send("second", "set-policy lab allow ::3\n"),
        () => connect_peer("ada", token),
      ),
    )
    expect first_reply == "ok 1" and second_reply == "ok 1\n"

    saved = command("get-prefixes lab").trim_prefix("ok ")
    ["set", "add", held, "end", "1"] = opening.words().list() else panic("not a set of one prefix")
    expect send("ada", "ack 1\n")
      == if held == saved { "" } else { "change\nremove {held}\nadd {saved}\nend 2\n" }
  })
}

// ## A peer's connections

test "a peer that doesn't acknowledge its set is disconnected, and one that does may stay silent" {
  with_server(() => {
    expect command("set-policy lab allow") == "ok 0"
    for name in ["ada", "bo", "cy"] { _ = connect_peer(name, add_peer(name, "lab")) }
    expect send("ada", "ack 1\n") == ""
    expect send("bo", "ack 2\n") == "error unexpected\n"
    wait(30s)
    expect receive("cy") == "error no-ack\n"
    wait(1h)
    expect not write_bytes("ada", "", 1s).is_closed()
  })
}

test "a peer that has long been silent still gets its full time to acknowledge" {
  with_server(() => {
    expect command("set-policy lab allow") == "ok 0"
    _ = join("ada", "lab")
    wait(1h)
    log_in("operator")
    expect command("set-policy lab allow ::1") == "ok 1"
    wait(25s)
    expect send("ada", "ack 2\n") == "change\nadd ::1/128\nend 2\n"
    wait(1m)
    expect command("set-policy lab allow") == "ok 1"
    expect_change("ada", ["remove ::1/128"], 3)
  })
}

test "a peer that stops reading holds up nobody else" {
  with_server(() => {
    expect command("set-policy lab allow") == "ok 0"
    for name in ["ada", "stuck"] { _ = join(name, "lab") }

    wide = wide_ranges(100)
    expect command("set-policy lab allow {wide}") == "ok 2"
    expect receive("ada").lines().size == 11_202
    expect send("ada", "ack 2\n") == ""
    expect command("set-policy lab allow {wide} 10.0.0.0/8") == "ok 2"
    expect_change("ada", ["add 10.0.0.0/8"], 3)
  })
}

test "each of a peer's connections is kept up to date by itself" {
  with_server(() => {
    expect command("set-policy lab allow ::1") == "ok 0"
    token = join("ada", "lab")
    connect_to("slow", 7000)
    expect send("slow", "login ada {token}\n") == "set\nadd ::1/128\nend 1\n"

    expect command("set-policy lab allow ::2") == "ok 1"
    expect receive("ada") == "change\nremove ::1/128\nadd ::2/128\nend 2\n"
    expect command("set-policy lab allow ::3") == "ok 1"
    expect send("ada", "ack 2\n") == "change\nremove ::2/128\nadd ::3/128\nend 3\n"
    expect send("slow", "ack 1\n") == "change\nremove ::1/128\nadd ::3/128\nend 2\n"
  })
}

// What a peer does with a new connection, once it has been sent its set.
type Habit = acknowledge | ignore | hang_up
type Opener = ada | bo
data Opening { peer: Opener, habit: Habit }
type Openings = List<Opening> where it.size <= 12

test "a peer keeps just its 16 newest connections, whatever it or another peer does" (
  openings: Openings,
) {
  with_server(() => {
    expect command("set-policy lab allow") == "ok 0"
    peer_tokens = Map.of(Opener.all, peer => (peer, add_peer(peer.name, "lab")))
    first_openings = List.filled(15, Opening { peer: :ada, habit: :acknowledge })
    var kept = List<(Opener, Text)>(), displaced = List<Text>()
    for at, opening in first_openings + openings {
      Opening { peer, habit } = opening
      connection = "connection-{at}"
      connect_to(connection, 7000)
      expect send(connection, "login {peer.name} {peer_tokens[peer]}\n") == "set\nend 1\n"
      kept.push((peer, connection))
      if kept.count(((owner, _)) => owner == peer) > 16 {
        oldest = kept.find_where(((owner, _)) => owner == peer) else panic("it has some")
        displaced.push(kept.remove(oldest).1)
      }

      match habit {
        :acknowledge => _ = write_bytes(connection, "ack 1\n", 100ms)
        :ignore => {}
        :hang_up => {
          close(connection)
          _ = kept.pop()
          wait(100ms)
        }
      }
    }

    for connection in displaced { expect write_bytes(connection, "", 100ms).is_closed() }
    for (_, connection) in kept { expect not write_bytes(connection, "", 100ms).is_closed() }
  })
}

// ## Removing a peer

test "a removed peer loses its routes, and its token doesn't work for a new peer of that name" {
  with_server(() => {
    expect command("set-policy lab allow ::1") == "ok 0"
    token = join("ada", "lab")
    expect send("operator", "remove-peer ada\nadd-peer ada lab\n").starts_with("ok\nok ")
    expect_withdrawal("ada", "::1/128", 2)
    expect connect_peer("ada", token) == "error denied\n"
  })
}

test "a removed peer is disconnected at once, with no change if it had no routes" {
  with_server(() => {
    expect command("set-policy lab allow") == "ok 0"
    _ = join("ada", "lab")
    expect command("remove-peer ada") == "ok"
    reply = write_bytes("ada", "", 1s)
    expect reply.bytes() == "error denied\n" and reply.is_closed()
  })
}

test "a peer that's removed while its acknowledgment of a change is due still loses its routes" {
  with_server(() => {
    expect command("set-policy lab allow") == "ok 0"
    _ = join("ada", "lab")
    expect command("set-policy lab allow ::1") == "ok 1"
    expect receive("ada") == "change\nadd ::1/128\nend 2\n"
    expect command("remove-peer ada") == "ok"
    expect send("ada", "ack 2\n") == "change\nremove ::1/128\nend 3\n"
    expect send("ada", "ack 3\n") == "error denied\n"
  })
}

test "a removed peer that reads its last change is told if it doesn't acknowledge it" {
  with_server(() => {
    expect command("set-policy lab allow ::1") == "ok 0"
    _ = join("ada", "lab")
    wait(each(0s, 1s))
    expect command("remove-peer ada") == "ok"
    expect receive("ada") == "change\nremove ::1/128\nend 2\n"
    reply = write_bytes("ada", "", 1m)
    expect reply.bytes() == "error no-ack\n" and reply.is_closed()
  })
}

test "a removed peer is disconnected within a minute, whatever it reads or acknowledges" {
  with_server(() => {
    wide = wide_ranges(100)
    expect command("set-policy lab allow") == "ok 0"
    token = join("ada", "lab")
    expect command("set-policy lab allow {wide}") == "ok 1"
    expect command("remove-peer ada") == "ok"
    since = checkpoint()

    // She takes this long to begin reading each update, and this long to acknowledge it.
    (reading, acknowledging) = (each(0s, 20s, 50s), each(0s, 25s))
    var is_closed = false
    for number in [2, 3] {
      wait(reading)
      is_closed = write_bytes("ada", "", 1s).is_closed()
      if is_closed { break }
      wait(acknowledging)
      is_closed = write_bytes("ada", "ack {number}\n", 1s).is_closed()
      if is_closed { break }
    }

    expect is_closed and checkpoint().at - since.at < 60_000
    expect connect_peer("ada", token) == "error denied\n"
  })
}

// ## Saving, crashes and shutdowns

test "a change that can't be saved is refused" {
  with_server(() => {
    set_disk_fault(:full)
    expect command("set-policy lab allow ::/0") == "error not-saved"
    set_disk_fault(:ok)
    expect command("set-policy lab allow ::/0") == "ok 0"
  })
}

test "a change that can't be saved isn't pushed" {
  with_server(() => {
    expect command("set-policy lab allow ::1") == "ok 0"
    _ = join("ada", "lab")
    set_disk_fault(:full)
    expect command("set-policy lab allow ::/0") == "error not-saved"
    expect receive("ada") == ""
  })
}

test "a policy and its prefixes survive a power failure" {
  with_server(() => {
    ranges = "allow fd00::/8 10.0.0.0/8 exclude 10.64.0.0-10.127.255.254"
    expect command("get-policy lab") == "error no-such-policy"
    expect command("set-policy lab {ranges}") == "ok 0"

    power_loss()
    start_again()
    expect command("get-policy lab") == "ok {ranges}"
    expect command("get-prefixes lab") == "ok 10.0.0.0/10 10.127.255.255/32 10.128.0.0/9 fd00::/8"
  })
}

test "when many peers are added at once, a crash loses at most the token that was being saved" {
  with_server(() => {
    expect command("set-policy lab allow") == "ok 0"
    set_disk_fault(:slow(1s))
    var replies = send("operator", List.filled_by(20, i => "add-peer {i} lab\n").join(""))
    wait(5s)
    kill()
    replies.add(receive("operator"))

    set_disk_fault(:ok)
    start([])
    saved = stored_rows("peers").size
    expect 3 <= saved < 20
    expect replies.count("ok ") >= saved - 1
  })
}

// This runs many times, each with a different fault inside `simulate`: a crash, a power loss, a
// full disk or a failed sync, at each write and sync in turn.
test "whatever fails, a policy that was confirmed or pushed is kept, and any other is whole or absent" {
  with_server(() => {
    expect command("set-policy lab allow ::1") == "ok 0"
    token = join("ada", "lab")
    (reply, pushed) =
      simulate(() => (command("set-policy lab allow ::/126 exclude ::/127"), receive("ada")))

    whole_set = connect_peer("ada", token)
    was_saved = whole_set == "set\nadd ::2/127\nend 1\n"
    was_dropped = whole_set == "set\nadd ::1/128\nend 1\n"
    expect was_saved or (was_dropped and reply != "ok 1" and pushed == "")
  })
}

test "whatever fails, a peer that was confirmed as moved or removed stays so" {
  with_server(() => {
    expect command("set-policy lab allow ::1") == "ok 0"
    expect command("set-policy office allow ::2") == "ok 0"
    token = join("ada", "lab")
    (line, confirmation, changed) = each(
      ("move-peer ada office", "ok 1", "set\nadd ::2/128\nend 1\n"),
      ("remove-peer ada", "ok", "error denied\n"),
    )
    (reply, pushed) = simulate(() => (command(line), receive("ada")))

    opening = connect_peer("ada", token)
    was_dropped = opening == "set\nadd ::1/128\nend 1\n"
    expect opening == changed or (was_dropped and reply != confirmation and pushed == "")
  })
}

test "a shutdown doesn't wait for an idle operator or peer, or for an acknowledgment" {
  with_server(() => {
    expect command("set-policy lab allow") == "ok 0"
    _ = join("ada", "lab")
    _ = connect_peer("bo", add_peer("bo", "lab"))
    since = checkpoint()
    send_sigterm()
    expect since.exit_codes() == [0]
    expect checkpoint().at - since.at < 1000
  })
}

// ## The log

test "the log says who changed a policy, and never has their token" {
  with_server(() => {
    since = checkpoint()
    log_in("second")
    expect send("second", "set-policy lab allow ::/0\n") == "ok 0\n"
    expect since.was_logged(`policy set policy="lab" prefixes=1 touched=0 operator="ann"`)
    expect since.places_reached(operator_token) == []
  })
}

test "the log names every peer whose prefixes a change touched, and no other" {
  with_server(() => {
    for name in ["lab", "office"] { expect command("set-policy {name} allow ::/0") == "ok 0" }
    members = List.filled_by(17, i => "{i}-".pad_end(64, 'x'))
    for name in members { _ = add_peer(name, "lab") }
    _ = add_peer("outsider", "office")

    since = checkpoint()
    expect command("set-policy lab allow ::/1 8000::/1") == "ok 0"
    expect not since.was_logged("peers touched")
    expect command("set-policy lab allow ::/1") == "ok 17"
    expect members.all(name => since.was_logged(name)) and not since.was_logged("outsider")
    expect command("move-peer outsider lab") == "ok 1"
    expect since.was_logged(`peer moved peer="outsider" policy="lab" touched=1`)
  })
}

test "the log names a change that's saved too late in a shutdown to be confirmed" {
  with_server(() => {
    expect command("set-policy lab allow ::1") == "ok 0"
    since = checkpoint()
    set_disk_fault(:slow(5s))
    expect command("set-policy lab allow ::/0") == ""
    send_sigterm()
    expect receive("operator") == "error maybe-saved\n"

    set_disk_fault(:ok)
    start_again()
    expect command("get-prefixes lab") == "ok ::/0"
    expect since.was_logged("set-policy lab")
  })
}

test "every edit that may have been saved has a log line with its operator and all of its names" {
  with_server(() => {
    expect command("set-group spare") == "ok 0"
    for name in ["lab", "office"] { expect command("set-policy {name} allow") == "ok 0" }
    _ = add_peer("ada", "lab")
    line = each(
      "set-policy lab allow ::1",
      "remove-policy office",
      "add-peer cy lab",
      "move-peer ada office",
      "rename-peer ada zoe",
      "remove-peer ada",
      "set-group blocked",
      "remove-group spare",
    )
    is_confirmed = each(true, false)
    if not is_confirmed { set_disk_fault(:error) }

    since = checkpoint()
    expect command(line).starts_with(if is_confirmed { "ok" } else { "error maybe-saved" })
    names = line.trim_suffix(" allow ::1").words().list()[1..] + [`operator="ann"`]
    expect since.log_lines().any(logged => names.all(name => logged.contains(name)))
  })
}

// ## Groups

test "groups are set, read and removed, and survive a power failure" {
  with_server(() => {
    expect_replies([
      ("list-groups", "ok"),
      ("set-group lab fd00::/64 10.0.0.0-10.0.0.255 10.0.0.9/32", "ok 0"),
      ("set-group empty", "ok 0"),
      ("set-group site @lab ::1 @empty @lab", "ok 0"),
      ("set-group all @site @lab", "ok 0"),
    ])

    power_loss()
    start_again()
    expect_replies([
      ("list-groups", "ok all empty lab site"),
      ("get-group lab", "ok fd00::/64 10.0.0.0/24 10.0.0.9"),
      ("get-group empty", "ok"),
      ("get-group site", "ok @lab ::1 @empty @lab"),
      ("get-uses lab", "ok @all @site"),
      ("get-uses empty", "ok @site"),
      ("get-uses all", "ok"),
      ("remove-group empty", "error in-use"),
      ("set-group site @lab", "ok 0"),
      ("remove-group empty", "ok"),
      ("remove-group empty", "error no-such-group"),
      ("get-group empty", "error no-such-group"),
      ("get-uses empty", "error no-such-group"),
      ("set-group site @empty", "error no-such-group"),
    ])
  })
}

test "a group can't contain itself, directly or through others" {
  with_server(() => {
    expect_replies([
      ("set-group a @a", "error loop"),
      ("list-groups", "ok"),
      ("set-group a ::1", "ok 0"),
      ("set-group b @a", "ok 0"),
      ("set-group c @b", "ok 0"),
      ("set-group a ::2 @a", "error loop"),
      ("set-group a ::2 @c", "error loop"),
      ("get-group a", "ok ::1"),
      ("set-group b", "ok 0"),
      ("set-group a @c @b", "ok 0"),
    ])
  })
}

test "of several faults in a group or a policy, the first in NOTES.md's order is reported" {
  with_server(() => {
    many = " ::1".repeat(10_001)
    expect_replies([
      ("set-group a @a @nope 10.0.0.1/8", "error bad-range"),
      ("set-group a @nope @a{many}", "error loop"),
      ("set-group a @nope{many}", "error no-such-group"),
      ("set-policy a allow @nope{many}", "error too-many-ranges"),
      ("list-groups", "ok"),
      ("list-policies", "ok"),
    ])
  })
}

test "a group counts each time that it's written, and the one that would be too large is named" {
  with_server(() => {
    expect_replies([
      ("set-group z{" ::1".repeat(10_001)}", "error too-many-ranges @z"),
      ("set-group z{" ::1".repeat(10_000)}", "ok 0"),
      ("set-group m @z", "error too-many-ranges @m"),
      ("set-group z", "ok 0"),
      ("set-group m @z @z", "ok 0"),

      // This counts 4, plus three times what z does.
      ("set-group a @z @m", "ok 0"),
      ("set-group z{" ::1".repeat(3_333)}", "error too-many-ranges @a"),
      ("get-group z", "ok"),
      ("set-group z{" ::1".repeat(3_332)}", "ok 0"),
      ("set-group a @z @m ::1", "error too-many-ranges @a"),
    ])
  })
}

test "one edit to a group reaches every policy and peer that depends on it" {
  with_server(() => {
    expect_replies([
      ("set-group lab 10.0.0.0/24 fd00::/64", "ok 0"),
      ("set-group blocked", "ok 0"),
      ("set-group all @lab 10.0.1.0/24", "ok 0"),
      ("set-policy staff allow @all exclude @blocked", "ok 0"),
      ("set-policy guest allow 10.0.1.0/24 exclude @blocked", "ok 0"),
      ("get-policy staff", "ok allow @all exclude @blocked"),
      ("get-prefixes staff", "ok 10.0.0.0/23 fd00::/64"),
      ("get-group all", "ok @lab 10.0.1.0/24"),
      ("get-group blocked", "ok"),
      ("list-groups", "ok all blocked lab"),
    ])

    _ = (join("ada", "staff"), join("bob", "guest"))
    cy_token = add_peer("cy", "staff")
    expect command("set-group blocked 10.0.0.128/25") == "ok 2"
    expect_change("ada", ["remove 10.0.0.0/23", "add 10.0.0.0/25", "add 10.0.1.0/24"], 2)
    expect command("set-group lab 10.0.0.0/25 fd00::/64") == "ok 0"
    expect receive("ada") == "" and receive("bob") == ""

    expect command("set-group blocked @lab 10.0.1.0/25") == "ok 3"
    expect_change(
      "ada",
      ["remove 10.0.0.0/25", "remove 10.0.1.0/24", "add 10.0.1.128/25", "remove fd00::/64"],
      3,
    )
    expect_change("bob", ["remove 10.0.1.0/24", "add 10.0.1.128/25"], 2)
    expect_replies([
      ("set-group lab 172.16.0.0/12", "ok 0"),
      ("get-uses lab", "ok @all @blocked"),
      ("get-uses blocked", "ok guest staff"),
      ("remove-group lab", "error in-use"),
      ("remove-group all", "error in-use"),
      ("set-group lab @all", "error loop"),
      ("set-group new @new", "error loop"),
      ("set-policy staff allow @nope", "error no-such-group"),
      ("get-uses nope", "error no-such-group"),
      ("set-group lab @", "error bad-name"),
      ("set-group lab 10.0.0.1/8", "error bad-range"),
      ("get-group lab", "ok 172.16.0.0/12"),
    ])
    expect receive("ada") == "" and receive("bob") == ""

    kill()
    start_again()
    expect command("list-groups") == "ok all blocked lab"
    expect connect_peer("cy", cy_token) == "set\nadd 10.0.1.128/25\nend 1\n"
    expect send("cy", "ack 1\n") == ""
    expect command("set-group blocked") == "ok 3"
    expect_change("cy", ["remove 10.0.1.128/25", "add 10.0.1.0/24", "add 172.16.0.0/12"], 2)
  })
}

test "a group edit that would take a policy over a limit names it, and changes nothing" {
  with_server(() => {
    scattered = List.filled_by(1_000, i => "{(i + 1).hex(1)}::1").join(" ")
    expect_replies([
      ("set-group big", "ok 0"),
      ("set-policy narrow allow @big", "ok 0"),
      ("set-policy wide allow ::/0 exclude @big", "ok 0"),
      ("set-group big{" 10.9.9.9".repeat(9_998)}", "ok 0"),
      ("set-group big{" 10.9.9.9".repeat(9_999)}", "error too-many-ranges wide"),
      ("set-group big {scattered}", "error too-many-prefixes wide"),
      ("get-prefixes narrow", "ok 10.9.9.9/32"),
      ("get-prefixes wide", "ok ::/0"),

      // The refusals of set-policy name nothing.
      ("set-policy wide allow ::/0 ::/0 exclude @big", "error too-many-ranges"),
      ("set-group scattered {scattered}", "ok 0"),
      ("set-policy wide allow ::/0 exclude @scattered", "error too-many-prefixes"),
      ("remove-policy narrow", "ok"),
      ("remove-policy wide", "ok"),
      ("remove-group big", "ok"),
    ])
  })
}

test "a policy that stops naming a group no longer follows it, even if they share a name" {
  with_server(() => {
    expect_replies([
      ("set-group lab ::1", "ok 0"),
      ("set-group zoo @lab", "ok 0"),
      ("set-policy lab allow @lab ::3 @lab exclude ::4 @zoo @lab", "ok 0"),
      ("get-policy lab", "ok allow @lab ::3 @lab exclude ::4 @zoo @lab"),
      ("get-uses lab", "ok @zoo lab"),
      ("set-policy lab allow ::3", "ok 0"),
      ("get-uses lab", "ok @zoo"),
      ("set-group lab ::2", "ok 0"),
      ("get-policy lab", "ok allow ::3 exclude"),
      ("get-prefixes lab", "ok ::3/128"),
    ])
  })
}

test "a policy reads back as it was written after a restart, whether or not it names a group" {
  with_server(() => {
    written = "allow 10.0.0.128/25 10.0.0.0-10.0.0.255 10.0.0.7/32 exclude 10.0.0.0/25"
    expect_replies([
      ("set-group g ::9", "ok 0"),
      ("set-policy plain {written}", "ok 0"),
      ("set-policy mixed {written} @g", "ok 0"),
    ])
    _ = add_peer("ada", "plain")
    expect command("move-peer ada mixed") == "ok 0"

    kill()
    start_again()
    read_back = "ok allow 10.0.0.128/25 10.0.0.0/24 10.0.0.7 exclude 10.0.0.0/25"
    expect_replies([
      ("get-policy plain", read_back),
      ("get-policy mixed", "{read_back} @g"),
      ("get-prefixes plain", "ok 10.0.0.128/25"),
      ("get-prefixes mixed", "ok 10.0.0.128/25"),
    ])
  })
}

test "the log names a group edit's operator, and just the policies and peers that it touched" {
  with_server(() => {
    expect command("set-group blocked") == "ok 0"
    expect command("set-policy untouched allow ::2 exclude @blocked") == "ok 0"
    _ = add_peer("outsider", "untouched")
    numbered = List.filled_by(17, i => "{i}-".pad_end(63, 'x'))
    for name in numbered {
      expect command("set-policy {name}p allow ::1 exclude @blocked") == "ok 0"
      _ = add_peer("{name}m", "{name}p")
    }

    since = checkpoint()
    expect command("set-group blocked ::1") == "ok 17"
    expect since.was_logged(`group set group="blocked" policies=17 touched=17 operator="ann"`)
    expect numbered.all(name => since.was_logged("{name}p") and since.was_logged("{name}m"))
    expect not since.was_logged("untouched") and not since.was_logged("outsider")
  })
}

test "whatever fails, a group edit reaches every policy or none" {
  with_server(() => {
    (ada_token, bo_token) = join_through_groups()
    (reply, pushed) =
      simulate(() => (command("set-group inner ::2"), receive("ada") + receive("bo")))

    log_in("operator")
    address = command("get-group inner").trim_prefix("ok ")
    expect address == "::2" or (address == "::1" and reply != "ok 2" and pushed == "")
    expect connect_peer("ada", ada_token) == "set\nadd {address}/128\nend 1\n"
    expect connect_peer("bo", bo_token) == "set\nadd {address}/128\nend 1\n"
  })
}

test "a group edit that can't be saved changes nothing, and isn't pushed" {
  with_server(() => {
    _ = join_through_groups()
    set_disk_fault(:full)
    expect_replies([
      ("set-group inner", "error not-saved"),
      ("get-group inner", "ok ::1"),
      ("get-prefixes office", "ok ::1/128"),
    ])
    expect receive("ada") == "" and receive("bo") == ""
  })
}

test "when two operators edit groups and policies at once, it's as if one had gone first" {
  with_server(() => {
    _ = join_through_groups()
    for name in ["a", "b"] { expect command("set-group {name}") == "ok 0" }

    (first, second, outcomes) = each(
      (
        "set-group inner ::2",
        "set-policy office allow @inner exclude ::1",
        ["ok 2, ok 0, ok ::2/128", "ok 2, ok 1, ok ::2/128"],
      ),
      (
        "set-group inner ::2",
        "set-policy office allow ::1",
        ["ok 2, ok 1, ok ::1/128", "ok 1, ok 0, ok ::1/128"],
      ),
      (
        "set-group inner ::2",
        "set-group outer @inner ::1",
        ["ok 2, ok 1, ok ::1/128 ::2/128", "ok 2, ok 0, ok ::1/128 ::2/128"],
      ),
      (
        "set-group a @b",
        "set-group b @a",
        ["ok 0, error loop, ok ::1/128", "error loop, ok 0, ok ::1/128"],
      ),
      (
        "remove-group a",
        "set-policy office allow @a",
        ["ok, error no-such-group, ok ::1/128", "error in-use, ok 1, ok"],
      ),
    )
    expect_either_order(first, second, "get-prefixes office", outcomes)
  })
}

test "two edits that each fit a policy's limit can't pass it together" {
  with_server(() => {
    for name in ["a", "b"] { expect command("set-group {name}") == "ok 0" }

    // This policy counts 9,999.
    expect command("set-group padding{" ::1".repeat(768)}") == "ok 0"
    expect command("set-policy lab allow @a @b exclude{" @padding".repeat(13)}") == "ok 0"
    (first_reply, second_reply) = race("set-group a ::1", "set-group b ::1")
    expect [first_reply, second_reply].sorted() == ["error too-many-ranges lab", "ok 0"]
  })
}

// ## Renaming a peer

test "a renamed peer keeps its token and its policy, and its old name is free" {
  with_server(() => {
    expect command("set-policy staff allow 10.0.0.0/24 fd00::/64") == "ok 0"
    expect command("set-policy guest allow 10.0.1.0/24") == "ok 0"
    (first_token, second_token) = (add_peer("ada", "staff"), add_peer("bob", "guest"))
    since = checkpoint()
    expect command("rename-peer ada zoe") == "ok"
    expect since.was_logged(`peer renamed peer="ada" to="zoe" operator="ann"`)
    expect connect_peer("ada", first_token) == "error denied\n"
    expect_replies([
      ("list-peers", "ok bob=guest zoe=staff"),
      ("rename-peer zoe", "error bad-arguments"),
      ("rename-peer zoe a b", "error bad-arguments"),
      ("rename-peer Zoe", "error bad-arguments"),
      ("rename-peer zoe Zoe", "error bad-name"),
      ("rename-peer nope @x", "error bad-name"),
      ("rename-peer Zoe bob", "error bad-name"),
      ("rename-peer ada eve", "error no-such-peer"),
      ("rename-peer ada bob", "error no-such-peer"),
      ("rename-peer ada ada", "error no-such-peer"),
      ("rename-peer zoe bob", "error exists"),
      ("rename-peer zoe zoe", "error exists"),
      ("list-peers", "ok bob=guest zoe=staff"),
      ("move-peer ada guest", "error no-such-peer"),
      ("remove-peer ada", "error no-such-peer"),
      ("remove-policy staff", "error in-use"),
      ("set-policy staff allow 10.0.0.0/24 fd00::/64 exclude 10.0.0.0/25", "ok 1"),
    ])
    expect since.was_logged(`peers touched policy="staff" peers="zoe"`)

    expect command("rename-peer bob ada") == "ok"
    third_token = add_peer("bob", "staff")
    expect command("list-peers") == "ok ada=guest bob=staff zoe=staff"

    kill()
    start_again()
    expect command("list-peers") == "ok ada=guest bob=staff zoe=staff"
    staff_set = "set\nadd 10.0.0.128/25\nadd fd00::/64\nend 1\n"
    expect connect_peer("zoe", first_token) == staff_set
    expect connect_peer("bob", third_token) == staff_set
    expect connect_peer("ada", second_token) == "set\nadd 10.0.1.0/24\nend 1\n"
    expect connect_peer("ada", first_token) == "error denied\n"
    expect connect_peer("bob", second_token) == "error denied\n"
  })
}

test "whatever fails, a peer has exactly one of its two names, and the new one if that was confirmed" {
  with_server(() => {
    expect command("set-policy lab allow ::1") == "ok 0"
    token = add_peer("ada", "lab")
    reply = simulate(() => command("rename-peer ada zoe"))

    log_in("operator")
    listed = command("list-peers")
    (name, other) = if listed == "ok zoe=lab" { ("zoe", "ada") } else { ("ada", "zoe") }
    expect listed == "ok {name}=lab"
    expect reply != if name == "zoe" { "error not-saved" } else { "ok" }
    expect connect_peer(name, token) == "set\nadd ::1/128\nend 1\n"
    expect connect_peer(other, token) == "error denied\n"
  })
}

test "when two operators edit peers at once, a rename comes wholly before or after the other edit" {
  with_server(() => {
    for name in ["lab", "office"] { expect command("set-policy {name} allow") == "ok 0" }
    _ = (add_peer("ada", "lab"), add_peer("bo", "office"))

    (second, outcomes) = each(
      (
        "rename-peer bo zoe",
        ["ok, error exists, ok bo=office zoe=lab", "error exists, ok, ok ada=lab zoe=office"],
      ),
      (
        "rename-peer ada eve",
        [
          "ok, error no-such-peer, ok bo=office zoe=lab",
          "error no-such-peer, ok, ok bo=office eve=lab",
        ],
      ),
      (
        "move-peer ada office",
        ["ok, error no-such-peer, ok bo=office zoe=lab", "ok, ok 0, ok bo=office zoe=office"],
      ),
      (
        "remove-peer ada",
        ["ok, error no-such-peer, ok bo=office zoe=lab", "error no-such-peer, ok, ok bo=office"],
      ),
    )
    expect_either_order("rename-peer ada zoe", second, "list-peers", outcomes)
  })
}

test "a connected peer is sent nothing when it's renamed, and only its own changes afterward" {
  with_server(() => {
    expect command("set-policy lab allow ::1") == "ok 0"
    expect command("set-policy office allow ::2") == "ok 0"
    _ = join("ada", "lab")
    expect_replies([("rename-peer ada eve", "ok"), ("rename-peer eve zoe", "ok")])
    for name in ["ada", "eve"] { _ = add_peer(name, "office") }
    expect command("set-policy office allow ::3") == "ok 2"
    expect command("remove-peer ada") == "ok"
    expect receive("ada") == ""

    expect command("set-policy lab allow ::4") == "ok 1"
    expect_change("ada", ["remove ::1/128", "add ::4/128"], 2)
    expect command("move-peer zoe office") == "ok 1"
    expect_change("ada", ["remove ::4/128", "add ::3/128"], 3)
    expect command("remove-peer zoe") == "ok"
    expect_withdrawal("ada", "::3/128", 4)
  })
}

test "peers that swap names while their acknowledgments are due still get their own changes" {
  with_server(() => {
    expect command("set-policy lab allow ::1") == "ok 0"
    expect command("set-policy office allow ::2") == "ok 0"
    _ = (connect_peer("ada", add_peer("ada", "lab")), connect_peer("bo", add_peer("bo", "office")))
    expect_replies([
      ("rename-peer ada spare", "ok"),
      ("rename-peer bo ada", "ok"),
      ("rename-peer spare bo", "ok"),
      ("set-policy lab allow ::3", "ok 1"),
    ])
    expect send("ada", "ack 1\n") == "change\nremove ::1/128\nadd ::3/128\nend 2\n"
    expect send("bo", "ack 1\n") == ""
  })
}

test "a peer that signs in just as it's renamed is either denied or kept up to date" {
  with_server(() => {
    expect command("set-policy lab allow ::1") == "ok 0"
    token = add_peer("ada", "lab")
    name = each("ada", "zoe")
    (reply, opening) = simulate(
      only: [],
      () => tasks.all(() => command("rename-peer ada zoe"), () => connect_peer(name, token)),
    )
    expect reply == "ok"
    if opening != "error denied\n" {
      expect opening == "set\nadd ::1/128\nend 1\n" and send(name, "ack 1\n") == ""
      expect command("set-policy lab allow ::2") == "ok 1"
      expect_change(name, ["remove ::1/128", "add ::2/128"], 2)
    }
  })
}

test "a connected peer still gets its changes when a second rename can't be saved" {
  with_server(() => {
    expect command("set-policy lab allow ::1") == "ok 0"
    _ = join("ada", "lab")
    expect command("rename-peer ada eve") == "ok"
    is_full = each(true, false)
    set_disk_fault(if is_full { :full } else { :error })
    expect command("rename-peer eve zoe") == "error {if is_full { "not" } else { "maybe" }}-saved"

    set_disk_fault(:ok)
    wait(1m)
    expect command("set-policy lab allow ::2") == "ok 1"
    expect_change("ada", ["remove ::1/128", "add ::2/128"], 2)
  })
}

test "a renamed peer's connections count toward its own 16, and not those of its old name" {
  with_server(() => {
    expect command("set-policy lab allow") == "ok 0"
    token = join("ada", "lab")
    expect command("rename-peer ada zoe") == "ok"
    newcomer_token = add_peer("ada", "lab")
    for (name, own_token) in [("ada", newcomer_token), ("zoe", token)] {
      for number in 0..16 {
        expect not write_bytes("ada", "", 100ms).is_closed()
        connection = "{name}-{number}"
        connect_to(connection, 7000)
        expect send(connection, "login {name} {own_token}\nack 1\n") == "set\nend 1\n"
      }
    }

    expect write_bytes("ada", "", 100ms).is_closed()
    for oldest in ["ada-0", "zoe-0"] { expect not write_bytes(oldest, "", 100ms).is_closed() }
  })
}

// ## When memory is short

test "with memory full, an edit that adds data is refused, and one that takes access away is made" {
  with_server(() => {
    _ = join_through_groups()
    runtime.simulate_memory_shortage(true)
    since = checkpoint()
    expect command("set-policy new allow{" ::1".repeat(1_000)}") == "error not-saved"
    expect since.log_lines().count(line => line.contains(`command="set-policy new"`)) == 1

    expect_replies([
      ("set-group inner ::2", "ok 2"),
      ("set-policy lab allow @inner exclude ::2", "ok 1"),
      ("set-policy lab allow ::1/127", "error bad-range"),
      ("set-group inner{" ::1".repeat(10_001)}", "error too-many-ranges @inner"),
      ("list-policies", "ok lab office"),
    ])
    expect since.was_logged(`peers touched group="inner" peers="ada bo" operator="ann"`)
    expect since.was_logged(`peers touched policy="lab" peers="ada" operator="ann"`)
  })
}

test "with memory full, two operators who edit at once get what they would if one had gone first" {
  with_server(() => {
    _ = join_through_groups()
    runtime.simulate_memory_shortage(true)
    expect_either_order(
      "set-group inner ::2",
      "set-policy office allow ::1",
      "get-prefixes office",
      ["ok 2, ok 1, ok ::1/128", "ok 1, ok 0, ok ::1/128"],
    )
  })
}

test "with memory full, an edit that's saved is logged even if its operator or the daemon leaves" {
  with_server(() => {
    _ = join_through_groups()
    runtime.simulate_memory_shortage(true)
    since = checkpoint()
    set_disk_fault(:slow(5s))
    expect command("set-policy lab allow") == ""
    if each(true, false) { close("operator") }
    send_sigterm()

    set_disk_fault(:ok)
    start_again()
    expect command("get-prefixes lab") == "ok"
    names = ["policy", "lab", `operator="ann"`]
    expect since.log_lines().any(logged => names.all(name => logged.contains(name)))
  })
}

// ## The server against a plain model

// Generated policies name only these addresses. None is next to another, so each is its own prefix.
table Host | family: Int | address: Str | prefix: Str {
  printer  | 4           | "10.0.0.1"   | "10.0.0.1/32"
  wiki     | 4           | "10.0.0.3"   | "10.0.0.3/32"
  mail     | 6           | "fd00::1"    | "fd00::1/128"
}

type GroupName = blocked | lab | site
type ModelItem = host(Host) | group(GroupName)
type ModelItems = List<ModelItem> where it.size <= 3
data ModelPolicy { allowed: ModelItems, excluded: ModelItems }
type PolicyName = lab | office
type PeerName = ada | bo

type Action =
  | set_policy(PolicyName, ModelPolicy)
  | remove_policy(PolicyName)
  | set_group(GroupName, ModelItems)
  | remove_group(GroupName)
  | add_peer(PeerName, PolicyName)
  | move_peer(PeerName, PolicyName)
  | rename_peer(PeerName, PeerName)
  | remove_peer(PeerName)
  | reconnect(PeerName)
  | lose_power

type Actions = List<Action> where it.size <= 12

// Every peer has a connection, which is named by its token. `number` is that of its latest update.
data ModelPeer { policy: PolicyName, token: Text, number: Int = 1 }

type Model {
  policies: Map<PolicyName, ModelPolicy> = Map(),
  groups: Map<GroupName, ModelItems> = Map(),
  peers: Map<PeerName, ModelPeer> = Map(),
}

// Whether `wanted` is among the items, or in a group among them, however deep.
fn Model.includes(self, items: [ModelItem], wanted: ModelItem) -> Bool {
  items.any(
    item => item == wanted
      or (item is :group(name) and @groups.get(name) is some(inner) and @includes(inner, wanted))
  )
}

fn Model.names_unknown_group(self, items: [ModelItem]) -> Bool {
  items.any(item => item is :group(name) and not @groups.has(name))
}

fn Model.reachable(self, policy: ModelPolicy) -> List<Host> {
  Host.all.filter(
    host => @includes(policy.allowed, :host(host)) and not @includes(policy.excluded, :host(host))
  )
}

fn Model.routes(self, name: PeerName) -> List<Host> {
  peer = @peers.get(name) else return []
  @reachable(@policies[peer.policy])
}

// Each use has a space before it.
fn Model.uses_of(self, name: GroupName) -> Text {
  groups =
    GroupName.all.filter(user => @groups.get(user) is some(items) and items.has(:group(name)))
  policies = PolicyName.all.filter(
    user => @policies.get(user) is some(policy)
      and (policy.allowed + policy.excluded).has(:group(name))
  )
  (groups.map(user => " @{user.name}") + policies.map(user => " {user.name}")).join("")
}

// Each word has a space before it.
fn item_words(items: [ModelItem]) -> Text {
  words = items.map(item => match item {
    :host(host) => " {host.address}"
    :group(name) => " @{name.name}"
  })

  words.join("")
}

fn ModelPolicy.words(self) -> Text { "allow{item_words(@allowed)} exclude{item_words(@excluded)}" }

fn update_lines(before: [Host], after: [Host]) -> Text {
  var text = ""
  for family in [4, 6] {
    for (verb, set, other) in [("remove", before, after), ("add", after, before)] {
      for host in set {
        if host.family == family and not other.has(host) { text.add("{verb} {host.prefix}\n") }
      }
    }
  }

  text
}

fn Model.connect(edit self, name: PeerName) {
  whole_set = "set\n{update_lines([], @routes(name))}end 1\n"
  edit peer = @peers.get(name) else return
  connect_to(peer.token, 7000)
  expect send(peer.token, "login {name.name} {peer.token}\n") == whole_set
  expect send(peer.token, "ack 1\n") == ""
  peer.number = 1
}

fn Model.count_touched(self, before: Model) -> Int {
  PeerName.all.count(name => @routes(name) != before.routes(name))
}

// Takes the action on both the server and the model, and checks the operator's reply.
fn Model.act(edit self, action: Action) {
  before = copy self
  match action {
    :set_policy(name, policy) => {
      reply = command("set-policy {name.name} {policy.words()}")
      if @names_unknown_group(policy.allowed + policy.excluded) {
        expect reply == "error no-such-group"
      } else {
        @policies[name] = policy
        expect reply == "ok {@count_touched(before)}"
      }
    }
    :set_group(name, items) => {
      reply = command("set-group {name.name}{item_words(items)}")
      if @includes(items, :group(name)) {
        expect reply == "error loop"
      } else if @names_unknown_group(items) {
        expect reply == "error no-such-group"
      } else {
        @groups[name] = items
        expect reply == "ok {@count_touched(before)}"
      }
    }
    :remove_group(name) => {
      reply = command("remove-group {name.name}")
      if not @groups.has(name) {
        expect reply == "error no-such-group"
      } else if not @uses_of(name).is_empty() {
        expect reply == "error in-use"
      } else {
        @groups.swap_remove(name)
        expect reply == "ok"
      }
    }
    :remove_policy(name) => {
      reply = command("remove-policy {name.name}")
      if not @policies.has(name) {
        expect reply == "error no-such-policy"
      } else if @peers.any((_, peer) => peer.policy == name) {
        expect reply == "error in-use"
      } else {
        @policies.swap_remove(name)
        expect reply == "ok"
      }
    }
    :add_peer(name, policy) => {
      reply = command("add-peer {name.name} {policy.name}")
      if not @policies.has(policy) {
        expect reply == "error no-such-policy"
      } else if @peers.has(name) {
        expect reply == "error exists"
      } else {
        @peers[name] = ModelPeer { policy, token: reply.trim_prefix("ok ") }
        @connect(name)
      }
    }
    :move_peer(name, policy) => {
      reply = command("move-peer {name.name} {policy.name}")
      if not @peers.has(name) {
        expect reply == "error no-such-peer"
      } else if not @policies.has(policy) {
        expect reply == "error no-such-policy"
      } else {
        @peers[name].policy = policy
        expect reply == "ok {@count_touched(before)}"
      }
    }
    :rename_peer(name, new_name) => {
      reply = command("rename-peer {name.name} {new_name.name}")
      if not @peers.has(name) {
        expect reply == "error no-such-peer"
      } else if @peers.has(new_name) {
        expect reply == "error exists"
      } else {
        @peers[new_name] = before.peers[name]
        @peers.swap_remove(name)
        expect reply == "ok"
        expect connect_peer(name.name, @peers[new_name].token) == "error denied\n"
      }
    }
    :remove_peer(name) => {
      reply = command("remove-peer {name.name}")
      expect reply == if @peers.has(name) { "ok" } else { "error no-such-peer" }
      @peers.swap_remove(name)
    }
    :reconnect(name) => @connect(name)
    :lose_power => {
      power_loss()
      start_again()
      for name in PeerName.all { @connect(name) }
    }
  }
}

// Checks all that was pushed to the peers that were connected before an action, and acknowledges
// it.
fn Model.check_pushes(edit self, before: Model) {
  for old_name, was in before.peers {
    name = PeerName.all.first_where(candidate => @peers.get(candidate)?.token == was.token)
    lines = update_lines(before.routes(old_name), name.map(found => @routes(found)) else [])
    goodbye = if name is none { "error denied\n" } else { "" }
    if lines.is_empty() {
      expect receive(was.token) == goodbye
      continue
    }

    number = was.number + 1
    expect receive(was.token) == "change\n{lines}end {number}\n"
    expect send(was.token, "ack {number}\n") == goodbye
    if name is some(found) { @peers[found].number = number }
  }
}

fn Model.check_saved(self) {
  for name in PolicyName.all {
    expected = @policies.get(name).map(policy => "ok {policy.words()}") else "error no-such-policy"
    expect command("get-policy {name.name}") == expected
    if @policies.get(name) is some(policy) {
      prefixes = @reachable(policy).map(host => " {host.prefix}")
      expect command("get-prefixes {name.name}") == "ok{prefixes.join("")}"
    }
  }

  names = GroupName.all.filter(name => @groups.has(name)).map(name => " {name.name}")
  expect command("list-groups") == "ok{names.join("")}"
  for name, items in @groups {
    expect command("get-group {name.name}") == "ok{item_words(items)}"
    expect command("get-uses {name.name}") == "ok{@uses_of(name)}"
  }

  listed = PeerName.all.filter_map(name => " {name.name}={(try @peers.get(name)).policy.name}")
  expect command("list-peers") == "ok{listed.join("")}"
}

test "every reply and every push is what a plain model gives, across power failures" (
  first: ModelPolicy,
  actions: Actions,
) {
  with_server(() => {
    var model = Model {}
    opening: List<Action> = [
      :set_group(:lab, [:host(:printer)]),
      :set_group(:site, [:group(:lab), :host(:mail)]),
      :set_group(:blocked, []),
      :set_policy(:lab, first),
      :add_peer(:ada, :lab),
    ]
    for action in opening + actions {
      before = copy model
      model.act(action)
      model.check_pushes(before)
      model.check_saved()
    }
  })
}
