# Tunnel Prefix Pusher

This daemon keeps the routes of a private tunnel network up to date. An operator gives each peer a policy, which lists the IPv4 and IPv6 address ranges that the peer may reach, and those that it must not. Tunnel clients can only install prefixes, so the daemon works out the smallest set of prefixes that covers exactly the right addresses, and pushes it to the peer. When the policy changes, the peer is sent only the prefixes to add and remove.

Each peer has exactly one policy, and any number of peers may share it. Policies can also share named groups of ranges. Policies, groups and peers are saved on disk.

## A first example

Paste each of these blocks into the same bash shell, in the project's folder. The first builds the daemon, and starts it with one operator, ann. It prints its two addresses, and keeps its data in the folder `data`, which shouldn't exist yet.

```bash
stet build
TOKEN=$(head -c 16 /dev/urandom | od -An -tx1 | tr -d ' \n')
OPERATOR_TOKENS=ann:$TOKEN tmp/main --operators 127.0.0.1:7001 --peers 127.0.0.1:7000 --data data 2>daemon.log &
sleep 1
```

Ann connects and signs in. She creates the policy `lab`, and adds a peer called ada, whose token is in the reply. The comments show what's printed.

```bash
exec 3<>/dev/tcp/127.0.0.1/7001
ask() { echo "$*" >&3; head -n 1 <&3; }
ask login "$TOKEN"                             # ok
ask set-policy lab allow 10.0.0.0/8 fd00::/8   # ok 0
ADA_TOKEN=$(ask add-peer ada lab | cut -d ' ' -f 2)
```

Ada connects, reads her whole set, and acknowledges it.

```bash
exec 4<>/dev/tcp/127.0.0.1/7000
echo "login ada $ADA_TOKEN" >&4
sed '/^end/q' <&4
# set
# add 10.0.0.0/8
# add fd00::/8
# end 1
echo "ack 1" >&4
```

Ann excludes a range, and is told that this changed the routes of one peer. Ada is sent just the difference.

```bash
ask set-policy lab allow 10.0.0.0/8 fd00::/8 exclude 10.64.0.0/10   # ok 1
sed '/^end/q' <&4
# change
# remove 10.0.0.0/8
# add 10.0.0.0/10
# add 10.128.0.0/9
# end 2
echo "ack 2" >&4
```

When you've finished, `kill $!` stops the daemon.

## Operators

After `login TOKEN`, each command gets one line: `ok` and any result, or `error` and a reason such as `bad-range`. A change is on disk before its `ok`, and before any peer hears of it. After an error nothing has changed, unless the reason is `maybe-saved`. Operators who edit at the same time get what they would if one had gone first.

| Command | Result |
|-|-|
| `set-policy NAME allow ITEM… [exclude ITEM…]` | Creates or replaces a policy. Gives the number of peers whose prefixes changed, connected or not |
| `get-policy NAME` | Its items, with each `@NAME` where it was written |
| `get-prefixes NAME` | Its prefixes |
| `remove-policy NAME` | Refused while a peer has it |
| `add-peer NAME POLICY` | The peer's token, which is shown only this once |
| `move-peer NAME POLICY` | 1 if the peer's prefixes changed, and otherwise 0 |
| `rename-peer OLD NEW` | Changes only the name, so the peer keeps its token, its policy and its connections. OLD is free at once. Refused if a peer is called NEW |
| `remove-peer NAME` | If the peer is connected, its routes are withdrawn and it's disconnected, within a minute however slowly it reads |
| `set-group NAME ITEM…` | Creates or replaces a group. Gives the number of peers whose prefixes changed, connected or not |
| `get-group NAME` | Its items |
| `get-uses NAME` | What names the group directly: groups, as `@NAME`, and then policies |
| `remove-group NAME` | Refused while a policy or a group names it |
| `list-policies`, `list-groups`, `list-peers` | All the names as of one moment, with each peer as `NAME=POLICY` |

An item is a range, or `@NAME` for a group. A range is an address, a prefix such as `10.0.0.0/8`, or two addresses such as `10.0.0.5-10.0.1.9`, with both ends included. Ranges may overlap, and an exclusion always wins. A name is 1 to 64 of `a-z`, `0-9`, `-`, `_` and `.`.

A policy or a group may have 10,000 ranges, where `@NAME` counts one plus that group's own count, each time that it's written. A policy may come to 100,000 prefixes. There may be 100,000 policies, and as many groups and peers.

## Groups

A group names a list of items once, and `@NAME` stands for whatever it holds at the time. Here one command shuts a subnet off for everyone. It goes on from the first example, with the daemon still running.

```bash
ask set-group blocked                                     # ok 0
ask set-policy staff allow 10.0.0.0/23 exclude @blocked   # ok 0
ask set-policy guest allow 10.0.1.0/24 exclude @blocked   # ok 0
ask move-peer ada staff                                   # ok 1
ask set-group blocked 10.0.1.0/24                         # ok 1
ask get-prefixes staff                                    # ok 10.0.0.0/24
ask get-prefixes guest                                    # ok
ask get-uses blocked                                      # ok guest staff
```

- A group may be empty, mix the families, name other groups, and share its name with a policy. Naming one that doesn't exist gets `error no-such-group`, and one that would contain itself gets `error loop`.
- An edit reaches every policy that depends on the group, or none, even across a crash. Each affected peer gets one update, straight from its old set to its new one.
- If an edit would take a group or a policy over a limit, the reply names one of them, as in `error too-many-ranges @lab` or `error too-many-prefixes staff`.
- An edit whose results don't fit in memory gets `error not-saved`. Until it's saved, it needs room beside the old results for 24 bytes a prefix, and 160 for each run of consecutive addresses, in every policy that it changes.
- An edit takes about a second for every 10 million ranges that its policies count, or three if their groups are nested thousands deep, and another for every 10 million prefixes that they come to. Other edits wait for it, but peers and queries don't.

## Peers

A peer sends `login NAME TOKEN`, and from then on only acknowledges updates.

- The first update begins with `set`, and replaces all of the peer's routes. Each later one begins with `change`, and edits them.
- An update ends with `end N`. The peer applies it only then, as a whole, and sends `ack N` within 30 seconds. N counts from 1 on each connection.
- Nothing more is sent until that `ack`. Edits made meanwhile come as one change.
- A peer that can't apply an update reconnects, and gets its whole set. One that doesn't acknowledge is sent `error no-ack` and disconnected, so that it does the same.
- A slow peer gets its whole update, unless it has been removed or memory is short. If it's partway through an update to or from a version of its policy that has been replaced, its connection may then be reset. It reconnects, and gets its whole current set.
- `error denied` means that there's no such peer or the token is wrong, and the peer should drop its routes. After any other error or disconnection, it keeps them and reconnects.
- A peer that's renamed stays connected and isn't told. It goes on getting its own changes, whoever takes its old name. Its next login has to give the new name, since the old one gets `error denied`.

## Running it

`OPERATOR_TOKENS` has a `NAME:TOKEN` pair for each operator, with commas between them. Both ports speak lines of text over TCP, with no encryption, so keep them on a private network. The log goes to standard error, and has each change, who made it, and the policies and peers that it touched. Send it to a file, since a slow pipe can lose lines.

SIGTERM stops the daemon with exit code 0. It exits with 2 for a bad setting, 3 if another daemon is using its data, 4 if the data is damaged, and 1 for any other failure, such as a port that's taken.

**Memory.** The daemon's memory is `STET_MEMORY` if that's set, as in `STET_MEMORY=1G`, and otherwise its container's or the machine's. A connection takes about 25 KB. A prefix takes 24 bytes, however many peers have its policy, and a renamed peer takes about 120 more until the next restart.

Once three quarters of memory is in use, it's full, and edits that need more get `error not-saved`. An operator can still list and read everything, and remove things. They can also replace a policy or a group with one whose results are no larger, as long as the new results fit in a sixteenth of memory. With 64M, that's about 6,000 small policies or one of the largest. A group edit that changes more than that gets `error not-saved`, even if it shrinks them all.

**Connections.** Peers may have the smaller of these two numbers of connections, and any more get `error full`. Once three quarters of them are taken, one public address may only have half.

- There's room for 4 for each MB of memory, however little is in use. So 128M has room for 512, and 6,000 need 1500M.
- There's room for three eighths of the open files that `ulimit -Hn` allows, less 32. So 20,000 files have room for 7,468.

**Copying the data.** Stop the daemon with SIGTERM, wait for it to exit, copy the whole folder, and compare the copy with `diff -r`. Don't copy it while the daemon runs. A data file that was cut short after a crash, as by a bad copy, looks like an unfinished write. So the daemon may start on an earlier state with little or no warning, and that can bring back a removed peer or lose an exclusion.

## What's proved

`stet prove` checks these for every input, and `stet prove --list-claims` gives their exact terms. The proofs assume that memory and time don't run out. They trust Stet's libraries to read addresses, check operators' tokens, pass commands between tasks, store data and send bytes.

- **The prefixes are exact.** They cover just the addresses that are allowed and not excluded. No two overlap, no two could be merged, and no smaller set would do.
- **Ranges mean what they say.** A range is accepted exactly when it's well formed, and ranges and prefixes are read and written as the addresses that they name. Each word of an accepted `set-policy` lands on its own side of `exclude`. Putting a long line together from its pieces is only tested.
- **Groups are never out of date.** After any command, a policy reaches just what it would with its groups written out in full. Every peer's policy exists, every group that's named exists, and no group contains itself.
- **Only operators edit.** No command runs until an operator's token has been accepted. An edit only succeeds once the store has confirmed it, and changes just what it names. A group edit may also change the prefixes of policies that name groups.
- **A peer only gets its own routes.** A login needs the peer's current name and its token. A renamed peer keeps its token, its policy and its connections, as long as peers' random tokens differ. Making and hashing tokens is only tested.
- **Updates are right.** The first is the whole set. Each later one is never empty, and takes the peer from the set that it last acknowledged to its policy as the connection last looked it up, or to no routes if it has been removed.
- **Routes aren't dropped by mistake.** A peer is only told `denied` if its login is wrong, or if it has been removed and has acknowledged that it has no routes.

## What's only tested

Everything else is only tested, by `stet test --scripts`. The tests in src/ run the daemon on a simulated network and disk, and compare it with a plain model. The scripts in test/ run the built daemon at its limits, and compare its prefixes with Python's `ipaddress`. They check that:

- A good command is read and carried out, and gets the right reply and the right lines in the log.
- Every change does arrive, and a peer catches up after it's slow, drops an update or reconnects.
- A confirmed change survives a crash, a power failure or a full disk, and a group edit or a rename is then whole or absent.
- Operators who edit at the same time get what they would if one had gone first.
- A peer that leaks connections or stops reading doesn't hold up other peers or edits, and a removed one is disconnected within a minute.
- A wrong token is refused, and what a peer is sent doesn't show whether another exists. How long a reply takes isn't compared.
- The limits and timeouts hold, and the daemon behaves as described when its memory is full.
