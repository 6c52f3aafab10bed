# Tunnel Prefix Pusher

A daemon that pushes each tunnel peer the smallest set of prefixes that covers its allowed address ranges, minus its excluded ones, in IPv4 and IPv6. When an operator changes a policy, the peers that have it are sent only the prefixes to add and remove. Each peer has exactly one policy, and any number of peers may share it. Policies can share named groups of ranges. Policies, groups and peers are saved on disk.

## Running it

    stet build
    export TOKEN=$(head -c 16 /dev/urandom | od -An -tx1 | tr -d ' \n')
    OPERATOR_TOKENS=ann:$TOKEN tmp/main --operators 127.0.0.1:7001 --peers 127.0.0.1:7000 --data data

`OPERATOR_TOKENS` has a `NAME:TOKEN` pair for each operator, with commas between them. Both ports speak lines of text over TCP, with no encryption, so keep them on a private network. The log goes to standard error, and has each change, who made it, and the policies and peers that it touched. Send it to a file, since a slow pipe can lose lines.

The daemon's memory is `STET_MEMORY` if that's set, as in `STET_MEMORY=1G`, and otherwise its container's or the machine's. Peers may have the smaller of these two numbers of connections, and any more get `error full`:

- 4 for each MB of memory, however little is in use. So 128M has room for 512, and 6,000 need 1500M.
- Three eighths of the open files that `ulimit -Hn` allows, less 32. So 20,000 files have room for 7,468.

Once three quarters of those are taken, one public address may only have half. A connection really takes about 25 KB, a prefix takes 24 bytes of memory, however many peers have its policy, and a renamed peer takes about 120 more until the next restart. Once three quarters of memory is in use, it's full, and edits that need more get `error not-saved`. An operator can still list and read everything, remove things, and replace a policy or a group with one whose results are no larger, as long as the new results fit in a sixteenth of memory. With 64M that's about 6,000 small policies, or one of the largest, so an edit to a group that changes more gets `error not-saved` even if it shrinks them.

To copy the data, stop the daemon with SIGTERM, wait for it to exit, copy the whole folder, and compare the copy with `diff -r`. Don't copy it while the daemon runs. A data file that was cut short after a crash, as by a bad copy, looks like an unfinished write. So the daemon may start on an earlier state with little or no warning, and that can bring back a removed peer or lose an exclusion.

Here an operator and then a peer connect. `>` is what they send, and `<` is what they get.

    operator > login TOKEN
    operator < ok
    operator > set-policy lab allow 10.0.0.0/8 fd00::/8
    operator < ok 0
    operator > add-peer ada lab
    operator < ok PEER_TOKEN
    peer     > login ada PEER_TOKEN
    peer     < set
    peer     < add 10.0.0.0/8
    peer     < add fd00::/8
    peer     < end 1
    peer     > ack 1
    operator > set-policy lab allow 10.0.0.0/8 fd00::/8 exclude 10.64.0.0/10
    operator < ok 1
    peer     < change
    peer     < remove 10.0.0.0/8
    peer     < add 10.0.0.0/10
    peer     < add 10.128.0.0/9
    peer     < end 2
    peer     > ack 2

## Operators

After `login TOKEN`, each command gets one line: `ok` and any result, or `error` and a reason such as `bad-range`. A change is on disk before its `ok`, and before any peer hears of it. After an error nothing has changed, unless the reason is `maybe-saved`.

| Command | Result |
|-|-|
| `set-policy NAME allow ITEM… [exclude ITEM…]` | Creates or replaces a policy. Gives the number of peers whose prefixes changed, connected or not |
| `get-policy NAME` | Its items, with each `@NAME` where it was written |
| `get-prefixes NAME` | Its prefixes |
| `remove-policy NAME` | Refused while a peer has it |
| `add-peer NAME POLICY` | The peer's token, which is shown only this once |
| `move-peer NAME POLICY` | 1 if the peer's prefixes changed, and otherwise 0 |
| `rename-peer OLD NEW` | Changes only the name, so the peer keeps its token, its policy and its connections. OLD is free at once. Refused if a peer is called NEW |
| `remove-peer NAME` | If the peer is connected, its routes are withdrawn and it's disconnected, within a minute however slowly it reads |
| `set-group NAME ITEM…` | Creates or replaces a group. Gives the number of peers whose prefixes changed, connected or not |
| `get-group NAME` | Its items |
| `get-uses NAME` | What names the group directly: groups, as `@NAME`, and then policies |
| `remove-group NAME` | Refused while a policy or a group names it |
| `list-policies`, `list-groups`, `list-peers` | All the names as of one moment, with each peer as `NAME=POLICY` |

An item is a range, or `@NAME` for a group. A range is an address, a prefix such as `10.0.0.0/8`, or two addresses such as `10.0.0.5-10.0.1.9`, with both ends included. Ranges may overlap, and an exclusion always wins. A name is 1 to 64 of `a-z`, `0-9`, `-`, `_` and `.`.

A policy or a group may have 10,000 ranges, where `@NAME` counts one plus that group's own count, each time that it's written. A policy may come to 100,000 prefixes. There may be 100,000 policies, and as many groups and peers.

## Groups

A group names a list of items once, and `@NAME` stands for whatever it holds at the time. Here one command shuts a subnet off for everyone.

    operator > set-group lab 10.0.0.0/24 fd00::/64
    operator < ok 0
    operator > set-group blocked
    operator < ok 0
    operator > set-policy staff allow @lab 10.0.1.0/24 exclude @blocked
    operator < ok 0
    operator > set-policy guest allow 10.0.1.0/24 exclude @blocked
    operator < ok 0
    operator > add-peer ada staff
    operator < ok PEER_TOKEN
    operator > set-group blocked 10.0.1.0/24
    operator < ok 1
    operator > get-prefixes staff
    operator < ok 10.0.0.0/24 fd00::/64
    operator > get-prefixes guest
    operator < ok
    operator > get-uses blocked
    operator < ok guest staff

- A group may be empty, mix the families, name other groups, and share its name with a policy. Naming one that doesn't exist gets `error no-such-group`, and one that would contain itself gets `error loop`.
- An edit reaches every policy that depends on the group, or none, even across a crash. Each affected peer gets one update, straight from its old set to its new one.
- If an edit would take a group or a policy over a limit, the reply names one of them, as in `error too-many-ranges @lab` or `error too-many-prefixes staff`.
- An edit whose results don't fit in memory gets `error not-saved`. Until it's saved, it needs room beside the old results for 24 bytes a prefix, and 160 for each run of consecutive addresses, in every policy that it changes. With memory full, it may have up to a sixteenth of memory for that.
- An edit takes about a second for every 10 million ranges that its policies count, or three if their groups are nested thousands deep, and another for every 10 million prefixes that they come to. Other edits wait for it, but peers and queries don't.

## Peers

A peer sends `login NAME TOKEN`, and from then on only acknowledges updates.

- The first update begins with `set`, and replaces all of the peer's routes. Each later one begins with `change`, and edits them.
- An update ends with `end N`. The peer applies it only then, as a whole, and sends `ack N` within 30 seconds. N counts from 1 on each connection.
- Nothing more is sent until that `ack`. Edits made meanwhile come as one change.
- A peer that can't apply an update reconnects, and gets its whole set. One that doesn't acknowledge is sent `error no-ack` and disconnected, so that it does the same.
- A slow peer gets its whole update, unless it has been removed or memory is short. If it's partway through an update to or from a version of its policy that has been replaced, its connection may then be reset. It reconnects, and gets its whole current set.
- `error denied` means that there's no such peer or the token is wrong, and the peer should drop its routes. After any other error or disconnection, it keeps them and reconnects.
- A peer that's renamed stays connected and isn't told. It goes on getting its own changes, whoever takes its old name. Its next login has to give the new name, since the old one gets `error denied`.

## What's proved

The proofs assume that memory and time don't run out. That a good command is carried out, and that each update is sent and arrives, is only tested.

**The prefixes,** for every policy, in both families:

- They cover exactly the addresses that are allowed and not excluded.
- No two of them overlap, no two could be merged, and no set of fewer prefixes covers the same addresses.
- The change that's worked out between two sets turns the first into the second, and names no prefix that's in both.
- The comparison that decides whether to send anything finds two policies the same exactly when they reach the same addresses.

**Reading and writing addresses.** What a text means is taken from Stet's `addr` library, and is tested against Python's `ipaddress`.

- A range is accepted exactly when it's well formed, and is read as just the addresses that it names.
- Each word of an accepted `set-policy` becomes its own range or group, on its own side of `exclude`. That a well-formed command is accepted, that a long line is put together from its pieces, and how the other commands are read, is only tested.
- A prefix is written with its own address and length, and a range is written as a text that means the same addresses.

**The saved policies, groups and peers.** These proofs take the store's word for how its tables work, and that it discards a change that fails.

- A peer's name and token give its own policy, and no other token gives any. Tokens are compared by their hashes, and making and hashing them is only tested.
- An edit changes just the policy, group or peer that it names. A group edit may also change the prefixes of policies that name groups.
- Setting a policy or a group, or moving a peer, finds just the peers whose addresses changed, each once. Setting a group finds the policies too. Counting them for the reply, and writing them to the log, is only tested.
- A rename gives the peer's token and policy to the new name, and leaves no peer with the old one.
- A renamed peer keeps its connections. Renaming or removing a peer doesn't affect another's connections, as long as their random tokens differ.
- The saved state refuses an edit only for a missing or taken name, a policy or group in use, or a full table, and is then unchanged. It refuses a rename exactly when the old name is missing or the new one is taken. Other refusals are only tested: a malformed or oversized command, a failed save, and any refusal of `set-group` or of a policy that names groups.
- After any command, a policy that names groups reaches just the addresses that it would with every group written out in full, as the groups then are. So no saved state is partway through a group edit.
- After any command, every group that's named exists, and no group contains itself. No group, and no policy that names one, counts more than 10,000 ranges.
- After any command, every peer's policy exists. That's also checked at run time, on every change.
- A policy's ranges come back from Stet's binary format in the same order, and give the same prefixes. The trip through the disk is only tested, and so is the format of everything else that's saved.

**An operator's connection.** Stet's server library is trusted to check the token, to pass a command between tasks unchanged, and to sync a change before it says so.

- No command runs until an operator's token has been accepted, and nothing but a command edits a policy, a group or a peer.
- A command that edits only succeeds once the store has confirmed its edit, which has the command's own names and items. Turning that into `ok` or `error` is only tested.
- No reply is held back while a later command runs.

**A peer's connection,** up to the bytes that are handed to the socket library:

- A login has to give a peer's current name and its token.
- Each update leads to the peer's own policy, whatever the peer is called by then, or to no routes if it has been removed. That's as of when the connection last looked it up, so a slow peer may still be getting an update that's out of date.
- The first update is the whole set. Each later one is the change from the set that the peer last acknowledged, and is never empty.
- An update has exactly the lines for those prefixes, in order, and ends with the next number. Only the `ack` of that number lets the connection go on.
- Apart from updates, a peer is only sent an error's fixed word. For a wrong name or token that's `denied`, or `try-later` if it's throttled, whether or not the name exists. The words for a full daemon and an overlong line are sent outside this proof.
- A peer is only told `denied` if its login line is malformed, its name and token don't work when it signs in, or it's removed while it's connected. In that last case it has first acknowledged that it has no routes.
- A connection only waits for the next edit once the peer has acknowledged the addresses that were last looked up for it. That the next edit wakes it is only tested.

## What's only tested

- Delivery: that every change does arrive, and that a peer catches up after it drops an update, is slow, or reconnects in the middle of one. Replies and pushes are compared with a plain model of the whole server.
- That a peer or a stranger is sent the same whether or not another peer and its policy exist. How long a reply takes isn't compared.
- The replies to operators, the log, the timeouts, and the limits on lines, ranges and prefixes.
- That a confirmed change survives a crash, a power failure or a full disk, and that a group edit or a rename is then whole or absent.
- That two operators who edit groups, policies or peers at once get what they would if one had gone first.
- That a peer which leaks connections or stops reading doesn't shut out the others, and that its limit on connections follows it through a rename.
- That peers which stop reading don't block an edit, that a slow peer is only cut off when it's in the way, and that a removed peer's connections end within a minute.
- That with memory full, lists are whole and of one moment, and an edit whose results are no larger is made and logged. That an edit which is stopped partway is logged.
- The built daemon at its limits: the largest policy, one with far too many prefixes, the most connections, 100,000 policies, groups and peers, a rename of each of those peers, the deepest nesting, a group edit that doesn't fit in memory, and a restart with its memory full.
