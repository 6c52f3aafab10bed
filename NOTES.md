# Notes

## Rules that must always hold
1. My routes cover every address that my policy allows and doesn't exclude, and no other. A group counts as if it were written out in full, as it is now.
2. I get as few prefixes as possible. No two overlap, and no two could be merged into one.
3. When I apply a pushed change to the set that I have, I get the newly computed set. If my set didn't change, I'm sent nothing.
4. When I reconnect I get my whole current set, or `error denied` if I was removed. That holds whatever I missed, even if I was cut off partway through an update.
5. Only an operator can change a policy or a group, and a peer is only sent its own set.
6. A change that an operator was told is done survives a crash.
7. A group edit happens everywhere or nowhere, and I'm never sent a set from partway through it.
8. When I'm renamed, I keep my token and my policy. Even across a crash, I have exactly one of the two names.
9. Every peer's policy exists, every group that's named exists, and no group contains itself.
10. Other peers that hold connections open or stop reading can't keep me from connecting or from getting my changes, or keep an operator from changing my routes. That doesn't cover floods, such as a client that keeps reopening hundreds of refused connections, which are a firewall's job.
11. Policies and groups that fitted in memory when they were set still fit after a restart.
12. However full memory is, every change that's saved is in the log, unless the daemon crashes or the log's reader falls behind.

## Other rules

### Ranges and commands
- `::ffff:10.0.0.1` is an IPv6 address. The two families are kept apart, so excluding it doesn't exclude `10.0.0.1`.
- A prefix with bits set after its length, such as `10.0.0.1/8`, is refused and not rounded down. So is a range that runs backward or mixes the families.
- A policy may allow nothing. Its peers get an empty set.
- `get-policy` and `get-group` give the items in the order that they were set, with each range as an address or a prefix if it is one.
- If `set-group` has several faults, a malformed word is reported first, then `loop`, `no-such-group`, a limit on ranges or prefixes, and `full`. Of several things that would be over a limit, the reply names a group before a policy, and the edited group before any other.
- If `set-policy` has more than 10,000 items, it gets `too-many-ranges` whatever else is wrong with them.
- If `rename-peer` has several faults, `bad-arguments` is reported first, then `bad-name`, `no-such-peer` and `exists`.
- A peer's token can't be changed. Remove the peer and add it again, which also ends the old token's connections.

### Connections
- A client has 10 seconds to begin signing in. An operator who is silent for 10 minutes is disconnected, but a peer may be silent for good. No heartbeats are sent.
- A connection is closed after a failed login, an unknown command, a line that's too long (1 MiB from an operator), or any line from a peer but the `ack` that's due.
- An operator may send commands without waiting, and gets each reply before the next command runs.
- An update lists IPv4 before IPv6, and within a family its removals before its additions, each in address order.
- A peer may have 16 connections at once, whichever names it signed in with, and each is kept up to date by itself. One more resets its oldest.
- A removed peer's connections have about 33 seconds to finish their updates, and are then reset. So is one that ends with output unread.

### Saving, and when memory is short
- An edit that can't be saved is refused, even if it takes access away. When the disk takes no writes, that's every edit. When memory is full, it's any edit that needs more. But one may need up to about 2 KB more if it moves a peer, or changes peers' routes without adding to the number of prefixes, until about 77% of memory is in use.
- Peers that connect once memory is full take from the sixteenth of it that an edit may use. So with 128M or less, they can leave too little to replace one of the largest policies.
- While a group edit is worked out and saved, peers and queries are served from the state before it. A shutdown that can't wait for it refuses it with `not-saved`, unless it didn't fit at the first try, in which case the daemon finishes it before exiting.
- Once memory is within 12 MB of full, edits are saved one at a time and don't share syncs, and a shutdown waits for a group edit.
- When memory is nearly full, an operator's connection may be reset with no reply to a command, but only if that changed nothing or is in the log.
- A list keeps the state that it began with in memory until it has been read, so until then a removal may free nothing.
- Peers that are partway through an update to a replaced version are cut off by any edit once 70% of memory is in use, or by one that doesn't fit. If it still doesn't fit, so are those whose change only starts from one, unless it's an addition that would be refused anyway. A peer is never cut off for versions that take under 4 KB.

### The log
- The daemon never waits for its log. If standard error is a pipe or a socket whose reader falls 1 MB behind, lines are dropped, even those of later changes, and one line says how many. A crash can also come between a save and its line.
- A change that can't be confirmed is logged with its command and names, but not the policies or peers that it may have touched.
- Each connection that's cut off has a `peer disconnected` line, whose reason is `out-of-date` or `removed`.
- The lines about a connection keep the name that it signed in with, even if its peer has been renamed.
