# Notes

## Open questions about the spec
- Should every group edit whose results are no larger work with memory full? It's saved whole, so it needs its new results beside the old ones, and has a sixteenth of memory for that. With 64M that's about 6,000 small policies, or one of the largest. A larger edit gets `not-saved`. Peers that connect once memory is full take from that room, so with 128M or less they can leave too little to replace one of the largest policies.
- Is a change "out of date" if it leads to the current set, but from a version that has been replaced? It's taken to be, as a last resort, since rule 16 couldn't hold otherwise.

## Rules that must always hold
1. My routes cover every address that my policy allows and doesn't exclude, and no other address.
2. I get as few prefixes as possible. No two overlap, and no two could be merged into one.
3. When I apply a pushed change to the set that I have, I get the newly computed set.
4. If my set didn't change, I'm sent nothing.
5. When I reconnect I get my whole current set, whatever I missed.
6. Only an operator can change a policy or a group, and a peer is only sent its own set.
7. A change that an operator was told is done survives a crash.
8. Every peer's policy exists.
9. Another peer can't keep me from connecting or from getting my changes, by holding connections open or by not reading. That doesn't cover floods, such as a client that keeps reopening hundreds of refused connections, which are a firewall's job.
10. Policies and groups that fitted in memory when they were set still fit after a restart.
11. My routes are exactly those that my policy would give with every group written out in full, as the groups are now.
12. A group edit happens everywhere or nowhere, and I'm never sent a set from partway through it.
13. Every group that's named exists, and no group contains itself.
14. When I'm renamed, I keep my token and my policy.
15. A rename happens whole or not at all, even across a crash, so I always have exactly one of the two names.
16. Peers that stop reading never keep an operator from changing another peer's routes.
17. However full memory is, every change that's saved is in the log, unless the daemon crashes or the log's reader falls behind.
18. If I'm cut off partway through an update, I get my whole current set when I reconnect, or `error denied` if I was removed.

## Other rules
- Each peer has exactly one policy, and any number of peers may share it.
- Operators and peers sign in with tokens, which travel unencrypted.
- `::ffff:10.0.0.1` is an IPv6 address. The two families are kept apart, so excluding it doesn't exclude `10.0.0.1`.
- The daemon never waits for its log. If standard error is a pipe or a socket whose reader falls 1 MB behind, lines are dropped, even those of later changes, and one line says how many. A crash can also come between a save and its line.
- An edit that can't be saved is refused, even if it takes access away. When memory is full, that's any edit that needs more. But one may need up to about 2 KB more if it moves a peer, or changes peers' routes without adding to the number of prefixes, until about 77% of memory is in use. When the disk takes no writes, it's every edit.
- A prefix with bits set after its length, such as `10.0.0.1/8`, is refused and not rounded down. So is a range that runs backward or mixes the families.
- A policy may allow nothing. Its peers get an empty set.
- `set-policy` replaces the whole policy, so of two operators who edit one at once, the later one wins.
- `get-policy` and `get-group` give the items in the order that they were set, with each range as an address or a prefix if it is one.
- If `set-group` has several faults, a malformed word is reported first, then `loop`, `no-such-group`, a limit on ranges or prefixes, and `full`.
- If `set-group` would take several things over a limit, the reply names a group before a policy, and the edited group before any other.
- While a group edit is worked out and saved, peers and queries are served from the state before it. A shutdown that can't wait for it refuses it with `not-saved`. But if memory is within 12 MB of full, or the edit didn't fit at the first try, the daemon finishes it before exiting.
- An update lists IPv4 before IPv6, and within a family its removals before its additions, each in address order.
- A peer may have 16 connections at once, whichever names it signed in with, and each is kept up to date by itself. One more resets its oldest.
- A peer that's renamed while it's connected stays connected, is sent nothing, and goes on getting its own changes, whoever takes its old name. The log's lines about a connection keep the name that it signed in with.
- If `rename-peer` has several faults, `bad-arguments` is reported first, then `bad-name`, `no-such-peer` and `exists`.
- A peer's token can't be changed. Remove the peer and add it again, which also ends the old token's connections.
- A client has 10 seconds to begin signing in. An operator who is silent for 10 minutes is disconnected, but a peer may be silent for good. No heartbeats are sent.
- A connection is closed after a failed login, an unknown command, a line that's too long (1 MiB from an operator), or any line from a peer but the `ack` that's due.
- An operator may send commands without waiting, and gets each reply before the next command runs.
- When memory is nearly full, an operator's connection may be reset with no reply to a command, but only if that changed nothing or is in the log.
- Once memory is within 12 MB of full, edits are saved one at a time, and don't share syncs.
- A list keeps the state that it began with in memory until it has been read, so until then a removal may free nothing.
- Peers that are partway through an update to a replaced version are cut off by any edit once 70% of memory is in use, or by one that doesn't fit. If it still doesn't fit, so are those whose change only starts from one, unless it's an addition that would be refused anyway. A peer is never cut off for versions that take under 4 KB.
- A removed peer's connections have about 33 seconds to finish their updates, and are then reset. So is one that ends with output unread.
- The log has a `peer disconnected` line for each connection that's cut off, whose reason is `out-of-date` or `removed`.
- A change that can't be confirmed is logged with its command and names, but not the policies or peers that it may have touched.
