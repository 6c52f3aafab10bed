# Notes

## Open questions about the spec
- **May peers share a policy?** The spec gives "each peer a policy", but a change to one affects "peers". So policies have names, each peer has exactly one, and any number of peers may have the same one.
- **Who may connect?** The spec doesn't say. Operators and peers both sign in with a token. Nothing is encrypted, so the ports belong on a network that is already private.
- **Is `::ffff:10.0.0.1` the same address as `10.0.0.1`?** Here it isn't. The two families are kept apart, so excluding one doesn't exclude the other.
- **How many connections may one peer have?** Here 16, so that one peer can't shut out the rest. More clients than that on one token would keep displacing each other.
- **Must the log be complete?** Here the daemon never waits for it. If standard error is a pipe or a socket whose reader falls 1 MB behind, lines are dropped, even those of later changes, and one line says how many. A change that touches 100,000 peers logs 7 MB. A crash can also come between a save and its line. For a complete record, the changes would have to be saved with the policies.
- **Must it always be possible to take access away?** Here it isn't. When memory is full, an edit that makes a policy larger is refused with `not-saved`, even if it only adds an exclusion, though removing a peer or a policy works. When the disk takes no writes, every edit is refused. The alternative is to withdraw routes without saving that, which a restart would undo.

## Rules that must always hold
1. My routes cover every address that my policy allows and doesn't exclude, and no other address.
2. I get as few prefixes as possible. No two overlap, and no two could be merged into one.
3. When I apply a pushed change to the set that I have, I get the newly computed set.
4. If my set didn't change, I'm sent nothing.
5. When I reconnect I get my whole current set, whatever I missed.
6. Only an operator can change a policy, and a peer is only sent its own set.
7. A change that an operator was told is done survives a crash.
8. Every peer's policy exists.
9. Another peer can't keep me from connecting or from getting my changes, by holding connections open or by not reading.
10. Policies that fitted in memory when they were set still fit after a restart.

## Other rules
- A prefix with bits set after its length, such as `10.0.0.1/8`, is refused and not rounded down. So is a range that runs backward or mixes the families.
- A policy may allow nothing. Its peers get an empty set.
- `set-policy` replaces the whole policy, so of two operators who edit one at once, the later one wins.
- `get-policy` gives the ranges in the order that they were set, each as an address or a prefix if it is one.
- An update lists IPv4 before IPv6, and within a family its removals before its additions, each in address order.
- A peer may have 16 connections at once, and each is kept up to date by itself. One more resets its oldest.
- A peer's token can't be changed. Remove the peer and add it again, which also ends the old token's connections.
- A client has 10 seconds to begin signing in. An operator who is silent for 10 minutes is disconnected, but a peer may be silent for good. No heartbeats are sent.
- A connection is closed after a failed login, an unknown command, a line that's too long (1 MiB from an operator), or any line from a peer but the `ack` that's due.
- An operator may send commands without waiting, and gets each reply before the next command runs.
- When memory is nearly full, an operator's connection may be reset with no reply to a command.
- A change that can't be confirmed is logged with its command and names, but not the peers that it may have touched.
