# Notes

## Open questions about the spec
- **May peers share a policy?** The spec gives "each peer a policy", but a change to one affects "peers". So policies have names, each peer has exactly one, and any number of peers may have the same one.
- **Who may connect?** The spec doesn't say. Operators and peers both sign in with a token. Nothing is encrypted, so the ports belong on a network that is already private.
- **Is `::ffff:10.0.0.1` the same address as `10.0.0.1`?** Here it isn't. The two families are kept apart, so excluding one doesn't exclude the other.

## Rules that must always hold
1. My routes cover every address that my policy allows and doesn't exclude, and no other address.
2. I get as few prefixes as possible. No two overlap, and no two could be merged into one.
3. When I apply a pushed change to the set that I have, I get the newly computed set.
4. If my set didn't change, I'm sent nothing.
5. When I reconnect I get my whole current set, whatever I missed.
6. Only an operator can change a policy, and a peer is only sent its own set.
7. A change that an operator was told is done survives a crash.
8. Every peer's policy exists.

## Other rules
- A prefix with bits set after its length, such as `10.0.0.1/8`, is refused and not rounded down. So is a range that runs backward or mixes the families.
- A policy may allow nothing. Its peers get an empty set.
- `set-policy` replaces the whole policy, so of two operators who edit one at once, the later one wins.
- `get-policy` gives the ranges in the order that they were set, each as an address or a prefix if it is one.
- An update lists IPv4 before IPv6, and within a family its removals before its additions, each in address order.
- A peer may have 16 connections at once, and each is kept up to date by itself. One more resets its oldest.
- A peer's token can't be changed. Remove the peer and add it again, which also ends the old token's connections.
- A client has 10 seconds to begin signing in. An operator who is silent for 10 minutes is disconnected, but a peer may be silent for good. No heartbeats are sent.
- A connection is closed after a failed login, an unknown command, a line that's too long (1 MiB from an operator), or any line from a peer but the `ack` that's due.
- If standard error is a pipe or a socket and its reader falls 1 MB behind, log lines are dropped, and one line says how many. A change that touches many thousands of peers can do that, so log to a file to keep every name.
