# Notes

## Open questions about the spec
- **May peers share a policy?** The spec gives "each peer a policy", but a change to one affects "peers". So policies have names, each peer has exactly one, and any number of peers may have the same one.
- **Who may connect?** The spec doesn't say. Operators and peers both sign in with a token. Nothing is encrypted, so the ports belong on a network that is already private.
- **Is `::ffff:10.0.0.1` the same address as `10.0.0.1`?** Here it isn't. The two families are kept apart, so excluding one doesn't exclude the other.

## Rules that must always hold
1. My routes cover every address that my policy allows and doesn't exclude, and no other address.
2. I get as few prefixes as possible. No two overlap, and no two could be merged into one.
3. When I apply a pushed change to the set that I have, I get the newly computed set.
4. If my set didn't change, I'm sent nothing.
5. When I reconnect I get my whole current set, whatever I missed.
6. Only an operator can change a policy, and a peer is only sent its own set.
7. A change that an operator was told is done survives a crash.
