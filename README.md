# Tunnel Prefix Pusher

A daemon that pushes each tunnel peer the smallest set of prefixes that covers its allowed address ranges, minus its excluded ones, in IPv4 and IPv6. When an operator changes a policy, the peers that have it are sent only the prefixes to add and remove. Policies and peers are saved on disk.

## Running it

    stet build
    export TOKEN=$(head -c 16 /dev/urandom | od -An -tx1 | tr -d ' \n')
    OPERATOR_TOKENS=ann:$TOKEN tmp/main --operators 127.0.0.1:7001 --peers 127.0.0.1:7000 --data data

`OPERATOR_TOKENS` has a `NAME:TOKEN` pair for each operator, with commas between them. Both ports speak lines of text over TCP, with no encryption, so keep them on a private network. The log goes to standard error, and has each change, who made it, and the peers that it touched.

Here an operator and then a peer connect. `>` is what they send, and `<` is what they get.

    operator > login TOKEN
    operator < ok
    operator > set-policy lab allow 10.0.0.0/8 fd00::/8
    operator < ok 0
    operator > add-peer ada lab
    operator < ok PEER_TOKEN
    peer     > login ada PEER_TOKEN
    peer     < set
    peer     < add 10.0.0.0/8
    peer     < add fd00::/8
    peer     < end 1
    peer     > ack 1
    operator > set-policy lab allow 10.0.0.0/8 fd00::/8 exclude 10.64.0.0/10
    operator < ok 1
    peer     < change
    peer     < remove 10.0.0.0/8
    peer     < add 10.0.0.0/10
    peer     < add 10.128.0.0/9
    peer     < end 2
    peer     > ack 2

## Operators

After `login TOKEN`, each command gets one line: `ok` and any result, or `error` and a reason such as `bad-range`. A change is on disk before its `ok`, and before any peer hears of it. After an error nothing has changed, unless the reason is `maybe-saved`.

| Command | Result |
|-|-|
| `set-policy NAME allow RANGE… [exclude RANGE…]` | Creates or replaces a policy. Gives the number of peers whose prefixes changed, connected or not |
| `get-policy NAME` | Its ranges |
| `get-prefixes NAME` | Its prefixes |
| `remove-policy NAME` | Refused while a peer has it |
| `add-peer NAME POLICY` | The peer's token, which is shown only this once |
| `move-peer NAME POLICY` | 1 if the peer's prefixes changed, and otherwise 0 |
| `remove-peer NAME` | If the peer is connected, its routes are withdrawn and it's disconnected |
| `list-policies`, `list-peers` | The names, with each peer as `NAME=POLICY` |

A range is an address, a prefix such as `10.0.0.0/8`, or two addresses such as `10.0.0.5-10.0.1.9`, with both ends included. Ranges may overlap, and an exclusion always wins. A name is 1 to 64 of `a-z`, `0-9`, `-`, `_` and `.`.

A policy may have 10,000 ranges, and come to 100,000 prefixes. There may be 100,000 policies and as many peers.

## Peers

A peer sends `login NAME TOKEN`, and from then on only acknowledges updates.

- The first update begins with `set`, and replaces all of the peer's routes. Each later one begins with `change`, and edits them.
- An update ends with `end N`. The peer applies it only then, as a whole, and sends `ack N` within 30 seconds. N counts from 1 on each connection.
- Nothing more is sent until that `ack`. Edits made meanwhile come as one change.
- A peer that can't apply an update reconnects, and gets its whole set. One that doesn't acknowledge is sent `error no-ack` and disconnected, so that it does the same.
- `error denied` means that there's no such peer or the token is wrong, and the peer should drop its routes. After any other error or disconnection, it keeps them and reconnects.

## What's proved

For every policy, in both families:

- Its prefixes cover exactly the addresses that are allowed and not excluded.
- No two of them overlap, no two could be merged, and no set of fewer prefixes covers the same addresses.
- The change that's worked out between two sets turns the first into the second, and names no prefix that's in both.
- The comparison that decides whether to send anything finds two policies the same exactly when they reach the same addresses.

## What's only tested

- Reading ranges from text and writing prefixes as text. The built daemon's pushes are compared with Python's `ipaddress`, up to the largest policy.
- Delivery: that each peer is sent its own changes and nothing else, and catches up after it drops an update, is slow, or reconnects in the middle of one.
- Signing in, the log, and that a confirmed change survives a crash, a power failure or a full disk.

That every peer's policy exists is checked at run time, on every change.
