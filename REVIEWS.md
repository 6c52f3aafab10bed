# Reviews

## 2027-01-07, at f7f03e3
Two bugs, both seen in the built daemon. Neither gives a peer a wrong set.

### Bugs
**1. One peer that stops reading can block edits to other peers' policies, even after it's removed.**

Input, with `STET_MEMORY=128M`. `wide(N)` is `wide_ranges(N, 500)` from test/harness.py, which comes to 95,000 prefixes.

1. Set `office` and 25 other policies to `allow wide(fd00)`, which takes about 70 MB. Add ada with `office`, and connect her. She acknowledges everything.
2. `set-policy big allow`, and add eve with `big`.
3. For N from `fd00` to `fd0f`: `set-policy big allow wide(N)`, and then open one more connection as eve, with a 4 KB receive buffer, and read only its first line.
4. `set-policy office allow wide(fd00) exclude fd00:1::/32`.
5. Read 8 KB from each of eve's connections every 10 seconds. Repeat step 4 after three minutes, then `remove-peer eve`, and repeat it two minutes later.

Right answer: step 4 gives `ok 1`, and ada loses that subnet, as she does when eve reads her updates. NOTES.md's rule 9 says that another peer can't keep me from getting my changes by holding connections open or by not reading. README.md says that a removed peer is disconnected, and that a prefix takes 24 bytes however many peers have its policy.

What it did: memory grew from 71 to 91 MB, with no more policies than before. Half of the edits in step 3, and every try of step 4, reset the operator's connection and weren't made. `remove-peer eve` gave `ok`, but two minutes later the edit was still reset. It worked as soon as eve closed her own connections. Small edits worked throughout. On an otherwise empty daemon of that size, three such peers were enough to get an edit of `big` reset.

**2. A group edit can take about 90 times as long as README.md says.**

Input: `set-group blocked`, 2,000 policies of `allow ::/0 exclude @blocked`, and then `set-group blocked 1::1 2::1 … 320::1` (800 addresses).

Right answer: those policies count 1.6 million ranges, so README.md's "a second for every 10 million" makes it about 0.2 seconds. Operators need that figure, since every other edit waits meanwhile, even `remove-peer`.

What it did: it took 15 seconds. Each policy comes to 89,614 prefixes, so it may be the estimate that's wrong, and not the speed.

### For the owner to decide
- **Should a data file that has been cut short still start?** With `state.1` cut to half of its records, as a bad copy might leave it, the daemon started on the earlier state. A removed peer was back, an exclusion was gone, and so were 38 of 50 other peers. The log only said that 4 bytes were dropped, and said nothing when the cut was between two records. An empty or missing `state.1`, or a changed bit in an earlier record, is refused with exit code 4.
- **Should operators be able to shut off access, and list what there is, when memory is full?** NOTES.md allows a reset with no reply, and that also hits commands that add nothing. With 64 MB full and 99,000 peers on `p`, `set-policy p allow` was reset and not made. With 128 MB full of about 53,000 small policies or groups, their `list-` command was reset, even after a restart, so an operator can't see what to remove. Removing by name worked.

### What else was tried, and was right
- 12,000 random commands against a separate model in Python, with nested groups, renames, connected peers, 31 kills, and ranges at both ends of each family.
- Odd addresses and names, tabs and CR LF, a command cut off before its newline, and 500 commands sent without waiting.
- A disk that refuses writes and then recovers, under a connected and renamed peer. A second daemon on the same folder, a folder behind a link, and one replaced while in use.
- 100,000 prefixes to a peer that reads 30 KB a second. 6,000 connected peers through changes, renames and a shutdown, and more peers than there are files for.
- 3,000 operators at once, and edits, queries and logins during a 53-second edit of 70,000 policies.
- Restarts with memory full of eight kinds of policy and group, and after the largest group edits that fit. As memory filled, no edit was made without its reply and its log lines.
