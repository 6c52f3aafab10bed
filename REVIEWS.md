# Reviews

## 2027-01-07, at 9017726
A second look at the same code, where the review below didn't go. Its bugs and questions still stand. There are two more bugs, both small and both seen in the built daemon. Neither gives a peer a wrong set or loses data.

### Bugs
**1. Far fewer peers can connect than README.md says, when `STET_MEMORY` is set.**

Input: with `STET_MEMORY=1G` and `ulimit -Hn` at 20,000, `set-policy s allow 10.0.0.0/8`, add 5,000 peers with `s`, and connect each once.

Right answer: all of them get their set. The only limit that README.md gives for connected peers is about three open files each, which makes room for over 6,000, and memory is nearly empty.

What it did: peer 4,097 got `error full`, with 74 MB in use. It stops at 2,048 peers with 512M, and at 512 with 128M, where 19 MB was in use. An operator who sizes the daemon by README.md has peers that get no routes, so it may be README.md that's wrong.

**2. A policy with far too many prefixes resets the operator's connection, though memory isn't nearly full.**

Input: on an empty daemon with `STET_MEMORY=128M`, `set-policy x allow` and then the 10,000 ranges `N::1-N:ffff:ffff:ffff:ffff:ffff:ffff:fffe`, for N from 0 to 270f in hex.

Right answer: `error too-many-prefixes`, as an empty daemon with 256M gives. README.md says that each command gets one line, and NOTES.md only allows a reset when memory is nearly full.

What it did: it reset the connection on every try, so the operator can't tell what's wrong, or whether the edit was made. It wasn't. The log has `task stopped: Memory` and a stack trace, but not the operator or the policy. The same happens with 256M or 512M half full, and when such ranges come from a group.

### For the owner to decide
- **Should rule 9 hold against a client that keeps sending on connections that were refused?** With 1,024 open files, which makes room for 352 peers, eve kept 450 connections going. On each she signed in, sent `ack 1` and a stray line, and then a byte every 20 ms, and she reopened any that closed, about 200 a second. Her limit of 16 didn't stop that, and ada, at another address, got `error full` on 48 of 50 logins. A stranger with a wrong token did the same. Connected peers still got their changes, and operators could still edit. It's close to a flood, and the server library documents that it waits for such a client, so it isn't counted as a bug.

### What else was tried, and was right
- Data folders from the builds before groups and before renames, with their tokens. Going back works as far as the build before renames, and the one before groups refuses a folder that has any.
- Operators who close, half close or reset their connection during a group edit, and SIGTERM or SIGINT during one. Each edit that was made had its log lines. SIGHUP ends the daemon at once, like a kill.
- The log of a policy edit and a group edit that each touch 100,000 peers with the longest names.
- 80 healthy peers that each sign in at a different version of a large policy, which keeps no old version in memory. 2,000 peers on a policy of 95,000 prefixes, beside one whose changes still came within a second.
- 450 connections that are silent, stop partway through a login, or are leaked by one peer. Others could still connect.
- A renamed peer that stays connected while the data file is rewritten three times. Ten kills amid edits with memory full, most of them during a rewrite, and restarts after memory was filled and emptied in turn.
- With memory full: logins, a rename, a move, and removing a policy or a group that names 9,999 groups.
- Nine operators sending oversized edits among 1,200 good ones, all of which were saved and logged. One connection that saves 1 GB of prefixes, a group named 10,000 times, and the longest ranges that fit a line.
- Empty and malformed `OPERATOR_TOKENS`, and one address for both ports.

## 2027-01-07, at f7f03e3
Two bugs, both seen in the built daemon. Neither gives a peer a wrong set.

### Bugs
**1. One peer that stops reading can block edits to other peers' policies, even after it's removed.**

Input, with `STET_MEMORY=128M`. `wide(N)` is `wide_ranges(N, 500)` from test/harness.py, which comes to 95,000 prefixes.

1. Set `office` and 25 other policies to `allow wide(fd00)`, which takes about 70 MB. Add ada with `office`, and connect her. She acknowledges everything.
2. `set-policy big allow`, and add eve with `big`.
3. For N from `fd00` to `fd0f`: `set-policy big allow wide(N)`, and then open one more connection as eve, with a 4 KB receive buffer, and read only its first line.
4. `set-policy office allow wide(fd00) exclude fd00:1::/32`.
5. Read 8 KB from each of eve's connections every 10 seconds. Repeat step 4 after three minutes, then `remove-peer eve`, and repeat it two minutes later.

Right answer: step 4 gives `ok 1`, and ada loses that subnet, as she does when eve reads her updates. NOTES.md's rule 9 says that another peer can't keep me from getting my changes by holding connections open or by not reading. README.md says that a removed peer is disconnected, and that a prefix takes 24 bytes however many peers have its policy.

What it did: memory grew from 71 to 91 MB, with no more policies than before. Half of the edits in step 3, and every try of step 4, reset the operator's connection and weren't made. `remove-peer eve` gave `ok`, but two minutes later the edit was still reset. It worked as soon as eve closed her own connections. Small edits worked throughout. On an otherwise empty daemon of that size, three such peers were enough to get an edit of `big` reset.

**2. A group edit can take about 90 times as long as README.md says.**

Input: `set-group blocked`, 2,000 policies of `allow ::/0 exclude @blocked`, and then `set-group blocked 1::1 2::1 … 320::1` (800 addresses).

Right answer: those policies count 1.6 million ranges, so README.md's "a second for every 10 million" makes it about 0.2 seconds. Operators need that figure, since every other edit waits meanwhile, even `remove-peer`.

What it did: it took 15 seconds. Each policy comes to 89,614 prefixes, so it may be the estimate that's wrong, and not the speed.

### For the owner to decide
- **Should a data file that has been cut short still start?** With `state.1` cut to half of its records, as a bad copy might leave it, the daemon started on the earlier state. A removed peer was back, an exclusion was gone, and so were 38 of 50 other peers. The log only said that 4 bytes were dropped, and said nothing when the cut was between two records. An empty or missing `state.1`, or a changed bit in an earlier record, is refused with exit code 4.
- **Should operators be able to shut off access, and list what there is, when memory is full?** NOTES.md allows a reset with no reply, and that also hits commands that add nothing. With 64 MB full and 99,000 peers on `p`, `set-policy p allow` was reset and not made. With 128 MB full of about 53,000 small policies or groups, their `list-` command was reset, even after a restart, so an operator can't see what to remove. Removing by name worked.

### What else was tried, and was right
- 12,000 random commands against a separate model in Python, with nested groups, renames, connected peers, 31 kills, and ranges at both ends of each family.
- Odd addresses and names, tabs and CR LF, a command cut off before its newline, and 500 commands sent without waiting.
- A disk that refuses writes and then recovers, under a connected and renamed peer. A second daemon on the same folder, a folder behind a link, and one replaced while in use.
- 100,000 prefixes to a peer that reads 30 KB a second. 6,000 connected peers through changes, renames and a shutdown, and more peers than there are files for.
- 3,000 operators at once, and edits, queries and logins during a 53-second edit of 70,000 policies.
- Restarts with memory full of eight kinds of policy and group, and after the largest group edits that fit. As memory filled, no edit was made without its reply and its log lines.
