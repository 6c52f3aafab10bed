#!/usr/bin/env python3
"""Takes access away while the built daemon's memory is full."""
import random
import re
import select
import shutil

from harness import (Operator, Peer, add_peers, ask_all, fill_memory, hosts, longest_ranges, running, touched,
                     wide_ranges)


def expect_logged(operator, data, command, reply, entry, peers=()):
    """Checks the reply, that the log has the entry by ann, and that it names just those peers."""
    with open(f"{data}.log") as file:
        file.seek(0, 2)
        assert operator.ask(command) == reply, command[:80]
        log = file.read()
    assert re.search(f'{entry}.* operator="ann"', log), log[:1000]
    assert touched(log, "peers") == list(peers)


def check_many_peers():
    names = sorted(f"p{i}" for i in range(99_000))
    with running("plain", STET_MEMORY="64M"):
        assert Operator().ask("set-policy a allow 10.0.0.0/24") == "ok 0"
        logins = add_peers(names, "a")
    shutil.copytree("plain", "grouped")

    for data in ["plain", "grouped"]:
        with running(data, STET_MEMORY="64M"):
            operator, connected = Operator(), []
            if data == "grouped":
                assert operator.ask("set-group g 10.0.0.0/24") == "ok 0"
                assert operator.ask("set-policy a allow @g") == "ok 0"
                connected = [Peer(login) for login in logins[:200]]
            fill_memory(operator)

            edits = [("set-policy a allow 10.0.0.0/27", 'policy set policy="a"'),
                     ("set-policy a allow", 'policy set policy="a"')]
            if data == "grouped":
                edits.insert(0, ("set-group g 10.0.0.0/25", 'group set group="g"'))
            for command, entry in edits:
                expect_logged(operator, data, command, "ok 99000", entry, names)
            for peer in connected:
                while peer.routes:
                    peer.apply("change")


def check_every_kind_of_edit(seed):
    """However memory was filled, an edit that gives no more prefixes than before is made and logged."""
    rng, data = random.Random(seed), f"drawn-{seed}"
    roomy = "r" * 64

    # Each has the name of a policy, and how to edit it to `count` ranges.
    kinds = [
        ("wide", 500, lambda count: f"set-policy wide allow {wide_ranges('fd00', count)}"),
        ("longest", 10_000, lambda count: f"set-policy longest allow {' '.join(longest_ranges(count))}"),
        ("mixed", 9_999, lambda count: f"set-policy mixed allow @empty {' '.join(hosts(1, count))}"),
        ("grouped", 500, lambda count: f"set-group inner {wide_ranges('fd00', count)}"),
        ("small", 30, lambda count: f"set-policy small allow {' '.join(hosts(1, count))}"),
    ]
    with running(data, STET_MEMORY="64M"):
        operator = Operator()
        for command in ["set-group empty", "set-group inner", "set-policy grouped allow @inner",
                        f"set-policy {roomy} allow", "set-policy last allow 10.0.0.0/24"]:
            assert operator.ask(command) == "ok 0"
        peers, counts = {}, {}
        for policy, count, edit in kinds:
            assert operator.ask(edit(count)) == "ok 0"
            counts[policy] = count
            peers[policy] = [f"{policy}-{i:056}" for i in range(rng.randrange(1, 3000))]
            add_peers(peers[policy], policy)
        login = operator.add_peer("ada", "last")
        fill_memory(operator, rng.randrange(100, 3000))

        # There are enough of these for the store to rewrite its file among them.
        for _ in range(20):
            for policy, _, edit in rng.sample(kinds, len(kinds)):
                counts[policy] -= 1
                entry = 'group set group="inner"' if policy == "grouped" else f'policy set policy="{policy}"'
                names = peers[policy]
                expect_logged(operator, data, edit(counts[policy]), f"ok {len(names)}", entry, names)

        fill_memory(operator, 20, "crumb")
        command = "set-policy last allow 10.0.0.0/24 exclude 10.0.0.0/25"
        expect_logged(operator, data, command, "ok 1", 'policy set policy="last"', ["ada"])
        assert Peer(login).routes == {"10.0.0.128/25"}
        assert operator.ask("move-peer ada nowhere") == "error no-such-policy"
        expect_logged(operator, data, f"move-peer ada {roomy}", "ok 1", 'peer moved peer="ada"')
        expect_logged(operator, data, "remove-peer ada", "ok", 'peer removed peer="ada"')

        # An edit that needs more is still refused.
        command = f"set-policy last allow {wide_ranges('fd00', 500)}"
        expect_logged(operator, data, command, "error not-saved", 'command="set-policy last"')


def check_group_edit_past_the_limit():
    """Its results are smaller than the old ones, but they'd take more than a sixteenth of memory."""
    with running("limit", STET_MEMORY="64M"):
        operator = Operator()
        assert operator.ask("set-group g 10.0.0.0/24") == "ok 0"
        assert set(ask_all([f"set-policy p{i} allow @g" for i in range(12_000)])) == {"ok 0"}
        ada = Peer(operator.add_peer("ada", "p0"))
        fill_memory(operator)

        expect_logged(operator, "limit", "set-group g 10.0.0.0/25", "error not-saved", 'command="set-group g"')
        readable, _, _ = select.select([ada.socket], [], [], 1)
        assert not readable
        assert operator.ask("get-group g") == operator.ask("get-prefixes p0") == "ok 10.0.0.0/24"

        assert operator.ask("set-policy p0 allow 10.0.0.0/25") == "ok 1"
        ada.apply("change")
        assert ada.routes == {"10.0.0.0/25"}


check_many_peers()
check_group_edit_past_the_limit()
for seed in range(2):
    check_every_kind_of_edit(seed)
