#!/usr/bin/env python3
"""Runs the built daemon with the most groups, the deepest nesting and the largest group edits."""
import time
from concurrent.futures import ThreadPoolExecutor

from harness import Operator, Peer, ask_all, hosts, read_log, running, set_policies, touched, wide_ranges


def check_many_policies():
    with running("many"):
        operator = Operator()
        assert operator.ask("set-group blocked") == "ok 0"
        names = set_policies(2000, "allow 192.168.0.0/16 exclude @blocked")
        assert all(reply.startswith("ok ") for reply in ask_all([f"add-peer {name} {name}" for name in names]))

        began = time.monotonic()
        assert operator.ask("set-group blocked 192.168.128.0/17") == "ok 2000"
        assert time.monotonic() - began < 10
        assert set(ask_all([f"get-prefixes {name}" for name in names])) == {"ok 192.168.0.0/17"}
        for kind in ["policies", "peers"]:
            assert touched(read_log("many"), kind) == names


def check_most_and_deepest_groups():
    wide = [f"{i:064}" for i in range(90_000)]
    with running("most"):
        operator = Operator()
        assert operator.ask("set-group level-0") == "ok 0"
        for i in range(1, 9999):
            assert operator.ask(f"set-group level-{i} @level-{i - 1}") == "ok 0"
        assert operator.ask("set-policy deep allow @level-9998") == "ok 0"
        login = operator.add_peer("ada", "deep")
        assert set(ask_all([f"set-group {name} @level-0" for name in wide + ["last"]])) == {"ok 0"}

        assert operator.ask("set-group one-more") == "error full"
        assert operator.ask("set-group level-0 @level-9998") == "error loop"
        assert operator.ask("set-group level-0 ::1 ::2") == "error too-many-ranges deep"
        assert operator.ask("set-group level-0 ::1 ::2 ::3") == "error too-many-ranges @level-9998"
        assert operator.ask("set-group level-0 ::1") == "ok 1"

    with running("most"):
        assert Peer(login).routes == {"::1/128"}
        operator = Operator()
        assert len(operator.ask("list-groups").split()[1:]) == 100_000
        assert operator.ask("get-uses level-0").split()[1:] == [f"@{name}" for name in wide + ["last", "level-1"]]
        assert operator.ask("remove-group last") == "ok"
        assert operator.ask("set-group one-more") == "ok 0"


def check_large_edit():
    """The results pass both a connection's memory limit and the store's usual limit on a change."""
    addresses = hosts(1, 9999)
    with running("large"):
        operator = Operator()
        assert operator.ask("set-group big") == "ok 0"
        names = set_policies(500, "allow @big")
        login = operator.add_peer("ada", names[-1])
        assert operator.ask(f"set-group big {' '.join(addresses)}") == "ok 1"

    with running("large"):
        assert Peer(login).routes == {f"{address}/32" for address in addresses}


def check_edit_that_does_not_fit(data, items):
    """Nothing changes, and others are served both during the edit and after it."""
    with running(data, STET_MEMORY="128M"), ThreadPoolExecutor(1) as pool:
        operator, bystander = Operator(), Operator()
        assert operator.ask("set-group big ::1") == "ok 0"
        names = set_policies(1000, "allow @big")
        assert operator.ask(f"set-policy office allow {' '.join(hosts(0, 3000))}") == "ok 0"
        peer = Peer(operator.add_peer("ada", names[0]))

        refusal = pool.submit(operator.ask, f"set-group big {items}")
        while not refusal.done():
            assert len(bystander.ask("get-prefixes office").split()) == 3001
        assert refusal.result() == "error not-saved"
        assert operator.ask("get-group big") == "ok ::1"
        assert operator.ask("set-group big ::2") == "ok 1"
        peer.apply("change")
        assert peer.routes == {"::2/128"}


def check_shared_group_is_not_copied():
    """Written out, these policies would take six times the memory that there is."""
    with running("shared", STET_MEMORY="128M"):
        operator = Operator()
        assert operator.ask("set-group blocked") == "ok 0"
        names = set_policies(2000, "allow 10.1.0.0/31 exclude @blocked")
        assert operator.ask(f"set-group blocked {' '.join(hosts(1, 9998))}") == "ok 0"
        assert operator.ask(f"get-prefixes {names[-1]}") == "ok 10.1.0.1/32"


check_many_policies()
check_most_and_deepest_groups()
check_large_edit()
check_edit_that_does_not_fit("many-ranges", " ".join(hosts(1, 5000)))
check_edit_that_does_not_fit("many-prefixes", wide_ranges("fd00", 500))
check_shared_group_is_not_copied()
