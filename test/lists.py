#!/usr/bin/env python3
"""Has the built daemon give its longest replies, while memory is limited."""
from harness import Operator, ask_all, fill_memory, hosts, running


def check_full_of_small_policies():
    items = f"allow {' '.join(hosts(0, 20))}"
    names = [f"small-{i}" for i in range(55_000)]
    with running("policies", STET_MEMORY="128M"):
        assert set(ask_all([f"set-policy {name} {items}" for name in names])) == {"ok 0"}
        operator = Operator()
        names += [f"copy-{i}" for i in range(fill_memory(operator, items))]
        assert operator.ask("list-policies").split() == ["ok"] + sorted(names)

    with running("policies", STET_MEMORY="128M"):
        assert Operator().ask("list-policies").split() == ["ok"] + sorted(names)


def check_many_long_names():
    names = [f"{i:064}" for i in range(99_000)]
    policy = "p" * 64
    with running("peers", STET_MEMORY="64M"):
        operator = Operator()
        assert operator.ask(f"set-policy {policy} allow ::1") == "ok 0"
        assert all(reply.startswith("ok ") for reply in ask_all([f"add-peer {name} {policy}" for name in names]))
        assert operator.ask("list-peers").split() == ["ok"] + [f"{name}={policy}" for name in names]


check_full_of_small_policies()
check_many_long_names()
