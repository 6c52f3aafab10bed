#!/usr/bin/env python3
"""Runs the built daemon with the most policies and peers that it may have."""
from harness import Operator, Peer, add_peers, ask_all, read_log, running, touched


def check_most_policies_and_peers():
    with running("most"):
        operator = Operator()
        names = [f"{i:064}" for i in range(100_000)]
        assert set(ask_all([f"set-policy {name} allow ::1" for name in names])) == {"ok 0"}
        logins = add_peers(names, names[0])
        assert len({login.split()[1] for login in logins}) == 100_000
        assert operator.ask("set-policy one-more allow") == "error full"
        assert operator.ask(f"add-peer one-more {names[0]}") == "error full"

        assert operator.ask(f"set-policy {names[0]} allow ::2") == "ok 100000"
        assert touched(read_log("most"), "peers") == names
        assert operator.ask("list-policies").split()[1:] == names
        assert operator.ask("list-peers").split()[1:] == [f"{name}={names[0]}" for name in names]

    with running("most"):
        assert Peer(logins[-1]).routes == {"::2/128"}


def check_renaming_every_peer():
    names = [f"p{i}" for i in range(1, 99_998)]
    new_names = [name.ljust(64, "x") for name in names]

    with running("renamed"):
        operator = Operator()
        assert operator.ask("set-policy staff allow 10.0.0.0/24") == "ok 0"
        assert operator.ask("set-policy guest allow 10.0.1.0/24") == "ok 0"
        operator.add_peer("ada", "guest")
        operator.add_peer("bob", "staff")
        connected = Peer(operator.add_peer("zoe", "staff"))
        last_token = add_peers(names, "guest")[-1].split()[1]

        # A rename adds no peer, and frees no room for one.
        assert operator.ask("add-peer extra guest") == "error full"
        assert operator.ask("rename-peer p1 extra") == "ok"
        assert operator.ask("add-peer p1 guest") == "error full"
        assert operator.ask("rename-peer extra p1") == "ok"

        assert operator.ask("rename-peer zoe eve") == "ok"
        assert set(ask_all([f"rename-peer {old} {new}" for old, new in zip(names, new_names)])) == {"ok"}
        assert operator.ask("set-policy staff allow ::1") == "ok 2"
        connected.apply("change")
        assert connected.routes == {"::1/128"}

    with running("renamed"):
        expected = ["ada=guest", "bob=staff", "eve=staff"] + [f"{name}=guest" for name in sorted(new_names)]
        assert Operator().ask("list-peers").split()[1:] == expected
        assert Peer(f"{new_names[-1]} {last_token}").routes == {"10.0.1.0/24"}


check_most_policies_and_peers()
check_renaming_every_peer()
