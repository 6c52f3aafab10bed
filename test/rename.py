#!/usr/bin/env python3
"""Runs the built daemon with the most peers, and renames them all."""
from harness import Operator, Peer, add_peers, ask_all, running

names = [f"p{i}" for i in range(1, 99_998)]
new_names = [name.ljust(64, "x") for name in names]

with running("data"):
    operator = Operator()
    assert operator.ask("set-policy staff allow 10.0.0.0/24") == "ok 0"
    assert operator.ask("set-policy guest allow 10.0.1.0/24") == "ok 0"
    operator.add_peer("ada", "guest")
    operator.add_peer("bob", "staff")
    connected = Peer(operator.add_peer("zoe", "staff"))
    last_token = add_peers(names, "guest")[-1].split()[1]

    # A rename adds no peer, and frees no room for one.
    assert operator.ask("add-peer extra guest") == "error full"
    assert operator.ask("rename-peer p1 extra") == "ok"
    assert operator.ask("add-peer p1 guest") == "error full"
    assert operator.ask("rename-peer extra p1") == "ok"

    assert operator.ask("rename-peer zoe eve") == "ok"
    assert set(ask_all([f"rename-peer {old} {new}" for old, new in zip(names, new_names)])) == {"ok"}
    assert operator.ask("set-policy staff allow ::1") == "ok 2"
    connected.apply("change")
    assert connected.routes == {"::1/128"}

with running("data"):
    expected = ["ada=guest", "bob=staff", "eve=staff"] + [f"{name}=guest" for name in sorted(new_names)]
    assert Operator().ask("list-peers").split()[1:] == expected
    assert Peer(f"{new_names[-1]} {last_token}").routes == {"10.0.1.0/24"}
