#!/usr/bin/env python3
"""Runs the built daemon on real sockets, with the largest policies and many peers, and compares
what it pushes with Python's ipaddress module."""
import ipaddress
import random

from harness import (Operator, Peer, add_peers, ask_all, connect_peer, longest_ranges, read_log,
                     repeat_until_full, running, start, touched, wide_ranges)

FAMILIES = [(ipaddress.IPv4Address, 32), (ipaddress.IPv6Address, 128)]


def expected_routes(allowed, excluded):
    """Counts the ranges that are open at each boundary, and has ipaddress make the prefixes."""
    routes = set()
    for address, _ in FAMILIES:
        steps = {}
        for column, ranges in enumerate([allowed, excluded]):
            for text in ranges:
                first, last = map(ipaddress.ip_address, text.split("-"))
                if isinstance(first, address):
                    steps.setdefault(int(first), [0, 0])[column] += 1
                    steps.setdefault(int(last) + 1, [0, 0])[column] -= 1
        allowing, excluding, start = 0, 0, None
        for at, (more_allowing, more_excluding) in sorted(steps.items()):
            allowing += more_allowing
            excluding += more_excluding
            if allowing and not excluding:
                start = at if start is None else start
            elif start is not None:
                routes.update(map(str, ipaddress.summarize_address_range(address(start), address(at - 1))))
                start = None
    return routes


def random_ranges(rng, count):
    ranges = []
    for _ in range(count):
        address, bits = rng.choice(FAMILIES)
        first = rng.getrandbits(bits)
        last = min(first + rng.getrandbits(rng.randrange(1, bits + 1)), 2**bits - 1)
        ranges.append(f"{address(first).exploded}-{address(last).exploded}")
    return ranges


def check_random_policies(operator):
    rng = random.Random(1)
    assert operator.set_policy("random", []) == "ok 0"
    peer = Peer(operator.add_peer("random", "random"))
    for _ in range(100):
        allowed, excluded = random_ranges(rng, rng.randrange(40)), random_ranges(rng, rng.randrange(40))
        expected = expected_routes(allowed, excluded)
        is_touched = expected != peer.routes
        assert operator.set_policy("random", allowed, excluded) == f"ok {int(is_touched)}"
        if is_touched:
            peer.apply("change")
        assert peer.routes == expected


def check_many_peers(operator):
    assert operator.ask("set-policy shared allow 10.0.0.0/8") == "ok 0"
    peers = [Peer(operator.add_peer(f"peer-{i}", "shared")) for i in range(300)]
    assert operator.ask("set-policy shared allow 10.0.0.0/8 exclude 10.0.0.0/9") == "ok 300"
    for peer in peers:
        peer.apply("change")
        assert peer.routes == {"10.128.0.0/9"}


def check_largest_policies(operator):
    """Returns a peer's login, and the routes that it has."""
    assert operator.set_policy("large", longest_ranges(10_000, "fd00")) == "ok 0"
    login = operator.add_peer("large", "large")
    peer = Peer(login)
    replacement = longest_ranges(10_000)
    assert operator.set_policy("large", replacement) == "ok 1"
    peer.apply("change")
    assert len(peer.routes) == 100_000 and peer.routes == expected_routes(replacement, [])
    assert set(operator.ask("get-prefixes large").split()[1:]) == peer.routes
    assert len(operator.ask("get-policy large").split()) == 10_003

    one_more = longest_ranges(1, size=1024) + replacement[1:]
    assert operator.set_policy("large", one_more) == "error too-many-prefixes"

    # Each of these takes 226 prefixes, which is about the most that so many ranges can.
    costliest = [f"{ipaddress.IPv6Address((i << 114) + 1)}-{ipaddress.IPv6Address((i + 1 << 114) - 2)}"
                 for i in range(10_000)]
    assert operator.set_policy("large", costliest) == "error too-many-prefixes"
    assert operator.ask("x" * (2**20 + 1)) == "error too-long"
    return login, peer.routes


def check_most_policies_and_peers(operator):
    """Needs an empty store, and its log in most.log. Returns the last peer's login."""
    names = [f"{i:064}" for i in range(100_000)]
    assert set(ask_all([f"set-policy {name} allow ::1" for name in names])) == {"ok 0"}
    logins = add_peers(names, names[0])
    assert len({login.split()[1] for login in logins}) == 100_000
    assert operator.ask("set-policy one-more allow") == "error full"
    assert operator.ask(f"add-peer one-more {names[0]}") == "error full"

    assert operator.ask(f"set-policy {names[0]} allow ::2") == "ok 100000"
    assert touched(read_log("most"), "peers") == names
    assert operator.ask("list-policies").split()[1:] == names
    assert operator.ask("list-peers").split()[1:] == [f"{name}={names[0]}" for name in names]
    return logins[-1]


def check_restart_when_full(data, ranges):
    """Whatever was accepted is served after a restart, and takes no more room than it did."""
    with running(data, STET_MEMORY="256M"):
        operator = Operator()
        assert operator.ask("set-policy lab allow ::1") == "ok 0"
        login = operator.add_peer("ada", "lab")
        count = repeat_until_full(operator, f"set-policy copy-{{}} {ranges}")

    with running(data, STET_MEMORY="256M"):
        assert Peer(login).routes == {"::1/128"}
        operator = Operator()
        assert len(operator.ask("list-policies").split()) == count + 2
        for i in range(count // 20):
            assert operator.ask(f"remove-policy copy-{i}") == "ok"
        assert operator.ask(f"set-policy copy-0 {ranges}") == "ok 0"


def check_restarts_when_full():
    """Each part of a policy takes its turn at being the large one, at a size that's drawn."""
    rng = random.Random(2)
    ipv4_hosts = (f"{i >> 4}.{i % 16 << 4}.0.1" for i in range(rng.randrange(2000, 4000)))
    for data, ranges in {
        "ipv4-prefixes": f"allow 0.0.0.0/0 exclude {' '.join(ipv4_hosts)}",
        "ipv6-prefixes": f"allow {wide_ranges('fd00', 520)}",
        "allowed": "allow" + " ::1" * rng.randrange(5000, 10_000),
        "excluded": "allow exclude" + " ::1" * rng.randrange(5000, 10_000),
    }.items():
        check_restart_when_full(data, ranges)


def check_leaking_peer():
    """One peer opens more connections than the daemon has room for, and never closes any."""
    with running("leak", max_files=512):
        operator = Operator()
        assert operator.ask("set-policy lab allow ::1") == "ok 0"
        leaking, other = operator.add_peer("ada", "lab"), operator.add_peer("bo", "lab")
        leaked = []
        for _ in range(512):
            leaked.append(connect_peer(leaking))
            if leaked[-1].lines.readline() == "set\n":
                leaked[-1].send("ack 1")
        assert Peer(other).routes == {"::1/128"}
        assert Peer(leaking).routes == {"::1/128"}


check_restarts_when_full()
check_leaking_peer()

daemon = start("largest")
try:
    operator = Operator()
    check_random_policies(operator)
    check_many_peers(operator)
    login, routes = check_largest_policies(operator)

    daemon.kill()
    daemon.wait()
    daemon = start("largest")
    peer = Peer(login)
    assert peer.routes == routes
    daemon.terminate()
    assert daemon.wait(10) == 0

    daemon = start("most")
    login = check_most_policies_and_peers(Operator())
    daemon.kill()
    daemon.wait()
    daemon = start("most")
    assert Peer(login).routes == {"::2/128"}
finally:
    daemon.kill()
