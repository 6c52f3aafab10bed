#!/usr/bin/env python3
"""Compares the prefixes that the built daemon pushes with Python's ipaddress module, up to the largest
policy, and sends it policies that come to too many."""
import ipaddress
import random

from harness import Operator, Peer, longest_ranges, running

FAMILIES = [(ipaddress.IPv4Address, 32), (ipaddress.IPv6Address, 128)]


def expected_routes(allowed, excluded):
    """Counts the ranges that are open at each boundary, and has ipaddress make the prefixes."""
    routes = set()
    for address, _ in FAMILIES:
        steps = {}
        for column, ranges in enumerate([allowed, excluded]):
            for text in ranges:
                first, last = map(ipaddress.ip_address, text.split("-"))
                if isinstance(first, address):
                    steps.setdefault(int(first), [0, 0])[column] += 1
                    steps.setdefault(int(last) + 1, [0, 0])[column] -= 1
        allowing, excluding, start = 0, 0, None
        for at, (more_allowing, more_excluding) in sorted(steps.items()):
            allowing += more_allowing
            excluding += more_excluding
            if allowing and not excluding:
                start = at if start is None else start
            elif start is not None:
                routes.update(map(str, ipaddress.summarize_address_range(address(start), address(at - 1))))
                start = None
    return routes


def random_ranges(rng, count):
    ranges = []
    for _ in range(count):
        address, bits = rng.choice(FAMILIES)
        first = rng.getrandbits(bits)
        last = min(first + rng.getrandbits(rng.randrange(1, bits + 1)), 2**bits - 1)
        ranges.append(f"{address(first).exploded}-{address(last).exploded}")
    return ranges


def check_random_policies():
    with running("random"):
        operator = Operator()
        rng = random.Random(1)
        assert operator.set_policy("random", []) == "ok 0"
        peer = Peer(operator.add_peer("random", "random"))
        for _ in range(100):
            allowed, excluded = random_ranges(rng, rng.randrange(40)), random_ranges(rng, rng.randrange(40))
            expected = expected_routes(allowed, excluded)
            is_touched = expected != peer.routes
            assert operator.set_policy("random", allowed, excluded) == f"ok {int(is_touched)}"
            if is_touched:
                peer.apply("change")
            assert peer.routes == expected


def check_largest_policy():
    with running("largest"):
        operator = Operator()
        assert operator.set_policy("large", longest_ranges(10_000, "fd00")) == "ok 0"
        login = operator.add_peer("large", "large")
        peer = Peer(login)
        replacement = longest_ranges(10_000)
        assert operator.set_policy("large", replacement) == "ok 1"
        peer.apply("change")
        assert len(peer.routes) == 100_000 and peer.routes == expected_routes(replacement, [])
        assert set(operator.ask("get-prefixes large").split()[1:]) == peer.routes
        assert len(operator.ask("get-policy large").split()) == 10_003

        one_more = longest_ranges(1, size=1024) + replacement[1:]
        assert operator.set_policy("large", one_more) == "error too-many-prefixes"

        # Each of these takes 226 prefixes, which is about the most that so many ranges can.
        costliest = [f"{ipaddress.IPv6Address((i << 114) + 1)}-{ipaddress.IPv6Address((i + 1 << 114) - 2)}"
                     for i in range(10_000)]
        assert operator.set_policy("large", costliest) == "error too-many-prefixes"
        assert operator.ask("x" * (2**20 + 1)) == "error too-long"

    with running("largest") as daemon:
        restarted = Peer(login)
        assert restarted.routes == peer.routes
        daemon.terminate()
        assert daemon.wait(10) == 0


def check_more_prefixes_than_memory_holds(memory):
    # Each of these comes to 222 prefixes.
    ranges = [f"{n:x}::1-{n:x}:ffff:ffff:ffff:ffff:ffff:ffff:fffe" for n in range(10_000)]
    with running(memory, STET_MEMORY=memory):
        operator = Operator()
        assert operator.ask(f"set-policy x allow {' '.join(ranges)}") == "error too-many-prefixes"
        assert operator.ask(f"set-group g {' '.join(ranges[:9999])}") == "ok 0"
        assert operator.ask("set-policy x allow @g") == "error too-many-prefixes"
        assert operator.ask("get-policy x") == "error no-such-policy"

        assert operator.ask("set-group h") == "ok 0"
        assert operator.ask("set-policy y allow @h") == "ok 0"
        assert operator.ask(f"set-group h {' '.join(ranges[:9999])}") == "error too-many-prefixes y"


check_random_policies()
check_largest_policy()
for memory in ["128M", "64M"]:
    check_more_prefixes_than_memory_holds(memory)
