#!/usr/bin/env python3
"""Runs the built daemon with peers that are slow or stuck in every way, while memory is limited."""
import random
import time

from harness import Operator, Peer, fill_memory, running, stop_at_first_line, wide_ranges


def wide(network):
    return wide_ranges(f"fd{network:02x}", 500)


def read_update(client):
    """Returns the lines up to and including `end`."""
    lines = [client.lines.readline()]
    while not lines[-1].startswith("end "):
        assert lines[-1]
        lines.append(client.lines.readline())
    return lines


def expect_whole_set(client):
    *added, end = read_update(client)
    assert len(set(added)) == 95_000 and all(line.startswith("add ") for line in added) and end == "end 1\n"
    client.send("ack 1")


def expect_smaller_by_one_range(client):
    header, *removed, end = read_update(client)
    assert (header, len(removed), end) == ("change\n", 190, "end 2\n")
    assert all(line.startswith("remove fd00:1:") for line in removed)


def check_slow_peer_with_memory_to_spare():
    with running("spare", STET_MEMORY="128M"):
        operator = Operator()
        assert operator.ask(f"set-policy big allow {wide(0)}") == "ok 0"
        bob = stop_at_first_line(operator.add_peer("bob", "big"))
        assert operator.ask(f"set-policy big allow {wide(0)} exclude fd00:1::/32") == "ok 1"
        time.sleep(5)
        expect_whole_set(bob)
        expect_smaller_by_one_range(bob)


def check_slow_peer_with_memory_full():
    """Its change is up to date, and cutting it off wouldn't make room for what's refused."""
    with running("full", STET_MEMORY="64M"):
        operator = Operator()
        assert operator.ask(f"set-policy big allow {wide(0)}") == "ok 0"
        assert operator.ask("set-policy lab allow 10.0.0.0/24") == "ok 0"
        operator.add_peer("ada", "lab")
        bob = stop_at_first_line(operator.add_peer("bob", "big"))
        fill_memory(operator)
        expect_whole_set(bob)

        assert operator.ask(f"set-policy big allow {wide(0)} exclude fd00:1::/32") == "ok 1"
        assert operator.ask(f"set-policy more allow {wide(0)}") == "error not-saved"
        assert operator.ask("set-policy lab allow 10.0.0.0/24 exclude 10.0.0.0/25") == "ok 1"
        expect_smaller_by_one_range(bob)


# Each of these leaves a peer holding a version of a policy that has since been replaced.

def stuck_in_whole_set(operator, name, number):
    assert operator.ask(f"set-policy {name} allow {wide(number)}") == "ok 0"
    client = stop_at_first_line(operator.add_peer(name, name))
    assert operator.ask(f"set-policy {name} allow") == "ok 1"
    return client


def stuck_in_group_result(operator, name, number):
    assert operator.ask(f"set-group {name} {wide(number)}") == "ok 0"
    assert operator.ask(f"set-policy {name} allow @{name}") == "ok 0"
    client = stop_at_first_line(operator.add_peer(name, name))
    assert operator.ask(f"set-group {name}") == "ok 1"
    return client


def stuck_in_removed_policy(operator, name, number):
    assert operator.ask(f"set-policy {name} allow {wide(number)}") == "ok 0"
    client = stop_at_first_line(operator.add_peer(name, name))
    assert operator.ask(f"move-peer {name} nothing") == "ok 1"
    assert operator.ask(f"remove-policy {name}") == "ok"
    return client


def stuck_in_identical_copy(operator, name, _):
    client = stop_at_first_line(operator.add_peer(name, "shared"))
    assert operator.ask(f"set-policy shared allow {wide(0)}") == "ok 0"
    return client


def stuck_in_current_change(operator, name, number):
    assert operator.ask(f"set-policy {name} allow {wide(number)}") == "ok 0"
    client = stop_at_first_line(operator.add_peer(name, name))
    expect_whole_set(client)
    assert operator.ask(f"set-policy {name} allow") == "ok 1"
    return client


WAYS = [stuck_in_whole_set, stuck_in_group_result, stuck_in_removed_policy, stuck_in_identical_copy,
        stuck_in_current_change]


def check_edits_beside_stuck_peers(data, ways, crowd):
    """Every edit is made, though the versions that the peers hold come to more than all of memory."""
    with running(data, STET_MEMORY="64M"):
        operator = Operator()
        for name in ["shared", "steady", "office"] + [f"other-{i}" for i in range(7)]:
            assert operator.ask(f"set-policy {name} allow {wide(0)}") == "ok 0"
        assert operator.ask("set-policy nothing allow") == "ok 0"
        operator.add_peer("ada", "office")

        # These are sent a set that stays current. All but bob acknowledge it before they've read it.
        bob = stop_at_first_line(operator.add_peer("bob", "steady"))
        stuck = [stop_at_first_line(operator.add_peer(f"eager-{i}", "steady") + "\nack 1") for i in range(crowd)]

        for number, way in enumerate(ways):
            stuck.append(way(operator, f"eve-{number}", number))
            assert operator.ask(f"set-policy office allow {wide(number + 1)}") == "ok 1"
        expect_whole_set(bob)


check_slow_peer_with_memory_to_spare()
check_slow_peer_with_memory_full()
for way in WAYS:
    check_edits_beside_stuck_peers(way.__name__, [way] * 30, crowd=0)
check_edits_beside_stuck_peers("drawn", random.Random(1).choices(WAYS, k=40), crowd=210)
