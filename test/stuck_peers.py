#!/usr/bin/env python3
"""Runs the built daemon with peers that read slowly or stop reading, while memory is limited."""
import random
import time

from harness import (Operator, Peer, connect_peer, fill_memory, log_lines, longest_ranges, running, side_by_side,
                     stop_at_first_line, wide_ranges)


def wide(network):
    return wide_ranges(f"fd{network:02x}", 500)


def read_update(client):
    """Returns the lines up to and including `end`."""
    lines = [client.lines.readline()]
    while not lines[-1].startswith("end "):
        assert lines[-1]
        lines.append(client.lines.readline())
    return lines


def expect_whole_set(client):
    *added, end = read_update(client)
    assert len(set(added)) == 95_000 and all(line.startswith("add ") for line in added) and end == "end 1\n"
    client.send("ack 1")


def expect_smaller_by_one_range(client):
    header, *removed, end = read_update(client)
    assert (header, len(removed), end) == ("change\n", 190, "end 2\n")
    assert all(line.startswith("remove fd00:1:") for line in removed)


# ## A slow peer that isn't in the way gets its whole update

def check_slow_peer_with_memory_to_spare():
    with running("spare", STET_MEMORY="128M"):
        operator = Operator()
        assert operator.ask(f"set-policy big allow {wide(0)}") == "ok 0"
        bob = stop_at_first_line(operator.add_peer("bob", "big"))
        assert operator.ask(f"set-policy big allow {wide(0)} exclude fd00:1::/32") == "ok 1"
        time.sleep(5)
        expect_whole_set(bob)
        expect_smaller_by_one_range(bob)


def check_slow_peer_with_memory_full():
    """Its change is up to date, and cutting it off wouldn't make room for what's refused."""
    with running("full", STET_MEMORY="64M"):
        operator = Operator()
        assert operator.ask(f"set-policy big allow {wide(0)}") == "ok 0"
        assert operator.ask("set-policy lab allow 10.0.0.0/24") == "ok 0"
        operator.add_peer("ada", "lab")
        bob = stop_at_first_line(operator.add_peer("bob", "big"))
        fill_memory(operator)
        expect_whole_set(bob)

        assert operator.ask(f"set-policy big allow {wide(0)} exclude fd00:1::/32") == "ok 1"
        assert operator.ask(f"set-policy more allow {wide(0)}") == "error not-saved"
        assert operator.ask("set-policy lab allow 10.0.0.0/24 exclude 10.0.0.0/25") == "ok 1"
        expect_smaller_by_one_range(bob)


# ## Stuck peers don't block edits

def check_healthy_peer_beside_a_crowd():
    """Many peers stop reading in the middle of a large change, while memory is limited."""
    with running("crowd", STET_MEMORY="128M"):
        operator = Operator()
        assert operator.ask("set-policy lab allow") == "ok 0"
        stuck = [Peer(operator.add_peer(f"stuck-{i}", "lab")) for i in range(40)]
        office = f"set-policy office allow {wide(0)}"
        assert operator.ask(office) == "ok 0"
        healthy = Peer(operator.add_peer("healthy", "office"))

        assert operator.set_policy("lab", longest_ranges(10_000)) == "ok 40"
        assert operator.ask(f"{office} 10.0.0.0/8") == "ok 1"
        healthy.socket.settimeout(20)  # After 30 seconds the stuck peers may be disconnected.
        healthy.apply("change")
        assert "10.0.0.0/8" in healthy.routes
        assert all(peer.lines.readline() == "change\n" for peer in stuck)


def edit_beside_versions_of_one_policy(operator, names):
    """Leaves a connection of each name in a different large update. Returns them, and their logins."""
    for policy in ["office"] + [f"other-{i}" for i in range(25)]:
        assert operator.ask(f"set-policy {policy} allow {wide(0)}") == "ok 0"
    ada = Peer(operator.add_peer("ada", "office"))
    assert operator.ask("set-policy big allow") == "ok 0"
    logins = {name: operator.add_peer(name, "big") for name in set(names)}
    stuck = []
    for i, name in enumerate(names):
        assert operator.ask(f"set-policy big allow {wide(i)}") == f"ok {len(logins)}"
        stuck.append(stop_at_first_line(logins[name]))

    before = set(ada.routes)
    assert operator.ask(f"set-policy office allow {wide(0)} exclude fd00:1::/32") == "ok 1"
    ada.apply("change")
    assert ada.routes < before and len(before - ada.routes) == 190
    return stuck, logins


def check_cut_off_peer_gets_current_set():
    with running("many", STET_MEMORY="128M"):
        _, logins = edit_beside_versions_of_one_policy(Operator(), [f"eve-{i}" for i in range(16)])
        routes = Peer(logins["eve-0"]).routes
        assert len(routes) == 95_000 and all(route.startswith("fd0f:") for route in routes)


def check_renamed_peer_is_cut_off_once_memory_is_full():
    with running("renamed", STET_MEMORY="64M"):
        operator = Operator()
        assert operator.ask(f"set-policy big allow {wide(0)}") == "ok 0"
        _eve = stop_at_first_line(operator.add_peer("eve", "big"))
        assert operator.ask("rename-peer eve zoe") == "ok"
        assert operator.ask("set-policy big allow") == "ok 1"
        assert log_lines("renamed", "peer disconnected") == []

        fill_memory(operator)
        assert log_lines("renamed", "peer disconnected") == ['peer disconnected reason=out-of-date peer="eve"']


# Each of these leaves a peer holding a version of a policy that has since been replaced.

def stuck_in_whole_set(operator, name, number):
    assert operator.ask(f"set-policy {name} allow {wide(number)}") == "ok 0"
    client = stop_at_first_line(operator.add_peer(name, name))
    assert operator.ask(f"set-policy {name} allow") == "ok 1"
    return client


def stuck_in_group_result(operator, name, number):
    assert operator.ask(f"set-group {name} {wide(number)}") == "ok 0"
    assert operator.ask(f"set-policy {name} allow @{name}") == "ok 0"
    client = stop_at_first_line(operator.add_peer(name, name))
    assert operator.ask(f"set-group {name}") == "ok 1"
    return client


def stuck_in_removed_policy(operator, name, number):
    assert operator.ask(f"set-policy {name} allow {wide(number)}") == "ok 0"
    client = stop_at_first_line(operator.add_peer(name, name))
    assert operator.ask(f"move-peer {name} nothing") == "ok 1"
    assert operator.ask(f"remove-policy {name}") == "ok"
    return client


def stuck_in_identical_copy(operator, name, _):
    client = stop_at_first_line(operator.add_peer(name, "shared"))
    assert operator.ask(f"set-policy shared allow {wide(0)}") == "ok 0"
    return client


def stuck_in_current_change(operator, name, number):
    assert operator.ask(f"set-policy {name} allow {wide(number)}") == "ok 0"
    client = stop_at_first_line(operator.add_peer(name, name))
    expect_whole_set(client)
    assert operator.ask(f"set-policy {name} allow") == "ok 1"
    return client


WAYS = [stuck_in_whole_set, stuck_in_group_result, stuck_in_removed_policy, stuck_in_identical_copy,
        stuck_in_current_change]


def check_edits_beside_stuck_peers(data, ways, crowd):
    """Every edit is made, though the versions that the peers hold come to more than all of memory."""
    with running(data, STET_MEMORY="64M"):
        operator = Operator()
        for name in ["shared", "steady", "office"] + [f"other-{i}" for i in range(7)]:
            assert operator.ask(f"set-policy {name} allow {wide(0)}") == "ok 0"
        assert operator.ask("set-policy nothing allow") == "ok 0"
        operator.add_peer("ada", "office")

        # These are sent a set that stays current. All but bob acknowledge it before they've read it.
        bob = stop_at_first_line(operator.add_peer("bob", "steady"))
        stuck = [stop_at_first_line(operator.add_peer(f"eager-{i}", "steady") + "\nack 1") for i in range(crowd)]

        for number, way in enumerate(ways):
            stuck.append(way(operator, f"eve-{number}", number))
            assert operator.ask(f"set-policy office allow {wide(number + 1)}") == "ok 1"
        expect_whole_set(bob)


# ## A removed peer is disconnected, however slowly it reads

def is_ended(client):
    """Reads 8 KB, unless the daemon has ended the connection."""
    try:
        return not client.socket.recv(8192)
    except ConnectionResetError:
        return True


def check_removal_ends_every_connection():
    with running("one", STET_MEMORY="128M"):
        operator = Operator()
        stuck, logins = edit_beside_versions_of_one_policy(operator, ["eve"] * 16)

        # Mal acknowledges updates that are still in the system's buffers, so his session ends at once.
        assert operator.ask(f"set-policy medium allow {wide_ranges('fd00', 8)}") == "ok 0"
        stuck.append(stop_at_first_line(operator.add_peer("mal", "medium") + "\nack 1"))
        assert operator.ask("remove-peer mal") == "ok"
        stuck[-1].send("ack 2")

        assert operator.ask("remove-peer eve") == "ok"
        for _ in range(6):
            time.sleep(10)
            stuck = [client for client in stuck if not is_ended(client)]
            if not stuck:
                break
        assert not stuck
        assert connect_peer(logins["eve"]).lines.readline() == "error denied\n"


def check_removal_of_steady_reader_is_logged():
    with running("steady"):
        operator = Operator()
        assert operator.ask(f"set-policy big allow {wide(0)}") == "ok 0"
        eve = stop_at_first_line(operator.add_peer("eve", "big"))
        assert operator.ask("remove-peer eve") == "ok"
        deadline = time.monotonic() + 60
        while not is_ended(eve):
            time.sleep(2)
            assert time.monotonic() < deadline
        assert log_lines("steady", "peer disconnected") == ['peer disconnected reason=removed peer="eve"']


def check_all_but_removal():
    check_slow_peer_with_memory_to_spare()
    check_slow_peer_with_memory_full()
    check_healthy_peer_beside_a_crowd()
    check_cut_off_peer_gets_current_set()
    check_renamed_peer_is_cut_off_once_memory_is_full()
    for way in WAYS:
        check_edits_beside_stuck_peers(way.__name__, [way] * 30, crowd=0)
    check_edits_beside_stuck_peers("drawn", random.Random(1).choices(WAYS, k=40), crowd=210)


# A removal takes over half a minute to end a connection, so the other checks run meanwhile.
side_by_side(check_removal_ends_every_connection, check_removal_of_steady_reader_is_logged, check_all_but_removal)
