#!/usr/bin/env python3
"""Runs the built daemon with peers that stop reading, while memory is limited."""
import time

from harness import PEER_PORT, Client, Operator, Peer, running, stop_at_first_line, wide_ranges

WIDE = f"allow {wide_ranges('fd00', 500)}"


def is_ended(client):
    """Reads 8 KB, unless the daemon has ended the connection."""
    try:
        return not client.socket.recv(8192)
    except ConnectionResetError:
        return True


def edit_beside_stuck_peers(operator, names):
    """Leaves a connection of each name in a different large update. Returns them, and their logins."""
    for policy in ["office"] + [f"other-{i}" for i in range(25)]:
        assert operator.ask(f"set-policy {policy} {WIDE}") == "ok 0"
    ada = Peer(operator.add_peer("ada", "office"))
    assert operator.ask("set-policy big allow") == "ok 0"
    logins = {name: operator.add_peer(name, "big") for name in set(names)}
    stuck = []
    for i, name in enumerate(names):
        assert operator.ask(f"set-policy big allow {wide_ranges(f'fd{i:02x}', 500)}") == f"ok {len(logins)}"
        stuck.append(stop_at_first_line(logins[name]))

    before = set(ada.routes)
    assert operator.ask(f"set-policy office {WIDE} exclude fd00:1::/32") == "ok 1"
    ada.apply("change")
    assert ada.routes < before and len(before - ada.routes) == 190
    return stuck, logins


def check_one_stuck_peer_and_its_removal():
    with running("one", STET_MEMORY="128M"):
        operator = Operator()
        stuck, logins = edit_beside_stuck_peers(operator, ["eve"] * 16)

        # Mal acknowledges updates that are still in the system's buffers, so his session ends at once.
        assert operator.ask(f"set-policy medium allow {wide_ranges('fd00', 8)}") == "ok 0"
        stuck.append(stop_at_first_line(operator.add_peer("mal", "medium") + "\nack 1"))
        assert operator.ask("remove-peer mal") == "ok"
        stuck[-1].send("ack 2")

        assert operator.ask("remove-peer eve") == "ok"
        for _ in range(6):
            time.sleep(10)
            stuck = [client for client in stuck if not is_ended(client)]
            if not stuck:
                break
        assert not stuck
        assert Client(PEER_PORT, logins["eve"]).lines.readline() == "error denied\n"


def check_many_stuck_peers():
    with running("many", STET_MEMORY="128M"):
        _, logins = edit_beside_stuck_peers(Operator(), [f"eve-{i}" for i in range(16)])
        routes = Peer(logins["eve-0"]).routes
        assert len(routes) == 95_000 and all(route.startswith("fd0f:") for route in routes)


check_many_stuck_peers()
check_one_stuck_peer_and_its_removal()
