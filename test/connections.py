#!/usr/bin/env python3
"""Connects many peers to the built daemon, up to the limits that README.md gives."""
import resource

from harness import Operator, Peer, add_peers, connect_peer, running

_, allowed_files = resource.getrlimit(resource.RLIMIT_NOFILE)
resource.setrlimit(resource.RLIMIT_NOFILE, (min(allowed_files, 20_000), allowed_files))


def check_many_peers():
    with running("many"):
        operator = Operator()
        assert operator.ask("set-policy shared allow 10.0.0.0/8") == "ok 0"
        peers = [Peer(operator.add_peer(f"peer-{i}", "shared")) for i in range(300)]
        assert operator.ask("set-policy shared allow 10.0.0.0/8 exclude 10.0.0.0/9") == "ok 300"
        for peer in peers:
            peer.apply("change")
            assert peer.routes == {"10.128.0.0/9"}


def check_capacity(megabytes, files):
    count = min(4 * megabytes, files * 3 // 8 - 32)
    with running(f"{megabytes}-{files}", max_files=files, STET_MEMORY=f"{megabytes}M"):
        operator = Operator()
        assert operator.ask("set-policy lab allow 10.0.0.0/8") == "ok 0"
        *logins, extra = add_peers([f"p{i}" for i in range(count + 1)], "lab")
        peers = [Peer(login) for login in logins]
        assert all(peer.routes == {"10.0.0.0/8"} for peer in peers)
        assert connect_peer(extra).lines.readline() == "error full\n"

        assert operator.ask("set-policy lab allow") == f"ok {count + 1}"
        for peer in peers:
            peer.apply("change")
            assert not peer.routes


def check_leaking_peer():
    """One peer opens more connections than the daemon has room for, and never closes any."""
    with running("leak", max_files=512):
        operator = Operator()
        assert operator.ask("set-policy lab allow ::1") == "ok 0"
        leaking, other = operator.add_peer("ada", "lab"), operator.add_peer("bo", "lab")
        leaked = []
        for _ in range(512):
            leaked.append(connect_peer(leaking))
            if leaked[-1].lines.readline() == "set\n":
                leaked[-1].send("ack 1")
        assert Peer(other).routes == {"::1/128"}
        assert Peer(leaking).routes == {"::1/128"}


check_many_peers()
for megabytes, files in [(128, 20_000), (1024, 20_000), (1024, 1024)]:
    check_capacity(megabytes, min(files, allowed_files))
check_leaking_peer()
