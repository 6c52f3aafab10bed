#!/usr/bin/env python3
"""Connects as many peers to the built daemon as README.md says that there's room for."""
import resource

from harness import Operator, Peer, add_peers, connect_peer, running

_, allowed_files = resource.getrlimit(resource.RLIMIT_NOFILE)
resource.setrlimit(resource.RLIMIT_NOFILE, (min(allowed_files, 20_000), allowed_files))


def check(megabytes, files):
    count = min(4 * megabytes, files * 3 // 8 - 32)
    with running(f"{megabytes}-{files}", max_files=files, STET_MEMORY=f"{megabytes}M"):
        operator = Operator()
        assert operator.ask("set-policy lab allow 10.0.0.0/8") == "ok 0"
        *logins, extra = add_peers([f"p{i}" for i in range(count + 1)], "lab")
        peers = [Peer(login) for login in logins]
        assert all(peer.routes == {"10.0.0.0/8"} for peer in peers)
        assert connect_peer(extra).lines.readline() == "error full\n"

        assert operator.ask("set-policy lab allow") == f"ok {count + 1}"
        for peer in peers:
            peer.apply("change")
            assert not peer.routes


for megabytes, files in [(128, 20_000), (1024, 20_000), (1024, 1024)]:
    check(megabytes, min(files, allowed_files))
