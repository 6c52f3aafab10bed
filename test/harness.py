"""Starts the built daemon, and talks to it on real sockets. The test runner sets PROGRAM and PORT."""
import os
import resource
import socket
import subprocess
from concurrent.futures import ThreadPoolExecutor
from contextlib import contextmanager

OPERATOR_PORT = int(os.environ["PORT"])
PEER_PORT = OPERATOR_PORT + 1
OPERATOR_TOKEN = "a-token-for-this-test-only"


def start(data, max_files=None, **settings):
    def limit_files():
        if max_files:
            resource.setrlimit(resource.RLIMIT_NOFILE, (max_files, max_files))

    command = [os.environ["PROGRAM"], "--operators", f"127.0.0.1:{OPERATOR_PORT}",
               "--peers", f"127.0.0.1:{PEER_PORT}", "--data", data]
    environment = {**os.environ, "OPERATOR_TOKENS": f"ann:{OPERATOR_TOKEN}", **settings}
    daemon = subprocess.Popen(command, env=environment, stdout=subprocess.PIPE,
                              stderr=open(f"{data}.log", "a"), preexec_fn=limit_files)
    for _ in range(2):
        assert daemon.stdout.readline(), "the daemon didn't start"
    return daemon


@contextmanager
def running(data, **settings):
    daemon = start(data, **settings)
    try:
        yield
    finally:
        daemon.kill()
        daemon.wait()


class Client:
    def __init__(self, port, login, receive_buffer=None):
        self.socket = socket.socket()
        self.socket.settimeout(60)
        if receive_buffer:
            self.socket.setsockopt(socket.SOL_SOCKET, socket.SO_RCVBUF, receive_buffer)
        self.socket.connect(("127.0.0.1", port))
        self.lines = self.socket.makefile()
        self.send(f"login {login}")

    def send(self, line):
        self.socket.sendall(f"{line}\n".encode())


class Operator(Client):
    def __init__(self, receive_buffer=None):
        super().__init__(OPERATOR_PORT, OPERATOR_TOKEN, receive_buffer)
        assert self.lines.readline() == "ok\n"

    def ask(self, line):
        self.send(line)
        return self.lines.readline().strip()

    def set_policy(self, name, allowed, excluded):
        def words(ranges):
            return " ".join(f"{first.exploded}-{last.exploded}" for first, last in ranges)

        return self.ask(f"set-policy {name} allow {words(allowed)} exclude {words(excluded)}")

    def add_peer(self, name, policy):
        ok, token = self.ask(f"add-peer {name} {policy}").split()
        assert ok == "ok"
        return f"{name} {token}"


class Peer(Client):
    def __init__(self, login):
        super().__init__(PEER_PORT, login)
        self.routes = set()
        self.apply("set")

    def apply(self, header):
        assert self.lines.readline() == f"{header}\n"
        while True:
            verb, argument = self.lines.readline().split()
            if verb == "end":
                return self.send(f"ack {argument}")
            assert (argument in self.routes) == {"add": False, "remove": True}[verb]
            self.routes ^= {argument}


def stop_at_first_line(login):
    """Returns a connection that has little room for what it doesn't read."""
    client = Client(PEER_PORT, login, receive_buffer=4096)
    assert client.lines.readline() == "set\n"
    return client


def ask_all(lines):
    """Returns the replies in order. Many operators share the work, so that they share each sync."""
    def ask_some(some_lines):
        operator = Operator()
        return [operator.ask(line) for line in some_lines]

    with ThreadPoolExecutor(100) as pool:
        shares = pool.map(ask_some, [lines[at:at + 1000] for at in range(0, len(lines), 1000)])
        return [reply for share in shares for reply in share]


def fill_memory(operator, ranges, name="copy"):
    """Saves copies of a policy until one is refused. Returns how many were saved."""
    count = 0
    while (reply := operator.ask(f"set-policy {name}-{count} {ranges}")) == "ok 0":
        count += 1
    assert reply == "error not-saved", reply
    return count


def hosts(network, count):
    """Returns addresses in 10.NETWORK.0.0/16, none of them next to another."""
    return [f"10.{network}.{i >> 7}.{i % 128 * 2}" for i in range(count)]


def wide_ranges(network, count):
    """Returns ranges that come to 190 prefixes each."""
    return " ".join(f"{network}:{i}::1-{network}:{i}:ffff:ffff:ffff:ffff:ffff:fffe" for i in range(count))
