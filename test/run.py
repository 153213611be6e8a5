#!/usr/bin/env python3
"""Runs the built relay over real sockets."""
import os
import socket
import subprocess

PORT = int(os.environ["PORT"])


def token_of(name):
    return f"{name}-0123456789abcdef"


class Caller:
    def __init__(self, name):
        self.name = name
        self.socket = socket.create_connection(("127.0.0.1", PORT), timeout=60)
        self.socket.setsockopt(socket.IPPROTO_TCP, socket.TCP_NODELAY, 1)
        self.lines = self.socket.makefile("r", encoding="utf-8")
        self.send(f"HELLO {token_of(name)}")
        self.expect("WELCOME")

    def send(self, line):
        self.socket.sendall(f"{line}\n".encode())

    def expect(self, word):
        """Reads a line that has to begin with `word`, and returns its other words."""
        words = self.lines.readline().split()
        assert words[:1] == [word], f"{self.name} expected {word}, and got {words[:5]}"
        return words[1:]


def start(students, examiners):
    with open("roster", "w") as roster:
        for role, names in enumerate([students, examiners, ["max"]], start=1):
            roster.writelines(f"{name} {role} {token_of(name)}\n" for name in names)

    command = [os.environ["PROGRAM"], "--listen", f"127.0.0.1:{PORT}", "--roster", "roster"]
    relay = subprocess.Popen(command, stdout=subprocess.PIPE)
    assert relay.stdout.readline().startswith(b"listening"), "the relay didn't start"
    return relay


def main():
    students = [f"s{i}" for i in range(200)]
    examiners = [f"e{i}" for i in range(400)]
    relay = start(students, examiners)
    try:
        callers = [Caller(name) for name in students + examiners]
        relay.terminate()
        assert all(caller.expect("BYE") == ["shutdown"] for caller in callers)
        assert relay.wait(10) == 0, "the relay didn't stop cleanly"
    finally:
        relay.kill()


main()
