"""What the scripts in test/ and slow/ share: starting the built relay, and calling it."""
import ctypes
import os
import socket
import struct
import subprocess
import time

PORT = int(os.environ["PORT"])
MANAGERS = ["max"] + [f"m{i}" for i in range(1, 50)]
LIMIT = 90  # seconds from a link's death to the end of its call
SO_ATTACH_FILTER, SO_DETACH_FILTER = 26, 27
DROP_EVERYTHING = ctypes.create_string_buffer(struct.pack("HBBI", 6, 0, 0, 0))  # BPF for "return 0"


def token_of(name):
    return f"{name}-0123456789abcdef"


class Caller:
    def __init__(self, name, receive_buffer=None):
        self.name = name
        self.socket = socket.socket()
        self.socket.settimeout(60)
        if receive_buffer:
            self.socket.setsockopt(socket.SOL_SOCKET, socket.SO_RCVBUF, receive_buffer)
        self.socket.connect(("127.0.0.1", PORT))
        self.socket.setsockopt(socket.IPPROTO_TCP, socket.TCP_NODELAY, 1)
        self.lines = self.socket.makefile("r", encoding="utf-8")
        self.send(f"HELLO {token_of(name)}")
        self.expect("WELCOME")

    def send(self, line):
        self.socket.sendall(f"{line}\n".encode())

    def expect(self, word):
        """Reads a line that has to begin with `word`, and returns its other words."""
        words = self.lines.readline().split()
        assert words[:1] == [word], f"{self.name} expected {word}, and got {words[:5]}"
        return words[1:]


def start(students, examiners):
    with open("roster", "w") as roster:
        for role, names in enumerate([students, examiners, MANAGERS], start=1):
            roster.writelines(f"{name} {role} {token_of(name)}\n" for name in names)

    command = [os.environ["PROGRAM"], "--listen", f"127.0.0.1:{PORT}", "--roster", "roster"]
    relay = subprocess.Popen(command, stdout=subprocess.PIPE)
    assert relay.stdout.readline().startswith(b"listening"), "the relay didn't start"
    return relay


def get_in_line(caller):
    caller.send("READY")
    caller.expect("OK")


def cut_link(caller):
    """Drops every packet that's sent to the caller, and returns the time."""
    time.sleep(0.5)  # Otherwise the caller might go on resending their last line.
    program = struct.pack("HP", 1, ctypes.addressof(DROP_EVERYTHING))
    caller.socket.setsockopt(socket.SOL_SOCKET, SO_ATTACH_FILTER, program)
    return time.monotonic()


def mend_link(caller):
    caller.socket.setsockopt(socket.SOL_SOCKET, SO_DETACH_FILTER, 0)
