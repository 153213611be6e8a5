#!/usr/bin/env python3
"""Lets two examiners' links die in the built relay. A scene can't show how soon that's noticed,
since the simulated network ignores a socket's time limits."""
import ctypes
import socket
import struct
import time

from run import Caller, start

LIMIT = 90  # seconds from a link's death to the end of its call
SO_ATTACH_FILTER, SO_DETACH_FILTER = 26, 27
DROP_EVERYTHING = ctypes.create_string_buffer(struct.pack("HBBI", 6, 0, 0, 0))  # BPF for "return 0"


def cut_link(caller):
    """Drops every packet that's sent to the caller, and returns the time."""
    time.sleep(0.5)  # Otherwise the caller might go on resending their last line.
    program = struct.pack("HP", 1, ctypes.addressof(DROP_EVERYTHING))
    caller.socket.setsockopt(socket.SOL_SOCKET, SO_ATTACH_FILTER, program)
    return time.monotonic()


def mend_link(caller):
    caller.socket.setsockopt(socket.SOL_SOCKET, SO_DETACH_FILTER, 0)


def get_in_line(caller):
    caller.send("READY")
    caller.expect("OK")


def duties(manager):
    manager.send("WHO")
    lines = list(iter(manager.lines.readline, "OK\n"))
    return [line.removeprefix("DUTY ").strip() for line in lines[:-1]]


def main():
    relay = start(["sam"], ["eve", "ed", "eli"])
    try:
        sam, eve, ed, eli, manager = map(Caller, ["sam", "eve", "ed", "eli", "max"])
        get_in_line(eve)
        died = cut_link(eve)
        get_in_line(sam)
        assert sam.expect("INTERVIEW") == ["1", "eve"]

        # No student comes for these two, and only Ed's link dies.
        get_in_line(ed)
        get_in_line(eli)
        cut_link(ed)

        while (seen := duties(manager)) != ["eli free", "eve away 1 sam"]:
            assert time.monotonic() - died < LIMIT, f"after {LIMIT} s, WHO has {seen}"
            time.sleep(1)

        assert sam.expect("ENDED") == ["1"]
        assert Caller("eve").expect("ASSESS") == ["1", "sam"]
    finally:
        relay.kill()


if __name__ == "__main__":
    main()
