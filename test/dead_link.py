#!/usr/bin/env python3
"""Lets two examiners' links die in the built relay. A scene can't show how soon that's noticed,
since the simulated network ignores a socket's time limits."""
import time

from helpers import LIMIT, Caller, cut_link, get_in_line, start


def duties(manager):
    manager.send("WHO")
    lines = list(iter(manager.lines.readline, "OK\n"))
    return [line.removeprefix("DUTY ").strip() for line in lines[:-1]]


def main():
    relay = start(["sam"], ["eve", "ed", "eli"])
    try:
        sam, eve, ed, eli, manager = map(Caller, ["sam", "eve", "ed", "eli", "max"])
        get_in_line(eve)
        died = cut_link(eve)
        get_in_line(sam)
        assert sam.expect("INTERVIEW") == ["1", "eve"]

        # No student comes for these two, and only Ed's link dies.
        get_in_line(ed)
        get_in_line(eli)
        cut_link(ed)

        while (seen := duties(manager)) != ["eli free", "eve away 1 sam"]:
            assert time.monotonic() - died < LIMIT, f"after {LIMIT} s, WHO has {seen}"
            time.sleep(1)

        assert sam.expect("ENDED") == ["1"]
        assert Caller("eve").expect("ASSESS") == ["1", "sam"]
    finally:
        relay.kill()


if __name__ == "__main__":
    main()
