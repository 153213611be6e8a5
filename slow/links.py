#!/usr/bin/env python3
"""Tries many ways for a link to die, drop out or go quiet, all at once, in the built relay.

It takes over five minutes. Run it after `stet build`, as `slow/links.py`."""
import fcntl
import os
import sys
import tempfile
import termios
import time
from concurrent.futures import ThreadPoolExecutor
from pathlib import Path

PROJECT = Path(__file__).resolve().parent.parent
os.environ.setdefault("PROGRAM", str(PROJECT / "tmp" / "main"))
os.environ.setdefault("PORT", "7090")
sys.path.append(str(PROJECT / "test"))

from helpers import LIMIT, Caller, cut_link, get_in_line, mend_link, start

FRAME = "A" * 8000


def expect_end(id, partner, died):
    """Returns how long after `died` the interview ended."""
    partner.socket.settimeout(LIMIT)
    while (line := partner.lines.readline()).startswith("SAY"):
        assert time.monotonic() - died < LIMIT, "the call outlasted its link"
    assert line == f"ENDED {id}\n", line
    took = time.monotonic() - died
    assert took < LIMIT, f"the call lasted {took:.0f} s"
    return f"ended after {took:.0f} s"


def expect_talk(id, caller, partner):
    # A caller who is behind has to catch up first, or they'd have stopped reading.
    for speaker, listener in [(partner, caller), (caller, partner)]:
        speaker.send(f"SAY {id} Still here")
        while (line := listener.lines.readline()).startswith("VOICE"):
            pass
        assert line.endswith("Still here\n"), line
    return "kept"


def dies(id, caller, partner, spoken_to_after):
    died = cut_link(caller)
    if spoken_to_after is not None:
        time.sleep(spoken_to_after)
        partner.send(f"SAY {id} Hello?")
    return expect_end(id, partner, died)


def dies_mid_line(id, caller, partner):
    caller.socket.sendall(b"SAY")
    return expect_end(id, partner, cut_link(caller))


def dies_while_behind(id, caller, partner):
    for _ in range(40):
        partner.send(f"VOICE {id} {FRAME}")
    time.sleep(10)
    return expect_end(id, partner, cut_link(caller))


def dies_with_speech_queued(id, caller, partner):
    """Leaves the relay with short lines, which it takes minutes to read at the pace allowed."""
    for _ in range(200):  # This makes the system enlarge the relay's buffer.
        caller.send(f"VOICE {id} {FRAME}")
    for _ in range(200):
        partner.expect("VOICE")
    caller.send("\n".join([f"SAY {id} a"] * 60_000))
    while any(fcntl.ioctl(caller.socket, termios.TIOCOUTQ, bytes(4))):
        partner.expect("SAY")
    return expect_end(id, partner, cut_link(caller))


def drops_out(id, caller, partner, after, is_spoken_to):
    time.sleep(after)
    cut_link(caller)
    if is_spoken_to:
        partner.send(f"VOICE {id} AAAA")
    time.sleep(10)
    mend_link(caller)
    time.sleep(LIMIT)
    return expect_talk(id, caller, partner)


def stops_reading_for_30_s(id, caller, partner):
    for _ in range(3):
        until = time.monotonic() + 30
        for _ in range(40):
            partner.send(f"VOICE {id} {FRAME}")
        time.sleep(until - time.monotonic())
        for _ in range(40):
            caller.expect("VOICE")
    return expect_talk(id, caller, partner)


def reads_slowly(id, caller, partner):
    """Stays far behind for two minutes."""
    for _ in range(40):
        partner.send(f"VOICE {id} {FRAME}")
    for _ in range(120):
        time.sleep(1)
        caller.expect("VOICE")
        partner.send(f"VOICE {id} {FRAME}")
    return expect_talk(id, caller, partner)


def is_silent_for_5_minutes(id, caller, partner):
    time.sleep(300)
    return expect_talk(id, caller, partner)


TRIALS = [
    *[(dies, after) for after in [None, *range(0, 35, 2)]],
    (dies_mid_line,),
    (dies_while_behind,),
    (dies_with_speech_queued,),
    *[(drops_out, after, is_spoken_to) for after in range(15) for is_spoken_to in [False, True]],
    (stops_reading_for_30_s,),
    (reads_slowly,),
    (is_silent_for_5_minutes,),
]


def main():
    trials = [(role, *trial) for trial in TRIALS for role in ["student", "examiner"]]
    students = [f"s{at}" for at in range(len(trials))]
    examiners = [f"e{at}" for at in range(len(trials))]
    relay = start(students, examiners)
    try:
        with ThreadPoolExecutor(len(trials)) as pool:
            runs = []
            for at, (role, trial, *details) in enumerate(trials):
                student, examiner = Caller(students[at]), Caller(examiners[at])
                get_in_line(examiner)
                get_in_line(student)
                id, _ = student.expect("INTERVIEW")
                examiner.expect("INTERVIEW")
                pair = (student, examiner) if role == "student" else (examiner, student)
                runs.append(pool.submit(trial, id, *pair, *details))

        for (role, trial, *details), run in zip(trials, runs):
            error = run.exception()
            print(role, trial.__name__, details, f"FAILED: {error!r}" if error else run.result())
        assert not any(run.exception() for run in runs)
    finally:
        relay.kill()


if __name__ == "__main__":
    with tempfile.TemporaryDirectory() as folder:
        os.chdir(folder)
        main()
