#!/usr/bin/env python3
"""Runs the built relay over real sockets, with 200 interviews at once and 600 callers."""
import base64
import os
import time

from helpers import MANAGERS, Caller, get_in_line, start

ROOMS = 200
LONGEST_LINE = 8192
LONGEST_REASON = "r" * 200


def begin_interviews(students, examiners):
    """Returns each interview's id, student, examiner and second marker."""
    for examiner in examiners:
        get_in_line(examiner)

    # Nobody has been compared yet, so both jobs go to the examiners who are next in line.
    rooms = []
    for student, examiner, second in zip(students, examiners[::2], examiners[1::2]):
        get_in_line(student)
        id, partner = student.expect("INTERVIEW")
        assert partner == examiner.name
        assert examiner.expect("INTERVIEW") == second.expect("LISTEN") == [id, student.name]
        rooms.append((id, student, examiner, second))

    return rooms


def speak(rooms, sound):
    """Sends a frame each way in every interview, and checks who hears what."""
    for id, student, examiner, _ in rooms:
        student.send(f"VOICE {id} {sound}")
        examiner.send(f"VOICE {id} {sound}")

    for id, student, examiner, second in rooms:
        by_examiner, by_student = [id, "examiner", sound], [id, "student", sound]
        assert student.expect("VOICE") == by_examiner
        assert examiner.expect("VOICE") == by_student
        assert sorted([second.expect("VOICE"), second.expect("VOICE")]) == [by_examiner, by_student]


def ask_who(rooms, times):
    """Has a manager ask WHO over and over, while every interview goes on."""
    manager = Caller("max", receive_buffer=8192)
    manager.send("\n".join(["WHO"] * times))
    speak(rooms, "AAAA")  # He has yet to read any of the answers.

    duties = []
    for id, student, examiner, second in rooms:
        duties += [[examiner.name, "busy", id, student.name], [second.name, "free"]]
    duties.sort()

    for _ in range(times):
        assert [manager.expect("DUTY") for _ in duties] == duties
        assert manager.expect("WAITING") == ["0"]
        manager.expect("OK")


def give_marks(rooms):
    for id, student, examiner, second in rooms:
        student.send(f"END {id}")
        student.expect("OK")
        student.expect("ENDED")
        for marker, mark in [(examiner, 70), (second, 60)]:
            marker.expect("ENDED")
            marker.expect("ASSESS")
            marker.send(f"MARK {id} {mark}")

    for id, student, examiner, second in rooms:
        examiner.expect("OK")
        second.expect("OK")
        assert student.expect("RESULT") == [id, examiner.name, "raw", "70"]


def recall_from_behind():
    """Recalls a second marker whose link is too slow for the interview that they're hearing."""
    student, next_student, examiner = Caller("s0"), Caller("s1"), Caller("e0")
    student.expect("RESULT")
    next_student.expect("RESULT")
    second = Caller("e2", receive_buffer=8192)
    [(id, *_)] = begin_interviews([student], [examiner, second])

    for _ in range(25):  # That's 400 KB.
        for speaker, partner in [(student, examiner), (examiner, student)]:
            speaker.send(f"VOICE {id} {'A' * 8000}")
            partner.expect("VOICE")

    get_in_line(next_student)
    assert next_student.expect("INTERVIEW")[1] == second.name

    backlog = 0
    while (line := second.lines.readline()).startswith("VOICE"):
        backlog += len(line)
    assert line == f"RECALLED {id}\n"
    assert backlog < 128_000, f"the student waited for {backlog} bytes of another interview"


def make_long_history(id, examiner, rounds):
    """Has every manager correct one mark, over and over, and returns how many changes that made."""
    managers = [Caller(name) for name in MANAGERS]
    for turn in range(rounds):
        # No two managers give the same mark, so each request changes it.
        for at, manager in enumerate(managers):
            manager.send(f"CORRECT {id} {examiner} {2 * at + turn % 2} {LONGEST_REASON}")
        for manager in managers:
            manager.expect("OK")

    return rounds * len(managers)


def review(id, student, examiner, second, change_count):
    """Reads back an interview that has had that many corrections."""
    manager = Caller("max")
    manager.send(f"HISTORY {id}")
    assert manager.expect("GIVEN") == [examiner, "70"]
    assert manager.expect("GIVEN") == [second, "60"]
    for _ in range(change_count):
        name, mark, _, _, reason = manager.expect("CORRECTED")
        assert (name, reason) == (examiner, LONGEST_REASON)
    manager.expect("OK")

    manager.send(f"MARKS {student}")
    assert manager.expect("MARKED") == [str(id), student, examiner, mark, "second", second, "60"]
    manager.expect("OK")

    manager.send("GAPS 10")
    for latest in range(ROOMS - 99, ROOMS + 1):
        assert manager.expect("MARKED")[0] == str(latest)
    manager.expect("OK")


def main():
    students = [f"s{i}" for i in range(5000)]
    examiners = [f"e{i}" for i in range(2 * ROOMS)]
    relay = start(students, examiners)
    try:
        callers = [Caller(name) for name in students[:ROOMS] + examiners]
        rooms = begin_interviews(callers[:ROOMS], callers[ROOMS:])

        started = time.monotonic()
        for _ in range(100):  # A frame is 20 ms of telephone sound.
            speak(rooms, base64.b64encode(os.urandom(160)).decode())
        print(f"2 s of sound in {ROOMS} interviews took {time.monotonic() - started:.1f} s")

        speak(rooms, "A" * (LONGEST_LINE - len(f"VOICE {ROOMS} ")))
        ask_who(rooms, times=1000)
        give_marks(rooms)

        relay.kill()
        relay.wait()
        relay = start(students, examiners)
        manager, student = Caller("max"), Caller("s7")
        manager.send("SCALE")
        for name in sorted(examiners):
            assert manager.expect("EXAMINER") == [name, "shared", "1"]
        manager.expect("OK")
        assert student.expect("RESULT") == ["8", "e14", "raw", "70"]

        recall_from_behind()

        relay.terminate()
        assert manager.expect("BYE") == ["shutdown"]
        assert relay.wait(10) == 0, "the relay didn't stop cleanly"

        # Both interviews of the recall were under way at the signal.
        relay = start(students, examiners)
        for id, name in enumerate(["s0", "s1"], start=ROOMS + 1):
            student = Caller(name)
            student.expect("RESULT")
            assert student.expect("UNMARKED") == [str(id)]

        # This history is 17 MB, which is more than a call's memory.
        change_count = make_long_history(8, "e14", rounds=1500)
        relay.kill()
        relay.wait()
        relay = start(students, examiners)
        review(8, "s7", "e14", "e15", change_count)
    finally:
        relay.kill()


if __name__ == "__main__":
    main()
