#!/usr/bin/env python3
"""Runs README.md's first interview as it's shown, on a free port, and checks what it prints."""
import os
import re
import subprocess
from pathlib import Path

README = (Path(__file__).resolve().parent.parent / "README.md").read_text()


def block(language):
    return re.search(rf"^```{language}\n(.*?)^```$", README, re.MULTILINE | re.DOTALL)[1]


script = block("bash").replace("7000", os.environ["PORT"]) + "wait\n"
environment = {**os.environ, "relay": os.environ["PROGRAM"]}
printed = subprocess.check_output(["bash", "-c", script], env=environment, text=True, timeout=60)
assert printed == block("text"), printed
