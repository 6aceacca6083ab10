#!/usr/bin/env python3
"""Runs README.md's bash commands against the built server, and expects the replies that it shows."""
import os
import re
import subprocess
import textwrap
from pathlib import Path

PORT = os.environ["PORT"]
PROJECT = Path(__file__).resolve().parent.parent
README = (PROJECT / "README.md").read_text(encoding="utf-8")
BLOCKS = [textwrap.dedent(block) for block in re.findall(r"(?:^    .*\n)+", README, re.M)]


def shown(start):
    """Returns README.md's one indented block that begins this way."""
    [block] = [block for block in BLOCKS if block.startswith(start)]
    return block


def run(command, ending):
    """Runs a command on copies of the examples whose last lines have this ending."""
    Path("examples").mkdir(exist_ok=True)
    for example in (PROJECT / "examples").iterdir():
        Path("examples", example.name).write_bytes(example.read_bytes().rstrip(b"\n") + ending)
    command = command.replace("/7070", f"/{PORT}")
    return subprocess.check_output(["bash", "-c", command], encoding="utf-8", timeout=60)


def check_commands():
    assert shown("EXAM ") == (PROJECT / "examples/short.txt").read_text()
    for_papers, for_marks = [block for block in BLOCKS if "/dev/tcp/" in block]
    receipts = (PROJECT / "test/golden/quiz-reply.txt").read_text().split("VERSION ")[0]
    for ending in [b"\n", b"\r\n", b""]:
        assert run(for_papers, ending) == shown("OK exam "), ending
        assert run(for_marks, ending) == receipts + shown("SCORE "), ending


server = subprocess.Popen(
    [os.environ["PROGRAM"], "--listen", f"127.0.0.1:{PORT}"], stdout=subprocess.PIPE
)
try:
    assert server.stdout.readline().startswith(b"listening on")
    check_commands()
finally:
    server.kill()
