#!/usr/bin/env python3
"""Tries the built server over real sockets. PROGRAM is its path, and PORT is a free port."""
import os
import socket
import subprocess
from concurrent.futures import ThreadPoolExecutor

PORT = int(os.environ["PORT"])
MAX_EXAM_SIZE = 256 << 10
MAX_LINE_SIZE = 16 << 10
SHORT_QUESTION = "QUESTION 1 q\nANSWER x\nOPTION y\n"


def ask(text, buffer_size=None):
    """Sends all of the text before it reads, as a client that pipes in a file does."""
    with socket.socket() as client:
        if buffer_size:
            client.setsockopt(socket.SOL_SOCKET, socket.SO_SNDBUF, buffer_size)
            client.setsockopt(socket.SOL_SOCKET, socket.SO_RCVBUF, buffer_size)
        client.settimeout(60)
        client.connect(("127.0.0.1", PORT))
        client.sendall(text.encode())
        client.shutdown(socket.SHUT_WR)
        return client.makefile(encoding="utf-8").read().splitlines()


def check_end_of_input():
    text = "EXAM 1 1 Quiz\nSECTION s\nQUESTION 1 q\nANSWER x\nOPTION y\nEND SECTION\n"
    assert ask(text)[-1] == "ERR unfinished line 7: the input ended before FINISH"
    assert ask(text + "FINISH")[-2:] == ["TOTAL 1", "DONE"]
    assert ask(text + "FINISH\r")[-2:] == ["TOTAL 1", "DONE"]
    too_long = "FINISH".ljust(MAX_LINE_SIZE) + "x"
    assert ask(text + too_long)[-1] == "ERR long_line line 7: a line may have at most 16 KiB"


def check_last_line_ending():
    """A line means the same whether its ending arrives whole, in part or not at all."""
    text = f"EXAM 1 1 Quiz\nSECTION s\n{SHORT_QUESTION}END SECTION\n"
    for start in ["FINISH", "# note", "SECTION t", "HELO", "FINISH\rx"]:
        for size in [0, MAX_LINE_SIZE - 1, MAX_LINE_SIZE, MAX_LINE_SIZE + 1, MAX_LINE_SIZE + 2]:
            line = start.ljust(size)
            expected = ask(text + line + "\n")
            for ending in ["\r\n", "\r", ""]:
                assert ask(text + line + ending) == expected, (start, size, ending)


def check_largest(question, versions=26, start=""):
    """Fills an exam with copies of one question, and expects all of them in every version."""
    head = f"EXAM {versions} 1 Large\nSECTION s\n{start}"
    tail = "END SECTION\nFINISH\n"
    count = (MAX_EXAM_SIZE - len(head) - len(tail)) // len(question)
    reply = ask(head + question * count + tail)
    assert reply[-1] == "DONE", reply[-1]
    assert reply.count(f"TOTAL {count}") == versions
    origins = [line.split()[3] for line in reply if line.startswith("KEY ")]
    assert len(origins) == count * versions
    for at in range(0, len(origins), count):
        assert len(set(origins[at : at + count])) == count


def check_largest_shapes():
    check_largest(SHORT_QUESTION)
    check_largest(SHORT_QUESTION + "OPTION z\n" * 24)
    check_largest(SHORT_QUESTION + "OPTION b\n" * 24)
    check_largest(SHORT_QUESTION + "OPTION A&B\n" * 24)
    check_largest(SHORT_QUESTION + "OPTION " + "A,B," * 2048 + "A or B\n")
    check_largest(SHORT_QUESTION, start="PASSAGE p\n" + "MORE\n" * 50_000)


def check_unread_replies():
    """The CHECK lines fill the network's buffers while the client is still sending its file."""
    question = "QUESTION 1 q\nANSWER b\n" + "OPTION b\n" * 25
    section = f"SECTION s\n{question * 50}END SECTION\n"
    count = MAX_EXAM_SIZE // len(section)
    text = f"EXAM 1 1 Large\n{section * count}FINISH".replace("\n", "\r\n")
    reply = ask(text, buffer_size=4096)
    assert reply[-1] == "DONE", reply[-1]
    assert sum(line.startswith("CHECK ") for line in reply) == count * 50 * 26


def check_many_teachers():
    exams = [
        f"EXAM 4 {seed} Quiz\nSECTION s\n{SHORT_QUESTION * 50}END SECTION\nFINISH\n"
        for seed in range(100)
    ]
    with ThreadPoolExecutor(16) as pool:
        assert list(pool.map(ask, exams)) == [ask(exam) for exam in exams]


server = subprocess.Popen(
    [os.environ["PROGRAM"], "--listen", f"127.0.0.1:{PORT}"], stdout=subprocess.PIPE
)
try:
    assert server.stdout.readline().startswith(b"listening on")
    check_end_of_input()
    check_last_line_ending()
    check_largest_shapes()
    check_unread_replies()
    check_many_teachers()
    server.terminate()
    assert server.wait(10) == 0
finally:
    server.kill()
