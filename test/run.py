#!/usr/bin/env python3
"""Tries the built server over real sockets. PROGRAM is its path, and PORT is a free port."""
import os
import re
import socket
import subprocess
from concurrent.futures import ThreadPoolExecutor

PORT = int(os.environ["PORT"])
MAX_EXAM_SIZE = 256 << 10
MAX_LINE_SIZE = 16 << 10
MAX_CLASS_SIZE = 1 << 20
MAX_SHEETS = 5000
SHORT_QUESTION = "QUESTION 1 q\nANSWER x\nOPTION y\n"


def ask(text, buffer_size=None):
    """Sends all of the text before it reads, as a client that pipes in a file does."""
    with socket.socket() as client:
        if buffer_size:
            client.setsockopt(socket.SOL_SOCKET, socket.SO_SNDBUF, buffer_size)
            client.setsockopt(socket.SOL_SOCKET, socket.SO_RCVBUF, buffer_size)
        client.settimeout(60)
        client.connect(("127.0.0.1", PORT))
        client.sendall(text.encode())
        client.shutdown(socket.SHUT_WR)
        return client.makefile(encoding="utf-8").read().splitlines()


def check_end_of_input():
    text = "EXAM 1 1 Quiz\nSECTION s\nQUESTION 1 q\nANSWER x\nOPTION y\nEND SECTION\n"
    assert ask(text)[-1] == "ERR unfinished line 7: the input ended before FINISH"
    assert ask(text + "FINISH")[-2:] == ["TOTAL 1", "DONE"]
    assert ask(text + "FINISH\r")[-2:] == ["TOTAL 1", "DONE"]
    too_long = "FINISH".ljust(MAX_LINE_SIZE) + "x"
    assert ask(text + too_long)[-1] == "ERR long_line line 7: a line may have at most 16 KiB"


def check_last_line_ending():
    """A line means the same whether its ending arrives whole, in part or not at all."""
    text = f"EXAM 1 1 Quiz\nSECTION s\n{SHORT_QUESTION}END SECTION\n"
    for start in ["FINISH", "# note", "SECTION t", "HELO", "FINISH\rx"]:
        for size in [0, MAX_LINE_SIZE - 1, MAX_LINE_SIZE, MAX_LINE_SIZE + 1, MAX_LINE_SIZE + 2]:
            line = start.ljust(size)
            expected = ask(text + line + "\n")
            for ending in ["\r\n", "\r", ""]:
                assert ask(text + line + ending) == expected, (start, size, ending)


def keys_in(reply):
    """Returns each version's printed key, as a sheet's answers."""
    papers = "\n".join(reply).split("\nVERSION ")[1:]
    return ["".join(re.findall(r"^KEY \d+ (.)", paper, re.M)) for paper in papers]


def copied_sheets(keys, count):
    return "".join(f"SHEET {at % 26 + 1} {keys[at % 26]} S{at}\n" for at in range(count))


def check_full_marks(exam, keys, count):
    """Sheets that copy their own version's key miss nothing. Each question is worth a point."""
    total = len(keys[0])
    reply = ask(f"{exam}{copied_sheets(keys, count)}MARK\n")
    assert reply[-2:] == [f"CLASS sheets {count} mean {total} total {total}", "DONE"], reply[-1]
    assert reply[-2 - total - count : -2 - total] == [
        f"SCORE version {at % 26 + 1} points {total} missed none: S{at}" for at in range(count)
    ]


def check_costliest_classes(exam, questions):
    """Fills the class's 1 MiB with the lines that take the most memory for their size."""
    blank = f"SHEET 1 {'-' * questions} ".ljust(MAX_CLASS_SIZE // MAX_SHEETS, "x") + "x\n"
    for line, ending in [
        (blank, "DONE"),
        ("DROP 1.1\n", "DONE"),
        ("CREDIT 1.1 A\n", "DONE"),
        ("DROP\n", "ERR no_such_question"),
    ]:
        lines = line * (MAX_CLASS_SIZE // len(line))
        head, sections = exam.split("\n", 1)
        for text in [exam + lines, f"{head}\n{lines}{sections}"]:
            last = ask(f"{text}MARK\n")[-1]
            assert last.startswith(ending), (line[:20], last[:80])


def check_largest(question, versions=26, start=""):
    """Fills an exam with copies of one question, expects all of them in every version, and marks it."""
    head = f"EXAM {versions} 1 Large\nSECTION s\n{start}"
    tail = "END SECTION\nFINISH\n"
    count = (MAX_EXAM_SIZE - len(head) - len(tail)) // len(question)
    exam = f"{head}{question * count}END SECTION\n"
    reply = ask(exam + "FINISH\n")
    assert reply[-1] == "DONE", reply[-1]
    assert reply.count(f"TOTAL {count}") == versions
    origins = [line.split()[3] for line in reply if line.startswith("KEY ")]
    assert len(origins) == count * versions
    for at in range(0, len(origins), count):
        assert len(set(origins[at : at + count])) == count
    if question.startswith("LAST "):
        assert origins == [f"1.{at + 1}" for at in range(count)] * versions

    check_full_marks(exam.ljust(MAX_EXAM_SIZE - 1, "#") + "\n", keys_in(reply), 100)
    check_costliest_classes(exam, count)


def check_largest_shapes():
    check_largest(SHORT_QUESTION)
    check_largest(SHORT_QUESTION + "OPTION z\n" * 24)
    check_largest(SHORT_QUESTION + "OPTION b\n" * 24)
    check_largest(SHORT_QUESTION + "OPTION A&B\n" * 24)
    check_largest(SHORT_QUESTION + "OPTION " + "A,B," * 2048 + "A or B\n")
    check_largest(SHORT_QUESTION + "OPTION " + "A,B," * 242 + "A or B\n")
    check_largest(SHORT_QUESTION + "OPTION " + "@A,@B," * 2728 + "@A or @B\n")

    # These lists name the same options in two orders, and only their last words tell them apart.
    ends = ["A or B", "B or A"] * 12
    lists = [f"OPTION {'A,B,' * 2600}{end}{' only' * at}\n" for at, end in enumerate(ends)]
    check_largest(SHORT_QUESTION + "".join(lists))
    check_largest("LAST " + SHORT_QUESTION)
    check_largest("LAST " + SHORT_QUESTION + "OPTION " + "A,B," * 242 + "A or B\n")
    check_largest("LAST " + SHORT_QUESTION, start="PASSAGE p\n" + "MORE\n" * 50_000)
    check_largest(SHORT_QUESTION, start="PASSAGE p\n" + "MORE\n" * 50_000)


def check_largest_class():
    question = SHORT_QUESTION + "OPTION z\n" * 2
    exam = f"EXAM 26 1 Large\nSECTION s\n{question * 150}END SECTION\n"
    keys = keys_in(ask(exam + "FINISH\n"))
    check_full_marks(exam, keys, MAX_SHEETS)
    line = exam.count("\n") + MAX_SHEETS + 1
    for count in [MAX_SHEETS + 1, 2 * MAX_SHEETS]:
        last = ask(f"{exam}{copied_sheets(keys, count)}MARK\n")[-1]
        assert last.startswith(f"ERR too_large line {line}: there may be at most 5,000 sheets"), last


def check_unread_replies():
    """The CHECK lines fill the network's buffers while the client is still sending its file."""
    question = "QUESTION 1 q\nANSWER b\n" + "OPTION b\n" * 25
    section = f"SECTION s\n{question * 50}END SECTION\n"
    count = MAX_EXAM_SIZE // len(section)
    text = f"EXAM 1 1 Large\n{section * count}FINISH".replace("\n", "\r\n")
    reply = ask(text, buffer_size=4096)
    assert reply[-1] == "DONE", reply[-1]
    assert sum(line.startswith("CHECK ") for line in reply) == count * 50 * 26

    drops = "DROP 1.1\r\n" * (MAX_CLASS_SIZE // len("DROP 1.1\n"))
    assert ask(text.replace("FINISH", f"{drops}MARK"), buffer_size=4096)[-1] == "DONE"


def check_many_teachers():
    exams = [
        f"EXAM 4 {seed} Quiz\nSECTION s\n{SHORT_QUESTION * 50}END SECTION\nFINISH\n"
        for seed in range(100)
    ]
    exams += [exam.replace("FINISH", f"SHEET 2 {'AB' * 25} Al\nMARK") for exam in exams]
    with ThreadPoolExecutor(16) as pool:
        assert list(pool.map(ask, exams)) == [ask(exam) for exam in exams]


server = subprocess.Popen(
    [os.environ["PROGRAM"], "--listen", f"127.0.0.1:{PORT}"], stdout=subprocess.PIPE
)
try:
    assert server.stdout.readline().startswith(b"listening on")
    check_end_of_input()
    check_last_line_ending()
    check_largest_shapes()
    check_largest_class()
    check_unread_replies()
    check_many_teachers()
    server.terminate()
    assert server.wait(10) == 0
finally:
    server.kill()
