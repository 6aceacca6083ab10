#!/usr/bin/env python3
"""Tries the built server over real sockets. PROGRAM is its path, and PORT is a free port."""
import os
import socket
import subprocess

PORT = int(os.environ["PORT"])


def ask(text):
    """Sends all of the text before it reads, as a client that pipes in a file does."""
    with socket.create_connection(("127.0.0.1", PORT), timeout=60) as client:
        client.sendall(text.encode())
        client.shutdown(socket.SHUT_WR)
        return client.makefile(encoding="utf-8").read().splitlines()


def check_end_of_input():
    text = "EXAM 1 1 Quiz\nSECTION s\nQUESTION 1 q\nANSWER x\nOPTION y\nEND SECTION\n"
    assert ask(text)[-1] == "ERR unfinished line 7: the input ended before FINISH"
    assert ask(text + "FINISH")[-2:] == ["TOTAL 1", "DONE"]


server = subprocess.Popen(
    [os.environ["PROGRAM"], "--listen", f"127.0.0.1:{PORT}"], stdout=subprocess.PIPE
)
try:
    assert server.stdout.readline().startswith(b"listening on")
    check_end_of_input()
    server.terminate()
    assert server.wait(10) == 0
finally:
    server.kill()
