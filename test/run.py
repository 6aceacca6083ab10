#!/usr/bin/env python3
"""Tries the built server over real sockets. PROGRAM is its path, and PORT is a free port."""
import os
import socket
import subprocess

PORT = int(os.environ["PORT"])


def ask(text):
    """Sends all of the text before it reads, as a client that pipes in a file does."""
    with socket.create_connection(("127.0.0.1", PORT), timeout=60) as client:
        client.sendall(text.encode())
        client.shutdown(socket.SHUT_WR)
        return client.makefile(encoding="utf-8").read().splitlines()


def check_greeting():
    assert ask("EXAM 4 1 Quiz\n") == ["OK exam versions 4"]


server = subprocess.Popen(
    [os.environ["PROGRAM"], "--listen", f"127.0.0.1:{PORT}"], stdout=subprocess.PIPE
)
try:
    assert server.stdout.readline().startswith(b"listening on")
    check_greeting()
    server.terminate()
    assert server.wait(10) == 0
finally:
    server.kill()
