#!/usr/bin/env python3
"""A last line with no line ending isn't run. A scene can't close just its sending side, so this
uses a real socket.

The test runner sets PROGRAM and PORT, and starts this in an empty folder.
"""
import os
import socket
import subprocess

PORT = int(os.environ["PORT"])


def replies_to(text):
    with socket.create_connection(("127.0.0.1", PORT), timeout=60) as connection:
        connection.sendall(text.encode())
        connection.shutdown(socket.SHUT_WR)
        return connection.makefile().read()


command = [os.environ["PROGRAM"], "--listen", f"127.0.0.1:{PORT}", "--data", "data"]
server = subprocess.Popen(command, stdout=subprocess.PIPE)
try:
    assert server.stdout.readline().startswith(b"listening")
    assert replies_to("\n\nADD 1 cow 2020-01-01\nADD 2 cow 2020-01-01") == "OK added 1\n"
    assert replies_to("FIND *\n") == "  1 cow, born 2020-01-01\nOK 1 found\n"
finally:
    server.kill()
