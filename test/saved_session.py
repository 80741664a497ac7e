#!/usr/bin/env python3
"""Opens a data folder that older builds left in the middle of a session, and works on.

saved_session.tar.gz is that folder. Its herd is cows 10 to 70,
each nursing a heifer whose tag is one more, and its goals are:

    heifers KEEP wean lb=400..
    fat SALE cow lb=1040..
    culls SALE cow single
    pairs KEEP pair

The test runner sets PROGRAM and PORT, and starts this in an empty folder.
"""
import os
import socket
import subprocess
import tarfile

PORT = int(os.environ["PORT"])

# Each comment has the lines that were saved. The replies are those of the build that saved them.
EXCHANGES = [
    # CHUTE 10 1000, PUT 10 sick. Only these are from before the server noted what chose a pen.
    ("CHUTE 11 399", ["PEN sick: 11 heifer, 399 lb, with 10"]),
    # CHUTE 20 1000, CHUTE 21 399, PUT 21 sick, MOVED 20 sick
    (
        "CHUTE 21 400",
        [
            "MOVE 20 from sick to culls",
            "PEN heifers: 21 heifer, 400 lb, again (was 399 lb), weaned from 20",
        ],
    ),
    # CHUTE 30 1000
    ("CHUTE 31 399", ["MOVE 30 from culls to pairs", "PEN pairs: 31 heifer, 399 lb, with 30"]),
    # CHUTE 40 1000, CHUTE 40 1045
    ("UNDO 40", ["OK 40 is through at 1000 lb to culls"]),
    ("CHUTE 41 399", ["MOVE 40 from culls to pairs", "PEN pairs: 41 heifer, 399 lb, with 40"]),
    # CHUTE 50 1000, PUT 50 sick, CHUTE 50 1005, CHUTE 51 399
    ("UNDO 50", ["MOVE 51 from pairs to sick", "OK 50 is through at 1000 lb to sick"]),
    ("CHUTE 51 400", ["PEN heifers: 51 heifer, 400 lb, again (was 399 lb), weaned from 50"]),
    # CHUTE 60 1050, CHUTE 61 399
    (
        "CHUTE 60 1030",
        ["MOVE 61 from fat to pairs", "PEN pairs: 60 cow, 1030 lb, again (was 1050 lb), with 61"],
    ),
    # CHUTE 71 399, PUT 71 fat
    ("CHUTE 70 1000", ["PEN fat: 70 cow, 1000 lb, with 71"]),
]


def reply_of_new_server(line):
    """Each line gets a server of its own, so that old and new rows are read from one journal."""
    command = [os.environ["PROGRAM"], "--listen", f"127.0.0.1:{PORT}", "--data", "data"]
    server = subprocess.Popen(command, stdout=subprocess.PIPE)
    try:
        assert server.stdout.readline().startswith(b"listening")
        with socket.create_connection(("127.0.0.1", PORT), timeout=60) as connection:
            connection.sendall(f"{line}\n".encode())
            connection.shutdown(socket.SHUT_WR)
            return [each.strip() for each in connection.makefile()]
    finally:
        server.kill()
        server.wait()


with tarfile.open(os.path.join(os.path.dirname(__file__), "saved_session.tar.gz")) as archive:
    archive.extractall()

for line, expected in EXCHANGES:
    reply = reply_of_new_server(line)
    assert reply == expected, f"{line} got {reply}"
