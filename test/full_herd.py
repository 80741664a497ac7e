#!/usr/bin/env python3
"""Works the largest herd through the built server, with real sockets, and kills it midway.

The test runner sets PROGRAM and PORT, and starts this in an empty folder.
"""
import os
import socket
import subprocess
import time
from concurrent.futures import ThreadPoolExecutor

PORT = int(os.environ["PORT"])
PAIRS = 5_000  # With their calves, these cows fill the herd.
CHUTES = 20


def start_server():
    command = [os.environ["PROGRAM"], "--listen", f"127.0.0.1:{PORT}", "--data", "data"]
    server = subprocess.Popen(command, stdout=subprocess.PIPE)
    assert server.stdout.readline().startswith(b"listening")
    return server


class Operator:
    def __init__(self):
        self.stream = socket.create_connection(("127.0.0.1", PORT), timeout=60).makefile("rw")

    def send(self, line, expected="OK"):
        """Returns the lines of the reply, whose last has to begin with `expected`."""
        print(line, file=self.stream, flush=True)
        reply = [self.stream.readline().rstrip()]
        while reply[-1].startswith("  "):
            reply.append(self.stream.readline().rstrip())
        assert reply[-1].startswith(expected), f"{line} got {reply[-1]}"
        return reply

    def timed(self, line, expected="OK"):
        started = time.monotonic()
        reply = self.send(line, expected)
        print(f"{line}: {1000 * (time.monotonic() - started):.0f} ms")
        return reply


def for_each_pair(work):
    """Calls work(operator, number) for each pair, on several connections at once."""

    def run_chute(first):
        operator = Operator()
        for number in range(first, PAIRS, CHUTES):
            work(operator, number)

    with ThreadPoolExecutor(CHUTES) as pool:
        list(pool.map(run_chute, range(CHUTES)))


def cow(number):
    return f"COW-{number:016}"


def calf(number):
    return f"CALF-{number:015}"


def is_held(number):
    return number % 10 == 0


def pen(number):
    return "PEN rest" if is_held(number) else "PEN pairs"


def add_pair(operator, number):
    operator.send(f"ADD {cow(number)} cow 2015-03-01 1200 2020-04-15")
    operator.send(f"ADD {calf(number)} steer 2020-03-15")
    operator.send(f"PAIR {calf(number)} {cow(number)}")
    if is_held(number):
        operator.send(f"HOLD {calf(number)} antibiotic")


def run_calf(operator, number):
    operator.send(f"CHUTE {calf(number)} 500", pen(number))


def mistype_calf(operator, number):
    operator.send(f"CHUTE {calf(number)} 510", pen(number))


def undo_calf(operator, number):
    operator.send(f"UNDO {calf(number)}", f"OK {calf(number)} is through at 500 lb")


def run_cow(operator, number):
    operator.send(f"CHUTE {cow(number)} 1250", pen(number))


def call_back(operator, number):
    """The cow's trip sorts a pair that's for sale afresh, so her calf is owed a move."""
    operator.send(f"CHUTE {cow(number)} 1260", "PEN rest" if is_held(number) else "PEN heavy")


def undo_cow(operator, number):
    operator.send(f"UNDO {cow(number)}", f"OK {cow(number)} is through at 1250 lb")


def buy_back(operator, number):
    if not is_held(number):
        add_pair(operator, number)


def wean_pair(operator, number):
    """A held calf passes over the weaning goals, which all sell, and stays on the cow."""
    operator.send(f"CHUTE {cow(number)} 1250", "PEN rest:" if is_held(number) else "PEN dry:")
    operator.send(f"CHUTE {calf(number)} 500", "PEN rest:" if is_held(number) else "PEN steers:")


server = start_server()
try:
    for_each_pair(add_pair)
    office = Operator()
    office.send("ADD one-more cow 2015-03-01", "ERR the herd is full")
    office.timed("ADD one-more cow 2015-03-01 125 2020-04-15", "ERR the herd is full")
    office.timed("OPEN 2020-10-15")
    for number in range(98):
        office.send(f"GOAL pen-{number} SALE tag=*X{number}")
    office.send("GOAL heavy SALE lb=1260..")
    office.timed("GOAL pairs SALE pair")
    office.timed("REPORT", "OK 2020-10-15 open: 0 through, 10000 missing")
    office.timed("CHUTE * 500", "ASK which one? Showing 10 of 10000")
    office.timed(f"CHUTE {'*0' * 10}{'*' * 19}X 500", "ERR no tag fits")
    office.timed("CHUTE CALF*4999 500", f"PEN pairs: {calf(4999)}")
    for_each_pair(run_calf)
    for_each_pair(mistype_calf)

    server.kill()
    server.wait()
    server = start_server()
    for_each_pair(undo_calf)
    for_each_pair(run_cow)
    office = Operator()
    for_each_pair(call_back)
    found = office.timed("FIND *", "OK 10000 found")
    assert sum(line.startswith("  MOVE ") for line in found) == 4500
    for_each_pair(undo_cow)
    office.timed(f"PUT {cow(1)} sick", f"OK {cow(1)} is in sick, a KEEP pen")
    office.timed(f"PUT {cow(0)} pairs", f"ERR {calf(0)} is under a sale hold")
    office.timed(f"PUT {cow(1)} pairs", f"OK {cow(1)} is in pairs, a SALE pen")
    report = office.timed("CLOSE", "OK 2020-10-15 closed: 10000 through, 0 missing, 0 to move")
    assert "  SALE pairs: 9000 head, 7875000 lb, average 875 lb" in report
    office.timed("OPEN 2020-10-16", "ERR pairs hasn't been shipped")
    office.timed("SHIP pairs", "OK shipped pairs: 9000 head, 7875000 lb")
    office.timed("OPEN 2020-10-16")

    for_each_pair(buy_back)
    for number in range(98):
        office.send(f"GOAL pen-{number} SALE wean tag=*X{number}")
    office.timed("GOAL steers SALE wean lb=450..")
    office.send("GOAL dry KEEP single")
    for_each_pair(wean_pair)
    office.send(f"PUT {cow(1)} sick")
    assert len(office.timed(f"UNDO {calf(1)}", f"OK {calf(1)} isn't through")) == 1
    office.timed(f"CHUTE {calf(1)} 500", f"PEN steers: {calf(1)} steer, 500 lb, weaned from")
    report = office.timed("CLOSE", "OK 2020-10-16 closed: 10000 through, 0 missing, 0 to move")
    assert sum(line.startswith("  WEANED ") for line in report) == 4500
    office.timed("SHIP steers", "OK shipped steers: 4500 head, 2250000 lb")

    server.terminate()
    assert server.wait(10) == 0
finally:
    server.kill()
