#!/usr/bin/env python3
"""Plays the built server over real sockets that go dead or read slowly. It needs Linux.

It takes five minutes, so the gate doesn't run it:  stet build && slow/networks.py tmp/main
"""
import ctypes
import socket
import struct
import subprocess
import sys
import threading
import time
from concurrent.futures import ThreadPoolExecutor

SO_ATTACH_FILTER, SO_DETACH_FILTER = 26, 27
TRY_AGAIN = " If you were cut off, try again in a minute.\n"


class Player:
    def __init__(self):
        self.socket = socket.create_connection(("127.0.0.1", port), timeout=90)
        self.unread = b""

    def send(self, line):
        self.socket.sendall(f"{line}\n".encode())

    def read_until(self, text):
        """Returns what has arrived, up to the end of `text`."""
        while text.encode() not in self.unread:
            more = self.socket.recv(1 << 16)
            assert more, f"the server closed the connection before: {text}"
            self.unread += more
        before, found, self.unread = self.unread.partition(text.encode())
        return (before + found).decode()

    def ask(self, line, text):
        self.send(line)
        return self.read_until(text)

    def cut_off(self):
        """Discards every packet that arrives, so none is acknowledged."""
        time.sleep(0.5)  # This lets the last acknowledgment go out.
        discard = ctypes.create_string_buffer(struct.pack("HBBI", 6, 0, 0, 0))
        program = struct.pack("HP", 1, ctypes.addressof(discard))
        self.socket.setsockopt(socket.SOL_SOCKET, SO_ATTACH_FILTER, program)

    def restore(self):
        self.socket.setsockopt(socket.SOL_SOCKET, SO_DETACH_FILTER, 0)


def set_sail(canoe, *names):
    crew = [Player() for _ in names]
    for player, name in zip(crew, names):
        player.ask(f"join {canoe} {name}", "type: sail\n")
    crew[0].send("sail")
    for player in crew:
        player.read_until("You alone notice")
    return crew


def repeat(step, pause=0):
    """Runs `step` in the background until its socket fails or the script ends."""
    def run():
        try:
            while True:
                step()
                time.sleep(pause)
        except OSError:
            pass
    threading.Thread(target=run, daemon=True).start()


def a_lost_seat_comes_free():
    *others, di = set_sail("one", "ann", "bo", "cy", "di")
    di.cut_off()
    began = time.monotonic()
    for player in others:
        player.send("steer N")
    again = Player()
    again.ask("join one di", "! That canoe is full." + TRY_AGAIN)
    for player in others:
        player.read_until("di leaves the canoe.")
        assert 60 <= time.monotonic() - began <= 80
        player.read_until("--- Watch 2")
    again.ask("join one di", "You can vote now, and you'll have a post in the next watch.")


def further_lines_do_not_keep_a_seat():
    ann, bo = set_sail("two", "ann", "bo")
    bo.cut_off()
    began = time.monotonic()
    repeat(lambda: ann.send("point S14"), pause=10)
    again = Player()
    again.ask("join two bo", "! Someone aboard has that name." + TRY_AGAIN)
    ann.read_until("bo leaves the canoe.")
    assert 60 <= time.monotonic() - began <= 80
    ann.ask("ask stars", "! That post is empty")
    assert "you alone" not in again.ask("join two bo\nlog\nquit", "Fair winds.")


def a_short_break_costs_nothing(seconds=30):
    ann, bo = set_sail(f"three{seconds}", "ann", "bo")
    bo.cut_off()
    ann.send("point S14")
    time.sleep(seconds)
    bo.restore()
    bo.read_until("ann thinks we're near S14.")
    time.sleep(120)
    bo.ask("look", "bo reads the stars.")
    bo.ask("log", "you alone: the Paddle star rises on the starboard quarter")


def a_break_of_nearly_a_minute_costs_nothing():
    a_short_break_costs_nothing(59)


def a_listener_keeps_their_seat():
    ann, bo = set_sail("four", "ann", "bo")
    other = Player()
    for _ in range(31):
        ann.send("point S14")
        bo.read_until("ann thinks we're near S14.")
        other.ask("join four bo", "! Someone aboard has that name.")
        time.sleep(10)


def flood(ann, bo):
    """Ann sends without pause, and Bo reads 1 KB a second."""
    repeat(lambda: ann.socket.sendall(b"point k7\n" * 100))
    repeat(lambda: bo.socket.recv(100), pause=0.1)


def listen_to_flood(player, seconds):
    end = time.monotonic() + seconds
    while time.monotonic() < end:
        player.unread = player.unread[-30:] + player.socket.recv(1 << 16)
        assert b"bo leaves" not in player.unread, "bo lost his seat"


def a_flood_does_not_delay_a_vote():
    time.sleep(5)  # This lets the next case fill its sockets first, at full speed.
    ann, bo, cy = set_sail("five", "ann", "bo", "cy")
    flood(ann, bo)
    repeat(lambda: ann.socket.recv(1 << 16))
    listen_to_flood(cy, 15)
    for heading in ["N", "NE", "E", "SE", "S"]:
        began = time.monotonic()
        bo.send(f"steer {heading}")
        cy.read_until(f"bo would steer {heading}.")
        cy.ask("look", f"bo reads the stars, and would steer {heading}.")
        assert time.monotonic() - began <= 2
        listen_to_flood(cy, 20)


def a_flood_does_not_cost_a_slow_reader_their_seat():
    ann, bo = set_sail("six", "ann", "bo")
    flood(ann, bo)
    listen_to_flood(ann, 300)


CASES = [
    a_lost_seat_comes_free,
    further_lines_do_not_keep_a_seat,
    a_short_break_costs_nothing,
    a_break_of_nearly_a_minute_costs_nothing,
    a_listener_keeps_their_seat,
    a_flood_does_not_delay_a_vote,
    a_flood_does_not_cost_a_slow_reader_their_seat,
]

command = [sys.argv[1], "--listen", "127.0.0.1:0", "--seed", "7"]
server = subprocess.Popen(["timeout", "400"] + command, stdout=subprocess.PIPE)
try:
    port = int(server.stdout.readline().rsplit(b":", 1)[1])
    with ThreadPoolExecutor(len(CASES)) as pool:
        errors = [run.exception() for run in [pool.submit(case) for case in CASES]]
finally:
    server.terminate()
    server.wait()

for case, error in zip(CASES, errors):
    print(f"{case.__name__}: {repr(error) if error else 'passed'}")
sys.exit(any(errors))
